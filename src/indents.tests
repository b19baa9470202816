import ./helpers { phrases, picked, problems, reports, set, typed_form }

test "an indented paragraph of one line doesn't run into the next" {
  printed = "   “We lost.\n   “They played well and we\ndid not,” he said.\n\n"
    + "    “This block is indented\n    throughout,” she wrote.\n"
  expect reports(typed_form(printed), true) == []
  expect set(typed_form(printed), is_wrapped: true) == printed
}

test "an indented paragraph of one line doesn't hide its unclosed quotation" {
  printed = "   “We lost.\n   The coach, who is about 6\u{2033} taller\nthan his son, left.\n"
  expect reports(typed_form(printed), true) == [`1:4: this quotation is never closed: "We lost.`]
  expect set(typed_form(printed), is_wrapped: true) == printed
}

// A tab counts as one, as a space does.
table Indent | text: Str {
  flush      | ""
  space      | " "
  tab        | "\t"
  mixed      | " \t"
  deep       | "    "
}

test "a byte-order mark doesn't hide the first line's indent" {
  typed = "\u{feff}  \"We knew\n  it was over,\" he said.\n"
  expect reports(typed, true) == []
  expect reports("{typed}###\n{typed}", true) == []
}

test "a byte-order mark changes no mark or report" (lines: List<(Indent, u8?)>) {
  var typed = ""
  for (indent, pick) in lines {
    typed.add(indent.text)
    if pick is some(index) { typed.add(picked(phrases, index)) }
    typed.add("\n")
  }

  expect set("\u{feff}{typed}", "", true) == "\u{feff}{set(typed, "", true)}"
  expect problems("\u{feff}{typed}", true) == problems(typed, true)
}

// The line between two blocks.
table Bound | text: Str {
  empty     | ""
  spaces    | "  "
  end_mark  | "###"
}

test "a line starts a paragraph just if it's indented deeper than its block's least" (
  blocks_of_lines: List<(List<(Indent, u8)>, Bound)>,
) {
  ending = each("\n", "\r\n", "\r")
  var flat = "", wrapped = ""
  for (lines, bound) in blocks_of_lines {
    for (indent, pick) in lines {
      phrase = picked(phrases, pick)
      is_deeper = lines.any(((other, _)) => other.text.size < indent.text.size)
      flat.add("{if is_deeper { "\n" } else { " " }}{phrase}")
      wrapped.add("{indent.text}{phrase}{ending}")
    }

    flat.add("\n{bound.text}\n")
    wrapped.add("{bound.text}{ending}")
  }

  expect set(wrapped, is_wrapped: true).words().list() == set(flat).words().list()
  expect problems(wrapped, true) == problems(flat.replace("\n", "\n\n"), true)
}

test "the line on which a tag ends counts in its block, and the lines inside the tag don't" {
  expect reports("  \"See <a\nhref=\"a\">this</a>.\n  \"Two.\"", true) == []
  expect reports("  \"One <!--\na\n\n  --> two\n  three.\"", true) == []
}

test "an indent isn't tied, which would split its block on a second pass" {
  typed = " (312)\n 555-0147 or call\n 800-1200"
  expect set(set(typed, "", true), "", true) == typed
}

test "wherever indented copy is wrapped, its indents are kept and a second pass changes nothing" {
  indent = each(Indent.all)
  for phrase in phrases + ["Mr. Lee", "6 feet"] {
    typed = phrase.words().map(word => "{indent.text}{word}\n").join("")
    once = set(typed, "", true)
    expect once.lines().all(line => line.starts_with(indent.text))
    expect set(once, "", true) == once
  }
}
