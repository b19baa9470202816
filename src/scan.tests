import ./helpers { check_marks, picked, problems, reports, set, typed_form }

test "a phrase may be wrapped" {
  printed = each(
    "rock\n’n’\nroll",
    "Call\n800-1200 or (312)\n800-1200",
    "Ordinance\n26-14",
    "‘60\nMinutes’ ran",
    "Warner Bros.’\nfilm",
  )

  expect set(typed_form(printed), is_wrapped: true) == printed
  expect reports(typed_form(printed), true) == []
}

test "a measurement or a possessive at a wrapped line's end doesn't hide an unclosed quotation" {
  typed = each("\"I ate a 12\"\npizza.", "\"He is 6'\n2\" and strong.", "'The players'\nunion met.")
  expect reports(typed, true).map(report => report.first_bytes(4)) == ["1:1:"]
}

test "bullets and rules stay in wrapped copy" {
  typed = "Buy\n- eggs\n- milk\n---\nThen go"
  expect set(typed, is_wrapped: true) == typed
}

// Each rule that looks past a space has a phrase here. No word is a lone hyphen, which is a bullet
// at the start of a line.
const phrases: List<Text> = [
  `"We`,
  `'We`,
  `"we`,
  `so,"`,
  `so,'`,
  `"`,
  `'`,
  `a 12" pizza`,
  `got 12" of`,
  `Route 66" twice`,
  `6' 2" and`,
  `6' 2 1/2" and`,
  `8" x 10 1/2" he`,
  "6’ 2” he",
  "-2 1/2--3",
  "players' union",
  "Bros.' film",
  "rock 'n' roll",
  "said, 'Cause",
  "'10 out of 10' ran",
  "the '69 Mets' win",
  "Call 800-1200",
  "(312) 800-1200",
  "from 814-1066",
  "No. 4-12",
  "born 1-8-27",
  "10-- 12",
  "yes --no",
  "9 a.m.-5 p.m.",
  "Jan. 28-Feb. 3",
  "$5 million-$10",
]

table Gap     | text: Str {
  space       | " "
  unix        | "\n"
  windows     | "\r\n"
  after_space | " \n"
}

test "where a paragraph is wrapped changes none of its marks or faults" (
  picks: List<(u8, [Gap; 5])>,
) {
  var flat = "", wrapped = ""
  for (pick, gaps) in picks {
    for index, word in picked(phrases, pick).words().list() {
      flat.add("{word} ")
      wrapped.add("{word}{gaps[index].text}")
    }
  }

  expect set(wrapped, is_wrapped: true).words().list() == set(flat).words().list()
  expect problems(wrapped, true) == problems(flat, true)
}

test "a headline doesn't run into the text after it" {
  check_marks("<header>Mayor quits</header><article>‘No regrets,’ he says.</article>")
  check_marks("“One.\u{2029}“Two.”")
}

// The elements that HTML's own style sheet sets apart from the text around them.
const blocks = """
  address article aside blockquote body caption center dd details dialog div dl dt fieldset
  figcaption figure footer form h1 h2 h3 h4 h5 h6 head header hgroup hr html legend li main menu nav
  ol p pre section summary table tbody td tfoot th thead title tr ul
  """

test "every end of a paragraph ends its quotations, and lets a speech go on" {
  var endings: List<Text> = ["\n", "\r", "\u{2029}"]
  for name in blocks.words() { endings.append(["<{name} id=a>", "</{name.upper_ascii()}>"]) }
  for ending in endings {
    check_marks("News{ending}‘One.{ending}‘Two.’")
    expect reports("\"One.{ending}Two.\"").size == 2
  }
}

test "every forced line break parts words and runs, and no quotation" {
  ending = each("<br>", `<\n>`, "<0x000A>", "\u{b}", "\u{85}", "\u{2028}")
  check_marks("“He said{ending}‘no,’{ending}twice.”")
  expect set("Mr. Lee{ending}left", "column = 7") == "Mr.\u{a0}Lee{ending}left"
}

test "an indented paragraph of one line doesn't run into the next" {
  printed = "   “We lost.\n   “They played well and we\ndid not,” he said.\n\n"
    + "    “This block is indented\n    throughout,” she wrote.\n"
  expect reports(typed_form(printed), true) == []
  expect set(typed_form(printed), is_wrapped: true) == printed
}

test "an indented paragraph of one line doesn't hide its unclosed quotation" {
  printed = "   “We lost.\n   The coach, who is about 6\u{2033} taller\nthan his son, left.\n"
  expect reports(typed_form(printed), true) == [`1:4: this quotation is never closed: "We lost.`]
  expect set(typed_form(printed), is_wrapped: true) == printed
}

// A tab counts as one, as a space does.
table Indent | text: Str {
  flush      | ""
  space      | " "
  tab        | "\t"
  mixed      | " \t"
  deep       | "    "
}

test "a byte-order mark doesn't hide the first line's indent" {
  typed = "\u{feff}  \"We knew\n  it was over,\" he said.\n"
  expect reports(typed, true) == []
  expect reports("{typed}###\n{typed}", true) == []
}

test "a byte-order mark changes no mark or report" (lines: List<(Indent, u8?)>) {
  var typed = ""
  for (indent, pick) in lines {
    typed.add(indent.text)
    if pick is some(index) { typed.add(picked(phrases, index)) }
    typed.add("\n")
  }

  expect set("\u{feff}{typed}", "", true) == "\u{feff}{set(typed, "", true)}"
  expect problems("\u{feff}{typed}", true) == problems(typed, true)
}

// The line between two blocks.
table Bound | text: Str {
  empty     | ""
  spaces    | "  "
  end_mark  | "###"
}

test "a line starts a paragraph just if it's indented deeper than its block's least" (
  blocks_of_lines: List<(List<(Indent, u8)>, Bound)>,
) {
  ending = each("\n", "\r\n", "\r")
  var flat = "", wrapped = ""
  for (lines, bound) in blocks_of_lines {
    for (indent, pick) in lines {
      phrase = picked(phrases, pick)
      is_deeper = lines.any(((other, _)) => other.text.size < indent.text.size)
      flat.add("{if is_deeper { "\n" } else { " " }}{phrase}")
      wrapped.add("{indent.text}{phrase}{ending}")
    }

    flat.add("\n{bound.text}\n")
    wrapped.add("{bound.text}{ending}")
  }

  expect set(wrapped, is_wrapped: true).words().list() == set(flat).words().list()
  expect problems(wrapped, true) == problems(flat.replace("\n", "\n\n"), true)
}

test "the line on which a tag ends counts in its block, and the lines inside the tag don't" {
  expect reports("  \"See <a\nhref=\"a\">this</a>.\n  \"Two.\"", true) == []
  expect reports("  \"One <!--\na\n\n  --> two\n  three.\"", true) == []
}

test "an indent isn't tied, which would split its block on a second pass" {
  typed = " (312)\n 555-0147 or call\n 800-1200"
  expect set(set(typed, "", true), "", true) == typed
}

test "wherever indented copy is wrapped, its indents are kept and a second pass changes nothing" {
  indent = each(Indent.all)
  for phrase in phrases + ["Mr. Lee", "6 feet"] {
    typed = phrase.words().map(word => "{indent.text}{word}\n").join("")
    once = set(typed, "", true)
    expect once.lines().all(line => line.starts_with(indent.text))
    expect set(once, "", true) == once
  }
}
