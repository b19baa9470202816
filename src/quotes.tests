import ./helpers { check_marks, reports, set }

test "quotations open and close" {
  check_marks(
    each(
      "“We won,” she said. “It’s over.”",
      "He called it “a disgrace”, and (“at best”) a “so-so”/“poor” plan.",
      "“But I—” he began—“no, wait”—and left.",
      "“... and so on ...” “[The mayor] lied.” “.38s are banned.” “$5?” “—and then”",
      "He said,“Go.”She went.",
      "‘Single ones work too,’ he said.",
      "“” and “ spaced ”",
    )
  )
}

test "a quotation may start with a bracket right after a dash" {
  check_marks("He was blunt—“[The mayor] lied.”")
}

test "a quotation opens after any lead, and closes before any sequel" {
  (opening, closing) = each(("“", "”"), ("‘", "’"))
  lead = each(" ", "—", ",", ":", "/", " (")
  start = each("We", "[We]", "(We)", "...we", "…we", "$5", "100")
  check_marks("He said{lead}{opening}{start} won,{closing} and left.")
  check_marks("He said {opening}We won{each(",", "!", ".")}{closing}{start} left.")
}

test "quotations nest" {
  check_marks(
    each(
      "“She said, ‘He yelled “Stop!” at me.’”",
      "“‘Hamlet’ is long,” he said.",
      "“ ‘Hamlet’ is ‘long.’ ”",
      "He said—“‘No’ means ‘but I—’”",
    )
  )
}

test "quotations are followed through tags and around addresses" {
  check_marks(
    each(
      "“<i>Hamlet</i>” and <b>“</b>Lear<b>”</b>, <i>Jaws</i>’s shark",
      "“See example.com/a,” he said, or ‘https://example.com/b’. It’s example.com’s.",
    )
  )

  expect set(`"<a href="x" title='y'>Go</a>"`) == `“<a href="x" title='y'>Go</a>”`
}

test "a coded character beside a mark may be a letter or a dash" {
  (letter, dash) = each((`<\#201>`, `<\_>`), ("<0x00C9>", "<0x2014>"))
  check_marks(
    "He said{dash}‘L’{letter}mile is at the CAF{letter}’s door’{dash}and—“{letter}mile left.”"
  )
}

test "an apostrophe in a word or after it is no quotation mark" {
  check_marks(
    each(
      "O’Brien didn’t mind the 1990’s, rock’n’roll or Zoë’s café.",
      "King Jr.’s dream, Yahoo!’s loss and “Jaws”’s shark",
      "The players’ union was talkin’ to Congress’ staff.",
      "“The players’ union isn’t ‘Bob’s club,’” he said.",
    )
  )
}

test "curly marks are kept, and pair up with straight ones" {
  typed = `“One," he said, "two” and ‘three' in the ’90s`
  expect set(typed) == "“One,” he said, “two” and ‘three’ in the ’90s"
  expect reports(typed) == []
}

test "a quotation that's never closed is reported where it began" {
  expect reports("Fine.\r\nCafé: \"We will fight them on every street in town.\r\nNext.")
    == [`2:7: this quotation is never closed: "We will fight them on every s`]
  expect reports(`"He said 'no," I said.`)
    == [`1:10: this quotation is never closed: 'no," I said.`]
  expect reports(`"One, he said. "Two."`)
    == [`1:1: this quotation is never closed: "One, he said. "Two."`]
  expect reports(`"A 'b`)
    == [`1:1: this quotation is never closed: "A 'b`, "1:4: this quotation is never closed: 'b"]
}

test "marks after an unclosed quotation are still set right" {
  expect set("\"One, he said. \"Two.\"\nA \"b\"") == "“One, he said. “Two.”\nA “b”"
}

test "a closing mark with nothing to close is reported" {
  expect reports(`We won," she said.`) == [`1:8: this closing mark has no opening mark: We won,"`]
  expect reports("a\rNo,' he said.") == ["2:4: this closing mark has no opening mark: No,'"]
}

test "a speech goes on over several paragraphs" {
  check_marks(
    each(
      "“First.\n“Second.\n“Last,” he said.\n“New.”",
      "“First.\r\n\r\n  “Second.”",
      "<p>“First.</p>\n<p><i></i></p><p><i>“Second.”</i></p>",
      "@Body:“First.\n@Body:“... second.”",
      "“She wrote, ‘First.\n“ ‘Second.\n“‘Last.’ I agree.\n“Truly.”",
    )
  )
}

test "a speech that stops without closing is reported in its last paragraph" {
  expect reports("\"First.\n\"Second.\nHe left.")
    == [`2:1: this quotation is never closed: "Second.`]
  expect reports("\"A 'b.\n\"C.\"") == ["1:4: this quotation is never closed: 'b."]
  expect reports("\"First.\n###\n\"New.\"") == [`1:1: this quotation is never closed: "First.`]
}

test "a partial quotation can't go on in the next paragraph" {
  typed = "He called it \"a mistake.\n\"We will fix it,\" she said.\n"
  expect set(typed) == "He called it “a mistake.\n“We will fix it,” she said.\n"
  expect reports(typed) == [`1:14: this quotation is never closed: "a mistake.`]
}

test "any other quotation that starts in a sentence may go on" {
  check_marks(
    "“We lost,” he said, “and it hurts.\n“We will be back.”\n"
      + "She added “We tried.\n“It was not enough.”\n"
  )
}

test "a wire service's doubled singles are double marks" {
  typed = "``He's 6'2'',\n``and he said `no.''' It's `over,' Bob said."
  expect set(typed) == "“He’s 6′2\u{2033},\n“and he said ‘no.’” It’s ‘over,’ Bob said."
  expect reports(typed) == []
}

test "elsewhere, two singles are a double mark only after a figure" {
  expect set("a 12'' pizza, and 'keep on truckin''") == "a 12\u{2033} pizza, and ‘keep on truckin’’"
}
