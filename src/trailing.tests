import ./helpers { check_marks, reports, set }

test "a measurement doesn't close the quotation that it's in" {
  check_marks(
    each(
      "“He is 6′2\u{2033},” she said. “He is 6′2\u{2033}” was all.",
      "“I ate a 12\u{2033} pizza and a 6\u{2033} sub,” he said.",
      "“It was 12\u{2033}”",
      "“He said, ‘Get the 10′ pole. I am 6′ 2\u{2033}.’”",
      "“‘Then that,’ and a 12\u{2033} pizza.\n“More.”",
      "“We got 12\u{2033} last night.\n“More is coming.”",
    )
  )
}

test "a quotation may end with a figure" {
  check_marks(
    each(
      "He sang “Route 66” on a 12\u{2033} record, then “Summer of ’69” and “Catch-22”.",
      "He sang “Route 66” twice.\n“It was fine,” he said.",
      "It was “the worst since 1990” and “not worth $5” or “a 10” of any kind.\n“No.”",
      "It was “like when I was 12” he said.\n“No.”",
      "“The 12\u{2033} one is for table 4” he said.",
      "‘The “Route 66” sign’ and ‘the “Top 40” hits’ ran.",
      "“Route 66” and ‘wolves’ aside, he said, “One.\n“Two.”",
      "‘It was 5’ he said, and ran the 100′ dash.",
      "“Apollo 13”—“a classic”—and ‘Ocean’s 11’ ran.",
    )
  )
}

test "a possessive doesn't close the quotation that it's in, but a plural may" {
  check_marks(
    each(
      "“He said, ‘The players’ union is runnin’ Warner Bros.’ lot.’”",
      "The ‘wolves’ met the ‘sheep’ and the ‘dogs’ at the players’ gate.",
      "‘Cats’ opens, and ‘We want results’ is the cry.",
      "“He called them ‘wolves’” and left.",
      "The ’69 Mets’ win, the U.S.’ role, and his old ’57 Chevy at his parents’ home",
      "‘The players’ union met.\n‘We won.’",
    )
  )
}

test "an abbreviation's possessive may come before a title" {
  check_marks("Warner Bros.’ “Barbie” won.")
}

test "a sentence that ends with a name is no abbreviation" {
  check_marks("‘Go Cats.’ ‘60 people came,’ he said.")
  expect reports(`We love Texas.' "Yes."`).size == 1
}

test "any owner may own anything, in any quotation" {
  owner = each("the players’", "the 49ers’", "Marx’", "Warner Bros.’", "the U.S.’", "King Jr.’s")
  owned =
    each("plan", "2020 plan", "$5 bid", "“Barbie” film", "(new) plan", "example.com", "#1 hit")
  (opening, closing) = each(("", ""), ("‘", "’"), ("“So ‘", "’”"))
  check_marks("{opening}We like {owner} {owned} a lot,{closing} he said.")
}

test "a measurement or a possessive doesn't hide an unclosed quotation" {
  typed = each(
    `"He is 6'2" and strong.`,
    `"I ate a 12" pizza.`,
    `"We got 12" of snow.`,
    "'The players' union met.",
  )

  expect reports(typed) == ["1:1: this quotation is never closed: {typed}"]
  expect not set(typed).contains("”")
}
