import ./helpers { reports, set }

test "a story's ending is kept, and its unclosed quotation stops there" {
  ending = each("\n###\n", "\n-30-\n", "\r\n  --30-- \r\n", "\n\u{c}")
  typed = "\"Left open{ending}Stray,\" he said."
  expect set(typed) == "“Left open{ending}Stray,” he said."
  expect reports(typed).size == 2
}

test "a form feed ends a story in the middle of a line" {
  expect reports("\"One\u{c}two\"").map(line => line.first_bytes(4)) == ["1:1:", "1:9:"]
}

test "an end mark has to be alone on its line" {
  expect set("won --30-- to 3\n--30--") == "won —30— to 3\n--30--"
}

test "a line with anything but one unbroken mark, spaces and whole tags ends no story" {
  line = each(
    "<b></b>",
    "#<b>##</b>",
    "-<wbr>30-",
    "<b>###</b>#",
    "<b>###</b> <b>###</b>",
    "<b>###</b> more",
    "<p>###</p><p>more</p>",
    "<b>###</b>\u{a0}",
    "###<0x00E9>",
    `<\#233>###`,
    " @Body:###",
    "@###:",
    "<!-- ### -->",
    "<script>###</script>",
    "<!-- a\n--> ###",
    "### <a\nhref=x>",
  )

  // Only within its story do the first marks make the last ones a double.
  expect set("``One\n{line}\ntwo.''").ends_with("two.”")
}

test "an unclosed comment can't swallow the next story" {
  expect set("<!-- note\n###\n\"Yes\" -->").ends_with("\n###\n“Yes” —>")
}

test "lines are counted from the start of the copy" {
  expect reports("One\n###\nTwo\n###\nA \"b") == ["5:3: this quotation is never closed: \"b"]
}

test "a quotation doesn't leak past a tagged end mark" {
  typed = "\"Open.\n<b>###</b>\nHe is 6\" taller.\n"
  expect set(typed, is_wrapped: true) == "“Open.\n<b>###</b>\nHe is 6\u{2033} taller.\n"
  expect reports(typed, true) == [`1:1: this quotation is never closed: "Open.`]
}

test "wire quotes don't leak past a styled end mark, which is printed as typed" {
  typed = "@Body:``Done,'' he said.\n@Body:--30--\n@Body:'Ask the Smiths'' was the headline.\n"
  expect set(typed)
    == "@Body:“Done,” he said.\n@Body:--30--\n@Body:‘Ask the Smiths’’ was the headline.\n"
  expect reports(typed) == []
}
