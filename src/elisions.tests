import ./helpers { check_marks, reports, set, typed_form }

test "a shortened year takes an apostrophe" {
  check_marks(
    each(
      "In the ’90s, the mid-’80s and ’08-’09 (’10 too), ’08’s crash hurt.",
      "’90S MUSIC IS BACK",
      "“’99 was my year,” said Smith, ’03.",
      "“He said, ‘Back in ’99 we won.’”",
      "“In ’99,” he said, “we sang ‘Stop.’”",
    )
  )
}

test "a quotation may start with two digits" {
  check_marks(
    each(
      "He was on ‘24’ and in the ‘60 Minutes’ report, before ‘12 Monkeys’ opened.",
      "She saw ‘42nd Street’ and gave it a ‘10 out of 10’ review.",
      "“In ’99 he said, ‘50 of us will go if the rest stay home.’”",
    )
  )
}

test "a clipped word takes an apostrophe" {
  check_marks(
    each(
      "’Tis the season to get ’em, ’cause it’s on ’til May.",
      "“’Twas rock ’n’ roll,” he said of Guns N’ Roses.",
      "“He said, ‘’Tis rock ’n’ roll, so get ’em.’”",
    )
  )
}

test "the same words may start a quotation" {
  check_marks(
    each(
      "The form has ‘cause of death’ and ‘round trip’ on it.",
      "“He said, ‘Cause and “effect” are one.’”",
      "The letter ‘n’ is worn.",
    )
  )
}

test "a shortened year may end a single quotation" {
  check_marks(
    each("‘Spirit of ’76’ and ‘Woodstock ’99’ ran.", "“I love ‘Summer of ’69’,” he said.")
  )
}

test "a title after an article doesn't close an earlier quotation" {
  typed = "'One, he said. {each("The", "Then the", "Her")} '24' star left."
  expect set(typed).contains("‘24’") and reports(typed).size == 1
}

test "a decade that starts a paragraph doesn't hide an unclosed quotation" {
  typed = "He called it 'a mistake.\n'90s bands are back, say their fans'."
  expect set(typed) == "He called it ‘a mistake.\n’90s bands are back, say their fans’."
  expect reports(typed) == ["1:14: this quotation is never closed: 'a mistake."]
}

test "a shortened year or word may come right after punctuation" {
  check_marks(each("“Well...’til then,” he said.", "in the ’80s,’90s and later"))
}

test "what's shortened keeps its apostrophe wherever it stands" {
  short = each("’69", "’90s", "’til", "’Twas")
  (opening, closing) = each(("", ""), ("“", "”"), ("‘", "’"), ("“So ‘", "’ is it”"))
  lead = each("Summer of ", "Woodstock ", "Back in ", "Well...", "Then,", "Then—", "Then/", "So (")
  rest = each(" and more", ",", "")

  // Only the word before it shows that '69' isn't a title.
  if rest != "" or lead.ends_with(" ") {
    check_marks("{opening}{lead}{short}{rest}{closing} he said.")
  }
}

test "a decade never continues a speech" {
  (outer, ending) = each(("", ""), ("“", "”"))
  printed = "{outer}It is ‘over.{each("\n", "\r\n\r\n  ", "</p><p>")}{outer}’90s bands won.{ending}"
  expect set(typed_form(printed)) == printed
  expect reports(typed_form(printed)) is [report] and report.contains("never closed: 'over.")
}

test "years, possessives, clipped words and heights are told apart in one story" {
  check_marks(
    "In the ’90s, the players’ union played rock ’n’ roll.\n"
      + "“Let ’em play,” said O’Brien, who is 6′2\u{2033} and was on ‘60 Minutes’ in ’08.\n"
  )
}
