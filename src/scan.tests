import ./helpers { reports, set, typed_form }

test "a phrase may be wrapped" {
  printed = each(
    "rock\n’n’\nroll",
    "Call\n800-1200 or (312)\n800-1200",
    "Ordinance\n26-14",
    "‘60\nMinutes’ ran",
    "Warner Bros.’\nfilm",
  )

  expect set(typed_form(printed), is_wrapped: true) == printed
  expect reports(typed_form(printed), true) == []
}

test "a measurement or a possessive at a wrapped line's end doesn't hide an unclosed quotation" {
  typed = each("\"I ate a 12\"\npizza.", "\"He is 6'\n2\" and strong.", "'The players'\nunion met.")
  expect reports(typed, true).map(report => report.first_bytes(4)) == ["1:1:"]
}

test "bullets and rules stay in wrapped copy" {
  typed = "Buy\n- eggs\n- milk\n---\nThen go"
  expect set(typed, is_wrapped: true) == typed
}
