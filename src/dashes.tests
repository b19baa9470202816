import ./helpers { Settings, is_unchanged, set }

test "doubled hyphens are a dash, and the spaces around it are kept" {
  expect set("The vote--a close one--came late.") == "The vote—a close one—came late."
  expect set("CHICAGO (AP) -- The vote came late.") == "CHICAGO (AP) — The vote came late."
  expect set("Wait---no.") == "Wait—no."
  expect set("But I--\n-- Staff report") == "But I—\n— Staff report"
}

test "a hyphen with a space on each side is a dash" {
  expect set("The vote - a close one - came late.") == "The vote — a close one — came late."
}

test "other hyphens stay" {
  expect is_unchanged("a well-known, first- or second-rate firm, at -5 or lower")
  expect is_unchanged("- eggs\n  - milk\r\n- bread")
}

test "a rule or a blank that's drawn with hyphens stays" {
  expect is_unchanged("one\n---\ntwo\n -- \nMr ---- spoke")
}

test "a minus sign isn't lost in a dash" {
  chills = "Wind chills of -20--30 are likely (-5°--10° by day, −1---3 at noon).\n"
  expect set(
    "{chills}It hit -20--a record. Pages 10--12 and A-10--12 have more.",
    "dashes = spaced",
  ) == "{chills}It hit -20\u{a0}— a record. Pages 10–12 and A-10–12 have more."
}

table Figure | text: Str {
  digit      | "5"
  two_digits | "30"
  year       | "2026"
  thousands  | "1,200"
  decimal    | "0.5"
  point      | ".5"
  fraction   | "1/2"
  mixed      | "2 1/2"
  half       | "2½"
  tagged     | "<b>20</b>"
}

// What comes right before a sign, and whether that makes it a minus sign.
table Lead  | text: Str    | is_minus: Bool {
  start     | ""           | true
  line      | "Lows\n"     | true
  line_tag  | "Lows<br>"   | true
  cell      | "Lows<td>"   | true
  style     | "@Body:"     | true
  space     | "7 or <i>"   | true
  tab       | "Lows\t"     | true
  tie       | "Lows\u{a0}" | true
  em_dash   | "Lows—"      | true
  spaced    | "Lows -- "   | true
  tight     | "Lows--<i>"  | true
  bracket   | "Lows ("     | true
  square    | "Lows ["     | true
  guillemet | "Lows «"     | true
  double    | "Lows of \"" | true
  single    | "Lows of '"  | true
  curly     | "Lows of “"  | true
  letter    | "A"          | false
  closed    | "(A)"        | false
  quoted    | "\"A\""      | false
}

test "hyphens between figures stay just if the first has a minus sign" (
  lead: Lead,
  first: Figure,
  second: Figure,
  settings: Settings,
  is_wrapped: Bool,
) {
  (unit, hyphens) = (each("", "°", "%"), each("--", "---"))
  span = "{each("-", "−")}{first.text}{unit}{hyphens}{second.text}{unit}"
  printed = set("{lead.text}{span} today", settings.sheet(), is_wrapped)
  expect printed.contains(if lead.is_minus { span } else { hyphens }) == lead.is_minus
  expect set(printed, settings.sheet(), is_wrapped) == printed
}

test "hyphens after a minus sign's figure are a dash unless they're tight against another" {
  expect set("-20 --30, -20-- 30, -20--−30, -20--°, - 20--30")
    == "-20 —30, -20— 30, -20—−30, -20—°, — 20–30"
}

test "a minus sign's hyphens stay on a second pass, whatever its fraction is joined by" {
  once = set("-1-15/16--2 or -1-½--2")
  expect once.count("--") == 2 and set(once) == once
}
