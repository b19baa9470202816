import ./helpers { is_unchanged, set }

test "doubled hyphens are a dash, and the spaces around it are kept" {
  expect set("The vote--a close one--came late.") == "The vote—a close one—came late."
  expect set("CHICAGO (AP) -- The vote came late.") == "CHICAGO (AP) — The vote came late."
  expect set("Wait---no.") == "Wait—no."
  expect set("But I--\n-- Staff report") == "But I—\n— Staff report"
}

test "a hyphen with a space on each side is a dash" {
  expect set("The vote - a close one - came late.") == "The vote — a close one — came late."
}

test "other hyphens stay" {
  expect is_unchanged("a well-known, first- or second-rate firm, at -5 or lower")
  expect is_unchanged("- eggs\n  - milk\r\n- bread")
}

test "a rule or a blank that's drawn with hyphens stays" {
  expect is_unchanged("one\n---\ntwo\n -- \nMr ---- spoke")
}

test "hyphens that hide a word's letters stay" {
  expect is_unchanged("d--n that s--- and the F---ing rest")
  expect set("'f--- it,' and `n---") == "‘f--- it,’ and ’n---"
  expect set("Plan B--a flop--in the 1990s--gone") == "Plan B—a flop—in the 1990s—gone"
  expect set("it’s--well, I---") == "it’s—well, I—"
}

test "a minus sign isn't lost in a dash" {
  chills = "Wind chills of -20--30 are likely (-5°--10° by day, −1---3 at noon).\n"
  expect set(
    "{chills}It hit -20--a record. Pages 10--12 and A-10--12 have more.",
    "dashes = spaced",
  ) == "{chills}It hit -20\u{a0}— a record. Pages 10–12 and A-10–12 have more."
}
