// Tries the dashes in listings and obituaries. A ~ stands for a nonbreaking space.
import ./helpers { set }

// The printed copy has to stay as it is on a second pass.
fn check(sheet: Str, typed: Str, printed: Str, is_wrapped: Bool = false) {
  for text in [typed, printed] {
    expect set(text.replace("~", "\u{a0}"), sheet, is_wrapped).replace("\u{a0}", "~") == printed
  }
}

test "an event's hours are a range" {
  check(
    "",
    "Bingo, 6:30 - 8 p.m. Story time, Sat. 9 - 10:30 a.m.\nBrunch (10:30 - noon) or 10-noon.\n",
    "Bingo, 6:30 – 8~p.m. Story time, Sat. 9 – 10:30~a.m.\nBrunch (10:30 – noon) or 10–noon.\n",
  )

  check(
    "",
    "Clinic, 9 a.m. - 12 noon and 8 p.m.-12 midnight.\n",
    "Clinic, 9~a.m. – 12 noon and 8~p.m.–12 midnight.\n",
  )

  check("dashes = spaced", "Bingo - 6:30 - 8 p.m. - free\n", "Bingo~— 6:30–8~p.m.~— free\n")
  check(
    "dashes = closed\nscores = hyphen\ncolumn = 10",
    "Bingo, 6:30 - 8 p.m.\nYoga, 9 - 10 a.m.\n",
    "Bingo, 6:30-8 p.m.\nYoga, 9-10~a.m.\n",
  )
}

test "a figure that's no bare hour starts no range of hours, and nor does a chain" {
  check(
    "",
    "Tickets $5 - 7:30 p.m.\nAges 3-5 - 10:30 a.m.\nShows 1:30 - 4 - 7:30 p.m.\n",
    "Tickets $5 — 7:30~p.m.\nAges 3–5 — 10:30~a.m.\nShows 1:30 — 4 — 7:30~p.m.\n",
  )

  check(
    "",
    "Game 2 -- 6:30 p.m.\nRoom 21 - 6:30 p.m.\n",
    "Game 2 — 6:30~p.m.\nRoom 21 — 6:30~p.m.\n",
  )
}
