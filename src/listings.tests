// Tries the dashes in listings and obituaries, where the rules for terms, hours and chains meet.
// A ~ stands for a nonbreaking space.
import ./helpers { Settings, check_setting, set, set_visibly }

test "an event's hours are a range" {
  check_setting(
    "",
    "Bingo, 6:30 - 8 p.m. Story time, Sat. 9 - 10:30 a.m.\nBrunch (10:30 - noon) or 10-noon.\n",
    "Bingo, 6:30 – 8~p.m. Story time, Sat. 9 – 10:30~a.m.\nBrunch (10:30 – noon) or 10–noon.\n",
  )

  check_setting(
    "",
    "Clinic, 9 a.m. - 12 noon and 8 p.m.-12 midnight.\n",
    "Clinic, 9~a.m. – 12 noon and 8~p.m.–12 midnight.\n",
  )

  check_setting("dashes = spaced", "Bingo - 6:30 - 8 p.m. - free\n", "Bingo~— 6:30–8~p.m.~— free\n")
  check_setting(
    "dashes = closed\nscores = hyphen\ncolumn = 10",
    "Bingo, 6:30 - 8 p.m.\nYoga, 9 - 10 a.m.\n",
    "Bingo, 6:30-8 p.m.\nYoga, 9-10~a.m.\n",
  )
}

test "a figure that's no bare hour starts no range of hours, and nor does a chain" {
  check_setting(
    "",
    "Tickets $5 - 7:30 p.m.\nAges 3-5 - 10:30 a.m.\nShows 1:30 - 4 - 7:30 p.m.\n",
    "Tickets $5 — 7:30~p.m.\nAges 3–5 — 10:30~a.m.\nShows 1:30 — 4 — 7:30~p.m.\n",
  )

  check_setting(
    "",
    "Game 2 -- 6:30 p.m.\nRoom 21 - 6:30 p.m.\n",
    "Game 2 — 6:30~p.m.\nRoom 21 — 6:30~p.m.\n",
  )
}

type Hour = Int where 1 <= it <= 12
type Minutes = Int where 0 <= it <= 59

data BareHour { hour: Hour, minutes: Minutes? }

fn BareHour.text(self) -> Text {
  if @minutes is some(minutes) { "{@hour}:{minutes.zero_pad(2)}" } else { "{@hour}" }
}

table HalfDay | text: Str {
  dotted      | " a.m."
  capitals    | "P.M."
  undotted    | " pm"
}

table NamedTime   | text: Str {
  noon            | "noon"
  midnight        | "Midnight"
  twelve_noon     | "12 noon"
  twelve_midnight | "12:00 midnight"
}

type Time = named(NamedTime) | figure(BareHour, HalfDay)

fn Time.text(self) -> Text {
  match self {
    :named(time) => time.text
    :figure(hour, half_day) => "{hour.text()}{half_day.text}"
  }
}

// The ways to type a range's hyphen.
table Hyphen | typed: Str   | closed_up: Str {
  tight      | "-"          | "-"
  spaced     | " - "        | "-"
  tied       | "~- "        | "-"
  tagged     | "</b> - <b>" | "</b>-<b>"
  wrapped    | " -\n"       | "-\n"
}

fn Hyphen.as_range(self, settings: Settings) -> Text {
  if settings.dashes is :as_typed and self is not :tight { return @typed.replace("-", "–") }
  @closed_up.replace("-", if settings.scores is :en_dash { "–" } else { "-" })
}

// How it's printed between two words.
fn Hyphen.as_no_range(self, settings: Settings) -> Text {
  if self is :tight { return "-" }
  (if settings.dashes is :closed { @closed_up } else { @typed }).replace("-", "—")
}

// Ties have their own tests, so none fits here.
fn untied(settings: Settings) -> Text { Settings { ..settings, column: 1 }.sheet() }

const hour_leads: List<Text> = [
  "",
  "\u{feff}",
  "Bingo, ",
  "Sat. ",
  "Bingo\t",
  "Bingo\n",
  "Bingo<br>",
  "Bingo <i>",
  "- ",
  "(",
  "[",
  "\"",
  "He said ‘",
  "Bingo--",
  "Bingo—",
  "Bingo - ",
  "Room 1204, ",
  "Jan. 8, ",
  "you may ",
]

test "any hour and any time are a range, wherever they stand" (
  start: BareHour,
  hyphen: Hyphen,
  end: Time,
  settings: Settings,
) {
  sheet = untied(settings)
  typed = "{start.text()}{hyphen.typed}{end.text()}"
  printed = "{start.text()}{hyphen.as_range(settings)}{end.text()}"
  for lead in hour_leads {
    check_setting(sheet, "{lead}{typed}", set("{lead}X", sheet, true).replace("X", printed), true)
  }
}

test "any two times are a range" (start: Time, hyphen: Hyphen, end: Time, settings: Settings) {
  check_setting(
    untied(settings),
    "{start.text()}{hyphen.typed}{end.text()}",
    "{start.text()}{hyphen.as_range(settings)}{end.text()}",
    true,
  )
}

test "a price, an age, a date or any other figure starts no range of hours" (
  hour: BareHour,
  hyphen: Hyphen,
  settings: Settings,
) {
  leads = ["$", "#", "B", "K-", "3–", "1/", "’", "<0x00E9>", "Jan. ", "No.~", "August\n", "2,00"]
  for figure in leads.map(lead => "{lead}{hour.text()}")
      + ["0", "13", "6:60", "6:5", "6.30", "6½"] {
    check_setting(
      untied(settings),
      "{figure}{hyphen.typed}noon",
      "{figure}{hyphen.as_no_range(settings)}noon",
      true,
    )
  }
}

test "a chain of hours is set as it would be with no time at its end" (
  first: BareHour,
  is_first_a_time: Bool,
  second: BareHour,
  last: BareHour,
  links: (Hyphen, Hyphen),
  settings: Settings,
) {
  (sheet, start) = (untied(settings), "{first.text()}{if is_first_a_time { " am" } else { "" }}")
  chain = "{start}{links.0.typed}{second.text()}{links.1.typed}{last.text()}"
  plain = set_visibly("{chain} px", sheet, true)
  check_setting(sheet, "{chain} pm", plain.replace("px", "pm"), true)
}

test "an hour is chained to another, to a time, or to a figure that an en dash joins it to" {
  check_setting("", "6:30 - 8 p.m. - 9 p.m.", "6:30 — 8~p.m. – 9~p.m.")
  check_setting("", "9 - 10:30 a.m. - 1 - 2:30 p.m.", "9 — 10:30~a.m. — 1 — 2:30~p.m.")
  check_setting("", "1:30 - 4-noon, 20 - 4 - 7:30 p.m.", "1:30 — 4-noon, 20 – 4 — 7:30~p.m.")
  check_setting("", "$5 - 6:30 - 8 p.m. - 12 games", "$5 — 6:30 – 8~p.m. — 12 games")
  check_setting(
    "",
    "Ages 3-5 - 10:30 - noon, 1:30 -- 4-noon",
    "Ages 3–5 — 10:30 – noon, 1:30 — 4–noon",
  )
}

test "respacing makes no range of hours for a second pass to find" {
  check_setting("dashes = closed", "2:00 - 1:30 — 4-noon", "2:00–1:30—4–noon")
  check_setting(
    "dashes = spaced\nlabels = A-B\ncolumn = 1",
    "A--B 4-noon, A-B 4-noon",
    "A — B 4–noon, A-B 4-noon",
  )
}

test "a date isn't run into its time" {
  check_setting(
    "dashes = spaced",
    "Jan. 8 - 7 p.m.\nJanuary 8 - 9 a.m.-5 p.m.\n",
    "Jan.~8~— 7~p.m.\nJanuary 8~— 9~a.m.–5~p.m.\n",
  )

  sheet = "dashes = closed\nlabels += Room"
  check_setting(
    sheet,
    "Jan. 8 - 7-9 p.m.\nJan. 8 - 6 - 8:30 p.m.\nRoom 4 - 6 p.m.\n",
    "Jan.~8—7–9~p.m.\nJan.~8—6–8:30~p.m.\nRoom~4—6~p.m.\n",
  )

  check_setting(
    sheet,
    "Game 2 - 6:30 p.m.\nJan. 8 - 10\nSat. 9 - 11 a.m.\n",
    "Game 2–6:30~p.m.\nJan.~8–10\nSat. 9–11~a.m.\n",
  )

  check_setting(
    "dashes = closed",
    "Bingo is <b>6:30</b> -\n8 p.m. on <i>Jan. 8</i> - 7 p.m. for members.\n",
    "Bingo is <b>6:30</b>–\n8~p.m. on <i>Jan.~8</i>—7~p.m. for members.\n",
    true,
  )
}

type Day = Int where 1 <= it <= 31

// What a listing gives for an event's time.
type Schedule = at(Time) | from_hour(BareHour, Hyphen, Time) | from_time(Time, Hyphen, Time)

// As it's typed, and as it's printed.
fn Schedule.texts(self, settings: Settings) -> (Text, Text) {
  (start, hyphen, end) = match self {
    :at(time) => return (time.text(), time.text())
    :from_hour(hour, hyphen, time) => (hour.text(), hyphen, time.text())
    :from_time(first, hyphen, last) => (first.text(), hyphen, last.text())
  }

  ("{start}{hyphen.typed}{end}", "{start}{hyphen.as_range(settings)}{end}")
}

const labels: List<Text> = [
  "Jan. ", "May ", "September ", "OCTOBER ", "No.~", "<b>Route</b> ", "Nov.\n", "Room ",
  "Monday, Feb. ",
]

test "an em dash parts any labeled figure from its time or its hours" (
  day: Day,
  hyphen: Hyphen,
  schedule: Schedule,
  settings: Settings,
) {
  if hyphen is :tight { return }

  (typed, printed) = schedule.texts(settings)
  for label in labels {
    check_setting(
      "{untied(settings)}\nlabels += Room",
      "{label}{day}{hyphen.typed}{typed}",
      "{label}{day}{hyphen.as_no_range(settings)}{printed}",
      true,
    )
  }
}

test "two days are still a range" (first: Day, hyphen: Hyphen, last: Day, settings: Settings) {
  check_setting(
    untied(settings),
    "Jan. {first}{hyphen.typed}{last}, 7 p.m.",
    "Jan. {first}{hyphen.as_range(settings)}{last}, 7 p.m.",
    true,
  )
}

test "a date is parted from any range of hours, but not from a chain or a range of days" {
  sheet = "dashes = closed\ncolumn = 1"
  check_setting(sheet, "Jan. 8  -  7 p.m., Jan. 8 - 7–9 p.m.", "Jan. 8—7 p.m., Jan. 8—7–9 p.m.")
  check_setting(
    sheet,
    "Jan. 8 - 7--9 p.m., Jan. 8 - 7  -  9 p.m.",
    "Jan. 8—7–9 p.m., Jan. 8—7–9 p.m.",
  )
  check_setting(sheet, "Jan. 8 - 7 - 9 a.m. - 1 - 3 p.m.", "Jan. 8—7–9 a.m.—1–3 p.m.")
  check_setting(sheet, "Jan. 8 - 7-9:30 a.m. - 1-3 p.m.", "Jan. 8—7–9:30 a.m.—1–3 p.m.")
  check_setting(sheet, "Jan. 8 - 9 a.m.-noon-3 p.m.", "Jan. 8—9 a.m.-noon-3 p.m.")
  check_setting(sheet, "Jan. 8 - 1 - 4 - 7:30 p.m.", "Jan. 8 – 1 – 4—7:30 p.m.")
  check_setting(
    sheet,
    "Jan. 8 - 20 - 7:30 p.m., Jan. 8-7 p.m.",
    "Jan. 8 – 20—7:30 p.m., Jan. 8–7 p.m.",
  )
  check_setting(sheet, "Jan. 8 - 10 -- 7 p.m.", "Jan. 8–10—7 p.m.")
}

test "an obituary's dates are a range, but a dateline isn't" {
  check_setting(
    "",
    "Mary Li, March 3, 1941 - Jan. 5, 2027\nOpen Dec. 28, 2026-Jan. 3, 2027.\n",
    "Mary Li, March~3, 1941 – Jan.~5, 2027\nOpen Dec.~28, 2026–Jan.~3, 2027.\n",
  )

  check_setting(
    "",
    "ALTON, Jan. 8, 2027 - Monday's storm is over.\n",
    "ALTON, Jan.~8, 2027 — Monday’s storm is over.\n",
  )

  check_setting(
    "dashes = closed\nscores = hyphen\ncolumn = 10",
    "March 3, 1941 - Jan. 5, 2027\n",
    "March~3, 1941-Jan. 5, 2027\n",
  )
}

type Year = Int where 1000 <= it <= 9999

table Month | text: Str {
  full      | "March "
  short     | "Jan.~"
  tagged    | "<b>Sept.</b> "
  wrapped   | "December\n"
}

table Comma | text: Str {
  spaced    | ", "
  tight     | ","
  tagged    | ",<i>"
  wrapped   | ",\n"
}

data FullDate { month: Month, day: Day, comma: Comma, year: Year }

fn FullDate.text(self) -> Text { "{@month.text}{@day}{@comma.text}{@year}" }

test "any two full dates are a range" (
  first: FullDate,
  hyphen: Hyphen,
  last: FullDate,
  settings: Settings,
) {
  check_setting(
    untied(settings),
    "{first.text()}{hyphen.typed}{last.text()}",
    "{first.text()}{hyphen.as_range(settings)}{last.text()}",
    true,
  )
}

test "one full date is no range, and nor are three" (
  date: FullDate,
  links: (Hyphen, Hyphen),
  settings: Settings,
) {
  // With no space, the day and the year are one figure, and a word of the calendar may follow that.
  if date.comma is :tight { return }

  full = date.text()
  for (one, other) in [
    (full, "Monday"),
    (full, "Jan. 5"),
    (full, "Jan. 5, 27"),
    (full, "Jan. 5, 20270"),
    (full, "Jan. 5 2027"),
    (full, "January, 2027"),
    (full, "Route 5, 2027"),
    ("Jan. 5, 27", full),
    ("Route 5, 2027", full),
  ] {
    check_setting(
      untied(settings),
      "{one}{links.0.typed}{other}",
      "{one}{links.0.as_no_range(settings)}{other}",
      true,
    )
  }

  check_setting(
    untied(settings),
    "{full}{links.0.typed}{full}{links.1.typed}{full}",
    "{full}{links.0.as_no_range(settings)}{full}{links.1.as_no_range(settings)}{full}",
    true,
  )
}

test "a full date isn't run into its time" {
  check_setting(
    "",
    "Jan. 8, 2027 - 7:30 p.m.\nJan. 8, 2027 - 6:30 - 8 p.m.\nMarch 3, 1941 - Jan. 5, 2027\n",
    "Jan.~8, 2027 — 7:30~p.m.\nJan.~8, 2027 — 6:30 – 8~p.m.\nMarch~3, 1941 – Jan.~5, 2027\n",
  )

  check_setting(
    "dashes = closed\nlabels =",
    "Dec. 28, 2026 - Jan. 3, 2027 - 7:30 p.m.",
    "Dec. 28, 2026–Jan. 3, 2027—7:30~p.m.",
  )
}

test "no other year is labeled, and nor is the end of a range of days" {
  sheet = "column = 1"
  check_setting(sheet, "In 2027 - 7:30 p.m.", "In 2027 – 7:30 p.m.")
  check_setting(sheet, "Route 5, 2027 - 7:30 p.m.", "Route 5, 2027 – 7:30 p.m.")
  check_setting(sheet, "Jan. 8, 2027 - 2028", "Jan. 8, 2027 – 2028")
  check_setting(sheet, "Jan. 8-10 - 7 p.m.", "Jan. 8–10 – 7 p.m.")
  check_setting(sheet, "Jan. 8-10, 2027 - 7:30 p.m.", "Jan. 8–10, 2027 – 7:30 p.m.")
}

test "an em dash parts any full date from its time or its hours" (
  date: FullDate,
  hyphen: Hyphen,
  schedule: Schedule,
  settings: Settings,
) {
  if hyphen is :tight { return }

  (typed, printed) = schedule.texts(settings)
  check_setting(
    untied(settings),
    "{date.text()}{hyphen.typed}{typed}",
    "{date.text()}{hyphen.as_no_range(settings)}{printed}",
    true,
  )
}

table Item  | text: Str {
  hour      | "4"
  half_past | "10:30"
  figure    | "20"
  price     | "$5"
  noon      | "noon"
  twelve    | "12 noon"
  evening   | "7 p.m."
  day       | "Jan. 8"
  full_date | "May 3, 1941"
  quoted    | "\"4"
  word      | "Bingo"
}

table Joint   | text: Str {
  doubled     | "--"
  em_dash     | "—"
  spaced_dash | " — "
  en_dash     | " – "
  wide        | "  -  "
  bullet      | "\n- "
  space       | " "
}

type Link = hyphen(Hyphen) | other(Joint)

test "a listing that has been set doesn't change again, and no tie overfills its column" (
  parts: List<(Item, Link)>,
  settings: Settings,
  is_wrapped: Bool,
) {
  var typed = ""
  for (item, link) in parts {
    typed.add(item.text)
    typed.add(match link {
      :hyphen(hyphen) => hyphen.typed
      :other(joint) => joint.text
    })
  }

  // No tie is typed, so each that's printed has to fit.
  once = set(typed.replace("~", " "), settings.sheet(), is_wrapped)
  expect set(once, settings.sheet(), is_wrapped) == once
  for run in once.replace("<b>", "").replace("</b>", "").words() {
    if run.contains("\u{a0}") { expect run.char_count() <= settings.column }
  }
}
