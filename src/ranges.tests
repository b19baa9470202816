import ./helpers { Settings, is_unchanged, set }

test "listings get en dashes" {
  expect set("Open 9 a.m.-5 p.m. Monday - Friday, 10am-noon Sat.-Sun., Jan. 28-Feb. 3.", "")
    == "Open 9\u{a0}a.m.–5\u{a0}p.m. Monday – Friday, 10am–noon Sat.–Sun., Jan.\u{a0}28–Feb.\u{a0}3."
  expect set("It costs $5 million-$10 million -- or more.", "")
    == "It costs $5\u{a0}million–$10\u{a0}million — or more."
  expect set("Class is Monday-Wednesday-Friday. He left Monday--Friday was too late.", "")
    == "Class is Monday-Wednesday-Friday. He left Monday—Friday was too late."
}

table Sample        | text: Str       | term: Term? {
  noon              | "noon"          | :time
  midnight          | "MIDNIGHT"      | :time
  dotted            | "9 a.m."        | :time
  dotted_tight      | "7:30P.M."      | :time
  undotted          | "10\u{a0}Pm"    | :time
  undotted_tight    | "10<b>am</b>"   | :time
  day               | "Monday"        | :date
  short_day         | "<b>Thurs.</b>" | :date
  month             | "September"     | :date
  date              | "Jan. 28"       | :date
  percentage        | "2.5%"          | :percentage
  spaced_percentage | "10 %"          | :percentage
  dollars           | "$5"            | :money
  millions          | "$5 million"    | :money
  short_millions    | "£1.5m"         | :money
  cents             | "50¢"           | :money
  word              | "afternoon"     | none
  verb              | "am"            | none
  lower_case        | "march"         | none
  plural            | "Mondays"       | none
  length            | "6 feet"        | none
}

test "a hyphen is a range just if it's between two of a kind" {
  (one, other) = (each(Sample.all), each(Sample.all))
  (tight, spaced) = ("{one.text}-{other.text}", "{one.text} - {other.text}")
  expect set(tight, "scores = hyphen\ncolumn = 1") == tight

  // The rules for bare figures have their own tests.
  if one.term is not none and one.term == other.term {
    expect set(tight) == "{one.text}–{other.text}"
    expect set(spaced) == "{one.text} – {other.text}"
    expect set(spaced, "scores = hyphen\ncolumn = 1") == set(spaced)
    expect set(spaced, "dashes = closed\ncolumn = 1") == set(tight)
    expect set(spaced, "dashes = spaced\nscores = hyphen\ncolumn = 1") == tight
  } else if one is not :date | :dollars | :percentage {
    expect set(tight) == tight
    expect set(spaced) == "{one.text} — {other.text}"
  }
}

test "a range has one hyphen, with no space or one on each side" {
  expect is_unchanged("Monday- Friday, Monday -Friday")
  expect set("Monday  - Friday, noon\t-\t2 pm, May -- June")
    == "Monday  — Friday, noon\t—\t2 pm, May — June"
  expect set("Monday\u{a0}-<i> </i>Friday") == "Monday\u{a0}–<i> </i>Friday"
}

test "figures with signs are a range by their shape if they're tight, and else as two of a kind" {
  printed = each("5°–10°", "5%–10", "$5–$10–$15", "$5 – $10", "50¢–75¢", "$5 million–$9 million")
  expect set(printed.replace("–", "-")) == printed
}

test "the next figure's currency sign makes no range" {
  expect set("$40 million - 2 $20 million grants") == "$40 million — 2 $20 million grants"
}

test "a chain is no range, on a second pass either" {
  (typed, printed) = each(
    ("9 a.m.-noon-3 p.m.", "9 a.m.-noon-3 p.m."),
    ("Jan. 28-Feb. 3-March 5-April 1", "Jan. 28-Feb. 3-March 5-April 1"),
    ("Monday - Wednesday - Friday", "Monday — Wednesday — Friday"),
    ("Monday-Wednesday - Friday", "Monday-Wednesday — Friday"),
    ("Monday - Wednesday-Friday", "Monday — Wednesday-Friday"),
    ("$5-$10 million-$15 million", "$5–$10 million-$15 million"),
    ("5%-10% - 15%", "5%–10% — 15%"),
  )

  expect set(typed) == printed and set(printed) == printed
}

test "a dash or a term of another kind makes no chain" {
  expect set("Monday-Friday - 9 a.m. - 5 p.m. - $5 - $10")
    == "Monday–Friday — 9 a.m. – 5 p.m. — $5 – $10"
  expect set("Monday-Friday -- Saturday too") == "Monday–Friday — Saturday too"
  expect set("Monday-Friday—Saturday too") == "Monday–Friday—Saturday too"
  expect set("Monday - Friday — Saturday too") == "Monday – Friday — Saturday too"
}

test "a wrapped line's end is a space in a range or a chain, but a bullet is in neither" {
  expect set(" 9\n a.m. - \n 5 p.m.", is_wrapped: true) == " 9\n a.m. – \n 5 p.m."
  expect set("Monday-Wednesday-\nFriday", is_wrapped: true) == "Monday-Wednesday-\nFriday"
  expect set("- Monday-Friday\n- Sunday", is_wrapped: true) == "- Monday–Friday\n- Sunday"
}

test "a bullet between two times stays a bullet" {
  typed = "- Bingo at 6 p.m.\n- 7 p.m. dance"
  expect set(typed, is_wrapped: true) == typed
}

test "a wrapped list is set as its items would be, each by itself" {
  (indent, sheet) = (each("", "  ", "<b>"), each("", "dashes = closed"))
  texts = Sample.all.map(sample => sample.text) + ["6", "6:30"]
  for one in texts {
    for other in texts {
      list = "{indent}- {one}\n{indent}- {other}"
      expect set(list, sheet, is_wrapped: true) == set(list, sheet)
    }
  }
}

test "the paper's sheet says which words and units a range may have" {
  sheet = "column = 1\ncalendar += spring fall Q1 Q2 mid-May\ncalendar -= May\nunits = bn"
  expect set("spring-fall, Q1-Q2, April-mid-May, April-May, Spring-Fall", sheet)
    == "spring–fall, Q1–Q2, April–mid-May, April-May, Spring-Fall"
  expect set("$1bn-$2bn, $1 million-$2 million", sheet) == "$1bn–$2bn, $1 million-$2 million"
  expect set("Monday-Friday", "calendar =") == "Monday-Friday"
}

test "a chain is still one when its dash has been closed up" {
  typed = each("Monday-Wednesday - Friday", "Monday-Wednesday—Friday")
  expect set(typed, "dashes = closed") == "Monday-Wednesday—Friday"
}

table Joint      | text: Str {
  hyphen         | "-"
  spaced_hyphen  | " - "
  wrapped_hyphen | " -\n"
  doubled        | "--"
  en_dash        | "–"
  em_dash        | "—"
  spaced_dash    | " — "
  space          | " "
  figure         | " - 10 - "
}

test "a listing that has been set doesn't change again" (
  parts: List<(Sample, Joint)>,
  settings: Settings,
  is_wrapped: Bool,
) {
  // Leaving out the other kinds makes chains likely.
  for term in Term.all {
    typed = parts
      .filter(((sample, _)) => sample.term is none or sample.term == term)
      .map(((sample, joint)) => "{sample.text}{joint.text}")
    once = set(typed.join(""), settings.sheet(), is_wrapped)
    expect set(once, settings.sheet(), is_wrapped) == once
  }
}
