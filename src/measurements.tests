import ./faults { Problem }
import ./helpers { check_marks, picked, problems, reports, set, typed_form }

test "feet and inches take primes" {
  check_marks(
    each(
      "He is 6′2\u{2033}, she is 5′ 10\u{2033}, and the door is 6′-8\u{2033} or 6′7 1/2\u{2033}.",
      "a 12\u{2033} pizza, a 3.5\u{2033} disk, ½\u{2033} pipe, 4–6\u{2033} of snow and a 10′ pole",
      "an 8\u{2033}x10\u{2033} print, a 5′x7′ rug and a 2x4\u{2033} stud, at 41°52′37\u{2033}N",
    )
  )
}

test "a mark after a year or a price is no measurement" {
  expect reports(`since 1990" or $5"`).size == 2
}

test "sizes close no speech" {
  check_marks(
    "“We expect 6\u{2033}-8\u{2033} of snow.\n“We need a 12\u{2033}-wide pipe.\n"
      + "“Bring an 8.5\u{2033} x 11\u{2033} photo.\n“That is all,” he said.\n"
      + "It was an “Apollo 13”-style rescue.\n"
  )
}

test "a range of feet doesn't hide an unclosed quotation" {
  typed = "\"She said, 'We need a 6'-8' fence,\" he said.\n"
  expect set(typed) == "“She said, ‘We need a 6′-8′ fence,” he said.\n"
  expect reports(typed) == [`1:12: this quotation is never closed: 'We need a 6'-8' fence," he sa`]
}

test "nor do feet and inches that were typed curly" {
  typed = "“He is 6’2” and strong.\nThe town has none.\n"
  expect set(typed) == typed
  expect reports(typed) == ["1:1: this quotation is never closed: “He is 6’2” and strong."]
}

table Figure | text: Str     | may_be_inches: Bool {
  digit      | "6"           | true
  two_digits | "11"          | true
  hundreds   | "120"         | false
  year       | "1990"        | false
  thousands  | "1,200"       | false
  decimal    | "8.5"         | true
  point      | ".75"         | true
  fraction   | "3/4"         | true
  mixed      | "10 1/2"      | true
  hyphenated | "1-1/2"       | true
  half       | "2½"          | true
  apart      | "2 ½"         | true
  tagged     | "<b>8</b><i>" | true
}

const joints: List<Text> = ["-", "<b>-", "x", " x ", "x ", " ×", "×", "\u{a0}×  "]
const ways: List<Text> = ["wide", "long", "tall", "high", "deep", "thick", "WIDE"]
const after_feet: List<Text> = ["", " ", "-"]

type Inches = Figure where it.may_be_inches

type Measure =
  | pair(Figure, joint: u8, Figure, is_feet: Bool)
  | dimension(Figure, way: u8, is_feet: Bool)
  | height(Figure, joint: u8, Inches)

fn prime(is_feet: Bool) -> Str {
  if is_feet { "′" } else { "\u{2033}" }
}

fn Measure.text(self) -> Text {
  match self {
    :pair(first, joint, second, is_feet) =>
      "{first.text}{prime(is_feet)}{picked(joints, joint)}{second.text}{prime(is_feet)}"
    :dimension(figure, way, is_feet) => "{figure.text}{prime(is_feet)}-{picked(ways, way)}"
    :height(feet, joint, inches) => "{feet.text}′{picked(after_feet, joint)}{inches.text}\u{2033}"
  }
}

table Nesting      | opening: Str | closing: Str | depth: Int {
  double           | "“"          | "”"          | 1
  single           | "‘"          | "’"          | 1
  single_in_double | "“So ‘"      | "’”"         | 2
  double_in_single | "‘So “"      | "”’"         | 2
}

// Each of these would help some other mark after a figure to close a quotation.
const leads: List<Text> = ["", "We got ", "we got ", "Route ", "The $"]
const sequels: List<Text> = ["", ".", " of snow.", " he said.", " photo.", "—no", " (or so)"]

test "no measurement closes a quotation, or hides one that's never closed" (
  nesting: Nesting,
  lead: u8,
  measure: Measure,
  sequel: u8,
  is_curly: Bool,
) {
  // A word processor curls the marks, and they're printed so.
  size = if is_curly {
    measure.text().replace("′", "’").replace("\u{2033}", "”")
  } else {
    measure.text()
  }

  open = "{nesting.opening}{picked(leads, lead)}{size}{picked(sequels, sequel)}"
  for (printed, faults) in [(open, nesting.depth), ("{open} So.{nesting.closing}", 0)] {
    for typed in [printed, if is_curly { printed } else { typed_form(printed) }] {
      expect set(typed) == printed
      expect problems(typed) == List.filled(faults, Problem.never_closed)
    }
  }
}

test "a straight, a curly and a prime mark of one weight are the same mark" {
  size = each(`6"-8”`, `6”-8"`, "6\u{2033}-8”", "6''-8''", `6’2"`, "6'2”")
  expect reports("“We got {size} he said.").size == 1
}

test "any other mark after a figure may still close a quotation" {
  check_marks(
    each(
      "an “Apollo 13”-style, “Top 40”-wider, “Route 66”—long, “Top 10”-“Top 20” list",
      "the “Top 10” x “Top 20”, “Route 66”-8′, “Route 66”—8\u{2033} and “Route 66” by 8\u{2033}",
      "“Route 66”- 8\u{2033} and “Route 66” -8\u{2033} and “Route 66” 8\u{2033}",
    )
  )

  expect reports("“the ‘Top 40’ 2027” and “the ‘Top 40’ 100”") == []
}

test "a mark that runs on, or follows a prime for feet, closes no quotation" {
  size = each(`8"x10`, `8"10`, `6' 120"`, `6′ 120"`)
  expect reports("\"We got {size} he said.").size == 1
}
