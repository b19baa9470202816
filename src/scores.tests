import ./helpers { is_unchanged, set }

test "scores, votes, records and ranges take an en dash" {
  printed = each(
    "The Bears won 21–14.",
    "won 6–4, 7–6 (7–0), and lost 112–98",
    "passed the bill 52–48 on a close call: 5–4",
    "improved to 10–2–1",
    "in 1941–1945, 2008–09 and mid-1999–2000",
    "open 9:05–10:30, at 2.5–3.5 percent",
    "1,000–1,500 people paid $5–$10, or 5%–10% more",
    "800–1200 words, from 814–1066, for $125–1999",
    "a class of 10–12-year-olds",
    "won <b>21</b>–<b>14</b>",
  )

  expect set(printed.replace("–", "-")) == printed
}

test "a record has at most four figures" {
  expect set("10-2-1-3 and 10-2-1-3-4") == "10–2–1–3 and 10-2-1-3-4"
}

test "phone numbers keep their hyphens" {
  expect is_unchanged(
    each(
      "reached at 555-1234.",
      "555-0100",
      "312-555-0147 or 1-800-555-0199",
      "(312)800-1200",
      "Call 800-1200. Phone: 250-5000",
      "1-800-FLOWERS",
      "a 9-1-1 tape, or dial 3-1-1",
    )
  )
}

test "a phone number is known by its sentence or its area code" {
  expect is_unchanged(
    each("Call us at 800-1200.", "Calls from 555-1234 were traced.", "312/800-1200", "312.555-1234")
  )
}

type Exchange = Int where 200 <= it <= 999
type Line = Int where 0 <= it <= 9999

const phone_leads: List<Text> = [
  "Call ",
  "Phone: ",
  "Call us at ",
  "Call the box office at ",
  "Calls from ",
  "He called from ",
  "She can be reached at ",
  "Send a fax to ",
  "The hotline is ",
  "Call 911 or ",
  "(312) ",
  "312-",
  "312/",
  "312.",
  "+1 312 ",
  "1-800-",
]

test "any number that's given as a phone's keeps its hyphen" (
  exchange: Exchange,
  line: Line,
  is_round: Bool,
) {
  step = if is_round { 50 } else { 1 }
  number = "{exchange / step * step}-{(line / step * step).zero_pad(4)}"
  for lead in phone_leads { expect set("{lead}{number} today") == "{lead}{number} today" }
}

test "a range is still a range near a word about phones" {
  printed = each(
    "The plan calls for 800–1200 homes",
    "The crowd reached 500–1000",
    "Do not call. It was put at 500–1000",
    "Call at 9–5",
  )

  expect set(printed.replace("–", "-")) == printed
}

test "dates, codes and fractions keep their hyphens" {
  expect is_unchanged(
    each(
      "2027-01-08, 1-8-2027 and 01-08-27",
      "born 1-8-27",
      "Chicago, IL 60611-4066",
      "ISBN 978-0-306-40615-7",
      "Ordinance 26-14, No. 4-12, #4-12, 2026-114, 23-1456 and 27-001",
      "a Boeing 737-800, an F-16-2, an A1-2 and unit 4-12B",
      "1-1/2 cups",
      "99999999999999999999999-99999999999999999999999",
    )
  )
}

test "a typed dash between figures is a range only if they're alike" {
  expect set("pages 10--12, 1999--00, from 9 - 5") == "pages 10–12, 1999–00, from 9 – 5"
  expect set("in 1990--20 of them, and 5 -- 6 at most") == "in 1990—20 of them, and 5 — 6 at most"
}

test "scores and prices are told from phone numbers, codes and dates in one story" {
  typed = """
    They won 21-14 and are 10-2-1 in 2026-27. Seats are $5-$10, or 5%-10% more.
    Call 555-0147 or (312) 555-0199 about Ordinance 26-14, dated 2027-01-08.
    """
  expect set(typed, "") == """
    They won 21–14 and are 10–2–1 in 2026–27. Seats are $5–$10, or 5%–10% more.
    Call 555-0147 or (312)\u{a0}555-0199 about Ordinance 26-14, dated 2027-01-08.
    """
}
