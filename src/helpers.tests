import ./faults { Problem }
import ./style { DashStyle, QuoteStyle, ScoreMark }
import ./typeset

// `sheet` is the text of a style sheet. By default no tie fits, which keeps invisible characters
// out of the tests that are about other marks.
pub fn set(typed: Str, sheet: Str = "column = 1", is_wrapped: Bool = false) -> Text {
  Text.from_chars(typeset.set_copy(typed.char_list(), style.parse(sheet), is_wrapped).printed)
}

pub fn reports(typed: Str, is_wrapped: Bool = false) -> List<Text> {
  characters = typed.char_list()
  faults.describe(characters, typeset.set_copy(characters, style.built_in(), is_wrapped).faults)
}

// Each report without its excerpt: the line, the column and what's wrong.
pub fn places(typed: Str, is_wrapped: Bool = false) -> List<Text> {
  reports(typed, is_wrapped).map(report => report.split(':').list()[..3].join(":"))
}

// What's wrong in each report, wherever that is.
pub fn problems(typed: Str, is_wrapped: Bool = false) -> List<Problem> {
  outcome = typeset.set_copy(typed.char_list(), style.built_in(), is_wrapped)
  outcome.faults.map(fault => fault.problem)
}

// Lets a generated number choose from a list of any size.
pub fn picked(choices: [Text], pick: u8) -> Text { choices[Int(pick) % choices.size] }

type Width = Int where 1 <= it <= 24

// The settings of a sheet that's generated.
pub data Settings { column: Width, dashes: DashStyle, scores: ScoreMark, quotes: QuoteStyle }

pub fn Settings.sheet(self) -> Text {
  lines = """
    column = {@column}
    dashes = {@dashes.name}
    scores = {@scores.name}
    quotes = {@quotes.name}
    """
  lines.replace("_", "-")
}

pub fn is_unchanged(typed: Str) -> Bool { set(typed) == typed }

// How a reporter would type what's printed.
pub fn typed_form(printed: Str) -> Text {
  var typed = ""
  for c in printed.chars {
    match c {
      '‘' | '’' | '′' => typed.push('\'')
      '“' | '”' | '\u{2033}' => typed.push('"')
      '–' => typed.push('-')
      '—' => typed.add("--")
      else => typed.push_char(c)
    }
  }

  typed
}

// Expects the typed form of `printed` to be set as `printed`, and that to stay so, with no reports.
pub fn check_marks(printed: Str) {
  expect set(typed_form(printed)) == printed
  expect reports(typed_form(printed)) == []
  expect set(printed) == printed
  expect reports(printed) == []
}

// Like `set`, but in both texts a ~ stands for a nonbreaking space, and a ^ for a thin one.
pub fn set_visibly(typed: Str, sheet: Str, is_wrapped: Bool = false) -> Text {
  text = typed.replace("~", "\u{a0}").replace("^", "\u{202f}")
  set(text, sheet, is_wrapped).replace("\u{a0}", "~").replace("\u{202f}", "^")
}

// Expects `typed` to be set as `printed`, and that to stay so. Both may have a ~ or a ^.
pub fn check_setting(sheet: Str, typed: Str, printed: Str, is_wrapped: Bool = false) {
  expect set_visibly(typed, sheet, is_wrapped) == printed
  expect set_visibly(printed, sheet, is_wrapped) == printed
}

// Scraps that are put together at random, to make copy that's as awkward as can be.
pub table Scrap    | text: Str {
  double           | "\""
  single           | "'"
  backtick         | "`"
  curly_opening    | "“"
  curly_apostrophe | "’"
  hyphen           | "-"
  dash             | "--"
  space            | " "
  typed_tie        | "\u{a0}"
  line             | "\n"
  carriage_return  | "\r"
  period           | "."
  comma            | ","
  slash            | "/"
  bracket          | "("
  dollar           | "$"
  title            | "Mr. "
  name             | "Émile"
  unit             | " feet"
  plural           | "dogs"
  clipped          | "em"
  letter           | "n"
  digit            | "6"
  year             | "99"
  exchange         | "555"
  line_number      | "1200"
  italic           | "<i>"
  curly_closing    | "”"
  curly_single     | "‘"
  tab              | "\t"
  blank_line       | "\r\n\r\n"
  titled_name      | "Mr. Lee"
  length           | "6 feet"
  xpress_letter    | `<\#233>`
  indesign_letter  | "<0x00E9>"
  place_to_break   | "<wbr>"
  line_tag         | "<br>"
  paragraph_tag    | "<p>"
  typed_dash       | "—"
  spaced_hyphen    | " - "
  day              | "Monday"
  typed_thin_space | "\u{202f}"
  touching_marks   | "'\""
  spaced_openers   | "\" '"
  spaced_closers   | "’ ”"
  by               | "\" x "
  below_zero       | " -5--"
  possessive       | "'s"
  paragraph_style  | "\n@Body Text:<i>"  // Two slashes just after the colon would make an address.
}

pub fn joined(scraps: [Scrap]) -> Text { scraps.map(scrap => "{scrap.text}").join("") }

// Each rule that looks past a space has a phrase here. No word is a lone hyphen, which is a bullet
// at the start of a line.
pub const phrases: List<Text> = [
  `"We`,
  `'We`,
  `"we`,
  `so,"`,
  `so,'`,
  `"`,
  `'`,
  `a 12" pizza`,
  `got 12" of`,
  `Route 66" twice`,
  `6' 2" and`,
  `6' 2 1/2" and`,
  `8" x 10 1/2" he`,
  "6’ 2” he",
  "-2 1/2--3",
  "players' union",
  "Bros.' film",
  "rock 'n' roll",
  "said, 'Cause",
  "'10 out of 10' ran",
  "the '69 Mets' win",
  "Call 800-1200",
  "(312) 800-1200",
  "from 814-1066",
  "No. 4-12",
  "born 1-8-27",
  "10-- 12",
  "yes --no",
  "9 a.m.-5 p.m.",
  "Jan. 28-Feb. 3",
  "$5 million-$10",
]
