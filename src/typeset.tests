// Tries the rules in NOTES.md on generated copy. Nothing here uses the program's own tokens.
import unicode
import ./helpers { Scrap, Settings, joined, reports, set }

fn letters_and_digits(text: Str) -> List<Char> {
  text.char_list().filter(c => unicode.is_letter(c) or unicode.is_digit(c))
}

test "no text changes its letters or digits, or stops the program" (
  text: Text,
  settings: Settings,
  is_wrapped: Bool,
) {
  outcome = set_copy(text.char_list(), style.parse(settings.sheet()), is_wrapped)
  expect letters_and_digits(Text.from_chars(outcome.printed)) == letters_and_digits(text)
  expect faults.describe(text.char_list(), outcome.faults).size == outcome.faults.size
}

test "every straight quote in text is set" (scraps: List<Scrap>, is_wrapped: Bool) {
  // A period could make an address, which keeps its quotes.
  printed = set(joined(scraps.filter(scrap => scrap is not :period)), is_wrapped: is_wrapped)
  expect not printed.has('"') and not printed.has('\'')
}

test "a tag or an address is kept, whatever is around it" (
  before: List<Scrap>,
  after: List<Scrap>,
) {
  (left, right) = (joined(before), joined(after))
  sheet = each("", "dashes = spaced", "dashes = closed", "quotes = thin")
  tag = `<a href="x--y" title='5 feet, 21-14'>`
  expect set("{left}{tag}{right}", sheet).contains(tag)

  for address in [
    "https://example.com/it's--21-14", "www.example.com/a--b", "o'neil--x@example.com",
  ] {
    expect set("{left}{address}{right}", sheet).contains(address)
  }
}

// The runs of text that's made of scraps, as a reader sees them.
fn runs(printed: Str) -> List<Text> {
  decoded = printed.replace(`<\#233>`, "é").replace("<0x00E9>", "é")
  unstyled = decoded.replace("<i>", "").replace("<wbr>", "").replace("@Body Text:", "")
  lines = unstyled.replace("<br>", "\n").replace("<p>", "\n")
  lines.split_in(ascii_set(" \t\r\n")).map(run => "{run}")
}

test "a tied run is never wider than the column" (
  scraps: List<Scrap>,
  settings: Settings,
  is_wrapped: Bool,
) {
  // Typed ties stand in as ~, so that only the added ones are nonbreaking spaces.
  typed = joined(scraps).replace("\u{a0}", "~").replace("\u{202f}", "~")
  for run in runs(set(typed, settings.sheet(), is_wrapped)) {
    is_tied = run.contains("\u{a0}") or run.contains("\u{202f}")
    if is_tied { expect run.char_count() <= settings.column }
  }
}

// Starts from the copy with no ties or thin spaces, and tries in turn each that the widest of
// columns would get.
fn with_ties_that_fit(typed: Str, settings: Settings, is_wrapped: Bool) -> Text {
  var printed = set(typed, "{settings.sheet()}\ncolumn = 1", is_wrapped).char_list(), at = 0
  for wanted in set(typed, "{settings.sheet()}\ncolumn = 1000000", is_wrapped).char_list() {
    if printed[at] != wanted {
      is_added = printed[at] != ' '
      after = if is_added { at } else { at + 1 }
      fits = runs("{Text.from_chars(printed[..at])}~{Text.from_chars(printed[after..])}")
        .all(run => not run.has('~') or run.char_count() <= settings.column)
      if is_added and not fits { continue }

      if is_added { printed.insert(at, wanted) } else if fits { printed[at] = wanted }
    }

    at += 1
  }

  Text.from_chars(printed)
}

test "a tie is left out only if its run would be too wide" (
  scraps: List<(Scrap, Bool)>,
  settings: Settings,
  is_wrapped: Bool,
) {
  typed = joined(scraps.flat_map(((scrap, is_name)) => [
    scrap,
    if is_name { :titled_name } else { :length },
  ]))
  expect set(typed, settings.sheet(), is_wrapped) == with_ties_that_fit(typed, settings, is_wrapped)
}

// Each character that isn't a space or in a tag, with how many spaces come before it. All dashes
// read as hyphens, since `dashes` may choose between them in a range.
fn with_space_counts(printed: Str) -> List<(Int, Char)> {
  var found = List<(Int, Char)>(), spaces = 0
  for c in printed.replace("<i>", "").replace("<wbr>", "").chars {
    if c is ' ' | '\u{a0}' {
      spaces += 1
    } else {
      found.push((spaces, if c is '–' | '—' { '-' } else { c }))
      spaces = 0
    }
  }

  found
}

test "a style of dash changes only the spaces beside one, and no quote mark or report" (
  scraps: List<Scrap>,
  settings: Settings,
  is_wrapped: Bool,
) {
  typed = "{joined(scraps)}\n".char_list()
  sheet = Settings { ..settings, quotes: :as_typed }.sheet()
  styled = set_copy(typed, style.parse(sheet), is_wrapped)
  plain = set_copy(typed, style.built_in(), is_wrapped)
  expect styled.faults == plain.faults

  found = with_space_counts(Text.from_chars(styled.printed))
  expected = with_space_counts(Text.from_chars(plain.printed))
  expect found.map(((_, c)) => c) == expected.map(((_, c)) => c)
  for at, (spaces, c) in found {
    expect spaces == expected[at].0 or c == '-' or (at > 0 and found[at - 1].1 == '-')
  }
}

// With no ordinary, nonbreaking or thin spaces.
fn unspaced(printed: [Char]) -> List<Char> {
  printed.filter(c => c is not ' ' | '\u{a0}' | '\u{202f}')
}

test "a style of quotes changes nothing but spaces, and no report" (
  scraps: List<Scrap>,
  settings: Settings,
  is_wrapped: Bool,
) {
  typed = joined(scraps).char_list()
  thin = set_copy(typed, style.parse("{settings.sheet()}\nquotes = thin"), is_wrapped)
  plain = set_copy(typed, style.parse("{settings.sheet()}\nquotes = as-typed"), is_wrapped)
  expect thin.faults == plain.faults
  expect unspaced(thin.printed) == unspaced(plain.printed)
}

// What may be beside an end mark on its line.
table Trim   | text: Str {
  space      | " "
  tab        | "\t"
  bold       | "<b>"
  paragraph  | "</p>"
  line_tag   | "<br/>"
  soft_break | "<wbr>"
  indesign   | "<ParaStyle:End - Mark>"
  xpress     | "<*C>"
  marked     | `<a title="1 > ###">`
  comment    | "<!-- -30- -->"
  script     | `<script>f("--30--")</script>`
}

table EndMark | text: Str {
  hashes      | "###"
  thirty      | "-30-"
  dashed      | "--30--"
}

type Ending = form_feed | line(has_style: Bool, List<Trim>, EndMark, List<Trim>, is_windows: Bool)

// It takes one line.
fn Ending.text(self) -> Text {
  :line(has_style, before, mark, after, is_windows) = self else return "\u{c}\n"
  parts = before.map(trim => trim.text) + [mark.text] + after.map(trim => trim.text)
  "{if has_style { "@Body:" } else { "" }}{parts.join("")}{if is_windows { "\r\n" } else { "\n" }}"
}

fn moved_down(report: Str, lines: Int) -> Text {
  (line, rest) = report.cut(':')
  "{(line.to_int() else panic("a report starts with its line")) + lines}:{rest else ""}"
}

test "a story is set and reported the same whatever comes before or after it" (
  first: List<Scrap>,
  ending: Ending,
  second: List<Scrap>,
  settings: Settings,
  is_wrapped: Bool,
) {
  (one, two, sheet) = ("{joined(first)}\n", joined(second), settings.sheet())
  both = "{one}{ending.text()}{two}"
  expect set(both, sheet, is_wrapped)
    == "{set(one, sheet, is_wrapped)}{ending.text()}{set(two, sheet, is_wrapped)}"

  lines = one.replace("\r\n", "\n").replace("\r", "\n").count("\n") + 1
  expect reports(both, is_wrapped)
    == reports(one, is_wrapped) + reports(two, is_wrapped).map(report => moved_down(report, lines))
}

test "an end line ends its story even inside a comment, a script or a tag" (
  ending: Ending,
  is_wrapped: Bool,
) {
  (start, end) = each(("<!--", "-->"), ("<script>", "</script>"), ("<a title='", "'>"))
  (one, two) = ("{start} a--b\n", "c--d {end}")
  expect set("{one}{ending.text()}{two}", "", is_wrapped)
    == "{set(one, "", is_wrapped)}{ending.text()}{set(two, "", is_wrapped)}"
}

test "copy that has been set doesn't change again" (
  scraps: List<Scrap>,
  settings: Settings,
  is_wrapped: Bool,
) {
  sheet = settings.sheet()
  once = set(joined(scraps), sheet, is_wrapped)
  expect set(once, sheet, is_wrapped) == once
}

test "copy doesn't change again under a sheet whose words have marks" (
  word: List<Scrap>,
  is_sheet_set: Bool,
) {
  typed = joined(word.first_items(4)).replace(",", "").words().list().join("")
  entry = if is_sheet_set { set("x{typed}") } else { "x{typed}" }
  setting = each("", "dashes = spaced", "dashes = closed", "quotes = thin")
  sheet = "titles += {entry}\nunits += {entry}\n{setting}"
  once = set("x{typed} Lee, 6 x{typed}", sheet)
  expect set(once, sheet) == once
}

// Parts of tags. None is a value that's left open, which is the exception in NOTES.md.
table Fragment | text: Str {
  nothing      | ""
  name         | "Mr. Lee"
  comment      | "<!--"
  element      | "<a "
  value        | "x=\"a\""
  tag_end      | ">"
  style        | "\n@"
  style_end    | ":"
}

test "copy with broken tags doesn't change again" (
  scraps: List<(Scrap, Fragment)>,
  settings: Settings,
  is_wrapped: Bool,
) {
  sheet = settings.sheet()
  typed = scraps.map(((scrap, fragment)) => "{scrap.text}{fragment.text}").join("")
  once = set(typed, sheet, is_wrapped)
  expect set(once, sheet, is_wrapped) == once
}
