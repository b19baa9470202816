// Tries the rules in NOTES.md on generated copy. Nothing here uses the program's own tokens.
import unicode
import ./helpers { reports, set, typed_form }

// Scraps that are put together at random, to make copy that's as awkward as can be.
table Scrap        | text: Str {
  double           | "\""
  single           | "'"
  backtick         | "`"
  curly_opening    | "“"
  curly_apostrophe | "’"
  hyphen           | "-"
  dash             | "--"
  space            | " "
  typed_tie        | "\u{a0}"
  line             | "\n"
  carriage_return  | "\r"
  period           | "."
  comma            | ","
  slash            | "/"
  bracket          | "("
  dollar           | "$"
  title            | "Mr. "
  name             | "Émile"
  unit             | " feet"
  plural           | "dogs"
  clipped          | "em"
  letter           | "n"
  digit            | "6"
  year             | "99"
  exchange         | "555"
  line_number      | "1200"
  italic           | "<i>"
}

fn joined(scraps: [Scrap]) -> Text { scraps.map(scrap => "{scrap.text}").join("") }

fn letters_and_digits(text: Str) -> List<Char> {
  text.char_list().filter(c => unicode.is_letter(c) or unicode.is_digit(c))
}

test "no text changes its letters or digits, or stops the program" (text: Text, is_wrapped: Bool) {
  outcome = set_copy(text.char_list(), style.built_in(), is_wrapped)
  expect letters_and_digits(Text.from_chars(outcome.printed)) == letters_and_digits(text)
  expect faults.describe(text.char_list(), outcome.faults).size == outcome.faults.size
}

test "every straight quote in text is set" (scraps: List<Scrap>) {
  // A period could make an address, which keeps its quotes.
  printed = set(joined(scraps.filter(scrap => scrap is not :period)))
  expect not printed.has('"') and not printed.has('\'')
}

test "a tag or an address is kept, whatever is around it" (
  before: List<Scrap>,
  after: List<Scrap>,
) {
  (left, right) = (joined(before), joined(after))
  tag = `<a href="x--y" title='5 feet, 21-14'>`
  expect set("{left}{tag}{right}", "").contains(tag)

  for address in [
    "https://example.com/it's--21-14", "www.example.com/a--b", "o'neil--x@example.com",
  ] {
    expect set("{left}{address}{right}", "").contains(address)
  }
}

type Width = Int where 1 <= it <= 24

test "a tied run is never wider than the column" (scraps: List<Scrap>, column: Width) {
  // Typed ties stand in as ~, so that only the added ones are nonbreaking spaces.
  typed = joined(scraps).replace("\u{a0}", "~")
  printed = set(typed, "column = {column}").replace("<i>", "")
  for run in printed.split_in(ascii_set(" \r\n")) {
    if run.contains("\u{a0}") { expect run.char_count() <= column }
  }
}

test "a story is set the same whatever comes before or after it" (
  first: List<Scrap>,
  second: List<Scrap>,
) {
  (one, two) = ("{joined(first)}\n", joined(second))
  both = "{one}###\n{two}"
  expect set(both, "") == "{set(one, "")}###\n{set(two, "")}"
  expect reports(both).size == reports(one).size + reports(two).size
}

test "copy that has been set doesn't change again" (scraps: List<Scrap>, column: Width) {
  sheet = "column = {column}"
  once = set(joined(scraps), sheet)
  expect set(once, sheet) == once
}

// A writer who knows what each mark means, and so knows how it has to be printed.
table Phrase  | text: Str {
  contraction | "it’s O’Brien"
  possessive  | "the players’ union"
  decade      | "in the ’90s too"
  year        | "back in ’08 too"
  height      | "all 6′2\u{2033} of him"
  size        | "a 12\u{2033} pizza"
  clipped     | "rock ’n’ roll"
  score       | "won 21–14 today"
  phone       | "at 555-0147 today"
  aside       | "well—maybe"
  tagged      | "<i>Hamlet</i> again"
}

type Step = say(Phrase) | open | close | new_paragraph

type Writer { text: Text = "Then ", depth: Int = 0 }

fn opening_mark(depth: Int) -> Str {
  if depth % 2 == 0 { "“" } else { "‘" }
}

fn Writer.write(edit self, step: Step) {
  match step {
    :say(phrase) => @text.add("{phrase.text} ")
    :open => {
      @text.add("{opening_mark(@depth)}We saw ")
      @depth += 1
    }
    :close if @depth == 0 => {}
    :close => {
      @depth -= 1
      @text.add(if @depth % 2 == 0 { "that,” and " } else { "that,’ and " })
    }
    :new_paragraph => {
      @text.add("more.\n")
      for depth in 0..@depth { @text.add(opening_mark(depth)) }
      @text.add("Then ")
    }
  }
}

test "a writer's marks are recovered from the typed form" (steps: List<Step>) {
  var writer = Writer {}
  for step in steps { writer.write(step) }
  while writer.depth > 0 { writer.write(:close) }

  expect set(typed_form(writer.text)) == writer.text
  expect reports(typed_form(writer.text)) == []
}

test "each quotation that a writer leaves open is reported" (steps: List<Step>) {
  var writer = Writer {}
  for step in steps { writer.write(step) }

  expect set(typed_form(writer.text)) == writer.text
  expect reports(typed_form(writer.text)).size == writer.depth
}
