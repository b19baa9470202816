// Tries the marks and the reports on generated speeches, whose faults are known.
import ./helpers { places, reports, set, typed_form }

// A writer who knows what each mark means, and so knows how it has to be printed.
table Phrase  | text: Str {
  contraction | "it’s O’Brien"
  possessive  | "the players’ union"
  decade      | "in the ’90s too"
  year        | "back in ’08 too"
  height      | "all 6′2\u{2033} of him"
  size        | "a 12\u{2033} pizza"
  clipped     | "rock ’n’ roll"
  score       | "won 21–14 today"
  phone       | "at 555-0147 today"
  aside       | "well—maybe"
  tagged      | "<i>Hamlet</i> again"
  accented    | "café 🙂 too"
}

// These end a paragraph whether or not the copy is wrapped, except for the first.
table Break | text: Str {
  line      | "\n"
  blank     | "\n\n"
  windows   | "\r\n \r\n"
  old_mac   | "\r\r"
  tag       | "</p><p>"
  style     | "\n@Body:"
}

type Step =
  | say(Phrase)
  | open
  | close
  | new_line
  | new_paragraph(Break)  // The speech goes on.
  | forget_to_close(Break)
  | close_unopened
  | new_story(is_form_feed: Bool)

// `typed_before` is the copy as far as the mark.
data Expected { typed_before: Text, message: Text }

fn Expected.start_of_report(self) -> Text {
  lines = @typed_before.replace("\r\n", "\n").replace("\r", "\n")
  column = (lines.split('\n').last() else "").char_count() + 1
  "{lines.count("\n") + 1}:{column}: {@message}"
}

// `open` has the copy that was typed before each mark that's still open.
type Writer {
  is_wrapped: Bool,
  text: Text = "Then ",
  open: List<Text> = [],
  expected: List<Expected> = [],
}

fn Writer.add_opening_mark(edit self) {
  @open.push(typed_form(@text))
  @text.add(if @open.size % 2 == 1 { "“" } else { "‘" })
}

fn Writer.end_paragraph(edit self, ending: Break) {
  @text.add("more.{if @is_wrapped and ending is :line { "\n\n" } else { ending.text }}")
}

fn Writer.leave_unclosed(edit self) {
  for typed_before in @open.take() {
    @expected.push(Expected { typed_before, message: "this quotation is never closed" })
  }
}

fn Writer.write(edit self, step: Step) {
  match step {
    :say(phrase) => @text.add("{phrase.text} ")
    :open => {
      @add_opening_mark()
      @text.add("We saw ")
    }
    :close => if @open.pop() is not none {
      @text.add(if @open.size % 2 == 0 { "that,” and " } else { "that,’ and " })
    }
    :new_line => @text.add(if @is_wrapped { "so\nthen " } else { "so<br>then " })
    :new_paragraph(ending) => {
      @end_paragraph(ending)
      for _ in @open.take() { @add_opening_mark() }
      @text.add("Then ")
    }
    :forget_to_close(ending) => {
      @leave_unclosed()
      @end_paragraph(ending)
      @text.add("Then ")
    }
    :close_unopened => if @open.is_empty() {
      @text.add("that,")
      message = "this closing mark has no opening mark"
      @expected.push(Expected { typed_before: typed_form(@text), message })
      @text.add("” and ")
    }
    :new_story(is_form_feed) => {
      @leave_unclosed()
      @text.add(if is_form_feed { "more.\u{c}" } else { "more.\n###\n" })
      @write(:open)
    }
  }
}

fn Writer.check(self) {
  typed = typed_form(@text)
  expect set(typed, is_wrapped: @is_wrapped) == @text

  expect places(typed, @is_wrapped)
    == @expected.sorted_by(fault => fault.typed_before.size).map(fault => fault.start_of_report())
}

test "a writer's marks are recovered from the typed form" (steps: List<Step>, is_wrapped: Bool) {
  var writer = Writer { is_wrapped }
  for step in steps {
    if step is not :forget_to_close(_) | :close_unopened | :new_story(_) { writer.write(step) }
  }

  while not writer.open.is_empty() { writer.write(:close) }

  expect writer.expected == []
  writer.check()
}

test "each of a writer's faults is reported at its line and column, and nothing else is" (
  steps: List<Step>,
  is_wrapped: Bool,
) {
  var writer = Writer { is_wrapped }
  for step in steps { writer.write(step) }
  writer.leave_unclosed()
  writer.check()
}

test "a byte-order mark takes no column" {
  expect reports("\u{feff}A \"b") == ["1:3: this quotation is never closed: \"b"]
}

// What comes before an opening mark, between the two, and after the mark.
table Lead | text: Str      | is_letter_or_digit: Bool {
  word     | "it"           | true
  capital  | "JOSÉ"         | true
  figure   | "66"           | true
  arabic   | "٦٦"           | true
  address  | "example.com"  | true
  path     | "example.com/" | false
  comma    | "said,"        | false
  period   | "said."        | false
  dash     | "said—"        | false
}

table Space | text: Str {
  one       | " "
  several   | " \t "
  fixed     | "\u{a0}"
  styled    | "</b> <i> "
  coded     | `<\#233> `
  broken    | "<br>"
  wrap      | "\n"
}

table Start | text: Str     | is_lower_case: Bool {
  word      | "we"          | true
  accented  | "élan"        | true
  address   | "example.com" | true
  styled    | "<i><b>we"    | true
  coded     | "<0x00E9>lan" | true
  capital   | "<i>We"       | false
  name      | "Émile"       | false
  caseless  | "中文"        | false
  figure    | "5"           | false
  bracket   | "[we]"        | false
  ellipsis  | "...we"       | false
}

test "an open partial quotation is reported, with those inside it, and all others go on" (
  openings: List<(Lead, Space, Start)>,
  ending: Break,
  is_wrapped: Bool,
) {
  var writer = Writer { is_wrapped }, is_in_partial = false
  for (lead, space, start) in openings.first_items(4) {
    writer.text.add("{lead.text}{if space is :wrap and not is_wrapped { " " } else { space.text }}")
    writer.add_opening_mark()
    is_in_partial = is_in_partial or (lead.is_letter_or_digit and start.is_lower_case)
    if is_in_partial {
      message = "this quotation is never closed"
      writer.expected.push(Expected { typed_before: writer.open[writer.open.size - 1], message })
    }

    writer.text.add("{start.text} saw ")
  }

  writer.write(:new_paragraph(ending))
  while not writer.open.is_empty() { writer.write(:close) }
  writer.check()
}
