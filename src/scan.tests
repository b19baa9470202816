import ./helpers { check_marks, phrases, picked, problems, reports, set, typed_form }

test "a phrase may be wrapped" {
  printed = each(
    "rock\n’n’\nroll",
    "Call\n800-1200 or (312)\n800-1200",
    "Ordinance\n26-14",
    "‘60\nMinutes’ ran",
    "Warner Bros.’\nfilm",
  )

  expect set(typed_form(printed), is_wrapped: true) == printed
  expect reports(typed_form(printed), true) == []
}

test "a measurement or a possessive at a wrapped line's end doesn't hide an unclosed quotation" {
  typed = each("\"I ate a 12\"\npizza.", "\"He is 6'\n2\" and strong.", "'The players'\nunion met.")
  expect reports(typed, true).map(report => report.first_bytes(4)) == ["1:1:"]
}

test "bullets and rules stay in wrapped copy" {
  typed = "Buy\n- eggs\n- milk\n---\nThen go"
  expect set(typed, is_wrapped: true) == typed
}

table Gap     | text: Str {
  space       | " "
  unix        | "\n"
  windows     | "\r\n"
  after_space | " \n"
}

test "where a paragraph is wrapped changes none of its marks or faults" (
  picks: List<(u8, [Gap; 5])>,
) {
  var flat = "", wrapped = ""
  for (pick, gaps) in picks {
    for index, word in picked(phrases, pick).words().list() {
      flat.add("{word} ")
      wrapped.add("{word}{gaps[index].text}")
    }
  }

  expect set(wrapped, is_wrapped: true).words().list() == set(flat).words().list()
  expect problems(wrapped, true) == problems(flat, true)
}

test "a headline doesn't run into the text after it" {
  check_marks("<header>Mayor quits</header><article>‘No regrets,’ he says.</article>")
  check_marks("“One.\u{2029}“Two.”")
}

// The elements that HTML's own style sheet sets apart from the text around them.
const blocks = """
  address article aside blockquote body caption center dd details dialog div dl dt fieldset
  figcaption figure footer form h1 h2 h3 h4 h5 h6 head header hgroup hr html legend li main menu nav
  ol p pre section summary table tbody td tfoot th thead title tr ul
  """

test "every end of a paragraph ends its quotations, and lets a speech go on" {
  var endings: List<Text> = ["\n", "\r", "\u{2029}"]
  for name in blocks.words() { endings.append(["<{name} id=a>", "</{name.upper_ascii()}>"]) }
  for ending in endings {
    check_marks("News{ending}‘One.{ending}‘Two.’")
    expect reports("\"One.{ending}Two.\"").size == 2
  }
}

test "every forced line break parts words and runs, and no quotation" {
  ending = each("<br>", `<\n>`, "<0x000A>", "\u{b}", "\u{85}", "\u{2028}")
  check_marks("“He said{ending}‘no,’{ending}twice.”")
  expect set("Mr. Lee{ending}left", "column = 7") == "Mr.\u{a0}Lee{ending}left"
}
