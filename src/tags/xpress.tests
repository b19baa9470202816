import ../helpers { Scrap, Settings, is_unchanged, places, reports, set }

test "a paragraph style starts its line" {
  expect set("@Body - First:yes--no\n@Cut--line:a") == "@Body - First:yes—no\n@Cut--line:a"
  expect set("\u{feff}@Body - First:yes--no") == "\u{feff}@Body - First:yes—no"
  expect set("ask @desk--now: go") == "ask @desk—now: go"
}

test "a paragraph style's name may have punctuation" {
  tag = each(
    "@Editor's Note:",
    "@Q&A - Body:",
    "@Head (2--col):",
    "@By/Mr. Lee:",
    `@Body=[S"","Body"]`,
  )
  expect set("{tag}\"Yes--no\"", "") == "{tag}“Yes—no”"
}

test "a line that starts with a handle is text if no style could have that name" {
  expect set(`@mayor said "no"--at 9:30`) == "@mayor said “no”—at 9:30"
  expect set("@mayor--see <CharStyle:A - B>") == "@mayor—see <CharStyle:A - B>"
  expect set("@mayor--see https://a/b--c") == "@mayor—see https://a/b--c"
}

test "XPress's plain type cuts no sentence, and the next story's <P> is HTML's" {
  typed = """
    @Body:"I read <I>The Courier<P>'s story," he said.
    He said "I loved <I>Jaws<P>" and left.
    He saw <I>Jaws<P> - twice.
    Ask Mr. <B>Lee<P>--Johnson now, or Mr. <B>Lee<P> later.
    ###
    <P>"We lost.<P>"We did," he said.
    """
  expect reports(typed) == []
  expect set(typed, "column = 8") == """
    @Body:“I read <I>The Courier<P>’s story,” he said.
    He said “I loved <I>Jaws<P>” and left.
    He saw <I>Jaws<P> — twice.
    Ask Mr. <B>Lee<P>—Johnson now, or Mr.\u{a0}<B>Lee<P> later.
    ###
    <P>“We lost.<P>“We did,” he said.
    """
}

// Copy with no paragraph style. Each scrap may have a ¶ after it, which stands for a tag.
fn with_places(scraps: [(Scrap, Bool)]) -> Text {
  unstyled = scraps.filter(((scrap, _)) => scrap is not :paragraph_style)
  unstyled.map(((scrap, has_place)) => "{scrap.text}{if has_place { "¶" } else { "" }}").join("")
}

// Expects the same marks, spaces and reports as from `model`, which has other tags in place of <P>.
fn check_plain_type(typed: Str, model: Str, settings: Settings, is_wrapped: Bool) {
  expect as_plain_type(set(typed, settings.sheet(), is_wrapped))
    == as_plain_type(set(model, settings.sheet(), is_wrapped))
  expect places(typed, is_wrapped) == places(model, is_wrapped)
}

fn as_plain_type(printed: Str) -> Text { printed.replace("<$>", "<P>").replace("<p>", "<P>") }

table XPressStyle | text: Str {
  applied         | "@Body:"
  unnamed         | "@$:"
  marked          | "\u{feff}@Body Text:"
  defined         | `@Body=[S"","Body"]`
}

test "<P> is <$> from a story's first paragraph style to its end, and <p> elsewhere" (
  before: List<(Scrap, Bool)>,
  style: XPressStyle,
  within: List<(Scrap, Bool)>,
  next_story: List<(Scrap, Bool)>,
  settings: Settings,
  is_wrapped: Bool,
) {
  start = "{with_places(before)}\n"
  xpress = "{style.text}a{with_places(within)}"
  rest = "{each("\n###\n", "\n@Body:-30-\n", "\u{c}")}{with_places(next_story)}"
  check_plain_type(
    "{start}{xpress}{rest}".replace("¶", "<P>"),
    "{start}{xpress.replace("¶", "<$>")}{rest}".replace("¶", "<p>"),
    settings,
    is_wrapped,
  )
}

test "only a bare capital <P> is XPress's, and only after a style that's no part of another tag" {
  (start, tag) = each(
    ("@Body:", "<p>"),
    ("@Body:", "</P>"),
    ("@Body:", "<P >"),
    ("@Body:", "<P id=a>"),
    ("\u{feff}", "<P>"),
    ("Ask @desk: ", "<P>"),
    ("<style>\n@page :first \{}</style>", "<P>"),
    ("<a\n@update:x=\"y\">", "<P>"),
  )

  expect is_unchanged("{start}eggs {tag} - milk")
}
