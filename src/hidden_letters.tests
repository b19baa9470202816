import ./helpers { Settings, is_unchanged, picked, set, typed_form }

test "hyphens that hide a word's letters stay" {
  expect is_unchanged("d--n that s--- and the F---ing rest")
  expect set("'f--- it,' and `n---") == "‘f--- it,’ and ’n---"
  expect set("Plan B--a flop--in the 1990s--gone") == "Plan B—a flop—in the 1990s—gone"
  expect set("it’s--well, I---") == "it’s—well, I—"
}

test "the last letter of a longer word hides no letters" {
  typed = """
    It was King Jr.'s--and the U.S.'s—and Amazon.com's--dream.
    The limit is in km/h--a change. Two caf<0x00E9>s--and two caf&eacute;s--shut.
    He said d--n, 'f--k' and bull-s--t. See example.com/a's--and more.
    """
  expect set(typed, "dashes = spaced").replace("\u{a0}", "~") == """
    It was King Jr.’s~— and the U.S.’s~— and Amazon.com’s~— dream.
    The limit is in km/h~— a change. Two caf<0x00E9>s~— and two caf&eacute;s~— shut.
    He said d--n, ‘f--k’ and bull-s--t. See example.com/a's--and more.
    """
}

// Each of these may have an apostrophe and an s after it.
const owners: List<Text> = [
  "Lee",
  "747",
  "Inc.",
  "U.S.",
  "Yahoo!",
  "Disney+",
  "Amazon.com",
  "ed@example.com",
  "“Jaws”",
  "“Jeopardy!”",
  "Lee (R-Ill.)",
  "caf<0x00E9>",
  "Jos&eacute; Jr.",
  "Jos&eacute;",
]

const apostrophes: List<Text> = ["’", "</i>’", "&rsquo;", "&#39;", "<0x2019>"]

// Each of these may have any letter after it, to end a word.
const stems: List<Text> = [
  "km/",
  "$5/",
  "a.",
  "1990",
  "<i>Tribune</i>",
  "caf<0x00E9>",
  "<0x00E9>",
  `caf<\#233>`,
  "caf&eacute;",
  "caf&#233;",
  "caf&#xE9;",
  "cr&eacute;&Eacute;",
  "&micro;m/",
]

// A word starts after each of these.
const word_breaks: List<Text> = [
  "",
  "so ",
  "so <i>",
  "so<br>",
  "bull-",
  "so—",
  "so (",
  "so; ",
  "so;",
  "so ‘",
  "so,‘",
  "so “‘",
  "so...",
  "so...‘",
  "so&nbsp;",
  "so&mdash;",
  "so &quot;",
  "so &lsquo;",
  "so &#39;",
  "so&unknown;",
  "so<0x2014>",
  "so <0x201C>",
  `so<\t>`,
  `so<\_>`,
]

table Dash | text: Str {
  double   | "--"
  triple   | "---"
  typed    | "—"
}

type Word = possessive(owner: u8, apostrophe: u8) | longer(stem: u8, letter: u8)

fn Word.text(self) -> Text {
  match self {
    :possessive(owner, apostrophe) => "{picked(owners, owner)}{picked(apostrophes, apostrophe)}s"
    :longer(stem, letter) => "{picked(stems, stem)}{Char('a' + letter % 26)}"
  }
}

test "a dash after any longer word is spaced as the sheet says" (word: Word, dash: Dash) {
  (sheet, gap, printed) = each(("as-typed", "", "—"), ("spaced", "", " — "), ("closed", " ", "—"))

  // An address goes on through a character's code, and no dash is closed up to one.
  kept = if word.text().ends_with(".com<0x2019>s") { gap } else { "" }
  for typed in [word.text(), typed_form(word.text())] {
    expect set("So {typed}{dash.text}{gap}and on", "column = 1\ndashes = {sheet}")
      == "So {word.text()}{printed}{kept}and on"
  }
}

test "hidden letters stay hidden wherever their word starts" (
  start: u8,
  dash: Dash,
  settings: Settings,
) {
  for (first, last) in [("d", "n"), ("f", "k"), ("s", "t")] {
    word = "{first}{dash.text}{last}"
    lead = typed_form(picked(word_breaks, start))
    expect set("{lead}{word}/{word} it", settings.sheet()).ends_with("{word}/{word} it")
  }
}
