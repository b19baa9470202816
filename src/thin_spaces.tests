import ./helpers { Settings, set }

// A ^ stands for a thin space, and a ~ for a nonbreaking one.
fn set_thin(typed: Str, sheet: Str = "", is_wrapped: Bool = false) -> Text {
  text = typed.replace("^", "\u{202f}").replace("~", "\u{a0}")
  set(text, "quotes = thin\n{sheet}", is_wrapped).replace("\u{202f}", "^").replace("\u{a0}", "~")
}

// The printed copy has to stay as it is on a second pass.
fn check(typed: Str, printed: Str, sheet: Str = "") {
  expect set_thin(typed, sheet) == printed
  expect set_thin(printed, sheet) == printed
}

test "a thin space parts a single and a double mark that touch" {
  check(`"He told me, 'Go home.'"`, "“He told me, ‘Go home.’^”")
  check(`"'Go home,' he told Mr. Lee," she said.`, "“^‘Go home,’ he told Mr.~Lee,” she said.")
  check(`"She said, 'He yelled, "Run!"'"`, "“She said, ‘He yelled, “Run!”^’^”")
  check("``He said `no.'''", "“He said ‘no.’^”")
}

test "apostrophes and marks that were typed curly count, but primes and two of a kind don't" {
  check(`"'Tis the season, so keep goin'"`, "“^’Tis the season, so keep goin’^”")
  check("“He said, ‘No.’”", "“He said, ‘No.’^”")
  check(`"Jaws"'s shark`, "“Jaws”^’s shark")
  check(`"The wall is 8'"`, "“The wall is 8′”")
  check("“The wall is 8’”", "“The wall is 8’^”")
  check(`'He is 6'2"' and 'keep on truckin'' ""`, "‘He is 6′2\u{2033}’ and ‘keep on truckin’’ “”")
}

test "a thin space goes after any tags, and never in a tag or an address" {
  check(
    `"We saw--and loved--<i>'Jaws'</i>" he said.`,
    "“We saw~— and loved~— <i>‘Jaws’</i>^” he said.",
    "dashes = spaced",
  )

  check(
    `"<b>'Go,'</b> he said." <a title="'x'">More</a>`,
    `“<b>^‘Go,’</b> he said.” <a title="'x'">More</a>`,
    "dashes = spaced",
  )

  check(`"See 'example.com/a'"`, "“See ‘example.com/a’^”")
  kept = `<a title="‘“x”’"> <script>’”</script> example.com/?q="'x'"`
  check(kept, kept)
}

test "a character's code or a line's end keeps marks apart" {
  typed = "“He said, ‘No.’{each("<0x2009>", "<br>", "<p>", "\n", "\u{2028}")}”"
  expect set_thin(typed, is_wrapped: each(false, true)) == typed
}

test "a thin space is left out if its run would be too wide" {
  check(`"Say 'hello.'"`, "“Say ‘hello.’^”", "column = 10")
  check(`"Say 'hello.'"`, "“Say ‘hello.’”", "column = 9")
  check(`"'Hello,' I said."`, "“^‘Hello,’ I said.”", "column = 10")
  check(`"'Hello,' I said."`, "“‘Hello,’ I said.”", "column = 9")
  check(`"So--'no'"`, "“So—‘no’^”", "dashes = closed\ncolumn = 10")
  check(`"So -- 'no'"`, "“So—‘no’”", "dashes = closed\ncolumn = 9")
}

test "thin spaces and ties take their turns from the left" {
  check(`"'Hi'"`, "“^‘Hi’”", "column = 7")
  check(`"I 'saw Mr. Lee.'"`, "“I ‘saw Mr.~Lee.’^”", "column = 11")
  check(`"I 'saw Mr. Lee.'"`, "“I ‘saw Mr.~Lee.’”", "column = 10")
  check(`"I 'saw Mr. Lee.'"`, "“I ‘saw Mr. Lee.’^”", "column = 9")
  check(`"'Mr. Lee is,' I said."`, "“^‘Mr.~Lee is,’ I said.”", "column = 10")
  check(`"'Mr. Lee is,' I said."`, "“^‘Mr. Lee is,’ I said.”", "column = 9")
}

test "one space becomes thin between marks that both open or both close" {
  check(
    `" 'Go,' he said, and then, 'Go home,' " she said.`,
    "“^‘Go,’ he said, and then, ‘Go home,’^” she said.",
  )

  check(`"She said, 'He yelled, "Run!" ' "`, "“She said, ‘He yelled, “Run!”^’^”")
  check("“ ‘Go,’ he said, ‘home.’ ”", "“^‘Go,’ he said, ‘home.’^”")
  check(`"We saw 'Jaws' "`, "“We saw ‘Jaws’^”")
  check(`"We saw <i>'Up'</i> <b>"</b>`, "“We saw <i>‘Up’</i>^<b>”</b>")
  check("\"She wrote, 'First.\n\" 'Last.' \"", "“She wrote, ‘First.\n“^‘Last.’^”")
  check("No,’ ” he said.", "No,’^” he said.")
}

test "any other spacing between marks stays as typed" {
  check(`"Yes," 'Cats' fans said.`, "“Yes,” ‘Cats’ fans said.")
  check(`" 'Tis the season, so keep goin' "`, "“ ’Tis the season, so keep goin’ ”")
  check(`"The wall is 8' "`, "“The wall is 8′ ”")

  gap = each("  ", " <i> ", "\t", "~", "^", "\u{2009}", " ~", "\n", " \n", "\n ")
  typed = " “{gap}‘Go,’ he said, ‘home.’{gap}”"
  expect set_thin(typed, is_wrapped: true) == typed
}

test "a space stays ordinary if a thin one would make its run too wide" {
  check(`"Say 'hello.' "`, "“Say ‘hello.’^”", "column = 10")
  check(`"Say 'hello.' "`, "“Say ‘hello.’ ”", "column = 9")
  check(`" 'Hi' "`, "“^‘Hi’ ”", "column = 7")
}

test "marks open and close as they do in print, so a second pass finds no more" {
  check("“She said, ‘He yelled, “Run!” ’”", "“She said, ‘He yelled, “Run!”^’^”")
  check(`"The 'Rams,'69 Mets' "`, "“The ‘Rams,’69 Mets’^”")
  check("“A ‘big “Run!”’x dogs’ ”", "“A ‘big “Run!”^’x dogs’^”")
}

test "a word that ranges depend on is kept whole, or a second pass would set its hyphen" {
  check(`"'A'" 4-noon`, "“^‘A’”~4-noon", `labels += A'"`)
  check(`"'A'"-May-June`, "“^‘A’”-May-June", `calendar += A'"`)
  check(`"'$1 A'"-$2 B-$3`, "“^‘$1~A’”-$2~B-$3", `units += A'" B`)
  check(`"'B'" 4-noon`, "“^‘B’^” 4–noon", `labels += A'"`)
}

test "the built-in sheet leaves the spacing of marks as it was typed" {
  expect set("\"He told me, 'Go home.'\"\n\"He told me, 'Go home.' \"\n", "")
    == "“He told me, ‘Go home.’”\n“He told me, ‘Go home.’ ”\n"
}

// The ways to type what's between two marks, and how each is printed.
table Gap    | typed: Str | printed: Str {
  nothing    | ""         | "^"
  tag        | "<i>"      | "<i>^"
  space      | " "        | "^"
  tagged     | "<b> <i>"  | "<b>^<i>"
  two_spaces | "  "       | "  "
  tab        | "\t"       | "\t"
  tie        | "~"        | "~"
  thin       | "^"        | "^"
}

type Gaps = List<(Gap, Gap)> where it.size <= 4

test "quotations that open and close together are parted, however deep they're nested" (
  gaps: Gaps,
  settings: Settings,
) {
  var typed = "‘Go.’", printed = "‘Go.’"
  for depth, (first, last) in gaps {
    (opening, closing) = if depth % 2 == 0 { ("“", "”") } else { ("‘", "’") }
    typed = "{opening}{first.typed}{typed}{last.typed}{closing}"
    printed = "{opening}{first.printed}{printed}{last.printed}{closing}"
  }

  check(typed, printed, "{settings.sheet()}\nquotes = thin\ncolumn = 30")
}

// What changes how a mark is read. There are few kinds, so that marks often meet.
const parts: [Str; 16] = [
  "\"", "'", "“", "”", "‘", "’", " ", "' \"", "” ’", "dogs", "69", "em", ",", "--", "<i>",
  "<0x00E9>",
]

type Part = Int where 0 <= it < 16

// Puts a thin space before each mark that touches one of the other weight.
fn parted(printed: Str) -> Text {
  var text = printed.replace("<i>", "#"), result = "", last = ' '
  for c in text.chars {
    if (last is '‘' | '’' and c is '“' | '”') or (last is '“' | '”' and c is '‘' | '’') {
      result.push('^')
    }

    if c != '#' { last = c }
    result.push_char(c)
  }

  result.replace("#", "<i>")
}

test "in a wide column, thin spaces part all marks that touch, and a plain model finds no others" (
  chosen: List<Part>,
) {
  typed = chosen.map(part => parts[part]).join("")
  expected = parted(set(typed)).char_list()
  found = set_thin(typed, "column = 1000000").char_list()
  expect found.size == expected.size
  for at, c in found {
    if c == expected[at] { continue }

    expect c == '^' and expected[at] == ' '
    before = Text.from_chars(found[..at]).replace("<i>", "").char_list().last()
    after = Text.from_chars(found[at + 1..]).replace("<i>", "").char_list().first()
    expect [('“', '‘'), ('‘', '“'), ('”', '’'), ('’', '”')].any(
      pair => before == pair.0 and after == pair.1
    )
  }
}

test "copy that's thick with marks doesn't change again" (chosen: List<Part>, settings: Settings) {
  sheet = "{settings.sheet()}\nquotes = thin"
  once = set_thin(chosen.map(part => parts[part]).join(""), sheet)
  expect set_thin(once, sheet) == once
}
