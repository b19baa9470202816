// A ^ stands for a thin space, and a ~ for a full nonbreaking one.
import ./helpers { Settings, check_setting, set, set_visibly }

const thin = "quotes = thin"

test "a thin space parts a single and a double mark that touch" {
  check_setting(thin, `"He told me, 'Go home.'"`, "“He told me, ‘Go home.’^”")
  check_setting(
    thin,
    `"'Go home,' he told Mr. Lee," she said.`,
    "“^‘Go home,’ he told Mr.~Lee,” she said.",
  )
  check_setting(thin, `"She said, 'He yelled, "Run!"'"`, "“She said, ‘He yelled, “Run!”^’^”")
  check_setting(thin, "``He said `no.'''", "“He said ‘no.’^”")
}

test "apostrophes and marks that were typed curly count, but primes and two of a kind don't" {
  check_setting(thin, `"'Tis the season, so keep goin'"`, "“^’Tis the season, so keep goin’^”")
  check_setting(thin, "“He said, ‘No.’”", "“He said, ‘No.’^”")
  check_setting(thin, `"Jaws"'s shark`, "“Jaws”^’s shark")
  check_setting(thin, `"The wall is 8'"`, "“The wall is 8′”")
  check_setting(thin, "“The wall is 8’”", "“The wall is 8’^”")
  check_setting(
    thin,
    `'He is 6'2"' and 'keep on truckin'' ""`,
    "‘He is 6′2\u{2033}’ and ‘keep on truckin’’ “”",
  )
}

test "a thin space goes after any tags, and never in a tag or an address" {
  check_setting(
    "{thin}\ndashes = spaced",
    `"We saw--and loved--<i>'Jaws'</i>" he said.`,
    "“We saw~— and loved~— <i>‘Jaws’</i>^” he said.",
  )

  check_setting(
    "{thin}\ndashes = spaced",
    `"<b>'Go,'</b> he said." <a title="'x'">More</a>`,
    `“<b>^‘Go,’</b> he said.” <a title="'x'">More</a>`,
  )

  check_setting(thin, `"See 'example.com/a'"`, "“See ‘example.com/a’^”")
  kept = `<a title="‘“x”’"> <script>’”</script> example.com/?q="'x'"`
  check_setting(thin, kept, kept)
}

test "a character's code or a line's end keeps marks apart" {
  typed = "“He said, ‘No.’{each("<0x2009>", "<br>", "<p>", "\n", "\u{2028}")}”"
  expect set_visibly(typed, thin, is_wrapped: each(false, true)) == typed
}

test "a thin space is left out if its run would be too wide" {
  check_setting("{thin}\ncolumn = 10", `"Say 'hello.'"`, "“Say ‘hello.’^”")
  check_setting("{thin}\ncolumn = 9", `"Say 'hello.'"`, "“Say ‘hello.’”")
  check_setting("{thin}\ncolumn = 10", `"'Hello,' I said."`, "“^‘Hello,’ I said.”")
  check_setting("{thin}\ncolumn = 9", `"'Hello,' I said."`, "“‘Hello,’ I said.”")
  check_setting("{thin}\ndashes = closed\ncolumn = 10", `"So--'no'"`, "“So—‘no’^”")
  check_setting("{thin}\ndashes = closed\ncolumn = 9", `"So -- 'no'"`, "“So—‘no’”")
}

test "thin spaces and ties take their turns from the left" {
  check_setting("{thin}\ncolumn = 7", `"'Hi'"`, "“^‘Hi’”")
  check_setting("{thin}\ncolumn = 11", `"I 'saw Mr. Lee.'"`, "“I ‘saw Mr.~Lee.’^”")
  check_setting("{thin}\ncolumn = 10", `"I 'saw Mr. Lee.'"`, "“I ‘saw Mr.~Lee.’”")
  check_setting("{thin}\ncolumn = 9", `"I 'saw Mr. Lee.'"`, "“I ‘saw Mr. Lee.’^”")
  check_setting("{thin}\ncolumn = 10", `"'Mr. Lee is,' I said."`, "“^‘Mr.~Lee is,’ I said.”")
  check_setting("{thin}\ncolumn = 9", `"'Mr. Lee is,' I said."`, "“^‘Mr. Lee is,’ I said.”")
}

test "one space becomes thin between marks that both open or both close" {
  check_setting(
    thin,
    `" 'Go,' he said, and then, 'Go home,' " she said.`,
    "“^‘Go,’ he said, and then, ‘Go home,’^” she said.",
  )

  check_setting(thin, `"She said, 'He yelled, "Run!" ' "`, "“She said, ‘He yelled, “Run!”^’^”")
  check_setting(thin, "“ ‘Go,’ he said, ‘home.’ ”", "“^‘Go,’ he said, ‘home.’^”")
  check_setting(thin, `"We saw 'Jaws' "`, "“We saw ‘Jaws’^”")
  check_setting(thin, `"We saw <i>'Up'</i> <b>"</b>`, "“We saw <i>‘Up’</i>^<b>”</b>")
  check_setting(thin, "\"She wrote, 'First.\n\" 'Last.' \"", "“She wrote, ‘First.\n“^‘Last.’^”")
  check_setting(thin, "No,’ ” he said.", "No,’^” he said.")
}

test "any other spacing between marks stays as typed" {
  check_setting(thin, `"Yes," 'Cats' fans said.`, "“Yes,” ‘Cats’ fans said.")
  check_setting(thin, `" 'Tis the season, so keep goin' "`, "“ ’Tis the season, so keep goin’ ”")
  check_setting(thin, `"The wall is 8' "`, "“The wall is 8′ ”")

  gap = each("  ", " <i> ", "\t", "~", "^", "\u{2009}", " ~", "\n", " \n", "\n ")
  typed = " “{gap}‘Go,’ he said, ‘home.’{gap}”"
  expect set_visibly(typed, thin, is_wrapped: true) == typed
}

test "a space stays ordinary if a thin one would make its run too wide" {
  check_setting("{thin}\ncolumn = 10", `"Say 'hello.' "`, "“Say ‘hello.’^”")
  check_setting("{thin}\ncolumn = 9", `"Say 'hello.' "`, "“Say ‘hello.’ ”")
  check_setting("{thin}\ncolumn = 7", `" 'Hi' "`, "“^‘Hi’ ”")
}

test "marks open and close as they do in print, so a second pass finds no more" {
  check_setting(thin, "“She said, ‘He yelled, “Run!” ’”", "“She said, ‘He yelled, “Run!”^’^”")
  check_setting(thin, `"The 'Rams,'69 Mets' "`, "“The ‘Rams,’69 Mets’^”")
  check_setting(thin, "“A ‘big “Run!”’x dogs’ ”", "“A ‘big “Run!”^’x dogs’^”")
}

test "a word that ranges depend on is kept whole, or a second pass would set its hyphen" {
  check_setting("{thin}\nlabels += A'\"", `"'A'" 4-noon`, "“^‘A’”~4-noon")
  check_setting("{thin}\ncalendar += A'\"", `"'A'"-May-June`, "“^‘A’”-May-June")
  check_setting("{thin}\nunits += A'\" B", `"'$1 A'"-$2 B-$3`, "“^‘$1~A’”-$2~B-$3")
  check_setting("{thin}\nlabels += A'\"", `"'B'" 4-noon`, "“^‘B’^” 4–noon")
}

test "the built-in sheet leaves the spacing of marks as it was typed" {
  expect set("\"He told me, 'Go home.'\"\n\"He told me, 'Go home.' \"\n", "")
    == "“He told me, ‘Go home.’”\n“He told me, ‘Go home.’ ”\n"
}

// The ways to type what's between two marks, and how each is printed.
table Gap    | typed: Str | printed: Str {
  nothing    | ""         | "^"
  tag        | "<i>"      | "<i>^"
  space      | " "        | "^"
  tagged     | "<b> <i>"  | "<b>^<i>"
  two_spaces | "  "       | "  "
  tab        | "\t"       | "\t"
  tie        | "~"        | "~"
  thin       | "^"        | "^"
}

type Gaps = List<(Gap, Gap)> where it.size <= 4

test "quotations that open and close together are parted, however deep they're nested" (
  gaps: Gaps,
  settings: Settings,
) {
  var typed = "‘Go.’", printed = "‘Go.’"
  for depth, (first, last) in gaps {
    (opening, closing) = if depth % 2 == 0 { ("“", "”") } else { ("‘", "’") }
    typed = "{opening}{first.typed}{typed}{last.typed}{closing}"
    printed = "{opening}{first.printed}{printed}{last.printed}{closing}"
  }

  check_setting("{settings.sheet()}\n{thin}\ncolumn = 30", typed, printed)
}

// What changes how a mark is read. There are few kinds, so that marks often meet.
const parts: [Str; 16] = [
  "\"", "'", "“", "”", "‘", "’", " ", "' \"", "” ’", "dogs", "69", "em", ",", "--", "<i>",
  "<0x00E9>",
]

type Part = Int where 0 <= it < 16

// Puts a thin space before each mark that touches one of the other weight.
fn parted(printed: Str) -> Text {
  var text = printed.replace("<i>", "#"), result = "", last = ' '
  for c in text.chars {
    if (last is '‘' | '’' and c is '“' | '”') or (last is '“' | '”' and c is '‘' | '’') {
      result.push('^')
    }

    if c != '#' { last = c }
    result.push_char(c)
  }

  result.replace("#", "<i>")
}

test "in a wide column, thin spaces part all marks that touch, and a plain model finds no others" (
  chosen: List<Part>,
) {
  typed = chosen.map(part => parts[part]).join("")
  expected = parted(set(typed)).char_list()
  found = set_visibly(typed, "{thin}\ncolumn = 1000000").char_list()
  expect found.size == expected.size
  for at, c in found {
    if c == expected[at] { continue }

    expect c == '^' and expected[at] == ' '
    before = Text.from_chars(found[..at]).replace("<i>", "").char_list().last()
    after = Text.from_chars(found[at + 1..]).replace("<i>", "").char_list().first()
    expect [('“', '‘'), ('‘', '“'), ('”', '’'), ('’', '”')].any(
      pair => before == pair.0 and after == pair.1
    )
  }
}

test "copy that's thick with marks doesn't change again" (chosen: List<Part>, settings: Settings) {
  sheet = "{settings.sheet()}\n{thin}"
  once = set_visibly(chosen.map(part => parts[part]).join(""), sheet)
  expect set_visibly(once, sheet) == once
}
