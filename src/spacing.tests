// A ~ stands for a nonbreaking space, and a ^ for a thin one.
import ./helpers { check_setting, set_visibly }

const spaced = "dashes = spaced"
const closed = "dashes = closed"

test "a spaced dash has one space on each side, and is tied to what's before it" {
  check_setting(
    spaced,
    "The plan--a big one - passed  —  at last.",
    "The plan~— a big one~— passed~— at last.",
  )
  check_setting(
    spaced,
    "\"We lost\"--he paused--\"and we were going to--\"",
    "“We lost”~— he paused~— “and we were going to—”",
  )
  check_setting(
    spaced,
    "Plan B--'tis at example.com--<0x00E0> la mode",
    "Plan B~— ’tis at example.com~— <0x00E0> la mode",
  )
}

test "a space is added right against the dash, and of several the nearest stays" {
  check_setting(spaced, "We<i>--all</i> knew.", "We<i>~— all</i> knew.")
  check_setting(spaced, "We--<i>all</i> knew.", "We~— <i>all</i> knew.")
  check_setting(spaced, "We <i> <b>--</b> </i> all", "We<i>~<b>—</b> </i>all")
  check_setting("{spaced}\ncolumn = 1", "We ~--~ all~ -- ~knew", "We~—~all — knew")
}

test "the tie before a dash takes its turn from the left" {
  sheet = "{spaced}\ncolumn = 9"
  check_setting(sheet, "Ask Mr. Lee--he knows.", "Ask Mr.~Lee~— he knows.")
  check_setting(sheet, "Ask Mr. Leeds--he knows.", "Ask Mr.~Leeds — he knows.")
  check_setting(sheet, "Ask the treasurer--he knows.", "Ask the treasurer — he knows.")
  check_setting(sheet, "Ask--~Mr. Lee or--~Mayor Lee", "Ask~—~Mr. Lee or —~Mayor Lee")
}

test "a closed dash loses the spaces on both sides, whatever tags are among them" {
  check_setting(
    closed,
    "The plan -- a big one~— passed <b> - </b> at last.",
    "The plan—a big one—passed<b>—</b>at last.",
  )
  check_setting(closed, "\"We lost\"  ~--- 'tis true -- (so far)", "“We lost”—’tis true—(so far)")
}

test "a character's code is a letter" {
  check_setting(
    closed,
    "pie -- <0x00E0> la mode, or <0x00E0> -- no",
    "pie—<0x00E0> la mode, or <0x00E0>—no",
  )
}

test "a dash isn't closed up to an address" {
  check_setting(closed, "See example.com/a -- it is free.", "See example.com/a — it is free.")
  check_setting(
    closed,
    "Write -- <u>ed@example.com</u>-- today",
    "Write — <u>ed@example.com</u>— today",
  )
  check_setting(closed, "(example.com/<wbr>a). -- No. 4-12", "(example.com/<wbr>a). — No.~4-12")
  check_setting(
    closed,
    "(example.com) -- or \"example.com/a\" -- so",
    "(example.com)—or “example.com/a”—so",
  )
}

test "some dashes keep their typed spacing in every style" {
  typed = each(
    "He said d—n it, and s— too.",
    "-- Staff report\n<i> </i>--Staff report",
    "But I --\nBut we-- <i> </i>",
    "one --<br>-- two--<p>--three --\u{2028}--four",
    "\"We were going to --\" he began. \"We were going to--\"",
    "He said \"-- and so\" and '--and so --'",
    "so (-- a --) [--b--] «-- c--» on",
    "so --. so--, so --; so--: so -- ? so--! on",
    "so -- -- on, so——on, so -- -5, so—– on, pre- -- on",
    "so\t-- on, so-- \ton, so \u{2009}-- on, so--^on",
    "10--12 and 9 – 5",
    `<a title="x -- y—z">example.com/x—y</a>`,
  )

  check_setting(each(spaced, closed), typed, set_visibly(typed, "column = 1"))
}

test "a tie has to fit the run that a closed dash makes" {
  check_setting(
    "{closed}\ncolumn = 10",
    "Mr. Lee -- he or Ms. Lee -- she",
    "Mr.~Lee—he or Ms. Lee—she",
  )
}

test "a sheet's word is tied if closing a dash spells it" {
  check_setting(
    "{closed}\ntitles += Mayor-elect",
    "Mayor<i> -- </i>elect Lee",
    "Mayor<i>—</i>elect~Lee",
  )
}

test "a wrapped line's end keeps only its own side of a dash" {
  check_setting(
    closed,
    "\u{feff}  \"We knew --\n  all of us\n  -- that it was over,\" he said.\n",
    "\u{feff}  “We knew—\n  all of us\n  —that it was over,” he said.\n",
    true,
  )

  check_setting(closed, "\tWe -- \r\n\tall\r\n\t-- knew", "\tWe— \r\n\tall\r\n\t—knew", true)
  check_setting(
    spaced,
    " We--\n all--  \n of us\n --knew",
    " We~—\n all~—  \n of us\n — knew",
    true,
  )
}

test "a dash that starts or ends a wrapped paragraph keeps both sides" {
  typed =
    each("We --\n\n-- all--\n\n--so", "<p>\n-- We--\n</p>", "We --\n<br>\n--all", "We--\n -- all")
  check_setting(each(spaced, closed), typed, typed.replace("--", "—"), true)
}

test "a spaced range loses its spaces, and gets the mark that scores gives" {
  check_setting(
    "{spaced}\nscores = hyphen\ncalendar += spring fall",
    "Open 9 a.m. - 5 p.m. Monday-Friday and 7 - 9 p.m. spring - fall - for $5 - $10.",
    "Open 9~a.m.-5~p.m. Monday-Friday and 7-9~p.m. spring-fall~— for $5-$10.",
  )

  check_setting(
    each(spaced, closed),
    "9 - 5, 9~<b> - </b> 5, May~-~June",
    "9–5, 9<b>–</b>5, May–June",
  )
}

test "a range keeps its line end and its indent" {
  sheet = each(spaced, closed)
  check_setting(sheet, " 9 - \n 5 Monday -\n Friday", " 9– \n 5 Monday–\n Friday", true)
  check_setting("{sheet}\nscores = hyphen", "Monday -\nFriday", "Monday-\nFriday", true)
}

test "figures that are no spaced range keep their spaces and their en dash" {
  sheet = "{each(spaced, closed)}\nscores = hyphen"
  check_setting(
    sheet,
    "1 - 2 - 3, 6-4 - 7-5, 9\t- 5, 10--12",
    "1 – 2 – 3, 6-4 – 7-5, 9\t– 5, 10–12",
  )
}

test "a phone number that's closed up is tied to its area code" {
  check_setting("{closed}\nscores = hyphen", "(312) 555<b> - 0147</b>", "(312)~555<b>-0147</b>")
}

test "respacing makes no tag, which would leave room for a tie on a second pass" {
  (sheet, typed) = each(
    (closed, "Mr. Lee --\u{feff} @newsdesk: yes"),
    (spaced, "Mr. Lee<script--x\n y></script>"),
    (spaced, "Mr. Lee<style></STYLE--x\n y>"),
  )

  check_setting("{sheet}\ncolumn = 10", typed, set_visibly(typed, "column = 10"))
}

// Which of a dash's sides stay as typed, because of what's on one of them.
type Hold = neither | own | both | both_if_closed

// The copy up to a dash's spaces, or from them on.
table Neighbor    | left: Str            | right: Str           | hold: Hold {
  word            | "one"                | "two"                | :neither
  figure          | "2026"               | "5"                  | :neither
  code            | "a <0x00E0>"         | "<0x00E0> b"         | :neither
  whole_quotation | "‘one’"              | "‘two’"              | :neither
  apostrophe      | "dogs’"              | "’90s"               | :neither
  aside           | "(one)"              | "(two)"              | :neither
  address         | "<u>example.com</u>" | "<u>example.com</u>" | :both_if_closed
  wrap            | "one\n<i>"           | "\ntwo"              | :own
  copy_end        | ""                   | ""                   | :both
  blank_line      | "one\n\n<i>"         | "\n\ntwo"            | :both
  line_tag        | "one<br>"            | "<br>two"            | :both
  quotation       | "one “"              | "” two"              | :both
  bracket         | "one ["              | "] two"              | :both
  dash            | "one –"              | "– two"              | :both
  tab             | "one\t"              | "\ttwo"              | :both
  thin_space      | "one\u{2009}"        | "\u{2009}two"        | :both
}

table Filler | text: Str {
  space      | " "
  tie        | "~"
  tag        | "<b>"
}

// What's printed on one side of a dash. Both lists go outward from it.
fn expected_side(typed: [Filler], is_held: Bool, sheet: Str, space: Str) -> List<Text> {
  if is_held { return typed.map(filler => "{filler.text}") }

  nearest = typed.find_where(filler => filler is not :tag)
  var printed = List<Text>()
  if sheet == spaced and nearest is none { printed.push(space) }
  for at, filler in typed {
    if filler is :tag or (sheet == spaced and nearest == at) {
      printed.push(if filler is :space { space } else { filler.text })
    }
  }

  printed
}

type Gap = List<Filler> where it.size <= 4

test "a dash is spaced by the rules, whatever is on its two sides" (
  first: Neighbor,
  before: Gap,
  after: Gap,
  last: Neighbor,
) {
  sheet = each(spaced, closed)
  holds = [first.hold, last.hold]
  holds_both = holds.has(:both) or (holds.has(:both_if_closed) and sheet == closed)
  left = expected_side(before, holds_both or first.hold is :own, sheet, "~").reversed().join("")
  right = expected_side(after, holds_both or last.hold is :own, sheet, " ").join("")

  typed_left = before.reversed().map(filler => filler.text).join("")
  typed_right = after.map(filler => filler.text).join("")
  check_setting(
    sheet,
    "{first.left}{typed_left}—{typed_right}{last.right}",
    "{first.left}{left}—{right}{last.right}",
    true,
  )
}
