# setpunct

A filter that sets the punctuation of typed newspaper copy for print: curly quotes, apostrophes,
feet and inches, dashes and nonbreaking spaces. It follows nested quotations through paragraphs and
style tags, and reports those that are never closed. Scripts and embedded style sheets are left as
they were typed.

Build it with `stet build`, which writes tmp/main. Copy that to your PATH as `setpunct`.

    $ echo "\"In the '90s I was 6'2\"--and we won 21-14,\" he said." | setpunct
    “In the ’90s I was 6′2″—and we won 21–14,” he said.

    $ setpunct --style examples/courier.style examples/copy.txt > printed.txt
    examples/copy.txt:9:31: this quotation is never closed: "a mistake.

It reads UTF-8 from a file or standard input. Each line is a paragraph, and a line that holds only
`###` or `-30-` ends a story, with or without tags, as in `<p>###</p>`.

| Option | |
|-|-|
| `-s`, `--style SHEET` | the paper's style sheet |
| `-c`, `--column N` | the column's width in characters, in place of the sheet's |
| `--wrapped` | a paragraph may have several lines, and starts after a blank line, or at a line that's indented deeper than the least indented one of its block |

It exits with 0 if the copy is clean, with 1 if it set the copy and reported a quotation, and with 2
if it couldn't read the options, the sheet or the copy, or write the result.

## Style sheets

A sheet lists how a paper differs from [the built-in one](styles/default.style). For a list, `=`
replaces it, `+=` adds to it and `-=` takes from it. Capitals matter.

    column = 22             # the longest run that a nonbreaking space may make
    scores = hyphen         # or en-dash, in scores and ranges
    dashes = spaced         # or closed, or as-typed, for the spaces around an em dash
    quotes = thin           # or as-typed, for the space between a single and a double mark
    titles += Ald. Supt.    # kept with the name after them
    units -= percent        # kept with the figure before them
    labels = No. Ward       # kept with the figure after them
    calendar += spring fall # a hyphen between two of these marks a range

| `dashes` | `a plan--his - failed` | `9 a.m. - 5 p.m.` |
|-|-|-|
| `as-typed`, which is built in | a plan—his — failed | 9 a.m. – 5 p.m. |
| `spaced` | a plan — his — failed | 9 a.m.–5 p.m. |
| `closed` | a plan—his—failed | 9 a.m.–5 p.m. |

Under `spaced`, the space before a dash is nonbreaking if the column has room. Some dashes keep their
typed spacing, such as one that starts a line or breaks off a quotation. A range may be of figures,
times, words of the calendar or amounts, as in `Jan. 28-Feb. 3` or `$5 million-$10 million`. It may
run from a bare hour to a time, as in `6:30 - 8 p.m.`, or between full dates, as in
`March 3, 1941 - Jan. 5, 2027`. A figure after a month or one of the sheet's `labels` is no hour, and
nor is a full date's year, so `Jan. 8 - 7 p.m.` and `Jan. 8, 2027 - 7:30 p.m.` get an em dash.

Under `quotes = thin`, a thin nonbreaking space (U+202F) parts a single and a double curly mark that
touch, as in `‘Go home.’”`. It also replaces one ordinary space between two that both open or both
close. Like any nonbreaking space, it's left out if its run would be wider than the column.
`quotes = as-typed`, which is built in, does neither. NOTES.md has the rules in full.

## What's proved

These hold for any copy and any style sheet, with or without `--wrapped`, in any run that finishes.

They depend on how the program reads the copy, and that reading is only tested: what's a tag or an
address, where a paragraph ends, which tags print a character or end a line, which hyphens are
dashes, and whether a mark opens, closes, or is an apostrophe or a measurement. "What it can't tell" and
"What it gets wrong", below, list copy that's misread.

- **Only marks and spaces change.** A straight quote or a backtick may become a curly mark or a
  prime. A single stays single and a double stays double, but `''` or two backticks may become one
  double. One to three hyphens may become a dash, and a space a nonbreaking one. Nothing else is
  changed, added, lost or moved, except for the spaces in the next two rules.
- **`dashes` changes spaces only beside a dash.** Under `spaced` or `closed`, a space may be added
  right against an em dash, and ordinary or nonbreaking ones removed beside an em dash or a range's
  mark. That the right ones change is only tested.
- **Thin spaces go only between quote marks.** Under `quotes = thin`, one is added wherever a single
  and a double curly mark touch outside an address, if the column has room. One may also replace an
  ordinary space between two such marks that face the same way, but which of those it replaces is
  only tested. If a word of the sheet's `labels`, `calendar` or `units` has quote marks side by side,
  it isn't proved that every pair gets its space.
- **Tags and addresses are kept.** Whatever is read as a style tag, a script, an embedded style sheet
  or a web address is printed in its place, as it was typed. Outside them, no straight quote is left.
- **The column isn't overfilled.** A run is the text between two ordinary spaces or line ends. One
  that's given a nonbreaking space, thin or not, is no wider than the column. Tags take no room, but
  a character's code counts as one. A nonbreaking space that the program wants is left out only if
  its run would be too wide.
- **An unclosed quotation is reported.** Each opening mark outside a tag or an address is closed later
  in its paragraph, or repeated at the head of the next, or reported as never closed. A single closes
  only a single, a double only a double, and no mark serves two quotations. A partial quotation, as
  in `He called it "a mistake.`, has to be closed in its paragraph or reported. But if inches or a
  possessive are misread as the closing mark, there's no report.
- **The sheet changes no report.** Any two sheets find the same faults, in the same places.
- **Stories don't affect each other.** The copy is cut at every form feed and every end line, such as
  `###`, and nowhere else. Each story gets the text and the faults that it would get by itself. A cut
  is made even inside a script or a comment, whose code is then set as copy.
- **A report says where.** Reports are in order, and each starts with the line and column at which
  a quote mark was typed, and then what's wrong. For an unclosed quotation, that's its opening mark,
  in the last paragraph if it has several.
- **The command prints what was set.** It sets the copy with the sheet and the options that it read.
  Unless it fails, it prints exactly the result, writes one message for each fault, and exits with 0
  if there was none and with 1 otherwise.

Most of the claims are on `set_copy` in src/typeset.stet. The others are `faults_ignore_sheet`, and
those on `stories.split`, `faults.describe` and `run` in src/main.stet.

## What's only tested

- Which mark each quote or hyphen becomes, and which spaces should be nonbreaking. There are
  examples, and generated speeches whose right marks are known.
- Which hyphens in a listing or an obituary are ranges, on generated hours, labeled figures and dates.
- That the hyphens in `-20--30` and `d--n` stay, and that those after a longer word are a dash.
- That sizes such as `6"-8"`, `8.5" x 11"`, `12"-wide` and `6’2”` close no quotation and hide no missing
  mark, on generated sizes in open and closed quotations.
- That in XPress copy `<P>` gives the same marks, spaces and reports as `<$>`, on generated stories.
- That a dash is spaced as the sheet says, against a plain model, and that `dashes` changes no quote
  mark.
- That `quotes` changes no quote mark or dash, and that the leftmost nonbreaking spaces of a run win.
- That sound quotations aren't reported, and that a stray closing mark is. Those speeches have known
  faults too, and each report's line and column is checked.
- That a quotation inside an unclosed partial one is reported too, and one around it may go on.
- That with `--wrapped`, where a line ends changes no mark or report. A hyphen that starts a line is
  the exception, since it's taken for a bullet.
- Which indents start a paragraph, on generated blocks of lines.
- Recognizing tags, scripts, embedded style sheets and addresses. All are generated from their
  syntax, and put in generated copy.
- That setting copy twice changes nothing more, on generated copy, sheets and broken tags. NOTES.md
  has the one exception that's known.
- That the program neither crashes nor takes too long.
- Reading the options, the sheet and the copy, the excerpt in a report, and that the messages written
  are those reports.

## What it can't tell

Some copy reads two ways, so a proofreader is still needed.

- If a speaker's closing mark is missing and the next paragraph opens with a quote, that looks like
  one speech going on, and isn't reported unless the quotation is partial.
- With `--wrapped`, a block that's evenly indented throughout is one paragraph, even if it was meant
  as several of one line each. Put blank lines between those.
- In `"Route 66" and more` the second mark closes. If a writer meant inches there and forgot the
  closing mark, that isn't reported either. The same goes for a possessive, as in `'the players' union`.
- Such a mark after a plural or a figure is judged by the words around it, so a sound headline, such
  as `'No more taxes' again`, may be reported.
- A mark after a figure is always a measurement in `6"-8"`, `8.5" x 11"` and `6'2"`, straight or curly,
  and before `-wide`, `-long`, `-tall`, `-high`, `-deep` or `-thick`. Others may close a quotation, as
  in `"Apollo 13"-style`, and so may the inches in `6" to 8"` or `12"-diameter`. Type `″` to be sure.
- From a story's first XPress paragraph style, such as `@Body:`, to that story's end, a bare capital
  `<P>` is plain type, like `<$>`. Elsewhere it's HTML's, and ends a paragraph. So type `<$>` for plain
  type before any style, and `<p>` for a new paragraph after one.
- Two or three tight hyphens between figures stay as typed only if the first has a minus sign, as in
  `-20--30` or `-5°--10°`. That's a `−` or one hyphen right before the figure, at a line's start or after
  a space, an em dash, or an opening bracket or quotation mark. So `5--10`, `-5°F--10°F` and `-$5--$10`
  get a dash, with no minus sign after it. Type `to` between those, as in `5 to -10`.
- A phone number with no area code, and no word such as "call" shortly before it, is taken for a
  range if its figures are round, like 800-1200, or it follows a word such as "from" or "about".
- A short date or a name that looks like a score, such as 1-8-27 or 9-11, may get en dashes.
- `He left Monday - Friday was too late` is read as a range, so type two hyphens there.
- `Game 2 - 6:30 p.m.` is read as a range, so type two hyphens there or add `Game` to `labels`.
- The end of a range of days isn't labeled, and nor is a year after one. So `Jan. 8-10 - 7 p.m.` and
  `Jan. 8-10, 2027 - 7:30 p.m.` get an en dash before the time. Type two hyphens there.
- Two hyphens or a `—` are taken to hide letters only after a lone b, c, d, f, h, p or s in lower
  case. So `spaced` puts spaces in `D—n`, as it does in `Plan B—a flop`. Type three hyphens there.
- In `"Run!" '"` the last two marks are taken to open quotations, and are reported. Type the three
  marks with a space in both places, or in neither.
- A clipped word that isn't on the program's list, such as `'Bama`, is reported as an open quotation.
  One that could be whole, like `'Round`, or two digits, is taken to be clipped unless a closing mark
  needs it. So `'50 people came.` isn't reported, and `'Cats' and 'Round Midnight'` gets `’Round`.
- A line that starts with a handle and reaches a colon, like `@mayor's reply--at 9:30`, is taken to
  start with a paragraph style. Its marks are left as typed up to the colon, and aren't reported.
- A letter after a slash is taken to end a word, as in `km/h--a change`, unless a lone k, l, n or t
  follows the hyphens. So put a space before the `s` of `bad/s--tty`.

## What it gets wrong

| Copy | What goes wrong | Type instead |
|-|-|-|
| `Tell 'em we gon' win` | the two apostrophes become a quotation | `’em` |
| `example.com/"Weird_Al"` | a double mark in an address may be curled | `%22` |
| `9-8-8`, `our 1-800 number` | en dashes | nonbreaking hyphens (U+2011) |
| `1-800 555-0199`, `555 - 0147` | an en dash | tight hyphens throughout, on one line |
| `&nbsp;"[The`, `<0x2014>"[The`, `6&frac12;"`, `<\t>"We` | a wrong mark or a false report | the character itself |
| `'Go home.' "--Jane Doe` | the last mark opens | no space before it |
| `in 1990"<sup>1</sup>` | inches, and a false report | a comma or a period before the mark |
| `1-½`, `1-15/16` | an en dash | `1 ½`, `1 15/16` |
| `Jan. 8 - 7--9:30 p.m.` | the en and em dashes are swapped | `7-9:30` |
| `bulls---`, `sh---y` | an em dash | four hyphens |
| `500 - 1,000`, `2.5--3`, `.300-.400` | no en dash | `–` |
| a line of `- - -` | em dashes | `---` |
| `<b>'T</b>was`, `<b>12</b>''` | a wrong mark and a false report | `’T`, `"` |
| `1776' tall` | a closing mark and a false report | `′` |
| bad UTF-8 in lines that end in CR alone | the message says line 1 | lines that end in LF |

## Speed

It sets about 30 MB of copy a second. It holds the copy in memory, at about 9 bytes a character,
and about 70 for the story that it's working on, or 100 if it's respacing dashes.
