# setpunct

setpunct prepares typed newspaper copy for print. It turns straight quotes into curly quotes,
apostrophes, or marks for feet and inches. It turns hyphens into dashes where they stand for one, and
adds nonbreaking spaces to keep a title with its name or a figure with its unit. It also tells you
about any quotation that's never closed.

The copy may be plain text, HTML, InDesign tagged text or XPress Tags. Its tags, scripts, embedded
style sheets and web addresses come out as they were typed.

## Running it

Run `stet build` in this folder, which writes the program to tmp/main. Then try it on a line of copy:

    $ echo "\"In the '90s I was 6'2\"--and we won 21-14,\" he said." | tmp/main
    “In the ’90s I was 6′2″—and we won 21–14,” he said.

Its main job is to set a file of stories by a paper's style sheet. This example has one mistake,
which is reported with its line and column. The copy is still set, and matches examples/printed.txt.

    $ tmp/main --style examples/courier.style examples/copy.txt > tmp/printed.txt
    examples/copy.txt:9:31: this quotation is never closed: "a mistake.

To install it, copy tmp/main to a folder on your PATH, under the name `setpunct`.

It reads UTF-8 from the file that you name, or else from standard input. Each line is a paragraph. A
form feed ends a story, and so does a line that holds only `###` or `-30-`, with or without tags.

| Option | What it does |
|-|-|
| `-s`, `--style SHEET` | It reads the paper's style sheet from this file. |
| `-c`, `--column N` | It takes the column to be N characters wide, whatever the sheet says. |
| `--wrapped` | It lets a paragraph have several lines. A new one starts after a blank line, or at a line that's indented deeper than the least indented one of its block. |

It exits with 0 if the copy is clean, with 1 if it set the copy and reported a quotation, and with 2
if it couldn't read the options, the sheet or the copy, or write the result.

## Style sheets

A sheet lists how a paper differs from [the built-in one](styles/default.style). For a list, `=`
replaces it, `+=` adds to it and `-=` takes from it. Put spaces between its words. Capitals matter.

    column = 22             # the longest run that a nonbreaking space may make
    scores = hyphen         # or en-dash, in scores and ranges
    dashes = spaced         # or closed, or as-typed, for the spaces around an em dash
    quotes = thin           # or as-typed, for the space between a single and a double mark
    titles += Ald. Supt.    # kept with the name after them
    units -= percent        # kept with the figure before them
    labels = No. Ward       # kept with the figure after them
    calendar += spring fall # a hyphen between two of these marks a range

| `dashes` | `a plan--his - failed` | `9 a.m. - 5 p.m.` |
|-|-|-|
| `as-typed`, which is built in | a plan—his — failed | 9 a.m. – 5 p.m. |
| `spaced` | a plan — his — failed | 9 a.m.–5 p.m. |
| `closed` | a plan—his—failed | 9 a.m.–5 p.m. |

Under `spaced`, the space before a dash is nonbreaking. Some dashes keep their typed spacing in every
style, such as one that starts a line or breaks off a quotation.

Under `quotes = thin`, a thin nonbreaking space (U+202F) parts a single and a double curly mark that
touch, as in `‘Go home.’”`. It also replaces one ordinary space between two that both open or both
close. The built-in `quotes = as-typed` does neither.

[NOTES.md](NOTES.md) has the fine points, such as which hyphens mark a range.

## What's proved

The rules below hold for any copy and any style sheet, with or without `--wrapped`, in any run that
finishes.

They depend on how the program reads the copy, and that reading is only tested: what's a tag or an
address, where a paragraph ends, which tags print a character or end a line, which hyphens are
dashes, and whether a mark opens, closes, or is an apostrophe or a measurement. [Limits](#limits)
lists the copy that's known to be misread.

- **Only marks and spaces change.** A straight quote or a backtick may become a curly mark or a
  prime. A single stays single and a double stays double, but `''` or two backticks may become one
  double. One to three hyphens may become a dash, and a space a nonbreaking one. Nothing else is
  changed, added, lost or moved, except for the spaces in the next two rules.
- **`dashes` changes spaces only beside a dash.** Under `spaced` or `closed`, a space may be added
  right against an em dash, and ordinary or nonbreaking ones removed beside an em dash or a range's
  mark. That the right ones change is only tested.
- **Thin spaces go only between quote marks.** Under `quotes = thin`, one is added wherever a single
  and a double curly mark touch outside an address, if the column has room. One may also replace an
  ordinary space between two such marks that face the same way, but which of those it replaces is
  only tested. If a word of the sheet's `labels`, `calendar` or `units` has quote marks side by side,
  it isn't proved that every pair gets its space.
- **Tags and addresses are kept.** Whatever is read as a style tag, a script, an embedded style sheet
  or a web address is printed in its place, as it was typed. Outside them, no straight quote is left.
- **The column isn't overfilled.** A run is the text between two ordinary spaces or line ends. One
  that's given a nonbreaking space, thin or not, is no wider than the column. Tags take no room, but
  a character's code counts as one. A nonbreaking space that the program wants is left out only if
  its run would be too wide.
- **An unclosed quotation is reported.** Each opening mark outside a tag or an address is closed later
  in its paragraph, or repeated at the head of the next, or reported as never closed. A single closes
  only a single, a double only a double, and no mark serves two quotations. A partial quotation, as
  in `He called it "a mistake.`, has to be closed in its paragraph or reported. But if inches or a
  possessive are misread as the closing mark, there's no report.
- **The sheet changes no report.** Any two sheets find the same faults, in the same places.
- **Stories don't affect each other.** The copy is cut at every form feed and every end line, such as
  `###`, and nowhere else. Each story gets the text and the faults that it would get by itself. A cut
  is made even inside a script or a comment, whose code is then set as copy.
- **A report says where.** Reports are in order, and each starts with the line and column at which
  a quote mark was typed, and then what's wrong. For an unclosed quotation, that's its opening mark,
  in the last paragraph if it has several.
- **The command prints what was set.** It sets the copy with the sheet and the options that it read.
  Unless it fails, it prints exactly the result, writes one message for each fault, and exits with 0
  if there was none and with 1 otherwise.

Most of the claims are on `set_copy` in src/typeset.stet. The others are `faults_ignore_sheet`, and
those on `stories.split`, `faults.describe` and `run` in src/main.stet.

## What's only tested

These are tried on examples, and most of them on generated copy whose right answer is known.

- **Quotes.** The tests check which mark each quote becomes, that sound quotations aren't reported,
  that stray closing marks are, and that a size such as `6"-8"` hides no missing mark.
- **Dashes.** They check which hyphens are dashes, scores or ranges, and that the hyphens stay in
  phone numbers, hidden letters and `-20--30`.
- **Spaces.** They check which spaces should be nonbreaking, that the leftmost of a run win, and that
  a dash is spaced as the sheet says. They also check that `dashes` changes no quote mark, and that
  `quotes` changes no quote mark or dash.
- **Tags and addresses.** They check that tags, scripts, embedded style sheets and addresses are
  recognized, and that `<P>` acts as `<$>` does in XPress copy.
- **Wrapped copy.** They check which indents start a paragraph, and that where a line ends changes no
  mark or report, unless a hyphen starts the line and so is a bullet.
- **A second pass.** They check that setting copy twice changes nothing more. NOTES.md has the one
  exception that's known.
- **The command.** They check how the options, the sheet and the copy are read, the excerpt in a
  report, and that the messages written are those reports. They also check that long and awkward
  copy neither crashes the program nor takes too long.

## Limits

Some copy reads two ways, and some is simply misread, so a proofreader is still needed. Most of these
mistakes come with no warning.

### Missing quotation marks

| Copy | What happens | What to do |
|-|-|-|
| A speech lacks its closing mark, and the next paragraph opens with a quote. | It looks like one speech going on, and is reported only if it's partial, as in `He called it "a mistake.` One after `Jr.`, `U.S.` or `5%` isn't partial. | Check by eye. |
| `"Our 12" pizza is the best.`, `'the players' union`, `'We're goin' to win` | The inches or the apostrophe may be taken for the closing mark, so nothing is reported. | Type `″` for inches, and check the others by eye. |
| `'50 people came.` | The first mark is taken for a year's, so nothing is reported. | Type `‘50`. |

### Quotes and apostrophes

| Copy | What happens | What to type instead |
|-|-|-|
| `'No more taxes' again` | A mark after a plural or a figure is judged by the words around it, so a sound headline may be reported. | Put punctuation before the mark, or ignore the report. |
| `'Bama` | A clipped word that isn't on the program's list is reported as an open quotation. | `’Bama` |
| `'Cats' and 'Round Midnight'`, `'25 Acts of Kindness' drive` | Two digits, or a word that could be clipped, get an apostrophe unless a closing mark needs them. | `‘Round`, `‘25` |
| `Tell 'em we gon' win` | The two apostrophes become a quotation. | `’em` |
| `"Run!" '"`, where three quotations end | The last two marks open quotations, and are reported. | Put a space in both gaps between the marks, or in neither. |
| `'Go home.' "--Jane Doe` | The last mark opens a quotation. | Leave out the space before it. |
| `''We lost,''` | The pairs are read as single marks, and are reported. | `"We lost,"` |

### Feet and inches

| Copy | What happens | What to type instead |
|-|-|-|
| `6" to 8"`, `12"-diameter`, `8" X 11"` | Inside a quotation, the inches may close it, as the mark in `"Apollo 13"-style` does. | `″` |
| `1776' tall` | The figure is taken for a year, so it gets a closing mark and a false report. | `′` |
| `in 1990"<sup>1</sup>` | The closing mark becomes inches, with a false report. | Put a comma or a period before the mark. |

### Dashes and hidden letters

| Copy | What happens | What to type instead |
|-|-|-|
| `-5°F--10°F`, `-$5--$10`, `5--10` | The hyphens become a dash, so the second figure loses any minus sign. | `-5°F to -10°F` |
| `D--n`, `a--hole`, `D—n` | These are dashes, as in `Plan B—a flop`, so `dashes = spaced` puts spaces in them. | Use three hyphens. |
| `bulls---`, `sh---y` | After two or more letters, the hyphens become an em dash. | Use four hyphens. |
| `bad/s--tty` | The `s` is taken to end a word, as in `km/h--a change`, so it gets a dash. | Put a space before the `s`. |
| `AT&T---the carrier` | The hyphens are taken to hide letters, and stay. | Use two hyphens. |
| A line of `- - -` | Some of the hyphens become em dashes. | `---` |

### Scores, ranges and phone numbers

| Copy | What happens | What to type instead |
|-|-|-|
| `800-1200`, `about 555-1234` | With no area code or word such as "call" before it, a phone number is a range if it's round or follows a word such as "from" or "about". | Add the area code. |
| `1-8-27`, `9-11`, `9-8-8`, `SB 23-169`, `our 1-800 number` | A date, a name or a number that looks like a score may get en dashes. | Use nonbreaking hyphens (U+2011). |
| `1-800 555-0199`, `555 - 0147` | The phone number gets an en dash. | Use tight hyphens throughout, on one line. |
| `1-½`, `1-15/16` | The fraction gets an en dash. | `1 ½`, `1 15/16` |
| `500 - 1,000`, `2.5--3`, `.300-.400` | The range gets no en dash. | `–` |
| `Bears 7 7 0 10--24` | Figures of like size are read as a range. | `—` |
| `He left Monday - Friday was too late`, `He was 25 - 10 years younger` | The dash is read as a range's. | ` -- ` |

### Listings

| Copy | What happens | What to type instead |
|-|-|-|
| `Game 2 - 6:30 p.m.`, `Jan 8 - 7 p.m.`, `JAN. 8 - 7 P.M.`, `1/8 - 7 p.m.` | The figure has no label that the sheet knows, so it's read as the start of a range. | Use ` -- `, or add the word to `labels`. |
| `Jan. 8-10 - 7 p.m.`, `Jan. 8-10, 2027 - 7:30 p.m.` | A range of days gets an en dash before its time. | ` -- ` |
| `Jan. 8 - 7--9:30 p.m.` | The en and em dashes are swapped. | `7-9:30` |

### Tags and code

| Copy | What happens | What to type instead |
|-|-|-|
| `<P>` | It's XPress's plain type after the story's first paragraph style, and otherwise HTML's paragraph. | Use `<$>` or `<p>` for the other meaning. |
| `@mayor's reply--at 9:30` at a line's start | It's taken for a paragraph style, so its marks are neither set nor reported, up to the colon. | Put a space before the `@`. |
| `"If x<y," he said, "y>x."`, `<$300,000--or >$1 million` | What's between the signs is taken for a tag, and left as typed. | Put a space after the `<`. |
| `&nbsp;"[The`, `<0x2014>"[The`, `6&frac12;"`, `<\t>"We` | A code beside a mark may give the wrong mark or a false report. | Type the character itself. |
| `<b>'T</b>was`, `<b>12</b>''` | The tag leads to a wrong mark and a false report. | `’T`, `"` |
| `[caption id="a1"]`, `<?php if ($a->b) echo "x"; ?>`, text in `<code>` | Such code is set as copy. | Add it after the copy is set. |
| A line of `###` or `-30-` in a script or a comment | It ends the story, so the code around it is set as copy. | Put something else on that line. |
| A DOCTYPE whose `[` and one of whose comments are never closed | The comments before that one end at their first `>`. | Close the comment. |

### Web addresses

| Copy | What happens | What to type instead |
|-|-|-|
| `example.com/"Weird_Al"` | A double mark in an address may be curled. | `%22` |
| `the site--example.com`, `a friend--@JaneDoe--said` | The hyphens could be part of an address, so they stay. | ` -- ` |
| An address that's broken over two lines | The second part is set as copy. | Keep it on one line. |

### Paragraphs and lines

| Copy | What happens | What to type instead |
|-|-|-|
| An evenly indented block, with `--wrapped` | It's one paragraph, even if each line was meant as one. | Put blank lines between them. |
| An indented `<p>` of several lines inside a `<div>`, with `--wrapped` | Each line is a paragraph, so a quotation over two gets false reports. | Keep the paragraph on one line. |
| `<br><br>` or `<p>&nbsp;</p>` within a speech | The speech is reported as never closed. | Use `</p><p>` alone. |
| Bad UTF-8 in lines that end in CR alone | The message always says line 1. | End the lines with LF. |

## Speed

It sets about 13 MB of copy a second. That was measured on one core, with the built-in sheet, on
examples/copy.txt repeated 30,000 times with `###` between the copies, which makes 17 MB of short
stories. The same text as one long story is set at about 8 MB a second.

It holds all of the copy in memory. That takes about 11 bytes a character for the short stories, and
about 80 for the long one, or 100 if `dashes` is `spaced` or `closed`.

## Changing it

`stet test --scripts` runs the tests, and `stet prove` proves the claims. Start reading at
`set_story` in src/typeset.stet, which takes a story through these steps.

| Step | Modules in src/ |
|-|-|
| Cut the story into tokens. | `scan`, with `tags` and its readers in tags/, `addresses` and `indents` |
| Choose each quote mark. | `quotes`, with `readings`, `elisions`, `trailing` and `measurements` |
| Choose each dash. | `dashes`, with `scores`, `ranges`, `terms` and `hidden_letters` |
| Change the spaces around dashes. | `spacing` and `respacing` |
| Ask for nonbreaking spaces, which the code calls ties. | `ties` and `thin_spaces` |
| Make the ties that fit, and print. | `galley` |

A module's tests are in the .tests file beside it, and share src/helpers.tests. src/listings.tests
tries the rules for hours and dates together.
