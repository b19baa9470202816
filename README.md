# setpunct

A filter that sets the punctuation of typed newspaper copy for print: curly quotes, apostrophes,
feet and inches, dashes and nonbreaking spaces. It follows nested quotations through paragraphs and
style tags, and reports those that are never closed.

Build it with `stet build`, which writes tmp/main. Copy that to your PATH as `setpunct`.

    $ echo "\"In the '90s I was 6'2\"--and we won 21-14,\" he said." | setpunct
    “In the ’90s I was 6′2″—and we won 21–14,” he said.

    $ setpunct --style examples/courier.style examples/copy.txt > printed.txt
    examples/copy.txt:9:31: this quotation is never closed: "a mistake.

It reads UTF-8 from a file or standard input. Each line is a paragraph, and a line that holds only
`###` or `-30-` ends a story.

| Option | |
|-|-|
| `-s`, `--style SHEET` | the paper's style sheet |
| `-c`, `--column N` | the column's width in characters, in place of the sheet's |
| `--wrapped` | a paragraph may have several lines, and ends at a blank line or an indent |

It exits with 0 if the copy is clean, with 1 if it set the copy and reported a quotation, and with 2
if it couldn't read the options, the sheet or the copy, or write the result.

## Style sheets

A sheet lists how a paper differs from [the built-in one](styles/default.style). For a list, `=`
replaces it, `+=` adds to it and `-=` takes from it. Capitals matter.

    column = 22             # the longest run that a nonbreaking space may make
    scores = hyphen         # or en-dash, in scores and ranges
    titles += Ald. Supt.    # kept with the name after them
    units -= percent        # kept with the figure before them
    labels = No. Ward       # kept with the figure after them

## What's proved

For any copy and any style sheet:

- Apart from quote marks, primes, hyphens, dashes and spaces, the copy that's set has exactly the
  characters that were typed, in the same order. So no letter or digit changes.
- Whatever was recognized as a style tag or a web address is printed as it was typed. Recognizing
  them is only tested.
- A run that's given a nonbreaking space is no wider than the column, counting the printed
  characters outside tags. A nonbreaking space that a rule asks for is left out only if it would
  break that limit.

## What's only tested

- Which mark each quote or hyphen becomes, and which spaces should be nonbreaking. There are
  examples, and generated speeches whose right marks are known.
- That an unclosed quotation is reported, that one story can't affect another, and that setting
  copy twice changes nothing more. These are tried on generated copy too.
- Reading the options, the sheet and the copy, and writing the result.

## What it can't tell

Some copy reads two ways, so a proofreader is still needed.

- If a speaker's closing mark is missing and the next paragraph opens with a quote, that looks like
  one speech going on, and isn't reported.
- In `"Route 66" and more` the second mark closes. If a writer meant inches there and forgot the
  closing mark, that isn't reported either. The same goes for a possessive, as in `'the players' union`.
- A phone number with round figures and no word such as "call" before it, like 800-1200, is taken
  for a range.

It sets about 30 MB of copy a second. It holds the copy in memory, at about 9 bytes a character,
and about 70 for the story that it's working on.
