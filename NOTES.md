# Notes

## Rules that must always hold
1. No letter or digit of my copy is changed, added, lost or moved.
2. A web address, a style tag, a script or an embedded style sheet comes out exactly as it went in.
3. A nonbreaking space, thin or not, never makes a run that's too long for my column, as it's printed.
4. I'm told about a quotation that was never closed, and where to find it. That includes a partial
   quotation that isn't closed in its own paragraph.
5. Nothing in one story changes how another is set, whether its end mark is tagged or bare.
6. Copy that has been set once doesn't change if it's set again. Where that collides with rule 2, the
   tag wins. Setting `<a x="1>" <b y=" >">` curls the stray mark, which leaves a well-formed tag
   that ends somewhere else, and a second pass has to respect that one.
7. Spaces are added or removed only beside an em dash or a range's mark, and never under
   `dashes = as-typed`. The one exception is the thin space that `quotes = thin` puts between a
   single and a double mark. No line end changes.
8. `dashes` changes no quote mark and no report. Reports point into the copy as I typed it.
9. `quotes` changes no letter, digit, tag, address, quote mark, dash, line end or report.
10. In XPress copy, a bare capital `<P>` gives the same marks, spaces and reports as `<$>`, while
    `<p>`, `</P>` and `<P id=a>` end a paragraph. XPress copy runs from a story's first `@Name:`,
    `@Name=[…]` or `@Name=<…>` to that story's end.
11. The marks of a size close nothing, and never hide a quotation that wasn't closed. Straight, curly
    and prime marks count alike, and curly ones print as typed. A size's figure may have a point or a
    fraction, as in `.75`, `3/4` or `1-1/2`. It's no shortened year, so the single mark in `'12"-wide`
    opens a quotation. A size is one of these:
    - Two figures with the same mark, parted only by one tight hyphen, which stays, or by a
      lower-case `x` or a `×`, with or without spaces.
    - A figure and its mark before `-wide`, `-long`, `-tall`, `-high`, `-deep` or `-thick`, in any
      capitals.
    - Feet and inches, as in `6'2"`, `6’ 2”` or `6’-2 1/2”`.

## Other rules
### Stories and paragraphs
- A story's end line holds one unbroken `###`, `-30-` or `--30--`, and otherwise only spaces, tabs,
  byte-order marks and whole style tags other than characters' codes. It's printed as typed.
- HTML's block tags, such as `<p>`, end a paragraph, as do `<ParaStyle:…>` and U+2029. `<br>`, a
  vertical tab, U+0085 and U+2028 end a line.
- With `--wrapped`, a line that has a paragraph style starts a paragraph too.
- A block of wrapped lines is bounded by blank lines or the story's ends. A line that lies wholly
  inside a tag neither counts in its block nor bounds it. Nor does one that starts inside a script or
  an embedded style sheet.
- An indent is the spaces and tabs that start a line, and each counts as one. A byte-order mark at a
  story's start doesn't hide the first line's indent.
- Line endings and byte-order marks are kept. Copy that isn't UTF-8 is refused whole.

### Quotes
- A speech goes on only if the next paragraph repeats its opening mark, and that of each open
  quotation inside it.
- A quotation is partial if its opening mark comes after a letter or a digit of its paragraph, with
  only spaces between, and right before a lower-case letter. Tags are skipped on both sides, even
  characters' codes, and a line's end within the paragraph counts as a space.
- A quotation that's open inside an unclosed partial one is reported with it. One around it may go
  on, and so may `he said, "and it hurts.`
- A double quotation directly inside a double one counts as the first being left unclosed. The same
  goes for singles.
- A closing mark with no opening mark is reported, unless it could be an apostrophe or a measurement.
  No missing mark is ever added.
- Marks that are curly already are trusted and kept, and count in the nesting.
- A backtick is a single mark. Two backticks open a double quotation, as in wire copy, and from then
  on in that story two single marks close one. After a figure, two single marks are always a double.
- A report's column counts the typed characters of its line, tags included, from 1. A byte-order
  mark at the start of the copy takes none. Only LF, CR LF or CR starts a new line there.

### Dashes
- Two or three hyphens, or one with a space on each side that marks no range, are an em dash. Between
  figures of like size, `10--12` is an en dash, whatever the sheet says for `scores`.
- Hyphens stay in phone numbers, dates, ZIP codes and serial numbers, in runs of four or more, alone
  on a line, as a list's bullet and as a minus sign.
- Under every sheet, two or three tight hyphens between figures stay if the first has a minus sign,
  as in `-20--30`. Either figure may have a point or a fraction, and the first a `°` or `%` after it.
  The sign is a `−` or a single hyphen that's right before the figure, and stands apart.
- A sign or a figure stands apart if it starts a line, or follows a space of any kind, an em dash, an
  opening quotation mark or one of `([{«‹`.
- Hyphens that hide a word's letters stay. Two do so after a lone b, c, d, f, h, p or s in lower
  case, as does a typed `—`. Three do so after any lone letter but `I`.
- A letter isn't lone if it follows a letter or a figure, with only tags or one period, slash or
  apostrophe between, or is the `s` or `d` in the likes of `Jr.'s`, `Yahoo!'s` and `"Jaws"'s`. Here a
  character's code or an HTML entity is read as its Unicode character. But after a slash, letters are
  still hidden if a lone k, l, n or t comes next, as in `d--n/s--t`.

### Ranges
- A single hyphen, tight or with one space on each side, marks a range between two of a kind:
  - Times. A time is `noon` or `midnight`, with or without `12` or `12:00`, or a figure with `a.m.`,
    `p.m.`, `am` or `pm`, in any capitals.
  - Words of the sheet's `calendar`. The first may have a figure after it, as in `Jan. 28-Feb. 3`.
  - Full dates. Each is a word of the `calendar`, a figure, a comma and a year of four digits, with
    or without a space after the comma.
  - Percentages, or sums of money. A currency sign may follow its figure, as in `50¢-75¢`, and the
    first sum may have one of the sheet's `units`, as in `$5 million-$10 million`.
- One space is allowed between a figure and its sign, its unit or its word.
- Such a hyphen also marks a range from a bare hour to a time, as in `6:30 - 8 p.m.` A bare hour is a
  figure from 1 to 12 that stands apart and isn't labeled, with or without a leading zero and minutes
  from `:00` to `:59`.
- A figure is labeled if it comes one space after one of the sheet's `labels`, or after a month's
  full name with a capital, as in `January` or `JANUARY`. So is a full date's year.
- A spaced single hyphen after a labeled figure is an em dash, with any number of spaces, if a time
  comes next, or a range from an hour to a time. That range may be typed with `–` or `--`, as in
  `Jan. 8 - 7--9 p.m.` The em dash links no chain.
- By rule 6, a figure doesn't stand apart if the space before it is closed up in another range, and a
  label doesn't count if it's printed with an en or an em dash in it.
- A hyphen between figures of like size is a spaced range with any number of spaces, as in `9 - 5`.
- A range gets the mark that `scores` gives, but under `dashes = as-typed` a spaced one always gets an
  en dash.
- With `--wrapped`, a line end and the spaces around it count as one space in a range, and are kept.
  But a hyphen that starts a line is a bullet, and marks no range.
- Three or more of a kind that single hyphens or en dashes link are a chain, and no range. So
  `1 - 2 - 3` keeps its spaces. For a tight hyphen, a typed `—` is a link too, if it's spaced or the
  sheet says `closed`. So the hyphen stays in `Monday-Friday — Saturday too` (rule 6). With two
  hyphens for the dash, it's a range.
- A bare hour and a time are part of a chain if they're linked to a time, to a bare hour before them,
  or to an hour and a time after them. Any other figure before them makes a chain only if its link
  isn't an em dash, so `Room 21 - 6:30 - 8 p.m.` has a range, and `20 - 4 - 7:30 p.m.` is a chain.
  Two times are a range even beside an hour.

### Spaces around an em dash
- A space here is an ordinary or a nonbreaking one. Tags are looked past, but a character's code
  counts as a letter, and a tag such as `<br>` or `<p>` as the end of a line.
- `closed` leaves the spaces if an address is on either side. It leaves `(example.com/a) -- it`
  spaced too, since the dash and the next word would join the path (rule 2).
- `spaced` keeps the nearest space on each side, or adds one right against the dash. One that was
  typed nonbreaking stays so.
- Both sides stay as typed, with no space made nonbreaking, if the dash hides letters, starts or ends
  a line or a paragraph, follows an opening quotation mark or one of `([{«‹`, comes before a closing
  one or one of `)]}»›.,;:?!`, or is beside any dash or hyphen, a tab or another kind of space.
- By rule 6, no space is added after a stray `<script` or `<style`, opening or closing, or removed
  between a byte-order mark and an `@`. Either could make a tag.
- With `--wrapped`, a typed line end that has text of the paragraph on both sides keeps only its own
  side as typed, even if the indent has a tab.

### Nonbreaking spaces
- Only a single ordinary space is replaced, never a tab, several spaces, an indent or a line's end.
- An area code in brackets is kept with its number, under every sheet.
- A hyphen or a dash doesn't end a run, since a layout may not break there. Each Unicode code point
  counts as one character of it, even a thin space or an accent that's typed separately.
- Where a run can't take all of its nonbreaking spaces, the leftmost ones win, thin or not. So a thin
  space may lose to the one in `Mr. Lee.’”`, or beat the one in `“‘Mr. Lee`.
- A nonbreaking or other special space that was typed is kept, even in a run that's too long, and
  counts toward its run.

### Thin spaces, under `quotes = thin`
- The two marks may be in either order. Apostrophes count, and so does any mark that was typed curly,
  even for feet or inches. Primes don't, and nor does a mark that's part of an address.
- Tags are looked past, as they are beside a dash. An added space goes right before the second mark,
  after any tags, and a typed one stays in its place.
- By rule 6, whether a mark opens or closes is judged as it reads in print, with all that touch
  parted. So `“Run!” ’”` gets two thin spaces, though reports take its `’` for an apostrophe. A stray
  closing mark counts as closing.
- By rule 6, none is added inside a word of the sheet's `labels`, `calendar` or `units`.

### Style sheets
- A word that starts with `#` begins a comment, so `#` can't be a label.
- A sheet's word matches whether its quotes and hyphens, or the copy's, are straight or set.
- `=+` is `=` and a word `+`, so `titles =+ Supt.` replaces the list.

### Tags
- A style tag is a code in angle brackets, or `@Name:`, `@Name=[…]` or `@Name=<…>` at the start of a
  line. Such a name may hold anything but a double quote mark, a line's end or one of `:=@<`. Other
  square brackets are an editor's insertions, and are text.
- A tag in angle brackets starts with a letter, a hyphen and a letter, `0x` or one of `/!?_$@*\+&`,
  so `<5--not >6` is text.
- A tag may go on over several lines if it has an attribute with a value, or is a comment or a
  declaration such as `<!DOCTYPE …>`. On a later line, an attribute's name may have letters, figures
  and any of `-:_.@#*()[]`.
- A DOCTYPE is one tag with the declarations in its square brackets, if it's closed by `]` and `>`.
- An InDesign definition, such as `<ColorTable:=<…><…>>`, is one tag with all of its entries, even
  if spaces or line ends part them. A name in an InDesign tag may have characters' codes.
- A CDATA section, or a comment that's never closed by `-->`, ends at its first `>`.
- Everything from a `<script>` or `<style>` tag to the first closing tag of that name is kept as one
  style tag is, whatever its attributes, capitals or number of lines. It takes no room in a run,
  ends no paragraph, and its marks are neither counted nor reported. If the opening tag ends in
  `/>`, or its story has no such closing tag, it's an ordinary tag, and what follows is copy.
- HTML entities such as `&quot;` are kept, and aren't read as marks.

### Addresses
- E-mail addresses and bare names such as example.com count as web addresses. Before its `@`, an
  e-mail address may have letters, digits and `._+-'&=%`.
- With no scheme, a host of one word counts only before a port and a path, as in `intranet:80/a`.
- An address goes on through a place to break, such as `<wbr>`. It goes on through a change of style
  too, unless a dash or a quote is there, as in `<u>example.com/a</u>--free`.
- Hyphens and single marks in a path stay, as in `example.com/a--and` or `example.com/a'--and`,
  unless the mark is the address's last character.
