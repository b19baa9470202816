# Notes

## Rules that must always hold
1. No letter or digit of my copy is changed, added, lost or moved.
2. A web address, a style tag, a script or an embedded style sheet comes out exactly as it went in.
3. A nonbreaking space never makes a run that's too long for my column, as it's printed.
4. I'm told about a quotation that was never closed, and where to find it. That includes a partial
   quotation that isn't closed in its own paragraph.
5. Nothing in one story changes how another is set, whether its end mark is tagged or bare.
6. Copy that has been set once doesn't change if it's set again. Where that collides with rule 2, the
   tag wins. Setting `<a x="1>" <b y=" >">` curls the stray mark, which leaves a well-formed tag
   that ends somewhere else, and a second pass has to respect that one.
7. Spaces are added or removed only beside an em dash or a range's mark, and never under
   `dashes = as-typed`. The one exception is the thin space that `quotes = thin` puts between a
   single and a double mark. No line end changes.
8. `dashes` changes no quote mark and no report. Reports point into the copy as I typed it.
9. `quotes` changes no letter, digit, tag, address, quote mark, dash, line end or report.
10. In XPress copy, `<P>` and `<$>` give the same marks, spaces and reports, and no other story is
    affected.
11. The measurements that are listed under Quotes never hide a quotation that wasn't closed.

## Other rules
Stories and paragraphs
- A story ends at a form feed, at the end of the input, and at a line that holds one unbroken `###`,
  `-30-` or `--30--`, and otherwise only spaces, tabs, byte-order marks and whole style tags other
  than characters' codes. That line is printed as typed. It ends the story even inside a comment or
  a script of several lines.
- Without `--wrapped`, each line is a paragraph.
- With `--wrapped`, a line starts a paragraph if it's indented deeper than the least indented line
  of its block, or has a paragraph style. A block is bounded by blank lines or the story's ends.
- An indent is the spaces and tabs that start a line, and each counts as one. A line that lies
  wholly inside a tag neither counts in its block nor bounds it. Nor does one that starts inside a
  script or an embedded style sheet.
- A byte-order mark at the start of the copy doesn't hide the first line's indent. Nor does one at
  the start of a later story, which is set as it would be by itself.

Quotes
- A speech goes on only if the next paragraph repeats its opening mark, and that of each open
  quotation inside it. If it's never closed, the report points at its last paragraph.
- A quotation is partial if its opening mark comes after a letter or a digit of its paragraph, with
  only spaces between, and right before a lower-case letter. Tags are skipped on both sides, even
  characters' codes, and a line's end within the paragraph counts as a space.
- A partial quotation can't go on. If it's open at its paragraph's end, it's reported, as is any
  that's open inside it. One around it may go on, and so may `he said, "and it hurts.`
- A double quotation directly inside a double one counts as the first being left unclosed. The same
  goes for singles.
- A closing mark with no opening mark is reported too, unless it could be an apostrophe or a
  measurement. No missing mark is ever added.
- These marks after a figure are always measurements, and close nothing. Curly ones print as typed.
  - Both, where two figures have the same mark, and only one tight hyphen, or an `x` or `×` with or
    without spaces, parts them. A capital `X` doesn't count. The hyphen stays. Straight, curly and
    prime marks are the same mark if both are single or both are double.
  - One right before `-wide`, `-long`, `-tall`, `-high`, `-deep` or `-thick`, in any capitals.
  - Both in feet and inches, straight or curly, as in `6’2”`, `6’ 2”` or `6’-2 1/2”`.
- Such a figure may have a point or a fraction, as in `.75`, `3/4` or `1-1/2`. By rule 11 it's no
  shortened year, so the single mark in `'12"-wide` opens a quotation.
- A doubtful mark after a plural or a figure is judged by the words around it. `He said "we got 12"
  of snow.` isn't reported, and `'No more taxes' again` is.
- A report's column counts the typed characters of its line, tags included, from 1. A byte-order
  mark at the start of the copy takes none, and a form feed starts no new line.
- Marks that are curly already are trusted and kept, and count in the nesting.
- A backtick is a single mark. Two backticks open a double quotation, as in wire copy, and from then
  on in that story two single marks close one. After a figure, two single marks are always a double.

Thin spaces, under `quotes = thin`
- A thin nonbreaking space (U+202F) goes between a single and a double curly mark that touch in
  print, in either order. Apostrophes count, and so does any mark that was typed curly, even for
  feet or inches. Primes don't, and nor does a mark that's part of an address.
- One ordinary space between a single and a double mark becomes a thin one if both open a quotation
  or both close one. A stray closing mark counts. Any other spacing between marks stays as typed.
- By rule 6, that's judged as the marks read in print, with all that touch parted. So `“Run!” ’”` gets
  two thin spaces, though reports take its `’` for an apostrophe.
- Tags are looked past, as they are beside a dash. An added space goes right before the second mark,
  after any tags, and a typed one stays in its place.
- By rule 6, none is added inside a word of the sheet's `labels`, `calendar` or `units`.
- A thin space counts as one character of its run, and is a nonbreaking space for rule 3. So it's
  left out if its run is too long, and the marks still touch, or keep their ordinary space.
- It takes its turn from the left with the other nonbreaking spaces, so it may lose to the one in
  `Mr. Lee.’”`, or beat the one in `“‘Mr. Lee`.

Dashes
- Two or three hyphens, or one with a space on each side that marks no range, are an em dash. Between
  figures of like size, `10--12` is an en dash, whatever the sheet says for `scores`.
- Hyphens stay in phone numbers, dates, ZIP codes and serial numbers, in words with hidden letters
  (`d--n`), in runs of four or more, alone on a line, as a list's bullet and as a minus sign.
- The last letter of a longer word hides no letters. That's one after a letter or a figure, with only
  tags or one period, slash or apostrophe between, or the `s` or `d` in the likes of `Jr.'s`,
  `Yahoo!'s` and `"Jaws"'s`. Here a character's code or an HTML entity is read as its Unicode character.
- After a slash, letters are still hidden if a lone k, l, n or t comes next, as in `d--n/s--t`.
- Under every sheet, two or three tight hyphens between figures stay if the first has a minus sign,
  even with `°` or `%` right after that figure. Either figure may have a point or a fraction.
- Such a minus sign is a `−` or a single hyphen right before the figure. It starts a line, or follows
  a space of any kind, an em dash, an opening quotation mark or one of `([{«‹`.

Spaces around an em dash
- A space here is an ordinary or a nonbreaking one. Tags are looked past, but a character's code
  counts as a letter, and a tag such as `<br>` or `<p>` as the end of a line.
- `as-typed` keeps them, and `closed` removes them unless an address is on either side. It leaves
  `(example.com/a) -- it` spaced too, since the dash and the next word would join the path (rule 2).
- `spaced` keeps the nearest on each side, or adds one right against the dash. The one before is
  made nonbreaking if its run fits, and one that was typed nonbreaking stays so.
- Both sides stay as typed, with no space made nonbreaking, if the dash starts or ends a line or a
  paragraph, follows an opening quotation mark or one of `([{«‹`, comes before a closing one or one
  of `)]}»›.,;:?!`, or is beside any dash or hyphen, a tab or another kind of space.
- They also stay if the dash hides letters. A typed `—` does so wherever two hyphens would.
- By rule 6, no space is added after a stray `<script` or `<style`, opening or closing, or removed
  between a byte-order mark and an `@`. Either could make a tag.
- With `--wrapped`, a typed line end that has text of the paragraph on both sides keeps only its own
  side as typed, even if the indent has a tab.

Ranges
- A single hyphen, tight or with one space on each side, marks a range between two times, two words
  of the sheet's `calendar`, two percentages or two sums of money. The first word may have a figure
  after it, and the first sum one of the sheet's units.
- So does one between two full dates. Each is a word of the sheet's `calendar`, a figure, a comma and
  a year of four digits, with or without a space after the comma.
- A time is `noon` or `midnight`, with or without `12` or `12:00`, or a figure with `a.m.`, `p.m.`,
  `am` or `pm`, in any capitals.
- Such a hyphen also marks a range from a bare hour to a time. A bare hour is a figure from 1 to 12
  that isn't labeled, with or without a leading zero and minutes from `:00` to `:59`. It starts a
  line, or follows a space of any kind, an em dash, an opening quotation mark or one of `([{«‹`.
- A figure is labeled if it comes one space after one of the sheet's `labels`, or after a month's
  full name with a capital, as in `January` or `JANUARY`. So is a full date's year. The end of a
  range of days isn't, so `Jan. 8-10 - 7 p.m.` gets an en dash before its time.
- A spaced single hyphen after a labeled figure is an em dash, with any number of spaces, if a time
  comes next, or a range from an hour to a time. That range may be typed with `–` or `--`, as in
  `Jan. 8 - 7--9 p.m.` The em dash links no chain.
- By rule 6, a figure isn't a bare hour if the space before it is closed up in another range, and a
  label doesn't count if it's printed with an en or an em dash in it.
- A currency sign may follow its figure, as in `50¢-75¢`. One space is allowed between a figure and
  its sign, its unit or its word.
- A hyphen between figures of like size is a spaced range with any number of spaces, as in `9 - 5`.
- A range gets the mark that `scores` gives, and loses its spaces. But under `as-typed`, a spaced one
  keeps them and gets an en dash.
- With `--wrapped`, a line end and the spaces around it count as one space in a range, and are kept.
  But a hyphen that starts a line is a bullet, and marks no range.
- Three or more of a kind that single hyphens or en dashes link are a chain, and no range. So
  `1 - 2 - 3` keeps its spaces. For a tight hyphen, a typed `—` is a link too, if it's spaced or the
  sheet says `closed`. So the hyphen stays in `Monday-Friday — Saturday too` (rule 6). With two
  hyphens for the dash, it's a range.
- A bare hour and a time are part of a chain if they're linked to a time, to a bare hour before them,
  or to an hour and a time after them. Any other figure before them makes a chain only if its link
  isn't an em dash, so `Room 21 - 6:30 - 8 p.m.` has a range, and `20 - 4 - 7:30 p.m.` is a chain.
  Two times are a range even beside an hour.

Nonbreaking spaces
- A run is the printed characters between two ordinary spaces or line ends. Tags take no room, but
  for a character's code such as `<0x00E9>` or `<\#233>`, which counts as one. A hyphen or a dash
  doesn't end a run, since a layout may not break there.
- Only a single ordinary space is replaced, never a tab, several spaces, an indent or a line's end.
- In a sheet, a word that starts with `#` begins a comment, so `#` can't be a label.
- A sheet's word matches whether its quotes and hyphens, or the copy's, are straight or set.
- An area code in brackets is kept with its number, under every sheet.
- Where a run can't take all of its nonbreaking spaces, the leftmost ones win.
- A nonbreaking or other special space that was typed is kept, even in a run that's too long, and
  counts toward its run.
- A character is a Unicode code point, so an accent that's typed separately counts as one.

Tags and addresses
- A style tag is a code in angle brackets, as in HTML, InDesign tagged text and XPress Tags, or
  `@Name:`, `@Name=[…]` or `@Name=<…>` at the start of a line. Other square brackets are an editor's
  insertions, and are text.
- `@mayor's reply--at 9:30` starts with a style, up to its colon, since a tag that's changed does
  more harm than a mark that's left as typed. The middle of `"If x<y," he said, "y>x."` is a tag too.
- Text in `<code>` is copy, and a CDATA section is kept as far as its first `>`.
- A tag in angle brackets starts with a letter, a hyphen and a letter, or one of `/!?_$@*\+&`, so
  `<5--not >6` is text.
- A tag may go on over several lines if it has an attribute with a value, or is a comment or a
  declaration such as `<!DOCTYPE …>`. On a later line, an attribute's name may have letters, figures
  and any of `-:_.@#*()[]`.
- A DOCTYPE is one tag with the declarations in its square brackets, if it's closed by `]` and `>`.
- An InDesign definition, such as `<ColorTable:=<…><…>>`, is one tag with all of its entries, even
  if spaces or line ends part them. A name in an InDesign tag may have characters' codes.
- A comment that's never closed by `-->` ends at its first `>`, as any other tag does.
- Everything from a `<script>` or `<style>` tag to the first closing tag of that name is kept as one
  style tag is, whatever its attributes, capitals or number of lines. It takes no room in a run,
  ends no paragraph, and its marks are neither counted nor reported. If the opening tag ends in
  `/>`, or its story has no such closing tag, it's an ordinary tag, and what follows is copy.
- A style's name may hold anything but a double quote mark, a line's end or one of `:=@<`.
- HTML's block tags, such as `<p>`, end a paragraph, as do `<ParaStyle:…>` and U+2029. `<br>`, a
  vertical tab, U+0085 and U+2028 end a line. None of these counts as a line in a report.
- XPress copy runs from a story's first `@Name:`, `@Name=[…]` or `@Name=<…>` to that story's end. In
  it, a bare capital `<P>` is plain type, and ends no paragraph. `<p>`, `</P>` and `<P id=a>` still do.
- E-mail addresses and bare names such as example.com count as web addresses. Before its `@`, an
  e-mail address may have letters, digits and `._+-'&=%`.
- With no scheme, a host of one word counts only before a port and a path, as in `intranet:80/a`.
- An address goes on through a place to break, such as `<wbr>`. It goes on through a change of style
  too, unless a dash or a quote is there, as in `<u>example.com/a</u>--free`.
- Hyphens that could be part of an address stay, as in `site--example.com` or `example.com/a--and`.
  So does a single mark, as in `example.com/a'--and`, unless it's the address's last character.
- HTML entities such as `&quot;` are kept, and aren't read as marks.

Input
- Line endings and a byte-order mark are kept. Copy that isn't UTF-8 is refused whole.
