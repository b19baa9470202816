# Reviews

Bugs 1, 2, 4, 11, 13 and 14 are fixed, and so is `<i>Tribune</i>s--and` in 21. The owner hasn't asked
for the others, which README.md gives as limits. On each question here, the owner chose to keep the
behavior that it describes.

## 2027-01-08, at 047360a

Tried on the built program:
- About 150 lines of newspaper copy: speeches, measurements, years, scores, phone numbers, listings
  and addresses, in plain text, HTML, InDesign tagged text and XPress Tags.
- 1.4 million short random stories under every `dashes` and `quotes`, wrapped and not. None crashed
  or changed on a second pass, and `quotes` changed no report and nothing but spaces.
- 3,000 scraps, each repeated 30,000 times, and 30 MB of copy. None was slow.
- Odd sheets and options, empty and cut-short copy, a link, a folder and a full disk.

### Bugs, worst first
All are under the built-in sheet, unless they say otherwise.

1. **XPress's `<P>`, which goes back to plain type, cuts a sentence in two.** SPEC.md has marks
   followed across style tags, and NOTES.md counts XPress Tags among them. With `<$>` in place of
   `<P>`, the first three come out right.
   - `@Body:"I read <I>The Courier<P>'s story," he said.` should get `’s` and no report. It gets
     `‘s`, three false reports and exit code 1.
   - `@Body:He said "I loved <I>Jaws<P>" and left.` should end its quotation with `”`. It gets `“`
     and a false report.
   - With `-c 8`, `@Body:Ask Mr. <B>Lee<P>--Johnson now` should keep its ordinary space (rule 3). It
     gets a nonbreaking one, in a run of 15.
   - `@Body:He saw <I>Jaws<P> - twice.` should get an em dash. It keeps its hyphen, with no warning.
2. **Inches in a range close a speech, and hide a missing mark.** `"We expect 6"-8" of snow.`, with
   `"Stay home," he said.` on the next line, should get `6″-8″`. It gets `6”-8″`, with no warning.
   With `The storm is due.` on the next line, the speech is never closed and should be reported
   (rule 4), as it is for `8" of snow`. There's no report, and the exit code is 0.
3. **Two apostrophes become a quotation, with no warning.** `"Tell 'em we gon' win," he said.` should
   get `’em`, as it does before `goin'`. It gets `‘em we gon’`. So do `"Get 'em, ya' hear," he said.`
   and `In '08, Andre' Smith left.`, which gets `‘08`. SPEC.md asks for these to be told apart.
4. **Two hyphens stay in print after some possessives and plurals.** They hide no letters, so they
   should be an em dash. `It was King Jr.'s--and his family's--dream.` gets `Jr.’s--and his
   family’s—dream`, with no warning. The same happens after `Inc.'s`, `U.S.'s`, `Amazon.com's`,
   `km/h`, `caf<0x00E9>s` and `caf&eacute;s`, though not after `cafés`. Under `dashes = spaced`, a
   typed `Jr.'s—and` gets no spaces.
5. **Some web addresses are changed** (rule 2), with no warning. They should come out as typed.
   `https://en.wikipedia.org/wiki/"Weird_Al"_Yankovic` gets `“Weird_Al”`, and
   `https://www.google.com/search?q="a"+"b"` gets `"a"+“b”`.
6. **Some phone numbers get en dashes.** NOTES.md says that their hyphens stay. `Call the 9-8-8
   crisis line.` gets `9–8–8`, and `Dial 2-1-1 or 3-1-1.` gets `2-1-1 or 3–1–1`. `Call 555 - 0147.`
   gets `555 – 0147`, or `555–0147` under `dashes = closed`.
7. **`&nbsp;` isn't read as a space beside a mark.** `<p>He said,&nbsp;"[The mayor] lied."</p>` should
   open with `“`. It gets `”` and two false reports. `Rock&nbsp;'n'&nbsp;roll` gets `‘n’`, and not
   `’n’`. A speech is falsely reported if its next paragraph starts `<p>&nbsp;&nbsp;"We`.
8. **A closing mark after a space opens a quotation if a dash follows.** `"He said, 'Go home.'
   "--Jane Doe`, all on one line, should get `”—Jane Doe`. It gets `“—Jane Doe` and two false reports.
9. **A footnote's figure turns a closing mark into inches.** `"We won in 1990"<sup>1</sup> he said.`
   should get `1990”`. It gets `1990″` and a false report.
10. **Bad UTF-8 is put on the wrong line if lines end in CR.** `printf 'a\rb\r\xff'` should be refused
    at line 3, as reports count lines. The message says line 1.

### For the owner to decide
README.md or NOTES.md allows each of these, but each could hurt. Only the last is reported.

- **Should an end line count inside a script or a comment?** It does, so with a line of `###` in a
  script, `let b = "y"; i--;` becomes `let b = “y”; i—;`. A comment around a line of `-30-` becomes
  `<!—` and `—>`.
- **Should other code in the copy be kept?** `[caption id="a1"]` gets curly marks, and so does the
  string in `<?php if ($a->b) echo "x"; ?>`.
- **Should a doubtful mark be reported?** `"Our 12" pizza is the best.` gets `12”`, even if the speech
  goes on in the next paragraph, while `"The 12" pizza` gets `12″`. `'25 Acts of Kindness' drive opens`
  gets `’25`, and `'40 is the new 30' tour opens` gets `’40` and `30′`.
- **Should figures of like size always be a range?** The line score `Bears 7 7 0 10--24` gets `10–24`.
  Under `dashes = spaced`, `He was 25 - 10 years younger` gets `25–10 years`.
- **Should a date be read in more of its spellings?** `Jan. 8 - 7 p.m.` gets an em dash, but
  `JAN. 8 - 7 P.M.`, `Jan 8 - 7 p.m.` and `1/8 - 7 p.m.` get a range's en dash.
- **Should a hyphen beside a lone letter or an address stay?** `AT&T---the carrier` and
  `the site--example.com` keep their hyphens in print.
- **Should `<br><br>` or `<p>&nbsp;</p>` part two paragraphs of a speech?** Neither does, so the
  speech is reported as never closed.

## 2027-01-08, second review, at 15ab02c

The code hasn't changed since the review above, so its bugs stand, and these are numbered after them.

Tried on the built program:
- About 400 lines of what that review left out: recipes, weather, hardware sizes, box scores, hidden
  letters, dividers, drop caps, copy that's partly curled, characters' codes, tagged text's headers,
  and HTML that's indented or has tags of several lines.
- 49,500 variants of such lines under five sheets, with a tag put between two tokens or a line end
  in place of a space. The only change that NOTES.md doesn't allow for is the last in bug 21. The
  lines themselves didn't change on a second pass.
- Seven long documents of real wrapped prose, with no false report.
- 100,000 stories with a sheet of 8,000 words, 600,000 nested quotations, 500,000 reports and a 12 MB
  tag. None took over 8 seconds.
- Sheets with a byte-order mark, slips of the hand and words outside ASCII.

### Bugs, worst first
All are under the built-in sheet and give no warning, unless they say otherwise.

11. **A minus sign is lost.** `Wind chills of -20--30 are likely.` gets `-20–30`, which reads as 20
    below to 30 above. NOTES.md says that a minus sign's hyphen stays, so `-30` should keep it.
12. **A whole number and its fraction become a range.** `Add 1-½ cups of flour.` gets `1–½`, and
    `a 1-15/16" shaft` gets `1–15/16″`. Each is one amount, and should keep its hyphen, as `1-1/2` does.
13. **Some tags are changed** (rule 2). Each should come out as typed.
    - `<a href="x"`, with `  @click="n--">More</a>` on the next line, gets `href=“x”` and `“n—”`, which
      breaks the link. `(click)=` does the same. On one line the tag is kept.
    - InDesign's `<ColorTable:=<50-50 Blue:COLOR:CMYK:Process:0.5,0.5,0,0>>` gets `50–50 Blue`, so
      the color is renamed. One named `80's Pink` gets `80’s`.
    - `<!DOCTYPE nitf SYSTEM "nitf.dtd" [<!ENTITY a "b">]>` gets `“nitf.dtd”`.
14. **Plain measurements close a speech, and hide a missing mark** (rule 4). This is like bug 2, but
    with no range. Each of these, with `The town has none.` on the next line, should be reported as
    never closed, as `"We need a 12" wide pipe.` is. Each exits with 0.
    - `"We need a 12"-wide pipe.` gets `12”-wide`, and should get `12″`. It does so even if the speech
      goes on in the next paragraph.
    - `"Bring an 8.5" x 11" photo.` gets `8.5″ x 11”`, and should get two primes.
    - `“He is 6’2” and strong.`, as a word processor curls it. With straight marks it's reported.
15. **A listing's two dashes are swapped.** `Jan. 8 - 7--9:30 p.m.` gets `Jan. 8 – 7—9:30 p.m.`, or
    `Jan. 8–7 — 9:30 p.m.` under `dashes = spaced`. By NOTES.md it should get `Jan. 8 — 7–9:30 p.m.`,
    as `7--9 p.m.` does there. `Jan. 8 - 6:30--8 p.m.` gets two em dashes.
16. **Three hyphens that hide letters become a dash after two or more letters.** NOTES.md says that they
    stay, and README.md tells writers to type three. `"That's bulls---," he said.` gets `bulls—,`.
    Under `dashes = spaced`, `What a sh---y day.` gets `sh — y`.
17. **A comma or a point stops a range from being one.** `We expect 500 - 1,000 people.` gets an em
    dash, though `500 - 1000` gets an en dash, and NOTES.md asks only for figures of like size.
    `We got 2.5--3 inches.` gets `2.5—3`. `He hit .300-.400` keeps its hyphen, unlike `0.300-0.400`.
18. **Toll-free numbers get an en dash.** As in bug 6, their hyphens should stay. `Call 1-800 555-0199.`
    and `Try our 1-800 number.` get `1–800`. So does `Reach us at 1-800-` with `--wrapped`, if
    `555-0199.` is on the next line.
19. **A divider of spaced hyphens is mangled.** A line of `- - -` gets `- — —`. NOTES.md keeps hyphens
    that are alone on a line, and in any case all three should match.
20. **A character's code is misread beside a mark.** This is bug 7 with other characters. Each gets a
    false report, and is right if the character itself is typed.
    - `<ParaStyle:Body>Cut a 6<0x00BD>" strip.` should get `″`, and gets `”`. So does `6&frac12;"`.
    - `He was blunt<0x2014>"[The mayor] lied."` should open with `“`, and gets `”`. It's the same
      with `&mdash;`.
    - `@Body:<\t>"We lost.`, with `@Body:<\t>"We did," he said.` next, is one speech with indents, but
      is reported as never closed. An indent of `<0x2003>` does the same.
21. **A tag inside a word or a measurement changes how it's read.** SPEC.md has marks told apart
    across style tags.
    - With a drop cap, `<p><b>'T</b>was the night.</p>` should get `’T`. It gets `‘T` and a false report.
    - `Sales of <i>Tribune</i>s--and more.` should get an em dash, and keeps its hyphens.
    - `A <b>12</b>'' pizza.` should get `″`, as it does with no tags. It gets `′’` and a false report.
22. **Feet that look like a year get a closing mark.** `The tower is 1776' tall.` should get `1776′`, as
    `1450'` does, since no quotation is open. It gets `1776’` and a false report.

### For the owner to decide
The documents allow each of these, or say nothing, but each could hurt. Only the last two are reported.

- **Should a quotation after an abbreviation or a sign count as partial?** It doesn't, so
  `He called Smith Jr. "a liar.` isn't reported if the next paragraph opens with a quote. Without
  `Jr.` it is. The same goes for one after `U.S.`, `5%` or `(R-Ohio)`.
- **Should a dropped g close a quotation?** `"She said, 'We're goin' to win," he said.` has no report,
  though it has one with `going`. README.md warns only of inches and possessives.
- **Should two hyphens inside a word hide letters after an `a` or a capital?** README.md says that they
  don't, so `dashes = spaced` prints `a--hole` as `a — hole`, and `F--k` as `F — k`.
- **Should a handle after a dash be an e-mail address?** `his friend--@JaneDoe--for it` keeps all four
  hyphens in print.
- **Should `<$` start a tag before a figure?** In `Homes <$300,000--the "cheap" ones--outsell those
  >$1 million.`, all that's between the signs is left as typed.
- **Should an address go on over a line's end with `--wrapped`?** It doesn't, so `2026-27/a--b` on the
  line after `https://example.com/news/` becomes `2026–27/a—b`.
- **Should a bill's number keep its hyphen?** `HB 24-1001` does, but `SB 23-169` gets an en dash.
- **Should a sheet's `=+` be refused?** `titles =+ Supt.` replaces the list, so `Mr. Lee` loses its
  nonbreaking space, as does every other built-in title.
- **Should `''` open a quotation?** Some archives type both double marks so. `''We lost,'' he said.` gets
  `‘‘We lost,’’` and two reports.
- **How should indented HTML be set?** Inside a `<div>` at the margin, an indented `<p>` of several lines
  is several paragraphs, even with `--wrapped`. So a quotation over two lines gets two false reports.
