# Reviews

## 2027-01-08, at 047360a

Tried on the built program:
- About 150 lines of newspaper copy: speeches, measurements, years, scores, phone numbers, listings
  and addresses, in plain text, HTML, InDesign tagged text and XPress Tags.
- 1.4 million short random stories under every `dashes` and `quotes`, wrapped and not. None crashed
  or changed on a second pass, and `quotes` changed no report and nothing but spaces.
- 3,000 scraps, each repeated 30,000 times, and 30 MB of copy. None was slow.
- Odd sheets and options, empty and cut-short copy, a link, a folder and a full disk.

### Bugs, worst first
All are under the built-in sheet, unless they say otherwise.

1. **XPress's `<P>`, which goes back to plain type, cuts a sentence in two.** SPEC.md has marks
   followed across style tags, and NOTES.md counts XPress Tags among them. With `<$>` in place of
   `<P>`, the first three come out right.
   - `@Body:"I read <I>The Courier<P>'s story," he said.` should get `’s` and no report. It gets
     `‘s`, three false reports and exit code 1.
   - `@Body:He said "I loved <I>Jaws<P>" and left.` should end its quotation with `”`. It gets `“`
     and a false report.
   - With `-c 8`, `@Body:Ask Mr. <B>Lee<P>--Johnson now` should keep its ordinary space (rule 3). It
     gets a nonbreaking one, in a run of 15.
   - `@Body:He saw <I>Jaws<P> - twice.` should get an em dash. It keeps its hyphen, with no warning.
2. **Inches in a range close a speech, and hide a missing mark.** `"We expect 6"-8" of snow.`, with
   `"Stay home," he said.` on the next line, should get `6″-8″`. It gets `6”-8″`, with no warning.
   With `The storm is due.` on the next line, the speech is never closed and should be reported
   (rule 4), as it is for `8" of snow`. There's no report, and the exit code is 0.
3. **Two apostrophes become a quotation, with no warning.** `"Tell 'em we gon' win," he said.` should
   get `’em`, as it does before `goin'`. It gets `‘em we gon’`. So do `"Get 'em, ya' hear," he said.`
   and `In '08, Andre' Smith left.`, which gets `‘08`. SPEC.md asks for these to be told apart.
4. **Two hyphens stay in print after some possessives and plurals.** They hide no letters, so they
   should be an em dash. `It was King Jr.'s--and his family's--dream.` gets `Jr.’s--and his
   family’s—dream`, with no warning. The same happens after `Inc.'s`, `U.S.'s`, `Amazon.com's`,
   `km/h`, `caf<0x00E9>s` and `caf&eacute;s`, though not after `cafés`. Under `dashes = spaced`, a
   typed `Jr.'s—and` gets no spaces.
5. **Some web addresses are changed** (rule 2), with no warning. They should come out as typed.
   `https://en.wikipedia.org/wiki/"Weird_Al"_Yankovic` gets `“Weird_Al”`, and
   `https://www.google.com/search?q="a"+"b"` gets `"a"+“b”`.
6. **Some phone numbers get en dashes.** NOTES.md says that their hyphens stay. `Call the 9-8-8
   crisis line.` gets `9–8–8`, and `Dial 2-1-1 or 3-1-1.` gets `2-1-1 or 3–1–1`. `Call 555 - 0147.`
   gets `555 – 0147`, or `555–0147` under `dashes = closed`.
7. **`&nbsp;` isn't read as a space beside a mark.** `<p>He said,&nbsp;"[The mayor] lied."</p>` should
   open with `“`. It gets `”` and two false reports. `Rock&nbsp;'n'&nbsp;roll` gets `‘n’`, and not
   `’n’`. A speech is falsely reported if its next paragraph starts `<p>&nbsp;&nbsp;"We`.
8. **A closing mark after a space opens a quotation if a dash follows.** `"He said, 'Go home.'
   "--Jane Doe`, all on one line, should get `”—Jane Doe`. It gets `“—Jane Doe` and two false reports.
9. **A footnote's figure turns a closing mark into inches.** `"We won in 1990"<sup>1</sup> he said.`
   should get `1990”`. It gets `1990″` and a false report.
10. **Bad UTF-8 is put on the wrong line if lines end in CR.** `printf 'a\rb\r\xff'` should be refused
    at line 3, as reports count lines. The message says line 1.

### For the owner to decide
README.md or NOTES.md allows each of these, but each could hurt. Only the last is reported.

- **Should an end line count inside a script or a comment?** It does, so with a line of `###` in a
  script, `let b = "y"; i--;` becomes `let b = “y”; i—;`. A comment around a line of `-30-` becomes
  `<!—` and `—>`.
- **Should other code in the copy be kept?** `[caption id="a1"]` gets curly marks, and so does the
  string in `<?php if ($a->b) echo "x"; ?>`.
- **Should a doubtful mark be reported?** `"Our 12" pizza is the best.` gets `12”`, even if the speech
  goes on in the next paragraph, while `"The 12" pizza` gets `12″`. `'25 Acts of Kindness' drive opens`
  gets `’25`, and `'40 is the new 30' tour opens` gets `’40` and `30′`.
- **Should figures of like size always be a range?** The line score `Bears 7 7 0 10--24` gets `10–24`.
  Under `dashes = spaced`, `He was 25 - 10 years younger` gets `25–10 years`.
- **Should a date be read in more of its spellings?** `Jan. 8 - 7 p.m.` gets an em dash, but
  `JAN. 8 - 7 P.M.`, `Jan 8 - 7 p.m.` and `1/8 - 7 p.m.` get a range's en dash.
- **Should a hyphen beside a lone letter or an address stay?** `AT&T---the carrier` and
  `the site--example.com` keep their hyphens in print.
- **Should `<br><br>` or `<p>&nbsp;</p>` part two paragraphs of a speech?** Neither does, so the
  speech is reported as never closed.
