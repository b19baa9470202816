# Notes

## Open questions
SPEC.md is a short brief. These are the guesses that the owner should confirm.

- **Where does a story end?** At a line that holds only `###`, `-30-` or `--30--`, at a form feed,
  and at the end of the input.
- **Where does a paragraph end?** At the end of each line, as in a layout program. Copy that was
  wrapped by hand needs `--wrapped`.
- **What is a style tag?** Anything in angle brackets, as in HTML, InDesign tagged text and XPress
  Tags, and `@Name:` at the start of a line. Square brackets are an editor's insertions, and are text.
- **What is a run?** The printed characters between two ordinary spaces or line ends. Tags take no
  room. A hyphen or a dash doesn't end a run, since a layout may not break there.

## Rules that must always hold
1. No letter or digit of my copy is changed, added, lost or moved.
2. A web address or a style tag comes out exactly as it went in.
3. A nonbreaking space never makes a run that's too long for my column.
4. I'm told about a quotation that was never closed, and where to find it.
5. Nothing in one story changes how another story is set.
6. Copy that has been set once doesn't change if it's set again.
