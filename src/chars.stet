// Classes of characters, and small searches that the scanners share.

import unicode

pub fn is_ascii_letter(c: Char) -> Bool { c is 'a'..='z' | 'A'..='Z' }

// Accents that are typed after their letter count too, and so does the soft hyphen.
pub fn is_letter(c: Char) -> Bool {
  if Int(c) < 128 { return is_ascii_letter(c) }
  unicode.is_letter(c) or c == '\u{ad}' or unicode.category(c) is :nonspacing_mark | :spacing_mark
}

// Digits, and fractions such as ½.
pub fn is_figure(c: Char) -> Bool { c is '0'..='9' | '¼'..='¾' | '⅐'..='⅞' }

pub fn is_letter_or_figure(c: Char) -> Bool { is_letter(c) or is_figure(c) }

pub fn is_line_end(c: Char) -> Bool { c is '\n' | '\r' }

pub fn is_plain_space(c: Char) -> Bool { c is ' ' | '\t' }

pub fn is_fixed_space(c: Char) -> Bool { Int(c) >= 128 and unicode.category(c) is :space_separator }

// Whether there's a character at `at`, and it passes the test.
pub fn is_at(text: [Char], at: Int, test: fn(Char) -> Bool) -> Bool {
  text.get(at) is some(c) and test(c)
}

pub fn has_at(text: [Char], at: Int, part: Str) -> Bool {
  var index = at
  for c in part.chars {
    if text.get(index) != c { return false }
    index += 1
  }

  true
}

// Where the first `closer` from `start` on ends.
pub fn after_next(story: [Char], start: Int, closer: Str) -> Int? {
  for at in start..story.size {
    if has_at(story, at, closer) { return at + closer.size }
  }

  none
}

// Where the characters that pass the test end, starting at `start`.
pub fn skip(text: [Char], start: Int, test: fn(Char) -> Bool) -> Int {
  claim result >= start and every at in start..result { 0 <= at < text.size and test(text[at]) }
  claim result >= text.size or not test(text[result])

  var at = start
  while at < text.size and test(text[at]) { at += 1 }
  at
}

// Where the next line starts, given where a line ending starts. That may be LF, CR LF or CR.
pub fn after_line_end(text: [Char], at: Int) -> Int {
  if text[at] == '\r' and text.get(at + 1) == '\n' { at + 2 } else { at + 1 }
}

pub fn word_set(words: Str) -> Set<Text> {
  var set = Set<Text>()
  for word in words.words() { set.add(word) }
  set
}
