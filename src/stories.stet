// Cuts copy into its stories.

import ./chars

// `ending` is the line or the form feed that ends the story, and is printed as it is. It's empty at
// the end of the copy.
pub data Story { body: [Char], ending: [Char] }

const end_marks = chars.word_set("### -30- --30--")

pub spec fn joined(stories: [Story]) -> [Char] {
  stories.flat_map(story => story.body + story.ending)
}

pub fn split(typed: [Char]) -> List<Story> {
  claim joined(result) == typed

  var found = List<Story>(), start = 0, at = 0
  while at < typed.size {
    invariant 0 <= start <= at and start <= typed.size and joined(found) == typed[..start]

    end = ending_at(typed, at) else {
      at += 1
      continue
    }

    found.push(Story { body: typed[start..at], ending: typed[at..end] })
    start = end
    at = end
  }

  found.push(Story { body: typed[start..], ending: [] })
  found
}

fn ends_line(c: Char) -> Bool { chars.is_line_end(c) or c == '\u{c}' }

// Where the story's ending stops, if one starts at `at`.
fn ending_at(typed: [Char], at: Int) -> Int? {
  if typed[at] == '\u{c}' { return at + 1 }
  if at > 0 and not ends_line(typed[at - 1]) { return none }

  end = chars.skip(typed, at, c => not ends_line(c))
  if not end_marks.has(Text.from_chars(typed[at..end]).trim()) { return none }
  if chars.is_at(typed, end, chars.is_line_end) { chars.after_line_end(typed, end) } else { end }
}
