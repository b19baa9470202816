// Cuts copy into its stories.

import ./chars
import ./tags

// `ending` is the line or the form feed that ends the story, and is printed as it is. It's empty at
// the end of the copy.
pub data Story { body: [Char], ending: [Char] }

pub spec fn joined(stories: [Story]) -> [Char] {
  stories.flat_map(story => story.body + story.ending)
}

spec fn is_line_edge(c: Char?) -> Bool { c is none | some('\n' | '\r' | '\u{c}') }

// Whether a line holds nothing but an end mark, spaces and tabs.
spec fn is_lone_mark(line: [Char], mark: Int, mark_end: Int) -> Bool {
  0 <= mark <= mark_end <= line.size
    and line[mark..mark_end] is ['#', '#', '#']
      | ['-', '3', '0', '-']
      | ['-', '-', '3', '0', '-', '-']
    and every i in 0..line.size { mark <= i < mark_end or line[i] is ' ' | '\t' }
}

// Whether a whole line starts at `at`, and holds nothing but an end mark, spaces, tabs and tags.
spec fn is_end_line(typed: [Char], at: Int, mark: Int, mark_end: Int, end: Int) -> Bool {
  0 <= at <= end <= typed.size
    and is_line_edge(typed.get(at - 1))
    and is_line_edge(typed.get(end))
    and (every i in at..end { not is_line_edge(typed[i]) })
    and is_lone_mark(tags.blanked(typed[at..end]), mark, mark_end)
}

pub spec fn starts_ending(typed: [Char], at: Int) -> Bool {
  typed.get(at) == '\u{c}'
    or any mark: Int, mark_end: Int, end: Int { is_end_line(typed, at, mark, mark_end, end) }
}

// Whether this is one form feed, or one end line with its line ending.
pub spec fn is_ending(typed: [Char], at: Int, after: Int) -> Bool {
  (typed.get(at) == '\u{c}' and after == at + 1) or any mark: Int, mark_end: Int, end: Int {
    is_end_line(typed, at, mark, mark_end, end)
      and end <= after <= typed.size
      and (typed[end..after] is ['\n'] | ['\r'] | ['\r', '\n']
        or (after == end and typed.get(end) is none | some('\u{c}')))
  }
}

// Whether a story that starts at `start` runs to the first ending, or else to the end of the copy.
pub spec fn is_whole(story: Story, typed: [Char], start: Int) -> Bool {
  end = start + story.body.size
  (every at in start..end { not starts_ending(typed, at) })
    and if story.ending.is_empty() {
      end == typed.size
    } else {
      is_ending(typed, end, end + story.ending.size)
    }
}

pub fn split(typed: [Char]) -> List<Story> {
  claim joined(result) == typed
  claim every i, story in result { is_whole(story, typed, joined(result[..i]).size) }

  var found = List<Story>(), start = 0, at = 0
  while at < typed.size {
    invariant 0 <= start <= at <= typed.size and joined(found) == typed[..start]
    invariant every i, story in found { is_whole(story, typed, joined(found[..i]).size) }
    invariant every i in start..at { not starts_ending(typed, i) }

    end = ending_at(typed, at) else {
      // The next ending can't start before this line is over.
      at = max(at + 1, line_end(typed, at))
      continue
    }

    found.push(Story { body: typed[start..at], ending: typed[at..end] })
    start = end
    at = end
  }

  found.push(Story { body: typed[start..], ending: [] })
  found
}

fn ends_line(c: Char) -> Bool { chars.is_line_end(c) or c == '\u{c}' }

fn line_end(typed: [Char], at: Int) -> Int { chars.skip(typed, at, c => not ends_line(c)) }

// Where the story's ending stops, if one starts at `at`.
fn ending_at(typed: [Char], at: Int) -> Int? {
  claim if result is some(after) {
    at < after <= typed.size and is_ending(typed, at, after)
  } else {
    not starts_ending(typed, at)
  }

  if typed[at] == '\u{c}' { return at + 1 }
  if at > 0 and not ends_line(typed[at - 1]) { return none }

  // The line's tags are read from the line alone, so that no story can hide the end of another.
  end = line_end(typed, at)
  if not has_mark(typed[at..end]) { return none }

  line = tags.blanked(typed[at..end])
  mark = chars.skip(line, 0, chars.is_plain_space)
  mark_end = try end_of_mark(line, mark)
  if chars.skip(line, mark_end, chars.is_plain_space) < line.size { return none }

  prove is_end_line(typed, at, mark, mark_end, end)
  if chars.is_at(typed, end, chars.is_line_end) { chars.after_line_end(typed, end) } else { end }
}

// This saves reading the tags of most lines twice.
fn has_mark(line: [Char]) -> Bool {
  for at, c in line {
    if c is '#' | '-' and end_of_mark(line, at) is not none { return true }
  }

  false
}

fn end_of_mark(typed: [Char], at: Int) -> Int? {
  match typed[at..] {
    ['#', '#', '#', ..] => at + 3
    ['-', '3', '0', '-', ..] => at + 4
    ['-', '-', '3', '0', '-', '-', ..] => at + 6
    else => none
  }
}
