// Finds the lines of wrapped copy whose indent starts a paragraph.

import ./chars { is_at, skip }
import ./tags { Tag }

// Where each line starts that's indented deeper than the least indented line of its block. A block
// is bounded by blank lines or the story's ends. They're in order.
pub fn deeper_lines(story: [Char], found: [Tag]) -> List<Int> {
  var deeper = List<Int>()
  starts = line_starts(story, found)
  for block in starts.split_where(start => is_blank(story, start)) {
    least = block.map(start => indent(story, start)).min() else continue
    for start in block {
      if indent(story, start) > least { deeper.push(start) }
    }
  }

  deeper
}

// A line that lies wholly inside a tag is no line of the copy. Nor is the last line of a script or
// a style sheet, which is indented as its code is.
fn line_starts(story: [Char], found: [Tag]) -> List<Int> {
  first = if story.first() == '\u{feff}' { 1 } else { 0 }
  var starts: List<Int> = [first], at = 0, tags_read = 0
  while at < story.size {
    if found.get(tags_read) is some(tag) and tag.start == at {
      last_line_end = story[at..tag.end].find_last_where(chars.is_line_end)
      if tag.effect is not :embeds and last_line_end is some(last) { starts.push(at + last + 1) }

      tags_read += 1
      at = tag.end
    } else if chars.is_line_end(story[at]) {
      at = chars.after_line_end(story, at)
      starts.push(at)
    } else {
      at += 1
    }
  }

  starts
}

// A tab counts as one.
fn indent(story: [Char], start: Int) -> Int { skip(story, start, chars.is_plain_space) - start }

pub fn is_blank(story: [Char], start: Int) -> Bool {
  not is_at(story, start + indent(story, start), c => not chars.is_line_end(c))
}
