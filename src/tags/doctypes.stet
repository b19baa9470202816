// Reads a DOCTYPE that has declarations in square brackets, as in <!DOCTYPE a [<!ENTITY b "c">]>.
// Any other DOCTYPE is an ordinary tag.

import ../chars { after_next, has_at, skip }
import ./html

pub type Reader {
  story: [Char],
  no_tag_before: Int = 0,  // where the latest search gave up, so that none starts again before it
}

pub fn Reader.new(story: [Char]) -> Reader { Reader { story } }

// The end of such a DOCTYPE, if one starts at `start`. `markup` reads the comments inside it.
pub fn Reader.tag_end(edit self, edit markup: html.Reader, start: Int) -> Int? {
  is_doctype = has_at(@story, start, "<!") and html.has_name(@story, start + 2, "doctype")
  if not is_doctype or start < @no_tag_before { return none }

  var at = start + 2, depth = 0
  while @story.get(at) is some(c) {
    if c == '[' { depth += 1 }
    if c == ']' { depth -= 1 }

    at = match c {
      '"' | '\'' => skip(@story, at + 1, inner => inner != c) + 1
      '<' | '>' if depth <= 0 => break
      '<' if has_at(@story, at, "<!--") => markup.comment_end(at) else break
      '<' if has_at(@story, at, "<?") => after_next(@story, at + 2, "?>") else @story.size
      '<' if not has_at(@story, at, "<!") => break  // The copy has begun.
      ']' => skip(@story, at + 1, next => next.is_space())
      else => at + 1
    }

    if c == ']' and depth == 0 and has_at(@story, at, ">") { return at + 1 }
  }

  @no_tag_before = at
  none
}
