// Reads a whole script or embedded style sheet, from its opening tag to its closing one.

import ../chars { has_at }
import ./html { has_name, next_bracket_end }

// The elements that hold code and not copy.
pub const names: List<Text> = ["script", "style"]

pub type Reader {
  story: [Char],
  unclosed_names: Set<Text> = Set(),  // those that have no closing tag in the rest of the story
}

pub fn Reader.new(story: [Char]) -> Reader { Reader { story } }

// The end of the script or style sheet that starts at `start`, if one does. `tag_end` is that of
// the ordinary tag there. These names can't be a sentence's words, so their tags may wrap anywhere.
pub fn Reader.element_end(edit self, edit markup: html.Reader, start: Int, tag_end: Int?) -> Int? {
  name = try names.first_where(each => has_name(@story, start + 1, each))
  contents = tag_end else try next_bracket_end(@story, start, may_wrap: true)
  if has_at(@story, contents - 2, "/>") or @unclosed_names.has(name) { return none }

  for at in contents..@story.size {
    if not has_at(@story, at, "</") or not has_name(@story, at + 2, name) { continue }

    end = markup.tag_end(at) else next_bracket_end(@story, at, may_wrap: true)
    if end is not none { return end }
  }

  @unclosed_names.add(name)
  none
}
