// Reads InDesign's tagged text.

import ../chars { has_at, is_at, skip }
import ../tags { Effect }
import ./codes

pub type Reader {
  story: [Char],
  no_tag_before: Int = 0,  // where the latest search gave up, so that none starts again before it
}

pub fn Reader.new(story: [Char]) -> Reader { Reader { story } }

// The end of the tag that starts at `start`, if it's InDesign's, which has a colon after its name.
// A definition, such as <DefineParaStyle:Body=<cFont:Times>>, is one tag with all of its entries.
// If it's never closed, it's read as far as the first of them.
pub fn Reader.tag_end(edit self, start: Int) -> Int? {
  colon = skip(@story, start + 1, chars.is_ascii_letter)
  if start < @no_tag_before or not has_at(@story, colon, ":") { return none }

  at = text_end(@story, colon)
  if has_at(@story, at, ">") { return at + 1 }

  is_definition = @story[colon..at].last_where(c => not chars.is_plain_space(c)) == '='
  if is_definition and entries_end(@story, at) is some(end) { return end }
  if has_at(@story, at - 1, "=<") { return at }

  @no_tag_before = at
  none
}

// An entry may start with anything, since a color's starts with its name.
fn entries_end(story: [Char], start: Int) -> Int? {
  var at = skip(story, start, c => c.is_space())
  while has_at(story, at, "<") {
    end = text_end(story, at + 1)
    if not has_at(story, end, ">") { return none }
    at = skip(story, end + 1, c => c.is_space())
  }

  if has_at(story, at, ">") { at + 1 } else { none }
}

// The next bracket or line end. A name may have a bracket that's escaped with a backslash, or a
// character's code.
fn text_end(story: [Char], start: Int) -> Int {
  var at = start
  while story.get(at) is some(c) and c != '>' and not chars.is_line_end(c) {
    if c == '<' {
      at = codes.indesign_end(story, at) else break
    } else {
      at += if c == '\\' and is_at(story, at + 1, next => next is '<' | '>' | '\\') { 2 } else { 1 }
    }
  }

  at
}

// `name` is a tag's, in lower case.
pub fn effect_of(name: Str) -> Effect? {
  if name is "parastyle" | "pstyle" { :ends_paragraph } else { none }
}
