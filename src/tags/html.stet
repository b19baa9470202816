// Reads the tags and comments of HTML and XML.

import ../chars { after_next, has_at, is_at, skip }
import ../tags { Effect }

// The block elements.
const block_names = chars.word_set("""
  html head title body main article section header footer aside nav address hgroup
  h1 h2 h3 h4 h5 h6 p div center pre blockquote hr figure figcaption details summary dialog
  ul ol menu li dl dt dd table caption thead tbody tfoot tr td th form fieldset legend
  """)

pub type Reader {
  story: [Char],

  // This is false once a search for --> has reached the story's end.
  has_comment_end: Bool = true,

  // Where each quoted value ends that a search has read. If another search gets to one of these,
  // the first found no tag, and this one would go the same way.
  value_ends: Set<Int> = Set(),
}

pub fn Reader.new(story: [Char]) -> Reader { Reader { story } }

// Whether a tag's name may start at `at`, which is after a bracket.
pub fn begins_name(story: [Char], at: Int) -> Bool {
  is_at(story, at, c => c is '/' | '!' | '?' | '_' or chars.is_letter(c))
}

// Whether an element's whole name is at `at`, however it's capitalized.
pub fn has_name(story: [Char], at: Int, name: Str) -> Bool {
  for index, letter in name.bytes {
    if not is_at(story, at + index, c => c.lower_ascii() == Char(letter)) { return false }
  }

  is_at(story, at + name.size, c => c.is_space() or c is '/' | '>')
}

// The end of the comment that starts at `start`, if one does and it's closed by -->.
pub fn Reader.comment_end(edit self, start: Int) -> Int? {
  if not @has_comment_end or not has_at(@story, start, "<!--") { return none }

  end = after_next(@story, start + 2, "-->")
  @has_comment_end = end is not none
  end
}

// The end of the tag that starts at `start`, if it has one.
pub fn Reader.tag_end(edit self, start: Int) -> Int? {
  @end_with_values(start) else plain_end(@story, start)
}

// Reads a tag whose quoted values may hold angle brackets, and which may go on over several lines.
fn Reader.end_with_values(edit self, start: Int) -> Int? {
  var at = start + 1, awaits_value = false, has_value = false
  while @story.get(at) is some(c) and c != '<' {
    if c == '>' { return at + 1 }

    if awaits_value and c is '"' | '\'' {
      value = @story[at..skip(@story, at + 1, inner => inner != c)]
      at += value.size + 1
      awaits_value = false

      // Otherwise the value was never closed, and that quote belongs to something else.
      is_closed = not value.has('>') or is_at(@story, at, after => after.is_space())
      if not is_closed and not ends_tag(@story, at) { break }
      if not @value_ends.add(at) { break }
    } else if chars.is_line_end(c) and not awaits_value {
      at = try after_wrapped_names(@story, at, has_value)
    } else {
      at += 1
      has_value = has_value or c == '='
      awaits_value = c == '=' or (awaits_value and c.is_space())
    }
  }

  none
}

fn ends_tag(story: [Char], at: Int) -> Bool {
  has_at(story, at, ">") or has_at(story, at, "/>") or has_at(story, at, "?>")
}

// A tag goes on past a line's end only if attributes' names follow, up to a value or the tag's end.
// Bare names could be a sentence's words, so they count only in a tag that has a value too.
fn after_wrapped_names(story: [Char], line_end: Int, has_value: Bool) -> Int? {
  names = skip(story, line_end, c => c.is_space())
  end = skip(story, names, c => c.is_space() or may_be_in_attribute_name(c))
  is_last = ends_tag(story, end) and (has_value or end == names)
  if is_last or has_at(story, end, "=") { end } else { none }
}

// Web frameworks have names such as @click, #item, *ngIf and [(value)].
fn may_be_in_attribute_name(c: Char) -> Bool {
  chars.is_letter_or_figure(c)
    or c is '-' | ':' | '_' | '.' | '@' | '#' | '*' | '(' | ')' | '[' | ']'
}

// Reads a tag without regard to its quotes, which may be unbalanced. It has to be on one line,
// unless it's a declaration such as <!DOCTYPE …>.
fn plain_end(story: [Char], start: Int) -> Int? {
  is_declaration = has_at(story, start, "<!") and is_at(story, start + 2, chars.is_letter)
  next_bracket_end(story, start, may_wrap: is_declaration)
}

// The end of the tag at `start`, if the next angle bracket closes it.
pub fn next_bracket_end(story: [Char], start: Int, may_wrap: Bool) -> Int? {
  end = skip(story, start + 1, c => c is not '<' | '>' and (may_wrap or not chars.is_line_end(c)))
  if has_at(story, end, ">") { end + 1 } else { none }
}

// `name` is a tag's, in lower case.
pub fn effect_of(name: Str) -> Effect? {
  match name {
    "br" => :ends_line
    "wbr" => :allows_break
    _ if block_names.has(name) => :ends_paragraph
    else => none
  }
}
