// Finds style tags: HTML, InDesign tagged text and XPress Tags.

import ./chars { has_at, is_at, skip }
import ./tags/codes
import ./tags/indesign
import ./tags/xpress

// What a tag does to the text around it. One that `embeds` is a whole script or style sheet.
pub type Effect = styles | embeds | allows_break | prints_character | ends_line | ends_paragraph

pub data Tag { start: Int, end: Int, effect: Effect }

// HTML's block elements.
const paragraph_tags = chars.word_set("""
  html head title body main article section header footer aside nav address hgroup
  h1 h2 h3 h4 h5 h6 p div center pre blockquote hr figure figcaption details summary dialog
  ul ol menu li dl dt dd table caption thead tbody tfoot tr td th form fieldset legend
  """)

// The elements that hold code and not copy.
pub const embedding_names: List<Text> = ["script", "style"]

// A search that fails may have read far ahead. It isn't repeated over the same text, so that the
// time stays in proportion to the story's length.
type Finder {
  story: [Char],
  indesign: indesign.Reader,
  xpress: xpress.Reader,
  has_comment_end: Bool = true,
  unclosed_names: Set<Text> = Set(),
  value_ends: Set<Int> = Set(),
  no_doctype_before: Int = 0,
}

fn Finder.new(story: [Char]) -> Finder {
  Finder { story, indesign: indesign.Reader.new(story), xpress: xpress.Reader.new(story) }
}

spec fn may_start_tag(c: Char) -> Bool { c is '<' | '@' | '\u{feff}' }

pub fn find_all(story: [Char]) -> List<Tag> {
  claim every tag in result { story.get(tag.start) is some(c) and may_start_tag(c) }

  var finder = Finder.new(story), found = List<Tag>(), at = 0
  while at < story.size {
    if story[at] is '<' | '@' | '\u{feff}' and finder.tag_at(at) is some(tag) {
      found.push(tag)
      at = tag.end
    } else {
      at += 1
    }
  }

  found
}

// The text with spaces in place of its tags, but for the codes of characters.
pub fn blanked(text: [Char]) -> List<Char> {
  claim result.size == text.size
  claim every at in 0..text.size { result[at] == text[at] or result[at] == ' ' }
  claim result == text or any c in text { may_start_tag(c) }

  var shown = copy text
  for tag in find_all(text) {
    if tag.effect is :prints_character { continue }
    for at in tag.start..tag.end { shown[at] = ' ' }
  }

  shown
}

// The tag that starts at `start`, if one does. Call it with positions in increasing order.
fn Finder.tag_at(edit self, start: Int) -> Tag? {
  claim if result is some(tag) { tag.start == start }

  // A byte-order mark prints nothing, and has to be kept too.
  if @story[start] == '\u{feff}' { return Tag { start, end: start + 1, effect: :styles } }
  if @xpress.style_end(start) is some(end) { return Tag { start, end, effect: :styles } }
  if @story[start] != '<' { return none }

  tag_end = @bracketed_end(start)
  if @embedded_end(start, tag_end) is some(end) { return Tag { start, end, effect: :embeds } }

  end = try tag_end
  Tag { start, end, effect: effect_of(@story[start..end]) }
}

// The end of the one tag in angle brackets that starts at `start`, if one does.
fn Finder.bracketed_end(edit self, start: Int) -> Int? {
  if has_at(@story, start, "<!--") and @comment_end(start) is some(end) { return end }
  if has_at(@story, start, "<!") and @doctype_end(start) is some(end) { return end }
  if not begins_name(@story, start + 1) { return none }

  // A tag such as <o:p …> could be XML's or InDesign's, and the longer reading is the safe one.
  as_html = @html_end(start)
  as_indesign = @indesign.tag_end(start) else return as_html
  max(as_indesign, as_html else as_indesign)
}

// The end of the script or style sheet that starts at `start`, if one does. `tag_end` is that of
// the ordinary tag there. These names can't be a sentence's words, so their tags may wrap anywhere.
fn Finder.embedded_end(edit self, start: Int, tag_end: Int?) -> Int? {
  name = try embedding_names.first_where(each => has_name(@story, start + 1, each))
  contents = tag_end else try next_bracket_end(@story, start, may_wrap: true)
  if has_at(@story, contents - 2, "/>") or @unclosed_names.has(name) { return none }

  for at in contents..@story.size {
    if not has_at(@story, at, "</") or not has_name(@story, at + 2, name) { continue }

    end = @html_end(at) else next_bracket_end(@story, at, may_wrap: true)
    if end is not none { return end }
  }

  @unclosed_names.add(name)
  none
}

// Whether an element's whole name is at `at`, however it's capitalized.
fn has_name(story: [Char], at: Int, name: Str) -> Bool {
  for index, letter in name.bytes {
    if not is_at(story, at + index, c => c.lower_ascii() == Char(letter)) { return false }
  }

  is_at(story, at + name.size, c => c.is_space() or c is '/' | '>')
}

fn begins_name(story: [Char], at: Int) -> Bool {
  is_at(story, at, c => c is '/' | '!' | '?' | '_' or chars.is_letter(c))
    or xpress.begins_name(story, at)
    or codes.begins_name(story, at)
}

fn Finder.html_end(edit self, start: Int) -> Int? {
  @end_with_values(start) else plain_end(@story, start)
}

fn Finder.comment_end(edit self, start: Int) -> Int? {
  if not @has_comment_end { return none }

  end = after_next(@story, start + 2, "-->")
  @has_comment_end = end is not none
  end
}

fn after_next(story: [Char], start: Int, closer: Str) -> Int? {
  for at in start..story.size {
    if has_at(story, at, closer) { return at + closer.size }
  }

  none
}

// Reads a DOCTYPE that has declarations in square brackets, as in <!DOCTYPE a [<!ENTITY b "c">]>.
fn Finder.doctype_end(edit self, start: Int) -> Int? {
  if start < @no_doctype_before or not has_name(@story, start + 2, "doctype") { return none }

  var at = start + 2, depth = 0
  while @story.get(at) is some(c) {
    if c == '[' { depth += 1 }
    if c == ']' { depth -= 1 }

    at = match c {
      '"' | '\'' => skip(@story, at + 1, inner => inner != c) + 1
      '<' | '>' if depth <= 0 => break
      '<' if has_at(@story, at, "<!--") => @comment_end(at) else break
      '<' if has_at(@story, at, "<?") => after_next(@story, at + 2, "?>") else @story.size
      '<' if not has_at(@story, at, "<!") => break  // The copy has begun.
      ']' => skip(@story, at + 1, next => next.is_space())
      else => at + 1
    }

    if c == ']' and depth == 0 and has_at(@story, at, ">") { return at + 1 }
  }

  @no_doctype_before = at
  none
}

// Reads a tag whose quoted values may hold angle brackets, and which may go on over several lines.
fn Finder.end_with_values(edit self, start: Int) -> Int? {
  var at = start + 1, awaits_value = false, has_value = false
  while @story.get(at) is some(c) and c != '<' {
    if c == '>' { return at + 1 }

    if awaits_value and c is '"' | '\'' {
      value = @story[at..skip(@story, at + 1, inner => inner != c)]
      at += value.size + 1
      awaits_value = false

      // Otherwise the value was never closed, and that quote belongs to something else.
      is_closed = not value.has('>') or is_at(@story, at, after => after.is_space())
      if not is_closed and not ends_tag(@story, at) { break }

      // An earlier search that got this far has failed, and this one would go the same way.
      if not @value_ends.add(at) { break }
    } else if chars.is_line_end(c) and not awaits_value {
      at = try after_wrapped_names(@story, at, has_value)
    } else {
      at += 1
      has_value = has_value or c == '='
      awaits_value = c == '=' or (awaits_value and c.is_space())
    }
  }

  none
}

fn ends_tag(story: [Char], at: Int) -> Bool {
  has_at(story, at, ">") or has_at(story, at, "/>") or has_at(story, at, "?>")
}

// A tag goes on past a line's end only if attributes' names follow, up to a value or the tag's end.
// Bare names could be a sentence's words, so they count only in a tag that has a value too.
fn after_wrapped_names(story: [Char], line_end: Int, has_value: Bool) -> Int? {
  names = skip(story, line_end, c => c.is_space())
  end = skip(story, names, c => c.is_space() or may_be_in_attribute_name(c))
  is_last = ends_tag(story, end) and (has_value or end == names)
  if is_last or has_at(story, end, "=") { end } else { none }
}

// Web frameworks have names such as @click, #item, *ngIf and [(value)].
fn may_be_in_attribute_name(c: Char) -> Bool {
  chars.is_letter_or_figure(c)
    or c is '-' | ':' | '_' | '.' | '@' | '#' | '*' | '(' | ')' | '[' | ']'
}

// Reads a tag without regard to its quotes, which may be unbalanced. It has to be on one line,
// unless it's a declaration such as <!DOCTYPE …>.
fn plain_end(story: [Char], start: Int) -> Int? {
  is_declaration = has_at(story, start, "<!") and is_at(story, start + 2, chars.is_letter)
  next_bracket_end(story, start, may_wrap: is_declaration)
}

fn next_bracket_end(story: [Char], start: Int, may_wrap: Bool) -> Int? {
  end = skip(story, start + 1, c => c is not '<' | '>' and (may_wrap or not chars.is_line_end(c)))
  if has_at(story, end, ">") { end + 1 } else { none }
}

fn effect_of(tag: [Char]) -> Effect {
  start = if has_at(tag, 1, "/") { 2 } else { 1 }
  end = skip(tag, if has_at(tag, 1, `\`) { 2 } else { start }, chars.is_letter_or_figure)
  name = Text.from_chars(tag[start..end]).lower_ascii()
  if (codes.effect_of(name) else indesign.effect_of(name)) is some(effect) { return effect }

  match name {
    "br" => :ends_line
    "wbr" => :allows_break
    _ if paragraph_tags.has(name) => :ends_paragraph
    else => :styles
  }
}
