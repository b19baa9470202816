// Finds style tags: HTML, InDesign tagged text and XPress Tags.

import ./chars { has_at, is_at, skip }
import ./tags/codes

// What a tag does to the text around it. One that `embeds` is a whole script or style sheet.
pub type Effect = styles | embeds | allows_break | prints_character | ends_line | ends_paragraph

pub data Tag { start: Int, end: Int, effect: Effect }

// HTML's block elements, and InDesign's paragraph styles.
const paragraph_tags = chars.word_set("""
  html head title body main article section header footer aside nav address hgroup
  h1 h2 h3 h4 h5 h6 p div center pre blockquote hr figure figcaption details summary dialog
  ul ol menu li dl dt dd table caption thead tbody tfoot tr td th form fieldset legend
  parastyle pstyle
  """)

// The elements that hold code and not copy.
pub const embedding_names: List<Text> = ["script", "style"]

// A search that fails may have read far ahead. It isn't repeated over the same text, so that the
// time stays in proportion to the story's length.
type Finder {
  story: [Char],
  has_comment_end: Bool = true,
  unclosed_names: Set<Text> = Set(),
  value_ends: Set<Int> = Set(),
  no_indesign_before: Int = 0,
  no_doctype_before: Int = 0,
}

spec fn may_start_tag(c: Char) -> Bool { c is '<' | '@' | '\u{feff}' }

pub fn find_all(story: [Char]) -> List<Tag> {
  claim every tag in result { story.get(tag.start) is some(c) and may_start_tag(c) }

  var finder = Finder { story }, found = List<Tag>(), at = 0
  var is_xpress = false  // whether the story has had a paragraph style
  while at < story.size {
    tag_end = finder.tag_end(at)
    if story[at] == '<' and finder.embedded_end(at, tag_end) is some(end) {
      found.push(Tag { start: at, end, effect: :embeds })
      at = end
    } else if tag_end is some(end) {
      if story[at] == '@' { is_xpress = true }
      found.push(Tag { start: at, end, effect: effect_of(story[at..end], is_xpress) })
      at = end
    } else {
      at += 1
    }
  }

  found
}

// The text with spaces in place of its tags, but for the codes of characters.
pub fn blanked(text: [Char]) -> List<Char> {
  claim result.size == text.size
  claim every at in 0..text.size { result[at] == text[at] or result[at] == ' ' }
  claim result == text or any c in text { may_start_tag(c) }

  var shown = copy text
  for tag in find_all(text) {
    if tag.effect is :prints_character { continue }
    for at in tag.start..tag.end { shown[at] = ' ' }
  }

  shown
}

// The end of the tag that starts at `at`, if one does.
fn Finder.tag_end(edit self, at: Int) -> Int? {
  first = @story[at]
  match first {
    '\u{feff}' => at + 1  // A byte-order mark prints nothing, and has to be kept too.
    '@' => paragraph_style_end(@story, at)
    '<' if has_at(@story, at, "<!--") and @comment_end(at) is some(end) => end
    '<' if has_at(@story, at, "<!") and @doctype_end(at) is some(end) => end
    '<' if begins_tag(@story, at + 1) => @bracketed_end(at)
    else => none
  }
}

// The end of the script or style sheet that starts at `start`, if one does. `tag_end` is that of
// the ordinary tag there. These names can't be a sentence's words, so their tags may wrap anywhere.
fn Finder.embedded_end(edit self, start: Int, tag_end: Int?) -> Int? {
  name = try embedding_names.first_where(each => has_name(@story, start + 1, each))
  contents = tag_end else try next_bracket_end(@story, start, may_wrap: true)
  if has_at(@story, contents - 2, "/>") or @unclosed_names.has(name) { return none }

  for at in contents..@story.size {
    if not has_at(@story, at, "</") or not has_name(@story, at + 2, name) { continue }

    end = @bracketed_end(at) else next_bracket_end(@story, at, may_wrap: true)
    if end is not none { return end }
  }

  @unclosed_names.add(name)
  none
}

// Whether an element's whole name is at `at`, however it's capitalized.
fn has_name(story: [Char], at: Int, name: Str) -> Bool {
  for index, letter in name.bytes {
    if not is_at(story, at + index, c => c.lower_ascii() == Char(letter)) { return false }
  }

  is_at(story, at + name.size, c => c.is_space() or c is '/' | '>')
}

// XPress Tags have codes such as <$>, <@Bold>, <*C>, <\n> and <-z8>. InDesign has codes for
// characters.
fn begins_tag(story: [Char], at: Int) -> Bool {
  is_at(story, at, c => c is '/' | '!' | '?' | '_' | '$' | '@' | '*' | '+' | '&')
    or is_at(story, if has_at(story, at, "-") { at + 1 } else { at }, chars.is_letter)
    or codes.begins_name(story, at)
}

// A tag such as <o:p …> could be XML's or InDesign's, and the longer reading is the safe one.
fn Finder.bracketed_end(edit self, start: Int) -> Int? {
  usual = @end_with_values(start) else plain_end(@story, start)
  indesign = @indesign_end(start) else return usual
  max(indesign, usual else indesign)
}

// An XPress paragraph style, such as `@Body Text:`, starts its line. So does a style's definition,
// such as `@Body Text=[S"","Normal"]` or `@Lead In=<B>`.
pub fn paragraph_style_end(story: [Char], at: Int) -> Int? {
  starts_line = at == 0 or chars.is_line_end(story[at - 1]) or story[at - 1] == '\u{feff}'
  if not starts_line or not has_at(story, at, "@") { return none }

  end = skip(story, at + 1, may_be_in_name)
  if has_at(story, end, "=[") {
    bracket = skip(story, end + 2, c => c != ']' and (c == '"' or may_be_in_name(c)))
    return if has_at(story, bracket, "]") { bracket + 1 } else { none }
  }

  is_applied = has_at(story, end, ":") and not has_at(story, end, "://")
  if is_applied or has_at(story, end, "=<") { end + 1 } else { none }
}

// XPress bars only a straight double mark and `:=@` from a style's name. The marks that a straight
// one may become are barred here too, so that setting a line can't turn it into a tag.
fn may_be_in_name(c: Char) -> Bool {
  c is not ':' | '=' | '@' | '<' | '"' | '“' | '”' | '\u{2033}' and not chars.is_line_end(c)
}

fn Finder.comment_end(edit self, start: Int) -> Int? {
  if not @has_comment_end { return none }

  end = after_next(@story, start + 2, "-->")
  @has_comment_end = end is not none
  end
}

fn after_next(story: [Char], start: Int, closer: Str) -> Int? {
  for at in start..story.size {
    if has_at(story, at, closer) { return at + closer.size }
  }

  none
}

// Reads a DOCTYPE that has declarations in square brackets, as in <!DOCTYPE a [<!ENTITY b "c">]>.
fn Finder.doctype_end(edit self, start: Int) -> Int? {
  if start < @no_doctype_before or not has_name(@story, start + 2, "doctype") { return none }

  var at = start + 2, depth = 0
  while @story.get(at) is some(c) {
    if c == '[' { depth += 1 }
    if c == ']' { depth -= 1 }

    at = match c {
      '"' | '\'' => skip(@story, at + 1, inner => inner != c) + 1
      '<' | '>' if depth <= 0 => break
      '<' if has_at(@story, at, "<!--") => @comment_end(at) else break
      '<' if has_at(@story, at, "<?") => after_next(@story, at + 2, "?>") else @story.size
      '<' if not has_at(@story, at, "<!") => break  // The copy has begun.
      ']' => skip(@story, at + 1, next => next.is_space())
      else => at + 1
    }

    if c == ']' and depth == 0 and has_at(@story, at, ">") { return at + 1 }
  }

  @no_doctype_before = at
  none
}

// Reads a tag whose quoted values may hold angle brackets, and which may go on over several lines.
fn Finder.end_with_values(edit self, start: Int) -> Int? {
  var at = start + 1, awaits_value = false, has_value = false
  while @story.get(at) is some(c) and c != '<' {
    if c == '>' { return at + 1 }

    if awaits_value and c is '"' | '\'' {
      value = @story[at..skip(@story, at + 1, inner => inner != c)]
      at += value.size + 1
      awaits_value = false

      // Otherwise the value was never closed, and that quote belongs to something else.
      is_closed = not value.has('>') or is_at(@story, at, after => after.is_space())
      if not is_closed and not ends_tag(@story, at) { break }

      // An earlier search that got this far has failed, and this one would go the same way.
      if not @value_ends.add(at) { break }
    } else if chars.is_line_end(c) and not awaits_value {
      at = try after_wrapped_names(@story, at, has_value)
    } else {
      at += 1
      has_value = has_value or c == '='
      awaits_value = c == '=' or (awaits_value and c.is_space())
    }
  }

  none
}

fn ends_tag(story: [Char], at: Int) -> Bool {
  has_at(story, at, ">") or has_at(story, at, "/>") or has_at(story, at, "?>")
}

// A tag goes on past a line's end only if attributes' names follow, up to a value or the tag's end.
// Bare names could be a sentence's words, so they count only in a tag that has a value too.
fn after_wrapped_names(story: [Char], line_end: Int, has_value: Bool) -> Int? {
  names = skip(story, line_end, c => c.is_space())
  end = skip(story, names, c => c.is_space() or may_be_in_attribute_name(c))
  is_last = ends_tag(story, end) and (has_value or end == names)
  if is_last or has_at(story, end, "=") { end } else { none }
}

// Web frameworks have names such as @click, #item, *ngIf and [(value)].
fn may_be_in_attribute_name(c: Char) -> Bool {
  chars.is_letter_or_figure(c)
    or c is '-' | ':' | '_' | '.' | '@' | '#' | '*' | '(' | ')' | '[' | ']'
}

// A definition, such as <DefineParaStyle:Body=<cFont:Times>>, is one tag with all of its entries.
// If it's never closed, it's read as far as the first of them.
fn Finder.indesign_end(edit self, start: Int) -> Int? {
  colon = skip(@story, start + 1, chars.is_ascii_letter)
  if start < @no_indesign_before or not has_at(@story, colon, ":") { return none }

  at = indesign_text_end(@story, colon)
  if has_at(@story, at, ">") { return at + 1 }

  is_definition = @story[colon..at].last_where(c => not chars.is_plain_space(c)) == '='
  if is_definition and entries_end(@story, at) is some(end) { return end }
  if has_at(@story, at - 1, "=<") { return at }

  @no_indesign_before = at
  none
}

// An entry may start with anything, since a color's starts with its name.
fn entries_end(story: [Char], start: Int) -> Int? {
  var at = skip(story, start, c => c.is_space())
  while has_at(story, at, "<") {
    end = indesign_text_end(story, at + 1)
    if not has_at(story, end, ">") { return none }
    at = skip(story, end + 1, c => c.is_space())
  }

  if has_at(story, at, ">") { at + 1 } else { none }
}

// The next bracket or line end. A name may have a bracket that's escaped with a backslash, or a
// character's code.
fn indesign_text_end(story: [Char], start: Int) -> Int {
  var at = start
  while story.get(at) is some(c) and c != '>' and not chars.is_line_end(c) {
    if c == '<' {
      at = codes.indesign_end(story, at) else break
    } else {
      at += if c == '\\' and is_at(story, at + 1, next => next is '<' | '>' | '\\') { 2 } else { 1 }
    }
  }

  at
}

// Reads a tag without regard to its quotes, which may be unbalanced. It has to be on one line,
// unless it's a declaration such as <!DOCTYPE …>.
fn plain_end(story: [Char], start: Int) -> Int? {
  is_declaration = has_at(story, start, "<!") and is_at(story, start + 2, chars.is_letter)
  next_bracket_end(story, start, may_wrap: is_declaration)
}

fn next_bracket_end(story: [Char], start: Int, may_wrap: Bool) -> Int? {
  end = skip(story, start + 1, c => c is not '<' | '>' and (may_wrap or not chars.is_line_end(c)))
  if has_at(story, end, ">") { end + 1 } else { none }
}

fn effect_of(tag: [Char], is_xpress: Bool) -> Effect {
  if not has_at(tag, 0, "<") { return :styles }
  if is_xpress and has_at(tag, 0, "<P>") { return :styles }  // It goes back to plain type.

  start = if has_at(tag, 1, "/") { 2 } else { 1 }
  end = skip(tag, if has_at(tag, 1, `\`) { 2 } else { start }, chars.is_letter_or_figure)
  name = Text.from_chars(tag[start..end]).lower_ascii()
  if codes.effect_of(name) is some(effect) { return effect }

  match name {
    "br" => :ends_line
    "wbr" => :allows_break
    _ if paragraph_tags.has(name) => :ends_paragraph
    else => :styles
  }
}
