// Finds style tags. Each format has a reader in tags/, and this says in what order they're asked.

import ./chars { has_at, skip }
import ./tags/codes
import ./tags/doctypes
import ./tags/html
import ./tags/indesign
import ./tags/scripts
import ./tags/xpress

// What a tag does to the text around it. One that `embeds` is a whole script or style sheet.
pub type Effect = styles | embeds | allows_break | prints_character | ends_line | ends_paragraph

pub data Tag { start: Int, end: Int, effect: Effect }

// A search that fails may have read far ahead. Each reader remembers enough not to repeat one over
// the same text, so that the time stays in proportion to the story's length.
type Finder {
  story: [Char],
  doctypes: doctypes.Reader,
  html: html.Reader,
  indesign: indesign.Reader,
  scripts: scripts.Reader,
  xpress: xpress.Reader,
}

fn Finder.new(story: [Char]) -> Finder {
  Finder {
    story,
    doctypes: doctypes.Reader.new(story),
    html: html.Reader.new(story),
    indesign: indesign.Reader.new(story),
    scripts: scripts.Reader.new(story),
    xpress: xpress.Reader.new(story),
  }
}

spec fn may_start_tag(c: Char) -> Bool { c is '<' | '@' | '\u{feff}' }

pub fn find_all(story: [Char]) -> List<Tag> {
  claim every tag in result { story.get(tag.start) is some(c) and may_start_tag(c) }

  var finder = Finder.new(story), found = List<Tag>(), at = 0
  while at < story.size {
    if story[at] is '<' | '@' | '\u{feff}' and finder.tag_at(at) is some(tag) {
      found.push(tag)
      at = tag.end
    } else {
      at += 1
    }
  }

  found
}

// The text with spaces in place of its tags, but for the codes of characters.
pub fn blanked(text: [Char]) -> List<Char> {
  claim result.size == text.size
  claim every at in 0..text.size { result[at] == text[at] or result[at] == ' ' }
  claim result == text or any c in text { may_start_tag(c) }

  var shown = copy text
  for tag in find_all(text) {
    if tag.effect is :prints_character { continue }
    for at in tag.start..tag.end { shown[at] = ' ' }
  }

  shown
}

// The tag that starts at `start`, if one does. Call it with positions in increasing order.
fn Finder.tag_at(edit self, start: Int) -> Tag? {
  claim if result is some(tag) { tag.start == start }

  // A byte-order mark prints nothing, and has to be kept too.
  if @story[start] == '\u{feff}' { return Tag { start, end: start + 1, effect: :styles } }
  if @xpress.style_end(start) is some(end) { return Tag { start, end, effect: :styles } }
  if @story[start] != '<' { return none }

  tag_end = @bracketed_end(start)
  if @scripts.element_end(edit @html, start, tag_end) is some(end) {
    return Tag { start, end, effect: :embeds }
  }

  end = try tag_end
  Tag { start, end, effect: effect_of(@story[start..end]) }
}

// The end of the one tag in angle brackets that starts at `start`, if one does.
fn Finder.bracketed_end(edit self, start: Int) -> Int? {
  if @story.get(start + 1) == '!' {
    if @html.comment_end(start) is some(end) { return end }
    if @doctypes.tag_end(edit @html, start) is some(end) { return end }
  }

  has_name = html.begins_name(@story, start + 1)
    or xpress.begins_name(@story, start + 1)
    or codes.begins_name(@story, start + 1)
  if not has_name { return none }

  // A tag such as <o:p …> could be XML's or InDesign's, and the longer reading is the safe one.
  as_html = @html.tag_end(start)
  as_indesign = @indesign.tag_end(start) else return as_html
  max(as_indesign, as_html else as_indesign)
}

fn effect_of(tag: [Char]) -> Effect {
  name = name_of(tag)
  codes.effect_of(name) else html.effect_of(name) else indesign.effect_of(name) else :styles
}

// The letters and figures that a tag starts with, in lower case. A slash before them is left out,
// and a backslash is kept.
fn name_of(tag: [Char]) -> Text {
  start = if has_at(tag, 1, "/") { 2 } else { 1 }
  end = skip(tag, if has_at(tag, 1, `\`) { 2 } else { start }, chars.is_letter_or_figure)
  Text.from_chars(tag[start..end]).lower_ascii()
}
