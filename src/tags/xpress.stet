// Reads XPress Tags.

import ../chars { has_at, is_at, skip }

pub type Reader {
  story: [Char],
  has_style: Bool = false,  // whether the story has had a paragraph style, and so is XPress copy
}

pub fn Reader.new(story: [Char]) -> Reader { Reader { story } }

// The end of the paragraph style that starts at `at`, or of a <P> that goes back to plain type.
// Until the story's first style, a <P> is HTML's. Call it with positions in increasing order.
pub fn Reader.style_end(edit self, at: Int) -> Int? {
  if @story[at] == '<' {
    return if @has_style and has_at(@story, at, "<P>") { at + 3 } else { none }
  }

  end = try paragraph_style_end(@story, at)
  @has_style = true
  end
}

// Whether the name of a tag such as <$>, <@Bold>, <*C> or <-z8> starts at `at`. Those tags, and
// ones such as <B>, end where HTML's would.
pub fn begins_name(story: [Char], at: Int) -> Bool {
  is_at(story, at, c => c is '$' | '@' | '*' | '+' | '&')
    or (has_at(story, at, "-") and is_at(story, at + 1, chars.is_letter))
}

// A paragraph style, such as `@Body Text:`, starts its line. So does a style's definition,
// such as `@Body Text=[S"","Normal"]` or `@Lead In=<B>`.
pub fn paragraph_style_end(story: [Char], at: Int) -> Int? {
  starts_line = at == 0 or chars.is_line_end(story[at - 1]) or story[at - 1] == '\u{feff}'
  if not starts_line or not has_at(story, at, "@") { return none }

  end = skip(story, at + 1, may_be_in_name)
  if has_at(story, end, "=[") {
    bracket = skip(story, end + 2, c => c != ']' and (c == '"' or may_be_in_name(c)))
    return if has_at(story, bracket, "]") { bracket + 1 } else { none }
  }

  is_applied = has_at(story, end, ":") and not has_at(story, end, "://")
  if is_applied or has_at(story, end, "=<") { end + 1 } else { none }
}

// XPress bars only a straight double mark and `:=@` from a style's name. The marks that a straight
// one may become are barred here too, so that setting a line can't turn it into a tag.
fn may_be_in_name(c: Char) -> Bool {
  c is not ':' | '=' | '@' | '<' | '"' | '“' | '”' | '\u{2033}' and not chars.is_line_end(c)
}
