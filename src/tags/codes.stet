// The tags that stand for a character. InDesign writes é as <0x00E9>. XPress writes it as <\#233>,
// and has named codes too, such as <\n>.

import ../chars { has_at, skip }
import ../tags { Effect }

const indesign_prefix = "0x"
const xpress_prefix = `\`

// Whether a code's name starts at `at`, which is after a bracket.
pub fn begins_name(story: [Char], at: Int) -> Bool {
  has_at(story, at, indesign_prefix) or has_at(story, at, xpress_prefix)
}

// The end of InDesign's code, if a whole one starts at `start`. It may be inside another tag.
pub fn indesign_end(story: [Char], start: Int) -> Int? {
  if not has_at(story, start, "<") or not has_at(story, start + 1, indesign_prefix) { return none }

  end = skip(story, start + 1, chars.is_letter_or_figure)
  if has_at(story, end, ">") { end + 1 } else { none }
}

// `name` is a tag's, in lower case. It has no effect here unless it's a code.
pub fn effect_of(name: Str) -> Effect? {
  if not name.starts_with(indesign_prefix) and not name.starts_with(xpress_prefix) { return none }

  match name {
    "0x000a" | `\n` => :ends_line
    "0x200b" | "0x00ad" | `\d` | `\h` => :allows_break
    else => :prints_character
  }
}

// The character that the last of some tags gives by number. XPress's named codes are no letters, so
// they aren't decoded.
pub fn last_decoded(typed_tags: [Char]) -> Char? {
  text = Text.from_chars(typed_tags)
  code = (try text.cut_last('<').1).trim_suffix(">")
  number = if code.strip_prefix(indesign_prefix) is some(hex) {
    try hex.parse_digits(16)
  } else {
    try (try code.strip_prefix(xpress_prefix)?.strip_prefix("#")).parse_digits(10)
  }

  Char.of(try u32.of(number))
}
