// The words, figures, spaces and marks that a story is cut into.

import unicode
import ./gaps

pub type Kind =
  | word
  | number       // digits, with the commas, points and colons between them
  | address      // a web or e-mail address
  | space        // ordinary spaces and tabs
  | fixed_space  // a nonbreaking, thin or other special space that was already in the copy
  | wrap         // the end of a line in wrapped copy, which rules take for a space
  | line_break   // a new line that the writer asked for, within a paragraph
  | paragraph_end
  | hyphens       // one or more
  | single_quote  // straight, since a curly one is a symbol
  | double_quote
  | coded   // one character that a tag stands for, such as <0x00E9>
  | symbol  // any other character

// A token carries the style tags that come just before it, so rules see through them. A token that
// only stands for a tag such as <p> has no text. `offset` is where the text starts in the story.
pub type Token {
  pub readonly kind: Kind,
  pub readonly tags: [Char],
  pub readonly text: [Char],
  pub readonly offset: Int,
}
  claim holds_only(@kind, @text)

pub fn Token.new(kind: Kind, tags: [Char], text: [Char], offset: Int) -> Token {
  proved require holds_only(kind, text)

  Token { kind, tags, text, offset }
}

pub fn Token.with_tags(self, tags: [Char]) -> Token { Token { ..self, tags } }

pub spec fn typed_text(tokens: [Token]) -> [Char] {
  tokens.flat_map(token => token.tags + token.text)
}

// Whether the tokens spell the story, and each one's offset is where its text starts.
pub spec fn are_in_place(tokens: [Token], story: [Char]) -> Bool {
  typed_text(tokens) == story and every at, token in tokens {
    token.offset == typed_text(tokens[..at]).size + token.tags.size
      and token.offset + token.text.size <= story.size
      and story[token.offset..token.offset + token.text.size] == token.text
  }
}

// What may be replaced holds only marks, and what ends a run holds only white space. Outside an
// address, no quote mark or white space is hidden in any other token.
pub spec fn holds_only(kind: Kind, text: [Char]) -> Bool {
  match kind {
    :single_quote => text is ['\'' | '`']
    :double_quote => text is ['"'] | ['\'', '\''] | ['`', '`']
    :hyphens => text.size > 0 and every c in text { c == '-' }
    :space => text.size > 0 and every c in text { c is ' ' | '\t' }
    :wrap | :line_break | :paragraph_end => every c in text {
      c is '\n' | '\r' | '\u{b}' | '\u{85}' | '\u{2028}' | '\u{2029}'
    }
    :word | :number | :fixed_space => every c in text {
      not has_own_kind(c) and c is not '‘' | '’' | '“' | '”'
    }
    :symbol => text is [c] and not has_own_kind(c)
    :coded => text.is_empty()
    :address => true
  }
}

spec fn has_own_kind(c: Char) -> Bool { c is '\'' | '`' | '"' | ' ' | '\t' | '\n' | '\r' }

pub fn Token.size(self) -> Size { @text.size }

pub fn Token.string(self) -> Text { Text.from_chars(@text) }

pub fn Token.spells(self, text: Str) -> Bool {
  claim if result and text.size == 1 { @text is [only] and Int(only) == text[0] }

  var rest = text
  for c in @text {
    if rest.next_char() != c { return false }
  }

  rest.is_empty()
}

// Whether this is one character, and `choices` has it.
pub fn Token.is_one_of(self, choices: Str) -> Bool {
  @text is [only] and choices.chars.any(choice => choice == only)
}

// Whether this is one of some lower-case words, however it's capitalized.
pub fn Token.is_in(self, words: Set<Text>) -> Bool {
  @kind is :word and words.has(@string().lower_ascii())
}

pub fn Token.is_capitalized(self) -> Bool { @kind is :word and unicode.is_upper(@text[0]) }

pub fn Token.is_currency(self) -> Bool {
  @kind is :symbol and unicode.category(@text[0]) is :currency_symbol
}

pub fn Token.is_space(self) -> Bool { @kind is :space | :fixed_space | :wrap }

// Ordinary spaces with no tab among them, or a nonbreaking one.
pub fn Token.is_word_space(self) -> Bool {
  match @kind {
    :space => not @text.has('\t')
    :fixed_space => @text is ['\u{a0}']
    else => false
  }
}

pub fn Token.is_blank(self) -> Bool { @is_space() or @kind is :line_break | :paragraph_end }

// Whether this only stands for a tag within a paragraph, such as <br> or <0x00E9>.
pub fn Token.is_inline_tag(self) -> Bool { @kind is :line_break | :coded and @text.is_empty() }

pub type Side = before | after

pub fn Side.step(self) -> Int {
  if self is :before { -1 } else { 1 }
}

// A story's tokens, for rules that look at a mark's surroundings.
pub data Passage { tokens: [Token] }

// Beyond either end of a story there's the end of a paragraph.
pub fn Passage.at(self, index: Int) -> Token {
  @tokens.get(index) else Token { kind: :paragraph_end, tags: [], text: [], offset: 0 }
}

// The index of the nearest token before `index` that isn't a space.
pub fn Passage.previous(self, index: Int) -> Int {
  var at = index - 1
  while @at(at).is_space() { at -= 1 }
  at
}

// The index of the nearest token after `index` that isn't a space.
pub fn Passage.next(self, index: Int) -> Int {
  claim result > index
  claim every at in index + 1..result {
    @tokens.get(at)?.kind is some(:space | :fixed_space | :wrap)
  }

  var at = index + 1
  while @at(at).is_space() { at += 1 }
  at
}

// The index of the nearest token on one side of `index` that isn't a word space.
pub fn Passage.past_word_spaces(self, index: Int, side: Side) -> Int {
  claim if side is :before { result < index } else { result > index }
  claim every at in min(index, result) + 1..max(index, result) {
    0 <= at < @tokens.size and gaps.is_gap(@tokens[at])
  }

  var at = index + side.step()
  while @at(at).is_word_space() { at += side.step() }

  at
}

// The next token on one side, looking past one space. A wrapped line's end counts as one, along
// with any spaces around it.
pub fn Passage.beside(self, at: Int, side: Side) -> Int {
  near = at + side.step()
  var far = near, is_wrapped = false
  while @at(far).is_space() {
    if @at(far).kind is :wrap { is_wrapped = true }
    far += side.step()
  }

  is_one_space = far == near + side.step() and @at(near).text is [' ' | '\u{a0}']
  if is_one_space or is_wrapped { far } else { near }
}

pub fn Passage.figure_beside(self, at: Int, side: Side) -> Int? {
  figure = @beside(at, side)
  if @at(figure).kind is :number { figure } else { none }
}

// Whether only spaces come before the token on its line.
pub fn Passage.starts_line(self, at: Int) -> Bool { @has_line_end(@previous(at), at) }

pub fn Passage.ends_line(self, at: Int) -> Bool { @has_line_end(at, @next(at)) }

fn Passage.has_line_end(self, first: Int, last: Int) -> Bool {
  for at in first..=last {
    if @at(at).kind is :wrap | :line_break | :paragraph_end { return true }
  }

  false
}
