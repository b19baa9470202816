// Tells a letter that ends a longer word from one that stands alone.

import html
import ./chars
import ./tokens { Passage, Token }

// These may come between a word and its 's or 'd, as in Jr.'s, Yahoo!'s or "Jaws"'s.
const word_endings = ".!?)]'’\"”+%®™"

// As in it's, p.m, km/h, 1990s or caf&eacute;s.
pub fn ends_longer_word(story: Passage, letter: Int) -> Bool {
  var before = character_before(story, letter)
  if before.is_one_of("'’") {
    before = character_before(story, before.first)
    while story.at(letter).is_one_of("sdSD") and before.is_one_of(word_endings) {
      before = character_before(story, before.first)
    }
  } else if before.is_one_of("./") {
    before = character_before(story, before.first)
  }

  before.value is some(c) and chars.is_letter_or_figure(c)
}

// `first` is the index of its first token, since an entity has several.
type Character { value: Char?, first: Int }

fn Character.is_one_of(self, choices: Str) -> Bool { choices.chars.any(choice => choice == @value) }

// A character's code or an HTML entity is read as what it stands for.
fn character_before(story: Passage, at: Int) -> Character {
  token = story.at(at - 1)
  if token.spells(";") and entity_ending_at(story, at - 1) is some(entity) { return entity }

  value: Char? = match token.kind {
    :single_quote => '\''
    :double_quote => '"'
    :symbol if token.spells(".") and story.at(at - 2).spells(".") => '…'
    :coded => decoded(token)
    else => token.text.last()
  }

  Character { value, first: at - 1 }
}

fn entity_ending_at(story: Passage, last: Int) -> Character? {
  var first = last - 1
  while story.at(first).kind is :word | :number or story.at(first).spells("#") { first -= 1 }
  if not story.at(first).spells("&") { return none }

  entity = story.tokens[first..=last].map(token => token.string()).join("")
  Character { value: html.unescape(entity).char_list().last(), first }
}

// InDesign writes é as <0x00E9>, and XPress as <\#233>. XPress's other codes are no letters.
fn decoded(token: Token) -> Char? {
  tags = Text.from_chars(token.tags)
  code = (try tags.cut_last('<').1).trim_suffix(">")
  number = if code.strip_prefix("0x") is some(hex) {
    try hex.parse_digits(16)
  } else {
    try (try code.strip_prefix(`\#`)).parse_digits(10)
  }

  Char.of(try u32.of(number))
}
