// Finds the hyphens that stand for the letters of a word that the paper won't print, as in d--n.

import html
import ./chars
import ./tags/codes
import ./tokens { Passage }

// The first letters of the common swear words, such as the d of damn and the h of hell. Before two
// hyphens, any other letter is likelier to be itself, as in x--the unknown or Plan B--a flop. So is
// an a, which is a word.
const first_letters = "bcdfhps"

// The last letters that are left showing in f--k, h--l, d--n and s--t.
const last_letters = "klnt"

// These may come between a word and its 's or 'd, as in Jr.'s, Yahoo!'s or "Jaws"'s.
const word_endings = ".!?)]'’\"”+%®™"

// Whether the hyphens or the em dash at `dash` hide the rest of a word that's cut to one letter.
pub fn are_at(story: Passage, dash: Int) -> Bool {
  initial = story.at(dash - 1)
  if initial.kind is not :word or initial.size() != 1 { return false }

  // Three hyphens are seldom typed for a dash, so any letter will do but the word I.
  is_triple = story.at(dash).size() == 3
  may_be_initial = if is_triple {
    not initial.is_one_of("I")
  } else {
    initial.is_one_of(first_letters)
  }

  if not may_be_initial { return false }

  // A slash may also part two words, as in d--n/s--t.
  is_second_word = story.at(dash - 2).spells("/") and story.at(dash + 1).is_one_of(last_letters)
  is_second_word or not ends_longer_word(story, dash - 1)
}

// As in it's, p.m, km/h, 1990s or caf&eacute;s.
fn ends_longer_word(story: Passage, letter: Int) -> Bool {
  var before = character_before(story, letter)
  if before.is_one_of("'’") {
    before = character_before(story, before.first)
    while story.at(letter).is_one_of("sdSD") and before.is_one_of(word_endings) {
      before = character_before(story, before.first)
    }
  } else if before.is_one_of("./") {
    before = character_before(story, before.first)
  }

  before.value is some(c) and chars.is_letter_or_figure(c)
}

// `first` is the index of its first token, since an entity has several.
type Character { value: Char?, first: Int }

fn Character.is_one_of(self, choices: Str) -> Bool { choices.chars.any(choice => choice == @value) }

// A character's code or an HTML entity is read as what it stands for.
fn character_before(story: Passage, at: Int) -> Character {
  token = story.at(at - 1)
  if token.spells(";") and entity_ending_at(story, at - 1) is some(entity) { return entity }

  value: Char? = match token.kind {
    :single_quote => '\''
    :double_quote => '"'
    :symbol if token.spells(".") and story.at(at - 2).spells(".") => '…'
    :coded => codes.last_decoded(token.tags)
    else => token.text.last()
  }

  Character { value, first: at - 1 }
}

fn entity_ending_at(story: Passage, last: Int) -> Character? {
  var first = last - 1
  while story.at(first).kind is :word | :number or story.at(first).spells("#") { first -= 1 }
  if not story.at(first).spells("&") { return none }

  entity = story.tokens[first..=last].map(token => token.string()).join("")
  Character { value: html.unescape(entity).char_list().last(), first }
}
