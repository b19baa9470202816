// Reads a mark that ends a word or a figure. It may close a quotation, or be a possessive, as in
// players', or a measurement, as in 12".

import ./chars { word_set }
import ./galley { Role }
import ./measurements
import ./readings { Reading }
import ./tokens { Passage, Token }

const clipped_words = word_set("o ol an t th po mo fo yo wi lil")
const abbreviations = word_set("s bros cos mrs mass miss wis")
const articles = word_set("a an another")
const before_amounts = word_set("a the that this about nearly almost only just over")
const attributions = word_set("he she they said says")

// Words that often follow a measurement, as in 12" of snow, and seldom follow a closing mark.
const after_measurements = word_set("tall high wide long deep thick across apart square of by x")

// Words that often follow a closing mark, and seldom follow a possessive.
const linking_words =
  word_set("a an the and or but as at by for from in of on to with is was are were has had that")

// For a single mark after a word.
pub fn read_after_word(story: Passage, at: Int) -> Reading {
  word = story.at(at - 1)
  lower = word.string().lower_ascii()
  may_be_possessive = lower.ends_with("s") or lower.ends_with("x") or lower.ends_with("z")
  may_be_clipped = lower.ends_with("in") or word.is_in(clipped_words)
  may_be_mid_word = story.at(at + 1).kind is :coded
  if may_be_possessive or may_be_clipped or may_be_mid_word {
    :may_close(:apostrophe)
  } else {
    :closes
  }
}

// As in Warner Bros.' film or the U.S.' role. Unless a word follows, any other name is likelier to
// end a sentence.
pub fn may_be_abbreviated_possessive(story: Passage, at: Int) -> Bool {
  (word, owned) = (story.at(at - 2), story.next(at))
  story.at(at - 1).spells(".")
    and word.is_capitalized()
    and word.text.last() is some('s' | 'S')
    and (story.at(owned).kind is :word
      or (word.is_in(abbreviations) and owned > at + 1 and not story.at(owned).is_blank()))
}

// For either mark after a figure.
pub fn read_after_number(story: Passage, roles: [Role], at: Int) -> Reading {
  if measurements.is_certain(story, roles, at) { return :is_only(:prime) }
  if measurements.is_possible(story, roles, at) { :may_close(:prime) } else { :closes }
}

// How well a mark that may close a quotation would do so, if no other mark does.
pub type Fit = poor | fair | good

// `start` is the quotation's opening mark.
pub fn fit_as_closing(story: Passage, start: Int, at: Int) -> Fit {
  (last, next) = (story.at(at - 1), story.at(story.next(at)))
  if next.kind is not :word or next.is_in(attributions) { return :good }

  before = story.at(story.previous(at - 1))
  if last.kind is :number and before.is_in(articles) and not next.is_in(linking_words) {
    return :poor
  }

  // A few quoted words, or a title such as "Route 66" or 'Cats', may well end without punctuation.
  // A speech seldom does.
  first = story.at(start + 1)
  if first.kind is :word | :number and not first.is_capitalized() { return :good }
  if last.kind is not :number {
    return if last.is_capitalized() or next.is_in(linking_words) { :good } else { :poor }
  }

  if before.is_capitalized() and not before.is_in(before_amounts) { return :good }
  if next.is_in(after_measurements) { :poor } else { :fair }
}
