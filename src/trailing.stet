// Reads a mark that ends a word or a figure. It may close a quotation, or be a possessive, as in
// players', or a measurement, as in 12".

import ./chars { word_set }
import ./figures
import ./galley { Role }
import ./measurements
import ./readings { Reading }
import ./tokens { Passage, Token }

const clipped_words = word_set("o ol an t th po mo fo yo wi lil")
const abbreviations = word_set("s bros cos mrs mass miss wis")
const articles = word_set("a an another")
const before_amounts = word_set("a the that this about nearly almost only just over")
const attributions = word_set("he she they said says")
const dimensions = word_set("tall high wide long deep thick across apart square of by x")

// Words that often follow a closing mark, and seldom follow a possessive.
const linking_words =
  word_set("a an the and or but as at by for from in of on to with is was are were has had that")

// For a single mark after a word.
pub fn read_after_word(story: Passage, at: Int) -> Reading {
  word = story.at(at - 1)
  lower = word.string().lower_ascii()
  may_be_possessive = lower.ends_with("s") or lower.ends_with("x") or lower.ends_with("z")
  may_be_clipped = lower.ends_with("in") or word.is_in(clipped_words)
  may_be_mid_word = story.at(at + 1).kind is :coded
  if may_be_possessive or may_be_clipped or may_be_mid_word {
    :may_close(:apostrophe)
  } else {
    :closes
  }
}

// As in Warner Bros.' film or the U.S.' role. Unless a word follows, any other name is likelier to
// end a sentence.
pub fn may_be_abbreviated_possessive(story: Passage, at: Int) -> Bool {
  (word, owned) = (story.at(at - 2), story.next(at))
  story.at(at - 1).spells(".")
    and word.is_capitalized()
    and word.text.last() is some('s' | 'S')
    and (story.at(owned).kind is :word
      or (word.is_in(abbreviations) and owned > at + 1 and not story.at(owned).is_blank()))
}

// For either mark after a figure.
pub fn read_after_number(story: Passage, roles: [Role], at: Int) -> Reading {
  is_single = readings.weight_of(story.at(at)) == :single
  is_measurement =
    measurements.is_certain(story, at) or (not is_single and follows_feet(story, roles, at))
  if is_measurement or story.at(at + 1).kind is :number or story.at(at + 1).is_one_of("x×") {
    return :is_only(:prime)
  }

  if may_be_length(story, roles, at - 1) { :may_close(:prime) } else { :closes }
}

// Whether the mark before this one's figure is printed as a prime for feet.
fn follows_feet(story: Passage, roles: [Role], at: Int) -> Bool {
  feet = figures.part_before(story, figures.start_of(story, at - 1))
  story.at(feet).spells("′") or (story.at(feet).kind is :single_quote and roles[feet] is :prime)
}

// A year, a price, a time or the end of a name such as COVID-19 isn't a length.
fn may_be_length(story: Passage, roles: [Role], at: Int) -> Bool {
  (number, before) = (story.at(at), story.at(at - 1))
  not (is_year(number)
    or number.text.has(':')
    or before.is_currency()
    or (before.kind is :word and not before.is_one_of("xX"))
    or (before.spells("-") and story.at(at - 2).is_capitalized())
    or (readings.weight_of(before) == :single and roles[at - 1] is :apostrophe))
}

fn is_year(number: Token) -> Bool {
  figures.digits(number) == 4 and number.text is ['1', '6'..='9', ..] | ['2', '0', ..]
}

// How well a mark that may close a quotation would do so, if no other mark does.
pub type Fit = poor | fair | good

// `start` is the quotation's opening mark.
pub fn fit_as_closing(story: Passage, start: Int, at: Int) -> Fit {
  (last, next) = (story.at(at - 1), story.at(story.next(at)))
  if next.kind is not :word or next.is_in(attributions) { return :good }

  before = story.at(story.previous(at - 1))
  if last.kind is :number and before.is_in(articles) and not next.is_in(linking_words) {
    return :poor
  }

  // A few quoted words, or a title such as "Route 66" or 'Cats', may well end without punctuation.
  // A speech seldom does.
  first = story.at(start + 1)
  if first.kind is :word | :number and not first.is_capitalized() { return :good }
  if last.kind is not :number {
    return if last.is_capitalized() or next.is_in(linking_words) { :good } else { :poor }
  }

  if before.is_capitalized() and not before.is_in(before_amounts) { return :good }
  if next.is_in(dimensions) { :poor } else { :fair }
}
