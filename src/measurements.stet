// Says whether a mark after a figure has to be feet or inches, or could be. trailing.stet weighs
// the doubtful ones as closing marks.

import ./chars { word_set }
import ./figures
import ./galley { Role }
import ./readings
import ./tokens { Passage, Side, Token }

const dimensions = word_set("wide long tall high deep thick")

type Unit = feet | inches

// Whether a mark after a figure is a measurement, whatever quotation is open. `roles` has to hold
// what was chosen for the marks before it.
pub fn is_certain(story: Passage, roles: [Role], mark: Int) -> Bool {
  is_in_size(story, mark) or follows_prime_for_feet(story, roles, mark) or runs_on(story, mark)
}

// Whether a mark after a figure could be a measurement. It can't after a year, a price, a time or
// the end of a name such as COVID-19.
pub fn is_possible(story: Passage, roles: [Role], mark: Int) -> Bool {
  at = mark - 1
  (number, before) = (story.at(at), story.at(at - 1))
  not (is_year(number)
    or number.text.has(':')
    or before.is_currency()
    or (before.kind is :word and not before.is_one_of("xX"))
    or (before.spells("-") and story.at(at - 2).is_capitalized())
    or (readings.weight_of(before) == :single and roles[at - 1] is :apostrophe))
}

fn is_year(number: Token) -> Bool {
  figures.digits(number) == 4 and number.text is ['1', '6'..='9', ..] | ['2', '0', ..]
}

// Whether a size starts with the figure at `first`, which is then no year, as in '12"-wide.
pub fn starts_size(story: Passage, first: Int) -> Bool {
  mark = nearest_mark(story, first, :after)
  is_in_size(story, mark) and figures.start_of(story, mark - 1) == first
}

// A size is known by its shape alone: 12"-wide, or either mark of 6"-8", 8.5" x 11" or 6'2".
fn is_in_size(story: Passage, mark: Int) -> Bool {
  if unit_after_figure(story, mark) is none { return false }

  (story.at(mark + 1).spells("-") and story.at(mark + 2).is_in(dimensions))
    or are_paired(story, nearest_mark(story, mark, :before), mark)
    or are_paired(story, mark, nearest_mark(story, mark, :after))
}

// The inches of a size have at most two digits. Once the feet have been given a prime, any figure
// will do, as in 6' 120".
fn follows_prime_for_feet(story: Passage, roles: [Role], mark: Int) -> Bool {
  if unit_of(story.at(mark)) == :feet { return false }

  feet = figures.part_before(story, figures.start_of(story, mark - 1))
  story.at(feet).spells("′") or (story.at(feet).kind is :single_quote and roles[feet] is :prime)
}

// A size needs both of its marks. One is enough if a figure or an x is right against it, as in 6'2
// or 8"x10.
fn runs_on(story: Passage, mark: Int) -> Bool {
  story.at(mark + 1).kind is :number or story.at(mark + 1).is_one_of("x×")
}

// Whether two marks are feet and inches, or have one unit and a hyphen or an x between them.
fn are_paired(story: Passage, first: Int, second: Int) -> Bool {
  one = unit_after_figure(story, first) else return false
  other = unit_after_figure(story, second) else return false
  figure = figures.start_of(story, second - 1)
  if one != other {
    return one is :feet
      and figures.part_before(story, figure) == first
      and may_be_inches(story.at(figure))
  }

  joint = story.previous(figure)
  (story.at(joint).spells("-") and figure == first + 2)
    or (story.at(joint).is_one_of("x×") and story.previous(joint) == first)
}

// There are at most two digits before any point or fraction.
fn may_be_inches(figure: Token) -> Bool {
  chars.skip(figure.text, 0, c => c is '0'..='9' | ',' | ':') <= 2
}

// The search stops at the paragraph's end.
fn nearest_mark(story: Passage, from: Int, side: Side) -> Int {
  var at = from + side.step()
  while unit_of(story.at(at)) is none and story.at(at).kind is not :paragraph_end {
    at += side.step()
  }

  at
}

fn unit_after_figure(story: Passage, at: Int) -> Unit? {
  mark = story.at(at)
  if story.at(at - 1).kind is :number and not mark.is_one_of("‘“") { unit_of(mark) } else { none }
}

// What a mark would stand for. A prime counts too, so that a second pass finds the same pairs.
fn unit_of(token: Token) -> Unit? {
  match readings.weight_of(token) {
    some(:single) => :feet
    some(:double) => :inches
    none if token.text is ['′'] => :feet
    none if token.text is ['\u{2033}'] => :inches
    none => none
  }
}
