// Reads a figure: its digits, where it starts, and what comes before it. The rules for scores,
// ranges, minus signs and measurements share these.

import ./galley { Role }
import ./tokens { Passage, Token }

// How many digits a token has, if it has nothing else.
pub fn digits(token: Token) -> Int? {
  if token.kind is :number and token.text.all(c => c is '0'..='9') { token.size() } else { none }
}

pub fn value(token: Token) -> Int {
  token.string().to_int() else panic("only a few digits are ever read as a number")
}

pub fn has_leading_zero(token: Token) -> Bool { token.size() > 1 and token.text[0] == '0' }

// Whether `hyphen` is a single one with a number right against each side.
pub fn are_joined(story: Passage, hyphen: Int) -> Bool {
  story.at(hyphen - 1).kind is :number
    and story.at(hyphen).spells("-")
    and story.at(hyphen + 1).kind is :number
}

// The first token of the figure that ends with the number at `last`, as in 6, .75, 3/4 or 2 1/2.
pub fn start_of(story: Passage, last: Int) -> Int {
  if story.at(last - 1).spells(".") { return last - 1 }

  has_slash = story.at(last - 1).spells("/") and story.at(last - 2).kind is :number
  if not has_slash and story.at(last).text[0].is_digit() { return last }

  // A first pass may have given a figure such as 1-15/16 an en dash.
  fraction = if has_slash { last - 2 } else { last }
  whole = if story.at(fraction - 1).spells("–") {
    fraction - 2
  } else {
    part_before(story, fraction)
  }

  if story.at(whole).kind is :number { whole } else { fraction }
}

// The parts of a measurement may have a hyphen or spaces between them.
pub fn part_before(story: Passage, at: Int) -> Int {
  if story.at(at - 1).spells("-") { at - 2 } else { story.previous(at) }
}

// Whether the figure that ends with the number at `last` is below zero, as in -20 but not A-20.
pub fn has_minus_sign(story: Passage, roles: [Role], last: Int) -> Bool {
  sign = start_of(story, last) - 1
  story.at(sign).is_one_of("-−") and stands_apart(story, roles, sign)
}

// Whether a token starts a line, or follows a space, an em dash, or an opening bracket or mark.
pub fn stands_apart(story: Passage, roles: [Role], at: Int) -> Bool {
  // A space that's about to be closed up doesn't count, since a second pass wouldn't find it.
  is_closed_up = roles.get(story.previous(at)) is some(:range_dash | :range_hyphen)
  before = story.at(at - 1)
  (before.is_blank() and not is_closed_up)
    or before.is_one_of("([\{«‹—")
    or roles.get(at - 1) is some(:opening | :em_dash)
}
