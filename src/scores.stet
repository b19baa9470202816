// Tells scores and ranges, which take an en dash, from phone numbers, dates and codes, which keep
// their hyphens.

import ./chars { word_set }
import ./figures { are_joined, digits, has_leading_zero, value }
import ./tokens { Passage, Token }

const phone_words = word_set("call calling dial dialed phone telephone tel fax text hotline")
const date_words = word_set("on born died dated due by until since before after effective")
const range_words = word_set("from between about around roughly some pages pp years")

// One of these, or of the phone words, may come a few words ahead of a link, as in reach her at.
const contact_words = word_set("calls called reach reached contact")
const phone_links = word_set("at from to on or is")
const longest_phone_lead = 5  // in words before the link

// These count only with a capital, since a council may pass a bill 5-2.
const code_words = word_set(
  "No Bill Case Form Ordinance Resolution Rule Section Sec Order Flight Model Room Suite Boeing Airbus"
)

const longest_record = 4  // in figures

// Numbers that single hyphens join, such as 21-14 or 1-800-555-0199. These are tokens' indexes.
type Group { first: Int, last: Int }

fn Group.figure_count(self) -> Int { (@last - @first) / 2 + 1 }

// Whether a hyphen is in a score, a vote, a team's record or a range of bare figures.
pub fn is_in_score(story: Passage, hyphen: Int) -> Bool {
  group = group_around(story, hyphen) else return false
  if is_part_of_code(story, group) or is_announced_as_phone(story, group) { return false }
  if group.figure_count() == 2 { is_pair(story, group) } else { is_record(story, group) }
}

// The whole group that a hyphen is in, unless it's too long to be a record.
fn group_around(story: Passage, hyphen: Int) -> Group? {
  if not are_joined(story, hyphen) { return none }

  var group = Group { first: hyphen - 1, last: hyphen + 1 }
  while group.figure_count() <= longest_record {
    if are_joined(story, group.first - 1) {
      group.first -= 2
    } else if are_joined(story, group.last + 1) {
      group.last += 2
    } else {
      return group
    }
  }

  none
}

// As in F-16-2, #4-12, Ordinance 26-14, 1-800-FLOWERS or 4-12B.
fn is_part_of_code(story: Passage, group: Group) -> Bool {
  before = story.at(group.first - 1)
  after = story.at(group.last + 1)
  before.kind is :word
    or before.spells("#")
    or (before.spells("-") and story.at(group.first - 2).is_capitalized())
    or after.is_capitalized()
    or (after.spells("-") and story.at(group.last + 2).is_capitalized())
    or code_words.has(word_before(story, group).string())
}

fn is_announced_as_phone(story: Passage, group: Group) -> Bool {
  if follows_area_code(story, group.first) { return true }

  (left, right) = (story.at(group.first), story.at(group.first + 2))
  if digits(right) == 4 {
    if left.text is [.., _, _, _, '.', _, _, _] { return true }  // as in 312.555-0147
    if digits(left) == 3
        and (follows_bare_area_code(story, group) or has_phone_lead(story, group)) {
      return true
    }
  }

  // A close call, 5-4, is still a vote.
  is_short_pair = group.figure_count() == 2 and digits(story.at(group.last)) != 4
  not is_short_pair and word_before(story, group).is_in(phone_words)
}

// Whether a local number starts at `first`, after a code in brackets, as in (312) 555-0147.
pub fn follows_area_code(story: Passage, first: Int) -> Bool {
  if not are_joined(story, first + 1) { return false }

  bracket = story.previous(first)
  digits(story.at(first)) == 3
    and digits(story.at(first + 2)) == 4
    and story.at(bracket).spells(")")
    and digits(story.at(bracket - 1)) == 3
    and story.at(bracket - 2).spells("(")
}

// As in 312/555-0147 or 312 555-0147.
fn follows_bare_area_code(story: Passage, group: Group) -> Bool {
  at = story.previous(group.first)
  digits(story.at(if story.at(at).spells("/") { at - 1 } else { at })) == 3
}

// As in call the box office at 555-0147.
fn has_phone_lead(story: Passage, group: Group) -> Bool {
  var at = story.previous(group.first)
  if not story.at(at).is_in(phone_links) { return false }

  for _ in 0..longest_phone_lead {
    at = story.previous(at)
    word = story.at(at)
    if word.is_in(phone_words) or word.is_in(contact_words) { return true }
    if word.is_blank() or word.is_one_of(".!?;") { break }
  }

  false
}

fn is_pair(story: Passage, group: Group) -> Bool {
  (left, right) = (story.at(group.first), story.at(group.last))
  is_fraction = story.at(group.last + 1).spells("/") and story.at(group.last + 2).kind is :number
  if is_fraction and right.size() == 1 { return false }

  // A figure with a comma, a point or a colon is an amount or a time.
  (some(left_digits), some(right_digits)) = (digits(left), digits(right)) else return true

  // A ZIP code or a serial number has more digits than a figure would have without a comma.
  if left_digits > 4 or right_digits > 4 { return false }
  if left_digits == 4 { return right_digits <= 2 or value(left) < value(right) }
  if has_leading_zero(left) or has_leading_zero(right) { return false }
  right_digits < 4 or is_wide_range(story, group)
}

// 500-1000 has the shape of a phone number, so it needs some sign that it's a range.
fn is_wide_range(story: Passage, group: Group) -> Bool {
  is_round = value(story.at(group.first)) % 50 == 0 and value(story.at(group.last)) % 50 == 0
  is_round
    or story.at(group.first - 1).is_currency()
    or word_before(story, group).is_in(range_words)
}

// A team's wins, losses and ties, as in 10-2-1.
fn is_record(story: Passage, group: Group) -> Bool {
  parts = story.tokens[group.first..=group.last].filter(token => token.kind is :number)
  parts.all(part => digits(part) is some(1 | 2) and not has_leading_zero(part))
    and parts.map(part => value(part)) != [9, 1, 1]
    and not word_before(story, group).is_in(date_words)
}

// The word before the group, looking past the period of No. or the colon of Phone:.
fn word_before(story: Passage, group: Group) -> Token {
  at = story.previous(group.first)
  story.at(if story.at(at).is_one_of(".:") { at - 1 } else { at })
}
