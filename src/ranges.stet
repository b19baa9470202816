// Recognizes ranges. dashes.stet says in what order they're looked for, and what mark each gets.
// scores.stet has the bare figures that a tight hyphen joins, such as 10-12.

part hours, chains

import ./chars { word_set }
import ./entries { Entries }
import ./figures { digits, stands_apart, value }
import ./galley { Role }
import ./style { DashStyle, Sheet }
import ./terms { Term, is_hour }
import ./tokens { Passage, Side, Token }

pub type Finder { story: Passage, terms: terms.Reader, labels: Entries, dashes: DashStyle }

pub fn Finder.new(story: Passage, sheet: Sheet) -> Finder {
  Finder {
    story,
    terms: terms.Reader.new(story, sheet),
    labels: Entries(sheet.labels),
    dashes: sheet.dashes,
  }
}

// Whether a single hyphen is between two terms of a kind, or between a bare hour and a time, and
// they're no part of a chain. `roles` has to hold what was chosen for the marks before it.
pub fn Finder.joins_terms(self, roles: [Role], at: Int) -> Bool {
  if not @is_spaced_as_range(at) { return false }

  (left, right) = (@story.beside(at, :before), @story.beside(at, :after))
  (is_tight, follows_figure) = (left == at - 1, @story.at(left).kind is :number)
  if follows_figure and @are_hours(roles, left, right, is_tight) { return true }

  // Most hyphens are between words, so they're spared the search for a full date.
  Term.all.any(
    term => (follows_figure or term is not :full_date)
      and @terms.end_of(term, right) is some(last)
      and @terms.start_of(term, left) is some(first)
      and not @has_third_term(term, first, last, is_tight)
  )
}

fn Finder.is_spaced_as_range(self, hyphen: Int) -> Bool {
  (@story.beside(hyphen, :before) == hyphen - 1) == (@story.beside(hyphen, :after) == hyphen + 1)
    and not @story.starts_line(hyphen)
}

// Whether a spaced hyphen between figures may be closed up. It may not in a chain, such as 6-4 -
// 7-5, or across a tab or a special space.
pub fn Finder.is_pair_of_figures(self, roles: [Role], at: Int) -> Bool {
  (left, right) = (@story.previous(at), @story.next(at))
  @story.tokens[left + 1..right].all(
    token => token.is_word_space() or token.kind is :hyphens | :wrap
  )
    and not @has_third_figure(roles, left, :before)
    and not @has_third_figure(roles, right, :after)
}

// Whether a tight hyphen has a sign beside it, and figures beyond. This and `joins_terms` both find
// $5-$10 and 5%-10%. Only this finds 5°-10°, 5%-10 or the links of $5-$10-$15, since it reads no
// further than the two figures. Only `joins_terms` finds $5 - $10, 50¢-75¢ or $5 million-$9
// million.
pub fn joins_signed_figures(story: Passage, at: Int) -> Bool {
  left = if story.at(at - 1).is_one_of("%°") { at - 2 } else { at - 1 }
  right = if story.at(at + 1).is_currency() { at + 2 } else { at + 1 }
  right - left > 2 and story.at(left).kind is :number and story.at(right).kind is :number
}

// As in 10--12 or 9 - 5.
pub fn joins_like_figures(story: Passage, at: Int) -> Bool {
  (left, right) = (story.at(story.previous(at)), story.at(story.next(at)))
  if left.kind is not :number or right.kind is not :number { return false }

  is_tight = not story.at(at - 1).is_space() and not story.at(at + 1).is_space()
  size = story.at(at).size()
  (size == 1 or (size == 2 and is_tight)) and are_alike(left, right)
}

// Whether two hyphens between these figures are a range, as in 10--12, and not a break in the
// sentence, as in 1990--20 years on.
fn are_alike(left: Token, right: Token) -> Bool {
  if digits(left) == 4 and digits(right) == 2 { return value(right) == (value(left) + 1) % 100 }
  (left.size() - right.size()).abs() <= 1
}
