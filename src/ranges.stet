// Finds the hyphens that mark a range of times, dates or amounts. scores.stet has the rules for
// bare figures.

import ./chars { word_set }
import ./entries { Entries }
import ./figures { digits, stands_apart, value }
import ./galley { Role }
import ./scores
import ./style { DashStyle, Sheet }
import ./terms { Term, is_hour }
import ./tokens { Passage, Side, Token }

const months =
  word_set("january february march april may june july august september october november december")

pub type Finder { story: Passage, terms: terms.Reader, labels: Entries, dashes: DashStyle }

pub fn Finder.new(story: Passage, sheet: Sheet) -> Finder {
  Finder {
    story,
    terms: terms.Reader.new(story, sheet),
    labels: Entries(sheet.labels),
    dashes: sheet.dashes,
  }
}

// `at` is a single hyphen. `roles` has to hold what was chosen for the marks before it.
pub fn Finder.is_range(self, roles: [Role], at: Int) -> Bool {
  if not @is_spaced_as_range(at) { return false }

  (left, right) = (@story.beside(at, :before), @story.beside(at, :after))
  (is_tight, follows_figure) = (left == at - 1, @story.at(left).kind is :number)
  if follows_figure and @are_hours(roles, left, right, is_tight) { return true }

  // Most hyphens are between words, so they're spared the search for a full date.
  Term.all.any(
    term => (follows_figure or term is not :full_date)
      and @terms.end_of(term, right) is some(last)
      and @terms.start_of(term, left) is some(first)
      and not @is_chained(term, first, last, is_tight)
  )
}

fn Finder.is_spaced_as_range(self, hyphen: Int) -> Bool {
  (@story.beside(hyphen, :before) == hyphen - 1) == (@story.beside(hyphen, :after) == hyphen + 1)
    and not @story.starts_line(hyphen)
}

// For a spaced single hyphen, as in Jan. 8 - 7 p.m. or Jan. 8 - 7-9 p.m.
pub fn Finder.parts_label_from_time(self, roles: [Role], at: Int) -> Bool {
  (figure, next) = (@story.previous(at), @story.next(at))
  @story.at(figure).kind is :number
    and (@terms.end_of(:time, next) is not none or @starts_hours(next))
    and @is_labeled(roles, figure)
}

// Whether `hour` starts a range that ends in a time, whatever comes before it.
fn Finder.starts_hours(self, hour: Int) -> Bool {
  at = @story.next(hour)
  if not is_hour(@story.at(hour)) or @story.starts_line(at) { return false }

  last = @terms.end_of(:time, @story.next(at)) else return false

  // These are ranges by the rules for figures, even if another time is linked to them.
  mark = @story.at(at)
  if mark.spells("–") or scores.group_at(@story, hour) is not none { return true }
  if mark.kind is :hyphens and spans_figures(@story, at) { return true }

  mark.spells("-")
    and @is_spaced_as_range(at)
    and not @is_linked_to_later_time(last, is_tight: at == hour + 1)
}

// Whether a bare hour and the time that starts at `time` are a range, as in 6:30 - 8 p.m.
fn Finder.are_hours(self, roles: [Role], hour: Int, time: Int, is_tight: Bool) -> Bool {
  @is_bare_hour(roles, hour)
    and @terms.end_of(:time, time) is some(last)
    and not @is_hour_chained(roles, hour, is_tight)
    and not @is_linked_to_later_time(last, is_tight)
}

fn Finder.is_bare_hour(self, roles: [Role], at: Int) -> Bool {
  is_hour(@story.at(at)) and stands_apart(@story, roles, at) and not @is_labeled(roles, at)
}

// As in No. 4 or January 8, or the year of Jan. 8, 2027.
fn Finder.is_labeled(self, roles: [Role], figure: Int) -> Bool {
  if @terms.start_of(:full_date, figure) is not none { return true }

  last = @story.beside(figure, :before)
  if last == figure - 1 { return false }
  if @story.at(last).is_capitalized() and @story.at(last).is_in(months) { return true }

  // Respacing a dash could make or break a label that has one, and change a second pass.
  first = @labels.far_end(@story, last, :before) else return false
  for at in first..=last {
    if @story.at(at).is_one_of("–—") or roles[at] is :en_dash | :em_dash { return false }
  }

  true
}

// Whether a bare hour is linked to a time or a figure before it. An em dash parts it from a figure
// that's no bare hour, as in Room 21 - 6:30 - 8 p.m.
fn Finder.is_hour_chained(self, roles: [Role], hour: Int, is_tight: Bool) -> Bool {
  link = @story.beside(hour, :before)
  if not @is_link(link, is_tight) { return false }

  figure = @story.figure_beside(link, :before)
    else return @terms.start_of(:time, @story.beside(link, :before)) is not none
  is_em_dash = roles[link] is :em_dash or @story.at(link).spells("—")
  not is_em_dash or @is_bare_hour(roles, figure)
}

// Whether the time that ends at `last` is linked to another, with or without an hour between.
fn Finder.is_linked_to_later_time(self, last: Int, is_tight: Bool) -> Bool {
  next = @past_link(last, is_tight) else return false
  time = if is_hour(@story.at(next)) { @past_link(next, is_tight) else next } else { next }
  @terms.end_of(:time, time) is not none
}

// Where the copy goes on, if a link comes after `at`.
fn Finder.past_link(self, at: Int, is_pair_tight: Bool) -> Int? {
  link = @story.beside(at, :after)
  if @is_link(link, is_pair_tight) { @story.beside(link, :after) } else { none }
}

// Whether a spaced hyphen between figures may be closed up. It may not in a chain, such as 6-4 -
// 7-5, or across a tab or a special space.
pub fn Finder.is_pair_of_figures(self, roles: [Role], at: Int) -> Bool {
  (left, right) = (@story.previous(at), @story.next(at))
  @story.tokens[left + 1..right].all(
    token => token.is_word_space() or token.kind is :hyphens | :wrap
  )
    and not @is_linked_to_figure(roles, left, :before)
    and not @is_linked_to_figure(roles, right, :after)
}

fn Finder.is_linked_to_figure(self, roles: [Role], at: Int, side: Side) -> Bool {
  link = @story.beside(at, side)
  @is_link(link, is_pair_tight: false)
    and @story.figure_beside(link, side) is not none
    and not (roles[link] is :em_dash and @parts_label_from_time(roles, link))
}

// Whether the two terms from `first` to `last` are linked to a third.
fn Finder.is_chained(self, term: Term, first: Int, last: Int, is_tight: Bool) -> Bool {
  before = @story.beside(first, :before)
  (@is_link(before, is_tight) and @terms.start_of(term, @story.beside(before, :before)) is not none)
    or (@past_link(last, is_tight) is some(next) and @terms.end_of(term, next) is not none)
}

fn Finder.is_link(self, at: Int, is_pair_tight: Bool) -> Bool {
  (mark, left, right) = (@story.at(at), @story.previous(at), @story.next(at))

  // In a chain, a spaced hyphen becomes an em dash and a tight one stays. A second pass has to see
  // the same chain, or it would set the tight one.
  if mark.spells("—") {
    return is_pair_tight and (@dashes is :closed or (left < at - 1 and right > at + 1))
  }

  mark.spells("–") or (mark.spells("-") and not @story.starts_line(at))
}

// As in 10--12 or 9 - 5.
pub fn spans_figures(story: Passage, at: Int) -> Bool {
  (left, right) = (story.at(story.previous(at)), story.at(story.next(at)))
  if left.kind is not :number or right.kind is not :number { return false }

  is_tight = not story.at(at - 1).is_space() and not story.at(at + 1).is_space()
  size = story.at(at).size()
  (size == 1 or (size == 2 and is_tight)) and are_alike(left, right)
}

// Whether two hyphens between these figures are a range, as in 10--12, and not a break in the
// sentence, as in 1990--20 years on.
fn are_alike(left: Token, right: Token) -> Bool {
  if digits(left) == 4 and digits(right) == 2 { return value(right) == (value(left) + 1) % 100 }
  (left.size() - right.size()).abs() <= 1
}
