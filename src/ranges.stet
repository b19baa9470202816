// Finds the hyphens that mark a range of times, dates or amounts. scores.stet has the rules for
// bare figures.

import ./chars { word_set }
import ./entries { Entries }
import ./figures { digits, stands_apart, value }
import ./galley { Role }
import ./scores
import ./style { DashStyle, Sheet }
import ./tokens { Passage, Side, Token }

const named_times = word_set("noon midnight")
const half_days = word_set("am pm")

const months =
  word_set("january february march april may june july august september october november december")

// What a range has at each of its ends.
type Term = time | date | full_date | percentage | money

pub type Finder {
  story: Passage,
  calendar: Entries,
  units: Entries,
  labels: Entries,
  dashes: DashStyle,
}

pub fn Finder.new(story: Passage, sheet: Sheet) -> Finder {
  Finder {
    story,
    calendar: Entries(sheet.calendar),
    units: Entries(sheet.units),
    labels: Entries(sheet.labels),
    dashes: sheet.dashes,
  }
}

// `at` is a single hyphen. `roles` has to hold what was chosen for the marks before it.
pub fn Finder.is_range(self, roles: [Role], at: Int) -> Bool {
  if not @is_spaced_as_range(at) { return false }

  (left, right) = (@beside(at, :before), @beside(at, :after))
  (is_tight, follows_figure) = (left == at - 1, @story.at(left).kind is :number)
  if follows_figure and @are_hours(roles, left, right, is_tight) { return true }

  // Most hyphens are between words, so they're spared the search for a full date.
  Term.all.any(
    term => (follows_figure or term is not :full_date)
      and @term_end(term, right) is some(last)
      and @term_start(term, left) is some(first)
      and not @is_chained(term, first, last, is_tight)
  )
}

fn Finder.is_spaced_as_range(self, hyphen: Int) -> Bool {
  (@beside(hyphen, :before) == hyphen - 1) == (@beside(hyphen, :after) == hyphen + 1)
    and not @is_bullet(hyphen)
}

// For a spaced single hyphen, as in Jan. 8 - 7 p.m. or Jan. 8 - 7-9 p.m.
pub fn Finder.parts_label_from_time(self, roles: [Role], at: Int) -> Bool {
  (figure, next) = (@story.previous(at), @story.next(at))
  @story.at(figure).kind is :number
    and (@term_end(:time, next) is not none or @starts_hours(next))
    and @is_labeled(roles, figure)
}

// Whether `hour` starts a range that ends in a time, whatever comes before it.
fn Finder.starts_hours(self, hour: Int) -> Bool {
  at = @story.next(hour)
  if not is_hour(@story.at(hour)) or @is_bullet(at) { return false }

  last = @term_end(:time, @story.next(at)) else return false

  // These are ranges by the rules for figures, even if another time is linked to them.
  mark = @story.at(at)
  if mark.spells("–") or scores.group_at(@story, hour) is not none { return true }
  if mark.kind is :hyphens and spans_figures(@story, at) { return true }

  mark.spells("-")
    and @is_spaced_as_range(at)
    and not @is_linked_to_later_time(last, is_tight: at == hour + 1)
}

// Whether a bare hour and the time that starts at `time` are a range, as in 6:30 - 8 p.m.
fn Finder.are_hours(self, roles: [Role], hour: Int, time: Int, is_tight: Bool) -> Bool {
  @is_bare_hour(roles, hour)
    and @term_end(:time, time) is some(last)
    and not @is_hour_chained(roles, hour, is_tight)
    and not @is_linked_to_later_time(last, is_tight)
}

fn Finder.is_bare_hour(self, roles: [Role], at: Int) -> Bool {
  is_hour(@story.at(at)) and stands_apart(@story, roles, at) and not @is_labeled(roles, at)
}

// From 1 to 12, with or without minutes.
fn is_hour(token: Token) -> Bool {
  has_minutes = token.text is [.., ':', '0'..='5', '0'..='9']
  hour = if has_minutes { token.text[..token.size() - 3] } else { token.text }
  token.kind is :number and hour is ['1'..='9'] | ['0', '1'..='9'] | ['1', '0'..='2']
}

// As in No. 4 or January 8, or the year of Jan. 8, 2027.
fn Finder.is_labeled(self, roles: [Role], figure: Int) -> Bool {
  if @term_start(:full_date, figure) is not none { return true }

  last = @beside(figure, :before)
  if last == figure - 1 { return false }
  if @story.at(last).is_capitalized() and @story.at(last).is_in(months) { return true }

  // Respacing a dash could make or break a label that has one, and change a second pass.
  first = @labels.far_end(@story, last, :before) else return false
  for at in first..=last {
    if @story.at(at).is_one_of("–—") or roles[at] is :en_dash | :em_dash { return false }
  }

  true
}

// Whether a bare hour is linked to a time or a figure before it. An em dash parts it from a figure
// that's no bare hour, as in Room 21 - 6:30 - 8 p.m.
fn Finder.is_hour_chained(self, roles: [Role], hour: Int, is_tight: Bool) -> Bool {
  link = @beside(hour, :before)
  if not @is_link(link, is_tight) { return false }

  figure =
    @figure_beside(link, :before) else return @term_start(:time, @beside(link, :before)) is not none
  is_em_dash = roles[link] is :em_dash or @story.at(link).spells("—")
  not is_em_dash or @is_bare_hour(roles, figure)
}

// Whether the time that ends at `last` is linked to another, with or without an hour between.
fn Finder.is_linked_to_later_time(self, last: Int, is_tight: Bool) -> Bool {
  next = @past_link(last, is_tight) else return false
  time = if is_hour(@story.at(next)) { @past_link(next, is_tight) else next } else { next }
  @term_end(:time, time) is not none
}

// Where the copy goes on, if a link comes after `at`.
fn Finder.past_link(self, at: Int, is_pair_tight: Bool) -> Int? {
  link = @beside(at, :after)
  if @is_link(link, is_pair_tight) { @beside(link, :after) } else { none }
}

// Whether a spaced hyphen between figures may be closed up. It may not in a chain, such as 6-4 -
// 7-5, or across a tab or a special space.
pub fn Finder.is_pair_of_figures(self, roles: [Role], at: Int) -> Bool {
  (left, right) = (@story.previous(at), @story.next(at))
  @story.tokens[left + 1..right].all(
    token => token.is_word_space() or token.kind is :hyphens | :wrap
  )
    and not @is_linked_to_figure(roles, left, :before)
    and not @is_linked_to_figure(roles, right, :after)
}

fn Finder.is_linked_to_figure(self, roles: [Role], at: Int, side: Side) -> Bool {
  link = @beside(at, side)
  @is_link(link, is_pair_tight: false)
    and @figure_beside(link, side) is not none
    and not (roles[link] is :em_dash and @parts_label_from_time(roles, link))
}

// Whether the two terms from `first` to `last` are linked to a third.
fn Finder.is_chained(self, term: Term, first: Int, last: Int, is_tight: Bool) -> Bool {
  before = @beside(first, :before)
  (@is_link(before, is_tight) and @term_start(term, @beside(before, :before)) is not none)
    or (@past_link(last, is_tight) is some(next) and @term_end(term, next) is not none)
}

fn Finder.is_link(self, at: Int, is_pair_tight: Bool) -> Bool {
  (mark, left, right) = (@story.at(at), @story.previous(at), @story.next(at))

  // In a chain, a spaced hyphen becomes an em dash and a tight one stays. A second pass has to see
  // the same chain, or it would set the tight one.
  if mark.spells("—") {
    return is_pair_tight and (@dashes is :closed or (left < at - 1 and right > at + 1))
  }

  mark.spells("–") or (mark.spells("-") and not @is_bullet(at))
}

fn Finder.is_bullet(self, hyphen: Int) -> Bool {
  @story.has_line_end(@story.previous(hyphen), hyphen)
}

// The first token of the term that ends at `last`, if one does.
fn Finder.term_start(self, term: Term, last: Int) -> Int? {
  token = @story.at(last)
  match term {
    :time if token.is_in(named_times) => {
      figure = @beside(last, :before)
      if is_twelve(@story.at(figure)) { figure } else { last }
    }
    :time if token.is_in(half_days) => @figure_beside(last, :before)
    :time if is_dotted_half_day(@story, last - 3) => @figure_beside(last - 3, :before)
    :date if token.kind is :number and @entry_beside(@calendar, last, :before) is some(first) =>
      first
    :date => @calendar.far_end(@story, last, :before)
    :full_date => {
      day = if has_own_year(token) { last } else { @beside(last, :before) - 1 }
      if @year_of(day) == last { @entry_beside(@calendar, day, :before) } else { none }
    }
    :percentage if token.spells("%") => @figure_beside(last, :before)
    :money =>
      @sum_start(last) else @sum_start(@beside(try @units.far_end(@story, last, :before), :before))
    :time | :percentage => none
  }
}

// The last token of the term that starts at `first`, if one does.
fn Finder.term_end(self, term: Term, first: Int) -> Int? {
  (token, next) = (@story.at(first), @beside(first, :after))
  match term {
    :time if token.is_in(named_times) => first
    :time if is_twelve(token) and @story.at(next).is_in(named_times) => next
    :time if token.kind is :number and @story.at(next).is_in(half_days) => next
    :time if token.kind is :number and is_dotted_half_day(@story, next) => next + 3
    :date => {
      word = try @calendar.far_end(@story, first, :after)
      @figure_beside(word, :after) else word
    }
    :full_date => {
      word = try @calendar.far_end(@story, first, :after)
      @year_of(@beside(word, :after))
    }
    :percentage if token.kind is :number and @story.at(next).spells("%") => next
    :money => {
      sum = try @sum_end(first)
      @entry_beside(@units, sum, :after) else sum
    }
    :time | :percentage => none
  }
}

fn is_twelve(token: Token) -> Bool { token.spells("12") or token.spells("12:00") }

// Whether a.m. or p.m. starts at `at`.
fn is_dotted_half_day(story: Passage, at: Int) -> Bool {
  story.at(at).is_one_of("apAP")
    and story.at(at + 1).spells(".")
    and story.at(at + 2).is_one_of("mM")
    and story.at(at + 3).spells(".")
}

// The token that has the year, if `day` is a figure with a comma and a year after it.
fn Finder.year_of(self, day: Int) -> Int? {
  if @story.at(day).kind is not :number { return none }
  if has_own_year(@story.at(day)) { return day }

  year = @beside(day + 1, :after)
  if @story.at(day + 1).spells(",") and digits(@story.at(year)) == 4 { year } else { none }
}

// With no space after its comma, 3,1941 is one token.
fn has_own_year(day: Token) -> Bool {
  day.text is [.., ',', '0'..='9', '0'..='9', '0'..='9', '0'..='9']
}

// A sum of money is a figure and its sign, as in $5 or 50¢.
fn Finder.sum_start(self, last: Int) -> Int? {
  if @story.at(last).is_currency() { return @figure_beside(last, :before) }

  sign = @beside(last, :before)
  if @story.at(last).kind is :number and @story.at(sign).is_currency() { sign } else { none }
}

fn Finder.sum_end(self, first: Int) -> Int? {
  if @story.at(first).is_currency() { return @figure_beside(first, :after) }

  // The sign may be the next figure's, as in 2 $20 bills.
  sign = @beside(first, :after)
  has_sign = @story.at(sign).is_currency() and @story.at(sign + 1).kind is not :number
  if @story.at(first).kind is :number and has_sign { sign } else { none }
}

fn Finder.figure_beside(self, at: Int, side: Side) -> Int? {
  figure = @beside(at, side)
  if @story.at(figure).kind is :number { figure } else { none }
}

fn Finder.entry_beside(self, list: Entries, at: Int, side: Side) -> Int? {
  list.far_end(@story, @beside(at, side), side)
}

// The next token on one side, looking past one space. A wrapped line's end counts as one, along
// with any spaces around it.
fn Finder.beside(self, at: Int, side: Side) -> Int {
  near = at + side.step()
  var far = near, is_wrapped = false
  while @story.at(far).is_space() {
    if @story.at(far).kind is :wrap { is_wrapped = true }
    far += side.step()
  }

  is_one_space = far == near + side.step() and @story.at(near).text is [' ' | '\u{a0}']
  if is_one_space or is_wrapped { far } else { near }
}

// As in 10--12 or 9 - 5.
pub fn spans_figures(story: Passage, at: Int) -> Bool {
  (left, right) = (story.at(story.previous(at)), story.at(story.next(at)))
  if left.kind is not :number or right.kind is not :number { return false }

  is_tight = not story.at(at - 1).is_space() and not story.at(at + 1).is_space()
  size = story.at(at).size()
  (size == 1 or (size == 2 and is_tight)) and are_alike(left, right)
}

// Whether two hyphens between these figures are a range, as in 10--12, and not a break in the
// sentence, as in 1990--20 years on.
fn are_alike(left: Token, right: Token) -> Bool {
  if digits(left) == 4 and digits(right) == 2 { return value(right) == (value(left) + 1) % 100 }
  (left.size() - right.size()).abs() <= 1
}
