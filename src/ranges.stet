// Finds the hyphens that mark a range of times, dates or amounts. figures.stet has the rules for
// bare figures.

import ./chars { word_set }
import ./entries { Entries }
import ./style { DashStyle, Sheet }
import ./tokens { Passage, Side }

const named_times = word_set("noon midnight")
const half_days = word_set("am pm")

// What a range has at each of its ends.
type Term = time | date | percentage | money

pub type Finder { story: Passage, calendar: Entries, units: Entries, dashes: DashStyle }

pub fn Finder.new(story: Passage, sheet: Sheet) -> Finder {
  Finder {
    story,
    calendar: Entries(sheet.calendar),
    units: Entries(sheet.units),
    dashes: sheet.dashes,
  }
}

// `at` is a single hyphen.
pub fn Finder.is_range(self, at: Int) -> Bool {
  (left, right) = (@beside(at, :before), @beside(at, :after))
  is_tight = left == at - 1
  if is_tight != (right == at + 1) or @is_bullet(at) { return false }

  Term.all.any(
    term => @term_end(term, right) is some(last)
      and @term_start(term, left) is some(first)
      and not @is_chained(term, first, last, is_tight)
  )
}

// Whether a spaced hyphen between figures may be closed up. It may not in a chain, such as 6-4 -
// 7-5, or across a tab or a special space.
pub fn Finder.is_pair_of_figures(self, at: Int) -> Bool {
  (left, right) = (@story.previous(at), @story.next(at))
  @story.tokens[left + 1..right].all(
    token => token.is_word_space() or token.kind is :hyphens | :wrap
  )
    and not @is_linked_to_figure(left, :before)
    and not @is_linked_to_figure(right, :after)
}

fn Finder.is_linked_to_figure(self, at: Int, side: Side) -> Bool {
  link = @beside(at, side)
  @is_link(link, is_pair_tight: false) and @figure_beside(link, side) is not none
}

// Whether the two terms from `first` to `last` are linked to a third.
fn Finder.is_chained(self, term: Term, first: Int, last: Int, is_tight: Bool) -> Bool {
  (before, after) = (@beside(first, :before), @beside(last, :after))
  (@is_link(before, is_tight) and @term_start(term, @beside(before, :before)) is not none)
    or (@is_link(after, is_tight) and @term_end(term, @beside(after, :after)) is not none)
}

fn Finder.is_link(self, at: Int, is_pair_tight: Bool) -> Bool {
  (mark, left, right) = (@story.at(at), @story.previous(at), @story.next(at))

  // In a chain, a spaced hyphen becomes an em dash and a tight one stays. A second pass has to see
  // the same chain, or it would set the tight one.
  if mark.spells("—") {
    return is_pair_tight and (@dashes is :closed or (left < at - 1 and right > at + 1))
  }

  mark.spells("–") or (mark.spells("-") and not @is_bullet(at))
}

fn Finder.is_bullet(self, hyphen: Int) -> Bool {
  @story.has_line_end(@story.previous(hyphen), hyphen)
}

// The first token of the term that ends at `last`, if one does.
fn Finder.term_start(self, term: Term, last: Int) -> Int? {
  token = @story.at(last)
  match term {
    :time if token.is_in(named_times) => last
    :time if token.is_in(half_days) => @figure_beside(last, :before)
    :time if is_dotted_half_day(@story, last - 3) => @figure_beside(last - 3, :before)
    :date if token.kind is :number and @entry_beside(@calendar, last, :before) is some(first) =>
      first
    :date => @calendar.far_end(@story, last, :before)
    :percentage if token.spells("%") => @figure_beside(last, :before)
    :money =>
      @sum_start(last) else @sum_start(@beside(try @units.far_end(@story, last, :before), :before))
    :time | :percentage => none
  }
}

// The last token of the term that starts at `first`, if one does.
fn Finder.term_end(self, term: Term, first: Int) -> Int? {
  (token, next) = (@story.at(first), @beside(first, :after))
  match term {
    :time if token.is_in(named_times) => first
    :time if token.kind is :number and @story.at(next).is_in(half_days) => next
    :time if token.kind is :number and is_dotted_half_day(@story, next) => next + 3
    :date => {
      word = try @calendar.far_end(@story, first, :after)
      @figure_beside(word, :after) else word
    }
    :percentage if token.kind is :number and @story.at(next).spells("%") => next
    :money => {
      sum = try @sum_end(first)
      @entry_beside(@units, sum, :after) else sum
    }
    :time | :percentage => none
  }
}

// Whether a.m. or p.m. starts at `at`.
fn is_dotted_half_day(story: Passage, at: Int) -> Bool {
  story.at(at).is_one_of("apAP")
    and story.at(at + 1).spells(".")
    and story.at(at + 2).is_one_of("mM")
    and story.at(at + 3).spells(".")
}

// A sum of money is a figure and its sign, as in $5 or 50¢.
fn Finder.sum_start(self, last: Int) -> Int? {
  if @story.at(last).is_currency() { return @figure_beside(last, :before) }

  sign = @beside(last, :before)
  if @story.at(last).kind is :number and @story.at(sign).is_currency() { sign } else { none }
}

fn Finder.sum_end(self, first: Int) -> Int? {
  if @story.at(first).is_currency() { return @figure_beside(first, :after) }

  // The sign may be the next figure's, as in 2 $20 bills.
  sign = @beside(first, :after)
  has_sign = @story.at(sign).is_currency() and @story.at(sign + 1).kind is not :number
  if @story.at(first).kind is :number and has_sign { sign } else { none }
}

fn Finder.figure_beside(self, at: Int, side: Side) -> Int? {
  figure = @beside(at, side)
  if @story.at(figure).kind is :number { figure } else { none }
}

fn Finder.entry_beside(self, list: Entries, at: Int, side: Side) -> Int? {
  list.far_end(@story, @beside(at, side), side)
}

// The next token on one side, looking past one space. A wrapped line's end counts as one, along
// with any spaces around it.
fn Finder.beside(self, at: Int, side: Side) -> Int {
  near = at + side.step()
  var far = near, is_wrapped = false
  while @story.at(far).is_space() {
    if @story.at(far).kind is :wrap { is_wrapped = true }
    far += side.step()
  }

  is_one_space = far == near + side.step() and @story.at(near).text is [' ' | '\u{a0}']
  if is_one_space or is_wrapped { far } else { near }
}
