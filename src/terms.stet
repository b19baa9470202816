// Reads the times, dates, percentages and sums of money that a range may have at its ends.

import ./chars { word_set }
import ./entries { Entries }
import ./figures { digits }
import ./style { Sheet }
import ./tokens { Passage, Side, Token }

const named_times = word_set("noon midnight")
const half_days = word_set("am pm")

pub type Term =
  | time        // noon, 12 midnight, 7:30 p.m. or 9am
  | date        // a word of the sheet's calendar, and any figure after it
  | full_date   // March 3, 1941
  | percentage  // 5%
  | money       // $5 or 50¢, and any of the sheet's units after it

pub type Reader { story: Passage, calendar: Entries, units: Entries }

pub fn Reader.new(story: Passage, sheet: Sheet) -> Reader {
  Reader { story, calendar: Entries(sheet.calendar), units: Entries(sheet.units) }
}

// The first token of the term that ends at `last`, if one does.
pub fn Reader.start_of(self, term: Term, last: Int) -> Int? {
  token = @story.at(last)
  match term {
    :time if token.is_in(named_times) => {
      figure = @story.beside(last, :before)
      if is_twelve(@story.at(figure)) { figure } else { last }
    }
    :time if token.is_in(half_days) => @story.figure_beside(last, :before)
    :time if is_dotted_half_day(@story, last - 3) => @story.figure_beside(last - 3, :before)
    :date if token.kind is :number and @entry_beside(@calendar, last, :before) is some(first) =>
      first
    :date => @calendar.far_end(@story, last, :before)
    :full_date => {
      day = if has_own_year(token) { last } else { @story.beside(last, :before) - 1 }
      if @year_of(day) == last { @entry_beside(@calendar, day, :before) } else { none }
    }
    :percentage if token.spells("%") => @story.figure_beside(last, :before)
    :money => @sum_start(last) else {
      unit = try @units.far_end(@story, last, :before)
      return @sum_start(@story.beside(unit, :before))
    }
    :time | :percentage => none
  }
}

// The last token of the term that starts at `first`, if one does.
pub fn Reader.end_of(self, term: Term, first: Int) -> Int? {
  (token, next) = (@story.at(first), @story.beside(first, :after))
  match term {
    :time if token.is_in(named_times) => first
    :time if is_twelve(token) and @story.at(next).is_in(named_times) => next
    :time if token.kind is :number and @story.at(next).is_in(half_days) => next
    :time if token.kind is :number and is_dotted_half_day(@story, next) => next + 3
    :date => {
      word = try @calendar.far_end(@story, first, :after)
      @story.figure_beside(word, :after) else word
    }
    :full_date => {
      word = try @calendar.far_end(@story, first, :after)
      @year_of(@story.beside(word, :after))
    }
    :percentage if token.kind is :number and @story.at(next).spells("%") => next
    :money => {
      sum = try @sum_end(first)
      @entry_beside(@units, sum, :after) else sum
    }
    :time | :percentage => none
  }
}

// From 1 to 12, with or without minutes.
pub fn is_hour(token: Token) -> Bool {
  has_minutes = token.text is [.., ':', '0'..='5', '0'..='9']
  hour = if has_minutes { token.text[..token.size() - 3] } else { token.text }
  token.kind is :number and hour is ['1'..='9'] | ['0', '1'..='9'] | ['1', '0'..='2']
}

fn is_twelve(token: Token) -> Bool { token.spells("12") or token.spells("12:00") }

// Whether a.m. or p.m. starts at `at`.
fn is_dotted_half_day(story: Passage, at: Int) -> Bool {
  story.at(at).is_one_of("apAP")
    and story.at(at + 1).spells(".")
    and story.at(at + 2).is_one_of("mM")
    and story.at(at + 3).spells(".")
}

// The token that has the year, if `day` is a figure with a comma and a year after it.
fn Reader.year_of(self, day: Int) -> Int? {
  if @story.at(day).kind is not :number { return none }
  if has_own_year(@story.at(day)) { return day }

  year = @story.beside(day + 1, :after)
  if @story.at(day + 1).spells(",") and digits(@story.at(year)) == 4 { year } else { none }
}

// With no space after its comma, 3,1941 is one token.
fn has_own_year(day: Token) -> Bool {
  day.text is [.., ',', '0'..='9', '0'..='9', '0'..='9', '0'..='9']
}

// A sum of money is a figure and its sign, as in $5 or 50¢.
fn Reader.sum_start(self, last: Int) -> Int? {
  if @story.at(last).is_currency() { return @story.figure_beside(last, :before) }

  sign = @story.beside(last, :before)
  if @story.at(last).kind is :number and @story.at(sign).is_currency() { sign } else { none }
}

fn Reader.sum_end(self, first: Int) -> Int? {
  if @story.at(first).is_currency() { return @story.figure_beside(first, :after) }

  // The sign may be the next figure's, as in 2 $20 bills.
  sign = @story.beside(first, :after)
  has_sign = @story.at(sign).is_currency() and @story.at(sign + 1).kind is not :number
  if @story.at(first).kind is :number and has_sign { sign } else { none }
}

fn Reader.entry_beside(self, list: Entries, at: Int, side: Side) -> Int? {
  list.far_end(@story, @story.beside(at, side), side)
}
