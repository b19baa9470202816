// Reads a single mark that starts a word. It may open a quotation, or stand for something that's
// left out, as in '90s and 'em.

import ./chars { word_set }
import ./figures
import ./measurements
import ./readings { Reading }
import ./tokens { Passage, Token }

const clipped_words =
  word_set("tis twas twere twill twould em im til neath tween nuff scuse burbs n")

const clipped_or_whole_words = word_set("cause cos cuz till bout round hood sup er")
const before_letters = word_set("letter the an capital lowercase")
const ordinal_endings = word_set("st nd rd th")
const before_years = word_set("the a an in of since by from until and or his her their my our")
const determiners = word_set("the a an his her their my our")
const counted_words = word_set("seconds minutes hours days weeks months years percent times out")

pub fn read(story: Passage, at: Int) -> Reading {
  if figures.digits(story.at(at + 1)) == 2 { return read_year(story, at) }
  if is_clipped_and(story, at) { return :is_only(:apostrophe) }

  word = story.at(at + 1)
  if word.is_in(clipped_or_whole_words) {
    starts_speech = word.is_capitalized() and story.at(story.previous(at)).is_one_of(",:")
    return if starts_speech { :opens } else { :may_open }
  }

  if word.is_in(clipped_words) { :may_open } else { :opens }
}

// For a mark after punctuation, as in the '80s,'90s. A figure in another style is a footnote's.
pub fn may_shorten(story: Passage, at: Int) -> Bool {
  story.at(at + 1).tags.is_empty() and read(story, at) is not :opens
}

// Whether the mark is the first of those in rock 'n' roll, and not in the letter 'n'.
pub fn is_clipped_and(story: Passage, at: Int) -> Bool {
  before = story.at(story.previous(at))
  story.at(at + 1).is_one_of("nN")
    and readings.weight_of(story.at(at + 2)) == :single
    and story.at(story.next(at + 2)).kind is :word
    and before.kind is :word
    and not before.is_in(before_letters)
}

fn read_year(story: Passage, at: Int) -> Reading {
  if story.at(at + 2).is_one_of("sS") { return :is_only(:apostrophe) }
  if may_end_title(story, at) { return :opens_or_elides }

  is_no_year = story.at(at + 2).is_in(ordinal_endings)
    or measurements.starts_size(story, at + 1)
    or is_short_title(story, at)
  if is_no_year { :opens } else { :may_open }
}

// As in 'Spirit of '76' or 'Woodstock '99'.
fn may_end_title(story: Passage, at: Int) -> Bool {
  before = story.at(story.previous(at))
  story.at(at + 2).kind is :single_quote
    and story.at(at + 3).kind is not :word
    and not before.is_in(determiners)
    and (before.is_capitalized() or before.is_in(before_years))
}

const longest_title = 4  // in words and figures after the number

// '24', '60 Minutes' and '12 Monkeys' are titles, but the '69 Mets' win has two apostrophes.
fn is_short_title(story: Passage, at: Int) -> Bool {
  var words = List<Token>(), end = story.next(at + 1)
  for _ in 0..longest_title {
    if story.at(end).kind is not :word | :number { break }
    if story.at(end).kind is :word { words.push(story.at(end)) }
    end = story.next(end)
  }

  if story.at(end).kind is not :single_quote or story.at(end + 1).kind is :word { return false }

  first = words.first() else return end == at + 2
  first.is_in(counted_words)
    or (words.all(word => word.is_capitalized())
      and not story.at(story.previous(at)).is_in(before_years))
}
