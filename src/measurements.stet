// Finds the marks after figures that are always feet or inches, whatever quotation is open.
// trailing.stet judges the others.

import ./chars { word_set }
import ./figures
import ./readings { Weight }
import ./tokens { Passage, Side, Token }

const dimensions = word_set("wide long tall high deep thick")

// As in 12"-wide, or either mark of 6"-8", 8.5" x 11" or 6'2".
pub fn is_certain(story: Passage, mark: Int) -> Bool {
  if weight_after_figure(story, mark) is none { return false }

  (story.at(mark + 1).spells("-") and story.at(mark + 2).is_in(dimensions))
    or are_paired(story, nearest_mark(story, mark, :before), mark)
    or are_paired(story, mark, nearest_mark(story, mark, :after))
}

// Whether the figure that starts at `first` has such a mark.
pub fn starts_at(story: Passage, first: Int) -> Bool {
  mark = nearest_mark(story, first, :after)
  is_certain(story, mark) and figures.start_of(story, mark - 1) == first
}

fn are_paired(story: Passage, first: Int, second: Int) -> Bool {
  one = weight_after_figure(story, first) else return false
  other = weight_after_figure(story, second) else return false
  figure = figures.start_of(story, second - 1)
  if one != other {
    return one is :single
      and figures.part_before(story, figure) == first
      and may_be_inches(story.at(figure))
  }

  joint = story.previous(figure)
  (story.at(joint).spells("-") and figure == first + 2)
    or (story.at(joint).is_one_of("x×") and story.previous(joint) == first)
}

// There are at most two digits before any point or fraction.
fn may_be_inches(figure: Token) -> Bool {
  chars.skip(figure.text, 0, c => c is '0'..='9' | ',' | ':') <= 2
}

// The search stops at the paragraph's end.
fn nearest_mark(story: Passage, from: Int, side: Side) -> Int {
  var at = from + side.step()
  while weight_of(story.at(at)) is none and story.at(at).kind is not :paragraph_end {
    at += side.step()
  }

  at
}

fn weight_after_figure(story: Passage, at: Int) -> Weight? {
  mark = story.at(at)
  if story.at(at - 1).kind is :number and not mark.is_one_of("‘“") { weight_of(mark) } else { none }
}

// A prime counts too, so that a second pass finds the same pairs.
fn weight_of(token: Token) -> Weight? {
  match token.text {
    ['′'] => :single
    ['\u{2033}'] => :double
    else => readings.weight_of(token)
  }
}
