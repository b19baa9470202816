// Follows nested quotations through a story, and chooses the role of every quote mark.

import ./faults { Fault }
import ./galley { Role }
import ./readings { Weight }
import ./tokens { Passage }

// A quotation that's open. `start` is the index of its opening mark in this paragraph.
type Quotation { weight: Weight, start: Int }

// `open` has the outermost quotation first. Single and double ones alternate in it.
type Tracker {
  story: Passage,
  open: List<Quotation> = [],
  spare_opening: SpareOpening? = none,
  faults: List<Fault> = [],
}

// The paragraph's latest apostrophe that could be an opening mark, and how many quotations were
// open around it.
type SpareOpening { at: Int, depth: Int }

// Returns the story's faults, in order.
pub fn choose(story: Passage, edit roles: [Role]) -> List<Fault> {
  var tracker = Tracker { story }, at = 0
  while at < story.tokens.size {
    token = story.tokens[at]
    if token.kind is :paragraph_end {
      at = tracker.next_paragraph(edit roles, at)
    } else {
      if readings.weight_of(token) is some(weight) { tracker.visit(edit roles, at, weight) }
      at += 1
    }
  }

  (take tracker.faults).sorted_by(fault => fault.offset)
}

// A speech that goes on is left open at the end of a paragraph, and the next one repeats its
// opening mark, and that of each quotation that goes on inside it. Returns the index after those
// marks.
fn Tracker.next_paragraph(edit self, edit roles: [Role], paragraph_end: Int) -> Int {
  @spare_opening = none
  var at = paragraph_end
  while at < @story.tokens.size and @story.at(at).is_blank() { at += 1 }

  var depth = 0
  while depth < @open.size and @goes_on(@open[depth], at) {
    roles[at] = :opening
    @open[depth] = Quotation { weight: @open[depth].weight, start: at }
    at = @story.next(at)
    depth += 1
  }

  @end_down_to(depth)
  at
}

fn Tracker.goes_on(self, quotation: Quotation, at: Int) -> Bool {
  mark = @story.at(at)
  readings.weight_of(mark) == quotation.weight and not mark.is_one_of("’”")
}

fn Tracker.visit(edit self, edit roles: [Role], at: Int, weight: Weight) {
  match readings.read(@story, roles, at) {
    :opens => @begin(edit roles, at, weight)
    :closes => @close(edit roles, at, weight)
    :opens_or_closes if @is_innermost(weight) => @close(edit roles, at, weight)
    :opens_or_closes => @begin(edit roles, at, weight)
    :may_open => {
      roles[at] = :apostrophe
      if not @is_innermost(:single) { @spare_opening = SpareOpening { at, depth: @open.size } }
    }
    :is_only(role) => roles[at] = role
  }
}

fn Tracker.is_innermost(self, weight: Weight) -> Bool { @open.last()?.weight == weight }

fn Tracker.begin(edit self, edit roles: [Role], at: Int, weight: Weight) {
  // A quotation can't be directly inside one of its own kind, so that one must be over.
  if @is_innermost(weight) { @end_down_to(@open.size - 1) }

  roles[at] = :opening
  @open.push(Quotation { weight, start: at })
}

fn Tracker.close(edit self, edit roles: [Role], at: Int, weight: Weight) {
  if weight is :single and not @is_innermost(weight) {
    if @take_spare_opening() is some(start) {
      @begin(edit roles, start, weight)
    } else if @story.at(at - 1).kind is :word {
      roles[at] = :apostrophe
      return
    }
  }

  roles[at] = :closing
  if @open.find_last_where(quotation => quotation.weight == weight) is some(depth) {
    @end_down_to(depth + 1)
    @open.pop()
  } else {
    @faults.push(Fault { offset: @story.at(at).offset, problem: :never_opened })
  }
}

// The spare opening mark can be used only within the quotation that it's in.
fn Tracker.take_spare_opening(edit self) -> Int? {
  spare = try @spare_opening.take()
  is_in_later_one = @open.last() is some(innermost) and innermost.start > spare.at
  if spare.depth == @open.size and not is_in_later_one { spare.at } else { none }
}

// Ends the quotations that are nested more than `depth` deep, which no mark has closed.
fn Tracker.end_down_to(edit self, depth: Int) {
  for quotation in @open.split_off(depth) {
    @faults.push(Fault { offset: @story.at(quotation.start).offset, problem: :never_closed })
  }
}
