// Follows nested quotations through a story, and chooses the role of every quote mark.

import ./faults { Fault }
import ./galley { Role }
import ./readings { Weight }
import ./tokens { Passage }
import ./trailing { Fit }

// A quotation that's open. `start` is the index of its opening mark in this paragraph.
type Quotation { weight: Weight, start: Int, spare_closing: SpareClosing? = none }

// A possessive or a measurement, which will close its quotation if no later mark does.
type SpareClosing { at: Int, fit: Fit }

fn Quotation.seems_over(self) -> Bool { @spare_closing?.fit == :good }

// `open` has the outermost quotation first.
type Tracker {
  story: Passage,
  open: List<Quotation> = [],
  spare_opening: SpareOpening? = none,
  faults: List<Fault> = [],
}

// The paragraph's latest apostrophe that could be an opening mark, and how many quotations were
// open around it.
type SpareOpening { at: Int, depth: Int }

// Returns the story's faults, in order.
pub fn choose(story: Passage, edit roles: [Role]) -> List<Fault> {
  var tracker = Tracker { story }, at = 0
  while at < story.tokens.size {
    token = story.tokens[at]
    if token.kind is :paragraph_end {
      at = tracker.next_paragraph(edit roles, at)
    } else {
      if readings.weight_of(token) is some(weight) { tracker.visit(edit roles, at, weight) }
      at += 1
    }
  }

  (take tracker.faults).sorted_by(fault => fault.offset)
}

// A speech that goes on is left open at the end of a paragraph, and the next one repeats its
// opening mark, and that of each quotation that goes on inside it. Returns the index after those
// marks.
fn Tracker.next_paragraph(edit self, edit roles: [Role], paragraph_end: Int) -> Int {
  @spare_opening = none
  for quotation in @open.take() {
    if quotation.seems_over() { @end(edit roles, quotation) } else { @open.push(quotation) }
  }

  var at = paragraph_end
  while at < @story.tokens.size and @story.at(at).is_blank() { at += 1 }

  var depth = 0
  while depth < @open.size and @goes_on(@open[depth], at) {
    roles[at] = :opening
    @open[depth] = Quotation { weight: @open[depth].weight, start: at }
    at = @story.next(at)
    depth += 1
  }

  @end_down_to(edit roles, depth)
  at
}

fn Tracker.goes_on(self, quotation: Quotation, at: Int) -> Bool {
  mark = @story.at(at)
  readings.weight_of(mark) == quotation.weight and not mark.is_one_of("’”")
}

fn Tracker.visit(edit self, edit roles: [Role], at: Int, weight: Weight) {
  match readings.read(@story, roles, at) {
    :opens => @begin(edit roles, at, weight)
    :closes => @close(edit roles, at, weight)
    :opens_or_closes if @awaits_closing(weight) => @close(edit roles, at, weight)
    :opens_or_closes => @begin(edit roles, at, weight)
    :may_open => {
      roles[at] = :apostrophe
      if not @is_innermost(:single) { @spare_opening = SpareOpening { at, depth: @open.size } }
    }
    :may_close(role) => {
      roles[at] = role
      @offer_closing(at, weight)
    }
    :is_only(role) => roles[at] = role
  }
}

fn Tracker.is_innermost(self, weight: Weight) -> Bool { @open.last()?.weight == weight }

// The depth of the quotation that a closing mark could end without leaving another unclosed.
fn Tracker.closable(self, weight: Weight) -> Int? {
  innermost = try @open.last()
  depth = if innermost.weight == weight { @open.size - 1 } else { @open.size - 2 }
  is_clear = innermost.weight == weight or innermost.spare_closing is not none
  if is_clear and @open.get(depth)?.weight == weight { depth } else { none }
}

fn Tracker.awaits_closing(self, weight: Weight) -> Bool {
  @closable(weight) is some(depth) and not @open[depth].seems_over()
}

// A quotation keeps the first mark that fits it well, or else the last that fits at all.
fn Tracker.offer_closing(edit self, at: Int, weight: Weight) {
  depth = @closable(weight) else return
  fit = trailing.fit_as_closing(@story, @open[depth].start, at)
  if fit is not :poor and not @open[depth].seems_over() {
    @open[depth].spare_closing = SpareClosing { at, fit }
  }
}

fn Tracker.begin(edit self, edit roles: [Role], at: Int, weight: Weight) {
  // A quotation can't be directly inside one of its own kind, so that one must be over.
  if @is_innermost(weight) { @end_down_to(edit roles, @open.size - 1) }

  roles[at] = :opening
  @open.push(Quotation { weight, start: at })
}

fn Tracker.close(edit self, edit roles: [Role], at: Int, weight: Weight) {
  if weight is :single and @closable(weight) is none {
    if @take_spare_opening() is some(start) {
      @begin(edit roles, start, weight)
    } else if @story.at(at - 1).kind is :word {
      roles[at] = :apostrophe
      return
    }
  }

  roles[at] = :closing
  depth = if @is_innermost(weight) { @open.size - 1 } else { @open.size - 2 }
  if @open.get(depth)?.weight == weight {
    @end_down_to(edit roles, depth + 1)
    @open.pop()
  } else {
    @faults.push(Fault { offset: @story.at(at).offset, problem: :never_opened })
  }
}

// The spare opening mark can be used only within the quotation that it's in.
fn Tracker.take_spare_opening(edit self) -> Int? {
  spare = try @spare_opening.take()
  is_in_later_one = @open.last() is some(innermost) and innermost.start > spare.at
  if spare.depth == @open.size and not is_in_later_one { spare.at } else { none }
}

// Ends the quotations that are nested more than `depth` deep, which no mark has closed so far.
fn Tracker.end_down_to(edit self, edit roles: [Role], depth: Int) {
  for quotation in @open.split_off(depth) { @end(edit roles, quotation) }
}

fn Tracker.end(edit self, edit roles: [Role], quotation: Quotation) {
  if quotation.spare_closing is some(spare) {
    roles[spare.at] = :closing
  } else {
    @faults.push(Fault { offset: @story.at(quotation.start).offset, problem: :never_closed })
  }
}
