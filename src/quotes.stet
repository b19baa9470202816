// Follows nested quotations through a story, and chooses the role of every quote mark.

part proofs/quotes

import ./elisions
import ./faults { Fault }
import ./galley { Role }
import ./pairing {
  accounts_for_all, answers, heads_next_paragraph, is_gap_or_mark, is_pairing, is_reported,
  opens_partial, paragraph_end, point_at_marks,
}
import ./readings { Weight, is_mark, is_mark_of, may_have_role }
import ./tokens { Passage, Token }
import ./trailing { Fit }

// A quotation that's open. `start` is the index of its opening mark in this paragraph.
type Quotation { weight: Weight, start: Int, spare_closing: SpareClosing? = none }

// A possessive or a measurement, which will close its quotation if no later mark does.
type SpareClosing { at: Int, fit: Fit }

fn Quotation.seems_over(self) -> Bool { @spare_closing?.fit == :good }

// `open` has the outermost quotation first.
type Tracker {
  story: Passage,
  open: List<Quotation> = [],
  spare_opening: SpareOpening? = none,
  faults: List<Fault> = [],
  ends: ProofOnly<List<Int?>>,
}

// The paragraph's latest apostrophe that could be an opening mark, and how many quotations were
// open around it.
type SpareOpening { at: Int, depth: Int }

// The faults are in order. `ends` has the index of the mark that answers each opening mark.
pub data Findings { faults: List<Fault>, ends: ProofOnly<List<Int?>> }

pub fn choose(story: Passage, edit roles: [Role]) -> Findings {
  proved require story.tokens.last()?.kind == :paragraph_end
  proved require roles.size == story.tokens.size and every role in roles { role is :as_typed }
  claim accounts_for_all(story.tokens, roles, result.ends, result.faults)
  claim point_at_marks(result.faults, story.tokens)
  claim every i in 1..result.faults.size { result.faults[i - 1].offset <= result.faults[i].offset }
  claim every at, token in story.tokens {
    if is_mark(token) { may_have_role(token, roles[at]) } else { roles[at] is :as_typed }
  }

  var tracker = Tracker { story, ends: proof_only(story.tokens.map(_ => none)) }, at = 0
  while at < story.tokens.size {
    // Each opening mark so far is answered, reported or still open.
    invariant tracker.is_sound(roles) and tracker.is_pending_at(at)

    // None is open at the end, so by then all are answered or reported.
    invariant at < story.tokens.size or tracker.open.is_empty()

    token = story.tokens[at]
    if token.kind is :paragraph_end {
      at = tracker.next_paragraph(edit roles, at)
    } else {
      if readings.weight_of(token) is some(weight) { tracker.visit(edit roles, at, weight) }
      at += 1
    }
  }

  Findings { faults: (take tracker.faults).sorted_by(fault => fault.offset), ends: tracker.ends }
}

// A speech that goes on is left open at the end of a paragraph, and the next one repeats its
// opening mark, and that of each quotation that goes on inside it. Returns the index after those
// marks.
fn Tracker.next_paragraph(edit self, edit roles: [Role], end: Int) -> Int {
  spec story = (old @story).tokens
  proved require @is_sound(roles) and @is_pending_at(end) and is_read_to(story, roles, end)
  proved require story.get(end)?.kind == :paragraph_end and story.last()?.kind == :paragraph_end
  claim end < result <= story.size
  claim @is_sound(roles) and @is_pending_at(result) and is_read_to(story, roles, result)
  claim result < story.size or @open.is_empty()

  @spare_opening = none
  @end_those_over(edit roles)

  var at = end
  while at < @story.tokens.size and @story.at(at).is_blank() { at += 1 }

  var depth = 0
  while depth < @open.size and @goes_on(@open[depth], at) {
    invariant 0 <= depth <= @open.size
    invariant end < at <= story.size and (depth == 0 or at < story.size)
    invariant @is_sound(roles) and is_read_to(story, roles, at)
    invariant every i in end..at { is_gap_or_mark(story[i]) }
    invariant every i in depth..@open.size { paragraph_end(story, @open[i].start) == end }
    invariant every i in 0..depth {
      @open[i].start < at and paragraph_end(story, @open[i].start) == paragraph_end(story, at)
    }

    @repeat(edit roles, depth, at)
    at = @story.next(at)
    depth += 1
  }

  @end_down_to(edit roles, depth)
  at
}

fn Tracker.end_those_over(edit self, edit roles: [Role]) {
  proved require @is_sound(roles) and @spare_opening is none
  claim @is_sound(roles) and reads_nothing(old roles, roles)
  claim every quotation in @open { (old @open).has(quotation) }

  all = @open.take()
  for index, quotation in all {
    invariant are_open(@story.tokens, roles, @open) and are_open(@story.tokens, roles, all[index..])
    invariant every kept in @open { all[..index].has(kept) }

    invariant every i in 0..roles.size {
      if roles[i] is :opening { (old roles)[i] is :opening }
    }

    invariant every i: Int {
      if (old self).is_settled(i) { @is_settled(i) }
    }

    invariant every i in 0..index { @is_settled(all[i].start) or @open.has(all[i]) }

    if quotation.seems_over() { @end(edit roles, quotation) } else { @open.push(quotation) }
  }
}

// The quotation at `depth` goes on from the mark at `at`.
fn Tracker.repeat(edit self, edit roles: [Role], depth: Int, at: Int) {
  proved require @is_sound(roles) and @spare_opening is none
  proved require 0 <= depth < @open.size and 0 <= at < roles.size and roles[at] is :as_typed
  proved require heads_next_paragraph(@story.tokens, @open[depth].start, at)
  proved require not opens_partial(@story.tokens, @open[depth].start)
  proved require is_mark_of(@story.tokens[at], @open[depth].weight)
    and may_have_role(@story.tokens[at], :opening)
  claim @is_sound(roles) and only_reads(old roles, roles, at)
  claim @open
    == (old @open).with_item_at(depth, Quotation { weight: (old @open)[depth].weight, start: at })

  @answer(edit roles, @open[depth].start, at, :opening)
  @open[depth] = Quotation { weight: @open[depth].weight, start: at }
}

// A partial quotation never does, since a newspaper closes it in its own paragraph.
fn Tracker.goes_on(self, quotation: Quotation, at: Int) -> Bool {
  proved require 0 <= quotation.start < @story.tokens.size
  claim if result {
    @story.tokens.get(at) is some(token)
      and is_mark_of(token, quotation.weight)
      and may_have_role(token, :opening)
      and not opens_partial(@story.tokens, quotation.start)
  }

  if readings.is_partial(@story, quotation.start) { return false }

  mark = @story.at(at)
  is_apostrophe = mark.kind is :single_quote and elisions.read(@story, at) is :is_only(_)
  readings.weight_of(mark) == quotation.weight and not mark.is_one_of("’”") and not is_apostrophe
}

fn Tracker.visit(edit self, edit roles: [Role], at: Int, weight: Weight) {
  proved require @is_ready_for(roles, at, weight) and roles[at] is :as_typed
  claim @is_sound(roles) and only_reads(old roles, roles, at)
  claim @is_pending_at(at + 1)

  match readings.read(@story, roles, at) {
    :opens => @begin(edit roles, at, weight)
    :closes => @close(edit roles, at, weight)
    :opens_or_closes if @awaits_closing(weight) => @close(edit roles, at, weight)
    :opens_or_elides if @awaits_closing(weight) => roles[at] = :apostrophe
    :opens_or_closes | :opens_or_elides => @begin(edit roles, at, weight)
    :may_open => {
      roles[at] = :apostrophe
      if not @is_innermost(:single) { @spare_opening = SpareOpening { at, depth: @open.size } }
    }
    :may_close(role) => {
      roles[at] = role
      @offer_closing(at, weight)
    }
    :is_only(role) => roles[at] = role
  }
}

fn Tracker.is_innermost(self, weight: Weight) -> Bool { @open.last()?.weight == weight }

// The depth of the quotation that a closing mark could end without leaving another unclosed.
fn Tracker.closable(self, weight: Weight) -> Int? {
  innermost = try @open.last()
  depth = if innermost.weight == weight { @open.size - 1 } else { @open.size - 2 }
  is_clear = innermost.weight == weight or innermost.spare_closing is not none
  if is_clear and @open.get(depth)?.weight == weight { depth } else { none }
}

fn Tracker.awaits_closing(self, weight: Weight) -> Bool {
  @closable(weight) is some(depth) and not @open[depth].seems_over()
}

// A quotation keeps the first mark that fits it well, or else the last that fits at all.
fn Tracker.offer_closing(edit self, at: Int, weight: Weight) {
  depth = @closable(weight) else return
  fit = trailing.fit_as_closing(@story, @open[depth].start, at)
  if fit is not :poor and not @open[depth].seems_over() {
    @open[depth].spare_closing = SpareClosing { at, fit }
  }
}

fn Tracker.begin(edit self, edit roles: [Role], at: Int, weight: Weight) {
  proved require @is_sound(roles)
    and 0 <= at < roles.size
    and roles[at] is :as_typed | :apostrophe | :prime
  proved require is_mark_of(@story.tokens[at], weight)
    and may_have_role(@story.tokens[at], :opening)
  proved require @spare_opening?.at != at
    and every quotation in @open { not has_spare_at(quotation, at) }
  claim @is_sound(roles) and only_reads(old roles, roles, at)
  claim every quotation in @open { quotation.start == at or (old @open).has(quotation) }

  // A quotation can't be directly inside one of its own kind, so that one must be over.
  if @is_innermost(weight) { @end_down_to(edit roles, @open.size - 1) }

  roles[at] = :opening
  @open.push(Quotation { weight, start: at })
}

fn Tracker.close(edit self, edit roles: [Role], at: Int, weight: Weight) {
  proved require @is_ready_for(roles, at, weight) and roles[at] is :as_typed
  proved require may_have_role(@story.tokens[at], :closing)
  claim @is_sound(roles) and only_reads(old roles, roles, at)
  claim @is_pending_at(at)

  if weight is :single and @closable(weight) is none {
    if @take_spare_opening() is some(start) {
      @begin(edit roles, start, weight)
    } else if @story.at(at - 1).kind is :word {
      roles[at] = :apostrophe
      return
    }
  }

  depth = if @is_innermost(weight) { @open.size - 1 } else { @open.size - 2 }
  if @open.get(depth)?.weight == weight {
    @end_down_to(edit roles, depth + 1)
    @answer(edit roles, @open[depth].start, at, :closing)
    @open.pop()
  } else {
    roles[at] = :closing
    @faults.push(Fault { offset: @story.at(at).offset, problem: :never_opened })
  }
}

// The spare opening mark can be used only within the quotation that it's in.
fn Tracker.take_spare_opening(edit self) -> Int? {
  spare = try @spare_opening.take()
  is_in_later_one = @open.last() is some(innermost) and innermost.start > spare.at
  if spare.depth == @open.size and not is_in_later_one { spare.at } else { none }
}

// Ends the quotations that are nested more than `depth` deep, which no mark has closed so far.
fn Tracker.end_down_to(edit self, edit roles: [Role], depth: Int) {
  proved require @is_sound(roles) and 0 <= depth <= @open.size
  claim @is_sound(roles) and reads_nothing(old roles, roles)
  claim @open == (old @open)[..depth]
  claim every i in 0..roles.size {
    roles[i] == (old roles)[i] or any quotation in old @open { has_spare_at(quotation, i) }
  }

  while @open.size > depth and @open.pop() is some(quotation) {
    invariant @is_sound(roles) and reads_nothing(old roles, roles)

    @end(edit roles, quotation)
  }
}

fn Tracker.end(edit self, edit roles: [Role], quotation: Quotation) {
  proved require @has_valid_record(roles) and is_open(@story.tokens, roles, quotation)
  claim @has_valid_record(roles) and @is_settled(quotation.start)
  claim every i: Int {
    if (old self).is_settled(i) { @is_settled(i) }
  }

  claim every i in 0..roles.size {
    roles[i] == if has_spare_at(quotation, i) { :closing } else { (old roles)[i] }
  }

  if quotation.spare_closing is some(spare) {
    @answer(edit roles, quotation.start, spare.at, :closing)
  } else {
    @faults.push(Fault { offset: @story.at(quotation.start).offset, problem: :never_closed })
  }
}

// Makes the mark at `end` close or repeat the one at `start`.
fn Tracker.answer(edit self, edit roles: [Role], start: Int, end: Int, role: Role) {
  proved require @has_valid_record(roles) and 0 <= end < roles.size
  proved require roles[end] is :as_typed | :apostrophe | :prime
    and may_have_role(@story.tokens[end], role)
  proved require answers(@story.tokens, roles.with_item_at(end, role), start, end)
  claim @has_valid_record(roles) and @is_settled(start)
  claim every i: Int {
    if (old self).is_settled(i) { @is_settled(i) }
  }

  claim roles == (old roles).with_item_at(end, role)

  roles[end] = role
  @ends = proof_only(@ends.with_item_at(start, end))
}
