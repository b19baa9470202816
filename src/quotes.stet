// Follows nested quotations through a story, and chooses the role of every quote mark.

import ./faults { Fault }
import ./galley { Role }
import ./readings { Weight }
import ./tokens { Passage }

// A quotation that's open. `start` is the index of its opening mark.
type Quotation { weight: Weight, start: Int }

// `open` has the outermost quotation first. Single and double ones alternate in it.
type Tracker { story: Passage, open: List<Quotation> = [], faults: List<Fault> = [] }

// Returns the story's faults, in order.
pub fn choose(story: Passage, edit roles: [Role]) -> List<Fault> {
  var tracker = Tracker { story }
  for at, token in story.tokens {
    if token.kind is :paragraph_end {
      tracker.end_down_to(0)
    } else if readings.weight_of(token) is some(weight) {
      tracker.visit(edit roles, at, weight)
    }
  }

  (take tracker.faults).sorted_by(fault => fault.offset)
}

fn Tracker.visit(edit self, edit roles: [Role], at: Int, weight: Weight) {
  match readings.read(@story, roles, at) {
    :opens => @begin(edit roles, at, weight)
    :closes => @close(edit roles, at, weight)
    :opens_or_closes if @is_innermost(weight) => @close(edit roles, at, weight)
    :opens_or_closes => @begin(edit roles, at, weight)
    :is_only(role) => roles[at] = role
  }
}

fn Tracker.is_innermost(self, weight: Weight) -> Bool { @open.last()?.weight == weight }

fn Tracker.begin(edit self, edit roles: [Role], at: Int, weight: Weight) {
  // A quotation can't be directly inside one of its own kind, so that one must be over.
  if @is_innermost(weight) { @end_down_to(@open.size - 1) }

  roles[at] = :opening
  @open.push(Quotation { weight, start: at })
}

fn Tracker.close(edit self, edit roles: [Role], at: Int, weight: Weight) {
  if weight is :single and not @is_innermost(weight) and @story.at(at - 1).kind is :word {
    roles[at] = :apostrophe
    return
  }

  roles[at] = :closing
  if @open.find_last_where(quotation => quotation.weight == weight) is some(depth) {
    @end_down_to(depth + 1)
    @open.pop()
  } else {
    @faults.push(Fault { offset: @story.at(at).offset, problem: :never_opened })
  }
}

// Ends the quotations that are nested more than `depth` deep, which no mark has closed.
fn Tracker.end_down_to(edit self, depth: Int) {
  for quotation in @open.split_off(depth) {
    @faults.push(Fault { offset: @story.at(quotation.start).offset, problem: :never_closed })
  }
}
