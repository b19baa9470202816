// What's promised of the printed copy and its faults. These terms are for claims, and no code uses
// them.

import ./faults { Fault, Problem }
import ./galley { Piece, Role, is_faithful, page_text, tied_runs_fit, ties_all_that_fit }
import ./stories { Story, joined }
import ./tokens { Token }
import ./typeset { SetStory }

// How a story was set: the piece and the role of each token.
pub spec data Working { pieces: List<Piece>, roles: List<Role> }

// A story of the copy, and what became of it.
pub spec data Part { story: Story, set: SetStory }

// The printed text is these tokens in order, each after its tags as they were typed. Only a quote,
// hyphens or a space can differ, so no address does.
pub spec fn keeps_tags_and_addresses(set: SetStory, tokens: [Token]) -> Bool {
  pieces = set.working.pieces
  set.printed == page_text(pieces)
    and pieces.size == tokens.size
    and every at, piece in pieces { piece.token == tokens[at] and is_faithful(piece) }
}

pub spec fn respects_column(set: SetStory, column: Int) -> Bool {
  pieces = set.working.pieces
  set.printed == page_text(pieces)
    and tied_runs_fit(pieces, column)
    and ties_all_that_fit(pieces, set.working.roles, column)
}

pub spec fn printed_in_turn(parts: [Part]) -> [Char] {
  parts.flat_map(part => part.set.printed + part.story.ending)
}

// Each story's faults, with their offsets counted from the start of the copy.
pub spec fn faults_in_turn(parts: [Part]) -> [(Int, Problem)] {
  last = parts.last() else return []
  earlier = parts[..parts.size - 1]
  start = earlier.sum(part => part.story.body.size + part.story.ending.size)
  faults_in_turn(earlier) + last.set.faults.map(fault => (start + fault.offset, fault.problem))
}
