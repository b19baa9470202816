// What's promised of the printed copy and its faults. These terms are for claims, and no code uses
// them.

import ./faults { Fault, Problem }
import ./galley {
  Piece, Role, is_faithful, page_text, printed_text, tied_runs_fit, ties_all_that_fit,
}
import ./pairing { accounts_for_all }
import ./readings { is_mark_of }
import ./stories { Story }
import ./tokens { Token, are_in_place }
import ./typeset { SetStory }

// How a story was set: the piece and the role of each token, and the mark that answers it.
pub spec data Working { pieces: List<Piece>, roles: List<Role>, ends: List<Int?> }

// A story of the copy, and what became of it.
pub spec data Part { story: Story, set: SetStory }

// The printed text is these tokens in order, each after its tags as they were typed. Only a quote,
// hyphens or a space can differ, so no address does.
pub spec fn keeps_tags_and_addresses(set: SetStory, tokens: [Token]) -> Bool {
  pieces = set.working.pieces
  set.printed == page_text(pieces)
    and pieces.size == tokens.size
    and every at, piece in pieces { piece.token == tokens[at] and is_faithful(piece) }
}

pub spec fn respects_column(set: SetStory, column: Int) -> Bool {
  pieces = set.working.pieces
  set.printed == page_text(pieces)
    and tied_runs_fit(pieces, column)
    and ties_all_that_fit(pieces, set.working.roles, column)
}

// What's printed as an opening mark has that role, and what has a closing role is printed so.
// Outside an address, no straight quote is left.
pub spec fn shows_role(piece: Piece, role: Role) -> Bool {
  is_single = is_mark_of(piece.token, :single)
  text = printed_text(piece)
  match role {
    :opening => text == [if is_single { '‘' } else { '“' }]
    :closing => text == [if is_single { '’' } else { '”' }]
    else => piece.token.kind is :address
      or every c in text { c is not '‘' | '“' | '\'' | '"' | '`' }
  }
}

// `tokens` are those of `story`. A fault's offset has to be where its mark was typed.
pub spec fn reports_unclosed(set: SetStory, story: [Char], tokens: [Token]) -> Bool {
  working = set.working
  accounts_for_all(tokens, working.roles, working.ends, set.faults)
    and are_in_place(tokens, story)
    and working.pieces.size == tokens.size
    and every at, piece in working.pieces { shows_role(piece, working.roles[at]) }
}

pub spec fn printed_in_turn(parts: [Part]) -> [Char] {
  parts.flat_map(part => part.set.printed + part.story.ending)
}

// Each story's faults, with their offsets counted from the start of the copy.
pub spec fn faults_in_turn(parts: [Part]) -> [(Int, Problem)] {
  last = parts.last() else return []
  earlier = parts[..parts.size - 1]
  start = earlier.sum(part => part.story.body.size + part.story.ending.size)
  faults_in_turn(earlier) + last.set.faults.map(fault => (start + fault.offset, fault.problem))
}
