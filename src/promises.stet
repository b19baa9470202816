// What's promised of the printed copy and its faults. These terms are for claims, and no code uses
// them.

import ./faults { Fault, Problem }
import ./galley {
  Piece, Role, is_faithful, page_text, printed_text, tied_runs_fit, ties_all_that_fit,
}
import ./gaps { are_beside_dashes, changed_elements, elements, suit }
import ./pairing { accounts_for_all }
import ./readings { is_mark_of }
import ./respacing { Change, Respaced }
import ./stories { Story }
import ./style { DashStyle }
import ./tokens { Token, are_in_place }
import ./typeset { SetStory }

// How a story was set.
pub spec data Working {
  // For each token that was typed: its role, the mark that answers it, and how it was respaced.
  roles: List<Role>,
  ends: List<Int?>,
  changes: List<Change>,
  respaced: Respaced,
  layout: Layout,
}

// For each token of the respaced story: its piece, and its role once the ties have been asked for.
pub spec data Layout { pieces: List<Piece>, roles: List<Role> }

// A story of the copy, and what became of it.
pub spec data Part { story: Story, set: SetStory }

// The respaced story has the tags of `tokens` in their places, and every token with its role, but
// for the spaces beside a dash.
pub spec fn only_respaces_dashes(set: SetStory, tokens: [Token], dashes: DashStyle) -> Bool {
  (roles, changes, respaced) = (set.working.roles, set.working.changes, set.working.respaced)
  if dashes is :as_typed { return respaced.tokens == tokens and respaced.roles == roles }

  suit(tokens, roles)
    and are_beside_dashes(tokens, roles, changes)
    and elements(respaced.tokens, respaced.roles) == changed_elements(tokens, roles, changes)
}

// The printed text is the respaced tokens in order, each after its tags as they were typed. Only a
// quote, hyphens or a space can differ, so no address does.
pub spec fn keeps_tags_and_addresses(set: SetStory) -> Bool {
  (pieces, tokens) = (set.working.layout.pieces, set.working.respaced.tokens)
  set.printed == page_text(pieces)
    and pieces.size == tokens.size
    and every at, piece in pieces { piece.token == tokens[at] and is_faithful(piece) }
}

pub spec fn respects_column(set: SetStory, column: Int) -> Bool {
  pieces = set.working.layout.pieces
  set.printed == page_text(pieces)
    and tied_runs_fit(pieces, column)
    and ties_all_that_fit(pieces, set.working.layout.roles, column)
    and every at, role in set.working.respaced.roles {
      if role is :tie { set.working.layout.roles.get(at) == :tie }
    }
}

// What's printed as an opening mark has that role, and what has a closing role is printed so.
// Outside an address, no straight quote is left.
pub spec fn shows_role(piece: Piece, role: Role) -> Bool {
  is_single = is_mark_of(piece.token, :single)
  text = printed_text(piece)
  match role {
    :opening => text == [if is_single { '‘' } else { '“' }]
    :closing => text == [if is_single { '’' } else { '”' }]
    else => piece.token.kind is :address
      or every c in text { c is not '‘' | '“' | '\'' | '"' | '`' }
  }
}

// `tokens` are those of `story`. A fault's offset has to be where its mark was typed.
pub spec fn reports_unclosed(set: SetStory, story: [Char], tokens: [Token]) -> Bool {
  working = set.working
  accounts_for_all(tokens, working.roles, working.ends, set.faults)
    and are_in_place(tokens, story)
    and working.layout.pieces.size == working.respaced.roles.size
    and every at, piece in working.layout.pieces { shows_role(piece, working.respaced.roles[at]) }
}

pub spec fn printed_in_turn(parts: [Part]) -> [Char] {
  parts.flat_map(part => part.set.printed + part.story.ending)
}

// Each story's faults, with their offsets counted from the start of the copy.
pub spec fn faults_in_turn(parts: [Part]) -> [(Int, Problem)] {
  last = parts.last() else return []
  earlier = parts[..parts.size - 1]
  start = earlier.sum(part => part.story.body.size + part.story.ending.size)
  faults_in_turn(earlier) + last.set.faults.map(fault => (start + fault.offset, fault.problem))
}
