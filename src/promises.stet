// What's promised of the printed copy and its faults. These terms are for claims, and no code uses
// them.

import ./faults { Fault, Problem }
import ./galley {
  Piece, Role, Tie, is_faithful, page_text, printed_text, has_thin_space, tied_runs_fit,
  ties_all_that_fit,
}
import ./gaps { are_beside_dashes, changed_elements, elements, suit }
import ./pairing { accounts_for_all }
import ./readings { is_mark_of }
import ./respacing { Change, Respaced }
import ./stories { Story }
import ./style { DashStyle, QuoteStyle, Sheet }
import ./tokens { Token, are_in_place }
import ./typeset { SetStory }

// How a story was set.
pub spec data Working {
  // For each token that was typed: its role, the mark that answers it, and how it was respaced.
  roles: List<Role>,
  ends: List<Int?>,
  changes: List<Change>,
  respaced: Respaced,
  layout: Layout,
}

// For each token of the respaced story: its piece, and the tie that was asked for there.
pub spec data Layout { pieces: List<Piece>, ties: List<Tie?> }

// A story of the copy, and what became of it.
pub spec data Part { story: Story, set: SetStory }

// The respaced story has the tags of `tokens` in their places, and every token with its role, but
// for the spaces beside a dash.
pub spec fn only_respaces_dashes(set: SetStory, tokens: [Token], dashes: DashStyle) -> Bool {
  (roles, changes, respaced) = (set.working.roles, set.working.changes, set.working.respaced)
  if dashes is :as_typed { return respaced.tokens == tokens and respaced.roles == roles }

  suit(tokens, roles)
    and are_beside_dashes(tokens, roles, changes)
    and elements(respaced.tokens, respaced.roles, respaced.ties)
      == changed_elements(tokens, roles, changes)
}

// The printed text is the respaced tokens in order, each after its tags as they were typed. Only a
// quote, hyphens or a space can differ, so no address does. A token may have a thin space before
// it.
pub spec fn keeps_tags_and_addresses(set: SetStory) -> Bool {
  (pieces, tokens) = (set.working.layout.pieces, set.working.respaced.tokens)
  set.printed == page_text(pieces)
    and pieces.size == tokens.size
    and every at, piece in pieces { piece.token == tokens[at] and is_faithful(piece) }
}

// The ties that are asked for include those before spaced dashes.
pub spec fn respects_column(set: SetStory, column: Int) -> Bool {
  (pieces, ties) = (set.working.layout.pieces, set.working.layout.ties)
  set.printed == page_text(pieces)
    and tied_runs_fit(pieces, column)
    and ties_all_that_fit(pieces, ties, column)
    and set.working.respaced.ties.size == ties.size
    and every at, tie in set.working.respaced.ties { tie is none or ties[at] == tie }
}

// A thin space is added only between a single and a double curly mark, and replaces a space only
// between two that also face the same way.
pub spec fn only_parts_marks(pieces: [Piece], quotes: QuoteStyle) -> Bool {
  every at, piece in pieces {
    (if has_thin_space(piece) { quotes is :thin })
      and (if piece.is_parted { at > 0 and are_unlike_marks(pieces[at - 1], piece) })
      and if piece.mark == '\u{202f}' {
        0 < at < pieces.size - 1
          and are_unlike_marks(pieces[at - 1], pieces[at + 1])
          and (printed_text(pieces[at - 1]) is ['‘' | '“'])
            == (printed_text(pieces[at + 1]) is ['‘' | '“'])
      }
  }
}

// A thin space is asked for wherever a single and a double curly mark touch, unless the sheet has a
// word in which they may.
pub spec fn parts_all_marks(layout: Layout, sheet: Sheet) -> Bool {
  if sheet.quotes is :thin and has_no_word_with_marks(sheet) {
    layout.ties.size == layout.pieces.size and every at in 1..layout.pieces.size {
      if are_unlike_marks(layout.pieces[at - 1], layout.pieces[at]) {
        layout.ties[at] == :thin_before
      }
    }
  }
}

pub spec fn has_no_word_with_marks(sheet: Sheet) -> Bool {
  (every word in sheet.labels { not word.contains("'''") })
    and (every word in sheet.calendar { not word.contains("'''") })
    and every word in sheet.units { not word.contains("'''") }
}

spec fn are_unlike_marks(first: Piece, second: Piece) -> Bool {
  (one, other) = (printed_text(first), printed_text(second))
  first.token.kind is not :address
    and second.token.kind is not :address
    and ((one is ['‘' | '’'] and other is ['“' | '”'])
      or (one is ['“' | '”'] and other is ['‘' | '’']))
}

// What's printed as an opening mark has that role, and what has a closing role is printed so.
// Outside an address, no straight quote is left.
pub spec fn shows_role(piece: Piece, role: Role) -> Bool {
  is_single = is_mark_of(piece.token, :single)
  text = printed_text(piece)
  match role {
    :opening => text == [if is_single { '‘' } else { '“' }]
    :closing => text == [if is_single { '’' } else { '”' }]
    else => piece.token.kind is :address
      or every c in text { c is not '‘' | '“' | '\'' | '"' | '`' }
  }
}

// `tokens` are those of `story`. A fault's offset has to be where its mark was typed.
pub spec fn reports_unclosed(set: SetStory, story: [Char], tokens: [Token]) -> Bool {
  working = set.working
  accounts_for_all(tokens, working.roles, working.ends, set.faults)
    and are_in_place(tokens, story)
    and working.layout.pieces.size == working.respaced.roles.size
    and every at, piece in working.layout.pieces { shows_role(piece, working.respaced.roles[at]) }
}

pub spec fn printed_in_turn(parts: [Part]) -> [Char] {
  parts.flat_map(part => part.set.printed + part.story.ending)
}

// Each story's faults, with their offsets counted from the start of the copy.
pub spec fn faults_in_turn(parts: [Part]) -> [(Int, Problem)] {
  last = parts.last() else return []
  earlier = parts[..parts.size - 1]
  start = earlier.sum(part => part.story.body.size + part.story.ending.size)
  faults_in_turn(earlier) + last.set.faults.map(fault => (start + fault.offset, fault.problem))
}
