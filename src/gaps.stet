// What respacing a story may change, and what it must leave alone. These terms are for claims, and
// no code uses them.

import ./galley { Role, Tie, is_short_enough }
import ./readings { is_mark, may_have_role }
import ./respacing { Change }
import ./tokens { Kind, Token }

pub spec fn is_gap(token: Token) -> Bool {
  token.kind is :space | :fixed_space and every c in token.text { c is ' ' | '\u{a0}' }
}

pub spec fn is_em_dash(token: Token, role: Role) -> Bool {
  role is :em_dash or (token.kind is :symbol and token.text is ['—'])
}

pub spec fn governs_gaps(story: [Token], roles: [Role], at: Int) -> Bool {
  0 <= at < story.size
    and roles.size == story.size
    and (is_em_dash(story[at], roles[at]) or roles[at] is :range_dash | :range_hyphen)
}

// Whether `at` is a gap, with nothing but gaps and tags between it and `mark`.
pub spec fn is_gap_beside(story: [Token], at: Int, mark: Int) -> Bool {
  at != mark and every i in min(at, mark)..=max(at, mark) {
    i == mark or (0 <= i < story.size and is_gap(story[i]))
  }
}

// Spaces are added only to an em dash, and taken only from beside one or a range's mark.
pub spec fn are_beside_dashes(story: [Token], roles: [Role], changes: [Change]) -> Bool {
  changes.size == roles.size == story.size and every at, change in changes {
    match change {
      :kept => true
      :padded(_, _) => is_em_dash(story[at], roles[at])
      :removed | :cut_to_one(_) => is_gap(story[at]) and any mark in 0..story.size {
        governs_gaps(story, roles, mark) and is_gap_beside(story, at, mark)
      }
    }
  }
}

// A story as a flat list, in which it doesn't matter which token carries a tag.
pub spec type Element = in_tag(Char) | token(Kind, List<Char>, Role, Tie?)

pub spec fn tag_elements(tags: [Char]) -> [Element] { tags.map(c => Element.in_tag(c)) }

pub spec fn elements(story: [Token], roles: [Role], ties: [Tie?]) -> [Element] {
  (some(token), some(role), some(tie)) = (story.last(), roles.last(), ties.last()) else return []
  elements(story[..story.size - 1], roles[..roles.size - 1], ties[..ties.size - 1])
    + tag_elements(token.tags)
    + [Element.token(token.kind, token.text, role, tie)]
}

// The story with its changes made. Every tag stays in its place.
pub spec fn changed_elements(story: [Token], roles: [Role], changes: [Change]) -> [Element] {
  (some(token), some(role), some(change)) =
    (story.last(), roles.last(), changes.last()) else return []
  changed_elements(story[..story.size - 1], roles[..roles.size - 1], changes[..changes.size - 1])
    + tag_elements(token.tags)
    + changed(token, role, change)
}

pub spec fn changed(token: Token, role: Role, change: Change) -> [Element] {
  element = Element.token(token.kind, token.text, role, none)
  tie = Element.token(:space, [' '], :as_typed, :full_space)
  space = Element.token(:space, [' '], :as_typed, none)
  match change {
    :removed => []
    :cut_to_one(is_tie) => [if is_tie { tie } else { space }]
    :kept | :padded(false, false) => [element]
    :padded(true, false) => [tie, element]
    :padded(false, true) => [element, space]
    :padded(true, true) => [tie, element, space]
  }
}

// Whether each token can be printed in its role.
pub spec fn suit(story: [Token], roles: [Role]) -> Bool {
  roles.size == story.size and every at, token in story {
    is_short_enough(token, roles[at])
      and if is_mark(token) {
        may_have_role(token, roles[at])
      } else {
        roles[at] is not :opening | :closing
      }
  }
}
