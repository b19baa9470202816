// Makes the changes that spacing.stet chose. The result has the tokens that a second pass would
// find, so both passes ask for the same ties.

import ./galley { Role, Tie, may_take_all }
import ./gaps { are_beside_dashes, changed_elements, elements, suit, tag_elements }
import ./punctuation { wording }
import ./tokens { Token, typed_text }

// What becomes of a token.
pub type Change =
  | kept
  | removed
  | cut_to_one(is_tie: Bool)           // for ordinary spaces
  | padded(before: Bool, after: Bool)  // for a dash that lacks a space

const one_space: [Char; 1] = [' ']

// Each token has a role, and the space before a spaced dash has a tie.
pub data Respaced { tokens: List<Token>, roles: List<Role>, ties: List<Tie?> }

pub spec fn has_only_full_ties(story: Respaced) -> Bool {
  may_take_all(story.tokens, story.ties)
    and every tie in story.ties { tie is none | some(:full_space) }
}

pub fn unchanged(take tokens: List<Token>, take roles: List<Role>) -> Respaced {
  ties = List<Tie?>.filled(tokens.size, none)
  Respaced { tokens, roles, ties }
}

// A space that's removed leaves its tags to the next token, so they have to be side by side.
pub fn all_tags(story: [Token]) -> List<Char> {
  claim result == story.flat_map(token => token.tags)

  var tags = List<Char>()
  for token in story { tags.extend(token.tags) }
  tags
}

pub fn apply(story: [Token], roles: [Role], changes: [Change], tags: [Char]) -> Respaced {
  proved require suit(story, roles) and are_beside_dashes(story, roles, changes)
  proved require story.last()?.kind == :paragraph_end
  proved require tags == story.flat_map(token => token.tags)
  claim suit(result.tokens, result.roles)
  claim has_only_full_ties(result)
  claim result.tokens.last()?.kind == :paragraph_end
  claim elements(result.tokens, result.roles, result.ties)
    == changed_elements(story, roles, changes)
  claim wording(typed_text(result.tokens)) == wording(typed_text(story))

  var respaced = Respaced { tokens: [], roles: [], ties: [] }
  respaced.tokens.reserve(story.size)

  var start = 0, end = 0  // The tags that no token has taken yet are between these.
  for at, token in story {
    invariant 0 <= start <= end and end == story[..at].flat_map(each => each.tags).size
    invariant start == end or (at > 0 and changes[at - 1] is :removed)
    invariant suit(respaced.tokens, respaced.roles)
    invariant has_only_full_ties(respaced)
    invariant elements(respaced.tokens, respaced.roles, respaced.ties)
        + tag_elements(tags[start..end])
      == changed_elements(story[..at], roles[..at], changes[..at])
    invariant wording(typed_text(respaced.tokens)) + wording(tags[start..end])
      == wording(typed_text(story[..at]))

    end += token.tags.size
    prove tags[start..end] == tags[start..end - token.tags.size] + token.tags
    if changes[at] is :removed { continue }

    respaced.add_changed(token.with_tags(tags[start..end]), roles[at], changes[at])
    start = end
  }

  respaced
}

fn Respaced.add_changed(edit self, take token: Token, role: Role, change: Change) {
  proved require change is not :removed and @roles.size == @ties.size == @tokens.size
  proved require if change is :cut_to_one(_) { gaps.is_gap(token) }
  claim elements(@tokens, @roles, @ties)
    == elements(old @tokens, old @roles, old @ties)
      + tag_elements(token.tags)
      + gaps.changed(token, role, change)
  claim wording(typed_text(@tokens))
    == wording(typed_text(old @tokens)) + wording(token.tags) + wording(token.text)

  match change {
    :removed => {}
    :kept => @add(token, role)
    :cut_to_one(is_tie) =>
      @add(space(token.tags, token.offset), :as_typed, if is_tie { :full_space } else { none })
    :padded(before, after) => {
      if before {
        @add(space(token.tags, token.offset), :as_typed, :full_space)
      }

      @add(if before { token.with_tags([]) } else { token }, role)
      if after { @add(space([], token.offset), :as_typed) }
    }
  }
}

fn Respaced.add(edit self, take token: Token, role: Role, tie: Tie? = none) {
  proved require @roles.size == @ties.size == @tokens.size
  claim elements(@tokens, @roles, @ties)
    == elements(old @tokens, old @roles, old @ties)
      + tag_elements(token.tags)
      + [gaps.Element.token(token.kind, token.text, role, tie)]

  @tokens.push(token)
  @roles.push(role)
  @ties.push(tie)
}

pub fn space(tags: [Char], offset: Int) -> Token { Token(:space, tags, one_space, offset) }
