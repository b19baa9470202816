// Makes the changes that spacing.stet chose. The result has the tokens that a second pass would
// find, so both passes ask for the same ties.

import ./galley { Role }
import ./tokens { Token }

// What becomes of a token.
pub type Change =
  | kept
  | removed
  | cut_to_one(is_tie: Bool)           // for ordinary spaces
  | padded(before: Bool, after: Bool)  // for a dash that lacks a space

const one_space: [Char; 1] = [' ']

pub data Respaced { tokens: List<Token>, roles: List<Role> }

// A space that's removed leaves its tags to the next token, so they have to be side by side.
pub fn all_tags(story: [Token]) -> List<Char> {
  var tags = List<Char>()
  for token in story { tags.extend(token.tags) }
  tags
}

pub fn apply(story: [Token], roles: [Role], changes: [Change], tags: [Char]) -> Respaced {
  var respaced = Respaced { tokens: [], roles: [] }
  var start = 0, end = 0  // The tags that no token has taken yet are between these.
  for at, token in story {
    end += token.tags.size
    waiting = tags[start..end]
    match changes[at] {
      :removed => continue
      :kept => respaced.add(token.with_tags(waiting), roles[at])
      :cut_to_one(is_tie) =>
        respaced.add(space(waiting, token.offset), if is_tie { :tie } else { :as_typed })
      :padded(before, after) => {
        if before { respaced.add(space(waiting, token.offset), :tie) }
        respaced.add(token.with_tags(if before { [] } else { waiting }), roles[at])
        if after { respaced.add(space([], token.offset), :as_typed) }
      }
    }

    start = end
  }

  respaced
}

fn Respaced.add(edit self, take token: Token, role: Role) {
  @tokens.push(token)
  @roles.push(role)
}

fn space(tags: [Char], offset: Int) -> Token { Token(:space, tags, one_space, offset) }
