// Makes the changes that spacing.stet chose. The result has the tokens that a second pass would
// find, so both passes ask for the same ties.

import ./galley { Role }
import ./tokens { Token }

// What becomes of a token.
pub type Change = kept | removed

pub data Respaced { tokens: List<Token>, roles: List<Role> }

// A space that's removed leaves its tags to the next token, so they have to be side by side.
pub fn all_tags(story: [Token]) -> List<Char> {
  var tags = List<Char>()
  for token in story { tags.extend(token.tags) }
  tags
}

pub fn apply(story: [Token], roles: [Role], changes: [Change], tags: [Char]) -> Respaced {
  var respaced = Respaced { tokens: [], roles: [] }
  var start = 0, end = 0  // The tags that no token has taken yet are between these.
  for at, token in story {
    end += token.tags.size
    if changes[at] is :removed { continue }

    respaced.tokens.push(Token(token.kind, tags[start..end], token.text, token.offset))
    respaced.roles.push(roles[at])
    start = end
  }

  respaced
}
