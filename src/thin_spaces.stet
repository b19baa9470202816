// Finds where a thin space should part a single and a double quote mark. galley.stet prints those
// that the column has room for.

import ./galley { Role }
import ./tokens { Passage }

// For each token, whether a thin space should go right before its text.
pub fn choose(story: Passage, roles: [Role]) -> List<Bool> {
  proved require roles.size == story.tokens.size
  claim result.size == roles.size

  List.filled_by(
    roles.size,
    at => are_single_and_double(printed_mark(story, roles, at - 1), printed_mark(story, roles, at)),
  )
}

table are_single_and_double(first: Char?, second: Char?) -> Bool {
  '‘' or '’' | '“' or '”' => true
  '“' or '”' | '‘' or '’' => true
  _          | _          => false
}

// The character that's printed for a symbol, or in place of a straight quote or hyphens.
fn printed_mark(story: Passage, roles: [Role], at: Int) -> Char? {
  token = try story.tokens.get(at)
  if token.kind is :symbol { token.text[0] } else { galley.mark_for(token.kind, roles[at]) }
}
