// Finds where a thin space should part a single and a double quote mark. galley.stet prints those
// that the column has room for.

import ./galley { Role }
import ./tokens { Passage }

// For each token, whether a thin space should go right before its text, or in its place if it's a
// space.
pub fn choose(story: Passage, roles: [Role]) -> List<Bool> {
  proved require roles.size == story.tokens.size
  claim result.size == roles.size

  List.filled_by(roles.size, at => {
    if not is_between_marks(story, roles, at) { return touches_mark(story, roles, at) }
    roles[at - 1] == roles[at + 1] and roles[at + 1] is :opening | :closing
  })
}

// Whether a single and a double mark meet right before `at`.
fn touches_mark(story: Passage, roles: [Role], at: Int) -> Bool {
  are_single_and_double(printed_mark(story, roles, at - 1), printed_mark(story, roles, at))
}

// Whether `at` is one ordinary space, with a single mark on one side and a double on the other.
fn is_between_marks(story: Passage, roles: [Role], at: Int) -> Bool {
  story.at(at).text is [' ']
    and are_single_and_double(
      printed_mark(story, roles, at - 1),
      printed_mark(story, roles, at + 1),
    )
}

table are_single_and_double(first: Char?, second: Char?) -> Bool {
  '‘' or '’' | '“' or '”' => true
  '“' or '”' | '‘' or '’' => true
  _          | _          => false
}

// The character that's printed for a symbol, or in place of a straight quote or hyphens.
fn printed_mark(story: Passage, roles: [Role], at: Int) -> Char? {
  token = try story.tokens.get(at)
  if token.kind is :symbol { token.text[0] } else { galley.mark_for(token.kind, roles[at]) }
}
