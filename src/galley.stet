// Turns tokens, and the role that was chosen for each, into the text that's printed.

import ./tokens { Kind, Token }

// What a token does in its sentence.
pub type Role = as_typed | em_dash | en_dash | opening | closing | apostrophe | prime

// The character that's printed in a token's place. Every other token is printed as it was typed.
table mark_for(kind: Kind, role: Role) -> Char? {
  :hyphens      | :em_dash                => '—'
  :hyphens      | :en_dash                => '–'
  :single_quote | :opening                => '‘'
  :single_quote | :closing or :apostrophe => '’'
  :single_quote | :prime                  => '′'
  :double_quote | :prime                  => '\u{2033}'
  :double_quote | :opening                => '“'
  :double_quote | :closing                => '”'
  _             | _                       => none
}

pub fn print(story: [Token], roles: [Role]) -> List<Char> {
  require roles.size == story.size

  var printed = List<Char>()
  for at, token in story {
    printed.extend(token.tags)
    if mark_for(token.kind, roles[at]) is some(mark) {
      printed.push(mark)
    } else {
      printed.extend(token.text)
    }
  }

  printed
}
