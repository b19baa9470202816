// Turns tokens, and the role that was chosen for each, into the text that's printed.

import ./tokens { Kind, Token }

// What a token does in its sentence.
pub type Role = as_typed | em_dash | en_dash | opening | closing | apostrophe | prime | tie

// The character that's printed in a token's place. Every other token is printed as it was typed.
table mark_for(kind: Kind, role: Role) -> Char? {
  :hyphens      | :em_dash                => '—'
  :hyphens      | :en_dash                => '–'
  :single_quote | :opening                => '‘'
  :single_quote | :closing or :apostrophe => '’'
  :single_quote | :prime                  => '′'
  :double_quote | :prime                  => '\u{2033}'
  :double_quote | :opening                => '“'
  :double_quote | :closing                => '”'
  _             | _                       => none
}

const no_break_space = '\u{a0}'

// A token, and the character that's printed in place of its text, if one is.
pub data Piece { token: read Token, mark: Char? }

// In characters. Tags take no room.
fn Piece.width(self) -> Size {
  if @mark is none { @token.text.size } else { 1 }
}

fn Piece.ends_run(self) -> Bool {
  @mark is none and @token.kind is :space | :line_break | :paragraph_end
}

// Gives each token its mark. Ties are made from left to right, wherever the run that results is no
// wider than the column.
pub fn compose(story: [Token], roles: [Role], column: Int) -> List<Piece> {
  require roles.size == story.size

  untied = List.filled_by(story.size, at => Piece {
    token: story[at],
    mark: mark_for(story[at].kind, roles[at]),
  })

  var pieces = List<Piece>(), run = 0
  for at, piece in untied {
    is_wanted = roles[at] is :tie and piece.token.kind is :space
    is_tied = is_wanted and run + 1 + first_run_width(untied[at + 1..]) <= column
    chosen = if is_tied { Piece { ..piece, mark: no_break_space } } else { piece }
    run = if chosen.ends_run() { 0 } else { run + chosen.width() }
    pieces.push(chosen)
  }

  pieces
}

fn first_run_width(pieces: [Piece]) -> Int {
  var width = 0
  for piece in pieces {
    if piece.ends_run() { break }
    width += piece.width()
  }

  width
}

pub fn print(pieces: [Piece]) -> List<Char> {
  var printed = List<Char>()
  for piece in pieces {
    printed.extend(piece.token.tags)
    if piece.mark is some(mark) { printed.push(mark) } else { printed.extend(piece.token.text) }
  }

  printed
}
