// Turns tokens, and the role that was chosen for each, into the text that's printed.

import ./tokens { Kind, Token, typed_text }
import ./punctuation { is_set_from, may_become, wording }

// What a token does in its sentence.
pub type Role =
  | as_typed
  | em_dash
  | en_dash
  | range_dash    // the mark of a range that loses its spaces
  | range_hyphen  // the same, where a paper keeps the hyphen
  | opening
  | closing
  | apostrophe
  | prime
  | tie

// The character that's printed in a token's place. Every other token is printed as it was typed.
pub table mark_for(kind: Kind, role: Role) -> Char? {
  :hyphens      | :em_dash                => '—'
  :hyphens      | :en_dash or :range_dash => '–'
  :single_quote | :opening                => '‘'
  :single_quote | :closing or :apostrophe => '’'
  :single_quote | :prime                  => '′'
  :double_quote | :prime                  => '\u{2033}'
  :double_quote | :opening                => '“'
  :double_quote | :closing                => '”'
  _             | _                       => none
}

const no_break_space = '\u{a0}'
const thin_space = '\u{202f}'

// A token, and the character that's printed in place of its text, if one is. If it `is_parted`, a
// thin space is added between its tags and its text.
pub data Piece { token: read Token, mark: Char?, is_parted: Bool = false }

// In characters. Only a tag that stands for one takes room.
fn Piece.width(self) -> Int {
  own = if @mark is none and @token.kind is not :coded { @token.text.size } else { 1 }
  if @is_parted { own + 1 } else { own }
}

fn Piece.ends_run(self) -> Bool {
  @mark is none and @token.kind is :space | :wrap | :line_break | :paragraph_end
}

// Only quotes, hyphens and spaces are replaced, and only by their own marks. So an address never
// is.
pub spec fn is_faithful(piece: Piece) -> Bool {
  if piece.mark is some(mark) {
    piece.token.kind is :single_quote | :double_quote | :hyphens | :space
      and (may_become(piece.token.text, mark) or (piece.token.text is [' '] and mark == '\u{202f}'))
  }
}

// A dash takes the place of up to three hyphens, and a tie of one space.
pub spec fn is_short_enough(token: Token, role: Role) -> Bool {
  match role {
    :em_dash | :en_dash => token.text is ['-'] | ['-', '-'] | ['-', '-', '-']
    :range_dash | :range_hyphen => token.text is ['-']
    :tie => token.text is [' ']
    :as_typed | :opening | :closing | :apostrophe | :prime => true
  }
}

// A thin space takes the place of one space, or goes before a mark.
pub spec fn may_take_thin_space(token: Token) -> Bool {
  (token.kind is :space and token.text is [' '])
    or token.kind is :single_quote | :double_quote | :symbol
}

// Tags are always printed as they were typed.
pub spec fn page_text(pieces: [Piece]) -> [Char] {
  pieces.flat_map(piece => piece.token.tags + added_text(piece) + printed_text(piece))
}

spec fn added_text(piece: Piece) -> [Char] {
  if piece.is_parted { ['\u{202f}'] } else { [] }
}

pub spec fn has_thin_space(piece: Piece) -> Bool { piece.is_parted or piece.mark == '\u{202f}' }

// The width of the run that the pieces end with.
spec fn last_run_width(pieces: [Piece]) -> Int {
  claim result >= 0

  last = pieces.last() else return 0
  if is_break(last) {
    0
  } else {
    last_run_width(pieces[..pieces.size - 1]) + printed_width(last)
  }
}

spec fn last_run_is_tied(pieces: [Piece]) -> Bool {
  last = pieces.last() else return false
  is_tie = last.mark == '\u{a0}' or has_thin_space(last)
  not is_break(last) and (is_tie or last_run_is_tied(pieces[..pieces.size - 1]))
}

// The width of the run that the pieces start with.
spec fn next_run_width(pieces: [Piece]) -> Int {
  claim result >= 0

  first = pieces.first() else return 0
  if is_break(first) { 0 } else { printed_width(first) + next_run_width(pieces[1..]) }
}

pub spec fn printed_text(piece: Piece) -> [Char] {
  if piece.mark is some(mark) { [mark] } else { piece.token.text }
}

spec fn printed_width(piece: Piece) -> Int {
  added_text(piece).size + if piece.token.kind is :coded { 1 } else { printed_text(piece).size }
}

spec fn is_break(piece: Piece) -> Bool {
  piece.mark is none and piece.token.kind is :space | :wrap | :line_break | :paragraph_end
}

// Wherever you stop reading, a run that has a tie or a thin space in it hasn't outgrown the column.
pub spec fn tied_runs_fit(pieces: [Piece], column: Int) -> Bool {
  every end in 0..=pieces.size {
    if last_run_is_tied(pieces[..end]) { last_run_width(pieces[..end]) <= column }
  }
}

// A tie that's asked for is refused only if its run would be too wide.
pub spec fn ties_all_that_fit(pieces: [Piece], roles: [Role], column: Int) -> Bool {
  roles.size == pieces.size and every at, piece in pieces {
    if roles[at] is :tie and piece.token.kind is :space and piece.mark != '\u{a0}' {
      last_run_width(pieces[..at]) + 1 + next_run_width(pieces[at + 1..]) > column
    }
  }
}

// The same goes for a thin space, which is added before a mark or takes a space's place.
pub spec fn thins_all_that_fit(pieces: [Piece], wants_thin: [Bool], column: Int) -> Bool {
  wants_thin.size == pieces.size and every at, piece in pieces {
    if wants_thin[at] and lacks_tie(piece) {
      last_run_width(pieces[..at]) + 1 + next_run_width(pieces[after_tie(piece, at)..]) > column
    }
  }
}

spec fn lacks_tie(piece: Piece) -> Bool {
  if piece.token.kind is :space { piece.mark is none } else { not piece.is_parted }
}

spec fn after_tie(piece: Piece, at: Int) -> Int {
  if piece.token.kind is :space { at + 1 } else { at }
}

// Gives each token its mark. Ties and thin spaces are made from left to right, wherever the run
// that results is no wider than the column.
pub fn compose(story: [Token], roles: [Role], wants_thin: [Bool], column: Int) -> List<Piece> {
  require roles.size == wants_thin.size == story.size
  proved require every at in 0..story.size { is_short_enough(story[at], roles[at]) }
  proved require every at in 0..story.size {
    if wants_thin[at] { may_take_thin_space(story[at]) }
  }

  claim result.size == story.size
  claim every at in 0..story.size { result[at].token == story[at] and is_faithful(result[at]) }
  claim every at in 0..story.size {
    only_adds_wanted(
      Piece { token: story[at], mark: mark_for(story[at].kind, roles[at]) },
      result[at],
      roles[at],
      wants_thin[at],
    )
  }

  claim tied_runs_fit(result, column)
  claim ties_all_that_fit(result, roles, column)
  claim thins_all_that_fit(result, wants_thin, column)

  untied = List.filled_by(story.size, at => Piece {
    token: story[at],
    mark: mark_for(story[at].kind, roles[at]),
  })

  // `run` is the width of the whole run that `at` is in, if nothing more is added to it.
  var pieces = List<Piece>(), run = first_run_width(untied)
  for at, piece in untied {
    invariant pieces.size == at and run == last_run_width(pieces) + next_run_width(untied[at..])
    invariant if last_run_is_tied(pieces) { run <= column }
    invariant every i in 0..at {
      only_adds_wanted(untied[i], pieces[i], roles[i], wants_thin[i])
    }

    invariant every i in 0..at {
      if roles[i] is :tie and story[i].kind is :space and pieces[i].mark != '\u{a0}' {
        last_run_width(pieces[..i]) + 1 + next_run_width(untied[i + 1..]) > column
      }
    }

    invariant every i in 0..at {
      if wants_thin[i] and lacks_tie(pieces[i]) {
        last_run_width(pieces[..i]) + 1 + next_run_width(untied[after_tie(pieces[i], i)..]) > column
      }
    }

    if piece.ends_run() {
      next = first_run_width(untied[at + 1..])
      is_wanted = (roles[at] is :tie or wants_thin[at]) and piece.token.kind is :space
      is_tied = is_wanted and run + 1 + next <= column
      tie = if roles[at] is :tie { no_break_space } else { thin_space }
      pieces.push(if is_tied { Piece { ..piece, mark: tie } } else { piece })
      run = if is_tied { run + 1 + next } else { next }
    } else {
      is_parted = wants_thin[at] and run + 1 <= column
      pieces.push(Piece { ..piece, is_parted })
      if is_parted { run += 1 }
    }
  }

  prove every i in 0..=story.size {
    next_run_width(untied[i..]) <= next_run_width(pieces[i..])
  } by {
    ties_only_widen(untied[i..], pieces[i..])
  }

  pieces
}

spec fn only_adds_wanted(before: Piece, after: Piece, role: Role, wants_thin: Bool) -> Bool {
  after == before
    or if before.token.kind is :space {
      (role is :tie and after == Piece { ..before, mark: '\u{a0}' })
        or (wants_thin and after == Piece { ..before, mark: '\u{202f}' })
    } else {
      wants_thin and after == Piece { ..before, is_parted: true }
    }
}

spec fn is_no_narrower(before: Piece, after: Piece) -> Bool {
  is_break(before) or (not is_break(after) and printed_width(before) <= printed_width(after))
}

proof fn ties_only_widen(before: [Piece], after: [Piece]) {
  require before.size == after.size,
    every i in 0..before.size { is_no_narrower(before[i], after[i]) }
  claim next_run_width(before) <= next_run_width(after)

  if before.size > 0 { ties_only_widen(before[1..], after[1..]) }
}

fn first_run_width(pieces: [Piece]) -> Int {
  claim result == next_run_width(pieces)

  var width = 0
  for piece in pieces {
    if piece.ends_run() { break }
    width += piece.width()
  }

  width
}

pub fn print(pieces: [Piece]) -> List<Char> {
  claim result == page_text(pieces)

  var printed = List<Char>()
  for piece in pieces {
    printed.extend(piece.token.tags)
    if piece.is_parted { printed.push(thin_space) }
    if piece.mark is some(mark) { printed.push(mark) } else { printed.extend(piece.token.text) }
  }

  printed
}

pub proof fn page_is_set_from(story: [Token], pieces: [Piece]) {
  require pieces.size == story.size
  require every at in 0..story.size { pieces[at].token == story[at] and is_faithful(pieces[at]) }
  require every piece in pieces { not has_thin_space(piece) }
  claim is_set_from(typed_text(story), page_text(pieces))

  if story.size > 0 {
    spec last = story.size - 1
    spec (typed, printed, token) =
      (typed_text(story[..last]), page_text(pieces[..last]), story[last])
    page_is_set_from(story[..last], pieces[..last])
    punctuation.copying_is_setting(typed, printed, token.tags)
    if pieces[last].mark is none {
      punctuation.copying_is_setting(typed + token.tags, printed + token.tags, token.text)
    }
  }
}

pub proof fn page_keeps_wording(story: [Token], pieces: [Piece]) {
  require pieces.size == story.size
  require every at in 0..story.size { pieces[at].token == story[at] and is_faithful(pieces[at]) }
  claim wording(page_text(pieces)) == wording(typed_text(story))

  if story.size > 0 {
    page_keeps_wording(story[..story.size - 1], pieces[..story.size - 1])
  }
}
