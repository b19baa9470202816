// Turns tokens, and the role that was chosen for each, into the text that's printed.

import ./tokens { Kind, Token, typed_text }
import ./punctuation { is_set_from, may_become, wording }

// What a token does in its sentence.
pub type Role =
  | as_typed
  | em_dash
  | en_dash
  | range_dash    // the mark of a range that loses its spaces
  | range_hyphen  // the same, where a paper keeps the hyphen
  | opening
  | closing
  | apostrophe
  | prime

// A nonbreaking space that's wanted at a token. It's made only if the column has room.
pub type Tie =
  | full_space   // in place of an ordinary space
  | thin_space   // the same, but narrow
  | thin_before  // a narrow one that's added before a quote mark

// The character that's printed in a token's place. Every other token is printed as it was typed.
pub table mark_for(kind: Kind, role: Role) -> Char? {
  :hyphens      | :em_dash                => '—'
  :hyphens      | :en_dash or :range_dash => '–'
  :single_quote | :opening                => '‘'
  :single_quote | :closing or :apostrophe => '’'
  :single_quote | :prime                  => '′'
  :double_quote | :prime                  => '\u{2033}'
  :double_quote | :opening                => '“'
  :double_quote | :closing                => '”'
  _             | _                       => none
}

const no_break_space = '\u{a0}'
const thin_space = '\u{202f}'

// A token, and the character that's printed in place of its text, if one is. If it `is_parted`, a
// thin space is added between its tags and its text.
pub data Piece { token: read Token, mark: Char?, is_parted: Bool = false }

fn Piece.with_tie(self, tie: Tie) -> Piece {
  match tie {
    :full_space => Piece { ..self, mark: no_break_space }
    :thin_space => Piece { ..self, mark: thin_space }
    :thin_before => Piece { ..self, is_parted: true }
  }
}

// In characters. Only a tag that stands for one takes room.
fn Piece.width(self) -> Int {
  own = if @mark is none and @token.kind is not :coded { @token.text.size } else { 1 }
  if @is_parted { own + 1 } else { own }
}

fn Piece.ends_run(self) -> Bool {
  @mark is none and @token.kind is :space | :wrap | :line_break | :paragraph_end
}

// Only quotes, hyphens and spaces are replaced, and only by their own marks. So an address never
// is.
pub spec fn is_faithful(piece: Piece) -> Bool {
  if piece.mark is some(mark) {
    piece.token.kind is :single_quote | :double_quote | :hyphens | :space
      and (may_become(piece.token.text, mark) or (piece.token.text is [' '] and mark == '\u{202f}'))
  }
}

// A dash takes the place of up to three hyphens.
pub spec fn is_short_enough(token: Token, role: Role) -> Bool {
  match role {
    :em_dash | :en_dash => token.text is ['-'] | ['-', '-'] | ['-', '-', '-']
    :range_dash | :range_hyphen => token.text is ['-']
    :as_typed | :opening | :closing | :apostrophe | :prime => true
  }
}

// A tie takes the place of one space, or goes before a mark.
pub spec fn may_take(token: Token, tie: Tie?) -> Bool {
  match tie {
    some(:full_space | :thin_space) => token.kind is :space and token.text is [' ']
    some(:thin_before) => token.kind is :single_quote | :double_quote | :symbol
    none => true
  }
}

pub spec fn may_take_all(story: [Token], ties: [Tie?]) -> Bool {
  ties.size == story.size and every at, token in story { may_take(token, ties[at]) }
}

// Tags are always printed as they were typed.
pub spec fn page_text(pieces: [Piece]) -> [Char] {
  pieces.flat_map(piece => piece.token.tags + added_text(piece) + printed_text(piece))
}

spec fn added_text(piece: Piece) -> [Char] {
  if piece.is_parted { ['\u{202f}'] } else { [] }
}

pub spec fn has_thin_space(piece: Piece) -> Bool { piece.is_parted or piece.mark == '\u{202f}' }

spec fn shows_tie(piece: Piece, tie: Tie) -> Bool {
  match tie {
    :full_space => piece.mark == '\u{a0}'
    :thin_space => piece.mark == '\u{202f}'
    :thin_before => piece.is_parted
  }
}

// The width of the run that the pieces end with.
spec fn last_run_width(pieces: [Piece]) -> Int {
  claim result >= 0

  last = pieces.last() else return 0
  if is_break(last) {
    0
  } else {
    last_run_width(pieces[..pieces.size - 1]) + printed_width(last)
  }
}

spec fn last_run_is_tied(pieces: [Piece]) -> Bool {
  last = pieces.last() else return false
  is_tie = last.mark == '\u{a0}' or has_thin_space(last)
  not is_break(last) and (is_tie or last_run_is_tied(pieces[..pieces.size - 1]))
}

// The width of the run that the pieces start with.
spec fn next_run_width(pieces: [Piece]) -> Int {
  claim result >= 0

  first = pieces.first() else return 0
  if is_break(first) { 0 } else { printed_width(first) + next_run_width(pieces[1..]) }
}

pub spec fn printed_text(piece: Piece) -> [Char] {
  if piece.mark is some(mark) { [mark] } else { piece.token.text }
}

spec fn printed_width(piece: Piece) -> Int {
  added_text(piece).size + if piece.token.kind is :coded { 1 } else { printed_text(piece).size }
}

spec fn is_break(piece: Piece) -> Bool {
  piece.mark is none and piece.token.kind is :space | :wrap | :line_break | :paragraph_end
}

// Wherever you stop reading, a run that has a tie in it hasn't outgrown the column.
pub spec fn tied_runs_fit(pieces: [Piece], column: Int) -> Bool {
  every end in 0..=pieces.size {
    if last_run_is_tied(pieces[..end]) { last_run_width(pieces[..end]) <= column }
  }
}

// A tie that's asked for is refused only if its run would be too wide.
pub spec fn ties_all_that_fit(pieces: [Piece], ties: [Tie?], column: Int) -> Bool {
  ties.size == pieces.size and every at, piece in pieces {
    if ties[at] is some(tie) and not shows_tie(piece, tie) {
      last_run_width(pieces[..at]) + 1 + next_run_width(pieces[after_tie(tie, at)..]) > column
    }
  }
}

// The index of the first piece whose text follows a tie at `at`.
spec fn after_tie(tie: Tie, at: Int) -> Int {
  if tie is :thin_before { at } else { at + 1 }
}

// Gives each token its mark. Ties are made from left to right, wherever the run that results is no
// wider than the column.
pub fn compose(story: [Token], roles: [Role], ties: [Tie?], column: Int) -> List<Piece> {
  require roles.size == ties.size == story.size
  proved require every at in 0..story.size { is_short_enough(story[at], roles[at]) }
  proved require may_take_all(story, ties)

  claim result.size == story.size
  claim every at in 0..story.size { result[at].token == story[at] and is_faithful(result[at]) }
  claim every at in 0..story.size {
    only_adds_wanted(
      Piece { token: story[at], mark: mark_for(story[at].kind, roles[at]) },
      result[at],
      ties[at],
    )
  }

  claim tied_runs_fit(result, column)
  claim ties_all_that_fit(result, ties, column)

  untied = List.filled_by(story.size, at => Piece {
    token: story[at],
    mark: mark_for(story[at].kind, roles[at]),
  })

  // `run` is the width of the whole run that `at` is in, if nothing more is added to it.
  var pieces = List<Piece>(), run = first_run_width(untied)
  for at, piece in untied {
    invariant pieces.size == at and run == last_run_width(pieces) + next_run_width(untied[at..])
    invariant if last_run_is_tied(pieces) { run <= column }
    invariant every i in 0..at { only_adds_wanted(untied[i], pieces[i], ties[i]) }
    invariant every i in 0..at {
      if ties[i] is some(tie) and not shows_tie(pieces[i], tie) {
        last_run_width(pieces[..i]) + 1 + next_run_width(untied[after_tie(tie, i)..]) > column
      }
    }

    // A tie in place of a space joins the next run to this one.
    next_run = if piece.ends_run() { first_run_width(untied[at + 1..]) } else { 0 }
    if ties[at] is some(tie) and run + 1 + next_run <= column {
      pieces.push(piece.with_tie(tie))
      run += 1 + next_run
    } else {
      pieces.push(piece)
      if piece.ends_run() { run = next_run }
    }
  }

  prove every i in 0..=story.size {
    next_run_width(untied[i..]) <= next_run_width(pieces[i..])
  } by {
    ties_only_widen(untied[i..], pieces[i..])
  }

  pieces
}

spec fn only_adds_wanted(before: Piece, after: Piece, tie: Tie?) -> Bool {
  after == before or match tie {
    some(:full_space) => after == Piece { ..before, mark: '\u{a0}' }
    some(:thin_space) => after == Piece { ..before, mark: '\u{202f}' }
    some(:thin_before) => after == Piece { ..before, is_parted: true }
    none => false
  }
}

spec fn is_no_narrower(before: Piece, after: Piece) -> Bool {
  is_break(before) or (not is_break(after) and printed_width(before) <= printed_width(after))
}

proof fn ties_only_widen(before: [Piece], after: [Piece]) {
  require before.size == after.size,
    every i in 0..before.size { is_no_narrower(before[i], after[i]) }
  claim next_run_width(before) <= next_run_width(after)

  if before.size > 0 { ties_only_widen(before[1..], after[1..]) }
}

fn first_run_width(pieces: [Piece]) -> Int {
  claim result == next_run_width(pieces)

  var width = 0
  for piece in pieces {
    if piece.ends_run() { break }
    width += piece.width()
  }

  width
}

pub fn print(pieces: [Piece]) -> List<Char> {
  claim result == page_text(pieces)

  var printed = List<Char>()
  for piece in pieces {
    printed.extend(piece.token.tags)
    if piece.is_parted { printed.push(thin_space) }
    if piece.mark is some(mark) { printed.push(mark) } else { printed.extend(piece.token.text) }
  }

  printed
}

pub proof fn page_is_set_from(story: [Token], pieces: [Piece]) {
  require pieces.size == story.size
  require every at in 0..story.size { pieces[at].token == story[at] and is_faithful(pieces[at]) }
  require every piece in pieces { not has_thin_space(piece) }
  claim is_set_from(typed_text(story), page_text(pieces))

  if story.size > 0 {
    spec last = story.size - 1
    spec (typed, printed, token) =
      (typed_text(story[..last]), page_text(pieces[..last]), story[last])
    page_is_set_from(story[..last], pieces[..last])
    punctuation.copying_is_setting(typed, printed, token.tags)
    if pieces[last].mark is none {
      punctuation.copying_is_setting(typed + token.tags, printed + token.tags, token.text)
    }
  }
}

pub proof fn page_keeps_wording(story: [Token], pieces: [Piece]) {
  require pieces.size == story.size
  require every at in 0..story.size { pieces[at].token == story[at] and is_faithful(pieces[at]) }
  claim wording(page_text(pieces)) == wording(typed_text(story))

  if story.size > 0 {
    page_keeps_wording(story[..story.size - 1], pieces[..story.size - 1])
  }
}
