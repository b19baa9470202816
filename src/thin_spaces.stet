// Finds where a thin space should part a single and a double quote mark. galley.stet prints those
// that the column has room for.

import ./entries { Entries }
import ./galley { Role, Tie }
import ./promises
import ./quotes
import ./respacing
import ./style { Sheet }
import ./tokens { Passage, Token }

// `ties` may already have full spaces, which are kept.
pub fn choose(story: Passage, sheet: Sheet, roles: [Role], edit ties: [Tie?]) {
  proved require roles.size == ties.size == story.tokens.size
  proved require story.tokens.last()?.kind == :paragraph_end
  claim every at in 0..roles.size {
    ties[at] == (old ties)[at]
      or ((old ties)[at] is none and is_thin_at(story, roles, at, ties[at]))
  }

  claim if promises.has_no_word_with_marks(sheet) {
    every at in 0..roles.size {
      if touches_mark(story, roles, at) and (old ties)[at] is none { ties[at] == :thin_before }
    }
  }

  words = range_words_with_marks(sheet)
  whole = Entries(words)
  var doubtful = List<Int>()
  for at in 0..roles.size {
    invariant every i in doubtful {
      0 <= i < at and (old ties)[i] is none and is_between_marks(story, roles, i)
    }

    if ties[at] is not none { continue }

    if touches_mark(story, roles, at) {
      if not whole.spans(story, at) { ties[at] = :thin_before }
    } else if is_between_marks(story, roles, at) {
      if opens(story, roles, at - 1) { ties[at] = :thin_space } else { doubtful.push(at) }
    }
  }

  if doubtful.is_empty() { return }

  // Either mark may be an apostrophe or a measurement.
  as_printed = read_as_printed(story, roles)
  for at in doubtful {
    if as_printed[at - 1] is :closing and as_printed[at + 1] is :closing { ties[at] = :thin_space }
  }
}

// Whether `tie` is the thin one that suits the marks at `at`.
spec fn is_thin_at(story: Passage, roles: [Role], at: Int, tie: Tie?) -> Bool {
  (tie == :thin_before and touches_mark(story, roles, at))
    or (tie == :thin_space and is_between_marks(story, roles, at))
}

// Whether a single and a double mark meet right before `at`.
fn touches_mark(story: Passage, roles: [Role], at: Int) -> Bool {
  are_single_and_double(printed_mark(story, roles, at - 1), printed_mark(story, roles, at))
}

// A thin space in one of these words would hide it from a second pass, which could then find a new
// range.
fn range_words_with_marks(sheet: Sheet) -> Set<Text> {
  claim if promises.has_no_word_with_marks(sheet) { result.is_empty() }

  with_marks(sheet.labels).union(with_marks(sheet.calendar)).union(with_marks(sheet.units))
}

// In a sheet's words, a single and a double mark are kept as three singles.
fn with_marks(words: Set<Text>) -> Set<Text> { words.filter(word => word.contains("'''")) }

// Whether `at` is one ordinary space, between a single and a double mark that face the same way.
fn is_between_marks(story: Passage, roles: [Role], at: Int) -> Bool {
  story.at(at).kind is :space
    and story.at(at).text is [' ']
    and are_single_and_double(
      printed_mark(story, roles, at - 1),
      printed_mark(story, roles, at + 1),
    )
    and opens(story, roles, at - 1) == opens(story, roles, at + 1)
}

fn opens(story: Passage, roles: [Role], at: Int) -> Bool {
  printed_mark(story, roles, at) is some('‘' | '“')
}

// Each mark's role once all are curled, and those that touch are parted. A ’ may close a quotation
// there and be an apostrophe as it was typed, as in “Run!” ’”. Only this reading is the same on a
// second pass.
fn read_as_printed(story: Passage, roles: [Role]) -> List<Role> {
  proved require roles.size == story.tokens.size and story.tokens.last()?.kind == :paragraph_end

  marks = List.filled_by(roles.size, at => printed_mark(story, roles, at) else ' ')
  var printed = List<Token>(), places = List<Int>()
  for at, token in story.tokens {
    if touches_mark(story, roles, at) { printed.push(respacing.space([], token.offset)) }

    places.push(printed.size)
    is_replaced = galley.mark_for(token.kind, roles[at]) is not none
    printed.push(
      if is_replaced { Token(:symbol, token.tags, marks[at..=at], token.offset) } else { token }
    )
  }

  var found = List.filled(printed.size, Role.as_typed)
  _ = quotes.choose(Passage { tokens: printed }, edit found)
  places.map(place => found[place])
}

table are_single_and_double(first: Char?, second: Char?) -> Bool {
  '‘' or '’' | '“' or '”' => true
  '“' or '”' | '‘' or '’' => true
  _          | _          => false
}

// The character that's printed for a symbol, or in place of a straight quote or hyphens.
fn printed_mark(story: Passage, roles: [Role], at: Int) -> Char? {
  token = try story.tokens.get(at)
  if token.kind is :symbol { token.text[0] } else { galley.mark_for(token.kind, roles[at]) }
}
