// What a person has to look at, and the words that tell them where.

import ./chars

pub table Problem | message: Str {
  never_closed    | "this quotation is never closed"
  never_opened    | "this closing mark has no opening mark"
}

// `offset` counts the characters before the mark that's at fault.
pub data Fault { offset: Int, problem: Problem }

// Whether the faults are in the order of the copy, and each is at one of its quote marks.
pub spec fn are_at_marks(faults: [Fault], typed: [Char]) -> Bool {
  (every fault in faults {
    typed.get(fault.offset) is some('\'' | '"' | '`' | '‘' | '’' | '“' | '”')
  }) and every i in 1..faults.size { faults[i - 1].offset <= faults[i].offset }
}

const excerpt_size = 30

// Both count from 1.
data Place { line: Int, column: Int }

// Whether the character at `at` is the last of an LF, a CR LF or a CR.
spec fn ends_line(typed: [Char], at: Int) -> Bool {
  typed.get(at) == '\n' or (typed.get(at) == '\r' and typed.get(at + 1) != '\n')
}

// Where an editor shows the character at `offset`.
spec fn is_place_of(place: Place, typed: [Char], offset: Int) -> Bool {
  start = offset - place.column + 1
  first_start = if typed.first() == '\u{feff}' and offset > 0 { 1 } else { 0 }
  place.line == 1 + range_list(0, offset).count(at => ends_line(typed, at))
    and first_start <= start <= offset
    and (start == first_start or ends_line(typed, start - 1))
    and every at in start..offset { not ends_line(typed, at) }
}

spec fn is_report_of(line: Str, fault: Fault, place: Place) -> Bool {
  line.starts_with("{place.line}:{place.column}: {fault.problem.message}: ")
}

// One line for each fault, such as `3:12: this quotation is never closed: "We will`.
pub fn describe(typed: [Char], faults: [Fault]) -> List<Text> {
  proved require are_at_marks(faults, typed)
  claim result.size == faults.size
  claim every i in 0..faults.size {
    any place: Place {
      is_place_of(place, typed, faults[i].offset) and is_report_of(result[i], faults[i], place)
    }
  }

  places = locate(typed, faults)
  List.filled_by(faults.size, i => report(typed, faults[i], places[i]))
}

fn locate(typed: [Char], faults: [Fault]) -> List<Place> {
  proved require are_at_marks(faults, typed)
  claim result.size == faults.size
  claim every i in 0..faults.size { is_place_of(result[i], typed, faults[i].offset) }

  var places = List<Place>(), place = Place { line: 1, column: 1 }, at = 0
  for index, fault in faults {
    invariant places.size == index and at == if index == 0 { 0 } else { faults[index - 1].offset }
    invariant is_place_of(place, typed, at)

    while at < fault.offset {
      if chars.is_line_end(typed[at]) and chars.after_line_end(typed, at) == at + 1 {
        place = Place { line: place.line + 1, column: 1 }
      } else if at > 0 or typed[at] != '\u{feff}' {
        place.column += 1
      }

      at += 1
    }

    places.push(place)
  }

  places
}

fn report(typed: [Char], fault: Fault, place: Place) -> Text {
  claim is_report_of(result, fault, place)

  before = place.column - 1
  shown = excerpt(fault.problem, typed[fault.offset - before..], before)
  "{place.line}:{place.column}: {fault.problem.message}: {Text.from_chars(shown)}"
}

// The start of what an opening mark quotes, or the end of what a closing mark does.
fn excerpt(problem: Problem, line: [Char], mark: Int) -> [Char] {
  match problem {
    :never_closed => {
      after = line[mark..].first_items(excerpt_size)
      after[..chars.skip(after, 0, c => not chars.is_line_end(c))]
    }
    :never_opened => line[..=mark].last_items(excerpt_size)
  }
}
