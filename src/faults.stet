// What a person has to look at, and the words that tell them where.

import ./chars

pub table Problem | message: Str {
  never_closed    | "this quotation is never closed"
  never_opened    | "this closing mark has no opening mark"
}

// `offset` counts the characters before the mark that's at fault.
pub data Fault { offset: Int, problem: Problem }

// Whether the faults are in the order of the copy, and each is at one of its quote marks.
pub spec fn are_at_marks(faults: [Fault], typed: [Char]) -> Bool {
  (every fault in faults {
    typed.get(fault.offset) is some('\'' | '"' | '`' | '‘' | '’' | '“' | '”')
  }) and every i in 1..faults.size { faults[i - 1].offset <= faults[i].offset }
}

const excerpt_size = 30

// One line for each fault, such as `3:12: this quotation is never closed: "We will`. The faults
// have to be in order.
pub fn describe(typed: [Char], faults: [Fault]) -> List<Text> {
  var lines = List<Text>(), line_number = 1, at = 0
  var line_start = if typed.first() == '\u{feff}' { 1 } else { 0 }
  for fault in faults {
    while at < fault.offset {
      if chars.is_line_end(typed[at]) {
        at = chars.after_line_end(typed, at)
        line_start = at
        line_number += 1
      } else {
        at += 1
      }
    }

    column = fault.offset - line_start + 1
    shown = excerpt(fault.problem, typed[line_start..], column - 1)
    lines.push("{line_number}:{column}: {fault.problem.message}: {Text.from_chars(shown)}")
  }

  lines
}

// The start of what an opening mark quotes, or the end of what a closing mark does.
fn excerpt(problem: Problem, line: [Char], mark: Int) -> [Char] {
  match problem {
    :never_closed => {
      after = line[mark..].first_items(excerpt_size)
      after[..chars.skip(after, 0, c => not chars.is_line_end(c))]
    }
    :never_opened => line[..=mark].last_items(excerpt_size)
  }
}
