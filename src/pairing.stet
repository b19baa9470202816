// What it means for every quotation to be accounted for. These terms are for claims, and no code
// uses them.

import unicode
import ./chars
import ./faults { Fault }
import ./galley { Role }
import ./readings { is_mark, is_mark_of }
import ./tokens { Token }

// The index of the token that ends the paragraph which `at` is in.
pub spec fn paragraph_end(story: [Token], at: Int) -> Int {
  claim result >= at
  decreases story.size - at

  if 0 <= at < story.size and story[at].kind is not :paragraph_end {
    paragraph_end(story, at + 1)
  } else {
    at
  }
}

// Whether `at` is in the paragraph after `start`'s, with no text before it but other quote marks.
pub spec fn heads_next_paragraph(story: [Token], start: Int, at: Int) -> Bool {
  0 <= paragraph_end(story, start) < at <= story.size
    and every between in paragraph_end(story, start)..at { is_gap_or_mark(story[between]) }
}

pub spec fn is_gap_or_mark(token: Token) -> Bool {
  token.kind is :space | :fixed_space | :wrap | :line_break | :paragraph_end or is_mark(token)
}

// Whether the mark at `start` comes after a letter or a digit of its paragraph, with only spaces
// and tags between, and before a lower-case letter, with only tags between.
pub spec fn opens_partial(story: [Token], start: Int) -> Bool {
  (any before in 0..start {
    story.get(before)?.text.last() is some(c)
      and (chars.is_letter_or_figure(c) or unicode.is_digit(c))
      and every at in before + 1..start {
        story.get(at)?.kind is some(:space | :fixed_space | :wrap | :line_break | :coded)
      }
  })
    and any after in start + 1..story.size {
      story.get(after)?.text.first() is some(c)
        and unicode.is_lower(c)
        and every at in start + 1..after {
          story.get(at) is some(tag) and tag.kind is :line_break | :coded and tag.text.is_empty()
        }
    }
}

// An opening mark is answered by a later mark of its weight. That either closes it in the same
// paragraph, or repeats it at the head of the next, and then needs an answer of its own. A partial
// quotation can only be closed.
pub spec fn answers(story: [Token], roles: [Role], start: Int, end: Int) -> Bool {
  0 <= start < end < story.size
    and roles.size == story.size
    and is_mark_of(story[start], :single) == is_mark_of(story[end], :single)
    and match roles[end] {
      :closing => paragraph_end(story, start) == paragraph_end(story, end)
      :opening => heads_next_paragraph(story, start, end) and not opens_partial(story, start)
      else => false
    }
}

// `ends` has the index of each opening mark's answer, if it has one. No mark answers two.
pub spec fn is_pairing(story: [Token], roles: [Role], ends: [Int?]) -> Bool {
  ends.size == story.size
    and (every start, end in ends {
      if end is some(at) { answers(story, roles, start, at) }
    })
    and every one in 0..ends.size {
      every other in 0..ends.size {
        one == other or ends[one] is none or ends[one] != ends[other]
      }
    }
}

pub spec fn is_reported(mark: Token, faults: [Fault]) -> Bool {
  faults.has(Fault { offset: mark.offset, problem: :never_closed })
}

// Every opening mark has an answer to itself, or else is reported as never closed.
pub spec fn accounts_for_all(story: [Token], roles: [Role], ends: [Int?], faults: [Fault]) -> Bool {
  roles.size == story.size and is_pairing(story, roles, ends) and every at in 0..story.size {
    if roles[at] is :opening { ends[at] is not none or is_reported(story[at], faults) }
  }
}

// A fault is only ever reported at a quote mark.
pub spec fn point_at_marks(faults: [Fault], story: [Token]) -> Bool {
  every fault in faults {
    any token in story { is_mark(token) and token.offset == fault.offset }
  }
}
