// What setting the punctuation may change, and what it must leave alone. These terms are for
// claims, and no code uses them.

// Every replacement that may be made, but for a thin space.
pub spec fn may_become(typed: [Char], mark: Char) -> Bool {
  match mark {
    '‘' | '’' | '′' => typed is ['\'' | '`']
    '“' | '”' | '\u{2033}' => typed is ['"'] | ['\'', '\''] | ['`', '`']
    '–' | '—' => typed is ['-'] | ['-', '-'] | ['-', '-', '-']
    '\u{a0}' => typed is [' ']
    else => false
  }
}

// Whether `printed` is `typed` with some of those replacements. Each printed character stands for
// the next one, two or three that were typed, so not even a space or a quote is lost or added.
pub spec fn is_set_from(typed: [Char], printed: [Char]) -> Bool {
  decreases printed.size

  last = printed.last() else return typed.is_empty()
  any start in max(typed.size - 3, 0)..typed.size {
    (typed[start..] == [last] or may_become(typed[start..], last))
      and is_set_from(typed[..start], printed[..printed.size - 1])
  }
}

// The characters that may be replaced, and those that may replace them.
spec fn is_settable(c: Char) -> Bool {
  c is '\'' | '"' | '`' | '-' | ' ' | '\t'
    or c is '‘' | '’' | '“' | '”' | '′' | '\u{2033}' | '–' | '—' | '\u{a0}' | '\u{202f}'
}

// Every other character of a text, in order: its letters, its digits and the rest.
pub spec fn wording(text: [Char]) -> [Char] { text.filter(c => not is_settable(c)) }

pub proof fn copying_is_setting(typed: [Char], printed: [Char], more: [Char]) {
  require is_set_from(typed, printed)
  claim is_set_from(typed + more, printed + more)

  if more.size > 0 { copying_is_setting(typed, printed, more[..more.size - 1]) }
}

pub proof fn settings_join(typed: [Char], printed: [Char], more: [Char], set_more: [Char]) {
  require is_set_from(typed, printed), is_set_from(more, set_more)
  claim is_set_from(typed + more, printed + set_more)
  decreases set_more.size

  if set_more.last() is some(last) {
    spec rest = set_more[..set_more.size - 1]
    prove every start in 0..more.size {
      if is_set_from(more[..start], rest) { is_set_from(typed + more[..start], printed + rest) }
    } by {
      settings_join(typed, printed, more[..start], rest)
    }
  }
}
