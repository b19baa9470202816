// What setting the punctuation must leave alone. These terms are for claims, and no code uses them.

// The characters that may be replaced, and those that may replace them.
pub spec fn is_settable(c: Char) -> Bool {
  c is '\'' | '"' | '`' | '-' | ' ' | '\t'
    or c is '‘' | '’' | '“' | '”' | '′' | '\u{2033}' | '–' | '—' | '\u{a0}'
}

// Every other character of a text, in order: its letters, its digits and the rest.
pub spec fn wording(text: [Char]) -> [Char] { text.filter(c => not is_settable(c)) }

pub proof fn wording_of_join(first: [Char], second: [Char]) {
  claim wording(first + second) == wording(first) + wording(second)

  filter_join(first, second, c => not is_settable(c))
}

pub proof fn marks_have_no_wording(text: [Char]) {
  require every c in text { is_settable(c) }
  claim wording(text) == []

  filter_none(text, c => not is_settable(c))
}
