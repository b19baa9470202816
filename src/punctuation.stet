// What setting the punctuation must leave alone. These terms are for claims, and no code uses them.

// The characters that may be replaced, and those that may replace them.
pub spec fn is_settable(c: Char) -> Bool {
  c is '\'' | '"' | '`' | '-' | ' ' | '\t'
    or c is '‘' | '’' | '“' | '”' | '′' | '\u{2033}' | '–' | '—' | '\u{a0}'
}

// Every other character of a text, in order: its letters, its digits and the rest.
pub spec fn wording(text: [Char]) -> [Char] { text.filter(c => not is_settable(c)) }
