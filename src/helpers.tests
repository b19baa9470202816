import ./typeset

pub fn set(typed: Str) -> Text { Text.from_chars(typeset.set_story(typed.char_list())) }

pub fn is_unchanged(typed: Str) -> Bool { set(typed) == typed }
