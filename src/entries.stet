// Finds the words of a sheet's list in a story.

import ./style
import ./tokens { Passage, Side }

// One of a sheet's lists. An entry such as a.m. or km/h is several tokens.
pub type Entries { pub readonly words: read Set<Text>, longest: Int }

pub fn Entries.new(words: Set<Text>) -> Entries {
  claim result.words == words

  var longest = 0
  for word in words { longest = max(longest, word.size) }
  Entries { words, longest }
}

// Whether the tokens on one side of a space spell an entry.
pub fn Entries.has_beside(self, story: Passage, space: Int, side: Side) -> Bool {
  @far_end(story, space + side.step(), side) is not none
}

// Whether the token at `at` is part of an entry, and not its first.
pub fn Entries.spans(self, story: Passage, at: Int) -> Bool {
  claim if result { not @words.is_empty() }

  for first in at - @longest..at {
    if @far_end(story, first, :after) is some(last) and last >= at { return true }
  }

  false
}

// The index of the other end of the longest entry that reaches from `near` toward one side.
pub fn Entries.far_end(self, story: Passage, near: Int, side: Side) -> Int? {
  claim if result is not none { not @words.is_empty() }

  var text = "", at = near, found: Int? = none
  while not story.at(at).is_blank() {
    part = style.with_plain_marks(story.at(at).text)
    if text.size + part.size > @longest { break }

    text.insert(if side is :before { 0 } else { text.size }, part)
    if @words.has(text) { found = at }
    at += side.step()
  }

  found
}
