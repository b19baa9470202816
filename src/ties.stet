// Finds the spaces at which a line shouldn't break. galley.stet ties those that the column has room
// for.

import ./chars { word_set }
import ./entries { Entries }
import ./galley { Tie }
import ./scores
import ./style { Sheet }
import ./tokens { Passage, Token }

const name_particles = word_set("de del della di du da la le van von der al el bin d")

// These show that a title's abbreviation has ended a sentence, as in on Lake Shore Dr. The car.
const sentence_starters = word_set("the it they she we but and that this there in on at")

pub fn choose(story: Passage, sheet: Sheet, edit ties: [Tie?]) {
  proved require ties.size == story.tokens.size
  claim every at, token in story.tokens {
    ties[at] == (old ties)[at] or (ties[at] == :full_space and galley.may_take(token, :full_space))
  }

  (titles, units, labels) = (Entries(sheet.titles), Entries(sheet.units), Entries(sheet.labels))
  for at, token in story.tokens {
    if token.kind is not :space or token.text is not [' '] { continue }

    (before, after) = (story.at(at - 1), story.at(at + 1))
    if before.kind is :wrap { continue }  // An indent shows where the paragraphs are.

    is_tie = (begins_name(after) and titles.has_beside(story, at, :before))
      or (before.kind is :number and units.has_beside(story, at, :after))
      or (after.kind is :number and labels.has_beside(story, at, :before))
      or scores.follows_area_code(story, at + 1)
    if is_tie { ties[at] = :full_space }
  }
}

fn begins_name(token: Token) -> Bool {
  if token.is_capitalized() {
    not token.is_in(sentence_starters)
  } else {
    token.is_in(name_particles)
  }
}
