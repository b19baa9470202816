// Finds the spaces at which a line shouldn't break. galley.stet ties those that the column has room
// for.

import ./chars { word_set }
import ./entries { Entries }
import ./galley { Role }
import ./scores
import ./style { Sheet }
import ./tokens { Passage, Token }

const name_particles = word_set("de del della di du da la le van von der al el bin d")

// These show that a title's abbreviation has ended a sentence, as in on Lake Shore Dr. The car.
const sentence_starters = word_set("the it they she we but and that this there in on at")

pub fn choose(story: Passage, sheet: Sheet, edit roles: [Role]) {
  proved require roles.size == story.tokens.size
  claim every at, token in story.tokens {
    roles[at] == (old roles)[at] or (roles[at] is :tie and token.text is [' '])
  }

  (titles, units, labels) = (Entries(sheet.titles), Entries(sheet.units), Entries(sheet.labels))
  for at, token in story.tokens {
    if not token.spells(" ") { continue }

    (before, after) = (story.at(at - 1), story.at(at + 1))
    if before.kind is :wrap { continue }  // An indent shows where the paragraphs are.

    is_tie = (begins_name(after) and titles.has_beside(story, at, :before))
      or (before.kind is :number and units.has_beside(story, at, :after))
      or (after.kind is :number and labels.has_beside(story, at, :before))
      or scores.follows_area_code(story, at + 1)
    if is_tie { roles[at] = :tie }
  }
}

fn begins_name(token: Token) -> Bool {
  if token.is_capitalized() {
    not token.is_in(sentence_starters)
  } else {
    token.is_in(name_particles)
  }
}
