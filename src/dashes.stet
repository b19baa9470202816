// Decides which hyphens are dashes.

import ./galley { Role }
import ./tokens { Passage }

pub fn choose(story: Passage, edit roles: [Role]) {
  for at, token in story.tokens {
    if token.kind is :hyphens { roles[at] = role_of(story, at) }
  }
}

fn role_of(story: Passage, at: Int) -> Role {
  starts_line = story.at(story.previous(at)).is_blank()
  ends_line = story.at(story.next(at)).is_blank()
  match story.at(at).size() {
    1 if is_spaced(story, at) and not starts_line => :em_dash
    2 | 3 if not (starts_line and ends_line) and not hides_letters(story, at) => :em_dash
    else => :as_typed
  }
}

fn is_spaced(story: Passage, at: Int) -> Bool {
  story.at(at - 1).is_space() and story.at(at + 1).is_blank()
}

// Whether the hyphens stand for the letters of a word that the paper won't print, as in d--n.
fn hides_letters(story: Passage, at: Int) -> Bool {
  initial = story.at(at - 1)
  if initial.kind is not :word or initial.size() != 1 { return false }

  // The letter may be the end of something longer, as in it's, p.m or 1990s.
  before = story.at(at - 2)
  if before.kind is :number or before.is_one_of(".'’") { return false }

  if story.at(at).size() == 3 { return not initial.is_one_of("I") }

  // Other letters are likelier to be themselves, as in x--the unknown.
  initial.is_one_of("bcdfhps")
}
