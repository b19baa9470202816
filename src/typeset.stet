// Sets the punctuation of copy.

import ./dashes
import ./faults { Fault }
import ./galley { Role }
import ./quotes
import ./scan
import ./tokens { Passage }

pub data Outcome { printed: List<Char>, faults: List<Fault> }

pub fn set_story(story: [Char]) -> Outcome {
  passage = Passage { tokens: scan.scan(story) }
  var roles = List.filled(passage.tokens.size, Role.as_typed)
  found = quotes.choose(passage, edit roles)
  dashes.choose(passage, edit roles)
  Outcome { printed: galley.print(passage.tokens, roles), faults: found }
}
