// Sets the punctuation of copy.

import ./dashes
import ./galley { Role }
import ./scan
import ./tokens { Passage }

pub fn set_story(story: [Char]) -> List<Char> {
  found = scan.scan(story)
  var roles = List.filled(found.size, Role.as_typed)
  dashes.choose(Passage { tokens: found }, edit roles)
  galley.print(found, roles)
}
