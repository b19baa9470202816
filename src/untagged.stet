// A story without its tags, in which an address can be found even if it has a tag inside it.

import ./chars { is_at, is_letter_or_figure }
import ./tags { Tag }

pub type Untagged { pub readonly text: List<Char>, seams: List<Seam> }

// Where the copy goes on after a tag, in the story and in the text.
type Seam { in_story: Int, in_text: Int }

// A tag that no address can go through leaves a space.
pub fn Untagged.new(story: [Char], found: [Tag]) -> Untagged {
  var text = List<Char>(), seams: List<Seam> = [Seam { in_story: 0, in_text: 0 }]
  var at = 0, may_be_in_path = false
  for index, tag in found {
    before = story[at..tag.start]
    text.extend(before)
    if before.last_where(c => c.is_space() or c is '/' | '?' | '#' | ':') is some(last) {
      may_be_in_path = not last.is_space()
    }

    follows_mark = not may_be_in_path and text[..] is [.., '-', '-'] | [.., '\'']
    goes_on = found.get(index + 1)?.start == tag.end or begins_part(story, tag.end)
    is_seen_through = match tag.effect {
      :styles | :embeds | :prints_character => goes_on and not follows_mark
      :allows_break => true
      :ends_line | :ends_paragraph => false
    }

    if not is_seen_through {
      text.push(' ')
      may_be_in_path = false
    }

    at = tag.end
    seams.push(Seam { in_story: at, in_text: text.size })
  }

  text.extend(story[at..])
  Untagged { text, seams }
}

// Whether this may be an address's next part, such as .com. A dash or a quote that comes after a
// change of style is the sentence's.
fn begins_part(story: [Char], at: Int) -> Bool {
  is_joint = is_at(story, at, c => c is '.' | '?' | '#' | '@' | ':' | '_' | '=' | '&' | '%' | '-')
  is_at(story, if is_joint { at + 1 } else { at }, c => is_letter_or_figure(c) or c is '/' | '<')
}

// The position in the text of a character that's outside the story's tags.
pub fn Untagged.to_text(self, in_story: Int) -> Int {
  seam = @seams[@seams.partition_point(next => next.in_story <= in_story) - 1]
  seam.in_text + in_story - seam.in_story
}

pub fn Untagged.to_story(self, in_text: Int) -> Int {
  seam = @seams[@seams.partition_point(next => next.in_text <= in_text) - 1]
  seam.in_story + in_text - seam.in_text
}
