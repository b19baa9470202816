// Sets the punctuation of copy.

import ./dashes
import ./faults { Fault }
import ./galley { Role }
import ./punctuation { is_set_from, wording }
import ./quotes
import ./scan
import ./stories
import ./style { Sheet }
import ./ties
import ./tokens { Passage }

pub data Outcome { printed: List<Char>, faults: List<Fault> }

pub fn set_copy(typed: [Char], sheet: Sheet, is_wrapped: Bool = false) -> Outcome {
  claim is_set_from(typed, result.printed)
  claim wording(result.printed) == wording(typed) by {
    punctuation.setting_keeps_wording(typed, result.printed)
  }

  var whole = Outcome { printed: [], faults: [] }, offset = 0
  all = stories.split(typed)
  for at, story in all {
    invariant is_set_from(stories.joined(all[..at]), whole.printed)

    outcome = set_story(story.body, sheet, is_wrapped)
    spec done = stories.joined(all[..at])
    proof punctuation.settings_join(done, whole.printed, story.body, outcome.printed)
    whole.printed.extend(outcome.printed)
    proof punctuation.copying_is_setting(done + story.body, whole.printed, story.ending)
    whole.printed.extend(story.ending)
    for fault in outcome.faults {
      whole.faults.push(Fault { ..fault, offset: offset + fault.offset })
    }

    offset += story.body.size + story.ending.size
  }

  whole
}

// This is given nothing of the other stories, so they can't affect it.
fn set_story(story: [Char], sheet: Sheet, is_wrapped: Bool) -> Outcome {
  claim is_set_from(story, result.printed)
  claim before galley.print(set) { galley.tied_runs_fit(set, sheet.column) }

  passage = Passage { tokens: scan.scan(story, is_wrapped) }
  var roles = List.filled(passage.tokens.size, Role.as_typed)
  found = quotes.choose(passage, edit roles)
  dashes.choose(passage, sheet.scores, edit roles)
  ties.choose(passage, sheet, edit roles)
  pieces = galley.compose(passage.tokens, roles, sheet.column)
  proof galley.page_is_set_from(passage.tokens, pieces)
  Outcome { printed: galley.print(pieces), faults: found.faults }
}
