// Sets the punctuation of copy.

import ./dashes
import ./faults { Fault, are_at_marks }
import ./galley { Role }
import ./gaps
import ./promises { Layout, Part, Working }
import ./punctuation { is_set_from, wording }
import ./quotes
import ./respacing { Change, Respaced }
import ./scan
import ./spacing
import ./stories
import ./style { Sheet }
import ./thin_spaces
import ./ties
import ./tokens { Passage, typed_text }

pub data Outcome { printed: List<Char>, faults: List<Fault>, parts: ProofOnly<List<Part>> }

// The faults' offsets count from the start of the story.
pub data SetStory { printed: List<Char>, faults: List<Fault>, working: ProofOnly<Working> }

spec fn keeps_spacing(sheet: Sheet) -> Bool {
  sheet.dashes is :as_typed and sheet.quotes is :as_typed
}

pub fn set_copy(typed: [Char], sheet: Sheet, is_wrapped: Bool = false) -> Outcome {
  // No letter, digit or line end changes. Unless dashes or quotes are respaced, nothing does but by
  // one of the listed replacements.
  claim wording(result.printed) == wording(typed)
  claim if keeps_spacing(sheet) { is_set_from(typed, result.printed) }

  // The result is that of setting each story by itself, and nothing more.
  claim result.parts.map(part => part.story) == stories.split(typed)
  claim every part in result.parts { part.set == set_story(part.story.body, sheet, is_wrapped) }
  claim result.printed == promises.printed_in_turn(result.parts)
  claim result.faults.map(fault => (fault.offset, fault.problem))
    == promises.faults_in_turn(result.parts)

  // Whatever the scanner takes for a tag or an address is printed as it was typed. Spaces are added
  // or removed only beside an em dash or a range's mark, but for thin ones.
  claim every part in result.parts {
    promises.only_respaces_dashes(part.set, scan.scan(part.story.body, is_wrapped), sheet.dashes)
      and promises.keeps_tags_and_addresses(part.set)
  }

  // Thin spaces go only between a single and a double mark, and are asked for wherever those touch.
  claim every part in result.parts {
    promises.only_parts_marks(part.set.working.layout.pieces, sheet.quotes)
      and promises.parts_all_marks(part.set.working.layout, sheet)
  }

  // No tie, full or thin, overfills the column, and none is refused for another reason.
  claim every part in result.parts { promises.respects_column(part.set, sheet.column) }

  // Each opening mark that's printed is closed, or goes on in the next paragraph, or is reported.
  claim every part in result.parts {
    promises.reports_unclosed(part.set, part.story.body, scan.scan(part.story.body, is_wrapped))
  }

  claim are_at_marks(result.faults, typed)

  var whole = Outcome { printed: [], faults: [], parts: proof_only([]) }, offset = 0
  all = stories.split(typed)
  for at, story in all {
    invariant whole.printed == promises.printed_in_turn(whole.parts)
    invariant whole.faults.map(fault => (fault.offset, fault.problem))
      == promises.faults_in_turn(whole.parts)
    invariant offset == whole.parts.sum(part => part.story.body.size + part.story.ending.size)
    invariant offset == stories.joined(all[..at]).size
    invariant wording(whole.printed) == wording(stories.joined(all[..at]))
    invariant if keeps_spacing(sheet) { is_set_from(stories.joined(all[..at]), whole.printed) }
    invariant are_at_marks(whole.faults, stories.joined(all[..at]))

    set = set_story(story.body, sheet, is_wrapped)
    spec done = stories.joined(all[..at])
    prove if keeps_spacing(sheet) {
      is_set_from(done + story.body + story.ending, whole.printed + set.printed + story.ending)
    } by {
      punctuation.settings_join(done, whole.printed, story.body, set.printed)
      punctuation.copying_is_setting(done + story.body, whole.printed + set.printed, story.ending)
    }

    whole.printed.extend(set.printed)
    whole.printed.extend(story.ending)
    whole.faults.append(set.faults.map(fault => Fault { ..fault, offset: offset + fault.offset }))
    whole.parts = proof_only(whole.parts + [Part { story, set }])
    offset += story.body.size + story.ending.size
  }

  whole
}

// This is given nothing of the other stories, so they can't affect it.
fn set_story(story: [Char], sheet: Sheet, is_wrapped: Bool) -> SetStory {
  claim wording(result.printed) == wording(story)
  claim if keeps_spacing(sheet) { is_set_from(story, result.printed) }
  claim promises.only_respaces_dashes(result, scan.scan(story, is_wrapped), sheet.dashes)
  claim promises.keeps_tags_and_addresses(result)
  claim promises.only_parts_marks(result.working.layout.pieces, sheet.quotes)
  claim promises.parts_all_marks(result.working.layout, sheet)
  claim promises.respects_column(result, sheet.column)
  claim promises.reports_unclosed(result, story, scan.scan(story, is_wrapped))
  claim are_at_marks(result.faults, story)

  scanned = scan.scan(story, is_wrapped)
  passage = Passage { tokens: scanned }
  var roles = List.filled(scanned.size, Role.as_typed)
  found = quotes.choose(passage, edit roles)
  dashes.choose(passage, sheet, edit roles)

  spec chosen = roles
  var changes = List<Change>(), tags = List<Char>()
  respaced = if sheet.dashes is :as_typed {
    respacing.unchanged(scanned, roles)
  } else {
    changes = spacing.choose(passage, roles, sheet.dashes)
    tags = respacing.all_tags(scanned)
    respacing.apply(scanned, roles, changes, tags)
  }

  page = tie_and_print(respaced, sheet)
  spec working = Working { roles: chosen, ends: found.ends, changes, respaced, layout: page.layout }
  SetStory { printed: page.printed, faults: found.faults, working: proof_only(working) }
}

// No setting changes a story's reports.
pub proof fn faults_ignore_sheet(story: [Char], one: Sheet, other: Sheet, is_wrapped: Bool) {
  claim if set_story(story, one, is_wrapped) returns first {
    if set_story(story, other, is_wrapped) returns second { first.faults == second.faults }
  }
}

data Page { printed: List<Char>, layout: ProofOnly<Layout> }

fn tie_and_print(story: Respaced, sheet: Sheet) -> Page {
  proved require gaps.suit(story.tokens, story.roles) and respacing.has_only_full_ties(story)
  proved require story.tokens.last()?.kind == :paragraph_end
  claim if sheet.quotes is :as_typed { is_set_from(typed_text(story.tokens), result.printed) }
  claim wording(result.printed) == wording(typed_text(story.tokens))
  claim result.printed == galley.page_text(result.layout.pieces)
  claim galley.tied_runs_fit(result.layout.pieces, sheet.column)
  claim galley.ties_all_that_fit(result.layout.pieces, result.layout.ties, sheet.column)
  claim promises.only_parts_marks(result.layout.pieces, sheet.quotes)
  claim promises.parts_all_marks(result.layout, sheet)
  claim result.layout.pieces.size == story.roles.size and every at, piece in result.layout.pieces {
    piece.token == story.tokens[at]
      and galley.is_faithful(piece)
      and promises.shows_role(piece, story.roles[at])
      and (story.ties[at] is none or result.layout.ties[at] == story.ties[at])
  }

  passage = Passage { tokens: story.tokens }
  var wanted = copy story.ties
  ties.choose(passage, sheet, edit wanted)
  if sheet.quotes is :thin { thin_spaces.choose(passage, sheet, story.roles, edit wanted) }

  pieces = galley.compose(story.tokens, story.roles, wanted, sheet.column)
  proof galley.page_keeps_wording(story.tokens, pieces)
  prove if sheet.quotes is :as_typed {
    is_set_from(typed_text(story.tokens), galley.page_text(pieces))
  } by {
    galley.page_is_set_from(story.tokens, pieces)
  }

  Page { printed: galley.print(pieces), layout: proof_only(Layout { pieces, ties: wanted }) }
}
