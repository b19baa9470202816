// Decides which hyphens are dashes.

import ./figures
import ./galley { Role, is_short_enough }
import ./hidden_letters
import ./ranges
import ./scores
import ./style { DashStyle, ScoreMark, Sheet }
import ./tokens { Passage, Token }

pub spec fn only_adds_dashes(story: [Token], before: [Role], after: [Role]) -> Bool {
  after.size == before.size == story.size and every at, token in story {
    after[at] == before[at]
      or (after[at] is :em_dash | :en_dash | :range_dash | :range_hyphen
        and is_short_enough(token, after[at]))
  }
}

pub fn choose(story: Passage, sheet: Sheet, edit roles: [Role]) {
  proved require roles.size == story.tokens.size
  claim only_adds_dashes(story.tokens, old roles, roles)

  finder = ranges.Finder.new(story, sheet)
  for at, token in story.tokens {
    if token.kind is :hyphens and is_dash(story, roles, at) {
      roles[at] = dash_role(story, sheet, finder, roles, at)
    } else if sheet.scores is :en_dash {
      if token.kind is :hyphens and token.size() == 1 and finder.is_range(roles, at) {
        roles[at] = :en_dash
      }

      choose_between_figures(story, edit roles, at)
    }
  }
}

// For hyphens that were typed as a dash.
fn dash_role(story: Passage, sheet: Sheet, finder: ranges.Finder, roles: [Role], at: Int) -> Role {
  is_single = story.at(at).size() == 1
  if is_single and finder.parts_label_from_time(roles, at) { return :em_dash }
  if is_single and finder.is_range(roles, at) {
    return spaced_range_role(sheet.dashes, sheet.scores)
  }

  if not ranges.spans_figures(story, at) { return :em_dash }

  if is_single and finder.is_pair_of_figures(roles, at) {
    spaced_range_role(sheet.dashes, sheet.scores)
  } else {
    :en_dash
  }
}

table spaced_range_role(dashes: DashStyle, mark: ScoreMark) -> Role {
  :as_typed | _        => :en_dash
  _         | :en_dash => :range_dash
  _         | :hyphen  => :range_hyphen
}

fn choose_between_figures(story: Passage, edit roles: [Role], at: Int) {
  proved require roles.size == story.tokens.size
  claim only_adds_dashes(story.tokens, old roles, roles)

  if story.at(at).spells("-") and spans_amounts(story, at) { roles[at] = :en_dash }

  group = scores.group_at(story, at) else return
  if scores.is_score_or_range(story, group) {
    for hyphen in group.first + 1..group.last by 2 { roles[hyphen] = :en_dash }
  }
}

// Whether the hyphens were typed as a dash: doubled, tripled, or with a space on each side.
fn is_dash(story: Passage, roles: [Role], at: Int) -> Bool {
  match story.at(at).size() {
    1 => is_spaced(story, at) and not story.starts_line(at)
    2 | 3 => not (story.starts_line(at) and story.ends_line(at))
      and not hidden_letters.are_at(story, at)
      and not may_hold_minus_sign(story, roles, at)
    else => false
  }
}

// As in -20--30, which would end above zero if both hyphens became a dash.
fn may_hold_minus_sign(story: Passage, roles: [Role], at: Int) -> Bool {
  left = if story.at(at - 1).is_one_of("%°") { at - 2 } else { at - 1 }
  right = if story.at(at + 1).spells(".") { at + 2 } else { at + 1 }
  story.at(left).kind is :number
    and story.at(right).kind is :number
    and figures.has_minus_sign(story, roles, left)
}

// As in $5-$10 or 5%-10%.
fn spans_amounts(story: Passage, at: Int) -> Bool {
  left = if story.at(at - 1).is_one_of("%°") { at - 2 } else { at - 1 }
  right = if story.at(at + 1).is_currency() { at + 2 } else { at + 1 }
  right - left > 2 and story.at(left).kind is :number and story.at(right).kind is :number
}

fn is_spaced(story: Passage, at: Int) -> Bool {
  story.at(at - 1).is_space() and story.at(at + 1).is_blank()
}
