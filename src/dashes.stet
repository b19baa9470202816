// Decides what each run of hyphens becomes. The rules are here in the order that they're tried, and
// other modules recognize what they name.

import ./figures
import ./galley { Role, is_short_enough }
import ./hidden_letters
import ./ranges { Finder }
import ./scores
import ./style { DashStyle, ScoreMark, Sheet }
import ./tokens { Passage, Token }

pub spec fn only_adds_dashes(story: [Token], before: [Role], after: [Role]) -> Bool {
  after.size == before.size == story.size and every at, token in story {
    after[at] == before[at]
      or (after[at] is :em_dash | :en_dash | :range_dash | :range_hyphen
        and is_short_enough(token, after[at]))
  }
}

pub fn choose(story: Passage, sheet: Sheet, edit roles: [Role]) {
  proved require roles.size == story.tokens.size
  claim only_adds_dashes(story.tokens, old roles, roles)

  finder = Finder.new(story, sheet)
  for at, token in story.tokens {
    if token.kind is not :hyphens { continue }

    role: Role? = match token.size() {
      1 if is_spaced(story, at) => spaced_hyphen_role(story, sheet, finder, roles, at)
      1 => tight_hyphen_role(story, sheet, finder, roles, at)
      2 | 3 => doubled_hyphens_role(story, roles, at)
      else => none
    }

    if role is some(dash) { roles[at] = dash }
  }
}

// A hyphen that starts a line is a bullet, whatever spaces it has.
fn is_spaced(story: Passage, at: Int) -> Bool {
  story.at(at - 1).is_space() and story.at(at + 1).is_blank() and not story.starts_line(at)
}

// One hyphen with a space on each side is an em dash, unless it marks a range.
fn spaced_hyphen_role(
  story: Passage,
  sheet: Sheet,
  finder: Finder,
  roles: [Role],
  at: Int,
) -> Role {
  range_role = spaced_range_role(sheet.dashes, sheet.scores)
  if finder.parts_label_from_time(roles, at) { return :em_dash }   // Jan. 8 - 7 p.m.
  if finder.joins_terms(roles, at) { return range_role }           // Monday - Friday
  if not ranges.joins_like_figures(story, at) { return :em_dash }  // a vote - a close one
  if finder.is_pair_of_figures(roles, at) { return range_role }    // 9 - 5

  :en_dash  // 1 - 2 - 3, which keeps its spaces
}

// Any other single hyphen stays, unless it's in a score or a range and the paper wants an en dash.
fn tight_hyphen_role(
  story: Passage,
  sheet: Sheet,
  finder: Finder,
  roles: [Role],
  at: Int,
) -> Role? {
  if sheet.scores is :hyphen { return none }
  if scores.is_in_score(story, at) { return :en_dash }           // 21-14, but not 555-0147
  if ranges.joins_signed_figures(story, at) { return :en_dash }  // $5-$10
  if finder.joins_terms(roles, at) { return :en_dash }           // Monday-Friday

  none
}

// Two or three hyphens are an em dash, unless they're something else.
fn doubled_hyphens_role(story: Passage, roles: [Role], at: Int) -> Role? {
  if story.starts_line(at) and story.ends_line(at) { return none }  // a rule across the column
  if hidden_letters.are_at(story, at) { return none }               // d--n
  if may_hold_minus_sign(story, roles, at) { return none }          // -20--30
  if ranges.joins_like_figures(story, at) { return :en_dash }       // 10--12

  :em_dash
}

table spaced_range_role(dashes: DashStyle, mark: ScoreMark) -> Role {
  :as_typed | _        => :en_dash
  _         | :en_dash => :range_dash
  _         | :hyphen  => :range_hyphen
}

// As in -20--30, which would end above zero if both hyphens became a dash.
fn may_hold_minus_sign(story: Passage, roles: [Role], at: Int) -> Bool {
  left = if story.at(at - 1).is_one_of("%°") { at - 2 } else { at - 1 }
  right = if story.at(at + 1).spells(".") { at + 2 } else { at + 1 }
  story.at(left).kind is :number
    and story.at(right).kind is :number
    and figures.has_minus_sign(story, roles, left)
}
