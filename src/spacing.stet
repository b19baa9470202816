// Decides which spaces around a dash or a range's mark change, to follow a paper's style.

import unicode
import ./addresses
import ./galley { Role }
import ./gaps { are_beside_dashes, is_gap_beside }
import ./hidden_letters
import ./respacing { Change }
import ./style { DashStyle }
import ./tags/scripts
import ./tokens { Passage, Side, Token }

pub fn choose(story: Passage, roles: [Role], wanted: DashStyle) -> List<Change> {
  proved require wanted is not :as_typed and roles.size == story.tokens.size
  claim are_beside_dashes(story.tokens, roles, result)

  var changes = List.filled(story.tokens.size, Change.kept)
  for at, token in story.tokens {
    if roles[at] is :range_dash | :range_hyphen { close_up(story, edit changes, at) }

    is_em_dash = roles[at] is :em_dash or (token.kind is :symbol and token.text is ['—'])
    if not is_em_dash or keeps_spacing(story, roles, at) { continue }

    if wanted is :spaced {
      if space_could_make_tag(story, at) { continue }

      before = keep_nearest(story, edit changes, at, :before)
      after = keep_nearest(story, edit changes, at, :after)
      changes[at] = :padded(before, after)
    } else if not is_beside_address(story, at) and not closing_could_make_tag(story, at) {
      close_up(story, edit changes, at)
    }
  }

  changes
}

spec fn only_trims_beside(story: [Token], mark: Int, before: [Change], after: [Change]) -> Bool {
  after.size == before.size and every at, change in after {
    change == before[at] or (change is :removed | :cut_to_one(_) and is_gap_beside(story, at, mark))
  }
}

fn close_up(story: Passage, edit changes: [Change], mark: Int) {
  claim only_trims_beside(story.tokens, mark, old changes, changes)

  for side in Side.all { remove_spaces(story, edit changes, mark, side) }
}

// Leaves at most one space on one side of a dash. Returns whether one has to be added.
fn keep_nearest(story: Passage, edit changes: [Change], dash: Int, side: Side) -> Bool {
  claim only_trims_beside(story.tokens, dash, old changes, changes)

  if is_wrapped_at(story, dash, side) { return false }

  nearest = dash + side.step()
  if not story.at(nearest).is_word_space() { return true }

  if story.at(nearest).kind is :space { changes[nearest] = :cut_to_one(side is :before) }
  remove_spaces(story, edit changes, nearest, side)
  false
}

fn remove_spaces(story: Passage, edit changes: [Change], from: Int, side: Side) {
  claim only_trims_beside(story.tokens, from, old changes, changes)

  if is_wrapped_at(story, from, side) { return }

  neighbor = story.past_word_spaces(from, side)
  for at in min(from, neighbor) + 1..max(from, neighbor) { changes[at] = :removed }
}

// Whether one side of a mark is a wrapped line's end or its indent.
fn is_wrapped_at(story: Passage, mark: Int, side: Side) -> Bool {
  at = story.past_word_spaces(mark, side)
  is_tab_before = side is :before and story.at(at).kind is :space
  story.at(if is_tab_before { at - 1 } else { at }).kind is :wrap
}

// Whether both sides of a dash stay as they were typed, in every style.
fn keeps_spacing(story: Passage, roles: [Role], dash: Int) -> Bool {
  if is_at_edge(story, dash) or hidden_letters.are_at(story, dash) { return true }

  (left, right) = (story.past_word_spaces(dash, :before), story.past_word_spaces(dash, :after))
  roles[left] is :opening
    or roles[right] is :closing
    or story.at(left).is_one_of("([\{«‹")
    or story.at(right).is_one_of(")]}»›.,;:?!")
    or (is_separator(story.at(left)) and not is_wrapped_at(story, dash, :before))
    or is_separator(story.at(right))
}

// Whether a dash starts or ends a paragraph, or a line that the writer asked for. A wrapped line's
// end may come between, as it does after a blank line.
fn is_at_edge(story: Passage, dash: Int) -> Bool {
  story.at(story.previous(dash)).is_blank() or story.at(story.next(dash)).is_blank()
}

// A dash, a hyphen, a tab or a special space, given that the token is no word space.
fn is_separator(token: Token) -> Bool {
  token.kind is :hyphens | :space | :fixed_space
    or (token.kind is :symbol and unicode.category(token.text[0]) is :dash_punctuation)
}

fn is_beside_address(story: Passage, dash: Int) -> Bool {
  (left, right) = (story.past_word_spaces(dash, :before), story.past_word_spaces(dash, :after))
  story.at(left).kind is :address
    or story.at(right).kind is :address
    or would_join_path(story, left)
}

// A path runs to the next space, so a dash right after (example.com/a) would be read as part of it.
fn would_join_path(story: Passage, last: Int) -> Bool {
  var at = last
  while story.at(at).kind is :symbol | :single_quote and not story.at(at).spells("—") { at -= 1 }
  if story.at(at).kind is not :address { return false }

  while story.at(at - 1).kind is :address { at -= 1 }
  var closed_up = List<Char>()
  for token in story.tokens[at..=last] { closed_up.extend(token.text) }
  closed_up.push('—')
  addresses.ends_with_address(closed_up)
}

// With a space after it, a stray <script or </style could be a tag on a second pass.
fn space_could_make_tag(story: Passage, dash: Int) -> Bool {
  bracket = if story.at(dash - 2).spells("/") { dash - 3 } else { dash - 2 }
  story.at(bracket).spells("<") and scripts.names.has(story.at(dash - 1).string().lower_ascii())
}

// Right after a byte-order mark, an @ could start a paragraph style on a second pass.
fn closing_could_make_tag(story: Passage, dash: Int) -> Bool {
  right = story.past_word_spaces(dash, :after)
  story.at(right).spells("@")
    and story.tokens[dash + 1..right].any(space => space.tags.last() == '\u{feff}')
}
