// Reads one quote mark by its surroundings alone. quotes.stet settles what that leaves in doubt.

import unicode
import ./chars { word_set }
import ./elisions
import ./galley { Role }
import ./pairing { opens_partial }
import ./tokens { Passage, Token }
import ./trailing

pub type Weight = single | double

pub type Reading =
  | opens
  | closes
  | opens_or_closes  // it closes a quotation if one is waiting for it
  | opens_or_elides  // it's an apostrophe if a single quotation is waiting to be closed
  | may_open         // it's an apostrophe, unless a closing mark turns up that needs it
  | may_close(Role)  // it has that role, unless a quotation is left with no other end
  | is_only(Role)    // it's no quotation mark

pub spec fn is_mark_of(token: Token, weight: Weight) -> Bool {
  match weight {
    :single => token.kind is :single_quote or (token.kind is :symbol and token.text is ['‘' | '’'])
    :double => token.kind is :double_quote or (token.kind is :symbol and token.text is ['“' | '”'])
  }
}

pub spec fn is_mark(token: Token) -> Bool {
  is_mark_of(token, :single) or is_mark_of(token, :double)
}

// The roles that a quote mark can have. One that's curly already has to face the right way.
pub spec fn may_have_role(mark: Token, role: Role) -> Bool {
  is_curled_open = mark.text is ['‘' | '“']
  match role {
    :opening => is_mark(mark) and (is_curled_open or mark.kind is not :symbol)
    :closing | :prime => is_mark(mark) and not is_curled_open
    :apostrophe => is_mark_of(mark, :single) and not is_curled_open
    :as_typed | :em_dash | :en_dash | :range_dash | :range_hyphen => false
  }
}

pub spec fn is_possible(reading: Reading, mark: Token) -> Bool {
  match reading {
    :opens => may_have_role(mark, :opening)
    :closes => may_have_role(mark, :closing)
    :opens_or_closes => may_have_role(mark, :opening) and may_have_role(mark, :closing)
    :opens_or_elides | :may_open =>
      may_have_role(mark, :opening) and may_have_role(mark, :apostrophe)
    :may_close(role) | :is_only(role) => role is :apostrophe | :prime and may_have_role(mark, role)
  }
}

// Marks that are curly already are never changed, but they count in the nesting.
pub fn weight_of(token: Token) -> Weight? {
  claim (result == :single) == is_mark_of(token, :single)
  claim (result == :double) == is_mark_of(token, :double)

  match token.kind {
    :single_quote => :single
    :double_quote => :double
    :symbol if token.is_one_of("‘’") => :single
    :symbol if token.is_one_of("“”") => :double
    else => none
  }
}

// What comes just before a mark.
type Left = gap | joint | word | number | punctuation

// What comes just after a mark. `start` is what a phrase may begin with, and `end` what it can't.
// Another quote mark, or a coded character, could be either.
type Right = start | end | either

fn left_of(story: Passage, roles: [Role], at: Int) -> Left {
  token = story.at(at - 1)
  if token.is_blank() or token.is_one_of("([\{¿¡") or roles[at - 1] is :opening { return :gap }

  match token.kind {
    :word | :address => :word
    :number => :number
    :hyphens => :joint
    else => if token.is_one_of("—–/=") { :joint } else { :punctuation }
  }
}

fn right_of(story: Passage, at: Int) -> Right {
  token = story.at(at + 1)
  if weight_of(token) is not none or token.kind is :coded { return :either }

  is_start =
    token.kind is :word | :number | :address or token.is_currency() or token.is_one_of("#@¿¡")
  if is_start { :start } else { :end }
}

// `roles` has to hold what was chosen for the marks before this one.
pub fn read(story: Passage, roles: [Role], at: Int) -> Reading {
  claim if 0 <= at < story.tokens.size and is_mark(story.tokens[at]) {
    is_possible(result, story.tokens[at])
  }

  mark = story.at(at)

  // These say once what the tests below mean, which keeps the proof quick.
  prove mark.is_one_of("‘“") == (mark.text is ['‘' | '“'])
  prove mark.is_one_of("’”") == (mark.text is ['’' | '”'])

  if mark.is_one_of("‘“") { return :opens }

  (left, right) = (left_of(story, roles, at), right_of(story, at))
  is_single = weight_of(mark) == :single
  if is_single and is_within_word(story, at, left) { return :is_only(:apostrophe) }
  if is_single and left is :word { return trailing.read_after_word(story, at) }
  if is_single and trailing.may_be_abbreviated_possessive(story, at) {
    return :may_close(:apostrophe)
  }

  if left is :number { return trailing.read_after_number(story, roles, at) }

  is_shortened = is_single and left is :punctuation and elisions.may_shorten(story, at)
  position = if is_shortened { Reading.opens } else { by_position(left, right) }
  match position {
    :opens if mark.text is ['’'] => :is_only(:apostrophe)
    _ if mark.is_one_of("’”") => :closes
    :opens if mark.kind is :single_quote => elisions.read(story, at)
    :opens_or_closes if left is :gap and begins_phrase(story, at + 1) => :opens
    :closes if may_introduce(story, at, left) => :opens_or_closes
    reading => reading
  }
}

table by_position(left: Left, right: Right) -> Reading {
  :gap   | :end    => :opens_or_closes
  :gap   | _       => :opens
  :joint | :start  => :opens
  :joint | :either => :opens_or_closes
  _      | :start  => :opens_or_closes
  _      | _       => :closes
}

// A bracket, a dash or an ellipsis may follow either a closing mark or, after a space, an opening
// one.
fn begins_phrase(story: Passage, at: Int) -> Bool {
  token = story.at(at)
  token.kind is :hyphens
    or token.is_one_of("([—…")
    or (token.spells(".") and not story.at(at + 1).is_blank())
}

// As in blunt--"[The mayor] lied" or said:"...and so on". A dash there is likelier to follow a
// closing mark.
fn may_introduce(story: Passage, at: Int, left: Left) -> Bool {
  next = story.at(at + 1)
  (left is :joint or story.at(at - 1).is_one_of(",:"))
    and begins_phrase(story, at + 1)
    and not (next.kind is :hyphens or next.spells("—"))
}

// Whether an opening mark is like the one in He called it "a mistake."
pub fn is_partial(story: Passage, at: Int) -> Bool {
  proved require 0 <= at < story.tokens.size
  claim result == opens_partial(story.tokens, at)

  var after = at + 1
  while story.at(after).is_inline_tag() { after += 1 }
  if not chars.is_at(story.at(after).text, 0, unicode.is_lower) { return false }

  for token in reverse story.tokens[..at] {
    if token.text.last() is some(c) and (chars.is_letter_or_figure(c) or unicode.is_digit(c)) {
      return true
    }

    if not token.is_space() and token.kind is not :line_break | :coded { break }
  }

  false
}

const endings = word_set("s d ll re ve ed ing")

// As in don't, rock 'n' roll, Jan'99, 1990's, Jr.'s or "Jaws"'s.
fn is_within_word(story: Passage, at: Int, left: Left) -> Bool {
  next = story.at(at + 1)
  match left {
    :word => next.kind is :word | :number | :address or elisions.is_clipped_and(story, at - 2)
    :number | :punctuation => next.is_in(endings)
    :gap | :joint => false
  }
}
