// Reads one quote mark by its surroundings alone. quotes.stet settles what that leaves in doubt.

import ./chars { word_set }
import ./elisions
import ./galley { Role }
import ./tokens { Passage, Token }
import ./trailing

pub type Weight = single | double

pub type Reading =
  | opens
  | closes
  | opens_or_closes  // it closes a quotation if one is waiting for it
  | may_open         // it's an apostrophe, unless a closing mark turns up that needs it
  | may_close(Role)  // it has that role, unless a quotation is left with no other end
  | is_only(Role)    // it's no quotation mark

// Marks that are curly already are never changed, but they count in the nesting.
pub fn weight_of(token: Token) -> Weight? {
  match token.kind {
    :single_quote => :single
    :double_quote => :double
    :symbol if token.is_one_of("‘’") => :single
    :symbol if token.is_one_of("“”") => :double
    else => none
  }
}

// What comes just before a mark.
type Left = gap | joint | word | number | punctuation

// What comes just after a mark. `start` is what a phrase may begin with, and `end` what it can't.
type Right = start | end | quote

fn left_of(story: Passage, roles: [Role], at: Int) -> Left {
  token = story.at(at - 1)
  if token.is_blank() or token.is_one_of("([\{¿¡") or roles[at - 1] is :opening { return :gap }

  match token.kind {
    :word | :address => :word
    :number => :number
    :hyphens => :joint
    else => if token.is_one_of("—–/=") { :joint } else { :punctuation }
  }
}

fn right_of(story: Passage, at: Int) -> Right {
  token = story.at(at + 1)
  if weight_of(token) is not none { return :quote }

  is_start =
    token.kind is :word | :number | :address or token.is_currency() or token.is_one_of("#@¿¡")
  if is_start { :start } else { :end }
}

// `roles` has to hold what was chosen for the marks before this one.
pub fn read(story: Passage, roles: [Role], at: Int) -> Reading {
  mark = story.at(at)
  if mark.is_one_of("‘“") { return :opens }

  (left, right) = (left_of(story, roles, at), right_of(story, at))
  is_single = weight_of(mark) == :single
  if is_single and is_within_word(story, at, left) { return :is_only(:apostrophe) }
  if is_single and left is :word { return trailing.read_after_word(story, at) }
  if is_single and trailing.may_be_abbreviated_possessive(story, at) {
    return :may_close(:apostrophe)
  }

  if left is :number { return trailing.read_after_number(story, roles, at) }

  match by_position(left, right) {
    :opens if mark.spells("’") => :is_only(:apostrophe)
    _ if mark.is_one_of("’”") => :closes
    :opens if mark.kind is :single_quote => elisions.read(story, at)
    :opens_or_closes if left is :gap and begins_phrase(story, at + 1) => :opens
    reading => reading
  }
}

table by_position(left: Left, right: Right) -> Reading {
  :gap   | :end   => :opens_or_closes
  :gap   | _      => :opens
  :joint | :start => :opens
  :joint | :quote => :opens_or_closes
  _      | :start => :opens_or_closes
  _      | _      => :closes
}

// A bracket, a dash or an ellipsis may follow either a closing mark or, after a space, an opening
// one.
fn begins_phrase(story: Passage, at: Int) -> Bool {
  token = story.at(at)
  token.kind is :hyphens
    or token.is_one_of("([—…")
    or (token.spells(".") and not story.at(at + 1).is_blank())
}

const endings = word_set("s d ll re ve ed ing")

// As in don't, rock 'n' roll, Jan'99, 1990's, Jr.'s or "Jaws"'s.
fn is_within_word(story: Passage, at: Int, left: Left) -> Bool {
  next = story.at(at + 1)
  match left {
    :word => next.kind is :word | :number | :address or elisions.is_clipped_and(story, at - 2)
    :number | :punctuation => next.is_in(endings)
    :gap | :joint => false
  }
}
