// Finds web and e-mail addresses. Text that may or may not belong to one is taken to, because a
// hyphen that's left in the copy does less harm than an address that's broken.

import ./chars { has_at, is_at, is_letter_or_figure, skip }

// A search that fails would fail from any later start in the text that it read. It isn't repeated
// there, so that the time stays in proportion to the story's length.
pub type Finder {
  story: [Char],
  no_scheme_before: Int = 0,
  no_host_before: Int = 0,
  no_mailbox_before: Int = 0,
}

pub fn Finder.new(story: [Char]) -> Finder { Finder { story } }

// The end of the address that starts at `at`, if one does. Call it with positions in increasing
// order.
pub fn Finder.address_end(edit self, at: Int) -> Int? {
  if not is_letter_or_figure(@story[at]) { return none }
  if @has_scheme(at) { return path_end(@story, at) }

  end = @email_end(at) else try @site_end(at)
  if starts_path(@story, end) { path_end(@story, end) } else { end }
}

pub fn ends_with_address(text: [Char]) -> Bool {
  var finder = Finder.new(text), at = 0
  while at < text.size {
    end = finder.address_end(at)
    if end == text.size { return true }
    at = end else (at + 1)
  }

  false
}

fn Finder.has_scheme(edit self, at: Int) -> Bool {
  is_mailto =
    has_at(@story, at + 6, ":") and Text.from_chars(@story[at..at + 6]).lower_ascii() == "mailto"
  if is_mailto or has_at(@story, at, "tel:") { return true }
  if at < @no_scheme_before or not chars.is_letter(@story[at]) { return false }

  colon = skip(@story, skip(@story, at, chars.is_letter), chars.is_figure)  // as in s3://
  @no_scheme_before = colon
  has_at(@story, colon, "://")
}

fn may_be_in_mailbox(c: Char) -> Bool {
  is_letter_or_figure(c) or c is '.' | '_' | '+' | '-' | '\'' | '&' | '=' | '%'
}

fn Finder.email_end(edit self, start: Int) -> Int? {
  if start < @no_mailbox_before { return none }

  sign = skip(@story, start, may_be_in_mailbox)
  @no_mailbox_before = sign
  if not has_at(@story, sign, "@") or not is_at(@story, sign + 1, is_letter_or_figure) {
    return none
  }

  host = read_host(@story, sign + 1)
  host.end else host.read_to
}

fn Finder.site_end(edit self, start: Int) -> Int? {
  if start < @no_host_before { return none }

  host = read_host(@story, start)
  if host.end is none { @no_host_before = host.read_to }
  host.end
}

// `end` is none if the text that was read holds no host's name.
type HostSearch { end: Int?, read_to: Int }

// A host's name ends at its last top-level domain, so `example.com--and` has a dash after it.
fn read_host(story: [Char], start: Int) -> HostSearch {
  var end: Int? = none, at = start, labels = 0
  while is_at(story, at, is_letter_or_figure) {
    label = at
    at = label_end(story, label)
    labels += 1
    if labels > 1 { end = domain_end(story, label, at) else end }
    if labels >= 4 and starts_path(story, at) { end = at }  // as in 10.0.0.1/status
    if has_port_and_path(story, at) and story[start..at].any(chars.is_letter) { end = at }
    if not has_at(story, at, ".") { break }

    at += 1
    is_root_dot = end == at - 1 and (has_at(story, at, "/") or has_port_and_path(story, at))
    if is_root_dot { end = at }
  }

  HostSearch { end, read_to: at }
}

// As after the name in localhost:80/status.
fn has_port_and_path(story: [Char], at: Int) -> Bool {
  has_at(story, at, ":")
    and is_at(story, at + 1, chars.is_figure)
    and has_at(story, skip(story, at + 1, chars.is_figure), "/")
}

fn label_end(story: [Char], start: Int) -> Int {
  var at = start
  while is_at(story, at, c => is_letter_or_figure(c) or c is '-' | '_') {
    if has_at(story, at, "--www.") { break }
    at += 1
  }

  at
}

// Where the top-level domain ends, if the label between `start` and `end` begins with one.
fn domain_end(story: [Char], start: Int, end: Int) -> Int? {
  if has_at(story, start, "xn--") { return end }

  is_named = skip(story, start, chars.is_letter) - start >= 2
  if is_named { skip(story, start, is_letter_or_figure) } else { none }
}

fn starts_path(story: [Char], at: Int) -> Bool {
  match story.get(at) {
    some('/') => true
    some('#') => is_at(story, at + 1, c => not ends_path(c))
    some('?') => is_at(story, at + 1, c => is_letter_or_figure(c) or c is '_' | '&' | '%')
    some(':') => is_at(story, at + 1, c => is_letter_or_figure(c) or c == '/')
    else => false
  }
}

fn ends_path(c: Char) -> Bool {
  c.is_space() or chars.is_fixed_space(c) or c is '<' | '>' | '"' | '“' | '”'
}

fn may_be_punctuation(c: Char) -> Bool {
  c is '.' | ',' | ';' | ':' | '!' | '?' | ')' | ']' | '\'' | '’'
}

// The rest of an address goes on to the next space, less any of the sentence's punctuation. A value
// that's quoted within it, as in `?q='a'`, keeps both of its quotes.
fn path_end(story: [Char], start: Int) -> Int {
  var at = start, end = start
  while story.get(at) is some(c) and not ends_path(c) {
    at += 1
    may_start_value = c is '=' | '(' or has_at(story, at - 1, "/'")
    if may_start_value and quoted_value_end(story, at) is some(after_value) {
      at = after_value
      end = at
    } else if not may_be_punctuation(c) {
      end = at
    }
  }

  end
}

fn quoted_value_end(story: [Char], start: Int) -> Int? {
  quote = try story.get(start)
  if quote is not '"' | '\'' { return none }

  end = skip(story, start + 1, c => c != quote and not ends_path(c))
  if story.get(end) == quote { end + 1 } else { none }
}
