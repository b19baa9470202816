// Cuts a story into tokens.

import ./addresses
import ./chars { is_at, skip }
import ./indents
import ./tags
import ./tags/xpress
import ./tokens { Kind, Token, are_in_place, holds_only }
import ./untagged { Untagged }

type Scanner {
  story: [Char],
  is_wrapped: Bool,
  deeper_lines: List<Int>,
  plain: read Untagged,
  address_finder: addresses.Finder,
  address_end: Int = 0,  // that of the latest address
  has_wire_quotes: Bool = false,
}

// In copy that `is_wrapped`, a paragraph may have several lines.
pub fn scan(story: [Char], is_wrapped: Bool) -> List<Token> {
  claim are_in_place(result, story)
  claim result.last()?.kind == :paragraph_end

  all_tags = tags.find_all(story)
  plain = Untagged(story, all_tags)
  address_finder = addresses.Finder.new(plain.text)
  deeper_lines = if is_wrapped { indents.deeper_lines(story, all_tags) } else { List<Int>() }
  var scanner = Scanner { story, is_wrapped, deeper_lines, plain, address_finder }
  var found = List<Token>(), tags_read = 0
  var start = 0, at = 0  // The tags that no token has taken yet are between these.
  while at < story.size {
    // The tokens so far spell the story up to the tags that are waiting.
    invariant are_in_place(found, story[..start])

    next_tag = all_tags.get(tags_read)
    if next_tag is some(tag) and tag.start == at {
      tags_read += 1
      at = tag.end
      kind: Kind = match tag.effect {
        :styles | :embeds | :allows_break => continue
        :prints_character => :coded
        :ends_line => :line_break
        :ends_paragraph => :paragraph_end
      }

      found.push(Token(kind, story[start..at], [], at))
    } else {
      (kind, whole_end) = scanner.token_at(at)

      // An address with tags inside it has a token for each piece between them.
      end = if kind is :address {
        min(whole_end, next_tag?.start else whole_end)
      } else {
        whole_end
      }

      found.push(Token(kind, story[start..at], story[at..end], at))
      at = end
    }

    start = at
  }

  found.push(Token(:paragraph_end, story[start..], [], story.size))
  found
}

// The kind of the token that starts at `at`, and where it ends.
fn Scanner.token_at(edit self, at: Int) -> (Kind, Int) {
  claim @story == old @story
  claim if 0 <= at <= result.1 <= @story.size { holds_only(result.0, @story[at..result.1]) }

  (story, first) = (@story, @story[at])
  if @is_in_address(at) { return (:address, @address_end) }
  if chars.is_letter(first) { return (:word, skip(story, at, chars.is_letter)) }
  if chars.is_figure(first) { return @number_at(at) }
  if chars.is_plain_space(first) { return (:space, skip(story, at, chars.is_plain_space)) }
  if chars.is_fixed_space(first) { return (:fixed_space, at + 1) }
  if first == '-' { return (:hyphens, skip(story, at, c => c == '-')) }
  if first is '"' | '\'' | '`' { return @quote_at(at) }
  if first is '\u{b}' | '\u{85}' | '\u{2028}' { return (:line_break, at + 1) }
  if first == '\u{2029}' { return (:paragraph_end, at + 1) }
  if not chars.is_line_end(first) { return (:symbol, at + 1) }

  next_line = chars.after_line_end(story, at)
  (if @starts_paragraph(next_line) { :paragraph_end } else { :wrap }, next_line)
}

// Call it with positions in increasing order.
fn Scanner.is_in_address(edit self, at: Int) -> Bool {
  if at >= @address_end and @address_finder.address_end(@plain.to_text(at)) is some(end) {
    @address_end = @plain.to_story(end - 1) + 1
  }

  at < @address_end
}

// Wire copy has ``two singles'' for a double mark, and anyone may type inches that way. Of three
// together, the first closes an inner quotation.
fn Scanner.quote_at(edit self, at: Int) -> (Kind, Int) {
  mark = @story[at]
  if mark == '"' { return (:double_quote, at + 1) }
  if @story.get(at + 1) != mark { return (:single_quote, at + 1) }
  if mark == '`' {
    @has_wire_quotes = true
    return (:double_quote, at + 2)
  }

  may_be_double = @has_wire_quotes or is_at(@story, at - 1, chars.is_figure)
  is_double = may_be_double and @story.get(at + 2) != mark
  if is_double { (:double_quote, at + 2) } else { (:single_quote, at + 1) }
}

// In wrapped copy, a line does so only if it's blank, has a paragraph style, or is indented deeper.
fn Scanner.starts_paragraph(self, line: Int) -> Bool {
  not @is_wrapped
    or indents.is_blank(@story, line)
    or xpress.paragraph_style_end(@story, line) is not none
    or @deeper_lines.get(@deeper_lines.partition_point(start => start < line)) == line
}

// 1,200.50 and 9:30 are each one number. But an address may start after the comma or the colon, as
// in 5,7.com, and then the figures before it are taken to belong to it.
fn Scanner.number_at(edit self, start: Int) -> (Kind, Int) {
  story = @story
  var end = skip(story, start, chars.is_figure)
  while is_at(story, end, c => c is ',' | '.' | ':') and is_at(story, end + 1, chars.is_figure) {
    if @is_in_address(end + 1) { return (:address, @address_end) }
    end = skip(story, end + 1, chars.is_figure)
  }

  (:number, end)
}
