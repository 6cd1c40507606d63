// Says what a table means, for the claims about the scanner. It reads the table as the user wrote
// it, and none of the indexes that a Dialect keeps.

import ./conventions { Comment, Conventions, Quote }
import ./dialect { Opener }

// The table's quotes and comments, without those that were replaced.
pub spec fn rows_of(conventions: Conventions) -> [Opener] { current_rows(all_rows(conventions)) }

spec fn all_rows(conventions: Conventions) -> [Opener] {
  conventions.quotes.map(quote => Opener.quote(quote))
    + conventions.comments.map(comment => Opener.comment(comment))
}

// A row replaces each earlier one that has the same opening mark.
pub spec fn current_rows(rows: [Opener]) -> [Opener] {
  claim every row in result { rows.has(row) }

  last = rows.last() else return []
  earlier = current_rows(rows[..rows.size - 1])
  earlier.filter(row => not row.open().bytes.equals_no_case_ascii(last.open())) + [last]
}

// Whether `rest` begins with the row's opening mark, and with a space after it if it needs one.
pub spec fn opens(row: Opener, rest: [u8]) -> Bool {
  size = row.open().size
  has_space = size >= rest.size or rest[size] <= ' ' or rest[size] == 127
  rest.starts_with_no_case_ascii(row.open())
    and (has_space or not (row is :comment(comment) and comment.needs_space))
}

// Of the rows that `rest` begins with, the one with the longest mark.
pub spec fn longest_row(rows: [Opener], rest: [u8]) -> Opener? {
  claim match result {
    some(row) => rows.has(row) and opens(row, rest) and every other in rows {
      not opens(other, rest) or other.open().size <= row.open().size
    }
    none => every row in rows { not opens(row, rest) }
  }

  last = rows.last() else return none
  earlier = longest_row(rows[..rows.size - 1], rest)
  is_longest = not (earlier is some(row) and row.open().size >= last.open().size)
  if is_longest and opens(last, rest) { last } else { earlier }
}

pub spec fn row_at(conventions: Conventions, rest: [u8]) -> Opener? {
  longest_row(rows_of(conventions), rest)
}

// The rules of a quote, one at a time.
pub spec fn plain_quote_end(text: [u8], at: Int, quote: Quote) -> Int? {
  require at >= 0, quote.close.size > 0
  claim if result is some(end) { at < end <= text.size }
  decreases max(text.size - at, 0)

  if at >= text.size { return none }
  if quote.has_backslashes and text[at] == '\\' { return plain_quote_end(text, at + 2, quote) }
  if not text[at..].starts_with(quote.close) { return plain_quote_end(text, at + 1, quote) }

  after = at + quote.close.size
  is_doubled = quote.has_doubling and text[after..].starts_with(quote.close)
  if is_doubled { plain_quote_end(text, after + quote.close.size, quote) } else { after }
}

// The rules of a comment, of which `depth` are open at `at`.
pub spec fn plain_comment_end(text: [u8], at: Int, depth: Int, comment: Comment) -> Int {
  require 0 <= at <= text.size, comment.open.size > 0, comment.close.size > 0
  claim at <= result <= text.size
  decreases text.size - at

  if depth == 0 or at == text.size { return at }
  if comment.ends_at_return and text[at] == '\r' { return at + 1 }

  if text[at..].starts_with(comment.close) {
    plain_comment_end(text, at + comment.close.size, depth - 1, comment)
  } else if comment.holds == :comments and text[at..].starts_with_no_case_ascii(comment.open) {
    plain_comment_end(text, at + comment.open.size, depth + 1, comment)
  } else {
    plain_comment_end(text, at + 1, depth, comment)
  }
}

// A dollar quote opens with two dollar signs, which have a name or nothing between them.
pub spec fn plain_dollar_tag(rest: [u8]) -> [u8]? {
  claim if result is some(tag) { 2 <= tag.size <= rest.size and tag[tag.size - 1] == '$' }

  if rest.size == 0 or rest[0] != '$' { return none }

  size = try rest[1..].find_where(byte => not is_in_any_name(byte))
  if rest[size + 1] == '$' and not '0' <= rest[1] <= '9' { rest[..size + 2] } else { none }
}

// Whether a name may have this byte, whatever the table says.
pub spec fn is_in_any_name(byte: u8) -> Bool {
  byte is 'a'..='z' | 'A'..='Z' | '0'..='9' | '_' or byte >= 128
}
