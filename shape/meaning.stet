// Says what a table means, for the claims about the scanner. It reads the table as the user wrote
// it, and none of the indexes that a Dialect keeps.

import ./bare { bare_lexeme }
import ./conventions { Comment, Conventions, Quote }
import ./dialect { Dialect, Opener }
import ./lexemes { Lexeme }
import ./scanner { Gap, comment_close }
import ./sizes { with_sizes }

// All of a statement's lexemes, with those inside its hints.
pub spec fn plain_lexemes(text: [u8], dialect: Dialect) -> [Lexeme] {
  require text.size <= 1 << 48

  outside = plain_scan_from(text, 0, dialect)
  at = stray_string(outside, text) else return with_hints(outside, text, dialect)
  rest = Lexeme { kind: :unclosed, start: outside[at].start, end: text.size }
  with_hints(outside[..at] + [rest], text, dialect)
}

// If a statement ends in an unclosed quote, which of the lexemes outside its hints is the first
// string to run straight into a word or a number.
pub spec fn stray_string(outside: [Lexeme], text: [u8]) -> Int? {
  if outside.last()?.kind != :unclosed { return none }

  outside.find_where(
    lexeme => lexeme.kind == :string and lexeme.end < text.size and is_in_any_name(text[lexeme.end])
  )
}

pub spec fn with_hints(outside: [Lexeme], text: [u8], dialect: Dialect) -> [Lexeme] {
  require text.size <= 1 << 48

  last = outside.last() else return []
  earlier = with_hints(outside[..outside.size - 1], text, dialect)
  is_hint = last.kind == :hint_start and last.start <= text.size
  if is_hint { earlier + [last] + plain_hint(text, last.start, dialect) } else { earlier + [last] }
}

// What's between a hint's marks is read like a statement, but has no hints of its own. Finding the
// closing mark is left to the scanner's `comment_close`, and sizes such as 16M to `with_sizes`.
pub spec fn plain_hint(text: [u8], start: Int, dialect: Dialect) -> [Lexeme] {
  require 0 <= start <= text.size <= 1 << 48

  close = comment_close(text, start, dialect)
  end = close else text.size
  scanned = plain_scan_from(text[..end], min(start + 3, end), dialect)
    .filter(lexeme => lexeme.kind != :hint_start)
  inside = with_sizes(scanned, text)
  if close is none { inside } else { inside + [Lexeme { kind: :hint_end, start: end, end }] }
}

// The lexemes of a statement or a hint's text that begins at `start`. No string has come before it
// for another to continue, and no comment is open.
pub spec fn plain_scan_from(text: [u8], start: Int, dialect: Dialect) -> [Lexeme] {
  require 0 <= start <= text.size <= 1 << 48

  plain_scan(text, start, continued: none, gap: :parted, code_close: none, dialect: dialect)
}

// The lexemes from `at` on. `continued` is the row of a string that the next one may continue, and
// `gap` is what has come between them. `code_close` is the mark that ends a comment which holds
// code, if `at` is inside one.
pub spec fn plain_scan(
  text: [u8],
  at: Int,
  continued: Quote?,
  gap: Gap,
  code_close: [u8]?,
  dialect: Dialect,
) -> [Lexeme] {
  require 0 <= at <= text.size <= 1 << 48
  require if continued is some(row) { row.close.size > 0 }
  require if code_close is some(close) { close.size > 0 }
  claim result.size <= text.size - at
  decreases text.size - at

  if at == text.size { return [] }
  if code_close is some(close) and text[at..].starts_with(close) {
    return plain_scan(text, at + close.size, continued, gap, none, dialect)
  }

  if text[at] is ' ' | '\t' | '\n' | 11 | 12 | '\r' {
    next = if text[at] is '\n' | '\r' { after_line_break(gap) } else { gap }
    return plain_scan(text, at + 1, continued, next, code_close, dialect)
  }

  match row_at(dialect.conventions, text[at..]) {
    some(:comment(comment)) if comment.holds == :code => {
      contents = at + comment.open.size
      if_hint(text, at, contents, code_close, dialect.conventions)
        + plain_scan(text, contents, continued, :parted, comment.close.bytes, dialect)
    }
    some(:comment(comment)) => {
      end = plain_comment_end(text, at + comment.open.size, 1, comment)
      next = if comment.close == "\n" { after_line_break(gap) } else { Gap.parted }
      if_hint(text, at, end, code_close, dialect.conventions)
        + plain_scan(text, end, continued, next, code_close, dialect)
    }
    some(:quote(quote)) => {
      earlier = row_continued(quote, continued)
      row = earlier else quote
      is_parted = earlier is not none and gap != :joined
      contents = at + quote.open.size
      has_two_ends = plain_quote_end(text, contents, row) != plain_quote_end(text, contents, quote)
      lexeme = if is_parted and has_two_ends {
        Lexeme { kind: :unclosed, start: at, end: text.size }
      } else {
        plain_quoted(text, at, contents, row)
      }

      next = if row.can_continue { some(row) } else { none }
      next_gap: Gap = if is_parted { :parted } else { :same_line }
      unless_in_code(lexeme, code_close)
        + plain_scan(text, lexeme.end, next, next_gap, code_close, dialect)
    }
    none => {
      lexeme = plain_unquoted(text, at, dialect)
      unless_in_code(lexeme, code_close)
        + plain_scan(text, lexeme.end, none, gap, code_close, dialect)
    }
  }
}

// What a comment leaves among the lexemes.
spec fn if_hint(
  text: [u8],
  start: Int,
  end: Int,
  code_close: [u8]?,
  conventions: Conventions,
) -> [Lexeme] {
  require 0 <= start <= end <= text.size <= 1 << 48

  is_hint = conventions.keeps_hints and text[start..].starts_with("/*+")
  if is_hint {
    unless_in_code(Lexeme { kind: :hint_start, start, end }, code_close)
  } else {
    []
  }
}

pub spec fn unless_in_code(lexeme: Lexeme, code_close: [u8]?) -> [Lexeme] {
  if code_close is none { [lexeme] } else { [] }
}

spec fn after_line_break(gap: Gap) -> Gap {
  if gap == :parted { :parted } else { :joined }
}

spec fn row_continued(quote: Quote, continued: Quote?) -> Quote? {
  row = try continued
  if row.close == quote.open and row.holds == quote.holds { row } else { none }
}

pub spec fn plain_quoted(text: [u8], start: Int, contents: Int, quote: Quote) -> Lexeme {
  opaque

  require 0 <= start <= contents <= text.size <= 1 << 48, quote.close.size > 0
  claim result.start == start and contents <= result.end <= text.size

  match plain_quote_end(text, contents, quote) {
    some(end) if quote.holds == :name => Lexeme { kind: :quoted_name, start, end }
    some(end) => Lexeme { kind: :string, start, end }
    none => Lexeme { kind: :unclosed, start, end: text.size }
  }
}

// A dollar quote ends where its tag first comes again. Anything else is left to the scanner's own
// `bare_lexeme`, whose claims say that it takes in no string.
pub spec fn plain_unquoted(text: [u8], start: Int, dialect: Dialect) -> Lexeme {
  opaque

  require 0 <= start < text.size <= 1 << 48
  claim result.start == start and start < result.end <= text.size

  tag = tag_at(dialect.conventions, text[start..]) else return bare_lexeme(text, start, dialect)
  match text[start + tag.size..].find_bytes(tag) {
    some(size) => Lexeme { kind: :string, start, end: start + tag.size + size + tag.size }
    none => Lexeme { kind: :unclosed, start, end: text.size }
  }
}

pub spec fn tag_at(conventions: Conventions, rest: [u8]) -> [u8]? {
  if conventions.has_dollar_quotes { plain_dollar_tag(rest) } else { none }
}

pub spec fn has_mark(conventions: Conventions, rest: [u8]) -> Bool {
  row_at(conventions, rest) is not none or tag_at(conventions, rest) is not none
}

pub spec fn opens_string(conventions: Conventions, rest: [u8]) -> Bool {
  match row_at(conventions, rest) {
    some(row) => row is :quote(quote) and quote.holds == :string
    none => tag_at(conventions, rest) is not none
  }
}

// Whether `rest` opens a quote that has the same contents and rules without its first `size` bytes.
pub spec fn is_spare_prefix(conventions: Conventions, rest: [u8], size: Int) -> Bool {
  0 < size <= rest.size
    and row_at(conventions, rest) is some(:quote(whole))
    and row_at(conventions, rest[size..]) is some(:quote(short))
    and whole.open.size == size + short.open.size
    and whole == Quote { ..short, open: whole.open }
}

// The table's quotes and comments, without those that were replaced.
pub spec fn rows_of(conventions: Conventions) -> [Opener] { current_rows(all_rows(conventions)) }

spec fn all_rows(conventions: Conventions) -> [Opener] {
  conventions.quotes.map(quote => Opener.quote(quote))
    + conventions.comments.map(comment => Opener.comment(comment))
}

// A row replaces each earlier one that has the same opening mark.
pub spec fn current_rows(rows: [Opener]) -> [Opener] {
  claim every row in result { rows.has(row) }

  last = rows.last() else return []
  earlier = current_rows(rows[..rows.size - 1])
  earlier.filter(row => not row.open().bytes.equals_no_case_ascii(last.open())) + [last]
}

// Whether `rest` begins with the row's opening mark, and with a space after it if it needs one.
pub spec fn opens(row: Opener, rest: [u8]) -> Bool {
  size = row.open().size
  has_space = size >= rest.size or rest[size] <= ' ' or rest[size] == 127
  rest.starts_with_no_case_ascii(row.open())
    and (has_space or not (row is :comment(comment) and comment.needs_space))
}

// Of the rows that `rest` begins with, the one with the longest mark.
pub spec fn longest_row(rows: [Opener], rest: [u8]) -> Opener? {
  claim match result {
    some(row) => rows.has(row) and opens(row, rest) and every other in rows {
      not opens(other, rest) or other.open().size <= row.open().size
    }
    none => every row in rows { not opens(row, rest) }
  }

  last = rows.last() else return none
  earlier = longest_row(rows[..rows.size - 1], rest)
  is_longest = not (earlier is some(row) and row.open().size >= last.open().size)
  if is_longest and opens(last, rest) { last } else { earlier }
}

pub spec fn row_at(conventions: Conventions, rest: [u8]) -> Opener? {
  longest_row(rows_of(conventions), rest)
}

// The rules of a quote, one at a time.
pub spec fn plain_quote_end(text: [u8], at: Int, quote: Quote) -> Int? {
  require at >= 0, quote.close.size > 0
  claim if result is some(end) { at < end <= text.size }
  decreases max(text.size - at, 0)

  if at >= text.size { return none }
  if quote.has_backslashes and text[at] == '\\' { return plain_quote_end(text, at + 2, quote) }
  if not text[at..].starts_with(quote.close) { return plain_quote_end(text, at + 1, quote) }

  after = at + quote.close.size
  is_doubled = quote.has_doubling and text[after..].starts_with(quote.close)
  if is_doubled { plain_quote_end(text, after + quote.close.size, quote) } else { after }
}

// The rules of a comment, of which `depth` are open at `at`.
pub spec fn plain_comment_end(text: [u8], at: Int, depth: Int, comment: Comment) -> Int {
  require 0 <= at <= text.size, comment.open.size > 0, comment.close.size > 0
  claim at <= result <= text.size
  decreases text.size - at

  if depth == 0 or at == text.size { return at }
  if comment.ends_at_return and text[at] == '\r' { return at + 1 }

  if text[at..].starts_with(comment.close) {
    plain_comment_end(text, at + comment.close.size, depth - 1, comment)
  } else if comment.holds == :comments and text[at..].starts_with_no_case_ascii(comment.open) {
    plain_comment_end(text, at + comment.open.size, depth + 1, comment)
  } else {
    plain_comment_end(text, at + 1, depth, comment)
  }
}

// A dollar quote opens with two dollar signs, which have a name or nothing between them.
pub spec fn plain_dollar_tag(rest: [u8]) -> [u8]? {
  claim if result is some(tag) { 2 <= tag.size <= rest.size and tag[tag.size - 1] == '$' }

  if rest.size == 0 or rest[0] != '$' { return none }

  size = try rest[1..].find_where(byte => not is_in_any_name(byte))
  if rest[size + 1] == '$' and not '0' <= rest[1] <= '9' { rest[..size + 2] } else { none }
}

// Whether a name may have this byte, whatever the table says.
pub spec fn is_in_any_name(byte: u8) -> Bool {
  byte is 'a'..='z' | 'A'..='Z' | '0'..='9' | '_' or byte >= 128
}
