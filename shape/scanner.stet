// Goes through a text by its table's quotes and comments, and drops its white space and comments.

import ./bare { bare_lexeme, misses_no_mark }
import ./conventions { Comment, Conventions, Quote }
import ./dialect { Dialect, is_ascii_mark }
import ./lexemes { Lexeme, are_whole, is_beside_ascii }
import ./meaning {
  opens_string, plain_comment_end, plain_quoted, plain_scan, plain_scan_from, plain_unquoted,
  row_at, unless_in_code,
}
import ./quotes { closing_mark, comment_end, dollar_tag, quote_end }

// What has come between the strings that may continue a quote.
pub type Gap =
  | same_line  // Line breaks have joined them so far, but the last has had none after it yet.
  | joined     // The last has had one too.
  | parted     // Two of them have a block comment between them, or no line break.

pub const hint_mark = "/*+"

// Scans a statement or a hint's text, without looking inside the hints that it finds.
pub fn scan_from(text: [u8], start: Size, dialect: Dialect) -> List<Lexeme> {
  proved require start <= text.size and is_beside_ascii(text, start)

  // It follows the table, and drops nothing but white space and comments.
  claim result == plain_scan_from(text, start, dialect)

  // No word or symbol has a byte in common with a string.
  claim is_in_order(result, text.size)
  claim every lexeme in result { hides_string(lexeme, text, dialect.conventions) }
  claim every lexeme in result { misses_no_mark(lexeme, text, dialect.conventions) }
  claim are_whole(result, text)
  claim every lexeme in result { is_hint_only_if_kept(lexeme, text, dialect.conventions) }

  var lexemes = List<Lexeme>(), scanner = Scanner { text, dialect, at: start }
  lexemes.reserve(min((text.size - start) / 2, 256))  // This is room for most statements.

  // Each step takes at least one byte, so this many always reach the end.
  for steps in 0..text.size {
    invariant steps <= scanner.at
    invariant is_in_order(lexemes, scanner.at)
    invariant lexemes + scanner.remaining() == plain_scan_from(text, start, dialect)

    if scanner.at == text.size { break }
    if scanner.step() is some(lexeme) { lexemes.push(lexeme) }
  }

  lexemes
}

type Scanner {
  text: [u8],
  dialect: read Dialect,
  at: Size = 0,
  continued: read Quote? = none,  // The row of the last lexeme, if that string can continue.
  gap: Gap = :parted,
  code_close: Str? = none,  // Inside a comment that holds code, the mark that ends it.
} where at <= text.size
  claim is_beside_ascii(@text, @at)
  claim if @continued is some(row) { row.can_continue and is_ascii_mark(row.close) }
  claim if @code_close is some(close) { is_ascii_mark(close) }

spec fn Scanner.remaining(self) -> [Lexeme] {
  plain_scan(@text, @at, @continued, @gap, @code_close, @dialect)
}

// Moves past a lexeme, a space, a comment, or one of the marks of a comment that holds code.
inline fn Scanner.step(edit self) -> Lexeme? {
  require @at < @text.size
  claim @at > old @at
  claim @text == old @text and identical(@dialect, old @dialect)
  claim match result {
    some(lexeme) => (old self).remaining() == [lexeme] + @remaining()
    none => (old self).remaining() == @remaining()
  }

  claim if result is some(lexeme) {
    lexeme.start == old @at
      and lexeme.end == @at
      and hides_string(lexeme, @text, @dialect.conventions)
  }

  claim if result is some(lexeme) { misses_no_mark(lexeme, @text, @dialect.conventions) }
  claim if result is some(lexeme) { is_hint_only_if_kept(lexeme, @text, @dialect.conventions) }

  (text, at) = (@text, @at)
  if @code_close is some(close) and text[at..].starts_with(close) {
    @at += close.size
    @code_close = none
    return none
  }

  if is_white_space(text[at]) {
    if @gap == :same_line and text[at] is '\n' | '\r' { @gap = :joined }
    @at += 1
    return none
  }

  lexeme = match @dialect.opener(text[at..]) {
    some(:comment(comment)) => {
      is_hint = @dialect.conventions.keeps_hints
        and @code_close is none
        and text[at..].starts_with(hint_mark)
      @at += comment.open.size
      @gap = if @gap != :parted and is_line_comment(comment) { :joined } else { :parted }
      if comment.holds == :code {
        @code_close = comment.close
      } else {
        @at = comment_end(text, @at, comment)
      }

      return if is_hint { Lexeme { kind: :hint_start, start: at, end: @at } } else { none }
    }
    some(:quote(quote)) => if @continued is some(row) and continues(quote, row) {
      @gap = if @gap == :joined { :same_line } else { :parted }
      contents = at + quote.open.size

      // Nobody can say where such a string was meant to end, and a wrong guess would show the next.
      if @gap == :parted and quote_end(text, contents, row) != quote_end(text, contents, quote) {
        Lexeme { kind: :unclosed, start: at, end: text.size }
      } else {
        quoted(text, at, contents, row)
      }
    } else {
      @gap = :same_line
      @continued = if quote.can_continue { quote } else { none }
      quoted(text, at, at + quote.open.size, quote)
    }
    none => {
      @continued = none
      unquoted(text, at, @dialect)
    }
  }

  @at = lexeme.end
  prove (old self).remaining()
      == unless_in_code(lexeme, @code_close)
        + plain_scan(text, lexeme.end, @continued, @gap, @code_close, @dialect) by {
    unfold plain_scan(text, at, old @continued, old @gap, @code_close, @dialect) 1
  }

  if @code_close is none { lexeme } else { none }
}

// Returns where the closing mark begins, if a comment opens at `start` and isn't cut off.
pub fn comment_close(text: [u8], start: Size, dialect: Dialect) -> Size? {
  require start <= text.size
  claim never panics
  claim terminates
  claim if result is some(close) { start < close < text.size and text[close] < 128 }

  // It's the mark that ends the comment when that's dropped.
  claim if row_at(dialect.conventions, text[start..]) is some(:comment(row))
      and row.holds != :code {
    is_closed_at(result, plain_comment_end(text, start + row.open.size, 1, row), text, row)
  }

  some(:comment(comment)) = dialect.opener(text[start..]) else return none
  contents = start + comment.open.size
  if comment.holds != :code { return closing_mark(text, contents, comment)?.start }

  var scanner = Scanner { text, dialect, at: contents, code_close: comment.close }
  while scanner.at < text.size {
    at = scanner.at
    _ = scanner.step()
    if scanner.code_close is none { return at }
  }

  none
}

spec fn is_closed_at(close: Size?, end: Int, text: [u8], comment: Comment) -> Bool {
  at = close else return end == text.size
  at < end <= text.size
    and (text[at..end] == comment.close.bytes
      or (comment.ends_at_return and text[at] == '\r' and end == at + 1))
}

spec fn is_in_order(lexemes: [Lexeme], end: Int) -> Bool {
  (every lexeme in lexemes { lexeme.start <= lexeme.end <= end })
    and every i in 1..lexemes.size { lexemes[i - 1].end <= lexemes[i].start }
}

// Nothing is a hint unless the table keeps hints, and it begins with a hint's mark.
spec fn is_hint_only_if_kept(lexeme: Lexeme, text: [u8], conventions: Conventions) -> Bool {
  lexeme.kind != :hint_start
    or (conventions.keeps_hints
      and lexeme.start <= text.size
      and text[lexeme.start..].starts_with(hint_mark))
}

// What begins with a string's opening mark is never a word, a name or a symbol.
spec fn hides_string(lexeme: Lexeme, text: [u8], conventions: Conventions) -> Bool {
  lexeme.start <= text.size
    and (lexeme.kind is :string | :unclosed or not opens_string(conventions, text[lexeme.start..]))
}

fn continues(quote: Quote, row: Quote) -> Bool {
  quote.open == row.close and quote.holds == row.holds
}

fn is_line_comment(comment: Comment) -> Bool { comment.close == "\n" and comment.holds != :code }

fn is_white_space(byte: u8) -> Bool { byte is ' ' | '\t'..='\r' }

fn quoted(text: [u8], start: Size, contents: Size, quote: Quote) -> Lexeme {
  require start <= contents <= text.size, quote.close.size > 0
  claim result == plain_quoted(text, start, contents, quote)
  claim result.kind is :string | :unclosed | :quoted_name
  claim if is_ascii_mark(quote.close) { is_beside_ascii(text, result.end) }

  // A string is never taken for a name, and a quote that isn't closed takes all that's left.
  claim if quote.holds == :string { result.kind is :string | :unclosed }
  claim result.start == start and match quote_end(text, contents, quote) {
    some(end) => result.end == end
    none => result.end == text.size and result.kind == :unclosed
  }

  end = quote_end(text, contents, quote)
    else return Lexeme { kind: :unclosed, start, end: text.size }
  Lexeme { kind: if quote.holds == :name { :quoted_name } else { :string }, start, end }
}

// Reads a lexeme that doesn't begin with one of the table's opening marks.
fn unquoted(text: [u8], start: Size, dialect: Dialect) -> Lexeme {
  require start < text.size
  claim result == plain_unquoted(text, start, dialect) and is_beside_ascii(text, result.end)
  claim misses_no_mark(result, text, dialect.conventions)

  if dialect.conventions.has_dollar_quotes and dollar_tag(text[start..]) is some(tag) {
    contents = start + tag.size
    size = text[contents..].find_bytes(tag)
      else return Lexeme { kind: :unclosed, start, end: text.size }
    return Lexeme { kind: :string, start, end: contents + size + tag.size }
  }

  bare_lexeme(text, start, dialect)
}
