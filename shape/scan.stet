// Splits a statement into lexemes, and drops its white space and comments, but for kept hints.

import ./conventions { Comment, Conventions, Quote }
import ./dialect { Dialect, is_ascii_mark, is_letter_or_digit }
import ./meaning {
  has_mark, is_in_any_name, is_spare_prefix, opens_string, plain_comment_end, plain_hint,
  plain_lexemes, plain_quoted, plain_scan, plain_unquoted, row_at, stray_string, unless_in_code,
  with_hints,
}
import ./quotes { closing_mark, comment_end, dollar_tag, quote_end }
import ./sizes { with_sizes }

// An unclosed quote is never a name, since there may be strings in the text that it takes in.
// `hint` and `hint_end` only say where a hint that's kept opens and closes.
pub type Kind =
  | word
  | quoted_name
  | symbol
  | number
  | string
  | parameter
  | unclosed
  | hint
  | hint_end

pub data Lexeme { kind: Kind, start: Size, end: Size }

// What has come between the strings that may continue a quote.
pub type Gap =
  | same_line  // Line breaks have joined them so far, but the last has had none after it yet.
  | joined     // The last has had one too.
  | parted     // Two of them have a block comment between them, or no line break.

const hint_mark = "/*+"

// Each hint is followed by the lexemes of its text, and then by a `hint_end` unless it's cut off.
pub fn scan(text: [u8], dialect: Dialect) -> List<Lexeme> {
  claim result == plain_lexemes(text, dialect)
  claim are_whole(result, text)

  var outside = scan_from(text, 0, dialect)
  if find_stray_string(outside, text) is some(at) {
    rest = Lexeme { kind: :unclosed, start: outside[at].start, end: text.size }
    outside.truncate(at)
    outside.push(rest)
  }

  proof no_hints_add_nothing(outside, text, dialect)
  if not dialect.conventions.keeps_hints { return outside }

  var lexemes = List<Lexeme>()
  lexemes.reserve(outside.size)
  for lexeme in outside {
    lexemes.push(lexeme)
    if lexeme.kind == :hint { lexemes.append(scan_hint(text, lexeme.start, dialect)) }
  }

  lexemes
}

// After the stray quote of 'O'Brien', the later strings are read as words, and the last one's
// closing mark opens a quote. Valid text that was cut off can look the same, and is hidden too.
fn find_stray_string(outside: [Lexeme], text: [u8]) -> Size? {
  claim result == stray_string(outside, text)

  if outside.last()?.kind != :unclosed { return none }

  outside.find_where(
    lexeme => lexeme.kind == :string
      and text.get(lexeme.end) is some(next)
      and is_letter_or_digit(next)
  )
}

proof fn no_hints_add_nothing(outside: [Lexeme], text: [u8], dialect: Dialect) {
  require text.size <= 1 << 48
  claim if every lexeme in outside { lexeme.kind != :hint } {
    with_hints(outside, text, dialect) == outside
  }
}

// The text is scanned by itself, so that no quote or comment in it can move the hint's end.
fn scan_hint(text: [u8], start: Size, dialect: Dialect) -> List<Lexeme> {
  proved require start <= text.size and text[start..].starts_with(hint_mark)
  claim result == plain_hint(text, start, dialect)
  claim are_whole(result, text)

  close = comment_close(text, start, dialect)
  end = close else text.size
  var lexemes = scan_from(text[..end], min(start + hint_mark.size, end), dialect)
  lexemes.retain(lexeme => lexeme.kind != :hint)
  lexemes = with_sizes(lexemes, text)
  if close is not none { lexemes.push(Lexeme { kind: :hint_end, start: end, end }) }
  lexemes
}

// Scans a statement or a hint's text, without looking inside the hints that it finds.
fn scan_from(text: [u8], start: Size, dialect: Dialect) -> List<Lexeme> {
  proved require start <= text.size and is_beside_ascii(text, start)

  // It follows the table, and drops nothing but white space and comments.
  claim result == plain_scan(text, start, none, :parted, none, dialect)

  // No word or symbol has a byte in common with a string.
  claim is_in_order(result, text.size)
  claim every lexeme in result { hides_string(lexeme, text, dialect.conventions) }
  claim every lexeme in result { misses_no_mark(lexeme, text, dialect.conventions) }
  claim are_whole(result, text)
  claim every lexeme in result { is_no_stray_hint(lexeme, text, dialect.conventions) }

  var lexemes = List<Lexeme>(), scanner = Scanner { text, dialect, at: start }
  lexemes.reserve(min((text.size - start) / 2, 256))  // This is room for most statements.

  // Each step takes at least one byte, so this many always reach the end.
  for steps in 0..text.size {
    invariant steps <= scanner.at
    invariant is_in_order(lexemes, scanner.at)
    invariant lexemes + scanner.remaining() == plain_scan(text, start, none, :parted, none, dialect)

    if scanner.at == text.size { break }
    if scanner.step() is some(lexeme) { lexemes.push(lexeme) }
  }

  lexemes
}

type Scanner {
  text: [u8],
  dialect: read Dialect,
  at: Size = 0,
  continued: read Quote? = none,  // The row of the last lexeme, if that string can continue.
  gap: Gap = :parted,
  code_close: Str? = none,  // Inside a comment that holds code, the mark that ends it.
} where at <= text.size
  claim is_beside_ascii(@text, @at)
  claim if @continued is some(row) { row.can_continue and is_ascii_mark(row.close) }
  claim if @code_close is some(close) { is_ascii_mark(close) }

spec fn Scanner.remaining(self) -> [Lexeme] {
  plain_scan(@text, @at, @continued, @gap, @code_close, @dialect)
}

// Moves past a lexeme, a space, a comment, or one of the marks of a comment that holds code.
inline fn Scanner.step(edit self) -> Lexeme? {
  require @at < @text.size
  claim @at > old @at
  claim @text == old @text and identical(@dialect, old @dialect)
  claim match result {
    some(lexeme) => (old self).remaining() == [lexeme] + @remaining()
    none => (old self).remaining() == @remaining()
  }

  claim if result is some(lexeme) {
    lexeme.start == old @at
      and lexeme.end == @at
      and hides_string(lexeme, @text, @dialect.conventions)
  }

  claim if result is some(lexeme) { misses_no_mark(lexeme, @text, @dialect.conventions) }
  claim if result is some(lexeme) { is_no_stray_hint(lexeme, @text, @dialect.conventions) }

  (text, at) = (@text, @at)
  if @code_close is some(close) and text[at..].starts_with(close) {
    @at += close.size
    @code_close = none
    return none
  }

  if is_white_space(text[at]) {
    if @gap == :same_line and text[at] is '\n' | '\r' { @gap = :joined }
    @at += 1
    return none
  }

  lexeme = match @dialect.opener(text[at..]) {
    some(:comment(comment)) => {
      is_hint = @dialect.conventions.keeps_hints
        and @code_close is none
        and text[at..].starts_with(hint_mark)
      @at += comment.open.size
      @gap = if @gap != :parted and is_line_comment(comment) { :joined } else { :parted }
      if comment.holds == :code {
        @code_close = comment.close
      } else {
        @at = comment_end(text, @at, comment)
      }

      return if is_hint { Lexeme { kind: :hint, start: at, end: @at } } else { none }
    }
    some(:quote(quote)) => if @continued is some(row) and continues(quote, row) {
      @gap = if @gap == :joined { :same_line } else { :parted }
      contents = at + quote.open.size

      // Nobody can say where such a string was meant to end, and a wrong guess would show the next.
      if @gap == :parted and quote_end(text, contents, row) != quote_end(text, contents, quote) {
        Lexeme { kind: :unclosed, start: at, end: text.size }
      } else {
        quoted(text, at, contents, row)
      }
    } else {
      @gap = :same_line
      @continued = if quote.can_continue { quote } else { none }
      quoted(text, at, at + quote.open.size, quote)
    }
    none => {
      @continued = none
      unquoted(text, at, @dialect)
    }
  }

  @at = lexeme.end
  prove (old self).remaining()
      == unless_in_code(lexeme, @code_close)
        + plain_scan(text, lexeme.end, @continued, @gap, @code_close, @dialect) by {
    unfold plain_scan(text, at, old @continued, old @gap, @code_close, @dialect) 1
  }

  if @code_close is none { lexeme } else { none }
}

// Returns where the closing mark begins, if a comment opens at `start` and isn't cut off.
pub fn comment_close(text: [u8], start: Size, dialect: Dialect) -> Size? {
  require start <= text.size
  claim never panics
  claim terminates
  claim if result is some(close) { start < close < text.size and text[close] < 128 }

  // It's the mark that ends the comment when that's dropped.
  claim if row_at(dialect.conventions, text[start..]) is some(:comment(row))
      and row.holds != :code {
    is_closed_at(result, plain_comment_end(text, start + row.open.size, 1, row), text, row)
  }

  some(:comment(comment)) = dialect.opener(text[start..]) else return none
  contents = start + comment.open.size
  if comment.holds != :code { return closing_mark(text, contents, comment)?.start }

  var scanner = Scanner { text, dialect, at: contents, code_close: comment.close }
  while scanner.at < text.size {
    at = scanner.at
    _ = scanner.step()
    if scanner.code_close is none { return at }
  }

  none
}

spec fn is_closed_at(close: Size?, end: Int, text: [u8], comment: Comment) -> Bool {
  at = close else return end == text.size
  at < end <= text.size
    and (text[at..end] == comment.close.bytes
      or (comment.ends_at_return and text[at] == '\r' and end == at + 1))
}

// No lexeme begins or ends inside a character.
pub spec fn are_whole(lexemes: [Lexeme], text: [u8]) -> Bool {
  every lexeme in lexemes {
    lexeme.start <= lexeme.end
      and is_beside_ascii(text, lexeme.start)
      and is_beside_ascii(text, lexeme.end)
  }
}

pub spec fn is_beside_ascii(text: [u8], at: Int) -> Bool {
  at == 0 or at == text.size or (0 < at < text.size and (text[at - 1] < 128 or text[at] < 128))
}

spec fn is_in_order(lexemes: [Lexeme], end: Int) -> Bool {
  (every lexeme in lexemes { lexeme.start <= lexeme.end <= end })
    and every i in 1..lexemes.size { lexemes[i - 1].end <= lexemes[i].start }
}

spec fn is_no_stray_hint(lexeme: Lexeme, text: [u8], conventions: Conventions) -> Bool {
  lexeme.kind != :hint
    or (conventions.keeps_hints
      and lexeme.start <= text.size
      and text[lexeme.start..].starts_with(hint_mark))
}

// What begins with a string's opening mark is never a word, a name or a symbol.
spec fn hides_string(lexeme: Lexeme, text: [u8], conventions: Conventions) -> Bool {
  lexeme.start <= text.size
    and (lexeme.kind is :string | :unclosed or not opens_string(conventions, text[lexeme.start..]))
}

// Outside quotes, a lexeme only runs over an opening mark that begins like more of the same word or
// number, as LIKE'a' runs over E'. Symbols aren't yet a word, so :$$a$$ doesn't run over $$.
// But a variable may end with a prefix that its quote doesn't need.
spec fn misses_no_mark(lexeme: Lexeme, text: [u8], conventions: Conventions) -> Bool {
  opaque

  lexeme.end <= text.size
    and (lexeme.kind is :string | :unclosed | :quoted_name | :hint
      or every at in lexeme.start + 1..lexeme.end {
        may_go_on(lexeme.kind, text[lexeme.start..at], text[at], conventions)
          or not has_mark(conventions, text[at..])
          or is_in_spare_prefix(lexeme, at, text, conventions)
      })
}

spec fn is_in_spare_prefix(lexeme: Lexeme, at: Int, text: [u8], conventions: Conventions) -> Bool {
  require lexeme.start < at < lexeme.end <= text.size

  conventions.variable_marks.bytes.has(text[lexeme.start]) and any from in lexeme.start..=at {
    is_spare_prefix(conventions, text[from..], lexeme.end - from)
  }
}

spec fn may_go_on(kind: Kind, so_far: [u8], byte: u8, conventions: Conventions) -> Bool {
  names_have_dollars = conventions.name_symbols.has('$') or conventions.variable_marks.has('$')
  match kind {
    :word | :parameter =>
      so_far.any(is_in_any_name) and (is_in_any_name(byte) or (byte == '$' and names_have_dollars))
    :number => is_in_number(byte)
    else => false
  }
}

spec fn is_in_number(byte: u8) -> Bool {
  byte is '0'..='9' | 'a'..='z' | 'A'..='Z' | '_' | '.' | '+' | '-'
}

fn continues(quote: Quote, row: Quote) -> Bool {
  quote.open == row.close and quote.holds == row.holds
}

fn is_line_comment(comment: Comment) -> Bool { comment.close == "\n" and comment.holds != :code }

fn is_white_space(byte: u8) -> Bool { byte is ' ' | '\t'..='\r' }

fn quoted(text: [u8], start: Size, contents: Size, quote: Quote) -> Lexeme {
  require start <= contents <= text.size, quote.close.size > 0
  claim result == plain_quoted(text, start, contents, quote)
  claim result.kind is :string | :unclosed | :quoted_name
  claim if is_ascii_mark(quote.close) { is_beside_ascii(text, result.end) }

  // A string is never taken for a name, and a quote that isn't closed takes all that's left.
  claim if quote.holds == :string { result.kind is :string | :unclosed }
  claim result.start == start and match quote_end(text, contents, quote) {
    some(end) => result.end == end
    none => result.end == text.size and result.kind == :unclosed
  }

  end = quote_end(text, contents, quote)
    else return Lexeme { kind: :unclosed, start, end: text.size }
  Lexeme { kind: if quote.holds == :name { :quoted_name } else { :string }, start, end }
}

// Reads a lexeme that doesn't begin with one of the table's opening marks.
fn unquoted(text: [u8], start: Size, dialect: Dialect) -> Lexeme {
  require start < text.size
  claim result == plain_unquoted(text, start, dialect) and is_beside_ascii(text, result.end)
  claim misses_no_mark(result, text, dialect.conventions)

  if dialect.conventions.has_dollar_quotes and dollar_tag(text[start..]) is some(tag) {
    contents = start + tag.size
    size = text[contents..].find_bytes(tag)
      else return Lexeme { kind: :unclosed, start, end: text.size }
    return Lexeme { kind: :string, start, end: contents + size + tag.size }
  }

  bare(text, start, dialect)
}

// Reads a number, a parameter, a word or a symbol.
pub fn bare(text: [u8], start: Size, dialect: Dialect) -> Lexeme {
  require start < text.size
  claim never panics
  claim terminates
  claim result.start == start and start < result.end <= text.size
  claim result.kind is :number | :parameter | :word | :symbol
  claim is_beside_ascii(text, result.end)
  claim misses_no_mark(result, text, dialect.conventions)

  if number_end(text, start, dialect.conventions.has_digit_separators) is some(end)
      and not is_in_name(text, start, end, dialect) {
    return Lexeme { kind: :number, start, end }
  }

  if parameter_end(text, start, dialect) is some(end) {
    return Lexeme { kind: :parameter, start, end }
  }

  var at = start
  while at < text.size and dialect.conventions.variable_marks.bytes.has(text[at]) {
    invariant every before in start + 1..at { not has_mark(dialect.conventions, text[before..]) }

    if at > start and dialect.has_mark(text[at..]) { break }
    at += 1
  }

  end = word_end(text, start, at, dialect)
  if end > start {
    // The x of @x'label' is the variable's name.
    letters = if at > start { dialect.spare_prefix_size(text[end..]) } else { 0 }
    return Lexeme { kind: :word, start, end: end + letters }
  }

  Lexeme { kind: :symbol, start, end: start + dialect.symbol_size(text[start..]) }
}

// Reads on from `from`, in a lexeme that began at `start`. Until it has had a letter or a digit, it
// stops before an opening mark.
fn word_end(text: [u8], start: Size, from: Size, dialect: Dialect) -> Size {
  require start <= from <= text.size
  claim from <= result <= text.size and every at in from..result { dialect.is_word_byte(text[at]) }
  claim result == text.size or text[result] < 128
  claim every at in max(from, start + 1)..result {
    text[start..at].any(is_in_any_name) or not has_mark(dialect.conventions, text[at..])
  }

  var at = from
  while at < text.size and dialect.is_word_byte(text[at]) {
    if at > start and dialect.has_mark(text[at..]) { return at }

    at += 1
    if is_letter_or_digit(text[at - 1]) { break }
  }

  while at < text.size and dialect.is_word_byte(text[at]) { at += 1 }
  at
}

fn parameter_end(text: [u8], start: Size, dialect: Dialect) -> Size? {
  require start < text.size

  if not dialect.conventions.parameter_marks.bytes.has(text[start]) { return none }

  is_cut_short = dialect.has_mark(text[start + 1..])
  numbered_end = if is_cut_short {
    start + 1
  } else {
    digits_end(text, start + 1, 10, dialect.conventions.has_digit_separators)
  }

  if numbered_end > start + 1 or text[start] == '?' { return numbered_end }

  named_end = word_end(text, start, start + 1, dialect)
  if named_end > start + 1 { named_end } else { none }
}

// Reads 12, 1_000, 1.5, 1., .5, 1e-9, 0x1F, 0x_1F, 0o17 or 0b11. A sign is a lexeme of its own.
fn number_end(text: [u8], start: Size, has_separators: Bool) -> Size? {
  require start < text.size
  claim if result is some(end) {
    start < end <= text.size and every at in start..end { is_in_number(text[at]) }
  }

  if text[start] == '0'
      and text.get(start + 1) is some(letter)
      and radix_of(letter) is some(radix) {
    first = if has_separators and text.get(start + 2) == '_' { start + 3 } else { start + 2 }
    end = digits_end(text, first, radix, has_separators)
    if end > first { return end }
  }

  whole_end = digits_end(text, start, 10, has_separators)
  end = if text.get(whole_end) == '.' {
    digits_end(text, whole_end + 1, 10, has_separators)
  } else {
    whole_end
  }

  if whole_end == start and end <= start + 1 { return none }

  if text.get(end) is not some('e' | 'E') { return end }
  exponent = if text.get(end + 1) is some('+' | '-') { end + 2 } else { end + 1 }
  exponent_end = digits_end(text, exponent, 10, has_separators)
  if exponent_end > exponent { exponent_end } else { end }
}

type Radix = Int where 2 <= it <= 16

table radix_of(letter: u8) -> Radix? {
  'x' or 'X' => 16
  'o' or 'O' => 8
  'b' or 'B' => 2
  else       => none
}

// A separator is an underscore between two digits.
fn digits_end(text: [u8], from: Size, radix: Radix, has_separators: Bool) -> Size {
  require from <= text.size
  claim from <= result <= text.size
    and every at in from..result { text[at] < 128 and is_in_any_name(text[at]) }

  var at = from
  while is_digit_at(text, at, radix) {
    at += 1
    if has_separators and text.get(at) == '_' and is_digit_at(text, at + 1, radix) { at += 1 }
  }

  at
}

fn is_digit_at(text: [u8], at: Int, radix: Radix) -> Bool {
  text.get(at) is some(byte) and byte.to_digit(radix) is not none
}

// Whether what looks like a number is really the start of a name, as in 2fa and users.2fa.
fn is_in_name(text: [u8], start: Size, end: Size, dialect: Dialect) -> Bool {
  require start < end <= text.size

  if not dialect.conventions.names_start_with_digits { return false }
  if end == text.size or not dialect.is_word_byte(text[end]) { return false }

  is_qualified = text[start] == '.' and ends_with_name(text[..start], dialect)
  text[if is_qualified { start + 1 } else { start }..end].all(byte => dialect.is_word_byte(byte))
}

fn ends_with_name(text: [u8], dialect: Dialect) -> Bool {
  last = text.last() else return false
  dialect.is_word_byte(last)
    or dialect.conventions.quotes.any(quote => quote.holds == :name and text.ends_with(quote.close))
}
