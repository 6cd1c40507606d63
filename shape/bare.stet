// Reads the lexemes that have no quotes: numbers, parameters, variables, words and symbols.

import ./conventions { Conventions }
import ./dialect { Dialect, is_letter_or_digit }
import ./lexemes { Kind, Lexeme, is_beside_ascii }
import ./meaning { has_mark, is_in_any_name, is_spare_prefix }
import ./numbers { digits_end, is_in_number, number_end }

// Reads a number, a parameter, a word or a symbol.
pub fn bare_lexeme(text: [u8], start: Size, dialect: Dialect) -> Lexeme {
  require start < text.size
  claim never panics
  claim terminates
  claim result.start == start and start < result.end <= text.size
  claim result.kind is :number | :parameter | :word | :symbol
  claim is_beside_ascii(text, result.end)
  claim misses_no_mark(result, text, dialect.conventions)

  if number_end(text, start, dialect.conventions.has_digit_separators) is some(end)
      and not is_in_name(text, start, end, dialect) {
    return Lexeme { kind: :number, start, end }
  }

  if parameter_end(text, start, dialect) is some(end) {
    return Lexeme { kind: :parameter, start, end }
  }

  is_variable = dialect.conventions.variable_marks.bytes.has(text[start])
  end = if is_variable {
    variable_end(text, start, dialect)
  } else {
    word_end(text, start, start, dialect)
  }

  if end > start { return Lexeme { kind: :word, start, end } }

  Lexeme { kind: :symbol, start, end: start + dialect.symbol_size(text[start..]) }
}

// Reads a variable's marks, of which the first is at `start`, and then its name, as in @@total.
fn variable_end(text: [u8], start: Size, dialect: Dialect) -> Size {
  require start < text.size

  var at = start + 1
  while at < text.size and dialect.conventions.variable_marks.bytes.has(text[at]) {
    invariant every before in start + 1..at { not has_mark(dialect.conventions, text[before..]) }

    if dialect.has_mark(text[at..]) { break }
    at += 1
  }

  // The x of @x'label' is the variable's name.
  end = word_end(text, start, at, dialect)
  end + dialect.spare_prefix_size(text[end..])
}

// Reads on from `from`, in a lexeme that began at `start`. Until it has had a letter or a digit, it
// stops before an opening mark.
fn word_end(text: [u8], start: Size, from: Size, dialect: Dialect) -> Size {
  require start <= from <= text.size
  claim from <= result <= text.size and every at in from..result { dialect.is_word_byte(text[at]) }
  claim result == text.size or text[result] < 128
  claim every at in max(from, start + 1)..result {
    text[start..at].any(is_in_any_name) or not has_mark(dialect.conventions, text[at..])
  }

  var at = from
  while at < text.size and dialect.is_word_byte(text[at]) {
    if at > start and dialect.has_mark(text[at..]) { return at }

    at += 1
    if is_letter_or_digit(text[at - 1]) { break }
  }

  while at < text.size and dialect.is_word_byte(text[at]) { at += 1 }
  at
}

fn parameter_end(text: [u8], start: Size, dialect: Dialect) -> Size? {
  require start < text.size

  if not dialect.conventions.parameter_marks.bytes.has(text[start]) { return none }

  is_cut_short = dialect.has_mark(text[start + 1..])
  numbered_end = if is_cut_short {
    start + 1
  } else {
    digits_end(text, start + 1, 10, dialect.conventions.has_digit_separators)
  }

  if numbered_end > start + 1 or text[start] == '?' { return numbered_end }

  named_end = word_end(text, start, start + 1, dialect)
  if named_end > start + 1 { named_end } else { none }
}

// Whether what looks like a number is really the start of a name, as in 2fa and users.2fa.
fn is_in_name(text: [u8], start: Size, end: Size, dialect: Dialect) -> Bool {
  require start < end <= text.size

  if not dialect.conventions.names_start_with_digits { return false }
  if end == text.size or not dialect.is_word_byte(text[end]) { return false }

  is_qualified = text[start] == '.' and ends_with_name(text[..start], dialect)
  text[if is_qualified { start + 1 } else { start }..end].all(byte => dialect.is_word_byte(byte))
}

fn ends_with_name(text: [u8], dialect: Dialect) -> Bool {
  last = text.last() else return false
  dialect.is_word_byte(last)
    or dialect.conventions.quotes.any(quote => quote.holds == :name and text.ends_with(quote.close))
}

// Outside quotes, a lexeme only runs over an opening mark that begins like more of the same word or
// number, as LIKE'a' runs over E'. Symbols aren't yet a word, so :$$a$$ doesn't run over $$.
// But a variable may end with a prefix that its quote doesn't need.
pub spec fn misses_no_mark(lexeme: Lexeme, text: [u8], conventions: Conventions) -> Bool {
  opaque

  lexeme.end <= text.size
    and (lexeme.kind is :string | :unclosed | :quoted_name | :hint_start
      or every at in lexeme.start + 1..lexeme.end {
        may_go_on(lexeme.kind, text[lexeme.start..at], text[at], conventions)
          or not has_mark(conventions, text[at..])
          or is_in_spare_prefix(lexeme, at, text, conventions)
      })
}

spec fn is_in_spare_prefix(lexeme: Lexeme, at: Int, text: [u8], conventions: Conventions) -> Bool {
  require lexeme.start < at < lexeme.end <= text.size

  conventions.variable_marks.bytes.has(text[lexeme.start]) and any from in lexeme.start..=at {
    is_spare_prefix(conventions, text[from..], lexeme.end - from)
  }
}

spec fn may_go_on(kind: Kind, so_far: [u8], byte: u8, conventions: Conventions) -> Bool {
  names_have_dollars = conventions.name_symbols.has('$') or conventions.variable_marks.has('$')
  match kind {
    :word | :parameter =>
      so_far.any(is_in_any_name) and (is_in_any_name(byte) or (byte == '$' and names_have_dollars))
    :number => is_in_number(byte)
    else => false
  }
}
