// A table of conventions that has been checked, and indexed for scanning.

import ./conventions { Comment, Conventions, Keyword, Quote }
import ./meaning {
  current_rows, has_mark, is_in_any_name, is_spare_prefix, longest_row, opens, row_at, rows_of,
}
import ./quotes { dollar_tag }

pub type Dialect {
  internal readonly conventions: Conventions,

  // The keywords, by their spelling in lower case.
  keywords: Map<List<u8>, Keyword>,

  // For each byte, the openers that begin with it.
  openers: List<List<Opener>>,

  // For each byte, the operators that begin with it, longest first.
  operators: List<List<Text>>,

  // For each byte, whether a word may contain it.
  word_bytes: [Bool; 256],
} where openers.size == 256 and operators.size == 256
  claim every row in rows_of(@conventions) { is_usable(row, @conventions) }
  claim every byte in 0..256 {
    @word_bytes[byte] == (is_in_any_name(u8(byte)) or @conventions.name_symbols.bytes.has(u8(byte)))
  }
  claim every list in @operators {
    every operator in list { is_ascii_mark(operator) }
  }
  claim every byte in 0..256 {
    @openers[byte] == rows_of(@conventions).filter(row => starts_with_byte(row, u8(byte)))
  }

internal type Opener = quote(Quote) | comment(Comment)

// Each case holds the entry that was refused.
pub type InvalidConventions = bad_keyword(Text) | bad_mark(Text) | bad_symbol(Text) | conflict(Text)

InvalidConventions is Shown {
  fn text(self) -> Text {
    match self {
      :bad_keyword(word) => "the keyword \"{word}\" isn't one word"
      :bad_mark(mark) => "the mark \"{mark}\" is empty, isn't ASCII or has a misplaced space"
      :bad_symbol(symbols) => "\"{symbols}\" may only have ASCII punctuation"
      :conflict(mark) => "the table gives \"{mark}\" two meanings"
    }
  }
}

// Refuses a table that the scanner couldn't follow, since it might then miss a string.
pub fn Dialect.new(take conventions: Conventions) -> Dialect fails InvalidConventions {
  claim if succeeds { result.conventions == old conventions }

  symbols = [
    conventions.parameter_marks,
    conventions.variable_marks,
    conventions.name_symbols,
    conventions.operator_symbols,
  ]
  if symbols.first_where(list => not list.bytes.all(is_punctuation)) is some(list) {
    fail :bad_symbol(list)
  }

  var word_bytes = [false; 256]
  for byte in 0..256 {
    word_bytes[byte] = is_letter_or_digit(u8(byte)) or conventions.name_symbols.bytes.has(u8(byte))
  }

  var keywords = Map<List<u8>, Keyword>()
  for keyword in conventions.keywords {
    if keyword.word.is_empty() or not keyword.word.bytes.all(byte => word_bytes[byte]) {
      fail :bad_keyword(keyword.word)
    }

    keywords[keyword.word.bytes.lower_ascii()] = keyword
  }

  rows = list_openers(conventions)
  openers = List.filled_by(256, byte => rows.filter(row => starts_with_byte(row, u8(byte))))
  operators = index_operators(conventions.operators)
  Dialect { conventions, keywords, openers, operators, word_bytes }
}

fn list_openers(conventions: Conventions) -> List<Opener> fails InvalidConventions {
  claim if succeeds { result == rows_of(conventions) }
  claim if succeeds {
    every row in result { is_usable(row, conventions) }
  }

  rows = conventions.quotes.map(quote => Opener.quote(quote))
    + conventions.comments.map(comment => Opener.comment(comment))
  var current = List<Opener>()
  for at, row in rows {
    invariant current == current_rows(rows[..at])

    if row is :comment(comment)
        and conventions.quotes.any(quote => quote.open.equals_no_case_ascii(comment.open)) {
      fail :conflict(comment.open)
    }

    check_opener(row, conventions)
    current.retain(earlier => not earlier.open().bytes.equals_no_case_ascii(row.open()))
    current.push(row)
  }

  current
}

// What the scanner relies on in each row.
internal spec fn is_usable(row: Opener, conventions: Conventions) -> Bool {
  is_ascii_mark(row.open())
    and is_ascii_mark(row.close())
    and not conventions.name_symbols.bytes.has(row.open()[0])
    and not conventions.variable_marks.bytes.has(row.open()[0])
}

internal spec fn is_ascii_mark(mark: [u8]) -> Bool {
  mark.size > 0 and every byte in mark { byte < 128 }
}

fn check_opener(opener: Opener, conventions: Conventions) fails InvalidConventions {
  claim if succeeds { is_usable(opener, conventions) }

  check_mark(opener.open())
  if opener.close().is_empty() or not opener.close().is_ascii() { fail :bad_mark(opener.close()) }

  // A word would run on through such a mark, and into what it quotes.
  first = opener.open()[0]
  if conventions.name_symbols.bytes.has(first) or conventions.variable_marks.bytes.has(first) {
    fail :conflict(opener.open())
  }

  // Such a mark would be found in place of $$ or $tag$.
  starts_tag = first == '$' and opener.open().bytes[1..].all(is_letter_or_digit)
  if conventions.has_dollar_quotes and starts_tag { fail :conflict(opener.open()) }
}

fn starts_with_byte(opener: Opener, byte: u8) -> Bool {
  opener.open().get(0) is some(first) and first.lower_ascii() == byte.lower_ascii()
}

fn index_operators(operators: [Text]) -> List<List<Text>> fails InvalidConventions {
  claim if succeeds { result.size == 256 }
  claim if succeeds {
    every list in result {
      every operator in list { is_ascii_mark(operator) }
    }
  }

  for operator in operators {
    check_mark(operator)
    if not operator.bytes.all(is_punctuation) { fail :bad_symbol(operator) }
  }

  longest_first = operators.sorted_by(operator => -operator.size)
  List.filled_by(256, byte => longest_first.filter(operator => operator.get(0) == u8.of(byte)))
}

fn check_mark(mark: Str) fails InvalidConventions {
  claim if succeeds { is_ascii_mark(mark) }

  if mark.is_empty() or not mark.bytes.all(byte => byte is '!'..='~') { fail :bad_mark(mark) }
}

// Databases take every character outside ASCII for a letter.
internal fn is_letter_or_digit(byte: u8) -> Bool {
  byte.is_letter() or byte.is_digit() or byte == '_' or byte >= 128
}

fn is_punctuation(byte: u8) -> Bool { byte is '!'..='~' and not is_letter_or_digit(byte) }

internal fn Opener.open(self) -> Str {
  match self {
    :quote(quote) => quote.open
    :comment(comment) => comment.open
  }
}

fn Opener.close(self) -> Str {
  match self {
    :quote(quote) => quote.close
    :comment(comment) => comment.close
  }
}

internal fn Dialect.is_word_byte(self, byte: u8) -> Bool { @word_bytes[byte] }

pub fn Dialect.folds_names(self) -> Bool { @conventions.folds_names }

// The caller lends `scratch`, so that a lookup needn't allocate.
internal fn Dialect.keyword(self, word: [u8], edit scratch: List<u8>) -> read Keyword? {
  scratch.clear()
  for byte in word { scratch.push(byte.lower_ascii()) }
  @keywords.get(scratch)
}

// Returns the quote or the comment that `rest` begins with.
internal fn Dialect.opener(self, rest: [u8]) -> read Opener? {
  claim result == row_at(@conventions, rest)

  first = try rest.first()
  proof only_first_byte_counts(rows_of(@conventions), rest)

  candidates = @openers[first]
  if candidates.is_empty() { return none }

  var longest: read Opener? = none
  for at, opener in candidates {
    invariant longest == longest_row(candidates[..at], rest)

    is_longer = not (longest is some(found) and found.open().size >= opener.open().size)
    if is_longer and opener.begins(rest) { longest = opener }
  }

  longest
}

proof fn only_first_byte_counts(rows: [Opener], rest: [u8]) {
  require rest.size > 0, every row in rows { row.open().size > 0 }
  claim longest_row(rows.filter(row => starts_with_byte(row, rest[0])), rest)
    == longest_row(rows, rest)
}

fn Opener.begins(self, rest: [u8]) -> Bool {
  claim result == opens(self, rest)

  if not rest.starts_with_no_case_ascii(@open()) { return false }

  // MySQL takes any control character for white space here.
  needs_space = self is :comment(comment) and comment.needs_space
  not (needs_space and rest.get(@open().size) is some(next) and next > ' ' and next != 127)
}

// Returns the size of the operator that `rest` begins with, or 1 for a symbol that stands alone.
// An operator never takes in the start of a comment or a quote, so #-- is # and a comment.
internal fn Dialect.symbol_size(self, rest: [u8]) -> Size {
  require not rest.is_empty()
  claim 0 < result <= rest.size and (result == 1 or rest[result - 1] < 128)
  claim every at in 1..result { not has_mark(@conventions, rest[at..]) }

  for operator in @operators[rest[0]] {
    if rest.starts_with(operator) and every at in 1..operator.size { not @has_mark(rest[at..]) } {
      return operator.size
    }
  }

  1
}

// Whether `rest` begins with a quote, a dollar quote or a comment.
internal fn Dialect.has_mark(self, rest: [u8]) -> Bool {
  @opener(rest) is not none or (@conventions.has_dollar_quotes and dollar_tag(rest) is not none)
}

// Counts the letters that begin a quote's mark, if it would be read the same without them. That
// goes for the X of X'…', but the E of E'…' decides where its string ends.
internal fn Dialect.spare_prefix_size(self, rest: [u8]) -> Size {
  claim result == 0 or is_spare_prefix(@conventions, rest, result)
  claim result == 0 or (result < rest.size and rest[result] < 128)
  claim every at in 0..result { is_in_any_name(rest[at]) }

  some(:quote(whole)) = @opener(rest) else return 0
  size = rest.find_where(byte => not is_letter_or_digit(byte)) else return 0
  some(:quote(short)) = @opener(rest[size..]) else return 0
  is_spare = whole.open.size == size + short.open.size
    and whole == Quote { ..short, open: whole.open }
  if is_spare { size } else { 0 }
}
