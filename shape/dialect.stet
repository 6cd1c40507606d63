// A table of conventions that has been checked, and indexed for scanning.

import ./conventions { Comment, Conventions, Keyword, Quote }
import ./quotes { dollar_tag }

pub type Dialect {
  internal readonly conventions: Conventions,

  // The keywords, by their spelling in lower case.
  keywords: Map<List<u8>, Keyword>,

  // For each byte, the openers and the operators that begin with it, longest first.
  openers: List<List<Opener>>,
  operators: List<List<Text>>,

  // For each byte, whether a word may contain it.
  word_bytes: [Bool; 256],
} where openers.size == 256 and operators.size == 256

internal type Opener = quote(Quote) | comment(Comment)

// Each case holds the entry that was refused.
pub type InvalidConventions = bad_keyword(Text) | bad_mark(Text) | bad_symbol(Text) | conflict(Text)

InvalidConventions is Shown {
  fn text(self) -> Text {
    match self {
      :bad_keyword(word) => "the keyword \"{word}\" isn't one word"
      :bad_mark(mark) => "the mark \"{mark}\" is empty, isn't ASCII or has a misplaced space"
      :bad_symbol(symbols) => "\"{symbols}\" may only have ASCII punctuation"
      :conflict(mark) => "the table gives \"{mark}\" two meanings"
    }
  }
}

// Refuses a table that the scanner couldn't follow, since it might then miss a string.
pub fn Dialect.new(take conventions: Conventions) -> Dialect fails InvalidConventions {
  symbols = [conventions.parameter_marks, conventions.variable_marks, conventions.name_symbols]
  if symbols.first_where(list => not list.bytes.all(is_punctuation)) is some(list) {
    fail :bad_symbol(list)
  }

  var word_bytes = [false; 256]
  for byte in 0..256 {
    word_bytes[byte] = is_letter_or_digit(u8(byte)) or conventions.name_symbols.bytes.has(u8(byte))
  }

  var keywords = Map<List<u8>, Keyword>()
  for keyword in conventions.keywords {
    if keyword.word.is_empty() or not keyword.word.bytes.all(byte => word_bytes[byte]) {
      fail :bad_keyword(keyword.word)
    }

    keywords[keyword.word.bytes.lower_ascii()] = keyword
  }

  openers = index_openers(conventions)
  operators = index_operators(conventions.operators)
  Dialect { conventions, keywords, openers, operators, word_bytes }
}

fn index_openers(conventions: Conventions) -> List<List<Opener>> fails InvalidConventions {
  claim if succeeds { result.size == 256 }

  var openers = List<Opener>()
  for quote in reverse conventions.quotes { openers.push(:quote(quote)) }
  for comment in reverse conventions.comments {
    if conventions.quotes.any(quote => quote.open.equals_no_case_ascii(comment.open)) {
      fail :conflict(comment.open)
    }

    // A row that needs a space mustn't fall back on one that it replaced.
    if not openers.any(later => later.open().equals_no_case_ascii(comment.open)) {
      openers.push(:comment(comment))
    }
  }

  for opener in openers {
    check_mark(opener.open())
    if opener.close().is_empty() or not opener.close().is_ascii() { fail :bad_mark(opener.close()) }

    // A word would run on through such a mark, and into what it quotes.
    first = opener.open()[0]
    if conventions.name_symbols.bytes.has(first) or conventions.variable_marks.bytes.has(first) {
      fail :conflict(opener.open())
    }

    // Such a mark would be found in place of $$ or $tag$.
    starts_tag = first == '$' and opener.open().bytes[1..].all(is_letter_or_digit)
    if conventions.has_dollar_quotes and starts_tag { fail :conflict(opener.open()) }
  }

  // The sort is stable, so later rows stay ahead of earlier ones.
  openers.sort_by(opener => -opener.open().size)
  List.filled_by(256, byte => {
    openers.filter(opener => opener.open().get(0)?.lower_ascii() == u8.of(byte)?.lower_ascii())
  })
}

fn index_operators(operators: [Text]) -> List<List<Text>> fails InvalidConventions {
  claim if succeeds { result.size == 256 }

  for operator in operators {
    check_mark(operator)
    if not operator.bytes.all(is_punctuation) { fail :bad_symbol(operator) }
  }

  longest_first = operators.sorted_by(operator => -operator.size)
  List.filled_by(256, byte => longest_first.filter(operator => operator.get(0) == u8.of(byte)))
}

fn check_mark(mark: Str) fails InvalidConventions {
  claim if succeeds { mark.size > 0 }

  if mark.is_empty() or not mark.bytes.all(byte => byte is '!'..='~') { fail :bad_mark(mark) }
}

// Databases take every character outside ASCII for a letter.
internal fn is_letter_or_digit(byte: u8) -> Bool {
  byte.is_letter() or byte.is_digit() or byte == '_' or byte >= 128
}

fn is_punctuation(byte: u8) -> Bool { byte is '!'..='~' and not is_letter_or_digit(byte) }

internal fn Opener.open(self) -> Str {
  match self {
    :quote(quote) => quote.open
    :comment(comment) => comment.open
  }
}

fn Opener.close(self) -> Str {
  match self {
    :quote(quote) => quote.close
    :comment(comment) => comment.close
  }
}

internal fn Dialect.is_word_byte(self, byte: u8) -> Bool { @word_bytes[byte] }

pub fn Dialect.folds_names(self) -> Bool { @conventions.folds_names }

// The caller lends `scratch`, so that a lookup needn't allocate.
internal fn Dialect.keyword(self, word: [u8], edit scratch: List<u8>) -> read Keyword? {
  scratch.clear()
  for byte in word { scratch.push(byte.lower_ascii()) }
  @keywords.get(scratch)
}

// Returns the quote or the comment that `rest` begins with.
internal fn Dialect.opener(self, rest: [u8]) -> read Opener? {
  @openers[try rest.first()].first_where(opener => opener.begins(rest))
}

fn Opener.begins(self, rest: [u8]) -> Bool {
  if not rest.starts_with_no_case_ascii(@open()) { return false }

  // MySQL takes any control character for white space here.
  needs_space = self is :comment(comment) and comment.needs_space
  not (needs_space and rest.get(@open().size) is some(next) and next > ' ' and next != 127)
}

// Returns the size of the operator that `rest` begins with, or 1 for a symbol that stands alone.
// An operator never takes in the start of a comment or a quote, so #-- is # and a comment.
internal fn Dialect.symbol_size(self, rest: [u8]) -> Size {
  require not rest.is_empty()

  for operator in @operators[rest[0]] {
    if rest.starts_with(operator) and every at in 1..operator.size { not @has_mark(rest[at..]) } {
      return operator.size
    }
  }

  1
}

fn Dialect.has_mark(self, rest: [u8]) -> Bool {
  @opener(rest) is not none or (@conventions.has_dollar_quotes and dollar_tag(rest) is not none)
}
