// Reduces database statements to their shapes, so that a log can be grouped without showing values.

pub module

// No statement and no table may stop a caller's job, or hang it.
must not panic
must terminate

import ./shape/aliases { mark_aliases, number_aliases }
import ./shape/conventions
import ./shape/dialect as dialects
import ./shape/hints { attach_hints }
import ./shape/line { write_line }
import ./shape/meaning { plain_lexemes }
import ./shape/reader { Reading, read_tokens }
import ./shape/repeats { collapse }
import ./shape/scan { scan }
import ./shape/tokens { Hint, Token, are_among }
import ./shape/values { Piece, conceal, hidden_texts, is_verbatim, values_of }

pub type Conventions = conventions.Conventions
pub type Quote = conventions.Quote
pub type Quoted = conventions.Quoted
pub type Comment = conventions.Comment
pub type Commented = conventions.Commented
pub type Dialect = dialects.Dialect
pub type InvalidConventions = dialects.InvalidConventions
pub type Keyword = conventions.Keyword
pub type Usage = conventions.Usage
pub type Role = conventions.Role
pub type Value = values.Value
pub type ValueKind = values.ValueKind

pub data Fingerprint {
  // The statement's shape, to group by.
  line: Text,

  // What was taken out, in the order that it was written. Unlike `line`, this is sensitive.
  values: List<Value>,
}

// Returns the shape of a statement, which needn't be valid or complete.
pub fn fingerprint(statement: Str, dialect: Dialect) -> Fingerprint {
  claim never panics
  claim terminates

  // The line comes from the concealed statement alone. proved.stet says what follows from that.
  claim result.line == line_of(conceal(statement, scan(statement, dialect)), dialect)

  // It has no line break, nor any other of ASCII's control characters.
  claim every byte in result.line.bytes { byte >= ' ' and byte != 127 }

  // Every string and parameter comes back, as it was written and in order.
  claim result.values.filter(is_verbatim).map(value => value.text.bytes)
    == hidden_texts(plain_lexemes(statement, dialect), statement)

  lexemes = scan(statement, dialect)
  Reading { tokens, hints, fates } = read_tokens(conceal(statement, lexemes), dialect)
  line = write_shape(tokens, hints, dialect)
  Fingerprint { line, values: values_of(statement, lexemes, fates) }
}

internal fn line_of(pieces: [Piece], dialect: Dialect) -> Text {
  Reading { tokens, hints, .. } = read_tokens(pieces, dialect)
  write_shape(tokens, hints, dialect)
}

fn write_shape(take tokens: List<Token>, hints: [Hint], dialect: Dialect) -> Text {
  proved require are_among(hints, tokens.size)

  folds_names = dialect.folds_names()
  runs = attach_hints(edit tokens, hints, folds_names)

  // Only exact repeats can go at first, since A.id and a.id may belong to different aliases.
  collapsed = collapse(tokens, dialect, folds_names: false)
  var shape = mark_aliases(take collapsed.tokens)
  if collapsed.has_neighbors { shape = collapse(shape, dialect, folds_names).tokens }

  // This comes last, so that the items which were dropped use up no numbers.
  number_aliases(edit shape, 'c')
  number_aliases(edit shape, 't')
  write_line(runs.insert_into(shape), folds_names)
}
