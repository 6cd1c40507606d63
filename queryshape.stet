// Reduces database statements to their shapes, so that a log can be grouped without showing values.

pub module

import ./shape/aliases { rename_aliases }
import ./shape/conventions
import ./shape/dialect as dialects
import ./shape/line { write_line }
import ./shape/lists { collapse }
import ./shape/scan { scan }
import ./shape/tokens { Token, read_tokens }
import ./shape/values { conceal, values_of }

pub type Conventions = conventions.Conventions
pub type Quote = conventions.Quote
pub type Quoted = conventions.Quoted
pub type Comment = conventions.Comment
pub type Commented = conventions.Commented
pub type Dialect = dialects.Dialect
pub type InvalidConventions = dialects.InvalidConventions
pub type Keyword = conventions.Keyword
pub type Usage = conventions.Usage
pub type Role = conventions.Role
pub type Value = values.Value
pub type ValueKind = values.ValueKind

pub data Fingerprint {
  // The statement's shape, to group by.
  line: Text,

  // What was taken out, in the order that it was written. Unlike `line`, this is sensitive.
  values: List<Value>,
}

// Returns the shape of a statement, which needn't be valid or complete.
pub fn fingerprint(statement: Str, dialect: Dialect) -> Fingerprint {
  lexemes = scan(statement, dialect)
  (tokens, fates) = read_tokens(conceal(statement, lexemes), dialect)
  line = line_of(tokens, dialect.folds_names())
  Fingerprint { line, values: values_of(statement, lexemes, fates) }
}

fn line_of(take tokens: List<Token>, folds_names: Bool) -> Text {
  var shape = rename_aliases(collapse(tokens, folds_names))

  // Items that only differed in how they wrote an alias are now repeats too.
  if shape.any(token => token.kind is :alias(_)) { shape = collapse(shape, folds_names) }
  write_line(shape, folds_names)
}
