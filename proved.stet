// Rules about what a statement can't give away.

import ./queryshape { Dialect, fingerprint }
import ./shape/lexemes { Lexeme }
import ./shape/meaning { plain_lexemes, plain_scan_from, stray_string, with_hints }
import ./shape/scan { scan }
import ./shape/values { text_of }

// The line depends on nothing but a statement's words, names and symbols, and on where its values
// and its hints' marks stand among them. So it can't tell anything about a string's contents, not
// even their length.
pub proof fn only_the_shape_reaches_the_line(a: Str, b: Str, dialect: Dialect) {
  require have_one_shape(a, b, dialect)
  claim fingerprint(a, dialect).line == fingerprint(b, dialect).line
}

spec fn have_one_shape(a: Str, b: Str, dialect: Dialect) -> Bool {
  left = plain_lexemes(a, dialect)
  right = plain_lexemes(b, dialect)
  left.size == right.size and every at in 0..left.size { are_alike(left[at], a, right[at], b) }
}

spec fn are_alike(left: Lexeme, a: Str, right: Lexeme, b: Str) -> Bool {
  match left.kind {
    :string | :unclosed | :parameter => right.kind is :string | :unclosed | :parameter
    :number | :hint_start | :hint_end => right.kind == left.kind
    :word | :quoted_name | :symbol =>
      right.kind == left.kind and text_of(left, a) == text_of(right, b)
  }
}

// From a string that may have a stray quote, the rest of the statement is one unclosed value. So by
// the rule above, none of it reaches the line.
pub proof fn a_stray_quote_hides_the_rest(statement: Str, dialect: Dialect, at: Size) {
  spec outside = plain_scan_from(statement, 0, dialect)

  require stray_string(outside, statement) == at

  spec rest = Lexeme { kind: :unclosed, start: outside[at].start, end: statement.size }
  claim scan(statement, dialect) == with_hints(outside[..at], statement, dialect) + [rest]
  claim fingerprint(statement, dialect).values
    .any(value => value.text.bytes == text_of(rest, statement))
}
