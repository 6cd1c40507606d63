// Tries rules 2, 6 and 7 of NOTES.md on words and symbols in any order.

import queryshape { Dialect, fingerprint }
import random
import ./helpers {
  mysql_dialect, mysql_with_both, mysql_with_parts, postgres_dialect, sqlite_dialect,
  standard_dialect,
}
import ./text_generator { awkward_text, jumble, restyle }

fn any_dialect() -> Dialect {
  each(
    postgres_dialect, mysql_dialect, sqlite_dialect, standard_dialect, mysql_with_parts,
    mysql_with_both,
  )
}

test "values, spacing, comments and keyword case never change the line" (seed: u64) {
  var rng = random.new(seed)

  // Each dialect comes with the part that would open a quote in it, and so isn't a word or a
  // symbol.
  (dialect, quote_mark) = each(
    (postgres_dialect, ""),
    (mysql_dialect, `"a"`),
    (sqlite_dialect, "["),
    (mysql_with_parts, `"a"`),
  )
  for _ in 0..20 {
    parts = jumble(edit rng).filter(part => part != quote_mark)
    (first, literals) = restyle(parts, edit rng)
    (second, _) = restyle(parts, edit rng)
    shape = fingerprint(first, dialect)
    expect shape.line == fingerprint(second, dialect).line
    expect not shape.line.contains("secret")
    expect shape.values.filter(value => value.kind != :constant).map(value => value.text)
      == literals
  }
}

test "any text gives one line" (text: Text, seed: u64) {
  var rng = random.new(seed)
  statement = "{awkward_text(edit rng)}{text}{jumble(edit rng).join("")}\"{text}\""
  line = fingerprint(statement, any_dialect()).line
  expect not line.chars.any(char => char.is_unsafe_to_print())
}
