// Tries the rules in NOTES.md on generated statements. Each is built from parts whose meaning is
// known, so the expected answer doesn't come from the package.

import queryshape { Dialect, fingerprint }
import random
import ./helpers {
  hinted_mysql, mysql, mysql_dialect, mysql_with_both, mysql_with_hints, mysql_with_parts, pick,
  postgres, postgres_dialect, postgres_with_hints, sqlite_dialect, squeezed, standard_dialect,
}

fn any_dialect() -> Dialect {
  each(
    postgres_dialect, mysql_dialect, sqlite_dialect, standard_dialect, mysql_with_parts,
    mysql_with_both,
  )
}

// Text that's full of what could end a quote or start a comment.
fn awkward_text(edit rng: random.Rng) -> Text {
  parts: List<Text> = [
    "secret", "'", "\"", "\\", "`", "$", "$$", "$y$", "--", "/*", "*/", "#", "\n", " ", "é", ")",
    "/*+",
  ]
  List.filled_by(rng.below(8), _ => pick(edit rng, parts)).join("")
}

fn doubled(text: Str) -> Text { "'{text.replace("'", "''")}'" }

fn backslashed(text: Str, mark: Str) -> Text {
  "{mark}{text.replace("\\", "\\\\").replace(mark, "\\{mark}")}{mark}"
}

fn expect_hidden(dialect: Dialect, prefix: Str, quoted: Str) {
  literal = "{prefix}{quoted}"
  whole = fingerprint("WHERE a = {literal} AND b", dialect)
  expect whole.line == "WHERE a = ? AND b"
  expect whole.values.map(value => value.text) == [literal]

  for size in 1..quoted.size {
    expect fingerprint("WHERE a = {prefix}{quoted.first_bytes(size)}", dialect).line
      == "WHERE a = ?"
  }
}

test "a string is hidden whatever it holds, and wherever it's cut off" (seed: u64) {
  var rng = random.new(seed)
  text = awkward_text(edit rng)
  for dialect in [postgres_dialect, sqlite_dialect, standard_dialect] {
    expect_hidden(dialect, "", doubled(text))
  }

  expect_hidden(postgres_dialect, "e", backslashed(text, "'"))
  expect_hidden(postgres_dialect, "$x", "${text}$x$")
  expect_hidden(mysql_dialect, "N", backslashed(text, "'"))
  expect_hidden(mysql_dialect, "", backslashed(text, "\""))
}

test "a string in a hint is hidden too" (seed: u64) {
  var rng = random.new(seed)

  // A comment's marks count even in a quote, and would move the hint's end.
  text = awkward_text(edit rng).replace("*", " * ")
  (dialect, prefix, quoted) = each(
    (postgres_with_hints, "", doubled(text)),
    (postgres_with_hints, "e", backslashed(text, "'")),
    (postgres_with_hints, "$x", "${text}$x$"),
    (mysql_with_hints, "", backslashed(text, "\"")),
  )

  whole = fingerprint("/*+ a({prefix}{quoted}) */ b", dialect)
  expect whole.line == "/*+ a(?) */ b"
  expect whole.values.map(value => value.text) == ["{prefix}{quoted}"]
  for size in 1..quoted.size {
    cut = "/*+ a({prefix}{quoted.first_bytes(size)}"
    expect fingerprint(cut, dialect).line == "/*+ a(?"
    expect fingerprint("{cut} */ b, 'secret'", dialect).line == "/*+ a(? */ b, ?"
  }
}

test "a hint ends where its comment does, whatever it holds" (seed: u64) {
  var rng = random.new(seed)
  (off, on) = each((postgres_dialect, postgres_with_hints), (mysql_dialect, mysql_with_hints))
  rest = "{awkward_text(edit rng)}*/ a {awkward_text(edit rng)}*/ b".replace("+", "")
  line = fingerprint("/*+{rest}", on).line
  outside = fingerprint("/*+{rest}", off).line
  expect outside.is_empty() or squeezed(line).ends_with(squeezed("*/{outside}"))
}

// Words and symbols in any order. Each ? stands for a literal.
fn jumble(edit rng: random.Rng) -> List<Text> {
  parts = """
    SELECT SELECT FROM FROM JOIN ON USING AS AS WHERE IN VALUES ROW ARRAY WITH UNION ORDER BY HAVING
    UPDATE DELETE OF SET NOT IS NULL DISTINCT BETWEEN END ( ( ( ) ) ) [ ] , , , . ; :: = * a a b t1 c1
    "a" ? ? ? ? AND AND OR OR CASE WHEN THEN ELSE ALL XOR FIELD
    """.words()
    .map(word => "{word}")

  List.filled_by(rng.below(40), _ => pick(edit rng, parts))
}

// Writes the parts with fresh values, gaps and keyword case. Returns the values too.
fn restyle(parts: [Text], edit rng: random.Rng) -> (Text, List<Text>) {
  var statement = "", literals = List<Text>()
  for part in parts {
    statement.add(pick(edit rng, [" ", "\t\r\n", "/* it's */", " -- \"\n", " /**/ "]))
    if part == "?" {
      literal =
        pick(edit rng, ["0", "12.5", ".5e-3", "0xFF", "''", "'secret'", "'it''s -- secret'"])
      literals.push(literal)
      statement.add(literal)
    } else {
      statement.add(if rng.below(2) == 0 { part.lower_ascii() } else { part })
    }
  }

  (statement, literals)
}

test "values, spacing, comments and keyword case never change the line" (seed: u64) {
  var rng = random.new(seed)

  // Each dialect comes with the part that would open a quote in it, and so isn't a word or a
  // symbol.
  (dialect, quote_mark) = each(
    (postgres_dialect, ""),
    (mysql_dialect, `"a"`),
    (sqlite_dialect, "["),
    (mysql_with_parts, `"a"`),
  )
  for _ in 0..20 {
    parts = jumble(edit rng).filter(part => part != quote_mark)
    (first, literals) = restyle(parts, edit rng)
    (second, _) = restyle(parts, edit rng)
    shape = fingerprint(first, dialect)
    expect shape.line == fingerprint(second, dialect).line
    expect not shape.line.contains("secret")
    expect shape.values.filter(value => value.kind != :constant).map(value => value.text)
      == literals
  }
}

// Puts the parts of a hint anywhere among those of a statement.
fn with_hint(parts: [Text], hint: Str, edit rng: random.Rng) -> List<Text> {
  at = rng.below(parts.size + 1)
  parts[..at] + hint.words().map(word => "{word}") + parts[at..]
}

test "wherever it stands, a hint shows, and its values come back in order" (seed: u64) {
  var rng = random.new(seed)
  for _ in 0..20 {
    parts = with_hint(jumble(edit rng), "/*+ FROM ( ? , ? ) */", edit rng)
    (first, literals) = restyle(parts, edit rng)
    (second, _) = restyle(parts, edit rng)
    shape = fingerprint(first, postgres_with_hints)
    expect shape.line.contains("/*+ from(?, ?) */")
    expect shape.line == fingerprint(second, postgres_with_hints).line
    expect shape.values.filter(value => value.kind != :constant).map(value => value.text)
      == literals
  }
}

// There are no lists or rows here, since a hint may keep one of those from being dropped.
test "hints change nothing else in the line" (seed: u64) {
  var rng = random.new(seed)
  hint = pick(edit rng, ["/*+ t1(c1, a) */", "/*+ from a b ( */", "/*+ ) ; - */", "/*+ a. */"])
  for _ in 0..20 {
    var plain = "", statement = ""
    for part in jumble(edit rng) {
      word = if part is "IN" | "ARRAY" | "VALUES" { "-" } else { part }
      plain.add(" {word}")
      statement.add(if rng.chance(0.3) { " {word} {hint}" } else { " {word}" })
    }

    expect mysql(statement) == mysql(plain)
    expect squeezed(hinted_mysql(statement).replace(hinted_mysql(hint), ""))
      == squeezed(mysql(plain))
  }
}

test "any text gives one line" (text: Text, seed: u64) {
  var rng = random.new(seed)
  statement = "{awkward_text(edit rng)}{text}{jumble(edit rng).join("")}\"{text}\""
  line = fingerprint(statement, any_dialect()).line
  expect not line.chars.any(char => char.is_unsafe_to_print())
}

// Returns an expression and its shape, in which the only signs are those of operations.
fn expression(edit rng: random.Rng, depth: Int) -> (Text, Text) {
  if depth == 0 or rng.below(4) == 0 {
    if rng.below(2) == 0 {
      return (pick(edit rng, ["1", "-2", "- 3.5", "+4", "'5'", "NULL"]), "?")
    }

    name = pick(edit rng, ["a", "t.end", `"b"`, "DATE", "BETWEEN", "CURRENT_DATE"])
    return (name, name)
  }

  form = pick(edit rng, [
    "L - R",
    "L - R",
    "L + R",
    "L * R",
    "(L) - R",
    "f(L, R)",
    "a[L] - R",
    "CASE WHEN L THEN R END",
    "(L BETWEEN R AND a)",
  ])
  (left, left_shape) = expression(edit rng, depth - 1)
  (right, right_shape) = expression(edit rng, depth - 1)
  (fill(form, left, right), fill(form, left_shape, right_shape))
}

fn fill(form: Str, left: Str, right: Str) -> Text {
  (before, after) = form.cut('R')
  "{before.replace("L", left)}{right}{after else ""}"
}

test "an expression keeps its subtractions, and loses its numbers' signs" (seed: u64) {
  var rng = random.new(seed)
  (text, shape) = expression(edit rng, 4)
  expect postgres("WHERE {text}") == "WHERE {shape}"
}

// The names in angle brackets are real tables and columns. X, Y and Z are aliases.
const templates: List<Text> = [
  "SELECT X.<a> Z, <b> FROM <t> X JOIN <u> Y USING (<c>) WHERE Y.<d> IN (1, <e>) ORDER BY Z, <f>",
  "SELECT X.Z, <a> FROM (SELECT sum(Y.<b>) AS Z FROM <t> AS Y GROUP BY <c>) X, <u>",
  "WITH w AS (SELECT <a> Z FROM <t> X) SELECT DISTINCT ON (Z) <b> FROM w Y UNION SELECT <c> FROM <u>",
  "UPDATE <t> X SET <a> = Y.Z, <b> = 1 FROM (SELECT <c> Z FROM <u>) Y WHERE X.<d> RETURNING <e>",
  "INSERT INTO <t> (<a>, <b>) VALUES (1, <c>), (2, <d>), (3, <e>)",
]

test "renaming aliases keeps the line, and renaming a table or a column changes it" {
  template = templates[each(0..templates.size)]
  plain = postgres(instantiate(template, "x", "y", "z"))
  expect postgres(instantiate(template, "t2", "Outer_Row", "t1")) == plain

  for name in ["a", "b", "c", "d", "e", "f", "t", "u"] {
    if not template.contains("<{name}>") { continue }
    expect postgres(instantiate(template.replace("<{name}>", "other"), "x", "y", "z")) != plain
  }
}

fn instantiate(template: Str, x: Str, y: Str, z: Str) -> Text {
  var statement = ""
  for at, char in template.char_list() {
    is_alone = at == 0 or not template[at - 1].is_letter()
    match char {
      '<' | '>' => {}
      'X' if is_alone => statement.add(x)
      'Y' if is_alone => statement.add(y)
      'Z' if is_alone => statement.add(z)
      else => statement.push_char(char)
    }
  }

  statement
}
