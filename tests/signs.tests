import queryshape { Conventions, fingerprint }
import random
import ./helpers {
  mysql, mysql_dialect, pick, postgres, postgres_dialect, sqlite, standard_dialect, values,
}

test "a minus after anything that may be an operand is kept" {
  before = each(
    "a",
    "5",
    "1.",
    "'5'",
    "$1",
    "?",
    `"a"`,
    "(a)",
    "f(a)",
    "a[1]",
    "a)",
    "NULL",
    "5!",
    "CASE WHEN a THEN b END",
    "CURRENT_DATE",
    "date",
    "interval",
    "between",
    "by",
    "1 + between",
    "DISTINCT ON (a) between",
    "t.select",
    "a::timestamp with time zone",
    "a IS NULL",
    "\{d '1'}",
  )
  expect postgres("SELECT {before}{each("-", " - ", "/**/-/**/")}1").ends_with(" - ?")
}

test "a minus where an operand has to start is absorbed" {
  before = each(
    "",
    "SELECT",
    "SELECT a,",
    "f(",
    "a[",
    "a[1:",
    "a =",
    "a<",
    "a *",
    "a -",
    "a AND",
    "NOT",
    "WHERE",
    "CASE",
    "WHEN a THEN",
    "a BETWEEN",
    "a NOT BETWEEN",
    "ORDER BY",
    "t LIMIT",
    "t OFFSET",
    "a IS DISTINCT FROM",
    "a int DEFAULT",
    "a;",
    "a AND !",
  )
  expect postgres("{before} {each("-", "- ", "-/**/", "+", "- -")}1") == postgres("{before} 1")
}

test postgres {
  "a=-1"     => "a = ?"
  "a - -1"   => "a - ?"
  "a + 1"    => "a + ?"
  "a = -b"   => "a = - b"
  "a = -(1)" => "a = - (?)"
  "a = -$1"  => "a = - ?"
  "a = -"    => "a = -"
  "1e-5-5"   => "? - ?"
}

// This isn't a subtraction. But it's proved that no sign after a closing bracket is absorbed.
expect postgres("SELECT DISTINCT ON (a) -2.5") == "SELECT DISTINCT ON (a) - ?"

test "PostgreSQL's # and @ are operators like any other" {
  expect postgres("SELECT flags # filter - 1") == "SELECT flags # FILTER - ?"
  expect postgres("SELECT flags # -1, @ -5") == "SELECT flags # ?, @ ?"
}

test mysql {
  "SELECT 5--3"                  => "SELECT ? - ?"
  "SELECT offset - 1, value - 1" => "SELECT OFFSET - ?, VALUE - ?"
  "a DIV -1 + INTERVAL -1 day"   => "a DIV ? + INTERVAL ? DAY"
}

test sqlite {
  "a IS -1 LIMIT -1 OFFSET -1" => "a IS ? LIMIT ? OFFSET ?"
  "a IS like - 1, for - 1"     => "a IS LIKE - ?, FOR - ?"
}

test values {
  "a = - 5 - 6" => ["number -5", "number 6"]
  "a - -5"      => ["number -5"]
  "- -5, +6"    => ["number 5", "number 6"]
}

// A symbol that a table doesn't know may be an operator too.
test "no operator makes the column after it lose a subtraction" {
  symbols = "+-*/%^&|~<>=!#@?\\\{}".char_list().map(symbol => "{symbol}")
  operator = each(symbols + Conventions.postgres().operators)
  for keyword in Conventions.postgres().keywords {
    if keyword.usage is not :name | :infix | :postfix { continue }

    statement = "SELECT a {operator} {keyword.word} - 1"
    expect (statement, postgres(statement).last_bytes(4)) == (statement, " - ?")

    // The standard table has ? for a parameter.
    if operator.ends_with("?") { continue }
    expect fingerprint(statement, standard_dialect).line.ends_with(" - ?")
  }
}

// A log may have ? for a parameter, and 5! was once a factorial, so those two can end an operand.
test "a number's sign doesn't matter after any of PostgreSQL's operators" {
  symbols = "+-*/%^&|~<>=#@".char_list().map(symbol => "{symbol}")
  operator = each((symbols + Conventions.postgres().operators).filter(it => not it.ends_with("?")))
  expect postgres("SELECT a {operator} -1") == postgres("SELECT a {operator} 1")
}

test "a column that's named like an operator or an option keeps its subtraction" {
  (statement, dialect) = each(
    ("DO offset - 1", mysql_dialect),
    ("SELECT a, sql_cache - 1 FROM t", mysql_dialect),
    ("SELECT a OPERATOR(pg_catalog.+) filter - 1", postgres_dialect),
    ("SELECT a AT TIME ZONE filter - 1", postgres_dialect),
  )

  shape = fingerprint(statement, dialect)
  expect shape.line.contains("- ?") and shape.values.map(value => value.text) == ["1"]
}

test "an operator that may be a column's name still absorbs a sign" {
  statement = "SELECT a FROM t WHERE x BETWEEN -1 AND 5 LIMIT 5 OFFSET -1"
  expect postgres(statement) == "SELECT a FROM t WHERE x BETWEEN ? AND ? LIMIT ? OFFSET ?"
  expect values(statement) == ["number -1", "number 5", "number 5", "number -1"]
}

// Returns an expression and its shape, in which the only signs are those of operations.
fn expression(edit rng: random.Rng, depth: Int) -> (Text, Text) {
  if depth == 0 or rng.below(4) == 0 {
    if rng.below(2) == 0 {
      return (pick(edit rng, ["1", "-2", "- 3.5", "+4", "'5'", "NULL"]), "?")
    }

    name = pick(edit rng, ["a", "t.end", `"b"`, "DATE", "BETWEEN", "CURRENT_DATE"])
    return (name, name)
  }

  form = pick(edit rng, [
    "L - R",
    "L - R",
    "L + R",
    "L * R",
    "(L) - R",
    "f(L, R)",
    "a[L] - R",
    "CASE WHEN L THEN R END",
    "(L BETWEEN R AND a)",
  ])
  (left, left_shape) = expression(edit rng, depth - 1)
  (right, right_shape) = expression(edit rng, depth - 1)
  (fill(form, left, right), fill(form, left_shape, right_shape))
}

fn fill(form: Str, left: Str, right: Str) -> Text {
  (before, after) = form.cut('R')
  "{before.replace("L", left)}{right}{after else ""}"
}

test "an expression keeps its subtractions, and loses its numbers' signs" (seed: u64) {
  var rng = random.new(seed)
  (text, shape) = expression(edit rng, 4)
  expect postgres("WHERE {text}") == "WHERE {shape}"
}
