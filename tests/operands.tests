// Tries rule 3 wherever a database's grammar begins an operand without a symbol in front of it.

import queryshape { Conventions, Dialect, fingerprint }
import ./helpers { mysql_dialect, postgres_dialect, sqlite, sqlite_dialect, standard_dialect }

const common_starts: List<Text> = [
  "SELECT",
  "SELECT DISTINCT",
  "SELECT a,",
  "SELECT CASE",
  "SELECT a WHERE",
  "SELECT a BETWEEN",
  "SELECT a ORDER BY",
  "SELECT a LIKE b ESCAPE",
]

const trims: List<Text> = ["SELECT trim(BOTH", "SELECT trim(leading", "SELECT trim(TRAILING"]

const standard_starts = trims + [
  "SELECT a AT TIME ZONE",
  "SELECT f(a) at time zone",
  "SELECT overlay(a PLACING",
  "SELECT xmlparse(DOCUMENT",
  "SELECT xmlserialize(CONTENT",
  "SELECT xmltable('a' PASSING",
  "CREATE FUNCTION f(a int) RETURNS int RETURN",
]

const postgres_starts = standard_starts + [
  "SELECT a OPERATOR(pg_catalog.+)",
  "SELECT operator(pg_catalog.<->)",
  "SELECT a ?",
  "SELECT DISTINCT ON (a)",
  "SELECT a LIMIT ALL OFFSET",
  "DELETE FROM t filter RETURNING",
]

const mysql_starts = trims + [
  "DO",
  "SELECT 1; do",
  "BEGIN DO",
  "IF a THEN DO",
  "IF a THEN DO 1; ELSE DO",
  "IF",
  "IF a THEN DO 1; ELSEIF",
  "WHILE",
  "WHILE a DO DO",
  "REPEAT DO 1; UNTIL",
  "CREATE EVENT e ON SCHEDULE AT",
  "CREATE EVENT e ON SCHEDULE EVERY",
  "CREATE EVENT e ON SCHEDULE EVERY 1 DAY STARTS",
  "CREATE EVENT e ON SCHEDULE EVERY 1 DAY ENDS",
  "KILL",
  "KILL QUERY",
  "KILL CONNECTION",
  "PURGE BINARY LOGS BEFORE",
  "SELECT SQL_NO_CACHE",
  "SELECT DISTINCT SQL_BUFFER_RESULT SQL_CACHE",
  "SELECT SQL_CALC_FOUND_ROWS",
]

const sqlite_starts: List<Text> = ["ATTACH", "ATTACH DATABASE", "DETACH", "SELECT a IS"]

fn any_database() -> (Conventions, Dialect, List<Text>) {
  each(
    (Conventions.standard(), standard_dialect, standard_starts),
    (Conventions.postgres(), postgres_dialect, postgres_starts),
    (Conventions.mysql(), mysql_dialect, mysql_starts),
    (Conventions.sqlite(), sqlite_dialect, sqlite_starts),
  )
}

fn expect_last_value(statement: Str, dialect: Dialect, value: Str) {
  found = fingerprint(statement, dialect).values.last()?.text else ""
  expect (statement, found) == (statement, value)
}

test "wherever an operand starts, no name makes a column lose its subtraction" {
  (conventions, dialect, starts) = any_database()
  form = each("_ - 1", "NOT _ - 1", "_ BETWEEN _ - 1", "_ NOT LIKE _ - 1")
  operators = conventions.keywords.filter(keyword => keyword.usage is :infix | :postfix)
  names = operators.map(keyword => keyword.word)
    + "date do zone sql_cache sql_no_cache sql_buffer_result".words().map(name => "{name}")
  for start in common_starts + starts {
    for name in names {
      expect_last_value("{start} {form.replace("_", name)}", dialect, "1")
    }
  }
}

test "wherever an operand starts, an operator after a plain column absorbs a sign" {
  (_, dialect, starts) = any_database()
  operator = each("BETWEEN", "NOT BETWEEN", "LIKE", "=", "OFFSET")
  for start in common_starts + starts {
    expect_last_value("{start} x {operator} -1", dialect, "-1")
  }
}

test "a word that can come before an operand is a column like any other elsewhere" {
  (_, dialect, starts) = any_database()
  column = each(
    "at",
    "content",
    "database",
    "do",
    "document",
    "filter",
    "offset",
    "operator",
    "passing",
    "return",
    "sql_cache",
    "until",
    "zone",
    "count(t.*)",
    "a::time with time zone",
  )

  // MySQL reserves this one.
  if column == "return" and starts == mysql_starts { return }

  for start in ["SELECT a,", "SELECT f(", "SELECT a WHERE", "SELECT a WHERE b AND"] {
    expect_last_value("{start} {column} - 1", dialect, "1")
    expect_last_value("{start} {column} BETWEEN -1", dialect, "-1")
  }
}

test "a window's frame may begin with a column, unless it's called BETWEEN" {
  (_, dialect, _) = any_database()
  start = "SELECT sum(a) OVER ({each("", "ORDER BY b ")}{each("ROWS", "RANGE", "GROUPS")}"
  expect_last_value("{start} {each("by", "escape", "offset")} - 1", dialect, "1")
  expect_last_value("{start} BETWEEN -1", dialect, "-1")
  expect_last_value("SELECT a FROM groups OFFSET -1", dialect, "-1")
}

test "a word that takes no number is a column if a sign follows it" {
  column = each("filter", "over")
  expect_last_value("SELECT sum(a) OVER (ORDER BY b ROWS {column} - 1", postgres_dialect, "1")
  expect_last_value("SELECT a unheard_of {column} - 1", postgres_dialect, "1")
}

test "only an option that MySQL reserves absorbs a sign, and only before the select list" {
  expect_last_value("SELECT DISTINCT SQL_CALC_FOUND_ROWS -1", mysql_dialect, "-1")
  expect_last_value("SELECT a, sql_calc_found_rows - 1", mysql_dialect, "1")
}

test "a phrase is found only as a whole, and not in a qualified name" {
  expect_last_value("SELECT a COLLATE binary - 1", mysql_dialect, "1")
  expect_last_value("SELECT BINARY -1", mysql_dialect, "-1")
  expect_last_value("SELECT t.while BETWEEN -1", mysql_dialect, "-1")
  expect_last_value("IF NOT -1", mysql_dialect, "-1")
  expect_last_value("SELECT operator + f((a)) BETWEEN -1", postgres_dialect, "-1")
}

// These lists come from the databases, so that a wrong usage in a table can't hide itself. No
// column can have one of the first words for its name, and the second are operators after an
// operand.
const common_reserved = """
  ALL AND AS CASE DISTINCT ELSE FROM HAVING IN INTO IS JOIN NOT ON OR SELECT THEN TO USING WHEN WHERE
  """

const common_operators = "BETWEEN BY DEFAULT ESCAPE FOR LIKE LIMIT OFFSET RETURNING"

test "a keyword absorbs the sign after it only if it's reserved, or an operator after an operand" {
  mysql_reserved = "BINARY DISTINCTROW DIV HIGH_PRIORITY INTERVAL MOD RETURN STRAIGHT_JOIN XOR"
  (dialect, reserved, operators) = each(
    (standard_dialect, "", ""),
    (postgres_dialect, "ASYMMETRIC SYMMETRIC VARIADIC", "ILIKE OVERLAPS"),
    (mysql_dialect, mysql_reserved, "REGEXP RLIKE"),
    (sqlite_dialect, "", "GLOB MATCH REGEXP"),
  )

  tables = [Conventions.postgres(), Conventions.mysql(), Conventions.sqlite()]
  keywords = tables.flat_map(conventions => conventions.keywords.map(keyword => keyword.word))
  for word in "{keywords.join(" ")} {common_reserved} {reserved} {common_operators} {operators}".words() {
    is_reserved = "{common_reserved} {reserved}".words().has(word)
    is_operator = is_reserved or "{common_operators} {operators}".words().has(word)
    expect_last_value("SELECT a, {word} - 1", dialect, if is_reserved { "-1" } else { "1" })

    expect_last_value("SELECT a {word} - 1", dialect, if is_operator { "-1" } else { "1" })
  }
}

expect sqlite("SELECT match - 1 FROM games") == "SELECT MATCH - ? FROM games"
