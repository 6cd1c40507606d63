// A stray quote turns a statement inside out, so that its later strings would be read as words.

import queryshape { fingerprint }
import random
import ./helpers {
  collapsed_hinted_mysql, hinted_mysql, mysql, mysql_dialect, mysql_with_both, pick, postgres,
  postgres_dialect, sqlite_dialect, standard_dialect, values,
}

test "an apostrophe hides its string and the rest of the statement" {
  dialect = each(postgres_dialect, mysql_dialect, sqlite_dialect, standard_dialect)
  query = "SELECT * FROM t WHERE name = 'O'Brien' AND password = 'hunter2'"
  expect fingerprint(query, dialect).line == "SELECT * FROM t WHERE name = ?"
  expect values(query, dialect) == ["unclosed 'O'Brien' AND password = 'hunter2'"]

  insert = "INSERT INTO notes VALUES (1, 'bob', 'I can't log in', 'hunter2')"
  expect fingerprint(insert, dialect).line == "INSERT INTO notes VALUES (?, ?, ?"
  expect values(insert, dialect)
    == ["number 1", "string 'bob'", "unclosed 'I can't log in', 'hunter2')"]
}

// It takes both an unclosed quote, of any kind, and a string that runs into a word.
test mysql {
  "SELECT * FROM t WHERE a='x'AND b='y'"       => "SELECT * FROM t WHERE a = ? AND b = ?"
  "SELECT * FROM t WHERE a = 'x' AND b = 'cut" => "SELECT * FROM t WHERE a = ? AND b = ?"
  "SELECT * FROM t WHERE a='x'AND b='cut"      => "SELECT * FROM t WHERE a = ?"
  "WHERE a='x'AND `cut"                        => "WHERE a = ?"
  "WHERE `a`AND b='cut"                        => "WHERE `a` AND b = ?"
  "WHERE a=?AND b='x'$c AND 'cut"              => "WHERE a = ? AND b = ? $c AND ?"
}

test postgres {
  "SELECT $$a$$b, 'cut"         => "SELECT ?"
  `SELECT 'a'b, E'c' 'd\', 'e'` => "SELECT ?"
}

// Quotes in comments and hints play no part.
test mysql {
  "SELECT /*+ SET_VAR(a = 'x*/y') */ * FROM t WHERE password = 'hunter2'" => "SELECT y ?"
  "SELECT /* 'a'b */ /*! 'a'b */ c, 'cut" => "SELECT c, ?"
  "WHERE a='x'AND b -- it's"              => "WHERE a = ? AND b"
  "WHERE a='x'AND b /*! it's"             => "WHERE a = ? AND b"
}

test hinted_mysql {
  "SELECT /*+ h('a'b) */ c, 'cut"       => "SELECT /*+ h(? b) */ c, ?"
  "WHERE a='x'AND b /*+ h('c'd, 'cut"   => "WHERE a = ? AND b /*+ h(? d, ?"
  "SELECT /*+ g */ 'a'b /*+ h */, 'cut" => "SELECT /*+ g */ ?"
}

test "a term that ends in a stray quote's value can be a repeat" {
  statement =
    "SELECT /*+ MAX_EXECUTION_TIME(5) */ * FROM t WHERE a = 'x' OR a = 'O'Brien' OR b = 'y'"
  expect collapsed_hinted_mysql(statement)
    == "SELECT /*+ max_execution_time(?) */ * FROM t WHERE a = ?"
  expect values(statement, mysql_with_both)
    == ["number 5", "string 'x'", "unclosed 'O'Brien' OR b = 'y'"]
}

// Only strings have a z.
fn draw_terms(edit rng: random.Rng) -> Text {
  terms: List<Text> = [
    " AND a = 'z'",
    " OR b IN (1, ' z', '')",
    ", f(N'z''z')",
    " /*+ h(2) */",
    "; SET c = 'z'",
  ]
  List.filled_by(rng.below(5), _ => pick(edit rng, terms)).join("")
}

test "no string shows, wherever a word has an apostrophe" (seed: u64) {
  var rng = random.new(seed)
  dialect = each(postgres_dialect, mysql_dialect, sqlite_dialect, standard_dialect, mysql_with_both)
  before = "WHERE d{draw_terms(edit rng)} AND e = "
  next = pick(edit rng, ["a", "z", "A", "Z", "0", "9", "_", "é", "表", "\u{a0}"])
  rest = "'z'{next} z'{draw_terms(edit rng)}"
  expect fingerprint("{before}{rest}", dialect).line == fingerprint("{before}''", dialect).line
  expect values("{before}{rest}", dialect) == values(before, dialect) + ["unclosed {rest}"]
}
