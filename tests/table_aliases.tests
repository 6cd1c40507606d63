import ./helpers { mysql, postgres, sqlite, squeezed }

test "the names of table aliases don't matter, and nor does AS" {
  (a, b) = each(("u", "o"), ("o", "u"), ("t2", "t1"), (`"U"`, "Orders"))
  as = each("", "as")
  expect postgres(
    "SELECT {b}.id, {a}.* FROM users {as} {a} JOIN shop.orders {as} {b} ON {a}.id = 1"
  ) == "SELECT t1.id, t2.* FROM users AS t2 JOIN shop.orders AS t1 ON t2.id = ?"
}

test postgres {
  "SELECT at.a FROM t at LEFT JOIN u"               => "SELECT t1.a FROM t AS t1 LEFT JOIN u"
  "SELECT x.a FROM transaction x"                   => "SELECT t1.a FROM TRANSACTION AS t1"
  "SELECT FROM t x WHERE x.a"                       => "SELECT FROM t AS t1 WHERE t1.a"
  `SELECT U0."id" FROM "users" "u0"`                => `SELECT t1."id" FROM "users" AS t1`
  "SELECT 1 FROM a x JOIN b y USING (id), ONLY c z" =>
    "SELECT ? FROM a AS t1 JOIN b AS t2 USING (id), ONLY c AS t3"
  "SELECT s.a FROM (SELECT x.a FROM t x) s"         => "SELECT t1.a FROM (SELECT t2.a FROM t AS t2) AS t1"
  "SELECT 1 FROM (a x JOIN b y ON x.i = y.i)"       => "SELECT ? FROM (a AS t1 JOIN b AS t2 ON t1.i = t2.i)"
  "SELECT n.a FROM unnest($1) WITH ORDINALITY n"    => "SELECT t1.a FROM unnest(?) WITH ORDINALITY AS t1"
  "SELECT first.a FROM t AS first"                  => "SELECT t1.a FROM t AS t1"
  "SELECT 1 FROM t x FOR UPDATE OF x"               => "SELECT ? FROM t AS t1 FOR UPDATE OF t1"
  "UPDATE a x SET n = y.n FROM b y"                 => "UPDATE a AS t1 SET n = t2.n FROM b AS t2"
  "DELETE FROM a x USING b y"                       => "DELETE FROM a AS t1 USING b AS t2"
  "INSERT INTO a AS x (n) VALUES (1) ON CONFLICT (n) DO UPDATE SET n = x.n, m = 2" =>
    "INSERT INTO a AS t1 (n) VALUES (?) ON CONFLICT(n) DO UPDATE SET n = t1.n, m = ?"
  "MERGE INTO a x USING (SELECT 1) y ON x.i = y.i"  =>
    "MERGE INTO a AS t1 USING (SELECT ?) AS t2 ON t1.i = t2.i"
  "SELECT 1 FROM a x; UPDATE b y SET n = 1"         => "SELECT ? FROM a AS t1; UPDATE b AS t2 SET n = ?"
}

test mysql {
  "DELETE y FROM a x JOIN b y"                          => "DELETE t1 FROM a AS t2 JOIN b AS t1"
  "UPDATE IGNORE a `x`, b y SET x.n = y.n"              => "UPDATE IGNORE a AS t1, b AS t2 SET t1.n = t2.n"
  "SELECT 1 FROM a x FORCE INDEX (i) STRAIGHT_JOIN b y" =>
    "SELECT ? FROM a AS t1 FORCE INDEX (i) STRAIGHT_JOIN b AS t2"
  "SELECT STRAIGHT_JOIN a, f(b) FROM t x"               => "SELECT STRAIGHT_JOIN a, f(b) FROM t AS t1"
}

test sqlite {
  "UPDATE OR REPLACE a SET n = 1" => "UPDATE OR REPLACE a SET n = ?"
  "SELECT 1 FROM a INDEXED BY i"  => "SELECT ? FROM a INDEXED BY i"
}

test "a standard name never collides with a real one" {
  expect postgres("SELECT t1.a, x.a FROM t1, t2 x") == "SELECT t1.a, t3.a FROM t1, t2 AS t3"
  expect postgres("SELECT 1 FROM t4, t2, T1, t2, t0, a x, b y")
    == "SELECT ? FROM t4, t2, t1, t2, t0, a AS t3, b AS t5"
}

test "a table's alias doesn't use up a column's standard name" {
  alias = each("c1", "c2", "x")
  expect postgres("SELECT {alias}.a n, b m FROM customers {alias}")
    == "SELECT t1.a AS c1, b AS c2 FROM customers AS t1"
}

test "an alias whose name has another use is left alone" {
  statement = each(
    "SELECT status FROM orders AS status",
    "SELECT a.n FROM a, b WHERE EXISTS(SELECT n FROM c AS a)",
  )

  expect postgres(statement) == statement
}

test "what isn't an alias is left alone" {
  statement = each(
    "SELECT a IS DISTINCT FROM b, CAST(c AS int) FROM t",
    "SELECT trim(a FROM b c) FROM t TABLESAMPLE system(n)",
    "SELECT a FROM t NATURAL LEFT JOIN u WHERE b",
    "CREATE TABLE t AS SELECT a INTO TEMP b FROM u",
    "CREATE TABLE t(a int REFERENCES u ON UPDATE CASCADE, b text)",
  )

  expect postgres(statement) == statement
}

test "a real name at the end of what looks like a select list is kept" {
  statement = each(
    "REVOKE SELECT, INSERT ON TABLE users FROM bob",
    "INSERT INTO t SELECT a ON CONFLICT ON CONSTRAINT t_pkey DO NOTHING",
  )

  expect postgres(statement) == statement
}

fn expect_every_word_kept(statement: Str) {
  expect squeezed(postgres(statement)) == squeezed(statement)
}

test "a grant has no aliases" {
  privileges = each("SELECT", "SELECT (a), UPDATE (b)", "SELECT, INSERT", "DELETE, UPDATE", "ALL")
  object = each("t", "t, u", "TABLE t", "SEQUENCE s", "ALL TABLES IN SCHEMA s")
  grantee = each("bob", "GROUP staff", "ROLE a, ROLE b", "bob GRANTED BY ann")
  start = each("", "BEGIN; ", "ALTER DEFAULT PRIVILEGES ")
  expect_every_word_kept("{start}GRANT {privileges} ON {object} TO {grantee}")
  expect_every_word_kept("{start}REVOKE {privileges} ON {object} FROM {grantee}")
}

test "a query with no aliases keeps every word, whatever follows it" {
  query = each(
    "SELECT a",
    "SELECT DISTINCT ON (a) b, c",
    "SELECT a FROM t",
    "SELECT a FROM t TABLESAMPLE system (b) REPEATABLE (c)",
    "SELECT a FROM t JOIN u USING (b)",
    "SELECT a FROM t ORDER BY b",
    "VALUES (a, b)",
  )

  rest = each(
    "",
    "ON CONFLICT ON CONSTRAINT t_pkey DO NOTHING",
    "ON CONFLICT (a) DO UPDATE SET a = b, c = d RETURNING e",
    "ON DUPLICATE KEY UPDATE a = b, c = d",
    "FOR NO KEY UPDATE OF t SKIP LOCKED",
    "RETURNING a, b",
  )

  expect_every_word_kept("INSERT INTO v {query} {rest}")
}

expect postgres("GRANT SELECT ON t TO bob; SELECT a n")
  == "GRANT SELECT ON t TO bob; SELECT a AS c1"

test "a new row or a join can have an alias" {
  expect mysql("INSERT INTO t VALUES (1), (2) AS new ON DUPLICATE KEY UPDATE a = new.a")
    == "INSERT INTO t VALUES (?) AS t1 ON DUPLICATE KEY UPDATE a = t1.a"
  expect mysql("INSERT INTO t SET a = 1 AS new ON DUPLICATE KEY UPDATE a = new.a")
    == "INSERT INTO t SET a = ? AS t1 ON DUPLICATE KEY UPDATE a = t1.a"
  expect postgres("SELECT j.id FROM a JOIN b USING (id) AS j")
    == "SELECT t1.id FROM a JOIN b USING (id) AS t1"
}

// The names in angle brackets are real tables and columns. X, Y and Z are aliases.
const templates: List<Text> = [
  "SELECT X.<a> Z, <b> FROM <t> X JOIN <u> Y USING (<c>) WHERE Y.<d> IN (1, <e>) ORDER BY Z, <f>",
  "SELECT X.Z, <a> FROM (SELECT sum(Y.<b>) AS Z FROM <t> AS Y GROUP BY <c>) X, <u>",
  "WITH w AS (SELECT <a> Z FROM <t> X) SELECT DISTINCT ON (Z) <b> FROM w Y UNION SELECT <c> FROM <u>",
  "UPDATE <t> X SET <a> = Y.Z, <b> = 1 FROM (SELECT <c> Z FROM <u>) Y WHERE X.<d> RETURNING <e>",
  "INSERT INTO <t> (<a>, <b>) VALUES (1, <c>), (2, <d>), (3, <e>)",
]

fn instantiate(template: Str, x: Str, y: Str, z: Str) -> Text {
  var statement = ""
  for at, char in template.char_list() {
    is_alone = at == 0 or not template[at - 1].is_letter()
    match char {
      '<' | '>' => {}
      'X' if is_alone => statement.add(x)
      'Y' if is_alone => statement.add(y)
      'Z' if is_alone => statement.add(z)
      else => statement.push_char(char)
    }
  }

  statement
}

test "renaming aliases keeps the line, and renaming a table or a column changes it" {
  template = templates[each(0..templates.size)]
  plain = postgres(instantiate(template, "x", "y", "z"))
  expect postgres(instantiate(template, "t2", "Outer_Row", "t1")) == plain

  for name in ["a", "b", "c", "d", "e", "f", "t", "u"] {
    if not template.contains("<{name}>") { continue }
    expect postgres(instantiate(template.replace("<{name}>", "other"), "x", "y", "z")) != plain
  }
}
