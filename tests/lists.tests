import queryshape { Conventions, Dialect, fingerprint }
import ./helpers { mysql, postgres, values }

test "a list of any length has one shape" {
  items = each("1", "1, 2", "-1, 'a', NULL, $1, +2")
  expect postgres("a NOT IN ({items}) OR b = ARRAY[{items}]") == "a NOT IN (?) OR b = ARRAY[?]"
}

test "any number of rows has one shape" {
  rows = ", (-2, NULL, Now())".repeat(each(0..4))
  expect postgres("INSERT INTO t (a, b, c) VALUES (1, 'x', now()){rows} ON CONFLICT DO NOTHING")
    == "INSERT INTO t(a, b, c) VALUES (?, ?, now()) ON CONFLICT DO NOTHING"
}

test postgres {
  "(a, b) IN ((1, 2), (3, 4))"                   => "(a, b) IN ((?, ?))"
  "a IN (1::int, 2::int, b, 3, 4)"               => "a IN (?::int, b, ?)"
  "ARRAY[[1, 2], [3, 4, 5]]"                     => "ARRAY[[?]]"
  "a IN (VALUES (1), (2))"                       => "a IN (VALUES(?))"
  "t VALUES (a IN (1, 2)), (a IN (3))"           => "t VALUES (a IN (?))"
  "t VALUES (1), (2), (DEFAULT), (default), (3)" => "t VALUES (?), (DEFAULT), (?)"
  "a IN ()"                                      => "a IN ()"
  "a IN (1, 2, 'cut"                             => "a IN (?"
  "t VALUES (1, 2), (3, 4), (5"                  => "t VALUES (?, ?), (?"
}

test "items that only differ in how they write an alias are repeats" {
  expect postgres(`t VALUES ((SELECT u.a FROM users u)), ((SELECT "u".a FROM users AS U))`)
    == "t VALUES ((SELECT t1.a FROM users AS t1))"
  expect postgres("SELECT 1 FROM a x, b y WHERE 1 IN (x.n, y.n)")
    == "SELECT ? FROM a AS t1, b AS t2 WHERE ? IN (t1.n, t2.n)"
}

test "what isn't a repeat in a list is kept" {
  statement = each(
    "SELECT ?, ?, substr(a, ?, ?) LIMIT ?, ?",
    "SELECT (?), (?)",
    "a IN (SELECT b, b, b FROM t)",
    "a IN (b, c, f(?, ?))",
    `a IN ("b", "B")`,
    "t VALUES (?, ?), (?)",
    "t VALUES (?) RETURNING (?), (?)",
    "a), (b)), (b",
  )

  expect postgres(statement.replace("?", "1")) == statement
}

test "a subquery's select list isn't a list, even after IN" {
  statement = "SELECT * FROM t WHERE (w, x, y, z) IN (SELECT b, 1, 2, 3 FROM u)"
  expect postgres(statement) == "SELECT * FROM t WHERE (w, x, y, z) IN (SELECT b, ?, ?, ? FROM u)"
  expect values(statement) == ["number 1", "number 2", "number 3"]
}

test "items that differ in a name's case are repeats only if the table folds names" {
  (folds_names, line) =
    each((false, "SELECT * FROM T WHERE ? IN (b, B)"), (true, "SELECT * FROM t WHERE ? IN (b)"))

  dialect = Dialect.new(Conventions { ..Conventions.mysql(), folds_names })
  expect fingerprint("select * from T where 1 in (b, B, B)", dialect).line == line
}

test mysql {
  "t VALUES ROW(1, 2), row(3, 4)"                                         => "t VALUES ROW (?, ?)"
  "t VALUE (1), (2) ON DUPLICATE KEY UPDATE a = VALUES(a), b = VALUES(a)" =>
    "t VALUE (?) ON DUPLICATE KEY UPDATE a = VALUES(a), b = VALUES(a)"
}

expect values("t VALUES (1, 'a'), (-2, 'b')")
  == ["number 1", "string 'a'", "number -2", "string 'b'"]
