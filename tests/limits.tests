// The limits that README.md and NOTES.md name, so that none changes by accident.

import queryshape { Conventions, Dialect, Quote, fingerprint }
import ./helpers { mysql, postgres, postgres_with_hints, sqlite, standard_dialect }

test "SQLite's double quotes are shown, unless a row makes them strings" {
  var conventions = Conventions.sqlite()
  conventions.quotes.push(Quote { open: "\"", close: "\"" })
  expect sqlite(`WHERE a = "bob"`) == `WHERE a = "bob"`
  expect fingerprint(`WHERE a = "bob"`, Dialect.new(conventions)).line == "WHERE a = ?"
}

test mysql {
  "/*!40101 SET a = 1 */;"        => ""
  "SELECT a + INTERVAL 1 DAY due" => "SELECT a + INTERVAL ? DAY due"
  "SELECT sql_cache FROM (SELECT a AS sql_cache) s ORDER BY sql_cache" =>
    "SELECT SQL_CACHE FROM (SELECT a AS c1) AS t1 ORDER BY c1"
}

test postgres {
  "SELECT a, b FROM t ORDER BY 2"                            => "SELECT a, b FROM t ORDER BY ?"
  "WITH recent AS (SELECT 1) SELECT * FROM recent"           => "WITH recent AS (SELECT ?) SELECT * FROM recent"
  "SELECT a AT TIME ZONE -5"                                 => "SELECT a AT TIME ZONE - ?"
  "SELECT i FROM generate_series(1, 9) i"                    => "SELECT i FROM generate_series(?, ?) AS i"
  "SELECT shop.f(1); SELECT 1 FROM t shop"                   => "SELECT t1.f(?); SELECT ? FROM t AS t1"
  "SELECT (SELECT 1 FROM t WHERE n) FROM (SELECT a n) s"     =>
    "SELECT (SELECT ? FROM t WHERE n) FROM (SELECT a AS c1) AS t1"
  "SELECT n FROM (SELECT * FROM u) b WHERE (SELECT 1 FROM (SELECT x n) a)" =>
    "SELECT c1 FROM (SELECT * FROM u) AS t1 WHERE (SELECT ? FROM (SELECT x AS c1) AS t2)"
  "SELECT count(*) AS total FROM t HAVING stddev(total) > 1" =>
    "SELECT count(*) AS c1 FROM t HAVING stddev(c1) > ?"
  "SELECT s.n + 1 AS n FROM (SELECT x n) s GROUP BY n"       =>
    "SELECT t1.c1 + ? AS c2 FROM (SELECT x AS c1) AS t1 GROUP BY c2"
}

// The aliases that are missed or mistaken.
test mysql {
  "SELECT 1 FROM (SELECT a FROM t) last"             => "SELECT ? FROM (SELECT a FROM t) LAST"
  "SELECT a AS 'n' FROM s ORDER BY n"                => "SELECT a AS ? FROM s ORDER BY n"
  "LOCK TABLES t AS x READ"                          => "LOCK tables t AS x read"
  "SELECT shop.u.a FROM shop.users u"                => "SELECT shop.u.a FROM shop.users AS t1"
  "ALTER TABLE conflict DROP a"                      => "ALTER TABLE CONFLICT DROP AS t1"
  "SELECT 1 FROM (SELECT a AS n FROM t) s(n)"        => "SELECT ? FROM (SELECT a AS c1 FROM t) AS t1 (c1)"
  "SELECT 1 FROM (SELECT a AS n) s JOIN u USING (n)" =>
    "SELECT ? FROM (SELECT a AS c1) AS t1 JOIN u USING (c1)"
}

test "a table that's named like a keyword loses its case, even if names aren't folded" {
  dialect = Dialect.new(Conventions { ..Conventions.mysql(), folds_names: false })
  expect fingerprint("FROM {each("Share", "share")}", dialect).line == "FROM SHARE"
}

test "double quotes in a kept PostgreSQL hint are shown" {
  expect fingerprint(`/*+ Set(application_name "bob") */`, postgres_with_hints).line
    == `/*+ set(application_name "bob") */`
}

// The stray quotes that aren't found.
test postgres {
  "'O'Brien', 'hunter2', 'O'Neil'"          => "? brien ? hunter2 ? o ?"
  "'O'Brien', 'hunt"                        => "? brien ? hunt"
  "'O'Brien', 'hunter2 -- x'"               => "? brien ? hunter2"
  "'the dogs' bowls', '!secret', 'hunter2'" => "? bowls ? ! secret ?"
}

expect sqlite("SELECT @x'label'") == "SELECT @ ?"
expect fingerprint("JSON_OBJECT('a':b)", standard_dialect).line == "json_object(? ?)"
