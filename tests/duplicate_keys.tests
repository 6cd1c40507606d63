// ON DUPLICATE KEY UPDATE reads the columns that its INSERT's SELECT does.

import ./helpers { mysql }

test mysql {
  "INSERT INTO t SELECT * FROM (SELECT a AS n, b AS m FROM s) d ON DUPLICATE KEY UPDATE x = n" => "INSERT INTO t SELECT * FROM (SELECT a AS c1, b AS c2 FROM s) AS t1 ON DUPLICATE KEY UPDATE x = c1"
}

test "the column that's written, and the one in VALUES(), keep their names" {
  (list, last) = each(("a AS n, b AS m", "c2"), ("a AS m, b AS n", "c1"))
  update = "ON DUPLICATE KEY UPDATE n = VALUES(n), m = t.m +"
  expect mysql("INSERT INTO t (n, m) SELECT * FROM (SELECT {list} FROM s) d {update} m")
    == "INSERT INTO t(n, m) SELECT * FROM (SELECT a AS c1, b AS c2 FROM s) AS t1 {update} {last}"
}

test "after a UNION, a name means the alias that its last SELECT reads" {
  expect mysql(
    "INSERT INTO t SELECT * FROM (SELECT a AS n FROM s) d "
      + "UNION SELECT * FROM (SELECT b AS n FROM s) e ON DUPLICATE KEY UPDATE x = n"
  )
    == "INSERT INTO t SELECT * FROM (SELECT a AS c1 FROM s) AS t1 "
      + "UNION SELECT * FROM (SELECT b AS c2 FROM s) AS t2 ON DUPLICATE KEY UPDATE x = c2"
}

// <S> is a subquery, <A> is its alias or a reference to that, and <R> is a real column.
fn expect_followed(template: Str, name: Str) {
  statement = template.replace("<S>", "(SELECT a AS <A> FROM s)")
  line = mysql(statement.replace("<A>", name).replace("<R>", name))
  expect (statement, line.count("c1")) == (statement, statement.count("<A>"))
  expect line == mysql(statement.replace("<A>", "other").replace("<R>", name))
}

const inserts: List<Text> = [
  "INSERT INTO t SELECT * FROM <S> d",
  "INSERT IGNORE t (<R>) SELECT <A> FROM u JOIN <S> d ON b = c",
  "INSERT INTO t SELECT b FROM (SELECT * FROM <S> e) d WHERE (SELECT 1 FROM u) ORDER BY b LIMIT 1",
  "INSERT INTO t SELECT * FROM <S> d FOR UPDATE",
  "INSERT INTO t (SELECT * FROM <S> d)",
  "INSERT INTO t (<R>) ((SELECT * FROM <S> d))",
  "INSERT INTO t (SELECT * FROM <S> d) ORDER BY (SELECT 1 FROM u)",
  "INSERT INTO t WITH d AS <S> SELECT * FROM d",
  "INSERT INTO t WITH d AS <S> (SELECT * FROM d)",
]

const assignments: List<Text> = [
  "<R> = <A>",
  "<R> := <A>",
  "t.<R> = t.<R> + d.<A>",
  "<R> = VALUES(<R>) + <A>",
  "<R> = IF(VALUE(<R>) > (<A>), (VALUES(<R>)), <A>)",
  "<R> = (SELECT <A> + VALUES(<R>))",
  "<R> = (SELECT max(<R>) FROM u)",
  "<R> = CASE WHEN b THEN <A> END",
  "<R> = INSERT(<A>, 1, 2, 'b')",
  "<R> = <A> + NEXT VALUE FOR b",
]

test "in any such statement, the names that are read are followed, and no others" {
  (insert, name) = (each(inserts), each("n", "`n`", "value", "offset", "merge", "duplicate"))
  for first in assignments {
    for second in assignments {
      expect_followed("{insert} ON DUPLICATE KEY UPDATE {first}, {second}", name)
    }
  }
}

test "an alias that's out of sight isn't followed" {
  template = each(
    "INSERT INTO t SELECT a AS <A> FROM s ON DUPLICATE KEY UPDATE x = <R>",
    "INSERT INTO t <S> ON DUPLICATE KEY UPDATE x = <R>",
    "INSERT INTO t SELECT * FROM (SELECT b FROM <S> e) d ON DUPLICATE KEY UPDATE x = <R>",
    "INSERT INTO t SELECT * FROM u WHERE (SELECT 1 FROM <S> d) ON DUPLICATE KEY UPDATE x = <R>",
    "INSERT INTO t VALUES ((SELECT <A> FROM <S> d)) ON DUPLICATE KEY UPDATE x = <R>",
    "INSERT INTO t SET b = (SELECT <A> FROM <S> d) ON DUPLICATE KEY UPDATE x = <R>",
    "INSERT INTO t SELECT * FROM <S> d ON DUPLICATE KEY UPDATE x = <A> RETURNING <R>",
    "INSERT INTO t SELECT * FROM <S> d ON CONFLICT (b) DO UPDATE SET x = <R>",
    "SELECT * FROM <S> d; INSERT INTO t VALUES (1) ON DUPLICATE KEY UPDATE x = <R>",
  )

  expect_followed(template, "n")
}

test "a qualifier means the table of the INSERT's SELECT, even if that has brackets" {
  query = each("SELECT a FROM u x", "(SELECT a FROM u x)")
  line = mysql("INSERT INTO t {query} ON DUPLICATE KEY UPDATE a = (SELECT x.b FROM v x) + x.b")
  expect line.ends_with("(SELECT t2.b FROM v AS t2) + t1.b")
}
