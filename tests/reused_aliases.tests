// Each alias has its own number, even if another has the same name.

import ./helpers { postgres, values }

test postgres {
  "SELECT u.id FROM users u UNION SELECT u.id FROM admins u"                      =>
    "SELECT t1.id FROM users AS t1 UNION SELECT t2.id FROM admins AS t2"
  "SELECT o.id FROM orders o WHERE o.total > (SELECT avg(o.total) FROM orders o)" =>
    "SELECT t1.id FROM orders AS t1 WHERE t1.total > (SELECT avg(t2.total) FROM orders AS t2)"
  "SELECT s.n AS n FROM (SELECT x AS n FROM t) s ORDER BY n"                      =>
    "SELECT t1.c1 AS c2 FROM (SELECT x AS c1 FROM t) AS t1 ORDER BY c2"
  "SELECT a AS n FROM t UNION SELECT b AS n FROM u ORDER BY n"                    =>
    "SELECT a AS c1 FROM t UNION SELECT b AS c2 FROM u ORDER BY c1"
}

test "rows that differ only in the names of their own aliases are repeats, and use up no numbers" {
  v = each("u", "v")
  statement = "INSERT INTO log VALUES (1, (SELECT u.id FROM users u)), "
    + "(2, (SELECT {v}.id FROM users {v})), (3, (SELECT u.id FROM admins u))"
  expect postgres(statement)
    == "INSERT INTO log VALUES (?, (SELECT t1.id FROM users AS t1)), "
      + "(?, (SELECT t2.id FROM admins AS t2))"
  expect values(statement) == ["number 1", "number 2", "number 3"]
}

// P and Q are two aliases, and no reference changes its meaning if they have one name.
fn expect_name_can_be_shared(template: Str, line: fn(Str) -> Text) {
  apart = line(template.replace("<P>", "p").replace("<Q>", "q"))
  expect not apart.split_in(ascii_set(" .,()")).any(word => word is "p" | "q")
  expect line(template.replace("<P>", "x").replace("<Q>", each("x", "X"))) == apart
}

test "a table's alias is seen only where its database sees it" {
  template = each(
    "SELECT (SELECT 1 FROM a <Q>, (SELECT <P>.i) d) FROM b <P>",
    "SELECT (SELECT 1 FROM a <Q>, LATERAL ((SELECT <Q>.i) UNION SELECT <Q>.j) d) FROM b <P>",
    "SELECT (SELECT <Q>.i FROM unnest(<P>.list) <Q>) FROM b <P>",
    "SELECT (SELECT 1 FROM a JOIN c ON <P>.i JOIN d <Q> ON <Q>.i) FROM b <P>",
    "SELECT (SELECT 1 FROM (a <Q> JOIN c ON (SELECT <Q>.i))) FROM b <P>",
    "SELECT (WITH w AS (SELECT <P>.i) SELECT <Q>.i FROM w <Q>) FROM b <P>",
    "SELECT (SELECT <Q>.i FROM a <Q> UNION SELECT <P>.i) FROM b <P>",
    "SELECT 1 FROM b <P> WHERE i IN (SELECT 1 FROM a <Q> FOR UPDATE OF <Q>) FOR UPDATE OF <P>",
    "SELECT <P>.i FROM a <P> UNION SELECT <Q>.i FROM b <Q> ORDER BY <P>.i",
    "SELECT 1 FROM c <P> WHERE i IN ((SELECT <Q>.i FROM a <Q>) ORDER BY <Q>.i)",
    "UPDATE a <P> SET i = f(<P>.i, (SELECT <Q>.i FROM b <Q>)) RETURNING <P>.i",
    "INSERT INTO a AS <P> SELECT <Q>.i FROM b <Q> ON CONFLICT (i) DO UPDATE SET i = <P>.i RETURNING <P>.i",
    "INSERT INTO a SELECT 1 FROM b <P> WHERE (SELECT 1 FROM c <Q>) ON DUPLICATE KEY UPDATE i = <P>.i",
    "DELETE <P> FROM (SELECT <Q>.i FROM a <Q>) d JOIN b <P>",
    "SELECT <P>.i FROM a <P>; SELECT <Q>.i FROM a <Q>",
  )

  expect_name_can_be_shared(template, postgres)
}

test "a column's alias is the one that its reference can see" {
  template = each(
    "SELECT sum(<Q>) AS <P> FROM (SELECT a AS <Q>) s WHERE <Q> HAVING sum(<Q>) > 1 ORDER BY <P>",
    "SELECT s.<P>, u.<Q> FROM (SELECT a AS <P>) s, (SELECT b AS <Q>) u",
    "SELECT a FROM t UNION SELECT b AS <P> FROM u UNION SELECT c AS <Q> ORDER BY <P>",
    "SELECT * FROM (SELECT a AS <P>) s UNION SELECT b AS <Q> ORDER BY <P>",
    "SELECT s.<P> FROM ((SELECT a AS <P>) UNION (SELECT b AS <Q>)) s",
    "SELECT j.<Q> FROM (SELECT a AS <P>) s, (t JOIN ((SELECT b AS <Q>) u JOIN v ON c) ON d) j",
    "SELECT j.<P> FROM (SELECT a AS <P>) s JOIN t USING (<P>) AS j, (SELECT b AS <Q>) u",
    "WITH w AS (SELECT a AS <P>) SELECT w.<P> FROM w, (WITH w AS (SELECT w.<P> AS <Q> FROM w) SELECT <Q> FROM w) s",
    "WITH RECURSIVE r AS (SELECT 1 AS <P> UNION SELECT r.<P> + 1 AS <Q> FROM r) SELECT <P> FROM r",
    "WITH d AS (INSERT INTO t SELECT a AS <P> RETURNING b AS <Q>) SELECT d.<Q> FROM d",
    "SELECT 1 FROM (SELECT a <P>) s, (SELECT 1 FROM (SELECT b <Q>) u) v WHERE (SELECT <P> FROM (SELECT * FROM t) x)",
    `SELECT 1 FROM (SELECT a "<P>") s, LATERAL (SELECT b <Q> UNION SELECT <P>) u`,
    `SELECT 1 FROM (SELECT a "<P>") s, LATERAL ((SELECT b <Q>) UNION (SELECT <P>)) u`,
    "SELECT <P>.<Q> FROM (SELECT a AS <Q>) <P> ORDER BY <Q>",
  )

  expect_name_can_be_shared(template, postgres)
}

test "a UNION's ORDER BY means a real column if an earlier query selects one by that name" {
  expect postgres("SELECT n FROM t UNION SELECT b AS {each("n", "m")} FROM u ORDER BY n")
    == "SELECT n FROM t UNION SELECT b AS c1 FROM u ORDER BY n"
}

test "items that use their aliases differently aren't repeats" {
  item = "(SELECT _.i FROM a x, a y)"
  for (first, second) in [("x", "y"), ("x", "o"), ("o", "x"), ("o", "p")] {
    list = "{item.replace("_", first)}, {item.replace("_", second)}"
    expect postgres("SELECT 1 FROM b o, b p WHERE i IN ({list})").count("FROM a") == 2
  }
}
