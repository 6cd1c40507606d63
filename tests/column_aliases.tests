import queryshape { Conventions, Dialect, Keyword, fingerprint }
import ./helpers { mysql, mysql_dialect, postgres, postgres_dialect }

test "the names of column aliases don't matter, and nor does AS" {
  (a, b) = each(("n", "total"), ("total", "n"), ("c2", "c1"), (`"N"`, "price"))
  as = each("", "as")
  expect postgres(
    "SELECT count(*) {as} {a}, sum(price) {as} {b} FROM t HAVING sum(price) > 1 ORDER BY {b}, {a} DESC"
  ) == "SELECT count(*) AS c1, sum(price) AS c2 FROM t HAVING sum(price) > ? ORDER BY c2, c1 DESC"
}

test "an alias without AS is found after any operand" {
  operand = each(
    "a",
    "t.a",
    "1",
    "a + 1",
    "(a)",
    "a[1]",
    "a::int",
    "CASE WHEN a THEN b END",
    "NULL",
    "a IS NULL",
    "date",
    "rank() OVER (ORDER BY a)",
    "rank() OVER w",
    "DISTINCT ON (a) b",
  )
  rest = each("", ", b", " FROM t", " UNION SELECT 1", " ON CONFLICT DO NOTHING")
  expect postgres("SELECT {operand} x{rest}") == postgres("SELECT {operand} AS y{rest}")
}

test postgres {
  "SELECT name AS name FROM t WHERE name = 1"    => "SELECT name AS c1 FROM t WHERE name = ?"
  "SELECT c1 AS a, b AS order"                   => "SELECT c1 AS c2, b AS c3"
  "SELECT a::date AS date FROM t GROUP BY a::date HAVING date > DATE '1'" =>
    "SELECT a::DATE AS c1 FROM t GROUP BY a::DATE HAVING c1 > DATE ?"
  "SELECT extract(year FROM a) AS year FROM t GROUP BY extract(year FROM a), year" =>
    "SELECT EXTRACT(YEAR FROM a) AS c1 FROM t GROUP BY EXTRACT(YEAR FROM a), c1"
  "SELECT a AS x FROM t ORDER BY abs(x), t.x"    => "SELECT a AS c1 FROM t ORDER BY abs(c1), t.x"
  "SELECT mode() WITHIN GROUP (ORDER BY a) AS m" => "SELECT mode() WITHIN GROUP (ORDER BY a) AS c1"
  "SELECT a x UNION SELECT b ORDER BY x"         => "SELECT a AS c1 UNION SELECT b ORDER BY c1"
  "(SELECT a x) UNION (SELECT b) ORDER BY x"     => "(SELECT a AS c1) UNION (SELECT b) ORDER BY c1"
  "SELECT a x; SELECT b FROM t ORDER BY x"       => "SELECT a AS c1; SELECT b FROM t ORDER BY x"
  "DELETE FROM t RETURNING a AS b"               => "DELETE FROM t RETURNING a AS c1"
}

test "a subquery's aliases are followed into the query that reads it" {
  expect postgres("SELECT n, s.n, u.n FROM (SELECT sum(n) AS n FROM t) s, users u")
    == "SELECT c1, t1.c1, t2.n FROM (SELECT sum(n) AS c1 FROM t) AS t1, users AS t2"
  expect postgres(
    "WITH a AS (SELECT x AS n FROM t), b AS (SELECT n FROM a) SELECT b.n, c.n FROM b, b c"
  )
    == "WITH a AS (SELECT x AS c1 FROM t), b AS (SELECT c1 FROM a) SELECT b.c1, t1.c1 FROM b, b AS t1"
  expect postgres("WITH RECURSIVE r AS (SELECT 1 n UNION ALL SELECT n + 1 FROM r) SELECT n FROM r")
    == "WITH RECURSIVE r AS (SELECT ? AS c1 UNION ALL SELECT c1 + ? FROM r) SELECT c1 FROM r"
}

test "a subquery's alias is followed into a query that's nested before it" {
  statement = each(
    "SELECT (SELECT count(*) FROM orders o WHERE o.user_id = s.uid) FROM (SELECT id AS uid FROM users) s",
    "SELECT (SELECT (SELECT s.uid FROM a) FROM b) FROM (SELECT id AS uid FROM users) s",
    "SELECT (SELECT s.uid FROM s AS x) FROM (SELECT id AS uid FROM users) s",
    "SELECT (SELECT x.uid FROM (SELECT s.uid) x) FROM (SELECT id AS uid FROM users) s",
    "UPDATE t SET a = (SELECT s.uid FROM b) FROM (SELECT id AS uid FROM users) s RETURNING s.uid",
  )

  expect postgres(statement) == postgres(statement.replace("uid", "owner"))
}

test "a qualifier names the table of the nearest query that has one by that name" {
  expect postgres("SELECT (SELECT s.n FROM b s), s.n FROM (SELECT a AS n) s")
    == "SELECT (SELECT t1.n FROM b AS t1), t2.c1 FROM (SELECT a AS c1) AS t2"
  expect postgres("SELECT s.n FROM (SELECT a AS n) s WHERE EXISTS (SELECT s.n FROM b s) AND s.n")
    == "SELECT t1.c1 FROM (SELECT a AS c1) AS t1 WHERE EXISTS(SELECT t2.n FROM b AS t2) AND t1.c1"
  expect postgres("SELECT s.n FROM (SELECT sum(s.n) AS n FROM (SELECT * FROM t) s) s")
    == "SELECT t1.c1 FROM (SELECT sum(t2.n) AS c1 FROM (SELECT * FROM t) AS t2) AS t1"
  expect postgres("SELECT (SELECT x.n FROM (SELECT * FROM t) x) FROM (SELECT a AS n) s")
    == "SELECT (SELECT t1.n FROM (SELECT * FROM t) AS t1) FROM (SELECT a AS c1) AS t2"
}

test "a real column isn't taken for a subquery's alias" {
  expect postgres("SELECT n FROM t WHERE a IN (SELECT b AS n FROM u)")
    == "SELECT n FROM t WHERE a IN (SELECT b AS c1 FROM u)"
  expect postgres(
    "INSERT INTO t (n) SELECT n FROM (SELECT a AS n) s ON CONFLICT (n) DO UPDATE SET n = 1"
  ) == "INSERT INTO t(n) SELECT c1 FROM (SELECT a AS c1) AS t1 ON CONFLICT(n) DO UPDATE SET n = ?"
  expect postgres("UPDATE t SET n = s.n FROM (SELECT a AS n) s")
    == "UPDATE t SET n = t1.c1 FROM (SELECT a AS c1) AS t1"
}

test "a statement that changes rows can read a subquery's alias, but never writes one" {
  expect postgres(
    "UPDATE t SET n = n, (a, n) = (1, f(2, n)), n = 3 FROM (SELECT a n) s WHERE n = b"
  ) == "UPDATE t SET n = c1, (a, n) = (?, f(?, c1)), n = ? FROM (SELECT a AS c1) AS t1 WHERE c1 = b"
  expect mysql("UPDATE t JOIN (SELECT a n) s ON (n = b) SET offset = n, n = 1")
    == "UPDATE t JOIN (SELECT a AS c1) AS t1 ON (c1 = b) SET OFFSET = c1, n = ?"
  expect postgres("WITH w AS (SELECT a n) DELETE FROM t USING w WHERE n = b")
    == "WITH w AS (SELECT a AS c1) DELETE FROM t USING w WHERE c1 = b"
  expect postgres("WITH t AS (SELECT a n) INSERT INTO t (n) SELECT n FROM t")
    == "WITH t AS (SELECT a AS c1) INSERT INTO t(n) SELECT c1 FROM t"
  expect postgres("WITH t AS (SELECT a n) INSERT INTO t AS x (n) SELECT n FROM t")
    == "WITH t AS (SELECT a AS c1) INSERT INTO t AS t1 (n) SELECT c1 FROM t"
}

test "a query with no FROM reads the subqueries of the one that it belongs to" {
  statement = each(
    "SELECT z FROM (SELECT id AS uid FROM users) s, LATERAL (SELECT uid + 1 AS z) l",
    "SELECT (SELECT 1 UNION SELECT (SELECT uid)) FROM (SELECT id AS uid FROM users) s",
    "UPDATE t SET a = 1 FROM (SELECT id AS uid FROM users) s RETURNING uid",
    "MERGE INTO t USING (SELECT id uid) s ON a WHEN MATCHED THEN UPDATE SET a = uid",
  )

  expect postgres(statement) == postgres(statement.replace("uid", "owner"))
}

test "a query with no FROM keeps its real columns" {
  expect postgres("SELECT 1 FROM t, LATERAL (SELECT n + 1 AS n) l")
    == "SELECT ? FROM t, LATERAL(SELECT n + ? AS c1) AS t1"
  expect postgres("INSERT INTO t SELECT n FROM (SELECT a n) s RETURNING n")
    == "INSERT INTO t SELECT c1 FROM (SELECT a AS c1) AS t1 RETURNING n"
  expect postgres(
    "MERGE INTO t USING (SELECT a n) s ON b WHEN NOT MATCHED THEN INSERT (n) VALUES (n)"
  ) == "MERGE INTO t USING (SELECT a AS c1) AS t1 ON b WHEN NOT MATCHED THEN INSERT(n) VALUES (c1)"
}

test "an ORDER BY can name an alias that its query, or the first of its UNION, passes on" {
  expect postgres("SELECT (SELECT s.n FROM t WHERE n ORDER BY n) FROM (SELECT a n) s")
    == "SELECT (SELECT t1.c1 FROM t WHERE n ORDER BY c1) FROM (SELECT a AS c1) AS t1"
  expect postgres(
    "SELECT (SELECT 1 FROM (SELECT s.n) x, LATERAL (SELECT x.n FROM t ORDER BY n) y) FROM (SELECT a n) s"
  ).contains("(SELECT t2.c1 FROM t ORDER BY c1)")
  expect postgres("SELECT * FROM (SELECT a n) s UNION SELECT n FROM t WHERE n ORDER BY n")
    == "SELECT * FROM (SELECT a AS c1) AS t1 UNION SELECT n FROM t WHERE n ORDER BY c1"
}

test "a GROUP BY doesn't see the aliases of another query in its UNION" {
  expect postgres(
    "SELECT a n FROM t GROUP BY n UNION SELECT max(b) FROM u GROUP BY n HAVING n ORDER BY n"
  )
    == "SELECT a AS c1 FROM t GROUP BY c1 UNION SELECT max(b) FROM u GROUP BY n HAVING n ORDER BY c1"
  expect postgres("SELECT a n FROM t HAVING abs(n) UNION SELECT n FROM u")
    == "SELECT a AS c1 FROM t HAVING abs(c1) UNION SELECT n FROM u"
}

test "the last word of an item isn't always an alias" {
  statement = each(
    "SELECT DISTINCT ON (a) b FROM t",
    "SELECT a COLLATE b, a AT TIME ZONE b, rank() OVER w FROM t",
    "SELECT a::double PRECISION, CAST(a AS text) FROM t",
    "SELECT a operator(pg_catalog.+) b FROM t",
    "SELECT a unheard_of b FROM t",
  )

  expect postgres(statement).replace(" ", "") == statement.replace(" ", "")
}

test mysql {
  "SELECT SQL_NO_CACHE a, BINARY b, c + INTERVAL 1 week FROM t" =>
    "SELECT SQL_NO_CACHE a, BINARY b, c + INTERVAL ? WEEK FROM t"
  "SELECT a AS 'secret', b `X` FROM t GROUP BY x WITH ROLLUP"   =>
    "SELECT a AS ?, b AS c1 FROM t GROUP BY c1 WITH rollup"
}

expect postgres("SELECT 1 FROM t x WHERE a::time WITH TIME ZONE > x.b")
  == "SELECT ? FROM t AS t1 WHERE a::TIME WITH TIME ZONE > t1.b"

test "a table of one's own can have an option such as TOP" {
  var conventions = Conventions.standard()
  conventions.keywords.append(Keyword.list("TOP", :option))
  top = each("5", "(5)")
  line = fingerprint("select top {top} name from people", Dialect.new(conventions)).line
  expect line == "SELECT TOP {top.replace("5", "?")} name FROM people"
}

test "a unit or an argument's name isn't an alias" {
  statement = "SELECT extract(month FROM a), f(days => Y), X FROM (SELECT a, b AS X, c AS Y) s"
  expect postgres(statement.replace("X", "month").replace("Y", "days")) == postgres(statement)
}

// Only a and b are columns. An alias takes the name of each other word in turn.
fn expect_no_other_column(expression: Str, dialect: Dialect, quote: Str) {
  template = each(
    "SELECT {expression} FROM (SELECT a, b, c AS X FROM t) s",
    "SELECT c AS X FROM t ORDER BY {expression}",
  )

  plain = fingerprint(template.replace(" X ", " plain "), dialect).line
  for word in expression.split_in(ascii_set(" (),:=>'")) {
    if word is "" | "a" | "b" or word[0].is_digit() { continue }
    expect fingerprint(template.replace(" X ", " {quote}{word}{quote} "), dialect).line == plain
  }
}

test "no word of an expression's own syntax is taken for an alias" {
  expression = each(
    "extract(month FROM a)",
    "extract(epoch FROM a)",
    "make_interval(days => a, hours := b)",
    "sum(a) OVER w",
    "sum(a) OVER (w ORDER BY b DESC NULLS LAST)",
    "sum(a) OVER (PARTITION BY b ROWS BETWEEN UNBOUNDED PRECEDING AND CURRENT ROW)",
    "sum(a) OVER (RANGE BETWEEN CURRENT ROW AND UNBOUNDED FOLLOWING)",
    "mode() WITHIN GROUP (ORDER BY a)",
    "a COLLATE nocase",
    "a AT TIME ZONE '1' - INTERVAL '1' DAY",
    "CAST(a AS date) = b::text",
    "trim(LEADING '1' FROM a)",
  )

  expect_no_other_column(expression, postgres_dialect, "\"")
}

test "no unit of MySQL's is taken for an alias" {
  expression = each("timestampdiff(DAY, a, b)", "timestampadd(WEEK, 1, a)", "a + INTERVAL b MONTH")
  expect_no_other_column(expression, mysql_dialect, "`")
}

test "an alias is followed into DISTINCT ON, and into the ORDER BY after its brackets" {
  statement = each(
    "SELECT DISTINCT ON (uid) lower(a) AS uid FROM t ORDER BY uid",
    "(SELECT a AS uid FROM t) ORDER BY uid",
    "INSERT INTO v (SELECT a AS uid FROM t) UNION (SELECT b FROM u) ORDER BY uid",
    "SELECT (WITH w AS (SELECT 1) (SELECT 2 ORDER BY uid)) FROM (SELECT a AS uid) s",
  )

  expect postgres(statement) == postgres(statement.replace("uid", "owner"))
}

test "an ORDER BY in brackets doesn't see the aliases of the UNION around it" {
  expect postgres("SELECT a n FROM t UNION (SELECT b FROM u ORDER BY n LIMIT 1) ORDER BY n")
    == "SELECT a AS c1 FROM t UNION (SELECT b FROM u ORDER BY n LIMIT ?) ORDER BY c1"
  expect postgres("(SELECT b FROM u ORDER BY n) UNION SELECT a n FROM t")
    == "(SELECT b FROM u ORDER BY n) UNION SELECT a AS c1 FROM t"
}

test "in brackets, a name that the select list reads is that column, even outside an aggregate" {
  expect postgres("SELECT lower(n) AS n FROM t GROUP BY lower(n) ORDER BY n")
    == "SELECT lower(n) AS c1 FROM t GROUP BY lower(n) ORDER BY c1"
}
