// With `collapses_parts` on, a query of a UNION that repeats the one before it is dropped.

import queryshape { fingerprint }
import ./helpers {
  collapsed_mysql, collapsed_postgres, expect_nothing_lost, mysql, postgres, sqlite_with_parts,
}

test collapsed_postgres {
  "INSERT INTO t SELECT 1, 'a' UNION ALL SELECT 2, 'b'"                     => "INSERT INTO t SELECT ?, ?"
  "SELECT a UNION SELECT a UNION SELECT b UNION SELECT b UNION SELECT a"    => "SELECT a UNION SELECT b UNION SELECT a"
  "SELECT 1 WHERE a OR a UNION SELECT 2 WHERE a"                            => "SELECT ? WHERE a"
  "VALUES (1), (2) UNION VALUES (3)"                                        => "VALUES(?)"
  "(SELECT a UNION SELECT a) UNION ALL (SELECT a)"                          => "(SELECT a)"
  "SELECT a UNION SELECT a; SELECT a UNION ALL SELECT a; SELECT a EXCEPT SELECT a" => "SELECT a; SELECT a; SELECT a EXCEPT SELECT a"
  "SELECT x.a FROM t x UNION SELECT y.a FROM t y UNION SELECT z.a FROM u z" => "SELECT t1.a FROM t AS t1 UNION SELECT t2.a FROM u AS t2"
}

test "what belongs to the whole series stays" {
  template = each(
    "WITH w AS (_), v (a) AS (SELECT 1) _ ORDER BY a, a, a LIMIT 1",
    "INSERT INTO u (a) _ ON CONFLICT (a) DO UPDATE SET a = 1 RETURNING a",
    "INSERT INTO u _ {each("ON DUPLICATE KEY UPDATE a = 1", "ON CONFLICT DO NOTHING", "RETURNING *")}",
    "CREATE TABLE u AS _ WITH NO DATA",
    "CREATE VIEW v AS _ WITH CHECK OPTION",
    "EXPLAIN _ {each("OFFSET 1", "FETCH FIRST 1 ROW ONLY", "FOR UPDATE", "INTO @a", "ORDER", "LIMIT")}",
    "SELECT 1 FROM (_) s WHERE a IN (_) AND EXISTS (_",
  )

  query = each(
    "SELECT a FROM t JOIN v ON b WHERE c GROUP BY d",
    "SELECT except, rank() OVER (ORDER BY a) FROM unnest(b) WITH ORDINALITY",
    "(SELECT a FROM t ORDER BY a LIMIT 1)",
    "VALUES (1, 2)",
    "TABLE t",
  )

  joint = each("UNION", "union all")
  expect collapsed_postgres(template.replace("_", "{query} {joint} {query} {joint} {query}"))
    == postgres(template.replace("_", query))
}

test "a series that has other joining words loses nothing" {
  expect_nothing_lost(
    each(
      "Q UNION ALL Q UNION Q",
      "Q UNION Q UNION Q UNION ALL Q",
      "SELECT a FROM u EXCEPT Q UNION Q",
      "SELECT a FROM u MINUS Q UNION Q",
      "SELECT * EXCEPT Q UNION Q UNION Q",
      "Q UNION Q INTERSECT Q",
      "Q EXCEPT Q",
      "Q UNION DISTINCT Q UNION DISTINCT Q",
      "(Q) UNION (Q) UNION ALL (Q)",
    ).replace("Q", "SELECT a FROM t")
  )
}

test "what isn't a whole query is kept" {
  statement = each(
    "(Q) UNION Q",
    "Q UNION (Q)",
    "Q UNION Q WHERE b",
    "Q UNION Q, u",
    "Q UNION Q offset WHERE b",
    "Q UNION Q returning LEFT JOIN u ON b",
    "Q UNION Q FOR SYSTEM_TIME AS OF b",
    "Q JOIN u UNION Q JOIN u ON conflict",
    "Q GROUP BY a UNION Q GROUP BY a WITH ROLLUP",
    "Q LIMIT 1 UNION Q LIMIT 1",
    "SELECT a UNION SELECT a INTO @b FROM t",
    "SELECT * FROM (Q) UNION (Q)",
    "Q UNION UNION UNION",
  ).replace("Q", "SELECT a FROM t")

  expect collapsed_mysql(statement) == mysql(statement)
}

test "an index hint is part of its query" {
  query = "SELECT a FROM t USE INDEX FOR ORDER BY (i)"
  expect collapsed_mysql("{query} UNION {query}") == mysql(query)
}

test "the last query of a statement that was cut off stays, unless it's a repeat" {
  start = "SELECT 1, 'a' UNION ALL SELECT 2, 'b'"
  expect collapsed_postgres("{start} UNION ALL SELECT 3, 'cut") == "SELECT ?, ?"
  rest = each("UNI", "UNION", "UNION AL", "UNION ALL", "UNION ALL SEL", "UNION ALL SELECT 3")
  expect collapsed_postgres("{start} UNION ALL SELECT 3, 'c' {rest}")
    == collapsed_postgres("{start} {rest}")
  expect collapsed_postgres("{start} UNION") == "SELECT ?, ? UNION"
}

test "a reference to a dropped query's alias takes its counterpart's number" {
  statement = "SELECT a AS x FROM t UNION SELECT a AS y FROM t ORDER BY y LIMIT 5"
  expect fingerprint(statement, sqlite_with_parts).line
    == "SELECT a AS c1 FROM t ORDER BY c1 LIMIT ?"
}

test "that holds for a table's alias, an earlier reference, and a counterpart that's dropped too" {
  (statement, single) = each(
    (
      "SELECT 1 FROM t x, t y UNION SELECT 1 FROM t p, t q ORDER BY q.a",
      "SELECT 1 FROM t x, t y ORDER BY y.a",
    ),
    ("SELECT a x, b y UNION SELECT a y, b z ORDER BY z, y", "SELECT a x, b y ORDER BY y, y"),
    ("SELECT y FROM (SELECT a x UNION SELECT a y) s", "SELECT x FROM (SELECT a x) s"),
    (
      "SELECT z FROM ((SELECT a x) UNION (SELECT a y UNION SELECT a z)) s",
      "SELECT x FROM ((SELECT a x)) s",
    ),
    (
      "(SELECT a x ORDER BY x) UNION (SELECT a y UNION SELECT a z ORDER BY z)",
      "(SELECT a x ORDER BY x)",
    ),
    (
      "b IN ((SELECT a x ORDER BY x), (SELECT a y UNION SELECT a z ORDER BY z))",
      "b IN ((SELECT a x ORDER BY x))",
    ),
  )

  expect collapsed_postgres(statement) == postgres(single)
}

test "with the option off, a reference to a dropped item's alias keeps its own number" {
  statement = "a IN ((SELECT 1 FROM t x), (SELECT 1 FROM t y)) AND y.f()"
  expect postgres(statement) == "a IN ((SELECT ? FROM t AS t1)) AND t2.f()"
  expect collapsed_postgres(statement) == "a IN ((SELECT ? FROM t AS t1)) AND t1.f()"
}
