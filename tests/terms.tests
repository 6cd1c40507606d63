// With `collapses_parts` on, a term that repeats the one before it is dropped.

import queryshape { fingerprint }
import ./helpers {
  collapsed_mysql, collapsed_postgres, expect_nothing_lost, mysql, postgres, postgres_dialect,
  postgres_with_parts, values,
}

test "repeated terms go, and their values stay" {
  statement = "SELECT * FROM stock WHERE (shop = 1 AND sku = 'a') OR (shop = -2 AND sku = 'b') "
    + "OR (shop = 3 AND sku = NULL) LIMIT 9"
  (on, off) =
    (fingerprint(statement, postgres_with_parts), fingerprint(statement, postgres_dialect))
  expect on.line == "SELECT * FROM stock WHERE (shop = ? AND sku = ?) LIMIT ?"
  expect on.values.map(value => value.text) == ["1", "'a'", "-2", "'b'", "3", "NULL", "9"]
  expect off.line.count("(shop = ? AND sku = ?)") == 3
  expect off.values == on.values
}

fn condition(text: Str) -> Text {
  collapsed_postgres("SELECT * FROM t WHERE {text}").trim_prefix("SELECT * FROM t WHERE ")
}

test condition {
  "a BETWEEN 1 AND 2 OR a BETWEEN 3 AND 4"          => "a BETWEEN ? AND ?"
  "a NOT BETWEEN 1 AND 2 AND a not between 3 and 4" => "a NOT BETWEEN ? AND ?"
  "a BETWEEN b AND c AND c AND c"                   => "a BETWEEN b AND c AND c"
  "a = 1 AND a = 2 OR a = 3"                        => "a = ?"
  "a AND b OR a AND a AND b OR c"                   => "a AND b OR c"
  "NOT a AND NOT A AND a"                           => "NOT a AND a"
  "(a OR a) AND (a) AND a"                          => "(a) AND a"
  "a IN (1, 2) OR a IN (3)"                         => "a IN (?)"
  "between = 1 AND between = 2"                     => "BETWEEN = ?"
  "t.or OR t.or OR xor OR xor"                      => "t.or OR xor"
  "a || b = 1 AND a || b = 2"                       => "a || b = ?"
  "a = 1 OR a = 2 OR a ="                           => "a = ? OR a ="
  "a = 1 OR a = 2 OR"                               => "a = ? OR"
  "(a) OR (a) OR (a OR a"                           => "(a) OR (a"
}

test "a term is a whole operand" {
  expect_nothing_lost(
    "SELECT * FROM t WHERE " + each(
      "a = 1 AND b = 2 OR b = 3",
      "b = 1 OR b = 2 AND a = 3",
      "NOT a = 1 AND a = 2",
      "a BETWEEN b AND c AND c",
      "a BETWEEN b BETWEEN c AND d AND d AND d",
      "a = 1 OR b = 2 OR a = 3",
      "a AND b AND a AND b",
      "(a = 1) OR a = 2",
      "a OR OR OR b",
      "a OR a IS DISTINCT FROM b",
      "a::timestamp OR a::timestamp WITH TIME ZONE",
      "a = value OR a = value FOR b",
      "a OR a AT TIME ZONE 'utc'",
      "a OR a MEMBER OF (b)",
      "a OR a FILTER (WHERE b)",
      "a OR a[1]",
      "a OR a.b",
    )
  )
}

test "a term may have words that begin a clause elsewhere" {
  term = each(
    "a IS NOT DISTINCT FROM b",
    "left(a, 1) = right(b, 2)",
    "a ? left(b, 1)",
    "window = offset",
    "t.order = end",
    "a::timestamp with time zone < now()",
    "mode() WITHIN GROUP (ORDER BY a) > 1",
    "a = NEXT VALUE FOR s",
    "a LIKE 'x' ESCAPE '!'",
    "a BETWEEN SYMMETRIC DATE '1' AND b + INTERVAL '1' DAY",
  )

  joint = each("AND", "OR")
  expect collapsed_postgres("HAVING {term} {joint} {term} {joint} {term} LIMIT 1")
    == postgres("HAVING {term} LIMIT 1")
}

test "terms go from each kind of condition, whatever follows it, and from brackets that they fill" {
  template = each(
    "SELECT 1 FROM t WHERE _ GROUP BY b HAVING _ WINDOW w AS () ORDER BY b",
    "SELECT 1 FROM t JOIN u ON _ LEFT JOIN v ON _ CROSS JOIN w JOIN x ON _, y WHERE _; SELECT 1",
    "SELECT 1 FROM t JOIN u JOIN v ON _ ON _ NATURAL JOIN w WHERE _ FOR UPDATE",
    "SELECT 1 FROM (t JOIN u ON _ INNER JOIN v ON _ FULL JOIN w ON _ RIGHT JOIN x ON _) j",
    "SELECT 1 FROM t WHERE _ EXCEPT SELECT 1 WHERE _ OFFSET 1",
    "SELECT 1 FROM t WHERE _ {each("FETCH FIRST 1 ROW ONLY", "LOCK IN SHARE MODE", "INTO x", "ORDER")}",
    "SELECT count(*) FILTER (WHERE _), CASE WHEN _ THEN 1 END",
    "INSERT INTO t SELECT 1 WHERE _ ON CONFLICT (b) WHERE _ DO UPDATE SET b = 1 WHERE _ RETURNING b",
    "UPDATE t JOIN u ON _ SET b = (_), c = f(_), d = ARRAY[_]",
    "CREATE VIEW v AS SELECT 1 WHERE _ WITH {each("CHECK OPTION", "LOCAL CHECK OPTION", "NO DATA")}",
    "CREATE TRIGGER g AFTER INSERT ON t WHEN _ BEGIN DELETE FROM u WHERE _; END",
    "MERGE INTO t USING u ON _ WHEN MATCHED AND _ THEN DELETE WHEN NOT MATCHED BY SOURCE AND _ THEN DELETE",
  )

  joint = each("AND", "OR")
  expect collapsed_postgres(template.replace("_", "a = 1 {joint} a = -2 {joint} A = NULL"))
    == postgres(template.replace("_", "a = 1"))
}

test "terms anywhere else are left alone" {
  template = each(
    "UPDATE t SET _",
    "SELECT _ FROM t GROUP BY _ ORDER BY _",
    "SELECT DISTINCT ON (b) _ OR a = 3",
    "SELECT (SELECT _), f(_, b), f(b, _), b IN (_, c), count(DISTINCT _), CAST(_ AS int)",
    "SELECT f(b => _), f(_ ORDER BY b), f() OVER (PARTITION BY _), trim(_ FROM b)",
    "SELECT CASE _ WHEN b THEN _ ELSE _ END",
    "INSERT INTO t VALUES (b, _) ON DUPLICATE KEY UPDATE _",
    "INSERT INTO t VALUES (b) ON CONFLICT (b) DO UPDATE SET _ RETURNING _",
    "_",
    "_) OR b",
  )

  expect_nothing_lost(template.replace("_", each("a = 1 OR a = 2", "a AND a AND a AND a")))
}

test collapsed_postgres {
  "INSERT INTO t VALUES (1, (a = 1 OR a = 2)), (2, (a = 3))" => "INSERT INTO t VALUES (?, (a = ?))"
  "b IN (a OR a)"                 => "b IN (a)"
  "b IN (a OR a, a OR a)"         => "b IN (a)"
  "WHEN MATCHED AND matched THEN" => "WHEN MATCHED AND MATCHED THEN"
}

test "the last term of a statement that was cut off in a string is a repeat" {
  statement = "SELECT * FROM t WHERE (a = 'x' OR a = 'y' OR a = 'sec"
  expect collapsed_postgres(statement) == "SELECT * FROM t WHERE (a = ?"
  expect values(statement, postgres_with_parts) == ["string 'x'", "string 'y'", "unclosed 'sec"]
}

test "a term stays beside an operator that binds as loosely as AND" {
  template =
    each("a _ a", "b _ a AND a", "a AND a _ b", "a _ b AND a _ b", "a _ b OR a _ b", "@a OR @a _ b")
  statement = "WHERE {template.replace("_", each("XOR", "xor", "||", "&&", ":="))}"
  expect collapsed_mysql(statement) == mysql(statement)
}

test collapsed_mysql {
  "WHERE a OR a OR a XOR b OR c OR c"            => "WHERE a OR a XOR b OR c"
  "WHERE (a || b) AND (a || b)"                  => "WHERE (a || b)"
  "ON a OR a STRAIGHT_JOIN u"                    => "ON a STRAIGHT_JOIN u"
  "WHERE a COLLATE binary BETWEEN b AND c AND c" => "WHERE a COLLATE BINARY BETWEEN b AND c AND c"
}

test "terms that differ only in their own aliases are repeats, and use up no numbers" {
  statement = "SELECT * FROM users u WHERE EXISTS (SELECT 1 FROM tags x WHERE x.uid = u.id) "
    + "AND EXISTS (SELECT 1 FROM tags y WHERE y.uid = u.id) AND EXISTS (SELECT 1 FROM bans y)"
  expect collapsed_postgres(statement)
    == "SELECT * FROM users AS t1 WHERE EXISTS(SELECT ? FROM tags AS t2 WHERE t2.uid = t1.id) "
      + "AND EXISTS(SELECT ? FROM bans AS t3)"
  expect_nothing_lost("SELECT * FROM users a, users b WHERE a.id = 1 OR b.id = 2")
  expect_nothing_lost("SELECT * FROM users a, users A WHERE a.id = 1 OR A.id = 2")
}
