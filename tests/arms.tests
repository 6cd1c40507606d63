// With `collapses_parts` on, an arm of a CASE that repeats the one before it is dropped.

import ./helpers { collapsed_mysql, collapsed_postgres, expect_nothing_lost, mysql }

expect collapsed_postgres(
  "UPDATE items SET price = CASE WHEN id = 1 OR id = 2 THEN 10 WHEN id = 3 THEN -20 ELSE price END "
    + "WHERE id IN (1, 2, 3)"
) == "UPDATE items SET price = CASE WHEN id = ? THEN ? ELSE price END WHERE id IN (?)"

test collapsed_postgres {
  "SELECT CASE id WHEN 1 THEN 'a' WHEN 2 THEN 'b' WHEN 3 THEN name END FROM t"   => "SELECT CASE id WHEN ? THEN ? WHEN ? THEN name END FROM t"
  "CASE WHEN a THEN CASE WHEN b THEN 1 WHEN b THEN 2 END WHEN a THEN CASE WHEN b THEN 3 END END" => "CASE WHEN a THEN CASE WHEN b THEN ? END END"
  "CASE WHEN end THEN end WHEN end THEN end END"                                 => "CASE WHEN END THEN END END"
  "CASE WHEN t.end THEN t.else WHEN t.end THEN t.else END"                       => "CASE WHEN t.end THEN t.else END"
  "CASE WHEN matched AND a OR matched AND a THEN 1 END"                          => "CASE WHEN MATCHED AND a THEN ? END"
  "a IN (CASE WHEN b THEN 1 WHEN b THEN 2 END, CASE WHEN b THEN 3 END)"          => "a IN (CASE WHEN b THEN ? END)"
  "WHERE CASE WHEN a AND b THEN c END AND CASE WHEN a AND b THEN c END"          => "WHERE CASE WHEN a AND b THEN c END"
  "CASE WHEN a THEN (SELECT x.b FROM t x) WHEN a THEN (SELECT y.b FROM t y) END" => "CASE WHEN a THEN (SELECT t1.b FROM t AS t1) END"
  "(SELECT 1 AS case UNION SELECT 2 case, 3 case FROM t WHERE a OR a)"           => "(SELECT ? AS c1 UNION SELECT ? CASE, ? CASE FROM t WHERE a)"
}

test "the last arm of a statement that was cut off stays, unless it's a repeat" {
  start = "WHERE a OR a OR (CASE WHEN b THEN 1 WHEN b THEN 2"
  expect collapsed_postgres("{start} WHEN b THEN 'cut") == "WHERE a OR (CASE WHEN b THEN ?"
  rest = each("WHEN", "WHEN b", "WHEN b THEN", "ELSE")
  expect collapsed_postgres("{start} {rest}") == "WHERE a OR (CASE WHEN b THEN ? {rest}"
}

test "what isn't a whole arm is kept" {
  expect_nothing_lost(
    each(
      "CASE WHEN a THEN 1 WHEN a THEN 2 + b END",
      "CASE WHEN a THEN 1 WHEN b THEN 2 WHEN a THEN 3 END",
      "CASE WHEN a THEN CASE WHEN a THEN 1 END WHEN a THEN 2 END",
      "CASE WHEN a THEN CASE WHEN a THEN 1 ELSE 2 END END",
      "WHERE CASE WHEN a THEN b OR c OR c OR d END",
      "WHERE a BETWEEN CASE WHEN b AND c THEN d END AND e AND e",
      "WHERE a OR a = CASE WHEN b THEN c END OR a",
      "MERGE INTO t USING u ON a WHEN MATCHED THEN DELETE WHEN MATCHED THEN DELETE",
    )
  )
}

test "a procedure's CASE keeps its arms" {
  statement = "CASE a WHEN 1 THEN SET b = 1; WHEN 2 THEN SET b = 2; WHEN 3 THEN SET b = 3; END CASE"
  expect collapsed_mysql(statement) == mysql(statement)
}
