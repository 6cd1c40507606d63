// A value with a cast has a plain value's shape, when list items or rows are compared.

import queryshape { Conventions, fingerprint }
import ./helpers { collapsed, postgres, postgres_with_hints, values, with_parts }

test "a NULL among values that have casts doesn't keep a row" {
  rows = "(2, NULL), (3, '2027-01-08'::date)"
  statement = "INSERT INTO t VALUES (1, '2027-01-07'::date), {rows}"
  expect postgres(statement) == "INSERT INTO t VALUES (?, ?::DATE)"
  expect values(statement).join(", ")
    == "number 1, string '2027-01-07', number 2, constant NULL, number 3, string '2027-01-08'"
  expect postgres("INSERT INTO t VALUES {rows}") == "INSERT INTO t VALUES (?, ?)"
}

test postgres {
  "SELECT * FROM t WHERE a IN ('x'::uuid, NULL, 'y'::uuid) AND b IN (c::text, c)" =>
    "SELECT * FROM t WHERE a IN (?::uuid) AND b IN (c::text, c)"
  "a IN (1::int, 2::in"            => "a IN (?::int"
  "a IN (1, 2::"                   => "a IN (?, ?::"
  "a IN (1::text::int, 2::int, 3)" => "a IN (?::text::int, ?::int)"
}

// A cast counts when parts are compared.
test collapsed {
  "SELECT * FROM t WHERE a = 'x'::uuid OR a = 'y'"      => "SELECT * FROM t WHERE a = ?::uuid OR a = ?"
  "SELECT 1::int UNION SELECT 2"                        => "SELECT ?::int UNION SELECT ?"
  "CASE WHEN a THEN 1::int WHEN a THEN 2 END"           => "CASE WHEN a THEN ?::int WHEN a THEN ? END"
  "WHERE a IN (1::int, 2) OR a IN (3::int) OR a IN (4)" => "WHERE a IN (?::int) OR a IN (?)"
  "t VALUES (a = 1::int OR a = 2::int), (a = 3)"        => "t VALUES (a = ?::int)"
}

test "a cast counts in a listed function's arguments, since those are parts" {
  dialect = with_parts(Conventions { ..Conventions.postgres(), list_functions: ["f"] })
  expect fingerprint("f(1::int, 2::int, 3, 4)", dialect).line == "f(?::int, ?)"
}

fn hinted(statement: Str) -> Text { fingerprint(statement, postgres_with_hints).line }

// No hint is lost with a cast.
test hinted {
  "a IN (1::int /*+ h */, 2 /*+ h */)" => "a IN (?::int /*+ h */)"
  "a IN (1, 2::int /*+ h */)"          => "a IN (?, ?::int /*+ h */)"
  "a IN (1, 2:: /*+ h */ int)"         => "a IN (?, ?::/*+ h */ int)"
  "a IN (1, 2 /*+ h */ ::int)"         => "a IN (?, ? /*+ h */::int)"
}
