// With `collapses_parts` on, the arguments of the functions that the table lists are like a list.

import queryshape { Conventions, fingerprint }
import ./helpers { collapsed_mysql, collapsed_postgres, mysql, postgres, with_parts }

const sorted_by_field = "SELECT * FROM t ORDER BY FIELD(id, 3, 1, 2), coalesce(a, 1, 2)"

expect collapsed_mysql(sorted_by_field)
  == "SELECT * FROM t ORDER BY field(id, ?), coalesce(a, ?, ?)"

expect mysql(sorted_by_field) == "SELECT * FROM t ORDER BY field(id, ?, ?, ?), coalesce(a, ?, ?)"
expect collapsed_postgres(sorted_by_field) == postgres(sorted_by_field)

test collapsed_mysql {
  "elt(n, 'a', 'b', c, C, 'd')"        => "elt(n, ?, c, ?)"
  "Field(a, f(1, 2), f(3, 4))"         => "field(a, f(?, ?))"
  "a IN (field(b, 1, 2), field(b, 3))" => "a IN (field(b, ?))"
  "field(a, 1, 2, 'cut"                => "field(a, ?"
}

test "another function, or a procedure, keeps its arguments" {
  statement = each("shop.field(1, 2)", "`field`(1, 2)", "CALL field(1, 2)", "fields(1, 2)")
  expect collapsed_mysql(statement) == mysql(statement)
}

test "a table can list its own functions, even one that's a keyword" {
  dialect = with_parts(Conventions { ..Conventions.postgres(), list_functions: ["Least", "row"] })
  expect fingerprint("LEAST(a, 1, 2) + least[1, 2] < ROW(1, 2)", dialect).line
    == "least(a, ?) + least[?, ?] < ROW(?)"
}

test "the ready-made tables have the option off, and only MySQL's lists functions" {
  others = [Conventions.standard(), Conventions.postgres(), Conventions.sqlite()]
  expect others.all(table => not table.collapses_parts and table.list_functions.is_empty())
  expect not Conventions.mysql().collapses_parts
}
