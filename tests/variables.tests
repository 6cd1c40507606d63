// MySQL's variables, whose names may have quotes or look like a string's prefix.

import queryshape { Conventions, Dialect, Quote, fingerprint }
import ./helpers { mysql, mysql_dialect, values }

expect mysql("SELECT @`v`") == "SELECT @ `v`"

test "a variable is read the same with its name in quotes, wherever it stands" {
  template = each(
    "SELECT _, a + _, (_), -_ FROM t",
    "SELECT _ n, _ AS v, _ - 1 m FROM t ORDER BY n, v, m",
    "SELECT a AS v FROM t GROUP BY _ HAVING abs(_) ORDER BY _, v",
    "SELECT _ + 1 AS v FROM t HAVING abs(v)",
    "SELECT _ := v FROM (SELECT a AS v) s WHERE v = _",
    "SELECT s.v FROM (SELECT _ FROM (SELECT a AS v) d) s",
    "SELECT v.a INTO _ FROM t v WHERE v.b IN (_, _)",
    "UPDATE t, (SELECT a AS v) s SET b = _",
    "INSERT INTO t SELECT * FROM (SELECT a AS v) s ON DUPLICATE KEY UPDATE b = _",
  )

  mark = each("@", "@@")
  expect mysql(template.replace("_", "{mark}`v`"))
    == mysql(template.replace("_", "{mark}v")).replace("@v", "@ `v`")
}

expect mysql("SELECT @a `v`, @a`w`") == "SELECT @a AS c1, @a AS c2"

test "a variable keeps its name before a string" {
  statement = "SELECT @`v`, @x'label'"
  expect mysql(statement) == "SELECT @ `v`, @x ?"
  expect values(statement, mysql_dialect) == ["string 'label'"]
}

test "a space between any variable and a string changes nothing" {
  start = each("@", "@@", "@$", "@a")
  string = each("'secret', b", `'it\'s ''secret', b`, `"secret"`, "'cut off")
  for letter in "abcdefghijklmnopqrstuvwxyzBNX_1é".chars {
    variable = "SELECT {start}{letter}"
    expect fingerprint("{variable}{string}", mysql_dialect)
      == fingerprint("{variable} {string}", mysql_dialect)
  }
}

test "a variable only takes a prefix that makes no difference to its string" {
  plain = Quote { open: "raw'", close: "'" }
  (row, line) = each(
    (plain, "@raw ?"),
    (Quote { ..plain, has_backslashes: true }, "@ ?"),
    (Quote { ..plain, has_doubling: false }, "@ ?"),
    (Quote { ..plain, can_continue: true }, "@ ?"),
    (Quote { ..plain, close: "]" }, "@ ?"),
  )

  conventions = Conventions { quotes: [Quote { open: "'", close: "'" }, row], variable_marks: "@" }
  expect fingerprint("@raw'secret'", Dialect.new(conventions)).line == line
}
