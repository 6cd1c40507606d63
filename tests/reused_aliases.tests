// Each alias has its own number, even if another has the same name.

import ./helpers { mysql, postgres, values }

test postgres {
  "SELECT u.id FROM users u UNION SELECT u.id FROM admins u"                      =>
    "SELECT t1.id FROM users AS t1 UNION SELECT t2.id FROM admins AS t2"
  "SELECT o.id FROM orders o WHERE o.total > (SELECT avg(o.total) FROM orders o)" =>
    "SELECT t1.id FROM orders AS t1 WHERE t1.total > (SELECT avg(t2.total) FROM orders AS t2)"
  "SELECT s.n AS n FROM (SELECT x AS n FROM t) s ORDER BY n"                      =>
    "SELECT t1.c1 AS c2 FROM (SELECT x AS c1 FROM t) AS t1 ORDER BY c2"
  "SELECT a AS n FROM t UNION SELECT b AS n FROM u ORDER BY n"                    =>
    "SELECT a AS c1 FROM t UNION SELECT b AS c2 FROM u ORDER BY c1"
}

test "rows that differ only in the names of their own aliases are repeats, and use up no numbers" {
  v = each("u", "v")
  statement = "INSERT INTO log VALUES (1, (SELECT u.id FROM users u)), "
    + "(2, (SELECT {v}.id FROM users {v})), (3, (SELECT u.id FROM admins u))"
  expect postgres(statement)
    == "INSERT INTO log VALUES (?, (SELECT t1.id FROM users AS t1)), "
      + "(?, (SELECT t2.id FROM admins AS t2))"
  expect values(statement) == ["number 1", "number 2", "number 3"]
}
