// A reference means only an alias that its own table offers, and the one that's spelled like it.

import ./helpers { mysql, postgres }

test postgres {
  "SELECT b.n FROM (SELECT x AS n FROM t) a, (SELECT * FROM u) b" =>
    "SELECT t1.n FROM (SELECT x AS c1 FROM t) AS t2, (SELECT * FROM u) AS t1"
  "SELECT b.n FROM (SELECT * FROM (SELECT x AS n FROM t) a) b"    =>
    "SELECT t1.c1 FROM (SELECT * FROM (SELECT x AS c1 FROM t) AS t2) AS t1"
  `SELECT "a".id FROM users "A", orders "a"`                      => "SELECT t1.id FROM users AS t2, orders AS t1"
  `SELECT "A".id FROM users "A", orders "a"`                      => "SELECT t1.id FROM users AS t1, orders AS t2"
  "SELECT U.id FROM users u"                                      => "SELECT t1.id FROM users AS t1"
}
