// Aggregates don't nest, so a name inside one isn't its own query's alias for another.

import ./helpers { mysql }

test mysql {
  "SELECT sum(o.total) AS total FROM orders o GROUP BY shop HAVING sum(total) > 1"           =>
    "SELECT sum(t1.total) AS c1 FROM orders AS t1 GROUP BY shop HAVING sum(total) > ?"
  "SELECT count(*) AS total FROM orders GROUP BY shop HAVING sum(total) > 5 AND (total > 1)" =>
    "SELECT count(*) AS c1 FROM orders GROUP BY shop HAVING sum(total) > ? AND (c1 > ?)"
  "SELECT sum(d.n) AS n FROM (SELECT a AS n FROM s) d HAVING sum(n) > 1"                     =>
    "SELECT sum(t1.c1) AS c2 FROM (SELECT a AS c1 FROM s) AS t1 HAVING sum(c1) > ?"
  "SELECT a + b AS n FROM t GROUP BY n HAVING sum(n) > 1"                                    =>
    "SELECT a + b AS c1 FROM t GROUP BY c1 HAVING sum(c1) > ?"
}
