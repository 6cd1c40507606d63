// Most keywords aren't reserved, and so may be the name of a table, a column or an alias.

import ./helpers { mysql, postgres }

test postgres {
  "SELECT 1 FROM (SELECT a AS month) s JOIN (SELECT b AS month) u USING (month)" =>
    "SELECT ? FROM (SELECT a AS c1) AS t1 JOIN (SELECT b AS c1) AS t2 USING (c1)"
  "WITH temp AS (SELECT a AS n) SELECT x.n FROM temp x" =>
    "WITH TEMP AS (SELECT a AS c1) SELECT t1.c1 FROM TEMP AS t1"
  "WITH filter AS (SELECT a AS n) SELECT n FROM filter" =>
    "WITH FILTER AS (SELECT a AS c1) SELECT c1 FROM FILTER"
  "SELECT c.a FROM conflict c"                          => "SELECT t1.a FROM CONFLICT AS t1"
}

test mysql {
  "SELECT max(a) AS end FROM t ORDER BY end"              => "SELECT max(a) AS c1 FROM t ORDER BY c1"
  "WHERE 1 IN (value, 2, 3)"                              => "WHERE ? IN (VALUE, ?)"
  "SELECT a AS n FROM t WHERE 1 MEMBER OF (b) GROUP BY n" =>
    "SELECT a AS c1 FROM t WHERE ? member OF (b) GROUP BY c1"
}
