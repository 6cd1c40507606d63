// A hint counts in the shape of the item, row or part that it's inside.

import ./helpers { collapsed_hinted_mysql, hinted_mysql }

// List items.
test hinted_mysql {
  "a IN (1, /*+ h */ 2, /*+ H */ 3, 4, 5)" => "a IN (?, /*+ h */ ?, ?)"
  "a IN (/*+ h(1) */ 1, /*+ h(2) */ 2)"    => "a IN (/*+ h(?) */ ?)"
  "a IN (1 /*+ h */, 2 /*+ h */)"          => "a IN (? /*+ h */)"
  "a IN (1, 2 /*+ h */)"                   => "a IN (?, ? /*+ h */)"
  "a IN (1 /*+ h */, 2 /*+ h"              => "a IN (? /*+ h */, ? /*+ h"
  "a IN (f(/*+ g */ 1), f(/*+ h */ 2))"    => "a IN (f(/*+ g */ ?), f(/*+ h */ ?))"
  "a IN (1, - /*+ h */ 2)"                 => "a IN (?, /*+ h */ ?)"
  "a IN /*+ g */ (1, 2) /*+ h */"          => "a IN /*+ g */ (?) /*+ h */"
}

// Rows.
test hinted_mysql {
  "VALUES (/*+ h */ 1), (/*+ h */ 2), (3), (4)" => "VALUES(/*+ h */ ?), (?)"
  "t VALUES /*+ g */ (1), (2), (3) /*+ h */"    => "t VALUES /*+ g */ (?) /*+ h */"
  "t VALUES /*+ h */ (1), /*+ h */ (2)"         => "t VALUES /*+ h */ (?)"
  "t VALUES (1) /*+ h */, (2) /*+ h */"         => "t VALUES (?) /*+ h */"
  "t VALUES (1) /*+ g */, (2) /*+ h */"         => "t VALUES (?) /*+ g */, (?) /*+ h */"
  "t VALUES (1), (2) /*+ h */, (3), (4)"        => "t VALUES (?) /*+ h */, (?)"
  "t VALUES (1), (2), /*+ h */ (3), (4)"        => "t VALUES (?), /*+ h */ (?)"
  "t VALUES ROW(1), ROW /*+ h */ (2)"           => "t VALUES ROW (?), ROW /*+ h */ (?)"
}

// Queries.
test collapsed_hinted_mysql {
  "SELECT /*+ BKA(t) */ a FROM t UNION SELECT /*+ bka(t) */ a FROM t UNION SELECT a FROM t" =>
    "SELECT /*+ bka(t) */ a FROM t UNION SELECT a FROM t"
  "SELECT /*+ h */ x.a FROM t x UNION SELECT /*+ h */ y.a FROM t y"    => "SELECT /*+ h */ t1.a FROM t AS t1"
  "/*+ g */ SELECT 1 UNION SELECT 2; /*+ h */ SELECT 1 UNION SELECT 2" => "/*+ g */ SELECT ?; /*+ h */ SELECT ?"
  "INSERT /*+ h */ INTO t SELECT 1 UNION SELECT 2"                     => "INSERT /*+ h */ INTO t SELECT ?"
  "SELECT 1 UNION /*+ h */ SELECT 2"                                   => "SELECT ? UNION /*+ h */ SELECT ?"
  "SELECT 1 UNION /*+ h */ ALL SELECT 2 UNION ALL SELECT 3"            => "SELECT ? UNION /*+ h */ ALL SELECT ?"
}

// Terms, arms and arguments.
test collapsed_hinted_mysql {
  "WHERE a = /*+ h */ 1 OR a = /*+ h */ 2 OR a = 3" => "WHERE a = /*+ h */ ? OR a = ?"
  "WHERE /*+ h */ a OR /*+ h */ a OR /*+ h */ a"    => "WHERE /*+ h */ a"
  "WHERE a /*+ h */ AND a /*+ h */"                 => "WHERE a /*+ h */"
  "WHERE a OR a OR /*+ h */ a"                      => "WHERE a OR /*+ h */ a"
  "WHERE a OR a OR a /*+ h */"                      => "WHERE a OR a /*+ h */"
  "/*+ (a OR a) FIELD(1, 2) */"                     => "/*+ (a or a) field(?, ?) */"
  "CASE /*+ h */ WHEN a THEN 1 WHEN a THEN 2 END"   => "CASE /*+ h */ WHEN a THEN ? END"
  "CASE WHEN a THEN 1 /*+ h */ WHEN a THEN 2 /*+ h */ WHEN a THEN 3 END" =>
    "CASE WHEN a THEN ? /*+ h */ WHEN a THEN ? END"
  "FIELD /*+ g */ (a, 1, 2, /*+ h */ 3)"            => "field /*+ g */ (a, ?, /*+ h */ ?)"
}
