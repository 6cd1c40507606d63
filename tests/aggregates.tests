// Aggregates don't nest, so a name inside one isn't its own query's alias for another.

import ./helpers { mysql, postgres }

test mysql {
  "SELECT sum(o.total) AS total FROM orders o GROUP BY shop HAVING sum(total) > 1"           =>
    "SELECT sum(t1.total) AS c1 FROM orders AS t1 GROUP BY shop HAVING sum(total) > ?"
  "SELECT count(*) AS total FROM orders GROUP BY shop HAVING sum(total) > 5 AND (total > 1)" =>
    "SELECT count(*) AS c1 FROM orders GROUP BY shop HAVING sum(total) > ? AND (c1 > ?)"
  "SELECT sum(d.n) AS n FROM (SELECT a AS n FROM s) d HAVING sum(n) > 1"                     =>
    "SELECT sum(t1.c1) AS c2 FROM (SELECT a AS c1 FROM s) AS t1 HAVING sum(c1) > ?"
  "SELECT a + b AS n FROM t GROUP BY n HAVING sum(n) > 1"                                    =>
    "SELECT a + b AS c1 FROM t GROUP BY c1 HAVING sum(c1) > ?"
}

// Checks whether the statement's n means the alias <A>, once that's called n too. If it doesn't,
// the alias's name can't matter.
fn expect_meaning(template: Str, means_alias: Bool) {
  statement = template.replace("<A>", "n")
  renamed =
    template.replace("<A>", "other").replace(" n ", if means_alias { " other " } else { " n " })
  expect (statement, postgres(statement)) == (statement, postgres(renamed))
}

const aggregates: List<Text> = ["count", "SUM", "Avg", "min", "max"]

// _ stands for an aggregate. Each comes with whether it calls that outside any subquery.
const items: List<(Text, Bool)> = [
  ("_(t.a)", true),
  ("_ (DISTINCT a) + 1", true),
  ("round((b / _(a)), 2)", true),
  ("CASE WHEN _(a) THEN (b) END", true),
  ("_((SELECT a)) - (SELECT b)", true),
  ("rank() OVER (ORDER BY _(a))", true),
  ("a + _", false),
  ("_(a), b", false),
  ("DISTINCT ON (_(a)) b", false),
  ("abs((SELECT _(a) FROM u))", false),
  ("((SELECT a) UNION SELECT _(a))", false),
  ("stddev(a) + shop._(a)", false),
]

// Each comes with whether its n is inside that call.
const references: List<(Text, Bool)> = [
  ("_( n )", true),
  ("_(DISTINCT b, n )", true),
  ("abs(_(coalesce((b), ( n ))))", true),
  ("_((SELECT b) + n )", true),
  ("_(b) + n ", false),
  ("(_(b) > n )", false),
  ("_(b) OVER (ORDER BY n )", false),
  ("stddev( n )", false),
]

test "a name means its query's alias, unless it's in an aggregate and the alias is for one" {
  query = each(
    "SELECT <I> FROM t GROUP BY c HAVING <R>",
    "SELECT c, <I>, d FROM t ORDER BY <R>",
    "SELECT <I> FROM (SELECT sum(c) AS \"n\") t HAVING <R>",
    "SELECT <I>, c AS N FROM t HAVING <R>",
    "SELECT <I>, c AS N FROM t UNION SELECT c, d ORDER BY <R>",
    "(SELECT <I> FROM t) ORDER BY <R>",
    "SELECT * FROM ((SELECT <I> FROM t) ORDER BY <R>) s",
    "SELECT sum((SELECT <I> FROM t HAVING <R>))",
    "SELECT * FROM (SELECT <I> FROM (TABLE u) t HAVING <R>) s",
  )

  aggregate = each(aggregates)
  for (item, is_aggregate) in items {
    for (reference, is_inside) in references {
      template =
        query.replace("<I>", "{item} AS <A>").replace("<R>", reference).replace("_", aggregate)
      expect_meaning(template, means_alias: not (is_aggregate and is_inside))
    }
  }
}

test "a name in an aggregate can mean another query's alias for one" {
  template = each(
    "SELECT * FROM (SELECT sum(a) AS <A>) s HAVING sum( n )",
    "SELECT (SELECT s. n FROM t ORDER BY sum( n )) FROM (SELECT sum(a) AS <A>) s",
  )

  expect_meaning(template, means_alias: true)
}

test "an aggregate's call ends before its FILTER, and a function in quotes isn't one" {
  expect postgres(`SELECT count(*) AS n FROM t HAVING sum(n) FILTER (WHERE n > 1) > "sum"(n)`)
    == `SELECT count(*) AS c1 FROM t HAVING sum(n) FILTER (WHERE c1 > ?) > "sum"(c1)`
}
