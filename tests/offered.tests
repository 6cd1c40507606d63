// A reference means only an alias that its own table offers, and the one that's spelled like it.

import ./helpers { mysql, postgres }

test postgres {
  "SELECT b.n FROM (SELECT x AS n FROM t) a, (SELECT * FROM u) b" =>
    "SELECT t1.n FROM (SELECT x AS c1 FROM t) AS t2, (SELECT * FROM u) AS t1"
  "SELECT b.n FROM (SELECT * FROM (SELECT x AS n FROM t) a) b"    =>
    "SELECT t1.c1 FROM (SELECT * FROM (SELECT x AS c1 FROM t) AS t2) AS t1"
  `SELECT "a".id FROM users "A", orders "a"`                      => "SELECT t1.id FROM users AS t2, orders AS t1"
  `SELECT "A".id FROM users "A", orders "a"`                      => "SELECT t1.id FROM users AS t1, orders AS t2"
  "SELECT U.id FROM users u"                                      => "SELECT t1.id FROM users AS t1"
}

// Each reads the subquery a, which has the alias n, and the table u.
fn is_alias_offered(select_list: Str) -> Bool {
  query = "SELECT {select_list} FROM (SELECT x AS n FROM t) a, u"
  template = each(
    "SELECT b.n / 2 FROM (_) b",
    "SELECT (SELECT b.n / 2) FROM (SELECT c.* FROM (_) c) b",
    "WITH w AS (_), v AS (SELECT * FROM w) SELECT b.n / 2 FROM w, v b",
    "WITH w AS (_) SELECT b.n / 2 FROM (TABLE w) b",
    "SELECT (SELECT b.n / 2 FROM (SELECT c.*) b) FROM (_) c",
    "SELECT b.n / 2 FROM (_ UNION SELECT y AS n) b",
  )

  not postgres(template.replace("_", query)).contains(".n / ?")
}

test "a subquery offers an alias by its name or through *" {
  expect is_alias_offered(
    each(
      "*",
      "a.*",
      "u.*, a.*",
      "DISTINCT *",
      "DISTINCT ON (y) *",
      "n",
      "a.n",
      "y, a.n, z AS m",
      "DISTINCT(a.n)",
      "DISTINCT ON (y) n",
      "n::numeric(9, 2)",
      "CAST(a.n AS int)",
      "n[1]",
      "n COLLATE nocase",
    )
  )
}

test "a subquery doesn't offer an alias that it only reads" {
  item = each(
    "y",
    "u.n",
    "a.n AS m",
    "a.n m",
    "a.n::int AS m",
    "CAST(a.n AS int) m",
    "a.n + 1",
    "1 + a.n",
    "- a.n",
    "max(a.n)",
    "f(y, a.n)",
    "y AND a.n",
    "a.n IS NULL",
    "count(*)",
    "count(a.*)",
    "y * z",
    "(SELECT y AS n) AS m",
  )

  expect not is_alias_offered("{item}, u.*")
}

test "a table that only has a subquery's name offers nothing" {
  statement = each(
    "WITH w AS (SELECT x AS n) SELECT b.n FROM shop.w b",
    "WITH w AS (SELECT (SELECT b.n FROM w b) AS n) SELECT 1",
    "SELECT 1 FROM (WITH w AS (SELECT x AS n) SELECT 1) a WHERE (SELECT b.n FROM w b)",
    "WITH w AS (SELECT x AS n) SELECT 1; SELECT b.n FROM w b",
  )

  expect postgres(statement).contains(".n FROM")
}

const spelled_templates: List<Text> = [
  "SELECT <R>.i FROM a <P>, b <Q>",
  "SELECT (SELECT <R>.i) FROM a <P> JOIN b <Q> ON i IN (<P>.i, <Q>.i)",
  "SELECT a <P>, b <Q> FROM t ORDER BY <R>",
  "SELECT s.<R> FROM (SELECT * FROM (SELECT a <P>, b <Q>) u) s",
  "SELECT <R> FROM (SELECT a <P>) s, (SELECT b <Q>) u",
]

fn spelled(template: Str, p: Str, q: Str, reference: Str) -> Text {
  template.replace("<P>", p).replace("<Q>", q).replace("<R>", reference)
}

test "within a query, the alias that's spelled exactly like a reference wins" {
  template = each(spelled_templates)
  (line, names) = (postgres(spelled(template, "p", "q", "p")), "xy Xy XY \"xy\" \"Xy\" \"XY\"")
  other_line = postgres(spelled(template, "p", "q", "q"))
  for p in names.words() {
    for q in names.words().filter(name => name != p) {
      expect postgres(spelled(template, p, q, p)) == line
      expect postgres(spelled(template, p, q, q)) == other_line
    }
  }
}

test "with no exact spelling, an alias that has capitals in quotes comes last" {
  (template, reference) = (each(spelled_templates), each("x", "X"))
  expect postgres(spelled(template, `"X"`, `"x"`, reference))
    == postgres(spelled(template, "p", "q", "q"))
  expect postgres(spelled(template, `"x"`, `"X"`, reference))
    == postgres(spelled(template, "p", "q", "p"))
}

test mysql {
  "SELECT (SELECT A.i FROM t a) FROM u A"  => "SELECT (SELECT t1.i FROM t AS t1) FROM u AS t2"
  "SELECT a N UNION SELECT b n ORDER BY n" => "SELECT a AS c1 UNION SELECT b AS c2 ORDER BY c1"
}

test "references are followed through every pair of 30 subqueries that share 500 names" {
  list = List.filled_by(500, n => "1 y{n}").join(", ")
  named = List.filled_by(30, i => "w{i} AS (SELECT {list})").join(", ")
  queries = List.filled_by(900, n => "SELECT s.y7 FROM (SELECT * FROM w{n / 30}, w{n % 30}) s")
  line = postgres("WITH a AS (SELECT {list.replace("1 ", "")}), {named} {queries.join(" UNION ")}")
  expect line.ends_with("SELECT t900.c14508 FROM (SELECT * FROM w29, w29) AS t900")
}
