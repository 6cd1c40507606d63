// Most keywords aren't reserved, and so may be the name of a table, a column or an alias.

import queryshape { Conventions, Dialect, fingerprint }
import ./helpers { mysql, postgres, squeezed }

test postgres {
  "SELECT 1 FROM (SELECT a AS month) s JOIN (SELECT b AS month) u USING (month)" =>
    "SELECT ? FROM (SELECT a AS c1) AS t1 JOIN (SELECT b AS c2) AS t2 USING (c1)"
  "WITH temp AS (SELECT a AS n) SELECT x.n FROM temp x" =>
    "WITH TEMP AS (SELECT a AS c1) SELECT t1.c1 FROM TEMP AS t1"
  "WITH filter AS (SELECT a AS n) SELECT n FROM filter" =>
    "WITH FILTER AS (SELECT a AS c1) SELECT c1 FROM FILTER"
  "SELECT c.a FROM conflict c"                          => "SELECT t1.a FROM CONFLICT AS t1"
}

test mysql {
  "SELECT max(a) AS end FROM t ORDER BY end"              => "SELECT max(a) AS c1 FROM t ORDER BY c1"
  "WHERE 1 IN (value, 2, 3)"                              => "WHERE ? IN (VALUE, ?)"
  "SELECT a AS n FROM t WHERE 1 MEMBER OF (b) GROUP BY n" =>
    "SELECT a AS c1 FROM t WHERE ? member OF (b) GROUP BY c1"
}

// The table can't tell that these are reserved, but PostgreSQL, MySQL and SQLite all reserve them.
const reserved = "EXCEPT GROUP INTERSECT LIMIT ORDER TABLE UNION"

// Puts each keyword that may be a name in place of the _s, apart from `skipped`. The line has to be
// the one that a plain name gives, but for its case and spaces.
fn expect_like_plain_name(template: Str, skipped: Str = "") {
  conventions = each(Conventions.postgres(), Conventions.mysql(), Conventions.sqlite())
  dialect = Dialect.new(conventions)
  plain = fingerprint(template.replace("_", "plain"), dialect).line
  for word in conventions.keywords.map(keyword => keyword.word) {
    keyword = conventions.keywords.last_where(keyword => keyword.word == word) else continue
    if keyword.usage is not :name | :infix | :postfix { continue }
    if "{reserved} {skipped}".words().has(word) { continue }

    line = fingerprint(template.replace("_", word), dialect).line
    expect squeezed(line) == squeezed(plain.replace("plain", word))
  }
}

test "a keyword can be an alias" {
  expect_like_plain_name(
    each(
      "SELECT min(a) AS _ FROM t GROUP BY b HAVING _ > 1 ORDER BY _ DESC, _",
      "SELECT _, f(_, 1) FROM (SELECT a AS _ FROM t) s WHERE _ = 1 AND (_ OR _ > 2) AND _ IS NULL",
      "SELECT 1 FROM (SELECT a AS _) s JOIN (SELECT b AS _) u USING (_) JOIN v USING (_, c), w x",
      "SELECT _.a FROM t AS _ JOIN u x ON _.b = x.b",
    )
  )
}

test "a keyword can be a column" {
  expect_like_plain_name(
    each(
      "SELECT a AS n FROM t x JOIN u ON _ = 1, v y WHERE _ AND f(_, b, c) AND _ GROUP BY n",
      "UPDATE t x SET a = _, b = n FROM (SELECT c AS n) s WHERE _ IN (_, 1, 2)",
      "CREATE TABLE t (a int, _ text, b text)",
    )
  )
}

// The skipped words are those that may come before a table's name, as NOTES.md says.
test "a keyword can be a table" {
  template = each(
    "SELECT x.a FROM _ x JOIN _ y ON x.a = y.a, _ z",
    "DELETE FROM _ x USING _ y WHERE x.a = y.a",
    "INSERT INTO _ AS x (a) SELECT y.a FROM _ y",
    "WITH _ AS (SELECT a AS n) SELECT n FROM _",
    "WITH RECURSIVE _ AS (SELECT a AS n) SELECT n FROM _ WHERE n",
  )

  expect_like_plain_name(
    template,
    "ABORT DELAYED FAIL IGNORE LATERAL LOW_PRIORITY ONLY REPLACE ROLLBACK",
  )
}
