// Runs huge and hostile statements through a built program. Any step that was quadratic, or that
// recursed, would hang or crash here.

import queryshape { Conventions, Dialect, fingerprint }

const count = 300_000

data Case { name: Text, statement: Text, line: Text, values: Int? = none }

fn numbered(separator: Str, part: fn(Int) -> Text) -> Text {
  List.filled_by(count, index => part(index + 1)).join(separator)
}

// Joins each pair of 150 WITH queries that have 1,000 aliases each. It takes the text of each
// alias.
fn pairs_joined(
  reader: Str,
  alias: fn(Int, Int) -> Text,
  query: fn(Int, Int, Int) -> Text,
) -> Text {
  var named: List<Text> = ["a AS ({reader})"], queries = List<Text>()
  for i in 0..150 {
    named.push("w{i} AS (SELECT {List.filled_by(1000, j => alias(i, j)).join(", ")})")
    for k in 0..i { queries.push(query(queries.size, i, k)) }
  }

  "WITH {named.join(", ")} {queries.join(" UNION ")}"
}

fn joined_pairs_case() -> Case {
  names = List.filled_by(150_000, n => "y{n / 150}_{n % 150}")
  Case {
    name: "many different pairs of wide subqueries",
    values: 150_000,
    statement: pairs_joined(
      "SELECT s.{names.join(", s.")} FROM t s",
      (i, j) => "1 y{j}_{i}",
      (_, i, k) => "SELECT s.y0_{i} FROM (SELECT * FROM w{i}, w{k}) s",
    ),
    line: pairs_joined(
      "SELECT t1.{names.join(", t1.")} FROM t AS t1",
      (i, j) => "? AS c{i * 1000 + j + 1}",
      (n, i, k) => "SELECT t{n + 2}.c{i * 1000 + 1} FROM (SELECT * FROM w{i}, w{k}) AS t{n + 2}",
    ),
  }
}

// Every pair has the same 1,000 names, so the joins go past the bound on following references.
fn past_the_bound_case() -> Case {
  line = pairs_joined(
    "SELECT {List.filled_by(1000, j => "y{j}").join(", ")}",
    (_, j) => "? y{j}",
    (_, i, k) => "SELECT s.y0 FROM (SELECT * FROM w{i}, w{k}) s",
  )

  unchanged("pairs that are past the bound", line)
}

fn cases() -> List<Case> {
  nested_lists = "a IN (?, ".repeat(count) + "b" + ")".repeat(count)
  [
    Case {
      name: "a long list",
      statement: "a IN ({numbered(", ", n => "-{n}")})",
      line: "a IN (?)",
    },
    Case {
      name: "many rows",
      statement: "t VALUES {numbered(", ", n => "({n}, 'row {n}')")}",
      line: "t VALUES (?, ?)",
    },
    Case {
      name: "many rows with casts and NULLs",
      statement: "t VALUES {numbered(", ", n => "({n}, 'a'::date), (0, NULL)")}",
      line: "t VALUES (?, ?::DATE)",
      values: 4 * count,
    },
    Case { name: "nested lists", statement: nested_lists.replace("?", "1"), line: nested_lists },
    Case {
      name: "many aliases",
      statement: "SELECT {numbered(", ", n => "x{n}.a y{n}")} FROM {numbered(", ", n => "t x{n}")}",
      line: "SELECT {numbered(", ", n => "t{n}.a AS c{n}")} FROM {numbered(", ", n => "t AS t{n}")}",
    },
    Case {
      name: "nested subqueries",
      statement: "SELECT n FROM (".repeat(count) + "SELECT 1 n" + ") s".repeat(count),
      line: "SELECT c1 FROM (".repeat(count) + "SELECT ? AS c1" + numbered("", n => ") AS t{n}"),
    },
    Case {
      name: "references from deep inside to a subquery that comes last",
      statement: "SELECT s.n, (".repeat(count) + "1" + ")".repeat(count) + " FROM (SELECT 1 n) s",
      line: "SELECT t1.c1, (".repeat(count) + "?{")".repeat(count)} FROM (SELECT ? AS c1) AS t1",
    },
    Case {
      name: "many aliases that come up through as many stars",
      statement: "SELECT {numbered(", ", n => "s.y{n}")} FROM "
        + "{numbered("", n => "(SELECT *, 1 y{n} FROM ")}t{") s".repeat(count)}",
      line: "SELECT {numbered(", ", n => "t1.c{n}")} FROM "
        + "{numbered("", n => "(SELECT *, ? AS c{n} FROM ")}t"
        + numbered("", n => ") AS t{if n == count { 1 } else { n + 1 }}"),
    },
    Case {
      name: "a chain of named subqueries that each read the last one twice",
      statement: "WITH {numbered(", ", n => "w{n} AS (SELECT *, 1 y{n} FROM w{n - 1}, w{n - 1})")} "
        + "SELECT {numbered(", ", n => "w{count}.y{n}")} FROM w{count}",
      line: "WITH {numbered(", ", n => "w{n} AS (SELECT *, ? AS c{n} FROM w{n - 1}, w{n - 1})")} "
        + "SELECT {numbered(", ", n => "w{count}.c{n}")} FROM w{count}",
    },
    Case {
      name: "many queries that join the same two wide subqueries",
      statement: "WITH a AS (SELECT {numbered(", ", n => "1 y{n}a")}), b AS (SELECT {numbered(", ", n => "1 y{n}b")}) "
        + numbered(" UNION ", n => "SELECT y{n}a, y{n}b FROM a, b"),
      line: "WITH a AS (SELECT {numbered(", ", n => "? AS c{n}")}), b AS (SELECT {numbered(", ", n => "? AS c{count + n}")}) "
        + numbered(" UNION ", n => "SELECT c{n}, c{count + n} FROM a, b"),
    },
    Case {
      name: "many aliases that are read for duplicate keys",
      statement: "INSERT INTO t SELECT * FROM (SELECT {numbered(", ", n => "1 y{n}")}) s "
        + "ON DUPLICATE KEY UPDATE {numbered(", ", n => "y{n} = VALUES(y{n}) + y{n}")}",
      line: "INSERT INTO t SELECT * FROM (SELECT {numbered(", ", n => "? AS c{n}")}) AS t1 "
        + "ON duplicate KEY UPDATE {numbered(", ", n => "y{n} = VALUES(y{n}) + c{n}")}",
    },
    Case {
      name: "names deep inside an aggregate",
      statement: "SELECT {"f(".repeat(count)}max(a){")".repeat(count)} n HAVING sum({"f(n, ".repeat(count)}n",
      line: "SELECT {"f(".repeat(count)}max(a){")".repeat(count)} AS c1 HAVING sum({"f(n, ".repeat(count)}n",
    },
    joined_pairs_case(),
    past_the_bound_case(),
    Case {
      name: "many rows with aliases of their own",
      statement: "t VALUES {numbered(", ", n => "((SELECT x{n}.a y FROM t x{n}))")}",
      line: "t VALUES ((SELECT t1.a AS c1 FROM t AS t1))",
    },
    Case {
      name: "casts that never end",
      statement: "SELECT " + "(date AS ".repeat(count) + "a",
      line: "SELECT " + "(DATE AS ".repeat(count) + "a",
    },
    Case { name: "many signs", statement: "a = " + "- ".repeat(count) + "1", line: "a = ?" },
    Case {
      name: "many signs in doubt",
      statement: "a" + " OPERATOR(+) escape NOT LIKE escape - 1".repeat(count),
      line: "a" + " operator(+) ESCAPE NOT LIKE ESCAPE - ?".repeat(count),
    },
    Case { name: "nested comments", statement: "a " + "/* ".repeat(count), line: "a" },
    Case { name: "an unclosed string", statement: "a '" + "secret''".repeat(count), line: "a ?" },
    Case {
      name: "a stray quote among many strings",
      statement: "a IN ({"'b', ".repeat(count)}'O'Brien'{", 'secret'".repeat(count)})",
      line: "a IN (?",
      values: count + 1,
    },
    Case {
      name: "a long tag that never comes again",
      statement: "a ${"x".repeat(count)}$" + "x".repeat(count * 4) + "$x".repeat(count),
      line: "a ?",
    },
  ]
}

fn unchanged(name: Str, line: Str) -> Case {
  Case { name, statement: line.replace("?", "1"), line }
}

// These are for a table that collapses parts.
fn parts_cases() -> List<Case> {
  closed = ")".repeat(count)
  [
    Case {
      name: "many terms",
      statement: "WHERE {numbered(" OR ", n => "(a = {n} AND b BETWEEN 1 AND 2)")}",
      line: "WHERE (a = ? AND b BETWEEN ? AND ?)",
    },
    Case {
      name: "many arms",
      statement: "CASE {numbered(" ", n => "WHEN a = {n} OR a = 0 THEN 'b'")} END",
      line: "CASE WHEN a = ? THEN ? END",
    },
    Case {
      name: "many queries with aliases of their own",
      statement: "{numbered(" UNION ", n => "SELECT x{n}.a y{n} FROM t x{n}")} ORDER BY y{count}",
      line: "SELECT t1.a AS c1 FROM t AS t1 ORDER BY c1",
    },
    Case { name: "many arguments", statement: "f({numbered(", ", n => "{n}")})", line: "f(?)" },
    Case {
      name: "repeats before each nested term",
      statement: "WHERE {"a OR a OR (".repeat(count)}b{closed}",
      line: "WHERE {"a OR (".repeat(count)}b{closed}",
    },
    Case {
      name: "repeats after each nested term",
      statement: "{"(".repeat(count)}b{" AND a AND a)".repeat(count)}",
      line: "{"(".repeat(count)}b{" AND a)".repeat(count)}",
    },
    Case {
      name: "nested arms that are cut off",
      statement: "CASE WHEN a THEN 1 WHEN a THEN 2 WHEN a THEN ".repeat(count) + "b",
      line: "CASE WHEN a THEN ? WHEN a THEN ".repeat(count) + "b",
    },
    Case {
      name: "nested queries",
      statement: "SELECT 1 UNION SELECT 2 UNION (".repeat(count) + "SELECT a{closed}",
      line: "SELECT ? UNION (".repeat(count) + "SELECT a{closed}",
    },
    unchanged("many different terms", "WHERE {numbered(" AND ", n => "a{n} = ?")}"),
    unchanged("many conditions", "t{" JOIN u ON a OR b".repeat(count)}"),
    unchanged("brackets that never opened", "a{" OR a)".repeat(count)}"),
    joined_pairs_case(),
    past_the_bound_case(),
  ]
}

// These are for a table that keeps hints too.
fn hints_cases() -> List<Case> {
  [
    unchanged("many different hints", numbered(" ", n => "a /*+ h{n}(?) */")),
    unchanged("many hints side by side", "a{" /*+ h */".repeat(count)}"),
    unchanged("a long hint", "/*+ {numbered(" ", n => "h{n}(?)")} */"),
    Case {
      name: "many sizes",
      statement: "/*+ {numbered(" ", n => "h(a = {n}M)")} */",
      line: "/*+ {"h(a = ?) ".repeat(count)}*/",
      values: count,
    },
    Case {
      name: "many queries with the same hint",
      statement: numbered(" UNION ", n => "SELECT /*+ h({n}) */ a"),
      line: "SELECT /*+ h(?) */ a",
    },
    Case {
      name: "hints among many signs",
      statement: "- /*+ h */ ".repeat(count) + "1",
      line: "/*+ h */ ".repeat(count) + "?",
    },
    Case {
      name: "many hints with unclosed quotes",
      statement: numbered("", n => "/*+ $x{n}$ secret */") + "a",
      line: "/*+ ? */ ".repeat(count) + "a",
    },
    Case { name: "nested hints", statement: "/*+ h ".repeat(count), line: "/*+ h" },
  ]
}

fn are_right(cases: [Case], dialect: Dialect) -> Bool {
  var are_all_right = true
  for case in cases {
    start = Clock.monotonic()
    shape = fingerprint(case.statement, dialect)
    is_right = shape.line == case.line and (case.values is none or case.values == shape.values.size)
    verdict = if is_right { "ok" } else { "WRONG" }
    Console.print(
      "{verdict}: {case.name}, {case.statement.size} bytes in {Clock.monotonic() - start}"
    )
    if not is_right { are_all_right = false }
  }

  are_all_right
}

fn main() -> u8 {
  plain = Conventions.postgres()
  with_parts = Conventions { ..plain, collapses_parts: true, list_functions: ["f"] }
  with_hints = Conventions { ..with_parts, keeps_hints: true }
  is_right_off = are_right(cases(), Dialect.new(plain))
  is_right_on = are_right(parts_cases(), Dialect.new(with_parts))
  are_hints_right = are_right(hints_cases(), Dialect.new(with_hints))
  if is_right_off and is_right_on and are_hints_right { 0 } else { 1 }
}
