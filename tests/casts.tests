// A value with a cast has a plain value's shape, when list items or rows are compared.

import queryshape { Conventions, fingerprint }
import random
import ./helpers { collapsed_postgres, hinted_postgres, pick, postgres, values, with_parts }

test "a NULL among values that have casts doesn't keep a row" {
  rows = "(2, NULL), (3, '2027-01-08'::date)"
  statement = "INSERT INTO t VALUES (1, '2027-01-07'::date), {rows}"
  expect postgres(statement) == "INSERT INTO t VALUES (?, ?::DATE)"
  expect values(statement).join(", ")
    == "number 1, string '2027-01-07', number 2, constant NULL, number 3, string '2027-01-08'"
  expect postgres("INSERT INTO t VALUES {rows}") == "INSERT INTO t VALUES (?, ?)"
}

test postgres {
  "SELECT * FROM t WHERE a IN ('x'::uuid, NULL, 'y'::uuid) AND b IN (c::text, c)" =>
    "SELECT * FROM t WHERE a IN (?::uuid) AND b IN (c::text, c)"
  "a IN (1::int, 2::in"            => "a IN (?::int"
  "a IN (1, 2::"                   => "a IN (?, ?::"
  "a IN (1::text::int, 2::int, 3)" => "a IN (?::text::int, ?::int)"
}

// A cast counts when parts are compared.
test collapsed_postgres {
  "SELECT * FROM t WHERE a = 'x'::uuid OR a = 'y'"      => "SELECT * FROM t WHERE a = ?::uuid OR a = ?"
  "SELECT 1::int UNION SELECT 2"                        => "SELECT ?::int UNION SELECT ?"
  "CASE WHEN a THEN 1::int WHEN a THEN 2 END"           => "CASE WHEN a THEN ?::int WHEN a THEN ? END"
  "WHERE a IN (1::int, 2) OR a IN (3::int) OR a IN (4)" => "WHERE a IN (?::int) OR a IN (?)"
  "t VALUES (a = 1::int OR a = 2::int), (a = 3)"        => "t VALUES (a = ?::int)"
}

test "a cast counts in a listed function's arguments, since those are parts" {
  dialect = with_parts(Conventions { ..Conventions.postgres(), list_functions: ["f"] })
  expect fingerprint("f(1::int, 2::int, 3, 4)", dialect).line == "f(?::int, ?)"
}

// No hint is lost with a cast.
test hinted_postgres {
  "a IN (1::int /*+ h */, 2 /*+ h */)" => "a IN (?::int /*+ h */)"
  "a IN (1, 2::int /*+ h */)"          => "a IN (?, ?::int /*+ h */)"
  "a IN (1, 2:: /*+ h */ int)"         => "a IN (?, ?::/*+ h */ int)"
  "a IN (1, 2 /*+ h */ ::int)"         => "a IN (?, ? /*+ h */::int)"
}

type Listing = list | arrays | pairs | rows

fn listed(items: [Text], kind: Listing) -> Text {
  match kind {
    :list => "a IN ({items.join(", ")})"
    :arrays => "ARRAY[[{items.join("], [")}]]"
    :pairs => "(a, b) IN (({items.join(", 1), (")}, 2))"
    :rows => "INSERT INTO t VALUES (1, {items.join("), (2, ")})"
  }
}

test "a run has the line of its first item, whichever of its values have casts" (seed: u64) {
  var rng = random.new(seed)
  form =
    pick(edit rng, ["_", "f(_, b)", "_ + b", "CASE WHEN b THEN _ END", "(SELECT _ n)", "ARRAY[_]"])
  items = List.filled_by(rng.between(2, 8), _ => {
    value = pick(edit rng, ["1", "-2.5", "'x'", "$1", "NULL", "true"])
    cast = pick(edit rng, ["", "", "::date", " :: UUID", "::timestamp", `::"Role"`])
    form.replace("_", value + cast)
  })

  kind = each(Listing.all)
  expect postgres(listed(items, kind)) == postgres(listed(items[..1], kind))
  expect collapsed_postgres(listed(items, kind)) == postgres(listed(items[..1], kind))
}

test "any other cast tells items apart" {
  (one, other) = each(
    ("b::text", "b"),
    ("f(1)::text", "f(1)"),
    ("(1)::text", "(1)"),
    ("1::numeric(9)", "1::varchar(9)"),
    ("1::int[]", "1::text[]"),
    ("1::int ARRAY", "1::text ARRAY"),
    ("1::shop.mood", "1::blog.mood"),
    ("1::bit varying", "1::character varying"),
    ("1::time with time zone", "1::timestamp with time zone"),
    ("1::time without time zone", "1::timestamp without time zone"),
    ("1::interval day", "1 day"),
    ("1::double precision", "1"),
  )

  kind = each(Listing.all)
  for items in [[one, other], [other, one], [one, "NULL"], ["NULL", one]] {
    texts = items.map(item => "{item}")
    expect postgres(listed(texts, kind)) != postgres(listed(texts[..1], kind))
  }
}
