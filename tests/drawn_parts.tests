// Tries rules 8 and 9 of NOTES.md on drawn statements. Each is built from the inside out, so its
// parts are known without reading it. They have few words, so most parts nearly repeat another.

import queryshape { fingerprint }
import random
import ./helpers {
  collapsed_hinted_mysql, collapsed_postgres, hinted_mysql, pick, postgres, postgres_dialect,
  postgres_with_parts,
}

// Some text as it's written, and without its repeats. Each ? stands for a value.
data Drawn { written: Text, reduced: Text }

fn plain(text: Str) -> Drawn { Drawn { written: text, reduced: text } }

// Puts each of `fillers` in place of the next _ of `form`.
fn fill(form: Str, fillers: [Drawn]) -> Drawn {
  var drawn = plain("")
  for at, piece in form.split('_').list() {
    filler = fillers.get(at) else plain("")
    drawn.written += "{piece}{filler.written}"
    drawn.reduced += "{piece}{filler.reduced}"
  }

  drawn
}

fn joined(parts: [Drawn], joint: Str, are_parts: Bool) -> Drawn {
  var reduced = parts.map(part => part.reduced)
  if are_parts { reduced.dedup() }
  Drawn { written: parts.map(part => part.written).join(joint), reduced: reduced.join(joint) }
}

type Author { rng: random.Rng }

// Returns up to three things, of which some are written twice.
fn Author.several(edit self, draw: fn(edit Author) -> Drawn) -> List<Drawn> {
  var drawn: List<Drawn> = [draw(edit self)]
  while drawn.size < 3 and @rng.chance(0.45) {
    drawn.push(if @rng.chance(0.4) { drawn[drawn.size - 1] } else { draw(edit self) })
  }

  drawn
}

fn Author.terms(edit self, depth: Int, are_parts: Bool = true) -> Drawn {
  alternatives = @several((edit outer) => {
    joined(outer.several((edit inner) => inner.term(depth)), " AND ", are_parts)
  })

  joined(alternatives, " OR ", are_parts)
}

fn Author.term(edit self, depth: Int) -> Drawn {
  if depth <= 0 or @rng.chance(0.6) {
    return plain(pick(edit @rng, [
      "a",
      "a",
      "NOT a",
      "a = ?",
      "a BETWEEN a AND a",
      "a IS DISTINCT FROM a",
    ]))
  }

  match @rng.below(7) {
    0 | 1 => fill(pick(edit @rng, ["(_)", "NOT (_)", "f(_)", "a = (_)"]), [@terms(depth - 1)])
    2 => fill(pick(edit @rng, ["f(_, a)", "CAST(_ AS b)"]), [@terms(depth - 1, are_parts: false)])
    3 => fill("a IN (_)", [joined(@several((edit author) => author.term(depth - 1)), ", ", true)])
    4 | 5 => @case(depth - 1)
    else => fill("EXISTS (_)", [@series(depth - 1)])
  }
}

fn Author.case(edit self, depth: Int) -> Drawn {
  arms = @several((edit author) => {
    fill("WHEN _ THEN _", [author.terms(depth), author.terms(depth - 1, are_parts: false)])
  })

  form = pick(edit @rng, ["CASE _ END", "CASE a _ ELSE a END", "a BETWEEN CASE _ END AND a"])
  fill(form, [joined(arms, " ", true)])
}

fn Author.series(edit self, depth: Int) -> Drawn {
  queries = @several((edit author) => author.query(depth))
  joint = pick(edit @rng, [" UNION ", " UNION ALL "])
  form = pick(edit @rng, ["_", "_", "WITH w AS (TABLE t) _ LIMIT ?", "_ ORDER BY a OR a OR a"])
  if @rng.chance(0.8) { return fill(form, [joined(queries, joint, true)]) }

  mixed = pick(edit @rng, ["_ EXCEPT SELECT ?", "SELECT ? INTERSECT _"])
  fill(form, [fill(mixed, [joined(queries, joint, false)])])
}

fn Author.query(edit self, depth: Int) -> Drawn {
  match @rng.below(if depth > 0 { 6 } else { 5 }) {
    0 => plain(pick(edit @rng, ["SELECT ?", "SELECT ? FROM t", "(SELECT ?)"]))
    1 => fill("SELECT _ FROM t", [@terms(depth, are_parts: false)])
    2 | 3 =>
      fill(pick(edit @rng, ["SELECT ? FROM t WHERE _", "SELECT ? HAVING _"]), [@terms(depth)])
    4 => fill("SELECT ? FROM t JOIN u ON _ LEFT JOIN v ON _", [@terms(depth), @terms(0)])
    else => fill("(_)", [@series(depth - 1)])
  }
}

fn Author.with_values(edit self, text: Str) -> Text {
  var statement = ""
  for at, piece in text.split('?').list() {
    if at > 0 {
      statement.add(pick(edit @rng, ["1", "-2", "'a OR a'", "NULL", "$1"]))
    }

    statement.add(if @rng.chance(0.5) { piece.lower_ascii() } else { piece })
  }

  statement
}

test "every repeat is dropped, and nothing else is" (seed: u64) {
  var author = Author { rng: random.new(seed) }
  drawn = fill(pick(edit author.rng, ["_", "INSERT INTO t _ RETURNING a"]), [author.series(2)])
  statement = author.with_values(drawn.written)
  shape = fingerprint(statement, postgres_with_parts)
  expect (statement, shape.line) == (statement, postgres(author.with_values(drawn.reduced)))
  expect shape.values == fingerprint(statement, postgres_dialect).values
}

// The cut comes after the joining words, since half of one is a name that the part before runs
// into.
test "wherever its last part is cut off, a statement's earlier repeats don't change its line" (
  seed: u64,
) {
  var author = Author { rng: random.new(seed) }
  (start, form, joint) = each(
    ("WHERE ", "a AND (_)", " OR "),
    ("SELECT CASE WHEN ", "_ THEN ?", " WHEN "),
    ("", "SELECT ? WHERE _", " UNION ALL "),
  )

  part = fill(form, [author.terms(1)])
  next = author.with_values(if author.rng.chance(0.5) { part.written } else { part.reduced })
  cut = next.first_bytes(author.rng.below(next.size + 1))
  once = "{start}{author.with_values(part.reduced)}{joint}{cut}"
  often = "{start}{author.with_values("{part.written}{joint}".repeat(3))}{cut}"
  expect (often, collapsed_postgres(often)) == (often, collapsed_postgres(once))
}

test "a hint is never dropped with a repeat that lacks it" (seed: u64) {
  var author = Author { rng: random.new(seed) }
  drawn = fill("INSERT INTO t VALUES (?), (?), (?); _", [author.series(1)])
  spaced = drawn.written.replace("(", " ( ").replace(")", " ) ").replace(",", " , ")
  words = spaced.words().list()
  for _ in 0..20 {
    at = author.rng.below(words.size + 1)
    statement = "{words[..at].join(" ")} /*+ h */ {words[at..].join(" ")}"
    line = collapsed_hinted_mysql(statement)
    expect (statement, line.count("/*+ h */")) == (statement, 1)
  }
}

test "repeats that have the same hints are dropped all the same" (seed: u64) {
  var author = Author { rng: random.new(seed) }
  drawn = author.series(2)
  word = pick(edit author.rng, ["SELECT", "NOT", "=", "THEN", "BETWEEN"])
  (written, reduced) = (
    drawn.written.replace(word, "{word} /*+ h(?) */"),
    drawn.reduced.replace(word, "{word} /*+ h(?) */"),
  )
  expect (written, collapsed_hinted_mysql(written)) == (written, hinted_mysql(reduced))
}
