// Tries kept hints on drawn statements. hints.tests has the written cases.

import queryshape { fingerprint }
import random
import ./helpers {
  hinted_mysql, mysql, mysql_dialect, mysql_with_hints, pick, postgres_dialect, postgres_with_hints,
  squeezed,
}
import ./text_generator { awkward_text, backslashed, doubled, jumble, restyle }

test "a string in a hint is hidden too" (seed: u64) {
  var rng = random.new(seed)

  // A comment's marks count even in a quote, and would move the hint's end.
  text = awkward_text(edit rng).replace("*", " * ")
  (dialect, prefix, quoted) = each(
    (postgres_with_hints, "", doubled(text)),
    (postgres_with_hints, "e", backslashed(text, "'")),
    (postgres_with_hints, "$x", "${text}$x$"),
    (mysql_with_hints, "", backslashed(text, "\"")),
  )

  whole = fingerprint("/*+ a({prefix}{quoted}) */ b", dialect)
  expect whole.line == "/*+ a(?) */ b"
  expect whole.values.map(value => value.text) == ["{prefix}{quoted}"]
  for size in 1..quoted.size {
    cut = "/*+ a({prefix}{quoted.first_bytes(size)}"
    expect fingerprint(cut, dialect).line == "/*+ a(?"
    expect fingerprint("{cut} */ b, 'secret'", dialect).line == "/*+ a(? */ b, ?"
  }
}

test "a hint ends where its comment does, whatever it holds" (seed: u64) {
  var rng = random.new(seed)
  (off, on) = each((postgres_dialect, postgres_with_hints), (mysql_dialect, mysql_with_hints))
  rest = "{awkward_text(edit rng)}*/ a {awkward_text(edit rng)}*/ b".replace("+", "")
  line = fingerprint("/*+{rest}", on).line
  outside = fingerprint("/*+{rest}", off).line
  expect outside.is_empty() or squeezed(line).ends_with(squeezed("*/{outside}"))
}

// Puts the parts of a hint anywhere among those of a statement.
fn with_hint(parts: [Text], hint: Str, edit rng: random.Rng) -> List<Text> {
  at = rng.below(parts.size + 1)
  parts[..at] + hint.words().map(word => "{word}") + parts[at..]
}

test "wherever it stands, a hint shows, and its values come back in order" (seed: u64) {
  var rng = random.new(seed)
  for _ in 0..20 {
    parts = with_hint(jumble(edit rng), "/*+ FROM ( ? , ? ) */", edit rng)
    (first, literals) = restyle(parts, edit rng)
    (second, _) = restyle(parts, edit rng)
    shape = fingerprint(first, postgres_with_hints)
    expect shape.line.contains("/*+ from(?, ?) */")
    expect shape.line == fingerprint(second, postgres_with_hints).line
    expect shape.values.filter(value => value.kind != :constant).map(value => value.text)
      == literals
  }
}

// There are no lists or rows here, since a hint may keep one of those from being dropped.
test "hints change nothing else in the line" (seed: u64) {
  var rng = random.new(seed)
  hint = pick(edit rng, ["/*+ t1(c1, a) */", "/*+ from a b ( */", "/*+ ) ; - */", "/*+ a. */"])
  for _ in 0..20 {
    var plain = "", statement = ""
    for part in jumble(edit rng) {
      word = if part is "IN" | "ARRAY" | "VALUES" { "-" } else { part }
      plain.add(" {word}")
      statement.add(if rng.chance(0.3) { " {word} {hint}" } else { " {word}" })
    }

    expect mysql(statement) == mysql(plain)
    expect squeezed(hinted_mysql(statement).replace(hinted_mysql(hint), ""))
      == squeezed(mysql(plain))
  }
}
