// Draws awkward strings and jumbled statements for other tests. It has no tests of its own.

import random
import ./helpers { pick }

// Text that's full of what could end a quote or start a comment.
pub fn awkward_text(edit rng: random.Rng) -> Text {
  parts: List<Text> = [
    "secret", "'", "\"", "\\", "`", "$", "$$", "$y$", "--", "/*", "*/", "#", "\n", " ", "é", ")",
    "/*+",
  ]
  List.filled_by(rng.below(8), _ => pick(edit rng, parts)).join("")
}

pub fn doubled(text: Str) -> Text { "'{text.replace("'", "''")}'" }

pub fn backslashed(text: Str, mark: Str) -> Text {
  "{mark}{text.replace("\\", "\\\\").replace(mark, "\\{mark}")}{mark}"
}

// Words and symbols in any order. Each ? stands for a literal.
pub fn jumble(edit rng: random.Rng) -> List<Text> {
  parts = """
    SELECT SELECT FROM FROM JOIN ON USING AS AS WHERE IN VALUES ROW ARRAY WITH UNION ORDER BY HAVING
    UPDATE DELETE OF SET NOT IS NULL DISTINCT BETWEEN END ( ( ( ) ) ) [ ] , , , . ; :: = * a a b t1 c1
    "a" ? ? ? ? AND AND OR OR CASE WHEN THEN ELSE ALL XOR FIELD
    """.words()
    .map(word => "{word}")

  List.filled_by(rng.below(40), _ => pick(edit rng, parts))
}

// Writes the parts with fresh values, gaps and keyword case. Returns the values too.
pub fn restyle(parts: [Text], edit rng: random.Rng) -> (Text, List<Text>) {
  var statement = "", literals = List<Text>()
  for part in parts {
    statement.add(pick(edit rng, [" ", "\t\r\n", "/* it's */", " -- \"\n", " /**/ "]))
    if part == "?" {
      literal =
        pick(edit rng, ["0", "12.5", ".5e-3", "0xFF", "''", "'secret'", "'it''s -- secret'"])
      literals.push(literal)
      statement.add(literal)
    } else {
      statement.add(if rng.below(2) == 0 { part.lower_ascii() } else { part })
    }
  }

  (statement, literals)
}
