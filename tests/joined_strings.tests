// Draws runs of strings that follow an E string. PostgreSQL joins two of them only if a line break
// comes between, and no block comment. It refuses the other statements, but they reach logs too.

import queryshape { fingerprint }
import random
import ./helpers { pick, postgres, postgres_dialect, values }

const joining_gaps: List<Text> = ["\n", "\r", " \r\n\t", " -- it's\n", "\n-- a\r "]
const other_gaps: List<Text> = [" ", "\t\u{c}", "/**/", " /* \n */ ", "/* a */\n", "\n/* a */"]

// Only strings have a z.
fn draw_string(edit rng: random.Rng, has_backslashes: Bool) -> Text {
  escapes: List<Text> = if has_backslashes { [`\\`, `\'`] } else { [`\`, `\\`] }
  pieces = escapes + ["z", " z ", "''", "--", "\n"]
  "'{List.filled_by(rng.below(4), _ => pick(edit rng, pieces)).join("")}'"
}

// The writer may have meant the backslashes of a string that isn't joined, or not.
test "no string after an E string shows, however it was meant or cut off" (seed: u64) {
  var rng = random.new(seed)
  var statement = "SELECT E{draw_string(edit rng, true)}", is_joined = true
  for _ in 0..rng.between(1, 4) {
    gap = pick(edit rng, joining_gaps + other_gaps)
    is_joined = is_joined and joining_gaps.has(gap)
    has_backslashes = is_joined or rng.chance(0.5)
    statement.add("{gap}{draw_string(edit rng, has_backslashes)}")
  }

  statement.add(", 'z', ' z' FROM t")
  for size in 0..=statement.size {
    part = statement.first_bytes(size)
    expect (part, postgres(part).count("z")) == (part, 0)
  }
}

test "strings that are joined by line breaks are all read with backslashes" (seed: u64) {
  var rng = random.new(seed)
  strings = List.filled_by(rng.between(1, 4), _ => draw_string(edit rng, true))
  rest = strings.map(string => "{pick(edit rng, joining_gaps)}{string}").join("")
  shape = fingerprint("SELECT E'a'{rest} FROM t", postgres_dialect)
  expect shape.line == "SELECT ?{" ?".repeat(strings.size)} FROM t"
  expect shape.values[1..].map(value => value.text) == strings
}

test "past a gap that doesn't join, only a string with two possible ends takes the rest" {
  (gap, later_gap) = (each(other_gaps), each(joining_gaps + other_gaps))
  start = "E'a'\n'\\''{gap}'b\\\\'{later_gap}"
  strings: List<Text> = ["string E'a'", `string '\''`, `string 'b\\'`]
  expect values("{start}'c\\n', 1") == strings + [`string 'c\n'`, "number 1"]
  expect values("{start}'c\\', 1, 'd'") == strings + [`unclosed 'c\', 1, 'd'`]
  expect values("{start}E'c'\n'\\'', 1") == strings + ["string E'c'", `string '\''`, "number 1"]
  expect values("{start}, 'c\\', 1") == strings + [`string 'c\'`, "number 1"]
}
