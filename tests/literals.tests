import queryshape { Conventions, Dialect, Keyword, fingerprint }
import ./helpers { mysql, postgres, sqlite, values }

test postgres {
  ""                                         => ""
  " -- nothing\n;"                           => ""
  "select *\nfrom Users /* c */ where id=42;" => "SELECT * FROM users WHERE id = ?"
  "SELECT f ( a,'x' ) , t . b [ 1 ] :: text" => "SELECT f(a, ?), t.b[?]::text"
  "SELECT a/**/b; SELECT $1"                 => "SELECT a AS c1; SELECT ?"
  `SELECT t.Order, "Order"`                  => `SELECT t.order, "Order"`
  "SELECT 'it''s', E'\\'', $a$'$a$, X'0f'"   => "SELECT ?, ?, ?, ?"
  "WHERE a = 'cut off, AND b = 1"            => "WHERE a = ?"
  `WHERE "a = 'secret'`                      => "WHERE ?"
  "SELECT \"a\nb\u{1b}\u{2028}\""            => `SELECT "a\u{a}b\u{1b}\u{2028}"`
}

test mysql {
  "SELECT `A` FROM t WHERE b = \"it's\" # c" => "SELECT `A` FROM t WHERE b = ?"
}

test sqlite {
  `SELECT [a b] FROM t WHERE "c" = :c` => `SELECT [a b] FROM t WHERE "c" = ?`
}

expect values("SELECT 'a''b', 1e3, $2, 'c") == [
  "string 'a''b'",
  "number 1e3",
  "parameter $2",
  "unclosed 'c",
]

test "a table decides what's a keyword, and whether names keep their case" {
  keywords: List<Keyword> = [Keyword { word: "Find" }]
  dialect = Dialect.new(Conventions { keywords, quotes: [], folds_names: false })
  expect fingerprint("fInd Users select", dialect).line == "FIND Users select"
}

test "only ASCII letters change their case" {
  dialect = Dialect.new(Conventions { keywords: Keyword.list("où"), quotes: [] })
  expect fingerprint("où ÉtÉ Tôt", dialect).line == "Où ÉtÉ tôt"
}

test "NULL, TRUE and FALSE are values, except in a fixed phrase" {
  expect postgres("SET a = null, b = NOT True") == "SET a = ?, b = NOT ?"
  expect postgres("a is null or b is not true") == "a IS NULL OR b IS NOT TRUE"
  expect postgres("CREATE TABLE t (a int not null)") == "CREATE TABLE t(a int NOT NULL)"
  expect values("a IS DISTINCT FROM Null") == ["constant Null"]
}

test "a number ends where its database ends it" {
  expect mysql("SELECT * FROM logs.2027_01, 2027_02") == "SELECT * FROM logs.2027_01, 2027_02"
  expect mysql("WHERE a=.5AND b") == "WHERE a = ? AND b"
  expect postgres("WHERE a = 0x_FF") == "WHERE a = ?"
}

test "in MySQL, a word that starts with a digit is a name unless it's all digits" {
  rest = List.filled_by(3, _ => each("", "0", "7", "_", "a", "$")).join("")
  word = "2{rest}"
  if word.bytes.all(byte => byte.is_digit()) {
    expect mysql("WHERE a = {word}") == "WHERE a = ?"
  } else {
    statement = "WHERE {word} = t.{word} + `t`.{word}"
    expect mysql(statement) == statement
  }
}

test "a number is hidden whole, with or without spaces around it" {
  before = each("a =", "a <", "a *", "a -", "f(", "f(a,", "a AND/**/")
  after = each("", ")", "+a", "AND b", "OR b")
  for number in ["1.5", ".5", "5.", ".5e-3", "1.5E3"] {
    expect mysql("{before}{number}{after}") == mysql("{before} 1 {after}")
  }

  if after.ends_with("b") { return }
  for number in ["1_000", "1_0.0_1", "0xF_F", "0x_FF", "0o_7", "0b_1_0"] {
    expect postgres("{before}{number}{after}") == postgres("{before} 1 {after}")
  }
}

test "a string after an E string is hidden, even if PostgreSQL wouldn't join the two" {
  statement = `SELECT E'a' 'b\', 'secret' FROM t`
  expect postgres(statement) == "SELECT ? ?"
  expect values(statement) == ["string E'a'", `unclosed 'b\', 'secret' FROM t`]
  expect postgres("SELECT E'a' 'b' FROM t") == "SELECT ? ? FROM t"
  expect postgres("SELECT E'a'\n'b\\', c' FROM t") == "SELECT ? ? FROM t"
}
