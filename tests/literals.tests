import queryshape { Conventions, Dialect, Keyword, fingerprint }
import random
import ./helpers {
  mysql, mysql_dialect, postgres, postgres_dialect, sqlite, sqlite_dialect, standard_dialect,
  values,
}
import ./text_generator { awkward_text, backslashed, doubled }

test postgres {
  ""                                         => ""
  " -- nothing\n;"                           => ""
  "select *\nfrom Users /* c */ where id=42;" => "SELECT * FROM users WHERE id = ?"
  "SELECT f ( a,'x' ) , t . b [ 1 ] :: text" => "SELECT f(a, ?), t.b[?]::text"
  "SELECT a/**/b; SELECT $1"                 => "SELECT a AS c1; SELECT ?"
  `SELECT t.Order, "Order"`                  => `SELECT t.order, "Order"`
  "SELECT 'it''s', E'\\'', $a$'$a$, X'0f'"   => "SELECT ?, ?, ?, ?"
  "WHERE a = 'cut off, AND b = 1"            => "WHERE a = ?"
  `WHERE "a = 'secret'`                      => "WHERE ?"
  "SELECT \"a\nb\u{1b}\u{2028}\""            => `SELECT "a\u{a}b\u{1b}\u{2028}"`
}

test mysql {
  "SELECT `A` FROM t WHERE b = \"it's\" # c" => "SELECT `A` FROM t WHERE b = ?"
}

test sqlite {
  `SELECT [a b] FROM t WHERE "c" = :c` => `SELECT [a b] FROM t WHERE "c" = ?`
}

expect values("SELECT 'a''b', 1e3, $2, 'c") == [
  "string 'a''b'",
  "number 1e3",
  "parameter $2",
  "unclosed 'c",
]

test "a table decides what's a keyword, and whether names keep their case" {
  keywords: List<Keyword> = [Keyword { word: "Find" }]
  dialect = Dialect.new(Conventions { keywords, quotes: [], folds_names: false })
  expect fingerprint("fInd Users select", dialect).line == "FIND Users select"
}

test "only ASCII letters change their case" {
  dialect = Dialect.new(Conventions { keywords: Keyword.list("où"), quotes: [] })
  expect fingerprint("où ÉtÉ Tôt", dialect).line == "Où ÉtÉ tôt"
}

test "NULL, TRUE and FALSE are values, except in a fixed phrase" {
  expect postgres("SET a = null, b = NOT True") == "SET a = ?, b = NOT ?"
  expect postgres("a is null or b is not true") == "a IS NULL OR b IS NOT TRUE"
  expect postgres("CREATE TABLE t (a int not null)") == "CREATE TABLE t(a int NOT NULL)"
  expect values("a IS DISTINCT FROM Null") == ["constant Null"]
}

test "a number ends where its database ends it" {
  expect mysql("SELECT * FROM logs.2027_01, 2027_02") == "SELECT * FROM logs.2027_01, 2027_02"
  expect mysql("WHERE a=.5AND b") == "WHERE a = ? AND b"
  expect postgres("WHERE a = 0x_FF") == "WHERE a = ?"
}

test "in MySQL, a word that starts with a digit is a name unless it's all digits" {
  rest = List.filled_by(3, _ => each("", "0", "7", "_", "a", "$")).join("")
  word = "2{rest}"
  if word.bytes.all(byte => byte.is_digit()) {
    expect mysql("WHERE a = {word}") == "WHERE a = ?"
  } else {
    statement = "WHERE {word} = t.{word} + `t`.{word}"
    expect mysql(statement) == statement
  }
}

test "a number is hidden whole, with or without spaces around it" {
  before = each("a =", "a <", "a *", "a -", "f(", "f(a,", "a AND/**/")
  after = each("", ")", "+a", "AND b", "OR b")
  for number in ["1.5", ".5", "5.", ".5e-3", "1.5E3"] {
    expect mysql("{before}{number}{after}") == mysql("{before} 1 {after}")
  }

  if after.ends_with("b") { return }
  for number in ["1_000", "1_0.0_1", "0xF_F", "0x_FF", "0o_7", "0b_1_0"] {
    expect postgres("{before}{number}{after}") == postgres("{before} 1 {after}")
  }
}

test "a string after an E string is hidden, even if PostgreSQL wouldn't join the two" {
  statement = `SELECT E'a' 'b\', 'secret' FROM t`
  expect postgres(statement) == "SELECT ? ?"
  expect values(statement) == ["string E'a'", `unclosed 'b\', 'secret' FROM t`]
  expect postgres("SELECT E'a' 'b' FROM t") == "SELECT ? ? FROM t"
  expect postgres("SELECT E'a'\n'b\\', c' FROM t") == "SELECT ? ? FROM t"
}

fn expect_one_number(number: Str, dialect: Dialect) {
  shape = fingerprint("SELECT {number},-{number}-2,{number}+a", dialect)
  expect (number, shape.line) == (number, "SELECT ?, ? - ?, ? + a")
  expect shape.values.map(value => value.text) == [number, "-{number}", "2", number]
}

test "every way to write a decimal number is one value" {
  dialect = each(postgres_dialect, mysql_dialect, sqlite_dialect, standard_dialect)
  for digits in ["0", "007", "1234567890", "1.", ".5", "0.09", "12.345"] {
    expect_one_number(digits, dialect)
    for exponent in ["e", "E", "e+", "E+", "e-", "E-"] {
      for power in ["0", "06", "308"] { expect_one_number("{digits}{exponent}{power}", dialect) }
    }
  }
}

test "a number in another base, or with separators, is one value" {
  lower = "0x0123456789 0xabcdef 0xABCDEF 0x1e 0x1E 0b01 0b1"
  for number in lower.words() { expect_one_number(number, mysql_dialect) }

  dialect = each(postgres_dialect, sqlite_dialect, standard_dialect)
  for number in "{lower} 0o01234567 0x_f_F 0o_1_7 0b_1_0 1_000_0 1_0.0_1e+1_0".words() {
    expect_one_number(number, dialect)
    expect_one_number(number.upper_ascii(), dialect)
  }
}

test "each of a database's parameters and constants is one value, after any white space" {
  (dialect, parameters) = each(
    (postgres_dialect, "$1 $90"),
    (mysql_dialect, "?"),
    (sqlite_dialect, "? ?90 :a_1 @a_1 $a_1"),
    (standard_dialect, "? :1 :a_1"),
  )

  space = each(" ", "\t", "\n", "\u{b}", "\u{c}", "\r")
  for value in "{parameters} NULL true False".words() {
    shape = fingerprint("SELECT{space}{value}{space}", dialect)
    expect shape.line == "SELECT ?" and shape.values.map(found => found.text) == [value]
  }
}

test "an exponent may have a plus, and 0X a capital" {
  shape = fingerprint("SELECT 1e+06, 0X1F", each(postgres_dialect, sqlite_dialect))
  expect shape.line == "SELECT ?, ?" and shape.values.map(value => value.text) == ["1e+06", "0X1F"]
}

fn expect_hidden(dialect: Dialect, prefix: Str, quoted: Str) {
  literal = "{prefix}{quoted}"
  whole = fingerprint("WHERE a = {literal} AND b", dialect)
  expect whole.line == "WHERE a = ? AND b"
  expect whole.values.map(value => value.text) == [literal]

  for size in 1..quoted.size {
    expect fingerprint("WHERE a = {prefix}{quoted.first_bytes(size)}", dialect).line
      == "WHERE a = ?"
  }
}

test "a string is hidden whatever it holds, and wherever it's cut off" (seed: u64) {
  var rng = random.new(seed)
  text = awkward_text(edit rng)
  for dialect in [postgres_dialect, sqlite_dialect, standard_dialect] {
    expect_hidden(dialect, "", doubled(text))
  }

  expect_hidden(postgres_dialect, "e", backslashed(text, "'"))
  expect_hidden(postgres_dialect, "$x", "${text}$x$")
  expect_hidden(mysql_dialect, "N", backslashed(text, "'"))
  expect_hidden(mysql_dialect, "", backslashed(text, "\""))
}
