const single = Quote { open: "'", close: "'" }

fn with_quote(open: Str, close: Str) -> Conventions {
  Conventions { quotes: [single, Quote { open, close }] }
}

test "a mark that the scanner could miss is refused" {
  mark = each("", "‘", " '", "a b")
  expect Dialect.new(with_quote(mark, "'")) fails :bad_mark(_)
}

test "a closing mark can't be empty or outside ASCII" {
  expect Dialect.new(with_quote("'", each("", "’"))) fails :bad_mark(_)
}

test "a mark can't have two meanings" {
  plain = Conventions { quotes: [single] }
  expect Dialect.new(Conventions { ..plain, comments: [Comment { open: "'" }] }) fails :conflict(
    "'"
  )
  expect Dialect.new(Conventions { ..plain, name_symbols: "$'" }) fails :conflict("'")
  expect Dialect.new(Conventions { ..plain, variable_marks: "'" }) fails :conflict("'")
}

test "a mark can't be the start of a dollar quote's" {
  mark = each("$", "$x")
  expect Dialect.new(with_quote(mark, "'")) succeeds
  expect Dialect.new(Conventions {
    ..with_quote(mark, "'"),
    has_dollar_quotes: true,
  }) fails :conflict(_)

  expect Dialect.new(Conventions { ..with_quote("{mark}'", "'"), has_dollar_quotes: true }) succeeds
}

test "symbols and operators are punctuation" {
  plain = Conventions { quotes: [single] }
  expect Dialect.new(Conventions { ..plain, name_symbols: "$ " }) fails :bad_symbol("$ ")
  expect Dialect.new(Conventions { ..plain, operator_symbols: "#a" }) fails :bad_symbol("#a")
  expect Dialect.new(Conventions { ..plain, operators: ["<e"] }) fails :bad_symbol("<e")
  expect Dialect.new(Conventions { ..plain, operators: [""] }) fails :bad_mark("")
}

expect "{InvalidConventions.conflict("#")}" == `the table gives "#" two meanings`

test "the longest opener is found, in either case" {
  dialect = Dialect.new(Conventions {
    quotes: [single, Quote { open: "'''", close: "'''" }, Quote { open: "N'", close: "'" }],
  })

  expect dialect.opener("'''a")?.open() == "'''"
  expect dialect.opener("''a")?.open() == "'"
  expect dialect.opener("n'a")?.open() == "N'"
  expect dialect.opener("na") is none
  expect dialect.opener("") is none
}

test "a later row replaces an earlier one" {
  expect Dialect.new(with_quote("'", "!")).opener("'")?.close() == "!"
}

test "the longest operator is found, but stops at a comment" {
  dialect = Dialect.new(Conventions {
    quotes: [],
    comments: [Comment { open: "--" }],
    operators: ["->", "->>", "#-"],
  })

  expect ["->>1", "->1", "-1", "#-1", "#--1"].map(text => dialect.symbol_size(text))
    == [3, 2, 1, 2, 1]
}

test "the ready-made tables are accepted" {
  expect Dialect.new(Conventions.standard()) succeeds
  expect Dialect.new(Conventions.postgres()) succeeds
  expect Dialect.new(Conventions.mysql()) succeeds
  expect Dialect.new(Conventions.sqlite()) succeeds
}

test "a keyword is one word" {
  keywords: List<Keyword> = [Keyword { word: each("", "GROUP BY") }]
  expect Dialect.new(Conventions { keywords, quotes: [] }) fails :bad_keyword(_)
}

test "the refusal of a keyword names it" {
  keywords: List<Keyword> = [Keyword { word: "GROUP BY" }]
  expect Dialect.new(Conventions { keywords, quotes: [] }) fails :bad_keyword("GROUP BY")
  expect "{InvalidConventions.bad_keyword("GROUP BY")}" == `the keyword "GROUP BY" isn't one word`
}
