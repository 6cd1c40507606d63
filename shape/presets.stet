// Ready-made tables for common databases.

part of conventions

const single_quotes = Quote { open: "'", close: "'" }
const double_quoted_names = Quote { open: "\"", close: "\"", holds: :name }
const backquoted_names = Quote { open: "`", close: "`", holds: :name }
const common_operators: List<Text> = ["<=", ">=", "<>", "!=", "||", "<<", ">>", "->", "->>"]

// Standard SQL, with ? and :name as parameters. Start from this one to describe another database.
pub fn Conventions.standard() -> Conventions {
  Conventions {
    keywords: common_keywords(),
    quotes: with_prefixes(single_quotes, ["", "N", "X", "B", "U&"])
      + with_prefixes(double_quoted_names, ["", "U&"]),
    comments: [
      Comment { open: "--", ends_at_return: true },
      Comment { open: "/*", close: "*/", holds: :comments },
    ],
    operators: common_operators + ["::", ":=", "=>"],
    parameter_marks: "?:",
  }
}

// PostgreSQL, with standard_conforming_strings on, as it is by default.
pub fn Conventions.postgres() -> Conventions {
  standard = Conventions.standard()
  escaped = Quote { open: "E'", close: "'", has_backslashes: true, can_continue: true }
  operators = "~* !~ !~* ~~ ~~* !~~ !~~* @> <@ && @@ @? ?| ?& #> #>> #- <-> <=> <#> <<= >>= -|- ^@"
  Conventions {
    ..standard,
    quotes: standard.quotes + [escaped],
    has_dollar_quotes: true,
    operators: standard.operators + operators.words().map(operator => "{operator}"),
    parameter_marks: "$",
    name_symbols: "$",
  }
}

// MySQL and MariaDB, without ANSI_QUOTES or NO_BACKSLASH_ESCAPES, as they are by default.
pub fn Conventions.mysql() -> Conventions {
  Conventions {
    keywords: common_keywords(),
    quotes: with_prefixes(Quote { ..single_quotes, has_backslashes: true }, ["", "N", "X", "B"])
      + [Quote { open: "\"", close: "\"", has_backslashes: true }, backquoted_names],
    comments: [
      Comment { open: "--", needs_space: true },
      Comment { open: "#" },
      Comment { open: "/*", close: "*/" },
      Comment { open: "/*!", close: "*/", holds: :code },
      Comment { open: "/*M!", close: "*/", holds: :code },
    ],
    operators: common_operators + ["<=>", "&&", ":="],
    parameter_marks: "?",
    variable_marks: "@",
    name_symbols: "$",
    names_start_with_digits: true,
  }
}

// SQLite, with double quotes for names only.
pub fn Conventions.sqlite() -> Conventions {
  bracketed_names = Quote { open: "[", close: "]", holds: :name, has_doubling: false }
  Conventions {
    keywords: common_keywords(),
    quotes: with_prefixes(single_quotes, ["", "X"])
      + [double_quoted_names, backquoted_names, bracketed_names],
    comments: [Comment { open: "--" }, Comment { open: "/*", close: "*/" }],
    operators: common_operators + ["=="],
    parameter_marks: "?:@$",
    name_symbols: "$",
  }
}

fn with_prefixes(quote: Quote, prefixes: [Str]) -> List<Quote> {
  prefixes.map(prefix => Quote { ..quote, open: "{prefix}{quote.open}" })
}

fn common_keywords() -> List<Keyword> {
  """
    SELECT FROM WHERE AND OR NOT IN IS AS ON JOIN GROUP ORDER BY HAVING LIMIT UNION INSERT INTO VALUES
    UPDATE SET DELETE
    """.words()
    .map(word => Keyword { word })
}
