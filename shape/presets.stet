// Ready-made tables for common databases.

part of conventions

const single_quotes = Quote { open: "'", close: "'" }
const double_quoted_names = Quote { open: "\"", close: "\"", holds: :name }
const backquoted_names = Quote { open: "`", close: "`", holds: :name }
const common_operators: List<Text> = ["<=", ">=", "<>", "!=", "||", "<<", ">>", "->", "->>"]

// No number ever follows the first three. A window's frame may begin with a column, but there
// BETWEEN is always the keyword.
const common_doubts: List<Text> = ["COLLATE", "FILTER", "OVER"]
  + ["( GROUPS", "( RANGE", "( ROWS", "_ GROUPS", "_ RANGE", "_ ROWS"].flat_map(
    frame => ["BY", "ESCAPE", "OFFSET"].map(word => "{frame} {word}")
  )

const trim_doubts: List<Text> = ["TRIM ( BOTH", "TRIM ( LEADING", "TRIM ( TRAILING"]

// Standard SQL, with ? and :name as parameters. Start from this one to describe another database.
pub fn Conventions.standard() -> Conventions {
  Conventions {
    keywords: common_keywords(),
    quotes: with_prefixes(single_quotes, ["", "N", "X", "B", "U&"])
      + with_prefixes(double_quoted_names, ["", "U&"]),
    comments: [
      Comment { open: "--", ends_at_return: true },
      Comment { open: "/*", close: "*/", holds: :comments },
    ],
    operators: common_operators + ["::", ":=", "=>"],
    doubtful_phrases: common_doubts
      + trim_doubts
      + ["AT TIME ZONE", "_ PASSING", "_ PLACING", "_ RETURN"]
      + [
        "XMLPARSE ( CONTENT",
        "XMLPARSE ( DOCUMENT",
        "XMLSERIALIZE ( CONTENT",
        "XMLSERIALIZE ( DOCUMENT",
      ],
    parameter_marks: "?:",
  }
}

// PostgreSQL, with standard_conforming_strings on, as it is by default.
pub fn Conventions.postgres() -> Conventions {
  standard = Conventions.standard()
  escaped = Quote { open: "E'", close: "'", has_backslashes: true, can_continue: true }
  operators = "~* !~ !~* ~~ ~~* !~~ !~~* @> <@ && @@ @? ?| ?& #> #>> #- <-> <=> <#> <<= >>= -|- ^@"
  Conventions {
    ..standard,
    keywords: standard.keywords
      + Keyword.list("KEYS NORMALIZED OBJECT SCALAR SIMILAR TEMP TEMPORARY UNLOGGED")
      + Keyword.list("ASYMMETRIC SYMMETRIC VARIADIC", :prefix)
      + Keyword.list("ILIKE OVERLAPS", :infix)
      + Keyword.list("ISNULL NOTNULL", :postfix),
    quotes: standard.quotes + [escaped],
    has_dollar_quotes: true,
    operators: standard.operators + operators.words().map(operator => "{operator}"),
    operator_symbols: "#@",
    doubtful_phrases: standard.doubtful_phrases + ["LIMIT ALL", "OPERATOR ()"],
    parameter_marks: "$",
    name_symbols: "$",
  }
}

// MySQL and MariaDB, without ANSI_QUOTES or NO_BACKSLASH_ESCAPES, as they are by default.
pub fn Conventions.mysql() -> Conventions {
  Conventions {
    keywords: common_keywords()
      + Keyword.list("DUPLICATE FORCE LOCK MODE OUTFILE QUICK SOUNDS USE")
      + Keyword.list("DELAYED IGNORE LOW_PRIORITY", :name, :modifier)
      + Keyword.list(mysql_units)
      + Keyword.list("TIMESTAMPADD TIMESTAMPDIFF", :name, :label)
      + Keyword.list("BINARY DISTINCTROW DIV HIGH_PRIORITY INTERVAL MOD RETURN XOR", :prefix)
      + Keyword.list("SQL_BIG_RESULT SQL_BUFFER_RESULT SQL_CACHE SQL_CALC_FOUND_ROWS", :hint)
      + Keyword.list("SQL_NO_CACHE SQL_SMALL_RESULT", :hint)
      + Keyword.list("STRAIGHT_JOIN", :prefix, :join)
      + Keyword.list("REGEXP RLIKE", :infix)
      + Keyword.list("VALUE", :name, :rows),
    quotes: with_prefixes(Quote { ..single_quotes, has_backslashes: true }, ["", "N", "X", "B"])
      + [Quote { open: "\"", close: "\"", has_backslashes: true }, backquoted_names],
    comments: [
      Comment { open: "--", needs_space: true },
      Comment { open: "#" },
      Comment { open: "/*", close: "*/" },
      Comment { open: "/*!", close: "*/", holds: :code },
      Comment { open: "/*M!", close: "*/", holds: :code },
    ],
    operators: common_operators + ["<=>", "&&", ":="],
    doubtful_phrases: common_doubts
      + trim_doubts
      + ["_ DO", "THEN DO", "ELSE DO", "IF", "ELSEIF", "WHILE", "_ UNTIL"]
      + ["SCHEDULE AT", "SCHEDULE EVERY", "_ STARTS", "_ ENDS"]
      + ["KILL", "KILL CONNECTION", "KILL QUERY", "LOGS BEFORE"]
      + ["COLLATE BINARY", "SQL_BUFFER_RESULT", "SQL_CACHE", "SQL_NO_CACHE"],
    parameter_marks: "?",
    variable_marks: "@",
    name_symbols: "$",
    names_start_with_digits: true,
    has_digit_separators: false,
    list_functions: ["ELT", "FIELD"],
    loose_operators: ["XOR", ":=", "||", "&&"],
  }
}

// SQLite, with double quotes for names only.
pub fn Conventions.sqlite() -> Conventions {
  bracketed_names = Quote { open: "[", close: "]", holds: :name, has_doubling: false }
  Conventions {
    keywords: common_keywords()
      + Keyword.list("INDEXED PRAGMA")
      + Keyword.list("ABORT FAIL IGNORE", :name, :modifier)
      + Keyword.list("GLOB MATCH REGEXP", :infix)
      + Keyword.list("ISNULL NOTNULL", :postfix),
    quotes: with_prefixes(single_quotes, ["", "X"])
      + [double_quoted_names, backquoted_names, bracketed_names],
    comments: [Comment { open: "--" }, Comment { open: "/*", close: "*/" }],
    operators: common_operators + ["=="],
    doubtful_phrases: common_doubts
      + ["_ ATTACH", "ATTACH DATABASE", "_ DETACH", "DETACH DATABASE"],
    parameter_marks: "?:@$",
    name_symbols: "$",
  }
}

fn with_prefixes(quote: Quote, prefixes: [Str]) -> List<Quote> {
  prefixes.map(prefix => Quote { ..quote, open: "{prefix}{quote.open}" })
}

// A word is only a prefix here if all four databases reserve it.
fn common_keywords() -> List<Keyword> {
  Keyword.list(plain_words)
    + Keyword.list("ALL AND CASE DISTINCT ELSE OR THEN TO WHEN", :prefix)
    + Keyword.list("BETWEEN DEFAULT ESCAPE FILTER LIKE", :infix)
    + Keyword.list("COLLATE OVER", :infix, :label)
    + Keyword.list("EXTRACT", :name, :label)
    + Keyword.list("BY", :infix, :phrase)
    + Keyword.list("FOLLOWING PRECEDING ROW", :name, :phrase)
    + Keyword.list("END ORDINALITY", :postfix)
    + Keyword.list("FALSE NULL TRUE", :constant)
    + Keyword.list("IS", :test)
    + Keyword.list("NOT", :negation)
    + Keyword.list("IN", :prefix, :list)
    + Keyword.list("ARRAY", :name, :list)
    + Keyword.list("VALUES", :name, :rows)
    + Keyword.list("AS", :prefix, :alias)
    + Keyword.list("WITH", :name, :named)
    + Keyword.list("SELECT", :prefix, :select)
    + Keyword.list("RETURNING", :infix, :select)
    + Keyword.list("CONFLICT INSERT MERGE UPDATE", :name, :change)
    + Keyword.list("DELETE OF", :name, :targets)
    + Keyword.list("GRANT REVOKE", :name, :privileges)
    + Keyword.list("FROM", :prefix, :tables)
    + Keyword.list("INTO", :prefix, :destination)
    + Keyword.list("JOIN", :prefix, :join)
    + Keyword.list("LATERAL ONLY REPLACE ROLLBACK TABLE", :name, :modifier)
    + Keyword.list("USING", :prefix, :using)
    + Keyword.list("ON", :option, :condition)
    + Keyword.list("GROUP", :name, :grouping)
    + Keyword.list("HAVING", :prefix, :grouping)
    + Keyword.list("ORDER", :name, :sorting)
    + Keyword.list("WHERE", :prefix, :clause)
    + Keyword.list("FOR LIMIT OFFSET", :infix, :clause)
    + Keyword.list("DO FETCH SET WINDOW", :name, :clause)
    + Keyword.list("EXCEPT INTERSECT UNION", :name, :compound)
}

// If these weren't keywords, the unit of SELECT a + INTERVAL 1 WEEK would look like an alias.
const mysql_units = """
  DAY_HOUR DAY_MICROSECOND DAY_MINUTE DAY_SECOND HOUR_MICROSECOND HOUR_MINUTE HOUR_SECOND MICROSECOND
  MINUTE_MICROSECOND MINUTE_SECOND QUARTER SECOND_MICROSECOND WEEK YEAR_MONTH
  """

const plain_words = """
  ADD ALTER ANALYZE ANY ASC AT BEGIN CALL CASCADE CAST CHARACTER CHECK COLUMN COMMIT CONSTRAINT
  CREATE CROSS CURRENT CURRENT_DATE CURRENT_TIME CURRENT_TIMESTAMP DATE DAY DESC DROP EXISTS EXPLAIN
  FIRST FOREIGN FULL HOUR IF INDEX INNER INTERVAL KEY LAST LEFT LOCAL LOCKED MATCHED MATERIALIZED
  MINUTE MONTH NATURAL NEXT NOTHING NOWAIT NULLS OUTER OVERRIDING PARTITION PRECISION PRIMARY RANGE
  RECURSIVE REFERENCES RELEASE REPEATABLE RIGHT ROWS SAVEPOINT SECOND SHARE SHOW SKIP SOME START
  TABLESAMPLE TIME TIMESTAMP TRANSACTION TRUNCATE UNBOUNDED UNIQUE UNKNOWN VARYING VIEW WITHIN
  WITHOUT YEAR ZONE
  """
