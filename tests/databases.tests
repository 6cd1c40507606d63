// Compares each ready-made table with a plain reader of that database's quotes and comments. The
// proofs say that a table is followed, and only this says that it's the right table.

import queryshape { Dialect, fingerprint }
import random
import ./helpers {
  mysql, mysql_dialect, postgres_dialect, sqlite, sqlite_dialect, standard_dialect,
}

type Database = standard | postgres | mysql | sqlite

table dialect_of(database: Database) -> Dialect {
  :standard => standard_dialect
  :postgres => postgres_dialect
  :mysql    => mysql_dialect
  :sqlite   => sqlite_dialect
}

table string_marks(database: Database) -> Str {
  :standard => "' N' X' B' U&'"
  :postgres => "' N' X' B' U&' E'"
  :mysql    => "' N' X' B' \""
  :sqlite   => "' X'"
}

table name_marks(database: Database) -> Str {
  :standard or :postgres => "\" U&\""
  :mysql                 => "`"
  :sqlite                => "\" ` ["
}

// Counts each z that's outside the strings and comments.
type Reader {
  database: Database,
  rest: Str,
  is_in_code: Bool = false,
  shown: Int = 0,
  strings: List<Text> = [],
  is_unclosed: Bool = false,

  // What `shown` and `strings` would be if the first string that runs into a z took all the rest.
  if_stray: (Int, List<Text>)? = none,
}

fn Reader.skip(edit self, mark: Str) -> Bool {
  @rest = @rest.strip_prefix(mark) else return false
  true
}

fn Reader.skip_byte(edit self) { @rest = @rest[min(1, @rest.size)..] }

fn Reader.skip_any(edit self, choices: Str) -> Text? {
  for mark in choices.words() {
    if @skip(mark) { return mark }
  }

  none
}

fn Reader.skip_comment(edit self) -> Bool {
  (is_mysql, is_standard) = (@database == :mysql, @database is :standard | :postgres)
  has_space = not (@rest.get(2) is some(byte) and byte > ' ')
  if is_mysql and @skip_any("/*! /*M!") is not none {
    @is_in_code = true
  } else if @is_in_code and @skip("*/") {
    @is_in_code = false
  } else if ((has_space or not is_mysql) and @skip("--")) or (is_mysql and @skip("#")) {
    while not (@rest.is_empty() or @skip("\n") or (is_standard and @skip("\r"))) { @skip_byte() }
  } else if @skip("/*") {
    var depth = 1
    while depth > 0 and not @rest.is_empty() {
      if @skip("*/") {
        depth -= 1
      } else if is_standard and @skip("/*") {
        depth += 1
      } else {
        @skip_byte()
      }
    }
  } else {
    return false
  }

  true
}

// Returns whether the quote was closed.
fn Reader.skip_quoted(edit self, close: Str, has_backslashes: Bool) -> Bool {
  while not @rest.is_empty() {
    if @skip(close) {
      if close is "]" | "$$" or not @skip(close) { return true }
    } else {
      if has_backslashes { _ = @skip("\\") }
      @skip_byte()
    }
  }

  false
}

fn Reader.step(edit self) {
  if @skip_comment() { return }

  start = @rest
  var is_hidden = true, is_closed = true
  if @skip_any(string_marks(@database)) is some(mark) {
    is_closed = @skip_quoted(mark.last_bytes(1), @database == :mysql or mark == "E'")
  } else if @database == :postgres and @skip("$$") {
    is_closed = @skip_quoted("$$", false)
  } else if @skip_any(name_marks(@database)) is some(mark) {
    is_closed = @skip_quoted(if mark == "[" { "]" } else { mark.last_bytes(1) }, false)
    is_hidden = not is_closed
  } else {
    @skip_byte()
    is_hidden = false
  }

  if @is_in_code { return }

  @is_unclosed = not is_closed
  if is_hidden and @rest.starts_with("z") and @if_stray is none {
    @if_stray = (@shown, @strings + ["{start}"])
  }

  text = start[..start.size - @rest.size]
  if is_hidden { @strings.push(text) } else { @shown += text.count("z") }
}

fn expect_read_alike(statement: Str, database: Database) {
  var reader = Reader { database, rest: statement }
  while not reader.rest.is_empty() { reader.step() }

  // joined_strings.tests has the strings that may continue an E string.
  earlier = reader.strings.first_items(max(reader.strings.size - 1, 0))
  if earlier.any(string => string.starts_with("E")) { return }

  shape = fingerprint(statement, dialect_of(database))
  strings = shape.values.filter(value => value.kind != :parameter).map(value => value.text)
  stray = if reader.is_unclosed { reader.if_stray } else { none }
  expected = stray else (reader.shown, reader.strings)
  expect (statement, (shape.line.count("z"), strings)) == (statement, expected)
}

const openers: List<Text> = [
  "/*", "/*!", "/*M!", "--", "-- ", "#", "'", " N'", " X'", " B'", " U&'", " E'", "\"", " U&\"",
  "`", "[", "$$",
]

const marks = openers
  + ["*/", "\n", "\r", "]", "]]", "''", "\"\"", "``", "\\", "\\'", "\\\"", "\\`"]
  + ["'z ", "\"z ", "`z "]

test "each quote and comment ends where its database ends it, whatever is inside" {
  (database, opener) = (each(Database.all), each(openers))
  for first in marks {
    for second in marks {
      expect_read_alike("{opener}{first} z {second} z */ z ' z \n z", database)
    }
  }
}

test "quotes and comments in any order are read as their database reads them" (seed: u64) {
  var rng = random.new(seed)
  parts = marks + [" z ", " z ", " z ", "*/"]
  statement = List.filled_by(rng.below(16), _ => parts[rng.below(parts.size)]).join("")
  expect_read_alike(statement, each(Database.all))
}

expect mysql("SELECT 1 /*M! , 'a*/secret' */") == "SELECT ?"

expect fingerprint("SELECT 1 /*M! , 'a*/secret' */", mysql_dialect).values.map(value => value.text)
  == ["1"]

expect sqlite("SELECT /* /* */ 'a*/secret'") == "SELECT ?"
