// The dialects and the helpers that the tests share.

import queryshape { Conventions, Dialect, fingerprint }
import random

pub const postgres_dialect = dialect_of(Conventions.postgres())
pub const mysql_dialect = dialect_of(Conventions.mysql())
pub const sqlite_dialect = dialect_of(Conventions.sqlite())
pub const standard_dialect = dialect_of(Conventions.standard())

pub const postgres_with_parts = with_parts(Conventions.postgres())
pub const mysql_with_parts = with_parts(Conventions.mysql())
pub const sqlite_with_parts = with_parts(Conventions.sqlite())

pub fn with_parts(conventions: Conventions) -> Dialect {
  dialect_of(Conventions { ..conventions, collapses_parts: true })
}

pub const postgres_with_hints = with_hints(Conventions.postgres())
pub const mysql_with_hints = with_hints(Conventions.mysql())
pub const mysql_with_both = with_hints(Conventions { ..Conventions.mysql(), collapses_parts: true })

pub fn with_hints(conventions: Conventions) -> Dialect {
  dialect_of(Conventions { ..conventions, keeps_hints: true })
}

fn dialect_of(conventions: Conventions) -> Dialect {
  Dialect.new(conventions) catch e { panic("{e}") }
}

// These return a statement's line, with the table that they name. "collapsed" means that
// `collapses_parts` is on, and "hinted" that `keeps_hints` is.
pub fn postgres(statement: Str) -> Text { fingerprint(statement, postgres_dialect).line }
pub fn mysql(statement: Str) -> Text { fingerprint(statement, mysql_dialect).line }
pub fn sqlite(statement: Str) -> Text { fingerprint(statement, sqlite_dialect).line }

pub fn collapsed_postgres(statement: Str) -> Text {
  fingerprint(statement, postgres_with_parts).line
}

pub fn collapsed_mysql(statement: Str) -> Text { fingerprint(statement, mysql_with_parts).line }

pub fn hinted_postgres(statement: Str) -> Text { fingerprint(statement, postgres_with_hints).line }
pub fn hinted_mysql(statement: Str) -> Text { fingerprint(statement, mysql_with_hints).line }

pub fn collapsed_hinted_mysql(statement: Str) -> Text {
  fingerprint(statement, mysql_with_both).line
}

pub fn expect_nothing_lost(statement: Str) {
  expect collapsed_postgres(statement) == postgres(statement)
}

pub fn values(statement: Str, dialect: Dialect = postgres_dialect) -> List<Text> {
  fingerprint(statement, dialect).values.map(value => "{value.kind.name} {value.text}")
}

// For comparing lines apart from their spaces and their case.
pub fn squeezed(line: Str) -> Text { line.replace(" ", "").lower_ascii() }

pub fn pick(edit rng: random.Rng, choices: [Text]) -> Text { choices[rng.below(choices.size)] }
