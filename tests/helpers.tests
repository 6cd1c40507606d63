import queryshape { Conventions, Dialect, fingerprint }

pub const postgres_dialect = dialect_of(Conventions.postgres())
pub const mysql_dialect = dialect_of(Conventions.mysql())
pub const sqlite_dialect = dialect_of(Conventions.sqlite())
pub const standard_dialect = dialect_of(Conventions.standard())

fn dialect_of(conventions: Conventions) -> Dialect {
  Dialect.new(conventions) catch e { panic("{e}") }
}

pub fn postgres(statement: Str) -> Text { fingerprint(statement, postgres_dialect).line }
pub fn mysql(statement: Str) -> Text { fingerprint(statement, mysql_dialect).line }
pub fn sqlite(statement: Str) -> Text { fingerprint(statement, sqlite_dialect).line }

pub fn values(statement: Str) -> List<Text> {
  fingerprint(statement, postgres_dialect).values.map(value => "{value.kind.name} {value.text}")
}

// For comparing lines apart from their spaces and their case.
pub fn squeezed(line: Str) -> Text { line.replace(" ", "").lower_ascii() }
