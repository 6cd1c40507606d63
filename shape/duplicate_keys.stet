// Says how an ON DUPLICATE KEY UPDATE differs from the other later parts of a change.

part of clauses

// What a frame knows for that clause. Each field is the number of a query.
data DuplicateKeys {
  // The INSERT's SELECT, which is the last one that wasn't a subquery, even if it had brackets.
  select: Size? = none,

  // The clause itself, if the frame is anywhere inside it.
  update: Size? = none,
}

// Returns what's known inside brackets that open now.
fn DuplicateKeys.in_brackets(self) -> DuplicateKeys { DuplicateKeys { update: @update } }

// Takes what was known inside brackets that held a whole query, as in INSERT INTO t (SELECT …).
fn DuplicateKeys.take_select(edit self, inner: DuplicateKeys) {
  @select = inner.select else @select
}

// The clause keeps the INSERT's table, but reads the columns that the INSERT's SELECT does.
fn Walker.begin_duplicate_key_update(edit self, at: Size) {
  require at < @tokens.size

  select = @frame.duplicate_keys.select else @frame.query
  @begin_query(at, :written)
  @queries[@frame.query].around = select
  @queries[@frame.query].columns_from = select
  @frame.duplicate_keys.update = @frame.query
}

// Whether brackets after this token name a column of the table that's written, as in VALUES(n).
fn DuplicateKeys.opens_written_column(self, before: read Token?) -> Bool {
  @update is not none and before?.role == :rows
}

// The clause may have := in place of =.
fn DuplicateKeys.assigns(self, symbol: Str) -> Bool { @update is not none and symbol == ":=" }

// Nothing begins in the clause's own query but a subquery or a RETURNING. So INSERT(a, 1, 2, 'b')
// is a function there.
fn DuplicateKeys.rules_out(self, keyword: Token, query: Size) -> Bool {
  @update == query and keyword.role is not :select | :named
}

fn Walker.starts_duplicate_key_update(self, at: Size) -> Bool {
  @tokens.slice(at, at + 3) is some(words) and are_duplicate_key_update(words)
}

fn Walker.ends_duplicate_key_update(self, at: Size) -> Bool {
  @tokens.slice(at - 2, at + 1) is some(words) and are_duplicate_key_update(words)
}

// A table needn't have the first two words as keywords.
fn are_duplicate_key_update(words: [Token]) -> Bool {
  [duplicate, key, update] = words else return false
  update.role == :change
    and key.text.equals_no_case_ascii("KEY")
    and duplicate.text.equals_no_case_ascii("DUPLICATE")
}
