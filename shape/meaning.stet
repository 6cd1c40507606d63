// Says what a table means, for the claims about the scanner. It reads the table as the user wrote
// it, and none of the indexes that a Dialect keeps.

import ./conventions { Conventions }
import ./dialect { Opener }

// The table's quotes and comments, without those that were replaced.
pub spec fn rows_of(conventions: Conventions) -> [Opener] { current_rows(all_rows(conventions)) }

spec fn all_rows(conventions: Conventions) -> [Opener] {
  conventions.quotes.map(quote => Opener.quote(quote))
    + conventions.comments.map(comment => Opener.comment(comment))
}

// A row replaces each earlier one that has the same opening mark.
pub spec fn current_rows(rows: [Opener]) -> [Opener] {
  claim every row in result { rows.has(row) }

  last = rows.last() else return []
  earlier = current_rows(rows[..rows.size - 1])
  earlier.filter(row => not row.open().bytes.equals_no_case_ascii(last.open())) + [last]
}

// Whether `rest` begins with the row's opening mark, and with a space after it if it needs one.
pub spec fn opens(row: Opener, rest: [u8]) -> Bool {
  size = row.open().size
  has_space = size >= rest.size or rest[size] <= ' ' or rest[size] == 127
  rest.starts_with_no_case_ascii(row.open())
    and (has_space or not (row is :comment(comment) and comment.needs_space))
}

// Of the rows that `rest` begins with, the one with the longest mark.
pub spec fn longest_row(rows: [Opener], rest: [u8]) -> Opener? {
  claim match result {
    some(row) => rows.has(row) and opens(row, rest) and every other in rows {
      not opens(other, rest) or other.open().size <= row.open().size
    }
    none => every row in rows { not opens(row, rest) }
  }

  last = rows.last() else return none
  earlier = longest_row(rows[..rows.size - 1], rest)
  is_longest = not (earlier is some(row) and row.open().size >= last.open().size)
  if is_longest and opens(last, rest) { last } else { earlier }
}

pub spec fn row_at(conventions: Conventions, rest: [u8]) -> Opener? {
  longest_row(rows_of(conventions), rest)
}
