// The tokens that a statement is read as, and the types that the later steps share with them.

import ./conventions { Role, Usage }
import ./places { Place }

pub data Token {
  kind: Kind,
  text: Str,
  place: Place,
  role: Role = :other,
  was_keyword: Bool = false,       // Whether it's only a name because a dot follows it.
  defines_alias: Bool = false,     // Whether it's an alias, and not just a reference to one.
  is_variable_mark: Bool = false,  // Whether it's the @ of @`v`.

  // The number of the run of hints that follows it. Runs that are shown the same have one number.
  hint_run: Size = no_hints,
}

pub const no_hints = 0

// `follows` is how many of the statement's tokens come before it.
pub data Hint { follows: Size, tokens: List<Token>, is_closed: Bool }

pub spec fn are_among(hints: [Hint], token_count: Int) -> Bool {
  are_in_order(hints) and every hint in hints { hint.follows <= token_count }
}

pub spec fn are_in_order(hints: [Hint]) -> Bool {
  every j in 0..hints.size {
    every i in 0..j { hints[i].follows <= hints[j].follows }
  }
}

pub type Kind =
  | marker
  | keyword(Usage)
  | name
  | quoted_name
  | alias(Alias)
  | open
  | close
  | comma
  | dot
  | semicolon
  | sign
  | symbol
  // A dropped part runs from here to this position. Only `collapse` sees these.
  | gap(Size)

// A range of tokens.
pub data Span { start: Size, end: Size } where start <= end

pub spec fn are_in_line(spans: [Span], end: Int) -> Bool {
  (every span in spans { span.end <= end })
    and every i in 1..spans.size { spans[i - 1].end <= spans[i].start }
}

// A standard name, such as t1.
pub data Alias { letter: Letter, number: Int }
pub type Letter = u8 where 'a' <= it <= 'z'

pub fn Token.may_be_name(self) -> Bool { @kind is :name | :quoted_name | :keyword(:name) }

// FILTER in WITH filter AS (…) follows what looks like an operand, but is a name all the same.
pub fn Token.is_unreserved(self) -> Bool { @may_be_name() or @kind is :keyword(:infix | :postfix) }
