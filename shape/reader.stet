// Turns pieces into tokens, with a marker in place of each value.

import ./conventions { Role }
import ./dialect { Dialect }
import ./doubts { may_end_with_column }
import ./places { Place }
import ./tokens { Hint, Kind, Token, are_among, are_in_order }
import ./values { Fate, Piece }

pub data Reading {
  tokens: List<Token>,  // Those outside the hints.
  hints: List<Hint>,
  fates: List<Fate>,  // What became of each piece.
}

type Reader {
  tokens: List<Token> = [],
  place: Place = :operand,     // Where the next token stands.
  brackets: List<Place> = [],  // Where each bracket that's still open stood.
  list_start: Size? = none,    // Where the last select list starts, past words such as DISTINCT.
  scratch: List<u8> = [],
  has_keywords: Bool = true,
  hints: List<Hint> = [],
}

// Whether a minus after this token could be subtraction.
spec fn may_end_operand(token: Token) -> Bool {
  token.kind is :marker | :name | :quoted_name | :close | :keyword(:name | :postfix | :constant)
}

spec fn follows_operand(tokens: [Token], at: Int) -> Bool {
  0 < at <= tokens.size and may_end_operand(tokens[at - 1])
}

// No sign that follows an operand, now or next, stands where it could be absorbed.
spec fn Reader.knows_subtractions(self) -> Bool {
  not (@place.takes_sign and follows_operand(@tokens, @tokens.size))
    and every at, token in @tokens {
      not (token.kind == :sign and token.place.takes_sign and follows_operand(@tokens, at))
    }
}

pub fn read_tokens(pieces: [Piece], dialect: Dialect) -> Reading {
  // A token's text is a marker, or else a whole word, quoted name or symbol.
  claim every token in result.tokens { may_be_shown(token.text, pieces) }
  claim every hint in result.hints {
    every token in hint.tokens { may_be_shown(token.text, pieces) }
  }

  // Each marker has its value.
  claim result.fates.size == pieces.size
  claim markers_in(result.tokens) + markers_in_hints(result.hints)
    == result.fates.count(fate => fate != :kept)
  claim every at in 0..pieces.size { can_become(pieces[at], result.fates[at]) }
  claim are_among(result.hints, result.tokens.size)

  var reader = Reader {}
  reader.tokens.reserve(pieces.size)
  var fates = List<Fate>()
  fates.reserve(pieces.size)
  var outside: Reader? = none  // The statement's reader waits here while a hint has its own.
  for piece in pieces {
    invariant reader.knows_subtractions() and (outside?.knows_subtractions() else true)
    invariant reader.markers() + (outside?.markers() else 0) == fates.count(fate => fate != :kept)
    invariant reader.shows_only(pieces) and (outside?.shows_only(pieces) else true)
    invariant are_among(reader.hints, reader.tokens.size)
    invariant if outside is some(statement) {
      reader.hints.size == 0 and are_among(statement.hints, statement.tokens.size)
    }

    fates.push(match piece {
      :value => reader.add_marker()
      :number => reader.add_number()
      :word(text) => reader.add_word(text, dialect)
      :quoted_name(text) => reader.add_quoted_name(text, dialect)
      :symbol(text) => reader.add_symbol(text, dialect)
      :hint_start => {
        if outside is none {
          outside = replace(edit reader, Reader { has_keywords: false })
        }

        :kept
      }
      :hint_end => {
        if outside.take() is some(statement) { reader.end_hint(statement, is_closed: true) }
        :kept
      }
    })
  }

  if outside.take() is some(statement) { reader.end_hint(statement, is_closed: false) }
  while reader.tokens.last()?.kind == :semicolon { _ = reader.tokens.pop() }
  move_back(edit reader.hints, reader.tokens.size)

  Reading { tokens: take reader.tokens, hints: take reader.hints, fates }
}

// Goes back to reading the statement, and makes a hint of what was read since.
fn Reader.end_hint(edit self, take statement: Reader, is_closed: Bool) {
  inside = replace(edit self, statement)
  @hints.push(Hint { follows: @tokens.size, tokens: take inside.tokens, is_closed })
}

// A hint stays when the signs or the semicolons before it go, and leave only `count` tokens.
fn move_back(edit hints: [Hint], count: Size) {
  claim hints.size == (old hints).size
  claim every at in 0..hints.size { identical(hints[at].tokens, (old hints)[at].tokens) }
  claim markers_in_hints(hints) == markers_in_hints(old hints)
  claim if are_in_order(old hints) { are_among(hints, count) }

  for at in reverse 0..hints.size {
    if hints[at].follows <= count { break }
    hints[at].follows = count
  }
}

spec fn markers_in(tokens: [Token]) -> Int { tokens.count(token => token.kind == :marker) }

spec fn markers_in_hints(hints: [Hint]) -> Int { hints.sum(hint => markers_in(hint.tokens)) }

spec fn Reader.markers(self) -> Int { markers_in(@tokens) + markers_in_hints(@hints) }

spec fn Reader.shows_only(self, pieces: [Piece]) -> Bool {
  (every token in @tokens { may_be_shown(token.text, pieces) }) and every hint in @hints {
    every token in hint.tokens { may_be_shown(token.text, pieces) }
  }
}

spec fn may_be_shown(text: Str, pieces: [Piece]) -> Bool {
  text == "?" or any piece in pieces {
    piece is :word(shown) | :quoted_name(shown) | :symbol(shown) and shown == text
  }
}

spec fn can_become(piece: Piece, fate: Fate) -> Bool {
  match piece {
    :value => fate == :taken
    :number => fate != :kept
    :word(_) => fate != :negated
    :quoted_name(_) | :symbol(_) | :hint_start | :hint_end => fate == :kept
  }
}

fn Reader.add(edit self, kind: Kind, text: Str, next: Place, role: Role = :other) -> Fate {
  from text

  @tokens.push(Token { kind, text, place: @place, role })
  @place = next
  if kind == :marker { :taken } else { :kept }
}

fn Reader.add_marker(edit self) -> Fate { @add(:marker, "?", @place.after_operand()) }

// Every sign is absorbed, since x = - -5 and x = - 5 differ only in a value.
fn Reader.add_number(edit self) -> Fate {
  proved require @knows_subtractions()
  claim @knows_subtractions()

  // The marker takes the place of nothing but signs, and never of one that follows an operand.
  spec before = old @tokens
  claim 1 <= @tokens.size <= before.size + 1
    and @tokens[..@tokens.size - 1] == before[..@tokens.size - 1]
  claim every at in @tokens.size - 1..before.size {
    before[at].kind == :sign and not follows_operand(before, at)
  }

  var is_negative = false
  while @tokens.last() is some(last) and last.kind == :sign and last.place.takes_sign {
    if last.text == "-" { is_negative = not is_negative }
    @place = last.place
    _ = @tokens.pop()
  }

  move_back(edit @hints, @tokens.size)
  _ = @add_marker()
  if is_negative { :negated } else { :taken }
}

fn Reader.add_word(edit self, text: Str, dialect: Dialect) -> Fate {
  from text

  // After a dot, even a reserved word is a name, as in t.order.
  is_name = not @has_keywords or @tokens.last()?.kind == :dot
  found = if is_name { none } else { dialect.keyword(text, edit @scratch) }
  keyword = found else return @add(:name, text, @place.after_operand())

  // A keyword whose usage is :hint is one like SQL_CACHE, and has nothing to do with /*+ … */.
  starts_list = @list_start == @tokens.size
  if keyword.role == :select or (starts_list and keyword.usage is :prefix | :hint) {
    @list_start = @tokens.size + 1
  }

  match keyword.usage {
    :constant if @place.takes_constant() => @add_marker()
    :infix | :postfix if @place.wants_operand => @add(:keyword(:name), text, @place.after_operand())
    :hint if not starts_list => @add(:keyword(:name), text, @place.after_operand())
    usage => @add(:keyword(usage), text, @place.after_keyword(usage), keyword.role)
  }
}

fn Reader.add_quoted_name(edit self, text: Str, dialect: Dialect) -> Fate {
  from text

  // The two tokens of @`v` are one operand, whose name is neither a column nor an alias.
  if edit @tokens.last() is some(last)
      and last.kind == :name
      and last.text.bytes.all(byte => dialect.conventions.variable_marks.bytes.has(byte)) {
    last.is_variable_mark = true
    @place = last.place
  }

  @add(:quoted_name, text, @place.after_operand())
}

fn Reader.add_symbol(edit self, text: Str, dialect: Dialect) -> Fate {
  from text

  kind = symbol_kind(text)
  if kind == :open { @brackets.push(place_of_brackets(@place)) }
  if kind == :sign and @place.takes_sign and may_end_with_column(@tokens, dialect, edit @scratch) {
    @place = :unclear
  }

  // A word before a dot is a name too, as in first.id.
  if kind == :dot and edit @tokens.last() is some(last) and last.kind is :keyword(_) {
    last.kind = :name
    last.role = :other
    last.was_keyword = true
  }

  next: Place = match kind {
    :close => @brackets.pop()?.after_operand() else :unclear
    :symbol => @place.after_symbol(text, dialect.conventions.operator_symbols)
    else => :operand
  }

  @add(kind, text, next)
}

// Brackets straight after an operand are part of it, as in f(x) and a[1].
fn place_of_brackets(place: Place) -> Place {
  if place == :ended { :operand } else { place }
}

table symbol_kind(text: Str) -> Kind {
  "(" or "[" => :open
  ")" or "]" => :close
  ","        => :comma
  "."        => :dot
  ";"        => :semicolon
  "+" or "-" => :sign
  else       => :symbol
}
