// Takes the values out of a statement. This is the last step that sees the statement, so no later
// one can show a value.

import ./lexemes { Lexeme, are_whole }

// Something that was taken out of a statement. `text` is as it was written, with its quotes. A
// number has a minus in front if the signs that it absorbed make it negative.
pub data Value { kind: ValueKind, text: Text }

// A `constant` is a keyword such as NULL. `unclosed` is a quote of any kind that runs to the end of
// the statement, or of a hint.
pub type ValueKind = string | number | constant | parameter | unclosed

// What the later steps may know of a lexeme. A number is told apart, since it can absorb a sign.
pub type Piece = word(Str) | quoted_name(Str) | symbol(Str) | number | value | hint_start | hint_end

// What became of a piece. A `negated` one is a number whose signs made it negative.
pub type Fate = kept | taken | negated

pub fn conceal(statement: Str, lexemes: [Lexeme]) -> List<Piece> {
  proved require are_whole(lexemes, statement)
  claim result.size == lexemes.size
  claim every at in 0..lexemes.size { stands_for(result[at], lexemes[at], statement) }

  lexemes.map(lexeme => match lexeme.kind {
    :word => Piece.word(statement[lexeme.start..lexeme.end])
    :quoted_name => Piece.quoted_name(statement[lexeme.start..lexeme.end])
    :symbol => Piece.symbol(statement[lexeme.start..lexeme.end])
    :number => Piece.number
    :string | :unclosed | :parameter => Piece.value
    :hint_start => Piece.hint_start
    :hint_end => Piece.hint_end
  })
}

pub spec fn stands_for(piece: Piece, lexeme: Lexeme, statement: [u8]) -> Bool {
  match piece {
    :word(text) => lexeme.kind == :word and text.bytes == text_of(lexeme, statement)
    :quoted_name(text) => lexeme.kind == :quoted_name and text.bytes == text_of(lexeme, statement)
    :symbol(text) => lexeme.kind == :symbol and text.bytes == text_of(lexeme, statement)
    :number => lexeme.kind == :number
    :value => lexeme.kind is :string | :unclosed | :parameter
    :hint_start => lexeme.kind == :hint_start
    :hint_end => lexeme.kind == :hint_end
  }
}

pub spec fn text_of(lexeme: Lexeme, statement: [u8]) -> [u8] {
  if lexeme.start <= lexeme.end <= statement.size {
    statement[lexeme.start..lexeme.end]
  } else {
    []
  }
}

pub fn values_of(statement: Str, lexemes: [Lexeme], fates: [Fate]) -> List<Value> {
  require fates.size == lexemes.size
  proved require are_whole(lexemes, statement)
  proved require every at, lexeme in lexemes { not is_hidden(lexeme) or fates[at] == :taken }
  claim result.size == fates.count(fate => fate != :kept)
  claim result.filter(is_verbatim).map(value => value.text.bytes)
    == hidden_texts(lexemes, statement)

  var values = List<Value>()
  for at, lexeme in lexemes {
    invariant values.filter(is_verbatim).map(value => value.text.bytes)
      == hidden_texts(lexemes[..at], statement)

    if fates[at] == :kept { continue }

    text = statement[lexeme.start..lexeme.end]
    kind: ValueKind = match lexeme.kind {
      :string => :string
      :unclosed => :unclosed
      :parameter => :parameter
      :number => :number
      :word | :quoted_name | :symbol | :hint_start | :hint_end => :constant
    }

    values.push(Value { kind, text: if fates[at] == :negated { "-{text}" } else { text } })
  }

  values
}

// A number may gain a sign, and a constant is only a value in some places.
pub spec fn is_verbatim(value: Value) -> Bool { value.kind is :string | :unclosed | :parameter }

spec fn is_hidden(lexeme: Lexeme) -> Bool { lexeme.kind is :string | :unclosed | :parameter }

pub spec fn hidden_texts(lexemes: [Lexeme], statement: [u8]) -> [[u8]] {
  lexemes.filter(is_hidden).map(lexeme => text_of(lexeme, statement))
}
