// Turns lexemes into tokens, and takes the values out. This is the last step that sees the
// statement, so no later one can show a value.

import ./dialect { Dialect }
import ./scan { Lexeme, scan }

// Something that was taken out of a statement. `text` is as it was written, with its quotes.
pub data Value { kind: ValueKind, text: Text }

// `unclosed` is a quote of any kind that runs to the end of the statement.
pub type ValueKind = string | number | parameter | unclosed

pub data Token { kind: Kind, text: Str }

pub type Kind =
  | marker
  | keyword
  | name
  | quoted_name
  | open
  | close
  | comma
  | dot
  | semicolon
  | symbol

type Reader { tokens: List<Token> = [], values: List<Value> = [], scratch: List<u8> = [] }

pub fn read_tokens(statement: Str, dialect: Dialect) -> (List<Token>, List<Value>) {
  lexemes = scan(statement, dialect)
  var reader = Reader {}
  reader.tokens.reserve(lexemes.size)
  for lexeme in lexemes {
    text = statement[lexeme.start..lexeme.end]
    match lexeme.kind {
      :string => reader.add_value(:string, text)
      :unclosed => reader.add_value(:unclosed, text)
      :parameter => reader.add_value(:parameter, text)
      :number => reader.add_value(:number, text)
      :word => reader.add_word(text, dialect)
      :quoted_name => reader.tokens.push(Token { kind: :quoted_name, text })
      :symbol => reader.tokens.push(Token { kind: symbol_kind(text), text })
    }
  }

  while reader.tokens.last()?.kind == :semicolon { _ = reader.tokens.pop() }

  (take reader.tokens, take reader.values)
}

fn Reader.add_value(edit self, kind: ValueKind, take text: Text) {
  @tokens.push(Token { kind: :marker, text: "?" })
  @values.push(Value { kind, text })
}

// After a dot, even a reserved word is a name, as in t.order.
fn Reader.add_word(edit self, text: Str, dialect: Dialect) {
  from text

  is_keyword = @tokens.last()?.kind != :dot and dialect.keyword(text, edit @scratch) is not none
  @tokens.push(Token { kind: if is_keyword { :keyword } else { :name }, text })
}

table symbol_kind(text: Str) -> Kind {
  "(" or "[" => :open
  ")" or "]" => :close
  ","        => :comma
  "."        => :dot
  ";"        => :semicolon
  else       => :symbol
}
