// What a statement is split into: its words, names, symbols and values, each by its position.

// An unclosed quote is never a name, since there may be strings in the text that it takes in.
// `hint_start` and `hint_end` only say where a hint that's kept opens and closes.
pub type Kind =
  | word
  | quoted_name
  | symbol
  | number
  | string
  | parameter
  | unclosed
  | hint_start
  | hint_end

pub data Lexeme { kind: Kind, start: Size, end: Size }

// No lexeme begins or ends inside a character.
pub spec fn are_whole(lexemes: [Lexeme], text: [u8]) -> Bool {
  every lexeme in lexemes {
    lexeme.start <= lexeme.end
      and is_beside_ascii(text, lexeme.start)
      and is_beside_ascii(text, lexeme.end)
  }
}

pub spec fn is_beside_ascii(text: [u8], at: Int) -> Bool {
  at == 0 or at == text.size or (0 < at < text.size and (text[at - 1] < 128 or text[at] < 128))
}
