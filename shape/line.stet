// Writes tokens as one line, with spacing and case that don't depend on how they were written.

import ./tokens { Token }

pub fn write_line(tokens: [Token], folds_names: Bool) -> Text {
  claim not result.has('\n') and not result.has('\r')
  claim every byte in result.bytes { byte >= ' ' and byte != 127 }

  var line = ""
  line.reserve(tokens.size * 8)
  for at, token in tokens {
    if at > 0 and has_space_between(tokens[at - 1], token) { line.push(' ') }

    start = line.size
    if token.kind is :alias(alias) {
      line.push(alias.letter)
      line.add_int(alias.number)
    } else if token.text.bytes.all(byte => byte is ' '..='~') {
      // Nearly every token is like this, and has nothing to decode or escape.
      if token.kind is :keyword(_) {
        for byte in token.text.bytes { line.push(byte.upper_ascii()) }
      } else {
        line.add(token.text)
      }
    } else if token.kind is :keyword(_) {
      for char in token.text.chars { add_char(edit line, char.upper_ascii()) }
    } else {
      for char in token.text.chars { add_char(edit line, char) }
    }

    if token.kind == :name and folds_names { line.lower_from(start) }
  }

  line
}

// A quoted name may hold a line break or a terminal's control codes.
fn add_char(edit line: Text, char: Char) {
  if char.is_unsafe_to_print() {
    line.add("\\u\{{Int(char).hex(1)}}")
  } else {
    line.push_char(char)
  }
}

fn has_space_between(left: Token, right: Token) -> Bool {
  if left.kind is :open | :dot or left.text == "::" { return false }
  if right.kind is :close | :comma | :dot | :semicolon or right.text == "::" { return false }

  is_call = left.may_be_name() and (left.kind is :name | :quoted_name or left.place.wants_operand)
  not (right.kind == :open and (is_call or right.text == "["))
}
