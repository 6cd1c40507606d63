// Splits a statement into lexemes, in three passes. The scanner reads what's outside the hints,
// then all that follows a stray quote is hidden, and then each kept hint's own text is scanned.

import ./dialect { Dialect, is_letter_or_digit }
import ./lexemes { Lexeme, are_whole }
import ./meaning { plain_hint, plain_lexemes, stray_string, with_hints }
import ./scanner { comment_close, hint_mark, scan_from }
import ./sizes { with_sizes }

// Each `hint_start` is followed by the lexemes of its text, and then by a `hint_end` unless it's
// cut off.
pub fn scan(text: [u8], dialect: Dialect) -> List<Lexeme> {
  claim result == plain_lexemes(text, dialect)
  claim are_whole(result, text)

  var outside = scan_from(text, 0, dialect)
  if find_stray_string(outside, text) is some(at) {
    rest = Lexeme { kind: :unclosed, start: outside[at].start, end: text.size }
    outside.truncate(at)
    outside.push(rest)
  }

  proof no_hints_add_nothing(outside, text, dialect)
  if not dialect.conventions.keeps_hints { return outside }

  var lexemes = List<Lexeme>()
  lexemes.reserve(outside.size)
  for lexeme in outside {
    lexemes.push(lexeme)
    if lexeme.kind == :hint_start { lexemes.append(scan_hint(text, lexeme.start, dialect)) }
  }

  lexemes
}

// After the stray quote of 'O'Brien', the later strings are read as words, and the last one's
// closing mark opens a quote. Valid text that was cut off can look the same, and is hidden too.
fn find_stray_string(outside: [Lexeme], text: [u8]) -> Size? {
  claim result == stray_string(outside, text)

  if outside.last()?.kind != :unclosed { return none }

  outside.find_where(
    lexeme => lexeme.kind == :string
      and text.get(lexeme.end) is some(next)
      and is_letter_or_digit(next)
  )
}

proof fn no_hints_add_nothing(outside: [Lexeme], text: [u8], dialect: Dialect) {
  require text.size <= 1 << 48
  claim if every lexeme in outside { lexeme.kind != :hint_start } {
    with_hints(outside, text, dialect) == outside
  }
}

// The text is scanned by itself, so that no quote or comment in it can move the hint's end.
fn scan_hint(text: [u8], start: Size, dialect: Dialect) -> List<Lexeme> {
  proved require start <= text.size and text[start..].starts_with(hint_mark)
  claim result == plain_hint(text, start, dialect)
  claim are_whole(result, text)

  close = comment_close(text, start, dialect)
  end = close else text.size
  var lexemes = scan_from(text[..end], min(start + hint_mark.size, end), dialect)
  lexemes.retain(lexeme => lexeme.kind != :hint_start)
  lexemes = with_sizes(lexemes, text)
  if close is not none { lexemes.push(Lexeme { kind: :hint_end, start: end, end }) }
  lexemes
}
