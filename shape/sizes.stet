// Reads the sizes in a hint, as in SET_VAR(sort_buffer_size = 16M).

import ./lexemes { Lexeme, are_whole }

// Takes the lexemes of a hint's text, and makes one number of each size that follows an =.
pub fn with_sizes(lexemes: [Lexeme], text: [u8]) -> List<Lexeme> {
  claim never panics
  claim terminates
  claim if are_whole(lexemes, text) { are_whole(result, text) }

  // It changes no string, and makes nothing but numbers.
  claim result.filter(lexeme => lexeme.kind is not :word | :number)
    == lexemes.filter(lexeme => lexeme.kind is not :word | :number)
  claim every lexeme in result { lexeme.kind == :number or lexemes.has(lexeme) }

  var sized = List<Lexeme>()
  sized.reserve(lexemes.size)
  for lexeme in lexemes {
    // Unless the table's names start with digits, those were read as a number by themselves.
    is_split = sized.last() is some(last) and last.kind == :number and last.end == lexeme.start
    at = if is_split { sized.size - 1 } else { sized.size }
    start = sized.get(at)?.start else lexeme.start
    follows_equals = sized.get(at - 1) is some(before)
      and before.kind == :symbol
      and text.slice(before.start, before.end) is some(['='])
    if lexeme.kind == :word
        and follows_equals
        and text.slice(start, lexeme.end) is some(word)
        and is_size(word) {
      sized.truncate(at)
      sized.push(Lexeme { kind: :number, start, end: lexeme.end })
    } else {
      sized.push(lexeme)
    }
  }

  sized
}

fn is_size(word: [u8]) -> Bool {
  word.size > 1
    and word[word.size - 1].lower_ascii() is 'k' | 'm' | 'g'
    and word[..word.size - 1].all(byte => byte.is_digit())
}
