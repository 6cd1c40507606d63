// Finds the signs that seem to begin a number, but may follow a column that's named like a keyword.

import ./dialect { Dialect }
import ./tokens { Token }

// Whether the keyword that `tokens` end with may be a column. One doubt leads to another: if DO
// begins DO offset BETWEEN filter - 1, then each word after it was taken for what it isn't.
pub fn may_end_with_column(tokens: [Token], dialect: Dialect, edit scratch: List<u8>) -> Bool {
  if not (tokens.last()?.kind is some(:keyword(usage)) and usage != :negation) { return false }

  for at, token in reverse tokens {
    usage = if token.kind is :keyword(_) {
      dialect.keyword(token.text, edit scratch)?.usage
    } else {
      none
    }

    // FILTER raises no doubt in WHERE filter BETWEEN -1, where it was already taken for a column.
    is_column = token.kind == :keyword(:name) and usage != :name
    phrases = dialect.conventions.doubtful_phrases
    if not is_column and phrases.any(phrase => ends_with_phrase(tokens[..=at], phrase)) {
      return true
    }

    if usage is not some(:infix | :negation) { return false }

    // If that symbol is an operator then this word is a name, as in a ? offset - 1.
    if token.place == :after_unknown { return true }
  }

  false
}

fn ends_with_phrase(tokens: [Token], phrase: Str) -> Bool {
  var start: Size = tokens.size, rest: Str? = phrase
  while rest is some(words) {
    decreases start

    (before, last) = words.cut_last(' ')
    word = last else before
    rest = if last is none { none } else { before }
    if word == "_" { return rest is none and may_follow_operand(tokens, start) }

    start = start_of(word, tokens[..start]) else return false
  }

  tokens.get(start - 1)?.kind != :dot
}

// Returns where one word of a phrase starts, if `tokens` end with it.
fn start_of(word: Str, tokens: [Token]) -> Size? {
  claim if result is some(start) { start < tokens.size }

  last = try tokens.last()
  if word != "()" {
    return if last.text.equals_no_case_ascii(word) { tokens.size - 1 } else { none }
  }

  if last.kind != :close { return none }

  start = try tokens[..tokens.size - 1].find_last_where(token => token.kind is :open | :close)
  if tokens[start].kind == :open { start } else { none }
}

fn may_follow_operand(tokens: [Token], at: Size) -> Bool {
  starts_statement = tokens.get(at - 1)?.kind is none | some(:semicolon)
  starts_statement or tokens.get(at)?.place.wants_operand == false
}
