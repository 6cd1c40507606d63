// Keeps hints beside a statement's tokens while those are worked on. They aren't among them, so a
// hint can't change how its neighbors are read.

import ./line { write_line }
import ./tokens { Hint, Token, are_among }

// A run is the hints that stand together with no token between them, as the line shows them.
pub type Runs {
  leading: Text? = none,  // The run before the first token.
  by_number: Map<Size, Text> = Map(),
}

// Gives each token the number of the run that follows it.
pub fn attach_hints(edit tokens: [Token], hints: [Hint], folds_names: Bool) -> Runs {
  proved require are_among(hints, tokens.size)

  var runs = Runs {}, numbers = Map<Text, Size>()
  for run in hints.chunks_by(hint => hint.follows) {
    text = run.map(hint => write_hint(hint, folds_names)).join(" ")
    if run[0].follows == 0 {
      runs.leading = text
    } else {
      number = numbers.get_or_insert(text, numbers.size + 1)
      tokens[run[0].follows - 1].hint_run = number
      runs.by_number[number] = text
    }
  }

  runs
}

fn write_hint(hint: Hint, folds_names: Bool) -> Text {
  var text = "/*+"
  if not hint.tokens.is_empty() { text.add(" {write_line(hint.tokens, folds_names)}") }
  if hint.is_closed { text.add(" */") }
  text
}

// Puts each run among the tokens, as one symbol.
pub fn Runs.insert_into(self, take tokens: List<Token>) -> List<Token> {
  if @leading is none and @by_number.is_empty() { return tokens }

  var complete = List<Token>()
  if @leading is some(run) { complete.push(symbol_of(run)) }
  for token in tokens {
    complete.push(token)
    if @by_number.get(token.hint_run) is some(run) { complete.push(symbol_of(run)) }
  }

  complete
}

fn symbol_of(run: Str) -> Token { Token { kind: :symbol, text: run, place: :unclear } }
