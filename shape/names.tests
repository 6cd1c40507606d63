import ./outline { Mention }

fn names_in(text: Str) -> List<(Int, Int)> {
  tokens = text.words().map(word => Token {
    kind: if word.starts_with("\"") { :quoted_name } else { :name },
    text: word,
    place: :operand,
  })

  mentions = List.filled_by(tokens.size, at => Mention {
    at,
    use: :column,
    query: 0,
    clause: :other,
    is_nested: false,
  })

  names_of(tokens, mentions).map(name => (name.word, name.spelling))
}

test names_in {
  ""              => []
  "b a b"         => [(1, 0), (0, 0), (1, 0)]
  `"A" A "a" b A` => [(0, 2), (0, 0), (0, 1), (3, 0), (0, 0)]
}
