import ./outline { Mention }

// A name in `aliases` is defined by its last mention.
fn names_in(text: Str, aliases: [Str] = []) -> List<(Int, Int)> {
  words = text.words().list()
  tokens = words.map(word => Token {
    kind: if word.starts_with("\"") { :quoted_name } else { :name },
    text: word,
    place: :operand,
  })

  mentions = List.filled_by(tokens.size, at => Mention {
    at,
    use: if aliases.any(alias => words.find_last_where(word => word == alias) == at) {
      :column_alias
    } else {
      :column
    },
    query: 0,
    clause: :other,
    is_nested: false,
  })

  names_of(tokens, mentions).map(name => (name.word, name.spelling))
}

expect names_in("") == []
expect names_in("b a b") == [(0, 0), (1, 0), (0, 0)]
expect names_in(`"A" A "a" b A`) == [(0, 2), (0, 0), (0, 1), (1, 0), (0, 0)]
expect names_in("a b c C b", ["b", "C"]) == [(2, 0), (1, 0), (0, 0), (0, 1), (1, 0)]
