// Gives aliases standard names, in order of appearance.

import ./outline { Mention, find_mentions }
import ./tokens { Alias, Token }

pub fn rename_aliases(take tokens: List<Token>) -> List<Token> {
  mentions = find_mentions(tokens)
  if not mentions.any(mention => mention.use == :table_alias) { return tokens }

  keys = mentions.map(mention => key_of(tokens[mention.at]))
  rename(edit tokens, mentions, keys, find_table_aliases(mentions, keys), 't')
  with_every_as(tokens, mentions)
}

// An alias is the same one whatever its case, and with or without quotes.
fn key_of(token: Token) -> Text {
  if token.kind != :quoted_name { return token.text.lower_ascii() }
  token.text.slice(1, token.text.size - 1)?.lower_ascii() else token.text.lower_ascii()
}

// Says which mentions are of a table's alias. An alias is left as it was written if its name also
// stands for a table or a column, since renaming it could put different statements in one group.
fn find_table_aliases(mentions: [Mention], keys: [Text]) -> List<Bool> {
  var aliases = Set<Text>()
  for index, mention in mentions {
    if mention.use == :table_alias { aliases.add(keys[index]) }
  }

  for index, mention in mentions {
    if mention.use is :table | :column { _ = aliases.swap_remove(keys[index]) }
  }

  List.filled_by(mentions.size, index => {
    mentions[index].use is :table_alias | :qualifier and aliases.has(keys[index])
  })
}

// Numbers the chosen mentions. A number is passed over if the statement has a real name like it.
fn rename(edit tokens: [Token], mentions: [Mention], keys: [Text], chosen: [Bool], letter: Ascii) {
  for index, mention in mentions {
    if chosen[index] {
      tokens[mention.at].kind = :alias(Alias { letter, number: 0 })
    }
  }

  var taken = Set<Int>()
  for token in tokens {
    if number_in_name(token, letter) is some(number) { taken.add(number) }
  }

  var numbers = Map<Text, Int>(), last = 0
  for index, mention in mentions {
    if not chosen[index] { continue }

    if not numbers.has(keys[index]) {
      last += 1
      while taken.has(last) { last += 1 }
    }

    number = numbers.get_or_insert(keys[index], last)
    tokens[mention.at].kind = :alias(Alias { letter, number })
  }
}

// Returns the 7 of a name such as t7.
fn number_in_name(token: Token, letter: Ascii) -> Int? {
  if token.kind != :name or token.text.get(0)?.lower_ascii() != letter { return none }
  token.text.bytes[1..].parse_digits(10)
}

// Puts AS before each alias that was defined without it.
fn with_every_as(tokens: [Token], mentions: [Mention]) -> List<Token> {
  var complete = List<Token>(), copied: Size = 0
  for mention in mentions {
    if mention.use != :table_alias or tokens.get(mention.at - 1)?.role == :alias { continue }

    complete.extend(tokens[copied..mention.at])
    complete.push(Token { kind: :keyword(:prefix), text: "AS", place: :ended, role: :alias })
    copied = mention.at
  }

  complete.extend(tokens[copied..])
  complete
}
