// Gives aliases standard names, in order of appearance.

import ./outline { Mention, are_in_order, outline_of }
import ./references { find_column_aliases, find_table_aliases }
import ./tokens { Alias, Letter, Token }

pub fn rename_aliases(take tokens: List<Token>) -> List<Token> {
  outline = outline_of(tokens)
  mentions = outline.mentions
  if not mentions.any(defines_alias) { return tokens }

  keys = mentions.map(mention => key_of(tokens[mention.at]))
  columns = find_column_aliases(outline, keys)
  tables = find_table_aliases(mentions, keys, columns)

  // Both kinds are set aside first, so that a table's alias c1 isn't taken for a real name.
  for index, mention in mentions {
    if columns[index] or tables[index] {
      tokens[mention.at].kind = :alias(Alias { letter: 'a', number: 0 })
    }
  }

  rename(edit tokens, mentions, keys, columns, 'c')
  rename(edit tokens, mentions, keys, tables, 't')
  with_every_as(tokens, mentions)
}

fn defines_alias(mention: Mention) -> Bool { mention.use is :table_alias(_) | :column_alias }

// An alias is the same one whatever its case, and with or without quotes.
fn key_of(token: Token) -> Text {
  if token.kind != :quoted_name { return token.text.lower_ascii() }
  token.text.slice(1, token.text.size - 1)?.lower_ascii() else token.text.lower_ascii()
}

// Numbers the chosen mentions. A number is passed over if the statement has a real name like it.
fn rename(edit tokens: [Token], mentions: [Mention], keys: [Text], chosen: [Bool], letter: Letter) {
  require keys.size == mentions.size, chosen.size == mentions.size
  proved require are_in_order(mentions, tokens.size)

  if not chosen.has(true) { return }

  var taken = tokens.filter_map(token => number_in_name(token, letter))
  taken.sort()

  var numbers = Map<Text, Int>(), last = 0, passed = 0
  for index, mention in mentions {
    invariant 0 <= passed <= taken.size and 0 <= last <= index + passed

    if not chosen[index] { continue }

    if not numbers.has(keys[index]) {
      last += 1
      while passed < taken.size and taken[passed] <= last {
        if taken[passed] == last { last += 1 }
        passed += 1
      }
    }

    number = numbers.get_or_insert(keys[index], last)
    tokens[mention.at].kind = :alias(Alias { letter, number })
  }
}

// Returns the 7 of a name such as t7.
fn number_in_name(token: Token, letter: Letter) -> Int? {
  if token.kind != :name or token.text.get(0)?.lower_ascii() != letter { return none }
  token.text.bytes[1..].parse_digits(10)
}

// Puts AS before each alias that was defined without it.
fn with_every_as(tokens: [Token], mentions: [Mention]) -> List<Token> {
  proved require are_in_order(mentions, tokens.size)

  var complete = List<Token>(), copied: Size = 0
  for mention in mentions {
    if not defines_alias(mention) or tokens.get(mention.at - 1)?.role == :alias { continue }

    complete.extend(tokens[copied..mention.at])
    complete.push(Token { kind: :keyword(:prefix), text: "AS", place: :ended, role: :alias })
    copied = mention.at
  }

  complete.extend(tokens[copied..])
  complete
}
