// Gives aliases standard names, in order of appearance.

import ./clauses { outline_of }
import ./names { Name, fit, names_of }
import ./outline { Mention, are_in_order, find_aliased_tables, has_tables }
import ./scopes { resolve }
import ./tokens { Alias, Letter, Token }

// Finds each alias and its references. Their numbers only tell them apart until `number_aliases`.
pub fn mark_aliases(take tokens: List<Token>) -> List<Token> {
  outline = outline_of(tokens)
  mentions = outline.mentions
  if not mentions.any(defines_alias) { return tokens }

  names = names_of(tokens, mentions)

  // Renaming the aliases without their references could put different statements in one group.
  meanings = resolve(outline, names) else return tokens
  stands_alone = find_words_that_stand_alone(mentions, names, meanings)
  for index, mention in mentions {
    number = meanings[index] else continue
    is_table = mention.use is :table_alias(_) | :qualifier
    if is_table and stands_alone[names[index].word] { continue }

    tokens[mention.at].kind = :alias(Alias { letter: if is_table { 't' } else { 'c' }, number })
    tokens[mention.at].defines_alias = defines_alias(mention)
  }

  with_every_as(tokens, mentions)
}

fn defines_alias(mention: Mention) -> Bool { mention.use is :table_alias(_) | :column_alias }

// A table's alias is left as it was written if its name also stands for a table or a column, since
// renaming it could put different statements in one group.
fn find_words_that_stand_alone(
  mentions: [Mention],
  names: [Name],
  meanings: [Size?],
) -> List<Bool> {
  require meanings.size == mentions.size
  proved require has_tables(mentions), fit(names, mentions)
  claim result.size == mentions.size

  has_alias = find_aliased_tables(mentions)
  var stands_alone = List.filled(mentions.size, false)
  for index, mention in mentions {
    if mention.use is :table | :column and not has_alias[index] and meanings[index] is none {
      stands_alone[names[index].word] = true
    }
  }

  stands_alone
}

// Numbers the aliases that have this letter. A number is passed over if a real name is like it.
pub fn number_aliases(edit tokens: [Token], letter: Letter) {
  if not tokens.any(token => token.kind is :alias(alias) and alias.letter == letter) { return }

  var taken = tokens.filter_map(token => number_in_name(token, letter))
  taken.sort()

  var numbers = Map<Int, Int>(), last = 0, passed = 0
  for at in 0..tokens.size {
    invariant 0 <= passed <= taken.size and 0 <= last <= at + passed

    :alias(alias) = tokens[at].kind else continue
    if alias.letter != letter { continue }

    if not numbers.has(alias.number) {
      last += 1
      while passed < taken.size and taken[passed] <= last {
        if taken[passed] == last { last += 1 }
        passed += 1
      }
    }

    tokens[at].kind = :alias(Alias { letter, number: numbers.get_or_insert(alias.number, last) })
  }
}

// Returns the 7 of a name such as t7.
fn number_in_name(token: Token, letter: Letter) -> Int? {
  if token.kind != :name or token.text.get(0)?.lower_ascii() != letter { return none }
  token.text.bytes[1..].parse_digits(10)
}

// Puts AS before each alias that was defined without it.
fn with_every_as(tokens: [Token], mentions: [Mention]) -> List<Token> {
  proved require are_in_order(mentions, tokens.size)

  var complete = List<Token>(), copied: Size = 0
  complete.reserve(tokens.size + mentions.count(defines_alias))
  for index, mention in mentions {
    invariant copied <= tokens.size and (index == mentions.size or copied <= mentions[index].at)

    if not defines_alias(mention) or tokens.get(mention.at - 1)?.role == :alias { continue }

    complete.extend(tokens[copied..mention.at])
    complete.push(Token { kind: :keyword(:prefix), text: "AS", place: :ended, role: :alias })
    copied = mention.at
  }

  complete.extend(tokens[copied..])
  complete
}
