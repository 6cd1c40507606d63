// Numbers a statement's names, so that later steps needn't compare their text.

import ./outline { Mention, are_in_order }
import ./tokens { Token }

// Names have the same `word` if they differ only in case and quotes. Each way to write one word has
// its own `spelling`.
pub data Name { word: Size, spelling: Size }

pub spec fn fit(names: [Name], mentions: [Mention]) -> Bool {
  names.size == mentions.size and every name in names { name.word < names.size }
}

data Spelling { word: Text, has_quoted_capitals: Bool, first_mention: Size }

// Returns a name for each mention.
pub fn names_of(tokens: [Token], mentions: [Mention]) -> List<Name> {
  proved require are_in_order(mentions, tokens.size)
  claim fit(result, mentions)

  var first_mentions = Map<Str, Size>(), spellings = List<Spelling>(), firsts = List<Size>()
  room = min(mentions.size, 32)
  first_mentions.reserve(room)
  spellings.reserve(room)
  firsts.reserve(mentions.size)
  for index, mention in mentions {
    invariant spellings.size <= index
      and every spelling in spellings { spelling.first_mention < index }
    invariant every _, first in first_mentions { first < index }
    invariant firsts.size == index and every first in firsts { first < index }

    token = tokens[mention.at]
    first = first_mentions.get_or_insert(token.text, index)
    if first == index { spellings.push(spelling_of(token, index)) }
    firsts.push(first)
  }

  // Where no spelling matches, the lowest is taken. PostgreSQL never finds "A" by another.
  spellings.sort_by(spelling => (spelling.word[..], spelling.has_quoted_capitals))

  var names = List.filled(mentions.size, Name { word: 0, spelling: 0 }), start: Size = 0
  for at, spelling in spellings {
    if spelling.word != spellings[start].word { start = at }
    names[spelling.first_mention] = Name { word: start, spelling: at - start }
  }

  var named = firsts.map(first => names[first])
  put_aliases_first(edit named, mentions)
  named
}

// Renumbers the words, so that those of columns' aliases are in the order of their definitions.
// Each select list then has a range of its own, and two of them can be merged in a few steps.
fn put_aliases_first(edit names: [Name], mentions: [Mention]) {
  proved require fit(names, mentions)
  claim fit(names, mentions)

  var numbers = List<Size?>.filled(names.size, none), count: Size = 0
  for index, mention in mentions {
    word = names[index].word
    if mention.use == :column_alias and numbers[word] is none {
      numbers[word] = count
      count += 1
    }
  }

  for edit name in names {
    invariant are_counted(numbers, count)

    number = numbers[name.word] else count
    if number == count { count += 1 }
    numbers[name.word] = number
    name.word = number
  }
}

spec fn are_counted(numbers: [Size?], count: Int) -> Bool {
  count == numbers.count(number => number is not none)
    and every number in numbers { (number else -1) < count }
}

fn spelling_of(token: Token, first_mention: Size) -> Spelling {
  if token.kind != :quoted_name {
    return Spelling { word: token.text.lower_ascii(), has_quoted_capitals: false, first_mention }
  }

  inside = token.text.slice(1, token.text.size - 1) else token.text
  word = inside.lower_ascii()
  Spelling { has_quoted_capitals: word != inside, word, first_mention }
}
