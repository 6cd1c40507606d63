// Compares two stretches of a statement, passing over the parts that were dropped from them.

import ./hinted_repeats { hints_match }
import ./tokens { Alias, Span, Token, no_hints }

// What's compared. A value's cast only counts in a part.
pub type Repeat = item | row | part

pub type Comparer {
  folds_names: Bool,
  follows_heirs: Bool,

  // For each alias of a repeat, its counterpart in what stayed.
  heirs: Map<Alias, Alias> = Map(),
}

pub fn Comparer.new(folds_names: Bool, follows_heirs: Bool) -> Comparer {
  Comparer { folds_names, follows_heirs }
}

// Each alias that `a` defines stands for the one that `b` defines in the same place. If `b` is a
// repeat, the caller has to drop it.
pub fn Comparer.accept_repeat(
  edit self,
  tokens: [Token],
  a: Span,
  b: Span,
  repeat: Repeat,
) -> Bool {
  require a.end <= tokens.size and b.end <= tokens.size

  var counterparts = Map<Alias, Alias>(), references = List<(Alias, Alias)>()
  var left = a.start, right = b.start
  while left < a.end and right < b.end {
    (one, other) = (tokens[left], tokens[right])
    if not is_same(one, other, @folds_names) { return false }

    if one.kind == :marker and repeat != :part {
      left = cast_type(tokens[..a.end], left) else left
      right = cast_type(tokens[..b.end], right) else right
    }

    ends_row = repeat == :row and right + 1 == b.end
    if not hints_match(tokens[left], tokens[right], ends_row) { return false }

    if one.kind is :alias(own) and other.kind is :alias(others) {
      if one.defines_alias {
        counterparts[own] = others
      } else {
        references.push((@heir_of(own), @heir_of(others)))
      }
    }

    left = next_kept(tokens, left)
    right = next_kept(tokens, right)
  }

  is_repeat = left >= a.end
    and right >= b.end
    and references.all(((own, others)) => (counterparts.get(own) else own) == others)
  if is_repeat and @follows_heirs {
    for own, others in counterparts { @heirs[others] = own }
  }

  is_repeat
}

// A counterpart may have been dropped in its turn, with a larger part.
fn Comparer.heir_of(self, alias: Alias) -> Alias {
  var current = alias
  for _ in 0..@heirs.size { current = @heirs.get(current) else break }
  current
}

fn is_same(a: Token, b: Token, folds_names: Bool) -> Bool {
  if a.kind is :alias(_) {
    return b.kind is :alias(_) and a.defines_alias == b.defines_alias
  }

  ignores_case = a.kind is :keyword(_) or (a.kind == :name and folds_names)
  a.kind == b.kind
    and if ignores_case { a.text.equals_no_case_ascii(b.text) } else { a.text == b.text }
}

// What may come after the first word of a longer type.
const more_of_a_type: List<Text> = """
  ( [ . ARRAY CHAR CHARACTER DAY HOUR LARGE MINUTE MONTH PRECISION SECOND VARYING WITH WITHOUT YEAR
  """.words()
  .map(word => "{word}")

// Returns where the type is, if this value is cast to one of one word, with no hint between them.
fn cast_type(tokens: [Token], value: Size) -> Size? {
  require value < tokens.size

  [marker, colons, word, ..] = tokens[value..] else return none
  if colons.text != "::" or word.kind is not :name | :quoted_name | :keyword(_) { return none }
  if marker.hint_run != no_hints or colons.hint_run != no_hints { return none }

  goes_on = tokens.get(value + 3) is some(next)
    and more_of_a_type.any(more => more.equals_no_case_ascii(next.text))
  if goes_on { none } else { value + 2 }
}

fn next_kept(tokens: [Token], at: Size) -> Size {
  require at < tokens.size
  claim result > at

  var next = at + 1
  while tokens.get(next)?.kind is some(:gap(end)) and end > next { next = end }
  next
}

// Closes the gaps, and hands each reference to a dropped alias to its heir.
pub fn Comparer.finish(self, edit tokens: List<Token>) {
  var size: Size = 0, at: Size = 0
  while at < tokens.size {
    tokens[size] = tokens[at]
    if tokens[size].kind is :alias(alias) { tokens[size].kind = :alias(@heir_of(alias)) }
    size += 1
    at = next_kept(tokens, at)
  }

  tokens.truncate(size)
}
