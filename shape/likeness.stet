// Compares two stretches of a statement, passing over the parts that were dropped from them.

import ./tokens { Alias, Span, Token }

pub type Comparer {
  folds_names: Bool,
  follows_heirs: Bool,

  // For each alias of a repeat, its counterpart in what stayed.
  heirs: Map<Alias, Alias> = Map(),
}

pub fn Comparer.new(folds_names: Bool, follows_heirs: Bool) -> Comparer {
  Comparer { folds_names, follows_heirs }
}

// Each alias that `a` defines stands for the one that `b` defines in the same place. If `b` is a
// repeat, the caller has to drop it.
pub fn Comparer.accept_repeat(edit self, tokens: [Token], a: Span, b: Span) -> Bool {
  require a.end <= tokens.size and b.end <= tokens.size

  var counterparts = Map<Alias, Alias>(), references = List<(Alias, Alias)>()
  var left = a.start, right = b.start
  while left < a.end and right < b.end {
    (one, other) = (tokens[left], tokens[right])
    if not is_same(one, other, @folds_names) { return false }

    if one.kind is :alias(own) and other.kind is :alias(others) {
      if one.defines_alias {
        counterparts[own] = others
      } else {
        references.push((@heir_of(own), @heir_of(others)))
      }
    }

    left = next_kept(tokens, left)
    right = next_kept(tokens, right)
  }

  is_repeat = left >= a.end
    and right >= b.end
    and references.all(((own, others)) => (counterparts.get(own) else own) == others)
  if is_repeat and @follows_heirs {
    for own, others in counterparts { @heirs[others] = own }
  }

  is_repeat
}

// A counterpart may have been dropped in its turn, with a larger part.
fn Comparer.heir_of(self, alias: Alias) -> Alias {
  var current = alias
  for _ in 0..@heirs.size { current = @heirs.get(current) else break }
  current
}

fn is_same(a: Token, b: Token, folds_names: Bool) -> Bool {
  if a.hints != b.hints { return false }
  if a.kind is :alias(_) {
    return b.kind is :alias(_) and a.defines_alias == b.defines_alias
  }

  ignores_case = a.kind is :keyword(_) or (a.kind == :name and folds_names)
  a.kind == b.kind
    and if ignores_case { a.text.equals_no_case_ascii(b.text) } else { a.text == b.text }
}

fn next_kept(tokens: [Token], at: Size) -> Size {
  require at < tokens.size
  claim result > at

  var next = at + 1
  while tokens.get(next)?.kind is some(:gap(end)) and end > next { next = end }
  next
}

// Closes the gaps, and hands each reference to a dropped alias to its heir.
pub fn Comparer.finish(self, edit tokens: List<Token>) {
  var size: Size = 0, at: Size = 0
  while at < tokens.size {
    tokens[size] = tokens[at]
    if tokens[size].kind is :alias(alias) { tokens[size].kind = :alias(@heir_of(alias)) }
    size += 1
    at = next_kept(tokens, at)
  }

  tokens.truncate(size)
}
