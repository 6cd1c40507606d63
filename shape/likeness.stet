// Compares two stretches of a statement, passing over the parts that were dropped from them.

import ./tokens { Alias, Span, Token }

// Each alias that one defines stands for the alias that the other defines in the same place.
pub fn look_alike(tokens: [Token], a: Span, b: Span, folds_names: Bool) -> Bool {
  require a.end <= tokens.size and b.end <= tokens.size

  var counterparts = Map<Alias, Alias>(), references = List<(Alias, Alias)>()
  var left = a.start, right = b.start
  while left < a.end and right < b.end {
    (one, other) = (tokens[left], tokens[right])
    if not is_same(one, other, folds_names) { return false }

    if one.kind is :alias(own) and other.kind is :alias(others) {
      if one.defines_alias { counterparts[own] = others } else { references.push((own, others)) }
    }

    left = next_kept(tokens, left)
    right = next_kept(tokens, right)
  }

  left >= a.end
    and right >= b.end
    and references.all(((own, others)) => (counterparts.get(own) else own) == others)
}

fn is_same(a: Token, b: Token, folds_names: Bool) -> Bool {
  if a.kind is :alias(_) {
    return b.kind is :alias(_) and a.defines_alias == b.defines_alias
  }

  ignores_case = a.kind is :keyword(_) or (a.kind == :name and folds_names)
  a.kind == b.kind
    and if ignores_case { a.text.equals_no_case_ascii(b.text) } else { a.text == b.text }
}

fn next_kept(tokens: [Token], at: Size) -> Size {
  require at < tokens.size
  claim result > at

  var next = at + 1
  while tokens.get(next)?.kind is some(:gap(end)) and end > next { next = end }
  next
}

pub fn close_gaps(edit tokens: List<Token>) {
  var size: Size = 0, at: Size = 0
  while at < tokens.size {
    tokens[size] = tokens[at]
    size += 1
    at = next_kept(tokens, at)
  }

  tokens.truncate(size)
}
