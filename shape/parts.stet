// Finds the parts that a statement may repeat, besides the items of lists and the rows.

import ./levels { Level }
import ./tokens { Span, are_in_line }
import ./unions { queries_of }

// Parts that come one after another, and are joined in the same way.
pub type Series = List<Span>

// What a level is inside of.
pub type Enclosure = statement | brackets | case

spec fn fit(found: [Series], level: Level) -> Bool {
  every series in found { are_in_line(series, level.tokens.size) }
}

// A series comes after those that are inside its parts.
pub fn find_series(level: Level, enclosure: Enclosure) -> List<Series> {
  claim fit(result, level)

  var found = List<Series>()
  if enclosure == :brackets and is_filled_by_terms(level) {
    add_terms(edit found, level, Span { start: 0, end: level.size() })
    return found
  }

  var end: Size = 0
  for at in 0..level.size() {
    if at >= end and condition_start(level, at, enclosure) is some(start) {
      end = condition_end(level, start)
      add_terms(edit found, level, Span { start, end })
    }
  }

  if enclosure == :case { found.push(arms_of(level)) } else { add_queries(edit found, level) }
  found
}

fn add_queries(edit found: List<Series>, level: Level) {
  claim if fit(old found, level) { fit(found, level) }

  var start: Size = 0
  for end in 0..=level.size() {
    if level.tokens.get(end)?.kind is none | some(:semicolon) {
      found.push(queries_of(level, Span { start, end }))
      start = end + 1
    }
  }
}

// Brackets may hold a query, several arguments, or one with more to it, as in f(DISTINCT a).
fn is_filled_by_terms(level: Level) -> Bool {
  condition_end(level, 0) == level.size()
    and not level.has_any(0, ["ALL", "BOTH", "DISTINCT", "LEADING", "TRAILING", "VARIADIC"])
    and not level.has_any(1, ["=>", ":="])
}

const merge_tests: List<Text> = [
  "MATCHED AND",
  "NOT MATCHED AND",
  "NOT MATCHED BY SOURCE AND",
  "NOT MATCHED BY TARGET AND",
]

// Returns where a condition starts, if this token introduces one.
fn condition_start(level: Level, at: Size, enclosure: Enclosure) -> Size? {
  if not level.is_keyword(at) { return none }
  if level.has(at, "WHEN") {
    return if enclosure == :case {
      at + 1
    } else {
      level.end_of_any(at + 1, merge_tests) else at + 1
    }
  }

  is_join = level.has(at, "ON") and not (level.has(at - 1, "DISTINCT") or level.starts_tail(at))
  if is_join or level.has_any(at, ["WHERE", "HAVING"]) { at + 1 } else { none }
}

fn condition_end(level: Level, start: Size) -> Size {
  for at in start..level.size() {
    if level.ends_expression(at) { return at }
  }

  level.size()
}

fn add_terms(edit found: List<Series>, level: Level, condition: Span) {
  claim if fit(old found, level) and condition.end <= level.size() { fit(found, level) }

  alternatives = split_terms(level, condition, "OR")
  for alternative in alternatives {
    add_certain(edit found, level, split_terms(level, alternative, "AND"))
  }

  add_certain(edit found, level, alternatives)
}

fn split_terms(level: Level, whole: Span, joint: Str) -> List<Span> {
  claim are_in_line(result, whole.end)

  var terms = List<Span>(), start = whole.start, open_betweens: Size = 0
  for at in whole.start..whole.end {
    if level.is_between(at) {
      open_betweens += 1
    } else if open_betweens > 0 and level.has(at, "AND") {
      open_betweens -= 1
    } else if level.has(at, joint) {
      terms.push(Span { start, end: at })
      start = at + 1
    }
  }

  terms.push(Span { start, end: whole.end })
  terms
}

// What seems to be a term in a XOR b AND a XOR b isn't one. Nothing is compared with it.
fn add_certain(edit found: List<Series>, level: Level, terms: [Span]) {
  claim if fit(old found, level) and are_in_line(terms, level.size()) { fit(found, level) }

  if terms.size < 2 { return }

  var start: Size = 0
  for end in 0..=terms.size {
    if end < terms.size and not level.has_loose_operator(terms[end]) { continue }

    if end - start > 1 { found.push(copy terms[start..end]) }
    start = end + 1
  }
}

// Takes what's between a CASE and its END. Nothing joins the arms, so each has its own WHEN.
fn arms_of(level: Level) -> Series {
  claim are_in_line(result, level.size())

  var arms = Series(), start: Size? = none
  for at in 0..=level.size() {
    is_arm = level.has(at, "WHEN")
    if not (is_arm or level.has(at, "ELSE") or at == level.size()) { continue }

    if start is some(first) { arms.push(Span { start: first, end: at }) }
    if not is_arm { break }
    start = at
  }

  arms
}
