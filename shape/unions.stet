// Finds the queries of a series that's joined by UNION, or by UNION ALL.

import ./levels { Level }
import ./tokens { Span, are_in_line }

// Returns none of the statement's queries if any other words join them.
pub fn queries_of(level: Level, statement: Span) -> List<Span> {
  claim are_in_line(result, statement.end)

  var queries = List<Span>(), start: Size = statement.start, has_all = false
  for at in statement.start..statement.end {
    if at < start or not joins_queries(level, at) { continue }
    if not level.has(at, "UNION") or level.has_any(at + 1, ["BY", "CORRESPONDING", "DISTINCT"]) {
      return []
    }

    is_all = at + 1 < statement.end and level.has(at + 1, "ALL")
    if queries.is_empty() {
      has_all = is_all
      start = first_start(level, Span { start, end: at }) else return []
    } else if is_all != has_all and not is_cut_before_all(level, at + 1) {
      return []
    }

    queries.push(Span { start, end: at })
    start = if is_all { at + 2 } else { at + 1 }
  }

  if not queries.is_empty() {
    queries.push(Span { start, end: last_end(level, Span { start, end: statement.end }) })
  }

  queries
}

// UNION seems to be a name after SELECT *, and in some databases a column can be called "except".
fn joins_queries(level: Level, at: Size) -> Bool {
  level.is_keyword(at)
    and level.tokens[at].role == :compound
    and (not level.is_name(at)
      or level.has_any(at + 1, ["(", "ALL", "DISTINCT", "SELECT", "TABLE", "VALUES"]))
}

fn is_cut_before_all(level: Level, at: Size) -> Bool {
  at == level.size() or (at + 1 == level.size() and level.has_any(at, ["A", "AL"]))
}

// Passes over what belongs to the whole series, such as a WITH or an INSERT.
fn first_start(level: Level, before: Span) -> Size? {
  claim (result else 0) <= before.end

  if level.find(before, "SELECT") is some(select) { return select }

  // This goes backwards, since CREATE TABLE may come before the query.
  for at in reverse before.start..before.end {
    if level.has(at, "TABLE") and not level.has(before.end - 1, "(") { return at }
    if level.has(at, "VALUES") { return at }
  }

  if before.start < before.end and level.has(before.end - 1, "(") { before.end - 1 } else { none }
}

fn last_end(level: Level, rest: Span) -> Size {
  claim rest.start <= result <= rest.end

  for at in rest.start..rest.end {
    if follows_series(level, at) { return at }
    if level.has(at, "INTO") {
      return if level.find(Span { start: at, end: rest.end }, "FROM") is none {
        at
      } else {
        rest.end
      }
    }
  }

  rest.end
}

fn follows_series(level: Level, at: Size) -> Bool {
  if not level.ends_expression(at) { return false }

  // MySQL has USE INDEX FOR ORDER BY, and lets an alias be called "offset" or "returning".
  level.starts_tail(at)
    or level.has(at, "LIMIT")
    or (level.has(at, "ORDER") and not level.has(at - 1, "FOR"))
    or (level.has_any(at, ["FETCH", "OFFSET", "RETURNING"])
      and not level.may_end_expression(at + 1))
}
