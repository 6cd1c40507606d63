// Drops each item of a list, each row and each part that has the same shape as the one before it.
//
// This file follows the brackets and the CASEs. lists.stet drops the items and rows that are inside
// them, and repeated_parts.stet drops the parts.

part lists, repeated_parts

import ./conventions { Conventions }
import ./dialect { Dialect }
import ./hinted_repeats { can_drop_joint, keep_hints_after }
import ./levels { Level, may_close_case, opens_case }
import ./likeness { Comparer, Repeat }
import ./parts { Enclosure, find_series }
import ./tokens { Span, Token }

// What's known about a pair of brackets or a CASE that's still open, or the statement around them.
data Group {
  enclosure: Enclosure = :statement,
  start: Size = 0,  // The position after its opening bracket.

  // If it's a list, what its items are compared as. A listed function's arguments are parts.
  list_of: Repeat? = none,
  item_start: Size = 0,
  last_item: Span? = none,

  row_start: Size? = none,  // Where this group's row begins, if it is one.
  last_row: Span? = none,   // The last row that was kept inside this group.

  // If parts are collapsed, the positions of the tokens that aren't in a group of their own.
  positions: List<Size> = [],
}

type Collapser {
  conventions: read Conventions,
  kept: List<Token>,
  group: Group,
  outer: List<Group>,
  comparer: Comparer,
  has_neighbors: Bool = false,
}
  // Only what's inside the innermost group is ever dropped, so the others' positions stay good.
  claim @group.item_start <= @kept.size and @group.is_sound()
  claim every group in @outer { group.is_sound() }
  claim every at in 0..@outer.size {
    @outer[at].item_start <= if at + 1 < @outer.size { @outer[at + 1].start } else { @group.start }
  }
  claim lie_before(@group.positions, @kept.size)
  claim every at in 0..@outer.size {
    lie_before(
      @outer[at].positions,
      if at + 1 < @outer.size { @outer[at + 1].start } else { @group.start },
    )
  }

spec fn lie_before(positions: [Size], end: Int) -> Bool {
  every j in 0..positions.size {
    positions[j] < end and every i in 0..j { positions[i] < positions[j] }
  }
}

spec fn Group.is_sound(self) -> Bool {
  (@row_start else 0) <= @start <= @item_start and @holds(@last_item) and @holds(@last_row)
}

spec fn Group.holds(self, span: Span?) -> Bool { (span?.end else @start) >= @start }

pub data Collapsed {
  tokens: List<Token>,

  // Whether several items, rows or parts still stand side by side somewhere. If none do, another
  // pass can't find a repeat.
  has_neighbors: Bool,
}

pub fn collapse(take tokens: List<Token>, dialect: Dialect, folds_names: Bool) -> Collapsed {
  conventions = dialect.conventions
  if not (conventions.collapses_parts or tokens.any(token => token.role is :list | :rows)) {
    return Collapsed { tokens, has_neighbors: false }
  }

  comparer = Comparer(folds_names, follows_heirs: conventions.collapses_parts)
  var collapser = Collapser { conventions, kept: [], group: Group {}, outer: [], comparer }
  collapser.kept.reserve(tokens.size)
  for at, token in tokens {
    if collapser.group.enclosure == :case and collapser.close_cases(tokens, at) { continue }

    collapser.add(token)
    if conventions.collapses_parts and opens_case(tokens, at) { collapser.open_case() }
  }

  // A log may have cut the statement off inside a list.
  collapser.end_item()
  if conventions.collapses_parts {
    for _ in 0..=collapser.outer.size { _ = collapser.leave() }
    collapser.comparer.finish(edit collapser.kept)
  }

  Collapsed { tokens: take collapser.kept, has_neighbors: collapser.has_neighbors }
}

// A CASE is a group too, since its arms hide their ANDs and ORs as brackets would.
fn Collapser.open_case(edit self) {
  inner = Group { start: @kept.size, item_start: @kept.size, enclosure: :case }
  @outer.push(replace(edit @group, inner))
}

// Ends the CASEs that this token ends. Returns whether it's an END, which needs nothing more.
fn Collapser.close_cases(edit self, tokens: [Token], at: Size) -> Bool {
  require at < tokens.size
  from tokens

  token = tokens[at]
  if may_close_case(tokens, at) {
    _ = @leave()
    @kept.push(token)
    return true
  }

  while @group.enclosure == :case and token.kind is :close | :semicolon { _ = @leave() }
  false
}

fn Collapser.add(edit self, token: Token) {
  from token

  match token.kind {
    :open => @open(token)
    :close => @close(token)
    :comma => {
      @end_item()
      @keep(token)
      @group.item_start = @kept.size
    }
    else => {
      // What looked like a list is a subquery.
      if token.role == :select { @group.list_of = none }
      @keep(token)
    }
  }
}

fn Collapser.keep(edit self, token: Token) {
  from token

  if @conventions.collapses_parts { @group.positions.push(@kept.size) }
  @kept.push(token)
}

fn Collapser.open(edit self, bracket: Token) {
  from bracket

  start = @kept.size + 1
  inner = Group {
    enclosure: :brackets,
    start,
    list_of: @list_opened_by(bracket),
    item_start: start,
    row_start: @row_start(),
  }

  // What looked like a list is a VALUES.
  if inner.row_start is not none { @group.list_of = none }
  @keep(bracket)
  @outer.push(replace(edit @group, inner))
}

fn Collapser.close(edit self, bracket: Token) {
  from bracket

  @end_item()
  inner = @leave()
  @kept.push(bracket)
  if inner.row_start is some(start) { @end_row(start, bracket) }
}

// Ends the innermost group, and returns it.
fn Collapser.leave(edit self) -> Group {
  inner = replace(edit @group, @outer.pop() else Group {})
  if inner.positions.size > 2 { @drop_parts(inner.positions, inner.enclosure) }
  inner
}
