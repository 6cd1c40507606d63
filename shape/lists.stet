// Drops each item of a list, each row and each part that has the same shape as the one before it.
//
// An item or a row is dropped as soon as it ends. Whether something is a part can depend on what
// comes later, so those wait for the end of their brackets. They leave gaps, since moving the rest
// up at each level would take quadratic time.

import ./conventions { Conventions }
import ./dialect { Dialect }
import ./levels { Level, may_close_case, opens_case }
import ./likeness { Comparer, Repeat }
import ./parts { Enclosure, find_series }
import ./tokens { Span, Token, no_hints }

// What's known about a pair of brackets or a CASE that's still open, or the statement around them.
data Group {
  enclosure: Enclosure = :statement,
  start: Size = 0,  // The position after its opening bracket.

  // If it's a list, what its items are compared as. A listed function's arguments are parts.
  list_of: Repeat? = none,
  item_start: Size = 0,
  last_item: Span? = none,

  row_start: Size? = none,  // Where this group's row begins, if it is one.
  last_row: Span? = none,   // The last row that was kept inside this group.

  // If parts are collapsed, the positions of the tokens that aren't in a group of their own.
  positions: List<Size> = [],
}

type Collapser {
  conventions: read Conventions,
  kept: List<Token>,
  group: Group,
  outer: List<Group>,
  comparer: Comparer,
  has_neighbors: Bool = false,
}
  // Only what's inside the innermost group is ever dropped, so the others' positions stay good.
  claim @group.item_start <= @kept.size and @group.is_sound()
  claim every group in @outer { group.is_sound() }
  claim every at in 0..@outer.size {
    @outer[at].item_start <= if at + 1 < @outer.size { @outer[at + 1].start } else { @group.start }
  }
  claim lie_before(@group.positions, @kept.size)
  claim every at in 0..@outer.size {
    lie_before(
      @outer[at].positions,
      if at + 1 < @outer.size { @outer[at + 1].start } else { @group.start },
    )
  }

spec fn lie_before(positions: [Size], end: Int) -> Bool {
  every j in 0..positions.size {
    positions[j] < end and every i in 0..j { positions[i] < positions[j] }
  }
}

spec fn Group.is_sound(self) -> Bool {
  (@row_start else 0) <= @start <= @item_start and @holds(@last_item) and @holds(@last_row)
}

spec fn Group.holds(self, span: Span?) -> Bool { (span?.end else @start) >= @start }

pub data Collapsed {
  tokens: List<Token>,

  // Whether several items, rows or parts still stand side by side somewhere. If none do, another
  // pass can't find a repeat.
  has_neighbors: Bool,
}

pub fn collapse(take tokens: List<Token>, dialect: Dialect, folds_names: Bool) -> Collapsed {
  conventions = dialect.conventions
  if not (conventions.collapses_parts or tokens.any(token => token.role is :list | :rows)) {
    return Collapsed { tokens, has_neighbors: false }
  }

  comparer = Comparer(folds_names, follows_heirs: conventions.collapses_parts)
  var collapser = Collapser { conventions, kept: [], group: Group {}, outer: [], comparer }
  collapser.kept.reserve(tokens.size)
  for at, token in tokens {
    if collapser.group.enclosure == :case and collapser.close_cases(tokens, at) { continue }

    collapser.add(token)
    if conventions.collapses_parts and opens_case(tokens, at) { collapser.open_case() }
  }

  // A log may have cut the statement off inside a list.
  collapser.end_item()
  if conventions.collapses_parts {
    for _ in 0..=collapser.outer.size { _ = collapser.leave() }
    collapser.comparer.finish(edit collapser.kept)
  }

  Collapsed { tokens: take collapser.kept, has_neighbors: collapser.has_neighbors }
}

// A CASE is a group too, since its arms hide their ANDs and ORs as brackets would.
fn Collapser.open_case(edit self) {
  inner = Group { start: @kept.size, item_start: @kept.size, enclosure: :case }
  @outer.push(replace(edit @group, inner))
}

// Ends the CASEs that this token ends. Returns whether it's an END, which needs nothing more.
fn Collapser.close_cases(edit self, tokens: [Token], at: Size) -> Bool {
  require at < tokens.size
  from tokens

  token = tokens[at]
  if may_close_case(tokens, at) {
    _ = @leave()
    @kept.push(token)
    return true
  }

  while @group.enclosure == :case and token.kind is :close | :semicolon { _ = @leave() }
  false
}

fn Collapser.add(edit self, token: Token) {
  from token

  match token.kind {
    :open => @open(token)
    :close => @close(token)
    :comma => {
      @end_item()
      @keep(token)
      @group.item_start = @kept.size
    }
    else => {
      // What looked like a list is a subquery.
      if token.role == :select { @group.list_of = none }
      @keep(token)
    }
  }
}

fn Collapser.keep(edit self, token: Token) {
  from token

  if @conventions.collapses_parts { @group.positions.push(@kept.size) }
  @kept.push(token)
}

fn Collapser.open(edit self, bracket: Token) {
  from bracket

  start = @kept.size + 1
  inner = Group {
    enclosure: :brackets,
    start,
    list_of: @list_opened_by(bracket),
    item_start: start,
    row_start: @row_start(),
  }

  // What looked like a list is a VALUES.
  if inner.row_start is not none { @group.list_of = none }
  @keep(bracket)
  @outer.push(replace(edit @group, inner))
}

fn Collapser.list_opened_by(self, bracket: Token) -> Repeat? {
  is_inner_array =
    bracket.text == "[" and @group.list_of is not none and @group.item_start == @kept.size
  if is_inner_array or @kept.last()?.role == :list { return :item }
  if @opens_arguments(bracket) { :part } else { none }
}

// Whether the bracket opens the arguments of a function that the table lists.
fn Collapser.opens_arguments(self, bracket: Token) -> Bool {
  if not @conventions.collapses_parts or bracket.text != "(" { return false }

  name = @kept.last() else return false
  @conventions.list_functions.any(listed => listed.equals_no_case_ascii(name.text))
    and not (@kept.get(@kept.size - 2) is some(before)
      and (before.kind == :dot or before.text.equals_no_case_ascii("CALL")))
}

// Says where the row begins, if a bracket that came next would open one.
fn Collapser.row_start(self) -> Size? {
  if @starts_row(@kept.size) { return @kept.size }

  // A row may have a keyword in front, as in VALUES ROW(1, 2).
  has_keyword = @kept.last()?.kind == :keyword(:name)
  if has_keyword and @starts_row(@kept.size - 1) { @kept.size - 1 } else { none }
}

fn Collapser.starts_row(self, at: Size) -> Bool {
  before = @kept.get(at - 1) else return false
  before.role == :rows or (before.kind == :comma and @group.last_row?.end == at - 1)
}

fn Collapser.close(edit self, bracket: Token) {
  from bracket

  @end_item()
  inner = @leave()
  start = inner.row_start else return @kept.push(bracket)

  // A hint after a row is only compared if the row before has one too. It may follow all of them.
  is_compared = @group.last_row is some(row) and @hints_before(row.end) != no_hints
  @kept.push(if is_compared { bracket } else { Token { ..bracket, hints: no_hints } })
  @group.last_row = @drop_repeat(@group.last_row, start, :row)
  if edit @kept.last() is some(last) { last.hints = bracket.hints }
}

// Those that begin a statement belong to all of it, and aren't counted.
fn Collapser.hints_before(self, at: Size) -> Size {
  before = @kept.get(at - 1) else return no_hints
  if before.kind == :semicolon { no_hints } else { before.hints }
}

// Ends the innermost group, and returns it.
fn Collapser.leave(edit self) -> Group {
  inner = replace(edit @group, @outer.pop() else Group {})
  if inner.positions.size > 2 { @drop_parts(inner.positions, inner.enclosure) }
  inner
}

fn Collapser.drop_parts(edit self, positions: [Size], enclosure: Enclosure) {
  proved require lie_before(positions, @kept.size)
  claim @kept.size == (old @kept).size

  tokens = positions.map(at => @kept[at])
  level = Level { tokens, loose_operators: @conventions.loose_operators }
  for series in find_series(level, enclosure) {
    var last: Span? = none, joint_start: Size = 0
    for part in series {
      if part.start == part.end {
        last = none
        continue
      }

      span = Span { start: positions[part.start], end: positions.get(part.end) else @kept.size }
      if last is some(previous)
          and @can_drop_joint(joint_start, span.start, previous)
          and @comparer.accept_repeat(@kept, previous, span, :part) {
        @kept[previous.end].kind = :gap(span.end)
      } else {
        if last is not none { @has_neighbors = true }
        last = span
      }

      joint_start = span.end
    }
  }
}

// The words that join a repeat go with it. So they can have no hint among them, and the one after
// them has to begin the previous part too.
fn Collapser.can_drop_joint(self, start: Size, end: Size, previous: Span) -> Bool {
  start == end
    or (@hints_before(end) == @hints_before(previous.start)
      and every at in start + 1..end { @hints_before(at) == no_hints })
}

fn Collapser.end_item(edit self) {
  if @group.list_of is some(repeat) {
    @group.last_item = @drop_repeat(@group.last_item, @group.item_start, repeat)
  }
}

// Drops the tokens from `start` on, and their comma, if they repeat `previous`. Returns whichever
// of the two is now last.
fn Collapser.drop_repeat(edit self, previous: Span?, start: Size, repeat: Repeat) -> Span {
  require start <= @kept.size
  proved require @group.holds(previous)

  // A hint before a row may come before all of them.
  hints = @hints_before(start)
  if previous is some(span)
      and span.end + 1 == start
      and @kept[span.end].kind == :comma
      and (hints == @hints_before(span.start) or (repeat == :row and hints == no_hints))
      and @comparer.accept_repeat(@kept, span, Span { start, end: @kept.size }, repeat) {
    while @group.positions.last() is some(at) and at >= span.end { _ = @group.positions.pop() }
    @kept.truncate(span.end)
    @group.item_start = min(@group.item_start, span.end)
    return span
  }

  if previous is not none { @has_neighbors = true }
  Span { start, end: @kept.size }
}
