// Drops each item of a list, and each row, that has the same shape as the one before it.

import ./tokens { Alias, Token }

// A range of the tokens that have been kept.
data Span { start: Size, end: Size } where start <= end

// What's known about a pair of brackets that's still open, or about the statement around them.
data Group {
  start: Size = 0,  // The position after its opening bracket.
  is_list: Bool = false,
  item_start: Size = 0,
  last_item: Span? = none,
  row_start: Size? = none,  // Where this group's row begins, if it is one.
  last_row: Span? = none,   // The last row that was kept inside this group.
}

type Collapser {
  kept: List<Token>,
  group: Group,
  outer: List<Group>,
  folds_names: Bool,
  has_several: Bool = false,
}
  // Only what's inside the innermost group is ever dropped, so the others' positions stay good.
  claim @group.item_start <= @kept.size and @group.is_sound()
  claim every group in @outer { group.is_sound() }
  claim every at in 0..@outer.size {
    @outer[at].item_start <= if at + 1 < @outer.size { @outer[at + 1].start } else { @group.start }
  }

spec fn Group.is_sound(self) -> Bool {
  (@row_start else 0) <= @start <= @item_start and @holds(@last_item) and @holds(@last_row)
}

spec fn Group.holds(self, span: Span?) -> Bool { (span?.end else @start) >= @start }

// Also returns whether some list still has several items, or some VALUES several rows.
pub fn collapse(take tokens: List<Token>, folds_names: Bool) -> (List<Token>, Bool) {
  if not tokens.any(token => token.role is :list | :rows) { return (tokens, false) }

  var collapser = Collapser { kept: [], group: Group {}, outer: [], folds_names }
  collapser.kept.reserve(tokens.size)
  for token in tokens { collapser.add(token) }

  // A log may have cut the statement off inside a list.
  collapser.end_item()
  (take collapser.kept, collapser.has_several)
}

fn Collapser.add(edit self, token: Token) {
  from token

  match token.kind {
    :open => @open(token)
    :close => @close(token)
    :comma => {
      @end_item()
      @kept.push(token)
      @group.item_start = @kept.size
    }
    else => {
      // What looked like a list is a subquery.
      if token.role == :select { @group.is_list = false }
      @kept.push(token)
    }
  }
}

fn Collapser.open(edit self, bracket: Token) {
  from bracket

  is_inner_array = bracket.text == "[" and @group.is_list and @group.item_start == @kept.size
  is_list = is_inner_array or @kept.last()?.role == :list
  start = @kept.size + 1
  inner = Group { start, is_list, item_start: start, row_start: @row_start() }

  // What looked like a list is a VALUES.
  if inner.row_start is not none { @group.is_list = false }
  @outer.push(replace(edit @group, inner))
  @kept.push(bracket)
}

// Says where the row begins, if a bracket that came next would open one.
fn Collapser.row_start(self) -> Size? {
  if @starts_row(@kept.size) { return @kept.size }

  // A row may have a keyword in front, as in VALUES ROW(1, 2).
  has_keyword = @kept.last()?.kind == :keyword(:name)
  if has_keyword and @starts_row(@kept.size - 1) { @kept.size - 1 } else { none }
}

fn Collapser.starts_row(self, at: Size) -> Bool {
  before = @kept.get(at - 1) else return false
  before.role == :rows or (before.kind == :comma and @group.last_row?.end == at - 1)
}

fn Collapser.close(edit self, bracket: Token) {
  from bracket

  @end_item()
  @kept.push(bracket)
  inner = replace(edit @group, @outer.pop() else Group {})
  if inner.row_start is some(start) { @group.last_row = @drop_repeat(@group.last_row, start) }
}

fn Collapser.end_item(edit self) {
  if @group.is_list {
    @group.last_item = @drop_repeat(@group.last_item, @group.item_start)
  }
}

// Drops the tokens from `start` on, and their comma, if they repeat `previous`. Returns whichever
// of the two is now last.
fn Collapser.drop_repeat(edit self, previous: Span?, start: Size) -> Span {
  require start <= @kept.size
  proved require @group.holds(previous)

  if previous is some(span)
      and span.end + 1 == start
      and @kept[span.end].kind == :comma
      and look_alike(@kept[span.start..span.end], @kept[start..], @folds_names) {
    @kept.truncate(span.end)
    @group.item_start = min(@group.item_start, span.end)
    return span
  }

  if previous is not none { @has_several = true }
  Span { start, end: @kept.size }
}

// Each alias that one defines stands for the alias that the other defines in the same place.
fn look_alike(a: [Token], b: [Token], folds_names: Bool) -> Bool {
  if a.size != b.size { return false }

  var counterparts = Map<Alias, Alias>()
  for at, token in a {
    if not is_same(token, b[at], folds_names) { return false }
    if token.defines_alias and token.kind is :alias(own) and b[at].kind is :alias(other) {
      counterparts[own] = other
    }
  }

  every at, token in a {
    not (token.kind is :alias(alias) and b[at].kind != :alias(counterparts.get(alias) else alias))
  }
}

fn is_same(a: Token, b: Token, folds_names: Bool) -> Bool {
  if a.kind is :alias(_) {
    return b.kind is :alias(_) and a.defines_alias == b.defines_alias
  }

  ignores_case = a.kind is :keyword(_) or (a.kind == :name and folds_names)
  a.kind == b.kind
    and if ignores_case { a.text.equals_no_case_ascii(b.text) } else { a.text == b.text }
}
