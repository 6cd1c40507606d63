// Finds the items of lists and the rows, and drops each repeat as soon as it ends.

part of repeats

fn Collapser.list_opened_by(self, bracket: Token) -> Repeat? {
  is_inner_array =
    bracket.text == "[" and @group.list_of is not none and @group.item_start == @kept.size
  if is_inner_array or @kept.last()?.role == :list { return :item }
  if @opens_arguments(bracket) { :part } else { none }
}

// Whether the bracket opens the arguments of a function that the table lists.
fn Collapser.opens_arguments(self, bracket: Token) -> Bool {
  if not @conventions.collapses_parts or bracket.text != "(" { return false }

  name = @kept.last() else return false
  @conventions.list_functions.any(listed => listed.equals_no_case_ascii(name.text))
    and not (@kept.get(@kept.size - 2) is some(before)
      and (before.kind == :dot or before.text.equals_no_case_ascii("CALL")))
}

fn Collapser.end_item(edit self) {
  if @group.list_of is some(repeat) {
    @group.last_item = @drop_repeat(@group.last_item, @group.item_start, repeat)
  }
}

// Says where the row begins, if a bracket that came next would open one.
fn Collapser.row_start(self) -> Size? {
  if @starts_row(@kept.size) { return @kept.size }

  // A row may have a keyword in front, as in VALUES ROW(1, 2).
  has_keyword = @kept.last()?.kind == :keyword(:name)
  if has_keyword and @starts_row(@kept.size - 1) { @kept.size - 1 } else { none }
}

fn Collapser.starts_row(self, at: Size) -> Bool {
  before = @kept.get(at - 1) else return false
  before.role == :rows or (before.kind == :comma and @group.last_row?.end == at - 1)
}

fn Collapser.end_row(edit self, start: Size, bracket: Token) {
  require start <= @kept.size

  @group.last_row = @drop_repeat(@group.last_row, start, :row)
  was_dropped = @kept.size < start
  if was_dropped { keep_hints_after(edit @kept, bracket) }
}

// Drops the tokens from `start` on, and their comma, if they repeat `previous`. Returns whichever
// of the two is now last.
fn Collapser.drop_repeat(edit self, previous: Span?, start: Size, repeat: Repeat) -> Span {
  require start <= @kept.size
  proved require @group.holds(previous)

  if previous is some(span)
      and span.end + 1 == start
      and @kept[span.end].kind == :comma
      and can_drop_joint(@kept, span, span.end, start, repeat)
      and @comparer.accept_repeat(@kept, span, Span { start, end: @kept.size }, repeat) {
    while @group.positions.last() is some(at) and at >= span.end { _ = @group.positions.pop() }
    @kept.truncate(span.end)
    @group.item_start = min(@group.item_start, span.end)
    return span
  }

  if previous is not none { @has_neighbors = true }
  Span { start, end: @kept.size }
}
