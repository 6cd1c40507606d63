// Drops the repeated parts of a group that has ended.
//
// Whether something is a part can depend on what comes later, so parts wait for the end of their
// brackets. They leave gaps, since moving the rest up at each level would take quadratic time.

part of repeats

fn Collapser.drop_parts(edit self, positions: [Size], enclosure: Enclosure) {
  proved require lie_before(positions, @kept.size)
  claim @kept.size == (old @kept).size

  tokens = positions.map(at => @kept[at])
  level = Level { tokens, loose_operators: @conventions.loose_operators }
  for series in find_series(level, enclosure) {
    var last: Span? = none, joint_start: Size = 0
    for part in series {
      if part.start == part.end {
        last = none
        continue
      }

      span = Span { start: positions[part.start], end: positions.get(part.end) else @kept.size }
      if last is some(previous)
          and can_drop_joint(@kept, previous, joint_start, span.start, :part)
          and @comparer.accept_repeat(@kept, previous, span, :part) {
        @kept[previous.end].kind = :gap(span.end)
      } else {
        if last is not none { @has_neighbors = true }
        last = span
      }

      joint_start = span.end
    }
  }
}
