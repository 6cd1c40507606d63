// Says when a kept hint stops a repeat from being dropped. A hint counts in the shape of what it's
// inside, or at the edge of. But one beside a row may belong to all the rows.

import ./likeness { Repeat }
import ./tokens { Span, Token, no_hints }

// The words that join a repeat go with it. So they can have no hint among them, and the one after
// them has to begin `previous` too. They run from `start` to `end`.
pub fn can_drop_joint(
  tokens: [Token],
  previous: Span,
  start: Size,
  end: Size,
  repeat: Repeat,
) -> Bool {
  if start == end { return true }

  // A row needn't have the hint that's before the previous one, which may come before all of them.
  leading = hints_before(tokens, end)
  (leading == hints_before(tokens, previous.start) or (repeat == :row and leading == no_hints))
    and every at in start + 1..end { hints_before(tokens, at) == no_hints }
}

// Those that begin a statement belong to all of it, and aren't counted.
fn hints_before(tokens: [Token], at: Size) -> Size {
  before = tokens.get(at - 1) else return no_hints
  if before.kind == :semicolon { no_hints } else { before.hint_run }
}

// Compares the hints that follow a token and its counterpart in a repeat. A hint after a row only
// counts if the row before has one too, since it may follow all of them.
pub fn hints_match(earlier: Token, later: Token, ends_row: Bool) -> Bool {
  earlier.hint_run == later.hint_run or (ends_row and earlier.hint_run == no_hints)
}

// Takes the closing bracket of a row that was dropped, and keeps its hint after the row that
// stayed.
pub fn keep_hints_after(edit kept: [Token], bracket: Token) {
  if edit kept.last() is some(last) { last.hint_run = bracket.hint_run }
}
