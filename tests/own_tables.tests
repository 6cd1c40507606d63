// Draws a table of one's own, and writes statements by what conventions.stet says that it means.

import queryshape { Comment, Conventions, Dialect, Quote, fingerprint }
import random
import ./helpers { pick }

// Many of these begin with one another, or differ only in case.
const opening_marks: List<Text> = [
  "'",
  "''",
  "'''",
  "\"",
  "`",
  "[",
  "[[",
  "<<",
  "<<<",
  "\{",
  "\{-",
  "q'[",
  "Q'[",
  "e'",
  "r\"",
  "#",
  "--",
  "--[[",
  "//",
  "/*",
  "/*!",
  "(*",
  "%",
  "$'",
  "$",
  "@\"",
]

const closing_marks: List<Text> = [
  "'", "'''", "\"", "`", "]", "]]", "]'", ">>", "}", "-}", "*/", "*)", "%", "\n",
]

const symbols = "=<-+*/(,"

// Only strings and comments have these letters, and no mark does.
const secret = "zé"

fn draw_table(edit rng: random.Rng) -> Conventions {
  // With only a few marks, rows often replace one another.
  marks = List.filled_by(6, _ => pick(edit rng, opening_marks))
  quotes = List.filled_by(rng.between(1, 5), _ => Quote {
    open: marks[rng.below(4)],
    close: if rng.chance(0.3) {
      marks[rng.below(4)].last_bytes(1)
    } else {
      pick(edit rng, closing_marks)
    },
    holds: if rng.chance(0.25) { :name } else { :string },
    has_doubling: rng.chance(0.5),
    has_backslashes: rng.chance(0.5),
    can_continue: rng.chance(0.3),
  })

  comments = List.filled_by(rng.below(4), _ => Comment {
    open: marks[4 + rng.below(2)],
    close: pick(edit rng, closing_marks),
    holds: if rng.chance(0.5) { :text } else if rng.chance(0.5) { :comments } else { :code },
    needs_space: rng.chance(0.3),
    ends_at_return: rng.chance(0.3),
  })

  // Each operator would take in the start of a mark if it could.
  operators = (marks + ["$", "$$"])
    .filter(mark => not mark[0].is_letter())
    .map(mark => "{Char(symbols[rng.below(symbols.size)])}{mark.first_bytes(rng.between(1, 2))}")

  Conventions {
    keywords: if rng.chance(0.5) { Conventions.standard().keywords } else { [] },
    quotes,
    comments,
    operators,
    has_dollar_quotes: rng.chance(0.5),
    parameter_marks: pick(edit rng, ["", "?", "?:", "$"]),
    variable_marks: pick(edit rng, ["", "", "@", "$"]),
    name_symbols: pick(edit rng, ["", "", "$", "#"]),
    names_start_with_digits: rng.chance(0.5),
    folds_names: rng.chance(0.5),
  }
}

// Writes a statement, and keeps the strings and the number of names that it put there.
type Writer {
  rng: random.Rng,
  conventions: Conventions,
  text: Text = "",
  strings: List<Text> = [],
  names: Int = 0,
  continued: Quote? = none,
  is_parted: Bool = false,  // Whether a block comment has come since that row's first string.
}

fn Writer.marks(self) -> List<Text> {
  @conventions.quotes.map(row => row.open) + @conventions.comments.map(row => row.open)
}

fn Writer.has_mark_at_start(self, text: [u8]) -> Bool {
  @marks().any(mark => text.starts_with_no_case_ascii(mark))
}

// The secret, with marks of all kinds in it.
fn Writer.contents(edit self, close: Str) -> Text {
  pieces = @marks() + [close, close, "\\", "\n", " ", "$$", "$y$"]
  var text = "{secret}"
  for _ in 0..@rng.below(5) { text.add("{pieces[@rng.below(pieces.size)]}{secret}") }
  text
}

fn Writer.in_any_case(edit self, mark: Str) -> Text {
  if @rng.chance(0.5) { mark.upper_ascii() } else { mark.lower_ascii() }
}

fn Writer.escaped(edit self, row: Quote) -> Text {
  text = @contents(row.close)
  plain = if row.has_backslashes { text.replace("\\", "\\\\") } else { text }
  if row.has_backslashes and (not row.has_doubling or @rng.chance(0.5)) {
    return plain.replace(row.close[..1], "\\{row.close[..1]}")
  }

  plain.replace(row.close, if row.has_doubling { row.close.repeat(2) } else { "" })
}

// Adds a quote, often straight after a symbol, unless the two would read as another mark.
fn Writer.add_quoted(edit self, literal: Str) {
  symbol = "{Char(symbols[@rng.below(symbols.size)])}"
  if @continued is none and not @has_mark_at_start("{symbol}{literal}") { @text.add(symbol) }
  @text.add("{literal} ")
}

fn Writer.add_quote(edit self) {
  drawn = @rng.choice(@conventions.quotes) else return
  var row =
    @conventions.quotes.last_where(row => row.open.equals_no_case_ascii(drawn.open)) else drawn
  open = @in_any_case(row.open)
  if @continued is some(earlier) and earlier.close == row.open and earlier.holds == row.holds {
    // Only a line break joins two strings, so past a block comment a symbol keeps them apart.
    if @is_parted {
      @text.add(", ")
    } else {
      @text.add("\n")
      row = earlier
    }
  }

  @is_parted = false

  if row.holds == :name {
    @add_quoted("{open}{@escaped(row).replace(secret, "n")}kept{row.close}")
    @names += 1
  } else {
    literal = "{open}{@escaped(row)}{row.close}"
    @add_quoted(literal)
    @strings.push(literal)
  }

  @continued = if row.can_continue { row } else { none }
}

fn Writer.add_dollar_quote(edit self) {
  if not @conventions.has_dollar_quotes { return }

  tag = pick(edit @rng, ["$$", "$x$", "$_é1$"])
  literal = "{tag}{@contents(tag).replace(tag, "")}{tag}"
  @add_quoted(literal)
  @strings.push(literal)
  @continued = none
}

fn Writer.add_comment(edit self) {
  drawn = @rng.choice(@conventions.comments) else return
  row = @conventions.comments.last_where(row => row.open.equals_no_case_ascii(drawn.open))
    else drawn
  open = @in_any_case(row.open)

  // Without its space, the mark is only symbols.
  has_other_mark = @marks().any(mark => mark != row.open and row.open.contains(mark[..1]))
  if row.needs_space and not has_other_mark and not open.contains("$") and @rng.chance(0.5) {
    @text.add("{open}, ")
    @continued = none
    return
  }

  var inside = if row.holds == :code { "{secret}" } else { @contents(row.close) }
  inside = inside.lower_ascii().replace(row.close, "").replace(open.lower_ascii(), "")
  if row.holds == :comments
      and not open.starts_with(row.close)
      and not row.close.starts_with(open) {
    inside.add(" {open}{secret}{row.close}{secret}")
  }

  close = if row.ends_at_return and row.holds != :code and @rng.chance(0.5) {
    "\r"
  } else {
    row.close
  }

  @text.add("{open} {inside}{close} ")
  if row.close != "\n" { @is_parted = true }

  // The database runs that code, so a quote after it doesn't come next.
  if row.holds == :code { @continued = none }
}

fn Writer.add_part(edit self) {
  match @rng.below(6) {
    0 => @add_comment()
    1 => @add_dollar_quote()
    2 => {
      @text.add(pick(edit @rng, ["kept", "2kept", "1.5kept"]) + " ")
      @names += 1
      @continued = none
    }
    else => @add_quote()
  }
}

fn draw_statement(seed: u64) -> (Writer, Dialect) {
  var rng = random.new(seed)
  loop {
    conventions = draw_table(edit rng)
    dialect = Dialect.new(conventions) catch :conflict(_) { continue }
    var writer = Writer { rng, conventions }
    for _ in 0..8 { writer.add_part() }
    return (writer, dialect)
  }
}

test "a table's strings are hidden and come back, and its names are kept" (seed: u64) {
  (writer, dialect) = draw_statement(seed)
  shape = fingerprint(writer.text, dialect)
  strings = shape.values.filter(value => value.kind != :number).map(value => value.text)
  expect (writer.text, strings) == (writer.text, writer.strings)
  expect shape.line.count("kept") == writer.names
  expect not shape.line.contains("z")
}

test "a table's strings stay hidden wherever the statement is cut off" (seed: u64) {
  (writer, dialect) = draw_statement(seed)
  for size in 0..writer.text.size {
    expect not fingerprint(writer.text.first_bytes(size), dialect).line.contains("z")
  }
}
