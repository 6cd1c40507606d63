// Draws the queries for nested.tests, and has no tests of its own. It follows SQL's rules of scope
// as it writes one, so it knows what each name stands for without asking the package.

import random

pub type Part =
  | word(Text)  // A keyword or a symbol.
  | real(Int)   // A table or a column, by a number that no other has.
  | table_alias(Int)
  | column_alias(Int)
  | lookalike(Int)  // A real column that has this column alias's name, where it can't be seen.
  | optional_as
  | literal
  | repeated(List<Part>)      // A list's item or a row, which may be written any number of times.
  | joined(Text, List<Part>)  // The same for a term, an arm or a query, with what would join it.

// Something in a FROM. A real table's columns aren't known, so it has none here.
data Source { name: Part, columns: List<Part> = [], is_table: Bool = false }

data Scope {
  own: List<Source> = [],
  outer: List<Source> = [],
  parent: List<Source> = [],  // Those of `outer` that belong to the query just around this one.
  named: List<Source> = [],  // What WITH has defined.
  reads_only_tables: Bool = false,  // Whether its FROM is complete, and has no subquery.
  depth: Int,
}

data Query { parts: List<Part>, columns: List<Part> }

// `clashes` has the pairs of aliases that can't have one name without changing what's meant.
pub data Statement { parts: List<Part>, clashes: Set<(Int, Int)> }

type Author {
  rng: random.Rng,
  names: Int = 0,
  column_aliases: List<Int> = [],
  clashes: Set<(Int, Int)> = Set(),
}

pub fn draw_statement(seed: u64) -> Statement {
  var author = Author { rng: random.new(seed) }
  parts = author.statement(Scope { depth: author.rng.between(1, 3) })
  Statement { parts, clashes: author.clashes }
}

pub fn flattened(parts: [Part]) -> List<Part> {
  parts.flat_map(part => if part is :repeated(item) | :joined(_, item) {
    flattened(item)
  } else {
    [part]
  })
}

fn words(text: Str) -> List<Part> { text.words().map(word => Part.word(word)) }

// Puts each of `fillers` in place of the next _ of `form`.
fn fill(form: Str, fillers: [List<Part>]) -> List<Part> {
  var parts = List<Part>(), used = 0
  for word in form.words() {
    if word == "_" {
      parts.extend(fillers[used])
      used += 1
    } else {
      parts.push(:word(word))
    }
  }

  parts
}

fn Scope.inside(self) -> Scope {
  Scope { outer: @outer + @own, parent: @own, named: @named, depth: @depth - 1 }
}

fn Author.one_in(edit self, count: Int) -> Bool { @rng.below(count) == 0 }

fn Author.number(edit self) -> Int {
  @names += 1
  @names
}

fn Author.real(edit self) -> List<Part> { [:real(@number())] }

pub fn alias_number(part: Part) -> Int? {
  if part is :table_alias(number) | :column_alias(number) { number } else { none }
}

fn Author.keep_apart(edit self, part: Part, others: [Part]) {
  number = alias_number(part) else return
  for other in others.filter_map(alias_number) {
    if other != number { @clashes.extend([(number, other), (other, number)]) }
  }
}

// The name has to differ from those of the other tables in its FROM, and of any nearer query's.
fn Author.qualifier(edit self, scope: Scope, name: Part) -> List<Part> {
  var nearer = scope.own.map(source => source.name)
  if not nearer.has(name) {
    at = scope.outer.find_where(source => source.name == name) else panic("it's in scope")
    nearer += scope.outer[at..].map(source => source.name)
  }

  @keep_apart(name, nearer)
  [name, :word(".")]
}

fn Author.add_source(edit self, edit scope: Scope, take source: Source) {
  @keep_apart(source.name, scope.own.map(other => other.name))
  scope.own.push(source)
}

fn Author.statement(edit self, take scope: Scope) -> List<Part> {
  kind = @rng.below(8)
  if kind > 3 { return @query(scope).parts }
  if kind == 3 {
    return fill("INSERT INTO _ ( _ ) _", [@real(), @real(), @query(scope).parts])
  }

  if kind == 2 {
    row = fill("( _ , _ )", [[:literal], @expression(scope)])
    insert = fill("INSERT INTO _ VALUES _", [@real(), [:repeated(row)]])
    if @one_in(2) { return insert }

    new = [Part.table_alias(@number())]
    return fill("_ AS _ ON DUPLICATE KEY UPDATE _ = _ . _", [insert, new, @real(), new, @real()])
  }

  alias = Part.table_alias(@number())
  target = @real() + [:optional_as, alias]
  @add_source(edit scope, Source { name: alias, is_table: true })
  tables = @tables(edit scope)
  start = if kind == 1 {
    fill("UPDATE _ SET _ = _ FROM _", [target, [@lookalike()], @expression(scope), tables])
  } else {
    fill("DELETE FROM _ USING _ , _", [target, @real(), tables])
  }

  fill("_ WHERE _ RETURNING _", [start, @condition(scope), @column(scope)])
}

fn Author.query(edit self, take scope: Scope) -> Query {
  var parts = List<Part>()
  while scope.depth > 0 and scope.named.size < 3 and @one_in(4) {
    name = Part.real(@number())
    named = @query(scope.inside())
    parts += fill("{if parts.is_empty() { "WITH" } else { "," }} _ AS ( _ )", [[name], named.parts])
    scope.named.push(Source { name, columns: named.columns })
  }

  first = @select(scope, is_bracketed: @one_in(5))
  parts.push(:joined("UNION ALL", first.parts))
  if @one_in(5) {
    parts += words("UNION ALL")
      + [:joined("UNION ALL", @select(scope, is_bracketed: @one_in(2)).parts)]
  }

  if @rng.choice(first.columns) is some(column) and @one_in(2) {
    @keep_apart(column, first.columns)
    parts += fill("ORDER BY _ DESC LIMIT _", [[column], [:literal]])
  }

  Query { parts, columns: first.columns }
}

fn Author.select(edit self, take scope: Scope, is_bracketed: Bool) -> Query {
  has_from = scope.parent.is_empty() or not @one_in(5)
  var tables = List<Part>()
  if has_from {
    tables = words("FROM") + @tables(edit scope)
    scope.reads_only_tables = scope.own.all(source => source.is_table)
  } else {
    scope.own = scope.parent
  }

  var parts = words("SELECT"), columns = List<Part>(), groups = List<Part>()
  for index in 0..@rng.between(1, 3) {
    if index > 0 { parts += words(",") }
    match @rng.below(6) {
      0 if has_from => {
        source = scope.own[@rng.below(scope.own.size)]
        parts += @qualifier(scope, source.name) + words("*")
        columns += source.columns
      }
      3 if has_from and @one_in(2) => {
        parts += words("*")
        columns += scope.own.flat_map(source => source.columns)
      }
      1 | 2 => {
        column = @column(scope)
        parts += column
        columns.push(column[column.size - 1])
      }
      else => {
        number = @number()
        parts += @expression(scope) + [:optional_as, :column_alias(number)]
        columns.push(:column_alias(number))
        groups.push(:column_alias(number))
        @column_aliases.push(number)
      }
    }
  }

  items = flattened(parts)
  if @rng.choice(groups) is some(group) and @one_in(5) {
    // A minus after a closing bracket is always kept, so a literal there gets one in every
    // spelling.
    list = if parts[1] == :literal { words("-") + parts[1..] } else { copy parts[1..] }
    other = @beside_aliases(@column(scope), columns)
    parts = fill("SELECT DISTINCT ON ( _ , _ ) _", [@beside_aliases([group], columns), other, list])
  }

  parts += tables
  if @one_in(2) { parts += words("WHERE") + @condition(scope) }
  if @rng.choice(groups) is some(group) and @one_in(3) {
    other = @beside_aliases(@other_column(scope, parts), columns)

    // In brackets, the name would mean a column that the select list reads, if it had one.
    @keep_apart(group, columns + items)
    parts += fill("GROUP BY _ , _ HAVING abs ( _ ) > _", [[group], other, [group], [:literal]])
  }

  if is_bracketed {
    parts = fill("( _ ORDER BY _ )", [parts, @beside_aliases(@other_column(scope, parts), columns)])
  }

  Query { parts, columns }
}

// For the clauses that look in the select list first.
fn Author.beside_aliases(edit self, take column: List<Part>, selected: [Part]) -> List<Part> {
  if column is [name] { @keep_apart(name, selected) }
  column
}

// Where it can, this has the name of an alias that the query so far doesn't have.
fn Author.other_column(edit self, scope: Scope, query: [Part]) -> List<Part> {
  other = @lookalike()
  is_unseen = scope.reads_only_tables
    and other is :lookalike(n)
    and not flattened(query).has(:column_alias(n))
  if is_unseen { [other] } else { @column(scope) }
}

fn Author.tables(edit self, edit scope: Scope) -> List<Part> {
  var parts = @source(edit scope)
  for _ in 0..@rng.below(3) {
    source = @source(edit scope)
    parts += match @rng.below(3) {
      0 => words(",") + source
      1 => fill("LEFT JOIN _ ON _", [source, @condition(scope)])
      else => fill("JOIN _ USING ( _ )", [source, @real()])
        + if @one_in(4) { fill("AS _", [[@joins_alias(edit scope)]]) } else { [] }
    }
  }

  parts
}

fn Author.joins_alias(edit self, edit scope: Scope) -> Part {
  alias = Part.table_alias(@number())
  columns = scope.own.flat_map(source => source.columns)
  is_table = scope.own.all(source => source.is_table)
  @add_source(edit scope, Source { name: alias, columns, is_table })
  alias
}

fn Author.source(edit self, edit scope: Scope) -> List<Part> {
  alias = Part.table_alias(@number())
  if scope.depth > 0 and @one_in(2) {
    is_lateral = @one_in(3)
    query = @query(if is_lateral { scope.inside() } else { Scope { ..scope, own: [] }.inside() })
    @add_source(edit scope, Source { name: alias, columns: query.columns })
    return fill(if is_lateral { "LATERAL ( _ ) _" } else { "( _ ) _" }, [
      query.parts,
      [:optional_as, alias],
    ])
  }

  table = if @rng.choice(scope.named) is some(named) and @one_in(2) {
    named
  } else {
    Source { name: :real(@number()), is_table: true }
  }

  if @one_in(3) and not scope.own.any(source => source.name == table.name) {
    scope.own.push(table)
    return [table.name]
  }

  @add_source(edit scope, Source { ..table, name: alias })
  [table.name, :optional_as, alias]
}

// Only a column of the nearest FROM goes without a qualifier.
fn Author.column(edit self, scope: Scope) -> List<Part> {
  sources = scope.own + scope.outer
  if sources.is_empty() { return @real() }

  at = @rng.below(sources.size)
  column = @rng.choice(sources[at].columns) else Part.real(@number())
  if at < scope.own.size and @one_in(2) {
    @keep_apart(column, scope.own.flat_map(source => source.columns))
    return [column]
  }

  @keep_apart(column, sources[at].columns)
  @qualifier(scope, sources[at].name) + [column]
}

fn Author.expression(edit self, scope: Scope) -> List<Part> {
  match @rng.below(if scope.depth > 0 { 9 } else { 6 }) {
    0 => [:literal]
    1 => fill("coalesce ( _ , _ )", [@column(scope), [:literal]])
    2 => fill("_ - _", [@column(scope), @column(scope)])
    3 => {
      arm = fill("WHEN _ IS NULL THEN _", [@column(scope), @column(scope)])
      fill("CASE _ END", [[:joined("", arm)]])
    }
    4 => fill("rank ( ) OVER ( PARTITION BY _ ORDER BY _ )", [@column(scope), @column(scope)])
    5 => @column(scope)
    else => fill("( _ )", [@query(scope.inside()).parts])
  }
}

fn Author.condition(edit self, scope: Scope) -> List<Part> {
  [:joined(if @one_in(2) { "AND" } else { "OR" }, @term(scope))]
}

fn Author.term(edit self, scope: Scope) -> List<Part> {
  match @rng.below(if scope.depth > 0 { 7 } else { 4 }) {
    0 => fill("_ = _", [@column(scope), @expression(scope)])
    1 => fill("_ IN ( _ )", [@column(scope), [:repeated([:literal])]])
    2 | 3 => fill("_ > _", [@real_column(scope), @column(scope)])
    4 => fill("NOT EXISTS ( _ )", [@query(scope.inside()).parts])
    5 => fill("_ IN ( _ )", [
      @column(scope),
      [:repeated(fill("( _ )", [@query(scope.inside()).parts]))],
    ])
    else => fill("_ IN ( _ )", [@column(scope), @query(scope.inside()).parts])
  }
}

// Returns a column that can only be a real one, since its table or subquery offers no such alias.
fn Author.real_column(edit self, scope: Scope) -> List<Part> {
  column = @lookalike()
  if scope.reads_only_tables and @one_in(2) { return [column] }

  source = @rng.choice(scope.own + scope.outer) else return @real()
  if column is :lookalike(number) and source.columns.has(:column_alias(number)) { return @real() }
  @qualifier(scope, source.name) + [column]
}

fn Author.lookalike(edit self) -> Part {
  if @rng.choice(@column_aliases) is some(number) { :lookalike(number) } else { :real(@number()) }
}
