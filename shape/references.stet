// Decides which names stand for an alias. There's no schema to ask, so it goes by where they stand.
//
// Each function takes a key for each mention, and returns a Bool for each.

import ./outline { Mention, Outline, has_tables }

// An alias is left as it was written if its name also stands for a table or a column, since
// renaming it could put different statements in one group.
pub fn find_table_aliases(mentions: [Mention], keys: [Size], column_aliases: [Bool]) -> List<Bool> {
  require keys.size == mentions.size, column_aliases.size == mentions.size
  proved require has_tables(mentions)
  claim result.size == mentions.size

  var aliases = Set<Size>()
  for index, mention in mentions {
    if mention.use is :table_alias(_) { aliases.add(keys[index]) }
  }

  has_alias = find_aliased_tables(mentions)
  for index, mention in mentions {
    if mention.use is :table | :column and not (has_alias[index] or column_aliases[index]) {
      _ = aliases.swap_remove(keys[index])
    }
  }

  List.filled_by(mentions.size, index => {
    mentions[index].use is :table_alias(_) | :qualifier and aliases.has(keys[index])
  })
}

pub fn find_aliased_tables(mentions: [Mention]) -> List<Bool> {
  proved require has_tables(mentions)
  claim result.size == mentions.size

  var has_alias = List.filled(mentions.size, false)
  for mention in mentions {
    if mention.use is :table_alias(some(table)) { has_alias[table] = true }
  }

  has_alias
}

pub fn find_column_aliases(outline: Outline, keys: [Size]) -> List<Bool> {
  require keys.size == outline.mentions.size
  claim result.size == keys.size

  mentions = outline.mentions
  if not mentions.any(mention => mention.use == :column_alias) {
    return List.filled(mentions.size, false)
  }

  columns = Columns(outline, keys)
  List.filled_by(mentions.size, index => {
    match mentions[index].use {
      :column_alias => true
      :column => columns.is_own_alias(index) or columns.is_from_subquery(index)
      :member => columns.is_from_subquery(index)
      else => false
    }
  })
}

// What a statement's select lists define, and who can see it.
type Columns {
  outline: read Outline,
  keys: [Size],

  // The aliases that the select lists of each scope define, with the first query that does, and the
  // columns that they read.
  defined: Map<(Scope, Size), Size> = Map(),
  selected: Set<(Scope, Size)> = Set(),

  // For each alias that a subquery offers to others, where the first such subquery ends.
  exported: Map<Size, Size> = Map(),

  // The names and aliases of subqueries, and the queries that read a subquery by its name.
  subqueries: Set<Size> = Set(),
  readers: Set<Size> = Set(),

  // For each mention, a position that a subquery has to end before if it's to supply that column.
  horizons: List<Size>,
} where keys.size == outline.mentions.size and horizons.size == keys.size

// A GROUP BY sees its own query's select list, and an ORDER BY those of its whole UNION.
type Scope = query(Size) | compound(Size)

// A table or a subquery that a qualifier can name, up to the end of the query that reads it.
data Source { query_end: Size, horizon: Size }

fn Columns.new(outline: Outline, keys: [Size]) -> Columns {
  require keys.size == outline.mentions.size
  claim result.keys.size == keys.size

  var columns = Columns { outline, keys, horizons: List.filled(keys.size, 0) }
  for index, mention in outline.mentions {
    key = keys[index]
    query = outline.queries[mention.query]
    match mention.use {
      :column_alias => columns.define(key, mention.query)
      :column => if mention.clause == :select_list {
        columns.selected.add((:query(mention.query), key))
        columns.selected.add((:compound(query.compound), key))
      }
      :named_subquery | :table_alias(none) => columns.subqueries.add(key)
      :table_alias(some(table)) => if columns.subqueries.has(keys[table]) {
        columns.subqueries.add(key)
      }
      :table => if columns.subqueries.has(key) { columns.readers.add(mention.query) }
      :qualifier | :member => {}
    }
  }

  if columns.exported.is_empty() { return columns }

  columns.place_columns()
  columns.place_members()

  // The first pass settles where each alias is first offered, and the second finds all who take it.
  for _ in 0..2 { columns.pass_on() }
  columns
}

fn Columns.define(edit self, key: Size, number: Size) {
  require number < @outline.queries.size

  query = @outline.queries[number]
  @defined[(:query(number), key)] = number
  edit first = @defined.get_or_insert((:compound(query.compound), key), number)
  first = min(first, number)
  if query.is_source {
    @exported[key] = min(@exported.get(key) else query.end, query.end)
  }
}

// A column that a statement writes is a real one, whatever its subqueries offer.
fn Columns.place_columns(edit self) {
  horizons = @query_horizons()

  // The ORDER BY of a UNION stands in its last query, but names the columns of its first.
  var firsts = Map<Size, Size>()
  for number, query in @outline.queries {
    if query.is_select { _ = firsts.get_or_insert(query.compound, horizons[number]) }
  }

  for index, mention in @outline.mentions {
    if mention.use != :column or mention.clause == :written { continue }

    @horizons[index] = horizons[mention.query]
    if mention.clause == :sorting
        and not mention.is_nested
        and firsts.get(@outline.queries[mention.query].compound) is some(first) {
      @horizons[index] = max(@horizons[index], first)
    }
  }
}

// A column with no qualifier is taken to come from the query's own FROM. If it has none, as in
// LATERAL (SELECT n + 1) and RETURNING n, the column can only be its parent's.
fn Columns.query_horizons(self) -> List<Size> {
  claim result.size == @outline.queries.size

  var horizons = List<Size>()
  for number, query in @outline.queries {
    horizon = if query.has_subquery or @readers.has(number) {
      query.end
    } else if not query.has_from and query.parent is some(parent) {
      if query.is_source { min(horizons[parent], query.end) } else { horizons[parent] }
    } else {
      0
    }

    horizons.push(horizon)
  }

  horizons
}

// The n of s.n comes from the s of the nearest query around it that has one, which may be written
// later. So this visits a query's tables before its qualifiers, and before the queries inside it.
fn Columns.place_members(edit self) {
  mentions = @outline.mentions
  has_alias = find_aliased_tables(mentions)
  var order = List.filled_by(mentions.size, index => index)
  order.sort_by(index => (mentions[index].query, mentions[index].use == :qualifier))

  var visible = Map<Size, List<Source>>()
  for index in order {
    mention = mentions[index]
    if mention.use is not :table | :table_alias(_) | :qualifier or has_alias[index] { continue }

    query_end = @outline.queries[mention.query].end
    edit sources = visible.get_or_insert(@keys[index], [])
    while sources.last() is some(source) and source.query_end < query_end { _ = sources.pop() }

    if mention.use != :qualifier {
      sources.push(Source { query_end, horizon: if @is_subquery(index) { mention.at } else { 0 } })
    } else if mentions.get(index + 1) is some(next) and next.at == mention.at + 2 {
      // RETURNING and the like are queries of their own, but use the tables of the one before.
      otherwise = if @is_subquery(index) { query_end } else { 0 }
      if next.use == :member {
        @horizons[index + 1] = sources.last()?.horizon else otherwise
      }
    }
  }
}

fn Columns.is_subquery(self, index: Size) -> Bool {
  require index < @keys.size

  name = if @outline.mentions[index].use is :table_alias(some(table)) { table } else { index }
  @subqueries.has(@keys[name])
}

// A query that selects a subquery's alias has it as its own too. It may be written before that
// subquery, as x is in SELECT (SELECT x.n FROM (SELECT s.n) x) FROM (SELECT a AS n) s.
fn Columns.pass_on(edit self) {
  for index, mention in reverse @outline.mentions {
    is_selected = mention.clause == :select_list and not mention.is_nested
    if is_selected and @is_from_subquery(index) { @define(@keys[index], mention.query) }
  }
}

// In SELECT sum(n) AS n … HAVING sum(n) > 1 ORDER BY n, only the last n refers to the alias.
fn Columns.is_own_alias(self, index: Size) -> Bool {
  require index < @keys.size

  mention = @outline.mentions[index]
  scope: Scope = match mention.clause {
    :grouping | :distinct => :query(mention.query)
    :sorting => :compound(@outline.queries[mention.query].compound)
    else => return false
  }

  name = (scope, @keys[index])

  // The ORDER BY of (SELECT … ORDER BY n) UNION SELECT a AS n comes too early to see that alias.
  is_defined = @defined.get(name) is some(first) and first <= mention.query
  is_defined and not (mention.is_nested and @selected.has(name))
}

fn Columns.is_from_subquery(self, index: Size) -> Bool {
  require index < @keys.size

  @exported.get(@keys[index]) is some(end) and end < @horizons[index]
}
