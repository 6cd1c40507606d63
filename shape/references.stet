// Decides which names stand for an alias. There's no schema to ask, so it goes by where they stand.
//
// Each function takes a key for each mention, and returns a Bool for each.

import ./outline { Mention, Outline }

// An alias is left as it was written if its name also stands for a table or a column, since
// renaming it could put different statements in one group.
pub fn find_table_aliases(mentions: [Mention], keys: [Text], column_aliases: [Bool]) -> List<Bool> {
  var aliases = Set<Text>(), has_alias = List.filled(mentions.size, false)
  for index, mention in mentions {
    :table_alias(table) = mention.use else continue
    aliases.add(keys[index])
    if table is some(aliased) { has_alias[aliased] = true }
  }

  for index, mention in mentions {
    if mention.use is :table | :column and not (has_alias[index] or column_aliases[index]) {
      _ = aliases.swap_remove(keys[index])
    }
  }

  List.filled_by(mentions.size, index => {
    mentions[index].use is :table_alias(_) | :qualifier and aliases.has(keys[index])
  })
}

pub fn find_column_aliases(outline: Outline, keys: [Text]) -> List<Bool> {
  mentions = outline.mentions
  if not mentions.any(mention => mention.use == :column_alias) {
    return List.filled(mentions.size, false)
  }

  columns = Columns(outline, keys)
  List.filled_by(mentions.size, index => {
    match mentions[index].use {
      :column_alias => true
      :column => columns.is_own_alias(index) or columns.is_from_subquery(index)
      :member => columns.is_qualified_by_subquery(index) and columns.is_exported(index)
      else => false
    }
  })
}

// What a statement's select lists define, and who can see it.
type Columns {
  outline: read Outline,
  keys: [Text],

  // The aliases that each compound's select lists define, and the columns that they read.
  defined: Set<(Size, Text)> = Set(),
  selected: Set<(Size, Text)> = Set(),

  // For each alias that a subquery offers to others, where the first such subquery ends.
  exported: Map<Text, Size> = Map(),

  // The names and aliases of subqueries, and the queries that read a subquery by its name.
  subqueries: Set<Text> = Set(),
  readers: Set<Size> = Set(),
}

fn Columns.new(outline: Outline, keys: [Text]) -> Columns {
  var columns = Columns { outline, keys }
  for index, mention in outline.mentions {
    key = keys[index]
    query = outline.queries[mention.query]
    match mention.use {
      :column_alias => {
        columns.defined.add((query.compound, key))
        if query.is_source {
          columns.exported[key] = min(columns.exported.get(key) else query.end, query.end)
        }
      }
      :column => if mention.clause == :select_list { columns.selected.add((query.compound, key)) }
      :named_subquery | :table_alias(none) => columns.subqueries.add(key)
      :table_alias(some(table)) => if columns.subqueries.has(keys[table]) {
        columns.subqueries.add(key)
      }
      :table => if columns.subqueries.has(key) { columns.readers.add(mention.query) }
      :qualifier | :member => {}
    }
  }

  columns
}

// In SELECT sum(n) AS n … HAVING sum(n) > 1 ORDER BY n, only the last n refers to the alias.
fn Columns.is_own_alias(self, index: Size) -> Bool {
  mention = @outline.mentions[index]
  if mention.clause != :sorting { return false }

  name = (@outline.queries[mention.query].compound, @keys[index])
  @defined.has(name) and not (mention.is_nested and @selected.has(name))
}

// Only a SELECT counts, since the other statements name the columns that they write.
fn Columns.is_from_subquery(self, index: Size) -> Bool {
  number = @outline.mentions[index].query
  query = @outline.queries[number]
  query.is_select and (query.has_subquery or @readers.has(number)) and @is_exported(index)
}

fn Columns.is_exported(self, index: Size) -> Bool {
  query = @outline.queries[@outline.mentions[index].query]
  @exported.get(@keys[index]) is some(end) and end < query.end
}

fn Columns.is_qualified_by_subquery(self, index: Size) -> Bool {
  before = @outline.mentions.get(index - 1) else return false
  before.use == :qualifier
    and before.at + 2 == @outline.mentions[index].at
    and @subqueries.has(@keys[index - 1])
}
