// Indexes the columns' aliases of all the subqueries in a FROM or a WITH, in sight or not.

import ./column_words { ColumnWords }
import ./names { Name, fit }
import ./outline { Outline }

pub type Exports {
  outline: read Outline,
  pub readonly names: [Name],
  entries: List<Export> = [],  // In order of their word, and then of their subquery's end.

  // For each query, a position that a subquery has to end before if it's to supply a column.
  horizons: List<Size>,
  first_horizons: Map<Size, Size> = Map(),  // The same, for the first query of each UNION.
} where names.size == outline.mentions.size and horizons.size == outline.queries.size
  claim every entry in @entries { entry.alias < @names.size }

data Export { word: Size, end: Size, alias: Size }

pub fn Exports.new(outline: Outline, names: [Name], words: ColumnWords) -> Exports {
  proved require fit(names, outline.mentions)
  from outline, names
  claim result.names.size == names.size

  var exports = Exports { outline, names, horizons: find_horizons(outline, names) }
  for index, mention in outline.mentions {
    if mention.use != :column_alias or not words.may_refer_to_alias(names[index]) { continue }

    query = outline.queries[mention.query]
    if query.is_source {
      exports.entries.push(Export { word: names[index].word, end: query.end, alias: index })
    }
  }

  if exports.entries.is_empty() { return exports }

  exports.entries.sort_by(entry => (entry.word, entry.end))
  for number, query in outline.queries {
    if query.is_select {
      _ = exports.first_horizons.get_or_insert(query.compound, exports.horizons[number])
    }
  }

  exports
}

// A column is taken to come from the query's own FROM. If it has none, as in LATERAL (SELECT n + 1)
// and RETURNING n, the column can only be its parent's.
fn find_horizons(outline: Outline, names: [Name]) -> List<Size> {
  proved require fit(names, outline.mentions)
  claim result.size == outline.queries.size

  var named = Set<Size>(), readers = Set<Size>()
  for index, mention in outline.mentions {
    if mention.use == :named_subquery { named.add(names[index].word) }
    if mention.use == :table and named.has(names[index].word) { readers.add(mention.query) }
  }

  var horizons = List<Size>()
  for number, query in outline.queries {
    horizon = if query.has_subquery or readers.has(number) {
      query.end
    } else if not query.has_from and query.parent is some(parent) {
      if query.is_source { min(horizons[parent], query.end) } else { horizons[parent] }
    } else {
      0
    }

    horizons.push(horizon)
  }

  horizons
}

// If this column's query reads a subquery, returns the last alias of its name that any subquery has
// defined by that query's end.
pub fn Exports.latest_for(self, index: Size) -> Size? {
  require index < @names.size
  claim (result else -1) < @names.size

  (mention, word) = (@outline.mentions[index], @names[index].word)
  var horizon = @horizons[mention.query]

  // The ORDER BY of a UNION stands in its last query, but names the columns of its first.
  if mention.clause == :sorting
      and not mention.is_nested
      and @first_horizons.get(@outline.queries[mention.query].compound) is some(first) {
    horizon = max(horizon, first)
  }

  count = @entries.partition_point(entry => (entry.word, entry.end) < (word, horizon))
  last = try @entries.get(count - 1)
  if last.word == word { last.alias } else { none }
}
