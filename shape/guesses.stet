// Guesses at a column with no qualifier, where only a schema could say if it's a real one.

import ./names { Name, fit }
import ./outline { Outline }

pub type Guesses {
  outline: read Outline,
  pub readonly names: [Name],
  is_followed: List<Bool>,  // For each word, whether both a column and a column's alias have it.

  // The words that the select lists of each scope read.
  selected: Set<(Scope, Size)> = Set(),

  // The words that are an aggregate's alias somewhere.
  aggregates: Set<Size> = Set(),

  // The aliases of all the subqueries in a FROM or a WITH, by their word and then by their end.
  exports: List<Export> = [],

  // For each query, a position that a subquery has to end before if it's to supply a column.
  horizons: List<Size>,
  first_horizons: Map<Size, Size> = Map(),  // The same, for the first query of each UNION.
} where names.size == outline.mentions.size and horizons.size == outline.queries.size
  claim every entry in @exports { entry.alias < @names.size }

// A GROUP BY sees its own query's select list, and an ORDER BY those of its whole UNION.
type Scope = query(Size) | compound(Size)

data Export { word: Size, end: Size, alias: Size }

pub fn Guesses.new(outline: Outline, names: [Name]) -> Guesses {
  proved require fit(names, outline.mentions)
  claim result.names.size == names.size

  var guesses = Guesses {
    outline,
    names,
    is_followed: find_followed_words(outline, names),
    horizons: find_horizons(outline, names),
  }

  for index, mention in outline.mentions {
    word = names[index].word
    if not guesses.may_refer_to_alias(names[index]) { continue }

    if mention.names_aggregate { guesses.aggregates.add(word) }

    query = outline.queries[mention.query]
    if mention.use == :column_alias and query.is_source {
      guesses.exports.push(Export { word, end: query.end, alias: index })
    } else if mention.use == :column and mention.clause == :select_list {
      guesses.selected.add((:query(mention.query), word))
      guesses.selected.add((:compound(query.compound), word))
    }
  }

  if guesses.exports.is_empty() { return guesses }

  guesses.exports.sort_by(entry => (entry.word, entry.end))
  for number, query in outline.queries {
    if query.is_select {
      _ = guesses.first_horizons.get_or_insert(query.compound, guesses.horizons[number])
    }
  }

  guesses
}

fn find_followed_words(outline: Outline, names: [Name]) -> List<Bool> {
  proved require fit(names, outline.mentions)

  var is_alias = List.filled(names.size, false), is_followed = List.filled(names.size, false)
  for index, mention in outline.mentions {
    if mention.use == :column_alias { is_alias[names[index].word] = true }
  }

  for index, mention in outline.mentions {
    word = names[index].word
    if mention.use is :column | :member { is_followed[word] = is_alias[word] }
  }

  is_followed
}

// A column is taken to come from the query's own FROM. If it has none, as in LATERAL (SELECT n + 1)
// and RETURNING n, the column can only be its parent's.
fn find_horizons(outline: Outline, names: [Name]) -> List<Size> {
  proved require fit(names, outline.mentions)
  claim result.size == outline.queries.size

  var named = Set<Size>(), readers = Set<Size>()
  for index, mention in outline.mentions {
    if mention.use == :named_subquery { named.add(names[index].word) }
    if mention.use == :table and named.has(names[index].word) { readers.add(mention.query) }
  }

  var horizons = List<Size>()
  for number, query in outline.queries {
    horizon = if query.has_subquery or readers.has(number) {
      query.end
    } else if not query.has_from and query.parent is some(parent) {
      if query.is_source { min(horizons[parent], query.end) } else { horizons[parent] }
    } else {
      0
    }

    horizons.push(horizon)
  }

  horizons
}

pub fn Guesses.may_refer_to_alias(self, name: Name) -> Bool { @is_followed.get(name.word) == true }

pub fn Guesses.may_name_aggregate(self, name: Name) -> Bool { @aggregates.has(name.word) }

// In SELECT sum(n) AS n … HAVING sum(n) > 1 ORDER BY n, only the last n refers to that alias.
pub fn Guesses.is_input(self, index: Size) -> Bool {
  require index < @names.size

  mention = @outline.mentions[index]
  scope: Scope = if mention.clause == :sorting {
    :compound(@outline.queries[mention.query].compound)
  } else {
    :query(mention.query)
  }

  mention.is_nested and @selected.has((scope, @names[index].word))
}

// In a query that reads a subquery, a column is taken for the last alias of its name that any
// subquery has defined by that query's end.
pub fn Guesses.subquerys_alias(self, index: Size) -> Size? {
  require index < @names.size
  claim (result else -1) < @names.size

  (mention, word) = (@outline.mentions[index], @names[index].word)
  var horizon = @horizons[mention.query]

  // The ORDER BY of a UNION stands in its last query, but names the columns of its first.
  if mention.clause == :sorting
      and not mention.is_nested
      and @first_horizons.get(@outline.queries[mention.query].compound) is some(first) {
    horizon = max(horizon, first)
  }

  count = @exports.partition_point(entry => (entry.word, entry.end) < (word, horizon))
  last = try @exports.get(count - 1)
  if last.word == word { last.alias } else { none }
}
