// Follows each reference to the table or the alias that it means, by SQL's rules of scope.
//
// This file works out what each query can see. columns.stet uses that for a column with no
// qualifier.

part columns

import ./column_words { ColumnWords, SelectLists }
import ./directories { Directories, Directory, empty }
import ./exports { Exports }
import ./names { Name, fit }
import ./outline { Outline, find_aliased_tables }

// What a query can see so far. A column leads to its alias, or to a select list's real column.
data Scope {
  named: Directory = empty,  // What WITH has defined.
  tables: Directory = empty,
  outer_tables: Directory = empty,
  columns: Directory = empty,  // What its own tables offer.
  outer_columns: Directory = empty,
  aliases: Directory = empty,  // Those that its select list defines.
  selection: Selection = Selection {},

  // The tables and the selections of each SELECT in its UNION, up to this one.
  union_tables: Directory = empty,
  union_selection: Selection = Selection {},
}

// A table or some brackets in a FROM, with what they offer.
data Source { mention: Size, columns: Directory }

type Resolver {
  outline: read Outline,
  names: [Name],
  words: ColumnWords,
  exports: Exports,
  directories: Directories,

  // These have an item for each query.
  scopes: List<Scope>,
  sources: List<List<Source>>,  // Only those that offer something.

  // These have an item for each mention.
  has_alias: List<Bool>,
  namesakes: List<Size?>,
  results: List<Size?>,  // For brackets or a name in a WITH, the query that gives their columns.
  columns: List<Directory>,  // For a table or its alias, what it offers.
}
  claim @scopes.size == @outline.queries.size and @sources.size == @scopes.size
  claim @names.size == @outline.mentions.size == @exports.names.size == @directories.mention_count
  claim @names.size == @has_alias.size == @columns.size
  claim are_links(@namesakes, @names.size, @names.size)
    and are_links(@results, @names.size, @scopes.size)

spec fn are_links(links: [Size?], size: Int, end: Int) -> Bool {
  links.size == size and every link in links { (link else -1) < end }
}

// Each holds the number of a query or of a mention.
type Step = begin(Size) | read_from(Size) | select(Size) | finish(Size)

spec fn Step.fits(self, outline: Outline) -> Bool {
  match self {
    :begin(query) | :finish(query) => query < outline.queries.size
    :read_from(index) | :select(index) => index < outline.mentions.size
  }
}

// For each mention, returns the one that defines the alias or the table that it stands for.
// Returns none if that would take more memory than the statement's size allows.
pub fn resolve(outline: Outline, names: [Name]) -> List<Size?>? {
  proved require fit(names, outline.mentions)
  claim if result is some(meanings) { meanings.size == names.size }

  words = ColumnWords(outline, names)
  exports = Exports(outline, names, words)
  var resolver = Resolver {
    outline,
    names,
    words,
    exports,
    directories: Directories(names),
    scopes: List.filled(outline.queries.size, Scope {}),
    sources: List.filled(outline.queries.size, []),
    has_alias: find_aliased_tables(outline.mentions),
    namesakes: find_namesakes(outline, names),
    results: find_results(outline),
    columns: List.filled(names.size, empty),
  }

  var meanings = List<Size?>.filled(names.size, none)
  for step in steps_of(outline) {
    match step {
      :begin(query) => resolver.begin(query)
      :read_from(index) => {
        meanings[index] = resolver.meaning(index)
        resolver.read_from(index)
      }
      :select(index) => resolver.select(index)
      :finish(query) => resolver.finish(query)
    }
  }

  if resolver.directories.is_exhausted() { return none }

  // The other mentions see all that their queries have.
  for index, mention in outline.mentions {
    if not mention.is_in_from { meanings[index] = resolver.meaning(index) }
  }

  meanings
}

// Puts the steps in an order in which each finds all that it can see, and nothing more.
fn steps_of(outline: Outline) -> List<Step> {
  claim every step in result { step.fits(outline) }

  var steps = List<((Size, Size), Step)>()
  steps.reserve(outline.mentions.size + 2 * outline.queries.size)

  // Steps that have one position stay in the order of these loops.
  for index, mention in outline.mentions {
    query = outline.queries[mention.query]
    if mention.is_item { steps.push(((query.turn, query.end), :select(index))) }
  }

  for number, query in outline.queries {
    steps.push(((query.turn, query.start), :begin(number)))
    steps.push(((query.turn, query.end), :finish(number)))
  }

  for index, mention in outline.mentions {
    turn = outline.queries[mention.query].turn
    if mention.is_in_from { steps.push(((turn, mention.at), :read_from(index))) }
  }

  steps.sort_by(step => step.0)
  steps.map(step => step.1)
}

// The last query wins, as the RETURNING does in (INSERT INTO t SELECT a RETURNING b).
fn find_results(outline: Outline) -> List<Size?> {
  claim are_links(result, outline.mentions.size, outline.queries.size)

  var results = List<Size?>.filled(outline.mentions.size, none)
  for number, query in outline.queries {
    if query.is_select and query.owner is some(owner) { results[owner] = number }
  }

  results
}

// For each mention, the last table alias before it that has its name, or else the first after it.
fn find_namesakes(outline: Outline, names: [Name]) -> List<Size?> {
  proved require fit(names, outline.mentions)
  claim are_links(result, names.size, names.size)

  var latest = List<Size?>.filled(names.size, none)
  for index, mention in reverse outline.mentions {
    if mention.use is :table_alias(_) { latest[names[index].word] = index }
  }

  var namesakes = List<Size?>()
  namesakes.reserve(names.size)
  for index, mention in outline.mentions {
    if mention.use is :table_alias(_) { latest[names[index].word] = index }
    namesakes.push(latest[names[index].word])
  }

  namesakes
}

fn Resolver.begin(edit self, number: Size) {
  require number < @scopes.size

  query = @outline.queries[number]
  around = @scopes[query.around]
  columns = if query.columns_from != 0 {
    @scopes[query.columns_from].columns
  } else if query.has_from {
    empty
  } else {
    around.columns  // With no FROM, as in LATERAL (SELECT n + 1), a column is from further out.
  }

  @scopes[number] = Scope {
    named: around.named,
    tables: @scopes[query.tables_from].tables,
    outer_tables: @directories.layered(around.tables, around.outer_tables),
    columns,
    outer_columns: @directories.layered(around.columns, around.outer_columns),
  }
}

fn Resolver.read_from(edit self, index: Size) {
  require index < @names.size

  mention = @outline.mentions[index]
  scope = @scopes[mention.query]
  match mention.use {
    :named_subquery => {
      // Until its own query has ended, the name means what it did before.
      @columns[index] = @columns_named(index)
      @scopes[mention.query].named = @directories.layered(@entry(index), scope.named)
      return
    }
    :table => {
      @columns[index] = @columns_named(index)
      @add_source(index, @columns[index])
      if @has_alias[index] { return }
    }
    :closing(brackets) => {
      if @results[brackets] is some(query) {
        @add_source(brackets, @scopes[query].selection.offered)
      }

      return
    }
    :table_alias(some(table)) => @columns[index] = @gather_sources(table)
    :table_alias(none) => @columns[index] = scope.columns
    else => return
  }

  @scopes[mention.query].tables = @directories.merged(scope.tables, @entry(index))
}

fn Resolver.entry(edit self, index: Size) -> Directory {
  require index < @names.size

  @directories.single(@names[index], index)
}

// Returns what the WITH query of this name offers, if there is one.
fn Resolver.columns_named(self, index: Size) -> Directory {
  require index < @names.size

  mention = @outline.mentions[index]
  if mention.is_qualified { return empty }

  named = @directories.find(@scopes[mention.query].named, @names[index]) else return empty
  if @results[named] is some(query) and @outline.queries[query].end < mention.at {
    @scopes[query].selection.offered
  } else {
    @columns[named]
  }
}

fn Resolver.add_source(edit self, index: Size, columns: Directory) {
  require index < @names.size

  if columns == empty { return }

  query = @outline.mentions[index].query
  @sources[query].push(Source { mention: index, columns })
  @scopes[query].columns = @directories.merged(@scopes[query].columns, columns)
}

// Makes one source of this table and those after it, since an alias covers all that's in brackets.
fn Resolver.gather_sources(edit self, table: Size) -> Directory {
  require table < @names.size

  edit sources = @sources[@outline.mentions[table].query]
  var columns = empty
  while sources.last() is some(source) and source.mention >= table {
    columns = @directories.merged(source.columns, columns)
    _ = sources.pop()
  }

  if columns != empty { sources.push(Source { mention: table, columns }) }
  columns
}

fn Resolver.select(edit self, index: Size) {
  require index < @names.size

  mention = @outline.mentions[index]
  columns = match mention.use {
    :star if mention.is_qualified => @qualifiers_columns(index)
    :star => @scopes[mention.query].columns
    _ if not @words.may_refer_to_alias(@names[index]) => return
    else => @directories.single(@names[index], @meaning(index) else index)
  }

  edit scope = @scopes[mention.query]
  if mention.use == :column_alias {
    scope.aliases = @directories.merged(scope.aliases, columns)
    @add_if_fallback(index, columns)
  } else {
    scope.selection.offered = @directories.merged(scope.selection.offered, columns)
  }
}

fn Resolver.finish(edit self, number: Size) {
  require number < @scopes.size

  query = @outline.queries[number]
  previous = @scopes[query.previous]
  edit scope = @scopes[number]
  scope.selection.offered = @directories.merged(scope.aliases, scope.selection.offered)
  scope.union_selection = previous.union_selection.layered(scope.selection, edit @directories)
  tables = if query.is_select { scope.tables } else { empty }
  scope.union_tables = @directories.layered(previous.union_tables, tables)
}

fn Resolver.meaning(self, index: Size) -> Size? {
  require index < @names.size
  claim (result else -1) < @names.size

  match @outline.mentions[index].use {
    :table_alias(_) | :column_alias => index
    :qualifier => @table_named(index)
    :member => @alias_in(@qualifiers_columns(index), index)
    :column => @column_named(index)
    :named_subquery | :table | :brackets | :closing(_) | :star => none
  }
}

fn Resolver.alias_in(self, columns: Directory, index: Size) -> Size? {
  require index < @names.size

  found = try @directories.find(columns, @names[index])
  if @outline.mentions[found].use == :column_alias { found } else { none }
}

// Returns what the s of s.n or of s.* offers.
fn Resolver.qualifiers_columns(self, index: Size) -> Directory {
  require index < @names.size

  before = @outline.mentions.get(index - 1) else return empty
  if before.use != :qualifier or before.at != @outline.mentions[index].at - 2 { return empty }
  @columns[@table_named(index - 1) else return empty]
}

// A name that no query in sight has may still be an alias's, since databases differ in what they
// let a clause see.
fn Resolver.table_named(self, index: Size) -> Size? {
  require index < @names.size

  (mention, name) = (@outline.mentions[index], @names[index])
  scope = @scopes[mention.query]
  sorted = if mention.clause == :sorting { scope.union_tables } else { empty }
  @directories.find(sorted, name)
    else @directories.find(scope.tables, name)
    else @directories.find(scope.outer_tables, name)
    else @namesakes[index]
}
