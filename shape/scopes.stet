// Follows each reference to the table or the alias that it means, by SQL's rules of scope.

import ./directories { Directories, Directory, empty }
import ./names { Name, fit }
import ./outline { Outline }
import ./references { find_aliased_tables }

// What a query can see so far.
data Scope {
  tables: Directory = empty,
  outer_tables: Directory = empty,
  union_tables: Directory = empty,  // Those of each SELECT in its UNION, up to this one.
}

type Resolver {
  outline: read Outline,
  names: [Name],
  has_alias: List<Bool>,
  namesakes: List<Size?>,
  directories: Directories,
  scopes: List<Scope>,  // One for each query.
}

// Each holds the number of a query or of a mention.
type Step = begin(Size) | read_from(Size) | finish(Size)

// Returns the mention that defines what each one stands for, if it's an alias or a qualifier.
pub fn resolve(outline: Outline, names: [Name]) -> List<Size?> {
  proved require fit(names, outline.mentions)
  claim result.size == names.size

  var resolver = Resolver {
    outline,
    names,
    has_alias: find_aliased_tables(outline.mentions),
    namesakes: find_namesakes(outline, names),
    directories: Directories(names),
    scopes: List.filled(outline.queries.size, Scope {}),
  }

  var meanings = List<Size?>.filled(names.size, none)
  for step in steps_of(outline) {
    match step {
      :begin(query) => resolver.begin(query)
      :finish(query) => resolver.finish(query)
      :read_from(index) => {
        meanings[index] = resolver.meaning(index)
        resolver.add_table(index)
      }
    }
  }

  // The other mentions see all that their queries have.
  for index, mention in outline.mentions {
    if not mention.is_in_from { meanings[index] = resolver.meaning(index) }
  }

  meanings
}

// Puts the steps in an order in which each finds all that it can see, and nothing more.
fn steps_of(outline: Outline) -> List<Step> {
  var steps = List<((Size, Size, Int), Step)>()
  for number, query in outline.queries {
    steps.push(((query.turn, query.start, 1), :begin(number)))

    // If the statement was cut off, several queries end together, and the innermost goes first.
    steps.push(((query.turn, query.end, -number), :finish(number)))
  }

  for index, mention in outline.mentions {
    if mention.is_in_from {
      steps.push(((outline.queries[mention.query].turn, mention.at, 2), :read_from(index)))
    }
  }

  steps.sort_by(step => step.0)
  steps.map(step => step.1)
}

// For each mention, the last table alias before it that has its name, or else the first after it.
fn find_namesakes(outline: Outline, names: [Name]) -> List<Size?> {
  proved require fit(names, outline.mentions)
  claim result.size == names.size

  var latest = List<Size?>.filled(names.size, none)
  for index, mention in reverse outline.mentions {
    if mention.use is :table_alias(_) { latest[names[index].word] = index }
  }

  var namesakes = List<Size?>()
  for index, mention in outline.mentions {
    if mention.use is :table_alias(_) { latest[names[index].word] = index }
    namesakes.push(latest[names[index].word])
  }

  namesakes
}

fn Resolver.begin(edit self, number: Size) {
  query = @outline.queries[number]
  around = @scopes[query.around]
  @scopes[number] = Scope {
    tables: @scopes[query.head].tables,
    outer_tables: @directories.layered(around.tables, around.outer_tables),
  }
}

fn Resolver.add_table(edit self, index: Size) {
  mention = @outline.mentions[index]
  if mention.use is not :table | :table_alias(_) or @has_alias[index] { return }

  edit scope = @scopes[mention.query]
  scope.tables = @directories.merged(scope.tables, @directories.single(@names[index], index))
}

fn Resolver.finish(edit self, number: Size) {
  query = @outline.queries[number]
  previous = @scopes[query.previous]
  edit scope = @scopes[number]
  tables = if query.is_select { scope.tables } else { empty }
  scope.union_tables = @directories.layered(previous.union_tables, tables)
}

fn Resolver.meaning(self, index: Size) -> Size? {
  match @outline.mentions[index].use {
    :table_alias(_) => index
    :qualifier => @table_named(index)
    else => none
  }
}

// A name that no query in sight has may still be an alias's, since databases differ in what they
// let a clause see.
fn Resolver.table_named(self, index: Size) -> Size? {
  (mention, name) = (@outline.mentions[index], @names[index])
  scope = @scopes[mention.query]
  sorted = if mention.clause == :sorting { scope.union_tables } else { empty }
  @directories.find(sorted, name)
    else @directories.find(scope.tables, name)
    else @directories.find(scope.outer_tables, name)
    else @namesakes[index]
}
