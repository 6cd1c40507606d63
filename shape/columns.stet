// Decides which alias a column with no qualifier means, if any. Only a schema could say for sure
// that it isn't a real column, so some of these rules are guesses. NOTES.md gives their limits.

part of scopes

// What a select list offers, or what those of a UNION do.
data Selection {
  offered: Directory = empty,

  // The aliases that a name falls back on, where the one that's offered would nest aggregates.
  fallbacks: Directory = empty,
}

fn Selection.layered(self, later: Selection, edit directories: Directories) -> Selection {
  Selection {
    offered: directories.layered(@offered, later.offered),
    fallbacks: directories.layered(@fallbacks, later.fallbacks),
  }
}

fn Resolver.column_named(self, index: Size) -> Size? {
  require index < @names.size

  mention = @outline.mentions[index]
  if mention.clause == :written or not @words.may_refer_to_alias(@names[index]) { return none }

  @selected_alias(index)
    else @alias_in(@scopes[mention.query].columns, index)
    else @distant_alias(index)
}

// Looks in the select list, for the clauses that see it. An ORDER BY sees those of its whole UNION.
fn Resolver.selected_alias(self, index: Size) -> Size? {
  require index < @names.size

  mention = @outline.mentions[index]
  (scope, query) = (@scopes[mention.query], @outline.queries[mention.query])
  (selection, lists) = match mention.clause {
    :grouping | :distinct => (scope.selection, SelectLists.of_query(mention.query))
    :sorting => (scope.union_selection, SelectLists.of_union(query.compound))
    else => return none
  }

  // In brackets, a name that the list reads is taken for that same column. This needs no aggregate,
  // so it's all that keeps the last n of SELECT lower(n) AS n … GROUP BY lower(n).
  if mention.is_nested and @words.is_read_by(lists, @names[index]) { return none }

  alias = try @alias_in(selection.offered, index)
  if @would_nest(index, alias) { @alias_in(selection.fallbacks, index) } else { alias }
}

// In a query that reads a subquery, a column is taken for an alias if any subquery has defined one
// of its name. One that a query further out can see comes first.
fn Resolver.distant_alias(self, index: Size) -> Size? {
  require index < @names.size

  latest = try @exports.latest_for(index)
  alias = @alias_in(@scopes[@outline.mentions[index].query].outer_columns, index) else latest
  if @would_nest(index, alias) { none } else { alias }
}

// Aggregates don't nest, so the last n of SELECT count(*) AS n … HAVING sum(n) can't mean that
// alias. The rule on brackets above can't tell, since that list reads no n.
fn Resolver.would_nest(self, index: Size, alias: Size) -> Bool {
  require index < @names.size and alias < @names.size

  (reference, definition) = (@outline.mentions[index], @outline.mentions[alias])
  reference.is_aggregated
    and definition.names_aggregate
    and @outline.queries[reference.query].compound == @outline.queries[definition.query].compound
}

// That n can still mean another alias, as with SELECT count(*) AS n, b AS N. So an alias is a
// fallback if it isn't an aggregate's, but has the name of one.
fn Resolver.add_if_fallback(edit self, alias: Size, entry: Directory) {
  require alias < @names.size

  mention = @outline.mentions[alias]
  if not mention.names_aggregate and @words.may_name_aggregate(@names[alias]) {
    edit selection = @scopes[mention.query].selection
    selection.fallbacks = @directories.merged(selection.fallbacks, entry)
  }
}
