// Walks through a statement's brackets and clauses, and builds its outline.

part duplicate_keys, words

import ./outline { Clause, Mention, Outline, Query, Use, are_in_order, are_linked }
import ./tokens { Token }

// What a pair of brackets holds. Keywords begin no clause in an expression, as in TRIM(a FROM b).
type Contents = expression | joins | query

// What's known so far about an item of a select list.
data Item {
  start: Size = 0,
  column: Size? = none,  // The mention of the column that gives it its name, unless an alias does.
  has_aggregate: Bool = false,  // Whether it has called an aggregate, outside subqueries.
}

// What's known about a pair of brackets that's still open, or about the statement around them.
data Frame {
  contents: Contents = :expression,
  clause: Clause = :other,
  query: Size = 0,
  compound: Size = 0,
  is_source: Bool = false,
  around: Size = 0,  // This and `turn` are for the queries that begin here.
  turn: Size = 0,
  owner: Size? = none,
  brackets: Size? = none,  // In a FROM, the mention that these brackets will close.
  item: Item = Item {},
  is_aggregated: Bool = false,  // Whether these brackets are such a call's, or inside one.
  change: Size? = none,         // The INSERT, UPDATE or DELETE that these brackets began with.
  // The mention of the table that an alias would now be for, or WITH's last name.
  table: Size? = none,
  awaits_set: Bool = false,  // The first clause after UPDATE's tables is its SET.
  duplicate_keys: DuplicateKeys = DuplicateKeys {},
}

type Walker {
  tokens: [Token],
  frame: Frame = Frame {},
  outer: List<Frame> = [],
  mentions: List<Mention> = [],
  queries: List<Query>,
  qualifying_keywords: List<Str> = [],  // Each appears once, so the table limits their number.
}
  claim are_linked(@mentions, @queries) and @queries.size > 0
  claim @frame.fits(@mentions.size, @queries.size)
    and every frame in @outer { frame.fits(@mentions.size, @queries.size) }

spec fn Frame.fits(self, mentions: Int, queries: Int) -> Bool {
  max(@query, @around) < queries
    and max(@change else 0, @duplicate_keys.select else 0) < queries
    and max(@table else -1, @owner else -1) < mentions
    and max(@brackets else -1, @item.column else -1) < mentions
}

pub fn outline_of(tokens: [Token]) -> Outline {
  claim are_in_order(result.mentions, tokens.size)

  var walker = Walker { tokens, queries: [Query { end: tokens.size }] }
  walker.mentions.reserve(min(tokens.size, 32))  // This is room for most statements.
  walker.queries.reserve(3)
  for token in tokens {
    if token.was_keyword and not walker.is_used_as_qualifier(token) {
      walker.qualifying_keywords.push(token.text)
    }
  }

  for at in 0..tokens.size { walker.visit(at) }
  Outline(take walker.mentions, take walker.queries)
}

fn Walker.visit(edit self, at: Size) {
  require at < @tokens.size
  claim identical(@tokens, old @tokens)
  claim if are_in_order(old @mentions, at) { are_in_order(@mentions, at + 1) }

  match @tokens[at].kind {
    :open => @open(at)
    :close => @close(at)
    :comma => match @frame.clause {
      :after_table | :joined => @expect_table()
      :assigned => @frame.clause = :written
      :select_list if @frame.contents == :query => @frame.item = Item { start: at + 1 }
      else => {}
    }
    :semicolon => {
      @end_query(at)
      @outer.clear()
      @frame = Frame { compound: at + 1 }
    }
    :name | :quoted_name | :keyword(_) => if @frame.clause != :privileges { @visit_word(at) }
    :marker | :symbol | :sign => match @frame.clause {
      :before_table => @frame.clause = :joined
      :written if @assigns(at) => @frame.clause = :assigned
      :select_list if @is_star(at) => @mention(at, :star, is_item: true)
      else => {}
    }
    :dot | :alias(_) | :gap(_) => {}
  }
}

fn Walker.open(edit self, at: Size) {
  require at < @tokens.size

  around = if @shows_tables(at) { @frame.query } else { @frame.around }
  is_aggregate = @opens_aggregate(at)
  var inner = Frame {
    query: @frame.query,
    compound: at + 1,
    around,
    turn: @turn_at(at),
    item: Item { start: @frame.item.start, has_aggregate: is_aggregate },
    is_aggregated: is_aggregate or @frame.is_aggregated,
    duplicate_keys: @frame.duplicate_keys.in_brackets(),
  }

  if @frame.clause == :next_branch or @tokens.get(at - 1)?.kind is none | some(:open | :semicolon) {
    inner.is_source = @frame.is_source
    inner.owner = @frame.owner
  }

  match @frame.clause {
    _ if @frame.duplicate_keys.opens_written_column(@tokens.get(at - 1)) => inner.clause = :written
    :before_table => {
      @mention_table(at, :brackets)
      @queries[@frame.query].has_subquery = true
      inner = Frame {
        ..inner,
        contents: :joins,
        clause: :before_table,
        is_source: true,
        owner: @frame.table,
        brackets: @frame.table,
      }
    }

    // The brackets that follow WITH w AS (…) hold the query itself.
    :named_subqueries => {
      is_named = @tokens.get(at - 1)?.kind != :close
      inner.is_source = @frame.is_source or is_named
      inner.owner = if is_named { @frame.table } else { @frame.owner }
    }
    :select_list if @tokens.get(at - 1)?.role == :condition => inner.clause = :distinct
    :distinct => inner.clause = :grouping
    :select_list | :grouping | :sorting | :written => inner.clause = @frame.clause
    :after_table | :joined if @frame.awaits_set and @follows_table(at) => inner.clause = :written
    else => {}
  }

  @outer.push(replace(edit @frame, inner))
}

fn Walker.close(edit self, at: Size) {
  require at < @tokens.size

  frame = @outer.pop() else return
  @end_query(at)
  inner = replace(edit @frame, frame)
  if inner.contents == :expression {
    @frame.item.column = inner.item.column else @frame.item.column
    if inner.item.has_aggregate and inner.clause == :select_list {
      @frame.item.has_aggregate = true
    }
  }

  if @takes_whole_query() or @frame.clause == :next_branch {
    @frame.duplicate_keys.take_select(inner.duplicate_keys)
  }

  if inner.contents == :query and @continues_query(at + 1) {
    @frame.compound = inner.compound
    @frame.brackets = inner.brackets else @frame.brackets
    @begin_query(at, :next_branch)
    @queries[@frame.query].previous = inner.query
  } else if inner.brackets is some(brackets) {
    @mention(at, :closing(brackets))
  }
}

// Whether a subquery in the brackets that open here would see the tables of the current query.
fn Walker.shows_tables(self, at: Size) -> Bool {
  if @frame.clause == :before_table { return @tokens.get(at - 1)?.role == :modifier }
  @frame.contents != :expression and @frame.clause != :named_subqueries
}

fn Walker.turn_at(self, at: Size) -> Size {
  is_with_tables =
    @frame.clause is :named_subqueries | :before_table | :after_table | :joined | :next_branch
  if @frame.contents != :query or is_with_tables { @frame.turn } else { at }
}

// Whether the query in the brackets that just closed goes on, as in (SELECT a) ORDER BY a.
fn Walker.continues_query(self, at: Size) -> Bool {
  @tokens.get(at)?.role is some(:compound | :sorting) and @takes_whole_query()
}

// Whether a query in brackets here may be more than an operand, a source or a later part of a
// UNION.
fn Walker.takes_whole_query(self) -> Bool {
  is_inserted = @frame.awaits_set and @frame.clause is :after_table | :joined
  @frame.contents != :query or is_inserted or @frame.clause == :named_subqueries
}

fn Walker.follows_table(self, at: Size) -> Bool {
  @mentions.last() is some(last) and last.at == at - 1 and last.use is :table | :table_alias(_)
}

fn Walker.expect_table(edit self) {
  @queries[@frame.query].has_from = true
  @frame.clause = :before_table
  @frame.table = none
}

fn Walker.begin_query(edit self, at: Size, clause: Clause) {
  require at < @tokens.size

  is_later_part = @frame.contents == :query and not @queries[@frame.query].is_select
  parent: Size? = if is_later_part { @frame.query } else { @outer.last()?.query }
  previous: Size = if @frame.contents == :query { @frame.query } else { 0 }

  // ON CONFLICT, RETURNING and FOR UPDATE go on with the tables that there are.
  goes_on = previous != 0 and (clause is :written | :targets or is_returning(@tokens[at]))
  change: Size = if goes_on { @frame.change else previous } else { 0 }

  // A UNION's columns have the names that its first query gives.
  if clause == :next_branch { @frame.owner = none }

  @end_query(at)
  number = @queries.size
  @queries.push(Query {
    is_select: clause == :select_list,
    parent,
    has_from: clause == :before_table,
    compound: @frame.compound,
    is_source: @frame.is_source,
    owner: if goes_on { @queries[change].owner } else { @frame.owner },
    around: if goes_on { previous } else { @frame.around },
    previous,
    tables_from: change,
    columns_from: change,
    turn: @frame.turn,
    start: at,
    end: @tokens.size,
  })

  @frame = Frame {
    ..@frame,
    contents: :query,
    clause,
    query: number,
    table: none,
    item: Item { start: at + 1 },
    is_aggregated: false,
    awaits_set: clause == :before_table,
  }

  if previous == 0 and clause is :before_table | :targets { @frame.change = number }
}

fn Walker.end_query(edit self, at: Size) {
  if @frame.contents == :query { @queries[@frame.query].end = at }
}

// A WITH gets a query of its own, which holds its names for all that follows in these brackets.
fn Walker.begin_with(edit self, at: Size) {
  @queries.push(Query { around: @frame.around, turn: @frame.turn, start: at, end: @tokens.size })
  @frame.around = @queries.size - 1
  @frame.clause = :named_subqueries
}

fn Walker.mention(edit self, at: Size, use: Use, is_item: Bool = false) {
  proved require not (use is :table_alias(some(table)) | :closing(table)
    and table >= @mentions.size)

  query = if use == :named_subquery { @frame.around } else { @frame.query }
  @mentions.push(Mention {
    at,
    use,
    query,
    clause: @frame.clause,
    is_nested: @frame.contents == :expression and @frame.clause != :distinct,
    is_in_from: use is :table_alias(_) or @turn_at(at) == @queries[query].turn,
    is_qualified: @tokens.get(at - 1)?.kind == :dot,
    is_item,
    is_aggregated: @frame.is_aggregated,
    names_aggregate: use == :column_alias and @frame.item.has_aggregate,
  })
}

fn Walker.mention_table(edit self, at: Size, use: Use) {
  proved require use is :table | :brackets | :named_subquery

  @mention(at, use)
  @frame.table = @mentions.size - 1
  if use != :named_subquery { @frame.clause = :after_table }
}

fn Walker.visit_word(edit self, at: Size) {
  require at < @tokens.size

  match @word_at(at) {
    :table_alias => {
      @mention(at, :table_alias(@frame.table))
      @frame.clause = :joined
    }
    :rows_alias => @mention(at, :table_alias(none))
    :column_alias => {
      if @frame.item.column is some(column) { @mentions[column].is_item = false }
      @mention(at, :column_alias, is_item: true)
    }
    :clause_keyword => @follow_role(at)
    :subquery_name => @mention_table(at, :named_subquery)
    :table => @mention_table(at, :table)
    :operand(use) => {
      is_item = use != :qualifier and @names_item(at)
      @mention(at, use, is_item)
      if is_item { @frame.item.column = @mentions.size - 1 }
    }
    :other => {}
  }
}

fn Walker.assigns(self, at: Size) -> Bool {
  require at < @tokens.size

  @tokens[at].text == "=" or @frame.duplicate_keys.assigns(@tokens[at].text)
}

fn Walker.follow_role(edit self, at: Size) {
  require at < @tokens.size

  match @tokens[at].role {
    :select => {
      @begin_query(at, :select_list)
      @frame.duplicate_keys.select = @frame.query
    }
    :compound => @begin_query(at, :next_branch)
    :change if @frame.contents != :query => @begin_query(at, :before_table)
    :change if @ends_duplicate_key_update(at) => @begin_duplicate_key_update(at)
    :change => @begin_query(at, :written)
    :targets => @begin_query(at, :targets)
    :tables | :join => @expect_table()
    :destination => if @queries[@frame.query].is_select {
      @frame.clause = :written
    } else {
      @expect_table()
    }
    :using => {
      is_one_word = @tokens.get(at + 3)?.kind is some(:comma | :close)
      has_columns = @is_call(at) and (@is_plain_name(at + 2) or is_one_word)
      if has_columns { @frame.clause = :joined } else { @expect_table() }
    }
    :condition => @frame.clause = :joined
    :grouping => @frame.clause = :grouping
    :sorting => @frame.clause = :sorting
    :named => @begin_with(at)
    :rows => @frame.clause = :other
    :privileges => @frame.clause = :privileges
    :clause => {
      @frame.clause = if @frame.awaits_set or @frame.clause == :written { :written } else { :other }
      @frame.awaits_set = false
    }
    :other | :list | :alias | :modifier | :label | :phrase => {}
  }
}
