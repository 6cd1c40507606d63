// Follows a statement's clauses far enough to say how each name is used.

import ./tokens { Token }

pub type Outline { pub readonly mentions: List<Mention>, pub readonly queries: List<Query> }
  claim are_linked(@mentions, @queries)

// Each number that a mention or a query holds leads to another one.
spec fn are_linked(mentions: [Mention], queries: [Query]) -> Bool {
  has_tables(mentions)
    and (every mention in mentions { mention.query < queries.size })
    and (every query in queries { (query.owner else -1) < mentions.size })
    and every number, query in queries { query.follows_its_links(number) }
}

spec fn Query.follows_its_links(self, number: Int) -> Bool {
  (@parent else -1) < number and @around <= number and @previous <= number and @head <= number
}

pub spec fn has_tables(mentions: [Mention]) -> Bool {
  every mention in mentions {
    not (mention.use is :table_alias(some(table)) | :closing(table) and table >= mentions.size)
  }
}

pub spec fn are_in_order(mentions: [Mention], end: Int) -> Bool {
  (every mention in mentions { mention.at < end })
    and every i in 1..mentions.size { mentions[i - 1].at <= mentions[i].at }
}

pub data Mention {
  at: Size,
  use: Use,
  query: Size,
  clause: Clause,
  is_nested: Bool,                // Whether it's in brackets inside that clause.
  is_in_from: Bool = false,       // If it is, it only sees the tables that come before it.
  is_qualified: Bool = false,     // Whether a dot comes before it.
  is_item: Bool = false,          // Whether its select list offers it to others, under this name.
  is_aggregated: Bool = false,    // Whether it's inside its own query's call of an aggregate.
  names_aggregate: Bool = false,  // Whether it's the alias of an item that has such a call.
}

pub type Use =
  | table_alias(Size?)  // FROM users u. It holds the table's mention, or none for a row or a USING.
  | column_alias        // SELECT a AS b
  | named_subquery      // WITH recent AS (…)
  | table
  | brackets       // A subquery or some joins in a FROM, which stand for a table.
  | closing(Size)  // The end of those. It holds the brackets whose columns can now be read.
  | star           // The * of SELECT * or of SELECT u.*.
  | qualifier      // The u of u.id, or of DELETE u.
  | member         // The id of u.id.
  | column         // A name by itself in an expression.

// One SELECT, or a statement or a part of one that changes rows. Query 0 stands for whatever is
// outside the others. It has no tables, so a link to it adds nothing.
pub data Query {
  is_select: Bool = false,
  parent: Size? = none,  // The query around it, or the change that it's a later part of.
  compound: Size = 0,    // The queries of one UNION have the same number here.
  // Whether it's in a FROM or a WITH, so that others can read its columns.
  is_source: Bool = false,
  owner: Size? = none,         // The brackets or the name in a WITH whose columns are this query's.
  has_from: Bool = false,      // Whether it has tables or subqueries of its own.
  has_subquery: Bool = false,  // Whether its FROM has one.

  // The query whose tables it sees behind its own. A subquery in FROM that isn't LATERAL skips one.
  around: Size = 0,
  previous: Size = 0,  // The query before it in its UNION, or the part before it in its change.
  head: Size = 0,  // The query whose tables it takes for its own, as RETURNING and FOR UPDATE do.

  // Whether it's an ON DUPLICATE KEY UPDATE, which reads the columns of the query `around` it.
  updates_duplicates: Bool = false,

  // A query is resolved together with its FROM and WITH. Any other subquery has a later turn, since
  // it may see tables that are written after it.
  turn: Size = 0,
  start: Size = 0,
  end: Size,
}

pub type Clause =
  | named_subqueries
  | select_list
  | targets
  | before_table
  | after_table  // An alias may come next.
  | joined       // Only another table can have an alias now.
  | written      // The columns that a statement writes: SET a, INTO t (a, b), or INTO a.
  | assigned     // What follows the = of SET a = b.
  | distinct     // Straight inside DISTINCT ON (…). Deeper brackets are like a GROUP BY's.
  | grouping
  | sorting
  | next_branch
  | privileges  // The rest of a GRANT, which has no aliases.
  | other

// What a pair of brackets holds. Keywords begin no clause in an expression, as in TRIM(a FROM b).
type Contents = expression | joins | query

// What's known about a pair of brackets that's still open, or about the statement around them.
data Frame {
  contents: Contents = :expression,
  clause: Clause = :other,
  query: Size = 0,
  compound: Size = 0,
  is_source: Bool = false,
  around: Size = 0,  // This and `turn` are for the queries that begin here.
  turn: Size = 0,
  owner: Size? = none,
  brackets: Size? = none,       // In a FROM, the mention that these brackets will close.
  item_start: Size = 0,         // Where the select list's current item begins.
  item: Size? = none,           // The column that gives that item its name, unless an alias does.
  has_aggregate: Bool = false,  // Whether that item has called an aggregate, outside subqueries.
  is_aggregated: Bool = false,  // Whether these brackets are such a call's, or inside one.
  change: Size? = none,         // The INSERT, UPDATE or DELETE that these brackets began with.
  // The mention of the table that an alias would now be for, or WITH's last name.
  table: Size? = none,
  awaits_set: Bool = false,        // The first clause after UPDATE's tables is its SET.
  last_select: Size? = none,       // The last that wasn't a subquery, even if it had brackets.
  is_in_duplicates: Bool = false,  // Whether this is anywhere inside an ON DUPLICATE KEY UPDATE.
}

type Walker {
  tokens: [Token],
  frame: Frame = Frame {},
  outer: List<Frame> = [],
  mentions: List<Mention> = [],
  queries: List<Query>,
  qualifying_keywords: List<Str> = [],  // Each appears once, so the table limits their number.
}
  claim are_linked(@mentions, @queries) and @queries.size > 0
  claim @frame.fits(@mentions.size, @queries.size)
    and every frame in @outer { frame.fits(@mentions.size, @queries.size) }

spec fn Frame.fits(self, mentions: Int, queries: Int) -> Bool {
  max(@query, @around) < queries
    and max(@change else 0, @last_select else 0) < queries
    and max(@table else -1, @owner else -1) < mentions
    and max(@brackets else -1, @item else -1) < mentions
}

pub fn outline_of(tokens: [Token]) -> Outline {
  claim are_in_order(result.mentions, tokens.size)

  var walker = Walker { tokens, queries: [Query { end: tokens.size }] }
  walker.mentions.reserve(min(tokens.size, 32))  // This is room for most statements.
  walker.queries.reserve(3)
  for token in tokens {
    if token.was_keyword and not walker.is_used_as_qualifier(token) {
      walker.qualifying_keywords.push(token.text)
    }
  }

  for at in 0..tokens.size { walker.visit(at) }
  Outline { mentions: take walker.mentions, queries: take walker.queries }
}

// For each mention, whether it's a table that has an alias.
pub fn find_aliased_tables(mentions: [Mention]) -> List<Bool> {
  proved require has_tables(mentions)
  claim result.size == mentions.size

  var has_alias = List.filled(mentions.size, false)
  for mention in mentions {
    if mention.use is :table_alias(some(table)) { has_alias[table] = true }
  }

  has_alias
}

fn Walker.visit(edit self, at: Size) {
  require at < @tokens.size
  claim identical(@tokens, old @tokens)
  claim if are_in_order(old @mentions, at) { are_in_order(@mentions, at + 1) }

  match @tokens[at].kind {
    :open => @open(at)
    :close => @close(at)
    :comma => match @frame.clause {
      :after_table | :joined => @expect_table()
      :assigned => @frame.clause = :written
      :select_list if @frame.contents == :query => {
        @frame.item_start = at + 1
        @frame.item = none
        @frame.has_aggregate = false
      }
      else => {}
    }
    :semicolon => {
      @end_query(at)
      @outer.clear()
      @frame = Frame { compound: at + 1 }
    }
    :name | :quoted_name | :keyword(_) => if @frame.clause != :privileges { @visit_word(at) }
    :marker | :symbol | :sign => match @frame.clause {
      :before_table => @frame.clause = :joined
      :written if @assigns(at) => @frame.clause = :assigned
      :select_list if @is_star(at) => @mention(at, :star, is_item: true)
      else => {}
    }
    :dot | :alias(_) | :gap(_) => {}
  }
}

fn Walker.open(edit self, at: Size) {
  require at < @tokens.size

  around = if @shows_tables(at) { @frame.query } else { @frame.around }
  is_aggregate = @opens_aggregate(at)
  var inner = Frame {
    query: @frame.query,
    compound: at + 1,
    around,
    turn: @turn_at(at),
    item_start: @frame.item_start,
    has_aggregate: is_aggregate,
    is_aggregated: is_aggregate or @frame.is_aggregated,
    is_in_duplicates: @frame.is_in_duplicates,
  }

  if @frame.clause == :next_branch or @tokens.get(at - 1)?.kind is none | some(:open | :semicolon) {
    inner.is_source = @frame.is_source
    inner.owner = @frame.owner
  }

  match @frame.clause {
    // VALUES(n) names a column of the table that's written.
    _ if @frame.is_in_duplicates and @tokens.get(at - 1)?.role == :rows => inner.clause = :written
    :before_table => {
      @mention_table(at, :brackets)
      @queries[@frame.query].has_subquery = true
      inner = Frame {
        ..inner,
        contents: :joins,
        clause: :before_table,
        is_source: true,
        owner: @frame.table,
        brackets: @frame.table,
      }
    }

    // The brackets that follow WITH w AS (…) hold the query itself.
    :named_subqueries => {
      is_named = @tokens.get(at - 1)?.kind != :close
      inner.is_source = @frame.is_source or is_named
      inner.owner = if is_named { @frame.table } else { @frame.owner }
    }
    :select_list if @tokens.get(at - 1)?.role == :condition => inner.clause = :distinct
    :distinct => inner.clause = :grouping
    :select_list | :grouping | :sorting | :written => inner.clause = @frame.clause
    :after_table | :joined if @frame.awaits_set and @follows_table(at) => inner.clause = :written
    else => {}
  }

  @outer.push(replace(edit @frame, inner))
}

fn Walker.close(edit self, at: Size) {
  require at < @tokens.size

  frame = @outer.pop() else return
  @end_query(at)
  inner = replace(edit @frame, frame)
  if inner.contents == :expression {
    @frame.item = inner.item else @frame.item
    if inner.has_aggregate and inner.clause == :select_list { @frame.has_aggregate = true }
  }

  if @takes_whole_query() or @frame.clause == :next_branch {
    @frame.last_select = inner.last_select else @frame.last_select
  }

  if inner.contents == :query and @continues_query(at + 1) {
    @frame.compound = inner.compound
    @frame.brackets = inner.brackets else @frame.brackets
    @begin_query(at, :next_branch)
    @queries[@frame.query].previous = inner.query
  } else if inner.brackets is some(brackets) {
    @mention(at, :closing(brackets))
  }
}

const aggregates: List<Text> = ["count", "sum", "avg", "min", "max"]

fn Walker.opens_aggregate(self, at: Size) -> Bool {
  name = @tokens.get(at - 1) else return false
  aggregates.any(aggregate => aggregate.equals_no_case_ascii(name.text))
    and @is_call(at - 1)
    and @tokens.get(at - 2)?.kind != :dot
}

// Whether a subquery in the brackets that open here would see the tables of the current query.
fn Walker.shows_tables(self, at: Size) -> Bool {
  if @frame.clause == :before_table { return @tokens.get(at - 1)?.role == :modifier }
  @frame.contents != :expression and @frame.clause != :named_subqueries
}

fn Walker.turn_at(self, at: Size) -> Size {
  is_with_tables =
    @frame.clause is :named_subqueries | :before_table | :after_table | :joined | :next_branch
  if @frame.contents != :query or is_with_tables { @frame.turn } else { at }
}

// Whether the query in the brackets that just closed goes on, as in (SELECT a) ORDER BY a.
fn Walker.continues_query(self, at: Size) -> Bool {
  @tokens.get(at)?.role is some(:compound | :sorting) and @takes_whole_query()
}

// Whether a query in brackets here may be more than an operand, a source or a later part of a
// UNION.
fn Walker.takes_whole_query(self) -> Bool {
  is_inserted = @frame.awaits_set and @frame.clause is :after_table | :joined
  @frame.contents != :query or is_inserted or @frame.clause == :named_subqueries
}

fn Walker.follows_table(self, at: Size) -> Bool {
  @mentions.last() is some(last) and last.at == at - 1 and last.use is :table | :table_alias(_)
}

fn Walker.expect_table(edit self) {
  @queries[@frame.query].has_from = true
  @frame.clause = :before_table
  @frame.table = none
}

fn Walker.begin_query(edit self, at: Size, clause: Clause) {
  require at < @tokens.size

  is_later_part = @frame.contents == :query and not @queries[@frame.query].is_select
  parent: Size? = if is_later_part { @frame.query } else { @outer.last()?.query }
  previous: Size = if @frame.contents == :query { @frame.query } else { 0 }

  // ON CONFLICT, RETURNING and FOR UPDATE go on with the tables that there are.
  is_returning = clause == :select_list and @tokens.get(at)?.kind == :keyword(:infix)
  goes_on = previous != 0 and (is_returning or clause is :written | :targets)
  head: Size = if goes_on { @frame.change else previous } else { 0 }

  updates_duplicates = clause == :written and @is_duplicates_update(at)
  around = if updates_duplicates {
    @frame.last_select else previous
  } else if goes_on {
    previous
  } else {
    @frame.around
  }

  // A UNION's columns have the names that its first query gives.
  if clause == :next_branch { @frame.owner = none }

  @end_query(at)
  number = @queries.size
  @queries.push(Query {
    is_select: clause == :select_list,
    parent,
    has_from: clause == :before_table,
    compound: @frame.compound,
    is_source: @frame.is_source,
    owner: if goes_on { @queries[head].owner } else { @frame.owner },
    around,
    previous,
    head,
    updates_duplicates,
    turn: @frame.turn,
    start: at,
    end: @tokens.size,
  })

  @frame = Frame { ..@frame, contents: :query, clause, query: number, table: none, item: none }
  @frame.item_start = at + 1
  @frame.has_aggregate = false
  @frame.is_aggregated = false
  @frame.awaits_set = clause == :before_table
  if previous == 0 and clause is :before_table | :targets { @frame.change = number }
  if clause == :select_list { @frame.last_select = number }
  if updates_duplicates { @frame.is_in_duplicates = true }
}

// Whether this is the last word of ON DUPLICATE KEY UPDATE.
fn Walker.is_duplicates_update(self, at: Size) -> Bool {
  some([duplicate, key, update]) = @tokens.slice(at - 2, at + 1) else return false
  update.role == :change
    and key.text.equals_no_case_ascii("KEY")
    and duplicate.text.equals_no_case_ascii("DUPLICATE")
}

fn Walker.end_query(edit self, at: Size) {
  if @frame.contents == :query { @queries[@frame.query].end = at }
}

// A WITH gets a query of its own, which holds its names for all that follows in these brackets.
fn Walker.begin_with(edit self, at: Size) {
  @queries.push(Query { around: @frame.around, turn: @frame.turn, start: at, end: @tokens.size })
  @frame.around = @queries.size - 1
  @frame.clause = :named_subqueries
}

fn Walker.mention(edit self, at: Size, use: Use, is_item: Bool = false) {
  proved require not (use is :table_alias(some(table)) | :closing(table)
    and table >= @mentions.size)

  query = if use == :named_subquery { @frame.around } else { @frame.query }
  @mentions.push(Mention {
    at,
    use,
    query,
    clause: @frame.clause,
    is_nested: @frame.contents == :expression and @frame.clause != :distinct,
    is_in_from: use is :table_alias(_) or @turn_at(at) == @queries[query].turn,
    is_qualified: @tokens.get(at - 1)?.kind == :dot,
    is_item,
    is_aggregated: @frame.is_aggregated,
    names_aggregate: use == :column_alias and @frame.has_aggregate,
  })
}

fn Walker.mention_table(edit self, at: Size, use: Use) {
  proved require use is :table | :brackets | :named_subquery

  @mention(at, use)
  @frame.table = @mentions.size - 1
  if use != :named_subquery { @frame.clause = :after_table }
}

fn Walker.visit_word(edit self, at: Size) {
  require at < @tokens.size

  if @is_table_alias(at) {
    @mention(at, :table_alias(@frame.table))
    @frame.clause = :joined
  } else if @is_rows_alias(at) {
    @mention(at, :table_alias(none))
  } else if @is_column_alias(at) {
    if @frame.item is some(column) { @mentions[column].is_item = false }
    @mention(at, :column_alias, is_item: true)
  } else if @has_role(at) {
    @follow_role(at)
  } else if @frame.clause == :named_subqueries {
    if @names_subquery(at) { @mention_table(at, :named_subquery) }
  } else if @frame.clause == :before_table {
    // This passes over keywords such as ONLY, and the schema of public.users.
    token = @tokens[at]
    if not token.is_unreserved() or token.role == :modifier or @tokens.get(at + 1)?.kind == :dot {
      return
    }

    @mention_table(at, :table)
  } else if @use_in_expression(at) is some(use) {
    is_item = use != :qualifier and @names_item(at)
    @mention(at, use, is_item)
    if is_item { @frame.item = @mentions.size - 1 }
  }
}

fn Walker.is_table_alias(self, at: Size) -> Bool {
  require at < @tokens.size

  token = @tokens[at]
  before = @tokens.get(at - 1) else return false
  if before.role == :alias {
    return @frame.clause is :before_table | :after_table and token.may_be_name()
  }

  follows_name = @frame.table is some(table) and @mentions[table].at == at - 1
  @frame.clause == :after_table
    and (token.kind is :name | :quoted_name or @is_used_as_qualifier(token))
    and (follows_name or before.kind is :close | :keyword(:postfix))
}

// Finds the alias of VALUES (…) AS new, of SET a = 1 AS new, and of USING (a) AS j.
fn Walker.is_rows_alias(self, at: Size) -> Bool {
  require at < @tokens.size

  token = @tokens[at]
  if @tokens.get(at - 1)?.role != :alias or not token.may_be_name() or token.role == :targets {
    return false
  }

  follows_brackets = @tokens.get(at - 2)?.kind == :close and @frame.clause is :joined | :other
  @frame.contents != :expression and (follows_brackets or @frame.clause == :assigned)
}

// Tells FROM types at, where at.id appears too, from FROM types LEFT.
fn Walker.is_used_as_qualifier(self, token: Token) -> Bool {
  token.may_be_name() and @qualifying_keywords.any(word => word.equals_no_case_ascii(token.text))
}

fn Walker.is_in_select_list(self) -> Bool {
  @frame.clause == :select_list and @frame.contents == :query
}

// Without AS, an alias has to follow what's certainly an operand, and end its item.
fn Walker.is_column_alias(self, at: Size) -> Bool {
  require at < @tokens.size

  if not @is_in_select_list() { return false }
  if @tokens.get(at - 1)?.role == :alias { return true }

  token = @tokens[at]
  token.kind is not :keyword(_) and token.place == :ended and @ends_item(at)
}

fn Walker.ends_item(self, at: Size) -> Bool {
  after = @tokens.get(at + 1) else return true
  after.kind is :comma | :close | :semicolon
    or after.role is :tables | :destination | :condition | :grouping | :sorting | :compound
      | :clause
}

fn Walker.assigns(self, at: Size) -> Bool {
  require at < @tokens.size

  @tokens[at].text == "=" or (@frame.is_in_duplicates and @tokens[at].text == ":=")
}

fn Walker.is_star(self, at: Size) -> Bool {
  require at < @tokens.size

  @is_in_select_list() and @tokens[at].text == "*" and @tokens[at].place.wants_operand
}

// Whether this column is a whole item of a select list, but for brackets, a cast, a subscript or a
// collation. Such an item has the column's name.
fn Walker.names_item(self, at: Size) -> Bool {
  require at < @tokens.size

  if @frame.clause != :select_list { return false }

  after = @tokens.get(at + 1)
  is_cast = after?.role == :alias and @frame.contents == :expression
  if not (@ends_item(at) or is_cast or after?.text is some("::" | "[") or after?.role == :label) {
    return false
  }

  // This goes back over its qualifiers, its brackets, and words such as DISTINCT.
  for start in reverse @frame.item_start..at {
    (token, next) = (@tokens[start], @tokens[start + 1])
    if next.place == :after_option { break }

    leads_in = token.kind is :dot | :open | :keyword(:prefix | :hint)
      or next.kind == :dot
      or (is_cast and token.kind == :keyword(:name) and next.kind == :open)
    if not leads_in { return false }
  }

  true
}

// Whether the word is a keyword that begins a clause here.
fn Walker.has_role(self, at: Size) -> Bool {
  require at < @tokens.size

  token = @tokens[at]
  before = @tokens.get(at - 1)
  is_expression = @frame.contents == :expression
  is_in_select_list = @is_in_select_list()
  has_expressions = @frame.clause is :select_list | :grouping | :sorting
  if token.role == :other or @stands_as_name(at) { return false }

  // Nothing begins in an ON DUPLICATE KEY UPDATE but a subquery or a RETURNING.
  if @queries[@frame.query].updates_duplicates and token.role is not :select | :named {
    return false
  }

  match token.role {
    :other | :list | :alias | :modifier | :label | :phrase => false
    :select => true
    :rows => @tokens.get(at + 1)?.kind is some(:open | :keyword(:name)) and not has_expressions

    // MEMBER OF (…) is an operator, and ON UPDATE and ON DELETE belong to a column's definition.
    :targets if @is_call(at) => false
    :change | :targets => not (is_in_select_list or (is_expression and before?.role == :condition))

    // IS DISTINCT FROM is an operator, and SELECT STRAIGHT_JOIN is an option.
    :tables => not (is_expression or (before?.place == :test and token.place == :operand))
    :join | :using => not (is_expression or is_in_select_list)

    // ON CONFLICT ends a select list, but DISTINCT ON doesn't.
    :condition => @frame.clause is :before_table | :after_table
      or (is_in_select_list and not token.place.wants_operand)

    :privileges => is_expression and @outer.is_empty()

    :clause | :destination => not is_expression
    :compound => before?.kind == :close or not is_expression

    // WITHIN GROUP (…) is part of an expression.
    :grouping | :sorting => not (is_expression or (token.may_be_name() and @is_call(at)))

    // WITH TIME ZONE and WITH ORDINALITY name nothing.
    :named => @names_subquery(at + 1)
      or (@tokens.get(at + 1)?.kind == :keyword(:name)
        and @names_subquery(at + 2)
        and (@is_plain_name(at + 2) or @precedes_brackets(at + 2)))
  }
}

// Whether a keyword that isn't reserved is a name here, as in FROM window and WHERE conflict = 1.
fn Walker.stands_as_name(self, at: Size) -> Bool {
  require at < @tokens.size

  token = @tokens[at]
  before = @tokens.get(at - 1) else return false
  if @frame.clause == :named_subqueries { return before.kind != :close and @names_subquery(at) }
  if not (token.may_be_name() and token.place.wants_operand) { return false }

  is_expression = @frame.contents == :expression
  match @frame.clause {
    :select_list | :grouping | :sorting if not is_expression => true
    :before_table => before.kind != :open
    _ if token.role is not :change | :targets | :clause => false
    _ if is_expression => not (@outer.is_empty() or (before.kind == :open and @leads_on(at)))

    // The UPDATE of FOR UPDATE may come last.
    else => not (@leads_on(at) or (before.role == :clause and before.kind == :keyword(:infix)))
  }
}

// Whether what comes next could follow UPDATE or SET, but not a column.
fn Walker.leads_on(self, at: Size) -> Bool {
  after = @tokens.get(at + 1) else return false
  after.kind == :open
    or after.role is :tables | :destination
    or (after.may_be_name() and after.role is not :grouping | :sorting | :compound)
}

fn Walker.names_subquery(self, at: Size) -> Bool {
  token = @tokens.get(at) else return false
  (token.may_be_name() and @tokens.get(at + 1)?.role == :alias)
    or (token.is_unreserved() and @precedes_brackets(at))
}

// Whether ( or AS ( comes next.
fn Walker.precedes_brackets(self, at: Size) -> Bool {
  @is_call(at) or (@tokens.get(at + 1)?.role == :alias and @is_call(at + 1))
}

fn Walker.is_plain_name(self, at: Size) -> Bool {
  @tokens.get(at)?.kind is some(:name | :quoted_name)
}

fn Walker.follow_role(edit self, at: Size) {
  require at < @tokens.size

  match @tokens[at].role {
    :select => @begin_query(at, :select_list)
    :compound => @begin_query(at, :next_branch)
    :change => @begin_query(at, if @frame.contents == :query { :written } else { :before_table })
    :targets => @begin_query(at, :targets)
    :tables | :join => @expect_table()
    :destination => if @queries[@frame.query].is_select {
      @frame.clause = :written
    } else {
      @expect_table()
    }
    :using => {
      is_one_word = @tokens.get(at + 3)?.kind is some(:comma | :close)
      has_columns = @is_call(at) and (@is_plain_name(at + 2) or is_one_word)
      if has_columns { @frame.clause = :joined } else { @expect_table() }
    }
    :condition => @frame.clause = :joined
    :grouping => @frame.clause = :grouping
    :sorting => @frame.clause = :sorting
    :named => @begin_with(at)
    :rows => @frame.clause = :other
    :privileges => @frame.clause = :privileges
    :clause => {
      @frame.clause = if @frame.awaits_set or @frame.clause == :written { :written } else { :other }
      @frame.awaits_set = false
    }
    :other | :list | :alias | :modifier | :label | :phrase => {}
  }
}

fn Walker.is_call(self, at: Size) -> Bool { @tokens.get(at + 1)?.text == "(" }

// Returns none for a keyword, a function, a type, or a label such as a unit or an argument's name.
fn Walker.use_in_expression(self, at: Size) -> Use? {
  require at < @tokens.size

  token = @tokens[at]
  before = @tokens.get(at - 1)
  after = @tokens.get(at + 1)
  if not token.may_be_name() or @is_call(at) { return none }
  if before?.kind == :dot { return :member }
  if after?.kind == :dot or @frame.clause == :targets { return :qualifier }

  is_type = before?.text == "::" or before?.role == :alias or after?.kind == :marker
  is_keyword = token.kind is :keyword(_)
    and (not token.place.wants_operand or after?.role == :phrase or @is_duplicates_update(at + 2))
  is_label = after?.text is some("=>" | ":=")
    or before?.role == :label
    or (before?.text == "(" and @tokens.get(at - 2)?.role == :label)
  if is_type or is_keyword or is_label { none } else { :column }
}
