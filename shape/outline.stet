// A statement's outline: its queries, and how each of its names is used. clauses.stet builds one.

pub type Outline { pub readonly mentions: List<Mention>, pub readonly queries: List<Query> }
  claim are_linked(@mentions, @queries)

// Each number that a mention or a query holds leads to another one.
pub spec fn are_linked(mentions: [Mention], queries: [Query]) -> Bool {
  has_tables(mentions)
    and (every mention in mentions { mention.query < queries.size })
    and (every query in queries { (query.owner else -1) < mentions.size })
    and every number, query in queries { query.follows_its_links(number) }
}

spec fn Query.follows_its_links(self, number: Int) -> Bool {
  (@parent else -1) < number
    and @around <= number
    and @previous <= number
    and max(@tables_from, @columns_from) <= number
}

pub spec fn has_tables(mentions: [Mention]) -> Bool {
  every mention in mentions {
    not (mention.use is :table_alias(some(table)) | :closing(table) and table >= mentions.size)
  }
}

pub spec fn are_in_order(mentions: [Mention], end: Int) -> Bool {
  (every mention in mentions { mention.at < end })
    and every i in 1..mentions.size { mentions[i - 1].at <= mentions[i].at }
}

pub data Mention {
  at: Size,
  use: Use,
  query: Size,
  clause: Clause,
  is_nested: Bool,                // Whether it's in brackets inside that clause.
  is_in_from: Bool = false,       // If it is, it only sees the tables that come before it.
  is_qualified: Bool = false,     // Whether a dot comes before it.
  is_item: Bool = false,          // Whether its select list offers it to others, under this name.
  is_aggregated: Bool = false,    // Whether it's inside its own query's call of an aggregate.
  names_aggregate: Bool = false,  // Whether it's the alias of an item that has such a call.
}

pub type Use =
  | table_alias(Size?)  // FROM users u. It holds the table's mention, or none for a row or a USING.
  | column_alias        // SELECT a AS b
  | named_subquery      // WITH recent AS (…)
  | table
  | brackets       // A subquery or some joins in a FROM, which stand for a table.
  | closing(Size)  // The end of those. It holds the brackets whose columns can now be read.
  | star           // The * of SELECT * or of SELECT u.*.
  | qualifier      // The u of u.id, or of DELETE u.
  | member         // The id of u.id.
  | column         // A name by itself in an expression.

// One SELECT, or a statement or a part of one that changes rows. Query 0 stands for whatever is
// outside the others. It has no tables, so a link to it adds nothing.
pub data Query {
  is_select: Bool = false,
  parent: Size? = none,  // The query around it, or the change that it's a later part of.
  compound: Size = 0,    // The queries of one UNION have the same number here.
  // Whether it's in a FROM or a WITH, so that others can read its columns.
  is_source: Bool = false,
  owner: Size? = none,         // The brackets or the name in a WITH whose columns are this query's.
  has_from: Bool = false,      // Whether it has tables or subqueries of its own.
  has_subquery: Bool = false,  // Whether its FROM has one.

  // The query whose tables it sees behind its own. A subquery in FROM that isn't LATERAL skips one.
  around: Size = 0,
  previous: Size = 0,  // The query before it in its UNION, or the part before it in its change.

  // The queries whose tables and whose columns it takes for its own, as RETURNING does its
  // change's.
  tables_from: Size = 0,
  columns_from: Size = 0,

  // A query is resolved together with its FROM and WITH. Any other subquery has a later turn, since
  // it may see tables that are written after it.
  turn: Size = 0,
  start: Size = 0,
  end: Size,
}

pub type Clause =
  | named_subqueries
  | select_list
  | targets
  | before_table
  | after_table  // An alias may come next.
  | joined       // Only another table can have an alias now.
  | written      // The columns that a statement writes: SET a, INTO t (a, b), or INTO a.
  | assigned     // What follows the = of SET a = b.
  | distinct     // Straight inside DISTINCT ON (…). Deeper brackets are like a GROUP BY's.
  | grouping
  | sorting
  | next_branch
  | privileges  // The rest of a GRANT, which has no aliases.
  | other

pub fn Outline.new(take mentions: List<Mention>, take queries: List<Query>) -> Outline {
  proved require are_linked(mentions, queries)
  claim result.mentions == old mentions

  Outline { mentions, queries }
}

// For each mention, whether it's a table that has an alias.
pub fn find_aliased_tables(mentions: [Mention]) -> List<Bool> {
  proved require has_tables(mentions)
  claim result.size == mentions.size

  var has_alias = List.filled(mentions.size, false)
  for mention in mentions {
    if mention.use is :table_alias(some(table)) { has_alias[table] = true }
  }

  has_alias
}
