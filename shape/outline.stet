// Follows a statement's clauses far enough to say how each name is used.

import ./tokens { Token }

pub data Mention { at: Size, use: Use }

pub type Use =
  | table_alias  // FROM users u
  | table        // A table that has no alias.
  | qualifier    // The u of u.id, or of DELETE u.
  | column       // A name by itself in an expression.
  | unrelated

type Clause =
  | select_list
  | targets
  | before_table
  | after_table  // An alias may come next.
  | joined       // Only another table can have an alias now.
  | other

// What a pair of brackets holds. Keywords begin no clause in an expression, as in TRIM(a FROM b).
type Contents = expression | joins | query

// What's known about a pair of brackets that's still open, or about the statement around them.
data Frame {
  contents: Contents = :expression,
  clause: Clause = :other,
  table: Size? = none,  // The mention of the table that an alias would now be for.
}

type Walker { tokens: [Token], frame: Frame, outer: List<Frame>, mentions: List<Mention> }

pub fn find_mentions(tokens: [Token]) -> List<Mention> {
  var walker = Walker { tokens, frame: Frame {}, outer: [], mentions: [] }
  for at in 0..tokens.size { walker.visit(at) }
  take walker.mentions
}

fn Walker.visit(edit self, at: Size) {
  token = @tokens[at]
  match token.kind {
    :open => @open()
    :close => if @outer.pop() is some(frame) { @frame = frame }
    :comma => if @frame.clause is :after_table | :joined { @expect_table() }
    :semicolon => {
      @outer.clear()
      @frame = Frame {}
    }
    :name | :quoted_name | :keyword(_) => @visit_word(at)
    :marker | :symbol | :sign => if @frame.clause == :before_table { @frame.clause = :joined }
    :dot | :alias(_) => {}
  }
}

fn Walker.open(edit self) {
  var inner = Frame {}
  if @frame.clause == :before_table {
    @frame.clause = :after_table
    inner = Frame { contents: :joins, clause: :before_table }
  }

  @outer.push(replace(edit @frame, inner))
}

fn Walker.expect_table(edit self) {
  @frame.clause = :before_table
  @frame.table = none
}

fn Walker.visit_word(edit self, at: Size) {
  token = @tokens[at]
  if @is_table_alias(at) {
    if @frame.table is some(table) { @mentions[table].use = :unrelated }
    @mentions.push(Mention { at, use: :table_alias })
    @frame.clause = :joined
  } else if @has_role(at) {
    @follow_role(at)
  } else if @frame.clause == :before_table {
    // This passes over keywords such as ONLY, and the schema of public.users.
    if token.kind is :keyword(_) or @tokens.get(at + 1)?.kind == :dot { return }
    @frame.table = @mentions.size
    @mentions.push(Mention { at, use: :table })
    @frame.clause = :after_table
  } else if @use_in_expression(at) is some(use) {
    @mentions.push(Mention { at, use })
  }
}

fn Walker.is_table_alias(self, at: Size) -> Bool {
  token = @tokens[at]
  before = @tokens.get(at - 1) else return false
  if before.role == :alias {
    return @frame.clause is :before_table | :after_table and token.may_be_name()
  }

  @frame.clause == :after_table
    and token.kind is :name | :quoted_name
    and before.kind is :name | :quoted_name | :close | :keyword(:postfix)
}

// Whether the word is a keyword that begins a clause here.
fn Walker.has_role(self, at: Size) -> Bool {
  token = @tokens[at]
  before = @tokens.get(at - 1)
  is_expression = @frame.contents == :expression
  is_in_select_list = @frame.clause == :select_list
  if is_in_select_list and token.may_be_name() and token.place.wants_operand { return false }

  match token.role {
    :other | :list | :alias => false
    :select => true
    :rows => @tokens.get(at + 1)?.kind is some(:open | :keyword(:name)) and not is_in_select_list

    // ON UPDATE and ON DELETE belong to a column's definition.
    :change | :targets => not (is_in_select_list or (is_expression and before?.role == :condition))

    // IS DISTINCT FROM is an operator, and SELECT STRAIGHT_JOIN is an option.
    :tables => not (is_expression or (before?.place == :test and token.place == :operand))
    :join | :using => not (is_expression or is_in_select_list)
    :condition => @frame.clause is :before_table | :after_table

    // WITHIN GROUP (…) is part of an item.
    :clause => not (is_expression or (is_in_select_list and token.may_be_name() and @is_call(at)))
  }
}

fn Walker.follow_role(edit self, at: Size) {
  match @tokens[at].role {
    :select => @begin_query(:select_list)
    :change => @begin_query(if @frame.contents == :query { :other } else { :before_table })
    :targets => @begin_query(:targets)
    :tables | :join => @expect_table()
    :using => {
      has_columns = @is_call(at) and @tokens.get(at + 2)?.kind is some(:name | :quoted_name)
      if has_columns { @frame.clause = :joined } else { @expect_table() }
    }
    :condition => @frame.clause = :joined
    :rows | :clause => @frame.clause = :other
    :other | :list | :alias => {}
  }
}

fn Walker.begin_query(edit self, clause: Clause) { @frame = Frame { contents: :query, clause } }

fn Walker.is_call(self, at: Size) -> Bool { @tokens.get(at + 1)?.text == "(" }

// Returns none for a keyword, a function or a type.
fn Walker.use_in_expression(self, at: Size) -> Use? {
  token = @tokens[at]
  before = @tokens.get(at - 1)
  after = @tokens.get(at + 1)
  if not token.may_be_name() or before?.kind == :dot { return none }
  if after?.kind == :dot or @frame.clause == :targets { return :qualifier }

  is_type = before?.text == "::" or before?.role == :alias or after?.kind == :marker
  is_keyword = token.kind is :keyword(_) and not token.place.wants_operand
  if is_type or is_keyword or @is_call(at) { none } else { :column }
}
