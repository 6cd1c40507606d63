// Decides what a word is, from its neighbors and the clause that it's in. Nothing here changes the
// walker.

part of clauses

type Word =
  | table_alias
  | rows_alias
  | column_alias
  | clause_keyword  // It begins a query or a clause.
  | subquery_name   // The name that a WITH gives.
  | table
  | operand(Use)
  | other

fn Walker.word_at(self, at: Size) -> Word {
  require at < @tokens.size

  if @is_table_alias(at) { return :table_alias }
  if @is_rows_alias(at) { return :rows_alias }
  if @is_column_alias(at) { return :column_alias }
  if @has_role(at) { return :clause_keyword }

  match @frame.clause {
    :named_subqueries => if @names_subquery(at) { :subquery_name } else { :other }
    :before_table => if @names_table(at) { :table } else { :other }
    else => if @use_in_expression(at) is some(use) { :operand(use) } else { :other }
  }
}

// This passes over keywords such as ONLY, and the schema of public.users.
fn Walker.names_table(self, at: Size) -> Bool {
  require at < @tokens.size

  token = @tokens[at]
  token.is_unreserved() and token.role != :modifier and @tokens.get(at + 1)?.kind != :dot
}

fn Walker.is_table_alias(self, at: Size) -> Bool {
  require at < @tokens.size

  token = @tokens[at]
  before = @tokens.get(at - 1) else return false
  if before.role == :alias {
    return @frame.clause is :before_table | :after_table and token.may_be_name()
  }

  follows_name = @frame.table is some(table) and @mentions[table].at == at - 1
  @frame.clause == :after_table
    and (token.kind is :name | :quoted_name or @is_used_as_qualifier(token))
    and (follows_name or before.kind is :close | :keyword(:postfix))
}

// Finds the alias of VALUES (…) AS new, of SET a = 1 AS new, and of USING (a) AS j.
fn Walker.is_rows_alias(self, at: Size) -> Bool {
  require at < @tokens.size

  token = @tokens[at]
  if @tokens.get(at - 1)?.role != :alias or not token.may_be_name() or token.role == :targets {
    return false
  }

  follows_brackets = @tokens.get(at - 2)?.kind == :close and @frame.clause is :joined | :other
  @frame.contents != :expression and (follows_brackets or @frame.clause == :assigned)
}

// Tells FROM types at, where at.id appears too, from FROM types LEFT.
fn Walker.is_used_as_qualifier(self, token: Token) -> Bool {
  token.may_be_name() and @qualifying_keywords.any(word => word.equals_no_case_ascii(token.text))
}

fn Walker.is_in_select_list(self) -> Bool {
  @frame.clause == :select_list and @frame.contents == :query
}

// Without AS, an alias has to follow what's certainly an operand, and end its item.
fn Walker.is_column_alias(self, at: Size) -> Bool {
  require at < @tokens.size

  if not @is_in_select_list() { return false }
  if @tokens.get(at - 1)?.role == :alias { return true }

  token = @tokens[at]
  token.kind is not :keyword(_) and token.place == :ended and @ends_item(at)
}

fn Walker.ends_item(self, at: Size) -> Bool {
  after = @tokens.get(at + 1) else return true
  after.kind is :comma | :close | :semicolon
    or after.role is :tables | :destination | :condition | :grouping | :sorting | :compound
      | :clause
}

fn Walker.is_star(self, at: Size) -> Bool {
  require at < @tokens.size

  @is_in_select_list() and @tokens[at].text == "*" and @tokens[at].place.wants_operand
}

// Whether this column is a whole item of a select list, but for brackets, a cast, a subscript or a
// collation. Such an item has the column's name.
fn Walker.names_item(self, at: Size) -> Bool {
  require at < @tokens.size

  if @frame.clause != :select_list { return false }

  after = @tokens.get(at + 1)
  is_cast = after?.role == :alias and @frame.contents == :expression
  if not (@ends_item(at)
      or is_cast
      or after?.text is some("::" | "[")
      or @introduces_label(at + 1)) {
    return false
  }

  // This goes back over its qualifiers, its brackets, and words such as DISTINCT.
  for start in reverse @frame.item.start..at {
    (token, next) = (@tokens[start], @tokens[start + 1])
    if next.place == :after_option { break }

    leads_in = token.kind is :dot | :open | :keyword(:prefix | :hint)
      or next.kind == :dot
      or (is_cast and token.kind == :keyword(:name) and next.kind == :open)
    if not leads_in { return false }
  }

  true
}

// Whether the word is a keyword that begins a clause here.
fn Walker.has_role(self, at: Size) -> Bool {
  require at < @tokens.size

  token = @tokens[at]
  before = @tokens.get(at - 1)
  is_expression = @frame.contents == :expression
  is_in_select_list = @is_in_select_list()
  has_expressions = @frame.clause is :select_list | :grouping | :sorting
  if token.role == :other or @stands_as_name(at) { return false }
  if @frame.duplicate_keys.rules_out(token, @frame.query) { return false }

  match token.role {
    :other | :list | :alias | :modifier | :label | :phrase => false
    :select => true
    :rows => @tokens.get(at + 1)?.kind is some(:open | :keyword(:name)) and not has_expressions

    // MEMBER OF (…) is an operator, and ON UPDATE and ON DELETE belong to a column's definition.
    :targets if @is_call(at) => false
    :change | :targets => not (is_in_select_list or (is_expression and before?.role == :condition))

    // IS DISTINCT FROM is an operator, and SELECT STRAIGHT_JOIN is an option.
    :tables => not (is_expression or (before?.place == :test and token.place == :operand))
    :join | :using => not (is_expression or is_in_select_list)

    // ON CONFLICT ends a select list, but DISTINCT ON doesn't.
    :condition => @frame.clause is :before_table | :after_table
      or (is_in_select_list and not token.place.wants_operand)

    :privileges => is_expression and @outer.is_empty()

    :clause | :destination => not is_expression
    :compound => before?.kind == :close or not is_expression

    // WITHIN GROUP (…) is part of an expression.
    :grouping | :sorting => not (is_expression or (token.may_be_name() and @is_call(at)))

    // WITH TIME ZONE and WITH ORDINALITY name nothing.
    :named => @names_subquery(at + 1)
      or (@tokens.get(at + 1)?.kind == :keyword(:name)
        and @names_subquery(at + 2)
        and (@is_plain_name(at + 2) or @precedes_brackets(at + 2)))
  }
}

// Whether a keyword that isn't reserved is a name here, as in FROM window and WHERE conflict = 1.
fn Walker.stands_as_name(self, at: Size) -> Bool {
  require at < @tokens.size

  token = @tokens[at]
  before = @tokens.get(at - 1) else return false
  if @frame.clause == :named_subqueries { return before.kind != :close and @names_subquery(at) }
  if not (token.may_be_name() and token.place.wants_operand) { return false }

  is_expression = @frame.contents == :expression
  match @frame.clause {
    :select_list | :grouping | :sorting if not is_expression => true
    :before_table => before.kind != :open
    _ if token.role is not :change | :targets | :clause => false
    _ if is_expression => not (@outer.is_empty() or (before.kind == :open and @leads_on(at)))

    // The UPDATE of FOR UPDATE may come last.
    else => not (@leads_on(at) or (before.role == :clause and before.kind == :keyword(:infix)))
  }
}

// Whether what comes next could follow UPDATE or SET, but not a column.
fn Walker.leads_on(self, at: Size) -> Bool {
  after = @tokens.get(at + 1) else return false
  after.kind == :open
    or after.role is :tables | :destination
    or (after.may_be_name() and after.role is not :grouping | :sorting | :compound)
}

fn Walker.names_subquery(self, at: Size) -> Bool {
  token = @tokens.get(at) else return false
  (token.may_be_name() and @tokens.get(at + 1)?.role == :alias)
    or (token.is_unreserved() and @precedes_brackets(at))
}

// Whether ( or AS ( comes next.
fn Walker.precedes_brackets(self, at: Size) -> Bool {
  @is_call(at) or (@tokens.get(at + 1)?.role == :alias and @is_call(at + 1))
}

fn Walker.is_plain_name(self, at: Size) -> Bool {
  @tokens.get(at)?.kind is some(:name | :quoted_name)
}

fn Walker.is_call(self, at: Size) -> Bool { @tokens.get(at + 1)?.text == "(" }

// Returns none for a keyword, a function, a type, or a label such as a unit or an argument's name.
fn Walker.use_in_expression(self, at: Size) -> Use? {
  require at < @tokens.size

  token = @tokens[at]
  before = @tokens.get(at - 1)
  after = @tokens.get(at + 1)
  if not token.may_be_name() or @is_call(at) { return none }
  if before?.kind == :dot { return :member }
  if after?.kind == :dot or @frame.clause == :targets { return :qualifier }

  is_type = before?.text == "::" or before?.role == :alias or after?.kind == :marker
  is_keyword = token.kind is :keyword(_) and (not token.place.wants_operand or @starts_phrase(at))
  is_label = after?.text is some("=>" | ":=")
    or @introduces_label(at - 1)
    or (before?.text == "(" and @introduces_label(at - 2))
  if is_type or is_keyword or is_label { none } else { :column }
}

// Whether the name after this token is a label and not a column, as in COLLATE c and @`v`.
fn Walker.introduces_label(self, at: Int) -> Bool {
  @tokens.get(at) is some(token) and (token.role == :label or token.is_variable_mark)
}

// The CURRENT of CURRENT ROW stands where an operand could, and so does DUPLICATE after ON.
fn Walker.starts_phrase(self, at: Size) -> Bool {
  @tokens.get(at + 1)?.role == :phrase or @starts_duplicate_key_update(at)
}

// A table gives SELECT and RETURNING one role, so only their usage tells them apart. RETURNING is
// an infix, since it has to follow the rest of its statement.
fn is_returning(keyword: Token) -> Bool {
  keyword.role == :select and keyword.kind == :keyword(:infix)
}

const aggregates: List<Text> = ["count", "sum", "avg", "min", "max"]

fn Walker.opens_aggregate(self, at: Size) -> Bool {
  name = @tokens.get(at - 1) else return false
  aggregates.any(aggregate => aggregate.equals_no_case_ascii(name.text))
    and @is_call(at - 1)
    and @tokens.get(at - 2)?.kind != :dot
}
