// The table that says how a database writes its statements.

part presets

// Where two rows have the same word or opening mark, the later one is used. So to change a row of a
// ready-made table, push another.
pub data Conventions {
  keywords: List<Keyword> = [],
  quotes: List<Quote>,
  comments: List<Comment> = [],

  // Whether $$…$$ and $tag$…$tag$ are strings.
  has_dollar_quotes: Bool = false,

  // The operators of more than one character. Any other symbol stands alone.
  operators: List<Text> = [],

  // The symbols that an operand always follows, besides + - * / % ^ & | ~ < > = and :. A minus
  // after one of them is a number's sign.
  operator_symbols: Text = "",

  // The phrases after which a keyword such as OFFSET may be a column, or that may end with one. A
  // minus is kept after such a keyword. Their words and symbols are separated by spaces, and
  // needn't be keywords. () stands for brackets and what's in them, as in "OPERATOR ()". A _ in
  // front stands for an operand or the start of a statement, so "_ DO" isn't found in WHERE do
  // BETWEEN -1.
  doubtful_phrases: List<Text> = [],

  // The symbols that begin a parameter, as in $1 and :name. Only ? is one by itself.
  parameter_marks: Text = "",

  // The symbols that begin a variable's name, as in @total.
  variable_marks: Text = "",

  // The symbols that a name may contain, besides _.
  name_symbols: Text = "",

  // Whether 2fa_codes is a name, and not a number followed by one.
  names_start_with_digits: Bool = false,

  // Whether 1_000 is one number.
  has_digit_separators: Bool = true,

  // Whether names without quotes are written in lower case. If they aren't, a keyword that's
  // missing from the table keeps its case too.
  folds_names: Bool = true,

  // Whether a part that repeats the one before it is dropped, as a list's item always is. README.md
  // says what the parts are. Turning this on changes lines that you may have stored.
  collapses_parts: Bool = false,

  // The functions whose arguments are such parts. They're matched in either case.
  list_functions: List<Text> = [],

  // The operators, besides AND and OR, that bind no tighter than AND. A term that has one outside
  // its brackets is never dropped, since it may not be a whole operand.
  loose_operators: List<Text> = ["XOR", ":="],

  // Whether a comment that begins /*+ shows in the line, without its values. Turning this on
  // changes lines and values that you may have stored.
  keeps_hints: Bool = false,
}

// A word that's matched in either case, and written in upper case.
pub data Keyword { word: Text, usage: Usage = :name, role: Role = :other }

// How a keyword stands among operands, which decides whether a minus after it can be subtraction.
pub type Usage =
  | name  // It may be an operand or a column's name. This is the safe choice for any word.
  | prefix  // It's reserved, and never ends an operand: WHERE, AND, THEN.
  | infix  // It's an operator after an operand, and a name anywhere else: BETWEEN, OFFSET.
  | postfix  // It ends the operand before it, and is a name anywhere else: END.
  | constant  // It's a literal: NULL, TRUE.
  | test  // IS.
  | negation  // NOT.
  | option  // It's like a prefix, but at the start of a select list it takes an argument: ON, TOP.
  | hint  // It's a prefix before a select list's first item, and a name anywhere else: SQL_CACHE.

// What a keyword introduces.
pub type Role =
  | other
  | list         // A list in brackets: IN, ARRAY.
  | rows         // VALUES.
  | select       // A select list: SELECT, RETURNING.
  | change       // A statement that changes rows, or a part of one: INSERT, UPDATE.
  | targets      // Tables that are named by their aliases: DELETE, OF.
  | tables       // FROM.
  | join         // JOIN.
  | modifier     // A word that may come before a table's name: ONLY, IGNORE.
  | using        // Either a table or a join's columns: USING.
  | condition    // A join's condition: ON.
  | alias        // AS.
  | sorting      // A clause that can use the aliases of each select list in a UNION: ORDER.
  | compound     // UNION, EXCEPT.
  | named        // Named subqueries: WITH.
  | clause       // Any other clause: WHERE, SET, LIMIT.
  | grouping     // A clause that can use the aliases of its own select list: GROUP, HAVING.
  | destination  // The table of an INSERT, or where a SELECT puts its rows: INTO.
  | label        // A word that isn't a column, perhaps after a bracket: COLLATE, OVER, EXTRACT.
  | phrase       // The rest of a phrase, so the keyword before it isn't a column: BY, ROW.
  | privileges   // A statement in which SELECT and UPDATE begin nothing: GRANT, REVOKE.

// Returns a row for each of `words`, which are separated by white space.
pub fn Keyword.list(words: Str, usage: Usage = :name, role: Role = :other) -> List<Keyword> {
  words.words().map(word => Keyword { word, usage, role })
}

// One way to quote a string or a name. Letters in `open` match in either case, as in N'…'.
pub data Quote {
  open: Text,
  close: Text,
  holds: Quoted = :string,

  // Whether a closing mark that's written twice stands for itself.
  has_doubling: Bool = true,

  // Whether a backslash escapes the character after it.
  has_backslashes: Bool = false,

  // Whether a string that comes next, and opens with `close`, is read by this row too. PostgreSQL
  // reads both E'a' and 'b\'c' with backslashes if a line break joins them. Past a gap that has
  // none, or has a block comment, a string that its own row would end elsewhere counts as unclosed.
  can_continue: Bool = false,
}

pub type Quoted = string | name

pub data Comment {
  open: Text,
  close: Text = "\n",
  holds: Commented = :text,

  // Whether `open` only counts before white space, as MySQL's -- does.
  needs_space: Bool = false,

  // Whether a carriage return ends the comment too.
  ends_at_return: Bool = false,
}

// A comment that holds `comments` nests. One that holds `code`, as MySQL's /*! … */ does, can't end
// inside a quote.
pub type Commented = text | comments | code
