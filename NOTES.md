# Notes

## Open questions
- **What wins when a minus might be subtraction?** `x = -5` and `x = 5` should share a line, but after a word that could be a column, as in `AT TIME ZONE -5`, the two rules conflict. The minus is kept, so those two statements get different lines. It's kept in `DISTINCT ON (a) -5` too, although that can't be subtraction, since absorbing it would need an exception to the proved rule about closing brackets.
- **Are SQLite's double quotes strings?** SQLite reads `"bob"` as a string if no column has that name, which can't be known without a schema. The table takes them for names, and so shows them, since ORMs quote every name that way. If your statements use them for strings, push `Quote { open: "\"", close: "\"" }`.
- **Does the case of a name matter?** The spec only speaks of keywords. Names without quotes are put in lower case, unless the table's `folds_names` is false.
- **Which of rules 4 and 5 wins when a name could be an alias or a real column?** In `(SELECT … FROM orders WHERE user_id = uid)`, only a schema could say whether `uid` is a column of `orders` or an outer subquery's alias. It's kept, so renaming that alias splits the group, while `s.uid` is followed. In a query that reads a subquery the guess goes the other way: a real column is renamed if some subquery's alias has its name, so two such statements that read different columns can share a line. That happens even where the statement shows which is meant, as with `b.n` in `FROM (SELECT x AS n FROM t) a, (SELECT * FROM u) b`, since aliases are matched by name across the whole text.
- **Does rule 4 cover giving two aliases one name?** Aliases are numbered by name, so two subqueries that both say `x` get a different line from those that say `x` and `y`. And case is ignored even in quotes, so PostgreSQL's two aliases `"A"` and `"a"` get one number, against rule 5.
- **Does rule 4 cover the names that are left as written?** They split a group when they change. They're listed under Aliases, and the commonest are the names that WITH gives, the `i` of `SELECT i FROM generate_series(1, 9) i`, and the `due` of `a + INTERVAL 1 DAY due`. Renaming them takes more grammar, and a wrong guess would merge groups.
- **Is MySQL's `/*! … */` a comment?** The server runs what's in it, but it's dropped, with its values. So a statement that's all inside one, as mysqldump writes, gives an empty line.
- **Is the 2 of `ORDER BY 2` a value?** It's taken for one, so it shares a line with `ORDER BY 1`.
- **What's `:1` in the standard table?** It's always a parameter, so `JSON_OBJECT('a':1)` gets another line than `JSON_OBJECT('a': 1)`, and `'a':b` hides the column. If your log has no such parameters, set `parameter_marks` to `"?"`.

## Rules that must always hold
1. Nothing that I wrote inside a string shows in the fingerprint, even if the log cut the statement off.
2. Statements that differ only in their values, spacing, comments or keyword case land in one group.
3. A subtraction is never mistaken for a negative number.
4. The length of a list, the number of rows and the names of my aliases don't split a group.
5. Statements that read different tables or columns don't land in one group.
6. Every value that was taken out comes back to me, in order.
7. Any text at all gives one line, so a bad entry never stops my job or breaks my report.

## Other rules
Values
- Strings, numbers, parameters, NULL, TRUE and FALSE all become `?`. The last three stay as words after `IS`, `IS NOT` and `x NOT`.
- A word before a literal stays, as in `DATE ?` and `_binary ?`. Two strings side by side are two markers.
- Strings that follow an E string are read with its backslashes while line breaks join them. As in PostgreSQL, a gap that has a block comment never joins. Past a gap that doesn't, the first string whose end depends on whether backslashes count is one unclosed value, with the rest of the statement. A table's own `can_continue` rows work the same way.
- An unclosed quote of any kind, even a name's, becomes one marker. An unclosed comment is dropped.
- A minus is kept after a symbol that the table doesn't know for an operator, and after a keyword such as BETWEEN that follows one. PostgreSQL's `?` and `!` are such symbols.
- A minus is kept after such a keyword where it may be a column, as in `DO offset - 1` and `a AT TIME ZONE escape - 1`. A table's `doubtful_phrases` say where that is. One is always kept after FILTER, OVER and COLLATE, and after MySQL's SQL_CACHE, SQL_NO_CACHE and SQL_BUFFER_RESULT. Its `SQL_…` options are names anywhere but before a select list's first item.
- A plus is absorbed wherever a minus is, and so is a run of signs. The value has the resulting sign.
- Optimizer hints and MySQL's `/*! … */` are dropped as comments, and the values in them aren't returned.

Tables
- Where several marks could open at one place, the longest does, and a row's mark comes before a dollar quote. A table with dollar quotes is refused if it has a mark such as `$` or `$x`.
- An operator stops before any opening mark. So do the symbols at the start of a parameter or a name, and `:$$a$$` is a colon and a string. After a letter or a digit, a word or a number doesn't stop before a mark that begins like more of it.

Lists
- In `IN (…)`, `ARRAY[…]` and the rows after `VALUES`, an item is dropped if it has the same shape as the one just before it, once aliases are renamed. Function arguments and select lists are never collapsed.

Aliases
- Table aliases become t1, t2… and column aliases c1, c2…, always with `AS`. A number is passed over if a real name already has it.
- Aliases are matched by name, ignoring case and quotes. A name that's used again gets the same number.
- A table's alias is left as written if its name also stands alone as a table, a column or a whole row, as in `row_to_json(u)`. A schema that has an alias's name is renamed with it in an expression, as in `shop.f(1)`.
- A column's alias is followed into DISTINCT ON, GROUP BY, HAVING and ORDER BY, and from a subquery in FROM or WITH into the queries that read subqueries, including UPDATE, DELETE and MERGE. It isn't followed into its own query's WHERE, or into the columns that a statement writes.
- The unit in `EXTRACT(month FROM a)`, the window in `OVER w`, a collation and the argument's name in `f(days => 1)` are never taken for an alias. GRANT and REVOKE have no aliases.
- In `s.n`, `s` is the nearest query's table of that name, however deep the reference is. A column with no qualifier belongs to its own query's FROM, or to the query around it if it has none. A UNION's ORDER BY sees the aliases of all its queries, apart from later ones in brackets. An ORDER BY in brackets, and a GROUP BY, see only their own.
- A table may be named like a keyword. But one that's named like a word which can come before a table (ONLY, LATERAL, REPLACE, ROLLBACK, and SQLite's ABORT, FAIL and IGNORE), or like a clause straight after UPDATE, may keep its alias as written.
- The names that WITH gives and the column lists in `AS v(a, b)` are left as written. So is a column's alias with no `AS` if it's a keyword, or if it follows a phrase such as `DATE '…'`, `INTERVAL 1 DAY` or `WITHIN GROUP (…)`.

The line
- Keywords are in upper case, and quoted names are as written, with control characters shown as `\u{a}`.
- Semicolons at the end are dropped. A statement with nothing but comments gives an empty line.
