# Notes

## Rules that must always hold
README.md gives the limits that you're likeliest to meet. The others are here, under the rule that each one limits.

1. Nothing that I wrote inside a string shows in the fingerprint, even if the log cut the statement off or the database refused it.
   - Double quotes in a kept PostgreSQL hint are shown, as in `Set(application_name "bob")`, since the table takes them for a name's.
2. Statements that differ only in their values, spacing, comments or keyword case land in one group.
   - With `keeps_hints` on, a hint doesn't count as a comment here. Its own values, spacing and comments still don't split a group.
   - Rule 1 comes first, so spacing can decide where a string ends after an E string, or in a statement that ends in an unclosed quote.
   - Rule 3 comes first too. Where a minus is kept, -5 and 5 get different lines. That's after any closing bracket, even in `DISTINCT ON (a) -5`, and after a word that could be a column, as in `AT TIME ZONE -5`.
   - In the standard table `:1` and `:b` are always parameters, so `'a':1` gets another line than `'a': 1`. If your log has no such parameters, set `parameter_marks` to `"?"`.
3. A subtraction is never mistaken for a negative number.
   - A column that's named like an operator, such as `offset`, is taken for that operator after a word that the table has neither as a prefix nor in its `doubtful_phrases`. The ready-made tables may lack some rare places, such as the options of `XMLROOT` and `XMLTABLE`.
4. The length of a list, the number of rows and the names of my aliases don't split a group, even when I use one name twice.
   - The names that are left as written do split one. They're listed under Aliases.
   - A table's alias with no `AS` is kept if it's a keyword and qualifies nothing, like the `last` of `FROM (SELECT a FROM t) last`.
   - An alias that's written as a string becomes a value, and its references stay, so `a AS 'n' … ORDER BY n` gives `a AS ? … ORDER BY n`. This limits rule 5 too.
   - In a query that reads only tables, a column with no qualifier is kept, although it might be an outer subquery's alias. Written as `s.uid`, it's followed.
   - In some rare forms an alias is missed or mistaken, which can split groups, or merge them against rule 5. The `x` of `LOCK TABLES t AS x READ` is kept, the `u` of `shop.u.a` isn't followed, and the `a` of `ALTER TABLE conflict DROP a` is taken for an alias.
   - A cut inside a row splits a group, since the rows `(1, 2), (3` give `(?, ?), (?`.
5. Statements that read different tables or columns don't land in one group.
   - In a query that reads a subquery, a real column with no qualifier is renamed if some subquery's alias has its name.
   - So is one in DISTINCT ON, GROUP BY, HAVING or ORDER BY that has the name of its own query's alias, unless README.md's rule on aggregates or the one on brackets under Aliases tells them apart.
   - A column list's name, or one in `USING (…)`, can be taken for a subquery's alias, like the last `n` of `(SELECT a AS n FROM t) s(n)`. This limits rule 4 too.
   - Real names without quotes are put in lower case, unless the table's `folds_names` is off. Even then, a table that's named like a keyword loses its case, so `FROM Share` and `FROM share` both give `FROM SHARE`.
   - The standard table hides the column of `'a':b`, as a parameter.
6. Every value that was taken out comes back to me, in order.
   - Those in optimizer hints don't, unless `keeps_hints` is on.
7. Any text at all gives one line, so a bad entry never stops my job or breaks my report.
   - Memory stays in proportion to its size, with `collapses_parts` on or off. It can take about 100 times that size, or 220 if it's all brackets, and about 100 MB more to reach README.md's bound on following references. That bound comes before rule 4.
8. With `collapses_parts` on, the number of times that a part repeats doesn't split a group.
   - Rule 9 comes first. The parts that stay because of a doubt are listed under Parts.
   - Parts that differ in a name that's left as written aren't repeats, as under rule 4.
9. Only a whole repeat is ever dropped, so that option never merges statements that differ in any other way.
10. With `keeps_hints` on, a statement with a hint gets another group than the same statement without one.
    - Rule 4 comes first where a hint is repeated beside rows, so `VALUES (1) /*+ a */, (2) /*+ a */` shares a group with `VALUES (1), (2) /*+ a */`.

## Other rules
Values
- Strings, numbers, parameters, NULL, TRUE and FALSE all become `?`. The last three stay as words after `IS`, `IS NOT` and `x NOT`.
- A word before a literal stays, as in `DATE ?` and `_binary ?`. Two strings side by side are two markers.
- Strings that follow an E string are read with its backslashes while line breaks join them. As in PostgreSQL, a gap that has a block comment never joins. Past a gap that doesn't, the first string whose end depends on whether backslashes count is one unclosed value, with the rest of the statement. A table's own `can_continue` rows work the same way.
- An unclosed quote of any kind, even a name's, becomes one marker. An unclosed comment is dropped.
- The rule on stray quotes takes all the text for one statement, whatever its semicolons. The quote that ends it may be a name's, or a string with two possible ends.
- A minus is kept after a symbol that the table doesn't know for an operator, and after a keyword such as BETWEEN that follows one. PostgreSQL's `?` and `!` are such symbols.
- A minus is kept after such a keyword where it may be a column, as in `DO offset - 1` and `a AT TIME ZONE escape - 1`. A table's `doubtful_phrases` say where that is. One is always kept after FILTER, OVER and COLLATE, and after MySQL's SQL_CACHE, SQL_NO_CACHE and SQL_BUFFER_RESULT. Its `SQL_…` options are names anywhere but before a select list's first item.
- A plus is absorbed wherever a minus is, and so is a run of signs. The value has the resulting sign.

Tables
- Where several marks could open at one place, the longest does, and a row's mark comes before a dollar quote. A table with dollar quotes is refused if it has a mark such as `$` or `$x`.
- An operator stops before any opening mark. So do the symbols at the start of a parameter or a name, and `:$$a$$` is a colon and a string. After a letter or a digit, a word or a number doesn't stop before a mark that begins like more of it.
- A variable takes a quote's prefix for its name, as in `@x'label'`, unless the prefix changes how that quote is read, as an E does. A parameter never does, so SQLite's `@x'label'` gives `@ ?`.

Repeats
- A list's items are those of `IN (…)` and `ARRAY[…]`, and rows are those after `VALUES`. Select lists are never collapsed, and nor are a function's arguments unless they're parts.
- An item, a row or a part is dropped if it has the same shape as the one just before it, whatever it calls its own aliases. They're compared after their own repeats have gone. Brackets stay as written, so `(a = 1) OR a = 2` has no repeat.
- A dropped repeat's aliases use up no numbers. With `collapses_parts` on, a reference to one of them takes the number of its counterpart in what stayed.
- For README.md's rule on casts, a type in quotes is one word, as in `'a'::"Role"`, and one with a schema isn't. The second cast of `1::text::int` counts, and so does one that has a kept hint before its type.

Parts, with `collapses_parts` on
- Where a statement was cut off, its last part ends there, so half of a WHEN or an OR is the last word of the part before it. A UNION that's cut off before its ALL could have had one, so it fits either kind of series.
- Terms fill the brackets of `f(a OR a)` and `ARRAY[a OR a]`, but not those of `f(a OR a, b)` or `count(DISTINCT a OR a)`. They fill a list's once it has one item left, as rule 4 needs.
- In MERGE, a WHEN's condition begins after `MATCHED AND`. Its arms aren't a CASE's, and nor are those of a procedure's CASE that end in semicolons.
- A series that has UNION DISTINCT or CORRESPONDING is left alone.
- After a series, these belong to all of it: ORDER BY, LIMIT, OFFSET, FETCH, a locking clause, INTO with no FROM after it, ON CONFLICT, ON DUPLICATE KEY, RETURNING, and a view's or a new table's WITH.
- A listed function is matched in either case, but not in quotes, after a dot or after CALL.

Hints, with `keeps_hints` on
- A `/*+` begins a hint only where the table opens a comment. Inside another comment, even a hint or `/*! … */`, it's dropped.
- A hint's text is read by the table's quotes and comments, and none of those runs past the hint's end. A quote that's still open there is one unclosed value.
- README.md's rule on sizes such as `16M` holds with any table. `16MB` and `1.5M` aren't sizes.
- NULL, TRUE and FALSE are names in a hint, and a semicolon at its end stays. Its closing mark is shown as `*/`, whatever the table's is.
- A hint among a number's signs comes before the marker, one before an alias comes before an `AS` that's added, and one after the last semicolon stays.
- A hint at the edge of a list item or a part is inside it. But one that begins a statement, or comes before a CASE's first arm, is inside no part. One between two arms is inside the earlier.
- The query after `UNION /*+ a */ ALL` always stays.
- A hint before the first row or after the last doesn't keep a row. One between two rows keeps them both, unless the other row has the same hint on the same side.

Aliases
- Table aliases become t1, t2… and column aliases c1, c2…, always with `AS`. Each alias has its own number, in order of first appearance. A number is passed over if a real name without quotes already has it.
- A reference means the alias of the nearest query that has its name, ignoring case and quotes. Within that query, one that's spelled exactly like it wins, and one with capitals in quotes comes last.
- A table's alias is left as written if its name also stands alone as a table, a column or a whole row, as in `row_to_json(u)` and `SELECT i FROM generate_series(1, 9) i`. A qualifier that no query in sight has, such as the schema of `shop.f(1)`, is renamed with the last table alias of that name, or else the next.
- A column's alias is followed into DISTINCT ON, GROUP BY, HAVING and ORDER BY, and from a subquery in FROM or WITH into the queries that read subqueries, including UPDATE, DELETE and MERGE. It isn't followed into its own query's WHERE, or into the columns that a statement writes.
- ON DUPLICATE KEY UPDATE sees the aliases that the FROM of its INSERT's SELECT offers, or of the last one in a UNION, but not that SELECT's own. The column that's written, and the one in `VALUES(n)` or `VALUE(n)`, keep their names.
- The unit in `EXTRACT(month FROM a)`, the window in `OVER w`, a collation, the name in `` @`v` `` and the argument's name in `f(days => 1)` are never taken for an alias. GRANT and REVOKE have no aliases.
- In `s.n`, `s` is the nearest query's table of that name, however deep the reference is. A join's condition, a function in FROM and a LATERAL subquery see only the tables before them, and any other subquery in FROM or WITH sees none of that query's.
- That `n` is an alias only if `s` offers it: as its own alias, through `*`, or as a whole item of its select list, which may have brackets, a cast, a subscript or a collation. A UNION offers what its first query does.
- A column with no qualifier belongs to its own query's FROM, or to the query around it if it has none. DISTINCT ON, GROUP BY, HAVING and ORDER BY look in the select list first, except in brackets for a name that the list reads, as in `sum(n) AS n … HAVING sum(n) > 1`.
- For README.md's rule on aggregates, a function is matched in either case, but not in quotes or after a dot. Its call ends before any FILTER or OVER. A UNION's ORDER BY takes the aliases of all its queries for its own.
- A UNION's ORDER BY means the first of its queries that has the name, even as a real column, but doesn't see later ones in brackets. An ORDER BY in brackets, and a GROUP BY, see only their own.
- A table may be named like a keyword. But one that's named like a word which can come before a table (ONLY, LATERAL, REPLACE, ROLLBACK, and SQLite's ABORT, FAIL and IGNORE), or like a clause straight after UPDATE, may keep its alias as written.
- The column lists in `AS v(a, b)` are left as written. So is a column's alias with no `AS` if it's a keyword, or if it follows a phrase such as `DATE '…'`, `INTERVAL 1 DAY` or `WITHIN GROUP (…)`. So is a reference that's named like one of MySQL's `SQL_…` options, at the start of a select list.

The line
- Keywords are in upper case, and quoted names are as written, with control characters shown as `\u{a}`.
- Semicolons at the end are dropped. A statement with nothing but dropped comments gives an empty line.
