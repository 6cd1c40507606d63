# Reviews

These findings have since been dealt with, within the limits that README.md gives. The others still stand.
- From the first review: bug 1, a misplaced quote, the strings after a `*/` in a hint's string, and a hint's `16M`.
- From the second: bugs 1 and 2, a NULL among casts, and `count(*) AS total … HAVING sum(total)`.

## 2027-01-07, at 15b8683

**Tried,** through the demo and a caller that wasn't committed:
- About 280 written statements, with the four ready-made tables and one of my own.
- 14,000 drawn queries that nest, repeat their parts and reuse their aliases' names. I ran each one and its line in SQLite to compare their rows, and then renamed its aliases and added a hint.
- 200,000 jumbled statements, each with a hint at a random place.
- 38 repetitive statements of 2 MB, with both options on. Each took under half a second, and at most 226 times its size in memory.

I found no panic, slow input or lost value, and no subtraction taken for a sign. Every bug below is in aliases, and shows with both options off. The rules are those of NOTES.md. I ran no MySQL or PostgreSQL server.

### Bugs, worst first
1. **A subquery's alias isn't followed into `ON DUPLICATE KEY UPDATE`.** With MySQL's table:
   ```sql
   INSERT INTO t SELECT * FROM (SELECT a AS n, b AS m FROM s) d ON DUPLICATE KEY UPDATE x = n
   INSERT INTO t SELECT * FROM (SELECT a AS m, b AS n FROM s) d ON DUPLICATE KEY UPDATE x = n
   ```
   - Right: they end `x = c1` and `x = c2`, since one stores `a` and the other `b` (rule 5).
   - Seen: both give `… (SELECT a AS c1, b AS c2 FROM s) AS t1 ON DUPLICATE KEY UPDATE x = n`. Calling the alias `k` throughout makes a new group, against rule 4. `d.n` is followed.
2. **A table's alias with no `AS` is kept if it's a keyword and qualifies nothing.** With PostgreSQL's table, `SELECT count(*) FROM (SELECT a FROM t) temp`.
   - Right: it ends `AS t1`, as it does with `tmp` or `AS temp` (rule 4). NOTES.md only makes this exception for a column's alias.
   - Seen: it ends `TEMP`, in a group of its own. So do `keys` and `rows`, and `first`, `last` and `value` with MySQL's table.
3. **A column list's name is taken for the alias that it hides.**
   ```sql
   WITH w(lo, hi) AS (SELECT min(a) AS lo, max(a) AS hi FROM t) SELECT hi FROM w
   WITH w(lo, hi) AS (SELECT min(a) AS hi, max(a) AS lo FROM t) SELECT lo FROM w
   ```
   - Right: they end `SELECT hi FROM w` and `SELECT lo FROM w`, since such lists are left as written. SQLite returns the maximum for one and the minimum for the other (rule 5).
   - Seen: both end `SELECT c2 FROM w`. Also, `SELECT n FROM (SELECT count(*) AS n FROM t) s(n)` gives `SELECT c1 … AS t1 (c1)`, but with `AS k` it gives `SELECT n … AS t1 (n)`, against rule 4.
4. **Aliases are missed around MySQL's `INSERT()` function.**
   ```sql
   SELECT upper(INSERT(a.phone, 4, 4, '*')) FROM users a, shops b
   SELECT upper(INSERT(a.phone, 4, 4, '*')) FROM users b, shops a
   ```
   - Right: `t1.phone` in each, with `users AS t1` in one and `shops AS t1` in the other (rules 4 and 5).
   - Seen: both give `SELECT upper(INSERT(a.phone, ?, ?, ?)) FROM users AS t1, shops AS t2`. And `SELECT a n FROM users u JOIN s v ON INSERT(u.phone,4,4,'****') = v.a, q w WHERE w.a=1 GROUP BY n` keeps its `w` and its last `n`.
5. **A real name becomes an alias in a statement that has none.** With MySQL's table, `ALTER TABLE conflict DROP a` and `ALTER TABLE conflict DROP b`.
   - Right: each keeps its column's name (rule 5). NOTES.md lets a table be named like a keyword.
   - Seen: both give `ALTER TABLE CONFLICT DROP AS t1`. Likewise, `CREATE ALGORITHM=MERGE VIEW v1 AS SELECT a FROM t` and the same with `v2` both give `CREATE algorithm = MERGE VIEW AS t1 AS SELECT a FROM t`.
6. **In a few rarer forms, an alias's name splits a group.** The right answer for each is one line, whatever the alias is called (rule 4).
   - MySQL: `SELECT * FROM t u USE INDEX FOR ORDER BY (i), s v WHERE u.a = v.a` keeps `v`. So does `FOR GROUP BY`.
   - MySQL: `SELECT DATE(x) AS date FROM t GROUP BY CONVERT(x, DATE)` ends `convert(x, c1)`, but with `AS d` it ends `convert(x, DATE)`.
   - MySQL: `SELECT shop.u.a FROM shop.users u` gives `SELECT shop.u.a FROM shop.users AS t1`.
   - PostgreSQL: `DELETE FROM t x USING (s y JOIN u z ON y.a=z.a) WHERE x.a=y.a` keeps `y` and `z`. So does MERGE's USING.
   - Standard: `SELECT NEXT VALUE FOR s, a b FROM t x` gives `SELECT NEXT AS c1 FOR s, a b FROM t AS t1`.
7. **A number isn't passed over for a real name in quotes.** With PostgreSQL's table, `SELECT "t1".a, x.b FROM "t1", s x`.
   - Right: `x` becomes `t2`, as NOTES.md says under Aliases.
   - Seen: `SELECT "t1".a, t1.b FROM "t1", s AS t1`. That only misleads a reader, since the quotes keep the groups apart.

### Gaps for the owner to decide
These look deliberate, or follow from what's written down, but could hurt.
- **One misplaced quote shows the later strings.** `… WHERE name = 'O'Brien' AND password = 'hunter2'` ends `name = ? brien ? hunter2 ?`. Rule 1 promises to hide strings even if the database refused the statement, and a missed escape is a common reason for that. Should a statement that ends in an unclosed quote hide more?
- **So does a `*/` inside a hint's string,** with the option on or off. `SELECT /*+ SET_VAR(a = 'x*/y') */ * FROM t WHERE password = 'hunter2'` ends `y ? hunter2 ?`. NOTES.md only mentions the rest of that one string.
- **Double quotes show values** in SQLite's `name = "bob"`, and in a kept PostgreSQL hint such as `Set(application_name "bob")`.
- **Tuning a hint doesn't always make a new group.** `MAX_EXECUTION_TIME(500)` and `(900)` share one. So do `/*+ NO_INDEX(a) */ … FROM users a, shops b` and the same with `users b, shops a`, which hints the other table. But `SET_VAR(sort_buffer_size = 16M)` shows `16m` and splits from `32M`, although README.md calls a hint's numbers values.
- **Statements that read different columns can share a group:**
  - `SELECT * FROM (SELECT a AS buyer FROM t) s JOIN u USING (buyer)` and the same with `seller`, which joins on another column of `u`.
  - `SELECT a AS n, b AS m FROM t WHERE n > 1` and the same with the aliases swapped. SQLite lets a WHERE use them.
  - `SELECT lower(name) AS name FROM t GROUP BY name` and `… AS n … GROUP BY n`. PostgreSQL groups the first by the real column.
  - `ORDER BY 1` and `ORDER BY 2`.
- **MySQL's `/*! … */` is dropped although it runs.** `… WHERE /*!50000 b = 'x' AND */ c=1` ends `WHERE c = ?`.
- **The alias in `SELECT MATCH(a) AGAINST('x') score` is kept,** as one that follows a phrase, so renaming it splits a group.

## 2027-01-07, a second look, at 178e45e

The code is the same, so all of the above still stands. This review lists only what's new.

**Tried,** through the demo and a caller that wasn't committed:
- 4,300 statements from PostgreSQL 15's own SQL files and manual, with the options off and on. I compared their values with another scanner's, and changed their values, spacing, comments and case. Cutting them off in 238,000 places showed no string.
- 117,000 drawn conditions, whose columns are named like keywords. I ran each one and its line in SQLite, to find a lost subtraction or a term that was wrongly dropped. There was none.
- About 300 written statements, many of which change rows or tables, and logs that aren't UTF-8.
- 13 long chains of up to 5.7 MB, such as WITH queries and LATERALs that each read the last. Each took under half a second.

I found no panic, slow input or lost value. Every bug below shows with both options off. I ran no MySQL or PostgreSQL server, so what those accept is from my own knowledge.

### Bugs, worst first
Here `SUB` stands for `(SELECT a AS n, b AS m FROM s)`. To swap its aliases is to write `a AS m, b AS n`, so that the statement reads the other column.

1. **A log in Shift-JIS, Big5 or GBK shows the strings of a valid statement.**
   ```sh
   printf "SELECT * FROM t WHERE title = '\225\134' AND password = 'hunter2'\n" | tmp/demo mysql
   ```
   Those two bytes are Shift-JIS for 表. Big5's 功 and GBK's 錦 do the same.
   - Right: it ends `title = ? AND password = ?`, as it does in UTF-8 (rule 1). These aren't MySQL's default encoding, but README.md says to pass any log that isn't UTF-8 through `utf8_lossy()`, as the demo does.
   - Seen: it ends `title = ? hunter2 ?`.
2. **A real column in HAVING is taken for an alias, if the select list reads it with a qualifier.**
   ```sql
   SELECT sum(o.total) AS total FROM orders o GROUP BY shop HAVING sum(total) > 1
   ```
   - Right: it ends `HAVING sum(total) > ?`, as it does with `AS s`, or without the `o.` (rule 4). NOTES.md keeps a name in brackets that the list reads.
   - Seen: it ends `HAVING sum(c1) > ?`. That's also the line of `… AS tax … HAVING sum(tax) > 1`, which returns other rows in SQLite (rule 5).
3. **A column's alias isn't followed into six more places, so statements that read different columns share a group.** With PostgreSQL's table:
   ```sql
   UPDATE t SET data[n] = 1 FROM SUB d
   MERGE INTO t USING SUB d ON t.id = 1 WHEN MATCHED THEN DO NOTHING WHEN NOT MATCHED AND n > 0 THEN INSERT VALUES (1)
   WITH RECURSIVE v AS (SELECT w.n FROM w), w AS SUB SELECT * FROM v
   WITH w AS SUB, v AS (TABLE w) SELECT v.n FROM v
   SELECT (d).n FROM SUB d
   SELECT a AS n, b AS m FROM s ORDER BY c USING <, n
   ```
   - Right: the reference `n` gets its alias's number, and swapping the aliases gives another line (rules 4 and 5). SQLite runs the third, and returns `a` one way and `b` the other.
   - Seen: the alias is renamed but the reference stays `n`, and swapping gives the same line. So does `WITH w AS SUB TABLE w ORDER BY n`.
4. **DELETEs from different tables share a group.** With MySQL's table:
   ```sql
   DELETE FROM a.* USING users a JOIN shops b USING (id)
   DELETE FROM a.* USING users b JOIN shops a USING (id)
   ```
   - Right: two lines, as with `DELETE a.* FROM …`, since one deletes users and the other shops (rule 5).
   - Seen: both give `DELETE FROM a.* USING users AS t1 JOIN shops AS t2 USING (id)`.
5. **An alias called `key`, `zone` or `timestamp` is mixed up with the keyword.** The table is PostgreSQL's. The right answer for each is the line that any other name gives (rule 4).
   - `SELECT data ? key FROM t, (SELECT a AS key, b AS k FROM s) d` shows `data ? KEY`, and has the same line with its aliases swapped (rule 5).
   - `SELECT now() AT TIME ZONE zone FROM (SELECT a AS zone FROM s) d` shows `ZONE ZONE` for `ZONE c1`.
   - `SELECT * FROM (SELECT a AS timestamp FROM s) d WHERE timestamp > timestamp with time zone '2027-01-07'` ends `c1 > c1 WITH TIME ZONE ?`.
6. **In a few more rare forms, an alias is kept.** The right answer for each is one line, whatever the alias is called (rule 4).
   - MySQL's table, for MariaDB: `SELECT a.x FROM t FOR SYSTEM_TIME ALL AS a, s b WHERE a.x = b.x` keeps `a` and `b`.
   - MySQL: `SELECT nth_value(a, 2) FROM FIRST OVER w n, b m FROM t ORDER BY m` keeps `n` and `m`.
   - MySQL: `CREATE TRIGGER g AFTER INSERT ON t FOR EACH ROW UPDATE s x SET x.a = 1` keeps `x`, and so does `LOCK TABLES t AS x READ`.
   - SQLite: `REPLACE INTO s AS x VALUES (1, 2)` keeps `x`, and `INSERT INTO s SELECT 1, 2 n RETURNING a` keeps `n`.

### Gaps for the owner to decide
- **A string that's used as an alias becomes `?`, but its references stay.** That's common in handwritten MySQL, and NOTES.md doesn't mention it. `SELECT a AS 'n', b AS 'm' FROM s ORDER BY n` has the same line with its aliases swapped, and another if `n` is renamed. SQLite's `FROM 'users'` shares a group with `FROM 'orders'` too.
- **A NULL among values that have casts splits a bulk INSERT.** Rows such as `(1, '2027-01-07'::date)` and `(2, NULL)` have different shapes, so the line records each change from one to the other. I drew 1,000 such INSERTs, of up to 500 rows with a fifth of them NULL, and got 268 groups. Rules 2 and 4 don't name this limit.
- **Nor do they name a cut inside a row.** 1,000 INSERTs of ten numbers to a row, cut at 1,024 bytes, gave 9 groups.
- **The demo shows a string that has a line break,** since it takes each line for a statement. `INSERT INTO t VALUES ('Dear Bob,` followed by the line `your password is hunter2')` prints `your password IS hunter2 ?`. README.md asks for one statement on each line, but doesn't give this reason.
- **More statements that read different columns share a group,** by the rules under Aliases. Each pair returns different rows in SQLite.
  - `SELECT shop, count(*) AS total FROM orders GROUP BY shop HAVING sum(total) > 1`, and the same with `tax` for each `total`.
  - `SELECT (SELECT max(value) FROM json_each(n)) FROM SUB d`, and the same with its aliases swapped. Likewise `SELECT j.value FROM json_each(d.n) j, SUB d`.
  - `SELECT a AS n, b AS m FROM s ORDER BY (SELECT n)`, and the same with its aliases swapped.
- **With `folds_names` off, a table that's named like a keyword still loses its case.** `FROM Share` and `FROM share` both show `FROM SHARE`.
