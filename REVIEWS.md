# Reviews

## 2027-01-07, at 15b8683

**Tried,** through the demo and a caller that wasn't committed:
- About 280 written statements, with the four ready-made tables and one of my own.
- 14,000 drawn queries that nest, repeat their parts and reuse their aliases' names. I ran each one and its line in SQLite to compare their rows, and then renamed its aliases and added a hint.
- 200,000 jumbled statements, each with a hint at a random place.
- 38 repetitive statements of 2 MB, with both options on. Each took under half a second, and at most 226 times its size in memory.

I found no panic, slow input or lost value, and no subtraction taken for a sign. Every bug below is in aliases, and shows with both options off. The rules are those of NOTES.md. I ran no MySQL or PostgreSQL server.

### Bugs, worst first
1. **A subquery's alias isn't followed into `ON DUPLICATE KEY UPDATE`.** With MySQL's table:
   ```sql
   INSERT INTO t SELECT * FROM (SELECT a AS n, b AS m FROM s) d ON DUPLICATE KEY UPDATE x = n
   INSERT INTO t SELECT * FROM (SELECT a AS m, b AS n FROM s) d ON DUPLICATE KEY UPDATE x = n
   ```
   - Right: they end `x = c1` and `x = c2`, since one stores `a` and the other `b` (rule 5).
   - Seen: both give `… (SELECT a AS c1, b AS c2 FROM s) AS t1 ON DUPLICATE KEY UPDATE x = n`. Calling the alias `k` throughout makes a new group, against rule 4. `d.n` is followed.
2. **A table's alias with no `AS` is kept if it's a keyword and qualifies nothing.** With PostgreSQL's table, `SELECT count(*) FROM (SELECT a FROM t) temp`.
   - Right: it ends `AS t1`, as it does with `tmp` or `AS temp` (rule 4). NOTES.md only makes this exception for a column's alias.
   - Seen: it ends `TEMP`, in a group of its own. So do `keys` and `rows`, and `first`, `last` and `value` with MySQL's table.
3. **A column list's name is taken for the alias that it hides.**
   ```sql
   WITH w(lo, hi) AS (SELECT min(a) AS lo, max(a) AS hi FROM t) SELECT hi FROM w
   WITH w(lo, hi) AS (SELECT min(a) AS hi, max(a) AS lo FROM t) SELECT lo FROM w
   ```
   - Right: they end `SELECT hi FROM w` and `SELECT lo FROM w`, since such lists are left as written. SQLite returns the maximum for one and the minimum for the other (rule 5).
   - Seen: both end `SELECT c2 FROM w`. Also, `SELECT n FROM (SELECT count(*) AS n FROM t) s(n)` gives `SELECT c1 … AS t1 (c1)`, but with `AS k` it gives `SELECT n … AS t1 (n)`, against rule 4.
4. **Aliases are missed around MySQL's `INSERT()` function.**
   ```sql
   SELECT upper(INSERT(a.phone, 4, 4, '*')) FROM users a, shops b
   SELECT upper(INSERT(a.phone, 4, 4, '*')) FROM users b, shops a
   ```
   - Right: `t1.phone` in each, with `users AS t1` in one and `shops AS t1` in the other (rules 4 and 5).
   - Seen: both give `SELECT upper(INSERT(a.phone, ?, ?, ?)) FROM users AS t1, shops AS t2`. And `SELECT a n FROM users u JOIN s v ON INSERT(u.phone,4,4,'****') = v.a, q w WHERE w.a=1 GROUP BY n` keeps its `w` and its last `n`.
5. **A real name becomes an alias in a statement that has none.** With MySQL's table, `ALTER TABLE conflict DROP a` and `ALTER TABLE conflict DROP b`.
   - Right: each keeps its column's name (rule 5). NOTES.md lets a table be named like a keyword.
   - Seen: both give `ALTER TABLE CONFLICT DROP AS t1`. Likewise, `CREATE ALGORITHM=MERGE VIEW v1 AS SELECT a FROM t` and the same with `v2` both give `CREATE algorithm = MERGE VIEW AS t1 AS SELECT a FROM t`.
6. **In a few rarer forms, an alias's name splits a group.** The right answer for each is one line, whatever the alias is called (rule 4).
   - MySQL: `SELECT * FROM t u USE INDEX FOR ORDER BY (i), s v WHERE u.a = v.a` keeps `v`. So does `FOR GROUP BY`.
   - MySQL: `SELECT DATE(x) AS date FROM t GROUP BY CONVERT(x, DATE)` ends `convert(x, c1)`, but with `AS d` it ends `convert(x, DATE)`.
   - MySQL: `SELECT shop.u.a FROM shop.users u` gives `SELECT shop.u.a FROM shop.users AS t1`.
   - PostgreSQL: `DELETE FROM t x USING (s y JOIN u z ON y.a=z.a) WHERE x.a=y.a` keeps `y` and `z`. So does MERGE's USING.
   - Standard: `SELECT NEXT VALUE FOR s, a b FROM t x` gives `SELECT NEXT AS c1 FOR s, a b FROM t AS t1`.
7. **A number isn't passed over for a real name in quotes.** With PostgreSQL's table, `SELECT "t1".a, x.b FROM "t1", s x`.
   - Right: `x` becomes `t2`, as NOTES.md says under Aliases.
   - Seen: `SELECT "t1".a, t1.b FROM "t1", s AS t1`. That only misleads a reader, since the quotes keep the groups apart.

### Gaps for the owner to decide
These look deliberate, or follow from what's written down, but could hurt.
- **One misplaced quote shows the later strings.** `… WHERE name = 'O'Brien' AND password = 'hunter2'` ends `name = ? brien ? hunter2 ?`. Rule 1 promises to hide strings even if the database refused the statement, and a missed escape is a common reason for that. Should a statement that ends in an unclosed quote hide more?
- **So does a `*/` inside a hint's string,** with the option on or off. `SELECT /*+ SET_VAR(a = 'x*/y') */ * FROM t WHERE password = 'hunter2'` ends `y ? hunter2 ?`. NOTES.md only mentions the rest of that one string.
- **Double quotes show values** in SQLite's `name = "bob"`, and in a kept PostgreSQL hint such as `Set(application_name "bob")`.
- **Tuning a hint doesn't always make a new group.** `MAX_EXECUTION_TIME(500)` and `(900)` share one. So do `/*+ NO_INDEX(a) */ … FROM users a, shops b` and the same with `users b, shops a`, which hints the other table. But `SET_VAR(sort_buffer_size = 16M)` shows `16m` and splits from `32M`, although README.md calls a hint's numbers values.
- **Statements that read different columns can share a group:**
  - `SELECT * FROM (SELECT a AS buyer FROM t) s JOIN u USING (buyer)` and the same with `seller`, which joins on another column of `u`.
  - `SELECT a AS n, b AS m FROM t WHERE n > 1` and the same with the aliases swapped. SQLite lets a WHERE use them.
  - `SELECT lower(name) AS name FROM t GROUP BY name` and `… AS n … GROUP BY n`. PostgreSQL groups the first by the real column.
  - `ORDER BY 1` and `ORDER BY 2`.
- **MySQL's `/*! … */` is dropped although it runs.** `… WHERE /*!50000 b = 'x' AND */ c=1` ends `WHERE c = ?`.
- **The alias in `SELECT MATCH(a) AGAINST('x') score` is kept,** as one that follows a phrase, so renaming it splits a group.
