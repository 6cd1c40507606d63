# queryshape

A slow-query log can hold millions of statements that differ only in their values. This Stet package reduces each one to its shape, so that you can group the log without exposing those values. It drops comments, replaces literals with `?`, collapses repeated list items and rows, and renames aliases in order of appearance.

Some of its rules are [proved](#whats-proved) for every statement, and the others are [only tested](#whats-only-tested).

## Grouping a log
Add the package to your project with `stet add PATH/TO/queryshape local/queryshape`. Then make a dialect from your database's table of conventions, and count the statements that get each line.

```stet
import local/queryshape { Conventions, Dialect, fingerprint }

fn main() {
  statements = [
    "UPDATE accounts SET balance = balance -25 WHERE owner = 'ann'",
    "SELECT u.name FROM users u WHERE u.id IN (1, 2, 3)",
    "select who.name from users as who where who.id in (-7) -- from the admin page",
  ]

  dialect = Dialect.new(Conventions.postgres())  // Make this once, and use it for the whole log.
  var counts = Map<Text, Int>()
  for statement in statements { counts.increment(fingerprint(statement, dialect).line) }

  for group in counts.entry_list().sorted_by(group => -group.value) {
    Console.print("{group.value} {group.key}")
  }
}
```
```text
2 SELECT t1.name FROM users AS t1 WHERE t1.id IN (?)
1 UPDATE accounts SET balance = balance - ? WHERE owner = ?
```

The demo does the same for a file that has one statement on each line. Run these commands in this package's folder:

```text
$ stet build demo/main.stet -o tmp/demo
$ tmp/demo postgres < demo/sample.log
3	SELECT t1.name FROM users AS t1 WHERE t1.id IN (?)
2	INSERT INTO logins(email, AT) VALUES (?, now())
1	UPDATE accounts SET balance = balance - ?, note = ?
```

**The demo shows the rest of a string that has a line break,** since it takes each line for a statement. If your log may have such strings, pass whole statements to `fingerprint` yourself.

After the database's name, `--repeats` turns [`collapses_parts`](#repeated-conditions-case-arms-and-union-queries) on, and `--hints` turns [`keeps_hints`](#optimizer-hints) on. You can give both, in either order. Two million statements like those in the sample (134 MB) take about 3 seconds.

## What you pass in and get back
`fingerprint` returns a `line` to group by, and the `values` that it took out, each with its `kind` and its `text`. For the example's UPDATE, those are the number `25` and the string `'ann'`. The values are as sensitive as the log.

A statement needn't be valid or complete. If your log has bytes that aren't UTF-8, such as binary data, pass it through `utf8_lossy()`.

**A log in Shift-JIS, Big5 or GBK must be converted to UTF-8 first,** as with `iconv`. In those, a character's second byte can be that of a backslash, as in 表. `utf8_lossy()` keeps that byte, which can then escape a closing quote, so that the later strings show or the rest of the statement is hidden.

**Use the table for the database that wrote the log,** since it decides what a string is. `"a"` is a string in MySQL, but a name in PostgreSQL, and names are shown. The ready-made tables are `Conventions.standard()`, `postgres()`, `mysql()` and `sqlite()`, each for the default settings.

## Repeated conditions, CASE arms and UNION queries
Programs build more than lists in loops. Set `collapses_parts` in the table, and a part is dropped, with what joins it, if it has the same shape as the one just before it. It's off in the ready-made tables, so that the lines you've stored still match. The values are the same either way.

```stet
dialect = Dialect.new(Conventions { ..Conventions.postgres(), collapses_parts: true })

shape = fingerprint("select * from stock where (shop=1 and sku='a') or (shop=2 and sku='b')", dialect)
Console.print(shape.line)  // SELECT * FROM stock WHERE (shop = ? AND sku = ?)
```

These are parts:
- **Terms joined by OR, or by AND,** that make up the condition of a WHERE, ON, HAVING or WHEN, or that fill a pair of brackets.
- **The `WHEN … THEN …` arms** of a CASE.
- **The queries of a series** that's joined only by UNION, or only by UNION ALL. A WITH or an INSERT before it stays, as does an ORDER BY or a LIMIT after it.
- **The arguments of the table's `list_functions`.** MySQL's are FIELD and ELT, and the other ready-made tables have none.

## Optimizer hints
To see whether a hint helped, set `keeps_hints` in the table. A comment that begins `/*+` then shows in its place, so the statements that have it get their own group. It's off in the ready-made tables, so that the lines and values you've stored still match.

```stet
dialect = Dialect.new(Conventions { ..Conventions.mysql(), keeps_hints: true })

shape = fingerprint("select /*+INDEX(o by_date) MAX_EXECUTION_TIME(500)*/ * from orders o", dialect)
Console.print(shape.line)  // SELECT /*+ index(o by_date) max_execution_time(?) */ * FROM orders AS t1
```

A hint's words are plain names, and the comments inside it are dropped. It doesn't change how the words around it are read, but it counts in the shape of a list item, row or part that it's inside.

## Stray quotes
A quote that wasn't escaped turns the later strings into words, and the text can't settle where it is. So if a statement ends in an unclosed quote, the package finds its first string that has a letter, a digit, `_` or a character outside ASCII straight after its closing mark. That string and the rest of the statement are one unclosed value, and `name = 'O'Brien' AND password = 'hunter2'` gives `name = ?`. Quotes in comments and hints play no part in this.

That comes before every rule about groups, so `a='x'AND b='cut` gives `a = ?`, and with a space before its AND it gives `a = ? AND b = ?`.

**Strings can still show** where that rule doesn't find the stray quote:
- **Two stray quotes** leave nothing unclosed. `'O'Brien', 'hunter2', 'O'Neil'` shows `brien`, `hunter2` and `o`. A stray quote and a cut inside a later string can do the same.
- **A comment's mark in a later string** can take in the last quote. `'O'Brien', 'hunter2 -- x'` shows `brien` and `hunter2`.
- **A space or a symbol after the stray quote** puts off the hiding until a string begins like a word. `'the dogs' bowls', '!secret', 'hunter2'` shows `bowls` and `secret`.

A `*/` inside a hint's string ends the hint, so the rest of that string shows, and its closing quote is a stray one.

## Limits you may meet
- **An alias that a hint mentions isn't renamed there,** like the `o` above. So giving that alias another name makes a new group, and a hint's `t1` needn't be the line's `t1`.
- **A hint's strings, numbers and parameters are values.** They become `?` and come back in `values`, in order among the others. So `MAX_EXECUTION_TIME(500)` shares a group with `MAX_EXECUTION_TIME(900)`. After `=`, digits followed by K, M or G, in either case, are one number, as in `SET_VAR(sort_buffer_size = 16M)`.
- **SQLite's double quotes are shown.** The table takes `"bob"` for a name, as ORMs mean it, but SQLite reads it as a string if no column has that name. If your statements use them for strings, hide them with `conventions.quotes.push(Quote { open: "\"", close: "\"" })`. That hides every name in double quotes too.
- **MySQL's `/*! … */` is dropped,** with its values, although the server runs it. A statement that's all inside one, as mysqldump writes, gives an empty line.
- **The first row's casts can split a group.** When list items or rows are compared, a value followed by `::` and a type of one word has a plain value's shape. But the first of a run stays as written, so `VALUES ('…'::date), (NULL)` gives `VALUES (?::DATE)`, and the other order gives `VALUES (?)`. A cast still counts if its type is longer, as in `::numeric(9, 2)` and `::int[]`, on anything but a value, and when repeated parts are compared.
- **The 2 of `ORDER BY 2` is a value,** so it shares a group with `ORDER BY 1`.
- **Only count, sum, avg, min and max are known for aggregates.** Inside a call of one, a name never means its own query's alias for an item that calls one outside any subquery. So `count(*) AS total … HAVING sum(total) > 1` keeps its real column. Other aggregates keep the guess that's made in any brackets: the name means the alias, unless the select list reads that name with no qualifier. So `HAVING stddev(total) > 1` there gives `stddev(c1) > ?`.
- **The names that WITH gives are kept,** so renaming one makes a new group.
- **A part is kept if it's in doubt where it begins or ends.** So a term stays if it has one of the table's `loose_operators` outside its brackets. Those are XOR and `:=`, and MySQL's `||` and `&&` too. In `a XOR b AND a XOR b`, for one, `a XOR b` isn't an operand. The last term or query also stays if it runs on into a clause that the table doesn't have, such as QUALIFY.
- **Following references has a bound,** which keeps memory in proportion to a statement's size. A join or a UNION of two wide subqueries takes about a step for each alias's name that they share, or several if those are scattered among other aliases. A statement may take a million such steps, and two more for each name in it. Past that, as when it joins a thousand different pairs that share a thousand names, all its aliases and their references are left as written.

[NOTES.md](NOTES.md) has the other limits, under the rule that each one limits.

## Your own table
A table is plain data, described in [shape/conventions.stet](shape/conventions.stet). Write one, or add rows to a ready-made one, where a later row replaces an earlier one. `Dialect.new` fails with `InvalidConventions` if it couldn't follow the table. With `Keyword` and `Quote` imported too:

```stet
var conventions = Conventions.standard()
conventions.quotes.push(Quote { open: "[", close: "]", holds: :name })
conventions.keywords.append(Keyword.list("TOP", :option))

shape = fingerprint("select top 5 [first name] from people p", Dialect.new(conventions))
Console.print(shape.line)  // SELECT TOP ? [first name] FROM people AS t1
```

[NOTES.md](NOTES.md) has the finer rules, such as which aliases are left alone.

## What's proved
These rules hold for any statement and any table, unless memory runs out. Their proofs trust Stet's standard library.
- **Every call ends, and none panics.** That covers `Dialect.new` too.
- **The line is one line.** It has no line feed, carriage return or other ASCII control character.
- **Quotes and comments begin and end where your table says,** as [shape/meaning.stet](shape/meaning.stet) spells out. An unclosed one takes the rest of the statement, or of the kept hint that it's in. So does a string that has two possible ends after an E string.
- **From the string that the rule on stray quotes finds, nothing reaches the line,** and all of it comes back as one value. The other points here take all of that for one unclosed quote.
- **No string is missed.** Outside quotes and dropped comments, a string's opening mark always opens one. The exception is a mark that could be more of the word or number before it, like the `E'` of `LIKE'a'`. A variable may also take a prefix that makes no difference to its string, like the `x` of `@x'label'`.
- **Nothing about a string reaches the line,** not even its length. That goes for a string in a kept hint too.
- **The same shape gives the same line.** Putting another string or parameter in place of one, or other digits in a number, doesn't change the line. Nor do spacing and dropped comments, unless they change where a word, symbol or value ends. Any of these can change the line if it changes what the rule on stray quotes finds.
- **Every string, parameter and unclosed quote comes back,** as it was written and in order, unless it's in a dropped comment.
- **A subtraction's minus isn't absorbed.** A number absorbs nothing but signs, and never one that follows a value, a name, a closing bracket, or a keyword that may end an operand. Telling which of those it follows is only tested, and can go wrong for a column named like a keyword, as [NOTES.md](NOTES.md) says.

**A string here is what the table reads as one, which may not be what you meant.** [Stray quotes](#stray-quotes) says what can still show.

## What's only tested
These rules have no proof. The tests try them on written cases, and on statements that are drawn at random.
- **Words, numbers, parameters and operators are told apart, and end in the right place.** So it's only tested that numbers and parameters are found and hidden. That goes for a hint's sizes too.
- **The line shows the rest of the statement,** and a number's own sign is absorbed.
- **A string that's written by a table's rules is read back whole,** and stays hidden wherever it's cut off. This is tried with the ready-made tables, with runs of strings after an E string, and with drawn tables of one's own.
- **Keyword case and a number's sign don't change the line,** and nor does a number or NULL in place of a string. Numbers and constants come back as written. The tests include each form of number.
- **A column that's named like a keyword keeps its subtraction.** This is tried with every keyword, against written lists of the reserved ones, and in the places where an operand can start.
- **The names of aliases and the lengths of lists don't split a group, but another table or column does.** This is tried on drawn queries that nest and reuse their aliases' names, and with each keyword that may be a name. Its limits are under rules 4 and 5 of [NOTES.md](NOTES.md).
- **A name inside an aggregate or in ON DUPLICATE KEY UPDATE means the right alias,** and a variable's name is never one. These are tried on each combination of some written forms.
- **A value's cast doesn't keep a list item or a row,** but other casts do.
- **With `collapses_parts` on, every repeated part is dropped, and nothing else is.** This is tried on drawn statements whose parts nest, have their own aliases or are cut off.
- **With `keeps_hints` on, a hint shows wherever it stands.** It changes nothing around it, and is never dropped with a repeat that lacks it. If a row of your own makes a hint a comment that holds `code`, where its text ends is only tested too.
- **The four ready-made tables match their databases.** Their quotes and comments are compared with a plain reader for each, which was written from the same knowledge, and not with a running server.
- **Unicode's own line separators and control characters are escaped,** as ASCII's are.
- **A call is quick.** The tests include statements of up to 20 MB, which nest 300,000 deep or have as many aliases, parts or hints. Memory is only measured by hand: a 4 MB statement that joins 11,175 pairs of wide subqueries takes 350 MB, and one twice as long takes 640 MB.
