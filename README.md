# queryshape

A Stet package that reduces database statements to their shapes, so that you can group a slow-query log without exposing its values. It drops comments, replaces literals with `?`, collapses repeated list items and rows, and renames aliases in order of appearance.

Add it to your project with `stet add PATH/TO/queryshape local/queryshape`.

```stet
import local/queryshape { Conventions, Dialect, fingerprint }

fn main() {
  dialect = Dialect.new(Conventions.postgres())  // Make this once, and use it for the whole log.

  shape = fingerprint("select u.n-1 from users u where u.id in (7, -8) and tag='vip'", dialect)
  Console.print(shape.line)
  Console.print(shape.values.map(value => value.text).join(" "))
}
```
```text
SELECT t1.n - ? FROM users AS t1 WHERE t1.id IN (?) AND tag = ?
1 7 -8 'vip'
```

`line` is what to group by. `values` has everything that was taken out, with its kind, and is as sensitive as the log. A statement needn't be valid or complete. If your log has bytes that aren't UTF-8, pass it through `utf8_lossy()`.

**Use the table for the database that wrote the log,** since it decides what a string is. `"a"` is a string in MySQL, but a name in PostgreSQL, and names are shown. The ready-made tables are `Conventions.standard()`, `postgres()`, `mysql()` and `sqlite()`, each for the default settings.

## Your own table
A table is plain data, described in [shape/conventions.stet](shape/conventions.stet). Write one, or add rows to a ready-made one, where a later row replaces an earlier one. `Dialect.new` fails with `InvalidConventions` if it couldn't follow the table. With `Keyword` and `Quote` imported too:

```stet
var conventions = Conventions.standard()
conventions.quotes.push(Quote { open: "[", close: "]", holds: :name })
conventions.keywords.append(Keyword.list("TOP", :option))

shape = fingerprint("select top 5 [first name] from people p", Dialect.new(conventions))
Console.print(shape.line)  // SELECT TOP ? [first name] FROM people AS t1
```

[NOTES.md](NOTES.md) has the finer rules, such as which aliases are left alone.

## The demo
It groups a log that has one statement on each line. Two million statements (290 MB) take about 5 seconds.

```text
$ stet build demo/main.stet -o tmp/demo
$ tmp/demo postgres < demo/sample.log
3	SELECT t1.name FROM users AS t1 WHERE t1.id IN (?)
2	INSERT INTO logins(email, AT) VALUES (?, now())
1	UPDATE accounts SET balance = balance - ?, note = ?
```

## What's proved
For any statement and any table, on calls that return:
- No word, name or symbol that the scanner gives begins with an opening mark for a string. Given a quote's row of the table, the quote ends where that row's rules say, and an unclosed one takes the rest of the statement. Noticing each opening mark, choosing its row, and finding where comments and dollar quotes end are only tested.
- The later steps are given only markers, and words, quoted names and symbols that overlap no string that was scanned. They're given one marker for each value.
- A number absorbs nothing but signs, and never one that follows a value, a name, a closing bracket, or a keyword that may be a name or end an operand. Telling which tokens those are is only tested, and so is absorbing a sign where it should be.
- The line has no line feed or carriage return.

## What's only tested
- That values, spacing, comments and keyword case don't change the line, that a string stays hidden wherever it's cut off, and that the values come back as written and in order. These are tried on generated statements.
- Collapsing, renaming aliases, and the four ready-made tables, on written cases.
- That every call returns. Indexes that aren't proved safe are checked at run time. The tests include jumbled text, and statements of several megabytes that nest 300,000 deep.
