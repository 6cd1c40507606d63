// What a table that keeps hints shows of them.

import queryshape { Comment, Conventions, Value, fingerprint }
import ./helpers {
  hinted_mysql, hinted_postgres, mysql, mysql_dialect, mysql_with_hints, postgres_with_hints,
  values, with_hints,
}

test "a hint shows in its place only if the option is on" {
  statement = "select /*+INDEX( orders  by_date )*/ * from orders where id = 7"
  expect hinted_mysql(statement) == "SELECT /*+ index(orders by_date) */ * FROM orders WHERE id = ?"
  expect values(statement, mysql_with_hints) == ["number 7"]
  expect mysql(statement) == "SELECT * FROM orders WHERE id = ?"
  expect fingerprint("/*+ a(1, 'b') */", mysql_dialect).values == []
}

test "the option is off in the ready-made tables" {
  expect not each(
    Conventions.standard(),
    Conventions.postgres(),
    Conventions.mysql(),
    Conventions.sqlite(),
  ).keeps_hints
}

test hinted_mysql {
  "SELECT /* +BKA(t) */ a FROM t -- /*+ BKA(t) */" => "SELECT a FROM t"
  "SELECT '/*+ a */', /*! /*+ b */ */ c" => "SELECT ?, c"
  "SELECT /*+ JOIN_ORDER(a,b"            => "SELECT /*+ join_order(a, b"
  "SELECT /*+"                           => "SELECT /*+"
  "/*+*/"                                => "/*+ */"
  "/*+a*//*+b*/ c /*+d*/ /* e */ /*+f*/" => "/*+ a */ /*+ b */ c /*+ d */ /*+ f */"
  "/*+,a(*/ b"                           => "/*+ , a( */ b"
  "/*+ SELECT NULL, True IN (a, a); */"  => "/*+ select null, true in(a, a); */"
  "/*+ a -- it's\n b # c */ d"           => "/*+ a b */ d"
  "/*+ a /* b */ c"                      => "/*+ a */ c"
  "/*+ `a\nB`\u{1} É */"                 => "/*+ `a\\u\{a}B` \\u\{1} É */"
  "SELECT 1 /*+ a */; /*+ b */ ;"        => "SELECT ? /*+ a */ /*+ b */"
}

test hinted_postgres {
  "/*+ HashJoin(a b) /* for now */ SeqScan(a) */ SELECT * FROM a JOIN b ON a.id = b.id;" =>
    "/*+ hashjoin(a b) seqscan(a) */ SELECT * FROM a JOIN b ON a.id = b.id"
  "/*+ a /* b */"                          => "/*+ a"
  "/*+ a /*+ b */ c */ /* /*+ d */ */ e"   => "/*+ a c */ e"
  "/*+ Rows(a b #10) Set(c $$secret$$) */" => "/*+ rows(a b # ?) set(c ?) */"
}

test "a hint's words keep their case if the table doesn't fold names" {
  dialect = with_hints(Conventions { ..Conventions.mysql(), folds_names: false })
  expect fingerprint("select /*+ Index(T from) */ a", dialect).line
    == "SELECT /*+ Index(T from) */ a"
}

test "with the option off, the line lacks only the hint" {
  statement =
    "SELECT /*+ NO_ICP(`Items`) */ * FROM `Items` WHERE id IN (3, 1) ORDER BY FIELD(id, 3, 1)"
  rest = "* FROM `Items` WHERE id IN (?) ORDER BY field(id, ?, ?)"
  expect hinted_mysql(statement) == "SELECT /*+ no_icp(`Items`) */ {rest}"
  expect mysql(statement) == "SELECT {rest}"
}

// A hint changes nothing around it.
test hinted_mysql {
  "SELECT /*+ BKA(u) */ -1, u.n - 2 FROM users u"    => "SELECT /*+ bka(u) */ ?, t1.n - ? FROM users AS t1"
  "UPDATE /*+ NO_MERGE(t1) */ items t1 SET t1.n = 0" => "UPDATE /*+ no_merge(t1) */ items AS t1 SET t1.n = ?"
  "SELECT /*+ a */ SQL_BIG_RESULT -1"                => "SELECT /*+ a */ SQL_BIG_RESULT ?"
  "SELECT n /*+ a( */ - 1"                           => "SELECT n /*+ a( */ - ?"
  "n = /*+ a */ - /*+ b */ - /*+ c */ 1"             => "n = /*+ a */ /*+ b */ /*+ c */ ?"
  "SELECT u./*+ a */order FROM t /*+ b */ u"         => "SELECT t1./*+ a */ order FROM t /*+ b */ AS t1"
}

// A hint's values are taken out like any others.
test hinted_mysql {
  "SELECT /*+ SET_VAR(a = 'secret') SET_VAR(b=\"secret\") */ 1" => "SELECT /*+ set_var(a = ?) set_var(b = ?) */ ?"
  "SELECT /*+ MAX_EXECUTION_TIME(1000) a(-1, b - 2) */ 1"       => "SELECT /*+ max_execution_time(?) a(?, b - ?) */ ?"
  "SELECT /*+ SET_VAR(a = 'sec"                                 => "SELECT /*+ set_var(a = ?"
  "SELECT /*+ it's */ a, 'secret'"                              => "SELECT /*+ it ? */ a, ?"
}

test values {
  "SELECT /*+ BKA(u) */ -1, u.n - 2 FROM users u", mysql_with_hints => ["number -1", "number 2"]
  "1 /*+ a(-2, 'b', ?, NULL) */ 3", mysql_with_hints                => [
    "number 1", "number -2", "string 'b'", "parameter ?", "number 3",
  ]
  "- /*+ 1 - */ 2", mysql_with_hints                                => ["number 1", "number -2"]
  "/*+ it's */ 'a'", mysql_with_hints                               => ["unclosed 's ", "string 'a'"]
}

fn with_row(row: Comment, statement: Str) -> Text {
  fingerprint(statement, with_hints(Conventions { ..Conventions.standard(), comments: [row] })).line
}

test "a hint ends where the table's own row ends that comment" {
  code = Comment { open: "/*+", close: "*/", holds: :code }
  expect with_row(code, "/*+ a('*/ secret') */ b") == "/*+ a(?) */ b"
  expect with_row(code, "/*+ a('*/ secret") == "/*+ a(?"
  expect with_row(Comment { open: "/*" }, "/*+ a\nb") == "/*+ a */ b"
  expect with_row(Comment { open: "/*", close: "+" }, "/*+ a") == "/*+ */ a"
  expect with_row(Comment { open: "--" }, "/*+ a */") == "/ * + a * /"
}

test "a size after = is a number" {
  size = each("16M", "512k", "262144")
  statement = "SELECT /*+ SET_VAR(sort_buffer_size = {size}) INDEX(t 2k) */ a FROM t"
  expect hinted_mysql(statement)
    == "SELECT /*+ set_var(sort_buffer_size = ?) index(t 2k) */ a FROM t"
  expect values(statement, mysql_with_hints) == ["number {size}"]
}

test "each way to write a size is one number, but only after a hint's =" {
  dialect = each(mysql_with_hints, postgres_with_hints)
  size = "{each("0", "16", "00987654321")}{each("K", "k", "M", "m", "G", "g")}"
  for form in ["/*+ a(b = _) */", "/*+=_*/", "/*+ a=_", "/*+ a = -- b\n_, c */ d"] {
    shape = fingerprint(form.replace("_", size), dialect)
    expect shape.line == fingerprint(form.replace("_", "1"), dialect).line
    expect shape.values == [Value { kind: :number, text: size }]
  }

  for form in ["a = _", "a = /*+ _ */", "/*+ a = */ _", "/*+ a(_) */", "/*+ a >= _ */"] {
    expect fingerprint(form.replace("_", size), dialect).values.all(value => value.text != size)
  }
}

// Nothing else is a size.
test hinted_mysql {
  "/*+ a = M, b = 16MB, c = 16T, d = 1k6M, e = x16M */" => "/*+ a = m, b = 16mb, c = 16t, d = 1k6m, e = x16m */"
  "/*+ a = 16 M, b = 1.5M */"                           => "/*+ a = ? m, b = ? m */"
}
