// ON DUPLICATE KEY UPDATE reads the columns that its INSERT's SELECT does.

import ./helpers { mysql }

test mysql {
  "INSERT INTO t SELECT * FROM (SELECT a AS n, b AS m FROM s) d ON DUPLICATE KEY UPDATE x = n" => "INSERT INTO t SELECT * FROM (SELECT a AS c1, b AS c2 FROM s) AS t1 ON DUPLICATE KEY UPDATE x = c1"
}

test "the column that's written, and the one in VALUES(), keep their names" {
  (list, last) = each(("a AS n, b AS m", "c2"), ("a AS m, b AS n", "c1"))
  update = "ON DUPLICATE KEY UPDATE n = VALUES(n), m = t.m +"
  expect mysql("INSERT INTO t (n, m) SELECT * FROM (SELECT {list} FROM s) d {update} m")
    == "INSERT INTO t(n, m) SELECT * FROM (SELECT a AS c1, b AS c2 FROM s) AS t1 {update} {last}"
}
