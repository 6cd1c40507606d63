// A hint counts in the shape of the item, row or part that it's inside.

import ./helpers { hinted }

// List items.
test hinted {
  "a IN (1, /*+ h */ 2, /*+ H */ 3, 4, 5)" => "a IN (?, /*+ h */ ?, ?)"
  "a IN (/*+ h(1) */ 1, /*+ h(2) */ 2)"    => "a IN (/*+ h(?) */ ?)"
  "a IN (1 /*+ h */, 2 /*+ h */)"          => "a IN (? /*+ h */)"
  "a IN (1, 2 /*+ h */)"                   => "a IN (?, ? /*+ h */)"
  "a IN (1 /*+ h */, 2 /*+ h"              => "a IN (? /*+ h */, ? /*+ h"
  "a IN (f(/*+ g */ 1), f(/*+ h */ 2))"    => "a IN (f(/*+ g */ ?), f(/*+ h */ ?))"
  "a IN (1, - /*+ h */ 2)"                 => "a IN (?, /*+ h */ ?)"
  "a IN /*+ g */ (1, 2) /*+ h */"          => "a IN /*+ g */ (?) /*+ h */"
}

// Rows.
test hinted {
  "VALUES (/*+ h */ 1), (/*+ h */ 2), (3), (4)" => "VALUES(/*+ h */ ?), (?)"
  "t VALUES /*+ g */ (1), (2), (3) /*+ h */"    => "t VALUES /*+ g */ (?) /*+ h */"
  "t VALUES /*+ h */ (1), /*+ h */ (2)"         => "t VALUES /*+ h */ (?)"
  "t VALUES (1) /*+ h */, (2) /*+ h */"         => "t VALUES (?) /*+ h */"
  "t VALUES (1) /*+ g */, (2) /*+ h */"         => "t VALUES (?) /*+ g */, (?) /*+ h */"
  "t VALUES (1), (2) /*+ h */, (3), (4)"        => "t VALUES (?) /*+ h */, (?)"
  "t VALUES (1), (2), /*+ h */ (3), (4)"        => "t VALUES (?), /*+ h */ (?)"
  "t VALUES ROW(1), ROW /*+ h */ (2)"           => "t VALUES ROW (?), ROW /*+ h */ (?)"
}
