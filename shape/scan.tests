import ./conventions { Comment, Conventions, Quote }

// Shows each lexeme, with its kind unless it's a word or a symbol.
fn show(text: Str, conventions: Conventions) -> Text {
  scan(text, Dialect.new(conventions))
    .map(lexeme => {
      part = text[lexeme.start..lexeme.end]
      if lexeme.kind is :word | :symbol { "{part}" } else { "{lexeme.kind.name}({part})" }
    })
    .join(" ")
}

fn postgres(text: Str) -> Text { show(text, Conventions.postgres()) }
fn mysql(text: Str) -> Text { show(text, Conventions.mysql()) }
fn sqlite(text: Str) -> Text { show(text, Conventions.sqlite()) }

test postgres {
  ""                                    => ""
  "a<=b::é"                             => "a <= b :: é"
  `'it''s' x`                           => `string('it''s') x`
  `'a\' x`                              => `string('a\') x`
  `e'a\' x' y`                          => `string(e'a\' x') y`
  `type'a\' x`                          => `type string('a\') x`
  "E'a' -- c\n'b\\' c'\n'\\' d' x '\\'" => `string(E'a') string('b\' c') string('\' d') x string('\')`
  `U&'a' "b""c"`                        => `string(U&'a') quoted_name("b""c")`
  "$$a'b$$ $x$ $$ $y$ $x$ a$b$"         => "string($$a'b$$) string($x$ $$ $y$ $x$) a$b$"
  "$1$$a$$ ?"                           => "parameter($1) string($$a$$) ?"
  "a /* b /* ' */ c */ d"               => "a d"
  "a -- it's\rb--\nc /* d"              => "a b c"
  "'a"                                  => "unclosed('a)"
  "'a''"                                => "unclosed('a'')"
  `E'a\`                                => `unclosed(E'a\)`
  "$x$a$y$"                             => "unclosed($x$a$y$)"
  `"a = 'b'`                            => `unclosed("a = 'b')`
  "1 1.5 .5 1. 1e-9"                    => "number(1) number(1.5) number(.5) number(1.) number(1e-9)"
  "0x1F 0b11 0o17 1_000"                => "number(0x1F) number(0b11) number(0o17) number(1_000)"
  "1e 1_ 0x t1.a"                       => "number(1) e number(1) _ number(0) x t1 . a"
}

test mysql {
  `'a\'b' "c\"d" '\\' x`          => `string('a\'b') string("c\"d") string('\\') x`
  "`a\\` `b``c`"                  => "quoted_name(`a\\`) quoted_name(`b``c`)"
  "5--3 -- it's\r'\n# it's\nx --" => "number(5) - - number(3) x"
  "/* /* */ a"                    => "a"
  "/*!50003 '*/ b' */ a"          => "a"
  "/*! '*/ b"                     => ""
  "/*! -- it's\n */ a '*/ b'"     => "a string('*/ b')"
  "2fa t.2fa 0bad 1.5x .5x"       => "2fa t . 2fa 0bad number(1.5) x number(.5) x"
  "SELECT@a,@@b,@'c',?"           => "SELECT @a , @@b , @ string('c') , parameter(?)"
}

test sqlite {
  "[a'b]] x'0f'"  => "quoted_name([a'b]) ] string(x'0f')"
  "?2 :a @b $c :" => "parameter(?2) parameter(:a) parameter(@b) parameter($c) :"
}

test "a table can have marks of several characters" {
  var conventions = Conventions.standard()
  conventions.quotes.push(Quote { open: "q'[", close: "]'", has_doubling: false })
  conventions.quotes.push(Quote { open: "'''", close: "'''", has_doubling: false })
  expect show("Q'[it's]' '''a'b''' c", conventions) == "string(Q'[it's]') string('''a'b''') c"
}

test "a comment's row is replaced even by one that needs a space" {
  var conventions = Conventions.standard()
  conventions.comments.push(Comment { open: "--", needs_space: true })
  expect show("5--3, 'a\nsecret' -- b", conventions)
    == "number(5) - - number(3) , string('a\nsecret')"
}

test "an operator never takes in the start of a dollar quote" {
  conventions = Conventions { quotes: [], operators: ["=$"], has_dollar_quotes: true }
  expect show("a=$$my secret$$ =$ b", conventions) == "a = string($$my secret$$) =$ b"
}

test "a string never continues a name" {
  var conventions = Conventions.standard()
  conventions.quotes.push(Quote { open: "I'", close: "'", holds: :name, can_continue: true })
  expect show("I'a' 'b'", conventions) == "quoted_name(I'a') string('b')"
}

test "a parameter or a variable never begins with the start of a string" {
  conventions = Conventions { ..Conventions.postgres(), parameter_marks: "$:", variable_marks: "@" }
  mark = each(":", "@", "@@")
  literal = each("$$my secret$$", `E'it\'s secret'`)
  expect show("{mark}{literal} b", conventions) == "{mark} string({literal}) b"
}
