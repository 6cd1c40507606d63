// Reads the words that divide a statement, at one level of its brackets.

import ./tokens { Span, Token }

// Whether this word or symbol is here. It needn't be a keyword, but t.and and or.id are names.
fn has_word(tokens: [Token], at: Int, text: Str) -> Bool {
  token = tokens.get(at) else return false
  token.text.equals_no_case_ascii(text)
    and token.kind is not :alias(_)
    and tokens.get(at - 1)?.kind != :dot
    and tokens.get(at + 1)?.kind != :dot
}

// Whether a word stands where an operand has to, as in WHERE offset = 1.
fn stands_as_operand(tokens: [Token], at: Int) -> Bool {
  tokens.get(at) is some(token) and token.may_be_name() and token.place.wants_operand
}

// A CASE begins a level, so it's found among all of a statement's tokens, and so is its END.
// PostgreSQL lets a column's alias be called "case".
pub fn opens_case(tokens: [Token], at: Size) -> Bool {
  if not has_word(tokens, at, "CASE") { return false }
  if has_word(tokens, at - 1, "AS") or has_word(tokens, at - 1, "END") { return false }

  next = tokens.get(at + 1) else return false
  next.kind is not :comma | :close | :semicolon and next.role != :tables
}

pub fn may_close_case(tokens: [Token], at: Size) -> Bool {
  has_word(tokens, at, "END") and not stands_as_operand(tokens, at)
}

pub data Level {
  // A pair of brackets, or a CASE and its END, is here as its first token alone.
  tokens: [Token],
  loose_operators: [Text],
}

pub fn Level.size(self) -> Size { @tokens.size }

pub fn Level.is_keyword(self, at: Int) -> Bool { @tokens.get(at)?.kind is some(:keyword(_)) }

pub fn Level.has(self, at: Int, text: Str) -> Bool { has_word(@tokens, at, text) }

pub fn Level.has_any(self, at: Int, texts: [Text]) -> Bool { texts.any(text => @has(at, text)) }

pub fn Level.find(self, span: Span, text: Str) -> Size? {
  for at in span.start..span.end {
    if @has(at, text) { return at }
  }

  none
}

// Returns the position after the first of `phrases` that starts here.
pub fn Level.end_of_any(self, start: Size, phrases: [Text]) -> Size? {
  for phrase in phrases {
    if @end_of(start, phrase) is some(end) { return end }
  }

  none
}

fn Level.end_of(self, start: Size, phrase: Str) -> Size? {
  var at = start
  for word in phrase.words() {
    if not @has(at, word) { return none }
    at += 1
  }

  at
}

pub fn Level.is_name(self, at: Int) -> Bool { stands_as_operand(@tokens, at) }

// Whether the next AND is this token's. Some databases let a column be called "between".
pub fn Level.is_between(self, at: Size) -> Bool {
  @has(at, "BETWEEN")
    and (not @is_name(at) or @tokens.get(at + 1)?.kind is some(:marker | :name | :quoted_name))
}

pub fn Level.has_loose_operator(self, span: Span) -> Bool {
  any at in span.start..span.end { @has_any(at, @loose_operators) and not @is_name(at) }
}

// The words that may follow an expression and never go on with it, besides those that have a role.
const closing_words: List<Text> = """
  ASC BEGIN BY CROSS DEFAULT DESC ELSE END EXECUTE FULL INNER LEFT NATURAL RIGHT SEPARATOR THEN WHEN
  """.words()
  .map(word => "{word}")

// Any other word is taken for more of the expression, which at worst keeps a repeat.
pub fn Level.ends_expression(self, at: Size) -> Bool {
  not @is_name(at) and @may_end_expression(at)
}

// The same, if the token follows an operand.
pub fn Level.may_end_expression(self, at: Size) -> Bool {
  token = @tokens.get(at) else return false
  if token.kind is not :keyword(_) | :name { return token.kind is :comma | :semicolon }
  if @starts_tail(at) { return true }

  match token.role {
    :tables => not @has(at - 1, "DISTINCT")
    :grouping => not @has(at - 1, "WITHIN")
    :clause => not (@has(at, "FOR") and @has_any(at - 1, ["COLLATION", "VALUE"]))
    :select | :join | :using | :condition | :alias | :sorting | :compound | :destination => true

    // WITH TIME ZONE is part of a type, and MEMBER OF is an operator.
    :named | :targets | :change | :list | :rows | :modifier | :label | :privileges => false
    :other | :phrase =>
      @has_any(at, closing_words) and not (token.may_be_name() and @has(at + 1, "("))
  }
}

const tails: List<Text> = [
  "FOR KEY",
  "FOR NO",
  "FOR READ",
  "FOR SHARE",
  "FOR UPDATE",
  "LOCK IN",
  "ON CONFLICT (",
  "ON CONFLICT DO",
  "ON CONFLICT ON",
  "ON DUPLICATE KEY",
  "PROCEDURE ANALYSE",
  "WITH CASCADED",
  "WITH CHECK",
  "WITH DATA",
  "WITH LOCAL CHECK",
  "WITH NO",
  "WITH READ",
]

// Whether a phrase starts here that can only come after a whole query.
pub fn Level.starts_tail(self, at: Size) -> Bool { @end_of_any(at, tails) is not none }
