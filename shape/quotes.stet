// Finds where a quote or a comment ends.

import ./conventions { Comment, Quote }
import ./dialect { is_ascii_mark, is_letter_or_digit }
import ./meaning { plain_comment_end, plain_dollar_tag, plain_quote_end }

// Returns the position after the closing mark of a quote whose contents begin at `from`, or none
// if it's never closed.
pub fn quote_end(text: [u8], from: Size, quote: Quote) -> Size? {
  require from <= text.size, quote.close.size > 0
  claim result == plain_quote_end(text, from, quote)

  // Nothing but a closing mark ends a quote.
  claim if result is some(end) {
    from + quote.close.size <= end <= text.size
      and text[end - quote.close.size..].starts_with(quote.close)
  }

  var at = from
  while at < text.size {
    if quote.has_backslashes and text[at] == '\\' {
      at += 2
    } else if text[at] == quote.close[0] and text[at..].starts_with(quote.close) {
      at += quote.close.size
      if not (quote.has_doubling and text[at..].starts_with(quote.close)) { return at }
      at += quote.close.size
    } else {
      at += 1
    }
  }

  none
}

// Returns the $$ or $tag$ that `rest` begins with.
pub fn dollar_tag(rest: [u8]) -> [u8]? {
  claim result == plain_dollar_tag(rest)

  if rest.size < 2 or rest[0] != '$' or rest[1].is_digit() { return none }

  var at = 1
  while at < rest.size and is_letter_or_digit(rest[at]) { at += 1 }
  if rest.get(at) == '$' { rest[..at + 1] } else { none }
}

// Returns the position after a comment whose contents begin at `from`. One that's never closed
// runs to the end of the text.
pub fn comment_end(text: [u8], from: Size, comment: Comment) -> Size {
  require from <= text.size, comment.open.size > 0, comment.close.size > 0
  claim result == plain_comment_end(text, from, 1, comment)
  claim from <= result <= text.size
  claim if is_ascii_mark(comment.close) {
    result == text.size or (result > 0 and text[result - 1] < 128)
  }

  closing_mark(text, from, comment)?.end else text.size
}

pub data Mark { start: Size, end: Size }

// Finds what ends that comment, unless it's never closed.
pub fn closing_mark(text: [u8], from: Size, comment: Comment) -> Mark? {
  require from <= text.size, comment.open.size > 0, comment.close.size > 0
  claim (result?.end else text.size) == plain_comment_end(text, from, 1, comment)
  claim if result is some(mark) {
    from <= mark.start < mark.end <= text.size
      and (text[mark.start..mark.end] == comment.close.bytes
        or (comment.ends_at_return and text[mark.start] == '\r' and mark.end == mark.start + 1))
  }

  var at = from, depth = 1
  while at < text.size {
    invariant depth > 0 and at <= text.size
    invariant plain_comment_end(text, at, depth, comment)
      == plain_comment_end(text, from, 1, comment)

    rest = text[at..]
    if comment.ends_at_return and rest[0] == '\r' { return Mark { start: at, end: at + 1 } }

    if rest[0] == comment.close[0] and rest.starts_with(comment.close) {
      at += comment.close.size
      depth -= 1
      if depth == 0 { return Mark { start: at - comment.close.size, end: at } }
    } else if comment.holds == :comments and rest.starts_with_no_case_ascii(comment.open) {
      at += comment.open.size
      depth += 1
    } else {
      at += 1
    }
  }

  none
}
