// Finds where a number ends.

import ./meaning { is_in_any_name }

// Reads 12, 1_000, 1.5, 1., .5, 1e-9, 0x1F, 0x_1F, 0o17 or 0b11. A sign is a lexeme of its own.
pub fn number_end(text: [u8], start: Size, has_separators: Bool) -> Size? {
  require start < text.size
  claim if result is some(end) {
    start < end <= text.size and every at in start..end { is_in_number(text[at]) }
  }

  if text[start] == '0'
      and text.get(start + 1) is some(letter)
      and radix_of(letter) is some(radix) {
    first = if has_separators and text.get(start + 2) == '_' { start + 3 } else { start + 2 }
    end = digits_end(text, first, radix, has_separators)
    if end > first { return end }
  }

  whole_end = digits_end(text, start, 10, has_separators)
  end = if text.get(whole_end) == '.' {
    digits_end(text, whole_end + 1, 10, has_separators)
  } else {
    whole_end
  }

  if whole_end == start and end <= start + 1 { return none }

  if text.get(end) is not some('e' | 'E') { return end }
  exponent = if text.get(end + 1) is some('+' | '-') { end + 2 } else { end + 1 }
  exponent_end = digits_end(text, exponent, 10, has_separators)
  if exponent_end > exponent { exponent_end } else { end }
}

pub spec fn is_in_number(byte: u8) -> Bool {
  byte is '0'..='9' | 'a'..='z' | 'A'..='Z' | '_' | '.' | '+' | '-'
}

type Radix = Int where 2 <= it <= 16

table radix_of(letter: u8) -> Radix? {
  'x' or 'X' => 16
  'o' or 'O' => 8
  'b' or 'B' => 2
  else       => none
}

// A separator is an underscore between two digits.
pub fn digits_end(text: [u8], from: Size, radix: Radix, has_separators: Bool) -> Size {
  require from <= text.size
  claim from <= result <= text.size
    and every at in from..result { text[at] < 128 and is_in_any_name(text[at]) }

  var at = from
  while is_digit_at(text, at, radix) {
    at += 1
    if has_separators and text.get(at) == '_' and is_digit_at(text, at + 1, radix) { at += 1 }
  }

  at
}

fn is_digit_at(text: [u8], at: Int, radix: Radix) -> Bool {
  text.get(at) is some(byte) and byte.to_digit(radix) is not none
}
