// Follows just enough grammar to say whether an operand has to come next.

import ./conventions { Usage }

// Where a token stands, going by what's before it. A sign belongs to a number only where no operand
// can have just ended.
pub table Place | wants_operand: Bool | takes_sign: Bool {
  operand       | true                | true   // At the start, or after an operator or a comma.
  test          | true                | true   // After IS or IS NOT.
  option        | true                | true   // After DISTINCT ON or TOP.
  after_option  | true                | false  // After DISTINCT ON (a) or TOP 5.
  negated       | false               | true   // After x NOT.
  ended         | false               | false  // After an operand.
  unclear       | false               | false  // After what may be an operand or an operator.
  after_unknown | false               | false  // After a symbol that may be either.
}

// The place after a name, a value or a pair of brackets that stands at this one.
pub fn Place.after_operand(self) -> Place {
  if self == :option { :after_option } else if @wants_operand { :ended } else { :unclear }
}

pub fn Place.after_keyword(self, usage: Usage) -> Place {
  match usage {
    :name => @after_operand()
    :prefix | :infix | :hint => :operand
    :postfix | :constant => :ended
    :test => :test
    :negation => if self == :test { :test } else if @wants_operand { :operand } else { :negated }
    :option => if self == :operand { :option } else { :operand }
  }
}

const operator_ends = ascii_set("+-*/%^&|~<>=:")

// An unknown symbol may end an operand, as in {d '2027-01-07'} - 1, and so may the ! of 5! - 1.
pub fn Place.after_symbol(self, symbol: Str, operator_symbols: Str) -> Place {
  is_operator = symbol.bytes.last() is some(last)
    and (operator_ends.has(last) or operator_symbols.bytes.has(last))
  if is_operator { return :operand }
  if symbol == "!" and @takes_sign { :operand } else { :after_unknown }
}

// NULL and TRUE are values, except in the fixed phrases IS TRUE, IS NOT NULL and x NOT NULL.
pub fn Place.takes_constant(self) -> Bool { self is not :test | :negated }
