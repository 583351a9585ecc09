// The operators of the procedure language. Integers have 64 bits and wrap around.

// The range says nothing to the code, but a proof's plain Int has no limits.
pub type Word = Int where Int.min_value() <= it <= Int.max_value()

pub table Unary | symbol: Str {
  negate        | "-"
  complement    | "~"
  logical_not   | "!"
}

// The parser takes the first symbol that matches, so `<<` has to come before `<`.
pub table Binary | symbol: Str | precedence: Int {
  logical_or     | "||"        | 1
  logical_and    | "&&"        | 2
  shift_left     | "<<"        | 7
  shift_right    | ">>"        | 7
  equal          | "=="        | 3
  not_equal      | "!="        | 3
  at_most        | "<="        | 3
  at_least       | ">="        | 3
  less           | "<"         | 3
  greater        | ">"         | 3
  bit_or         | "|"         | 4
  bit_xor        | "^"         | 5
  bit_and        | "&"         | 6
  add            | "+"         | 8
  subtract       | "-"         | 8
  multiply       | "*"         | 9
  divide         | "/"         | 9
  remainder      | "%"         | 9
}

pub fn Binary.is_comparison(self) -> Bool { @precedence == Binary.equal.precedence }

// Whether the operator has a form like `+=`.
pub fn Binary.can_update(self) -> Bool { @precedence > Binary.equal.precedence }

pub fn truth(condition: Bool) -> Word {
  if condition { 1 } else { 0 }
}

pub fn Unary.apply(self, operand: Word) -> Word {
  match self {
    :negate => 0 -% operand
    :complement => ~operand
    :logical_not => truth(operand == 0)
  }
}

// Returns the result if the left side settles it, so that the right side mustn't be evaluated.
pub fn Binary.shortcut(self, left: Word) -> Word? {
  if self == :logical_and and left == 0 { return 0 }
  if self == :logical_or and left != 0 { return 1 }
  none
}

// Returns none for a division by zero, or a shift by less than 0 or more than 63 bits.
pub fn Binary.apply(self, left: Word, right: Word) -> Word? {
  match self {
    :logical_or => truth(left != 0 or right != 0)
    :logical_and => truth(left != 0 and right != 0)
    :shift_left => if 0 <= right < 64 { left <<% right } else { none }
    :shift_right => if 0 <= right < 64 { left >> right } else { none }
    :equal => truth(left == right)
    :not_equal => truth(left != right)
    :at_most => truth(left <= right)
    :at_least => truth(left >= right)
    :less => truth(left < right)
    :greater => truth(left > right)
    :bit_or => left | right
    :bit_xor => left ^ right
    :bit_and => left & right
    :add => left +% right
    :subtract => left -% right
    :multiply => left *% right
    :divide => if right == 0 { none } else if right == -1 { 0 -% left } else { left / right }
    :remainder => if right == 0 { none } else if right == -1 { 0 } else { left % right }
  }
}

test "results wrap around" {
  expect Binary.add.apply(Int.max_value(), 1) == Int.min_value()
  expect Binary.multiply.apply(1 << 62, 4) == 0
  expect Binary.shift_left.apply(3, 63) == Int.min_value()
  expect Binary.divide.apply(Int.min_value(), -1) == Int.min_value()
  expect Binary.remainder.apply(Int.min_value(), -1) == 0
  expect Unary.negate.apply(Int.min_value()) == Int.min_value()
}

test "division rounds toward zero, and a right shift keeps the sign" {
  expect Binary.divide.apply(-7, 2) == -3 and Binary.remainder.apply(-7, 2) == -1
  expect Binary.shift_right.apply(-7, 1) == -4
}

test "some operands have no result" {
  expect each(Binary.divide, Binary.remainder).apply(1, 0) is none
  expect each(Binary.shift_left, Binary.shift_right).apply(1, each(-1, 64)) is none
}

test "a shortcut gives what the whole operation would" (operator: Binary, left: Word, right: Word) {
  if operator.shortcut(left) is some(value) { expect operator.apply(left, right) == value }
}
