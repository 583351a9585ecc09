// Undoes an assignment by arithmetic, where it loses nothing.
import ./arithmetic { Binary, Word }
import ./syntax { Expr, Place }

// Returns an expression that gives the place's old value, once `place = value` has run. There is
// one if `value` reads the place just once, through operations that can each be undone.
pub fn old_value(place: Place, value: Expr) -> Expr? { solve(value, place, :read(place)) }

// Solves `expression == known` for the place, by moving one operation at a time to the other side.
pub fn solve(expression: Expr, place: Place, take known: Expr) -> Expr? {
  match expression {
    :number(_, _) | :unary(:logical_not, _) => none
    :read(found) => if found == place { known } else { none }
    :unary(operator, operand) => solve(operand, place, :unary(operator, known))
    :binary(operator, left, right) => if avoids(right, place) {
      solve(left, place, try left_operand(operator, known, right))
    } else if avoids(left, place) {
      solve(right, place, try right_operand(operator, known, left))
    } else {
      none
    }
  }
}

// Solves `x operator right == known` for x.
fn left_operand(operator: Binary, take known: Expr, right: Expr) -> Expr? {
  match operator {
    :add => :binary(:subtract, known, right)
    :subtract => :binary(:add, known, right)
    :bit_xor => :binary(:bit_xor, known, right)
    :multiply => :binary(:multiply, known, syntax.number(try reciprocal(try right.constant())))
    else => none
  }
}

// Solves `left operator x == known` for x. Of those that can be undone, only `-` doesn't commute.
fn right_operand(operator: Binary, take known: Expr, left: Expr) -> Expr? {
  if operator == :subtract {
    :binary(:subtract, left, known)
  } else {
    left_operand(operator, known, left)
  }
}

// With wrapping, each odd number has a reciprocal. An even factor loses the top bit, and has none.
fn reciprocal(factor: Word) -> Word? {
  // An odd number is its own reciprocal in the low 3 bits, and each Newton step doubles that.
  var guess = factor
  for _ in 0..5 { guess = guess *% (2 -% factor *% guess) }
  if factor *% guess == 1 { guess } else { none }
}

// Whether the expression is sure not to read the place, whatever the variables hold.
pub fn avoids(expression: Expr, place: Place) -> Bool {
  match expression {
    :number(_, _) => true
    :read(other) => not may_overlap(other, place) and avoids(other.index, place)
    :unary(_, operand) => avoids(operand, place)
    :binary(_, left, right) => avoids(left, place) and avoids(right, place)
  }
}

pub fn may_overlap(first: Place, second: Place) -> Bool {
  first.variable == second.variable and not always_differ(first.index, second.index)
}

// Recognizes pairs such as `0` and `1`, or `i` and `i - 1`.
fn always_differ(first: Expr, second: Expr) -> Bool {
  (first_base, first_offset) = base_and_offset(first)
  (second_base, second_offset) = base_and_offset(second)
  first_base == second_base and first_offset != second_offset
}

fn base_and_offset(expression: Expr) -> (Expr, Word) {
  if expression.constant() is some(value) { return (syntax.number(0), value) }
  if expression is :binary(operator, base, right) and right.constant() is some(offset) {
    if operator == :add { return (base, offset) }
    if operator == :subtract { return (base, 0 -% offset) }
  }

  (expression, 0)
}

test "every odd number has a reciprocal, and no even one" (factor: Word) {
  expect (reciprocal(factor) is not none) == (factor % 2 != 0)
  expect reciprocal((factor *% 6364136223846793005) | 1) is not none
}
