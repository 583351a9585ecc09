// Undoes an assignment by arithmetic, where it loses nothing.
import ./arithmetic { Binary, Word }
import ./indexes { is_same, may_overlap }
import ./machine { Memory }
import ./rules { is_reversible }
import ./semantics { State, index_of, names, value_of, written }
import ./syntax { Expr, Place }

// Once `value` has been written to the place, the expression gives what the place held before.
pub spec fn recovers(expression: Expr, place: Place, memory: Memory, value: Word) -> Bool {
  index_of(place, memory) is some(index)
    and value_of(expression, written(memory, place, value)) == memory[place.variable][index]
}

// No write to the place changes the expression's value.
pub spec fn is_independent(expression: Expr, place: Place) -> Bool {
  every state: State {
    every value: Word {
      value_of(expression, written(state.memory, place, value))
        == value_of(expression, state.memory)
    }
  }
}

// Returns an expression that gives the place's old value, once `place = value` has run. There is
// one if `value` reads the place just once, through operations that can each be undone.
pub fn old_value(place: Place, value: Expr) -> Expr? {
  claim if result is some(before) and is_independent(place.index, place) {
    every state: State {
      if value_of(value, state.memory) is some(new) { recovers(before, place, state.memory, new) }
    }
  }

  claim if is_reversible(value, place) { result is not none }

  solve(value, place, :read(place))
}

// Solves `expression == known` for the place, by moving one operation at a time to the other side.
pub fn solve(expression: Expr, place: Place, take known: Expr) -> Expr? {
  claim if result is some(solution) {
    every state: State {
      every value: Word {
        if value_of(expression, state.memory) is some(total) {
          index_of(place, state.memory) is not none
            and if value_of(known, written(state.memory, place, value)) == total {
              recovers(solution, place, state.memory, value)
            }
        }
      }
    }
  }

  claim if is_reversible(expression, place) { result is not none }

  match expression {
    :number(_, _) | :unary(:logical_not, _) => none
    :read(found) => if is_same(found, place) { known } else { none }
    :unary(operator, operand) => solve(operand, place, :unary(operator, known))
    :binary(operator, left, right) => if avoids(right, place) {
      solve(left, place, try left_operand(operator, known, right))
    } else if avoids(left, place) {
      solve(right, place, try right_operand(operator, known, left))
    } else {
      none
    }
  }
}

// Solves `x operator right == known` for x.
fn left_operand(operator: Binary, take known: Expr, right: Expr) -> Expr? {
  claim if result is some(solution) {
    (every x: Word { operator.shortcut(x) is none }) and every state: State {
      every x: Word {
        if value_of(right, state.memory) is some(other)
            and operator.apply(x, other) is some(total)
            and value_of(known, state.memory) == total {
          value_of(solution, state.memory) == x
        }
      }
    }
  }

  match operator {
    :add => :binary(:subtract, known, right)
    :subtract => :binary(:add, known, right)
    :bit_xor => :binary(:bit_xor, known, right)
    :multiply => :binary(:multiply, known, syntax.number(try reciprocal(try right.constant())))
    else => none
  }
}

// Solves `left operator x == known` for x. Of those that can be undone, only `-` doesn't commute.
fn right_operand(operator: Binary, take known: Expr, left: Expr) -> Expr? {
  claim if result is some(solution) {
    (every x: Word { operator.shortcut(x) is none }) and every state: State {
      every x: Word {
        if value_of(left, state.memory) is some(other)
            and operator.apply(other, x) is some(total)
            and value_of(known, state.memory) == total {
          value_of(solution, state.memory) == x
        }
      }
    }
  }

  if operator == :subtract {
    :binary(:subtract, left, known)
  } else {
    left_operand(operator, known, left)
  }
}

// With wrapping, each odd number has a reciprocal. An even factor loses the top bit, and has none.
fn reciprocal(factor: Word) -> Word? {
  claim if result is some(inverse) {
    every x: Word { (x *% factor) *% inverse == x }
  }

  // An odd number is its own reciprocal in the low 3 bits, and each Newton step doubles that.
  var guess = factor
  for _ in 0..5 { guess = guess *% (2 -% factor *% guess) }
  if factor *% guess == 1 { guess } else { none }
}

// Whether the expression is sure not to read the place, whatever the variables hold.
pub fn avoids(expression: Expr, place: Place) -> Bool {
  claim if result { is_independent(expression, place) }
  claim if not names(expression, place.variable) { result }
  claim if is_reversible(expression, place) { not result }

  match expression {
    :number(_, _) => true
    :read(other) => not may_overlap(other, place) and avoids(other.index, place)
    :unary(_, operand) => avoids(operand, place)
    :binary(_, left, right) => avoids(left, place) and avoids(right, place)
  }
}

test "every odd number has a reciprocal, and no even one" (factor: Word) {
  expect (reciprocal(factor) is not none) == (factor % 2 != 0)
  expect reciprocal((factor *% 6364136223846793005) | 1) is not none
}
