// Undoes a step that wraps around, `x = (a * x + c) % m`, by arithmetic.
import ./arithmetic { Binary, Word }
import ./indexes
import ./inverse { is_independent, recovers }
import ./ranges { Range }
import ./semantics { State, value_of, written }
import ./syntax { Expr, Place }

part modular/step_lemmas

// With a, c and m up to this, neither a step nor its undoing overflows.
const max_constant = 1 << 31

type Positive = Int where 1 <= it <= max_constant

// Returns an expression that gives the place's old value, once `place = value` has run. There is
// one if that's a step that wraps around, and that takes no two values in the range to the same
// one.
pub fn old_value(place: Place, value: Expr, range: Range) -> Expr? {
  claim if result is some(before) and is_independent(place.index, place) {
    every state: State {
      if value_of(:read(place), state.memory) is some(x)
          and range.has(x)
          and value_of(value, state.memory) is some(new) {
        recovers(before, place, state.memory, new)
      }
    }
  }

  :binary(operator, sum, right) = value else return none
  modulus = try modulus_of(operator, try right.constant())
  if range.low < 0 or range.high > modulus { return none }

  (product, offset) = indexes.base_and_offset(sum)
  if not 0 <= offset <= max_constant { return none }
  factor = try Positive.of(try factor_of(product, place))
  multiplier = try reciprocal(factor, modulus)

  // Subtracting the offset could go below 0, where `%` doesn't wrap around.
  opposite = (modulus - offset % modulus) % modulus
  before = step(place, opposite, multiplier, operator, right)
  prove every state: State {
    if is_independent(place.index, place)
        and value_of(:read(place), state.memory) is some(x)
        and range.has(x)
        and value_of(value, state.memory) is some(new) {
      recovers(before, place, state.memory, new)
    }
  } by {
    if value_of(:read(place), state.memory) is some(x)
        and value_of(value, state.memory) is some(new) {
      step_is_undone(factor, offset, modulus, multiplier, opposite, x)
      prove value_of(product, state.memory) == factor * x
      prove value_of(sum, state.memory) == factor * x + offset
      prove new == (factor * x + offset) % modulus
      after = State { ..state, memory: written(state.memory, place, new) }
      prove value_of(:read(place), after.memory) == new
      prove value_of(before, after.memory)
        == operator.apply((new + opposite) * multiplier, right.constant() else 0)
    }
  }

  before
}

// Builds `(x + offset) * factor operator right`, without the parts that would do nothing.
fn step(place: Place, offset: Word, factor: Word, operator: Binary, right: Expr) -> Expr {
  var total = Expr.read(place)
  if offset != 0 { total = :binary(:add, total, syntax.number(offset)) }
  if factor != 1 { total = :binary(:multiply, total, syntax.number(factor)) }
  :binary(operator, total, right)
}

// Finds m in `% m`, or in `& (m - 1)` if it's a power of two.
fn modulus_of(operator: Binary, right: Word) -> Positive? {
  claim if result is some(modulus) {
    every x: Word {
      operator.shortcut(x) is none and (x < 0 or operator.apply(x, right) == x % modulus)
    }
  }

  match operator {
    :remainder => Positive.of(right)
    :bit_and if 0 <= right < max_constant and (right + 1).is_power_of_two() => right + 1
    else => none
  }
}

// Finds a in `a * x`, `x * a` or `x`, where x is the place.
fn factor_of(product: Expr, place: Place) -> Word? {
  claim if result is some(factor) {
    every state: State {
      if value_of(:read(place), state.memory) is some(x) {
        value_of(product, state.memory) == factor *% x
      }
    }
  }

  match product {
    :read(found) if indexes.is_same(found, place) => 1
    :binary(:multiply, :read(found), factor) if indexes.is_same(found, place) => factor.constant()
    :binary(:multiply, factor, :read(found)) if indexes.is_same(found, place) => factor.constant()
    else => none
  }
}

// Returns none if the two share a factor above 1.
fn reciprocal(factor: Positive, modulus: Positive) -> Word? {
  claim if result is some(found) {
    0 <= found < modulus and is_congruent(factor * found, 1, modulus)
  }

  // This is Euclid's algorithm. Each remainder is its multiplier times the factor, modulo m.
  var remainder: Int = modulus, multiplier = 0
  var next_remainder: Int = factor, next_multiplier = 1 % modulus
  while next_remainder != 0 {
    invariant 0 <= remainder <= max_constant and 0 <= next_remainder <= max_constant
    invariant 0 <= multiplier < modulus and 0 <= next_multiplier < modulus
    invariant is_congruent(factor * multiplier, remainder, modulus)
    invariant is_congruent(factor * next_multiplier, next_remainder, modulus)
    decreases next_remainder

    proof euclid_keeps_multipliers(
      factor, modulus, remainder, multiplier, next_remainder, next_multiplier,
    )
    following = (multiplier - remainder / next_remainder * next_multiplier).floor_mod(modulus)
    (remainder, next_remainder) = (next_remainder, remainder % next_remainder)
    (multiplier, next_multiplier) = (next_multiplier, following)
  }

  if remainder == 1 { multiplier } else { none }
}

test "a factor has a reciprocal just when it shares nothing with the modulus" (
  factor: Positive,
  modulus: Positive,
) {
  found = reciprocal(factor, modulus)
  expect (found is not none) == (factor.gcd(modulus) == 1)
  if found is some(multiplier) { expect factor * multiplier % modulus == 1 % modulus }
}
