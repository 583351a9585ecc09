// Undoes a step that wraps around, `x = (a * x + c) % m`, by arithmetic.
import ./arithmetic { Binary, Word }
import ./indexes
import ./intervals { Interval }
import ./syntax { Expr, Place }

// With a, c and m up to this, neither a step nor its undoing overflows.
const max_constant = 1 << 31

type Positive = Int where 1 <= it <= max_constant

// Returns an expression that gives the place's old value, once `place = value` has run. There is
// one if that's a step that wraps around, and that takes no two values in the range to the same
// one.
pub fn old_value(place: Place, value: Expr, range: Interval) -> Expr? {
  :binary(operator, sum, right) = value else return none
  modulus = try modulus_of(operator, try right.constant())
  if range.low < 0 or range.high > modulus { return none }

  (product, offset) = indexes.base_and_offset(sum)
  if not 0 <= offset <= max_constant { return none }
  factor = try Positive.of(try factor_of(product, place))
  inverse = try reciprocal(factor, modulus)

  // Subtracting the offset could go below 0, where `%` doesn't wrap around.
  opposite = (modulus - offset % modulus) % modulus
  var undone = Expr.read(place)
  if opposite != 0 { undone = :binary(:add, undone, syntax.number(opposite)) }
  if inverse != 1 { undone = :binary(:multiply, undone, syntax.number(inverse)) }
  :binary(operator, undone, right)
}

// Finds m in `% m`, or in `& (m - 1)` if it's a power of two.
fn modulus_of(operator: Binary, right: Word) -> Positive? {
  match operator {
    :remainder => Positive.of(right)
    :bit_and if 0 <= right < max_constant and (right + 1).is_power_of_two() => right + 1
    else => none
  }
}

// Finds a in `a * x`, `x * a` or `x`, where x is the place.
fn factor_of(product: Expr, place: Place) -> Word? {
  match product {
    :read(found) if indexes.is_same(found, place) => 1
    :binary(:multiply, :read(found), factor) if indexes.is_same(found, place) => factor.constant()
    :binary(:multiply, factor, :read(found)) if indexes.is_same(found, place) => factor.constant()
    else => none
  }
}

// Returns none if the two share a factor above 1.
fn reciprocal(factor: Positive, modulus: Positive) -> Word? {
  // This is Euclid's algorithm. Each remainder is its multiplier times the factor, modulo m.
  var remainder: Int = modulus, multiplier = 0
  var next_remainder: Int = factor, next_multiplier = 1
  while next_remainder != 0 {
    quotient = remainder / next_remainder
    (remainder, next_remainder) = (next_remainder, remainder % next_remainder)
    (multiplier, next_multiplier) = (next_multiplier, multiplier - quotient * next_multiplier)
  }

  if remainder == 1 { multiplier.floor_mod(modulus) } else { none }
}

test "a factor has a reciprocal just when it shares nothing with the modulus" (
  factor: Positive,
  modulus: Positive,
) {
  found = reciprocal(factor, modulus)
  expect (found is not none) == (factor.gcd(modulus) == 1)
  if found is some(inverse) { expect factor * inverse % modulus == 1 % modulus }
}
