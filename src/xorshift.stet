// Undoes a xorshift step, such as `x ^= (x << k) & mask`, by arithmetic.
import ./arithmetic { Word }
import ./indexes
import ./intervals { Interval }
import ./inverse { is_independent, recovers }
import ./semantics { State, value_of }
import ./syntax { Expr, Place }

type Count = Int where 0 <= it < 64

// What a step xors x with. Where there's no mask, it's -1.
data Shift { is_left: Bool, count: Count, mask: Word = -1 }

// Returns an expression that gives the place's old value, once `place = value` has run. There is
// one if that's a xorshift step that loses no bit, or only bits that all of the range's values
// share.
pub fn old_value(place: Place, value: Expr, range: Interval?) -> Expr? {
  claim if result is some(before) and is_independent(place.index, place) {
    every state: State {
      if value_of(:read(place), state.memory) is some(x)
          and value_of(value, state.memory) is some(new)
          and are_within(range, x, new) {
        recovers(before, place, state.memory, new)
      }
    }
  }

  shift = try shift_in(value, place)
  rounds = try shift.rounds_to_undo(range)

  // The old value is the new one xored with a shift of the old. So start with the new value as a
  // guess, and put each guess into that formula for a better one. It's all one expression, since a
  // guess may be outside the variable's range.
  var guess = Expr.read(place)
  for _ in 0..rounds { guess = :binary(:bit_xor, :read(place), shift.around(guess)) }
  guess
}

// How many times the expression that `old_value` returns has the place in it, or 0 if there's none.
pub fn reads_to_undo(place: Place, value: Expr, range: Interval?) -> Size {
  if shift_in(value, place)?.rounds_to_undo(range) is some(rounds) { rounds + 1 } else { 0 }
}

spec fn are_within(range: Interval?, x: Word, new: Word) -> Bool {
  if range is some(both) { both.has(x) and both.has(new) } else { true }
}

// Finds the shift in `x ^ (x << k)` or a form like it, where x is the place.
fn shift_in(value: Expr, place: Place) -> Shift? {
  :binary(:bit_xor, :read(found), term) = value else return none
  if not indexes.is_same(found, place) { return none }

  :binary(:bit_and, left, right) = term else return bare_shift(term, place)
  if right.constant() is some(mask) { return Shift { ..try bare_shift(left, place), mask } }
  Shift { ..try bare_shift(right, place), mask: try left.constant() }
}

fn bare_shift(term: Expr, place: Place) -> Shift? {
  :binary(operator, :read(found), count) = term else return none
  if operator is not :shift_left | :shift_right or not indexes.is_same(found, place) { return none }
  Shift { is_left: operator == :shift_left, count: try Count.of(try count.constant()) }
}

fn Shift.of(self, bits: Word) -> Word {
  (if @is_left { bits <<% @count } else { bits >> @count }) & @mask
}

fn Shift.around(self, take operand: Expr) -> Expr {
  shifted =
    Expr.binary(if @is_left { :shift_left } else { :shift_right }, operand, syntax.number(@count))
  if @mask == -1 { return shifted }
  :binary(:bit_and, shifted, :number(@mask, "0x{u64.wrap(@mask).to_radix(16)}"))
}

// Each round shifts the bits that a guess may have wrong, until none are left. Returns none if one
// never leaves, as the sign doesn't in a right shift. The step xors that bit with itself.
fn Shift.rounds_to_undo(self, range: Interval?) -> Size? {
  var unsure = @changeable(range)
  for round in 0..64 {
    if unsure == 0 { return round }
    unsure = @of(unsure)
  }

  none
}

// The bits that the step can change, and so that the first guess may have wrong.
fn Shift.changeable(self, range: Interval?) -> Word {
  values = range else return @of(-1)
  varying = values.varying_bits()
  @of(values.low | varying) & varying
}
