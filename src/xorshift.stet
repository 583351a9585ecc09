// Undoes a xorshift step, such as `x ^= (x << k) & mask`, by arithmetic.
import ./arithmetic { Word }
import ./indexes
import ./inverse { is_independent, recovers }
import ./ranges { Range, differ_only_in_bits }
import ./rules { is_free_xorshift }
import ./semantics { State, value_of, written }
import ./syntax { Expr, Place }

part xorshift/round_lemmas

type Count = Int where 0 <= it < 64

// What a step xors x with. Where there's no mask, it's -1.
data Shift { is_left: Bool, count: Count, mask: Word = -1 }

// Returns an expression that gives the place's old value, once `place = value` has run. There is
// one if that's a xorshift step that loses no bit, or only bits that all of the range's values
// share.
pub fn old_value(place: Place, value: Expr, range: Range?) -> Expr? {
  claim if result is some(before) and is_independent(place.index, place) {
    every state: State {
      if value_of(:read(place), state.memory) is some(x)
          and value_of(value, state.memory) is some(new)
          and are_within(range, x, new) {
        recovers(before, place, state.memory, new)
      }
    }
  }

  claim if is_free_xorshift(value, place, range) { result is not none }

  shift = try shift_in(value, place)
  rounds = try shift.rounds_to_undo(range)

  // The old value is the new one xored with a shift of the old. So start with the new value as a
  // guess, and put each guess into that formula for a better one. It's all one expression, since a
  // guess may be outside the variable's range. `parts_to_undo` has to match its shape.
  var guess = Expr.read(place)
  for round in 0..rounds {
    invariant every state: State {
      if value_of(:read(place), state.memory) is some(new) {
        value_of(guess, state.memory) == shift.guess(new, round)
      }
    }

    guess = :binary(:bit_xor, :read(place), shift.around(guess))
  }

  prove every state: State {
    if is_independent(place.index, place)
        and value_of(:read(place), state.memory) is some(x)
        and value_of(value, state.memory) is some(new)
        and are_within(range, x, new) {
      recovers(guess, place, state.memory, new)
    }
  } by {
    if value_of(:read(place), state.memory) is some(x)
        and value_of(value, state.memory) is some(new) {
      after = State { ..state, memory: written(state.memory, place, new) }
      prove value_of(:read(place), after.memory) == new
    }
  }

  guess
}

// The most parts that `old_value`'s expression has, apart from brackets, or 0 if there's none. The
// parser relies on this to keep that expression short enough for `run`.
pub fn parts_to_undo(place: Place, value: Expr, range: Range?, index_parts: Size) -> Int {
  rounds = shift_in(value, place)?.rounds_to_undo(range) else return 0

  // The first guess has the place, and each round has it again with a count and a mask. That's at
  // most a name, an index and two numbers for each.
  (rounds + 1) * (1 + index_parts + 2)
}

// Finds the shift in `x ^ (x << k)` or a form like it, where x is the place.
fn shift_in(value: Expr, place: Place) -> Shift? {
  claim if result is some(shift) {
    every state: State {
      if value_of(value, state.memory) is some(new) {
        value_of(:read(place), state.memory) is some(x) and new == x ^ shift.of(x)
      }
    }
  }

  claim every range: Range? {
    if is_free_xorshift(value, place, range) { result is some(shift) and shift.is_lossless(range) }
  }

  :binary(:bit_xor, :read(found), term) = value else return none
  if not indexes.is_same(found, place) { return none }

  :binary(:bit_and, left, right) = term else return bare_shift(term, place)
  if right.constant() is some(mask) { return Shift { ..try bare_shift(left, place), mask } }
  Shift { ..try bare_shift(right, place), mask: try left.constant() }
}

fn bare_shift(term: Expr, place: Place) -> Shift? {
  :binary(operator, :read(found), count) = term else return none
  if operator is not :shift_left | :shift_right or not indexes.is_same(found, place) { return none }
  Shift { is_left: operator == :shift_left, count: try Count.of(try count.constant()) }
}

fn Shift.of(self, bits: Word) -> Word {
  (if @is_left { bits <<% @count } else { bits >> @count }) & @mask
}

fn Shift.around(self, take operand: Expr) -> Expr {
  claim every state: State {
    if value_of(old operand, state.memory) is some(x) { value_of(result, state.memory) == @of(x) }
  }

  shifted =
    Expr.binary(if @is_left { :shift_left } else { :shift_right }, operand, syntax.number(@count))
  if @mask == -1 { return shifted }
  :binary(:bit_and, shifted, :number(@mask, "0x{u64.wrap(@mask).to_radix(16)}"))
}

// Each round shifts the bits that a guess may have wrong, until none are left. Returns none if one
// never leaves, as the sign doesn't in a right shift. The step xors that bit with itself.
fn Shift.rounds_to_undo(self, range: Range?) -> Size? {
  claim if result is some(rounds) {
    every x: Word {
      if are_within(range, x, x ^ @of(x)) { @guess(x ^ @of(x), rounds) == x }
    }
  }

  claim if @is_lossless(range) { result is not none }

  var unsure = @changeable(range)
  for round in 0..64 {
    invariant every x: Word {
      if are_within(range, x, x ^ @of(x)) {
        differ_only_in_bits(@guess(x ^ @of(x), round), x, unsure)
      }
    }

    invariant if @is_lossless(range) { round < 64 and @has_cleared(unsure, round + 1) }

    if unsure == 0 { return round }
    prove every x: Word {
      if differ_only_in_bits(@guess(x ^ @of(x), round), x, unsure) {
        differ_only_in_bits(@guess(x ^ @of(x), round + 1), x, @of(unsure))
      }
    } by {
      round_shifts_the_error(self, x, @guess(x ^ @of(x), round), unsure)
    }

    proof if @is_lossless(range) { round_clears_a_bit(self, unsure, round + 1) }
    unsure = @of(unsure)
  }

  none
}

// The bits that the step can change, and so that the first guess may have wrong.
fn Shift.changeable(self, range: Range?) -> Word {
  claim every x: Word {
    if are_within(range, x, x ^ @of(x)) { differ_only_in_bits(x ^ @of(x), x, result) }
  }

  claim if @is_lossless(range) { @has_cleared(result, 1) }

  values = range else return @of(-1)
  varying = values.varying_bits()
  prove every x: Word {
    if are_within(range, x, x ^ @of(x)) {
      differ_only_in_bits(x ^ @of(x), x, @of(values.low | varying) & varying)
    }
  } by {
    if values.has(x) and values.has(x ^ @of(x)) { first_error(self, x, values.low, varying) }
  }

  @of(values.low | varying) & varying
}
