// Why the rounds lead back to the old value.
part of xorshift

spec fn are_within(range: Range?, x: Word, new: Word) -> Bool {
  if range is some(both) { both.has(x) and both.has(new) } else { true }
}

// The guess at the old value, after this many rounds.
spec fn Shift.guess(self, new: Word, rounds: Int) -> Word {
  if rounds <= 0 { new } else { new ^ @of(@guess(new, rounds - 1)) }
}

spec fn Shift.is_lossless(self, range: Range?) -> Bool {
  has_one_sign = range is some(Range { low, high }) and (low >= 0 or high <= 0)
  @count > 0 and (@is_left or @mask >= 0 or has_one_sign)
}

// Every bit but this many, at the end that the shift moves away from.
spec fn Shift.all_but(self, count: Int) -> Word {
  if not 0 < count < 64 { return 0 }
  if @is_left { Int(-1) <<% count } else { Int.max_value() >> (count - 1) }
}

spec fn Shift.has_cleared(self, bits: Word, count: Int) -> Bool { bits & ~@all_but(count) == 0 }

proof fn shift_is_linear(shift: Shift, first: Word, second: Word) {
  claim shift.of(first ^ second) == shift.of(first) ^ shift.of(second) by bits
}

proof fn shift_keeps_subsets(shift: Shift, some_bits: Word, bits: Word) {
  require some_bits & ~bits == 0
  claim shift.of(some_bits) & ~shift.of(bits) == 0 by bits
}

proof fn round_shifts_the_error(shift: Shift, x: Word, guess: Word, unsure: Word) {
  require differ_only_in_bits(guess, x, unsure)
  claim differ_only_in_bits((x ^ shift.of(x)) ^ shift.of(guess), x, shift.of(unsure))

  shift_is_linear(shift, guess, x)
  shift_keeps_subsets(shift, guess ^ x, unsure)
}

proof fn first_error(shift: Shift, x: Word, low: Word, varying: Word) {
  require differ_only_in_bits(x, low, varying), differ_only_in_bits(x ^ shift.of(x), x, varying)
  claim differ_only_in_bits(x ^ shift.of(x), x, shift.of(low | varying) & varying)

  shift_keeps_subsets(shift, x, low | varying)
}

proof fn round_clears_a_bit(shift: Shift, bits: Word, count: Int) {
  require shift.count > 0, 0 < count <= 64, shift.has_cleared(bits, count)
  claim shift.has_cleared(shift.of(bits), count + 1)

  shift_keeps_subsets(shift, bits, shift.all_but(count))
  prove shift.has_cleared(shift.of(shift.all_but(count)), count + 1) by bits
}
