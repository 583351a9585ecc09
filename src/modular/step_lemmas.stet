// The arithmetic behind undoing a step.
part of modular

spec fn is_congruent(first: Int, second: Int, modulus: Positive) -> Bool {
  (first - second) % modulus == 0
}

proof fn euclid_keeps_multipliers(
  factor: Int,
  modulus: Positive,
  remainder: Int,
  multiplier: Int,
  next_remainder: Int,
  next_multiplier: Int,
) {
  require remainder >= 0, next_remainder > 0
  require is_congruent(factor * multiplier, remainder, modulus)
  require is_congruent(factor * next_multiplier, next_remainder, modulus)

  spec quotient = remainder / next_remainder
  spec whole = multiplier - quotient * next_multiplier
  claim is_congruent(factor * whole.floor_mod(modulus), remainder % next_remainder, modulus)
}

proof fn step_is_undone(
  factor: Positive,
  offset: Int,
  modulus: Positive,
  multiplier: Int,
  opposite: Int,
  x: Int,
) {
  require 0 <= x < modulus, 0 <= offset <= max_constant, 0 <= multiplier < modulus
  require is_congruent(factor * multiplier, 1, modulus)
  require opposite == (modulus - offset % modulus) % modulus

  spec new = (factor * x + offset) % modulus
  claim 0 <= factor * x <= 1 << 62 and 0 <= (new + opposite) * multiplier <= Int.max_value()
  claim (new + opposite) * multiplier % modulus == x

  // A lap is one whole modulus. The step drops some, and each constant and its inverse make some.
  laps = (factor * x + offset) / modulus
  offset_laps = offset / modulus + if offset % modulus == 0 { 0 } else { 1 }
  unit_laps = (factor * multiplier - 1) / modulus
  prove offset + opposite == offset_laps * modulus

  // Undoing gives x and a whole number of laps, which the remainder then drops.
  quotient = unit_laps * x + (offset_laps - laps) * multiplier
  prove (new + opposite) * multiplier == quotient * modulus + x
  division_is_unique((new + opposite) * multiplier, modulus, quotient, x)
}
