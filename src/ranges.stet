// The range of values that a variable may be declared to keep to.
import ./arithmetic { Word }

// `high` is left out, as in a loop.
pub data Range { low: Word, high: Word } where low < high

// The range of each variable, if it has one.
pub type Ranges = List<Range?>

pub fn Range.has(self, value: Word) -> Bool { @low <= value < @high }

// The fewest bits that tell the range's values apart.
pub fn Range.bits(self) -> u8 {
  claim result <= 64 and @high - @low <= 1 << result
  claim result == 0 or @high - @low > 1 << (result - 1)

  // A range can have more values than an Int can count.
  greatest_offset = u64.wrap(@high - 1 -% @low)
  u8(64 - greatest_offset.leading_zeros())
}

pub spec fn differ_only_in_bits(first: Word, second: Word, bits: Word) -> Bool {
  (first ^ second) & ~bits == 0
}

// The bits in which two of the range's values can differ.
pub fn Range.varying_bits(self) -> Word {
  claim every first: Word {
    every second: Word {
      if @has(first) and @has(second) { differ_only_in_bits(first, second, result) }
    }
  }

  claim (result >= 0) == (@low >= 0 or @high <= 0)

  // They're the highest bit in which the ends differ, and all those below it.
  var bits: Word = @low ^ (@high - 1)
  for step in 0..6 { bits |= bits >> (1 << step) }
  bits
}

// Says that the value is outside the range, which belongs to `owner`.
pub fn Range.refusal(self, value: Word, owner: Str) -> Text {
  "{value} doesn't fit in {owner}, which goes from {@low} to {@high - 1}"
}

test "a range takes the fewest bits that tell its values apart" {
  (low, high, bits) = each(
    (5, 6, 0),
    (0, 2, 1),
    (-3, 4, 3),
    (0, 256, 8),
    (0, 257, 9),
    (-1, Int.max_value(), 63),
    (-2, Int.max_value(), 64),
    (Int.min_value(), Int.max_value(), 64),
  )

  expect Range { low, high }.bits() == bits
}

test "a range's values share the bits above the highest in which its ends differ" {
  (low, high, bits) = each(
    (5, 6, 0),
    (0, 256, 255),
    (0, 257, 511),
    (8, 12, 3),
    (7, 9, 15),
    (-4, 0, 3),
    (-1, 1, -1),
    (0, Int.max_value(), Int.max_value()),
  )

  expect Range { low, high }.varying_bits() == bits
}
