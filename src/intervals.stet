// The range of values that a variable may be declared to keep to.
import ./arithmetic { Word }

// `high` is left out, as in a loop.
pub data Interval { low: Word, high: Word } where low < high

// The range of each variable, if it has one.
pub type Ranges = List<Interval?>

pub fn Interval.has(self, value: Word) -> Bool { @low <= value < @high }

// The fewest bits that tell the range's values apart.
pub fn Interval.bits(self) -> u8 {
  claim result <= 64 and @high - @low <= 1 << result
  claim result == 0 or @high - @low > 1 << (result - 1)

  // A range can have more values than an Int can count.
  greatest_offset = u64.wrap(@high - 1 -% @low)
  u8(64 - greatest_offset.leading_zeros())
}

// Says that the value is outside the range, which belongs to `owner`.
pub fn Interval.refusal(self, value: Word, owner: Str) -> Text {
  "{value} doesn't fit in {owner}, which goes from {@low} to {@high - 1}"
}

test "a range takes the fewest bits that tell its values apart" {
  (low, high, bits) = each(
    (5, 6, 0),
    (0, 2, 1),
    (-3, 4, 3),
    (0, 256, 8),
    (0, 257, 9),
    (-1, Int.max_value(), 63),
    (-2, Int.max_value(), 64),
    (Int.min_value(), Int.max_value(), 64),
  )

  expect Interval { low, high }.bits() == bits
}
