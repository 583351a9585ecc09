// The range of values that a variable may be declared to keep to.
import ./arithmetic { Word }

// `high` is left out, as in a loop.
pub data Interval { low: Word, high: Word } where low < high

// The range of each variable, if it has one.
pub type Ranges = List<Interval?>

pub fn Interval.has(self, value: Word) -> Bool { @low <= value < @high }

// Says that the value is outside the range, which belongs to `owner`.
pub fn Interval.refusal(self, value: Word, owner: Str) -> Text {
  "{value} doesn't fit in {owner}, which goes from {@low} to {@high - 1}"
}
