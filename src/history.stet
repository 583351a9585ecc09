// The entries on the history stack, and how values are packed into them.
import ./arithmetic { Word, truth }
import ./ranges { Range }

pub type Width = word | bits(u8)

pub data Entry { width: Width, value: Word }

// How a push stores a value, and a pop reads it. A narrow one stores how far the value is above the
// start of a range.
pub type Packing = word | bit | narrow(Range)

pub fn Packing.width(self) -> Width {
  match self {
    :word => :word
    :bit => :bits(1)
    :narrow(range) => :bits(range.bits())
  }
}

// Returns none if the value is outside a narrow push's range.
pub fn Packing.pack(self, value: Word) -> Entry? {
  // The entry really fits in the bits that it's counted as, and popping it gives the value back.
  claim if result is some(entry) and entry.width is :bits(count) {
    count <= 64 and u64.wrap(entry.value) < 1 << count
  }

  claim if result is some(entry) and self is not :bit { @unpack(entry) == value }
  claim if self is :narrow(range) {
    if result is some(entry) { entry.width == :bits(range.bits()) } else { not range.has(value) }
  }

  stored = match self {
    :word => value
    :bit => truth(value != 0)
    :narrow(range) => if range.has(value) { value -% range.low } else { return none }
  }

  Entry { width: @width(), value: stored }
}

// Returns none if the entry has a different width.
pub fn Packing.unpack(self, entry: Entry) -> Word? {
  if entry.width != @width() { return none }
  if self is :narrow(range) { range.low +% entry.value } else { entry.value }
}
