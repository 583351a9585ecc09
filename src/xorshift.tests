import random
import ./harness

// The step, one bit at a time. A right shift brings in copies of the sign.
fn stepped(shift: Shift, x: Word) -> Word {
  var new = x
  for bit in 0..64 {
    from = if shift.is_left { bit - shift.count } else { min(bit + shift.count, 63) }
    if from >= 0 { new ^= ((x >> from) & (shift.mask >> bit) & 1) <<% bit }
  }

  new
}

// Whether two values step to the same one. They do just if the steps of some single bits xor to 0.
fn loses_something(shift: Shift) -> Bool {
  var reduced = List<Word>()
  for bit in 0..64 {
    var rest = stepped(shift, 1 <<% bit)
    for earlier in reduced {
      if u64.wrap(rest ^ earlier) < u64.wrap(rest) { rest ^= earlier }
    }

    if rest == 0 { return true }
    reduced.push(rest)
  }

  false
}

// Writes the step in one of the ways that README.md allows. The constant `k` is its count.
fn step_text(x: Str, shift: Shift, edit rng: random.Rng) -> Text {
  counts: List<Text> = ["{shift.count}", "k", "(k + 1 - 1)"]
  masks: List<Text> = ["{shift.mask}", "0x{u64.wrap(shift.mask).to_radix(16)}", "~{~shift.mask}"]
  shifted = "{x} {if shift.is_left { "<<" } else { ">>" }} {counts[rng.below(3)]}"
  mask = masks[rng.below(3)]
  terms: List<Text> = ["({shifted}) & {mask}", "{mask} & ({shifted})", shifted]
  term = terms[rng.below(if shift.mask == -1 { 3 } else { 2 })]
  if rng.chance(0.5) { "{x} ^= {term}" } else { "{x} = {x} ^ ({term})" }
}

// Takes one step from `start`, and undoes it. Returns whether it was free.
fn check_step(shift: Shift, start: Word, edit rng: random.Rng, range: Range? = none) -> Bool {
  (state, x) = if rng.chance(0.5) { ("{start}", "x") } else { ("[{start}]", "x[0]") }
  update = step_text(x, shift, edit rng)
  suffix = if range is some(Range { low, high }) { " in {low}..{high}" } else { "" }
  text = "const k = {shift.count} var x = {state}{suffix} proc p() \{ {update} }"
  harness.check_there_and_back(text, start, end: stepped(shift, start))
}

test "a xorshift step is free just when it loses nothing, however it's written" (
  shift: Shift,
  start: Word,
  seed: Int,
) {
  var rng = random.new(seed)
  expect check_step(shift, start, edit rng) == not loses_something(shift)
}

test "a xorshift step is free just when it loses nothing, for every count and with wide masks" {
  var rng = random.new(1)
  is_left = each(true, false)
  for count in 0..64 {
    for mask in [-1, 0, Int.max_value(), Int.min_value(), Int.wrap(rng.next())] {
      shift = Shift { is_left, count, mask }
      for start in [-1, Int.min_value(), Int.max_value(), Int.wrap(rng.next())] {
        expect check_step(shift, start, edit rng) == not loses_something(shift)
      }
    }
  }
}

test "a range of just the old and new values frees a xorshift step, unless their signs differ" (
  shift: Shift,
  start: Word,
  seed: Int,
) {
  var rng = random.new(seed)
  x = each(start, Int.wrap(rng.next()) >> rng.below(64))
  new = stepped(shift, x)
  if max(x, new) == Int.max_value() { return }  // No range includes it.

  is_free = check_step(shift, x, edit rng, Range { low: min(x, new), high: max(x, new) + 1 })
  if not loses_something(shift) or (shift.count > 0 and (x < 0) == (new < 0)) { expect is_free }
}

test "every value of a small range comes back, and a step without a mask is free unless two meet" {
  var rng = random.new(1)
  (low, high) = each((0, 16), (0, 11), (3, 29), (8, 16), (-1, 6), (-8, 8), (-13, -2))
  range = Range { low, high }
  for count in 0..4 {
    for mask in [-1, -4, -16, 5, 0x3a] {
      for is_left in [true, false] {
        shift = Shift { is_left, count, mask }
        starts = List.filled_by(high - low, i => low + i).filter(x => range.has(stepped(shift, x)))
        do_two_meet = Set.of(starts.map(x => stepped(shift, x))).size < starts.size
        for start in starts {
          is_free = check_step(shift, start, edit rng, range)
          if mask == -1 { expect is_free == not do_two_meet }
        }
      }
    }
  }
}

test "`run` accepts the undoing of a step on an item, however long its index is" {
  (count, mask) = each((1, -2), (13, -1), (32, -1))
  for shifts in List.filled_by(40, i => i) + [200, 240] {
    // Each shift gains brackets when it's printed.
    item = "a[n{" << 0 >> 0".repeat(shifts)}]"
    update = "{item} ^= ({item} << {count}) & {mask}"
    listing = harness.listing_of("var a = [5, 7] proc p(n) \{ {update} }")
    expect not listing.contains("push")

    both_ways = harness.run_text(listing + `sample s { p_forward(1) p_backward(1) }`)
    expect both_ways.finished().state == [[5, 7]]
  }
}
