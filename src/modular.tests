import random
import ./harness

// Writes `a * x + c` in one of the ways that README.md allows.
fn sum_text(x: Str, a: Int, c: Int, edit rng: random.Rng) -> Text {
  products: List<Text> = ["{a} * {x}", "{x} * {a}", "{x} * ({a + 1} - 1)", x]
  product = products[rng.below(if a == 1 { 4 } else { 3 })]
  sums: List<Text> = [
    "{product} + {c}",
    "{c} + {product}",
    "{product} + {c + 7} - 7",
    "{product} - 7 + {c + 7}",
    "{c + 7} + ({product} - 2 * 3) - 1",
    product,
  ]

  sums[rng.below(if c == 0 { 6 } else { 5 })]
}

// Takes one step from `start`, and undoes it.
fn check_step(a: Positive, c: Int, m: Positive, start: Int, edit rng: random.Rng) {
  (state, x) = if rng.chance(0.5) { ("{start}", "x") } else { ("[{start}]", "x[0]") }
  ending = if m.is_power_of_two() and rng.chance(0.5) { "& ({m} - 1)" } else { "% {m}" }
  update = "{x} = ({sum_text(x, a, c, edit rng)}) {ending}"
  text = "var x = {state} in 0..{m} proc p() \{ {update} }"
  is_free = harness.check_there_and_back(text, start, end: (a * start + c) % m)
  expect is_free == (a.gcd(m) == 1)
}

test "a step that wraps around is free just when a and m share no factor, however it's written" (
  a: Positive,
  c: Positive?,
  m: Positive,
  seed: Int,
) {
  var rng = random.new(seed)
  check_step(a, c else 0, m, each(0, m - 1, rng.below(m)), edit rng)
}

test "the smallest and largest steps that wrap around are free just when a and m share no factor" {
  var rng = random.new(1)
  constants = [1, 2, 3, 4, 5, 6, 8, 9, max_constant - 1, max_constant]
  for a in constants {
    for m in constants {
      for c in [0, 1, m, max_constant - 1, max_constant] {
        for start in [0, m / 2, m - 1] { check_step(a, c, m, start, edit rng) }
      }
    }
  }
}
