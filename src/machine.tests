import ./harness

// Runs the statements, and returns the items of x, y and a, in that order.
fn after(statements: Str, procedures: Str = "") -> List<Int> {
  text = "var x var y var a = [2, 0, 1] {procedures} sample s \{ {statements} }"
  harness.run_original(harness.parsed(text), turns: 100).finished().state.flat_map(items => items)
}

test "assignments and swaps store the right values" {
  expect after("x = 5 y = x * 2 x -= y a[1] ^= 7") == [-5, 10, 2, 7, 1]
  expect after("x = 3 swap x, a[2] swap a[0], a[0]") == [1, 0, 2, 0, 3]
  expect after("swap a[a[0]], a[0]") == [0, 0, 1, 0, 2]
}

test "one side of a branch runs" {
  expect after("if x \{ y = 1 } else if a[0] \{ y = 2 } else \{ y = 3 }")[1] == 2
  expect after("if x != 0 && 1 / x \{ y = 1 } if x == 0 || a[9] \{ y += 2 }")[1] == 2
}

test "loops run in order, and their bounds are worked out once" {
  expect after("for i in 1..4 \{ x = x * 10 + i }")[0] == 123
  expect after("for i in reverse 1..4 \{ x = x * 10 + i }")[0] == 321
  expect after("for i in 4..1 \{ x += 1 }")[0] == 0
  expect after("x = 3 for i in 0..x \{ x += 1 }")[0] == 6
  expect after("x = 100 while x \{ x /= 2 y += 1 }")[1] == 7
}

test "arguments are passed by value" {
  expect after("x = 4 p(x, 1)", "proc p(m, n) \{ x = 0 var t = m t -= n y = t }") == [0, 3, 2, 0, 1]
}

test "the history is a stack of words and bits" {
  expect after("push 7 push_bit 9 x = pop_bit() y = pop()") == [1, 7, 2, 0, 1]
  expect after("x = pop()") fails Fault { problem: :nothing_to_pop(:word), .. }
  expect after("push 1 x = pop_bit()") fails Fault { problem: :nothing_to_pop(:bits(1)), .. }
}

test "a narrow pop gives back what a narrow push stored" (range: Range, seed: Word) {
  value = each(range.low, range.high - 1, seed.clamp(range.low, range.high - 1))
  ends = "{range.low}..{range.high}"
  expect after("push 7 push {value} in {ends} x = pop({ends}) y = pop()")[..2] == [value, 7]
}

test "a pop has to have the width of the entry on top" {
  whole = "0x8000000000000000..0x7fffffffffffffff"
  expect after("push 1 in 0..4 x = pop(10..13) push_bit 1 y = pop(5..7)")[..2] == [11, 6]
  expect after(
    each("push 1", "push_bit 1", "push 1 in 0..4", "push 1 in 0..9", "") + " x = pop(0..8)"
  ) fails Fault { problem: :nothing_to_pop(:bits(3)), .. }
  expect after("push 1 in {each("0..8", whole)} x = {each("pop()", "pop_bit()")}") fails Fault {
    problem: :nothing_to_pop(_),
    ..,
  }
}

test "a run stops at a fault" {
  expect after("x = 1 / y") fails Fault { problem: :no_result(:divide, 0), .. }
  expect after("a[3] = 1") fails Fault { problem: :no_such_item(2, 3), .. }
  expect after("x = a[-1]") fails Fault { problem: :no_such_item(2, -1), .. }
  expect after("while x < 100 \{ x += 1 }")[0] == 100
  expect after("while x < 101 \{ x += 1 }") fails Fault { problem: :too_many_turns, .. }
}

test "only a value that's stored has to be in its variable's range" {
  expect after("var t = -2 in -2..3 t = t + 100 - 96 x = t")[0] == 2
  expect after(
    each("var t in -2..3 t += 3", "var t = 3 in -2..3", "var t in -2..3 push 3 t = pop()")
  ) fails Fault { problem: :does_not_fit(3, 3, _), .. }
  expect after("var t in -2..3 t = -3") fails Fault { problem: :does_not_fit(3, -3, _), .. }
}

test "a swap checks both sides, the first one first" {
  locals = "var t = 1 in 0..2 var u = 7 in 5..9"
  expect after("{locals} swap t, u") fails Fault { problem: :does_not_fit(3, 7, _), .. }
  expect after("{locals} swap u, t") fails Fault { problem: :does_not_fit(4, 1, _), .. }
  expect after("{locals} swap a[0], t") fails Fault { problem: :does_not_fit(3, 2, _), .. }
  expect after("{locals} swap a[1], t") == [0, 0, 2, 1, 1]
}
