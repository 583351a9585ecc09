import random
import ./harness

// Translates a procedure that has this body, and returns both versions' bodies, each on one line.
fn versions(body: Str, above: Str = "") -> (Text, Text) {
  listing = harness.listing_of("var x var y var z var a[4] {above} proc p(n) \{ {body} }")
  (_, some(rest)) = listing.cut_text("proc p_forward(n) \{") else panic("it's always printed")
  (forward, some(backward)) = rest.cut_text("proc p_backward(n) \{") else panic("so is this")
  (on_one_line(forward), on_one_line(backward))
}

fn on_one_line(body: Str) -> Text {
  lines = body.lines().map(line => line.cut_text("//").0.trim()).filter(line => not line.is_empty())
  lines[..lines.size - 1].join(" ")
}

test "a value that's overwritten is recorded, and steps are undone last first" {
  expect versions("x = 0 a[n] = x") == ("push x x = 0 push a[n] a[n] = x", "a[n] = pop() x = pop()")
}

table Inverted | update: Str                | undo: Str {
  add          | "x += y * z"               | "x -= y * z"
  subtract     | "a[x] -= n"                | "a[x] += n"
  xor          | "x ^= a[y]"                | "x ^= a[y]"
  negate       | "x = -x"                   | "x = -x"
  complement   | "x = ~x"                   | "x = ~x"
  on_the_right | "x = y + x"                | "x -= y"
  reflect      | "x = n - x"                | "x = n - x"
  odd_factor   | "x *= 3"                   | "x *= -6148914691236517205"
  chain        | "x = (-1 * x + y) ^ n"     | "x = ((x ^ n) - y) * -1"
  neighbor     | "a[n] += a[n - 1]"         | "a[n] -= a[n - 1]"
  neighbors    | "a[n + 1] += a[n - 1]"     | "a[n + 1] -= a[n - 1]"
  fixed_items  | "a[0] += a[1]"             | "a[0] -= a[1]"
  from_the_end | "a[n - y] += a[n - 1 - y]" | "a[n - y] -= a[n - 1 - y]"
  mirrored     | "a[3 - n] ^= a[2 - n]"     | "a[3 - n] ^= a[2 - n]"
  respelled    | "a[0] = a[0x0] + 1"        | "a[0] -= 1"
  reordered    | "a[n + 1] = a[1 + n] - y"  | "a[n + 1] += y"
}

test "an update that arithmetic can undo records nothing" {
  case = each(Inverted.all)
  expect versions(case.update) == (case.update, case.undo)
}

// None of these is `a[n]` or `x`, whatever the variables hold.
table Other | text: Str {
  number    | "7"
  parameter | "n"
  lossy     | "y / 2 * z % 5"
  logical   | "!y || z < n"
  above     | "a[n + 1]"
  below     | "a[n - 2] & a[n - 1]"
  added_to  | "a[1 + n]"
  in_steps  | "a[2 + (n + 1) - 1]"
}

type Undoable =
  | negate
  | complement
  | odd_factor(Word)
  | left(Joining, Other)
  | right(Joining, Other)

table Joining | symbol: Str {
  add         | "+"
  subtract    | "-"
  xor         | "^"
}

// What stands before and after the update.
table Setting   | before: Str                                | after: Str {
  alone         | ""                                         | ""
  in_branch     | `if y < z { `                              | ` }`
  in_else       | `if y { } else if z { `                    | ` }`
  in_loops      | `for i in 0..y { for j in reverse i..3 { ` | ` } }`
  beside_local  | "var t = y / 2 "                           | " z += t"
  beside_others | "swap y, z y ^= x "                        | " z -= a[n]"
}

test "any chain of operations that arithmetic can undo records nothing, wherever it is" (
  steps: List<Undoable>,
  last: (Joining, Other),
  is_item: Bool,
  setting: Setting,
) {
  target = if is_item { "a[n]" } else { "x" }
  var value: Text = target
  for step in steps.first_items(50) {
    value = match step {
      :negate => "- {value}"
      :complement => "~{value}"
      :odd_factor(factor) => "({value} * {factor | 1})"
      :left(joining, other) => "(({other.text}) {joining.symbol} {value})"
      :right(joining, other) => "({value} {joining.symbol} ({other.text}))"
    }
  }

  updates = "{target} = {value} {target} {last.0.symbol}= {last.1.text}"
  (forward, backward) = versions(setting.before + updates + setting.after)
  expect not forward.contains("push") and not backward.contains("pop")
}

table Sign | symbol: Str | factor: Int {
  plus     | "+"         | 1
  minus    | "-"         | -1
}

// The part of an index that isn't constant is a sum of these.
table Varying | text: Str {
  parameter   | "n"
  global      | "y"
  product     | "z * 8"
  own_array   | "a[y]"
}

// Writes the sum with constants anywhere in it, which come to `offset`. The constant `two` is 2.
fn index_text(sum: [(Sign, Varying)], offset: Int, edit rng: random.Rng) -> Text {
  constants: List<(Text, Int)> = [("1", 1), ("0x3", 3), ("two", 2), ("2 * two", 4), ("-1", -1)]
  var terms = sum.map(((sign, varying)) => " {sign.symbol} {varying.text}"), rest = offset
  for _ in 0..rng.below(3) {
    (text, value) = constants[rng.below(constants.size)]
    sign = Sign.all[rng.below(2)]
    terms.insert(rng.below(terms.size + 1), " {sign.symbol} {text}")
    rest -= sign.factor * value
  }

  if rest != 0 { terms.insert(rng.below(terms.size + 1), " + {rest}") }
  whole = terms.join("")
  whole.strip_prefix(" + ") else "0{whole}"
}

type Offset = Int where -2 <= it <= 2

test "an update of an item is inverted just when it loses nothing, wherever its constants are" (
  sum: List<(Sign, Varying)>,
  target: Offset,
  other: Offset,
  seed: Int,
) {
  var rng = random.new(seed)
  written = index_text(sum.first_items(4), target, edit rng)
  respelled = index_text(sum.first_items(4), target, edit rng)
  added = index_text(sum.first_items(4), other, edit rng)

  // Adding an item to itself loses its top bit.
  update = each("a[{written}] += a[{added}]", "a[{written}] = a[{added}] + a[{respelled}]")
  (forward, _) = versions(update, "const two = 2")
  expect forward.contains("push a[") == (other == target)
}

test "an update that may lose something is recorded" {
  update = each(
    "x *= 2",
    "x *= y",
    "x /= 3",
    "x %= 5",
    "x &= y",
    "x |= 1",
    "x <<= 1",
    "x >>= 1",
    "x = !x",
    "x += x",
    "x -= x",
    "x ^= x",
    "x += a[x]",
    "x = x < y",
    "x = y",
  )

  expect versions(update) == ("push x {update}", "x = pop()")
}

test "an update is recorded if its other operand may be the same item" {
  update = each(
    "a[n] -= a[y]",
    "a[n] -= a[0]",
    "a[n] -= a[n + 0]",
    "a[n] -= a[1 + n - 1]",
    "a[n] -= a[1 - n]",
    "a[n] -= a[a[n]]",
    "a[n] = a[y] + 1",
  )
  expect versions(update) == ("push a[n] {update}", "a[n] = pop()")
}

expect versions("swap x, a[n]") == ("swap x, a[n]", "swap x, a[n]")

test "an index that its statement can change is recorded" {
  expect versions("swap x, a[x]")
    == ("var index = x swap x, a[index] push index", "var index = pop() swap x, a[index]")
}

test "an update whose index reads its own array records only the index" {
  expect versions("a[a[0]] = a[a[0]] + 1")
    == ("var index = a[0] a[index] += 1 push index", "var index = pop() a[index] -= 1")
  expect versions("a[a[0]] ^= a[a[0] - 1]").1 == "var index = pop() a[index] ^= a[index - 1]"
}

test "a choice is tested again if the branch can't change what the condition reads" {
  expect versions(`if x < n { swap y, z }`) == (`if x < n { swap y, z }`, `if x < n { swap y, z }`)
}

test "a choice is recorded if either side can change what the condition reads" {
  expect versions(`if x < n { swap x, y }`)
    == (`if x < n { swap x, y push_bit 1 } else { push_bit 0 }`, `if pop_bit() { swap x, y }`)

  body = each(
    `if a[x] { } else { swap x, y }`,
    `if a[0] { swap a[n], y }`,
    `if x { for i in 0..n { if y { swap x, z } } }`,
    `if x { outer() }`,
  )

  expect versions(body, `proc inner() { x = 1 } proc outer() { inner() }`).1
    .starts_with("if pop_bit()")
}

test "a for loop runs the other way, and records only a bound that it can change" {
  expect versions(`for i in x..n { swap a[i], y }`).1 == `for i in reverse x..n { swap a[i], y }`
  expect versions(`for i in reverse x..y { swap a[i], y }`)
    == (
      `var end = y for i in reverse x..end { swap a[i], y } push end`,
      `for i in x..pop() { swap a[i], y }`,
    )
}

test "a while loop records its number of turns" {
  expect versions(`while x { swap x, y }`)
    == (
      `var turns = 0 while x { swap x, y turns += 1 } push turns`,
      `for turn in reverse 0..pop() { swap x, y }`,
    )
}

test "an argument is recorded only if the call can change it" {
  expect versions("q(x + 1, y)", `proc q(i, j) { swap a[i + j], y }`)
    == ("var j = y q_forward(x + 1, j) push j", "q_backward(x + 1, pop())")
}

test "a local is worked out again if it can be, and recorded if it can't" {
  expect versions("var t = x + n y += t") == ("var t = x + n y += t", "var t = x + n y -= t")
  expect versions("var t = x / 2 x -= t") == ("var t = x / 2 x -= t push t", "var t = pop() x += t")
}

test "a local or an argument that the backward version doesn't use isn't recorded" {
  expect versions("var t = x / 2 x = t / 2") == ("var t = x / 2 push x x = t / 2", "x = pop()")
  expect versions("q(x / 2)", `proc q(i) { x = i }`) == ("q_forward(x / 2)", "q_backward(0)")
}

test "a search records its choices and its answer, but not the answers along the way" {
  (forward, backward) =
    versions(`var t = 0 y += 1 for i in 1..4 { if a[i] < a[t] { t = i } } a[t] += 1`)
  expect forward.ends_with(`{ t = i push_bit 1 } else { push_bit 0 } } a[t] += 1 push t`)
  expect backward == `var t = pop() a[t] -= 1 for i in reverse 1..4 { if pop_bit() { } } y -= 1`
}

test "a choice is recorded even if all that the branch changes is a local that it tests" {
  expect versions(`var t = x if t { t = 0 }`)
    == (`var t = x if t { t = 0 push_bit 1 } else { push_bit 0 }`, `if pop_bit() { }`)
}

test "steps that only work out a local aren't undone" {
  steps = `var t = 0 var u = x for i in 0..n { if a[i] { t /= 2 swap t, u } } y += t`
  expect versions(steps) == ("{steps} push t", "var t = pop() y -= t")
}

test "steps that only work out a local aren't undone inside four loops" {
  loops = `for i in 0..n { for j in 0..n { for k in 0..n { for l in 0..n { t = t / 2 + a[l] } } } }`
  expect versions("var t = 0 {loops} y += t").1 == "var t = pop() y -= t"
}

// A # stands for the depth. Undoing a turn of the last two needs a local that's declared outside
// it.
table Loop  | start: Str                              | end: Str {
  counted   | `for i# in 0..n { `                     | ` }`
  in_branch | `if z { for i# in reverse 0..n { `      | ` } }`
  searching | `var i# = n while i# { `                | ` i# /= 2 }`
  stepping  | `var i# = 0 while i# < n { a[i#] += 1 ` | ` i# += 1 }`
  halving   | `var u# = y for i# in 0..n { u# /= 2 `  | ` x += u# }`
}

fn check_recorded_once(loops: [Loop]) {
  var nest = "best = best / 2 + a[n]"
  for depth, kind in loops {
    nest = (kind.start + nest + kind.end).replace("#", "{depth}")
  }

  (forward, _) = versions("var best = 0 {nest} y += best")
  expect forward.count("push best") == 1 and forward.ends_with("push best")
}

test "a local that undoing no loop needs is recorded once, however the loops nest" (
  loops: List<Loop>,
) {
  check_recorded_once(loops.first_items(50))
}

test "a local in 50 nested loops is recorded once, and the tries at each loop don't multiply" {
  check_recorded_once(List.filled(50, each(Loop.all)))
}

test "a loop restores only the locals that undoing a turn uses" {
  expect versions(`var t = x var u = y for i in 0..n { a[i] += t t /= 2 u /= 2 }`).1
    == `var t = pop() for i in reverse 0..n { t = pop() a[i] -= t }`
}

test "a local is restored if undoing an earlier step uses it" {
  expect versions("var t = x / 2 x -= t t = 0")
    == ("var t = x / 2 x -= t push t t = 0", "var t = 0 t = pop() x += t")
  expect versions("var t = x / 2 x -= t t /= 2")
    == ("var t = x / 2 x -= t push t t /= 2 push t", "var t = pop() t = pop() x += t")
}

test "a value that a condition has just given isn't recorded" {
  expect versions(`if x == n { x = 1 }`).1 == `if pop_bit() { x = n }`
  expect versions(`if !a[n] && y { a[n] = 1 }`).1 == `if pop_bit() { a[n] = 0 }`
  expect versions(`if x != 2 || y { } else { x = 1 }`).1 == `if pop_bit() { } else { x = 2 }`
  expect versions(`if x == 2 || y { x = 1 }`).1 == `if pop_bit() { x = pop() }`
}

test "a value that has a copy isn't recorded" {
  expect versions("y = x x = n") == ("push y y = x x = n", "x = y y = pop()")
  expect versions("y = x + 1 x = n").1 == "x = y - 1 y = pop()"
  expect versions("var t = x x = y y = t") == ("var t = x x = y y = t", "var t = y y = x x = t")
}

test "an equation is carried through an update that can be undone" {
  expect versions("var t = x % 4 x += 1 a[t] += n").1 == "var t = (x - 1) % 4 a[t] -= n x -= 1"
  expect versions("y = x x += n y *= -1 x = 0").1 == "x = y * -1 + n y *= -1 x -= n y = pop()"
  expect versions("var t = a[n] a[y] += 1 z += t").1 == "var t = pop() z -= t a[y] -= 1"
  expect versions("var t = x {"x += 1 ".repeat(40)} y += t").1.starts_with("var t = pop()")
}

test "a copy doesn't count once it may have changed" {
  expect versions("y = x swap y, z x = 0").1 == "x = pop() swap y, z y = pop()"
  expect versions("a[n] = x a[y] = 0 x = 0").1 == "x = pop() a[y] = pop() a[n] = pop()"
  expect versions(`x = 0 for i in 0..n { x = i }`).1
    == `for i in reverse 0..n { x = pop() } x = pop()`
}

test "a copy in a local isn't used if the local would then have to be restored" {
  expect versions(`var t = x x = 0 while t > 9 { t /= 10 } y += t`).1
    == "var t = pop() y -= t x = pop()"
}

test "a variable that has a range is recorded in that range" {
  expect versions("r = n b[n] /= 2", "var r in -3..4 var b[4] in 0..2")
    == ("push r in -3..4 r = n push b[n] in 0..2 b[n] /= 2", "b[n] = pop(0..2) r = pop(-3..4)")
  expect versions("var t = x / 2 in 0..9 x -= t")
    == ("var t = x / 2 in 0..9 x -= t push t in 0..9", "var t = pop(0..9) in 0..9 x += t")
}

test "a variable that can have only one value isn't recorded" {
  expect versions("r = n", "var r = 5 in 5..6") == ("r = n", "r = 5")
  expect versions("var t = x / 2 in 5..6 x -= t")
    == ("var t = x / 2 in 5..6 x -= t", "var t = 5 in 5..6 x += t")
}

test "an unchanged copy is recorded in the range of what it copies" {
  expect versions("var t = b[n] b[n] = 0", "var b[4] in -3..4")
    == ("var t = b[n] b[n] = 0 push t in -3..4", "var t = pop(-3..4) b[n] = t")
  expect versions("var t = r r = n", "var r = 5 in 5..6") == ("var t = r r = n", "var t = 5 r = t")
}

test "a local with a range of its own, an argument and an index don't take their source's range" {
  above = `var r in 0..2 var b[4] in 0..4`
  expect versions("var t = r in 0..9 r = n", above).1 == "var t = pop(0..9) in 0..9 r = t"
  expect versions("var t = r in 5..9 r = n", above).1 == "var t = pop(5..9) in 5..9 r = t"
  expect versions("var t = x x = n", above).1 == "var t = pop() x = t"
  expect versions("add(r)", above + ` proc add(i) { r -= i }`).1 == "add_backward(pop())"
  expect versions("swap r, b[r]", above).1 == "var index = pop() swap r, b[index]"
  expect versions("b[b[0]] += 1", above).1 == "var index = pop() b[index] -= 1"
}

test "a range costs nothing where nothing was recorded" {
  update = each("r += n", "r *= 3", "swap r, x", `if r == 0 { r = 1 }`, "var t = r in 0..9 t /= 2")
  expect not versions(update, "var r in 0..9").0.contains("push ")
}

const rings = "const m = 10 var r in 0..m var b[4] in 0..m var byte in 0..256 var s = 1 in 1..7"

table Wrapping | update: Str                     | undo: Str {
  ahead        | "r = (r + 1) % m"               | "r = (r + 9) % m"
  behind       | "r = (r + m - 1) % m"           | "r = (r + 1) % m"
  item         | "b[n + 1] = (3 + b[1 + n]) % m" | "b[n + 1] = (b[n + 1] + 7) % m"
  scaled       | "s = s * 3 % 7"                 | "s = s * 5 % 7"
  masked       | "byte = (5 * byte + 3) & 255"   | "byte = ((byte + 253) * 205) & 255"
  bare         | "r %= 16"                       | "r %= 16"
}

test "a step that wraps around is undone by arithmetic" {
  case = each(Wrapping.all)
  expect versions(case.update, rings) == (case.update, case.undo)
}

test "a step that wraps around is undone by arithmetic on a local, and in preference to a copy" {
  expect versions("var t = n in 0..4 x += t t = (t + 1) & 3 y += t").1
    == "var t = pop(0..4) in 0..4 y -= t t = (t + 3) & 3 x -= t"
  expect versions("var t = r r = (r + 1) % m", rings).1 == "r = (r + 9) % m"
  expect versions("b[b[0]] = (b[b[0]] + 1) % m", rings).1
    == "var index = pop() b[index] = (b[index] + 9) % m"
}

test "a step that wraps around is recorded if it may lose something, or overflow" {
  update = each(
    "x = (x + 1) % m",
    "r = r * 2 % m",
    "r = r * 0 % m",
    "r = (r + 1) % 9",
    "r = (r - 1) % m",
    "r = (r + n) % m",
    "r = r * n % m",
    "r = (r + r) % m",
    "r = (s + 1) % m",
    "r = (r + 1) & 14",
    "r = (r + 1) & 16",
    "r = (r + 1) % 0",
    "r = (r + 1) % 0x80000001",
    "r = (r + 1) & 0xffffffff",
    "r = (r + 0x80000001) % m",
    "r = r * 0x80000001 % m",
    "b[n] = (b[y] + 1) % m",
    "signed = (signed + 1) % m",
  )

  expect versions(update, "{rings} var signed in -1..5").0.starts_with("push ")
}

test "a step that wraps around doesn't make another update cost anything" {
  long = "x{" + z".repeat(40)}"
  expect versions("y = {long} r = (r + 1) % m x = 0", rings).0.count("push") == 1
}

test "an update still recalls from a local that a step freed by a range no longer needs" {
  step = each("r = (r + 1) % m", "r ^= r >> 2")
  above = "{rings} proc q(i) \{ if r == i \{ {step} } }"
  (forward, backward) = versions(`var t = n / 2 t /= 2 q(t) if x == t { x = 1 }`, above)
  expect forward.count("push ") == 1 and forward.ends_with("push t")
  expect backward.starts_with(`var t = pop() if pop_bit() { x = t }`)
}

test "a local isn't recorded if only a step that a range frees would have needed it" {
  above = rings + ` proc q(i) { if r == i { r = (r + 1) % m } }`
  expect versions("var t = n / 2 t /= 2 q(t) t /= 2", above).1 == "q_backward(0)"
}

table Xorshift | update: Str                   | undo: Str {
  left         | "x ^= x << 32"                | "x ^= x << 32"
  two_rounds   | "x ^= x << 22"                | "x ^= (x ^ (x << 22)) << 22"
  right        | "x ^= (x >> 8) & 255"         | "x ^= (x >> 8) & 0xff"
  mask_first   | "x ^= 60 & (x << 2)"          | "x ^= ((x ^ ((x << 2) & 0x3c)) << 2) & 0x3c"
  item         | "a[n + 1] ^= a[1 + n] << 40"  | "a[n + 1] ^= a[n + 1] << 40"
  worked_out   | "x ^= (x << (4 * 8)) & ~0xff" | "x ^= (x << 32) & 0xffffffffffffff00"
  no_change    | "x ^= (x << 0) & 0"           | "x = x"
}

test "a xorshift step is undone by arithmetic" {
  case = each(Xorshift.all)
  expect versions(case.update) == (case.update, case.undo)
}

test "a xorshift step is undone by arithmetic on a local, and in preference to a copy" {
  expect versions("var t = n x += t t ^= t << 32 y += t")
    == ("var t = n x += t t ^= t << 32 y += t push t", "var t = pop() y -= t t ^= t << 32 x -= t")
  expect versions("var t = x x ^= x << 32") == ("var t = x x ^= x << 32", "x ^= x << 32")
}

test "a xorshift step that loses something is recorded" {
  update = each("x ^= x >> 7", "x ^= (x >> 7) & -2", "x ^= x << 0", "x ^= (x >> 0) & 1")
  expect versions(update) == ("push x {update}", "x = pop()")
}

test "a right shift needs no mask if a range settles the sign" {
  ranges = "var u in 0..0x100000000 var b[4] in 0..1000 var signed in -1..1000"
  expect versions("u ^= u >> 17", ranges) == ("u ^= u >> 17", "u ^= u >> 17")
  expect versions("b[n] ^= b[n] >> 4", ranges).1 == "b[n] ^= (b[n] ^ (b[n] >> 4)) >> 4"
  expect versions("var t = n in 0..256 x += t t ^= t >> 4 y += t").1
    == "var t = pop(0..256) in 0..256 y -= t t ^= t >> 4 x -= t"
  expect versions("signed ^= signed >> 4", ranges)
    == ("push signed in -1..1000 signed ^= signed >> 4", "signed = pop(-1..1000)")
}

test "a long index goes in a local only where undoing would repeat it too often" {
  long = "n{" + y".repeat(99)}"
  expect versions("a[{long}] ^= a[{long}] << 1").0 == "var index = {long} a[index] ^= a[index] << 1"
  expect versions("a[{long}] ^= a[{long}] << 13").0 == "a[{long}] ^= a[{long}] << 13"
  expect versions("a[{long}] ^= a[{long}] >> 1").0 == "push a[{long}] a[{long}] ^= a[{long}] >> 1"
  expect versions("a[a[0]] ^= a[a[0]] << 32").1 == "var index = pop() a[index] ^= a[index] << 32"
}

test "an index may have 36 parts before it goes in a local, and its brackets count" {
  longest = each("n{" + y".repeat(35)}", "n{" + (y)".repeat(17)} + y")
  expect versions("a[{longest}] ^= a[{longest}] << 1").0.starts_with("a[")
  expect versions("a[{longest} + y] ^= a[{longest} + y] << 1").0.starts_with("var index = ")
}

test "an update that only looks like a xorshift step is recorded" {
  update = each(
    "x ^= x << n",
    "x ^= x << y",
    "x ^= x << 64",
    "x ^= x << -1",
    "x ^= x << (1 / 0)",
    "x ^= (x << 3) & n",
    "x ^= y & (x << 3)",
    "x ^= (x << 3) & 255 & 63",
    "x ^= (x << 3) | 1",
    "x ^= (x + 1) << 3",
    "x ^= x * 8",
    "x |= x << 3",
    "x = (x << 3) ^ x",
    "x = y ^ (x << 3)",
  )

  expect versions(update) == ("push x {update}", "x = pop()")
  expect versions("a[n] ^= a[y] << 3").1 == "a[n] = pop()"
}

test "a procedure can't use the history itself" {
  body = each(
    "push 1",
    "x = pop()",
    `if pop_bit() {}`,
    `for i in 0..pop() {}`,
    "var t = pop()",
    "push 1 in 0..2",
    "x = pop(0..2)",
  )
  expect versions(body) fails UsesHistory { .. }
}
