// Compares what each statement records in two programs that differ in one way. The programs are
// dense in what decides that, which the generator's seldom are: locals that change, the copies and
// conditions that tie them to the state, and steps that a range makes free.
import random
import ./harness { parsed, run_forward }
import ./model

// In these, # stands for a local and $ for a variable or an item of the state. Each of them keeps
// every variable within 0..4, apart from `total`.
const steps: List<Text> = [
  "# = 3 - #",
  "# ^= 1",
  "# /= 2",
  "# = (# + 1) % 4",
  "# = $",
  "# ^= $",
  "swap t, u",
  "$ = #",
  "$ = id",
  "$ = ($ + 1) % 4",
  "$ ^= $ >> 1",
  "swap $, #",
  "total += #",
  `if $ == # { $ = id }`,
  `if $ == # { $ = ($ + 1) & 3 }`,
  `if $ == # { $ ^= $ >> 1 }`,
  `if 1 { var was = $ $ = id }`,
  `if 1 { var was = # # /= 2 total += was }`,
  "pass(#)",
]

// An @ stands for the block's depth.
const openings: List<Text> = [`for i@ in 0..2 { `, `if id { `, `var n@ = id while n@ { n@ /= 2 `]

const state: List<Text> = ["turn", "owner", "slots[id]"]

fn pick(choices: [Text], edit rng: random.Rng) -> Text { choices[rng.below(choices.size)] }

fn block(depth: Int, edit rng: random.Rng) -> Text {
  var text = ""
  for _ in 0..rng.between(1, 6) {
    if depth > 0 and rng.chance(0.15) {
      opening = pick(openings, edit rng).replace("@", "{depth}")
      text.add("if 1 \{ {opening}\n{block(depth - 1, edit rng)}} }\n")
    } else {
      (local, target) = (pick(["t", "t", "u"], edit rng), pick(state, edit rng))
      text.add("{pick(steps, edit rng).replace("#", local).replace("$", target)}\n")
    }
  }

  text
}

const range = " in 0..4"

// Each variable that can have a range has one.
fn dense_program(edit rng: random.Rng) -> Text {
  """
    var turn{range} var owner{range} var slots[4]{range} var total
    proc pass(port) \{ if turn == port \{ turn = (turn + 1) % 4 } }
    proc p(id) \{
      var t = id{range} var u = 3 - id{range}
      {block(2, edit rng)}{block(2, edit rng)}
    }
    sample s \{ for k in 0..8 \{ p(k * 3 / 2 % 4) } }
    """
}

fn costs(source: Str) -> Map<Size, Int> { run_forward(parsed(source)).finished().costs() }

// Spaces keep each statement at its offset.
fn blank(text: Str) -> Text { " ".repeat(text.size) }

// Takes the ranges away one at a time, in any order.
fn check_each_range(seed: Int) {
  var rng = random.new(seed)
  var source = dense_program(edit rng)
  var offsets = List.filled_by(source.size, at => at).filter(at => source[at..].starts_with(range))
  rng.shuffle(edit offsets)
  for start in offsets {
    with_it = costs(source)
    source = "{source[..start]}{blank(range)}{source[start + range.size..]}"
    without_it = costs(source)
    for at, bits in with_it { expect bits <= (without_it.get(at) else 0) }
  }
}

test "one more range makes no statement cost more, whichever others there are" (seed: Int) {
  check_each_range(seed)
}

test "nor does it in 1,000 fixed programs" {
  set_time_limit(120s)
  for seed in 0..1000 { check_each_range(seed) }
}

test "a copy that's never changed costs just what it would with its source's range" (seed: Int) {
  var rng = random.new(seed)
  var bare = dense_program(edit rng)
  var ranged = copy bare
  for source in state {
    bare = bare.replace("var was = {source}", "var was = {source}{blank(range)}")
    ranged = ranged.replace("var was = {source}", "var was = {source}{range}")
  }

  expect costs(bare) == costs(ranged)
}

// Each of these holds on to what # was, while that's overwritten.
table Holder | text: Str                                   | is_narrow: Bool {
  unread     | "var was = # # = low"                       | true
  added      | "var was = (#) total += was # = low"        | true
  in_branch  | `var was = # if total { # = low }`          | true
  copied     | "var was = # var again = was total += again # = low" | true
  worked_out | "var was = # + 0 # = low"                   | false
  changed    | "var was = # total += was was += 1 # = low" | false
  swapped    | "var was = # swap was, total # = low"       | false
  bound      | `for i in #..low { # = low }`               | false
}

test "such a copy takes its source's bits, and any other local takes a word" (one: Int, two: Int) {
  if one == two { return }
  (low, high) = (min(one, two), max(one, two))
  holder = each(Holder.all)
  above = """
    const low = {low} const high = {high} var total
    var x = high - 1 in low..high var a = [high - 1, high - 1] in low..high
    sample s \{ var t = low in low..high swap t, a[0]
    """

  source = "{above} {holder.text.replace("#", each("x", "a[1]", "t"))} }"
  bits = if holder.is_narrow { model.bits_for(low, high) } else { 64 }
  expect (costs(source).get(above.size + 1) else 0) == bits
}

// These change only their own locals, and make no choice that's recorded. A # stands for a call.
const idle_bodies: List<Text> = [
  "",
  "var ok = v in 0..1000",
  "var w = v + turn w /= 2 # #",
  `var w = v while w { w /= 2 # }`,
  `for i in 0..v { # }`,
  `if v == owner { # } else { var w = slots[v] }`,
]

// Where a caller might call one. Each could have had a local, a bound or a count to record.
const idle_uses: List<Text> = [
  "#(t)",
  `if 1 { var w = u while w { w /= 2 #(w) } }`,
  `for j in 0..t { #(u) }`,
  `if t < u { #(owner) }`,
]

test "calling a procedure that has nothing to undo changes no statement's cost" (seed: Int) {
  var rng = random.new(seed), idle = "proc idle0(v) \{}\n"
  for level in 1..4 {
    body = pick(idle_bodies, edit rng).replace("#", "idle{rng.below(level)}(v)")
    idle.add("proc idle{level}(v) \{ {body} }\n")
  }

  var calling = "", bare = ""
  for line in dense_program(edit rng).replace("proc p(", "{idle}proc p(").lines() {
    is_in_p = calling.contains("var u") and not line.starts_with("sample")
    use = pick(idle_uses, edit rng).replace("#", "idle{rng.below(4)}")
    extra: Text = if is_in_p and rng.chance(0.3) { use } else { "" }
    calling.add("{extra} {line}\n")
    bare.add("{blank(extra)} {line}\n")
  }

  expect costs(calling) == costs(bare)
}
