// Compares what each statement records in two programs that differ in one way. Most of the programs
// are dense in what decides that, which the generator's seldom are: locals that change, the copies
// and conditions that tie them to the state, and steps that a range makes free.
//
// In the pieces of text here, a word in capitals is filled in.
import random
import ./generator
import ./harness { parsed, run_forward }
import ./model
import ./syntax { Program, Variable }

// STATE is a variable or an item of the state. Each step keeps every variable within 0..4, apart
// from `total`.
const steps: List<Text> = [
  "LOCAL = 3 - LOCAL",
  "LOCAL ^= 1",
  "LOCAL /= 2",
  "LOCAL = (LOCAL + 1) % 4",
  "LOCAL = STATE",
  "LOCAL ^= STATE",
  "swap t, u",
  "STATE = LOCAL",
  "STATE = id",
  "STATE = (STATE + 1) % 4",
  "STATE ^= STATE >> 1",
  "swap STATE, LOCAL",
  "total += LOCAL",
  `if STATE == LOCAL { STATE = id }`,
  `if STATE == LOCAL { STATE = (STATE + 1) & 3 }`,
  `if STATE == LOCAL { STATE ^= STATE >> 1 }`,
  `if 1 { var was = STATE STATE = id }`,
  `if 1 { var was = LOCAL LOCAL /= 2 total += was }`,
  "pass(LOCAL)",
]

// DEPTH tells a block's variables from those of the blocks around it.
const openings: List<Text> = [
  `for i_DEPTH in 0..2 { `,
  `if id { `,
  `var n_DEPTH = id while n_DEPTH { n_DEPTH /= 2 `,
]

const state: List<Text> = ["turn", "owner", "slots[id]"]

fn pick(choices: [Text], edit rng: random.Rng) -> Text { choices[rng.below(choices.size)] }

fn block(depth: Int, edit rng: random.Rng) -> Text {
  var text = ""
  for _ in 0..rng.between(1, 6) {
    if depth > 0 and rng.chance(0.15) {
      opening = pick(openings, edit rng).replace("DEPTH", "{depth}")
      text.add("if 1 \{ {opening}\n{block(depth - 1, edit rng)}} }\n")
    } else {
      (local, target) = (pick(["t", "t", "u"], edit rng), pick(state, edit rng))
      text.add("{pick(steps, edit rng).replace("LOCAL", local).replace("STATE", target)}\n")
    }
  }

  text
}

const range = " in 0..4"

// Each variable that can have a range has one.
fn dense_program(edit rng: random.Rng) -> Text {
  """
    var turn{range} var owner{range} var slots[4]{range} var total
    proc pass(port) \{ if turn == port \{ turn = (turn + 1) % 4 } }
    proc p(id) \{
      var t = id{range} var u = 3 - id{range}
      {block(2, edit rng)}{block(2, edit rng)}
    }
    sample s \{ for k in 0..8 \{ p(k * 3 / 2 % 4) } }
    """
}

fn costs(source: Str) -> Map<Size, Int> { run_forward(parsed(source)).finished().costs() }

// Spaces keep each statement at its offset.
fn blank(text: Str) -> Text { " ".repeat(text.size) }

// Takes the ranges away one at a time, in any order.
fn check_each_range(seed: Int) {
  var rng = random.new(seed)
  var source = dense_program(edit rng)
  var offsets = List.filled_by(source.size, at => at).filter(at => source[at..].starts_with(range))
  rng.shuffle(edit offsets)
  for start in offsets {
    with_it = costs(source)
    source = "{source[..start]}{blank(range)}{source[start + range.size..]}"
    without_it = costs(source)
    for at, bits in with_it { expect bits <= (without_it.get(at) else 0) }
  }
}

test "declaring ranges makes no statement of a made-up program cost more" (seed: Int) {
  program = parsed(generator.program(seed).only_calling().with_ranges().source())
  variables = program.variables.map(variable => Variable { ..variable, range: none })

  // If there's a fault, both stop at the same statement.
  without = run_forward(Program { ..program, variables }).costs()
  for at, bits in run_forward(program).costs() { expect bits <= (without.get(at) else 0) }
}

test "one more range makes no statement cost more, whichever others there are" (seed: Int) {
  check_each_range(seed)
}

test "one more range makes no statement cost more, in 1,000 fixed programs" {
  set_time_limit(120s)
  for seed in 0..1000 { check_each_range(seed) }
}

test "a copy that's never changed costs just what it would with its source's range" (seed: Int) {
  var rng = random.new(seed)
  var bare = dense_program(edit rng)
  var ranged = copy bare
  for source in state {
    bare = bare.replace("var was = {source}", "var was = {source}{blank(range)}")
    ranged = ranged.replace("var was = {source}", "var was = {source}{range}")
  }

  expect costs(bare) == costs(ranged)
}

// Each of these holds on to what SOURCE was, while that's overwritten.
table Holder | text: Str                                       | is_narrow: Bool {
  unread     | "var was = SOURCE SOURCE = low"                 | true
  added      | "var was = (SOURCE) total += was SOURCE = low"  | true
  in_branch  | `var was = SOURCE if total { SOURCE = low }`    | true
  copied     | "var was = SOURCE var again = was total += again SOURCE = low" | true
  worked_out | "var was = SOURCE + 0 SOURCE = low"             | false
  changed    | "var was = SOURCE total += was was += 1 SOURCE = low" | false
  swapped    | "var was = SOURCE swap was, total SOURCE = low" | false
  bound      | `for i in SOURCE..low { SOURCE = low }`         | false
}

test "an unchanged copy takes its source's bits, and any other local takes a word" (
  one: Int,
  two: Int,
) {
  if one == two { return }
  (low, high) = (min(one, two), max(one, two))
  holder = each(Holder.all)
  above = """
    const low = {low} const high = {high} var total
    var x = high - 1 in low..high var a = [high - 1, high - 1] in low..high
    sample s \{ var t = low in low..high swap t, a[0]
    """

  source = "{above} {holder.text.replace("SOURCE", each("x", "a[1]", "t"))} }"
  bits = if holder.is_narrow { model.bits_for(low, high) } else { 64 }
  expect (costs(source).get(above.size + 1) else 0) == bits
}

// These change only their own locals, and make no choice that's recorded. Each IDLE is another such
// procedure.
const idle_bodies: List<Text> = [
  "",
  "var ok = v in 0..1000",
  "var w = v + turn w /= 2 IDLE(v) IDLE(v)",
  `var w = v while w { w /= 2 IDLE(v) }`,
  `for i in 0..v { IDLE(v) }`,
  `if v == owner { IDLE(v) } else { var w = slots[v] }`,
]

// Where a caller might call one. Each could have had a local, a bound or a count to record.
const idle_uses: List<Text> = [
  "IDLE(t)",
  `if 1 { var w = u while w { w /= 2 IDLE(w) } }`,
  `for j in 0..t { IDLE(u) }`,
  `if t < u { IDLE(owner) }`,
]

test "calling a procedure that has nothing to undo changes no statement's cost" (seed: Int) {
  var rng = random.new(seed), idle = "proc idle0(v) \{}\n"
  for level in 1..4 {
    body = pick(idle_bodies, edit rng).replace("IDLE", "idle{rng.below(level)}")
    idle.add("proc idle{level}(v) \{ {body} }\n")
  }

  var calling = "", bare = ""
  for line in dense_program(edit rng).replace("proc p(", "{idle}proc p(").lines() {
    is_in_p = calling.contains("var u") and not line.starts_with("sample")
    use = pick(idle_uses, edit rng).replace("IDLE", "idle{rng.below(4)}")
    extra: Text = if is_in_p and rng.chance(0.3) { use } else { "" }
    calling.add("{extra} {line}\n")
    bare.add("{blank(extra)} {line}\n")
  }

  expect costs(calling) == costs(bare)
}
