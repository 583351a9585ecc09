// Tries the whole path on made-up programs: the text is parsed, translated and printed, and what's
// printed is parsed again and run.
import random
import ./generator
import ./machine { Entry, Machine, Usage }
import ./model { Model, Step }
import ./parser
import ./printer
import ./syntax { Program }
import ./translator

const max_turns = 8
const globals: List<Text> = ["x", "y", "z", "a", "b"]

// What some earlier steps left on the history.
const earlier: List<Entry> = [Entry { width: :word, value: 7 }, Entry { width: :bit, value: 1 }]

// Runs the program's last sample. Returns the globals and the history, or none after a fault.
fn outcome(program: Program, bodies: [syntax.Statement]) -> (List<List<Int>>, List<Entry>)? {
  var machine = Machine { ..Machine(program, max_turns), history: earlier }
  machine.run(bodies, bodies[bodies.size - 1]) catch _ { return none }
  (machine.memory[..globals.size].map(items => items.map(item => Int(item))), machine.history)
}

fn outcome_of_text(source: Str) -> (List<List<Int>>, List<Entry>)? {
  program = parser.parse(source)
  outcome(program, program.bodies)
}

// What `measure` adds up for the program's last sample.
fn total_usage(program: Program, bodies: [syntax.Statement]) -> Usage {
  var machine = Machine(program, max_turns), total = Usage {}
  machine.run(bodies, bodies[bodies.size - 1])
  for _, usage in machine.usage { total.add(usage) }
  total
}

// Returns whether the program ran to its end.
fn check_program(seed: Int) -> Bool {
  var rng = random.new(seed), source = "", start = List<List<Int>>()
  for name in globals {
    is_array = name is "a" | "b"
    items = List.filled_by(
      if is_array { generator.array_size } else { 1 },
      _ => generator.integer(edit rng),
    )
    source.add(if is_array { "var {name} = {items}\n" } else { "var {name} = {items[0]}\n" })
    start.push(items)
  }

  procedures = generator.procedures(edit rng)
  for index, steps in procedures {
    source.add("proc p{index}(m, n) {model.block_source(steps)}\n")
  }

  (last, m, n) = (procedures.size - 1, generator.integer(edit rng), rng.between(1, 2))

  var plain = Model { values: Map.of_pairs([("m", [m]), ("n", [n])]), max_turns }
  for index, name in globals { plain.values[name] = start[index] }
  var has_finished = true
  plain.run(procedures, procedures[last]) catch _ { has_finished = false }

  program = parser.parse("{source} sample s \{ p{last}({m}, {n}) }")
  translated = translator.translate(program.bodies)
  listing = printer.listing(program, translated)
  original = outcome(program, program.bodies)
  forward = outcome_of_text("{listing} sample s \{ p{last}_forward({m}, {n}) }")
  expect forward == outcome(program, translated.forwards)
  if not has_finished {
    expect original is none and forward is none
    return false
  }

  expected = globals.map(name => plain.values[name])
  expect original == (expected, earlier)
  (values, history) = forward else panic("the forward version stopped at a fault")
  expect values == expected

  usage = total_usage(program, translated.forwards)
  recorded = history[earlier.size..]
  expect usage.words == recorded.count(entry => entry.width == :word)
  expect usage.bits == recorded.count(entry => entry.width == :bit)

  both = "sample s \{ p{last}_forward({m}, {n}) p{last}_backward({m}, {n}) }"
  expect outcome_of_text("{listing} {both}") == (start, earlier)
  true
}

test "the printed procedures match the model, and undo themselves" (seed: Int) {
  _ = check_program(seed)
}

test "so do 2,000 fixed programs, and most of them run to the end" {
  set_time_limit(120s)
  var finished = 0
  for seed in 0..2000 {
    if check_program(seed) { finished += 1 }
  }

  expect finished > 1500
}
