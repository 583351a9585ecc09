// Tries the whole path on made-up programs: the text is parsed, translated and printed, and what's
// printed is parsed again and run.
import ./generator { MadeUp }
import ./history { Entry }
import ./machine { Machine, Usage }
import ./model { Model, Step }
import ./parser
import ./printer
import ./syntax { Program }
import ./translator

const max_turns = 8

// What some earlier steps left on the history.
const earlier: List<Entry> = [Entry { width: :word, value: 7 }, Entry { width: :bits(1), value: 1 }]

// Runs the program's last sample. Returns the globals and the history, or none after a fault.
fn outcome(program: Program, bodies: [syntax.Statement]) -> (List<List<Int>>, List<Entry>)? {
  var machine = Machine { ..Machine(program, max_turns), history: earlier }
  machine.run(bodies, bodies[bodies.size - 1]) catch _ { return none }
  var globals = List<List<Int>>()
  for id, variable in program.variables {
    if variable.kind is :global(_) | :array(_, _) {
      globals.push(machine.memory[id].map(item => Int(item)))
    }
  }

  (globals, machine.history)
}

fn outcome_of_text(source: Str) -> (List<List<Int>>, List<Entry>)? {
  program = parser.parse(source, :running)
  outcome(program, program.bodies)
}

// What `measure` adds up for the program's last sample.
fn total_usage(program: Program, bodies: [syntax.Statement]) -> Usage {
  var machine = Machine(program, max_turns), total = Usage {}
  machine.run(bodies, bodies[bodies.size - 1])
  for _, usage in machine.usage { total.add(usage) }
  total
}

// A sample that makes the call once for each suffix, which goes on the procedure's name.
fn sample(call: Step, suffixes: [Text]) -> Text {
  :invoke(name, arguments) = call else panic("it's a call")
  "sample s {model.block_source(suffixes.map(suffix => Step.invoke(name + suffix, arguments)))}"
}

// Returns whether the program ran to its end.
fn check_program(seed: Int) -> Bool {
  MadeUp { declarations, call, .. } = generator.program(seed)
  var plain = Model(declarations, max_turns), has_finished = true
  start = plain.variables(declarations)
  plain.run([call]) catch _ { has_finished = false }

  source = model.program_source(declarations) + sample(call, [""])
  program = parser.parse(source)
  translated = translator.translate(program.bodies, program.ranges())
  listing = printer.listing(program, translated)
  original = outcome(program, program.bodies)
  forward = outcome_of_text(listing + sample(call, ["_forward"]))
  expect original == outcome_of_text(source)
  expect forward == outcome(program, translated.forwards)
  if not has_finished {
    expect original is none and forward is none
    return false
  }

  expected = plain.variables(declarations)
  expect original == (expected, earlier)
  (values, history) = forward else panic("the forward version stopped at a fault")
  expect values == expected

  usage = total_usage(program, translated.forwards)
  recorded = history[earlier.size..]
  expect usage.words == recorded.count(entry => entry.width == :word)
  expect usage.bits == recorded.count(entry => entry.width == :bits(1))

  expect outcome_of_text(listing + sample(call, ["_forward", "_backward"])) == (start, earlier)
  true
}

test "the printed procedures match the model, and undo themselves" (seed: Int) {
  _ = check_program(seed)
}

test "so do 2,000 fixed programs, and most of them run to the end" {
  set_time_limit(120s)
  var finished = 0
  for seed in 0..2000 {
    if check_program(seed) { finished += 1 }
  }

  expect finished > 1500
}

test "the made-up programs reach the printer's harder cases" {
  var listings = ""
  for seed in 0..300 {
    program = parser.parse(model.program_source(generator.program(seed).declarations))
    listings.add(printer.listing(program, translator.translate(program.bodies, program.ranges())))
  }

  expect listings.contains(
    each(
      "} else if ",
      "var turns_3 = 0",
      "var index_3 = ",
      "var t_2_2_2 = ",
      "..pop()",
      "(pop(), ",
      "// it doesn't use",
      "// what it was known to hold",
    )
  )
}
