// Puts programs through the tool's modules, for the other tests.
import ./arithmetic { Word }
import ./history { Entry }
import ./machine { Fault, Machine, Usage }
import ./parser { Purpose }
import ./printer
import ./sources { Source }
import ./syntax { Program, Statement }
import ./translator

// The most turns that a made-up program's `while` loop may take.
pub const max_turns = 8

pub fn parsed(text: Str, purpose: Purpose = :translating) -> Program {
  parser.parse(Source(text), purpose)
}

// What `translate` prints for the text.
pub fn listing_of(text: Str) -> Text {
  program = parsed(text)
  printer.listing(program, translator.translate(program))
}

// Where a sample ended, or stopped.
pub data Run {
  state: List<List<Int>>,  // The items of each variable of the state, in order.
  history: List<Entry>,
  usage: Map<Size, Usage>,
  fault: Fault?,
}

// Runs the program's last sample out of `bodies`, which are its own or a translation of them.
fn run_bodies(program: Program, bodies: [Statement], history: [Entry], turns: Word) -> Run {
  var machine = Machine { ..Machine(program, turns), history }, fault: Fault? = none
  machine.run(bodies, bodies[bodies.size - 1]) catch e { fault = e }

  var state = List<List<Int>>()
  for id, variable in program.variables {
    if variable.kind is not :temporary(_) { state.push(machine.memory[id].map(item => Int(item))) }
  }

  Run { state, history: machine.history, usage: machine.usage, fault }
}

// Runs the last sample as `run` does.
pub fn run_text(text: Str, history: [Entry] = []) -> Run {
  run_original(parsed(text, :running), history)
}

// Runs the last sample as `measure` does first.
pub fn run_original(program: Program, history: [Entry] = [], turns: Word = max_turns) -> Run {
  run_bodies(program, program.bodies, history, turns)
}

// Runs the last sample's forward version, without printing it.
pub fn run_forward(program: Program, history: [Entry] = []) -> Run {
  run_bodies(program, translator.translate(program).forwards, history, max_turns)
}

// Fails with the fault, if the run stopped at one.
pub fn Run.finished(take self) -> Run {
  if @fault is some(fault) { fail fault }
  self
}

// The state and the history, or none after a fault.
pub fn Run.outcome(self) -> (List<List<Int>>, List<Entry>)? {
  if @fault is none { (@state, @history) } else { none }
}

// The bits that each statement recorded, by its offset. One that recorded nothing is left out.
pub fn Run.costs(self) -> Map<Size, Int> {
  var bits = Map<Size, Int>()
  for at, usage in @usage {
    if usage.has_history() { bits[at] = 64 * usage.words + usage.bits }
  }

  bits
}

// What `measure` adds up.
pub fn Run.total_usage(self) -> Usage {
  var total = Usage {}
  for _, usage in @usage { total.add(usage) }
  total
}

// The text has one variable, which starts as `start`, and one procedure. Checks that its forward
// version leaves `end` there, and that its backward version undoes that. Returns whether nothing
// was recorded.
pub fn check_there_and_back(text: Str, start: Word, end: Word) -> Bool {
  program = parsed(text)
  translated = translator.translate(program)

  var machine = Machine(program, max_turns: 0)
  machine.run([], translated.forwards[0])
  expect machine.memory[0][0] == end
  is_free = machine.history.is_empty()
  machine.run([], translated.backwards[0])
  expect machine.memory[0][0] == start and machine.history.is_empty()
  is_free
}
