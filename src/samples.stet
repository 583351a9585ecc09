// Runs a program's samples, and words what happened.
import ./arithmetic { Word }
import ./history { Width }
import ./machine { Fault, Machine, Memory }
import ./syntax { Program, Statement }

// A fault, in the author's words.
pub data Stopped { at: Size, message: Text }

// Returns the positions of the samples, or of the one that has this name.
pub fn select(program: Program, name: Str?) -> List<Size> {
  var chosen = List<Size>()
  for index, heading in program.headings {
    if heading.is_sample and (name is none or name == heading.name) { chosen.push(index) }
  }

  chosen
}

// Runs one sample out of `bodies`, which are the program's own or a translation of them.
pub fn run(edit machine: Machine, program: Program, bodies: [Statement], sample: Size) {
  machine.run(bodies[..sample], bodies[sample]) catch fault {
    reason = describe(fault, program, machine)
    fail Stopped { at: fault.at, message: "{reason}, in sample {program.headings[sample].name}" }
  }
}

fn describe(fault: Fault, program: Program, machine: Machine) -> Text {
  match fault.problem {
    :no_result(:shift_left | :shift_right, count) => "can't shift by {count} bits"
    :no_result(_, _) => "division by zero"
    :no_such_item(variable, index) => {
      last = machine.memory[variable].size - 1
      "index {index} is outside {program.variables[variable].name}, which goes from 0 to {last}"
    }
    :does_not_fit(variable, value, range) => range.refusal(value, program.variables[variable].name)
    :cannot_push(value, range) => range.refusal(value, "the push")
    :nothing_to_pop(width) => "there's no {entry_name(width)} on top of the history"
    :too_many_turns => "the loop took more than {machine.max_turns.with_noun("turn")}"
  }
}

fn entry_name(width: Width) -> Text {
  match width {
    :word => "word"
    :bits(1) => "bit"
    :bits(count) => "entry of {count} bits"
  }
}

// Runs the sample as it's written, and lists the variables that it ends with.
pub fn results(program: Program, sample: Size, max_turns: Word) -> Text {
  var machine = Machine(program, max_turns)
  run(edit machine, program, program.bodies, sample)

  var text = "sample {program.headings[sample].name}\n{variable_lines(program, machine.memory)}"
  if not machine.history.is_empty() {
    text.add("  {machine.history.size.with_noun("entry", "entries")} left on the history\n")
  }

  text
}

fn variable_lines(program: Program, memory: Memory) -> Text {
  var text = ""
  for id, variable in program.variables {
    match variable.kind {
      :global(_) => text.add("  {variable.name} = {memory[id][0]}\n")
      :array(_, _) => text.add("  {variable.name} = {memory[id]}\n")
      :temporary(_) => {}
    }
  }

  text
}
