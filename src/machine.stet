// Runs statements, on a memory and a history stack.
import ./arithmetic { Binary, Word }
import ./history { Entry, Packing, Width }
import ./ranges { Range, Ranges }
import ./semantics { State }
import ./syntax { Expr, For, Operand, Place, Program, Statement, VariableId, While }

// The items of each variable.
pub type Memory = List<List<Word>>

pub type Problem =
  | no_result(Binary, right: Word)
  | no_such_item(VariableId, index: Word)
  | does_not_fit(VariableId, value: Word, Range)
  | cannot_push(value: Word, Range)
  | nothing_to_pop(Width)
  | too_many_turns

// What stopped a run, and at which statement.
pub data Fault { at: Size, problem: Problem }

// How many words and bits were pushed, and how many calls were made.
pub data Usage { words: Int = 0, bits: Int = 0, calls: Int = 0 }

pub data Machine {
  memory: Memory,
  ranges: Ranges,
  history: List<Entry> = [],
  max_turns: Word,                  // The most that one run of a `while` loop may take.
  usage: Map<Size, Usage> = Map(),  // By the statement's offset in the source.
}

pub fn Usage.add(edit self, more: Usage) {
  @words += more.words
  @bits += more.bits
  @calls += more.calls
}

pub fn Usage.has_history(self) -> Bool { @words > 0 or @bits > 0 }

pub fn Machine.new(program: Program, max_turns: Word) -> Machine {
  claim result.ranges.size == program.variables.size
  claim every id, variable in program.variables { result.ranges[id] == variable.range }
  claim if every variable in program.variables { variable.starts_in_range() } {
    semantics.is_in_range(result.memory, result.ranges)
  }

  memory: Memory = program.variables.map(variable => match variable.kind {
    :global(initial) => [initial]
    :array(size, initial) => if initial.is_empty() { List.filled(size, 0) } else { initial }
    // Nothing reads this before it's given its first value.
    :temporary(_) => [variable.range?.low else 0]
  })

  Machine { memory, ranges: program.ranges(), max_turns }
}

pub spec fn Machine.state(self) -> State {
  State { memory: @memory, history: @history, max_turns: @max_turns, ranges: @ranges }
}

pub spec fn Machine.stays_in_range(self, before: Machine) -> Bool {
  @ranges == before.ranges and semantics.stays_in_range(before.state(), @state())
}

fn evaluate(expression: Expr, memory: Memory, at: Size) -> Word {
  spec expected = semantics.value_of(expression, memory)
  claim if succeeds { expected == result } else { expected is none }

  match expression {
    :number(value, _) => value
    :read(place) => memory[place.variable][locate(place, memory, at)]
    :unary(operator, operand) => operator.apply(evaluate(operand, memory, at))
    :binary(operator, left_side, right_side) => {
      left = evaluate(left_side, memory, at)
      if operator.shortcut(left) is some(value) { return value }

      right = evaluate(right_side, memory, at)
      operator.apply(left, right) else fail Fault { at, problem: :no_result(operator, right) }
    }
  }
}

fn locate(place: Place, memory: Memory, at: Size) -> Word {
  spec expected = semantics.index_of(place, memory)
  claim if succeeds { expected == result } else { expected is none }

  index = evaluate(place.index, memory, at)
  if not 0 <= index < memory[place.variable].size {
    fail Fault { at, problem: :no_such_item(place.variable, index) }
  }

  index
}

fn check_fit(ranges: Ranges, variable: VariableId, value: Word, at: Size) {
  claim succeeds == semantics.fits(ranges, variable, value)

  if ranges[variable] is some(range) and not range.has(value) {
    fail Fault { at, problem: :does_not_fit(variable, value, range) }
  }
}

fn Machine.fetch(edit self, operand: Operand, at: Size) -> Word {
  spec expected = semantics.operand_value(operand, (old self).state())
  claim if succeeds { expected == result } else { expected is none }
  claim if succeeds {
    @state() == semantics.after_operand(operand, (old self).state())
  }

  match operand {
    :computed(expression) => evaluate(expression, @memory, at)
    :popped(packing) => {
      if @history.pop() is some(entry) and packing.unpack(entry) is some(value) { return value }
      fail Fault { at, problem: :nothing_to_pop(packing.width()) }
    }
  }
}

fn Machine.push(edit self, packing: Packing, value: Word, at: Size) {
  entry = packing.pack(value) else {
    :narrow(range) = packing else panic("any value can be pushed as a word or a bit")
    fail Fault { at, problem: :cannot_push(value, range) }
  }

  @history.push(entry)
  edit usage = @usage.get_or_insert(at, Usage {})
  match entry.width {
    :word => usage.words += 1
    :bits(count) => usage.bits += count
  }
}

// `procedures` has the body of each procedure that the statement may call.
pub fn Machine.run(edit self, procedures: [Statement], statement: Statement) {
  spec expected = semantics.outcome(procedures, statement, (old self).state())
  claim if succeeds { expected == @state() } else { expected is none }

  // No variable leaves its range, even in a run that stops at a fault.
  claim @stays_in_range(old self)

  at = statement.at
  match statement.action {
    :nothing => {}
    :sequence(first, second) => {
      @run(procedures, first)
      @run(procedures, second)
    }
    :assign(place, operand) => {
      index = locate(place, @memory, at)
      value = @fetch(operand, at)
      check_fit(@ranges, place.variable, value, at)
      @memory[place.variable][index] = value
    }
    :swap(first, second) => @swap(first, second, at)
    :branch(condition, yes, no) => {
      if @fetch(condition, at) != 0 { @run(procedures, yes) } else { @run(procedures, no) }
    }
    :for_loop(header, body) => {
      from = @fetch(header.from, at)
      to = @fetch(header.to, at)
      @run_for(procedures, header, from, to, body, at)
    }
    :while_loop(header, body) => @run_while(procedures, header, body, at)
    :local(variable, initial, scope) => {
      value = @fetch(initial, at)
      @run_with(procedures, variable, value, scope, at)
    }
    :call(procedure) => {
      @usage.get_or_insert(at, Usage {}).calls += 1
      @run(procedures[..procedure], procedures[procedure])
    }
    :push(packing, expression) => @push(packing, evaluate(expression, @memory, at), at)
  }
}

fn Machine.swap(edit self, first: Place, second: Place, at: Size) {
  first_index = locate(first, @memory, at)
  second_index = locate(second, @memory, at)
  first_value = @memory[first.variable][first_index]
  second_value = @memory[second.variable][second_index]
  check_fit(@ranges, first.variable, second_value, at)
  check_fit(@ranges, second.variable, first_value, at)
  @memory[first.variable][first_index] = second_value
  @memory[second.variable][second_index] = first_value
}

// Gives the variable a value for as long as `scope` runs.
fn Machine.run_with(
  edit self,
  procedures: [Statement],
  variable: VariableId,
  value: Word,
  scope: Statement,
  at: Size,
) {
  spec expected = semantics.outcome_with(procedures, variable, value, scope, (old self).state())
  claim if succeeds { expected == @state() } else { expected is none }
  claim @stays_in_range(old self)

  check_fit(@ranges, variable, value, at)
  if @memory[variable].size != 1 { panic("an array is never a local") }

  spec before = @memory
  outer = replace(edit @memory[variable][0], value)
  prove @memory == semantics.with_items(before, variable, [value])
  @run(procedures, scope)
  @memory[variable][0] = outer
}

fn Machine.run_for(
  edit self,
  procedures: [Statement],
  header: For,
  start: Word,
  end: Word,
  body: Statement,
  at: Size,
) {
  spec expected = semantics.for_outcome(
    procedures,
    header.counter,
    start,
    end,
    header.is_reversed,
    body,
    (old self).state(),
  )
  claim if succeeds { expected == @state() } else { expected is none }
  claim @stays_in_range(old self)

  var from = start, to = end
  while from < to {
    invariant expected == semantics.for_outcome(
      procedures,
      header.counter,
      from,
      to,
      header.is_reversed,
      body,
      @state(),
    )

    if header.is_reversed {
      to -= 1
      @run_with(procedures, header.counter, to, body, at)
    } else {
      @run_with(procedures, header.counter, from, body, at)
      from += 1
    }
  }
}

fn Machine.run_while(edit self, procedures: [Statement], header: While, body: Statement, at: Size) {
  spec expected = semantics.while_outcome(procedures, header, 0, body, (old self).state())
  claim if succeeds { expected == @state() } else { expected is none }
  claim @stays_in_range(old self)

  var turns: Word = 0
  while evaluate(header.condition, @memory, at) != 0 {
    invariant expected == semantics.while_outcome(procedures, header, turns, body, @state())

    if turns >= @max_turns { fail Fault { at, problem: :too_many_turns } }
    @run_with(procedures, header.counter, turns, body, at)
    turns += 1
  }

  if header.is_counted { @push(:word, turns, at) }
}
