// What each statement means, for claims to use. An outcome is none if the run stops at a fault.
import ./arithmetic { Word }
import ./history { Entry }
import ./machine { Memory }
import ./ranges { Ranges }
import ./syntax { Expr, Operand, Place, Statement, VariableId, While }

pub spec data State { memory: Memory, history: List<Entry>, max_turns: Word, ranges: Ranges }

// Whether the variable may hold the value.
pub spec fn fits(ranges: Ranges, variable: Int, value: Word) -> Bool {
  if 0 <= variable < ranges.size and ranges[variable] is some(range) {
    range.low <= value < range.high
  } else {
    true
  }
}

// Every item of every variable fits its variable's range.
pub spec fn is_in_range(memory: Memory, ranges: Ranges) -> Bool {
  every variable in 0..memory.size {
    every index in 0..memory[variable].size { fits(ranges, variable, memory[variable][index]) }
  }
}

pub spec fn stays_in_range(before: State, after: State) -> Bool {
  if is_in_range(before.memory, before.ranges) {
    is_in_range(after.memory, before.ranges)
  } else {
    true
  }
}

// The state has these ranges, and is within them.
pub spec fn keeps_to(state: State, ranges: Ranges) -> Bool {
  state.ranges == ranges and is_in_range(state.memory, ranges)
}

pub spec fn has_item(memory: Memory, variable: VariableId, index: Word) -> Bool {
  variable < memory.size and 0 <= index < memory[variable].size
}

pub spec fn value_of(expression: Expr, memory: Memory) -> Word? {
  match expression {
    :number(value, _) => value
    :read(place) => {
      index = try value_of(place.index, memory)
      if has_item(memory, place.variable, index) { memory[place.variable][index] } else { none }
    }
    :unary(operator, operand) => operator.apply(try value_of(operand, memory))
    :binary(operator, left_side, right_side) => {
      left = try value_of(left_side, memory)
      if operator.shortcut(left) is some(value) { return value }
      operator.apply(left, try value_of(right_side, memory))
    }
  }
}

pub spec fn names(expression: Expr, variable: Int) -> Bool {
  claim if result { 0 <= variable <= Int.max_value() }

  match expression {
    :number(_, _) => false
    :read(place) => place.variable == variable or names(place.index, variable)
    :unary(_, operand) => names(operand, variable)
    :binary(_, left, right) => names(left, variable) or names(right, variable)
  }
}

pub spec fn index_of(place: Place, memory: Memory) -> Word? {
  index = try value_of(place.index, memory)
  if has_item(memory, place.variable, index) { index } else { none }
}

pub spec fn with_item(memory: Memory, variable: VariableId, index: Word, value: Word) -> Memory {
  if not has_item(memory, variable, index) { return memory }
  memory.with_item_at(variable, memory[variable].with_item_at(index, value))
}

pub spec fn written(memory: Memory, place: Place, value: Word) -> Memory {
  index = index_of(place, memory) else return memory
  with_item(memory, place.variable, index, value)
}

pub spec fn with_items(memory: Memory, variable: VariableId, items: [Word]) -> Memory {
  if variable < memory.size { memory.with_item_at(variable, items) } else { memory }
}

pub spec fn operand_value(operand: Operand, state: State) -> Word? {
  match operand {
    :computed(expression) => value_of(expression, state.memory)
    :popped(packing) => packing.unpack(try state.history.last())
  }
}

pub spec fn after_operand(operand: Operand, state: State) -> State {
  if operand is :computed(_) or state.history.size == 0 { return state }
  State { ..state, history: state.history[..state.history.size - 1] }
}

pub spec fn pushed(state: State, entry: Entry) -> State {
  State { ..state, history: state.history + [entry] }
}

pub spec fn assigned(place: Place, operand: Operand, state: State) -> State? {
  index = try index_of(place, state.memory)
  value = try operand_value(operand, state)
  if not fits(state.ranges, place.variable, value) { return none }
  State {
    ..after_operand(operand, state),
    memory: with_item(state.memory, place.variable, index, value),
  }
}

pub spec fn swapped(first: Place, second: Place, memory: Memory, ranges: Ranges) -> Memory? {
  first_index = try index_of(first, memory)
  second_index = try index_of(second, memory)
  first_value = memory[first.variable][first_index]
  second_value = memory[second.variable][second_index]
  if not fits(ranges, first.variable, second_value) { return none }
  if not fits(ranges, second.variable, first_value) { return none }
  half_done = with_item(memory, first.variable, first_index, second_value)
  with_item(half_done, second.variable, second_index, first_value)
}

// `procedures` has the body of each procedure that the statement may call.
pub spec fn outcome(procedures: [Statement], statement: Statement, state: State) -> State? {
  decreases (procedures.size, weight(statement), 0)
  claim if result is some(after) { is_alike(after, state) and stays_in_range(state, after) }

  match statement.action {
    :nothing => state
    :sequence(first, second) => outcome(procedures, second, try outcome(procedures, first, state))
    :assign(place, operand) => assigned(place, operand, state)
    :swap(first, second) => State {
      ..state,
      memory: try swapped(first, second, state.memory, state.ranges),
    }
    :branch(condition, yes, no) => if (try operand_value(condition, state)) != 0 {
      outcome(procedures, yes, after_operand(condition, state))
    } else {
      outcome(procedures, no, after_operand(condition, state))
    }
    :for_loop(header, body) => {
      from = try operand_value(header.from, state)
      next = after_operand(header.from, state)
      to = try operand_value(header.to, next)
      start = after_operand(header.to, next)
      for_outcome(procedures, header.counter, from, to, header.is_reversed, body, start)
    }
    :while_loop(header, body) => while_outcome(procedures, header, 0, body, state)
    :local(variable, initial, scope) => {
      value = try operand_value(initial, state)
      outcome_with(procedures, variable, value, scope, after_operand(initial, state))
    }
    :call(index) => if index < procedures.size {
      outcome(procedures[..index], procedures[index], state)
    } else {
      none
    }
    :push(packing, expression) =>
      pushed(state, try packing.pack(try value_of(expression, state.memory)))
  }
}

// The variable has the value for as long as `scope` runs.
pub spec fn outcome_with(
  procedures: [Statement],
  variable: VariableId,
  value: Word,
  scope: Statement,
  state: State,
) -> State? {
  decreases (procedures.size, weight(scope), 1)
  claim if result is some(after) { is_alike(after, state) and stays_in_range(state, after) }

  if variable >= state.memory.size or not fits(state.ranges, variable, value) { return none }
  inside = try outcome(procedures, scope, State {
    ..state,
    memory: with_items(state.memory, variable, [value]),
  })

  State { ..inside, memory: with_items(inside.memory, variable, state.memory[variable]) }
}

pub spec fn for_outcome(
  procedures: [Statement],
  counter: VariableId,
  from: Word,
  to: Word,
  is_reversed: Bool,
  body: Statement,
  state: State,
) -> State? {
  decreases (procedures.size, weight(body), 2 + max(to - from, 0))
  claim if result is some(after) { is_alike(after, state) and stays_in_range(state, after) }

  if from >= to { return state }
  if is_reversed {
    next = try outcome_with(procedures, counter, to - 1, body, state)
    for_outcome(procedures, counter, from, to - 1, is_reversed, body, next)
  } else {
    next = try outcome_with(procedures, counter, from, body, state)
    for_outcome(procedures, counter, from + 1, to, is_reversed, body, next)
  }
}

// The rest of a `while` loop, which has taken `turns` turns so far.
pub spec fn while_outcome(
  procedures: [Statement],
  header: While,
  turns: Word,
  body: Statement,
  state: State,
) -> State? {
  decreases (procedures.size, weight(body), 2 + Int.max_value() - turns)
  claim if result is some(after) { is_alike(after, state) and stays_in_range(state, after) }

  if (try value_of(header.condition, state.memory)) == 0 {
    return if header.is_counted {
      pushed(state, Entry { width: :word, value: turns })
    } else {
      state
    }
  }

  if turns >= state.max_turns { return none }
  next = try outcome_with(procedures, header.counter, turns, body, state)
  while_outcome(procedures, header, turns + 1, body, next)
}

// No statement changes the number of variables, their sizes, their ranges or the limit on turns.
pub spec fn is_alike(first: State, second: State) -> Bool {
  first.max_turns == second.max_turns
    and first.ranges == second.ranges
    and first.memory.size == second.memory.size
    and every variable in 0..first.memory.size {
      first.memory[variable].size == second.memory[variable].size
    }
}

// This falls as a recursion goes down the tree.
pub spec fn weight(statement: Statement) -> Int {
  claim result >= 0

  match statement.action {
    :sequence(first, second) | :branch(_, first, second) => 1 + weight(first) + weight(second)
    :for_loop(_, inner) | :while_loop(_, inner) | :local(_, _, inner) => 1 + weight(inner)
    :nothing | :assign(_, _) | :swap(_, _) | :call(_) | :push(_, _) => 0
  }
}
