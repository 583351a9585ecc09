// Why ranges change no result, through scopes and loops.
part of rules

spec fn ignores_ranges(procedures: [Statement], statement: Statement) -> Bool {
  every state: State {
    if outcome(procedures, statement, state) is some(after) {
      outcome(procedures, statement, without_ranges(state)) == without_ranges(after)
    }
  }
}

proof fn scope_ignores_ranges(
  procedures: [Statement],
  variable: VariableId,
  value: Word,
  scope: Statement,
  state: State,
) {
  require ignores_ranges(procedures, scope)
  claim if outcome_with(procedures, variable, value, scope, state) is some(after) {
    outcome_with(procedures, variable, value, scope, without_ranges(state)) == without_ranges(after)
  }
}

proof fn for_loop_ignores_ranges(
  procedures: [Statement],
  counter: VariableId,
  from: Word,
  to: Word,
  is_reversed: Bool,
  body: Statement,
  state: State,
) {
  require ignores_ranges(procedures, body)
  decreases max(to - from, 0)
  claim if for_outcome(procedures, counter, from, to, is_reversed, body, state) is some(after) {
    for_outcome(procedures, counter, from, to, is_reversed, body, without_ranges(state))
      == without_ranges(after)
  }

  if from >= to { return }
  (value, low, high) = if is_reversed { (to - 1, from, to - 1) } else { (from, from + 1, to) }
  scope_ignores_ranges(procedures, counter, value, body, state)
  if outcome_with(procedures, counter, value, body, state) is some(next) {
    for_loop_ignores_ranges(procedures, counter, low, high, is_reversed, body, next)
  }
}

proof fn while_loop_ignores_ranges(
  procedures: [Statement],
  header: While,
  turns: Word,
  body: Statement,
  state: State,
) {
  require ignores_ranges(procedures, body)
  decreases Int.max_value() - turns
  claim if while_outcome(procedures, header, turns, body, state) is some(after) {
    while_outcome(procedures, header, turns, body, without_ranges(state)) == without_ranges(after)
  }

  scope_ignores_ranges(procedures, header.counter, turns, body, state)
  if turns < state.max_turns
      and outcome_with(procedures, header.counter, turns, body, state) is some(next) {
    while_loop_ignores_ranges(procedures, header, turns + 1, body, next)
  }
}

proof fn statement_ignores_ranges(procedures: [Statement], statement: Statement) {
  decreases (procedures.size, semantics.weight(statement))
  claim ignores_ranges(procedures, statement)

  match statement.action {
    :sequence(first, second) | :branch(_, first, second) => {
      statement_ignores_ranges(procedures, first)
      statement_ignores_ranges(procedures, second)
    }
    :for_loop(_, inner) | :while_loop(_, inner) | :local(_, _, inner) =>
      statement_ignores_ranges(procedures, inner)
    :call(index) if index < procedures.size =>
      statement_ignores_ranges(procedures[..index], procedures[index])
    else => {}
  }

  prove every state: State {
    if outcome(procedures, statement, state) is some(after) {
      outcome(procedures, statement, without_ranges(state)) == without_ranges(after)
    }
  } by {
    if statement.action is :local(variable, initial, scope)
        and operand_value(initial, state) is some(value) {
      scope_ignores_ranges(procedures, variable, value, scope, after_operand(initial, state))
    }

    if statement.action is :while_loop(header, body) {
      while_loop_ignores_ranges(procedures, header, 0, body, state)
    }

    if statement.action is :for_loop(header, body)
        and operand_value(header.from, state) is some(from)
        and operand_value(header.to, after_operand(header.from, state)) is some(to) {
      start = after_operand(header.to, after_operand(header.from, state))
      for_loop_ignores_ranges(procedures, header.counter, from, to, header.is_reversed, body, start)
    }
  }
}
