// Why a scope or a loop changes no more than its body does.
part of effects

// A local is put back when its scope ends, so it doesn't count as changed.
pub spec fn agree_outside_but(
  first: Memory,
  second: Memory,
  variables: Variables,
  local: VariableId,
) -> Bool {
  first.size == second.size and every variable in 0..first.size {
    (variables.has(variable) and variable != local) or first[variable] == second[variable]
  }
}

pub proof fn scope_changes(
  procedures: [Statement],
  scope: Statement,
  changed: Variables,
  variable: VariableId,
  value: Word,
  state: State,
) {
  require changes_only(procedures, scope, changed)

  about changes_only(procedures, scope, changed),
    outcome_with(procedures, variable, value, scope, state)
  claim if outcome_with(procedures, variable, value, scope, state) is some(after) {
    agree_outside_but(after.memory, state.memory, changed, variable)
  }
}

pub proof fn for_loop_changes(
  procedures: [Statement],
  body: Statement,
  changed: Variables,
  counter: VariableId,
  from: Word,
  to: Word,
  is_reversed: Bool,
  state: State,
) {
  require changes_only(procedures, body, changed)
  decreases max(to - from, 0)

  about changes_only(procedures, body, changed),
    for_outcome(procedures, counter, from, to, is_reversed, body, state)
  claim if for_outcome(procedures, counter, from, to, is_reversed, body, state) is some(after) {
    agree_outside_but(after.memory, state.memory, changed, counter)
  }

  if from >= to { return }
  (value, low, high) = if is_reversed { (to - 1, from, to - 1) } else { (from, from + 1, to) }
  if outcome_with(procedures, counter, value, body, state) is some(next) {
    for_loop_changes(procedures, body, changed, counter, low, high, is_reversed, next)
  }
}

pub proof fn while_loop_changes(
  procedures: [Statement],
  body: Statement,
  changed: Variables,
  header: While,
  turns: Word,
  state: State,
) {
  require changes_only(procedures, body, changed)
  decreases Int.max_value() - turns

  about changes_only(procedures, body, changed),
    while_outcome(procedures, header, turns, body, state)
  claim if while_outcome(procedures, header, turns, body, state) is some(after) {
    agree_outside_but(after.memory, state.memory, changed, header.counter)
  }

  if turns < state.max_turns
      and outcome_with(procedures, header.counter, turns, body, state) is some(next) {
    while_loop_changes(procedures, body, changed, header, turns + 1, next)
  }
}
