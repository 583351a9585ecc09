// Why a statement uses no more than its parts do.
part of effects

pub spec fn covers_but(outer: Variables, inner: Variables, local: VariableId) -> Bool {
  every variable in inner { variable == local or outer.has(variable) }
}

pub proof fn matching_values(expression: Expr, used: Variables, first: State, second: State) {
  require names_only(expression, used), match_on(first, second, used)

  about match_on(first, second, used), value_of(expression, first.memory)
  claim value_of(expression, first.memory) == value_of(expression, second.memory)
}

pub proof fn scope_uses(
  procedures: [Statement],
  scope: Statement,
  inner: Variables,
  used: Variables,
  variable: VariableId,
  value: Word,
  first: State,
  second: State,
) {
  require depends_only(procedures, scope, inner), covers_but(used, inner, variable)
  require match_on(first, second, used)

  about depends_only(procedures, scope, inner),
    match_on(first, second, used),
    outcome_with(procedures, variable, value, scope, first)
  claim stay_together(
    first,
    second,
    outcome_with(procedures, variable, value, scope, first),
    outcome_with(procedures, variable, value, scope, second),
  )

  prove match_on(
    State { ..first, memory: with_items(first.memory, variable, [value]) },
    State { ..second, memory: with_items(second.memory, variable, [value]) },
    inner,
  )
}

pub proof fn for_loop_uses(
  procedures: [Statement],
  body: Statement,
  inner: Variables,
  used: Variables,
  counter: VariableId,
  from: Word,
  to: Word,
  is_reversed: Bool,
  first: State,
  second: State,
) {
  require depends_only(procedures, body, inner), covers_but(used, inner, counter)
  require match_on(first, second, used)
  decreases max(to - from, 0)

  about depends_only(procedures, body, inner),
    match_on(first, second, used),
    for_outcome(procedures, counter, from, to, is_reversed, body, first)
  claim stay_together(
    first,
    second,
    for_outcome(procedures, counter, from, to, is_reversed, body, first),
    for_outcome(procedures, counter, from, to, is_reversed, body, second),
  )

  if from >= to { return }
  (value, low, high) = if is_reversed { (to - 1, from, to - 1) } else { (from, from + 1, to) }
  if outcome_with(procedures, counter, value, body, first) is some(one)
      and outcome_with(procedures, counter, value, body, second) is some(other) {
    for_loop_uses(procedures, body, inner, used, counter, low, high, is_reversed, one, other)
  }
}

pub proof fn while_loop_uses(
  procedures: [Statement],
  body: Statement,
  inner: Variables,
  used: Variables,
  header: While,
  turns: Word,
  first: State,
  second: State,
) {
  require depends_only(procedures, body, inner), covers_but(used, inner, header.counter)
  require names_only(header.condition, used), match_on(first, second, used)
  decreases Int.max_value() - turns

  about depends_only(procedures, body, inner),
    match_on(first, second, used),
    while_outcome(procedures, header, turns, body, first)
  claim stay_together(
    first,
    second,
    while_outcome(procedures, header, turns, body, first),
    while_outcome(procedures, header, turns, body, second),
  )

  if turns < first.max_turns
      and outcome_with(procedures, header.counter, turns, body, first) is some(one)
      and outcome_with(procedures, header.counter, turns, body, second) is some(other) {
    while_loop_uses(procedures, body, inner, used, header, turns + 1, one, other)
  }
}

pub spec fn operand_names_only(operand: Operand, variables: Variables) -> Bool {
  if operand is :computed(expression) { names_only(expression, variables) } else { true }
}

pub proof fn matching_operands(operand: Operand, used: Variables, first: State, second: State) {
  require operand_names_only(operand, used), match_on(first, second, used)
  claim operand_value(operand, first) == operand_value(operand, second)
  claim match_on(after_operand(operand, first), after_operand(operand, second), used)
}

// Whether `used` has all that the statement names itself, and all that its parts depend on. The
// body of a loop, or the scope of a local, depends on `inner`.
pub spec fn accounts_for(
  procedures: [Statement],
  statement: Statement,
  used: Variables,
  inner: Variables,
) -> Bool {
  match statement.action {
    :nothing => true
    :sequence(first, second) =>
      depends_only(procedures, first, used) and depends_only(procedures, second, used)
    :assign(place, value) => names_only(:read(place), used) and operand_names_only(value, used)
    :swap(first, second) => names_only(:read(first), used) and names_only(:read(second), used)
    :branch(condition, yes, no) => operand_names_only(condition, used)
      and depends_only(procedures, yes, used)
      and depends_only(procedures, no, used)
    :for_loop(header, body) => operand_names_only(header.from, used)
      and operand_names_only(header.to, used)
      and depends_only(procedures, body, inner)
      and covers_but(used, inner, header.counter)
    :while_loop(header, body) => names_only(header.condition, used)
      and depends_only(procedures, body, inner)
      and covers_but(used, inner, header.counter)
    :local(variable, initial, scope) => operand_names_only(initial, used)
      and depends_only(procedures, scope, inner)
      and covers_but(used, inner, variable)
    :call(index) =>
      index < procedures.size and depends_only(procedures[..index], procedures[index], used)
    :push(_, value) => names_only(value, used)
  }
}

pub proof fn statement_uses(
  procedures: [Statement],
  statement: Statement,
  used: Variables,
  inner: Variables,
  first: State,
  second: State,
) {
  require accounts_for(procedures, statement, used, inner), match_on(first, second, used)
  claim stay_together(
    first,
    second,
    outcome(procedures, statement, first),
    outcome(procedures, statement, second),
  )

  if statement.action is :sequence(earlier, _)
      and outcome(procedures, earlier, first) is some(one)
      and outcome(procedures, earlier, second) is some(other) {
    prove match_on(one, other, used)
  }

  if statement.action is :assign(place, value) {
    matching_values(place.index, used, first, second)
    matching_operands(value, used, first, second)
  }

  if statement.action is :swap(one, other) {
    matching_values(one.index, used, first, second)
    matching_values(other.index, used, first, second)
  }

  if statement.action is :branch(operand, _, _) | :local(_, operand, _) {
    matching_operands(operand, used, first, second)
  }

  if statement.action is :for_loop(header, _) {
    matching_operands(
      header.to,
      used,
      after_operand(header.from, first),
      after_operand(header.from, second),
    )
  }
}

pub proof fn all_is_accounted_for(
  procedures: [Statement],
  statement: Statement,
  used: Variables,
  inner: Variables,
) {
  require accounts_for(procedures, statement, used, inner)
  claim depends_only(procedures, statement, used)

  prove every first: State {
    every second: State {
      if match_on(first, second, used) {
        stay_together(
          first,
          second,
          outcome(procedures, statement, first),
          outcome(procedures, statement, second),
        )
      }
    }
  } by {
    if match_on(first, second, used) {
      statement_uses(procedures, statement, used, inner, first, second)
    }
  }
}
