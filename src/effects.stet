// Works out which variables a statement can touch. An array counts as one variable.
import ./arithmetic { Word }
import ./machine { Memory }
import ./semantics {
  State, after_operand, for_outcome, names, operand_value, outcome, outcome_with, value_of,
  while_outcome, with_items,
}
import ./syntax { Expr, Operand, Place, Statement, VariableId, While }
import ./well_formed { may_write }

part effects/change_lemmas, effects/use_lemmas, effects/value_lemmas

pub type Variables = Set<VariableId>

// What each procedure so far can change.
pub type Changes {
  sets: List<Variables> = [],
  pub readonly bodies: ProofOnly<List<Statement>> = proof_only([]),
}
  claim @sets.size == @bodies.size
  claim every i in 0..@sets.size { changes_only(@bodies[..i], @bodies[i], @sets[i]) }
  claim every i in 0..@sets.size { are_all_written(@bodies[..i], @bodies[i], @sets[i]) }

pub spec fn are_all_written(
  procedures: [Statement],
  statement: Statement,
  variables: Variables,
) -> Bool {
  every variable in variables { may_write(procedures, statement, variable) }
}

// However the statement is run, it leaves every other variable as it was.
pub spec fn changes_only(
  procedures: [Statement],
  statement: Statement,
  variables: Variables,
) -> Bool {
  every state: State {
    if outcome(procedures, statement, state) is some(after) {
      agree_outside(after.memory, state.memory, variables)
    }
  }
}

pub spec fn agree_outside(first: Memory, second: Memory, variables: Variables) -> Bool {
  first.size == second.size and every variable in 0..first.size {
    variables.has(variable) or first[variable] == second[variable]
  }
}

pub fn Changes.new() -> Changes { Changes {} }

pub fn Changes.add(edit self, body: Statement) {
  claim @bodies == old @bodies + [body]

  changed = @by(body)
  @sets.push(changed)
  @bodies = proof_only(@bodies + [body])
}

// The variables that may differ after the statement.
pub fn Changes.by(self, statement: Statement) -> Variables {
  claim changes_only(@bodies, statement, result)
  claim are_all_written(@bodies, statement, result)

  match statement.action {
    :nothing | :push(_, _) => Set()
    :sequence(first, second) | :branch(_, first, second) => merged(@by(first), @by(second))
    :assign(place, _) => Set.of([place.variable])
    :swap(first, second) => Set.of([first.variable, second.variable])
    :for_loop(header, body) => without(@by(body), header.counter)
    :while_loop(header, body) => without(@by(body), header.counter)
    :local(variable, _, scope) => without(@by(scope), variable)
    :call(procedure) => @sets[procedure]
  }
}

// What each procedure so far can read or change.
pub type Uses {
  sets: List<Variables> = [],
  pub readonly bodies: ProofOnly<List<Statement>> = proof_only([]),
}
  claim @sets.size == @bodies.size
  claim every i in 0..@sets.size { changes_only(@bodies[..i], @bodies[i], @sets[i]) }
  claim every i in 0..@sets.size { depends_only(@bodies[..i], @bodies[i], @sets[i]) }

// What the other variables hold makes no difference to how the statement runs.
pub spec fn depends_only(
  procedures: [Statement],
  statement: Statement,
  variables: Variables,
) -> Bool {
  every first: State {
    every second: State {
      if match_on(first, second, variables) {
        stay_together(
          first,
          second,
          outcome(procedures, statement, first),
          outcome(procedures, statement, second),
        )
      }
    }
  }
}

pub spec fn match_on(first: State, second: State, variables: Variables) -> Bool {
  first.history == second.history
    and first.max_turns == second.max_turns
    and first.ranges == second.ranges
    and first.memory.size == second.memory.size
    and every variable in 0..first.memory.size {
      if variables.has(variable) { first.memory[variable] == second.memory[variable] }
    }
}

// Both runs stop at a fault, or else they end with the same history and no new difference.
pub spec fn stay_together(
  first: State,
  second: State,
  first_end: State?,
  second_end: State?,
) -> Bool {
  match (first_end, second_end) {
    (some(one), some(other)) => one.history == other.history
      and every variable in 0..first.memory.size {
        if first.memory.get(variable) == second.memory.get(variable) {
          one.memory.get(variable) == other.memory.get(variable)
        }
      }
    (none, none) => true
    else => false
  }
}

pub spec fn names_only(expression: Expr, variables: Variables) -> Bool {
  every variable: Int {
    if names(expression, variable) { variables.has(variable) }
  }
}

pub fn Uses.new() -> Uses { Uses {} }

pub fn Uses.add(edit self, body: Statement) {
  claim @bodies == old @bodies + [body]

  used = @by(body)
  @sets.push(used)
  @bodies = proof_only(@bodies + [body])
}

// The variables that the statement may read or change.
pub fn Uses.by(self, statement: Statement) -> Variables {
  claim changes_only(@bodies, statement, result)
  claim depends_only(@bodies, statement, result)

  inner: Variables = match statement.action {
    :for_loop(_, body) | :while_loop(_, body) | :local(_, _, body) => @by(body)
    else => Set()
  }

  spec of_body = inner
  used: Variables = match statement.action {
    :nothing => Set()
    :sequence(first, second) => merged(@by(first), @by(second))
    :assign(place, value) => merged(in_place(place), in_operand(value))
    :swap(first, second) => merged(in_place(first), in_place(second))
    :branch(condition, yes, no) => merged(in_operand(condition), merged(@by(yes), @by(no)))
    :for_loop(header, _) =>
      merged(merged(in_operand(header.from), in_operand(header.to)), without(inner, header.counter))
    :while_loop(header, _) =>
      merged(in_expression(header.condition), without(inner, header.counter))
    :local(variable, initial, _) => merged(in_operand(initial), without(inner, variable))
    :call(procedure) => @sets[procedure]
    :push(_, value) => in_expression(value)
  }

  proof all_is_accounted_for(@bodies, statement, used, of_body)
  used
}

fn in_expression(expression: Expr) -> Variables {
  claim names_only(expression, result)

  match expression {
    :number(_, _) => Set()
    :read(place) => merged(Set.of([place.variable]), in_expression(place.index))
    :unary(_, operand) => in_expression(operand)
    :binary(_, left, right) => merged(in_expression(left), in_expression(right))
  }
}

fn in_place(place: Place) -> Variables {
  merged(Set.of([place.variable]), in_expression(place.index))
}

fn in_operand(operand: Operand) -> Variables {
  if operand is :computed(expression) { in_expression(expression) } else { Set() }
}

pub spec fn names_none_of(expression: Expr, variables: Variables) -> Bool {
  every variable in variables { not names(expression, variable) }
}

// Returns one of `variables` that the expression reads, if there is one.
pub fn first_read(expression: Expr, variables: Variables) -> VariableId? {
  claim if result is none { names_none_of(expression, variables) }
  claim if result is some(variable) { variables.has(variable) and names(expression, variable) }

  match expression {
    :number(_, _) => none
    :read(place) => if variables.has(place.variable) {
      place.variable
    } else {
      first_read(place.index, variables)
    }
    :unary(_, operand) => first_read(operand, variables)
    :binary(_, left, right) => first_read(left, variables) else first_read(right, variables)
  }
}

pub fn reads_any(expression: Expr, variables: Variables) -> Bool {
  first_read(expression, variables) is not none
}

pub fn merged(take first: Variables, take second: Variables) -> Variables {
  claim every variable: VariableId {
    result.has(variable) == (first.has(variable) or second.has(variable))
  }

  if first.size < second.size { swap(edit first, edit second) }
  first.add_all(second)
  first
}

fn without(take variables: Variables, variable: VariableId) -> Variables {
  _ = variables.swap_remove(variable)
  variables
}
