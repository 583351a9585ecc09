// Works out which variables a statement can touch. An array counts as one variable.
import ./arithmetic { Word }
import ./machine { Memory }
import ./semantics { State, for_outcome, names, outcome, outcome_with, value_of, while_outcome }
import ./syntax { Expr, Operand, Place, Statement, VariableId, While }

part effects/change_lemmas, effects/value_lemmas

pub type Variables = Set<VariableId>

// What each procedure so far can change.
pub type Changes {
  sets: List<Variables> = [],
  pub readonly bodies: ProofOnly<List<Statement>> = proof_only([]),
}
  claim @sets.size == @bodies.size
  claim every i in 0..@sets.size { changes_only(@bodies[..i], @bodies[i], @sets[i]) }

// However the statement is run, it leaves every other variable as it was.
pub spec fn changes_only(
  procedures: [Statement],
  statement: Statement,
  variables: Variables,
) -> Bool {
  every state: State {
    if outcome(procedures, statement, state) is some(after) {
      agree_outside(after.memory, state.memory, variables)
    }
  }
}

pub spec fn agree_outside(first: Memory, second: Memory, variables: Variables) -> Bool {
  first.size == second.size and every variable in 0..first.size {
    variables.has(variable) or first[variable] == second[variable]
  }
}

pub fn Changes.new() -> Changes { Changes {} }

pub fn Changes.add(edit self, body: Statement) {
  claim @bodies == old @bodies + [body]

  changed = @by(body)
  @sets.push(changed)
  @bodies = proof_only(@bodies + [body])
}

// The variables that may differ after the statement.
pub fn Changes.by(self, statement: Statement) -> Variables {
  claim changes_only(@bodies, statement, result)

  match statement.action {
    :nothing | :push(_, _) => Set()
    :sequence(first, second) | :branch(_, first, second) => merged(@by(first), @by(second))
    :assign(place, _) => Set.of([place.variable])
    :swap(first, second) => Set.of([first.variable, second.variable])
    :for_loop(range, body) => without(@by(body), range.counter)
    :while_loop(header, body) => without(@by(body), header.counter)
    :local(variable, _, scope) => without(@by(scope), variable)
    :call(procedure) => @sets[procedure]
  }
}

// The variables that the statement may read or change. `procedures` has this set for each
// procedure.
pub fn used_by(statement: Statement, procedures: [Variables]) -> Variables {
  match statement.action {
    :nothing => Set()
    :sequence(first, second) => merged(used_by(first, procedures), used_by(second, procedures))
    :assign(place, value) => merged(in_place(place), in_operand(value))
    :swap(first, second) => merged(in_place(first), in_place(second))
    :branch(condition, yes, no) =>
      merged(in_operand(condition), merged(used_by(yes, procedures), used_by(no, procedures)))
    :for_loop(range, body) => {
      bounds = merged(in_operand(range.from), in_operand(range.to))
      merged(bounds, without(used_by(body, procedures), range.counter))
    }
    :while_loop(header, body) =>
      merged(in_expression(header.condition), without(used_by(body, procedures), header.counter))
    :local(variable, initial, scope) =>
      merged(in_operand(initial), without(used_by(scope, procedures), variable))
    :call(procedure) => procedures[procedure]
    :push(_, value) => in_expression(value)
  }
}

fn in_expression(expression: Expr) -> Variables {
  match expression {
    :number(_, _) => Set()
    :read(place) => merged(Set.of([place.variable]), in_expression(place.index))
    :unary(_, operand) => in_expression(operand)
    :binary(_, left, right) => merged(in_expression(left), in_expression(right))
  }
}

fn in_place(place: Place) -> Variables {
  merged(Set.of([place.variable]), in_expression(place.index))
}

fn in_operand(operand: Operand) -> Variables {
  if operand is :computed(expression) { in_expression(expression) } else { Set() }
}

pub spec fn names_none_of(expression: Expr, variables: Variables) -> Bool {
  every variable in variables { not names(expression, variable) }
}

// Returns one of `variables` that the expression reads, if there is one.
pub fn first_read(expression: Expr, variables: Variables) -> VariableId? {
  claim if result is none { names_none_of(expression, variables) }

  match expression {
    :number(_, _) => none
    :read(place) => if variables.has(place.variable) {
      place.variable
    } else {
      first_read(place.index, variables)
    }
    :unary(_, operand) => first_read(operand, variables)
    :binary(_, left, right) => first_read(left, variables) else first_read(right, variables)
  }
}

pub fn reads_any(expression: Expr, variables: Variables) -> Bool {
  first_read(expression, variables) is not none
}

pub fn merged(take first: Variables, take second: Variables) -> Variables {
  claim every variable: VariableId {
    result.has(variable) == (first.has(variable) or second.has(variable))
  }

  if first.size < second.size { swap(edit first, edit second) }
  first.add_all(second)
  first
}

fn without(take variables: Variables, variable: VariableId) -> Variables {
  _ = variables.swap_remove(variable)
  variables
}
