// Works out which variables a statement can touch. An array counts as one variable.
import ./syntax { Expr, Statement, VariableId }

pub type Variables = Set<VariableId>

// The variables that may differ after the statement. `procedures` has this set for each procedure.
pub fn changed_by(statement: Statement, procedures: [Variables]) -> Variables {
  match statement.action {
    :nothing | :push(_, _) => Set()
    :sequence(first, second) | :branch(_, first, second) =>
      merged(changed_by(first, procedures), changed_by(second, procedures))
    :assign(place, _) => Set.of([place.variable])
    :swap(first, second) => Set.of([first.variable, second.variable])
    :for_loop(range, body) => without(changed_by(body, procedures), range.counter)
    :while_loop(header, body) => without(changed_by(body, procedures), header.counter)
    :local(variable, _, scope) => without(changed_by(scope, procedures), variable)
    :call(procedure) => procedures[procedure]
  }
}

// Returns one of `variables` that the expression reads, if there is one.
pub fn first_read(expression: Expr, variables: Variables) -> VariableId? {
  match expression {
    :number(_, _) => none
    :read(place) => if variables.has(place.variable) {
      place.variable
    } else {
      first_read(place.index, variables)
    }
    :unary(_, operand) => first_read(operand, variables)
    :binary(_, left, right) => first_read(left, variables) else first_read(right, variables)
  }
}

pub fn reads_any(expression: Expr, variables: Variables) -> Bool {
  first_read(expression, variables) is not none
}

fn merged(take first: Variables, take second: Variables) -> Variables {
  if first.size < second.size { swap(edit first, edit second) }
  first.add_all(second)
  first
}

fn without(take variables: Variables, variable: VariableId) -> Variables {
  _ = variables.swap_remove(variable)
  variables
}
