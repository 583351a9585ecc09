// Works out which variables a statement can touch. An array counts as one variable.
import ./syntax { Expr, Operand, Place, Statement, VariableId }

pub type Variables = Set<VariableId>

// The variables that may differ after the statement. `procedures` has this set for each procedure.
pub fn changed_by(statement: Statement, procedures: [Variables]) -> Variables {
  match statement.action {
    :nothing | :push(_, _) => Set()
    :sequence(first, second) | :branch(_, first, second) =>
      merged(changed_by(first, procedures), changed_by(second, procedures))
    :assign(place, _) => Set.of([place.variable])
    :swap(first, second) => Set.of([first.variable, second.variable])
    :for_loop(range, body) => without(changed_by(body, procedures), range.counter)
    :while_loop(header, body) => without(changed_by(body, procedures), header.counter)
    :local(variable, _, scope) => without(changed_by(scope, procedures), variable)
    :call(procedure) => procedures[procedure]
  }
}

// The variables that the statement may read or change. `procedures` has this set for each
// procedure.
pub fn used_by(statement: Statement, procedures: [Variables]) -> Variables {
  match statement.action {
    :nothing => Set()
    :sequence(first, second) => merged(used_by(first, procedures), used_by(second, procedures))
    :assign(place, value) => merged(in_place(place), in_operand(value))
    :swap(first, second) => merged(in_place(first), in_place(second))
    :branch(condition, yes, no) =>
      merged(in_operand(condition), merged(used_by(yes, procedures), used_by(no, procedures)))
    :for_loop(range, body) => {
      bounds = merged(in_operand(range.from), in_operand(range.to))
      merged(bounds, without(used_by(body, procedures), range.counter))
    }
    :while_loop(header, body) =>
      merged(in_expression(header.condition), without(used_by(body, procedures), header.counter))
    :local(variable, initial, scope) =>
      merged(in_operand(initial), without(used_by(scope, procedures), variable))
    :call(procedure) => procedures[procedure]
    :push(_, value) => in_expression(value)
  }
}

fn in_expression(expression: Expr) -> Variables {
  match expression {
    :number(_, _) => Set()
    :read(place) => merged(Set.of([place.variable]), in_expression(place.index))
    :unary(_, operand) => in_expression(operand)
    :binary(_, left, right) => merged(in_expression(left), in_expression(right))
  }
}

fn in_place(place: Place) -> Variables {
  merged(Set.of([place.variable]), in_expression(place.index))
}

fn in_operand(operand: Operand) -> Variables {
  if operand is :computed(expression) { in_expression(expression) } else { Set() }
}

// Returns one of `variables` that the expression reads, if there is one.
pub fn first_read(expression: Expr, variables: Variables) -> VariableId? {
  match expression {
    :number(_, _) => none
    :read(place) => if variables.has(place.variable) {
      place.variable
    } else {
      first_read(place.index, variables)
    }
    :unary(_, operand) => first_read(operand, variables)
    :binary(_, left, right) => first_read(left, variables) else first_read(right, variables)
  }
}

pub fn reads_any(expression: Expr, variables: Variables) -> Bool {
  first_read(expression, variables) is not none
}

pub fn merged(take first: Variables, take second: Variables) -> Variables {
  if first.size < second.size { swap(edit first, edit second) }
  first.add_all(second)
  first
}

fn without(take variables: Variables, variable: VariableId) -> Variables {
  _ = variables.swap_remove(variable)
  variables
}
