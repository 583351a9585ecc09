// What the translator needs of a tree, and the simpler rule by which the parser provides it.
import ./semantics { names, weight }
import ./syntax { Operand, Place, Statement, Variable, VariableId }

// No update changes what its own indexes read, and no loop changes its counter or its bounds.
// `procedures` has the body of each procedure that the statement may call.
pub spec fn is_translatable(procedures: [Statement], statement: Statement) -> Bool {
  match statement.action {
    :nothing | :call(_) | :push(_, _) => true
    :sequence(first, second) | :branch(_, first, second) =>
      is_translatable(procedures, first) and is_translatable(procedures, second)
    :assign(place, _) => stays_put(place, place)
    :swap(first, second) => stays_put(first, second) and stays_put(second, first)
    :for_loop(header, body) => is_translatable(procedures, body)
      and not may_write(procedures, body, header.counter)
      and is_out_of_reach(procedures, body, header.from)
      and is_out_of_reach(procedures, body, header.to)
    :while_loop(header, body) =>
      is_translatable(procedures, body) and not may_write(procedures, body, header.counter)
    :local(_, _, scope) => is_translatable(procedures, scope)
  }
}

pub spec fn are_translatable(bodies: [Statement]) -> Bool {
  every i in 0..bodies.size { is_translatable(bodies[..i], bodies[i]) }
}

// Writing to either place leaves the first one's index as it was.
pub spec fn stays_put(place: Place, other: Place) -> Bool {
  not names(place.index, place.variable) and not names(place.index, other.variable)
}

pub spec fn is_out_of_reach(procedures: [Statement], body: Statement, bound: Operand) -> Bool {
  :computed(expression) = bound else return true
  every variable: VariableId {
    if names(expression, variable) { not may_write(procedures, body, variable) }
  }
}

// Whether the statement, or a procedure that it calls, has an update of the variable.
pub spec fn may_write(procedures: [Statement], statement: Statement, variable: VariableId) -> Bool {
  decreases (procedures.size, weight(statement))

  match statement.action {
    :nothing | :push(_, _) => false
    :sequence(first, second) | :branch(_, first, second) =>
      may_write(procedures, first, variable) or may_write(procedures, second, variable)
    :assign(place, _) => place.variable == variable
    :swap(first, second) => first.variable == variable or second.variable == variable
    :for_loop(_, inner) | :while_loop(_, inner) | :local(_, _, inner) =>
      may_write(procedures, inner, variable)
    :call(index) =>
      index < procedures.size and may_write(procedures[..index], procedures[index], variable)
  }
}

// Updates go only to writable variables, and a loop's counter and bounds use only the others.
pub spec fn respects_kinds(variables: [Variable], statement: Statement) -> Bool {
  match statement.action {
    :nothing | :call(_) | :push(_, _) => true
    :sequence(first, second) | :branch(_, first, second) =>
      respects_kinds(variables, first) and respects_kinds(variables, second)
    :assign(place, _) => is_writable(variables, place.variable) and stays_put(place, place)
    :swap(first, second) => is_writable(variables, first.variable)
      and is_writable(variables, second.variable)
      and stays_put(first, second)
      and stays_put(second, first)
    :for_loop(header, body) => respects_kinds(variables, body)
      and is_read_only(variables, header.counter)
      and is_fixed_bound(variables, header.from)
      and is_fixed_bound(variables, header.to)
    :while_loop(header, body) =>
      respects_kinds(variables, body) and is_read_only(variables, header.counter)
    :local(_, _, scope) => respects_kinds(variables, scope)
  }
}

pub spec fn all_respect_kinds(variables: [Variable], statements: [Statement]) -> Bool {
  every statement in statements { respects_kinds(variables, statement) }
}

pub spec fn is_writable(variables: [Variable], variable: VariableId) -> Bool {
  variable < variables.size
    and variables[variable].kind is :global(_) | :array(_, _) | :temporary(:local)
}

pub spec fn is_read_only(variables: [Variable], variable: VariableId) -> Bool {
  variable < variables.size
    and variables[variable].kind is :temporary(:parameter | :counter | :bound)
}

pub spec fn is_fixed_bound(variables: [Variable], bound: Operand) -> Bool {
  match bound {
    :popped(_) | :computed(:number(_, _)) => true
    :computed(:read(place)) =>
      is_read_only(variables, place.variable) and place.index is :number(_, _)
    else => false
  }
}

// The parser adds variables as it goes, and never changes one.
pub spec fn extends(later: [Variable], earlier: [Variable]) -> Bool {
  earlier.size <= later.size and every i in 0..earlier.size { later[i].kind == earlier[i].kind }
}

pub proof fn still_respects_kinds(later: [Variable], earlier: [Variable], statement: Statement) {
  require extends(later, earlier), respects_kinds(earlier, statement)

  about extends(later, earlier), respects_kinds(earlier, statement)
  claim respects_kinds(later, statement)
}

proof fn read_only_is_never_written(
  variables: [Variable],
  procedures: [Statement],
  statement: Statement,
  variable: VariableId,
) {
  require all_respect_kinds(variables, procedures), respects_kinds(variables, statement)
  require is_read_only(variables, variable)
  decreases (procedures.size, weight(statement))
  claim not may_write(procedures, statement, variable)

  match statement.action {
    :sequence(first, second) | :branch(_, first, second) => {
      read_only_is_never_written(variables, procedures, first, variable)
      read_only_is_never_written(variables, procedures, second, variable)
    }
    :for_loop(_, inner) | :while_loop(_, inner) | :local(_, _, inner) =>
      read_only_is_never_written(variables, procedures, inner, variable)
    :call(index) if index < procedures.size =>
      read_only_is_never_written(variables, procedures[..index], procedures[index], variable)
    else => {}
  }
}

pub proof fn kinds_are_enough(
  variables: [Variable],
  procedures: [Statement],
  statement: Statement,
) {
  require all_respect_kinds(variables, procedures), respects_kinds(variables, statement)
  claim is_translatable(procedures, statement)

  match statement.action {
    :sequence(first, second) | :branch(_, first, second) => {
      kinds_are_enough(variables, procedures, first)
      kinds_are_enough(variables, procedures, second)
    }
    :for_loop(_, inner) | :while_loop(_, inner) | :local(_, _, inner) => {
      kinds_are_enough(variables, procedures, inner)
      prove every variable: VariableId {
        if is_read_only(variables, variable) { not may_write(procedures, inner, variable) }
      } by {
        if is_read_only(variables, variable) {
          read_only_is_never_written(variables, procedures, inner, variable)
        }
      }
    }
    else => {}
  }
}
