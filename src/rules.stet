// The rules in NOTES.md, as terms for claims. Each list of statements has the procedures that the
// statement beside it may call.
import ./arithmetic { Word }
import ./effects { Variables, changes_only, names_none_of }
import ./machine { Entry }
import ./semantics { State, for_outcome, names, outcome, outcome_with, while_outcome }
import ./syntax { Expr, Statement, VariableId, While }

part rules/forward_lemmas

// From the same variables, and whatever is on the history, either both versions stop at a fault or
// both end with the same variables.
pub spec fn computes_the_same(
  originals: [Statement],
  original: Statement,
  forwards: [Statement],
  forward: Statement,
) -> Bool {
  every plain: State {
    every recording: State {
      if differ_only_in_history(plain, recording) {
        end_alike(outcome(originals, original, plain), outcome(forwards, forward, recording))
      }
    }
  }
}

pub spec fn differ_only_in_history(first: State, second: State) -> Bool {
  first.memory == second.memory and first.max_turns == second.max_turns
}

pub spec fn end_alike(first: State?, second: State?) -> Bool {
  match (first, second) {
    (some(one), some(other)) => differ_only_in_history(one, other)
    (none, none) => true
    else => false
  }
}

// Wherever the forward version ends, the backward one leads back to the very state that it started
// from: every variable, and the history.
pub spec fn is_undone(
  forwards: [Statement],
  forward: Statement,
  backwards: [Statement],
  backward: Statement,
) -> Bool {
  every state: State {
    if outcome(forwards, forward, state) is some(after) {
      outcome(backwards, backward, after) == state
    }
  }
}

// Each branch in the statement either records its choice, or can't change what its condition reads.
pub spec fn records_choices(forwards: [Statement], forward: Statement) -> Bool {
  match forward.action {
    :branch(:computed(condition), yes, no) => {
      is_recorded = ends_by_pushing_bit(yes, 1) and ends_by_pushing_bit(no, 0)
      is_stable = leaves_alone(forwards, yes, condition) and leaves_alone(forwards, no, condition)
      (is_recorded or is_stable)
        and records_choices(forwards, yes)
        and records_choices(forwards, no)
    }
    :branch(:popped(_), _, _) => false
    :sequence(first, second) =>
      records_choices(forwards, first) and records_choices(forwards, second)
    :for_loop(_, inner) | :while_loop(_, inner) | :local(_, _, inner) =>
      records_choices(forwards, inner)
    :nothing | :assign(_, _) | :swap(_, _) | :call(_) | :push(_, _) => true
  }
}

pub spec fn ends_by_pushing_bit(statement: Statement, bit: Word) -> Bool {
  last = if statement.action is :sequence(_, second) { second } else { statement }
  last.action is :push(:bit, :number(value, _)) and value == bit
}

// No run of the statement changes any variable that the condition names.
pub spec fn leaves_alone(procedures: [Statement], statement: Statement, condition: Expr) -> Bool {
  every state: State {
    if outcome(procedures, statement, state) is some(after) {
      every variable in 0..state.memory.size {
        if names(condition, variable) { after.memory[variable] == state.memory[variable] }
      }
    }
  }
}

pub spec fn uses_history(statement: Statement) -> Bool {
  match statement.action {
    :nothing | :swap(_, _) | :call(_) => false
    :sequence(first, second) => uses_history(first) or uses_history(second)
    :assign(_, value) => value is :popped(_)
    :branch(condition, yes, no) => condition is :popped(_) or uses_history(yes) or uses_history(no)
    :for_loop(range, body) =>
      range.from is :popped(_) or range.to is :popped(_) or uses_history(body)
    :while_loop(header, body) => header.is_counted or uses_history(body)
    :local(_, initial, scope) => initial is :popped(_) or uses_history(scope)
    :push(_, _) => true
  }
}
