// The rules in NOTES.md, as terms for claims. Each list of statements has the procedures that the
// statement beside it may call.
import ./arithmetic { Word }
import ./semantics { State, for_outcome, outcome, outcome_with, while_outcome }
import ./syntax { Statement, VariableId, While }

part rules/forward_lemmas

// From the same variables, and whatever is on the history, either both versions stop at a fault or
// both end with the same variables.
pub spec fn computes_the_same(
  originals: [Statement],
  original: Statement,
  forwards: [Statement],
  forward: Statement,
) -> Bool {
  every plain: State {
    every recording: State {
      if differ_only_in_history(plain, recording) {
        end_alike(outcome(originals, original, plain), outcome(forwards, forward, recording))
      }
    }
  }
}

pub spec fn differ_only_in_history(first: State, second: State) -> Bool {
  first.memory == second.memory and first.max_turns == second.max_turns
}

pub spec fn end_alike(first: State?, second: State?) -> Bool {
  match (first, second) {
    (some(one), some(other)) => differ_only_in_history(one, other)
    (none, none) => true
    else => false
  }
}

pub spec fn uses_history(statement: Statement) -> Bool {
  match statement.action {
    :nothing | :swap(_, _) | :call(_) => false
    :sequence(first, second) => uses_history(first) or uses_history(second)
    :assign(_, value) => value is :popped(_)
    :branch(condition, yes, no) => condition is :popped(_) or uses_history(yes) or uses_history(no)
    :for_loop(range, body) =>
      range.from is :popped(_) or range.to is :popped(_) or uses_history(body)
    :while_loop(header, body) => header.is_counted or uses_history(body)
    :local(_, initial, scope) => initial is :popped(_) or uses_history(scope)
    :push(_, _) => true
  }
}
