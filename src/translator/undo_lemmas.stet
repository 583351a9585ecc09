// Why a backward statement undoes its forward one, given that their parts do.
part of translator

spec fn Translated.undoes(self, versions: Versions, context: Context) -> Bool {
  every state: State { @undoes_from(versions, context, state) }
}

spec fn Translated.undoes_from(self, versions: Versions, context: Context, state: State) -> Bool {
  if @relies_on(context.known, state)
      and outcome(@forwards, versions.forward, state) is some(after) {
    all_hold(versions.known, after.memory)
      and ends_near(outcome(@backwards, versions.backward, after), state, context.discarded)
  } else {
    true
  }
}

spec fn Translated.relies_on(self, known: [Equation], state: State) -> Bool {
  keeps_to(state, @ranges) and all_hold(known, state.memory)
}

spec fn is_among(variable: Int, locals: [VariableId]) -> Bool {
  any local in locals { local == variable }
}

spec fn differ_only_in_locals(first: State, second: State, locals: [VariableId]) -> Bool {
  first.history == second.history
    and first.max_turns == second.max_turns
    and first.ranges == second.ranges
    and first.memory.size == second.memory.size
    and every variable in 0..first.memory.size {
      is_among(variable, locals) or first.memory[variable] == second.memory[variable]
    }
}

spec fn ends_near(end: State?, goal: State, locals: [VariableId]) -> Bool {
  end is some(reached) and differ_only_in_locals(reached, goal, locals)
}

spec fn is_subset(some_locals: [VariableId], locals: [VariableId]) -> Bool {
  every variable in some_locals { locals.has(variable) }
}

// The statement runs the same way whatever these locals hold.
spec fn ignores(procedures: [Statement], statement: Statement, locals: [VariableId]) -> Bool {
  every first: State {
    every second: State {
      if differ_only_in_locals(second, first, locals)
          and outcome(procedures, statement, first) is some(end) {
        ends_near(outcome(procedures, statement, second), end, locals)
      }
    }
  }
}

proof fn same_state(first: State, second: State, locals: [VariableId]) {
  require locals.size == 0, differ_only_in_locals(first, second, locals)

  about differ_only_in_locals(first, second, locals)
  claim first == second
}

proof fn sequence_is_undone(
  done: Translated,
  whole: Versions,
  context: Context,
  earlier: Versions,
  later: Versions,
  between: Context,
) {
  require done.undoes(earlier, context), done.undoes(later, between)
  require between.known == earlier.known, whole.known == later.known
  require is_subset(between.discarded, context.discarded)
  require ignores(done.backwards, earlier.backward, between.discarded)
  require is_sequence(whole.forward, earlier.forward, later.forward)
  require is_sequence(whole.backward, later.backward, earlier.backward)
  claim done.undoes(whole, context)

  prove every state: State { done.undoes_from(whole, context, state) } by {
    prove done.undoes_from(earlier, context, state)
    if outcome(done.forwards, earlier.forward, state) is some(middle) {
      prove done.undoes_from(later, between, middle)
    }
  }
}

// Whether `side` is what can be relied on when the condition turns out this way.
spec fn assumes(side: Context, context: Context, condition: Expr, is_true: Bool) -> Bool {
  side.discarded == context.discarded and every state: State {
    if all_hold(context.known, state.memory)
        and value_of(condition, state.memory) is some(value)
        and (value != 0) == is_true {
      all_hold(side.known, state.memory)
    }
  }
}

proof fn branch_is_undone(
  done: Translated,
  whole: Versions,
  context: Context,
  taken: Versions,
  if_true: Context,
  other: Versions,
  if_false: Context,
  changed: Variables,
) {
  require done.undoes(taken, if_true),
    done.undoes(other, if_false),
    outlast(context.known, whole.known, changed)
  require changes_only(done.forwards, taken.forward, changed),
    changes_only(done.forwards, other.forward, changed)
  require whole.forward.action is :branch(:computed(condition), yes, no)
    and assumes(if_true, context, condition, true)
    and assumes(if_false, context, condition, false)
    and if whole.backward.action == :branch(:popped(:bit), taken.backward, other.backward) {
      is_marked(done.forwards, yes, taken.forward, 1)
        and is_marked(done.forwards, no, other.forward, 0)
    } else {
      is_retested =
        whole.backward.action == :branch(:computed(condition), taken.backward, other.backward)
      is_empty =
        whole.backward.is_empty() and taken.backward.is_empty() and other.backward.is_empty()
      yes == taken.forward
        and no == other.forward
        and names_none_of(condition, changed)
        and (is_retested or is_empty)
    }

  claim done.undoes(whole, context)
}
