// Why a local's scope is undone, however the backward version comes by the local.
part of translator

spec fn entered(state: State, variable: VariableId, value: Word) -> State {
  State { ..state, memory: with_items(state.memory, variable, [value]) }
}

// How the translation of a local's scope fits into the translation of the whole.
spec fn Translated.undoes_scope(self, scope: Scope) -> Bool {
  @undoes(scope.inner, scope.inside)
    and changes_only(@forwards, scope.inner.forward, scope.changed)
    and scope.itself.has(scope.variable)
    and outlast(scope.inner.known, scope.known, scope.itself)
    and (every local in scope.inside.discarded {
      local == scope.variable or scope.outside.discarded.has(local)
    })
    and every state: State {
      if all_hold(scope.outside.known, state.memory)
          and scope.variable < state.memory.size
          and value_of(scope.initial, state.memory) is some(value) {
        all_hold(scope.inside.known, with_items(state.memory, scope.variable, [value]))
      }
    }
}

// The state at the end of the scope, while the local is still there.
spec fn Translated.end_of(self, scope: Scope, state: State) -> State? {
  if scope.variable >= state.memory.size { return none }
  value = try value_of(scope.initial, state.memory)
  if not fits(state.ranges, scope.variable, value) { return none }
  outcome(@forwards, scope.inner.forward, entered(state, scope.variable, value))
}

spec fn left(end: State, variable: VariableId, outer: State) -> State {
  if variable >= outer.memory.size { return end }
  State { ..end, memory: with_items(end.memory, variable, outer.memory[variable]) }
}

proof fn scope_is_undone(done: Translated, scope: Scope, state: State) {
  require done.undoes_scope(scope), done.relies_on(scope.outside.known, state)

  spec variable = scope.variable
  claim if done.end_of(scope, state) is some(end) {
    after = left(end, variable, state)
    end.memory[variable].size == 1
      and keeps_to(end, done.ranges)
      and all_hold(scope.inner.known, end.memory)
      and all_hold(scope.known, after.memory)
      and outcome(done.backwards, scope.inner.backward, end) is some(restored)
      and differ_only_in_locals(left(restored, variable, state), state, scope.outside.discarded)
      and outcome_with(
        done.backwards,
        variable,
        end.memory[variable][0],
        scope.inner.backward,
        after,
      ) == left(restored, variable, state)
  }

  if done.end_of(scope, state) is some(end)
      and value_of(scope.initial, state.memory) is some(value) {
    after = left(end, variable, state)
    prove done.undoes_from(scope.inner, scope.inside, entered(state, variable, value))
    prove agree_outside(after.memory, end.memory, scope.itself)
    prove end.memory[variable] == [end.memory[variable][0]]
    prove entered(after, variable, end.memory[variable][0]) == end
  }
}

// Whether the scope can be undone, if that's how the backward version comes by the local.
spec fn Translated.is_enough(self, last_value: LastValue, scope: Scope) -> Bool {
  match last_value {
    :unused => @undoes_without_local(scope)
    :worked_out(value) => @gives_last_value(value, scope)
    :recorded(range) => @ends_within(scope, range)
  }
}

// Undoing the scope does the same whether the local is there or not.
spec fn Translated.undoes_without_local(self, scope: Scope) -> Bool {
  every state: State {
    if @end_of(scope, state) is some(end)
        and outcome(@backwards, scope.inner.backward, end) is some(restored) {
      outcome(@backwards, scope.inner.backward, left(end, scope.variable, state))
        == left(restored, scope.variable, state)
    }
  }
}

proof fn unused_local_is_not_missed(done: Translated, scope: Scope, used: Variables) {
  require not used.has(scope.variable)
  require depends_only(done.backwards, scope.inner.backward, used),
    changes_only(done.backwards, scope.inner.backward, used)
  claim done.undoes_without_local(scope)
}

// Once the scope has ended, the expression gives the value that the local ended with.
spec fn Translated.gives_last_value(self, expression: Expr, scope: Scope) -> Bool {
  every state: State {
    if @relies_on(scope.outside.known, state) and @end_of(scope, state) is some(end) {
      value_of(expression, left(end, scope.variable, state).memory)
        == value_of(:read(syntax.scalar(scope.variable)), end.memory)
    }
  }
}

proof fn initial_value_lasts(done: Translated, scope: Scope) {
  require changes_only(done.forwards, scope.inner.forward, scope.changed)
  require not scope.changed.has(scope.variable), names_none_of(scope.initial, scope.changed)
  claim done.gives_last_value(scope.initial, scope)

  prove every state: State {
    if done.end_of(scope, state) is some(end) {
      agree_outside(left(end, scope.variable, state).memory, state.memory, scope.changed)
    }
  }
}

proof fn recalled_value_is_last(done: Translated, scope: Scope, recalled: Expr) {
  require done.undoes_scope(scope), names_none_of(recalled, scope.itself)
  require every state: State {
    if all_hold(scope.inner.known, state.memory) {
      inverse.recovers(recalled, syntax.scalar(scope.variable), state.memory, 0)
    }
  }

  claim done.gives_last_value(recalled, scope)

  prove every state: State {
    if done.relies_on(scope.outside.known, state) and done.end_of(scope, state) is some(end) {
      all_hold(scope.inner.known, end.memory)
        and agree_outside(
          left(end, scope.variable, state).memory,
          written(end.memory, syntax.scalar(scope.variable), 0),
          scope.itself,
        )
    }
  }
}

// The local is within the range at the end of its scope.
spec fn Translated.ends_within(self, scope: Scope, range: Range?) -> Bool {
  every state: State {
    if keeps_to(state, @ranges) and @end_of(scope, state) is some(end) {
      rules.holds_within(end.memory, syntax.scalar(scope.variable), range)
    }
  }
}

// The range is the local's own, or else that of what it copies, if it's never changed.
proof fn local_ends_within(done: Translated, scope: Scope, range: Range?) {
  require changes_only(done.forwards, scope.inner.forward, scope.changed)
  require range == range_of(done.ranges, syntax.scalar(scope.variable))
    or (not scope.changed.has(scope.variable)
      and scope.initial is :read(source)
      and range == range_of(done.ranges, source))
  claim done.ends_within(scope, range)
}

// Whether `record` and `start` are what each version does about the local's last value.
spec fn carries_out(
  last_value: LastValue,
  scope: Scope,
  record: Statement,
  start: Operand?,
) -> Bool {
  match last_value {
    :unused => record.action is :nothing and start is none
    :worked_out(value) =>
      record.action is :nothing and start is some(:computed(found)) and found == value
    :recorded(range) =>
      start is some(recorded) and records(range, record, syntax.scalar(scope.variable), recorded)
  }
}

// Whether the statement declares the local, runs its scope and then runs `record`.
spec fn ends_with_record(forward: Statement, scope: Scope, record: Statement) -> Bool {
  forward.action is :local(variable, :computed(initial), both)
    and variable == scope.variable
    and initial == scope.initial
    and is_sequence(both, scope.inner.forward, record)
}

// Recording a local at the end of its scope changes no result.
proof fn local_computes_the_same(
  done: Translated,
  originals: [Statement],
  original: Statement,
  forward: Statement,
  scope: Scope,
  last_value: LastValue,
  record: Statement,
  start: Operand?,
) {
  require done.is_enough(last_value, scope), carries_out(last_value, scope, record, start)
  require original.action is :local(variable, :computed(initial), inner)
    and variable == scope.variable
    and initial == scope.initial
    and computes_the_same(done.ranges, originals, inner, done.forwards, scope.inner.forward)
  require ends_with_record(forward, scope, record)
  claim computes_the_same(done.ranges, originals, original, done.forwards, forward)

  prove every plain: State {
    every state: State {
      if rules.differ_only_in_history(plain, state) {
        rules.end_alike(
          keeps_to(plain, done.ranges),
          outcome(originals, original, plain),
          outcome(done.forwards, forward, state),
        )
      }
    }
  } by {
    if last_value is :recorded(range)
        and start is some(recorded)
        and done.end_of(scope, state) is some(end) {
      place = syntax.scalar(scope.variable)
      rules.record_is_kept(range, done.forwards, record, place, recorded, end)
    }
  }
}

proof fn local_is_undone(
  done: Translated,
  whole: Versions,
  scope: Scope,
  last_value: LastValue,
  record: Statement,
  start: Operand?,
) {
  require done.undoes_scope(scope), done.is_enough(last_value, scope)
  require carries_out(last_value, scope, record, start)
  require ends_with_record(whole.forward, scope, record), whole.known == scope.known
  require if start is some(value) {
    whole.backward.action == :local(scope.variable, value, scope.inner.backward)
  } else {
    whole.backward == scope.inner.backward
  }

  claim done.undoes(whole, scope.outside)

  prove every state: State { done.undoes_from(whole, scope.outside, state) } by {
    if done.relies_on(scope.outside.known, state) and done.end_of(scope, state) is some(end) {
      scope_is_undone(done, scope, state)
      after = left(end, scope.variable, state)
      if last_value is :recorded(range) and start is some(recorded) {
        place = syntax.scalar(scope.variable)
        rules.record_is_kept(range, done.forwards, record, place, recorded, end)
        if outcome(done.forwards, record, end) is some(next) {
          last = State { ..after, history: next.history }
          prove operand_value(recorded, last) == end.memory[scope.variable][0]
        }
      }
    }
  }
}
