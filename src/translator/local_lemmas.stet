// Why a local's scope is undone, however the backward version comes by the local.
part of translator

spec fn entered(state: State, variable: VariableId, value: Word) -> State {
  State { ..state, memory: with_items(state.memory, variable, [value]) }
}

// How the translation of a local's scope fits into the translation of the whole.
spec data Scope { variable: VariableId, initial: Expr, inner: Versions, inside: Context }

spec fn Translated.undoes_scope(
  self,
  scope: Scope,
  context: Context,
  known: [Equation],
  itself: Variables,
) -> Bool {
  @undoes(scope.inner, scope.inside)
    and itself.has(scope.variable)
    and outlast(scope.inner.known, known, itself)
    and (every local in scope.inside.discarded {
      local == scope.variable or context.discarded.has(local)
    })
    and every state: State {
      if all_hold(context.known, state.memory)
          and scope.variable < state.memory.size
          and value_of(scope.initial, state.memory) is some(value) {
        all_hold(scope.inside.known, with_items(state.memory, scope.variable, [value]))
      }
    }
}

// The state at the end of the scope, while the local is still there.
spec fn Translated.end_of(self, scope: Scope, state: State) -> State? {
  if scope.variable >= state.memory.size { return none }
  value = try value_of(scope.initial, state.memory)
  if not fits(state.ranges, scope.variable, value) { return none }
  outcome(@forwards, scope.inner.forward, entered(state, scope.variable, value))
}

spec fn left(end: State, variable: VariableId, outer: State) -> State {
  if variable >= outer.memory.size { return end }
  State { ..end, memory: with_items(end.memory, variable, outer.memory[variable]) }
}

proof fn scope_is_undone(
  done: Translated,
  scope: Scope,
  context: Context,
  known: [Equation],
  itself: Variables,
  state: State,
) {
  require done.undoes_scope(scope, context, known, itself), done.relies_on(context.known, state)

  spec variable = scope.variable
  claim if done.end_of(scope, state) is some(end) {
    after = left(end, variable, state)
    end.memory[variable].size == 1
      and keeps_to(end, done.ranges)
      and all_hold(scope.inner.known, end.memory)
      and all_hold(known, after.memory)
      and outcome(done.backwards, scope.inner.backward, end) is some(restored)
      and differ_only_in_locals(left(restored, variable, state), state, context.discarded)
      and outcome_with(
        done.backwards,
        variable,
        end.memory[variable][0],
        scope.inner.backward,
        after,
      ) == left(restored, variable, state)
  }

  if done.end_of(scope, state) is some(end)
      and value_of(scope.initial, state.memory) is some(value) {
    after = left(end, variable, state)
    prove done.undoes_from(scope.inner, scope.inside, entered(state, variable, value))
    prove agree_outside(after.memory, end.memory, itself)
    prove end.memory[variable] == [end.memory[variable][0]]
    prove entered(after, variable, end.memory[variable][0]) == end
  }
}

proof fn unused_local_is_undone(
  done: Translated,
  whole: Versions,
  context: Context,
  scope: Scope,
  itself: Variables,
  used: Variables,
) {
  require done.undoes_scope(scope, context, whole.known, itself)
  require whole.forward.action
    == :local(scope.variable, :computed(scope.initial), scope.inner.forward)
  require whole.backward == scope.inner.backward, not used.has(scope.variable)
  require depends_only(done.backwards, whole.backward, used),
    changes_only(done.backwards, whole.backward, used)
  claim done.undoes(whole, context)

  prove every state: State { done.undoes_from(whole, context, state) } by {
    if done.relies_on(context.known, state) and done.end_of(scope, state) is some(end) {
      after = left(end, scope.variable, state)
      scope_is_undone(done, scope, context, whole.known, itself, state)
      prove outcome(done.forwards, whole.forward, state) == after
      prove match_on(end, after, used)
    }
  }
}

// Once the scope has ended, the expression gives the value that the local ended with.
spec fn Translated.gives_last_value(
  self,
  expression: Expr,
  scope: Scope,
  context: Context,
) -> Bool {
  every state: State {
    if @relies_on(context.known, state) and @end_of(scope, state) is some(end) {
      value_of(expression, left(end, scope.variable, state).memory)
        == value_of(:read(syntax.scalar(scope.variable)), end.memory)
    }
  }
}

proof fn initial_value_lasts(done: Translated, scope: Scope, context: Context, changed: Variables) {
  require changes_only(done.forwards, scope.inner.forward, changed)
  require not changed.has(scope.variable), names_none_of(scope.initial, changed)
  claim done.gives_last_value(scope.initial, scope, context)

  prove every state: State {
    if done.end_of(scope, state) is some(end) {
      agree_outside(left(end, scope.variable, state).memory, state.memory, changed)
    }
  }
}

proof fn recalled_value_is_last(
  done: Translated,
  scope: Scope,
  context: Context,
  known: [Equation],
  itself: Variables,
  recalled: Expr,
) {
  require done.undoes_scope(scope, context, known, itself), names_none_of(recalled, itself)
  require every state: State {
    if all_hold(scope.inner.known, state.memory) {
      inverse.recovers(recalled, syntax.scalar(scope.variable), state.memory, 0)
    }
  }

  claim done.gives_last_value(recalled, scope, context)

  prove every state: State {
    if done.relies_on(context.known, state) and done.end_of(scope, state) is some(end) {
      all_hold(scope.inner.known, end.memory)
        and agree_outside(
          left(end, scope.variable, state).memory,
          written(end.memory, syntax.scalar(scope.variable), 0),
          itself,
        )
    }
  }
}

proof fn recomputed_local_is_undone(
  done: Translated,
  whole: Versions,
  context: Context,
  scope: Scope,
  itself: Variables,
  value: Expr,
) {
  require done.undoes_scope(scope, context, whole.known, itself),
    done.gives_last_value(value, scope, context)
  require whole.forward.action
    == :local(scope.variable, :computed(scope.initial), scope.inner.forward)
  require whole.backward.action == :local(scope.variable, :computed(value), scope.inner.backward)
  claim done.undoes(whole, context)

  prove every state: State { done.undoes_from(whole, context, state) } by {
    if done.relies_on(context.known, state) and done.end_of(scope, state) is some(end) {
      scope_is_undone(done, scope, context, whole.known, itself, state)
    }
  }
}

// The local is within the range at the end of its scope.
spec fn Translated.ends_within(self, scope: Scope, range: Range?) -> Bool {
  every state: State {
    if keeps_to(state, @ranges) and @end_of(scope, state) is some(end) {
      rules.holds_within(end.memory, syntax.scalar(scope.variable), range)
    }
  }
}

// The range is the local's own, or else that of what it copies, if it's never changed.
proof fn local_ends_within(done: Translated, scope: Scope, changed: Variables, range: Range?) {
  require changes_only(done.forwards, scope.inner.forward, changed)
  require range == range_of(done.ranges, syntax.scalar(scope.variable))
    or (not changed.has(scope.variable)
      and scope.initial is :read(source)
      and range == range_of(done.ranges, source))
  claim done.ends_within(scope, range)
}

// Recording a local at the end of its scope changes no result.
proof fn recorded_local_computes_the_same(
  done: Translated,
  originals: [Statement],
  original: Statement,
  forward: Statement,
  scope: Scope,
  range: Range?,
  record: Statement,
  recorded: Operand,
) {
  require done.ends_within(scope, range),
    records(range, record, syntax.scalar(scope.variable), recorded)
  require original.action is :local(variable, :computed(initial), inner)
    and variable == scope.variable
    and initial == scope.initial
    and computes_the_same(done.ranges, originals, inner, done.forwards, scope.inner.forward)
  require forward.action is :local(variable, :computed(initial), both)
    and variable == scope.variable
    and initial == scope.initial
    and is_sequence(both, scope.inner.forward, record)
  claim computes_the_same(done.ranges, originals, original, done.forwards, forward)

  prove every plain: State {
    every start: State {
      if rules.differ_only_in_history(plain, start) {
        rules.end_alike(
          keeps_to(plain, done.ranges),
          outcome(originals, original, plain),
          outcome(done.forwards, forward, start),
        )
      }
    }
  } by {
    if done.end_of(scope, start) is some(end) {
      rules.record_is_kept(
        range,
        done.forwards,
        record,
        syntax.scalar(scope.variable),
        recorded,
        end,
      )
    }
  }
}

proof fn recorded_local_is_undone(
  done: Translated,
  whole: Versions,
  context: Context,
  scope: Scope,
  itself: Variables,
  range: Range?,
  record: Statement,
  recorded: Operand,
) {
  require done.undoes_scope(scope, context, whole.known, itself),
    done.ends_within(scope, range),
    records(range, record, syntax.scalar(scope.variable), recorded)
  require whole.forward.action is :local(variable, :computed(initial), both)
    and variable == scope.variable
    and initial == scope.initial
    and is_sequence(both, scope.inner.forward, record)
  require whole.backward.action == :local(scope.variable, recorded, scope.inner.backward)
  claim done.undoes(whole, context)

  prove every state: State { done.undoes_from(whole, context, state) } by {
    if done.relies_on(context.known, state) and done.end_of(scope, state) is some(end) {
      scope_is_undone(done, scope, context, whole.known, itself, state)
      after = left(end, scope.variable, state)
      rules.record_is_kept(
        range,
        done.forwards,
        record,
        syntax.scalar(scope.variable),
        recorded,
        end,
      )
      if outcome(done.forwards, record, end) is some(next) {
        last = State { ..after, history: next.history }
        prove operand_value(recorded, last) == end.memory[scope.variable][0]
        prove after_operand(recorded, last) == after
      }
    }
  }
}
