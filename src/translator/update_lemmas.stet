// Why an assignment or a swap is undone.
part of translator

// The place has the same index afterward, so writing the old value there restores the memory.
proof fn write_is_undone(place: Place, before: State, value: Word, operand: Operand, after: State) {
  require is_independent(place.index, place), after.memory == written(before.memory, place, value)
  require keeps_to(before, after.ranges)
  require index_of(place, before.memory) is some(index)
    and operand_value(operand, after) == before.memory[place.variable][index]
  claim assigned(place, operand, after)
    == State { ..after_operand(operand, after), memory: before.memory }
}

proof fn swap_is_undone(
  first: Place,
  second: Place,
  changed: Variables,
  memory: Memory,
  ranges: Ranges,
) {
  require changed.has(first.variable), changed.has(second.variable)
  require names_none_of(first.index, changed), names_none_of(second.index, changed)
  claim if semantics.is_in_range(memory, ranges)
      and swapped(first, second, memory, ranges) is some(after) {
    agree_outside(after, memory, changed) and swapped(first, second, after, ranges) == memory
  }

  if swapped(first, second, memory, ranges) is some(after) {
    prove agree_outside(after, memory, changed)
  }
}

// The equations that are known after `place = value` do hold then.
spec fn follows(place: Place, value: Expr, before: [Equation], after: [Equation]) -> Bool {
  every state: State {
    if all_hold(before, state.memory)
        and index_of(place, state.memory) is not none
        and value_of(value, state.memory) is some(new) {
      all_hold(after, written(state.memory, place, new))
    }
  }
}

spec fn Translated.gives_old_value(
  self,
  expression: Expr,
  place: Place,
  value: Expr,
  known: [Equation],
) -> Bool {
  every state: State {
    if @relies_on(known, state)
        and index_of(place, state.memory) is not none
        and value_of(value, state.memory) is some(new)
        and fits(@ranges, place.variable, new) {
      inverse.recovers(expression, place, state.memory, new)
    }
  }
}

proof fn assignment_is_undone(
  done: Translated,
  whole: Versions,
  context: Context,
  place: Place,
  value: Expr,
  original: Statement,
  record: Statement,
  recorded: Operand,
) {
  require original.action == :assign(place, :computed(value)),
    records(range_of(done.ranges, place), record, place, recorded)
  require is_independent(place.index, place), follows(place, value, context.known, whole.known)
  require match whole.backward.action {
    :nothing => whole.forward == original and context.discarded.has(place.variable)
    :assign(target, operand) => {
      is_recorded = operand == recorded and is_sequence(whole.forward, record, original)
      is_worked_out = whole.forward == original
        and operand is :computed(before)
        and done.gives_old_value(before, place, value, context.known)
      target == place and (is_recorded or is_worked_out)
    }
    else => false
  }

  claim done.undoes(whole, context)

  prove every state: State { done.undoes_from(whole, context, state) } by {
    rules.record_is_kept(
      range_of(done.ranges, place),
      done.forwards,
      record,
      place,
      recorded,
      state,
    )
    if done.relies_on(context.known, state)
        and outcome(done.forwards, whole.forward, state) is some(after)
        and value_of(value, state.memory) is some(new) {
      prove index_of(place, state.memory) is not none
        and after.memory == written(state.memory, place, new)
      if whole.backward.action is :assign(_, operand) {
        write_is_undone(place, state, new, operand, after)
      }
    }
  }
}

proof fn exchange_is_undone(
  done: Translated,
  whole: Versions,
  context: Context,
  first: Place,
  second: Place,
  changed: Variables,
) {
  require whole.forward.action == :swap(first, second), outlast(context.known, whole.known, changed)
  require changed.has(first.variable), changed.has(second.variable)
  require names_none_of(first.index, changed), names_none_of(second.index, changed)
  require whole.backward == whole.forward
    or (whole.backward.action is :nothing
      and context.discarded.has(first.variable)
      and context.discarded.has(second.variable))
  claim done.undoes(whole, context)

  prove every state: State { done.undoes_from(whole, context, state) } by {
    swap_is_undone(first, second, changed, state.memory, state.ranges)
  }
}
