// Why a backward loop undoes its forward one, given that each turn does.
part of translator

spec fn Translated.undoes_turn(self, counter: VariableId, turn: Turn) -> Bool {
  every state: State {
    every value: Word { @undoes_turn_from(counter, turn, value, state) }
  }
}

// Undoing the later turns may have left anything in the discarded locals.
spec fn Translated.undoes_turn_from(
  self,
  counter: VariableId,
  turn: Turn,
  value: Word,
  state: State,
) -> Bool {
  Context { known, discarded } = turn.inside
  if @relies_on(known, state)
      and outcome_with(@forwards, counter, value, turn.forward, state) is some(after) {
    all_hold(known, after.memory) and every near: State {
      if differ_only_in_locals(near, after, discarded) {
        ends_near(outcome_with(@backwards, counter, value, turn.backward, near), state, discarded)
      }
    }
  } else {
    true
  }
}

// Whether `inside` asks no more of the variables than `context` does, and discards no more.
spec fn is_within(inside: Context, context: Context) -> Bool {
  is_subset(inside.discarded, context.discarded)
    and every equation in inside.known { context.known.has(equation) }
}

proof fn turn_is_undone(
  done: Translated,
  counter: VariableId,
  body: Versions,
  turn: Turn,
  changed: Variables,
  varying: Variables,
) {
  require done.undoes(body, turn.inside),
    turn.forward == body.forward,
    turn.backward == body.backward
  require ignores(done.backwards, body.backward, turn.inside.discarded)
  require changes_only(done.forwards, body.forward, changed), not changed.has(counter)
  require varying.has(counter), every variable in changed { varying.has(variable) }
  require outlast(turn.inside.known, turn.inside.known, varying)
  claim done.undoes_turn(counter, turn)

  prove every state: State {
    every value: Word { done.undoes_turn_from(counter, turn, value, state) }
  } by {
    start = entered(state, counter, value)
    if done.relies_on(turn.inside.known, state)
        and counter < state.memory.size
        and fits(state.ranges, counter, value)
        and outcome(done.forwards, body.forward, start) is some(end) {
      after = State { ..end, memory: with_items(end.memory, counter, state.memory[counter]) }
      prove agree_outside(start.memory, state.memory, varying)
      prove agree_outside(after.memory, state.memory, varying)
      prove done.undoes_from(body, turn.inside, start)
      prove every near: State {
        if differ_only_in_locals(near, after, turn.inside.discarded) {
          differ_only_in_locals(entered(near, counter, value), end, turn.inside.discarded)
        }
      }
    }
  }
}

// A loop is all but its last turn, and then that turn.
proof fn last_turn(
  procedures: [Statement],
  counter: VariableId,
  from: Word,
  to: Word,
  is_reversed: Bool,
  body: Statement,
  state: State,
) {
  require from < to
  decreases to - from

  spec last = if is_reversed { from } else { to - 1 }
  spec low = if is_reversed { from + 1 } else { from }
  spec high = if is_reversed { to } else { to - 1 }
  claim for_outcome(procedures, counter, from, to, is_reversed, body, state)
    == if for_outcome(procedures, counter, low, high, is_reversed, body, state) is some(nearly) {
      outcome_with(procedures, counter, last, body, nearly)
    } else {
      none
    }

  (first, next_from, next_to) = if is_reversed {
    (to - 1, from, to - 1)
  } else {
    (from, from + 1, to)
  }

  if next_from < next_to and outcome_with(procedures, counter, first, body, state) is some(next) {
    last_turn(procedures, counter, next_from, next_to, is_reversed, body, next)
  }
}

proof fn turns_are_undone(
  done: Translated,
  counter: VariableId,
  turn: Turn,
  from: Word,
  to: Word,
  is_reversed: Bool,
  state: State,
) {
  require done.undoes_turn(counter, turn), done.relies_on(turn.inside.known, state)
  decreases max(to - from, 0)
  claim if for_outcome(done.forwards, counter, from, to, is_reversed, turn.forward, state)
      is some(after) {
    all_hold(turn.inside.known, after.memory)
      and ends_near(
        for_outcome(done.backwards, counter, from, to, not is_reversed, turn.backward, after),
        state,
        turn.inside.discarded,
      )
  }

  if from >= to { return }
  (first, low, high) = if is_reversed { (to - 1, from, to - 1) } else { (from, from + 1, to) }
  if outcome_with(done.forwards, counter, first, turn.forward, state) is some(next) {
    turns_are_undone(done, counter, turn, low, high, is_reversed, next)
    if for_outcome(done.forwards, counter, low, high, is_reversed, turn.forward, next)
        is some(after) {
      last_turn(done.backwards, counter, from, to, not is_reversed, turn.backward, after)
    }
  }
}

proof fn empty_loop_does_nothing(
  procedures: [Statement],
  counter: VariableId,
  from: Word,
  to: Word,
  is_reversed: Bool,
  body: Statement,
  state: State,
) {
  require body.action is :nothing
  decreases max(to - from, 0)
  claim if for_outcome(procedures, counter, from, to, is_reversed, body, state) is some(after) {
    after == state
  }

  if from >= to { return }
  (first, low, high) = if is_reversed { (to - 1, from, to - 1) } else { (from, from + 1, to) }
  empty_loop_does_nothing(procedures, counter, low, high, is_reversed, body, state)
}

proof fn for_loop_is_undone(
  done: Translated,
  whole: Versions,
  context: Context,
  header: For,
  turn: Turn,
  changed: Variables,
) {
  require done.undoes_turn(header.counter, turn), is_within(turn.inside, context)
  require whole.forward.action == :for_loop(header, turn.forward), whole.known == turn.inside.known
  require changes_only(done.forwards, turn.forward, changed)
  require header.from is :computed(from) and names_none_of(from, changed)
  require header.to is :computed(to) and names_none_of(to, changed)
  require (whole.backward.action is :nothing and turn.backward.action is :nothing)
    or whole.backward.action
      == :for_loop(For { ..header, is_reversed: not header.is_reversed }, turn.backward)
  claim done.undoes(whole, context)

  prove every state: State { done.undoes_from(whole, context, state) } by {
    if done.relies_on(context.known, state)
        and outcome(done.forwards, whole.forward, state) is some(after)
        and operand_value(header.from, state) is some(from)
        and operand_value(header.to, state) is some(to) {
      turns_are_undone(done, header.counter, turn, from, to, header.is_reversed, state)
      prove agree_outside(after.memory, state.memory, changed)
      prove operand_value(header.from, after) == from and operand_value(header.to, after) == to
      if turn.backward.action is :nothing {
        empty_loop_does_nothing(
          done.backwards,
          header.counter,
          from,
          to,
          not header.is_reversed,
          turn.backward,
          after,
        )
      }
    }
  }
}

// The number of turns that the loop has taken when it stops.
spec fn final_count(
  procedures: [Statement],
  header: While,
  turns: Word,
  body: Statement,
  state: State,
) -> Word {
  decreases Int.max_value() - turns
  claim result >= turns

  if value_of(header.condition, state.memory) == 0 or turns >= state.max_turns { return turns }
  next = outcome_with(procedures, header.counter, turns, body, state) else return turns
  final_count(procedures, header, turns + 1, body, next)
}

// A `while` loop does what a `for` loop with the same number of turns would.
proof fn while_is_a_for_loop(
  procedures: [Statement],
  header: While,
  turns: Word,
  body: Statement,
  state: State,
) {
  decreases Int.max_value() - turns

  spec count = final_count(procedures, header, turns, body, state)
  claim if while_outcome(procedures, header, turns, body, state) is some(after) {
    for_outcome(procedures, header.counter, turns, count, false, body, state) is some(end)
      and after
        == if header.is_counted { pushed(end, Entry { width: :word, value: count }) } else { end }
  }

  if turns < state.max_turns
      and outcome_with(procedures, header.counter, turns, body, state) is some(next) {
    while_is_a_for_loop(procedures, header, turns + 1, body, next)
  }
}

proof fn while_loop_is_undone(
  done: Translated,
  whole: Versions,
  context: Context,
  header: While,
  turn: Turn,
) {
  require done.undoes_turn(header.counter, turn), is_within(turn.inside, context)
  require whole.forward.action == :while_loop(header, turn.forward),
    whole.known == turn.inside.known
  require if header.is_counted {
    whole.backward.action is :for_loop(countdown, body)
      and body == turn.backward
      and countdown.counter == header.counter
      and countdown.from is :computed(:number(0, _))
      and countdown.to is :popped(:word)
      and countdown.is_reversed
  } else {
    whole.backward.action is :nothing and turn.backward.action is :nothing
  }

  claim done.undoes(whole, context)

  prove every state: State { done.undoes_from(whole, context, state) } by {
    count = final_count(done.forwards, header, 0, turn.forward, state)
    while_is_a_for_loop(done.forwards, header, 0, turn.forward, state)
    if done.relies_on(context.known, state)
        and for_outcome(done.forwards, header.counter, 0, count, false, turn.forward, state)
          is some(end) {
      turns_are_undone(done, header.counter, turn, 0, count, false, state)
      prove after_operand(:popped(:word), pushed(end, Entry { width: :word, value: count })) == end
      if not header.is_counted {
        empty_loop_does_nothing(done.backwards, header.counter, 0, count, true, turn.backward, end)
      }
    }
  }
}
