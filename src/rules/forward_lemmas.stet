// Why a forward statement computes the same as its original, given that its parts do.
part of rules

pub proof fn scopes_end_alike(
  ranges: Ranges,
  originals: [Statement],
  scope: Statement,
  forwards: [Statement],
  forward: Statement,
  variable: VariableId,
  value: Word,
  plain: State,
  recording: State,
) {
  require computes_the_same(ranges, originals, scope, forwards, forward)
  require differ_only_in_history(plain, recording)

  about computes_the_same(ranges, originals, scope, forwards, forward),
    outcome_with(originals, variable, value, scope, plain),
    outcome_with(forwards, variable, value, forward, recording)
  claim end_alike(
    keeps_to(plain, ranges),
    outcome_with(originals, variable, value, scope, plain),
    outcome_with(forwards, variable, value, forward, recording),
  )
}

pub proof fn for_loops_end_alike(
  ranges: Ranges,
  originals: [Statement],
  body: Statement,
  forwards: [Statement],
  forward: Statement,
  counter: VariableId,
  from: Word,
  to: Word,
  is_reversed: Bool,
  plain: State,
  recording: State,
) {
  require computes_the_same(ranges, originals, body, forwards, forward)
  require differ_only_in_history(plain, recording)
  decreases max(to - from, 0)

  about computes_the_same(ranges, originals, body, forwards, forward),
    for_outcome(originals, counter, from, to, is_reversed, body, plain),
    for_outcome(forwards, counter, from, to, is_reversed, forward, recording)
  claim end_alike(
    keeps_to(plain, ranges),
    for_outcome(originals, counter, from, to, is_reversed, body, plain),
    for_outcome(forwards, counter, from, to, is_reversed, forward, recording),
  )

  if from >= to { return }
  value = if is_reversed { to - 1 } else { from }
  (low, high) = if is_reversed { (from, to - 1) } else { (from + 1, to) }
  if outcome_with(originals, counter, value, body, plain) is some(one)
      and outcome_with(forwards, counter, value, forward, recording) is some(other) {
    for_loops_end_alike(
      ranges, originals, body, forwards, forward, counter, low, high, is_reversed, one, other,
    )
  }
}

pub proof fn while_loops_end_alike(
  ranges: Ranges,
  originals: [Statement],
  body: Statement,
  forwards: [Statement],
  forward: Statement,
  header: While,
  counted: While,
  turns: Word,
  plain: State,
  recording: State,
) {
  require computes_the_same(ranges, originals, body, forwards, forward)
  require differ_only_in_history(plain, recording)
  require counted.counter == header.counter and counted.condition == header.condition
  decreases Int.max_value() - turns

  about computes_the_same(ranges, originals, body, forwards, forward),
    while_outcome(originals, header, turns, body, plain),
    while_outcome(forwards, counted, turns, forward, recording)
  claim end_alike(
    keeps_to(plain, ranges),
    while_outcome(originals, header, turns, body, plain),
    while_outcome(forwards, counted, turns, forward, recording),
  )

  if turns < plain.max_turns
      and outcome_with(originals, header.counter, turns, body, plain) is some(one)
      and outcome_with(forwards, header.counter, turns, forward, recording) is some(other) {
    while_loops_end_alike(
      ranges,
      originals,
      body,
      forwards,
      forward,
      header,
      counted,
      turns + 1,
      one,
      other,
    )
  }
}

// Whether `both` runs `first` and then `second`.
pub spec fn is_sequence(both: Statement, first: Statement, second: Statement) -> Bool {
  opaque
  (first.action is :nothing and both == second)
    or (second.action is :nothing and both == first)
    or (both.action is :sequence(one, other) and one == first and other == second)
}

pub proof fn sequence_runs_both(
  procedures: [Statement],
  both: Statement,
  first: Statement,
  second: Statement,
  state: State,
) {
  require is_sequence(both, first, second)

  about is_sequence(both, first, second), outcome(procedures, both, state)
  claim outcome(procedures, both, state)
    == if outcome(procedures, first, state) is some(next) {
      outcome(procedures, second, next)
    } else {
      none
    }
}

// Whether `record` pushes the place in a way that suits the range, and `recorded` pops it in the
// same way. If the range has only one value, they can be nothing and that value.
pub spec fn records(range: Range?, record: Statement, place: Place, recorded: Operand) -> Bool {
  match (record.action, recorded) {
    (:push(packing, :read(found)), :popped(unpacking)) => found == place
      and packing == unpacking
      and match packing {
        :word => true
        :bit => false
        :narrow(values) => range == values
      }
    (:nothing, :computed(:number(value, _))) =>
      range is some(values) and values.low == value and values.high == value + 1
    else => false
  }
}

pub spec fn holds_within(memory: Memory, place: Place, range: Range?) -> Bool {
  value_of(:read(place), memory) is some(value)
    and if range is some(values) { values.has(value) } else { true }
}

// Recording changes only the history. From within the range it can't fail, and the operand takes
// the value off the history again, whatever has become of the variables.
pub proof fn record_is_kept(
  range: Range?,
  procedures: [Statement],
  record: Statement,
  place: Place,
  recorded: Operand,
  state: State,
) {
  require records(range, record, place, recorded)
  claim if outcome(procedures, record, state) is some(next) { differ_only_in_history(next, state) }
  claim if holds_within(state.memory, place, range) {
    outcome(procedures, record, state) is some(next) and every later: State {
      if later.history == next.history {
        operand_value(recorded, later) == value_of(:read(place), state.memory)
          and after_operand(recorded, later) == State { ..later, history: state.history }
      }
    }
  }
}

pub proof fn forward_changes_the_same(
  ranges: Ranges,
  originals: [Statement],
  original: Statement,
  forwards: [Statement],
  forward: Statement,
  changed: Variables,
) {
  require computes_the_same(ranges, originals, original, forwards, forward)
  require changes_only(originals, original, changed)

  about computes_the_same(ranges, originals, original, forwards, forward),
    changes_only(originals, original, changed)
  claim changes_only(forwards, forward, changed)
}

// Whether `marked` runs `side`, and then pushes the bit.
pub spec fn is_marked(
  procedures: [Statement],
  marked: Statement,
  side: Statement,
  bit: Word,
) -> Bool {
  every state: State {
    outcome(procedures, marked, state)
      == if outcome(procedures, side, state) is some(next) {
        semantics.pushed(next, Entry { width: :bits(1), value: bit })
      } else {
        none
      }
  }
}

pub proof fn marking_changes_no_result(
  ranges: Ranges,
  originals: [Statement],
  original: Statement,
  forwards: [Statement],
  side: Statement,
  marked: Statement,
  bit: Word,
) {
  require computes_the_same(ranges, originals, original, forwards, side)
  require is_marked(forwards, marked, side, bit)

  about computes_the_same(ranges, originals, original, forwards, side),
    is_marked(forwards, marked, side, bit)
  claim computes_the_same(ranges, originals, original, forwards, marked)
}

pub proof fn condition_is_left_alone(
  procedures: [Statement],
  side: Statement,
  changed: Variables,
  condition: Expr,
) {
  require changes_only(procedures, side, changed), names_none_of(condition, changed)
  claim leaves_alone(procedures, side, condition)
}
