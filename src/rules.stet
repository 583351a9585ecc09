// The rules in NOTES.md, as terms for claims. Each list of statements has the procedures that the
// statement beside it may call.
import ./arithmetic { Word }
import ./effects { Variables, changes_only, names_none_of }
import ./history { Entry }
import ./machine { Memory }
import ./ranges { Range, Ranges }
import ./semantics {
  State, after_operand, for_outcome, keeps_to, names, operand_value, outcome, outcome_with,
  value_of, while_outcome,
}
import ./syntax { Expr, Operand, Place, Statement, VariableId, While }
import ./well_formed { is_out_of_reach }

part rules/forward_lemmas, rules/range_lemmas

// From the same variables, and whatever is on the history, either both versions stop at a fault or
// both end with the same variables. The forward one may stop early only if they start outside the
// ranges.
pub spec fn computes_the_same(
  ranges: Ranges,
  originals: [Statement],
  original: Statement,
  forwards: [Statement],
  forward: Statement,
) -> Bool {
  every plain: State {
    every recording: State {
      if differ_only_in_history(plain, recording) {
        end_alike(
          keeps_to(plain, ranges),
          outcome(originals, original, plain),
          outcome(forwards, forward, recording),
        )
      }
    }
  }
}

pub spec fn differ_only_in_history(first: State, second: State) -> Bool {
  first.memory == second.memory
    and first.max_turns == second.max_turns
    and first.ranges == second.ranges
}

pub spec fn end_alike(began_in_range: Bool, plain: State?, recording: State?) -> Bool {
  match (plain, recording) {
    (some(one), some(other)) => differ_only_in_history(one, other)
    (none, none) => true
    (some(_), none) => not began_in_range
    (none, some(_)) => false
  }
}

// Wherever the forward version ends, the backward one leads back to the very state that it started
// from, if that was within the ranges: every variable, and the history.
pub spec fn is_undone(
  ranges: Ranges,
  forwards: [Statement],
  forward: Statement,
  backwards: [Statement],
  backward: Statement,
) -> Bool {
  every state: State {
    if keeps_to(state, ranges) and outcome(forwards, forward, state) is some(after) {
      outcome(backwards, backward, after) == state
    }
  }
}

// A run that ends with ranges declared would end with the same variables and history without them.
pub proof fn ranges_change_no_result(procedures: [Statement], statement: Statement, state: State) {
  claim if outcome(procedures, statement, state) is some(after) {
    outcome(procedures, statement, without_ranges(state)) == without_ranges(after)
  }

  statement_ignores_ranges(procedures, statement)
}

pub spec fn without_ranges(state: State) -> State { State { ..state, ranges: [] } }

// Each branch in the statement either records its choice, or can't change what its condition reads.
pub spec fn records_choices(forwards: [Statement], forward: Statement) -> Bool {
  match forward.action {
    :branch(:computed(condition), yes, no) => {
      is_recorded = ends_by_pushing_bit(yes, 1) and ends_by_pushing_bit(no, 0)
      is_stable = leaves_alone(forwards, yes, condition) and leaves_alone(forwards, no, condition)
      (is_recorded or is_stable)
        and records_choices(forwards, yes)
        and records_choices(forwards, no)
    }
    :branch(:popped(_), _, _) => false
    :sequence(first, second) =>
      records_choices(forwards, first) and records_choices(forwards, second)
    :for_loop(_, inner) | :while_loop(_, inner) | :local(_, _, inner) =>
      records_choices(forwards, inner)
    :nothing | :assign(_, _) | :swap(_, _) | :call(_) | :push(_, _) => true
  }
}

pub spec fn ends_by_pushing_bit(statement: Statement, bit: Word) -> Bool {
  last = if statement.action is :sequence(_, second) { second } else { statement }
  last.action is :push(:bit, :number(value, _)) and value == bit
}

// No run of the statement changes any variable that the condition names.
pub spec fn leaves_alone(procedures: [Statement], statement: Statement, condition: Expr) -> Bool {
  every state: State {
    if outcome(procedures, statement, state) is some(after) {
      every variable in 0..state.memory.size {
        if names(condition, variable) { after.memory[variable] == state.memory[variable] }
      }
    }
  }
}

// No statement gains more pushes than it's allowed. A push is charged to the offset in the source
// that it's made for, as `measure` charges it.
pub spec fn records_sparingly(
  ranges: Ranges,
  originals: [Statement],
  original: Statement,
  forward: Statement,
) -> Bool {
  every at: Int {
    pushes(forward, at) <= allowed_pushes(ranges, originals, original, at)
  }
}

pub spec fn pushes(forward: Statement, at: Int) -> Int {
  own = if forward.at == at { 1 } else { 0 }
  match forward.action {
    :nothing | :assign(_, _) | :swap(_, _) | :call(_) => 0
    :push(_, _) => own
    :sequence(first, second) | :branch(_, first, second) => pushes(first, at) + pushes(second, at)
    :for_loop(_, inner) | :local(_, _, inner) => pushes(inner, at)
    :while_loop(header, body) => pushes(body, at) + if header.is_counted { own } else { 0 }
  }
}

// A branch that has an update of something that its condition reads may have a push on each side. A
// `while` loop, a local and an update that's neither reversible nor a free xorshift step may have
// one each, and nothing else may have any.
pub spec fn allowed_pushes(
  ranges: Ranges,
  originals: [Statement],
  original: Statement,
  at: Int,
) -> Int {
  claim result >= 0

  own = if original.at == at { 1 } else { 0 }
  match original.action {
    :nothing | :swap(_, _) | :call(_) | :push(_, _) => 0
    :assign(place, operand) => if operand is :computed(value)
        and (is_reversible(value, place)
          or is_free_xorshift(value, place, range_of(ranges, place))) {
      0
    } else {
      own
    }
    :sequence(first, second) =>
      allowed_pushes(ranges, originals, first, at) + allowed_pushes(ranges, originals, second, at)
    :branch(condition, yes, no) => {
      is_stable =
        is_out_of_reach(originals, yes, condition) and is_out_of_reach(originals, no, condition)
      (if is_stable { 0 } else { 2 * own })
        + allowed_pushes(ranges, originals, yes, at)
        + allowed_pushes(ranges, originals, no, at)
    }
    :for_loop(_, body) => allowed_pushes(ranges, originals, body, at)
    :while_loop(_, inner) | :local(_, _, inner) =>
      own + allowed_pushes(ranges, originals, inner, at)
  }
}

// The value starts from the place, and only negates it, flips its bits, or adds, subtracts or xors
// something that doesn't name the place's variable.
pub spec fn is_reversible(value: Expr, place: Place) -> Bool {
  match value {
    :read(found) => found == place
    :unary(:negate | :complement, operand) => is_reversible(operand, place)
    :binary(:add | :subtract | :bit_xor, left, right) => (is_reversible(left, place)
        and not names(right, place.variable))
      or (is_reversible(right, place) and not names(left, place.variable))
    else => false
  }
}

// The value xors the place with a constant shift of itself, perhaps under a constant mask.
pub spec fn is_free_xorshift(value: Expr, place: Place, range: Range?) -> Bool {
  :binary(:bit_xor, :read(found), term) = value else return false
  found == place and match term {
    :binary(:bit_and, left, right) => (value_of(right, []) is some(mask)
        and is_lossless_shift(left, place, mask, range))
      or (value_of(left, []) is some(mask) and is_lossless_shift(right, place, mask, range))
    else => is_lossless_shift(term, place, -1, range)
  }
}

// It's by 1 to 63 bits. If it's to the right, the mask drops the sign or the range settles it.
pub spec fn is_lossless_shift(term: Expr, place: Place, mask: Word, range: Range?) -> Bool {
  :binary(operator, :read(found), count) = term else return false
  has_one_sign = range is some(Range { low, high }) and (low >= 0 or high <= 0)
  found == place
    and value_of(count, []) is some(1..=63)
    and (operator == :shift_left or (operator == :shift_right and (mask >= 0 or has_one_sign)))
}

pub spec fn range_of(ranges: Ranges, place: Place) -> Range? {
  if place.variable < ranges.size { ranges[place.variable] } else { none }
}

// A push of a variable that has a range is a narrow one in that range, and there's none if the
// range has only one value.
pub spec fn records_narrowly(ranges: Ranges, forward: Statement) -> Bool {
  match forward.action {
    :push(packing, :read(place))
      if place.variable < ranges.size and ranges[place.variable] is some(range) =>
        packing == :narrow(range) and range.high - range.low > 1
    :sequence(first, second) | :branch(_, first, second) =>
      records_narrowly(ranges, first) and records_narrowly(ranges, second)
    :for_loop(_, inner) | :while_loop(_, inner) | :local(_, _, inner) =>
      records_narrowly(ranges, inner)
    :nothing | :assign(_, _) | :swap(_, _) | :call(_) | :push(_, _) => true
  }
}

pub spec fn uses_history(statement: Statement) -> Bool {
  match statement.action {
    :nothing | :swap(_, _) | :call(_) => false
    :sequence(first, second) => uses_history(first) or uses_history(second)
    :assign(_, value) => value is :popped(_)
    :branch(condition, yes, no) => condition is :popped(_) or uses_history(yes) or uses_history(no)
    :for_loop(header, body) =>
      header.from is :popped(_) or header.to is :popped(_) or uses_history(body)
    :while_loop(header, body) => header.is_counted or uses_history(body)
    :local(_, initial, scope) => initial is :popped(_) or uses_history(scope)
    :push(_, _) => true
  }
}
