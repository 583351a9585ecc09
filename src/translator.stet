// Makes a forward and a backward version of each procedure.
import ./arithmetic { Word }
import ./effects {
  Changes, Uses, Variables, agree_outside, changes_only, depends_only, first_read, match_on,
  names_none_of, reads_any,
}
import ./equations { Equation, all_hold, outlast }
import ./history { Entry, Packing }
import ./inverse { is_independent }
import ./machine { Memory }
import ./modular
import ./ranges { Range, Ranges }
import ./rules {
  computes_the_same, is_marked, is_sequence, is_undone, pushes, range_of, records, records_choices,
  records_narrowly, records_sparingly, uses_history,
}
import ./semantics {
  State, after_operand, assigned, for_outcome, fits, index_of, keeps_to, operand_value, outcome,
  outcome_with, pushed, swapped, value_of, while_outcome, with_items, written,
}
import ./syntax {
  Action, Expr, For, Operand, Place, Program, Remark, Statement, Variable, VariableId, While,
}
import ./well_formed { are_translatable, is_translatable, may_write, stays_put }
import ./xorshift

part translator/locals
part translator/precedents
part translator/undo_lemmas
part translator/update_lemmas
part translator/loop_lemmas
part translator/local_lemmas

// Both lists match the original bodies. A call in one of them goes to a body in the same list. They
// rely on the variables' keeping to `ranges`.
pub data Translated {
  ranges: Ranges,
  forwards: List<Statement> = [],
  backwards: List<Statement> = [],
}

// The original has a push or a pop of its own, which would be mixed up with the translator's.
pub data UsesHistory { at: Size }

// What a statement's translation can rely on.
data Context {
  known: List<Equation> = [],  // These hold before the statement.
  // Nothing uses these locals once the statement has been undone, so they needn't be restored.
  discarded: List<VariableId> = [],
}

// The locals that each loop, known by its counter, could discard when it was last translated. An
// outer loop's next try starts from these, or the tries of nested loops would multiply.
type Settled = Map<VariableId, Variables>

// `known` holds after the statement.
data Versions { forward: Statement, backward: Statement, known: List<Equation> }

// A loop's body, and what it relies on. What's known there still holds after the loop.
data Turn {
  forward: Statement,
  backward: Statement,
  inside: Context,
  changed: ProofOnly<Variables>,
}

// What's known about the procedures that have been translated so far.
type Translator {
  done: Translated,
  variables: [Variable],  // Only for their kinds. The ranges to go by are those in `done`.
  precedents: Precedents,
  changes: Changes = Changes.new(),  // What each original can change.
  needs: Uses = Uses.new(),          // What each backward version uses.
}
  claim @done.computes_the_same_as(@changes.bodies)
  claim @done.records_its_choices()
  claim @done.records_sparingly_for(@changes.bodies)
  claim @done.records_in_range()
  claim @done.undoes_itself()
  claim @needs.bodies == @done.backwards

pub spec fn Translated.computes_the_same_as(self, bodies: [Statement]) -> Bool {
  @forwards.size == bodies.size and every i in 0..bodies.size {
    computes_the_same(@ranges, bodies[..i], bodies[i], @forwards[..i], @forwards[i])
  }
}

pub spec fn Translated.undoes_itself(self) -> Bool {
  @backwards.size == @forwards.size and every i in 0..@forwards.size {
    is_undone(@ranges, @forwards[..i], @forwards[i], @backwards[..i], @backwards[i])
  }
}

pub spec fn Translated.records_its_choices(self) -> Bool {
  every i in 0..@forwards.size { records_choices(@forwards[..i], @forwards[i]) }
}

pub spec fn Translated.records_in_range(self) -> Bool {
  every forward in @forwards { records_narrowly(@ranges, forward) }
}

pub spec fn Translated.records_sparingly_for(self, bodies: [Statement]) -> Bool {
  @forwards.size == bodies.size and every i in 0..bodies.size {
    records_sparingly(@ranges, bodies[..i], bodies[i], @forwards[i])
  }
}

spec fn Translator.mirrors(self, original: Statement, forward: Statement) -> Bool {
  computes_the_same(@done.ranges, @changes.bodies, original, @done.forwards, forward)
    and records_choices(@done.forwards, forward)
    and records_narrowly(@done.ranges, forward)
    and records_sparingly(@done.ranges, @changes.bodies, original, forward)
}

pub fn translate(program: Program) -> Translated {
  proved require are_translatable(program.bodies)
  claim fails == any body in program.bodies { uses_history(body) }
  claim if succeeds { result.ranges == program.ranges() }
  claim if succeeds { result.computes_the_same_as(program.bodies) }
  claim if succeeds { result.records_its_choices() }
  claim if succeeds { result.records_sparingly_for(program.bodies) }
  claim if succeeds { result.records_in_range() }
  claim if succeeds { result.undoes_itself() }

  precedents = find_precedents(program)
  translator = translate_with(program, program.ranges(), precedents)
  take translator.done
}

// Translates all the procedures, as if the variables had these ranges.
fn translate_with(
  program: Program,
  take ranges: Ranges,
  take precedents: Precedents,
) -> Translator {
  proved require are_translatable(program.bodies)
  claim fails == any body in program.bodies { uses_history(body) }
  claim if succeeds {
    result.done.ranges == old ranges and result.changes.bodies == program.bodies
  }

  var translator = Translator {
    done: Translated { ranges },
    variables: program.variables,
    precedents,
  }

  for body in program.bodies { translator.add(body) }

  translator
}

fn Translator.add(edit self, body: Statement) {
  proved require is_translatable(@changes.bodies, body)
  claim fails == uses_history(body)
  claim if succeeds { @changes.bodies == old @changes.bodies + [body] }
  claim @done.ranges == old @done.ranges

  var settled: Settled = Map()
  Versions { forward, backward, .. } = @statement(body, Context {}, edit settled)
  @changes.add(body)
  @needs.add(backward)
  @done.forwards.push(forward)
  @done.backwards.push(backward)
}

fn Translator.statement(
  self,
  original: Statement,
  context: Context,
  edit settled: Settled,
) -> Versions {
  proved require is_translatable(@changes.bodies, original)
  claim fails == uses_history(original)
  claim if succeeds { @mirrors(original, result.forward) }
  claim if succeeds { @done.undoes(result, context) }

  at = original.at
  match original.action {
    :nothing | :call(_) => {
      known = equations.unaffected(context.known, @changes.by(original))
      is_idle = original.action is :call(procedure) and @done.backwards[procedure].is_empty()
      Versions {
        forward: original,
        backward: if is_idle { made(at, :nothing) } else { original },
        known,
      }
    }
    :sequence(first, second) => @sequence(first, second, context, edit settled)
    :assign(place, value) => @assignment(at, place, plain(value, at), context)
    :swap(first, second) => @exchange(at, first, second, context)
    :branch(condition, yes, no) => @branch(at, plain(condition, at), yes, no, context, edit settled)
    :for_loop(header, body) => @for_loop(at, header, body, context, edit settled)
    :while_loop(header, body) => @while_loop(at, header, body, context, edit settled)
    :local(variable, initial, scope) =>
      @local(at, variable, plain(initial, at), scope, context, edit settled)
    :push(_, _) => fail UsesHistory { at }
  }
}

fn plain(operand: Operand, at: Size) -> Expr {
  :computed(expression) = operand else fail UsesHistory { at }
  expression
}

fn made(at: Size, take action: Action, take remark: Remark? = none) -> Statement {
  Statement { at, action, remark }
}

fn then(take first: Statement, take second: Statement) -> Statement {
  claim is_sequence(result, first, second)
  claim every at: Int { pushes(result, at) == pushes(first, at) + pushes(second, at) }
  claim every ranges: Ranges {
    records_narrowly(ranges, result)
      == (records_narrowly(ranges, first) and records_narrowly(ranges, second))
  }

  if first.is_empty() { return second }
  if second.is_empty() { return first }
  made(first.at, :sequence(first, second))
}

fn Translator.sequence(
  self,
  first: Statement,
  second: Statement,
  context: Context,
  edit settled: Settled,
) -> Versions {
  spec original = made(first.at, :sequence(first, second))
  proved require is_translatable(@changes.bodies, original)
  claim fails == uses_history(original)
  claim if succeeds { @mirrors(original, result.forward) }
  claim if succeeds { @done.undoes(result, context) }

  earlier = @statement(first, context, edit settled)
  spec first_part = earlier
  between = Context {
    known: earlier.known,
    discarded: @unused_by(earlier.backward, context.discarded),
  }

  later = @statement(second, between, edit settled)
  spec second_part = later
  whole = Versions {
    forward: then(earlier.forward, later.forward),
    backward: then(later.backward, earlier.backward),
    known: later.known,
  }

  proof sequence_is_undone(@done, whole, context, first_part, second_part, between)
  whole
}

fn Translator.assignment(self, at: Size, place: Place, value: Expr, context: Context) -> Versions {
  proved require stays_put(place, place)
  claim @mirrors(made(at, :assign(place, :computed(value))), result.forward)
  claim @done.undoes(result, context)

  prove inverse.avoids(place.index, place)

  original = made(at, :assign(place, :computed(value)))
  inverted = inverse.old_value(place, value)

  // No equation is carried through a step that wraps around, or a xorshift step. Longer ones would
  // crowd out others, and then declaring a range could cost history.
  known = match inverted {
    some(before) => equations.after_update(context.known, place, before)
    none => equations.after_assignment(context.known, place, value)
  }

  range = @done.ranges[place.variable]
  (record, recorded) = recording(at, place, range, :overwritten)
  spec parts = (original, record, recorded)

  (forward, backward) = if context.discarded.has(place.variable) {
    (original, made(at, :nothing))
  } else if inverted is some(before) {
    (original, made(at, :assign(place, :computed(before))))
  } else if old_value_of_step(place, value, range) is some(before) {
    (original, made(at, :assign(place, :computed(before))))
  } else if equations.recall(context.known, place, @off_limits(at, context)) is some(before) {
    (original, made(at, :assign(place, :computed(before)), :recalled))
  } else {
    (then(record, original), made(at, :assign(place, recorded)))
  }

  whole = Versions { forward, backward, known }
  proof assignment_is_undone(@done, whole, context, place, value, parts.0, parts.1, parts.2)
  whole
}

// Returns the place's old value, if the update is a step that wraps around or a xorshift step, and
// loses nothing.
fn old_value_of_step(place: Place, value: Expr, range: Range?) -> Expr? {
  if range is some(values) and modular.old_value(place, value, values) is some(before) {
    return before
  }

  xorshift.old_value(place, value, range)
}

// Returns a statement that records what the place holds, which is within the range, and an operand
// that gets that back.
fn recording(at: Size, place: Place, range: Range?, remark: Remark) -> (Statement, Operand) {
  claim records(range, result.0, place, result.1) and result.0.at == at
  claim every ranges: Ranges {
    if range_of(ranges, place) is none or range_of(ranges, place) == range {
      records_narrowly(ranges, result.0)
    }
  }

  packing: Packing = match range {
    none => :word
    some(values) if values.bits() > 0 => :narrow(values)
    some(values) => return (made(at, :nothing), :computed(syntax.number(values.low)))
  }

  (made(at, :push(packing, :read(place)), remark), :popped(packing))
}

fn Translator.exchange(self, at: Size, first: Place, second: Place, context: Context) -> Versions {
  proved require stays_put(first, second), stays_put(second, first)
  claim @mirrors(made(at, :swap(first, second)), result.forward)
  claim @done.undoes(result, context)

  changed = Set.of([first.variable, second.variable])
  original = made(at, :swap(first, second))
  is_discarded = context.discarded.has(first.variable) and context.discarded.has(second.variable)
  whole = Versions {
    forward: original,
    backward: if is_discarded { made(at, :nothing) } else { original },
    known: equations.unaffected(context.known, changed),
  }

  proof exchange_is_undone(@done, whole, context, first, second, changed)
  whole
}

fn Translator.branch(
  self,
  at: Size,
  condition: Expr,
  yes: Statement,
  no: Statement,
  context: Context,
  edit settled: Settled,
) -> Versions {
  spec original = made(at, :branch(:computed(condition), yes, no))
  proved require is_translatable(@changes.bodies, original)
  claim fails == uses_history(original)
  claim if succeeds { @mirrors(original, result.forward) }
  claim if succeeds { @done.undoes(result, context) }

  (if_true, if_false) = (context.assuming(condition, true), context.assuming(condition, false))
  taken = @statement(yes, if_true, edit settled)
  other = @statement(no, if_false, edit settled)
  spec sides = (taken, other)
  changed = effects.merged(@changes.by(yes), @changes.by(no))
  proof {
    rules.forward_changes_the_same(
      @done.ranges, @changes.bodies, yes, @done.forwards, taken.forward, changed,
    )
    rules.forward_changes_the_same(
      @done.ranges, @changes.bodies, no, @done.forwards, other.forward, changed,
    )
  }

  // SPEC.md wants such a choice recorded even if there's nothing to undo on either side.
  (forward, backward) = if first_read(condition, changed) is some(variable) {
    marked_yes = @marked(at, taken.forward, 1)
    marked_no = @marked(at, other.forward, 0)
    (
      made(at, :branch(:computed(condition), marked_yes, marked_no), :disturbs(variable)),
      made(at, :branch(:popped(:bit), taken.backward, other.backward), :chose(condition)),
    )
  } else {
    proof {
      rules.condition_is_left_alone(@done.forwards, taken.forward, changed, condition)
      rules.condition_is_left_alone(@done.forwards, other.forward, changed, condition)
    }

    retest = if taken.backward.is_empty() and other.backward.is_empty() {
      made(at, :nothing)
    } else {
      made(at, :branch(:computed(condition), taken.backward, other.backward), :retested)
    }

    (made(at, :branch(:computed(condition), taken.forward, other.forward)), retest)
  }

  whole = Versions { forward, backward, known: equations.unaffected(context.known, changed) }
  proof branch_is_undone(@done, whole, context, sides.0, if_true, sides.1, if_false, changed)
  whole
}

fn Translator.marked(self, at: Size, take side: Statement, bit: Word) -> Statement {
  require bit == 0 or bit == 1
  claim is_marked(@done.forwards, result, side, bit)
  claim rules.ends_by_pushing_bit(result, bit)
  claim records_choices(@done.forwards, result) == records_choices(@done.forwards, side)
  claim records_narrowly(@done.ranges, result) == records_narrowly(@done.ranges, side)
  claim every offset: Int {
    pushes(result, offset) == pushes(side, offset) + if offset == at { 1 } else { 0 }
  }

  then(side, made(at, :push(:bit, syntax.number(bit))))
}

fn Context.assuming(self, condition: Expr, is_true: Bool) -> Context {
  claim assumes(result, self, condition, is_true)

  Context { ..self, known: equations.joined(@known, equations.implied_by(condition, is_true)) }
}

// Each turn starts where the last one ended. So only what no turn can affect is known, and a local
// stays discarded only if undoing a turn doesn't use it.
fn Translator.turn(
  self,
  counter: VariableId,
  body: Statement,
  context: Context,
  edit settled: Settled,
) -> Turn {
  proved require is_translatable(@changes.bodies, body),
    not may_write(@changes.bodies, body, counter)
  claim fails == uses_history(body)
  claim if succeeds { @mirrors(body, result.forward) }
  claim if succeeds {
    @done.undoes_turn(counter, result) and is_within(result.inside, context)
  }

  claim if succeeds {
    changes_only(@changes.bodies, body, result.changed)
      and effects.are_all_written(@changes.bodies, body, result.changed)
  }

  changed = @changes.by(body)
  spec by_body = changed
  varying = effects.merged(changed, Set.of([counter]))
  var inside = Context { ..context, known: equations.unaffected(context.known, varying) }
  if settled.get(counter) is some(locals) { inside.discarded.retain(local => locals.has(local)) }
  loop {
    // A retry only discards less, and what's known never depends on what a turn changes.
    invariant is_within(inside, context) and outlast(inside.known, inside.known, varying)

    versions = @statement(body, inside, edit settled)
    spec of_body = versions
    unused = @unused_by(versions.backward, inside.discarded)
    if unused == inside.discarded {
      settled[counter] = Set.of(unused)
      turn = Turn {
        forward: versions.forward,
        backward: versions.backward,
        inside,
        changed: proof_only(by_body),
      }

      proof turn_is_undone(@done, counter, of_body, turn, by_body, varying)
      return turn
    }

    inside.discarded = unused
  }
}

fn Translator.unused_by(self, backward: Statement, locals: [VariableId]) -> List<VariableId> {
  claim is_subset(result, locals) and ignores(@done.backwards, backward, result)

  if locals.is_empty() { return [] }
  needed = @needs.by(backward)
  locals.filter(variable => not needed.has(variable))
}

fn Translator.for_loop(
  self,
  at: Size,
  header: For,
  body: Statement,
  context: Context,
  edit settled: Settled,
) -> Versions {
  spec original = made(at, :for_loop(header, body))
  proved require is_translatable(@changes.bodies, original)
  claim fails == uses_history(original)
  claim if succeeds { @mirrors(original, result.forward) }
  claim if succeeds { @done.undoes(result, context) }

  if header.from is :popped(_) or header.to is :popped(_) { fail UsesHistory { at } }

  turn = @turn(header.counter, body, context, edit settled)
  spec each_turn = turn
  opposite = For { ..header, is_reversed: not header.is_reversed }
  undo: Action = if turn.backward.is_empty() {
    :nothing
  } else {
    :for_loop(opposite, turn.backward)
  }

  whole = Versions {
    forward: made(at, :for_loop(header, turn.forward)),
    backward: made(at, undo),
    known: turn.inside.known,
  }

  proof for_loop_is_undone(@done, whole, context, header, each_turn, each_turn.changed)
  whole
}

// One count of the turns costs far less than a bit for each test of the condition.
fn Translator.while_loop(
  self,
  at: Size,
  header: While,
  body: Statement,
  context: Context,
  edit settled: Settled,
) -> Versions {
  spec original = made(at, :while_loop(header, body))
  proved require is_translatable(@changes.bodies, original)
  claim fails == uses_history(original)
  claim if succeeds { @mirrors(original, result.forward) }
  claim if succeeds { @done.undoes(result, context) }

  if header.is_counted { fail UsesHistory { at } }

  turn = @turn(header.counter, body, context, edit settled)
  spec each_turn = turn
  counted = While { ..header, is_counted: not turn.backward.is_empty() }
  spec forward_header = counted
  backward = if counted.is_counted {
    from = Operand.computed(syntax.number(0))
    countdown = For { counter: header.counter, from, to: :popped(:word), is_reversed: true }
    made(at, :for_loop(countdown, turn.backward), :looped(header.condition))
  } else {
    made(at, :nothing)
  }

  whole = Versions {
    forward: made(at, :while_loop(counted, turn.forward)),
    backward,
    known: turn.inside.known,
  }

  proof while_loop_is_undone(@done, whole, context, forward_header, each_turn)
  whole
}
