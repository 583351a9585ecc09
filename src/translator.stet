// Makes a forward and a backward version of each procedure.
import ./effects { Variables, changed_by, first_read, only_computes, reads_any, used_by }
import ./inverse
import ./syntax { Action, Expr, Operand, Place, Range, Remark, Statement, VariableId, While, Width }

// Both lists match the original bodies. A call in one of them goes to a body in the same list.
pub data Translated { forwards: List<Statement> = [], backwards: List<Statement> = [] }

// The original has a push or a pop of its own, which would be mixed up with the translator's.
pub data UsesHistory { at: Size }

data Versions { forward: Statement, backward: Statement }

// What's known about the procedures that have been translated so far.
type Translator {
  done: Translated = Translated {},
  changes: List<Variables> = [],  // What each original can change.
  needs: List<Variables> = [],    // What each backward version uses.
}

pub fn translate(bodies: [Statement]) -> Translated {
  var translator = Translator {}
  for body in bodies { translator.add(body) }
  take translator.done
}

fn Translator.add(edit self, body: Statement) {
  Versions { forward, backward } = @statement(body, [])
  @changes.push(changed_by(body, @changes))
  @needs.push(used_by(backward, @needs))
  @done.forwards.push(forward)
  @done.backwards.push(backward)
}

// `discarded` has the locals that nothing uses once this statement has been undone, so the backward
// version doesn't have to restore them.
fn Translator.statement(self, original: Statement, discarded: [VariableId]) -> Versions {
  at = original.at
  if only_computes(original, discarded) {
    return Versions { forward: original, backward: made(at, :nothing) }
  }

  match original.action {
    :nothing | :call(_) => Versions { forward: original, backward: original }
    :sequence(first, second) => @sequence(first, second, discarded)
    :assign(place, value) => assignment(at, place, plain(value, at))
    :swap(first, second) => exchange(at, first, second)
    :branch(condition, yes, no) => @branch(at, plain(condition, at), yes, no, discarded)
    :for_loop(range, body) => @for_loop(at, range, body)
    :while_loop(header, body) => @while_loop(at, header, body)
    :local(variable, initial, scope) => @local(at, variable, plain(initial, at), scope, discarded)
    :push(_, _) => fail UsesHistory { at }
  }
}

fn plain(operand: Operand, at: Size) -> Expr {
  :computed(expression) = operand else fail UsesHistory { at }
  expression
}

fn made(at: Size, take action: Action, take remark: Remark? = none) -> Statement {
  Statement { at, action, remark }
}

fn then(take first: Statement, take second: Statement) -> Statement {
  if first.action is :nothing { return second }
  if second.action is :nothing { return first }
  made(first.at, :sequence(first, second))
}

fn Translator.sequence(
  self,
  first: Statement,
  second: Statement,
  discarded: [VariableId],
) -> Versions {
  earlier = @statement(first, discarded)
  needed = used_by(earlier.backward, @needs)
  later = @statement(second, discarded.filter(variable => not needed.has(variable)))
  Versions {
    forward: then(earlier.forward, later.forward),
    backward: then(later.backward, earlier.backward),
  }
}

fn assignment(at: Size, place: Place, value: Expr) -> Versions {
  if place.index.reads(place.variable) { panic("the parser moves such an index into a local") }

  original = made(at, :assign(place, :computed(value)))
  if inverse.old_value(place, value) is some(before) {
    return Versions { forward: original, backward: made(at, :assign(place, :computed(before))) }
  }

  Versions {
    forward: then(made(at, :push(:word, :read(place)), :overwritten), original),
    backward: made(at, :assign(place, :popped(:word))),
  }
}

fn exchange(at: Size, first: Place, second: Place) -> Versions {
  changed = Set.of([first.variable, second.variable])
  if reads_any(first.index, changed) or reads_any(second.index, changed) {
    panic("the parser moves such an index into a local")
  }

  original = made(at, :swap(first, second))
  Versions { forward: original, backward: original }
}

fn Translator.branch(
  self,
  at: Size,
  condition: Expr,
  yes: Statement,
  no: Statement,
  discarded: [VariableId],
) -> Versions {
  taken = @statement(yes, discarded)
  other = @statement(no, discarded)
  disturbed = first_read(condition, changed_by(yes, @changes))
    else first_read(condition, changed_by(no, @changes))

  variable = disturbed else return Versions {
    forward: made(at, :branch(:computed(condition), taken.forward, other.forward)),
    backward: made(at, :branch(:computed(condition), taken.backward, other.backward), :retested),
  }

  marked_yes = then(taken.forward, made(at, :push(:bit, syntax.number(1))))
  marked_no = then(other.forward, made(at, :push(:bit, syntax.number(0))))
  Versions {
    forward: made(at, :branch(:computed(condition), marked_yes, marked_no), :disturbs(variable)),
    backward: made(at, :branch(:popped(:bit), taken.backward, other.backward), :chose(condition)),
  }
}

fn Translator.for_loop(self, at: Size, range: Range, body: Statement) -> Versions {
  changed = changed_by(body, @changes)
  if changed.has(range.counter) { panic("the parser refuses a change to a counter") }
  if reads_any(plain(range.from, at), changed) or reads_any(plain(range.to, at), changed) {
    panic("the parser moves a bound into a local")
  }

  turn = @statement(body, [])
  opposite = Range { ..range, is_reversed: not range.is_reversed }
  Versions {
    forward: made(at, :for_loop(range, turn.forward)),
    backward: made(at, :for_loop(opposite, turn.backward)),
  }
}

// One count of the turns costs far less than a bit for each test of the condition.
fn Translator.while_loop(self, at: Size, header: While, body: Statement) -> Versions {
  if header.is_counted { fail UsesHistory { at } }
  if changed_by(body, @changes).has(header.counter) { panic("nothing can name this counter") }

  turn = @statement(body, [])
  from = Operand.computed(syntax.number(0))
  countdown = Range { counter: header.counter, from, to: :popped(:word), is_reversed: true }
  Versions {
    forward: made(at, :while_loop(While { ..header, is_counted: true }, turn.forward)),
    backward: made(at, :for_loop(countdown, turn.backward), :looped(header.condition)),
  }
}

// Undoing a local's scope starts from the value that the local ended with.
fn Translator.local(
  self,
  at: Size,
  variable: VariableId,
  initial: Expr,
  scope: Statement,
  discarded: [VariableId],
) -> Versions {
  inner = @statement(scope, discarded + [variable])
  if not used_by(inner.backward, @needs).has(variable) {
    forward = made(at, :local(variable, :computed(initial), inner.forward))
    return Versions { forward, backward: inner.backward }
  }

  changed = changed_by(scope, @changes)
  if not changed.has(variable) and not reads_any(initial, changed) {
    return Versions {
      forward: made(at, :local(variable, :computed(initial), inner.forward)),
      backward: made(at, :local(variable, :computed(initial), inner.backward)),
    }
  }

  record = made(at, :push(:word, :read(syntax.scalar(variable))), :needed_later)
  Versions {
    forward: made(at, :local(variable, :computed(initial), then(inner.forward, record))),
    backward: made(at, :local(variable, :popped(:word), inner.backward)),
  }
}
