// Translates a local. Undoing its scope starts from the value that it ended with.
part of translator

// A local, and the translation of the statements that it lasts for.
data Scope {
  variable: VariableId,
  itself: Variables,  // Just that variable.
  initial: read Expr,
  changed: Variables,  // What the statements can change.
  inner: Versions,
  known: List<Equation>,  // These hold once the local has gone.
  inside: ProofOnly<Context>,
  outside: ProofOnly<Context>,
}

// How the backward version comes by the value that a local ended with.
type LastValue = unused | worked_out(Expr) | recorded(Range?)

fn Translator.local(
  self,
  at: Size,
  variable: VariableId,
  initial: Expr,
  body: Statement,
  context: Context,
  edit settled: Settled,
) -> Versions {
  spec original = made(at, :local(variable, :computed(initial), body))
  proved require is_translatable(@changes.bodies, original)
  claim fails == uses_history(original)
  claim if succeeds { @mirrors(original, result.forward) }
  claim if succeeds { @done.undoes(result, context) }

  scope = @scope(variable, initial, body, context, edit settled)
  last_value = @last_value(scope)
  spec (of_scope, of_value) = (scope, last_value)

  // Going forward, the scope ends with `record`. Going backward, the local begins as `start`.
  (record, start): (Statement, Operand?) = match take last_value {
    :unused => (made(at, :nothing), none)
    :worked_out(value) => (made(at, :nothing), :computed(value))
    :recorded(range) => recording(at, syntax.scalar(variable), range, :needed_later)
  }

  spec pair = (record, start)
  Versions { forward, backward, .. } = take scope.inner
  whole = Versions {
    forward: made(at, :local(variable, :computed(initial), then(forward, record))),
    backward: if start is some(value) {
      made(at, :local(variable, value, backward))
    } else {
      backward
    },
    known: scope.known,
  }

  proof {
    local_is_undone(@done, whole, of_scope, of_value, pair.0, pair.1)
    local_computes_the_same(
      @done, @changes.bodies, original, whole.forward, of_scope, of_value, pair.0, pair.1,
    )
  }

  whole
}

// A local that changes starts out discarded, since nothing uses it once its scope has been undone.
fn Translator.scope(
  self,
  variable: VariableId,
  initial: Expr,
  body: Statement,
  context: Context,
  edit settled: Settled,
) -> Scope {
  proved require is_translatable(@changes.bodies, body)
  claim fails == uses_history(body)
  claim if succeeds {
    result.variable == variable and result.initial == initial and result.outside == context
  }

  claim if succeeds {
    @mirrors(body, result.inner.forward) and @done.undoes_scope(result)
  }

  changed = @changes.by(body)
  inside = Context {
    known: equations.after_declaration(context.known, variable, initial),
    discarded: if changed.has(variable) {
      context.discarded + [variable]
    } else {
      context.discarded
    },
  }

  inner = @statement(body, inside, edit settled)
  itself = Set.of([variable])
  known = equations.unaffected(inner.known, itself)
  Scope {
    variable,
    itself,
    initial,
    changed,
    inner,
    known,
    inside: proof_only(inside),
    outside: proof_only(context),
  }
}

fn Scope.is_fixed(self) -> Bool { not @changed.has(@variable) }

fn Translator.last_value(self, scope: Scope) -> LastValue {
  proved require @done.undoes_scope(scope)
  claim @done.is_enough(result, scope)
  claim if result is :recorded(range)
      and range_of(@done.ranges, syntax.scalar(scope.variable)) is some(own) {
    range == own
  }

  used = @needs.by(scope.inner.backward)
  if not used.has(scope.variable) {
    proof unused_local_is_not_missed(@done, scope, used)
    return :unused
  }

  if @worked_out(scope) is some(value) { return :worked_out(value) }

  range = @done.ranges[scope.variable] else @range_as_copy(scope)
  proof local_ends_within(@done, scope, range)
  :recorded(range)
}

// Returns an expression that gives the local's last value, after its scope has ended.
fn Translator.worked_out(self, scope: Scope) -> Expr? {
  proved require @done.undoes_scope(scope)
  claim if result is some(value) { @done.gives_last_value(value, scope) }

  if scope.is_fixed() and not reads_any(scope.initial, scope.changed) {
    proof initial_value_lasts(@done, scope)
    return copy scope.initial
  }

  recalled = try equations.recall(scope.inner.known, syntax.scalar(scope.variable), scope.itself)
  proof recalled_value_is_last(@done, scope, recalled)
  recalled
}

// A copy is a local of the author's that starts as just a variable or an item, and is never
// changed. So it's still within the range of what it copied. An argument, a bound or an index
// doesn't count.
fn Translator.range_as_copy(self, scope: Scope) -> Range? {
  :read(source) = scope.initial else return none
  is_copy = scope.is_fixed() and @variables[scope.variable].kind is :temporary(:local)
  if is_copy { @done.ranges[source.variable] } else { none }
}
