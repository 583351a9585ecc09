// Keeps track of equations that hold at a point in a procedure. A value that's overwritten isn't
// lost if one of them still gives it, as in `if busy == 0 { busy = 1 }`.
import ./effects { Variables, reads_any }
import ./inverse { avoids, solve }
import ./syntax { Expr, Place, VariableId }

pub data Equation { left: Expr, right: Expr }

// Older equations are forgotten, or a long procedure would take quadratic time to translate.
const max_remembered = 32

// An equation grows with each update, until it's quicker to record a value than to work it out.
const max_parts = 32

pub fn joined(known: [Equation], more: [Equation]) -> List<Equation> {
  all = known + more
  copy all.last_items(max_remembered)
}

// What follows from a condition's being true, or from its being false.
pub fn implied_by(condition: Expr, is_true: Bool) -> List<Equation> {
  match condition {
    :binary(:equal, left, right) if is_true => [Equation { left, right }]
    :binary(:not_equal, left, right) if not is_true => [Equation { left, right }]
    :binary(:logical_and, left, right) if is_true =>
      implied_by(left, true) + implied_by(right, true)
    :binary(:logical_or, left, right) if not is_true =>
      implied_by(left, false) + implied_by(right, false)
    :unary(:logical_not, operand) => implied_by(operand, not is_true)
    :read(_) if not is_true => [Equation { left: condition, right: syntax.number(0) }]
    else => []
  }
}

pub fn unaffected(known: [Equation], changed: Variables) -> List<Equation> {
  known.filter(each => not reads_any(each.left, changed) and not reads_any(each.right, changed))
}

pub fn after_assignment(known: [Equation], place: Place, value: Expr) -> List<Equation> {
  kept = known.filter(each => avoids(each.left, place) and avoids(each.right, place))
  if not avoids(value, place) { return kept }
  joined(kept, [Equation { left: :read(place), right: value }])
}

// After an update that `before` undoes, each equation still holds with that in the place's stead.
pub fn after_update(known: [Equation], place: Place, before: Expr) -> List<Equation> {
  known.filter_map(each => {
    left = try substituted(each.left, place, before)
    right = try substituted(each.right, place, before)
    if parts(left) + parts(right) <= max_parts { Equation { left, right } } else { none }
  })
}

// Returns none if the expression reads an item that may or may not be the place.
fn substituted(expression: Expr, place: Place, replacement: Expr) -> Expr? {
  match expression {
    :number(_, _) => expression
    :read(found) if found == place => copy replacement
    :read(found) if inverse.may_overlap(found, place) => none
    :read(found) =>
      :read(Place { ..found, index: try substituted(found.index, place, replacement) })
    :unary(operator, operand) => :unary(operator, try substituted(operand, place, replacement))
    :binary(operator, left, right) => :binary(
      operator,
      try substituted(left, place, replacement),
      try substituted(right, place, replacement),
    )
  }
}

fn parts(expression: Expr) -> Int {
  match expression {
    :number(_, _) => 1
    :read(place) => 1 + parts(place.index)
    :unary(_, operand) => 1 + parts(operand)
    :binary(_, left, right) => 1 + parts(left) + parts(right)
  }
}

pub fn after_declaration(known: [Equation], variable: VariableId, initial: Expr) -> List<Equation> {
  kept = unaffected(known, Set.of([variable]))
  if initial.reads(variable) { return kept }
  joined(kept, [Equation { left: :read(syntax.scalar(variable)), right: initial }])
}

// Returns an expression for what the place holds, which reads neither it nor any of `excluded`.
pub fn recall(known: [Equation], place: Place, excluded: Variables) -> Expr? {
  for equation in known {
    if solution(equation, place) is some(found) and not reads_any(found, excluded) { return found }
  }

  none
}

fn solution(equation: Equation, place: Place) -> Expr? {
  Equation { left, right } = equation
  if avoids(right, place) { return solve(left, place, right) }
  if avoids(left, place) { return solve(right, place, left) }
  none
}
