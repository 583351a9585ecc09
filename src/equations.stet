// Keeps track of equations that hold at a point in a procedure. A value that's overwritten isn't
// lost if one of them still gives it, as in `if busy == 0 { busy = 1 }`.
import ./arithmetic { Word }
import ./effects { Variables, agree_outside, names_none_of, reads_any }
import ./indexes
import ./inverse { avoids, is_independent, recovers, solve }
import ./machine { Memory }
import ./semantics { State, index_of, value_of, with_items, written }
import ./syntax { Expr, Place, VariableId }

pub data Equation { left: Expr, right: Expr }

// Older equations are forgotten, or a long procedure would take quadratic time to translate.
const max_remembered = 32

// An equation grows with each update, until it's quicker to record a value than to work it out.
const max_parts = 32

pub spec fn holds(equation: Equation, memory: Memory) -> Bool {
  value_of(equation.left, memory) is some(value) and value_of(equation.right, memory) == value
}

pub spec fn all_hold(known: [Equation], memory: Memory) -> Bool {
  every equation in known { holds(equation, memory) }
}

// Each of `kept` is one of `known`, and names nothing in `changed`.
pub spec fn outlast(known: [Equation], kept: [Equation], changed: Variables) -> Bool {
  every equation in kept {
    known.has(equation)
      and names_none_of(equation.left, changed)
      and names_none_of(equation.right, changed)
  }
}

pub proof fn still_hold(
  known: [Equation],
  kept: [Equation],
  changed: Variables,
  before: Memory,
  after: Memory,
) {
  require outlast(known, kept, changed),
    all_hold(known, before),
    agree_outside(after, before, changed)

  about outlast(known, kept, changed), agree_outside(after, before, changed)
  claim all_hold(kept, after)
}

pub fn joined(known: [Equation], more: [Equation]) -> List<Equation> {
  claim every equation in result { known.has(equation) or more.has(equation) }

  all = known + more
  copy all.last_items(max_remembered)
}

// What follows from a condition's being true, or from its being false.
pub fn implied_by(condition: Expr, is_true: Bool) -> List<Equation> {
  claim every state: State {
    if value_of(condition, state.memory) is some(value) and (value != 0) == is_true {
      all_hold(result, state.memory)
    }
  }

  match condition {
    :binary(:equal, left, right) if is_true => [Equation { left, right }]
    :binary(:not_equal, left, right) if not is_true => [Equation { left, right }]
    :binary(:logical_and, left, right) if is_true =>
      implied_by(left, true) + implied_by(right, true)
    :binary(:logical_or, left, right) if not is_true =>
      implied_by(left, false) + implied_by(right, false)
    :unary(:logical_not, operand) => implied_by(operand, not is_true)
    :read(_) if not is_true => [Equation { left: condition, right: syntax.number(0) }]
    else => []
  }
}

pub fn unaffected(known: [Equation], changed: Variables) -> List<Equation> {
  claim outlast(known, result, changed)

  known.filter(each => not reads_any(each.left, changed) and not reads_any(each.right, changed))
}

pub fn after_assignment(known: [Equation], place: Place, value: Expr) -> List<Equation> {
  claim if is_independent(place.index, place) {
    every state: State {
      if all_hold(known, state.memory)
          and index_of(place, state.memory) is not none
          and value_of(value, state.memory) is some(new) {
        all_hold(result, written(state.memory, place, new))
      }
    }
  }

  kept = known.filter(each => avoids(each.left, place) and avoids(each.right, place))
  if not avoids(value, place) { return kept }
  joined(kept, [Equation { left: :read(place), right: value }])
}

// After an update that `before` undoes, each equation still holds with that in the place's stead.
pub fn after_update(known: [Equation], place: Place, before: Expr) -> List<Equation> {
  claim every state: State {
    every value: Word {
      if all_hold(known, state.memory) and recovers(before, place, state.memory, value) {
        all_hold(result, written(state.memory, place, value))
      }
    }
  }

  known.filter_map(each => {
    left = try substituted(each.left, place, before)
    right = try substituted(each.right, place, before)
    if parts(left) + parts(right) <= max_parts { Equation { left, right } } else { none }
  })
}

// Returns none if the expression reads an item that may or may not be the place, or needs a
// replacement that's too long for any equation.
fn substituted(expression: Expr, place: Place, replacement: Expr) -> Expr? {
  claim if result is some(rewritten) {
    every state: State {
      every value: Word {
        if recovers(replacement, place, state.memory, value) {
          value_of(rewritten, written(state.memory, place, value))
            == value_of(expression, state.memory)
        }
      }
    }
  }

  match expression {
    :number(_, _) => expression
    :read(found) if indexes.is_same(found, place) => if parts(replacement) <= max_parts {
      copy replacement
    } else {
      none
    }
    :read(found) if indexes.may_overlap(found, place) => none
    :read(found) =>
      :read(Place { ..found, index: try substituted(found.index, place, replacement) })
    :unary(operator, operand) => :unary(operator, try substituted(operand, place, replacement))
    :binary(operator, left, right) => :binary(
      operator,
      try substituted(left, place, replacement),
      try substituted(right, place, replacement),
    )
  }
}

fn parts(expression: Expr) -> Int {
  match expression {
    :number(_, _) => 1
    :read(place) => 1 + parts(place.index)
    :unary(_, operand) => 1 + parts(operand)
    :binary(_, left, right) => 1 + parts(left) + parts(right)
  }
}

pub fn after_declaration(known: [Equation], variable: VariableId, initial: Expr) -> List<Equation> {
  claim every state: State {
    if all_hold(known, state.memory)
        and variable < state.memory.size
        and value_of(initial, state.memory) is some(value) {
      all_hold(result, with_items(state.memory, variable, [value]))
    }
  }

  itself = Set.of([variable])
  kept = unaffected(known, itself)
  prove every state: State {
    every value: Word {
      agree_outside(with_items(state.memory, variable, [value]), state.memory, itself)
    }
  }

  if reads_any(initial, itself) { return kept }
  joined(kept, [Equation { left: :read(syntax.scalar(variable)), right: initial }])
}

// Returns an expression for what the place holds, which reads neither it nor any of `excluded`.
pub fn recall(known: [Equation], place: Place, excluded: Variables) -> Expr? {
  claim if result is some(found) {
    names_none_of(found, excluded) and every state: State {
      every value: Word {
        if all_hold(known, state.memory) { recovers(found, place, state.memory, value) }
      }
    }
  }

  for equation in known {
    if solution(equation, place) is some(found) and not reads_any(found, excluded) { return found }
  }

  none
}

fn solution(equation: Equation, place: Place) -> Expr? {
  claim if result is some(found) {
    every state: State {
      every value: Word {
        if holds(equation, state.memory) { recovers(found, place, state.memory, value) }
      }
    }
  }

  Equation { left, right } = equation
  if avoids(right, place) { return solve(left, place, right) }
  if avoids(left, place) { return solve(right, place, left) }
  none
}
