// Works out whether two places are the same item, whatever the variables hold.
import ./arithmetic { Binary, Word }
import ./semantics { State, index_of, value_of }
import ./syntax { Expr, Place }

pub fn is_same(first: Place, second: Place) -> Bool {
  claim if first == second { result }
  claim if result {
    first.variable == second.variable and every state: State {
      index_of(first, state.memory) == index_of(second, state.memory)
    }
  }

  first.variable == second.variable and distance(first.index, second.index) == 0
}

pub fn may_overlap(first: Place, second: Place) -> Bool {
  first.variable == second.variable and distance(first.index, second.index) is none | some(0)
}

// `index` has the same value as the place's own. Rewrites the reads of the place, and of items at a
// known distance from it, to use that instead.
pub fn rebased(expression: Expr, place: Place, index: Expr) -> Expr {
  claim every state: State {
    if value_of(index, state.memory) == value_of(place.index, state.memory) {
      value_of(result, state.memory) == value_of(expression, state.memory)
    }
  }

  match expression {
    :number(_, _) => expression
    :read(found) => if found.variable == place.variable
        and distance(place.index, found.index) is some(more) {
      :read(Place { ..found, index: plus(copy index, more) })
    } else {
      :read(Place { ..found, index: rebased(found.index, place, index) })
    }
    :unary(operator, operand) => :unary(operator, rebased(operand, place, index))
    :binary(operator, left, right) =>
      :binary(operator, rebased(left, place, index), rebased(right, place, index))
  }
}

fn plus(take index: Expr, offset: Word) -> Expr {
  if offset == 0 { return index }
  if offset < 0 { return :binary(:subtract, index, syntax.number(0 -% offset)) }
  :binary(:add, index, syntax.number(offset))
}

// How much greater `to` is than `from`, if they're written alike but for constants that are added
// or subtracted, as `n - 1 - i` and `n - i` are.
fn distance(from: Expr, to: Expr) -> Word? {
  claim if from == to { result == 0 }
  claim if result is some(more) {
    every state: State {
      is_offset(value_of(to, state.memory), value_of(from, state.memory), more)
    }
  }

  (from_base, from_offset) = base_and_offset(from)
  (to_base, to_offset) = base_and_offset(to)
  if from_base == to_base { to_offset -% from_offset } else { none }
}

spec fn is_offset(value: Word?, base: Word?, offset: Word) -> Bool {
  if base is some(start) { value == start +% offset } else { value is none }
}

// Takes the constants out of a sum. If nothing else is left, the base is 0.
pub fn base_and_offset(expression: Expr) -> (Expr, Word) {
  claim every state: State {
    is_offset(value_of(expression, state.memory), value_of(result.0, state.memory), result.1)
  }

  if expression is :binary(operator, left, right) and operator is :add | :subtract {
    (left_base, left_offset) = base_and_offset(left)
    (right_base, right_offset) = base_and_offset(right)
    base: Expr = if right_base is :number(0, _) {
      left_base
    } else if left_base is :number(0, _) and operator == :add {
      right_base
    } else {
      :binary(operator, left_base, right_base)
    }

    return (
      base,
      if operator == :add { left_offset +% right_offset } else { left_offset -% right_offset },
    )
  }

  if expression.constant() is some(value) { (syntax.number(0), value) } else { (expression, 0) }
}
