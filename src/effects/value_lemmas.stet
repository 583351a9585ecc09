// An expression's value depends only on the variables that it names.
part of effects

pub proof fn same_value(expression: Expr, first: Memory, second: Memory) {
  require first.size == second.size
  require every variable in 0..first.size {
    if names(expression, variable) { first[variable] == second[variable] }
  }

  claim value_of(expression, first) == value_of(expression, second)

  if expression is :read(place) { same_value(place.index, first, second) }
  if expression is :unary(_, operand) { same_value(operand, first, second) }
  if expression is :binary(_, left, right) {
    same_value(left, first, second)
    same_value(right, first, second)
  }
}

pub proof fn value_outlasts_changes(
  expression: Expr,
  changed: Variables,
  first: Memory,
  second: Memory,
) {
  require names_none_of(expression, changed), agree_outside(first, second, changed)

  about names_none_of(expression, changed), agree_outside(first, second, changed)
  claim value_of(expression, first) == value_of(expression, second)
}
