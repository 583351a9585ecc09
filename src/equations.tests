type Length = Int where 1 <= it <= 100

test "rewriting costs no more than a fixed multiple of the expression" (
  reads: Length,
  steps: Length,
) {
  x = syntax.scalar(0)
  var expression = Expr.read(x), replacement = Expr.read(x)
  for _ in 1..reads { expression = :binary(:add, expression, :read(x)) }
  for _ in 0..steps { replacement = :unary(:complement, replacement) }

  if substituted(expression, x, replacement) is some(rewritten) {
    expect parts(rewritten) <= max_parts * parts(expression)
  } else {
    expect reads * parts(replacement) > max_parts
  }
}
