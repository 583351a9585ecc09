part of parser

// An expression's parts are its numbers, names, prefixes and pairs of round brackets, with those of
// its indexes. The functions that read one count them in `parts`.
fn Parser.expression(edit self) -> Expr {
  var parts: Size = 0
  @operations(0, edit parts)
}

fn Parser.constant(edit self) -> Word {
  at = @next_offset()
  @expression().constant() else fail @input.error_at(at, "expected a constant that has a value")
}

// Reads operands, joined by operators whose precedence is more than `above`.
fn Parser.operations(edit self, above: Int, edit parts: Size) -> Expr {
  var left = @term(edit parts), has_compared = false
  while @next_operator() is some(operator) and operator.precedence > above {
    if operator.is_comparison() {
      if has_compared {
        fail @input.error("comparisons don't chain, so join them with &&")
      }

      has_compared = true
    }

    @input.expect_token(operator.symbol)
    left = :binary(operator, left, @operations(operator.precedence, edit parts))
  }

  left
}

fn Parser.next_operator(edit self) -> Binary? {
  first = try @input.skip_to_token()
  Binary.all.first_where(
    operator => operator.symbol[0] == first and @input.rest.starts_with(operator.symbol)
  )
}

fn Parser.term(edit self, edit parts: Size) -> Expr {
  at = @next_offset()
  parts += 1
  if parts > @purpose.max_parts {
    fail @input.error("an expression can't have more than {@purpose.max_parts} parts")
  }

  // The sign belongs to the number, or the lowest integer couldn't be written.
  if @input.rest.trim_prefix("-").get(0) is some('0'..='9') { return @number() }

  for operator in Unary.all {
    if @input.eat(operator.symbol) { return :unary(operator, @term(edit parts)) }
  }

  if @input.eat("(") {
    inner = @operations(0, edit parts)
    @input.expect_token(")")
    return inner
  }

  name = @name("a value")
  match @meaning(name) {
    :constant(value) => :number(value, name.text)
    :variable(variable) => :read(@place_in(variable, at, edit parts))
  }
}

// A hex number gives all 64 bits, so it may be negative.
fn Parser.number(edit self) -> Expr {
  at = @input.offset()
  is_negative = @input.eat("-")
  digits: Text = @input.eat_while(name_bytes).replace("_", "")
  spelling: Text = @input.text_since(at)
  value: Word? = if digits.strip_prefix("0x") is some(hex) {
    hex.bytes.parse_digits_u64(16).map(bits => Int.wrap(if is_negative { 0 -% bits } else { bits }))
  } else {
    (if is_negative { "-{digits}" } else { digits }).to_int()
  }

  :number(value else fail @input.error_at(at, "{spelling} isn't a 64-bit integer"), spelling)
}

// Reads the index, if the variable whose name was just read is an array.
fn Parser.place_in(edit self, variable: VariableId, at: Size, edit parts: Size) -> Place {
  has_index = @input.eat_token("[")
  Variable { name, kind, .. } = @program.variables[variable]
  if kind is not :array(_, _) {
    if has_index { fail @input.error_at(at, "{name} isn't an array") }
    return syntax.scalar(variable)
  }

  if not has_index {
    fail @input.error_at(at, "{name} is an array, so it needs an index")
  }

  index = @operations(0, edit parts)
  @input.expect_token("]")
  Place { variable, index }
}
