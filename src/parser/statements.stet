part of parser

// A value that a statement works out once, before it changes anything. It's kept in a local, so the
// translator decides whether to record it in the same way as for any other.
type Binding { variable: VariableId, value: Operand }

fn with_bindings(bindings: [Binding], at: Size, take action: Action) -> Statement {
  claim every variables: List<Variable> {
    respects_kinds(variables, result) == respects_kinds(variables, Statement { at, action })
  }

  var statement = Statement { at, action }
  for binding in reverse bindings {
    statement = Statement { at, action: :local(binding.variable, binding.value, statement) }
  }

  statement
}

fn Parser.block(edit self, depth: Int) -> Statement {
  claim if succeeds { respects_kinds(@program.variables, result) }

  @input.expect_token("\{")
  @rest_of_block(depth + 1)
}

// Reads up to and including the closing brace.
fn Parser.rest_of_block(edit self, depth: Int) -> Statement {
  claim if succeeds { respects_kinds(@program.variables, result) }

  start = @next_offset()
  @check_depth(depth)

  var statements = List<Statement>(), locals = List<VariableId>()
  while not @input.eat_token("}") {
    invariant all_respect_kinds(@program.variables, statements)

    at = @next_offset()
    if @input.eat(";") { continue }
    if not @eat_keyword("var") {
      statements.push(@statement(at, depth))
      continue
    }

    Binding { variable, value } = @local()
    locals.push(variable)
    if @purpose == :translating {
      scope = @rest_of_block(depth + 1)
      statements.push(Statement { at, action: :local(variable, value, scope) })
      break
    }

    // No procedure calls itself, so nothing else is using the local's variable.
    statements.push(Statement { at, action: :assign(syntax.scalar(variable), value) })
  }

  for variable in locals { @forget(variable) }
  syntax.in_order(statements, start)
}

// `below` is how much deeper a procedure that's called here goes.
fn Parser.check_depth(edit self, depth: Int, below: Int = 0) {
  if depth > max_nesting {
    fail @input.error("blocks, locals and arguments can't nest more than {max_nesting} deep")
  }

  if depth + below > max_nesting_through_calls {
    fail @input.error(
      "calls and their blocks can't nest more than {max_nesting_through_calls} deep"
    )
  }

  edit deepest = @depths[@depths.size - 1]
  deepest = max(deepest, depth + below)
}

// Reads what follows `var`. The local's scope is the rest of the block.
fn Parser.local(edit self) -> Binding {
  name = @unused_name()
  value: Operand = if @input.eat_token("=") { @operand() } else { :computed(syntax.number(0)) }
  range = @optional_range(name.text)
  Binding { variable: @declare(name.text, :temporary(:local), range), value }
}

fn Parser.statement(edit self, at: Size, depth: Int) -> Statement {
  claim if succeeds { respects_kinds(@program.variables, result) }

  if @eat_keyword("if") { return @branch(at, depth) }
  if @eat_keyword("for") { return @for_loop(at, depth) }
  if @eat_keyword("while") { return @while_loop(at, depth) }
  if @eat_keyword("swap") { return @swap(at) }
  if @eat_keyword("push_bit") { return Statement { at, action: :push(:bit, @expression()) } }
  if @eat_keyword("push") {
    value = @expression()
    packing: Packing = if @optional_range("the push") is some(range) {
      :narrow(range)
    } else {
      :word
    }

    return Statement { at, action: :push(packing, value) }
  }

  name = @name("a statement")
  if @input.eat_token("(") { @call(name, depth) } else { @assignment(name) }
}

fn Parser.operand(edit self) -> Operand {
  if @eat_keyword("pop_bit") {
    @input.expect_token("(")
    @input.expect_token(")")
    return :popped(:bit)
  }

  if not @eat_keyword("pop") { return :computed(@expression()) }

  @input.expect_token("(")
  if @input.eat_token(")") { return :popped(:word) }
  range = @range("the pop")
  @input.expect_token(")")
  :popped(:narrow(range))
}

fn Parser.branch(edit self, at: Size, depth: Int) -> Statement {
  claim if succeeds { respects_kinds(@program.variables, result) }

  condition = @operand()
  yes = @block(depth)
  no = if not @eat_keyword("else") {
    Statement { at, action: :nothing }
  } else {
    next = @next_offset()
    if @eat_keyword("if") { @branch(next, depth + 1) } else { @block(depth) }
  }

  Statement { at, action: :branch(condition, yes, no) }
}

fn Parser.for_loop(edit self, at: Size, depth: Int) -> Statement {
  claim if succeeds { respects_kinds(@program.variables, result) }

  name = @unused_name()
  if not @eat_keyword("in") { fail @input.error("expected in") }
  is_reversed = @eat_keyword("reverse")

  var bindings = List<Binding>()
  from = @bound("start", edit bindings)
  @input.expect_token("..")
  to = @bound("end", edit bindings)

  counter = @declare(name.text, :temporary(:counter))
  body = @block(depth + bindings.size)
  @forget(counter)
  with_bindings(bindings, at, :for_loop(For { counter, from, to, is_reversed }, body))
}

fn Parser.bound(edit self, name: Str, edit bindings: List<Binding>) -> Operand {
  claim if succeeds { is_fixed_bound(@program.variables, result) }

  value = @operand()

  // A `while` loop is undone by one that pops its bound, and that mustn't nest any deeper.
  if value is :computed(:number(_, _)) | :popped(_) { return value }

  variable = @add_variable(name, :temporary(:bound))
  bindings.push(Binding { variable, value })
  :computed(:read(syntax.scalar(variable)))
}

fn Parser.while_loop(edit self, at: Size, depth: Int) -> Statement {
  claim if succeeds { respects_kinds(@program.variables, result) }

  header = While {
    counter: @add_variable("turn", :temporary(:counter)),
    condition: @expression(),
    is_counted: false,
  }

  Statement { at, action: :while_loop(header, @block(depth)) }
}

fn Parser.call(edit self, name: Name, depth: Int) -> Statement {
  claim if succeeds { respects_kinds(@program.variables, result) }

  procedure = @procedures.get(name.text)
    else fail @input.error_at(name.at, "there's no procedure {name.text} above this one")

  Heading { parameters, is_sample, .. } = copy @program.headings[procedure]
  if is_sample {
    fail @input.error_at(name.at, "{name.text} is a sample, which can't be called")
  }

  var arguments = List<Operand>(), has_more = not @input.eat_token(")")
  while has_more {
    arguments.push(@operand())
    has_more = @has_another_item(")")
  }

  if arguments.size != parameters.size {
    fail @input.error_at(name.at, "{name.text} takes {parameters.size.with_noun("argument")}")
  }

  @check_depth(depth + parameters.size, below: @depths[procedure])
  bindings =
    List.filled_by(parameters.size, i => Binding { variable: parameters[i], value: arguments[i] })
  with_bindings(bindings, name.at, :call(procedure))
}

fn Parser.assignment(edit self, name: Name) -> Statement {
  claim if succeeds { respects_kinds(@program.variables, result) }

  var bindings = List<Binding>()
  Target { place: target, index_parts } = @target(name)
  var value = @new_value(target)
  place = if @is_too_long_to_undo(target, index_parts, value) {
    @with_local_index(target, edit bindings)
  } else {
    @pinned(target, [target.variable], edit bindings)
  }

  // The right side has to use the pinned index too, or the translator couldn't find the target
  // there.
  if place != target and value is :computed(expression) {
    value = :computed(indexes.rebased(expression, target, place.index))
  }

  with_bindings(bindings, name.at, :assign(place, value))
}

// Undoing a xorshift step repeats its target up to 64 times, and `run` has to accept that.
fn Parser.is_too_long_to_undo(self, target: Place, index_parts: Size, value: Operand) -> Bool {
  :computed(expression) = value else return false
  range = @program.variables[target.variable].range
  parts = xorshift.parts_to_undo(target, expression, range, index_parts)
  printer.parts_with_brackets(parts) > Purpose.running.max_parts
}

// Reads what follows an update's target.
fn Parser.new_value(edit self, target: Place) -> Operand {
  if @input.eat_token("=") { return @operand() }
  for operator in Binary.all {
    if operator.can_update() and @input.eat("{operator.symbol}=") {
      return :computed(:binary(operator, :read(target), @expression()))
    }
  }

  fail @input.error("expected = or an update such as +=")
}

fn Parser.swap(edit self, at: Size) -> Statement {
  claim if succeeds { respects_kinds(@program.variables, result) }

  first = @target(@name()).place
  @input.expect_token(",")
  second = @target(@name()).place

  var bindings = List<Binding>()
  changed = [first.variable, second.variable]
  action =
    Action.swap(@pinned(first, changed, edit bindings), @pinned(second, changed, edit bindings))
  with_bindings(bindings, at, action)
}

// A place that's about to be changed, and how many parts its index was written with.
type Target { place: Place, index_parts: Size }

fn Parser.target(edit self, name: Name) -> Target {
  claim if succeeds { is_writable(@program.variables, result.place.variable) }

  :variable(variable) = @meaning(name)
    else fail @input.error_at(name.at, "{name.text} is a constant, which can't be changed")

  if @program.variables[variable].kind is :temporary(role) and role is :parameter | :counter {
    what = if role is :parameter { "a parameter" } else { "a loop's counter" }
    fail @input.error_at(name.at, "{name.text} is {what}, which can't be changed")
  }

  var index_parts: Size = 0
  place = @place_in(variable, name.at, edit index_parts)
  Target { place, index_parts }
}

// In `a[a[0]] = 5`, the index may name another item afterward, so it's moved into a local.
fn Parser.pinned(
  edit self,
  place: Place,
  changed: [VariableId],
  edit bindings: List<Binding>,
) -> Place {
  proved require every variable in changed { variable < @program.variables.size }
  claim result.variable == place.variable
  claim every variable in changed { not names(result.index, variable) }

  if not changed.any(variable => place.index.reads(variable)) { return place }
  @with_local_index(place, edit bindings)
}

fn Parser.with_local_index(edit self, place: Place, edit bindings: List<Binding>) -> Place {
  variable = @add_variable("index", :temporary(:index))
  bindings.push(Binding { variable, value: :computed(place.index) })
  Place { variable: place.variable, index: :read(syntax.scalar(variable)) }
}
