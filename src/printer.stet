// Writes trees back out, as text that the parser accepts.
import ./arithmetic { Binary }
import ./history { Packing }
import ./ranges { Range }
import ./translator { Translated }
import ./syntax {
  Expr, For, Heading, Operand, Place, Program, Remark, Statement, VariableId, While,
}

type Printer {
  program: read Program,
  text: Text = "",
  depth: Size = 0,
  suffix: Text = "",  // This goes on the name of each procedure.
  spellings: Map<VariableId, Text> = Map(),
  // The names that are in scope in the printed text, oldest first. There a local lasts until the
  // next closing brace, which may be longer than it does in the tree.
  taken: Set<Text> = Set(),
  last_numbers: Map<Text, Int> = Map(),  // For each name that this procedure has had to number.
}

// Writes the globals, and then both versions of each procedure. Samples are left out.
pub fn listing(program: Program, translated: Translated) -> Text {
  var printer = Printer(program)
  for index, heading in program.headings {
    if heading.is_sample { continue }
    printer.procedure(heading, "_forward", translated.forwards[index])
    printer.procedure(heading, "_backward", translated.backwards[index])
  }

  take printer.text
}

// Begins with the constants and the global variables.
fn Printer.new(program: Program) -> Printer {
  var printer = Printer { program }
  for constant in program.constants {
    printer.line("const {printer.fresh_name(constant.name)} = {constant.value}")
  }

  for id, variable in program.variables {
    rest = match variable.kind {
      :global(initial) => if initial == 0 { "" } else { " = {initial}" }
      :array(size, initial) => if initial.is_empty() { "[{size}]" } else { " = {initial}" }
      :temporary(_) => continue
    }

    printer.line("var {printer.declare(id)}{rest}{range_suffix(variable.range)}")
  }

  printer
}

fn range_suffix(range: Range?) -> Text {
  if range is some(Range { low, high }) { " in {low}..{high}" } else { "" }
}

fn Printer.procedure(edit self, heading: Heading, suffix: Str, body: Statement) {
  @suffix = suffix
  @last_numbers.clear()
  outer = @taken.size
  var parameters = List<Text>()
  for parameter in heading.parameters { parameters.push(@declare(parameter)) }

  if not @text.is_empty() { @text.add("\n") }
  @line("proc {heading.name}{suffix}({parameters.join(", ")}) \{")
  @block(body)
  @line("}")
  @leave_scope(outer)
  for parameter in heading.parameters { _ = @spellings.swap_remove(parameter) }
}

fn Printer.line(edit self, code: Str, remark: Remark? = none) {
  comment = if remark is some(reason) { "  // {@comment(reason)}" } else { "" }
  @text.add("{"  ".repeat(@depth)}{code}{comment}\n")
}

fn Printer.comment(self, remark: Remark) -> Text {
  match remark {
    :overwritten => "about to be overwritten"
    :needed_later => "can't be worked out again"
    :ignores(parameters) => "it doesn't use {parameters.map(id => @name(id)).join(" or ")}"
    :recalled => "what it was known to hold"
    :retested => "the branch can't have changed this"
    :disturbs(variable) => "the branch can change {@name(variable)}, so the choice is recorded"
    :chose(condition) => "was: if {@expression(condition)}"
    :looped(condition) => "was: while {@expression(condition)}"
  }
}

// A comment may name a local that isn't declared where it's printed.
fn Printer.name(self, variable: VariableId) -> Text {
  @spellings.get(variable) else @program.variables[variable].name
}

fn Printer.fresh_name(edit self, wanted: Str) -> Text {
  var name: Text = wanted
  while @taken.has(name) {
    edit number = @last_numbers.get_or_insert(wanted, 1)
    number += 1
    name = "{wanted}_{number}"
  }

  @taken.add(name)
  name
}

fn Printer.declare(edit self, variable: VariableId) -> Text {
  name = @fresh_name(@program.variables[variable].name)
  @spellings[variable] = name
  name
}

fn Printer.leave_scope(edit self, outer: Size) {
  while @taken.size > outer {
    newest: Text = @taken.key_at(@taken.size - 1)
    _ = @taken.swap_remove(newest)
  }
}

// Writes what goes between a pair of braces.
fn Printer.block(edit self, body: Statement) {
  outer = @taken.size
  @depth += 1
  @statement(body)
  @depth -= 1
  @leave_scope(outer)
}

fn Printer.statement(edit self, statement: Statement) {
  match statement.action {
    :nothing => {}
    :sequence(first, second) => {
      @statement(first)
      @statement(second)
    }
    :assign(place, value) => @line(@assignment(place, value), statement.remark)
    :swap(first, second) => @line("swap {@place(first)}, {@place(second)}")
    :branch(_, _, _) => @branch("", statement)
    :for_loop(header, body) => @for_loop(header, body, statement.remark)
    :while_loop(header, body) => @while_loop(header, body)
    :local(variable, initial, scope) => @local(variable, initial, scope)
    :call(procedure) => @call(@program.headings[procedure])
    :push(packing, value) => @line(@push(packing, value), statement.remark)
  }
}

fn Printer.push(self, packing: Packing, value: Expr) -> Text {
  match packing {
    :word => "push {@expression(value)}"
    :bit => "push_bit {@expression(value)}"
    :narrow(range) => "push {@expression(value)}{range_suffix(range)}"
  }
}

fn Printer.assignment(self, place: Place, value: Operand) -> Text {
  if value is :computed(:binary(operator, :read(left), right))
      and left == place
      and operator.can_update() {
    return "{@place(place)} {operator.symbol}= {@expression(right)}"
  }

  "{@place(place)} = {@operand(value)}"
}

fn Printer.branch(edit self, prefix: Str, statement: Statement) {
  :branch(condition, yes, no) = statement.action else panic("only a branch is passed")
  @line("{prefix}if {@operand(condition)} \{", statement.remark)
  @block(yes)
  if no.action is :branch(_, _, _) { return @branch("} else ", no) }
  if no.action is not :nothing {
    @line("} else \{")
    @block(no)
  }

  @line("}")
}

fn Printer.for_loop(edit self, header: For, body: Statement, remark: Remark?) {
  outer = @taken.size
  order = if header.is_reversed { "reverse " } else { "" }
  bounds = "{@operand(header.from)}..{@operand(header.to)}"
  @line("for {@declare(header.counter)} in {order}{bounds} \{", remark)
  @block(body)
  @line("}")
  @leave_scope(outer)
}

fn Printer.while_loop(edit self, header: While, body: Statement) {
  turns: Text? = if header.is_counted { @fresh_name("turns") } else { none }
  if turns is some(name) { @line("var {name} = 0") }
  @line("while {@expression(header.condition)} \{")
  @block(body)
  if turns is some(name) { @line("  {name} += 1") }
  @line("}")
  if turns is some(name) { @line("push {name}") }
}

// An argument or a loop's bound is used just once, so it's written there, unless it's also pushed.
fn Printer.local(edit self, variable: VariableId, initial: Operand, scope: Statement) {
  value = @operand(initial)
  is_pushed = scope.action is :sequence(_, Statement { action: :push(_, _), .. })
  if @program.variables[variable].kind is :temporary(:parameter | :bound) and not is_pushed {
    @spellings[variable] = value
  } else {
    range = range_suffix(@program.variables[variable].range)
    @line("var {@declare(variable)} = {value}{range}")
  }

  @statement(scope)
  _ = @spellings.swap_remove(variable)
}

// Both versions have the same parameters, but a backward call only binds those that are used.
fn Printer.call(edit self, heading: Heading) {
  arguments = heading.parameters.map(parameter => @spellings.get(parameter) else "0")
  unused = heading.parameters.filter(parameter => not @spellings.has(parameter))
  remark: Remark? = if unused.is_empty() { none } else { :ignores(unused) }
  @line("{heading.name}{@suffix}({arguments.join(", ")})", remark)
}

fn Printer.operand(self, operand: Operand) -> Text {
  match operand {
    :computed(expression) => @expression(expression)
    :popped(:word) => "pop()"
    :popped(:bit) => "pop_bit()"
    :popped(:narrow(range)) => "pop({range.low}..{range.high})"
  }
}

fn Printer.place(self, place: Place) -> Text {
  name = @name(place.variable)
  is_array = @program.variables[place.variable].kind is :array(_, _)
  if is_array { "{name}[{@expression(place.index)}]" } else { name }
}

// The most parts that an expression can have once it's printed, if it has this many without its
// brackets. Only an operation on two operands gets brackets, and at most one pair. The parser's
// limits rely on that, so that `run` accepts every translation.
pub fn parts_with_brackets(parts: Int) -> Int { 2 * parts }

fn Printer.expression(self, expression: Expr) -> Text {
  match expression {
    :number(_, spelling) => spelling
    :read(place) => @place(place)
    :unary(operator, operand) => {
      text = @grouped(operand, operand is :binary(_, _, _))

      // The parser refuses `--`. Brackets here would be more than `parts_with_brackets` allows for.
      gap = if operator == :negate and text.starts_with("-") { " " } else { "" }
      "{operator.symbol}{gap}{text}"
    }
    :binary(operator, left, right) => {
      left_text = @grouped(left, needs_parentheses(left, operator, is_left: true))
      right_text = @grouped(right, needs_parentheses(right, operator, is_left: false))
      "{left_text} {operator.symbol} {right_text}"
    }
  }
}

fn Printer.grouped(self, expression: Expr, has_parentheses: Bool) -> Text {
  if has_parentheses { "({@expression(expression)})" } else { @expression(expression) }
}

fn needs_parentheses(operand: Expr, outer: Binary, is_left: Bool) -> Bool {
  :binary(inner, _, _) = operand else return false

  // Few readers know where these rank, so they get more parentheses than the parser needs.
  is_on_bits = outer is :bit_or | :bit_xor | :bit_and | :shift_left | :shift_right
  if is_on_bits and inner != outer { return true }
  if inner.precedence != outer.precedence { return inner.precedence < outer.precedence }
  not is_left or outer.is_comparison()
}
