// A plain version of the procedure language, for tests to compare with. It shares no code with the
// tool: it writes a program's text, and runs the program on variables that it looks up by name.

pub type Term =
  | literal(Int)
  | hex(Int)
  | name(Text)
  | item(Text, Term)
  | prefix(Text, Term)
  | infix(Text, Term, Term)
  | bracketed(Term)  // Any other term gets only the brackets that it needs.

pub type Step =
  | update(target: Term, operator: Text, value: Term)  // The operator is empty for a plain `=`.
  | exchange(Term, Term)
  | declare(Text, Term)
  | choose(Term, List<Step>, List<Step>)
  | count(Text, from: Term, to: Term, is_reversed: Bool, List<Step>)
  | repeat(Term, List<Step>)
  | invoke(Text, List<Term>)

pub data Procedure { name: Text, parameters: List<Text>, steps: List<Step> }

pub type Declaration =
  | constant(Text, Int)
  | integer(Text, Int)
  | array(Text, List<Int>)
  | procedure(Procedure)

// Both ends are included.
pub data Span { least: Int, greatest: Int }

// Every variable that has the name has the range.
pub type Spans = Map<Text, Span>

pub type Model {
  max_turns: Int,
  ranges: Spans,
  pub readonly held: Spans = Map(),  // What the variables have held so far.
  procedures: Map<Text, Procedure> = Map(),
  globals: Map<Text, List<Int>> = Map(),  // The constants are here too.
  // Those of the procedure that's running. One may be named like a global that's declared below it.
  locals: Map<Text, Int> = Map(),
}

pub data Stop {}

// From loosest to tightest, as README.md lists them.
pub const ranks: List<List<Text>> = [
  ["||"],
  ["&&"],
  ["==", "!=", "<", "<=", ">", ">="],
  ["|"],
  ["^"],
  ["&"],
  ["<<", ">>"],
  ["+", "-"],
  ["*", "/", "%"],
]

fn rank(operator: Text) -> Int {
  ranks.find_where(operators => operators.has(operator))
    else panic("there's no operator {operator}")
}

// Brackets the term if its operator is looser than that rank.
fn Term.source_at(self, lowest_rank: Int) -> Text {
  is_looser = self is :infix(operator, _, _) and rank(operator) < lowest_rank
  if is_looser { "({@source()})" } else { @source() }
}

pub fn Term.source(self) -> Text {
  match self {
    :literal(value) => "{value}"
    :hex(value) => "0x{u64.wrap(value).to_radix(16)}"
    :name(name) => name
    :item(name, index) => "{name}[{index.source()}]"
    :prefix(operator, operand) => "{operator}{operand.source_at(ranks.size)}".replace("--", "- -")
    :infix(operator, left, right) => {
      // Operators group from the left, except that comparisons don't chain.
      own = rank(operator)
      left_rank = if own == rank("==") { own + 1 } else { own }
      "{left.source_at(left_rank)} {operator} {right.source_at(own + 1)}"
    }
    :bracketed(inner) => "({inner.source()})"
  }
}

pub fn block_source(steps: [Step]) -> Text {
  "\{\n{steps.map(step => step.source() + "\n").join("")}}"
}

fn else_source(steps: [Step]) -> Text {
  match steps {
    [] => ""
    [:choose(_, _, _)] => " else {steps[0].source()}"
    else => " else {block_source(steps)}"
  }
}

fn Step.source(self) -> Text {
  match self {
    :update(target, operator, value) => "{target.source()} {operator}= {value.source()}"
    :exchange(first, second) => "swap {first.source()}, {second.source()}"
    :declare(name, value) => "var {name} = {value.source()}"
    :choose(test, yes, no) => "if {test.source()} {block_source(yes)}{else_source(no)}"
    :count(name, from, to, is_reversed, body) => {
      order = if is_reversed { "reverse " } else { "" }
      "for {name} in {order}{from.source()}..{to.source()} {block_source(body)}"
    }
    :repeat(test, body) => "while {test.source()} {block_source(body)}"
    :invoke(name, arguments) => "{name}({arguments.map(term => term.source()).join(", ")})"
  }
}

pub fn program_source(declarations: [Declaration]) -> Text {
  lines = declarations.map(declaration => match declaration {
    :constant(name, value) => "const {name} = {value}\n"
    :integer(name, value) => "var {name} = {value}\n"
    :array(name, items) => "var {name} = {items}\n"
    :procedure(Procedure { name, parameters, steps }) =>
      "proc {name}({parameters.join(", ")}) {block_source(steps)}\n"
  })

  lines.join("")
}

// Adds the ranges to a text that has each declaration on a line of its own.
pub fn with_ranges(source: Str, ranges: Spans) -> Text {
  var text = ""
  for line in source.lines() {
    text.add(line)
    if line.strip_prefix("var ") is some(rest) and ranges.get(rest.cut(' ').0) is some(span) {
      text.add(" in {span.least}..{span.greatest + 1}")
    }

    text.add("\n")
  }

  text
}

// The bits that it takes to record a variable that has the range `low..high`.
pub fn bits_for(low: Int, high: Int) -> Int {
  var bits = 0
  while (i128(1) << bits) < i128(high) - low { bits += 1 }
  bits
}

fn flag(is_true: Bool) -> Int {
  if is_true { 1 } else { 0 }
}

fn combine(operator: Str, a: Int, b: Int) -> Int {
  if operator is "/" | "%" and b == 0 { fail Stop {} }
  if operator is "<<" | ">>" and not 0 <= b <= 63 { fail Stop {} }
  match operator {
    "" => b
    "+" => Int.wrap(i128(a) + b)
    "-" => Int.wrap(i128(a) - b)
    "*" => Int.wrap(i128(a) * b)
    "/" => Int.wrap(i128(a) / b)
    "%" => Int.wrap(i128(a) % b)
    "<<" => Int.wrap(i128(a) << b)
    ">>" => a >> b
    "&" => a & b
    "|" => a | b
    "^" => a ^ b
    "==" => flag(a == b)
    "!=" => flag(a != b)
    "<" => flag(a < b)
    "<=" => flag(a <= b)
    ">" => flag(a > b)
    ">=" => flag(a >= b)
    else => panic("there's no operator {operator}")
  }
}

pub fn Model.new(declarations: [Declaration], max_turns: Int, ranges: Spans = Map()) -> Model {
  var model = Model { max_turns, ranges }
  for declaration in declarations {
    match declaration {
      :constant(name, value) | :integer(name, value) => model.globals[name] = [value]
      :array(name, items) => model.globals[name] = items
      :procedure(procedure) => model.procedures[procedure.name] = procedure
    }

    if declaration is :integer(name, _) | :array(name, _) {
      for item in copy model.globals[name] { model.hold(name, item) }
    }
  }

  model
}

// The items of each global variable, in order.
pub fn Model.variables(self, declarations: [Declaration]) -> List<List<Int>> {
  declarations.filter_map(declaration => match declaration {
    :integer(name, _) | :array(name, _) => @globals[name]
    :constant(_, _) | :procedure(_) => none
  })
}

fn Model.value(self, term: Term) -> Int {
  match term {
    :literal(value) | :hex(value) => value
    :name(_) | :item(_, _) => @load(@address(term))
    :bracketed(inner) => @value(inner)
    :prefix("-", operand) => combine("-", 0, @value(operand))
    :prefix("~", operand) => combine("-", -1, @value(operand))
    :prefix(_, operand) => flag(@value(operand) == 0)
    :infix("&&", left, right) => flag(@value(left) != 0 and @value(right) != 0)
    :infix("||", left, right) => flag(@value(left) != 0 or @value(right) != 0)
    :infix(operator, left, right) => combine(operator, @value(left), @value(right))
  }
}

data Address { name: Text, index: Int }

fn Model.address(self, term: Term) -> Address {
  if term is :name(name) { return Address { name, index: 0 } }
  :item(name, index_term) = term else panic("only a variable or an item has an address")
  index = @value(index_term)
  if not 0 <= index < @globals[name].size { fail Stop {} }
  Address { name, index }
}

fn Model.load(self, address: Address) -> Int {
  @locals.get(address.name) else @globals[address.name][address.index]
}

fn Model.hold(edit self, name: Str, value: Int) {
  if @ranges.get(name) is some(span) and not span.least <= value <= span.greatest { fail Stop {} }
  edit held = @held.get_or_insert(name, Span { least: value, greatest: value })
  held = Span { least: min(held.least, value), greatest: max(held.greatest, value) }
}

fn Model.store(edit self, address: Address, value: Int) {
  @hold(address.name, value)
  if @locals.has(address.name) {
    @locals[address.name] = value
  } else {
    @globals[address.name][address.index] = value
  }
}

// A name can't be declared while it's in scope, so a local that has ended needn't be removed.
pub fn Model.run(edit self, steps: [Step]) {
  for step in steps {
    match step {
      :update(target, operator, value) => {
        address = @address(target)
        @store(address, combine(operator, @load(address), @value(value)))
      }
      :exchange(first, second) => {
        (one, other) = (@address(first), @address(second))
        (was_first, was_second) = (@load(one), @load(other))
        @store(one, was_second)
        @store(other, was_first)
      }
      :declare(name, term) => {
        value = @value(term)
        @hold(name, value)
        @locals[name] = value
      }
      :choose(test, yes, no) => @run(if @value(test) != 0 { yes } else { no })
      :count(name, from, to, is_reversed, body) => {
        (low, high) = (@value(from), @value(to))
        for turn in low..high {
          @locals[name] = if is_reversed { high - 1 - (turn - low) } else { turn }
          @run(body)
        }
      }
      :repeat(test, body) => {
        var turns = 0
        while @value(test) != 0 {
          turns += 1
          if turns > @max_turns { fail Stop {} }
          @run(body)
        }
      }
      :invoke(name, arguments) => {
        procedure = copy @procedures[name]
        var inner = Map<Text, Int>()
        for index, parameter in procedure.parameters { inner[parameter] = @value(arguments[index]) }
        outer = replace(edit @locals, inner)
        @run(procedure.steps)
        @locals = outer
      }
    }
  }
}
