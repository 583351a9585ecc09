// Makes up programs. There are few variables and small numbers, so that statements interfere.
import random
import ./harness { max_turns }
import ./model { Declaration, Model, Procedure, Span, Spans, Step, Term }

const array_size = 4

const updates: List<Text> = ["", "", "", "+", "-", "^", "*", "&", "|"]
const partial_operators: List<Text> = ["/", "%", "<<", ">>"]
const comparisons: List<Text> = ["==", "==", "!=", "<", "<=", ">", ">="]
const operators: List<Text> = ["+", "+", "-", "-", "*", "^", "&", "|", "&&", "||", "==", "<"]

// These meet one another, the names that the tool makes up and numbers, and the keywords.
const awkward_names: List<Text> = [
  "turns", "turns_2", "turn", "turn_2", "index", "index_2", "start", "end", "end_2", "t", "t_2",
  "t_2_2", "p", "p_forward", "pop_count", "pushed", "reversed", "iffy", "else_", "_",
]

const procedure_names: List<Text> = ["p", "p_forward", "turns"]

// The lists have the names that are in scope.
type Generator {
  rng: random.Rng,
  callable: List<Procedure> = [],
  writable: List<Text> = [],
  arrays: List<Text> = [],
  readable: List<Text> = [],  // Constants, parameters and counters.
  middle: Text? = none,       // The procedure's last parameter, which is always 1 or 2.
  names_made: Int = 0,
}

pub data MadeUp {
  seed: Int,
  declarations: List<Declaration>,
  call: Step,          // It calls the last procedure, and has only numbers for arguments.
  sample: List<Step>,  // Statements of any kind, to go below the declarations.
  ranges: Spans = Map(),
}

pub fn program(seed: Int) -> MadeUp {
  var generator = Generator { rng: random.new(seed) }
  declarations = generator.declarations()
  last = copy generator.callable[generator.callable.size - 1]
  var arguments = List<Term>()
  for index in 0..last.parameters.size {
    is_middle = index == last.parameters.size - 1
    arguments.push(
      :literal(if is_middle { generator.rng.between(1, 2) } else { integer(edit generator.rng) })
    )
  }

  call = Step.invoke(last.name, arguments)
  MadeUp { seed, declarations, call, sample: [call] + generator.block(2) }
}

// The program's text, which ends with the sample `s`.
pub fn MadeUp.source(self) -> Text {
  text = "{model.program_source(@declarations)}sample s {model.block_source(@sample)}"
  model.with_ranges(text, @ranges)
}

// The same program, with just the call for a sample.
pub fn MadeUp.only_calling(self) -> MadeUp { MadeUp { ..self, sample: [@call] } }

// The same program, with ranges for most of its variables. The sample keeps to them, and often
// reaches their ends.
pub fn MadeUp.with_ranges(self) -> MadeUp {
  var plain = Model(@declarations, max_turns), rng = random.new(@seed), ranges: Spans = Map()
  plain.run(@sample) catch _ {}  // It keeps to them until it stops, too.
  for name, held in plain.held {
    if held.greatest == Int.max_value() or rng.chance(0.15) { continue }
    ranges[name] = if rng.chance(0.8) {
      held
    } else {
      Span {
        least: held.least.saturating_sub(rng.below(3)),
        greatest: min(held.greatest.saturating_add(rng.below(9)), Int.max_value() - 1),
      }
    }
  }

  MadeUp { ..self, ranges }
}

fn integer(edit rng: random.Rng) -> Int {
  match rng.below(20) {
    0 => Int.wrap(rng.next())
    1 => if rng.chance(0.5) { Int.min_value() } else { Int.max_value() }
    else => rng.between(-1, 3)
  }
}

fn Generator.pick(edit self, choices: [Text]) -> Text { choices[@rng.below(choices.size)] }

fn Generator.new_name(edit self) -> Text {
  name = @pick(awkward_names)
  if not (@writable.has(name) or @arrays.has(name) or @readable.has(name)) { return name }
  @names_made += 1
  "v{@names_made}"
}

fn Generator.declarations(edit self) -> List<Declaration> {
  var made = List<Declaration>()
  for name in ["x", "y", "z"] { made.push(@global(name)) }
  for name in ["a", "b"] { made.push(@array(name)) }
  for name in procedure_names[..@rng.between(1, 3)] {
    made.append(@more_globals())
    made.push(:procedure(@procedure(name)))
  }

  made + @more_globals()
}

// These may be named like a local of a procedure above.
fn Generator.more_globals(edit self) -> List<Declaration> {
  var made = List<Declaration>()
  for _ in 0..@rng.below(3) {
    name = @new_name()
    made.push(match @rng.below(5) {
      0 => @array(name)
      1 | 2 => @global(name)
      else => @constant(name)
    })
  }

  made
}

fn Generator.global(edit self, name: Str) -> Declaration {
  @writable.push(name)
  :integer(name, integer(edit @rng))
}

fn Generator.array(edit self, name: Str) -> Declaration {
  @arrays.push(name)
  :array(name, List.filled_by(array_size, _ => integer(edit @rng)))
}

fn Generator.constant(edit self, name: Str) -> Declaration {
  @readable.push(name)
  :constant(name, integer(edit @rng))
}

fn Generator.procedure(edit self, name: Str) -> Procedure {
  outer = @readable.size
  for _ in 0..@rng.below(5) { @readable.push(@new_name()) }
  parameters = copy @readable[outer..]
  @middle = parameters.last()
  procedure = Procedure { name, parameters, steps: @block(3) }
  @readable.truncate(outer)
  @middle = none
  @callable.push(procedure)
  procedure
}

fn Generator.call(edit self) -> Step {
  Procedure { name, parameters, .. } = copy @callable[@rng.below(@callable.size)]
  var arguments = List<Term>()
  for index in 0..parameters.size {
    arguments.push(if index == parameters.size - 1 { one_or_two(@term(0)) } else { @term(1) })
  }

  :invoke(name, arguments)
}

fn one_or_two(term: Term) -> Term { :infix("+", :literal(1), :infix("&", term, :literal(1))) }

// A number from 0 to 3.
fn Generator.small(edit self, depth: Int) -> Term {
  if @rng.chance(0.3) { return :literal(@rng.below(4)) }
  :infix("&", @term(depth), :literal(3))
}

fn Generator.target(edit self, depth: Int) -> Term {
  // The newest variable is favored, since locals would otherwise seldom change.
  if @rng.chance(0.3) { return :name(@writable[@writable.size - 1]) }
  if @rng.chance(0.6) { return :name(@pick(@writable)) }

  array = @pick(@arrays)
  if @rng.chance(0.3) {
    middle: Term = if @middle is some(name) { :name(name) } else { one_or_two(:name("x")) }
    return :item(array, :infix(@pick(["+", "-"]), middle, :literal(@rng.below(2))))
  }

  :item(array, @small(depth - 1))
}

fn Generator.term(edit self, depth: Int) -> Term {
  match @rng.below(if depth > 0 { 16 } else { 8 }) {
    0 if @rng.chance(0.3) => :hex(integer(edit @rng))
    0 | 1 => :literal(integer(edit @rng))
    2 | 3 if not @readable.is_empty() => :name(@pick(@readable))
    2..=7 => @target(depth)
    8 => :prefix(@pick(["-", "~", "!"]), @term(depth - 1))
    9 => :infix(@pick(partial_operators), @term(depth - 1), :literal(@rng.between(1, 63)))
    10 if @rng.chance(0.1) => :infix(@pick(partial_operators), @term(0), @term(0))
    11 if @rng.chance(0.5) => :bracketed(@term(depth))
    else => :infix(@pick(operators), @term(depth - 1), @term(depth - 1))
  }
}

// A term that reads the target, and so may or may not be invertible.
fn Generator.around(edit self, target: Term, depth: Int) -> Term {
  if depth == 0 { return target }
  inner = @around(target, depth - 1)
  match @rng.below(5) {
    0 => :prefix(@pick(["-", "~", "!"]), inner)
    1 => :infix("*", inner, :literal(integer(edit @rng)))
    2 => :infix(@pick(["+", "-", "^", "*"]), @term(0), inner)
    else => :infix(@pick(["+", "-", "^"]), inner, @term(0))
  }
}

// A step that wraps around, which may or may not lose something.
fn Generator.wrapping(edit self, target: Term) -> Term {
  product = Term.infix("*", :literal(@rng.between(1, 5)), target)
  sum = Term.infix("+", product, :literal(@rng.below(4)))
  if @rng.chance(0.3) { return :infix("&", sum, :literal(@rng.between(6, 7))) }
  :infix("%", sum, :literal(@rng.between(3, 7)))
}

// What a xorshift step xors its target with. The step may or may not lose something.
fn Generator.xorshift(edit self, target: Term) -> Term {
  count = @rng.below(if @rng.chance(0.5) { 4 } else { 64 })
  shifted = Term.infix(@pick(["<<", ">>"]), target, :literal(count))
  mask = Term.hex(Int.wrap(@rng.next()) >> @rng.below(64))
  match @rng.below(3) {
    0 => shifted
    1 => :infix("&", shifted, mask)
    else => :infix("&", mask, shifted)
  }
}

fn Generator.condition(edit self) -> Term {
  match @rng.below(6) {
    0 => @term(2)
    1 => :prefix("!", @condition())
    2 => :infix(@pick(["&&", "||"]), @condition(), @target(0))
    else => :infix(@pick(comparisons), @target(0), @term(0))
  }
}

fn Generator.block(edit self, depth: Int) -> List<Step> {
  outer = @writable.size
  var steps = List<Step>()
  for _ in 0..@rng.below(depth + 4) { steps.push(@step(depth)) }
  @writable.truncate(outer)
  steps
}

fn Generator.step(edit self, depth: Int) -> Step {
  match @rng.below(if depth > 0 { 15 } else { 9 }) {
    0 if @rng.chance(0.3) =>
      :update(@target(2), @pick(partial_operators), :literal(@rng.between(1, 63)))
    1 if @rng.chance(0.4) => {
      target = @target(2)
      :update(target, "^", @xorshift(target))
    }
    0..=3 => :update(@target(2), @pick(updates), @term(@rng.below(3)))
    4 | 5 => {
      target = @target(2)
      value = if @rng.chance(0.25) { @wrapping(target) } else { @around(target, @rng.below(4)) }
      :update(target, "", value)
    }
    6 => :exchange(@target(2), @target(2))
    7 | 8 => {
      (name, value) = (@new_name(), @term(@rng.below(2)))
      @writable.push(name)
      :declare(name, value)
    }
    9 => {
      (name, from, to) = (@new_name(), @small(0), @small(1))
      @readable.push(name)
      body = @block(depth - 1)
      _ = @readable.pop()
      :count(name, from, to, @rng.chance(0.3), body)
    }
    10 => {
      counter = @target(0)
      advance = Step.update(counter, "+", :literal(1))
      :repeat(:infix("&", counter, :literal(3)), @block(depth - 1) + [advance])
    }
    11 | 12 if not @callable.is_empty() => @call()
    else => @choice(depth)
  }
}

fn Generator.choice(edit self, depth: Int) -> Step {
  (condition, yes) = (@condition(), @block(depth - 1))
  :choose(condition, yes, if @rng.chance(0.25) { [@choice(depth)] } else { @block(depth - 1) })
}
