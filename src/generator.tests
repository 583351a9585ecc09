// Makes up procedures. There are few variables and small numbers, so that statements interfere.
import random
import ./model { Step, Term }

pub const array_size = 4

const updates: List<Text> = ["", "", "", "+", "-", "^", "*", "&", "|"]
const comparisons: List<Text> = ["==", "==", "!=", "<", "<=", ">", ">="]
const operators: List<Text> = ["+", "+", "-", "-", "*", "^", "&", "|", "&&", "||", "==", "<"]

type Generator {
  rng: random.Rng,
  callable: Size = 0,
  writable: List<Text> = ["x", "y", "z"],
  readable: List<Text> = ["m", "n"],
  names_made: Int = 0,
}

pub fn procedures(edit rng: random.Rng) -> List<List<Step>> {
  var generator = Generator { rng: random.new(rng.next()) }, made = List<List<Step>>()
  for _ in 0..rng.between(1, 3) {
    made.push(generator.block(3))
    generator.callable = made.size
  }

  made
}

pub fn integer(edit rng: random.Rng) -> Int {
  match rng.below(20) {
    0 => Int.wrap(rng.next())
    1 => if rng.chance(0.5) { Int.min_value() } else { Int.max_value() }
    else => rng.between(-1, 3)
  }
}

fn Generator.pick(edit self, choices: [Text]) -> Text { choices[@rng.below(choices.size)] }

fn Generator.new_name(edit self) -> Text {
  @names_made += 1
  "v{@names_made}"
}

// A number from 0 to 3.
fn Generator.small(edit self, depth: Int) -> Term {
  if @rng.chance(0.3) { return :literal(@rng.below(4)) }
  :infix("&", @term(depth), :literal(3))
}

fn Generator.target(edit self, depth: Int) -> Term {
  // The newest variable is favored, since locals would otherwise seldom change.
  if @rng.chance(0.3) { return :name(@writable[@writable.size - 1]) }
  if @rng.chance(0.6) { return :name(@pick(@writable)) }

  array = @pick(["a", "b"])
  if @rng.chance(0.3) {
    return :item(array, :infix(@pick(["+", "-"]), :name("n"), :literal(@rng.below(2))))
  }

  :item(array, @small(depth - 1))
}

fn Generator.term(edit self, depth: Int) -> Term {
  match @rng.below(if depth > 0 { 16 } else { 8 }) {
    0 | 1 => :literal(integer(edit @rng))
    2 | 3 => :name(@pick(@readable))
    4..=7 => @target(depth)
    8 => :prefix(@pick(["-", "~", "!"]), @term(depth - 1))
    9 => :infix(@pick(["/", "%", "<<", ">>"]), @term(depth - 1), :literal(@rng.between(1, 63)))
    10 if @rng.chance(0.1) => :infix(@pick(["/", "%", "<<", ">>"]), @term(0), @term(0))
    11 if @rng.chance(0.5) => :bracketed(@term(depth))
    else => :infix(@pick(operators), @term(depth - 1), @term(depth - 1))
  }
}

// A term that reads the target, and so may or may not be invertible.
fn Generator.around(edit self, target: Term, depth: Int) -> Term {
  if depth == 0 { return target }
  inner = @around(target, depth - 1)
  match @rng.below(5) {
    0 => :prefix(@pick(["-", "~", "!"]), inner)
    1 => :infix("*", inner, :literal(integer(edit @rng)))
    2 => :infix(@pick(["+", "-", "^", "*"]), @term(0), inner)
    else => :infix(@pick(["+", "-", "^"]), inner, @term(0))
  }
}

fn Generator.condition(edit self) -> Term {
  match @rng.below(6) {
    0 => @term(2)
    1 => :prefix("!", @condition())
    2 => :infix(@pick(["&&", "||"]), @condition(), @target(0))
    else => :infix(@pick(comparisons), @target(0), @term(0))
  }
}

fn Generator.block(edit self, depth: Int) -> List<Step> {
  outer = @writable.size
  var steps = List<Step>()
  for _ in 0..@rng.below(depth + 4) { steps.push(@step(depth)) }
  @writable.truncate(outer)
  steps
}

fn Generator.step(edit self, depth: Int) -> Step {
  match @rng.below(if depth > 0 { 15 } else { 9 }) {
    0..=3 => :update(@target(2), @pick(updates), @term(@rng.below(3)))
    4 | 5 => {
      target = @target(2)
      :update(target, "", @around(target, @rng.below(4)))
    }
    6 => :exchange(@target(2), @target(2))
    7 | 8 => {
      (name, value) = (@new_name(), @term(@rng.below(2)))
      @writable.push(name)
      :declare(name, value)
    }
    9 => {
      (name, from, to) = (@new_name(), @small(0), @small(1))
      @readable.push(name)
      body = @block(depth - 1)
      _ = @readable.pop()
      :count(name, from, to, @rng.chance(0.3), body)
    }
    10 => {
      counter = @target(0)
      advance = Step.update(counter, "+", :literal(1))
      :repeat(:infix("&", counter, :literal(3)), @block(depth - 1) + [advance])
    }
    11 | 12 if @callable > 0 => :invoke(
      @rng.below(@callable),
      @term(1),
      :infix("+", :literal(1), :infix("&", @term(0), :literal(1))),
    )
    else => @choice(depth)
  }
}

fn Generator.choice(edit self, depth: Int) -> Step {
  (condition, yes) = (@condition(), @block(depth - 1))
  :choose(condition, yes, if @rng.chance(0.25) { [@choice(depth)] } else { @block(depth - 1) })
}
