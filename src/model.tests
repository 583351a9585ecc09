// A plain version of the procedure language, for tests to compare with. It shares no code with the
// tool: it writes a program's text, and runs the program on variables that it looks up by name.

pub type Term =
  | literal(Int)
  | name(Text)
  | item(Text, Term)
  | prefix(Text, Term)
  | infix(Text, Term, Term)
  | bracketed(Term)  // Any other term gets only the brackets that it needs.

pub type Step =
  | update(target: Term, operator: Text, value: Term)  // The operator is empty for a plain `=`.
  | exchange(Term, Term)
  | declare(Text, Term)
  | choose(Term, List<Step>, List<Step>)
  | count(Text, from: Term, to: Term, is_reversed: Bool, List<Step>)
  | repeat(Term, List<Step>)
  | invoke(Size, Term, Term)

// Procedure n is called `pn`, and has the parameters m and n.
pub data Model { values: Map<Text, List<Int>>, max_turns: Int }

pub data Stop {}

// From loosest to tightest, as README.md lists them.
pub const ranks: List<List<Text>> = [
  ["||"],
  ["&&"],
  ["==", "!=", "<", "<=", ">", ">="],
  ["|"],
  ["^"],
  ["&"],
  ["<<", ">>"],
  ["+", "-"],
  ["*", "/", "%"],
]

fn rank(operator: Text) -> Int {
  ranks.find_where(operators => operators.has(operator))
    else panic("there's no operator {operator}")
}

// Brackets the term if its operator is looser than that rank.
fn Term.source_at(self, lowest_rank: Int) -> Text {
  is_looser = self is :infix(operator, _, _) and rank(operator) < lowest_rank
  if is_looser { "({@source()})" } else { @source() }
}

pub fn Term.source(self) -> Text {
  match self {
    :literal(value) => "{value}"
    :name(name) => name
    :item(name, index) => "{name}[{index.source()}]"
    :prefix(operator, operand) => "{operator}{operand.source_at(ranks.size)}"
    :infix(operator, left, right) => {
      // Operators group from the left, except that comparisons don't chain.
      own = rank(operator)
      left_rank = if own == rank("==") { own + 1 } else { own }
      "{left.source_at(left_rank)} {operator} {right.source_at(own + 1)}"
    }
    :bracketed(inner) => "({inner.source()})"
  }
}

pub fn block_source(steps: [Step]) -> Text {
  "\{\n{steps.map(step => step.source() + "\n").join("")}}"
}

fn else_source(steps: [Step]) -> Text {
  match steps {
    [] => ""
    [:choose(_, _, _)] => " else {steps[0].source()}"
    else => " else {block_source(steps)}"
  }
}

fn Step.source(self) -> Text {
  match self {
    :update(target, operator, value) => "{target.source()} {operator}= {value.source()}"
    :exchange(first, second) => "swap {first.source()}, {second.source()}"
    :declare(name, value) => "var {name} = {value.source()}"
    :choose(test, yes, no) => "if {test.source()} {block_source(yes)}{else_source(no)}"
    :count(name, from, to, is_reversed, body) => {
      order = if is_reversed { "reverse " } else { "" }
      "for {name} in {order}{from.source()}..{to.source()} {block_source(body)}"
    }
    :repeat(test, body) => "while {test.source()} {block_source(body)}"
    :invoke(procedure, m, n) => "p{procedure}({m.source()}, {n.source()})"
  }
}

fn flag(is_true: Bool) -> Int {
  if is_true { 1 } else { 0 }
}

fn combine(operator: Str, a: Int, b: Int) -> Int {
  if operator is "/" | "%" and b == 0 { fail Stop {} }
  if operator is "<<" | ">>" and not 0 <= b <= 63 { fail Stop {} }
  match operator {
    "" => b
    "+" => Int.wrap(i128(a) + b)
    "-" => Int.wrap(i128(a) - b)
    "*" => Int.wrap(i128(a) * b)
    "/" => Int.wrap(i128(a) / b)
    "%" => Int.wrap(i128(a) % b)
    "<<" => Int.wrap(i128(a) << b)
    ">>" => a >> b
    "&" => a & b
    "|" => a | b
    "^" => a ^ b
    "==" => flag(a == b)
    "!=" => flag(a != b)
    "<" => flag(a < b)
    "<=" => flag(a <= b)
    ">" => flag(a > b)
    ">=" => flag(a >= b)
    else => panic("there's no operator {operator}")
  }
}

fn Model.value(self, term: Term) -> Int {
  match term {
    :literal(value) => value
    :name(_) | :item(_, _) => {
      (name, index) = @address(term)
      @values[name][index]
    }
    :bracketed(inner) => @value(inner)
    :prefix("-", operand) => combine("-", 0, @value(operand))
    :prefix("~", operand) => combine("-", -1, @value(operand))
    :prefix(_, operand) => flag(@value(operand) == 0)
    :infix("&&", left, right) => flag(@value(left) != 0 and @value(right) != 0)
    :infix("||", left, right) => flag(@value(left) != 0 or @value(right) != 0)
    :infix(operator, left, right) => combine(operator, @value(left), @value(right))
  }
}

fn Model.address(self, term: Term) -> (Text, Int) {
  if term is :name(name) { return (name, 0) }
  :item(name, index_term) = term else panic("only a variable or an item has an address")
  index = @value(index_term)
  if not 0 <= index < @values[name].size { fail Stop {} }
  (name, index)
}

// No two locals have the same name, so only the parameters have to be put back.
pub fn Model.run(edit self, procedures: [List<Step>], steps: [Step]) {
  for step in steps {
    match step {
      :update(target, operator, value) => {
        (name, index) = @address(target)
        updated = combine(operator, @values[name][index], @value(value))
        @values[name][index] = updated
      }
      :exchange(first, second) => {
        ((a, i), (b, j)) = (@address(first), @address(second))
        (was_first, was_second) = (@values[a][i], @values[b][j])
        @values[a][i] = was_second
        @values[b][j] = was_first
      }
      :declare(name, value) => @values[name] = [@value(value)]
      :choose(test, yes, no) => @run(procedures, if @value(test) != 0 { yes } else { no })
      :count(name, from, to, is_reversed, body) => {
        (low, high) = (@value(from), @value(to))
        for turn in low..high {
          @values[name] = [if is_reversed { high - 1 - (turn - low) } else { turn }]
          @run(procedures, body)
        }
      }
      :repeat(test, body) => {
        var turns = 0
        while @value(test) != 0 {
          turns += 1
          if turns > @max_turns { fail Stop {} }
          @run(procedures, body)
        }
      }
      :invoke(procedure, m, n) => {
        (first, second) = (@value(m), @value(n))
        outer_m = replace(edit @values["m"], [first])
        outer_n = replace(edit @values["n"], [second])
        @run(procedures, procedures[procedure])
        @values["m"] = outer_m
        @values["n"] = outer_n
      }
    }
  }
}
