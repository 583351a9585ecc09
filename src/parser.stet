// Reads a program's text, and resolves its names.
import scan
import ./arithmetic { Binary, Unary, Word }
import ./history { Packing }
import ./indexes
import ./printer
import ./ranges { Range }
import ./semantics { names }
import ./sources { Source }
import ./syntax {
  Action, Constant, Expr, For, Heading, Kind, Operand, Place, Program, Statement, Variable,
  VariableId, While,
}
import ./well_formed {
  all_respect_kinds, are_translatable, extends, is_fixed_bound, is_writable, respects_kinds,
}
import ./xorshift

part parser/expressions, parser/statements

// Every later pass recurses over the tree, so these keep all of them within the stack.
const max_nesting = 1000
const max_nesting_through_calls = 10_000
const max_expression_parts = 1000

const name_bytes = ascii_set_where(c => c is 'a'..='z' | 'A'..='Z' | '0'..='9' | '_')

const keywords: List<Text> = [
  "const", "var", "proc", "sample", "if", "else", "while", "for", "in", "reverse", "swap",
  "push", "push_bit", "pop", "pop_bit",
]

// A file that's only run may be a translation, which outgrows its original in two ways. It can gain
// any number of locals in one block, so there they don't nest. And one of its expressions can join
// two of the original's, and then gain brackets as `printer.parts_with_brackets` says, which makes
// about four times the parts.
pub table Purpose | max_parts: Int {
  translating     | max_expression_parts
  running         | 5 * max_expression_parts
}

type Meaning = constant(Word) | variable(VariableId)

// A name in the source, and its byte offset.
type Name { text: Text, at: Size }

type Parser {
  input: scan.Scanner,
  purpose: Purpose,
  program: Program = Program {},
  names: Map<Text, Meaning> = Map(),    // Only those that are in scope.
  procedures: Map<Text, Size> = Map(),  // Only those that have been read to their end.
  depths: List<Int> = [],               // How deep each procedure goes, with those that it calls.
}
  claim all_respect_kinds(@program.variables, @program.bodies)
  claim every variable in @program.variables { variable.starts_in_range() }
  // A bound or an index is hidden, so no statement can name it.
  claim every _, meaning in @names {
    if meaning is :variable(id) {
      id < @program.variables.size
        and @program.variables[id].kind is not :temporary(:bound | :index)
    }
  }
  claim every method { extends(@program.variables, old @program.variables) }

pub fn parse(source: Source, purpose: Purpose = :translating) -> Program {
  claim if succeeds { are_translatable(result.bodies) }
  claim if succeeds {
    every variable in result.variables { variable.starts_in_range() }
  }

  input = scan.new(source.text, scan.Comments { line: "//" })
  refuse_decrements(input)

  var parser = Parser { input, purpose }
  while parser.input.skip_to_token() is not none { parser.declaration() }

  spec program = parser.program
  prove are_translatable(program.bodies) by {
    prove every i in 0..program.bodies.size {
      well_formed.is_translatable(program.bodies[..i], program.bodies[i])
    } by {
      well_formed.kinds_are_enough(program.variables, program.bodies[..i], program.bodies[i])
    }
  }

  take parser.program
}

// Someone who's used to C means `--x` to lower x, and it would pass for two negations, or for a
// subtraction from the line above.
fn refuse_decrements(take input: scan.Scanner) {
  while input.skip_to_token() is not none {
    if input.rest.starts_with("--") {
      fail input.error("there's no -- operator. Write -= 1 to subtract one, or - - to negate twice")
    }

    _ = input.next()
  }
}

fn Parser.declaration(edit self) {
  if @eat_keyword("const") {
    name = @unused_name()
    @input.expect_token("=")
    value = @constant()
    @names[name.text] = :constant(value)
    @program.constants.push(Constant { name: name.text, value })
  } else if @eat_keyword("var") {
    name = @unused_name()
    kind = @global_kind()
    range = @optional_range(name.text)
    if range is some(allowed) and kind.first_outside(allowed) is some(value) {
      fail @input.error_at(name.at, "the starting value {allowed.refusal(value, name.text)}")
    }

    _ = @declare(name.text, kind, range)
  } else if @eat_keyword("proc") {
    @procedure(is_sample: false)
  } else if @eat_keyword("sample") {
    @procedure(is_sample: true)
  } else {
    fail @input.error("expected const, var, proc or sample")
  }

  _ = @input.eat_token(";")
}

fn Parser.procedure(edit self, is_sample: Bool) {
  name = @name()
  if @procedures.has(name.text) {
    fail @input.error_at(name.at, "{name.text} is already declared")
  }

  parameters = if is_sample { List<VariableId>() } else { @parameters() }
  @depths.push(0)
  body = @block(0)
  for parameter in parameters { @forget(parameter) }

  @procedures[name.text] = @program.bodies.size
  @program.bodies.push(body)
  @program.headings.push(Heading {
    name: name.text,
    parameters,
    is_sample,
    at: name.at,
    end: @input.offset(),
  })
}

fn Parser.parameters(edit self) -> List<VariableId> {
  var parameters = List<VariableId>()
  @input.expect_token("(")
  var has_more = not @input.eat_token(")")
  while has_more {
    name = @unused_name()
    parameters.push(@declare(name.text, :temporary(:parameter)))
    has_more = @has_another_item(")")
  }

  parameters
}

// Reads what follows a global's name: nothing, `= 5`, `[8]` or `= [3, 1, 2]`.
fn Parser.global_kind(edit self) -> Kind {
  if @input.eat_token("[") {
    at = @next_offset()
    size = @constant()
    if not 1 <= size <= 1 << 40 { fail @input.error_at(at, "an array can't have {size} items") }
    @input.expect_token("]")
    return :array(size, [])
  }

  if not @input.eat_token("=") { return :global(0) }
  if not @input.eat_token("[") { return :global(@constant()) }

  var items: List<Word> = [@constant()]
  while @has_another_item("]") { items.push(@constant()) }
  :array(items.size, items)
}

// Reads `in LOW..HIGH`, if it's there.
fn Parser.optional_range(edit self, owner: Str) -> Range? {
  if @eat_keyword("in") { @range(owner) } else { none }
}

fn Parser.range(edit self, owner: Str) -> Range {
  at = @next_offset()
  low = @constant()
  @input.expect_token("..")
  high = @constant()
  if low >= high {
    fail @input.error_at(at, "{owner} has the range {low}..{high}, which is empty")
  }

  Range { low, high }
}

// Reads the comma or the closing bracket after an item. A list may end with a comma.
fn Parser.has_another_item(edit self, close: Str) -> Bool {
  if @input.eat_token(",") { return not @input.eat_token(close) }
  @input.expect_token(close)
  false
}

fn Parser.next_offset(edit self) -> Size {
  _ = @input.skip_to_token()
  @input.offset()
}

fn Parser.eat_keyword(edit self, keyword: Str) -> Bool { @input.eat_keyword(keyword, name_bytes) }

fn Parser.name(edit self, expected: Str = "a name") -> Name {
  at = @next_offset()
  text: Text = @input.eat_word(name_bytes)
  if text.is_empty() or text[0].is_digit() or keywords.has(text) {
    fail @input.error_at(at, "expected {expected}")
  }

  Name { text, at }
}

fn Parser.unused_name(edit self) -> Name {
  name = @name()
  if @names.has(name.text) {
    fail @input.error_at(name.at, "{name.text} is already declared")
  }

  name
}

fn Parser.meaning(self, name: Name) -> Meaning {
  @names.get(name.text) else fail @input.error_at(name.at, "{name.text} isn't declared")
}

fn Parser.add_variable(edit self, name: Str, kind: Kind, range: Range? = none) -> VariableId {
  proved require Variable { name, kind, range }.starts_in_range()

  @program.variables.push(Variable { name, kind, range })
  @program.variables.size - 1
}

// Adds a variable, and puts it in scope.
fn Parser.declare(edit self, name: Str, kind: Kind, range: Range? = none) -> VariableId {
  proved require kind is not :temporary(:bound | :index),
    Variable { name, kind, range }.starts_in_range()

  variable = @add_variable(name, kind, range)
  @names[name] = :variable(variable)
  variable
}

fn Parser.forget(edit self, variable: VariableId) {
  _ = @names.swap_remove(@program.variables[variable].name)
}
