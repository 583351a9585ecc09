// A program as a tree. The author's procedures and the translated ones have the same form.
import ./arithmetic { Binary, Unary, Word }
import ./history { Packing }
import ./ranges { Range, Ranges }
import ./semantics { State, names, value_of }
import ./well_formed { all_respect_kinds, respects_kinds }

// A position in `Program.variables`. Every local has its own, even if another has the same name.
pub type VariableId = Size

// One integer in memory. A variable that isn't an array is held as an array of one.
pub data Place { variable: VariableId, index: Expr }

pub type Expr =
  | number(Word, spelling: Text)  // The spelling keeps hex digits and the names of constants.
  | read(Place)
  | unary(Unary, Expr)
  | binary(Binary, Expr, Expr)

// Where a statement gets a value. Popping isn't an Expr, so that an Expr never changes anything.
pub type Operand = computed(Expr) | popped(Packing)

// A `for` loop's header. The counter takes each value in `from..to`, which leaves out `to`.
pub data For { counter: VariableId, from: Operand, to: Operand, is_reversed: Bool }

// A `while` loop's header. The counter holds the number of turns that are done. A counted loop
// pushes it when it ends.
pub data While { counter: VariableId, condition: Expr, is_counted: Bool }

pub type Action =
  | nothing
  | sequence(Statement, Statement)
  | assign(Place, Operand)
  | swap(Place, Place)
  | branch(condition: Operand, yes: Statement, no: Statement)
  | for_loop(For, body: Statement)
  | while_loop(While, body: Statement)
  | local(VariableId, initial: Operand, scope: Statement)
  | call(procedure: Size)  // Its arguments are locals around it, one for each parameter.
  | push(Packing, Expr)

// Why the translator wrote a statement. It's printed as a comment, and decides nothing.
pub type Remark =
  | overwritten
  | needed_later
  | ignores(parameters: List<VariableId>)
  | recalled
  | retested
  | disturbs(VariableId)
  | chose(condition: Expr)
  | looped(condition: Expr)

// `at` is the byte offset in the source of the statement that this one is, or was made from.
pub data Statement { at: Size, action: Action, remark: Remark? = none }

pub type Kind =
  | global(initial: Word)
  | array(size: Size, initial: List<Word>)  // `initial` is empty if the array starts as zeros.
  | temporary(Role)  // It isn't part of the state, and only lasts for some of a procedure.

pub type Role =
  | local  // The author declared it, with `var`.
  | parameter
  | counter
  | bound  // A hidden local that holds one of a `for` loop's bounds.
  | index  // A hidden local that holds the index of an item that's being changed.

// An array's range is for each of its items.
pub data Variable { name: Text, kind: Kind, range: Range? = none }

pub data Constant { name: Text, value: Word }

// A sample is a procedure that has no parameters, and that only the command can call.
pub data Heading { name: Text, parameters: List<VariableId>, is_sample: Bool, at: Size, end: Size }

// `headings` and `bodies` have an entry for each procedure. One can only call those before it.
pub data Program {
  constants: List<Constant> = [],
  variables: List<Variable> = [],
  headings: List<Heading> = [],
  bodies: List<Statement> = [],
}

pub fn Program.ranges(self) -> Ranges { @variables.map(variable => variable.range) }

pub spec fn Variable.starts_in_range(self) -> Bool {
  Range { low, high } = @range else return true
  match @kind {
    :global(initial) => low <= initial < high
    :array(_, initial) if initial.size == 0 => low <= 0 < high
    :array(_, initial) => every item in initial { low <= item < high }
    :temporary(_) => true
  }
}

// Returns the first value that the state starts with and that's outside the range, if there is one.
pub fn Kind.first_outside(self, range: Range) -> Word? {
  match self {
    :global(initial) => if range.has(initial) { none } else { initial }
    :array(_, initial) if initial.is_empty() => if range.has(0) { none } else { 0 }
    :array(_, initial) => initial.first_where(item => not range.has(item))
    :temporary(_) => none
  }
}

pub fn number(value: Word) -> Expr { :number(value, "{value}") }

pub fn scalar(variable: VariableId) -> Place { Place { variable, index: :number(0, "0") } }

// Joins statements into a balanced tree, so that a long block isn't a deep one.
pub fn in_order(take statements: List<Statement>, at: Size) -> Statement {
  claim every variables: List<Variable> {
    if all_respect_kinds(variables, old statements) { respects_kinds(variables, result) }
  }

  if statements.size <= 1 {
    return statements.pop() else Statement { at, action: :nothing }
  }

  later = statements.split_off(statements.size / 2)
  Statement { at, action: :sequence(in_order(statements, at), in_order(later, at)) }
}

pub fn Statement.is_empty(self) -> Bool { @action is :nothing }

// Visits each assignment that doesn't pop, with its target and its value. Calls aren't followed.
pub fn Statement.for_each_update(self, visit: fn(Statement, Place, Expr)) {
  match @action {
    :assign(place, :computed(value)) => visit(self, place, value)
    :sequence(first, second) | :branch(_, first, second) => {
      first.for_each_update(visit)
      second.for_each_update(visit)
    }
    :for_loop(_, inner) | :while_loop(_, inner) | :local(_, _, inner) =>
      inner.for_each_update(visit)
    :nothing | :assign(_, :popped(_)) | :swap(_, _) | :call(_) | :push(_, _) => {}
  }
}

pub fn Expr.for_each_read(self, visit: fn(VariableId)) {
  match self {
    :number(_, _) => {}
    :read(place) => {
      visit(place.variable)
      place.index.for_each_read(visit)
    }
    :unary(_, operand) => operand.for_each_read(visit)
    :binary(_, left, right) => {
      left.for_each_read(visit)
      right.for_each_read(visit)
    }
  }
}

// Returns none if working the expression out would read a variable, or stop at a fault.
pub fn Expr.constant(self) -> Word? {
  claim result == value_of(self, [])
  claim if result is some(value) {
    every state: State { value_of(self, state.memory) == value }
  }

  match self {
    :number(value, _) => value
    :read(_) => none
    :unary(operator, operand) => operator.apply(try operand.constant())
    :binary(operator, left_side, right_side) => {
      left = try left_side.constant()
      operator.shortcut(left) else operator.apply(left, try right_side.constant())
    }
  }
}

pub fn Expr.reads(self, variable: VariableId) -> Bool {
  claim result == names(self, variable)

  match self {
    :number(_, _) => false
    :read(place) => place.variable == variable or place.index.reads(variable)
    :unary(_, operand) => operand.reads(variable)
    :binary(_, left, right) => left.reads(variable) or right.reads(variable)
  }
}

test "an expression is constant unless it reads a variable" {
  expect Expr.binary(:multiply, number(6), :unary(:negate, number(7))).constant() == -42
  expect Expr.binary(:multiply, number(0), :read(scalar(0))).constant() is none
  expect Expr.binary(:divide, number(1), number(0)).constant() is none
}

test "an item reads its array, and whatever its index reads" {
  item = Expr.read(Place { variable: 0, index: :read(scalar(1)) })
  expect item.reads(0) and item.reads(1) and not item.reads(2)
}
