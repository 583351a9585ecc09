import ./harness { parsed }
import ./model { Term }

fn reprinted(source: Str) -> Text {
  program = parsed(source)
  var printer = Printer(program)
  for index, heading in program.headings { printer.procedure(heading, "", program.bodies[index]) }
  take printer.text
}

test "a tidy program is printed as it was written" {
  source = `
    const size = 4
    var x
    var y = -3
    var a[4]
    var b = [1, 2]
    var c[2] in -9223372036854775808..9223372036854775807
    var d = 5 in 5..6

    proc p(m, n) {
      x = (m + n) * 2 - (m - n) / -y
      a[(x + 1) & 0x3] <<= (m < n) == (n < size)
      if x && (y || !(m % 2)) {
        swap a[m], b[1]
      } else if pop_bit() {
        var t = pop()
        var u = t + 1 in -3..4
        push t
        push u - 1 in -4..3
        var v = pop(-4..3) in -9..9
      } else {
        push_bit ~x
      }
    }

    proc q() {
      for i in reverse x - 1..size {
        while y < i {
          p(i, pop())
        }
      }
    }
    `
    + "\n"

  expect reprinted(source) == source
}

test "a local is renamed if its name is in use where it's printed" {
  expect reprinted(`proc p(x) { var x_2 = x } var x`)
    == "var x\n\nproc p(x_2) \{\n  var x_2_2 = x_2\n}\n"
  expect reprinted(`var a[2] proc p() { a[a[0]] = 1 a[a[1]] = 0 }`)
    .contains("var index = a[0]\n  a[index] = 1\n  var index_2 = a[1]\n  a[index_2] = 0\n")
}

fn assigning(term: Term) -> Text { "var x var y var z proc p() \{ x = {term.source()} }" }

fn assigned_value(source: Str) -> Operand {
  :assign(_, value) = parsed(source).bodies[0].action else panic("it's one assignment")
  value
}

// The two terms are the same but for their brackets.
fn check_grouping(bare: Term, bracketed: Term) {
  tree = assigned_value(assigning(bracketed))
  expect assigned_value(assigning(bare)) == tree
  expect assigned_value(reprinted(assigning(bracketed))) == tree
}

test "each operator inside each other is read and printed with the right grouping" {
  operators = model.ranks.flat_map(rank => rank)
  expect operators.size == Binary.all.size

  (y, z) = (Term.name("y"), Term.name("z"))
  prefixes: List<Text> = ["-", "~", "!"]
  inners = operators.map(operator => Term.infix(operator, :name("x"), y))
    + prefixes.map(prefix => Term.prefix(prefix, y))
    + [Term.literal(-1)]

  for inner in inners {
    bracketed = Term.bracketed(inner)
    for outer in operators {
      check_grouping(:infix(outer, inner, z), :infix(outer, bracketed, z))
      check_grouping(:infix(outer, z, inner), :infix(outer, z, bracketed))

      // This one is printed as an update, if the operator has a form like `+=`.
      check_grouping(:infix(outer, :name("x"), inner), :infix(outer, :name("x"), bracketed))
    }

    for prefix in prefixes {
      check_grouping(:prefix(prefix, inner), :prefix(prefix, bracketed))
    }
  }
}
