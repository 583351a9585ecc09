import ./parser

fn reprinted(source: Str) -> Text {
  program = parser.parse(source)
  var printer = Printer(program)
  for index, heading in program.headings { printer.procedure(heading, "", program.bodies[index]) }
  take printer.text
}

test "a tidy program is printed as it was written" {
  source = `
    const size = 4
    var x
    var y = -3
    var a[4]
    var b = [1, 2]

    proc p(m, n) {
      x = (m + n) * 2 - (m - n) / -y
      a[(x + 1) & 0x3] <<= (m < n) == (n < size)
      if x && (y || !(m % 2)) {
        swap a[m], b[1]
      } else if pop_bit() {
        var t = pop()
        push t
      } else {
        push_bit ~x
      }
    }

    proc q() {
      for i in reverse x - 1..size {
        while y < i {
          p(i, pop())
        }
      }
    }
    `
    + "\n"

  expect reprinted(source) == source
}

test "a local is renamed if its name is in use where it's printed" {
  expect reprinted(`proc p(x) { var x_2 = x } var x`)
    == "var x\n\nproc p(x_2) \{\n  var x_2_2 = x_2\n}\n"
  expect reprinted(`var a[2] proc p() { a[a[0]] = 1 a[a[1]] = 0 }`)
    .contains("var index = a[0]\n  a[index] = 1\n  var index_2 = a[1]\n  a[index_2] = 0\n")
}
