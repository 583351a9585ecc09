import random
import ./generator
import ./harness { parsed }

fn value_of(expression: Str) -> Word { parsed("const c = {expression}").constants[0].value }

fn problem(source: Str, purpose: Purpose = :translating) -> Text {
  _ = parsed(source, purpose) catch e { return "{e.line}:{e.column}: {e.message}" }
  "none"
}

test "operators have their usual precedence, and bits bind before comparisons" {
  expect value_of("2 + 3 * 4") == 14 and value_of("(2 + 3) * 4") == 20
  expect value_of("10 - 3 - 2") == 5 and value_of("1 << 2 + 1") == 8
  expect value_of("6 & 3 == 2") == 1 and value_of("1 | 2 ^ 3 & 4") == 3
  expect value_of("1 || 1 && 0") == 1 and value_of("1 < 2 && 2 <= 2") == 1
  expect value_of("-~5") == 6 and value_of("!7") == 0 and value_of("3 -1") == 2
}

test "every 64-bit number can be written" (value: Word) {
  expect value_of("{value}") == value and value_of("0x{u64.wrap(value).to_radix(16)}") == value
}

expect value_of("1_000") == 1000 and value_of("-0x10") == -16

test "a constant skips the right side of && and || as a procedure does" {
  expect parsed("const n = 0 const c = n != 0 && 10 / n > 2").constants[1].value == 0
  expect value_of("7 || 1 << 64") == 1
  expect problem("const c = 1 && 1 / 0") == "1:11: expected a constant that has a value"
}

test "globals are numbers or arrays" {
  program = parsed("const n = 2 // size\nvar a; var b = n + 1 var c[n] var d = [4, 5,]")
  expect program.variables.map(variable => variable.kind)
    == [Kind.global(0), :global(3), :array(2, []), :array(2, [4, 5])]
}

test "any variable may end with a range, whose ends are constants" {
  source = `
    const n = 4 var a[n] in 0..n var b = -1 in -n..2 * n var c = [1] in 1..2 var d
    proc p() { var t = d + 1 in 1..n + 1 var inner in 0..1 inner = 0 }
    `

  ranges = parsed(source, each(Purpose.all)).variables.map(variable => variable.range)
  expect ranges.map(range => range.map(ends => (ends.low, ends.high)))
    == [(0, 4), (-4, 8), (1, 2), none, (1, 5), (0, 1)]
  expect problem("var a var b in 0..a") == "1:19: expected a constant that has a value"
}

test "an empty range is refused" {
  expect problem("var a in 0..0") == "1:10: a has the range 0..0, which is empty"
  expect problem("proc p() \{ var t = 1 in 2..-2 }")
    == "1:25: t has the range 2..-2, which is empty"
}

test "state can't start outside its range" {
  source = each("var a", "var a = 0", "var a[1 << 40]", "var a = [1, 0, 9]")
  expect problem("{source} in 1..4")
    == "1:5: the starting value 0 doesn't fit in a, which goes from 1 to 3"
  expect problem("var a = [1, 3, 4] in 1..4").contains("4 doesn't fit in a")
  expect problem("var a = [1, 3] in 1..4 proc p() \{ var t in 1..4 }") == "none"
}

test "a comment and a line end at LF, CR LF or a bare CR" {
  end = each("\n", "\r\n", "\r")
  expect problem("// a note{end}var a{end}var a") == "3:5: a is already declared"
}

test "a mistake in a declaration is reported where it is" {
  expect problem("var a\nconst a = 1") == "2:7: a is already declared"
  expect problem("var if") == "1:5: expected a name"
  expect problem("var a = b") == "1:9: b isn't declared"
  expect problem("var a var b = a") == "1:15: expected a constant that has a value"
  expect problem("var a[0]") == "1:7: an array can't have 0 items"
  expect problem("var a var b = a[0]") == "1:15: a isn't an array"
  expect problem("var a[1] var b = a") == "1:18: a is an array, so it needs an index"
  expect problem("var a = 1 < 2 < 3") == "1:15: comparisons don't chain, so join them with &&"
  expect problem("var a = 12x") == "1:9: 12x isn't a 64-bit integer"
  expect problem("var a = 9223372036854775808") == "1:9: 9223372036854775808 isn't a 64-bit integer"
}

test "an expression that's too deep is refused" {
  expect value_of("1" + " + 1".repeat(999)) == 1000
  expect problem("var a = 1" + " + 1".repeat(1000)).ends_with("more than 1000 parts")
  expect problem("var a = " + "(".repeat(5000)).ends_with("more than 1000 parts")
  expect problem("var a = 1" + " + 1".repeat(4999), :running) == "none"
  expect problem("var a = " + "(".repeat(9000), :running).ends_with("more than 5000 parts")
}

test "a mistake in a procedure is reported where it is" {
  expect problem("proc p() \{ x = 1 }") == "1:12: x isn't declared"
  expect problem("proc p(x) \{ x = 1 }") == "1:13: x is a parameter, which can't be changed"
  expect problem("const x = 1 proc p() \{ x = 1 }")
    == "1:24: x is a constant, which can't be changed"
  expect problem("var x proc p() \{ for i in 0..2 \{ swap x, i } }")
    == "1:42: i is a loop's counter, which can't be changed"
  expect problem("var x proc p(x) \{}") == "1:14: x is already declared"
  expect problem("var x proc p() \{ x + 1 }") == "1:20: expected = or an update such as +="
  expect problem("proc p() \{} proc p() \{}") == "1:18: p is already declared"
  expect problem("proc p() \{ p() }") == "1:12: there's no procedure p above this one"
  expect problem("proc p(a) \{} sample s \{ p() }") == "1:25: p takes 1 argument"
  expect problem("sample s \{} proc p() \{ s() }") == "1:24: s is a sample, which can't be called"
  expect problem("proc p() \{") == "1:11: expected a statement"
}

test "two minus signs are refused wherever they're put, unless that's in a comment" (seed: Int) {
  var rng = random.new(seed)
  code = generator.program(seed).source()
  lines = code.lines().map(line => if rng.chance(0.3) { "{line} // a -- note" } else { "{line}" })
  for _ in 0..10 {
    row = rng.below(lines.size)
    cut = rng.between(0, lines[row].size)
    (before, after) = (lines[row][..cut], lines[row][cut..])
    var altered = copy lines
    altered[row] = "{before}--{after}"
    found = problem(altered.join("\n"), rng.choice(Purpose.all) else panic("there are some"))
    if before.contains("//") {
      expect found == "none"
    } else {
      column = before.trim_suffix("-").size + 1
      expect found.starts_with("{row + 1}:{column}: there's no -- operator")
    }
  }
}

test "a local lasts from its declaration to the end of its block" {
  purpose = each(Purpose.all)
  expect problem("proc p(a) \{ if a \{ var t } var t } proc q(a) \{ var t }", purpose) == "none"
  expect problem("proc p() \{ if 1 \{ var t } t = 1 }", purpose) == "1:27: t isn't declared"
  expect problem("proc p() \{ var t = t }", purpose) == "1:20: t isn't declared"
  expect problem("proc p() \{ var t var u var t }", purpose) == "1:28: t is already declared"
}

test "an index that its own statement could change is worked out first" {
  expect parsed("var a[2] var i proc p() \{ a[i] = 1 }").bodies[0].action is :assign(_, _)
  expect parsed("var a[2] proc p() \{ a[a[0]] = 1 }").bodies[0].action is :local(_, _, _)
  expect parsed("var a[2] var i proc p() \{ swap a[i], i }").bodies[0].action is :local(_, _, _)
}

test "blocks that are too deep are refused" {
  nested = each("if 1 \{", "if 1 \{} else ", "while 1 \{")
  purpose = each(Purpose.all)
  expect problem("proc p() \{" + nested.repeat(5000), purpose).ends_with("more than 1000 deep")
}

test "locals nest only in a file that's to be translated" {
  source = "proc p() \{ {List.filled_by(1000, i => "var t{i}").join(" ")} }"
  expect problem(source, :translating).ends_with("more than 1000 deep")
  expect problem(source, :running) == "none"
}

// How deep each procedure goes, with those that it calls.
fn depths(source: Str, purpose: Purpose) -> List<Int> {
  var parser = Parser { input: scan.new(source, scan.Comments { line: "//" }), purpose }
  while parser.input.skip_to_token() is not none { parser.declaration() }
  parser.depths
}

test "a translation nests no deeper than its original, so the limits let it run" (seed: Int) {
  made_up = generator.program(seed)
  source = each(made_up, made_up.with_ranges()).source()
  listing = harness.listing_of(source)
  originals = depths(source, :translating)
  for index, depth in depths(listing, :running) { expect depth <= originals[index / 2] }
}

test "calls that are too deep are refused" {
  var source = "proc p1() \{}"
  for level in 2..=10_000 { source.add("proc p{level}() \{ p{level - 1}() }") }
  expect problem(source) == "none"
  expect problem(source + "sample s \{ p10000() }").ends_with("more than 10000 deep")
}
