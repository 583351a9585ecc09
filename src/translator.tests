import ./parser
import ./printer

// Translates a procedure that has this body, and returns both versions' bodies, each on one line.
fn versions(body: Str, above: Str = "") -> (Text, Text) {
  program = parser.parse("var x var y var z var a[4] {above} proc p(n) \{ {body} }")
  listing = printer.listing(program, translate(program.bodies))
  (_, some(rest)) = listing.cut_text("proc p_forward(n) \{") else panic("it's always printed")
  (forward, some(backward)) = rest.cut_text("proc p_backward(n) \{") else panic("so is this")
  (on_one_line(forward), on_one_line(backward))
}

fn on_one_line(body: Str) -> Text {
  lines = body.lines().map(line => line.cut_text("//").0.trim()).filter(line => not line.is_empty())
  lines[..lines.size - 1].join(" ")
}

test "a value that's overwritten is recorded, and steps are undone last first" {
  expect versions("x = 0 a[n] = x") == ("push x x = 0 push a[n] a[n] = x", "a[n] = pop() x = pop()")
}

expect versions("swap x, a[n]") == ("swap x, a[n]", "swap x, a[n]")

test "an index that its statement can change is recorded" {
  expect versions("swap x, a[x]")
    == ("var index = x swap x, a[index] push index", "var index = pop() swap x, a[index]")
}

test "a choice is tested again if the branch can't change what the condition reads" {
  expect versions(`if x < n { swap y, z }`) == (`if x < n { swap y, z }`, `if x < n { swap y, z }`)
}

test "a choice is recorded if either side can change what the condition reads" {
  expect versions(`if x < n { swap x, y }`)
    == (`if x < n { swap x, y push_bit 1 } else { push_bit 0 }`, `if pop_bit() { swap x, y }`)

  body = each(
    `if a[x] { } else { swap x, y }`,
    `if a[0] { swap a[n], y }`,
    `if x { for i in 0..n { if y { swap x, z } } }`,
    `if x { outer() }`,
  )

  expect versions(body, `proc inner() { x = 1 } proc outer() { inner() }`).1
    .starts_with("if pop_bit()")
}

test "a for loop runs the other way, and records only a bound that it can change" {
  expect versions(`for i in x..n { swap a[i], y }`).1 == `for i in reverse x..n { swap a[i], y }`
  expect versions(`for i in reverse x..y { swap a[i], y }`)
    == (
      `var end = y for i in reverse x..end { swap a[i], y } push end`,
      `for i in x..pop() { swap a[i], y }`,
    )
}

test "a while loop records its number of turns" {
  expect versions(`while x { swap x, y }`)
    == (
      `var turns = 0 while x { swap x, y turns += 1 } push turns`,
      `for turn in reverse 0..pop() { swap x, y }`,
    )
}

test "an argument is recorded only if the call can change it" {
  expect versions("q(x + 1, y)", `proc q(i, j) { swap a[i + j], y }`)
    == ("var j = y q_forward(x + 1, j) push j", "q_backward(x + 1, pop())")
}

test "a procedure can't use the history itself" {
  body = each("push 1", "x = pop()", `if pop_bit() {}`, `for i in 0..pop() {}`, "var t = pop()")
  expect versions(body) fails UsesHistory { .. }
}
