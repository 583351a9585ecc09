// These tests run the real main on a simulated machine. src/savings.tests does so too, with worked
// examples of what each kind of statement records.
import random
import server/scenarios { CommandResult, run_command, start_command, write_file }
import ./generator

const counter = `
  var total
  var last[2]

  proc add(amount) {
    total += amount
    last[amount % 2] = amount
  }

  sample one { add(5) }
  sample three { for i in 1..4 { add(i) } }
  `

const highest = `
  var x
  var hits
  proc p(k) {
    if x < k { x = k }
    hits += 1
  }
  sample low { p(0) }
  sample high { x = 2  for i in 0..5 { p(i) } }
  `

pub fn with_tool(scene: fn()) {
  scenarios.run(main, autostart: false, files: [("in", counter)], scene)
}

pub fn refusal(exit_code: u8, message: Str) -> CommandResult {
  CommandResult { exit_code, stderr: "retrace: {message}\n" }
}

const checked = "  checked:  forward matches the original, and backward restores everything\n"

// A row of a report's table: a line's number, its words, its bits and its statement.
pub type Row = (Int, Int, Int, Str)

// What `measure` prints for the sample `s`, if no number is wider than its column's heading.
pub fn report(calls: Int, history: Str, copying: Str, rows: [Row] = []) -> CommandResult {
  var text = """
    sample s
      calls:    {calls}
      history:  {history}
      copying:  {copying}
    {checked}
    """

  if not rows.is_empty() { text.add("\n  line  words  bits  statement\n") }
  for (line, words, bits, statement) in rows {
    text.add(
      "{"{line}".pad_start(6)}{"{words}".pad_start(7)}{"{bits}".pad_start(6)}  {statement}\n"
    )
  }

  CommandResult { stdout: text }
}

// The command line

test "a missing file or sample, or a file that isn't a program, is refused" with scenarios {
  with_tool(() => {
    expect run_command("run x") == refusal(2, "\"x\": no such file or folder")
    expect run_command("run in --sample add") == refusal(2, "in has no sample named add")
    expect run_command("run -", input: "var x") == refusal(1, "- has no sample to run")
    expect run_command("run -", input: "\nx = 1")
      == refusal(1, "-:2:1: expected const, var, proc or sample")
  })
}

test "--sample can't name a procedure" with scenarios {
  with_tool(() => {
    expect run_command("run - --sample p", input: highest) == refusal(2, "- has no sample named p")
  })
}

test "--max-turns lets a loop take that many turns, and only the fault is printed" with scenarios {
  source = `
    var x
    proc p(n) {
      while x < n { x += 1 }
    }
    sample fits { p(9) }
    sample over { p(10) }
    `

  with_tool(() => {
    expect run_command("measure - --max-turns 9", input: source)
      == refusal(1, "-:3:3: the loop took more than 9 turns, in sample over")
  })
}

test "--help prints the usage" with scenarios {
  with_tool(() => { expect run_command("--help").stdout.contains("usage") })
}

test "a reader that goes away ends the tool with 141" with scenarios {
  with_tool(() => {
    process = start_command("run in")
    process.close_output()
    expect process.wait_for_exit(1m) == 141
  })
}

// What each command prints

test "run prints the variables after each sample, which all start afresh" with scenarios {
  one = "sample one\n  total = 5\n  last = [0, 5]\n"
  three = "sample three\n  total = 6\n  last = [2, 3]\n"
  with_tool(() => {
    expect run_command("run in") == CommandResult { stdout: "{one}\n{three}" }
    expect run_command("run - --sample three", input: counter) == CommandResult { stdout: three }
    expect run_command("run -", input: `sample s { push 1 }`).stdout
      == "sample s\n  1 entry left on the history\n"
  })
}

test "run takes pushes and pops of each width, and skips the samples that aren't named"
    with scenarios {
  source = `
    var x
    var a[2]
    sample broken { x /= 0 }
    sample stack {
      push 7  push 8  push 1 in 0..4  push_bit 9
      x = pop_bit()  a[0] = pop(10..14)  a[1] = pop()
    }
    `

  expected = "sample stack\n  x = 1\n  a = [11, 8]\n  1 entry left on the history\n"
  with_tool(() => {
    expect run_command("run - --sample stack", input: source) == CommandResult { stdout: expected }
  })
}

test "translate prints both versions of each procedure" with scenarios {
  expected = `
    var total
    var last[2]

    proc add_forward(amount) {
      total += amount
      push last[amount % 2]  // about to be overwritten
      last[amount % 2] = amount
    }

    proc add_backward(amount) {
      last[amount % 2] = pop()
      total -= amount
    }
    `
    + "\n"

  with_tool(() => {
    expect run_command("translate in") == CommandResult { stdout: expected }
    expect run_command("translate -", input: expected)
      == refusal(1, "-:6:3: can't translate a push or a pop")
  })
}

test "translate prints calls, loops, ranges and an index that's moved into a local" with scenarios {
  source = `
    const m = 10
    var head in 0..m
    var level in -3..4
    var x = 40
    var a[4]
    proc check(v) { var ok = v in 0..1000 }
    proc step(k) {
      check(k)
      head = (head + 1) % m
      level = k
      while x > 9 { x /= 2 }
      for i in 0..k { a[i] += x }
      a[a[0]] ^= 1
    }
    `

  expected = `
    const m = 10
    var head in 0..10
    var level in -3..4
    var x = 40
    var a[4]

    proc check_forward(v) {
      var ok = v in 0..1000
    }

    proc check_backward(v) {
    }

    proc step_forward(k) {
      check_forward(k)
      head = (head + 1) % m
      push level in -3..4  // about to be overwritten
      level = k
      var turns = 0
      while x > 9 {
        push x  // about to be overwritten
        x /= 2
        turns += 1
      }
      push turns
      for i in 0..k {
        a[i] += x
      }
      var index = a[0]
      a[index] ^= 1
      push index  // can't be worked out again
    }

    proc step_backward(k) {
      var index = pop()
      a[index] ^= 1
      for i in reverse 0..k {
        a[i] -= x
      }
      for turn in reverse 0..pop() {  // was: while x > 9
        x = pop()
      }
      level = pop(-3..4)
      head = (head + 9) % m
    }
    `
    + "\n"

  with_tool(() => {
    expect run_command("translate -", input: source) == CommandResult { stdout: expected }
  })
}

test "a translation can be run, however many locals it has gained" with scenarios {
  loops = "while x > 9 \{ x -= 2 }\n".repeat(1001)
  with_tool(() => {
    listing = run_command("translate -", input: "var x = 13 proc p() \{ {loops} }").stdout
    expect run_command("run -", input: listing + `sample s { p_forward() p_backward() }`)
      == CommandResult { stdout: "sample s\n  x = 13\n" }
  })
}

test "measure reports the history, and the lines that it came from" with scenarios {
  source = `
    var x var unused[99]
    proc halve() {
      if x % 2 { x += 1 }  // one bit
      x /= 2
    }
    proc twice() { halve() halve() }
    sample s { x = 77 for i in 0..501 { twice() } }
    `

  expected = """
    sample s
      calls:    501
      history:  8,142 bytes, 16.3 per call (1,002 words and 1,002 bits)
      copying:  400,800 bytes, 800 per call
      left out: 1 word and 0 bits, to undo the sample's own statements
    {checked}
      line  words   bits  statement
         4  1,002      0  x /= 2
         3      0  1,002  if x % 2 \{ x += 1 }

    """

  with_tool(() => {
    expect run_command("measure -", input: source) == CommandResult { stdout: expected }
  })
}

test "measure reports on each sample in turn" with scenarios {
  expected = `
    sample low
      calls:    1
      history:  1 byte, 1.0 per call (0 words and 1 bit)
      copying:  16 bytes, 16 per call
      checked:  forward matches the original, and backward restores everything

      line  words  bits  statement
         4      0     1  if x < k { x = k }

    sample high
      calls:    5
      history:  17 bytes, 3.4 per call (2 words and 5 bits)
      copying:  80 bytes, 16 per call
      left out: 1 word and 0 bits, to undo the sample's own statements
      checked:  forward matches the original, and backward restores everything

      line  words  bits  statement
         4      2     5  if x < k { x = k }
    `
    + "\n"

  with_tool(() => {
    expect run_command("measure -", input: highest) == CommandResult { stdout: expected }
  })
}

test "measure copes with a sample that does nothing, and stops at a fault" with scenarios {
  with_tool(() => {
    expect run_command("measure -", input: `sample s {}`)
      == report(calls: 0, history: "0 bytes (0 words and 0 bits)", copying: "0 bytes, 0 per call")
    expect run_command("measure -", input: `var x sample s { x /= 0 }`)
      == refusal(1, "-:1:18: division by zero, in sample s")
  })
}

// The examples

const queue: [u8] = embed "../examples/queue.rt"
const bank: [u8] = embed "../examples/bank.rt"
const heap: [u8] = embed "../examples/heap.rt"

test "the queue in examples/ gives what README.md shows" with scenarios {
  translation = `
    var clock
    var waiting
    var queue[64]

    proc arrive_forward(gap, job) {
      clock += gap
      if waiting < 64 {  // the branch can change waiting, so the choice is recorded
        push queue[waiting]  // about to be overwritten
        queue[waiting] = job
        waiting += 1
        push_bit 1
      } else {
        push_bit 0
      }
    }

    proc arrive_backward(gap, job) {
      if pop_bit() {  // was: if waiting < 64
        waiting -= 1
        queue[waiting] = pop()
      }
      clock -= gap
    }
    `
    + "\n"

  measurement = `
    sample rush
      calls:    100
      history:  525 bytes, 5.3 per call (64 words and 100 bits)
      copying:  52,800 bytes, 528 per call
      checked:  forward matches the original, and backward restores everything

      line  words  bits  statement
         8     64     0  queue[waiting] = job
         7      0   100  if waiting < 64 {
    `
    + "\n"

  with_tool(() => {
    write_file("queue", queue)
    expect run_command("translate queue") == CommandResult { stdout: translation }
    expect run_command("measure queue") == CommandResult { stdout: measurement }
  })
}

test "the bank and the heap in examples/ roll back, with the right totals" with scenarios {
  with_tool(() => {
    write_file("bank", bank)
    write_file("heap", heap)
    expect run_command("measure bank --sample quiet_morning").stdout
      .contains("940 bytes, 4.7 per call (105 words and 797 bits)")
    report = run_command("measure heap").stdout
    expect report.contains("(4,200 words and 86,209 bits)") and report.contains(checked)
    expect run_command("translate bank").stdout
      .contains("seed = (seed - 1442695040888963407) * -4568919932995229531")
  })
}

// Mistakes in the file

test "state that starts outside its range is a mistake in the file" with scenarios {
  source = "var seed in 1..2147483647\nproc next() \{ seed = seed * 48271 % 2147483647 }\n"
  message = "-:1:5: the starting value 0 doesn't fit in seed, which goes from 1 to 2147483646"
  with_tool(() => {
    expect run_command("translate -", input: source) == refusal(1, message)
  })
}

test "a pop is a mistake in a file that's to be translated" with scenarios {
  with_tool(() => {
    expect run_command("translate -", input: "var x\nproc p() \{\n  x += 1\n  x = pop()\n}\n")
      == refusal(1, "-:4:3: can't translate a push or a pop")
  })
}

const no_decrement = "there's no -- operator. Write -= 1 to subtract one, or - - to negate twice"

test "two minus signs in a row are a mistake in the file" with scenarios {
  command = each("run -", "measure -", "translate -")
  statement = "var x = 5\nvar y\nproc p() \{\n  y = 3\n  --x\n}\nsample s \{ p() }\n"
  index = "var top = 1\nvar q[8]\nvar y\nproc take() \{ y = q[--top] }\n"
  with_tool(() => {
    expect run_command(command, input: statement) == refusal(1, "-:5:3: {no_decrement}")
    expect run_command(command, input: index) == refusal(1, "-:4:21: {no_decrement}")
  })
}

test "minus signs are fine apart or in a comment, and a translation keeps them apart"
    with scenarios {
  source = `
    // -- signs --
    var x = 5
    var y
    var z
    proc p() {
      y = - -x  // not --x
      z = 3 - -y
      x = -(-z) - - -1
    }
    sample s { p() }
    `

  results = CommandResult { stdout: "sample s\n  x = 7\n  y = 5\n  z = 8\n" }
  with_tool(() => {
    expect run_command("run -", input: source) == results
    listing = run_command("translate -", input: source).stdout
    expect listing.contains("x = - -z - - -1\n")
    expect run_command("run -", input: listing + `sample s { p_forward() }`).stdout
      .starts_with(results.stdout)
  })
}

// Faults in a sample

test "a fault names its line and its sample" with scenarios {
  with_tool(() => {
    expect run_command("run -", input: "var a[2]\nproc p(i) \{ a[i] = 1 }\nsample s \{ p(2) }")
      == refusal(1, "-:2:13: index 2 is outside a, which goes from 0 to 1, in sample s")
    expect run_command("run -", input: `var x sample s { x %= x }`)
      == refusal(1, "-:1:18: division by zero, in sample s")
    expect run_command("run -", input: `var x sample s { x <<= 64 }`)
      == refusal(1, "-:1:18: can't shift by 64 bits, in sample s")
    expect run_command("run -", input: `var x sample s { x = pop() }`)
      == refusal(1, "-:1:18: there's no word on top of the history, in sample s")
    expect run_command("run -", input: `var x sample s { x = pop_bit() }`)
      == refusal(1, "-:1:18: there's no bit on top of the history, in sample s")
    expect run_command("run -", input: `var x sample s { x = pop(0..5) }`)
      == refusal(1, "-:1:18: there's no entry of 3 bits on top of the history, in sample s")
    expect run_command("run -", input: `sample s { push 5 in 0..5 }`)
      == refusal(1, "-:1:12: 5 doesn't fit in the push, which goes from 0 to 4, in sample s")
    expect run_command("run - --max-turns 9", input: `sample s { while 1 {} }`)
      == refusal(1, "-:1:12: the loop took more than 9 turns, in sample s")
  })
}

test "a value that's outside its variable's range is a fault at that statement" with scenarios {
  command = each("run -", "measure -")
  overflow = `
    var len[2] in 0..8
    proc arrive(port) {
      len[port] = len[port] + 100 - 99
    }
    sample s { for k in 0..8 { arrive(1) } }
    `

  trade =
    "var small in -2..3\nvar big = 9\nproc trade() \{\n  swap big, small\n}\nsample s \{ trade() }"
  unused = "var x = -1\nproc look() \{\n  var unused = x in 0..4\n}\nsample s \{ look() }"
  with_tool(() => {
    expect run_command(command, input: overflow)
      == refusal(1, "-:3:3: 8 doesn't fit in len, which goes from 0 to 7, in sample s")
    expect run_command(command, input: trade)
      == refusal(1, "-:4:3: 9 doesn't fit in small, which goes from -2 to 2, in sample s")
    expect run_command(command, input: unused)
      == refusal(1, "-:3:3: -1 doesn't fit in unused, which goes from 0 to 3, in sample s")
    expect run_command(command, input: `sample s { var t in 1..3 }`)
      == refusal(1, "-:1:12: 0 doesn't fit in t, which goes from 1 to 2, in sample s")
  })
}

test "a fault in a xorshift step is reported at that step" with scenarios {
  command = each("run -", "measure -")
  overflow = "var x = 200 in 0..256\nproc draw() \{\n  x ^= x << 3\n}\nsample s \{ draw() }\n"
  with_tool(() => {
    expect run_command(command, input: overflow)
      == refusal(1, "-:3:3: 1672 doesn't fit in x, which goes from 0 to 255, in sample s")
    expect run_command(command, input: `var x sample s { x ^= x << 64 }`)
      == refusal(1, "-:1:18: can't shift by 64 bits, in sample s")
    expect run_command(command, input: `var a[2] sample s { a[2] ^= a[2] << 1 }`)
      == refusal(1, "-:1:21: index 2 is outside a, which goes from 0 to 1, in sample s")
  })
}

// Line ends

test "a bare CR ends a line, and so a comment" with scenarios {
  source = "// a counter\rvar x\r\nvar last\rproc p(k) \{\n  x += 1  // one\r  last = k\r"
    + "  x += 2\r}\r\rsample s \{ p(1) p(2) }\r"

  expected = report(
    calls: 2,
    history: "16 bytes, 8.0 per call (2 words and 0 bits)",
    copying: "32 bytes, 16 per call",
    rows: [(6, 2, 0, "last = k")],
  )

  with_tool(() => {
    expect run_command("measure -", input: source) == expected
    expect run_command("translate -", input: "// state\rvar x\r")
      == CommandResult { stdout: "var x\n" }
    expect run_command("run -", input: "var x\r\r\n\n\r  // --\r --x")
      == refusal(1, "-:6:2: {no_decrement}")
  })
}

// A made-up program with comments and blank lines. It may be cut off, or have a stray word.
fn made_up_lines(seed: Int, edit rng: random.Rng) -> List<Text> {
  var lines = List<Text>()
  for line in generator.program(seed).source().lines() {
    if rng.chance(0.2) {
      lines.push(if rng.chance(0.5) { "" } else { "// above" })
    }

    lines.push(if rng.chance(0.2) { "{line}  // beside" } else { "{line}" })
  }

  if rng.chance(0.2) { lines.truncate(rng.below(lines.size)) }
  if rng.chance(0.2) { lines.insert(rng.between(0, lines.size), "stray") }
  lines
}

test "a file's line ends make no difference to what any command prints" (seed: Int) with scenarios {
  var rng = random.new(seed), plain = "", mixed = ""
  for line in made_up_lines(seed, edit rng) {
    plain.add("{line}\n")
    mixed.add(line)

    // An LF just after a CR would end the same line.
    endings: List<Text> = if mixed.ends_with("\r") { ["\r", "\r\n"] } else { ["\r", "\r\n", "\n"] }
    mixed.add(endings[rng.below(endings.size)])
  }

  with_tool(() => {
    for command in ["translate -", "run - --max-turns 8", "measure - --max-turns 8"] {
      expected = run_command(command, input: plain)
      for source in [mixed, plain.replace("\n", "\r"), plain.replace("\n", "\r\n")] {
        expect run_command(command, input: source) == expected
      }
    }
  })
}
