// Worked examples of what `measure` counts, for each way that the translator saves history.
import server/scenarios { CommandResult, run_command }
import ./main { refusal, report, with_tool }

fn measured(source: Str) -> CommandResult {
  var outcome = CommandResult {}
  with_tool(() => { outcome = run_command("measure -", input: source) })
  outcome
}

// Ranges

test "measure counts the value of a variable that has a range in bits" with scenarios {
  source = `
    var busy[4] in 0..2
    var drift in -3..4
    var mode = 5 in 5..6
    var level in 0..257
    var any in 0x8000000000000000..0x7fffffffffffffff
    var clock
    proc step(k, m) {
      busy[k % 4] = k & 1
      drift = k % 7 - 3
      mode = m
      level = k * 25
      any = k - 5
      clock = k
    }
    sample s { for k in 0..10 { step(k, 5) } }
    `

  expect measured(source)
    == report(
      calls: 10,
      history: "177 bytes, 17.7 per call (10 words and 770 bits)",
      copying: "720 bytes, 72 per call",
      rows: [
        (12, 0, 640, "any = k - 5"),
        (13, 10, 0, "clock = k"),
        (11, 0, 90, "level = k * 25"),
        (9, 0, 30, "drift = k % 7 - 3"),
        (8, 0, 10, "busy[k % 4] = k & 1"),
      ],
    )
}

test "measure counts the last value of a local that has a range in bits" with scenarios {
  source = `
    var load = [5, 2, 7, 1] in 0..100
    proc assign(work) {
      var best = 0 in 0..4
      for t in 1..4 {
        if load[t] < load[best] { best = t }
      }
      load[best] += work
    }
    sample s { for k in 0..24 { assign(3) } }
    `

  expect measured(source)
    == report(
      calls: 24,
      history: "15 bytes, 0.6 per call (0 words and 120 bits)",
      copying: "768 bytes, 32 per call",
      rows: [
        (5, 0, 72, `if load[t] < load[best] { best = t }`),
        (3, 0, 48, "var best = 0 in 0..4"),
      ],
    )
}

test "a range on one variable doesn't make another cost a word" with scenarios {
  source = `
    var turn in 0..4  var owner
    proc pass(port) { if turn == port { turn = (turn + 1) % 4 } }
    proc leave(id) {
      var port = id  port -= 1  pass(port)
      if owner == port { owner = id % 4 }
    }
    sample s { for k in 0..100 { leave(k % 4 + 1) } }
    `

  expected = report(
    calls: 100,
    history: "25 bytes, 0.3 per call (0 words and 200 bits)",
    copying: "1,600 bytes, 16 per call",
    rows: [
      (2, 0, 100, `proc pass(port) { if turn == port { turn = (turn + 1) % 4 } }`),
      (5, 0, 100, `if owner == port { owner = id % 4 }`),
    ],
  )

  with_tool(() => {
    for input in [source.replace(" in 0..4", ""), source] {
      expect run_command("measure -", input) == expected
    }
  })
}

// Copies

test "a copy that's never changed takes the bits of what it copies" with scenarios {
  source = `
    var busy[2] in 0..2
    var level in -3..4
    var changes
    proc set(port, k) {
      var was = busy[port]
      busy[port] = k & 1
      if was != busy[port] { changes += 1 }
      var before = level
      level = k % 7 - 3
      changes += level > before
    }
    sample s { for k in 0..40 { set(k / 3 % 2, k) } }
    `

  expect measured(source)
    == report(
      calls: 40,
      history: "20 bytes, 0.5 per call (0 words and 160 bits)",
      copying: "1,280 bytes, 32 per call",
      rows: [(8, 0, 120, "var before = level"), (5, 0, 40, "var was = busy[port]")],
    )
}

test "a copy that's changed takes a word" with scenarios {
  source = `
    var busy in 0..2
    var total
    proc p(k) {
      var t = busy
      t = t * 1000 + k / 2
      t /= 3
      busy = k & 1
      total += t
    }
    sample s { for k in 0..8 { p(k) } }
    `

  expect measured(source)
    == report(
      calls: 8,
      history: "65 bytes, 8.1 per call (8 words and 8 bits)",
      copying: "128 bytes, 16 per call",
      rows: [(4, 8, 0, "var t = busy"), (7, 0, 8, "busy = k & 1")],
    )
}

// Steps that wrap around

test "steps that wrap around record nothing, unless they lose something" with scenarios {
  source = `
    const n = 10
    var head[2] in 0..n
    var back in 0..n
    var seed = 1 in 1..2147483647
    var noise in 0..256
    var twice = 1 in 0..n
    var wide in 0..16
    proc step(port) {
      head[port] = (head[port] + 1) % n
      back = (back + n - 1) % n
      seed = seed * 48271 % 2147483647
      noise = (5 * noise + 3) & 255
      twice = twice * 2 % n
      wide = (wide + 1) % n
    }
    sample s { for k in 0..25 { step(k % 2) } }
    `

  expected = report(
    calls: 25,
    history: "25 bytes, 1.0 per call (0 words and 200 bits)",
    copying: "1,400 bytes, 56 per call",
    rows: [(13, 0, 100, "twice = twice * 2 % n"), (14, 0, 100, "wide = (wide + 1) % n")],
  )

  results = """
    sample s
      head = [3, 2]
      back = 5
      seed = 1936030137
      noise = 27
      twice = 2
      wide = 5

    """

  with_tool(() => {
    expect run_command("measure -", input: source) == expected
    expect run_command("run -", input: source) == CommandResult { stdout: results }
  })
}

// Xorshift steps

test "a 64-bit xorshift generator costs no history, and gives the right numbers" with scenarios {
  source = `
    var rng = 88172645463325252
    proc draw() {
      rng ^= rng << 13
      rng ^= (rng >> 7) & 0x01ffffffffffffff
      rng ^= rng << 17
    }
    sample s { for k in 0..100 { draw() } }
    `

  expected = report(
    calls: 100,
    history: "0 bytes, 0.0 per call (0 words and 0 bits)",
    copying: "800 bytes, 8 per call",
  )

  with_tool(() => {
    expect run_command("measure -", input: source) == expected
    expect run_command("run -", input: source)
      == CommandResult { stdout: "sample s\n  rng = -7793523505660668176\n" }
  })
}

test "a 32-bit xorshift generator in an array that has a range costs no history" with scenarios {
  source = `
    const low = 0xffffffff
    var rng = [2463534242, 1, 99] in 1..0x100000000
    proc draw(lane) {
      rng[lane] ^= (rng[lane] << 13) & low
      rng[lane] ^= rng[lane] >> 17
      rng[lane] ^= low & (rng[lane] << 5)
    }
    sample s { for k in 0..60 { draw(k % 3) } }
    `

  expect measured(source) == report(
    calls: 60,
    history: "0 bytes, 0.0 per call (0 words and 0 bits)",
    copying: "1,440 bytes, 24 per call",
  )
}

test "a xorshift step is free when it's written out, and with any count" with scenarios {
  source = `
    const s7 = 7
    var y = -123456789
    proc temper() {
      y = y ^ ((y << s7) & 0x9d2c5680)
      y = y ^ ((y >> 1) & 0x5555555555555555)
      y = y ^ (y << 1)
      y ^= y << 63
    }
    sample s { for k in 0..50 { temper() } }
    `

  expect measured(source) == report(
    calls: 50,
    history: "0 bytes, 0.0 per call (0 words and 0 bits)",
    copying: "400 bytes, 8 per call",
  )
}

test "a shift by a parameter isn't a xorshift step" with scenarios {
  source = `
    var x = 12345
    var y = 6789
    proc stir(k) {
      x ^= x << 21
      x ^= x << k
      y |= y << 3
      y ^= x << 5
    }
    sample s { for k in 1..11 { stir(k) } }
    `

  expect measured(source)
    == report(
      calls: 10,
      history: "160 bytes, 16.0 per call (20 words and 0 bits)",
      copying: "160 bytes, 16 per call",
      rows: [(5, 10, 0, "x ^= x << k"), (6, 10, 0, "y |= y << 3")],
    )
}

// Calls

test "a loop that only calls procedures with nothing to undo records nothing" with scenarios {
  source = `
    var total
    proc check(v) { var ok = v in 0..1000 }
    proc both(v) { check(v)  check(v + 1) }
    proc p(k) {
      var t = k
      while t > 0 { t /= 2  both(t) }
      total += k
    }
    sample s { for k in 0..10 { p(k) } }
    `

  expected = report(
    calls: 10,
    history: "0 bytes, 0.0 per call (0 words and 0 bits)",
    copying: "80 bytes, 8 per call",
  )

  with_tool(() => {
    expect run_command("measure -", input: source) == expected

    // Going forward, the calls still run.
    listing = run_command("translate -", input: source).stdout
    expect run_command("run -", input: listing + `sample s { p_forward(1998) }`)
      == refusal(1, "-:4:3: 1000 doesn't fit in ok, which goes from 0 to 999, in sample s")
  })
}

// Where the savings stop

test "a changed local, a loop's condition and a xorshift step give no old value" with scenarios {
  source = `
    var owner var busy var x var y
    proc p(id) {
      var port = id  port -= 1
      if owner == port { owner = -1 }
      while busy == 0 { busy = 1 }
      var t = x  t += 1  x = t
      var u = id  u ^= u << 13  y += u
    }
    sample s { p(1) }
    `

  expect measured(source)
    == report(
      calls: 1,
      history: "41 bytes, 41.0 per call (5 words and 1 bit)",
      copying: "32 bytes, 32 per call",
      rows: [
        (5, 2, 0, `while busy == 0 { busy = 1 }`),
        (4, 1, 1, `if owner == port { owner = -1 }`),
        (6, 1, 0, "var t = x  t += 1  x = t"),
        (7, 1, 0, "var u = id  u ^= u << 13  y += u"),
      ],
    )
}
