// Tries the whole path on made-up programs: the text is parsed, translated and printed, and what's
// printed is parsed again and run.
import ./generator { MadeUp }
import ./harness { listing_of, max_turns, parsed, run_forward, run_original, run_text }
import ./history { Entry }
import ./model { Model, Span, Step }

// What some earlier steps left on the history.
const earlier: List<Entry> = [Entry { width: :word, value: 7 }, Entry { width: :bits(1), value: 1 }]

// A sample that makes the call once for each suffix, which goes on the procedure's name.
fn sample(call: Step, suffixes: [Text]) -> Text {
  :invoke(name, arguments) = call else panic("it's a call")
  "sample s {model.block_source(suffixes.map(suffix => Step.invoke(name + suffix, arguments)))}"
}

// The program's sample is just its call. Returns the state that it ends with, or none if it stops
// at a fault.
fn check_program(made_up: MadeUp) -> List<List<Int>>? {
  MadeUp { declarations, call, ranges, .. } = made_up
  var plain = Model(declarations, max_turns, ranges), has_finished = true
  start = plain.variables(declarations)
  plain.run([call]) catch _ { has_finished = false }

  source = made_up.source()
  program = parsed(source)
  listing = listing_of(source)
  expect not listing.contains("--")

  original = run_original(program, earlier).outcome()
  unprinted = run_forward(program, earlier)
  forward = run_text(listing + sample(call, ["_forward"]), earlier).outcome()
  expect original == run_text(source, earlier).outcome()
  expect forward == unprinted.outcome()
  if not has_finished {
    expect original is none and forward is none
    return none
  }

  expected = plain.variables(declarations)
  expect original == (expected, earlier)
  (values, history) = forward else panic("the forward version stopped at a fault")
  expect values == expected

  usage = unprinted.total_usage()
  recorded = history[earlier.size..]
  expect usage.words == recorded.count(entry => entry.width == :word)
  expect usage.bits
    == recorded.sum(entry => if entry.width is :bits(count) { Int(count) } else { 0 })

  both_ways = run_text(listing + sample(call, ["_forward", "_backward"]), earlier)
  expect both_ways.outcome() == (start, earlier)
  expected
}

// Tries the program without ranges, and with some that it keeps to. Returns whether it ran to its
// end.
fn check_seed(seed: Int) -> Bool {
  made_up = generator.program(seed).only_calling()
  results = check_program(made_up)
  expect check_program(made_up.with_ranges()) == results
  results is not none
}

test "the printed procedures match the model, and undo themselves" (seed: Int) {
  _ = check_seed(seed)
}

test "2,000 fixed programs match the model and undo themselves, and most run to the end" {
  set_time_limit(120s)
  var finished = 0
  for seed in 0..2000 {
    if check_seed(seed) { finished += 1 }
  }

  expect finished > 1500
}

test "every version stops at a fault if a range leaves out a value that's stored" (seed: Int) {
  made_up = generator.program(seed).only_calling()
  var plain = Model(made_up.declarations, max_turns)
  at_start = copy plain.held
  plain.run([made_up.call]) catch _ { return }
  for name, held in plain.held {
    if held.least == held.greatest or held.greatest == Int.max_value() { continue }
    for span in [
      Span { ..held, least: held.least + 1 },
      Span { ..held, greatest: held.greatest - 1 },
    ] {
      // State that starts outside its range is refused before it's run.
      if at_start.get(name) is some(start)
          and (start.least < span.least or start.greatest > span.greatest) {
        continue
      }

      expect check_program(MadeUp { ..made_up, ranges: Map.of_pairs([(name, span)]) }) is none
    }
  }
}

test "the made-up ranges reach each kind of saving" {
  var backwards = ""
  for seed in 0..300 {
    listing = listing_of(generator.program(seed).only_calling().with_ranges().source())
    for procedure in listing.split_text("\nproc ") {
      if procedure.cut('(').0.ends_with("_backward") { backwards.add(procedure) }
    }
  }

  expect backwards.contains(
    each(
      " = pop(0..2)\n",
      "] = pop(-1..4)\n",
      " = pop(0..4) in 0..4\n",
      ") * 3 % 7\n",
      ") & 7\n",
      " >> 1)) >> 1\n",
    )
  )
}

test "the made-up programs reach the printer's harder cases" {
  var listings = ""
  for seed in 0..300 { listings.add(listing_of(generator.program(seed).source())) }

  expect listings.contains(
    each(
      "} else if ",
      "var turns_3 = 0",
      "var index_3 = ",
      "var t_2_2_2 = ",
      "..pop()",
      "(pop(), ",
      "// it doesn't use",
      "// what it was known to hold",
      "] << 1)) << 1)) << 1",
    )
  )
}
