// Compares the whole report with what the printed procedures do, on made-up programs. The expected
// report doesn't use the machine's counts or the trees' offsets. Each push in the printed text is
// traced to its line by the text alone, and is replaced by a statement that counts it.
import random
import ./generator
import ./harness { max_turns }
import ./model
import ./translator

// Lays the text out afresh, often with several statements on a line. Each statement gets an unused
// local, `line_N_…`, that says which line it's on. That goes before it, or inside it if it's an
// `if`, since nothing can come between `else` and `if`.
fn marked(source: Str, edit rng: random.Rng) -> Text {
  var text = "", line = 1, depth = 0
  for index, code in source.lines() {
    marker = "var line_{line}_{index};"
    text.add(
      if is_branch(code) {
        "{code} {marker}"
      } else if depth > 0 and not code.starts_with("}") {
        "{marker} {code}"
      } else {
        "{code}"
      }
    )

    depth += code.count("\{") - code.count("}")
    ending = rng.choice([" ", " ", "\t", "\n", "\n", "\r\n", "\n\n  ", "  // a note\n"])
      else panic("there are some")
    text.add(ending)
    line += ending.count("\n")
  }

  text
}

fn is_branch(code: Str) -> Bool { code.trim_prefix("} else ").starts_with("if ") }

// A statement that adds what the push would record to the line's count.
fn count_of_push(push: Str, line: Int) -> Text {
  (_, some(range)) = push.cut_text("  //").0.cut_text(" in ") else return "words[{line}] += 1\n"
  ends = range.split_text("..").map(end => end.to_int() else panic("it's a number"))
  "bits[{line}] += {model.bits_for(ends[0], ends[1])}\n"
}

// Makes the forward procedures count their pushes in `words` and `bits`, by line. Item 0 is for
// those of the procedure `s`, whose calls are counted too.
fn counting(listing: Str, line_count: Int) -> Text {
  var text = "var words[{line_count + 1}] var bits[{line_count + 1}] var calls\n"
  var line = 0, is_in_sample = false, has_just_branched = false
  var branch_lines = Map<Int, Int>()  // For each indent, the line of the `if` whose side it is.
  var local_lines = Map<Text, Int>()
  for printed in listing.lines() {
    code = printed.trim_start()
    indent = printed.size - code.size
    words = code.words().list()
    if code.starts_with("proc ") { is_in_sample = code == "proc s_forward() \{" }
    if code.strip_prefix("var line_") is some(rest) {
      line = if is_in_sample { 0 } else { rest.cut('_').0.to_int() else panic("it's a number") }
      if has_just_branched { branch_lines[indent] = line }
    }

    has_just_branched = is_branch(code)
    if code.starts_with("var ") { local_lines[words[1]] = line }
    if is_in_sample and indent > 0 and words[0].contains("_forward(") { text.add("calls += 1\n") }

    text.add(
      if code.starts_with("push_bit ") {
        "bits[{branch_lines[indent]}] += 1\n"
      } else if code.ends_with("// about to be overwritten") {
        count_of_push(code, line)
      } else if code.starts_with("push ") {
        count_of_push(code, local_lines[words[1]])
      } else {
        "{code}\n"
      }
    )
  }

  text + "sample main \{ s_forward() }"
}

fn counted(count: Int, noun: Str) -> Text {
  "{count.with_commas()} {noun}{if count == 1 { "" } else { "s" }}"
}

fn expected_table(source: Str, words: [Int], bits: [Int]) -> Text {
  var lines = List.filled_by(words.size - 1, index => index + 1)
  lines.retain(line => words[line] + bits[line] > 0)
  if lines.is_empty() { return "" }

  lines.sort_by(line => -(8 * words[line] + (bits[line] + 7) / 8))
  var rows: List<List<Text>> = [["line", "words", "bits", "statement"]]
  for line in lines {
    code = source.lines()[line - 1].replace("// a note", "").replace("\t", " ")
    rows.push(["{line}", words[line].with_commas(), bits[line].with_commas(), code.trim()])
  }

  var text = "\n"
  for row in rows {
    for column in 0..3 {
      width = rows.map(each => each[column].size).max() else 0
      text.add("  {row[column].pad_start(width)}")
    }

    text.add("  {row[3]}\n")
  }

  text
}

// Returns none if the sample stops at a fault. It's the procedure `s` here, so that it's printed.
fn expected_report(source: Str, state_words: Int) -> Text? {
  listing = harness.listing_of(source.replace("sample s \{", "proc s() \{"))
  (state, history) = try harness.run_text(counting(listing, source.lines().size)).outcome()
  expect history.is_empty()

  (words, bits, calls) = (state[0], state[1], state[2][0])
  (all_words, all_bits) = (words[1..].sum(), bits[1..].sum())
  size = 8 * all_words + (all_bits + 7) / 8
  var text = """
    sample s
      calls:    {calls.with_commas()}
      history:  {counted(size, "byte")}, {(F64(size) / F64(calls)).to_fixed(1)} per call
    """

  text.add(" ({counted(all_words, "word")} and {counted(all_bits, "bit")})\n")
  text.add("  copying:  {counted(8 * state_words * calls, "byte")}, {8 * state_words} per call\n")
  if words[0] + bits[0] > 0 {
    own = "{counted(words[0], "word")} and {counted(bits[0], "bit")}"
    text.add("  left out: {own}, to undo the sample's own statements\n")
  }

  text.add("  checked:  forward matches the original, and backward restores everything\n")
  text + expected_table(source, words, bits)
}

// Returns the report, or none if the sample stops at a fault.
fn check_report(seed: Int, has_ranges: Bool) -> Text? {
  made_up = generator.program(seed)
  var rng = random.new(seed)
  source = marked((if has_ranges { made_up.with_ranges() } else { made_up }).source(), edit rng)

  program = harness.parsed(source)
  translated = translator.translate(program)
  reported: Text? = report(
    Source(source),
    program,
    translated,
    program.bodies.size - 1,
    max_turns,
  ) catch _ {
    none
  }

  state = model.Model(made_up.declarations, max_turns).variables(made_up.declarations)
  expect reported == expected_report(source, state.sum(items => items.size))
  reported
}

test "the report is what the printed procedures push, line by line" (seed: Int) {
  _ = check_report(seed, has_ranges: each(false, true))
}

test "the report is right for 1,000 fixed programs, many of which have every part of one" {
  set_time_limit(120s)
  has_ranges = each(false, true)
  var complete = 0
  for seed in 0..1000 {
    if check_report(seed, has_ranges) is some(text)
        and text.contains("left out")
        and text.contains("statement\n") {
      complete += 1
    }
  }

  expect complete > 300
}
