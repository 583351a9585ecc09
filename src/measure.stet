// Runs a sample forward and then backward, and reports the history that it used.
import scan
import unicode
import ./arithmetic { Word }
import ./machine { Machine, Usage }
import ./samples
import ./sources { Source }
import ./syntax { Program }
import ./translator { Translated }

const word_bytes = 8

// The sample stands for the simulation's event loop. So its calls are the steps to roll back, and
// what it records to undo its own statements is kept apart from what the procedures record.
data Measurement { procedures: Usage, sample: Usage, by_line: Map<Int, Usage> }

pub fn report(
  source: Source,
  program: Program,
  translated: Translated,
  sample: Size,
  max_turns: Word,
) -> Text {
  heading = program.headings[sample]
  lines = scan.LineIndex.new(source.text)
  var measured = Measurement { procedures: Usage {}, sample: Usage {}, by_line: Map() }
  for at, usage in round_trip(program, translated, sample, max_turns) {
    if heading.at <= at < heading.end {
      measured.sample.add(usage)
    } else if usage.has_history() {
      measured.procedures.add(usage)
      measured.by_line.get_or_insert(lines.line_at(at), Usage {}).add(usage)
    }
  }

  "sample {heading.name}\n{measured.summary(state_bytes(program))}{measured.line_table(source)}"
}

// Returns what each statement did on the way forward.
fn round_trip(
  program: Program,
  translated: Translated,
  sample: Size,
  max_turns: Word,
) -> Map<Size, Usage> {
  start = Machine(program, max_turns)
  var original = copy start, reversible = copy start
  samples.run(edit original, program, program.bodies, sample)
  samples.run(edit reversible, program, translated.forwards, sample)
  if reversible.memory != original.memory { panic("the forward run differs from the original") }

  usage = replace(edit reversible.usage, Map())
  samples.run(edit reversible, program, translated.backwards, sample)
  if reversible.memory != start.memory or reversible.history != start.history {
    panic("the backward run didn't restore everything")
  }

  usage
}

fn state_bytes(program: Program) -> Int {
  word_bytes * program.variables.sum(variable => match variable.kind {
    :global(_) => 1
    :array(size, _) => size
    :temporary(_) => 0
  })
}

// Bits are packed eight to a byte.
fn bytes(usage: Usage) -> Int { usage.words * word_bytes + usage.bits.ceil_div(8) }

fn entries(usage: Usage) -> Text {
  "{usage.words.with_noun("word")} and {usage.bits.with_noun("bit")}"
}

fn Measurement.summary(self, state_bytes: Int) -> Text {
  calls = @sample.calls
  history = bytes(@procedures)
  copies = state_bytes * calls
  per_call = if calls == 0 { "" } else { ", {(F64(history) / F64(calls)).to_fixed(1)} per call" }

  var text = "  calls:    {calls.with_commas()}\n"
  text.add("  history:  {history.with_noun("byte")}{per_call} ({entries(@procedures)})\n")
  text.add("  copying:  {copies.with_noun("byte")}, {state_bytes.with_commas()} per call\n")
  if @sample.has_history() {
    text.add("  left out: {entries(@sample)}, to undo the sample's own statements\n")
  }

  text.add("  checked:  forward matches the original, and backward restores everything\n")
  text
}

// Lists the costliest lines first.
fn Measurement.line_table(self, source: Source) -> Text {
  if @by_line.is_empty() { return "" }

  source_lines = source.text.lines()
  var rows: List<List<Text>> = [["line", "words", "bits", "statement"]]
  for entry in @by_line.entry_list().sorted_by(entry => (-bytes(entry.value), entry.key)) {
    usage = entry.value
    code = source_lines[entry.key - 1].cut_text("//").0.trim().replace("\t", " ")
    rows.push(["{entry.key}", usage.words.with_commas(), usage.bits.with_commas(), code])
  }

  table = unicode.format_table(rows, [:right, :right, :right])
  "\n" + table.lines().map(row => "  {row}\n").join("")
}
