// The command line: reads a file of procedures, and prints what the subcommand makes of it.
import cli
import io
import scan
import system
import ./measure
import ./parser
import ./printer
import ./samples
import ./sources { Source }
import ./syntax { Program }
import ./translator

// Writes an undo routine for each procedure, and measures the history that it needs.
data Options { command: Command }

type Command =
  | translate(file: cli.FileOrDash)      // print the forward and backward procedures
  | measure(file: cli.FileOrDash, Runs)  // run the samples both ways, and report the history used
  | run(file: cli.FileOrDash, Runs)      // run the samples as written, and print the variables

data Runs {
  sample: Text?,      // run only this sample
  max_turns: Turns?,  // stop at a while loop that takes more turns than this
}

type Turns = Int where it >= 0

Options is cli.Cli { command as "COMMAND" }
Runs is cli.Cli { sample as "--sample NAME" }

// There's nothing in the file to run.
type NoSample { name: Text? }

fn Command.file(self) -> read cli.FileOrDash {
  match self {
    :translate(file) | :measure(file, _) | :run(file, _) => file
  }
}

fn Runs.report_each<E>(self, program: Program, report: fn(Size, Int) -> Text fails E) -> Text {
  chosen = samples.select(program, @sample)
  if chosen.is_empty() { fail NoSample { name: @sample } }

  var reports = List<Text>()
  for sample in chosen {
    reports.push(report(sample, @max_turns else Int.max_value()))
  }

  reports.join("\n")
}

fn output_of(command: Command, source: Source) -> Text {
  program = parser.parse(source, if command is :run(_, _) { :running } else { :translating })
  match command {
    :translate(_) => printer.listing(program, translator.translate(program))
    :measure(_, runs) => {
      translated = translator.translate(program)
      runs.report_each(
        program,
        (sample, turns) => measure.report(source, program, translated, sample, turns),
      )
    }
    :run(_, runs) =>
      runs.report_each(program, (sample, turns) => samples.results(program, sample, turns))
  }
}

// Prints the message on standard error, with any control characters escaped, and returns the code.
fn report_error(exit_code: u8, message: Str) -> u8 {
  io.report(exit_code, "retrace: {system.unquoted_line(message)}")
}

fn report_mistake(file: Str, source: Source, at: Size, message: Str) -> u8 {
  position = scan.position(source.text, at)
  report_error(1, "{file}:{position.line}:{position.column}: {message}")
}

fn main() -> u8 {
  options = cli.read<Options>("retrace") catch e { return cli.report(e) }
  file = options.command.file()
  name = file.text()
  bytes = io.reader_or_stdin(file.path()).read_all() catch e { return report_error(2, "{e}") }
  text = bytes.utf8() else return report_error(1, "{name} isn't UTF-8 text")
  source = Source(text)

  output = output_of(options.command, source) catch failure {
    return match failure {
      scan.ParseError(e) => report_mistake(name, source, e.offset, e.message)
      samples.Stopped(e) => report_mistake(name, source, e.at, e.message)
      translator.UsesHistory(e) =>
        report_mistake(name, source, e.at, "can't translate a push or a pop")
      NoSample { name: some(sample) } => report_error(2, "{name} has no sample named {sample}")
      NoSample { name: none } => report_error(1, "{name} has no sample to run")
    }
  }

  io.with_stdout(add => add(output)) catch e {
    return report_error(3, "the output is incomplete: {e.text()}")
  }

  0
}
