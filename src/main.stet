import cli
import io
import system
import ./cell { Cell, InvalidLine, Parser }
import ./network { Faults }
import ./report
import ./simulation { Outcome }

// Says whether the conditions that a robot cell's controllers watch could all have held at once.
// Exits with 0 for an all clear, 1 for a possible overlap, 2 for an error and 3 if it's undecided.
data Options {
  file: cli.FileOrDash,  // the cell's controllers and their events, or - for standard input
}

Options is cli.Cli { file as "FILE" }

const error_code: u8 = 2

table exit_code(outcome: Outcome) -> u8 {
  :decided(:all_clear(_)) => 0
  :decided(:overlap(_))   => 1
  :waiting(_)             => 3
  :undelivered(_, _)      => 3
}

fn read_cell(file: cli.FileOrDash) -> Cell {
  var parser = Parser.new()
  io.reader_or_stdin(file.path()).each_line(line => parser.add_line(line))
  parser.finish()
}

fn run(options: Options) -> u8 {
  cell = read_cell(options.file)
  finished = simulation.run(cell, Faults {}, Map())
  io.write_stdout(report.text(cell, finished))
  exit_code(finished.outcome())
}

fn main() -> u8 {
  options = cli.read<Options>("overlap") catch e { return cli.report(e) }
  run(options) catch e {
    message = match e {
      InvalidLine(invalid) => "line {invalid.line}: {invalid.mistake.message}"
      io.Error(error) => "{error}"
    }

    io.report(error_code, "overlap: {system.unquoted_line(message)}")
  }
}
