import cli
import io
import system
import ./cell { Cell, Description, InvalidLine, Parser }
import ./network { Faults, Percent }
import ./report
import ./simulation { Cuts, Outcome }

// Says whether the conditions that a robot cell's controllers watch could all have held at once.
// Exits with 0 for an all clear, 1 for a possible overlap, 2 for an error and 3 if it's undecided.
data Options {
  file: cli.FileOrDash,      // the cell's controllers and their events, or - for standard input
  brief: Bool,               // print only the summary, with a line for each hazard
  seed: Int = 1,             // chooses the delays, and which packets are lost
  loss: Percent = 20,        // how many of the monitors' packets are lost
  duplicates: Percent = 10,  // how many of the rest arrive twice
  cut: List<(Text, Size)>,   // lose a controller's history after this many events
  unplug: List<Text>,        // disconnect a controller's monitor from the others
  trace: Bool,               // print each packet that the monitors send
}

Options is cli.Cli {
  file as "FILE",
  loss as "--loss PERCENT",
  duplicates as "--duplicates PERCENT",
  cut as "--cut NAME=EVENTS",
  unplug as "--unplug NAME"
}

data UnknownController { name: Text }

const error_code: u8 = 2

table exit_code(outcome: Outcome) -> u8 {
  :decided(:all_clear(_)) => 0
  :decided(:overlap(_))   => 1
  :waiting(_)             => 3
  :undelivered(_, _)      => 3
}

fn read_description(file: cli.FileOrDash) -> Description {
  var parser = Parser.new()
  io.reader_or_stdin(file.path()).each_line(line => parser.add_line(line))
  parser.finish()
}

fn find_controller(cell: Cell, name: Str) -> Size {
  cell.find(name) else fail UnknownController { name }
}

fn Options.faults(self, cell: Cell) -> Faults {
  unplugged = Set.of(@unplug.map(name => find_controller(cell, name)))
  Faults { seed: @seed, loss: @loss, duplicates: @duplicates, unplugged }
}

fn Options.cuts(self, cell: Cell) -> Cuts {
  var cuts = Cuts()
  for (name, event_count) in @cut {
    edit cut = cuts.get_or_insert(find_controller(cell, name), event_count)
    cut = min(cut, event_count)
  }

  cuts
}

fn run(options: Options) -> u8 {
  // A script that reads only the exit code is told the truth about the cell that was read.
  claim if succeeds and result == 0 {
    any read_description(_) returned description {
      description.cell.is_safe(description.hazards[0])
        and every script in description.cell.scripts { script.has_end }
    }
  }

  claim if succeeds and result == 1 {
    any read_description(_) returned description {
      any indexes: List<Size> { description.cell.is_overlap(description.hazards[0], indexes) }
    }
  }

  description = read_description(options.file)
  cell = description.cell
  hazard = description.hazards[0]
  finished = simulation.run_observed(
    cell,
    hazard,
    options.faults(cell),
    options.cuts(cell),
    sent => {
      if options.trace { Console.print(report.trace_line(cell, sent)) }
    },
  )

  if options.brief {
    io.write_stdout(report.summary_line(cell, finished) + report.summary_end(cell, finished))
  } else {
    io.write_stdout(report.text(cell, finished))
  }

  exit_code(finished.outcome())
}

fn main() -> u8 {
  options = cli.read<Options>("overlap") catch e { return cli.report(e) }
  run(options) catch e {
    message = match e {
      InvalidLine(invalid) => "line {invalid.line}: {invalid.mistake.message}"
      UnknownController(unknown) => "no controller is named {unknown.name}"
      io.Error(error) => "{error}"
    }

    io.report(error_code, "overlap: {system.unquoted_line(message)}")
  }
}
