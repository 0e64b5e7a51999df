import cli
import io
import system
import ./cell { Cell, Hazard }
import ./network { Faults, Percent }
import ./parser { Description, InvalidLine, Parser }
import ./report { Printout }
import ./simulation { Cuts, Outcome, Simulation }

// Says, for each of a robot cell's hazards, whether its conditions could all have held at once.
// Exits with 1 if any could, else 3 if any is undecided, else 0, or with 2 for an error.
data Options {
  file: cli.FileOrDash,      // the cell's controllers and their events, or - for standard input
  hazard: List<Text>,        // check only the hazards that are named
  brief: Bool,               // print only the summary, with a line for each hazard
  seed: Int = 1,             // chooses the delays, and which packets are lost
  loss: Percent = 20,        // how many of the monitors' packets are lost
  duplicates: Percent = 10,  // how many of the rest arrive twice
  cut: List<(Text, Size)>,   // lose a controller's history after this many events
  unplug: List<Text>,        // disconnect a controller's monitor from the others
  trace: Bool,               // print each packet that the monitors send
}

Options is cli.Cli {
  file as "FILE",
  hazard as "--hazard NAME",
  loss as "--loss PERCENT",
  duplicates as "--duplicates PERCENT",
  cut as "--cut NAME=EVENTS",
  unplug as "--unplug NAME"
}

data UnknownController { name: Text }
data UnknownHazard { name: Text }

const error_code: u8 = 2

fn exit_code(outcomes: [Outcome]) -> u8 {
  if outcomes.any(outcome => outcome is :decided(:overlap(_))) { return 1 }
  if outcomes.all(outcome => outcome is :decided(:all_clear(_))) { 0 } else { 3 }
}

fn read_description(file: cli.FileOrDash) -> Description {
  // One refused line refuses the whole file.
  claim if succeeds { Parser.add_line never failed }

  var parser = Parser.new()
  io.reader_or_stdin(file.path()).each_line(line => parser.add_line(line))
  parser.finish()
}

fn find_controller(cell: Cell, name: Str) -> Size {
  cell.find(name) else fail UnknownController { name }
}

// Returns the hazards to check, in the file's order.
fn Options.chosen(self, hazards: [Hazard]) -> List<Hazard> {
  for name in @hazard {
    if not hazards.any(hazard => hazard.name == name) { fail UnknownHazard { name } }
  }

  hazards.filter(hazard => @hazard.is_empty() or @hazard.has(hazard.name))
}

spec fn Options.asks_for(self, hazard: Hazard) -> Bool {
  @hazard.size == 0 or any name in @hazard { name == hazard.name }
}

fn Options.faults(self, cell: Cell) -> Faults {
  unplugged = Set.of(@unplug.map(name => find_controller(cell, name)))
  Faults { seed: @seed, loss: @loss, duplicates: @duplicates, unplugged }
}

fn Options.cuts(self, cell: Cell) -> Cuts {
  var cuts = Cuts()
  for (name, event_count) in @cut {
    edit cut = cuts.get_or_insert(find_controller(cell, name), event_count)
    cut = min(cut, event_count)
  }

  cuts
}

// Runs each hazard in turn, and hands the printout its packets and its finished run.
fn Options.check(self, cell: Cell, hazards: [Hazard], edit printout: Printout) -> List<Outcome> {
  proved require every hazard in hazards { hazard.fits(cell) }

  claim if succeeds {
    result.size == hazards.size and every at, outcome in result {
      if outcome is :decided(verdict) { verdict.is_right(cell, hazards[at]) }
    }
  }

  var outcomes = List<Outcome>(), earlier: Simulation? = none
  for hazard in hazards {
    finished = match earlier.take() {
      some(reused) => simulation.recheck(reused, cell, hazard)
      none => simulation.run(cell, hazard, @faults(cell), @cuts(cell), sent => {
        printout.trace(cell, hazard, sent)
      })
    }

    outcomes.push(finished.outcome())
    printout.add(cell, finished)

    // A recheck's packets aren't those of a whole run, so it only serves where none are shown.
    if not printout.shows_packets() { earlier = finished }
  }

  outcomes
}

fn run(options: Options) -> u8 {
  // A script that reads only the exit code is told the truth about the cell that was read.
  claim if succeeds and result == 0 {
    any read_description(_) returned description {
      every hazard in description.hazards {
        if options.asks_for(hazard) { description.cell.is_safe(hazard) }
      } and every script in description.cell.scripts { script.has_end }
    }
  }

  claim if succeeds and result == 1 {
    any read_description(_) returned description {
      any hazard in description.hazards {
        options.asks_for(hazard)
          and any indexes: List<Size> { description.cell.is_overlap(hazard, indexes) }
      }
    }
  }

  description = read_description(options.file)
  hazards = options.chosen(description.hazards)
  var printout = Printout.new(
    has_hazard_lines: description.has_hazard_lines,
    is_brief: options.brief,
    is_traced: options.trace,
  )
  outcomes = options.check(description.cell, hazards, edit printout)
  printout.print(description.cell)
  exit_code(outcomes)
}

fn main() -> u8 {
  options = cli.read<Options>("overlap") catch e { return cli.report(e) }
  run(options) catch e {
    message = match e {
      InvalidLine(invalid) => "line {invalid.line}: {invalid.mistake.message}"
      UnknownController(unknown) => "no controller is named {unknown.name}"
      UnknownHazard(unknown) => "no hazard is named {unknown.name}"
      io.Error(error) => "{error}"
    }

    io.report(error_code, "overlap: {system.unquoted_line(message)}")
  }
}
