import ./cell { Condition, Hazard }
import ./history { History, Record }
import ./network { Faults }
import ./parser { Description, Parser }
import ./simulation { Cuts, Simulation }
import ./vector_clock { VectorClock }

pub fn parse(text: [u8]) -> Description {
  var parser = Parser.new()
  for line in text.split('\n') { parser.add_line(line) }
  parser.finish()
}

pub fn run_first_hazard(description: Description, faults: Faults, cuts: Cuts) -> Simulation {
  simulation.run(description.cell, description.hazards[0], faults, cuts, _ => {})
}

// Returns the hazard of these controllers' first conditions.
pub fn hazard_of(controllers: [Size]) -> Hazard {
  Hazard {
    name: "test",
    conditions: controllers.map(controller => Condition { controller, number: 0 }),
  }
}

// The hazard of the first two controllers.
pub const both = hazard_of([0, 1])

// Returns a clock that has heard of these many events of each controller.
pub fn clock_of(counts: [Size]) -> VectorClock {
  var clock = VectorClock.new()
  for controller, count in counts {
    for _ in 0..count { clock.tick(controller) }
  }

  clock
}

pub fn history_of(records: [Record]) -> History {
  var history = History.new()
  for record in records { history.add(record) }
  history
}
