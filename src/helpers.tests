import ./cell { Condition, Hazard }
import ./network { Faults }
import ./parser { Description, Parser }
import ./simulation { Cuts, Simulation }

pub fn parse(text: [u8]) -> Description {
  var parser = Parser.new()
  for line in text.split('\n') { parser.add_line(line) }
  parser.finish()
}

// Checks a file's first hazard.
pub fn run_text(text: Str, faults: Faults, cuts: Cuts) -> Simulation {
  description = parse(text)
  simulation.run(description.cell, description.hazards[0], faults, cuts)
}

// Returns the hazard of these controllers' first conditions.
pub fn hazard_of(controllers: [Size]) -> Hazard {
  Hazard {
    name: "test",
    conditions: controllers.map(controller => Condition { controller, number: 0 }),
  }
}
