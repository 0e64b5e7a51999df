// Facts about a cell's states, which the prover applies wherever their terms come up.
part of cell

pub proof fn begun_only_grows(cell: Cell, condition: Condition, count: Int, more: Int) {
  about cell.begun_by(condition, count), cell.begun_by(condition, more)
  claim if count <= more {
    cell.begun_by(condition, count) <= cell.begun_by(condition, more)
  }
}

pub proof fn ended_only_grows(cell: Cell, condition: Condition, count: Int, more: Int) {
  about cell.ended_by(condition, count), cell.ended_by(condition, more)
  claim if count <= more {
    cell.ended_by(condition, count) <= cell.ended_by(condition, more)
  }
}

// The intervals that hold in one state would be an overlap.
pub proof fn is_safe_without_overlap(cell: Cell, hazard: Hazard) {
  about cell.is_safe(hazard)

  require every rival: List<Size> { not cell.is_overlap(hazard, rival) }

  claim cell.is_safe(hazard)

  prove every state: State {
    if cell.is_consistent(state) {
      any condition in hazard.conditions { not cell.holds(state, condition) }
    }
  } by {
    indexes = hazard.conditions.map(
      condition => cell.ended_by(condition, state.heard_of(condition.controller))
    )
    prove not cell.is_overlap(hazard, indexes)
  }
}
