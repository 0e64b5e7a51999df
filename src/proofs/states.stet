// Facts about a cell's states, which the prover applies wherever their terms come up.
part of cell

pub proof fn begun_only_grows(cell: Cell, controller: Int, count: Int, more: Int) {
  about cell.begun_by(controller, count), cell.begun_by(controller, more)
  claim if count <= more {
    cell.begun_by(controller, count) <= cell.begun_by(controller, more)
  }
}

pub proof fn ended_only_grows(cell: Cell, controller: Int, count: Int, more: Int) {
  about cell.ended_by(controller, count), cell.ended_by(controller, more)
  claim if count <= more {
    cell.ended_by(controller, count) <= cell.ended_by(controller, more)
  }
}

// The intervals that hold in one state would be an overlap.
pub proof fn is_safe_without_overlap(cell: Cell) {
  about cell.is_safe()

  require every rival: List<Size> { not cell.is_overlap(rival) }

  claim cell.is_safe()

  prove every state: State {
    if cell.is_consistent(state) {
      any controller in 0..cell.watched_count { not cell.holds(state, controller) }
    }
  } by {
    indexes = range_list(0, cell.watched_count)
      .map(controller => cell.ended_by(controller, state.heard_of(controller)))
    prove not cell.is_overlap(indexes)
  }
}
