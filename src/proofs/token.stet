// What's true of the token on every hop. `Token.new` and `Token.visit` keep this, and the claim on
// `Token.next` follows from it.
part of token

pub spec fn Token.agrees_with(self, cell: Cell) -> Bool {
  @seats.size == cell.watched_count
    and @is_complete.size == cell.scripts.size
    and every controller in 0..@seats.size { has_witness(@seats, cell, controller) }
    and every controller in 0..@seats.size { stands_truly(@seats, cell, controller) }
    and skips_no_overlap(@seats, cell)
    and every controller, script in cell.scripts {
      if @is_complete[controller] { script.has_end }
    }
    and if @exhausted is some(controller) {
      controller < @seats.size and @seats[controller].candidate >= cell.interval_count(controller)
    }
}

// The event that a seat calls `heard` really comes before the beginning of another controller's
// candidate, or of an interval before that. Every discarded interval had ended by that event.
spec fn has_witness(seats: [Seat], cell: Cell, controller: Size) -> Bool {
  require controller < seats.size

  seat = seats[controller]
  witness = seat.heard_by else return seat.heard == 0 and seat.candidate == 0
  witness.controller < seats.size
    and witness.controller != controller
    and witness.index <= seats[witness.controller].candidate
    and seat.candidate <= cell.ended_by(controller, seat.heard)
    and every state: State {
      if cell.is_consistent(state) and cell.has_begun(state, witness.controller, witness.index) {
        state.heard_of(controller) >= seat.heard
      }
    }
}

// A candidate that stands held for as long as its seat says, and can begin with no more of the
// other controllers' events than their seats count.
spec fn stands_truly(seats: [Seat], cell: Cell, controller: Size) -> Bool {
  require controller < seats.size

  seat = seats[controller]
  if seat.heard > seat.held_through { return true }
  cell.ended_by(controller, seat.held_through) <= seat.candidate and any state: State {
    cell.is_consistent(state)
      and cell.has_begun(state, controller, seat.candidate)
      and every peer in 0..seats.size {
        peer == controller or state.heard_of(peer) <= seats[peer].heard
      }
  }
}

spec fn skips_no_overlap(seats: [Seat], cell: Cell) -> Bool {
  require seats.size == cell.watched_count

  every rival: List<Size> {
    if cell.is_overlap(rival) {
      every controller in 0..seats.size { seats[controller].candidate <= rival[controller] }
    }
  }
}
