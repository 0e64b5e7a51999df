// What's true of the token on every hop. `Token.new` and `Token.visit` keep this, and the claim on
// `Token.next` follows from it.
part of token

pub spec fn Token.agrees_with(self, cell: Cell) -> Bool {
  @seats.size == cell.watched_count
    and @is_complete.size == cell.scripts.size
    and every controller in 0..@seats.size { has_witness(@seats, cell, controller) }
    and every controller in 0..@seats.size { stands_truly(@seats, cell, controller) }
    and every controller, seat in @seats { seat.heard <= cell.events_at(controller).size }
    and skips_no_overlap(@seats, cell)
    and every controller, script in cell.scripts {
      if @is_complete[controller] { script.has_end }
    }
    and if @exhausted is some(controller) {
      controller < @seats.size and @seats[controller].candidate >= cell.interval_count(controller)
    }
}

// The event that a seat calls `heard` really comes before the beginning of another controller's
// candidate, or of an interval before that. Every discarded interval had ended by that event.
spec fn has_witness(seats: [Seat], cell: Cell, controller: Size) -> Bool {
  require controller < seats.size

  seat = seats[controller]
  witness = seat.heard_by else return seat.heard == 0 and seat.candidate == 0
  witness.controller < seats.size
    and witness.controller != controller
    and witness.index <= seats[witness.controller].candidate
    and witness.index < cell.interval_count(witness.controller)
    and seat.candidate <= cell.ended_by(controller, seat.heard)
    and every state: State {
      if cell.is_consistent(state) and cell.has_begun(state, witness.controller, witness.index) {
        state.heard_of(controller) >= seat.heard
      }
    }
}

// A candidate that stands held for as long as its seat says, and can begin with no more of the
// other controllers' events than their seats count.
spec fn stands_truly(seats: [Seat], cell: Cell, controller: Size) -> Bool {
  require controller < seats.size

  seat = seats[controller]
  if seat.heard > seat.held_through { return true }
  cell.ended_by(controller, seat.held_through) <= seat.candidate and any state: State {
    cell.is_consistent(state)
      and cell.has_begun(state, controller, seat.candidate)
      and every peer in 0..seats.size {
        peer == controller or state.heard_of(peer) <= seats[peer].heard
      }
  }
}

spec fn skips_no_overlap(seats: [Seat], cell: Cell) -> Bool {
  require seats.size == cell.watched_count

  every rival: List<Size> {
    if cell.is_overlap(rival) {
      every controller in 0..seats.size { seats[controller].candidate <= rival[controller] }
    }
  }
}

// Every pass of the token is paid for by one of these steps, of which there are only so many: a
// candidate is found to hold through a later event, a controller runs out, or after that, one more
// history is vouched for.
pub spec fn Token.progress(self, cell: Cell) -> Int {
  events_covered(@seats, cell)
    + if @exhausted is none { 0 } else { 1 + @is_complete.count(is_complete => is_complete) }
}

spec fn events_covered(seats: [Seat], cell: Cell) -> Int {
  range_list(0, seats.size).sum(controller => covered_at(seats, cell, controller))
}

spec fn covered_at(seats: [Seat], cell: Cell, controller: Int) -> Int {
  seat = seats.get(controller) else return 0
  min(seat.held_through, cell.events_at(controller).size) + 1
}

pub proof fn progress_is_limited(token: Token, cell: Cell) {
  about token.progress(cell)

  require token.agrees_with(cell)

  claim token.progress(cell) <= max_passes(cell)
}

proof fn covers_more(before: [Seat], after: [Seat], cell: Cell, controller: Size) {
  require controller < before.size == after.size
  require every peer in 0..before.size {
    peer == controller or before[peer].held_through == after[peer].held_through
  }

  require before[controller].held_through
    < min(after[controller].held_through, cell.events_at(controller).size)
  claim events_covered(before, cell) < events_covered(after, cell)

  sum_differs_at(
    range_list(0, before.size),
    controller,
    peer => covered_at(before, cell, peer),
    peer => covered_at(after, cell, peer),
  )
}
