// What's true of the token on every hop. `Token.new` and `Token.visit` keep this, and the claim on
// `Token.next` follows from it.
part of token

pub spec fn Token.agrees_with(self, cell: Cell, hazard: Hazard) -> Bool {
  hazard.fits(cell)
    and @seats.size == hazard.conditions.size
    and @is_complete.size == cell.scripts.size
    and every at in 0..@seats.size { has_witness(@seats, cell, hazard, at) }
    and every at in 0..@seats.size { stands_truly(@seats, cell, hazard, at) }
    and every at, seat in @seats { seat.heard <= events_for(cell, hazard, at) }
    and skips_no_overlap(@seats, cell, hazard)
    and every controller, script in cell.scripts {
      if @is_complete[controller] { script.has_end }
    }
    and if @exhausted is some(at) {
      at < @seats.size and @seats[at].candidate >= cell.interval_count(hazard.conditions[at])
    }
}

// The event that a seat calls `heard` really comes before the beginning of another seat's
// candidate, or of an interval before that. Every discarded interval had ended by that event.
spec fn has_witness(seats: [Seat], cell: Cell, hazard: Hazard, at: Size) -> Bool {
  require at < seats.size == hazard.conditions.size

  seat = seats[at]
  conditions = hazard.conditions
  witness = seat.heard_by else return seat.heard == 0 and seat.candidate == 0
  witness.seat < seats.size
    and witness.seat != at
    and witness.index <= seats[witness.seat].candidate
    and witness.index < cell.interval_count(conditions[witness.seat])
    and seat.candidate <= cell.ended_by(conditions[at], seat.heard)
    and every state: State {
      if cell.is_consistent(state)
          and cell.has_begun(state, conditions[witness.seat], witness.index) {
        state.heard_of(conditions[at].controller) >= seat.heard
      }
    }
}

// A candidate that stands held for as long as its seat says, and can begin with no more events than
// the other seats count.
spec fn stands_truly(seats: [Seat], cell: Cell, hazard: Hazard, at: Size) -> Bool {
  require at < seats.size == hazard.conditions.size

  seat = seats[at]
  conditions = hazard.conditions
  if seat.heard > seat.held_through { return true }
  cell.ended_by(conditions[at], seat.held_through) <= seat.candidate and any state: State {
    cell.is_consistent(state)
      and cell.has_begun(state, conditions[at], seat.candidate)
      and every peer in 0..seats.size {
        peer == at or state.heard_of(conditions[peer].controller) <= seats[peer].heard
      }
  }
}

spec fn skips_no_overlap(seats: [Seat], cell: Cell, hazard: Hazard) -> Bool {
  require seats.size == hazard.conditions.size

  every rival: List<Size> {
    if cell.is_overlap(hazard, rival) {
      every at in 0..seats.size { seats[at].candidate <= rival[at] }
    }
  }
}

// Every pass of the token is paid for by one of these steps, of which there are only so many: a
// candidate is found to hold through a later event, a condition runs out, or after that, one more
// history is vouched for.
pub spec fn Token.progress(self, cell: Cell, hazard: Hazard) -> Int {
  events_covered(@seats, cell, hazard)
    + if @exhausted is none { 0 } else { 1 + @is_complete.count(is_complete => is_complete) }
}

// Whether the token has made progress since `before`, or else still has the same seats to settle.
spec fn Token.has_kept_up_with(self, before: Token, cell: Cell, hazard: Hazard) -> Bool {
  @seats.size == before.seats.size
    and (before.exhausted is none or @exhausted is not none)
    and @progress(cell, hazard) >= before.progress(cell, hazard)
    and if @progress(cell, hazard) == before.progress(cell, hazard) {
      (@exhausted is none) == (before.exhausted is none)
        and every at, seat in @seats { seat.stands() == before.seats[at].stands() }
    }
}

spec fn events_covered(seats: [Seat], cell: Cell, hazard: Hazard) -> Int {
  range_list(0, seats.size).sum(at => covered_at(seats, cell, hazard, at))
}

spec fn covered_at(seats: [Seat], cell: Cell, hazard: Hazard, at: Int) -> Int {
  seat = seats.get(at) else return 0
  min(seat.held_through, events_for(cell, hazard, at)) + 1
}

pub proof fn progress_is_limited(token: Token, cell: Cell, hazard: Hazard) {
  about token.progress(cell, hazard)

  require token.agrees_with(cell, hazard)

  claim token.progress(cell, hazard) <= max_passes(cell, hazard)
}

proof fn covers_more(before: [Seat], after: [Seat], cell: Cell, hazard: Hazard, at: Size) {
  require at < before.size == after.size
  require every peer in 0..before.size {
    peer == at or before[peer].held_through == after[peer].held_through
  }

  require before[at].held_through < min(after[at].held_through, events_for(cell, hazard, at))
  claim events_covered(before, cell, hazard) < events_covered(after, cell, hazard)

  sum_differs_at(
    range_list(0, before.size),
    at,
    peer => covered_at(before, cell, hazard, peer),
    peer => covered_at(after, cell, hazard, peer),
  )
}
