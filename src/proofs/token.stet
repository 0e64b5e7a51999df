// What's true of the token on every hop. `Token.new` and `Token.visit` keep this, and the claim on
// `Token.next` follows from it.
part of token

pub spec fn Token.agrees_with(self, truth: Truth) -> Bool {
  truth.has_shape(@seats.size, @is_complete.size)
    and every controller in 0..@seats.size { has_witness(@seats, truth, controller) }
    and every controller in 0..@seats.size { stands_truly(@seats, truth, controller) }
    and skips_no_overlap(@seats, truth)
    and every controller in 0..truth.histories.size {
      if @is_complete[controller] { truth.histories[controller].is_complete }
    }
    and if @exhausted is some(controller) {
      controller < @seats.size
        and @seats[controller].candidate >= truth.histories[controller].intervals.size
    }
}

// The event that a seat calls `heard` really came before the beginning of another controller's
// candidate, or of an interval before that.
spec fn has_witness(seats: [Seat], truth: Truth, controller: Size) -> Bool {
  require controller < seats.size <= truth.histories.size

  seat = seats[controller]
  witness = seat.heard_by else return seat.heard == 0
  witness.controller < seats.size
    and witness.controller != controller
    and witness.index <= seats[witness.controller].candidate
    and witness.index < truth.histories[witness.controller].intervals.size
    and truth.histories[witness.controller].intervals[witness.index].began.heard_of(controller)
      == seat.heard
}

// A candidate that stands held for as long as its seat says, and the other seats count all that it
// had heard of.
spec fn stands_truly(seats: [Seat], truth: Truth, controller: Size) -> Bool {
  require controller < seats.size <= truth.histories.size

  seat = seats[controller]
  if seat.heard > seat.held_through { return true }
  interval = truth.histories[controller].intervals.get(seat.candidate) else return false
  (interval.ended is not some(end) or end > seat.held_through) and every peer in 0..seats.size {
    peer == controller or interval.began.heard_of(peer) <= seats[peer].heard
  }
}

spec fn skips_no_overlap(seats: [Seat], truth: Truth) -> Bool {
  require seats.size == truth.watched_count

  every rival: List<Size> {
    if truth.is_overlap(rival) {
      every controller in 0..seats.size { seats[controller].candidate <= rival[controller] }
    }
  }
}
