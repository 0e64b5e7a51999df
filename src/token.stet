// The token, after Garg and Chase's detection of weak conjunctive predicates.
//
// It holds one candidate interval for each watched controller, starting with the first. A monitor
// discards its candidate if that ended before another candidate began. Such an interval also ended
// before all of the other controller's later ones, so it's in no overlap. When every candidate
// stands, they are the earliest overlap. When a controller runs out, there's none.
//
// The watched controllers have the lowest numbers. The rest only relay messages.
part proofs/token

import ./cell { Cell, State }
import ./history { History }

// An interval, by its position in its controller's history.
pub data IntervalId { controller: Size, index: Size }

// What the token knows about one watched controller.
pub data Seat {
  candidate: Size = 0,           // Every interval before this one has been discarded.
  held_through: Int = -1,        // The candidate still held after this event.
  heard: Size = 0,               // The latest event here that came before some candidate began.
  heard_by: IntervalId? = none,  // That candidate.
}

fn Seat.stands(self) -> Bool { @heard <= @held_through }

pub type Token {
  pub readonly seats: List<Seat>,
  exhausted: Size? = none,  // A controller whose complete history has no candidate left.
  is_complete: List<Bool>,  // For every controller, whether its history is known to be complete.
}
  claim @seats.size <= @is_complete.size

pub type Verdict =
  | overlap(indexes: List<Size>)  // One interval for each watched controller.
  | all_clear(exhausted: Size)

pub type Next = visit(Size) | announce(Verdict)

// Whether a verdict keeps the spec's promises.
pub spec fn Verdict.is_right(self, cell: Cell) -> Bool {
  match self {
    // The overlap is real, and no overlap has an earlier interval at any controller.
    :overlap(indexes) => cell.is_overlap(indexes) and every rival: List<Size> {
      if cell.is_overlap(rival) {
        every controller in 0..indexes.size { indexes[controller] <= rival[controller] }
      }
    }

    // No history is missing, there's no overlap, and the conditions never all hold.
    :all_clear(_) => every script in cell.scripts { script.has_end }
      and every rival: List<Size> { not cell.is_overlap(rival) }
      and cell.is_safe()
  }
}

// The token is never passed more often than this, not counting resends.
pub spec fn max_passes(cell: Cell) -> Int {
  range_list(0, cell.watched_count).sum(controller => cell.events_at(controller).size + 1)
    + cell.scripts.size
    + 1
}

// Whether the token carries a monitor's word that its history is complete.
pub spec fn Token.vouches_for(self, controller: Size) -> Bool {
  @is_complete.get(controller) is some(true)
}

pub fn Token.new(watched_count: Size, controller_count: Size) -> Token {
  require watched_count <= controller_count

  claim every cell: Cell {
    if cell.watched_count == watched_count and cell.scripts.size == controller_count {
      result.agrees_with(cell) and result.next() == :visit(0) and result.progress(cell) == 0
    }
  }

  claim every controller: Size { not result.vouches_for(controller) }

  Token {
    seats: List.filled(watched_count, Seat {}),
    is_complete: List.filled(controller_count, false),
  }
}

// Applies what a monitor knows of its own controller. If that isn't enough, `next` names the same
// monitor again, which keeps the token until it knows more.
pub fn Token.visit(edit self, controller: Size, history: History) {
  require controller < @is_complete.size

  // A visit keeps the token true, in whatever order visits come and however little has been seen.
  claim every cell: Cell {
    if (old self).agrees_with(cell) and history.is_record_of(cell, controller) {
      @agrees_with(cell)
    }
  }

  claim every peer: Size {
    @vouches_for(peer)
      == if peer == controller { history.is_complete } else { (old self).vouches_for(peer) }
  }

  // The token only leaves a monitor that has taken it closer to a verdict.
  claim every cell: Cell {
    if (old self).agrees_with(cell)
        and history.is_record_of(cell, controller)
        and (old self).next() == :visit(controller) {
      @progress(cell) >= (old self).progress(cell) + Int(@next() != :visit(controller))
    }
  }

  // The token never waits at a complete history.
  claim if history.is_complete { @next() != :visit(controller) }

  @is_complete[controller] = history.is_complete
  if controller >= @seats.size or @seats[controller].stands() { return }

  heard = @seats[controller].heard
  candidate = first_not_ended(history, @seats[controller].candidate, heard)
  @seats[controller].candidate = candidate
  interval = history.intervals.get(candidate) else {
    if history.is_complete { @exhausted = controller }
    return
  }

  // Others have heard of events that this monitor has no record of, and one of those may have ended
  // the interval.
  held_through = history.held_through(interval)
  if held_through < heard { return }

  @seats[controller].held_through = held_through
  spec standing = @seats
  for peer in 0..@seats.size {
    invariant @seats.size == standing.size
    invariant every each, seat in @seats { seat.held_through == standing[each].held_through }

    count = interval.began.heard_of(peer)
    if peer != controller and count > @seats[peer].heard {
      @seats[peer].heard = count
      @seats[peer].heard_by = IntervalId { controller, index: candidate }
    }
  }

  prove every cell: Cell {
    if heard <= cell.events_at(controller).size {
      events_covered(@seats, cell) > events_covered(old @seats, cell)
    }
  } by {
    covers_more(old @seats, @seats, cell, controller)
  }
}

// Returns the first position from `start` on whose interval isn't known to have ended by `event`.
fn first_not_ended(history: History, start: Size, event: Size) -> Size {
  claim start <= result
  claim every index in start..result {
    index < history.intervals.size and history.intervals[index].ended is some(end) and end <= event
  }

  claim if history.intervals.get(result) is some(interval) and interval.ended is some(end) {
    end > event
  }

  claim every cell: Cell {
    every controller: Size {
      if history.is_record_of(cell, controller) and result > start {
        result <= cell.ended_by(controller, event)
      }
    }
  }

  var index = start
  while history.intervals.get(index) is some(interval)
      and interval.ended is some(end)
      and end <= event {
    index += 1
  }

  index
}

pub fn Token.next(self) -> Next {
  claim every cell: Cell {
    if @agrees_with(cell) and result is :announce(verdict) { verdict.is_right(cell) }
  }

  claim if result is :announce(:all_clear(_)) {
    every controller in 0..@is_complete.size { @vouches_for(controller) }
  }

  if @exhausted is some(exhausted) {
    // An all clear waits for a roll call, in which every monitor vouches for its history.
    if @is_complete.find(false) is some(controller) { return :visit(controller) }
    return :announce(:all_clear(exhausted))
  }

  if @seats.find_where(seat => not seat.stands()) is some(controller) { return :visit(controller) }
  :announce(:overlap(@seats.map(seat => seat.candidate)))
}
