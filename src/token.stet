// The token, after Garg and Chase's detection of weak conjunctive predicates.
//
// Each hazard has its own. It has a seat for each of the hazard's conditions, in the same order,
// and each seat holds one candidate interval, starting with the first. A monitor discards its
// candidate if that ended before another candidate began. Such an interval also ended before all of
// the other condition's later ones, so it's in no overlap. When every candidate stands, they are
// the earliest overlap. When a condition runs out, there's none.
part proofs/token

import ./cell { Cell, Condition, Hazard, State }
import ./history { History, Interval, are_intervals_of }

// An interval, by its condition's position in the hazard, and its own among that condition's.
pub data IntervalId { seat: Size, index: Size }

// An interval that was ruled out, because it ended before `successor` began.
pub data Discard { interval: IntervalId, successor: IntervalId, hop: Size }

pub spec fn Discard.is_true(self, cell: Cell, hazard: Hazard) -> Bool {
  Discard { interval, successor, .. } = self
  earlier = hazard.conditions.get(interval.seat) else return false
  later = hazard.conditions.get(successor.seat) else return false
  interval.seat != successor.seat
    and successor.index < cell.interval_count(later)
    and cell.ends_before(earlier, interval.index, later, successor.index)
}

// What the token knows about one condition. The events are those of its controller.
pub data Seat {
  candidate: Size = 0,           // Every interval before this one has been discarded.
  held_through: Int = -1,        // The candidate still held after this event.
  heard: Size = 0,               // The latest event here that came before some candidate began.
  heard_by: IntervalId? = none,  // That candidate.
}

fn Seat.stands(self) -> Bool { @heard <= @held_through }

pub type Token {
  pub readonly seats: List<Seat>,
  exhausted: Size? = none,  // A seat whose complete history has no candidate left.
  is_complete: List<Bool>,  // For every controller, whether its history is known to be complete.
}

pub type Verdict =
  | overlap(indexes: List<Size>)  // One interval for each seat.
  | all_clear(exhausted: Size)

pub type Next = visit(controller: Size) | announce(Verdict)

// Whether a verdict keeps the spec's promises.
pub spec fn Verdict.is_right(self, cell: Cell, hazard: Hazard) -> Bool {
  match self {
    // The overlap is real, and no overlap has an earlier interval of any condition.
    :overlap(indexes) => cell.is_overlap(hazard, indexes) and every rival: List<Size> {
      if cell.is_overlap(hazard, rival) {
        every seat in 0..indexes.size { indexes[seat] <= rival[seat] }
      }
    }

    // No history is missing, there's no overlap, and the conditions never all hold.
    :all_clear(_) => every script in cell.scripts { script.has_end }
      and every rival: List<Size> { not cell.is_overlap(hazard, rival) }
      and cell.is_safe(hazard)
  }
}

// A hazard has only one right verdict, so nothing else that a file declares or a run does can give
// it another.
pub proof fn right_verdicts_agree(cell: Cell, hazard: Hazard, first: Verdict, second: Verdict) {
  require first.is_right(cell, hazard), second.is_right(cell, hazard)

  claim match first {
    :overlap(indexes) => second is :overlap(others) and others == indexes
    :all_clear(_) => second is :all_clear(_)
  }
}

// The token is never passed more often than this, not counting resends.
pub spec fn max_passes(cell: Cell, hazard: Hazard) -> Int {
  range_list(0, hazard.conditions.size).sum(seat => events_for(cell, hazard, seat) + 1)
    + cell.scripts.size
    + 1
}

// How many events a seat's controller has.
spec fn events_for(cell: Cell, hazard: Hazard, seat: Int) -> Int {
  condition = hazard.conditions.get(seat) else return 0
  cell.events_at(condition.controller).size
}

// Whether the token carries a monitor's word that its history is complete.
pub spec fn Token.vouches_for(self, controller: Size) -> Bool {
  @is_complete.get(controller) is some(true)
}

pub fn Token.new(hazard: Hazard, controller_count: Size) -> Token {
  claim every cell: Cell {
    if hazard.fits(cell) and cell.scripts.size == controller_count {
      result.agrees_with(cell, hazard)
        and result.next(hazard) == :visit(hazard.conditions[0].controller)
        and result.progress(cell, hazard) == 0
    }
  }

  claim every controller: Size { not result.vouches_for(controller) }

  Token {
    seats: List.filled(hazard.conditions.size, Seat {}),
    is_complete: List.filled(controller_count, false),
  }
}

// Applies what a monitor knows of its own controller, and returns what that rules out on this hop.
// If it isn't enough, `next` names the same monitor again, which keeps the token until it knows
// more.
pub fn Token.visit(
  edit self,
  hazard: Hazard,
  controller: Size,
  history: History,
  hop: Size,
) -> List<Discard> {
  require controller < @is_complete.size, @seats.size == hazard.conditions.size

  // A visit keeps the token true, in whatever order visits come and however little has been seen.
  claim every cell: Cell {
    if (old self).agrees_with(cell, hazard) and history.is_record_of(cell, controller) {
      @agrees_with(cell, hazard) and every discard in result { discard.is_true(cell, hazard) }
    }
  }

  claim every peer: Size {
    @vouches_for(peer)
      == if peer == controller { history.is_complete } else { (old self).vouches_for(peer) }
  }

  // The token only leaves a monitor that has taken it closer to a verdict.
  claim every cell: Cell {
    if (old self).agrees_with(cell, hazard)
        and history.is_record_of(cell, controller)
        and (old self).next(hazard) == :visit(controller) {
      @progress(cell, hazard)
        >= (old self).progress(cell, hazard) + Int(@next(hazard) != :visit(controller))
    }
  }

  // The token never waits at a complete history.
  claim if history.is_complete { @next(hazard) != :visit(controller) }

  @is_complete[controller] = history.is_complete
  spec arrived = self
  var discards = List<Discard>()

  // One of this controller's candidates can unseat another, so a seat may come up many times.
  while @unsettled_seat(hazard, controller) is some(seat) {
    invariant every cell: Cell {
      if (old self).agrees_with(cell, hazard) and history.is_record_of(cell, controller) {
        @agrees_with(cell, hazard)
          and @has_kept_up_with(arrived, cell, hazard)
          and every discard in discards { discard.is_true(cell, hazard) }
      }
    }

    first = @seats[seat].candidate
    @advance(hazard, seat, history)
    for index in first..@seats[seat].candidate {
      successor =
        @seats[seat].heard_by else panic("an interval was discarded that nobody had heard of")
      discards.push(Discard { interval: IntervalId { seat, index }, successor, hop })
    }

    if not @seats[seat].stands() { break }
  }

  discards
}

// Returns the first of a controller's seats whose candidate doesn't stand.
fn Token.unsettled_seat(self, hazard: Hazard, controller: Size) -> Size? {
  for seat, condition in hazard.conditions {
    if condition.controller == controller and not @seats[seat].stands() { return seat }
  }

  none
}

// Moves a seat on to the first interval that may still be in an overlap. That stands, unless the
// history doesn't go far enough.
fn Token.advance(edit self, hazard: Hazard, seat: Size, history: History) {
  require seat < @seats.size == hazard.conditions.size, not @seats[seat].stands()

  claim @seats.size == old @seats.size and identical(@is_complete, old @is_complete)
  claim every cell: Cell {
    if (old self).agrees_with(cell, hazard)
        and history.is_record_of(cell, hazard.conditions[seat].controller) {
      @agrees_with(cell, hazard) and @has_kept_up_with(old self, cell, hazard)
    }
  }

  claim if history.is_complete { @seats[seat].stands() or @exhausted is not none }

  heard = @seats[seat].heard
  intervals = history.intervals(hazard.conditions[seat].number)
  candidate = first_not_ended(intervals, @seats[seat].candidate, heard)
  @seats[seat].candidate = candidate
  interval = intervals.get(candidate) else {
    if history.is_complete { @exhausted = seat }
    return
  }

  // Others have heard of events that this monitor has no record of, and one of those may have ended
  // the interval.
  held_through = history.held_through(interval)
  if held_through < heard { return }

  @seats[seat].held_through = held_through
  spec standing = @seats
  for peer, condition in hazard.conditions {
    invariant @seats.size == standing.size
    invariant every each in 0..@seats.size {
      @seats[each].held_through == standing[each].held_through
    }

    count = interval.began.heard_of(condition.controller)
    if peer != seat and count > @seats[peer].heard {
      @seats[peer].heard = count
      @seats[peer].heard_by = IntervalId { seat, index: candidate }
    }
  }

  prove every cell: Cell {
    if heard <= events_for(cell, hazard, seat) {
      events_covered(@seats, cell, hazard) > events_covered(old @seats, cell, hazard)
    }
  } by {
    covers_more(old @seats, @seats, cell, hazard, seat)
  }
}

// Returns the first position from `start` on whose interval isn't known to have ended by `event`.
fn first_not_ended(intervals: [Interval], start: Size, event: Size) -> Size {
  claim start <= result
  claim every index in start..result {
    index < intervals.size and intervals[index].ended is some(end) and end <= event
  }

  claim if intervals.get(result) is some(interval) and interval.ended is some(end) { end > event }

  claim every cell: Cell {
    every condition: Condition {
      every count: Size {
        if are_intervals_of(intervals, cell, condition, count) and result > start {
          result <= cell.ended_by(condition, event)
        }
      }
    }
  }

  var index = start
  while intervals.get(index) is some(interval) and interval.ended is some(end) and end <= event {
    index += 1
  }

  index
}

pub fn Token.next(self, hazard: Hazard) -> Next {
  claim every cell: Cell {
    if @agrees_with(cell, hazard) and result is :announce(verdict) {
      verdict.is_right(cell, hazard)
    }
  }

  claim if result is :announce(:all_clear(_)) {
    every controller in 0..@is_complete.size { @vouches_for(controller) }
  }

  if @exhausted is some(exhausted) {
    // An all clear waits for a roll call, in which every monitor vouches for its history.
    if @is_complete.find(false) is some(controller) { return :visit(controller) }
    return :announce(:all_clear(exhausted))
  }

  if @seats.find_where(seat => not seat.stands()) is some(unsettled) {
    return :visit(hazard.conditions[unsettled].controller)
  }

  :announce(:overlap(@seats.map(seat => seat.candidate)))
}
