// Finds what a report shows in support of a verdict.
import ./cell { Cell, State }
import ./controller { Receipt, is_chain, trace_news }
import ./history { Interval }
import ./simulation { Simulation }
import ./token { Discard }

// Returns the recorded intervals of one of the hazard's conditions.
pub fn intervals(simulation: Simulation, seat: Size) -> [Interval] {
  condition = simulation.hazard.conditions[seat]
  simulation.monitors[condition.controller].history.intervals(condition.number)
}

// Returns the seats whose conditions never come on, in order.
pub fn never_on(cell: Cell, simulation: Simulation) -> List<Size> {
  proved require simulation.agrees_with(cell)
  proved require every monitor in simulation.monitors { monitor.history.is_complete }

  claim every seat, condition in simulation.hazard.conditions {
    result.has(seat) == (cell.interval_count(condition) == 0)
  }

  seats = List.filled_by(simulation.hazard.conditions.size, seat => Size(seat))
  seats.filter(seat => intervals(simulation, seat).is_empty())
}

// Returns where each controller has to pause for an overlap's intervals to hold at once.
pub fn pauses(cell: Cell, simulation: Simulation, indexes: [Size]) -> State {
  proved require simulation.agrees_with(cell) and cell.is_overlap(simulation.hazard, indexes)

  claim cell.is_consistent(result)
  claim every seat, condition in simulation.hazard.conditions {
    cell.has_begun(result, condition, indexes[seat])
      and not cell.has_ended(result, condition, indexes[seat])
  }

  spec conditions = simulation.hazard.conditions
  var state = State.new()
  for seat, index in indexes {
    invariant every peer in 0..seat { cell.has_begun(state, conditions[peer], indexes[peer]) }
    invariant every peer in 0..indexes.size {
      not cell.has_ended(state, conditions[peer], indexes[peer])
    }

    began = intervals(simulation, seat)[index].began
    prove cell.is_consistent(began)
    state.merge(began)
  }

  state
}

// Whether a discard rules out this choice of one interval for each seat.
spec fn rules_out(discard: Discard, chosen: [Size]) -> Bool {
  chosen.get(discard.interval.seat) == discard.interval.index
    and chosen.get(discard.successor.seat) is some(index)
    and index >= discard.successor.index
}

// Returns the discards that it took to exhaust a seat, in the order that they were made. Each
// depends on those of the intervals before its successor.
pub fn argument(cell: Cell, simulation: Simulation, exhausted: Size) -> List<Discard> {
  proved require simulation.agrees_with(cell)
  proved require every monitor in simulation.monitors { monitor.history.is_complete }

  claim every discard in result { discard.is_true(cell, simulation.hazard) }

  // Together they rule out every combination. That rests on the check at the end.
  claim every chosen: List<Size> {
    if chosen.size == simulation.hazard.conditions.size and every seat, index in chosen {
      index < cell.interval_count(simulation.hazard.conditions[seat])
    } {
      any discard in result { rules_out(discard, chosen) }
    }
  }

  seat_count = simulation.hazard.conditions.size
  interval_count = intervals(simulation, exhausted).size
  discards = simulation.monitors.flat_map(monitor => monitor.discards).sorted_by(each => each.hop)
  var needed_counts = List.filled(seat_count, Size(0)), needed = List<Discard>()
  needed_counts[exhausted] = interval_count
  for discard in reverse discards {
    invariant every each in needed { each.is_true(cell, simulation.hazard) }

    if discard.interval.index >= needed_counts[discard.interval.seat] { continue }
    needed.push(discard)
    edit needed_count = needed_counts[discard.successor.seat]
    needed_count = max(needed_count, discard.successor.index)
  }

  needed.reverse()
  if ruled_out_counts(needed, seat_count)[exhausted] < interval_count {
    panic("the all clear's argument has a gap")
  }

  needed
}

// Follows an argument as a reader would, and skips any step that the earlier ones don't lead up to.
// Returns how many of each seat's first intervals that rules out.
fn ruled_out_counts(discards: [Discard], seat_count: Size) -> List<Size> {
  claim result.size == seat_count
  claim every chosen: List<Size> {
    if chosen.size == seat_count and not discards.any(discard => rules_out(discard, chosen)) {
      every seat, count in result { count <= chosen[seat] }
    }
  }

  var counts = List.filled(seat_count, Size(0))
  for discard in discards {
    Discard { interval, successor, .. } = discard
    if interval.index == counts[interval.seat] and successor.index <= counts[successor.seat] {
      counts[interval.seat] += 1
    }
  }

  counts
}

// Returns the messages that make a discarded interval end before its successor begins on another
// controller.
pub fn messages(cell: Cell, simulation: Simulation, discard: Discard) -> List<read Receipt> {
  proved require simulation.agrees_with(cell) and discard.is_true(cell, simulation.hazard)

  spec earlier = simulation.hazard.conditions[discard.interval.seat]
  spec later = simulation.hazard.conditions[discard.successor.seat]
  proved require earlier.controller != later.controller

  claim is_chain(cell, result)

  // The first is sent after the interval has ended.
  claim result.first() is some(first)
    and first.message.route.from == earlier.controller
    and discard.interval.index < cell.ended_by(earlier, first.sent_at)

  // The last is received before the successor has begun.
  claim result.last() is some(last)
    and last.message.route.to == later.controller
    and discard.successor.index >= cell.begun_by(later, last.received_at - 1)

  Discard { interval, successor, .. } = discard
  end = intervals(simulation, interval.seat)[interval.index].ended
    else panic("only an interval that ended is discarded")
  source = simulation.hazard.conditions[interval.seat].controller
  target = simulation.hazard.conditions[successor.seat].controller
  trace_news(simulation.controllers, source, end, target)
}
