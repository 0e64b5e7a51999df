// Finds what a report shows in support of a verdict.
import ./cell { Cell, State }
import ./controller { Receipt, is_chain, trace_news }
import ./monitor { Discard }
import ./simulation { Simulation }

// Returns where each controller has to pause for an overlap's intervals to hold at once.
pub fn pauses(cell: Cell, simulation: Simulation, indexes: [Size]) -> State {
  proved require simulation.agrees_with(cell) and cell.is_overlap(indexes)

  claim cell.is_consistent(result)
  claim every controller, index in indexes {
    cell.has_begun(result, controller, index) and not cell.has_ended(result, controller, index)
  }

  var state = State.new()
  for controller, index in indexes {
    invariant cell.is_consistent(state)
    invariant every peer in 0..controller { cell.has_begun(state, peer, indexes[peer]) }
    invariant every peer in 0..indexes.size { not cell.has_ended(state, peer, indexes[peer]) }

    state.merge(simulation.monitors[controller].history.intervals[index].began)
  }

  state
}

// Whether a discard rules out this choice of one interval for each watched controller.
spec fn rules_out(discard: Discard, chosen: [Size]) -> Bool {
  chosen.get(discard.interval.controller) == discard.interval.index
    and chosen.get(discard.successor.controller) is some(index)
    and index >= discard.successor.index
}

// Returns the discards that it took to exhaust a controller, in the order that they were made. Each
// depends on those of the intervals before its successor.
pub fn argument(cell: Cell, simulation: Simulation, exhausted: Size) -> List<Discard> {
  proved require simulation.agrees_with(cell)
  proved require every monitor in simulation.monitors { monitor.history.is_complete }

  claim every discard in result { discard.is_true(cell) }

  // Together they rule out every combination. That rests on the check at the end.
  claim every chosen: List<Size> {
    if chosen.size == cell.watched_count
        and every controller, index in chosen { index < cell.interval_count(controller) } {
      any discard in result { rules_out(discard, chosen) }
    }
  }

  discards = simulation.monitors.flat_map(monitor => monitor.discards).sorted_by(each => each.hop)
  var needed_counts = List.filled(cell.watched_count, Size(0)), needed = List<Discard>()
  needed_counts[exhausted] = simulation.monitors[exhausted].discards.size
  for discard in reverse discards {
    invariant every each in needed { each.is_true(cell) }

    if discard.interval.index >= needed_counts[discard.interval.controller] { continue }
    needed.push(discard)
    edit needed_count = needed_counts[discard.successor.controller]
    needed_count = max(needed_count, discard.successor.index)
  }

  needed.reverse()
  interval_count = simulation.monitors[exhausted].history.intervals.size
  if ruled_out_counts(needed, cell.watched_count)[exhausted] < interval_count {
    panic("the all clear's argument has a gap")
  }

  needed
}

// Follows an argument as a reader would, and skips any step that the earlier ones don't lead up to.
// Returns how many of each controller's first intervals that rules out.
fn ruled_out_counts(discards: [Discard], watched_count: Size) -> List<Size> {
  claim result.size == watched_count
  claim every chosen: List<Size> {
    if chosen.size == watched_count and not discards.any(discard => rules_out(discard, chosen)) {
      every controller, count in result { count <= chosen[controller] }
    }
  }

  var counts = List.filled(watched_count, Size(0))
  for discard in discards {
    Discard { interval, successor, .. } = discard
    if interval.index == counts[interval.controller]
        and successor.index <= counts[successor.controller] {
      counts[interval.controller] += 1
    }
  }

  counts
}

// Returns the messages that make a discarded interval end before its successor begins.
pub fn messages(cell: Cell, simulation: Simulation, discard: Discard) -> List<read Receipt> {
  proved require simulation.agrees_with(cell) and discard.is_true(cell)

  claim is_chain(cell, result)

  // The first is sent after the interval has ended.
  claim result.first() is some(first)
    and first.message.from == discard.interval.controller
    and discard.interval.index < cell.ended_by(first.message.from, first.sent_at)

  // The last is received before the successor has begun.
  claim result.last() is some(last)
    and last.message.to == discard.successor.controller
    and discard.successor.index >= cell.begun_by(last.message.to, last.received_at - 1)

  Discard { interval, successor, .. } = discard
  history = simulation.monitors[interval.controller].history
  end = history.intervals[interval.index].ended
    else panic("only an interval that ended is discarded")
  trace_news(simulation.controllers, interval.controller, end, successor.controller)
}
