import ./helpers { history_of }

test "an interval ends at the number of the event that ended it" {
  clock = VectorClock.new()
  history = history_of([:message, :began(0, clock), :message, :ended(0), :began(0, clock)])
  expect history.intervals(0).map(interval => interval.ended) == [4, none]
  expect history.event_count == 5 and not history.is_complete
  expect history.held_through(history.intervals(0)[0]) == 3
}

test "an interval with no end is trusted only as far as the records go" {
  var history = history_of([:began(0, VectorClock.new()), :message])
  expect history.held_through(history.intervals(0)[0]) == 2

  history.add(:complete)
  expect history.event_count == 2
  expect history.held_through(history.intervals(0)[0]) == Int.max_value()
}

test "each condition has its own intervals, and all share the events' numbers" {
  clock = VectorClock.new()
  history = history_of([:began(2, clock), :began(0, clock), :ended(2), :began(2, clock), :ended(0)])
  expect [0, 1, 2, 3].map(number => history.intervals(number).map(interval => interval.ended))
    == [[5], [], [3, none], []]
}
