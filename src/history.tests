fn history_of(records: [Record]) -> History {
  var history = History.new()
  for record in records { history.add(record) }
  history
}

test "an interval ends at the number of the event that ended it" {
  clock = VectorClock.new()
  history = history_of([:message, :began(clock), :message, :ended, :began(clock)])
  expect history.intervals.map(interval => interval.ended) == [4, none]
  expect history.event_count == 5 and not history.is_complete
  expect history.held_through(history.intervals[0]) == 3
}

test "an interval with no end is trusted only as far as the records go" {
  var history = history_of([:began(VectorClock.new()), :message])
  expect history.held_through(history.intervals[0]) == 2

  history.add(:complete)
  expect history.event_count == 2
  expect history.held_through(history.intervals[0]) == Int.max_value()
}
