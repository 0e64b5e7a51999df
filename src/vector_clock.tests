fn after_events_at(controllers: [Size]) -> VectorClock {
  var clock = VectorClock.new()
  for controller in controllers { clock.tick(controller) }
  clock
}

test "a clock counts each controller's events apart" {
  expect after_events_at([2, 0, 2]).counts == [1, 0, 2]
  expect after_events_at([2, 0, 2]).heard_of(7) == 0
}

test "merging keeps the larger count, whichever clock is longer" {
  short = after_events_at([0, 0, 1])
  long = after_events_at([0, 1, 1, 2])
  (first, second) = each((short, long), (long, short))
  var merged = copy first
  merged.merge(second)
  expect merged.counts == [2, 2, 1]
  expect merged.includes(first) and merged.includes(second)
  expect not first.includes(second)
}
