import ./helpers { clock_of }

test "a clock counts each controller's events apart" {
  var clock = clock_of([0, 0, 1])
  clock.tick(0)
  clock.tick(2)
  expect clock.counts == [1, 0, 2]
  expect clock.heard_of(7) == 0
}

test "merging keeps the larger count, whichever clock is longer" {
  short = clock_of([2, 1])
  long = clock_of([1, 2, 1])
  (first, second) = each((short, long), (long, short))
  var merged = copy first
  merged.merge(second)
  expect merged.counts == [2, 2, 1]
  expect merged.includes(first) and merged.includes(second)
  expect not first.includes(second)
}
