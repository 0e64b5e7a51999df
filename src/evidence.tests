import ./token { IntervalId }

// Says that one of two seats' intervals ended before one of the other's began.
fn step(seat: Size, index: Size, later: Size) -> Discard {
  successor = IntervalId { seat: 1 - seat, index: later }
  Discard { interval: IntervalId { seat, index }, successor, hop: 0 }
}

test "an argument's steps count only if the earlier ones lead up to them" {
  expect ruled_out_counts([step(0, 0, 0), step(1, 0, 1), step(0, 1, 1)], 2) == [2, 1]
  expect ruled_out_counts([step(0, 0, 0), step(0, 1, 1)], 2) == [1, 0]
  expect ruled_out_counts([step(0, 1, 0)], 2) == [0, 0]
  expect ruled_out_counts([step(0, 0, 0), step(0, 0, 0)], 2) == [1, 0]
}

test "two steps that depend on each other rule nothing out" {
  expect ruled_out_counts([step(0, 0, 1), step(1, 0, 1)], 2) == [0, 0]
}
