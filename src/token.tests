import ./helpers { both, clock_of, hazard_of, history_of }
import ./history { Record }

// The record of a beginning, at which these many events of each controller had been heard of.
fn began(counts: [Size]) -> Record { :began(0, clock_of(counts)) }

// Carries a token around by hand, until it has a verdict or has to wait where it is.
fn carry(hazard: Hazard, histories: [History]) -> Next {
  var token = Token.new(hazard, histories.size)
  while token.next(hazard) is :visit(controller) {
    _ = token.visit(hazard, controller, histories[controller], 0)
    if token.next(hazard) == :visit(controller) { break }
  }

  token.next(hazard)
}

test "intervals that no message orders could have overlapped" {
  first = history_of([began([1, 0]), :ended(0), :complete])
  second = history_of([began([0, 1]), :ended(0), :complete])
  expect carry(both, [first, second]) == :announce(:overlap([0, 0]))
}

test "hearing of an interval's end rules it out, and hearing of the event before doesn't" {
  first = history_of([began([1, 0]), :message, :ended(0), :message, :complete])
  expect carry(both, [first, history_of([:message, began([2, 2]), :complete])])
    == :announce(:overlap([0, 0]))
  expect carry(both, [first, history_of([:message, began([each(3, 4), 2]), :complete])])
    == :announce(:all_clear(0))
}

test "a new candidate can unseat the one that unseated its predecessor" {
  first = history_of([began([1, 0]), :ended(0), :message, :message, began([5, 4]), :complete])
  second = history_of([:message, began([3, 2]), :ended(0), :message, began([3, 5]), :complete])
  expect carry(both, [first, second]) == :announce(:overlap([1, 1]))
}

test "the token waits where a later interval may be missing" {
  first = history_of([began([1, 0]), :ended(0), :message])
  second = history_of([:message, began([3, 2]), :complete])
  expect carry(both, [first, second]) == :visit(0)
}

test "the token waits where an interval's end may be missing" {
  second = history_of([:message, began([2, 2]), :complete])
  expect carry(both, [history_of([began([1, 0])]), second]) == :visit(0)
  expect carry(both, [history_of([began([1, 0]), :message]), second]) == :announce(:overlap([0, 0]))
}

test "an all clear waits for every history, even a relay's" {
  never_held = history_of([:complete])
  expect carry(hazard_of([0]), [never_held, history_of([])]) == :visit(1)
  expect carry(hazard_of([0]), [never_held, never_held]) == :announce(:all_clear(0))
}

test "an overlap doesn't wait for a relay" {
  expect carry(hazard_of([0]), [history_of([began([1])]), history_of([])])
    == :announce(:overlap([0]))
}
