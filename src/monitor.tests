import ./helpers { both, clock_of }
import ./token { IntervalId }

// Returns two monitors, and the packet in which the first passes on the token.
fn first_pass() -> (Monitor, Monitor, Packet) {
  var first = Monitor.new(0)
  expect first.start_token(both, 2).is_empty()
  [packet] = first.on_record(both, :began(0, clock_of([1]))) else panic("the token should move on")
  (first, Monitor.new(1), packet)
}

fn acknowledgment(hop: Size) -> Packet { Packet { from: 1, to: 0, hop, body: :acknowledgment } }

test "the token is sent again until its own hop is acknowledged" {
  var (first, _, packet) = first_pass()
  expect packet.to == 1 and packet.hop == 1
  expect first.on_timeout(1) == [packet]

  expect first.on_packet(both, acknowledgment(0)).is_empty()
  expect first.on_timeout(1) == [packet]

  expect first.on_packet(both, acknowledgment(1)).is_empty()
  expect first.on_timeout(1).is_empty()
}

test "a monitor keeps the token until its history can answer" {
  var (_, second, packet) = first_pass()
  expect second.on_packet(both, packet) == [acknowledgment(1)]
  expect second.on_record(both, :message).is_empty() and second.custody is :holding(_)
  expect second.on_record(both, :began(0, clock_of([]))).is_empty()
  expect second.custody == :decided(:overlap([0, 0]))
}

test "a repeated token is acknowledged, and isn't passed on a second time" {
  var (_, second, packet) = first_pass()
  _ = second.on_record(both, :complete)
  expect second.on_packet(both, packet).map(sent => sent.hop) == [1, 2]
  expect second.on_packet(both, packet) == [acknowledgment(1)]
}

test "a token that comes back stands in for a lost acknowledgment" {
  var (first, second, packet) = first_pass()
  _ = second.on_record(both, :complete)
  _ = first.on_packet(both, second.on_packet(both, packet)[1])
  expect first.on_timeout(1).is_empty()

  _ = first.on_packet(both, acknowledgment(1))
  _ = first.on_record(both, :complete)
  expect first.custody == :decided(:all_clear(1))
}

test "a monitor remembers why it discarded an interval" {
  var (first, second, packet) = first_pass()
  _ = first.on_record(both, :ended(0))
  _ = second.on_record(both, :message)
  _ = second.on_record(both, :began(0, clock_of([3, 2])))
  _ = first.on_packet(both, second.on_packet(both, packet)[1])

  interval = IntervalId { seat: 0, index: 0 }
  expect first.discards
    == [Discard { interval, successor: IntervalId { ..interval, seat: 1 }, hop: 2 }]
}
