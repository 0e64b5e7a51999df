import ./vector_clock { VectorClock }

// Returns two monitors, and the packet in which the first passes on the token.
fn first_pass() -> (Monitor, Monitor, Packet) {
  var first = Monitor.new(0, 2, 2), clock = VectorClock.new()
  clock.tick(0)
  [packet] = first.on_record(:began(clock)) else panic("the token should move on")
  (first, Monitor.new(1, 2, 2), packet)
}

fn acknowledgment(hop: Size) -> Packet { Packet { from: 1, to: 0, hop, body: :acknowledgment } }

test "the token is sent again until its own hop is acknowledged" {
  var (first, _, packet) = first_pass()
  expect packet.to == 1 and packet.hop == 1
  expect first.on_timeout(1) == [packet]

  expect first.on_packet(acknowledgment(0)).is_empty()
  expect first.on_timeout(1) == [packet]

  expect first.on_packet(acknowledgment(1)).is_empty()
  expect first.on_timeout(1).is_empty()
}

test "a monitor keeps the token until its history can answer" {
  var (_, second, packet) = first_pass()
  expect second.on_packet(packet) == [acknowledgment(1)]
  expect second.on_record(:message).is_empty() and second.custody is :holding(_)
  expect second.on_record(:began(VectorClock.new())).is_empty()
  expect second.custody == :decided(:overlap([0, 0]))
}

test "a repeated token is acknowledged, and isn't passed on a second time" {
  var (_, second, packet) = first_pass()
  _ = second.on_record(:complete)
  expect second.on_packet(packet).map(sent => sent.hop) == [1, 2]
  expect second.on_packet(packet) == [acknowledgment(1)]
}

test "a token that comes back stands in for a lost acknowledgment" {
  var (first, second, packet) = first_pass()
  _ = second.on_record(:complete)
  _ = first.on_packet(second.on_packet(packet)[1])
  expect first.on_timeout(1).is_empty()

  _ = first.on_packet(acknowledgment(1))
  _ = first.on_record(:complete)
  expect first.custody == :decided(:all_clear(1))
}

test "a monitor remembers why it discarded an interval" {
  var (first, second, packet) = first_pass()
  var clock = VectorClock.new()
  for controller in [0, 0, 0, 1, 1] { clock.tick(controller) }
  _ = first.on_record(:ended)
  _ = second.on_record(:message)
  _ = second.on_record(:began(clock))
  _ = first.on_packet(second.on_packet(packet)[1])

  interval = IntervalId { controller: 0, index: 0 }
  expect first.discards
    == [Discard { interval, successor: IntervalId { ..interval, controller: 1 }, hop: 2 }]
}
