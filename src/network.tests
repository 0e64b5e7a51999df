import ./helpers { both }
import ./token { Token }

// Sends one token on each of 1,000 hops. Returns the hops that arrived, in order, and how many
// timers went off.
fn send_many(faults: Faults) -> (List<Size>, Int) {
  var network = Network.new(faults), arrived = List<Size>(), timeouts = 0
  for hop in 0..1000 {
    _ = network.send(Packet { from: 0, to: 1, hop, body: :token(Token.new(both, 2)) })
  }

  while network.next() is some(occurrence) {
    if occurrence is :packet(packet) { arrived.push(packet.hop) } else { timeouts += 1 }
  }

  (arrived, timeouts)
}

test "without faults, each packet arrives once, though not in order" {
  (arrived, timeouts) = send_many(Faults {})
  expect arrived.sorted() == List.filled_by(1000, hop => hop) and not arrived.is_sorted()
  expect timeouts == 1000
}

test "packets are lost and duplicated at about the given rates" {
  (arrived, timeouts) = send_many(Faults { loss: 30 })
  expect 650 <= arrived.size <= 750 and timeouts == 1000
  expect 1250 <= send_many(Faults { duplicates: 30 }).0.size <= 1350
}

test "a severed link carries nothing, and starts no timer" {
  faults =
    each(Faults { loss: 100 }, Faults { unplugged: Set.of([0]) }, Faults { unplugged: Set.of([1]) })
  expect send_many(faults) == ([], 0)
}

test "a seed repeats its run" (seed: Int) {
  faults = Faults { seed, loss: 50, duplicates: 50 }
  expect send_many(faults) == send_many(faults)
}
