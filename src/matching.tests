import random
import ./helpers { parse }
import ./model { with_senders_typed_in }

test "the nth receive of a label takes its nth send" {
  cell = parse("""
    watch a x
    relay b
    b: receive go from a
    a: send go to b
    a: send stop to b
    a: send go to b
    b: receive go from a
    """).cell
  go = Message { route: Route { label: "go", from: 0, to: 1 }, repeat: 0 }
  expect cell.scripts[0].events == [
    Event { action: :send(go), line: 4 },
    Event { action: :send(Message { ..go, route: Route { ..go.route, label: "stop" } }), line: 5 },
    Event { action: :send(Message { ..go, repeat: 1 }), line: 6 },
  ]
  expect cell.scripts[1].events == [
    Event { action: :receive(go), line: 3 },
    Event { action: :receive(Message { ..go, repeat: 1 }), line: 7 },
  ]
}

const trio = "watch a x\nrelay b\nrelay c\n"

expect mistake_in(trio + "a: receive") == (4, :bad_event)
expect mistake_in(trio + "b: send go to a\na: receive go from") == (5, :bad_event)
expect mistake_in(trio + "b: send go to a\na: receive from b") == (5, :bad_event)
expect mistake_in(trio + "b: send from to a\na: receive from") is none
expect mistake_in(trio + "b: send go to a\na: end\na: receive go") == (6, :after_end)
expect mistake_in(trio + "a: receive go\na: send go to a") == (5, :message_to_self)
expect mistake_in(trio + "a: receive go\na: send go to b") == (4, :no_sender)
expect mistake_in(trio + "a: receive go from b\na: receive go") == (5, :no_sender)
expect mistake_in(trio + "c: receive go\na: receive go") == (4, :no_sender)

const two_senders = trio + "b: send go to a\nc: send go to a\n"

expect mistake_in(two_senders + "a: receive go from c\na: receive go from b") is none
expect mistake_in(two_senders + "a: receive go from c\na: receive go") == (7, :several_senders)
expect mistake_in(two_senders + "b: send go to a\na: receive go") == (7, :several_senders)
expect mistake_in(two_senders + "a: receive go\nb: receive go") == (6, :several_senders)
expect mistake_in(two_senders + "b: receive go\na: receive go") == (6, :no_sender)

test "a receive from a controller that never sends the label doesn't affect a short one" {
  start = trio + "b: send go to a\na: receive go from c\n"
  expect parse(start + "a: receive go") == parse(start + "a: receive go from b")
}

// Any sends and receives at all, so that a label often has no sender, or several, or too few sends.
test "short receives are read as if their senders were typed in, or the first is refused" (
  seed: Int,
) {
  var rng = random.new(seed), lines: List<Text> = ["relay c0", "watch c1 x", "relay c2"]
  for _ in 0..rng.between(1, 12) {
    actor = rng.below(3)
    peer = (actor + rng.between(1, 2)) % 3
    label = if rng.chance(0.8) { "go" } else { "stop" }
    lines.push(match rng.below(4) {
      0 => "c{actor}: receive {label}"
      1 => "c{actor}: receive {label} from c{peer}"
      else => "c{actor}: send {label} to c{peer}"
    })
  }

  typed = with_senders_typed_in(lines) catch e {
    mistake: Mistake = if e.sender_count == 0 { :no_sender } else { :several_senders }
    expect mistake_in(lines.join("\n")) == (e.line, mistake)
    return
  }

  expect parse(lines.join("\n")) == parse(typed)
}
