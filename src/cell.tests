import ./helpers { parse }

test "watched controllers come before relays, however they're declared" {
  cell = parse("relay plc\nwatch clamp  wide open # a comment\n\nwatch arm moving\nplc: end")
  expect cell.watched_count == 2
  expect cell.scripts == [
    Script { name: "clamp", condition: "wide open" },
    Script { name: "arm", condition: "moving" },
    Script { name: "plc", condition: none, has_end: true },
  ]
  expect cell.find("plc") == 2 and cell.find("press") is none
}

test "the nth receive of a label takes its nth send" {
  cell = parse("""
    watch a x
    relay b
    b: receive go from a
    a: send go to b
    a: send stop to b
    a: send go to b
    b: receive go from a
    """)
  go = Message { label: "go", from: 0, to: 1, repeat: 0 }
  expect cell.scripts[0].events == [
    Event { action: :send(go), line: 4 },
    Event { action: :send(Message { ..go, label: "stop" }), line: 5 },
    Event { action: :send(Message { ..go, repeat: 1 }), line: 6 },
  ]
  expect cell.scripts[1].events == [
    Event { action: :receive(go), line: 3 },
    Event { action: :receive(Message { ..go, repeat: 1 }), line: 7 },
  ]
}

fn mistake_in(text: [u8]) -> (Int, Mistake)? {
  _ = parse(text) catch e { return (e.line, e.mistake) }
  none
}

expect mistake_in("") == (1, :nothing_watched)
expect mistake_in("relay a\na: end") == (2, :nothing_watched)
expect mistake_in([0xff]) == (1, :not_text)
expect mistake_in("watch a \u{1b}[2J") == (1, :not_text)
expect mistake_in("watch a") == (1, :bad_line)
expect mistake_in("watch a x\na on") == (2, :bad_line)
expect mistake_in("watch a x\na: send go") == (2, :bad_event)
expect mistake_in("watch a: x") == (1, :bad_name)
expect mistake_in("watch a x\nrelay a") == (2, :declared_twice)
expect mistake_in("watch a x\na: end\nwatch b x") == (3, :declared_late)
expect mistake_in("watch a x\nb: on") == (2, :unknown_controller)
expect mistake_in("watch a x\na: receive go from b") == (2, :unknown_controller)
expect mistake_in("relay b\nwatch a x\nb: on") == (3, :relay_has_condition)
expect mistake_in("watch a x\na: on\na: on") == (3, :already_on)
expect mistake_in("watch a x\na: on\na: off\na: off") == (4, :already_off)
expect mistake_in("watch a x\na: send go to a") == (2, :message_to_self)
expect mistake_in("watch a x\na: end\na: on") == (3, :after_end)
