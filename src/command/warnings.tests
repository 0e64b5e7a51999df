// The two warnings that go with an all clear, `Never received:` and `never on`.
import random
import server/scenarios { run_command }
import ../main { printed, with_tool }
import ../model { never_received }

const mistyped_send = """
  watch a x
  watch b y
  a: send Go to b
  a: on
  a: off
  a: send go to b
  a: end
  b: receive go from a
  b: on
  b: end
  """

test "an all clear that rests on a mistyped send says that it was never received" with scenarios {
  with_tool(() => {
    expect run_command("-", input: mistyped_send.replace("Go", "go")).exit_code == 1
    expect run_command("- --brief", input: mistyped_send) == printed(0, """
      all: ALL CLEAR
      Never received:
        a -> b: Go (sent at line 3)
      """)
    expect run_command("- --loss 0 --duplicates 0", input: mistyped_send) == printed(0, """
      ALL CLEAR: these can't all hold at once: a x, b y.
        a x #1 (lines 4-5) ended before b y #1 (from line 9) began:
          a -> b: go (sent at line 6, received at line 8)
      There is no other interval of a x.
      Token: 3 passes, 0 resends, 0 packets lost.
      Never received:
        a -> b: Go (sent at line 3)
      """)
  })
}

// The controllers' lines are mixed, and there are few labels, so that most are sent several times.
test "an all clear ends with just the messages that were never received" (seed: Int)
    with scenarios {
  var rng = random.new(seed), in_flight = List<Text>()
  var text = "relay c0\nwatch c1 x\nwatch c1 y\nrelay c2\nc1: on x\nc1: off x\nc1: on y\n"
  for _ in 0..rng.between(0, 30) {
    if not in_flight.is_empty() and rng.chance(0.6) {
      text.add(in_flight.swap_remove(rng.below(in_flight.size)))
      continue
    }

    from = rng.below(3)
    to = (from + rng.between(1, 2)) % 3
    label = if rng.chance(0.7) { "go" } else { "Go" }
    text.add("c{from}: send {label} to c{to}\n")
    in_flight.push("c{to}: receive {label} from c{from}\n")
  }

  text.add("c0: end\nc1: end\nc2: end\n")
  unreceived = never_received(text.lines())
  with_tool(() => {
    expect run_command("- --brief", input: text).stdout == "all: ALL CLEAR\n{unreceived}"
    expect run_command("-", input: text).stdout.cut_text(" lost.\n").1 == unreceived
    expect run_command("- --unplug c0", input: text).stdout.ends_with(" lost.\n")
  })
}

test "a brief all clear says which condition never came on" with scenarios {
  input = "watch a x\nwatch b y\nwatch b z\na: on\na: end\nb: on y\nb: end\n"
  with_tool(() => {
    expect run_command("- --brief", input: input) == printed(0, "all: ALL CLEAR (never on: b z)")
  })
}

test "both warnings are only about an all clear that was checked" with scenarios {
  input = """
    watch a x
    watch a w
    watch b y
    watch b z
    relay c
    hazard idle: b z, a x, a w
    hazard busy: a x, b y
    c: send tick to b
    c: send tick to a
    c: send tick to b
    c: send tick to b
    c: end
    a: on x
    a: send tick to b
    a: end
    b: receive tick from c
    b: on y
    b: end
    """
  busy = "busy: POSSIBLE OVERLAP: a x #1 (from line 13), b y #1 (from line 17)"
  with_tool(() => {
    expect run_command("- --brief", input: input) == printed(1, """
      idle: ALL CLEAR (never on: b z, a w)
      {busy}
      Never received:
        c -> a: tick (sent at line 9)
        c -> b: tick (sent at line 10)
        a -> b: tick (sent at line 14)
      """)
    expect run_command("- --brief --hazard busy", input: input) == printed(1, busy)
  })
}

test "both warnings come in the summary, before the full reports" with scenarios {
  input = """
    watch arm moving
    watch arm released
    watch door open
    hazard drop: arm moving, arm released
    hazard entry: door open, arm moving
    arm: on moving
    arm: off moving
    arm: on released
    arm: send parked to door
    arm: end
    door: end
    """
  with_tool(() => {
    expect run_command("- --loss 0 --duplicates 0", input: input) == printed(0, """
      drop: ALL CLEAR
      entry: ALL CLEAR (never on: door open)
      Never received:
        arm -> door: parked (sent at line 9)

      Hazard drop:
      ALL CLEAR: these can't all hold at once: arm moving, arm released.
        arm moving #1 (lines 6-7) ended before arm released #1 (from line 8) began, on the same controller.
      There is no other interval of arm moving.
      Token: 1 pass, 0 resends, 0 packets lost.

      Hazard entry:
      ALL CLEAR: these can't all hold at once: door open, arm moving.
      There is no interval of door open.
      Token: 1 pass, 0 resends, 0 packets lost.
      """)
  })
}
