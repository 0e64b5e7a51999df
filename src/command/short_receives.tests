// Receives that have no `from`.
import random
import server/scenarios { run_command }
import ../main { printed, refusal, with_tool }
import ../model { random_trial, with_senders_typed_in, with_short_receives }
import ./cells { handover }

// The arm's `receive closed` is line 7.
const short_handover: Text = handover.replace(" from clamp", "")

// Declares a relay, which moves the cell's events down a line, and puts its own events last.
fn with_plc(cell: Str, events: Str) -> Text {
  cell.replace("watch arm moving", "watch arm moving\nrelay plc") + "{events}\nplc: end"
}

test "an all clear names both ends of a short receive's message" with scenarios {
  input = """
    watch clamp open
    watch left moving
    relay plc
    clamp: on
    clamp: off
    clamp: send closed to plc
    clamp: end
    plc: receive closed
    plc: send go to left
    plc: end
    left: receive go
    left: on
    left: off
    left: end
    """
  with_tool(() => {
    expect run_command("- --loss 0 --duplicates 0", input: input) == printed(0, """
      ALL CLEAR: these can't all hold at once: clamp open, left moving.
        clamp open #1 (lines 4-5) ended before left moving #1 (lines 12-13) began:
          clamp -> plc: closed (sent at line 6, received at line 8)
          plc -> left: go (sent at line 9, received at line 11)
      There is no other interval of clamp open.
      Token: 4 passes, 0 resends, 0 packets lost.
      """)
  })
}

test "a short receive may come before its send in the file" with scenarios {
  input = """
    watch clamp open
    watch left moving
    watch right moving
    hazard pinch: clamp open, right moving
    hazard crash: left moving, right moving
    right: receive done
    right: on
    right: off
    right: end
    left: receive closed
    left: on
    left: send done to right
    left: off
    left: end
    clamp: on
    clamp: off
    clamp: send closed to left
    clamp: end
    """
  with_tool(() => {
    expect run_command("- --brief", input: input) == printed(1, """
      pinch: ALL CLEAR
      crash: POSSIBLE OVERLAP: left moving #1 (lines 11-13), right moving #1 (lines 7-8)
      """)
  })
}

test "short and long receives of one label count together" with scenarios {
  input = """
    watch clamp open
    watch left moving
    clamp: on
    clamp: off
    clamp: send closed to left
    clamp: on
    clamp: off
    clamp: send closed to left
    clamp: on
    clamp: off
    clamp: send closed to left
    clamp: end
    left: receive closed from clamp
    left: receive closed
    left: on
    left: off
    left: receive closed from clamp
    left: end
    """
  with_tool(() => {
    expect run_command("- --brief", input: input) == printed(
      1,
      "all: POSSIBLE OVERLAP: clamp open #3 (lines 9-10), left moving #1 (lines 15-16)",
    )
  })
}

test "a label that's passed along has its own sender at each controller" with scenarios {
  input = """
    watch first moving
    watch second moving
    watch third moving
    hazard near: first moving, second moving
    hazard far: first moving, third moving
    hazard last: second moving, third moving
    third: receive go
    third: on
    third: end
    second: receive go
    second: on
    second: off
    second: send go to third
    second: end
    first: on
    first: off
    first: send go to second
    first: end
    """
  with_tool(() => {
    expect run_command("- --brief --loss 90 --seed 5", input: input) == printed(0, """
      near: ALL CLEAR
      far: ALL CLEAR
      last: ALL CLEAR
      """)
  })
}

test "a short receive whose label is sent too few times leaves missing history" with scenarios {
  input = short_handover.replace("arm: end", "arm: off\narm: receive closed\narm: end")
  with_tool(() => {
    expect run_command("- --brief", input: input) == printed(3, """
      all: UNDECIDED
      Missing history:
        arm's history stops at line 10, as clamp sent closed to arm only once
      """)
  })
}

test "a cut doesn't hide a short receive's sender" with scenarios {
  input = short_handover.replace("arm: end", "arm: off\narm: end")
  with_tool(() => {
    expect run_command("- --brief --cut clamp=1", input: input) == printed(3, """
      all: UNDECIDED
      Missing history:
        clamp's history was cut after 1 event
      """)
  })
}

// The message may really have come from a panel, but only a `from` can show that its log is
// missing.
test "a short receive can't tell that its real sender's log was left out" with scenarios {
  with_tool(() => {
    expect run_command("- --brief", input: short_handover) == printed(0, "all: ALL CLEAR")
    expect run_command("- --brief", input: handover.replace("from clamp", "from panel"))
      == refusal("line 7: this names a controller that isn't declared")
  })
}

test "the first short receive whose label isn't sent to its controller is refused" with scenarios {
  input =
    with_plc(short_handover.replace("to arm", "to plc"), "plc: receive closed\nplc: receive ready")
  with_tool(() => {
    expect run_command("- --brief", input: input) == refusal(
      "line 8: can't work out the sender, as no line sends this label to this controller"
    )
  })
}

// Taking the clamp's message would give an all clear, and taking the plc's an overlap.
test "a short receive that could take either of two controllers' messages is refused"
    with scenarios {
  input = with_plc(short_handover, "plc: send closed to arm")
  with_tool(() => {
    expect run_command("- {each("", "--trace", "--cut plc=0")}", input: input) == refusal(
      "line 8: can't work out the sender, as several controllers send this label to this one"
    )
    for (sender, code) in [("clamp", 0), ("plc", 1)] {
      typed = input.replace("receive closed", "receive closed from {sender}")
      expect run_command("-", input: typed).exit_code == code
    }
  })
}

test "short receives get the output that they would with their senders typed in" (seed: Int)
    with scenarios {
  var rng = random.new(seed)
  trial = random_trial(edit rng)
  options = trial.options(edit rng) + if rng.chance(0.3) { " --brief" } else { " --trace" }
  text = if rng.chance(0.5) { trial.story.with_one_label().text() } else { trial.story.text() }
  var lines = with_short_receives(text.lines(), edit rng)
  lines.retain(line => not (line.contains(" send ") and rng.chance(0.05)))

  with_tool(() => {
    ran = run_command("- {options}", input: lines.join("\n"))
    typed = with_senders_typed_in(lines) catch e {
      expect ran.exit_code == 2 and ran.stdout == ""
      expect ran.stderr.starts_with("overlap: line {e.line}: can't work out the sender")
      return
    }

    expect ran == run_command("- {options}", input: typed) and ran.exit_code != 2
  })
}
