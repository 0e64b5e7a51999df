// Files and options that are refused. Comments and short receives have refusals of their own.
import server/scenarios { run_command }
import ../main { refusal, with_tool }
import ./cells { handover, hot_arm, open_clamp, safe, turns }

test "bad input is refused, with no verdict" with scenarios {
  with_tool(() => {
    expect run_command("x") == refusal("\"x\": no such file or folder")
    expect run_command("-", input: "watch a hot\na: off")
      == refusal("line 2: the condition is already off")
    expect run_command("-", input: "")
      == refusal("line 1: expected at least one `watch NAME CONDITION` by here")
  })
}

test "a bare `off` among several conditions is refused" with scenarios {
  with_tool(() => {
    expect run_command("-", input: hot_arm.replace("off moving", "off"))
      == refusal("line 6: this controller has several conditions, so say which one")
  })
}

test "a mistyped condition in a hazard is refused" with scenarios {
  with_tool(() => {
    expect run_command("-", input: open_clamp.replace("open, left moving", "open, left movng"))
      == refusal("line 5: this names a condition that isn't declared")
  })
}

test "a send still needs its `to`" with scenarios {
  input = handover.replace("send closed to arm", "send closed")
  with_tool(() => {
    expect run_command("- --brief", input: input) == refusal(
      "line 5: expected on, off, end, `send LABEL to NAME` or `receive LABEL [from NAME]`"
    )
  })
}

test "a file with any byte changed gets a verdict or an error" (position: u16, byte: u8)
    with scenarios {
  var damaged = copy each(safe, turns).bytes
  damaged[Int(position) % damaged.size] = byte
  with_tool(() => {
    scenarios.write_file("damaged", damaged)
    ran = run_command("damaged")
    expect ran.exit_code <= 3 and ran.stdout.is_empty() == (ran.exit_code == 2)
  })
}

test "bad options are refused" with scenarios {
  with_tool(() => {
    expect run_command("safe {each("--unplug press", "--cut press=1")}")
      == refusal("no controller is named press")
    for options in ["--loss 101", "--duplicates -1", "--cut plc", "--cut plc=-1"] {
      ran = run_command("safe {options}")
      expect ran.exit_code == 2 and ran.stdout == ""
    }
  })
}

test "an unknown hazard is refused, before any trace" with scenarios {
  name = each("pinc", "all")
  with_tool(() => {
    expect run_command("turns --trace --hazard crash --hazard {name}")
      == refusal("no hazard is named {name}")
  })
}

test "a file without hazard lines has no hazard but `all`" with scenarios {
  with_tool(() => {
    expect run_command("- --trace --hazard pinch", input: handover)
      == refusal("no hazard is named pinch")
  })
}
