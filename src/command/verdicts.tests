// An all clear and an overlap of one hazard, in full and in brief.
import server/scenarios { run_command }
import ../main { expect_verdict, printed, with_tool }
import ./cells { hasty_verdict, hot_arm, hot_arm_summary }

const safe_verdict = """
  ALL CLEAR: these can't all hold at once: clamp open, left moving, right moving.
    clamp open #1 (lines 7-8) ended before left moving #1 (lines 24-25) began:
      clamp -> plc: closed (sent at line 9, received at line 15)
      plc -> left: go (sent at line 16, received at line 23)
    right moving #1 (lines 30-31) ended before clamp open #2 (lines 11-12) began:
      right -> plc: parked (sent at line 32, received at line 19)
      plc -> clamp: release (sent at line 20, received at line 10)
  There is no other interval of right moving.
  """

test "a safe cell gets the messages that keep it safe" with scenarios {
  with_tool(() => expect_verdict(run_command("safe"), 0, safe_verdict))
}

test "a robot that reports too early gets an overlap" with scenarios {
  with_tool(() => expect_verdict(run_command("hasty"), 1, hasty_verdict))
}

test "a condition that never holds is an all clear by itself" with scenarios {
  with_tool(() => expect_verdict(run_command("-", input: "watch a hot\r\na: end\r\n"), 0, """
    ALL CLEAR: these can't all hold at once: a hot.
    There is no interval of a hot.
    """))
}

test "a condition may hold to the end" with scenarios {
  with_tool(() => expect_verdict(run_command("-", input: "relay b\nwatch a hot\na: on"), 1, """
    POSSIBLE OVERLAP: no messages keep these apart.
      a hot #1 (from line 3)
    They all hold at once if each controller gets this far and pauses:
      a after line 3
      b at its start
    """))
}

test "two conditions of one controller overlap only if one comes on while the other is on"
    with scenarios {
  start = "watch arm moving\nwatch arm released\narm: on released\n"
  with_tool(() => {
    expect_verdict(
      run_command("-", input: start + "arm: off released\narm: on moving\narm: end"),
      0,
      """
        ALL CLEAR: these can't all hold at once: arm moving, arm released.
          arm released #1 (lines 3-4) ended before arm moving #1 (from line 5) began, on the same controller.
        There is no other interval of arm released.
        """,
    )
    expect_verdict(
      run_command("-", input: start + "arm: on moving\narm: off released\narm: end"),
      1,
      """
        POSSIBLE OVERLAP: no messages keep these apart.
          arm moving #1 (from line 4)
          arm released #1 (lines 3-5)
        They all hold at once if each controller gets this far and pauses:
          arm after line 4
        """,
    )
  })
}

test "an overlap's pauses list the watched controllers, and then the relays" with scenarios {
  input = """
    relay panel
    watch clamp open
    relay plc
    watch arm moving
    clamp: on
    clamp: off
    clamp: send closed to plc
    clamp: on
    clamp: end
    plc: receive closed from clamp
    plc: send go to arm
    plc: send lamp to panel
    plc: end
    arm: receive go from plc
    arm: on
    arm: off
    arm: end
    panel: end
    """
  with_tool(() => {
    expect run_command("- --loss 0 --duplicates 0", input: input) == printed(1, """
      POSSIBLE OVERLAP: no messages keep these apart.
        clamp open #2 (from line 8)
        arm moving #1 (lines 15-16)
      They all hold at once if each controller gets this far and pauses:
        clamp after line 8
        arm after line 15
        panel at its start
        plc after line 11
      Token: 2 passes, 0 resends, 0 packets lost.
      """)
  })
}

test "a brief report is one line, about the hazard `all`" with scenarios {
  with_tool(() => {
    expect run_command("safe --brief") == printed(0, "all: ALL CLEAR")
    expect run_command("safe --brief --unplug right") == printed(3, "all: UNDECIDED")
  })
}

test "a brief overlap gives its intervals in the order declared" with scenarios {
  with_tool(() => expect run_command("- --brief", input: hot_arm) == printed(1, hot_arm_summary))
}
