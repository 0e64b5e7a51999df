// Histories that have no `end`, wait for a message in vain, or are cut by `--cut`.
import server/scenarios { run_command }
import ../main { expect_verdict, printed, with_tool }
import ./cells { handover, hot_arm, hot_arm_summary, in_order, open_clamp, safe }

test "an undecided verdict says what's missing" with scenarios {
  input = safe.replace("right: send parked to plc\nright: end\n", "")
  with_tool(() => expect_verdict(run_command("-", input: input), 3, """
    UNDECIDED: the token is waiting for more of clamp's history.
      clamp's history stops at line 10, as plc never sent release to clamp
      right's history has no end
      plc's history stops at line 19, as right never sent parked to plc
    """))
}

test "a label that was sent too few times isn't said to be never sent" with scenarios {
  input = safe.replace("left: end", "left: receive go from plc\nleft: end")
  with_tool(() => expect_verdict(run_command("-", input: input), 3, """
    UNDECIDED: the token is waiting for more of left's history.
      left's history stops at line 27, as plc sent go to left only once
    """))
}

test "a label that went to the wrong controller isn't said to be never sent" with scenarios {
  input = safe.replace("send release to clamp", "send release to left")
  with_tool(() => expect_verdict(run_command("-", input: input), 3, """
    UNDECIDED: the token is waiting for more of clamp's history.
      clamp's history stops at line 10, as plc never sent release to clamp
    """))
}

test "controllers that wait for each other are each said to stop" with scenarios {
  input = """
    watch a x
    watch b y
    relay c
    a: receive ready from b
    a: send ready to b
    a: on
    a: end
    b: receive ready from a
    b: send ready to a
    b: on
    b: end
    """
  with_tool(() => {
    expect run_command("- --loss 0 --duplicates 0", input: input) == printed(3, """
      UNDECIDED: the token is waiting for more of a's history.
        a's history stops at line 4, as b never sent ready to a
        b's history stops at line 8, as a never sent ready to b
        c's history has no end
      Token: 0 passes, 0 resends, 0 packets lost.
      """)
  })
}

test "a file that's cut short at any byte is never an all clear" with scenarios {
  with_tool(() => {
    for size in 0..safe.trim_end().size {
      expect run_command("-", input: safe[..size]).exit_code is 2 | 3
    }
  })
}

test "a history that's cut is undecided, even if it loses only its end" with scenarios {
  with_tool(() => {
    expect_verdict(run_command("safe --cut plc=6"), 3, """
      UNDECIDED: the token is waiting for more of plc's history.
        plc's history was cut after 6 events
      """)
    expect run_command("safe --cut plc=7").exit_code == 0
    expect run_command("safe --cut plc=6 --cut plc=7").exit_code == 3
  })
}

test "losing the record of an interval's end doesn't invent an overlap" with scenarios {
  with_tool(() => expect_verdict(run_command("safe --cut clamp=1"), 3, """
    UNDECIDED: the token is waiting for more of clamp's history.
      clamp's history was cut after 1 event
    """))
}

test "of two cuts of one history, the earlier is reported" with scenarios {
  with_tool(() => {
    expect run_command("- --brief --cut clamp=3 --cut clamp=4", input: handover) == printed(3, """
      all: UNDECIDED
      Missing history:
        clamp's history was cut after 3 events
      """)
  })
}

test "a brief report says what's missing, whatever the verdict" with scenarios {
  with_tool(() => {
    expect run_command("- --brief", input: hot_arm.replace("arm: end", "")) == printed(1, """
      {hot_arm_summary}
      Missing history:
        arm's history has no end
      """)

    // The cut counts the event that turned the other condition on.
    expect run_command("- --brief --cut arm=1 --cut door=2", input: hot_arm) == printed(3, """
      all: UNDECIDED
      Missing history:
        arm's history was cut after 1 event
        door's history was cut after 2 events
      """)
  })
}

test "an overlap outranks an undecided hazard, and missing history is listed once" with scenarios {
  summary = """
    crash: UNDECIDED
    pinch-left: POSSIBLE OVERLAP: clamp open #1 (from line 7), left moving #1 (lines 9-10)
    pinch-right: UNDECIDED
    Missing history:
      right's history was cut after 1 event
    """
  with_tool(() => {
    expect run_command("- --brief --cut right=1", input: open_clamp) == printed(1, summary)
    expect run_command("- --cut right=1", input: open_clamp).stdout
      .starts_with("{summary}\n\nHazard crash:\nUNDECIDED: ")
  })
}

test "the missing history of a controller that no checked hazard names prevents an all clear"
    with scenarios {
  input = in_order.replace("clamp: end\n", "")
  with_tool(() => {
    expect run_command("- --brief --hazard crash --hazard drop", input: input) == printed(3, """
      drop: UNDECIDED
      crash: UNDECIDED
      Missing history:
        clamp's history has no end
      """)
  })
}
