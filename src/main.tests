// These tests run the real main on a simulated machine.
import random
import server/scenarios { CommandResult, run_command }
import ./model { never_received, random_trial }
import ./command/cells {
  handover, hasty, hasty_verdict, hot_arm, hot_arm_summary, in_order, open_clamp, safe, turns,
}

pub fn with_tool(scene: fn()) {
  scenarios.run(
    main,
    autostart: false,
    files: [("safe", safe), ("hasty", hasty), ("turns", turns)],
    scene,
  )
}

// Expects this code and this output, up to the last line's counts, which depend on the seed.
pub fn expect_verdict(ran: CommandResult, code: Int, verdict: Str) {
  expect ran.stdout.cut_text("\nToken: ").0 == verdict
  expect ran.exit_code == code and ran.stderr == ""
}

pub fn printed(exit_code: Int, lines: Str) -> CommandResult {
  CommandResult { exit_code, stdout: "{lines}\n" }
}

pub fn refusal(message: Str) -> CommandResult {
  CommandResult { exit_code: 2, stderr: "overlap: {message}\n" }
}

const safe_verdict = """
  ALL CLEAR: these can't all hold at once: clamp open, left moving, right moving.
    clamp open #1 (lines 7-8) ended before left moving #1 (lines 24-25) began:
      clamp -> plc: closed (sent at line 9, received at line 15)
      plc -> left: go (sent at line 16, received at line 23)
    right moving #1 (lines 30-31) ended before clamp open #2 (lines 11-12) began:
      right -> plc: parked (sent at line 32, received at line 19)
      plc -> clamp: release (sent at line 20, received at line 10)
  There is no other interval of right moving.
  """

test "a safe cell gets the messages that keep it safe" with scenarios {
  with_tool(() => expect_verdict(run_command("safe"), 0, safe_verdict))
}

test "a robot that reports too early gets an overlap" with scenarios {
  with_tool(() => expect_verdict(run_command("hasty"), 1, hasty_verdict))
}

test "a condition that never holds is an all clear by itself" with scenarios {
  with_tool(() => expect_verdict(run_command("-", input: "watch a hot\r\na: end\r\n"), 0, """
    ALL CLEAR: these can't all hold at once: a hot.
    There is no interval of a hot.
    """))
}

test "a condition may hold to the end" with scenarios {
  with_tool(() => expect_verdict(run_command("-", input: "relay b\nwatch a hot\na: on"), 1, """
    POSSIBLE OVERLAP: no messages keep these apart.
      a hot #1 (from line 3)
    They all hold at once if each controller gets this far and pauses:
      a after line 3
      b at its start
    """))
}

test "two conditions of one controller overlap only if one comes on while the other is on"
    with scenarios {
  start = "watch arm moving\nwatch arm released\narm: on released\n"
  with_tool(() => {
    expect_verdict(
      run_command("-", input: start + "arm: off released\narm: on moving\narm: end"),
      0,
      """
        ALL CLEAR: these can't all hold at once: arm moving, arm released.
          arm released #1 (lines 3-4) ended before arm moving #1 (from line 5) began, on the same controller.
        There is no other interval of arm released.
        """,
    )
    expect_verdict(
      run_command("-", input: start + "arm: on moving\narm: off released\narm: end"),
      1,
      """
        POSSIBLE OVERLAP: no messages keep these apart.
          arm moving #1 (from line 4)
          arm released #1 (lines 3-5)
        They all hold at once if each controller gets this far and pauses:
          arm after line 4
        """,
    )
  })
}

test "a bad network changes the counts, and not the verdict" with scenarios {
  options = "--seed {each(-1, 2)} --loss {each(0, 90)} --duplicates {each(0, 100)}"
  with_tool(() => {
    ran = run_command("hasty {options}")
    expect_verdict(ran, 1, hasty_verdict)
    expect ran.stdout.ends_with(" 0 resends, 0 packets lost.\n") == options.contains("--loss 0")
    expect run_command("safe {options}").exit_code == 0
  })
}

test "a monitor that can't be reached leaves the verdict undecided" with scenarios {
  with_tool(() => {
    expect_verdict(
      run_command("safe --unplug right"),
      3,
      "UNDECIDED: the token can't get from clamp's monitor to right's.",
    )
    expect_verdict(
      run_command("hasty --loss 100"),
      3,
      "UNDECIDED: the token can't get from clamp's monitor to left's.",
    )
  })
}

test "a trace shows a lost token being resent, and a repeated one being ignored" with scenarios {
  with_tool(() => expect_verdict(run_command("hasty --trace --loss 40 --seed 3"), 1, """
    tick 12: clamp -> left: token 1 [#1 #1 #1]
    tick 14: left -> clamp: got 1
    tick 48: left -> clamp: token 2 [#1 #1 #1]
    tick 51: clamp -> left: got 2
    tick 95: clamp -> left: token 3 [#2 #1 #1] (lost)
    tick 116: clamp -> left: token 3 [#2 #1 #1] again (lost)
    tick 137: clamp -> left: token 3 [#2 #1 #1] again
    tick 142: left -> clamp: got 3 (lost)
    tick 142: left -> right: token 4 [#2 #1 #1]
    tick 148: right -> left: got 4
    tick 158: clamp -> left: token 3 [#2 #1 #1] again
    tick 166: left -> clamp: got 3
    {hasty_verdict}
    """))
}

test "a brief report is one line, about the hazard `all`" with scenarios {
  with_tool(() => {
    expect run_command("safe --brief") == printed(0, "all: ALL CLEAR")
    expect run_command("safe --brief --unplug right") == printed(3, "all: UNDECIDED")
  })
}

test "a brief overlap gives its intervals in the order declared" with scenarios {
  with_tool(() => expect run_command("- --brief", input: hot_arm) == printed(1, hot_arm_summary))
}

test "a file with hazard lines gets a summary, and then each hazard's full report" with scenarios {
  with_tool(
    () => expect run_command("turns --loss 0 --duplicates 0") == printed(1, """
      crash: ALL CLEAR
      drop: ALL CLEAR
      pinch: POSSIBLE OVERLAP: clamp open #2 (from line 13), right moving #1 (lines 24-25)

      Hazard crash:
      ALL CLEAR: these can't all hold at once: left moving, right moving.
        left moving #1 (lines 17-18) ended before right moving #1 (lines 24-25) began:
          left -> right: done (sent at line 20, received at line 23)
      There is no other interval of left moving.
      Token: 4 passes, 0 resends, 0 packets lost.

      Hazard drop:
      ALL CLEAR: these can't all hold at once: left moving, left gripper open.
        left moving #1 (lines 17-18) ended before left gripper open #1 (from line 19) began, on the same controller.
      There is no other interval of left moving.
      Token: 2 passes, 0 resends, 0 packets lost.

      Hazard pinch:
      POSSIBLE OVERLAP: no messages keep these apart.
        clamp open #2 (from line 13)
        right moving #1 (lines 24-25)
      They all hold at once if each controller gets this far and pauses:
        clamp after line 13
        left after line 20
        right after line 24
      Token: 2 passes, 0 resends, 0 packets lost.
      """)
  )
}

test "with hazard lines, each line of a trace begins with its hazard's name" with scenarios {
  with_tool(() => {
    traced = run_command("turns --trace").stdout
    trace = traced.strip_suffix(run_command("turns").stdout) else panic("the report comes last")
    var names = trace.lines().map(line => line.cut_text(": tick ").0)
    names.dedup()
    expect names == ["crash", "drop", "pinch"]
    expect run_command("hasty --trace --brief").stdout.starts_with("tick ")
  })
}

test "robots that take turns can each overlap a clamp that stays open" with scenarios {
  with_tool(
    () => expect run_command("- --brief", input: open_clamp) == printed(1, """
      crash: ALL CLEAR
      pinch-left: POSSIBLE OVERLAP: clamp open #1 (from line 7), left moving #1 (lines 9-10)
      pinch-right: POSSIBLE OVERLAP: right moving #1 (lines 14-15), clamp open #1 (from line 7)
      """)
  )
}

test "a controller that a hazard doesn't name still carries order" with scenarios {
  with_tool(() => {
    expect run_command("- --brief --loss 90 --seed 7", input: in_order)
      == printed(0, "pinch: ALL CLEAR\ndrop: ALL CLEAR\ncrash: ALL CLEAR")
  })
}

test "hazards may share conditions, on one controller or several" with scenarios {
  input = """
    watch arm moving
    watch arm released
    watch door open
    hazard drop: arm moving, arm released
    hazard throw: door open, arm released, arm moving
    hazard entry: door open
    arm: on moving
    arm: off moving
    arm: on released
    arm: on moving
    arm: off released
    arm: off moving
    arm: send parked to door
    arm: on moving
    arm: on released
    arm: off moving
    arm: end
    door: receive parked from arm
    door: on
    door: off
    door: end
    """
  with_tool(
    () => expect run_command("- --brief", input: input) == printed(1, """
      drop: POSSIBLE OVERLAP: arm moving #2 (lines 10-12), arm released #1 (lines 9-11)
      throw: POSSIBLE OVERLAP: door open #1 (lines 19-20), arm released #2 (from line 15), arm moving #3 (lines 14-16)
      entry: POSSIBLE OVERLAP: door open #1 (lines 19-20)
      """)
  )
}

test "--hazard checks only those named, once each and in the file's order" with scenarios {
  with_tool(() => {
    expect run_command("turns --brief --hazard drop --hazard crash --hazard drop")
      == printed(0, "crash: ALL CLEAR\ndrop: ALL CLEAR")
    expect run_command("turns --hazard drop").stdout
      .starts_with("drop: ALL CLEAR\n\nHazard drop:\n")
    expect run_command("safe --hazard all") == run_command("safe")
  })
}

test "a hazard's trace and full report are the same when it's checked alone" with scenarios {
  with_tool(() => {
    alone = run_command("turns --trace --hazard pinch").stdout
    together = run_command("turns --trace").stdout
    expect together.cut_text("Hazard pinch:").1 == alone.cut_text("Hazard pinch:").1
    expect together.contains(alone.cut_text("pinch: POSSIBLE").0)
    expect together.starts_with(run_command("turns --trace --brief").stdout)
  })
}

fn without_line_numbers(line: Str) -> Text {
  if not line.contains("OVERLAP") { return line }
  line.split(')').map(part => part.cut_text(" (").0).join("")
}

test "each hazard gets the model's verdict, whichever others are declared or checked" (seed: Int)
    with scenarios {
  var rng = random.new(seed)
  trial = random_trial(edit rng)
  var options = trial.options(edit rng)

  var hazard_lines = "", expected = List<Text>(), watches = copy trial.story.watches
  checks_all = rng.chance(0.5)
  for number in 0..rng.between(1, 5) {
    rng.shuffle(edit watches)
    listed = watches.first_items(rng.between(1, 4))
    hazard_lines.add("hazard h{number}: {listed.map(watch => watch.text()).join(", ")}\n")
    if not checks_all {
      if number > 0 and rng.chance(0.5) { continue }
      options.add(" --hazard h{number}")
    }

    expected.push("h{number}: {trial.verdict(listed)}")
  }

  verdicts = expected.join("\n")
  code = if verdicts.contains("OVERLAP") {
    1
  } else if verdicts.contains("UNDECIDED") {
    3
  } else {
    0
  }

  input = trial.story.text(hazard_lines)
  with_tool(() => {
    brief = run_command("- --brief {options}", input: input)
    unreceived = if verdicts.contains("ALL CLEAR") { never_received(input.lines()) } else { "" }
    expect brief.stdout.ends_with(unreceived)
    (summary, missing) = brief.stdout.trim_suffix(unreceived).cut_text("Missing history:\n")
    expect summary.lines().map(without_line_numbers) == expected
    expect (missing is not none) == trial.is_missing_history()

    full = run_command("- {options}", input: input)
    expect full.stdout.cut_text("\nHazard ").0 == brief.stdout
    expect full.stdout.count("\nHazard ") == expected.size
    expect full.stdout.count("Never received:") == brief.stdout.count("Never received:")
    expect brief.exit_code == code and full.exit_code == code
  })
}

test "an overlap's pauses list the watched controllers, and then the relays" with scenarios {
  input = """
    relay panel
    watch clamp open
    relay plc
    watch arm moving
    clamp: on
    clamp: off
    clamp: send closed to plc
    clamp: on
    clamp: end
    plc: receive closed from clamp
    plc: send go to arm
    plc: send lamp to panel
    plc: end
    arm: receive go from plc
    arm: on
    arm: off
    arm: end
    panel: end
    """
  with_tool(() => {
    expect run_command("- --loss 0 --duplicates 0", input: input) == printed(1, """
      POSSIBLE OVERLAP: no messages keep these apart.
        clamp open #2 (from line 8)
        arm moving #1 (lines 15-16)
      They all hold at once if each controller gets this far and pauses:
        clamp after line 8
        arm after line 15
        panel at its start
        plc after line 11
      Token: 2 passes, 0 resends, 0 packets lost.
      """)
  })
}

test "a token for an unplugged monitor is lost once, and isn't sent again" with scenarios {
  with_tool(() => {
    expect run_command("- --unplug arm", input: handover) == printed(3, """
      UNDECIDED: the token can't get from clamp's monitor to arm's.
      Token: 1 pass, 0 resends, 1 packet lost.
      """)
  })
}

test "a brief trace has a whole run for each hazard, from its first condition's monitor"
    with scenarios {
  input = """
    watch a x
    watch b y
    hazard one: a x, b y
    hazard two: b y, a x
    a: on
    a: end
    b: on
    b: end
    """
  options = "--brief --trace --loss 40 --duplicates 30 --seed 3"
  with_tool(() => {
    expect run_command("- {options}", input: input) == printed(1, """
      one: tick 10: a -> b: token 1 [#1 #1] (lost)
      one: tick 31: a -> b: token 1 [#1 #1] again
      one: tick 38: b -> a: got 1 (duplicated)
      two: tick 12: b -> a: token 1 [#1 #1]
      two: tick 14: a -> b: got 1 (duplicated)
      one: POSSIBLE OVERLAP: a x #1 (from line 5), b y #1 (from line 7)
      two: POSSIBLE OVERLAP: b y #1 (from line 7), a x #1 (from line 5)
      """)
  })
}
