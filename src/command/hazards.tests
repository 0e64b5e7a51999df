// Files with `hazard` lines, and choosing among their hazards with `--hazard`.
import random
import server/scenarios { run_command }
import ../main { printed, with_tool }
import ../model { never_received, random_trial }
import ./cells { in_order, open_clamp }

test "a file with hazard lines gets a summary, and then each hazard's full report" with scenarios {
  with_tool(
    () => expect run_command("turns --loss 0 --duplicates 0") == printed(1, """
      crash: ALL CLEAR
      drop: ALL CLEAR
      pinch: POSSIBLE OVERLAP: clamp open #2 (from line 13), right moving #1 (lines 24-25)

      Hazard crash:
      ALL CLEAR: these can't all hold at once: left moving, right moving.
        left moving #1 (lines 17-18) ended before right moving #1 (lines 24-25) began:
          left -> right: done (sent at line 20, received at line 23)
      There is no other interval of left moving.
      Token: 4 passes, 0 resends, 0 packets lost.

      Hazard drop:
      ALL CLEAR: these can't all hold at once: left moving, left gripper open.
        left moving #1 (lines 17-18) ended before left gripper open #1 (from line 19) began, on the same controller.
      There is no other interval of left moving.
      Token: 2 passes, 0 resends, 0 packets lost.

      Hazard pinch:
      POSSIBLE OVERLAP: no messages keep these apart.
        clamp open #2 (from line 13)
        right moving #1 (lines 24-25)
      They all hold at once if each controller gets this far and pauses:
        clamp after line 13
        left after line 20
        right after line 24
      Token: 2 passes, 0 resends, 0 packets lost.
      """)
  )
}

test "robots that take turns can each overlap a clamp that stays open" with scenarios {
  with_tool(
    () => expect run_command("- --brief", input: open_clamp) == printed(1, """
      crash: ALL CLEAR
      pinch-left: POSSIBLE OVERLAP: clamp open #1 (from line 7), left moving #1 (lines 9-10)
      pinch-right: POSSIBLE OVERLAP: right moving #1 (lines 14-15), clamp open #1 (from line 7)
      """)
  )
}

test "a controller that a hazard doesn't name still carries order" with scenarios {
  with_tool(() => {
    expect run_command("- --brief --loss 90 --seed 7", input: in_order)
      == printed(0, "pinch: ALL CLEAR\ndrop: ALL CLEAR\ncrash: ALL CLEAR")
  })
}

test "hazards may share conditions, on one controller or several" with scenarios {
  input = """
    watch arm moving
    watch arm released
    watch door open
    hazard drop: arm moving, arm released
    hazard throw: door open, arm released, arm moving
    hazard entry: door open
    arm: on moving
    arm: off moving
    arm: on released
    arm: on moving
    arm: off released
    arm: off moving
    arm: send parked to door
    arm: on moving
    arm: on released
    arm: off moving
    arm: end
    door: receive parked from arm
    door: on
    door: off
    door: end
    """
  with_tool(
    () => expect run_command("- --brief", input: input) == printed(1, """
      drop: POSSIBLE OVERLAP: arm moving #2 (lines 10-12), arm released #1 (lines 9-11)
      throw: POSSIBLE OVERLAP: door open #1 (lines 19-20), arm released #2 (from line 15), arm moving #3 (lines 14-16)
      entry: POSSIBLE OVERLAP: door open #1 (lines 19-20)
      """)
  )
}

test "--hazard checks only those named, once each and in the file's order" with scenarios {
  with_tool(() => {
    expect run_command("turns --brief --hazard drop --hazard crash --hazard drop")
      == printed(0, "crash: ALL CLEAR\ndrop: ALL CLEAR")
    expect run_command("turns --hazard drop").stdout
      .starts_with("drop: ALL CLEAR\n\nHazard drop:\n")
    expect run_command("safe --hazard all") == run_command("safe")
  })
}

test "a hazard's trace and full report are the same when it's checked alone" with scenarios {
  with_tool(() => {
    alone = run_command("turns --trace --hazard pinch").stdout
    together = run_command("turns --trace").stdout
    expect together.cut_text("Hazard pinch:").1 == alone.cut_text("Hazard pinch:").1
    expect together.contains(alone.cut_text("pinch: POSSIBLE").0)
    expect together.starts_with(run_command("turns --trace --brief").stdout)
  })
}

fn without_line_numbers(line: Str) -> Text {
  if not line.contains("OVERLAP") { return line }
  line.split(')').map(part => part.cut_text(" (").0).join("")
}

test "each hazard gets the model's verdict, whichever others are declared or checked" (seed: Int)
    with scenarios {
  var rng = random.new(seed)
  trial = random_trial(edit rng)
  var options = trial.options(edit rng)

  var hazard_lines = "", expected = List<Text>(), watches = copy trial.story.watches
  checks_all = rng.chance(0.5)
  for number in 0..rng.between(1, 5) {
    rng.shuffle(edit watches)
    listed = watches.first_items(rng.between(1, 4))
    hazard_lines.add("hazard h{number}: {listed.map(watch => watch.text()).join(", ")}\n")
    if not checks_all {
      if number > 0 and rng.chance(0.5) { continue }
      options.add(" --hazard h{number}")
    }

    expected.push("h{number}: {trial.verdict(listed)}")
  }

  verdicts = expected.join("\n")
  code = if verdicts.contains("OVERLAP") {
    1
  } else if verdicts.contains("UNDECIDED") {
    3
  } else {
    0
  }

  input = trial.story.text(hazard_lines)
  with_tool(() => {
    brief = run_command("- --brief {options}", input: input)
    unreceived = if verdicts.contains("ALL CLEAR") { never_received(input.lines()) } else { "" }
    expect brief.stdout.ends_with(unreceived)
    (summary, missing) = brief.stdout.trim_suffix(unreceived).cut_text("Missing history:\n")
    expect summary.lines().map(without_line_numbers) == expected
    expect (missing is not none) == trial.is_missing_history()

    full = run_command("- {options}", input: input)
    expect full.stdout.cut_text("\nHazard ").0 == brief.stdout
    expect full.stdout.count("\nHazard ") == expected.size
    expect full.stdout.count("Never received:") == brief.stdout.count("Never received:")
    expect brief.exit_code == code and full.exit_code == code
  })
}
