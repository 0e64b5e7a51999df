// The monitors' packets: how they're lost and repeated, and how `--trace` shows them.
import server/scenarios { run_command }
import ../main { expect_verdict, printed, with_tool }
import ./cells { handover, hasty_verdict }

test "a bad network changes the counts, and not the verdict" with scenarios {
  options = "--seed {each(-1, 2)} --loss {each(0, 90)} --duplicates {each(0, 100)}"
  with_tool(() => {
    ran = run_command("hasty {options}")
    expect_verdict(ran, 1, hasty_verdict)
    expect ran.stdout.ends_with(" 0 resends, 0 packets lost.\n") == options.contains("--loss 0")
    expect run_command("safe {options}").exit_code == 0
  })
}

test "a monitor that can't be reached leaves the verdict undecided" with scenarios {
  with_tool(() => {
    expect_verdict(
      run_command("safe --unplug right"),
      3,
      "UNDECIDED: the token can't get from clamp's monitor to right's.",
    )
    expect_verdict(
      run_command("hasty --loss 100"),
      3,
      "UNDECIDED: the token can't get from clamp's monitor to left's.",
    )
  })
}

test "a token for an unplugged monitor is lost once, and isn't sent again" with scenarios {
  with_tool(() => {
    expect run_command("- --unplug arm", input: handover) == printed(3, """
      UNDECIDED: the token can't get from clamp's monitor to arm's.
      Token: 1 pass, 0 resends, 1 packet lost.
      """)
  })
}

test "a trace shows a lost token being resent, and a repeated one being ignored" with scenarios {
  with_tool(() => expect_verdict(run_command("hasty --trace --loss 40 --seed 3"), 1, """
    tick 12: clamp -> left: token 1 [#1 #1 #1]
    tick 14: left -> clamp: got 1
    tick 48: left -> clamp: token 2 [#1 #1 #1]
    tick 51: clamp -> left: got 2
    tick 95: clamp -> left: token 3 [#2 #1 #1] (lost)
    tick 116: clamp -> left: token 3 [#2 #1 #1] again (lost)
    tick 137: clamp -> left: token 3 [#2 #1 #1] again
    tick 142: left -> clamp: got 3 (lost)
    tick 142: left -> right: token 4 [#2 #1 #1]
    tick 148: right -> left: got 4
    tick 158: clamp -> left: token 3 [#2 #1 #1] again
    tick 166: left -> clamp: got 3
    {hasty_verdict}
    """))
}

test "with hazard lines, each line of a trace begins with its hazard's name" with scenarios {
  with_tool(() => {
    traced = run_command("turns --trace").stdout
    trace = traced.strip_suffix(run_command("turns").stdout) else panic("the report comes last")
    var names = trace.lines().map(line => line.cut_text(": tick ").0)
    names.dedup()
    expect names == ["crash", "drop", "pinch"]
    expect run_command("hasty --trace --brief").stdout.starts_with("tick ")
  })
}

test "a brief trace has a whole run for each hazard, from its first condition's monitor"
    with scenarios {
  input = """
    watch a x
    watch b y
    hazard one: a x, b y
    hazard two: b y, a x
    a: on
    a: end
    b: on
    b: end
    """
  options = "--brief --trace --loss 40 --duplicates 30 --seed 3"
  with_tool(() => {
    expect run_command("- {options}", input: input) == printed(1, """
      one: tick 10: a -> b: token 1 [#1 #1] (lost)
      one: tick 31: a -> b: token 1 [#1 #1] again
      one: tick 38: b -> a: got 1 (duplicated)
      two: tick 12: b -> a: token 1 [#1 #1]
      two: tick 14: a -> b: got 1 (duplicated)
      one: POSSIBLE OVERLAP: a x #1 (from line 5), b y #1 (from line 7)
      two: POSSIBLE OVERLAP: b y #1 (from line 7), a x #1 (from line 5)
      """)
  })
}
