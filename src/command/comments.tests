// What is a comment, and what a comment may not hide.
import server/scenarios { run_command }
import ../main { printed, refusal, with_tool }

test "a comment may fill its line, or follow a `#` that stands alone" with scenarios {
  input = """
    #cell #4
    watch a x # axis #1
    watch b y\t#\tdoor
    a: on #
    a: off
      #a: on
    a: send go to b
    a: end
    b: receive go from a # or go#2
    b: on
    b: end
    """
  file = each("", "\u{feff}") + input.replace("\n", each("\n", "\r\n"))
  with_tool(() => expect run_command("- --brief", input: file) == printed(0, "all: ALL CLEAR"))
}

const comment_advice = "a word can't contain `#`; for a comment, begin the line with `#` or put a space on each side of it"

test "a `#` in a label doesn't cut off the receive's sender" with scenarios {
  input = """
    watch a x
    watch b y
    relay c
    a: on
    a: off
    a: send go to b
    a: end
    b: receive go#2 from c
    b: on
    b: end
    c: end
    """
  with_tool(() => {
    expect run_command("- --brief", input: input) == refusal("line 8: {comment_advice}")
  })
}

test "a `#` in a condition doesn't cut off the rest of its hazard" with scenarios {
  input = """
    watch door open
    watch arm axis
    hazard h: arm axis #1 moving, door open
    arm: on
    arm: off
    arm: send parked to door
    arm: end
    door: receive parked from arm
    door: on
    door: end
    """
  with_tool(() => {
    expect run_command("- --brief", input: input) == refusal("line 3: {comment_advice}")
  })
}

test "events that follow a comment and a lone CR aren't dropped" with scenarios {
  input = "watch clamp open\nwatch arm moving\narm: on\narm: end\n"
    + "# Reload.\rclamp: on\rclamp: off\nclamp: end\n"
  with_tool(() => {
    expect run_command("-", input: input)
      == refusal("line 5: this has a line break that isn't LF or CR LF")
  })
}

const two_cycles = """
  watch a x
  watch b y
  a: on
  a: off
  a: send go to b
  # cycle 2
  a: on
  a: off
  a: end
  b: receive go
  b: on
  b: end
  """

test "damage that begins in a comment can't erase the events after it" with scenarios {
  (before, some(after)) = two_cycles.cut_text("cycle 2\na: on\na: off") else panic("it's there")
  damaged = concat([before, List.filled(20, each(u8(0), u8(255))), after])
  with_tool(() => {
    expect run_command("- --brief", input: two_cycles).exit_code == 1
    scenarios.write_file("damaged", damaged)
    expect run_command("damaged --brief")
      == refusal("line 6: this has a zero byte or a byte of 255, so damage may have erased events")
  })
}

test "damage is reported before a misplaced `#` on the same line" with scenarios {
  with_tool(() => {
    expect run_command("-", input: "watch a x\na: on#1 \u{0}\na: end\n")
      == refusal("line 2: this has a zero byte or a byte of 255, so damage may have erased events")
  })
}
