// The cells that tests of several subjects share.

pub const safe: Str = embed "../../examples/safe.cell"
pub const hasty: Str = embed "../../examples/hasty.cell"
pub const turns: Str = embed "../../examples/turns.cell"

pub const hasty_verdict = """
  POSSIBLE OVERLAP: no messages keep these apart.
    clamp open #2 (lines 11-12)
    left moving #1 (lines 24-26)
    right moving #1 (lines 30-32)
  They all hold at once if each controller gets this far and pauses:
    clamp after line 11
    left after line 25
    right after line 31
    plc after line 20
  """

// The clamp closes, and only then tells the arm to move.
pub const handover: Str = embed "../../examples/handover.cell"

// The arm has two conditions, and there are no messages.
pub const hot_arm = """
  watch arm moving
  watch door open
  watch arm hot
  arm: on hot
  arm: on moving
  arm: off moving
  arm: end
  door: on
  door: off
  door: end
  """

pub const hot_arm_summary = "all: POSSIBLE OVERLAP: arm moving #1 (lines 5-6), door open #1 (lines 8-9), arm hot #1 (from line 4)"

// The robots take turns, but the clamp never closes.
pub const open_clamp = """
  watch clamp open
  watch left moving
  watch right moving
  hazard crash: left moving, right moving
  hazard pinch-left: clamp open, left moving
  hazard pinch-right: right moving, clamp open
  clamp: on
  clamp: end
  left: on
  left: off
  left: send done to right
  left: end
  right: receive done from left
  right: on moving
  right: off moving
  right: end
  """

// Each controller finishes before the next begins, so every hazard is all clear.
pub const in_order = """
  watch clamp wide open
  watch left moving
  watch left gripper open
  watch right moving
  hazard pinch: clamp wide open, right moving
  hazard drop: left moving, left gripper open
  hazard crash: left moving, right moving
  clamp: on wide open
  clamp: off
  clamp: send closed to left
  clamp: end
  left: receive closed from clamp
  left: on gripper open
  left: off gripper open
  left: on moving
  left: off moving
  left: send go to right
  left: end
  right: receive go from left
  right: on
  right: end
  """
