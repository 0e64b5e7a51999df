// README.md's examples run as they're shown.
import server/scenarios { run_command }
import ../main { with_tool }
import ./cells { handover }

const readme: Str = embed "../../README.md"

// Whether the text is one whole indented block of the README.
fn is_shown(text: Str) -> Bool {
  block = text.lines().map(line => "    {line}\n").join("")
  readme.contains("\n\n{block}\n")
}

test "the README shows its first cell whole, and what its examples print" with scenarios {
  expect is_shown(handover)
  with_tool(() => {
    expect is_shown(run_command("-", input: handover).stdout)
    expect is_shown(run_command("turns --brief").stdout)
  })
}
