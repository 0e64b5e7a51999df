// Helpers that run the real main on a simulated machine. The tests that use them are in command/,
// with a file for each subject.
import server/scenarios { CommandResult }
import ./command/cells { hasty, safe, turns }

pub fn with_tool(scene: fn()) {
  scenarios.run(
    main,
    autostart: false,
    files: [("safe", safe), ("hasty", hasty), ("turns", turns)],
    scene,
  )
}

// Expects this code and this output, up to the last line's counts, which depend on the seed.
pub fn expect_verdict(ran: CommandResult, code: Int, verdict: Str) {
  expect ran.stdout.cut_text("\nToken: ").0 == verdict
  expect ran.exit_code == code and ran.stderr == ""
}

pub fn printed(exit_code: Int, lines: Str) -> CommandResult {
  CommandResult { exit_code, stdout: "{lines}\n" }
}

pub fn refusal(message: Str) -> CommandResult {
  CommandResult { exit_code: 2, stderr: "overlap: {message}\n" }
}
