// What the tests of the whole command share. Those are in command_tests/, by subject.
import server/scenarios { run_command }

const test_files = embed "command_tests/files/"
const examples = embed "../examples/"

// Runs the scene on a machine that has the tool, and those files. No test overwrites one of them.
pub fn with_tool(scene: fn()) {
  scenarios.run(main, autostart: false, files: test_files[..] + examples, scene)
}

// Checks that the command exits with 2 and prints no report, and returns the reason that it gives.
pub fn refusal(command: Str) -> Text {
  result = run_command(command)
  expect result.exit_code == 2 and result.stdout.is_empty()
  expect result.stderr.starts_with("shadow: ") and result.stderr.ends_with("\n")
  result.stderr.trim_prefix("shadow: ").trim_suffix("\n")
}

// With no jitter, every message takes just the latency, so the times can be worked out by hand.
pub const echo = "echo.asm --input echo.in --latency 10us --jitter 0s"
pub const sum = "sum.asm --input sum.in --jitter 0s"
