// The helpers for the tests in command/, which run the real main on a simulated machine.
import server/scenarios { CommandResult, run_command }

pub fn with_tool(scene: fn()) { scenarios.run(main, autostart: false, scene) }

// Returns what's printed for a list, which has to get a layout.
pub fn output_of(args: Str, list: Str) -> Text {
  outcome = run_command(args, input: list)
  expect outcome.exit_code == 0
  outcome.stdout
}

// Returns the headings of layouts and pages, the photos' rows and the leftover margins, with single
// spaces.
pub fn rows_of(args: Str, list: Str) -> List<Text> {
  output = output_of(args, list)
  rows = output.lines().filter(line => line.get(0) is some('=' | 'P' | '1'..='9' | 'L'))
  rows.map(row => row.words().list().join(" "))
}

pub fn expect_refused(args: Str, list: Str, message: Str, exit_code: u8 = 2) {
  expect run_command(args, input: list) == CommandResult { exit_code, stderr: "album: {message}\n" }
}
