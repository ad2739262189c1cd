// Runs the real main on a simulated machine, for main.tests and the other tests in this folder.
import server/scenarios { CommandResult, run_command }
import ../main

pub fn with_tool(steps: fn()) { scenarios.run(main.main, autostart: false, files: [], steps) }

// Gives the scene to the command, and compares all that it prints.
pub fn expect_report(input: Str, stdout: Str, exit_code: Int) {
  with_tool(() => {
    expect run_command("", input: input) == CommandResult { exit_code, stdout }
  })
}

pub fn refusal(message: Str) -> CommandResult {
  CommandResult { exit_code: 2, stderr: "tilt-focus: {message}\n" }
}

pub fn expect_refusal(input: Str, message: Str) {
  with_tool(() => { expect run_command("", input: input) == refusal(message) })
}
