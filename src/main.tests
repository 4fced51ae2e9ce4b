// Runs the real main on a simulated machine, for options.tests, report.tests and predictions.tests.
import server/scenarios { CommandResult, run_command }

pub fn with_tool(scene: fn()) {
  scenarios.run(
    main,
    autostart: false,
    files: [("terms", "1, -1/2, 1/4,\n-1/8 1/16\n-1/32\n")],
    scene,
  )
}

pub fn printed(exit_code: u8, text: Str) -> CommandResult {
  CommandResult { exit_code, stdout: "{text}\n" }
}

pub fn refusal(message: Str) -> CommandResult {
  CommandResult { exit_code: 2, stderr: "findrule: {message}\n" }
}

// The exit code, and the lines that follow the report.
pub fn later_lines(command: Str) -> (Int, Text) {
  result = run_command(command)
  (result.exit_code, result.stdout.lines().filter(line => line.starts_with("a(")).join("\n"))
}
