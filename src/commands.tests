// Helpers for the tests that run the real main on a simulated machine. Such a test has to say
// `with scenarios`.
import server/scenarios { CommandResult, run_command }
import ./main as tool

// Runs one command on a new machine, whose disk has these files.
pub fn run_tool(arguments: Str, input: Str = "", files: [(Str, [u8])] = []) -> CommandResult {
  var result = CommandResult {}
  scenarios.run(tool.main, autostart: false, files: files, () => {
    result = run_command(arguments, input: input)
  })

  result
}

// `run` prints exactly this report for the scenario, and no error.
pub fn expect_report(scenario: Str, report: Str, exit_code: u8 = 0) {
  expect run_tool("run", scenario) == CommandResult { exit_code, stdout: report }
}
