// Runs the real main on a simulated machine, for src/main.tests and the tests in this folder.
import server/scenarios { CommandResult, run_command, write_file }
import ../main

pub fn with_tool(scene: fn()) { scenarios.run(main.main, autostart: false, scene) }

pub fn run_on(table: [u8], arguments: Str) -> CommandResult {
  write_file("matchups.csv", table)
  run_command("matchups.csv {arguments}")
}

// Compares the whole report. In `report`, an arrow at the end of a line only shows the reader that
// the test is about that line.
pub fn expect_report(table: [u8], arguments: Str, report: Str) {
  expect run_on(table, arguments)
    == CommandResult { exit_code: 0, stdout: report.replace("  <--", "") }
}

// The report with no options, and the blank line that comes before any further section.
pub fn opening(table: [u8]) -> Text { run_on(table, "").stdout + "\n" }
