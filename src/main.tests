// Runs the real main on a simulated machine, for the tests in end_to_end/.
import server/scenarios { CommandResult, run_command }

pub fn with_tool(scene: fn()) { scenarios.run(main, autostart: false, scene) }

pub fn survey_with(options: Str, log: Str) -> CommandResult {
  run_command("site - --now 2027-01-01T00:00:00Z {options}", input: log)
}

// Makes a test run once for each value of --format.
pub fn every_format() -> Text { each(Format.all).name }
