// Helpers for the tests in command/, which run the real main on a simulated machine, with the real
// Python.
import server/scenarios { CommandResult, write_file }
import ./samples { fixed_priority, round_robin }

pub fn with_tool(scene: fn()) {
  scenarios.run(main, autostart: false, () => {
    write_file("good.py", round_robin)
    write_file("unfair.py", fixed_priority)
    scene()
  })
}

pub fn refusal(message: Str) -> CommandResult {
  CommandResult { exit_code: 2, stderr: "bus-audit: {message}\n" }
}

// What an audit that shrinks gives, if this is its report.
pub fn failure(stdout: Str) -> CommandResult {
  [place] = stdout.lines().filter_map(line => line.strip_prefix("# Found in ")) else panic("where?")
  stderr = "# The model disagrees in {place} Shrinking now; --effort 0 skips that.\n"
  CommandResult { exit_code: 1, stdout, stderr }
}
