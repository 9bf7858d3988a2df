// Helpers for the tests that run the real main on a simulated machine.
import server/scenarios { CommandResult }
import ../main

pub fn with_tool(scene: fn()) { scenarios.run(main.main, autostart: false, scene) }

pub fn printed(stdout: Str) -> CommandResult { CommandResult { stdout } }

pub fn complained(message: Str) -> CommandResult {
  CommandResult { exit_code: 1, stderr: "twindragon: {message}\n" }
}
