// These tests run the real main on a simulated machine.
import server/scenarios { CommandResult, run_command }

fn with_tool(scene: fn()) { scenarios.run(main, autostart: false, scene) }

test "prints the starting shape" with scenarios {
  with_tool(() => {
    expect run_command("--cells 8") == CommandResult { stdout: "[0, 0, 0, 1, 1, 1, 0, 0]\n" }
  })
}
