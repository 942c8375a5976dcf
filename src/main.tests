// The tests of the whole command are in src/command. They reach main through this.
import server/scenarios

pub fn with_tool(scene: fn()) { scenarios.run(main, autostart: false, scene) }
