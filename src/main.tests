// The tests in commands/ run the real main on a simulated machine. The scripts in test/ use the
// real kernel.
import server/scenarios

with scenarios

pub fn with_machine(scene: fn()) { scenarios.run(main, autostart: false, scene) }
