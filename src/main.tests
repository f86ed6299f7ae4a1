// A scene is a test that runs the real main on a simulated network, disk and clock. The scenes are
// in src/scenes/, and what they share is in src/scenes/helpers/.
import server/scenarios

with scenarios

// Runs `scenario` on a new router. Without `autostart`, it has to call `start` itself.
pub fn with_server(autostart: Bool = true, scenario: fn()) {
  scenarios.run(main, autostart, settings: ["--port", "8090"], scenario)
}
