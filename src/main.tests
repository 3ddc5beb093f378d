// The tests in scenes/ and model/ run the real server through this, on a simulated network, disk
// and clock.
import server/scenarios

pub fn with_server(scene: fn()) {
  settings = ["REGISTRAR_NAME=registrar", "REGISTRAR_PASSWORD=registrar password"]
  scenarios.run(main, settings: settings, scene)
}
