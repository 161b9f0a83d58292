// A scene is a test that runs the real server on a simulated network, disk and clock. They're in
// scenes/, with a file for each subject, and start the server through these functions. The helpers
// that they share are in its clients.tests, samples.tests and slow_cache.tests.
import server/scenarios

pub fn with_server(scene: fn()) { scenarios.run(main, scene) }

// Without `autostart`, the scene starts the server itself.
pub fn with_settings(settings: [Str], autostart: Bool = true, scene: fn()) {
  scenarios.run(main, autostart, settings, scene)
}
