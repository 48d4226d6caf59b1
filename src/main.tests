// The tests of the whole program are in scenes/, with a file for each subject. Only this file can
// name main.
import server/scenarios

// Runs a scene on a simulated machine that has these files, and the real main.
pub fn on_machine(files: [(Str, [u8])], scene: fn()) {
  scenarios.run(main, autostart: false, files: files, () => scene())
}
