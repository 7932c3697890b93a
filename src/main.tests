// Lends `main`, which no other file's tests can see, to the scenes. Those are in scenes/, with a
// file for each subject, and the helpers that they share are in scene.tests.
import server/scenarios

pub fn run_scene(settings: [Str], files: [(Str, [u8])], scenario: fn()) {
  scenarios.run(main, settings: settings, files: files, scenario)
}
