// The tests of the whole program are scenes, which run the real main on a simulated network, disk
// and clock. scenes/ has a file for each subject, and scenes/support/ has the helpers that they
// share. This one is here because no other file can see `main`.
import server/scenarios

pub fn run_main(arguments: [Str], autostart: Bool = true, scene: fn()) {
  scenarios.run(main, autostart: autostart, settings: arguments, scene)
}
