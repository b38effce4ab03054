// A scene runs the real main against fake feeds and a fake office, on a simulated machine. The
// scenes are in src/scenes/, a file for each subject, and the steps they share are in its
// rig.tests.
import server/scenarios { peer_address }
import ./scenes/rig { open_feeds }

with scenarios

pub fn on_rig(settings: [Str] = [], scene: fn()) {
  scenarios.run(main, autostart: false, settings: settings, () => {
    _ = peer_address("office")
    open_feeds()
    scene()
  })
}
