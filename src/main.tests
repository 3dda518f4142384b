// Starts the real server on a simulated network, disk and clock, for the tests in scenes/. That
// folder has a file for each topic. A test there begins on empty data, and most then set up one of
// the sites in scenes/sites/. What several topics send and read is in scenes/helpers/.
import server/scenarios

pub fn with_server(scene: fn()) { with_server_on([], scene) }

pub fn with_server_on(files: [(Str, [u8])], scene: fn()) {
  tokens = [
    "FEED_TOKENS=feed:token-of-the-feed",
    "EDITOR_TOKENS=editor:token-of-the-editor",
    "PUBLISHER_TOKENS=publisher:token-of-the-publisher",
  ]

  scenarios.run(main, settings: tokens, files: files, scene)
}
