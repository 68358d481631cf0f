// Runs the real server on a simulated network, disk and clock, for the tests in scenes/.
import server/scenarios

pub const owner_token: Str = "the-owner's-token-for-tests"

pub fn with_server(scene: fn()) {
  scenarios.run(main, settings: ["OWNER_TOKEN={owner_token}"], scene)
}
