// These tests run the real server on a simulated network, disk and clock.
import json
import server/scenarios { TestClient, anonymous, as_user }

with scenarios

const owner_token: Str = "the-owner's-token-for-tests"

fn with_server(scene: fn()) {
  scenarios.run(main, settings: ["OWNER_TOKEN={owner_token}"], scene)
}

fn owner() -> TestClient {
  as_user("owner").with_header("authorization", "Bearer {owner_token}")
}

// An order with a minimum of 4 samples.
fn order(width: Int, height: Int, budget: Int) -> Text {
  json.object()
    .put("scene", "teapot.scene")
    .put("width", width)
    .put("height", height)
    .put("budget", budget)
    .put("min_samples", 4)
    .finish()
}

test "only the owner posts a render" {
  with_server(() => {
    posted = owner().post("/renders", order(8, 8, 256))
    expect posted.status() == 201 and posted.text_at("order.scene") == "teapot.scene"
    expect anonymous().post("/renders", order(8, 8, 256)).status() == 401

    stranger = as_user("stranger").with_header("authorization", "Bearer [REDACTED]")
    expect stranger.post("/renders", order(8, 8, 256)).status() == 401
  })
}

test "an order needs a size in range, and a budget that covers the minimum" {
  with_server(() => {
    expect owner().post("/renders", order(0, 8, 256)).status() == 400
    expect owner().post("/renders", order(4097, 1, 100_000)).status() == 400
    expect owner().post("/renders", order(8, 8, 255)).text_at("error") == "budget_too_small"
  })
}
