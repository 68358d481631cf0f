// These tests run the real server on a simulated network, disk and clock.
import json
import tasks
import server/scenarios { Reply, TestClient, anonymous, as_user }

with scenarios

const owner_token: Str = "the-owner's-token-for-tests"

fn with_server(scene: fn()) {
  scenarios.run(main, settings: ["OWNER_TOKEN={owner_token}"], scene)
}

fn owner() -> TestClient {
  as_user("owner").with_header("authorization", "Bearer {owner_token}")
}

fn invite(name: Str) -> TestClient {
  token = owner().post("/workers", json.object().put("name", name).finish()).text_at("token")
  as_user(name).with_header("authorization", "Bearer {token}")
}

// An order with a minimum of 4 samples.
fn order(width: Int, height: Int, budget: Int) -> Text {
  json.object()
    .put("scene", "teapot.scene")
    .put("width", width)
    .put("height", height)
    .put("budget", budget)
    .put("min_samples", 4)
    .finish()
}

test "only the owner posts a render" {
  with_server(() => {
    posted = owner().post("/renders", order(8, 8, 256))
    expect posted.status() == 201 and posted.text_at("order.scene") == "teapot.scene"
    expect anonymous().post("/renders", order(8, 8, 256)).status() == 401

    stranger = as_user("stranger").with_header("authorization", "Bearer [REDACTED]")
    expect stranger.post("/renders", order(8, 8, 256)).status() == 401
  })
}

test "an order needs a size in range, and a budget that covers the minimum" {
  with_server(() => {
    expect owner().post("/renders", order(0, 8, 256)).status() == 400
    expect owner().post("/renders", order(4097, 1, 100_000)).status() == 400
    expect owner().post("/renders", order(8, 8, 255)).text_at("error") == "budget_too_small"
  })
}

// Posts a render, and returns its path.
fn post_render(width: Int, height: Int, budget: Int) -> Text {
  "/renders/{owner().post("/renders", order(width, height, budget)).text_at("id")}"
}

test "a worker sees the renders, newest first, until its token is revoked" {
  with_server(() => {
    ann = invite("ann")
    (first, _) = (post_render(8, 8, 256), post_render(9, 8, 1000))
    expect ann.get(first).int_at("order.width") == 8
    expect ann.get("/renders").int_at("renders.0.order.width") == 9
    expect ann.get("/renders/unknown").status() == 404
    expect anonymous().get(first).status() == 401

    expect owner().delete("/workers/ann").status() == 204
    expect ann.get(first).status() == 401
    expect owner().delete("/workers/ann").status() == 404

    // The name can be given a new token, and the old one stays dead.
    expect invite("ann").get(first).status() == 200 and ann.get(first).status() == 401
  })
}

test "a worker can't do the owner's jobs" {
  with_server(() => {
    ann = invite("ann")
    expect ann.post("/renders", order(8, 8, 256)).status() == 403
    expect ann.post("/workers", `{"name":"bo"}`).status() == 403
    expect ann.delete("/workers/ann").status() == 403
    expect ann.get("/workers").status() == 403
    expect owner().get("/workers").json_at("workers") == `["ann"]`
  })
}

test "a worker's name is its own, and can't be the owner's" {
  with_server(() => {
    _ = invite("ann")
    expect owner().post("/workers", `{"name":"ann"}`).text_at("error") == "name_taken"
    expect owner().post("/workers", `{"name":"OWNER_TOKEN"}`).status() == 400
  })
}

fn take_claim(worker: TestClient, render: Str) -> Reply { worker.post("{render}/claims", "") }

test "each tile is first claimed whole, for its minimum, and by one worker" {
  with_server(() => {
    (ann, bo) = (invite("ann"), invite("bo"))
    render = post_render(40, 8, 3200)
    (first, second) = (take_claim(ann, render), take_claim(bo, render))
    expect first.json_at("rect") == `{"x":0,"y":0,"width":32,"height":8}`
    expect second.json_at("rect") == `{"x":32,"y":0,"width":8,"height":8}`
    expect first.int_at("samples") == 4 and first.text_at("scene") == "teapot.scene"
    expect take_claim(ann, render).text_at("error") == "wait"
    expect ann.get(render).text_at("status") == "rendering"
    expect take_claim(ann, "/renders/unknown").status() == 404
    expect take_claim(owner(), render).status() == 403
  })
}

test "workers who claim at the same time get different rectangles and seeds" {
  with_server(() => {
    workers = [invite("ann"), invite("bo"), invite("cy")]
    render = post_render(64, 1, 256)
    replies = simulate(only: [], () => tasks.map_index(3, i => take_claim(workers[i], render)))
    won = replies.filter(reply => reply.status() == 201)
    expect won.map(reply => reply.int_at("seed")).sorted() == [1, 2]
    expect won.map(reply => reply.int_at("rect.x")).sorted() == [0, 32]
  })
}

test "one worker can't hold more than 256 claims" {
  with_server(() => {
    ann = invite("ann")
    render = post_render(4096, 65, 2_000_000)
    for _ in 0..256 { expect take_claim(ann, render).status() == 201 }
    expect take_claim(ann, render).text_at("error") == "too_many_claims"
    expect take_claim(invite("bo"), render).status() == 201
  })
}
