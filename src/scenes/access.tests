// Who may do what, and the workers' names and tokens.
import json
import server/access_test { Customer }
import server/request_search
import server/scenarios { anonymous, as_user }
import ../main { with_server }
import ./client {
  ask_to_renew, change, invite, owner, post_render, refusal, remove, take_claim, work_once,
}
import ./fixtures { plain_order }
import ./tracers { grainy }

with scenarios

test "only the owner posts a render" {
  with_server(() => {
    order = json.encode(plain_order(8, 8, 256))
    posted = owner().post("/renders", order)
    expect posted.status() == 201 and posted.text_at("order.scene") == "teapot.scene"
    expect anonymous().post("/renders", order).status() == 401

    stranger = as_user("stranger").with_header("authorization", "Bearer [REDACTED]")
    expect stranger.post("/renders", order).status() == 401
  })
}

test "a worker sees the renders, newest first, until its token is revoked" {
  with_server(() => {
    ann = invite("ann")
    (first, _) = (post_render(plain_order(8, 8, 256)), post_render(plain_order(9, 8, 1000)))
    expect ann.get(first).int_at("order.width") == 8
    expect ann.get("/renders").int_at("renders.0.order.width") == 9
    expect ann.get("/renders/unknown").status() == 404
    expect anonymous().get(first).status() == 401

    expect owner().delete("/workers/ann").status() == 204
    expect ann.get(first).status() == 401
    expect owner().delete("/workers/ann").status() == 404

    // The name can be given a new token, and the old one stays dead.
    expect invite("ann").get(first).status() == 200 and ann.get(first).status() == 401
  })
}

test "a worker can't do the owner's jobs" {
  with_server(() => {
    ann = invite("ann")
    expect ann.post("/renders", json.encode(plain_order(8, 8, 256))).status() == 403
    expect ann.post("/workers", `{"name":"bo"}`).status() == 403
    expect ann.delete("/workers/ann").status() == 403
    expect ann.get("/workers").status() == 403
    expect owner().get("/workers").json_at("workers") == `["ann"]`
  })
}

test "a worker's name is its own, and can't be the owner's" {
  with_server(() => {
    _ = invite("ann")
    expect refusal(owner().post("/workers", `{"name":"ann"}`)) == "409 name_taken"
    expect owner().post("/workers", `{"name":"OWNER_TOKEN"}`).status() == 400
  })
}

test "a worker's name has 1 to 40 letters, and no space" {
  with_server(() => {
    for (name, status) in [("a".repeat(40), 201), ("a".repeat(41), 400), ("", 400), ("a b", 400)] {
      expect owner().post("/workers", json.object().put("name", name).finish()).status() == status
    }
  })
}

// A worker with a result in, a claim still out, and a neighbor who has been removed.
fn set_up_friend(name: Str) -> Customer {
  (worker, spare) = (invite(name), invite("{name}-spare"))
  render = post_render(plain_order(2, 1, 1000))
  _ = work_once(spare, render, grainy)
  _ = work_once(worker, render, grainy)
  remove("{name}-spare", render)
  expect ask_to_renew(worker, take_claim(worker, render)).status() == 200
  change(render, owner().get(render).json_at("order"))
  Customer {
    people: [worker],
    staff: [owner()],
    staff_only: ["/workers/*", "POST /renders", "PATCH /renders/:id", "/renders/:id/workers/:name"],
  }
}

// All workers share the renders, so this tests the owner's routes and made-up tokens.
test "each route refuses those who may not use it" {
  set_time_limit(5m)
  access_test.run(with_server, set_up_friend, [:shared("/*")])
}

// The search can't make up a result that fits a claim. work.tests tries those against the rules.
test "no sequence of requests breaks a rule" (seed: request_search.Seed) {
  set_time_limit(5m)
  request_search.run(with_server, seed, set_up_friend)
}
