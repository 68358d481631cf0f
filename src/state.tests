// These tests break each rule in `State.rules` on purpose. The routes never do, so nothing else
// would notice if a rule were weakened or removed.
import ./work

const order = Order { scene: "s", width: 2, height: 1, budget: 1000, min_samples: 4 }

// Ann holds the claim with seed 1, on the render "r".
fn claimed() -> State {
  var state = State {}
  work.post(edit state, "r", order)
  _ = work.hand_out(edit state, "r", "ann", Moment.epoch())
  state
}

// Returns the name of the first rule that Ann would break by this edit, or "" if there's none.
fn broken_by(before: State, make_edit: fn(edit State)) -> Text {
  var after = copy before, tx = saved_state.fake_tx("ann", Moment.epoch())
  make_edit(edit after)
  saved_state.run_rules(before, after, edit tx)
  tx.broken_rule?.text() else ""
}

test "a worker can't let workers in, post a render or change an order" {
  expect broken_by(claimed(), _ => {}) == ""
  expect broken_by(claimed(), state => state.workers.put("bo", WorkerKey { hash: "h" }))
    .contains("lets workers in")
  expect broken_by(claimed(), state => work.post(edit state, "other", order))
    .contains("posts a render")
  expect broken_by(claimed(), state => {
    _ = state.renders.update("r", render => { render.order.min_samples = 2 })
  }).contains("order never changes")
}

test "a seed can't be handed out again, moved or given to someone else" {
  before = claimed()
  first = before.claims.get(1) else panic("Ann has a claim")
  var answered = copy before
  answered.claims.remove(1)
  expect broken_by(answered, state => state.claims.put(1, first)).contains("seed")
  expect broken_by(before, state => { state.last_seed = 0 }).contains("seed")
  expect broken_by(before, state => state.claims.put(2, first)).contains("seed")
  expect broken_by(before, state => state.claims.put(1, Claim { ..first, worker: "bo" }))
    .contains("seed")
}

test "the budget that's set aside has to match the open claims" {
  expect broken_by(claimed(), state => state.claims.remove(1)).contains("set aside")
}
