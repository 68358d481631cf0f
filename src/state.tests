// These tests break each rule in `State.rules` on purpose. The routes never do, so nothing else
// would notice if a rule were weakened or removed.
import ./area { Area }
import ./render { Changes }
import ./samples { tally_of }
import ./work/expiry
import ./work/handing_out
import ./work/merging { Answer }
import ./work/orders
import ./work/redrawing
import ./work/removal
import ./work/renewal

const order = Order { scene: "s", width: 2, height: 1, budget: 1000, min_samples: 4 }

// Ann holds the claim with seed 1, on the render "r".
fn claimed() -> State {
  var state = State {}
  state.workers.insert("ann", WorkerKey { hash: "ann's" })
  orders.post(edit state, "r", order)
  _ = handing_out.hand_out(edit state, "r", "ann", Moment.epoch())
  state
}

// Returns the name of the first rule that Ann would break by this edit, or "" if there's none.
fn broken_by(before: State, make_edit: fn(edit State), role: Int = worker_role) -> Text {
  var after = copy before, tx = saved_state.fake_tx("ann", Moment.epoch(), role)
  make_edit(edit after)
  saved_state.run_rules(before, after, edit tx)
  tx.broken_rule?.text() else ""
}

test "a worker can't let workers in, post a render or change an order" {
  expect broken_by(claimed(), _ => {}) == ""
  expect broken_by(claimed(), state => state.workers.put("bo", WorkerKey { hash: "h" }))
    .contains("lets workers in")
  expect broken_by(claimed(), state => orders.post(edit state, "other", order))
    .contains("posts a render")
  expect broken_by(claimed(), state => {
    _ = state.renders.update("r", render => { render.order.min_samples = 2 })
  }).contains("changes its order")
}

test "the owner can change a budget, but not the scene, the size or white, or delete the render" {
  expect broken_by(
    claimed(),
    state => reorder(edit state, Order { ..order, budget: 8 }),
    owner_role,
  ) == ""

  other = each(
    Order { ..order, scene: "t" },
    Order { ..order, width: 1 },
    Order { ..order, height: 2 },
    Order { ..order, white: 4096 },
  )
  expect broken_by(claimed(), state => reorder(edit state, other), owner_role)
    .contains("never change")
  expect broken_by(claimed(), state => state.renders.remove("r"), owner_role)
    .contains("never change")
}

fn reorder(edit state: State, wanted: Order) {
  _ = state.renders.update("r", render => { render.order = wanted })
}

test "a seed can't be handed out again, moved or given to someone else" {
  before = claimed()
  first = before.claims.get(1) else panic("Ann has a claim")
  var answered = copy before
  answered.claims.remove(1)
  expect broken_by(answered, state => state.claims.put(1, first)).contains("seed")
  expect broken_by(before, state => { state.last_seed = 0 }).contains("seed")
  expect broken_by(before, state => state.claims.put(2, first)).contains("seed")
  expect broken_by(before, state => state.claims.put(1, Claim { ..first, worker: "bo" }))
    .contains("seed")
}

test "the budget that's set aside has to match the open claims" {
  expect broken_by(claimed(), state => state.claims.remove(1)).contains("set aside")
}

// Ann answers her claim with this many samples for each pixel.
fn answer(edit state: State, count: Int) {
  pixels = List.filled(2, tally_of(List.filled(count, 500)))
  _ = merging.merge(edit state, "ann", Answer { seed: 1, rect: order.whole(), pixels })
}

test "a result can't be counted again, though the totals would still add up" {
  expect broken_by(claimed(), state => answer(edit state, 4)) == ""
  var before = claimed()
  answer(edit before, 4)
  twice = before.totals_of("r", 0).plus(before.totals_of("r", 0))
  expect broken_by(before, state => {
    state.totals.put(("r", 0), twice)
    state.shares.put(("r", "ann", 0), twice)
  }).contains("using up")
}

test "a late claim can't be dropped, unless it's answered or its worker is being removed" {
  var late = claimed()
  expiry.expire(edit late, 1)
  expect broken_by(late, state => state.claims.remove(1)).contains("a claim lasts")
  expect broken_by(late, state => answer(edit state, 1)) == ""

  removal.start_removal(edit late, "r", "ann", Moment.epoch())
  expect broken_by(late, state => state.claims.remove(1)) == ""
}

test "a token can't be revoked while its worker keeps an open claim" {
  expect broken_by(claimed(), state => state.workers.remove("ann"), owner_role)
    .contains("no open claim")

  var late = claimed()
  expiry.expire(edit late, 1)
  expect broken_by(late, state => state.workers.remove("ann"), owner_role) == ""
}

test "a worker with no token gets no claim, but one that an earlier release left it can expire" {
  var before = claimed()
  before.workers.remove("ann")
  expect broken_by(before, state => expiry.expire(edit state, 1)) == ""

  expiry.expire(edit before, 1)
  expect broken_by(before, state => {
    _ = handing_out.hand_out(edit state, "r", "ann", Moment.epoch())
  }).contains("with a token")

  expect broken_by(before, state => renewal.renew(edit state, "ann", 1, Moment.epoch()))
    .contains("with a token")
}

test "a worker can't renew another's claim, or bring its own expiry nearer" {
  var before = claimed()
  later = Moment.epoch() + 1s
  expect broken_by(before, state => renewal.renew(edit state, "ann", 1, later)) == ""
  expect broken_by(before, state => {
    _ = state.claims.update(1, row => {
      row.hold = row.hold.map(hold => Hold { ..hold, until: later })
    })
  }).contains("renews a claim")

  before.workers.insert("bo", WorkerKey { hash: "bo's" })
  expiry.expire(edit before, 1)
  bos = handing_out.hand_out(edit before, "r", "bo", Moment.epoch())
  for _ in 0..2 {
    expect broken_by(before, state => renewal.renew(edit state, "bo", bos, later))
      .contains("renews a claim")
    expiry.expire(edit before, bos)
  }
}

test "totals can't part from the shares" {
  expect broken_by(claimed(), state => {
    answer(edit state, 3)
    state.totals.remove(("r", 0))
  }).contains("sum of its workers' shares")

  stray = Sheet.of_result(order.whole(), [tally_of([1]), tally_of([2])])
  expect broken_by(claimed(), state => state.totals.put(("r", 0), stray))
    .contains("sum of its workers' shares")
}

test "an area that's one sample short can't be marked finished" {
  var before = claimed()
  answer(edit before, 3)
  expect broken_by(before, state => {
    _ = state.plans.update(("r", 0), plan => { plan.areas[0].status = :finished })
  }).contains("minimum")
}

test "a new minimum or target can't be saved without having every tile redrawn" {
  wanted = each(Order { ..order, min_samples: 5 }, Order { ..order, target_noise: 1.0 })
  var before = claimed()
  redraw = each(none, some(Redraw { next_tile: 1, due: Moment.epoch() }))
  _ = before.renders.update("r", render => { render.redraw = redraw })
  expect broken_by(before, state => reorder(edit state, wanted), owner_role)
    .contains("every tile redrawn")
}

fn end_redraw(edit state: State) {
  _ = state.renders.update("r", render => { render.redraw = none })
}

test "a redrawing can't pass over a finished area that lacks the new minimum, or lags" {
  var raised = claimed(), lagging = left_behind()
  answer(edit raised, 4)
  orders.change_order(edit raised, "r", Changes { min_samples: 5 }, Moment.epoch())
  orders.change_order(edit lagging, "r", Changes { min_samples: 3 }, Moment.epoch())
  for before in [raised, lagging] {
    expect broken_by(before, state => redrawing.continue_redraw(edit state, "r", Moment.epoch()))
      == ""
    expect broken_by(before, end_redraw).contains("finished too early")
  }
}

test "a tile that awaits its redrawing may keep a finished area, but can't be given one" {
  var before = left_behind()
  orders.change_order(edit before, "r", Changes { min_samples: 5 }, Moment.epoch())
  expect broken_by(before, state => expiry.expire(edit state, 1)) == ""

  _ = before.plans.update(("r", 0), plan => { plan.areas[0].status = :noisy })
  expect broken_by(before, state => {
    _ = state.plans.update(("r", 0), plan => { plan.areas[0].status = :finished })
  }).contains("minimum")
}

// One tile as an earlier release left it: all finished, although its pixels have 4 and 40 samples.
fn left_behind() -> State {
  var state = claimed()
  totals = Sheet.of_result(order.whole(), [4, 40].map(count => tally_of(List.filled(count, 500))))
  state.totals.put(("r", 0), totals)
  state.shares.put(("r", "ann", 0), totals)
  _ = state.plans.update(("r", 0), plan => {
    plan.areas = [Area { rect: order.whole(), status: :finished, fewest: 4, noise: 0.0 }]
  })

  state
}

test "an area under a quarter of its tile's average can't be marked finished" {
  var before = left_behind()
  _ = before.plans.update(("r", 0), plan => { plan.areas[0].status = :noisy })
  expect broken_by(before, state => {
    _ = state.plans.update(("r", 0), plan => { plan.areas[0].status = :finished })
  }).contains("a quarter")
}

test "a tile may keep the areas that an earlier release gave it, until its totals change" {
  expect broken_by(left_behind(), state => expiry.expire(edit state, 1)) == ""
  expect broken_by(left_behind(), state => {
    stale = state.plans.get(("r", 0))?.areas else panic("the tile has a plan")
    pixels = [tally_of([500]), tally_of([500, 500, 500, 500])]
    _ = merging.merge(edit state, "ann", Answer { seed: 1, rect: order.whole(), pixels })
    _ = state.plans.update(("r", 0), plan => { plan.areas = stale })
  }).contains("a quarter")
}

test "a worker can't start a removal, and nobody can undo one" {
  expect broken_by(
    claimed(),
    state => removal.start_removal(edit state, "r", "ann", Moment.epoch()),
  ).contains("starts a removal")

  var before = claimed()
  removal.start_removal(edit before, "r", "ann", Moment.epoch())
  expect broken_by(before, state => state.contributors.put(("r", "ann"), Contributor {}))
    .contains("final")
}

test "shares go only in a removal, which can't end while any are left" {
  var before = claimed()
  answer(edit before, 3)
  expect broken_by(before, state => {
    state.shares.remove(("r", "ann", 0))
    state.totals.remove(("r", 0))
  }).contains("a removal takes")

  removal.start_removal(edit before, "r", "ann", Moment.epoch())
  expect broken_by(
    before,
    state => removal.continue_removal(edit state, "r", "ann", Moment.epoch()),
  ) == ""
  expect broken_by(before, state => state.contributors.put(("r", "ann"), Contributor {
    standing: :removed,
  })).contains("a removal takes")
}

test "a worker who's being removed can't answer or renew, even before its claims are withdrawn" {
  var state = claimed()
  removal.start_removal(edit state, "r", "ann", Moment.epoch())
  expect answer(edit state, 4) fails error.Error { status: 403, .. }
  expect renewal.renew(edit state, "ann", 1, Moment.epoch()) fails error.Error { status: 403, .. }
}
