// Random histories of a render. histories/ has the World that they run in, and its checks.
import error
import random
import ./area { Area }
import ./histories/tracer { Patch, Patches, Tracer }
import ./histories/world { Friend, Step, World, open_claims, order }
import ./rect { Rect }
import ./render { Changes, Order }
import ./samples { tally_of }
import ./schedule { Plan }
import ./sheet { Sheet }
import ./state { Claim, State }
import ./work/handing_out { hand_out }
import ./work/orders { post }
import ./work/progress { progress }

// The same steps, mixed with changes of the order, whose redrawing goes a tile at a time.
type Turn = step(Step) | change(Wish) | redraw_a_tile
data Wish { budget: u8?, min_samples: u8?, target_noise: u8? }

type Steps = List<Step> where it.size <= 40

test "the totals are just the results that should count, and one good worker can always finish" (
  steps: Steps,
) {
  set_time_limit(120s)
  var world = World.new()
  for step in steps {
    world.step(step)
    world.check()
  }

  world.finish_removals()
  world.expire_all()
  while world.work("dee") {}
  world.check()
  expect progress(world.state, "r", world.render()) is :out_of_budget
  expect world.areas().all(each => each.status is not :short)
  expect world.render().counted > order.budget - 32 * 8
}

test "once the others are revoked, one good worker can finish without waiting for an expiry" (
  steps: Steps,
  last: Friend,
) {
  set_time_limit(120s)
  var world = World.new()
  for step in steps { world.step(step) }
  world.finish_removals()
  _ = world.hold(last.name)
  for friend in Friend.all { world.replace_token(friend.name) }
  world.check()

  while world.work("dee") {}
  expect progress(world.state, "r", world.render()) is :out_of_budget
  expect world.areas().all(each => each.status is not :short)
}

test "results give the same totals and areas in any order, however late they are" (
  steps: Steps,
  seed: u64,
) {
  set_time_limit(120s)
  var world = World.new()
  for step in steps { world.step(step) }

  // These claims overlap, and may add up to more than the budget.
  for _ in 0..3 {
    while world.hold("dee") {}
    world.expire_all()
  }

  var shuffled = copy world.made, rng = random.new(seed), other = copy world
  rng.shuffle(edit shuffled)
  world.send_all()
  for sent in shuffled { other.send(sent) }
  expect world.sheets() == other.sheets() and world.areas() == other.areas()
}

test "however many claims are out, none is for a noisy area while a far noisier one is held" (
  steps: Steps,
) {
  set_time_limit(120s)
  var world = World.new(budget: 35 * 8 * 1000)

  // The first claim goes late, and its renewal or its result may then cut across the areas.
  expect world.hold("ann")
  world.expire_all()
  for _ in 0..2 { expect world.work("dee") }
  for step in steps { world.step(step) }

  // `hold` checks each claim, and the refusal.
  while world.hold("dee") {}
}

test "whichever late claims are renewed, open ones stay apart, and every result still counts" (
  steps: Steps,
  seed: u64,
) {
  set_time_limit(120s)
  var world = World.new(), rng = random.new(seed)
  for step in steps { world.step(step) }
  world.finish_removals()

  // Some of these claims overlap, and the budget is spent while they're late.
  while world.hold("dee") {}
  world.expire_all()
  for _ in 0..rng.below(30) {
    _ = if rng.below(4) == 0 { world.hold("dee") } else { world.work("dee") }
  }

  var shuffled = copy world.made
  rng.shuffle(edit shuffled)
  for sent in shuffled { world.renew(sent, Moment.epoch()) }
  world.check()
  for sent in shuffled { world.send(sent) }
  world.check()
  expect world.render().reserved == 0
}

// The budgets cover any of the minimums. The targets finish none, some or all of what's noisy.
fn Wish.changes(self) -> Changes {
  Changes {
    budget: @budget.map(n => 35 * 8 * (8 + Int(n) % 24)),
    min_samples: @min_samples.map(n => 2 + Int(n) % 7),
    target_noise: @target_noise.map(n => [0.0, 1.0, 5.0, 255.0][Int(n) % 4]),
  }
}

type Turns = List<Turn> where it.size <= 40

test "however the order changes, no result is lost, and the areas end as the latest gives them" (
  first: Wish,
  turns: Turns,
) {
  set_time_limit(120s)
  var world = World.new()

  // So that there are finished areas and open claims for a change to disturb.
  for _ in 0..2 { expect world.work("ann") }
  for worker in ["bo", "cy"] { expect world.hold(worker) }
  for turn in [Turn.change(first)] + turns {
    match turn {
      :step(step) => world.step(step)
      :change(wish) => world.change(wish.changes())
      :redraw_a_tile => world.redraw_a_tile()
    }

    world.check()
  }

  world.send_all()
  world.finish_removals()
  world.finish_redrawing()
  expect not world.render().is_updating()
  world.check()

  while world.work("dee") {}
  world.check()
  expect progress(world.state, "r", world.render()) is not :rendering
  expect world.counts_in(order.whole()).all(count => count >= world.render().order.min_samples)
}

test "a claim on a tile that isn't redrawn yet can expire, or be renewed, answered, revoked or removed" {
  var world = World.new()
  world.change(Changes { target_noise: 5.0 })
  world.finish_redrawing()
  for _ in 0..2 { expect world.work("ann") }
  while world.hold("bo") {}
  held = world.made.find_last_where(sent => sent.answer.rect.tile() == 0) else panic("Bo has it")
  expect held >= 2 and world.areas().any(each => each.status is :finished)

  world.change(Changes { min_samples: 8 })
  world.step(
    each(
      Step.expire(u8(held)),
      :renew(u8(held)),
      :answer(u8(held)),
      :replace_token(:bo),
      :remove(:bo),
    )
  )
  world.finish_removals()
  expect world.render().is_updating()
  world.finish_redrawing()
  world.check_areas()
}

// A number picks a pixel that keeps just one sample of each claim.
type Drops = List<u16> where it.size <= 12

// A slow test gets only 200 inputs, so each input here has several histories.
test "whichever pixels drop their samples, each gets its minimum and no more is overspent" (
  histories: [(Drops, u8); 17],
) {
  set_time_limit(120s)
  for (drops, spare) in histories { finish_on_a_tight_budget(drops, spare) }
}

fn finish_on_a_tight_budget(drops: Drops, spare: u8) {
  budget = order.minimum_cost() + Int(spare)
  patches = drops.map(pick => Patch {
    x: u8(Int(pick) % order.width),
    y: u8(Int(pick) / order.width % order.height),
    width: 0,
    height: 0,
    keeps: 0,
  })

  var world = World.new(budget: budget)
  world.tracer = Tracer { is_flat: true, patches }
  while world.hold("ann") {
    Claim { rect, batch, .. } = open_claims(world.state)[0]
    expect world.render().counted + batch * rect.pixel_count() <= budget
      or world.counts_in(rect).all(count => count + batch <= order.min_samples)
    world.answer_latest()
  }

  expect world.areas().all(each => each.status is :finished)
}

test "whichever pixels drop their samples, catching up is only for those far below their tile" (
  patches: Patches,
  starts_high: Bool,
) {
  set_time_limit(120s)

  // A first claim under the higher minimum leaves the rest of a tile far ahead of its bad pixels.
  var world = World.new(min_samples: if starts_high { 48 } else { 8 }, budget: 35 * 8 * 100)
  world.tracer = Tracer { patches }
  expect world.work("ann")
  world.change(Changes { min_samples: 8 })
  world.finish_redrawing()

  // `hold` checks each claim.
  while world.work("ann") {}
  world.check()
}

// Everything that can happen to a render without making a claim late or changing its order.
type TimelyStep = Step where it is not (:expire(_) | :replace_token(_))
type TimelySteps = List<TimelyStep> where it.size <= 40

test "a budget that can pay for the minimum is never overspent, unless a claim goes late" (
  histories: [(u8?, u16, Patches, TimelySteps); 6],
) {
  set_time_limit(120s)
  for (raise, spare, patches, steps) in histories { stay_in_budget(raise, spare, patches, steps) }
}

// The render is new, or else has ended once and been given a higher minimum.
fn stay_in_budget(raise: u8?, spare: u16, patches: Patches, steps: TimelySteps) {
  var world = World.new(budget: 35 * 8 * 8), min_samples = order.min_samples
  if raise is some(by) {
    while world.work("dee") {}
    min_samples += 1 + Int(by) % 8
  }

  budget = world.stored().sum(total => max(total.count, min_samples)) + Int(spare) % 3000
  world.change(Changes { budget, min_samples })
  world.finish_redrawing()
  world.tracer = Tracer { patches }
  for step in steps {
    world.forget_answered()  // so that a number picks an open claim
    world.step(step)
    expect world.stored().sum(total => total.count) <= budget
  }

  world.finish_removals()
  world.send_all()
  while world.work("dee") {}
  expect world.stored().all(total => total.count >= min_samples)
  expect world.stored().sum(total => total.count) <= budget
}

test "short, behind and noisy areas keep their order across tiles" {
  var state = State {}
  wide = Order { ..order, width: 5 * 32, budget: 1_000_000 }
  post(edit state, "r", wide)
  kinds: List<(area.Status, Int, F64)> = [
    (:noisy, 4, 127.5),
    (:behind, 9, 50.0),
    (:finished, 4, 0.0),
    (:behind, 8, 0.0),
  ]
  for tile, (status, fewest, noise) in kinds {
    whole = rect.tile_rect(tile, wide.whole())
    state.plans.put(("r", tile), Plan { areas: [Area { rect: whole, status, fewest, noise }] })
    if status is :behind {
      counts = [fewest] + List.filled(whole.pixel_count() - 1, 100)
      pixels = counts.map(count => tally_of(List.filled(count, 1000)))
      state.totals.put(("r", tile), Sheet.of_result(whole, pixels))
    }
  }

  for _ in 0..4 { _ = hand_out(edit state, "r", "ann", Moment.epoch()) }
  expect state.claims.all().values().map(each => each.rect.tile()) == [4, 3, 1, 0]
}

// Whether Bo gets the second tile while Ann holds a corner of the first. Each is one area, whose
// status and noise may have changed since she claimed it.
fn goes_out_beside(held: area.Status, held_noise: F64, next: area.Status, next_noise: F64) -> Bool {
  var state = State {}
  post(edit state, "r", Order { ..order, budget: 1_000_000 })
  corner = Rect { x: 0, y: 0, width: 1, height: 1 }
  for tile, (status, noise) in [(held, held_noise), (next, next_noise)] {
    whole = rect.tile_rect(tile, order.whole())
    fewest = if status is :short { 3 } else { 4 }
    counts = [fewest] + List.filled(whole.pixel_count() - 1, 100)
    pixels = counts.map(count => tally_of(List.filled(count, 1000)))
    state.totals.put(("r", tile), Sheet.of_result(whole, pixels))
    state.plans.put(("r", tile), Plan {
      areas: [Area { rect: whole, status, fewest, noise }],
      claimed: if tile == 0 { [corner] } else { [] },
      lacking: 4 - fewest,
    })
  }

  _ = hand_out(edit state, "r", "bo", Moment.epoch()) catch error.Error { status: 409, .. } {
    return false
  }

  true
}

test goes_out_beside {
  :noisy, 12.0, :noisy, 3.0            => true  // That's exactly four times.
  :noisy, 12.000000000001, :noisy, 3.0 => false
  :noisy, 5e-11, :noisy, 1e-11         => false
  :noisy, 99.0, :behind, 1.0           => true
  :noisy, 99.0, :short, 1.0            => true
  :behind, 99.0, :noisy, 1.0           => true
  :finished, 99.0, :noisy, 1.0         => true
}

test "a removal withdraws more claims than fit in one step" {
  var world = World.new()
  for _ in 0..40 {
    expect world.hold("ann")
    world.expire_all()
  }

  world.step(:remove(:ann))
  world.finish_removals()
  expect world.state.claims.size() == 0
}
