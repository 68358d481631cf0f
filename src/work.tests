// Random histories of a render. histories/ has the World that they run in, and its checks.
import random
import ./histories/tracer { Patch, Patches, Tracer }
import ./histories/world { Friend, Step, World, open_claims, order }
import ./render { Changes }
import ./state { Claim }
import ./work/progress { progress }

type Steps = List<Step> where it.size <= 40

test "the totals are just the results that should count, and one good worker can always finish" (
  steps: Steps,
) {
  set_time_limit(120s)
  var world = World.new()
  for step in steps {
    world.step(step)
    world.check()
  }

  world.finish_removals()
  world.expire_all()
  while world.work("dee") {}
  world.check()
  expect progress(world.state, "r", world.render()) is :out_of_budget
  expect world.areas().all(each => each.status is not :short)
  expect world.render().counted > order.budget - 32 * 8
}

test "once the others are revoked, one good worker can finish without waiting for an expiry" (
  steps: Steps,
  last: Friend,
) {
  set_time_limit(120s)
  var world = World.new()
  for step in steps { world.step(step) }
  world.finish_removals()
  _ = world.hold(last.name)
  for friend in Friend.all { world.replace_token(friend.name) }
  world.check()

  while world.work("dee") {}
  expect progress(world.state, "r", world.render()) is :out_of_budget
  expect world.areas().all(each => each.status is not :short)
}

test "results give the same totals and areas in any order, however late they are" (
  steps: Steps,
  seed: u64,
) {
  set_time_limit(120s)
  var world = World.new()
  for step in steps { world.step(step) }

  // These claims overlap, and may add up to more than the budget.
  for _ in 0..3 {
    while world.hold("dee") {}
    world.expire_all()
  }

  var shuffled = copy world.made, rng = random.new(seed), other = copy world
  rng.shuffle(edit shuffled)
  world.send_all()
  for sent in shuffled { other.send(sent) }
  expect world.sheets() == other.sheets() and world.areas() == other.areas()
}

test "however many claims are out, none is for a noisy area while a far noisier one is held" (
  steps: Steps,
) {
  set_time_limit(120s)
  var world = World.new(budget: 35 * 8 * 1000)

  // The first claim goes late, and its renewal or its result may then cut across the areas.
  expect world.hold("ann")
  world.expire_all()
  for _ in 0..2 { expect world.work("dee") }
  for step in steps { world.step(step) }

  // `hold` checks each claim, and the refusal.
  while world.hold("dee") {}
}

test "whichever late claims are renewed, open ones stay apart, and every result still counts" (
  steps: Steps,
  seed: u64,
) {
  set_time_limit(120s)
  var world = World.new(), rng = random.new(seed)
  for step in steps { world.step(step) }
  world.finish_removals()

  // Some of these claims overlap, and the budget is spent while they're late.
  while world.hold("dee") {}
  world.expire_all()
  for _ in 0..rng.below(30) {
    _ = if rng.below(4) == 0 { world.hold("dee") } else { world.work("dee") }
  }

  var shuffled = copy world.made
  rng.shuffle(edit shuffled)
  for sent in shuffled { world.renew(sent, Moment.epoch()) }
  world.check()
  for sent in shuffled { world.send(sent) }
  world.check()
  expect world.render().reserved == 0
}

// The same steps, mixed with changes of the order, whose redrawing goes a tile at a time.
type Turn = step(Step) | change(Wish) | redraw_a_tile
data Wish { budget: u8?, min_samples: u8?, target_noise: u8? }

// The budgets cover any of the minimums. The targets finish none, some or all of what's noisy.
fn Wish.changes(self) -> Changes {
  Changes {
    budget: @budget.map(n => 35 * 8 * (8 + Int(n) % 24)),
    min_samples: @min_samples.map(n => 2 + Int(n) % 7),
    target_noise: @target_noise.map(n => [0.0, 1.0, 5.0, 255.0][Int(n) % 4]),
  }
}

type Turns = List<Turn> where it.size <= 40

test "however the order changes, no result is lost, and the areas end as the latest gives them" (
  first: Wish,
  turns: Turns,
) {
  set_time_limit(120s)
  var world = World.new()

  // So that there are finished areas and open claims for a change to disturb.
  for _ in 0..2 { expect world.work("ann") }
  for worker in ["bo", "cy"] { expect world.hold(worker) }
  for turn in [Turn.change(first)] + turns {
    match turn {
      :step(step) => world.step(step)
      :change(wish) => world.change(wish.changes())
      :redraw_a_tile => world.redraw_a_tile()
    }

    world.check()
  }

  world.send_all()
  world.finish_removals()
  world.finish_redrawing()
  expect not world.render().is_updating()
  world.check()

  while world.work("dee") {}
  world.check()
  expect progress(world.state, "r", world.render()) is not :rendering
  expect world.counts_in(order.whole()).all(count => count >= world.render().order.min_samples)
}

test "a claim on a tile that isn't redrawn yet can expire, or be renewed, answered, revoked or removed" {
  var world = World.new()
  world.change(Changes { target_noise: 5.0 })
  world.finish_redrawing()
  for _ in 0..2 { expect world.work("ann") }
  while world.hold("bo") {}
  held = world.made.find_last_where(sent => sent.answer.rect.tile() == 0) else panic("Bo has it")
  expect held >= 2 and world.areas().any(each => each.status is :finished)

  world.change(Changes { min_samples: 8 })
  world.step(
    each(
      Step.expire(u8(held)),
      :renew(u8(held)),
      :answer(u8(held)),
      :replace_token(:bo),
      :remove(:bo),
    )
  )
  world.finish_removals()
  expect world.render().is_updating()
  world.finish_redrawing()
  world.check_areas()
}

// A number picks a pixel that keeps just one sample of each claim.
type Drops = List<u16> where it.size <= 12

test "whichever pixels drop their samples, each gets its minimum and no more is overspent" (
  drops: Drops,
  spare: u8,
) {
  set_time_limit(120s)
  budget = order.minimum_cost() + Int(spare)
  patches = drops.map(pick => Patch {
    x: u8(Int(pick) % order.width),
    y: u8(Int(pick) / order.width % order.height),
    width: 0,
    height: 0,
    keeps: 0,
  })

  var world = World.new(budget: budget)
  world.checks_each_step = false
  world.tracer = Tracer { is_flat: true, patches }
  while world.hold("ann") {
    Claim { rect, batch, .. } = open_claims(world.state)[0]
    expect world.render().counted + batch * rect.pixel_count() <= budget
      or world.counts_in(rect).all(count => count + batch <= order.min_samples)
    world.answer_latest()
  }

  expect world.areas().all(each => each.status is :finished)
}

test "whichever pixels drop their samples, catching up is only for those far below their tile" (
  patches: Patches,
  starts_high: Bool,
) {
  set_time_limit(120s)

  // A first claim under the higher minimum leaves the rest of a tile far ahead of its bad pixels.
  var world = World.new(min_samples: if starts_high { 48 } else { 8 }, budget: 35 * 8 * 100)
  world.tracer = Tracer { patches }
  expect world.work("ann")
  world.change(Changes { min_samples: 8 })
  world.finish_redrawing()

  // `hold` checks each claim.
  while world.work("ann") {}
  world.check()
}

// Everything that can happen to a render without making a claim late or changing its order.
type TimelyStep = Step where it is not (:expire(_) | :replace_token(_))
type TimelySteps = List<TimelyStep> where it.size <= 40

// The render is new, or else has ended once and been given a higher minimum.
test "a budget that can pay for the minimum is never overspent, unless a claim goes late" (
  raise: u8?,
  spare: u16,
  patches: Patches,
  steps: TimelySteps,
) {
  set_time_limit(120s)
  var world = World.new(budget: 35 * 8 * 8), min_samples = order.min_samples
  world.checks_each_step = false
  if raise is some(by) {
    while world.work("dee") {}
    min_samples += 1 + Int(by) % 8
  }

  budget = world.stored().sum(total => max(total.count, min_samples)) + Int(spare) % 3000
  world.change(Changes { budget, min_samples })
  world.finish_redrawing()
  world.tracer = Tracer { patches }
  for step in steps {
    world.forget_answered()  // so that a number picks an open claim
    world.step(step)
    expect world.stored().sum(total => total.count) <= budget
  }

  world.finish_removals()
  world.send_all()
  while world.work("dee") {}
  expect world.stored().all(total => total.count >= min_samples)
  expect world.stored().sum(total => total.count) <= budget
}

test "a removal withdraws more claims than fit in one step" {
  var world = World.new()
  for _ in 0..40 {
    expect world.hold("ann")
    world.expire_all()
  }

  world.step(:remove(:ann))
  world.finish_removals()
  expect world.state.claims.size() == 0
}
