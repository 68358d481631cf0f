// Random histories of a render, checked against a plain list of the results that should count.
import error
import random
import server/saved_state
import ./area { Area }
import ./rect { Rect }
import ./render { Changes, Order }
import ./samples { tally_of }
import ./schedule { Plan }
import ./sheet { Sheet }
import ./state { Claim, Hold, Render, State, WorkerKey, owner_role }
import ./tally { Tally }
import ./work/expiry { expire }
import ./work/handing_out { hand_out }
import ./work/merging { Answer, merge }
import ./work/orders { change_order, post }
import ./work/progress { progress }
import ./work/redrawing { redraw_next_tile }
import ./work/removal { continue_removal, start_removal }
import ./work/renewal { renew }
import ./work/revoking { revoke }

// Two tiles, of which the first can be divided twice.
const order = Order { scene: "s", width: 35, height: 8, budget: 35 * 8 * 24, min_samples: 4 }

type Friend = ann | bo | cy

// A number picks one of the claims made so far, whether or not it has been answered.
type Step =
  | work(Friend)
  | hold(Friend)
  | answer(u8)
  | expire(u8)
  | renew(u8)
  | remove(Friend)
  | go_on_removing
  | replace_token(Friend)

// The same steps, mixed with changes of the order, whose redrawing goes a tile at a time.
type Turn = step(Step) | change(Wish) | redraw_a_tile
data Wish { budget: u8?, min_samples: u8?, target_noise: u8? }

data Sent { worker: Text, answer: Answer }

type World {
  state: State,
  tracer: Tracer = Tracer {},
  made: List<Sent> = [],  // the answer to each claim, sent or not
  accepted: List<Sent> = [],
  barred: Set<Text> = Set(),
}

fn World.new(min_samples: Int = order.min_samples, budget: Int = order.budget) -> World {
  var state = State {}
  post(edit state, "r", Order { ..order, min_samples, budget })
  for name in ["ann", "bo", "cy", "dee"] { state.workers.insert(name, WorkerKey { hash: name }) }
  World { state }
}

// Up to 6 by 6 pixels that keep at most 1 to 3 samples of each claim.
data Patch { x: u8, y: u8, width: u8, height: u8, keeps: u8 }
type Patches = List<Patch> where it.size <= 4

fn Patch.rect(self) -> Rect {
  Rect {
    x: Int(@x) % order.width,
    y: Int(@y) % order.height,
    width: 1 + Int(@width) % 6,
    height: 1 + Int(@height) % 6,
  }
}

fn Patch.drop_samples(self, edit answer: Answer) {
  (rect, keeps) = (answer.rect, 1 + Int(@keeps) % 3)
  for at, edit pixel in answer.pixels {
    if @rect().has(rect.x + at % rect.width, rect.y + at / rect.width) and pixel.count > keeps {
      pixel = tally_of(List.filled(keeps, 1000))
    }
  }
}

// How the workers answer. Some parts are smooth and some are noisy, and now and then a pixel drops
// a sample. If it `is_flat`, all is smooth, and only the patches drop any.
data Tracer { is_flat: Bool = false, patches: List<Patch> = [] }

fn Tracer.answer(self, seed: Int, taken: Claim) -> Answer {
  var rng = random.new(u64(seed))
  pixels = List.filled_by(taken.rect.pixel_count(), at => {
    x = taken.rect.x + at % taken.rect.width
    spread = if @is_flat or x < 16 { 1 } else if x < 24 { 500 } else { 60_000 }
    drops_one = not @is_flat and taken.batch > 1 and rng.below(400) == 0
    count = if drops_one { taken.batch - 1 } else { taken.batch }
    tally_of(List.filled_by(count, _ => 1000 + rng.below(spread)))
  })

  var answer = Answer { seed, rect: taken.rect, pixels }
  for patch in @patches { patch.drop_samples(edit answer) }
  answer
}

// The store's rules have to allow each change. A job's changes have "" as their user.
fn World.expect_allowed(self, before: State, user: Str, role: Int = 0) {
  var tx = saved_state.fake_tx(user, Moment.epoch(), role)
  saved_state.run_rules(before, @state, edit tx)
  expect tx.broken_rule is none
}

fn goes_before(a: Area, b: Area) -> Bool {
  match (a.status, b.status) {
    (:short, :behind | :noisy) | (:behind, :noisy) => true
    (:behind, :behind) => a.fewest < b.fewest
    (:noisy, :noisy) => (a.noise else 0.0) > (b.noise else 0.0) + 1e-9  // Ranks are this fine.
    _ => false
  }
}

fn is_held(state: State, area: Area) -> Bool {
  open_claims(state).any(held => held.rect.overlaps(area.rect))
}

fn World.has_to_wait(self, state: State, next: Area) -> Bool {
  next.status is :noisy and @areas().any(each => {
    each.status is :noisy
      and is_held(state, each)
      and (each.noise else 0.0) > 4.0 * (next.noise else 0.0)
  })
}

// No area is free, or one that could go next has to wait, or the budget can't pay for it.
fn World.expect_no_work(self) {
  free = @areas().filter(each => each.status is not :finished and not is_held(@state, each))
  next = free.filter(each => not free.any(other => goes_before(other, each)))
  spare = @render().unspent() - @lacking_after(order.whole(), 0)
  expect next.is_empty() or next.any(each => match each.status {
    :noisy => @has_to_wait(@state, each) or spare < each.rect.pixel_count()
    :behind => spare < @part_to_catch_up(each.rect).pixel_count()
    else => false
  })
}

// Returns whether the worker got a claim.
fn World.hold(edit self, worker: Str) -> Bool {
  before = copy @state
  seed = hand_out(edit @state, "r", worker, Moment.epoch()) catch e {
    expect e.status == if @barred.has(worker) { 403 } else { 409 }
    if e.status == 409 and not @render().is_updating() { @expect_no_work() }
    return false
  }

  @expect_allowed(before, worker)
  expect not @render().is_updating()
  taken = @state.claims.get(seed) else panic("it was just handed out")
  expect not @barred.has(worker) and not @made.any(sent => sent.answer.seed == seed)
  @made.push(Sent { worker, answer: @tracer.answer(seed, taken) })

  // No other area that was free, in either tile, should have gone first.
  free = @areas().filter(each => not is_held(before, each))
  chosen = free.first_where(each => each.rect.overlaps(taken.rect)) else panic("its area was free")
  expect chosen.status is not :finished and not free.any(each => goes_before(each, chosen))
  expect not @has_to_wait(before, chosen)

  unspent = before.renders.get("r")?.unspent() else panic("it was posted")
  lacking = @lacking_after(taken.rect, taken.batch)
  if chosen.status is :short {
    expect (taken.rect, taken.batch) == @claim_for_minimum(chosen, unspent)
  } else {
    if chosen.status is :behind {
      expect @average_in(taken.rect) < @average_in(tile_of(taken.rect)) / 2.0
      expect taken.rect == @part_to_catch_up(chosen.rect)
    } else {
      expect taken.rect == chosen.rect
    }

    affordable = (unspent - lacking) / taken.rect.pixel_count()
    expect taken.batch == min(min(chosen.fewest, 1024), affordable)
  }

  // Work that takes any pixel beyond the minimum has to fit in the budget, beside all that's out
  // and all that the minimum still needs.
  wanted = @render().order
  if @counts_in(taken.rect).any(count => count + taken.batch > wanted.min_samples) {
    open = open_claims(@state)
    out = open.sum(each => each.batch * each.rect.pixel_count())
    expect @counts_in(order.whole()).sum() + out + lacking <= wanted.budget
  }

  true
}

// What the picture's pixels would lack of the minimum if just this claim were answered in full.
fn World.lacking_after(self, rect: Rect, batch: Int) -> Int {
  var lacking = 0
  for at, count in @counts_in(order.whole()) {
    added = if rect.has(at % order.width, at / order.width) { batch } else { 0 }
    lacking += max(@render().order.min_samples - count - added, 0)
  }

  lacking
}

// The rectangle and the samples that a claim on this short area should have.
fn World.claim_for_minimum(self, short: Area, unspent: Int) -> (Rect, Int) {
  wanted = @render().order.min_samples
  part = if @average_in(short.rect) < F64(2 * wanted) {
    short.rect
  } else {
    @part_where(short.rect, count => count < wanted)
  }

  batch = min(wanted - (@counts_in(part).min() else panic("it has a pixel")), 1024)
  if batch * part.pixel_count() + @lacking_after(part, batch) <= unspent { return (part, batch) }

  needed = min(wanted - short.fewest, 1024)
  (@part_where(short.rect, count => count + needed <= wanted), needed)
}

fn World.send(edit self, sent: Sent) {
  is_repeat = @accepted.any(each => each.answer.seed == sent.answer.seed)
  if is_repeat or @barred.has(sent.worker) {
    expect merge(edit @state, sent.worker, sent.answer) fails _
  } else {
    before = copy @state
    _ = merge(edit @state, sent.worker, sent.answer)
    @expect_allowed(before, sent.worker)
    @accepted.push(sent)
  }
}

fn World.answer_latest(edit self) { @send(@made[@made.size - 1]) }

fn World.work(edit self, worker: Str) -> Bool {
  if not @hold(worker) { return false }
  @answer_latest()
  true
}

// The claim's own worker asks, at a time that may be before or after its last renewal.
fn World.renew(edit self, sent: Sent, now: Moment) {
  (before, was, seed) = (copy @state, @render(), sent.answer.seed)
  is_allowed = @may_renew(sent)
  renew(edit @state, sent.worker, seed, now) catch _ {
    expect not is_allowed and @render() == was
    expect @state.claims.all().to_list() == before.claims.all().to_list()
    return
  }

  expect is_allowed
  @expect_allowed(before, sent.worker)
  earlier = before.claims.get(seed) else panic("it was renewed")
  (until, cost) = (now + 10m, earlier.batch * earlier.rect.pixel_count())
  hold = Hold {
    until: max(until, earlier.hold?.until else until),
    reserved: earlier.hold?.reserved else cost,
  }

  var expected = copy before.claims
  expected.put(seed, Claim { ..earlier, hold })
  expect @state.claims.all().to_list() == expected.all().to_list()
  expect @render().reserved == was.reserved + if earlier.hold is none { cost } else { 0 }
}

fn World.may_renew(self, sent: Sent) -> Bool {
  asked = @state.claims.get(sent.answer.seed) else return false
  if @barred.has(sent.worker) { return false }
  if asked.hold is not none { return true }

  open = open_claims(@state)
  spent = @counts_in(order.whole()).sum() + open.sum(each => each.hold?.reserved else 0)
  wanted = @render().order
  not open.any(each => each.rect.overlaps(asked.rect))
    and (spent + asked.batch * asked.rect.pixel_count() <= wanted.budget
      or @counts_in(asked.rect).all(count => count + asked.batch <= wanted.min_samples))
}

fn World.expire_all(edit self) {
  for seed in @state.claims.all().keys() { expire(edit @state, seed) }
}

// Revokes the worker, and lets it in again so that it can answer its late claims.
fn World.replace_token(edit self, worker: Str) {
  before = copy @state
  revoke(edit @state, worker)

  // Only the others' open claims keep any area or budget, and all of those still do.
  others = before.claims.all().values().filter(each => each.worker != worker)
  open = open_claims(before).filter(each => each.worker != worker)
  kept = @state.plans.all().values().flat_map(plan => plan.claimed)
  expect kept.size == open.size and open.all(each => kept.has(each.rect))
  expect @render().reserved == open.sum(each => each.hold?.reserved else 0)
  expect @state.claims.all().values().filter(each => each.worker != worker) == others

  @expect_allowed(before, "OWNER_TOKEN", owner_role)
  @state.workers.insert(worker, WorkerKey { hash: worker })
}

fn World.finish_removals(edit self) {
  for worker in copy @barred {
    while @state.contributors.get(("r", worker))?.standing is some(:removing(_)) {
      before = copy @state
      continue_removal(edit @state, "r", worker, Moment.epoch())
      @expect_allowed(before, "")
    }

    @accepted.retain(sent => sent.worker != worker)
  }
}

fn World.step(edit self, step: Step) {
  match step {
    :work(friend) => _ = @work(friend.name)
    :hold(friend) => _ = @hold(friend.name)
    :answer(pick) => if not @made.is_empty() { @send(@made[Int(pick) % @made.size]) }
    :expire(pick) => if not @made.is_empty() {
      seed = @made[Int(pick) % @made.size].answer.seed
      if @state.claims.has(seed) {
        before = copy @state
        expire(edit @state, seed)
        @expect_allowed(before, "")
      }
    }
    :renew(pick) => if not @made.is_empty() {
      @renew(@made[Int(pick) % @made.size], Moment.epoch() + 1s * (Int(pick) - 128))
    }
    :remove(friend) => if @state.contributors.has(("r", friend.name)) {
      start_removal(edit @state, "r", friend.name, Moment.epoch())
      @barred.add(friend.name)
    }
    :go_on_removing => @finish_removals()
    :replace_token(friend) => @replace_token(friend.name)
  }
}

// What the totals of the rectangle's pixels should be, by rows.
fn World.expected(self, rect: Rect) -> List<Tally> {
  var totals = List.filled(rect.pixel_count(), tally_of([]))
  for sent in @accepted {
    traced = sent.answer.rect
    for y in max(rect.y, traced.y)..min(rect.y + rect.height, traced.y + traced.height) {
      for x in max(rect.x, traced.x)..min(rect.x + rect.width, traced.x + traced.width) {
        pixel = sent.answer.pixels[(y - traced.y) * traced.width + x - traced.x]
        edit total = totals[(y - rect.y) * rect.width + x - rect.x]
        total.count += pixel.count
        total.sum = [total.sum[0] + pixel.sum[0]; 3]
        total.squares = [total.squares[0] + pixel.squares[0]; 3]
      }
    }
  }

  totals
}

fn World.counts_in(self, rect: Rect) -> List<Int> { @expected(rect).map(total => total.count) }

fn tile_of(rect: Rect) -> Rect {
  (x, width) = if rect.x < 32 { (0, 32) } else { (32, order.width - 32) }
  Rect { x, y: 0, width, height: order.height }
}

// Whether some pixel has less than a quarter of its tile's average count.
fn World.lags(self, rect: Rect) -> Bool {
  average = @average_in(tile_of(rect))
  @counts_in(rect).any(count => F64(count) < average / 4.0)
}

fn World.areas(self) -> List<Area> { @state.plans.all().values().flat_map(plan => plan.areas) }
fn World.sheets(self) -> List<Sheet> { [@state.totals_of("r", 0), @state.totals_of("r", 1)] }
fn World.render(self) -> Render { @state.renders.get("r") else panic("it was posted") }

fn World.check(self) {
  expect @stored() == @expected(order.whole())
  expect @render().counted == @counts_in(order.whole()).sum()
  for ((_, worker), row) in @state.contributors.all().to_list() {
    theirs = @accepted.filter(sent => sent.worker == worker)
    expect row.samples == theirs.sum(sent => sent.answer.pixels.sum(pixel => pixel.count))
  }

  open = open_claims(@state)
  expect open.all(a => open.count(b => a.rect.overlaps(b.rect)) == 1)

  if @render().is_updating() {
    expect progress(@state, "r", @render()) is :rendering
  } else {
    @check_areas()
  }
}

fn World.check_areas(self) {
  (sheets, wanted) = (@sheets(), @render().order)
  expect @state.lacking("r") == @lacking_after(order.whole(), 0)
  for each in @areas() {
    has_minimum = @counts_in(each.rect).all(count => count >= wanted.min_samples)
    expect has_minimum == (each.status is not :short)
    expect (each.status is :behind) == (has_minimum and @lags(each.rect))
  }

  // The areas keep no mark of how the totals came about, or of anyone who has been removed.
  tiles = order.whole().cut_by_tiles()
  expect @areas()
    == tiles.flat_map(tile => area.divide(sheets[tile.tile()], tile, wanted.quality()))
}

type Steps = List<Step> where it.size <= 40

test "the totals are just the results that should count, and one good worker can always finish" (
  steps: Steps,
) {
  set_time_limit(120s)
  var world = World.new()
  for step in steps {
    world.step(step)
    world.check()
  }

  world.finish_removals()
  world.expire_all()
  while world.work("dee") {}
  world.check()
  expect progress(world.state, "r", world.render()) is :out_of_budget
  expect world.areas().all(each => each.status is not :short)
  expect world.render().counted > order.budget - 32 * 8
}

test "once the others are revoked, one good worker can finish without waiting for an expiry" (
  steps: Steps,
  last: Friend,
) {
  set_time_limit(120s)
  var world = World.new()
  for step in steps { world.step(step) }
  world.finish_removals()
  _ = world.hold(last.name)
  for friend in Friend.all { world.replace_token(friend.name) }
  world.check()

  while world.work("dee") {}
  expect progress(world.state, "r", world.render()) is :out_of_budget
  expect world.areas().all(each => each.status is not :short)
}

test "results give the same totals and areas in any order, however late they are" (
  steps: Steps,
  seed: u64,
) {
  set_time_limit(120s)
  var world = World.new()
  for step in steps { world.step(step) }

  // These claims overlap, and may add up to more than the budget.
  for _ in 0..3 {
    while world.hold("dee") {}
    world.expire_all()
  }

  var shuffled = copy world.made, rng = random.new(seed), other = copy world
  rng.shuffle(edit shuffled)
  world.send_all()
  for sent in shuffled { other.send(sent) }
  expect world.sheets() == other.sheets() and world.areas() == other.areas()
}

test "however many claims are out, none is for a noisy area while a far noisier one is held" (
  steps: Steps,
) {
  set_time_limit(120s)
  var world = World.new(budget: 35 * 8 * 1000)

  // The first claim goes late, and its renewal or its result may then cut across the areas.
  expect world.hold("ann")
  world.expire_all()
  for _ in 0..2 { expect world.work("dee") }
  for step in steps { world.step(step) }

  // `hold` checks each claim, and the refusal.
  while world.hold("dee") {}
}

test "whichever late claims are renewed, open ones stay apart, and every result still counts" (
  steps: Steps,
  seed: u64,
) {
  set_time_limit(120s)
  var world = World.new(), rng = random.new(seed)
  for step in steps { world.step(step) }
  world.finish_removals()

  // Some of these claims overlap, and the budget is spent while they're late.
  while world.hold("dee") {}
  world.expire_all()
  for _ in 0..rng.below(30) {
    _ = if rng.below(4) == 0 { world.hold("dee") } else { world.work("dee") }
  }

  var shuffled = copy world.made
  rng.shuffle(edit shuffled)
  for sent in shuffled { world.renew(sent, Moment.epoch()) }
  world.check()
  for sent in shuffled { world.send(sent) }
  world.check()
  expect world.render().reserved == 0
}

// The budgets cover any of the minimums. The targets finish none, some or all of what's noisy.
fn Wish.changes(self) -> Changes {
  Changes {
    budget: @budget.map(n => 35 * 8 * (8 + Int(n) % 24)),
    min_samples: @min_samples.map(n => 2 + Int(n) % 7),
    target_noise: @target_noise.map(n => [0.0, 1.0, 5.0, 255.0][Int(n) % 4]),
  }
}

fn World.change(edit self, changes: Changes) {
  (before, was) = (copy @state, @render())
  change_order(edit @state, "r", changes, Moment.epoch())
  @expect_allowed(before, "OWNER_TOKEN", owner_role)
  expect @state.claims.all().to_list() == before.claims.all().to_list()

  now = @render()
  is_redrawn = now.order.min_samples != was.order.min_samples
    or now.order.target_noise != was.order.target_noise
  expect now.is_updating() == (was.is_updating() or is_redrawn) and now.reserved == was.reserved
}

fn World.redraw_a_tile(edit self) {
  before = copy @state
  redraw_next_tile(edit @state, "r", Moment.epoch())
  @expect_allowed(before, "")
}

fn World.finish_redrawing(edit self) {
  for _ in 0..2 { @redraw_a_tile() }
}

fn World.send_all(edit self) {
  for sent in copy @made { @send(sent) }
}

fn World.forget_answered(edit self) {
  @made = @made.filter(sent => @state.claims.has(sent.answer.seed))
}

type Turns = List<Turn> where it.size <= 40

test "however the order changes, no result is lost, and the areas end as the latest gives them" (
  first: Wish,
  turns: Turns,
) {
  set_time_limit(120s)
  var world = World.new()

  // So that there are finished areas and open claims for a change to disturb.
  for _ in 0..2 { expect world.work("ann") }
  for worker in ["bo", "cy"] { expect world.hold(worker) }
  for turn in [Turn.change(first)] + turns {
    match turn {
      :step(step) => world.step(step)
      :change(wish) => world.change(wish.changes())
      :redraw_a_tile => world.redraw_a_tile()
    }

    world.check()
  }

  world.send_all()
  world.finish_removals()
  world.finish_redrawing()
  expect not world.render().is_updating()
  world.check()

  while world.work("dee") {}
  world.check()
  expect progress(world.state, "r", world.render()) is not :rendering
  expect world.counts_in(order.whole()).all(count => count >= world.render().order.min_samples)
}

test "a claim on a tile that isn't redrawn yet can expire, or be renewed, answered, revoked or removed" {
  var world = World.new()
  world.change(Changes { target_noise: 5.0 })
  world.finish_redrawing()
  for _ in 0..2 { expect world.work("ann") }
  while world.hold("bo") {}
  held = world.made.find_last_where(sent => sent.answer.rect.tile() == 0) else panic("Bo has it")
  expect held >= 2 and world.areas().any(each => each.status is :finished)

  world.change(Changes { min_samples: 8 })
  world.step(
    each(
      Step.expire(u8(held)),
      :renew(u8(held)),
      :answer(u8(held)),
      :replace_token(:bo),
      :remove(:bo),
    )
  )
  world.finish_removals()
  expect world.render().is_updating()
  world.finish_redrawing()
  world.check_areas()
}

// A number picks a pixel that keeps just one sample of each claim.
type Drops = List<u16> where it.size <= 12

// A slow test gets only 200 inputs, so each input here has several histories.
test "whichever pixels drop their samples, each gets its minimum and no more is overspent" (
  histories: [(Drops, u8); 17],
) {
  set_time_limit(120s)
  for (drops, spare) in histories { finish_on_a_tight_budget(drops, spare) }
}

fn finish_on_a_tight_budget(drops: Drops, spare: u8) {
  budget = order.minimum_cost() + Int(spare)
  patches = drops.map(pick => Patch {
    x: u8(Int(pick) % order.width),
    y: u8(Int(pick) / order.width % order.height),
    width: 0,
    height: 0,
    keeps: 0,
  })

  var world = World.new(budget: budget)
  world.tracer = Tracer { is_flat: true, patches }
  while world.hold("ann") {
    Claim { rect, batch, .. } = open_claims(world.state)[0]
    expect world.render().counted + batch * rect.pixel_count() <= budget
      or world.counts_in(rect).all(count => count + batch <= order.min_samples)
    world.answer_latest()
  }

  expect world.areas().all(each => each.status is :finished)
}

fn World.average_in(self, rect: Rect) -> F64 {
  F64(@counts_in(rect).sum()) / F64(rect.pixel_count())
}

// What a claim on this behind area should cover.
fn World.part_to_catch_up(self, behind: Rect) -> Rect {
  average = @average_in(tile_of(behind))
  if @average_in(behind) < average / 2.0 { return behind }
  @part_where(behind, count => F64(count) < average / 4.0)
}

// Runs right and then down from the first poor pixel, worked out a pixel at a time.
fn World.part_where(self, rect: Rect, is_poor: fn(Int) -> Bool) -> Rect {
  var poor = List<(Int, Int)>()
  for at, count in @counts_in(rect) {
    if is_poor(count) {
      poor.push((rect.x + at % rect.width, rect.y + at / rect.width))
    }
  }

  (x, y) = poor[0]
  var width = 1, height = 1
  while poor.has((x + width, y)) { width += 1 }
  while poor.count(((i, j)) => j == y + height and x <= i < x + width) == width { height += 1 }
  Rect { x, y, width, height }
}

test "whichever pixels drop their samples, catching up is only for those far below their tile" (
  patches: Patches,
  starts_high: Bool,
) {
  set_time_limit(120s)

  // A first claim under the higher minimum leaves the rest of a tile far ahead of its bad pixels.
  var world = World.new(min_samples: if starts_high { 48 } else { 8 }, budget: 35 * 8 * 100)
  world.tracer = Tracer { patches }
  expect world.work("ann")
  world.change(Changes { min_samples: 8 })
  world.finish_redrawing()

  // `hold` checks each claim.
  while world.work("ann") {}
  world.check()
}

fn open_claims(state: State) -> List<Claim> {
  state.claims.all().values().filter(each => each.hold is not none)
}

// The totals that are stored for the picture's pixels, by rows.
fn World.stored(self) -> List<Tally> {
  sheets = @sheets()
  List.filled_by(order.whole().pixel_count(), at => {
    (x, y) = (at % order.width, at / order.width)
    sheets[x / 32].at(x, y)
  })
}

// Everything that can happen to a render without making a claim late or changing its order.
type TimelyStep = Step where it is not (:expire(_) | :replace_token(_))
type TimelySteps = List<TimelyStep> where it.size <= 40

test "a budget that can pay for the minimum is never overspent, unless a claim goes late" (
  histories: [(u8?, u16, Patches, TimelySteps); 6],
) {
  set_time_limit(120s)
  for (raise, spare, patches, steps) in histories { stay_in_budget(raise, spare, patches, steps) }
}

// The render is new, or else has ended once and been given a higher minimum.
fn stay_in_budget(raise: u8?, spare: u16, patches: Patches, steps: TimelySteps) {
  var world = World.new(budget: 35 * 8 * 8), min_samples = order.min_samples
  if raise is some(by) {
    while world.work("dee") {}
    min_samples += 1 + Int(by) % 8
  }

  budget = world.stored().sum(total => max(total.count, min_samples)) + Int(spare) % 3000
  world.change(Changes { budget, min_samples })
  world.finish_redrawing()
  world.tracer = Tracer { patches }
  for step in steps {
    world.forget_answered()  // so that a number picks an open claim
    world.step(step)
    expect world.stored().sum(total => total.count) <= budget
  }

  world.finish_removals()
  world.send_all()
  while world.work("dee") {}
  expect world.stored().all(total => total.count >= min_samples)
  expect world.stored().sum(total => total.count) <= budget
}

test "short, behind and noisy areas keep their order across tiles" {
  var state = State {}
  wide = Order { ..order, width: 5 * 32, budget: 1_000_000 }
  post(edit state, "r", wide)
  kinds: List<(area.Status, Int, F64)> = [
    (:noisy, 4, 127.5),
    (:behind, 9, 50.0),
    (:finished, 4, 0.0),
    (:behind, 8, 0.0),
  ]
  for tile, (status, fewest, noise) in kinds {
    whole = rect.tile_rect(tile, wide.whole())
    state.plans.put(("r", tile), Plan { areas: [Area { rect: whole, status, fewest, noise }] })
    if status is :behind {
      counts = [fewest] + List.filled(whole.pixel_count() - 1, 100)
      pixels = counts.map(count => tally_of(List.filled(count, 1000)))
      state.totals.put(("r", tile), Sheet.of_result(whole, pixels))
    }
  }

  for _ in 0..4 { _ = hand_out(edit state, "r", "ann", Moment.epoch()) }
  expect state.claims.all().values().map(each => each.rect.tile()) == [4, 3, 1, 0]
}

// Whether Bo gets the second tile while Ann holds a corner of the first. Each is one area, whose
// status and noise may have changed since she claimed it.
fn goes_out_beside(held: area.Status, held_noise: F64, next: area.Status, next_noise: F64) -> Bool {
  var state = State {}
  post(edit state, "r", Order { ..order, budget: 1_000_000 })
  corner = Rect { x: 0, y: 0, width: 1, height: 1 }
  for tile, (status, noise) in [(held, held_noise), (next, next_noise)] {
    whole = rect.tile_rect(tile, order.whole())
    fewest = if status is :short { 3 } else { 4 }
    counts = [fewest] + List.filled(whole.pixel_count() - 1, 100)
    pixels = counts.map(count => tally_of(List.filled(count, 1000)))
    state.totals.put(("r", tile), Sheet.of_result(whole, pixels))
    state.plans.put(("r", tile), Plan {
      areas: [Area { rect: whole, status, fewest, noise }],
      claimed: if tile == 0 { [corner] } else { [] },
      lacking: 4 - fewest,
    })
  }

  _ = hand_out(edit state, "r", "bo", Moment.epoch()) catch error.Error { status: 409, .. } {
    return false
  }

  true
}

test goes_out_beside {
  :noisy, 12.0, :noisy, 3.0            => true  // That's exactly four times.
  :noisy, 12.000000000001, :noisy, 3.0 => false
  :noisy, 5e-11, :noisy, 1e-11         => false
  :noisy, 99.0, :behind, 1.0           => true
  :noisy, 99.0, :short, 1.0            => true
  :behind, 99.0, :noisy, 1.0           => true
  :finished, 99.0, :noisy, 1.0         => true
}

test "a removal withdraws more claims than fit in one step" {
  var world = World.new()
  for _ in 0..40 {
    expect world.hold("ann")
    world.expire_all()
  }

  world.step(:remove(:ann))
  world.finish_removals()
  expect world.state.claims.size() == 0
}
