// A render's stored data, beside a plain list of the results that should count. Each thing that's
// done to it is checked against that list, and against the store's rules.
import server/saved_state
import ../area { Area }
import ../rect { Rect }
import ../render { Changes, Order }
import ../samples { tally_of }
import ../sheet { Sheet }
import ../state { Claim, Hold, Render, State, WorkerKey, owner_role }
import ../tally { Tally }
import ../work/expiry { expire }
import ../work/handing_out { hand_out }
import ../work/merging { Answer, merge }
import ../work/orders { change_order, post }
import ../work/progress { progress }
import ../work/redrawing { redraw_next_tile }
import ../work/removal { continue_removal, start_removal }
import ../work/renewal { renew }
import ../work/revoking { revoke }
import ./next_claim
import ./tracer { Tracer }

// Two tiles, of which the first can be divided twice.
pub const order = Order { scene: "s", width: 35, height: 8, budget: 35 * 8 * 24, min_samples: 4 }

pub data Sent { worker: Text, answer: Answer }

pub data World {
  state: State,
  tracer: Tracer = Tracer {},
  made: List<Sent> = [],  // the answer to each claim, sent or not
  accepted: List<Sent> = [],
  barred: Set<Text> = Set(),

  // The store's rules and the model of the next claim are slow, and a slow test is given fewer and
  // shorter histories. So a test that only needs its own expectations turns them off.
  checks_each_step: Bool = true,
}

pub fn World.new(min_samples: Int = order.min_samples, budget: Int = order.budget) -> World {
  var state = State {}
  post(edit state, "r", Order { ..order, min_samples, budget })
  for name in ["ann", "bo", "cy", "dee"] { state.workers.insert(name, WorkerKey { hash: name }) }
  World { state }
}

pub fn World.render(self) -> Render { @state.renders.get("r") else panic("it was posted") }

pub fn World.areas(self) -> List<Area> { @state.plans.all().values().flat_map(plan => plan.areas) }

pub fn World.sheets(self) -> List<Sheet> { [@state.totals_of("r", 0), @state.totals_of("r", 1)] }

// The totals that are stored for the picture's pixels, by rows.
pub fn World.stored(self) -> List<Tally> {
  sheets = @sheets()
  List.filled_by(order.whole().pixel_count(), at => {
    (x, y) = (at % order.width, at / order.width)
    sheets[x / 32].at(x, y)
  })
}

pub fn open_claims(state: State) -> List<Claim> {
  state.claims.all().values().filter(each => each.hold is not none)
}

// What the totals of the rectangle's pixels should be, by rows.
fn World.expected(self, rect: Rect) -> List<Tally> {
  var totals = List.filled(rect.pixel_count(), tally_of([]))
  for sent in @accepted {
    traced = sent.answer.rect
    for y in max(rect.y, traced.y)..min(rect.y + rect.height, traced.y + traced.height) {
      for x in max(rect.x, traced.x)..min(rect.x + rect.width, traced.x + traced.width) {
        pixel = sent.answer.pixels[(y - traced.y) * traced.width + x - traced.x]
        edit total = totals[(y - rect.y) * rect.width + x - rect.x]
        total.count += pixel.count
        total.sum = [total.sum[0] + pixel.sum[0]; 3]
        total.squares = [total.squares[0] + pixel.squares[0]; 3]
      }
    }
  }

  totals
}

pub fn World.counts_in(self, rect: Rect) -> List<Int> { @expected(rect).map(total => total.count) }

pub fn World.average_in(self, rect: Rect) -> F64 {
  F64(@counts_in(rect).sum()) / F64(rect.pixel_count())
}

// What the picture's pixels would lack of the minimum if just this claim were answered in full.
pub fn World.lacking_after(self, rect: Rect, batch: Int) -> Int {
  var lacking = 0
  for at, count in @counts_in(order.whole()) {
    added = if rect.has(at % order.width, at / order.width) { batch } else { 0 }
    lacking += max(@render().order.min_samples - count - added, 0)
  }

  lacking
}

pub fn tile_of(rect: Rect) -> Rect {
  (x, width) = if rect.x < 32 { (0, 32) } else { (32, order.width - 32) }
  Rect { x, y: 0, width, height: order.height }
}

// Whether some pixel has less than a quarter of its tile's average count.
fn World.lags(self, rect: Rect) -> Bool {
  average = @average_in(tile_of(rect))
  @counts_in(rect).any(count => F64(count) < average / 4.0)
}

pub fn World.check(self) {
  expect @stored() == @expected(order.whole())
  expect @render().counted == @counts_in(order.whole()).sum()
  for ((_, worker), row) in @state.contributors.all().to_list() {
    theirs = @accepted.filter(sent => sent.worker == worker)
    expect row.samples == theirs.sum(sent => sent.answer.pixels.sum(pixel => pixel.count))
  }

  open = open_claims(@state)
  expect open.all(a => open.count(b => a.rect.overlaps(b.rect)) == 1)

  if @render().is_updating() {
    expect progress(@state, "r", @render()) is :rendering
  } else {
    @check_areas()
  }
}

pub fn World.check_areas(self) {
  (sheets, wanted) = (@sheets(), @render().order)
  expect @state.lacking("r") == @lacking_after(order.whole(), 0)
  for each in @areas() {
    has_minimum = @counts_in(each.rect).all(count => count >= wanted.min_samples)
    expect has_minimum == (each.status is not :short)
    expect (each.status is :behind) == (has_minimum and @lags(each.rect))
  }

  // The areas keep no mark of how the totals came about, or of anyone who has been removed.
  tiles = order.whole().cut_by_tiles()
  expect @areas()
    == tiles.flat_map(tile => area.divide(sheets[tile.tile()], tile, wanted.quality()))
}

// The store's rules have to allow each change. A job's changes have "" as their user.
fn World.expect_allowed(self, before: State, user: Str, role: Int = 0) {
  if not @checks_each_step { return }
  var tx = saved_state.fake_tx(user, Moment.epoch(), role)
  saved_state.run_rules(before, @state, edit tx)
  expect tx.broken_rule is none
}

// Returns whether the worker got a claim.
pub fn World.hold(edit self, worker: Str) -> Bool {
  before = copy @state
  seed = hand_out(edit @state, "r", worker, Moment.epoch()) catch e {
    expect e.status == if @barred.has(worker) { 403 } else { 409 }
    if @checks_each_step and e.status == 409 and not @render().is_updating() {
      next_claim.expect_no_work(self)
    }

    return false
  }

  @expect_allowed(before, worker)
  expect not @render().is_updating()
  taken = @state.claims.get(seed) else panic("it was just handed out")
  expect not @barred.has(worker) and not @made.any(sent => sent.answer.seed == seed)
  @made.push(Sent { worker, answer: @tracer.answer(seed, taken) })
  if @checks_each_step { next_claim.expect_chosen(self, before, taken) }
  true
}

pub fn World.send(edit self, sent: Sent) {
  is_repeat = @accepted.any(each => each.answer.seed == sent.answer.seed)
  if is_repeat or @barred.has(sent.worker) {
    expect merge(edit @state, sent.worker, sent.answer) fails _
  } else {
    before = copy @state
    _ = merge(edit @state, sent.worker, sent.answer)
    @expect_allowed(before, sent.worker)
    @accepted.push(sent)
  }
}

pub fn World.answer_latest(edit self) { @send(@made[@made.size - 1]) }

pub fn World.send_all(edit self) {
  for sent in copy @made { @send(sent) }
}

pub fn World.forget_answered(edit self) {
  @made = @made.filter(sent => @state.claims.has(sent.answer.seed))
}

pub fn World.work(edit self, worker: Str) -> Bool {
  if not @hold(worker) { return false }
  @answer_latest()
  true
}

// The claim's own worker asks, at a time that may be before or after its last renewal.
pub fn World.renew(edit self, sent: Sent, now: Moment) {
  (before, was, seed) = (copy @state, @render(), sent.answer.seed)
  is_allowed = @may_renew(sent)
  renew(edit @state, sent.worker, seed, now) catch _ {
    expect not is_allowed and @render() == was
    expect @state.claims.all().to_list() == before.claims.all().to_list()
    return
  }

  expect is_allowed
  @expect_allowed(before, sent.worker)
  earlier = before.claims.get(seed) else panic("it was renewed")
  (until, cost) = (now + 10m, earlier.batch * earlier.rect.pixel_count())
  hold = Hold {
    until: max(until, earlier.hold?.until else until),
    reserved: earlier.hold?.reserved else cost,
  }

  var expected = copy before.claims
  expected.put(seed, Claim { ..earlier, hold })
  expect @state.claims.all().to_list() == expected.all().to_list()
  expect @render().reserved == was.reserved + if earlier.hold is none { cost } else { 0 }
}

fn World.may_renew(self, sent: Sent) -> Bool {
  asked = @state.claims.get(sent.answer.seed) else return false
  if @barred.has(sent.worker) { return false }
  if asked.hold is not none { return true }

  open = open_claims(@state)
  spent = @counts_in(order.whole()).sum() + open.sum(each => each.hold?.reserved else 0)
  wanted = @render().order
  not open.any(each => each.rect.overlaps(asked.rect))
    and (spent + asked.batch * asked.rect.pixel_count() <= wanted.budget
      or @counts_in(asked.rect).all(count => count + asked.batch <= wanted.min_samples))
}

pub fn World.expire_all(edit self) {
  for seed in @state.claims.all().keys() { expire(edit @state, seed) }
}

// Revokes the worker, and lets it in again so that it can answer its late claims.
pub fn World.replace_token(edit self, worker: Str) {
  before = copy @state
  revoke(edit @state, worker)

  // Only the others' open claims keep any area or budget, and all of those still do.
  others = before.claims.all().values().filter(each => each.worker != worker)
  open = open_claims(before).filter(each => each.worker != worker)
  kept = @state.plans.all().values().flat_map(plan => plan.claimed)
  expect kept.size == open.size and open.all(each => kept.has(each.rect))
  expect @render().reserved == open.sum(each => each.hold?.reserved else 0)
  expect @state.claims.all().values().filter(each => each.worker != worker) == others

  @expect_allowed(before, "OWNER_TOKEN", owner_role)
  @state.workers.insert(worker, WorkerKey { hash: worker })
}

pub fn World.finish_removals(edit self) {
  for worker in copy @barred {
    while @state.contributors.get(("r", worker))?.standing is some(:removing(_)) {
      before = copy @state
      continue_removal(edit @state, "r", worker, Moment.epoch())
      @expect_allowed(before, "")
    }

    @accepted.retain(sent => sent.worker != worker)
  }
}

pub fn World.change(edit self, changes: Changes) {
  (before, was) = (copy @state, @render())
  change_order(edit @state, "r", changes, Moment.epoch())
  @expect_allowed(before, "OWNER_TOKEN", owner_role)
  expect @state.claims.all().to_list() == before.claims.all().to_list()

  now = @render()
  is_redrawn = now.order.min_samples != was.order.min_samples
    or now.order.target_noise != was.order.target_noise
  expect now.is_updating() == (was.is_updating() or is_redrawn) and now.reserved == was.reserved
}

pub fn World.redraw_a_tile(edit self) {
  before = copy @state
  redraw_next_tile(edit @state, "r", Moment.epoch())
  @expect_allowed(before, "")
}

pub fn World.finish_redrawing(edit self) {
  for _ in 0..2 { @redraw_a_tile() }
}

pub type Friend = ann | bo | cy

// A number picks one of the claims made so far, whether or not it has been answered.
pub type Step =
  | work(Friend)
  | hold(Friend)
  | answer(u8)
  | expire(u8)
  | renew(u8)
  | remove(Friend)
  | go_on_removing
  | replace_token(Friend)

pub fn World.step(edit self, step: Step) {
  match step {
    :work(friend) => _ = @work(friend.name)
    :hold(friend) => _ = @hold(friend.name)
    :answer(pick) => if not @made.is_empty() { @send(@made[Int(pick) % @made.size]) }
    :expire(pick) => if not @made.is_empty() {
      seed = @made[Int(pick) % @made.size].answer.seed
      if @state.claims.has(seed) {
        before = copy @state
        expire(edit @state, seed)
        @expect_allowed(before, "")
      }
    }
    :renew(pick) => if not @made.is_empty() {
      @renew(@made[Int(pick) % @made.size], Moment.epoch() + 1s * (Int(pick) - 128))
    }
    :remove(friend) => if @state.contributors.has(("r", friend.name)) {
      start_removal(edit @state, "r", friend.name, Moment.epoch())
      @barred.add(friend.name)
    }
    :go_on_removing => @finish_removals()
    :replace_token(friend) => @replace_token(friend.name)
  }
}
