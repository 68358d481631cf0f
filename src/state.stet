// The stored data, and the rules that every change to it has to follow.
import error
import server/saved_state { Tx }
import server/store
import ./counts
import ./rect { Rect }
import ./render { Order, max_samples_per_pixel }
import ./schedule { Plan }
import ./sheet { Sheet }
import ./tally { Batch }
import ./terms/redrawn { keeps_areas_up_to_date }
import ./terms/valid { is_valid }

pub data Render {
  order: Order,
  counted: Int = 0,   // samples in the totals
  reserved: Int = 0,  // samples set aside for open claims
  redraw: Redraw? = none,
}

// After a new minimum or target noise, the tiles are redrawn in order, which may take many changes.
// Those from `next_tile` on may still have an earlier order's areas. `due` tells each step from the
// last, and no step waits for it (see `add_step`).
pub data Redraw { next_tile: Int = 0, due: Moment }

pub fn Render.is_updating(self) -> Bool { @redraw is not none }

pub fn Render.awaits_redraw(self, tile: Int) -> Bool {
  @redraw is some(redraw) and tile >= redraw.next_tile
}

pub fn Render.unspent(self) -> Int { @order.budget - @counted - @reserved }

// A redrawing or a removal goes in steps, which mustn't wait for a clock that has been set back.
// That rests on both this function and `next_turn` below.
//
// A step is indexed at its time and also long ago, so it's due whatever the clock says. Long ago
// alone would be slower to start, since `jobs.when_due` may take a second to notice a time in the
// past.
fn add_step(edit steps: store.Due, due: Moment) {
  steps.add(due)
  steps.add(due - 10_000 * 365 * 24h)
}

// The time to give the step after this one. `jobs.when_due` only saves a step that changes its
// time, and by `add_step` a step may be taken before its time has come. So this is later than
// `last`, even if `now` isn't.
pub fn next_turn(last: Moment, now: Moment) -> Moment { max(last, now) + 1ms }

pub data RenderIndexes { redraw: store.Due }

pub RenderIndexes is store.Indexes<Text, Render> {
  fn add_keys(edit self, _id: Text, render: Render) {
    if render.redraw is some(redraw) { add_step(edit @redraw, redraw.due) }
  }
}

// A worker's part in one render, from its first claim on.
pub data Contributor { samples: Int = 0, standing: Standing = :active }

// A removal may take many steps. The time in `removing` tells each step from the last, and no step
// waits for it (see `add_step`).
pub type Standing = active | removing(Moment) | removed

pub data ContributorIndexes { removal: store.Due }

pub ContributorIndexes is store.Indexes<(Text, Text), Contributor> {
  fn add_keys(edit self, _key: (Text, Text), row: Contributor) {
    if row.standing is :removing(due) { add_step(edit @removal, due) }
  }
}

pub data PlanIndexes {
  // by render, and then by the rank of the tile's next area
  queue: store.Index<(Text, (Int, Int))>,
  unfinished: store.Index<Text>,  // by render
  lacking: store.Index<Text>,     // by render, with each tile's amount

  // by render, and then by the tile's held noise
  held: store.Index<(Text, u64)>,
}

pub PlanIndexes is store.Indexes<(Text, Int), Plan> {
  fn add_keys(edit self, key: (Text, Int), plan: Plan) {
    // No noise that's held is missing from the index.
    claim every each in plan.areas {
      if each.status is :noisy and plan.is_held(each) and each.noise is some(noise) {
        any most: u64 { noise.bits() <= most and @held.has((key.0, most)) }
      }
    }

    if plan.next_area() is some(next) { @queue.add((key.0, schedule.rank(next))) }
    if not plan.is_finished() { @unfinished.add(key.0) }
    if plan.lacking > 0 { @lacking.add_amount(key.0, plan.lacking) }
    if plan.held_noise() is some(noise) { @held.add((key.0, noise)) }
  }
}

// A claim that hasn't been answered. It's open for as long as it has a hold. After that it's late:
// its area may go to someone else, but its result still counts, and a renewal may open it again.
pub data Claim { render: Text, worker: Text, rect: Rect, batch: Batch, hold: Hold? }

pub data Hold { until: Moment, reserved: Int }

pub data ClaimIndexes {
  open_for: store.Index<Text>,  // by worker
  contributor: store.Index<(Text, Text)>,
  expires: store.Due,
}

pub ClaimIndexes is store.Indexes<Int, Claim> {
  fn add_keys(edit self, _seed: Int, row: Claim) {
    if row.hold is not none { @open_for.add(row.worker) }
    @contributor.add((row.render, row.worker))
    @expires.add(row.hold?.until)
  }
}

const name_bytes = ascii_set_where(c => c is 'a'..='z' | '0'..='9' | '-' | '_')

// The owner signs in as OWNER_TOKEN, so no name in lower case can be mistaken for them.
pub type WorkerName = Text
  where 1 <= it.size <= 40 and it.bytes.all(c => name_bytes.has(c)),
    "must be 1 to 40 lower-case letters, digits, - or _"

pub data WorkerKey { hash: Text }  // of the worker's token
pub data WorkerIndexes { hash: store.Index<Text> }

pub WorkerIndexes is store.Indexes<Text, WorkerKey> {
  fn add_keys(edit self, _name: Text, key: WorkerKey) { @hash.add_unique(key.hash) }
}

pub type State {
  pub workers: store.Table<Text, WorkerKey, store.InMemory, WorkerIndexes> = store.Table(),
  pub renders: store.Table<Text, Render, store.InMemory, RenderIndexes> = store.Table(),

  // By render and tile.
  pub plans: store.Table<(Text, Int), Plan, store.InMemory, PlanIndexes> = store.Table(),

  // By seed. All renders draw their seeds from one count.
  pub claims: store.Table<Int, Claim, store.InMemory, ClaimIndexes> = store.Table(),
  pub last_seed: Int = 0,

  // By render and worker.
  pub contributors: store.Table<(Text, Text), Contributor, store.InMemory, ContributorIndexes> =
    store.Table(),

  // By render and tile. A tile has no row until its first result.
  pub totals: store.Table<(Text, Int), Sheet, store.OnDisk> = store.Table(),

  // What each worker has added to the totals, by render, worker and tile.
  pub shares: store.Table<(Text, Text, Int), Sheet, store.OnDisk> = store.Table(),
}

pub State is store.Tables

pub fn State.totals_of(self, id: Str, tile: Int) -> Sheet {
  @totals.get((id, tile)) else Sheet.empty()
}

// The samples that the picture's pixels lack of the minimum, whether or not they're claimed.
pub fn State.lacking(self, id: Str) -> Size { @plans.sum_by(it => it.lacking, id) }

pub fn State.is_updating(self, id: Str) -> Bool {
  @renders.get(id) is some(render) and render.is_updating()
}

fn State.awaits_redraw(self, id: Str, tile: Int) -> Bool {
  @renders.get(id) is some(render) and render.awaits_redraw(tile)
}

pub const database = saved_state.Database<State>.new()

pub const worker_role = 0
pub const owner_role = 1

pub State is saved_state.Stored {
  // A token may be revoked while a request that used it is still on its way.
  fn check_caller(self, user: saved_state.AppUser, _now: Moment) {
    hash = user.key_hash else return
    if @workers.get(user.id)?.hash != hash { fail error.new(401, code: "token_revoked") }
  }

  fn rules(before: State, after: State, edit tx: Tx) {
    // A new table won't compile until it's listed here.
    State { workers, renders, plans, claims, last_seed, contributors, totals, shares } = after

    owner_invites = workers.all_changes(before.workers, (_, _, _) => tx.role == owner_role)
    tx.guard_rule("only the owner lets workers in or out", owner_invites)

    owner_orders = renders.all_changes(before.renders, (_, was, now) => {
      now?.order == was?.order or tx.role == owner_role
    })

    tx.guard_rule("only the owner posts a render or changes its order", owner_orders)

    pictures_are_fixed = renders.all_changes(before.renders, (_, was, now) => {
      earlier = was else return true
      now is some(later) and later.order.is_same_picture(earlier.order)
    })

    tx.guard_rule("a render's scene, size and white never change", pictures_are_fixed)

    new_quality_is_drawn = renders.all_changes(before.renders, (_, was, now) => match (was, now) {
      (some(earlier), some(later)) =>
        later.order.quality() == earlier.order.quality() or later.awaits_redraw(0)
      _ => true
    })

    tx.guard_rule("a new minimum or target noise has every tile redrawn", new_quality_is_drawn)

    seeds_are_new = last_seed >= before.last_seed
      and claims.all_changes(before.claims, (seed, was, now) => match (was, now) {
        (_, none) => true
        (none, some(_)) => before.last_seed < seed <= last_seed
        (some(earlier), some(later)) => later == Claim { ..earlier, hold: later.hold }
      })

    kept_seeds_are_new =
      tx.keeps_rule("a seed is handed out once, for one rectangle", seeds_are_new)
    proved require kept_seeds_are_new

    reserves_add_up = claims.totals_match(
      before.claims,
      key: row => row.render,
      amount: row => row.hold?.reserved else 0,
      totals: renders,
      totals_before: before.renders,
      total: render => render.reserved,
    )
    kept_reserves_add_up =
      tx.keeps_rule("what a render has set aside is what its claims hold", reserves_add_up)
    proved require kept_reserves_add_up

    // A claim can be used up only once, since its seed never comes back.
    shares_use_up_claims = shares.all_changes(before.shares, ((id, worker, tile), _, now) => {
      now is none or (worker == tx.user_id and uses_up_claim(before, after, id, worker, tile))
    })

    kept_shares_use_up_claims =
      tx.keeps_rule("samples are added only by using up one's own claim", shares_use_up_claims)
    proved require kept_shares_use_up_claims

    // If a claim could be dropped, as when its area is finished, the order of results would matter.
    claims_last = claims.all_changes(before.claims, (_, was, now) => match (was, now) {
      (some(gone), none) => is_counted_or_removed(before, after, gone)
      _ => true
    })

    tx.guard_rule("a claim lasts until its result counts or its worker is removed", claims_last)

    // These look only at what changes, since an earlier release left a revoked worker's claims
    // open.
    revoked_hold_nothing = workers.all_changes(before.workers, (name, _, now) => {
      now is not none or claims.count_by(it => it.open_for, name) == 0
    })

    kept_revoked_hold_nothing =
      tx.keeps_rule("a revoked worker is left with no open claim", revoked_hold_nothing)
    proved require kept_revoked_hold_nothing

    holders_have_tokens = claims.all_changes(before.claims, (_, _, now) => {
      held = now else return true
      held.hold is none or workers.has(held.worker)
    })

    tx.guard_rule("only a worker with a token gets an open claim", holders_have_tokens)

    // Going late takes a hold away, so any other change to one is a renewal.
    renewals_are_own = claims.all_changes(before.claims, (_, was, now) => {
      (earlier, hold) = (was else return true, now?.hold else return true)
      earlier.worker == tx.user_id and (earlier.hold?.until else hold.until) <= hold.until
    })

    tx.guard_rule("only its worker renews a claim, and never for less time", renewals_are_own)

    owner_removes = contributors.all_changes(before.contributors, (_, was, now) => {
      match (was?.standing else :active, now?.standing) {
        (:active, some(:active)) | (:removing(_), some(:removing(_) | :removed)) => true
        (:active, some(:removing(_))) => tx.role == owner_role
        _ => false
      }
    })

    tx.guard_rule("only the owner starts a removal, and it's final", owner_removes)

    removal_is_exact = shares.all_changes(before.shares, ((id, worker, _), _, now) => {
      standing = before.contributors.get((id, worker))?.standing
      if now is none { standing is some(:removing(_)) } else { standing == :active }
    })
      and contributors.all_changes(before.contributors, ((id, worker), _, now) => {
        now?.standing != :removed or shares.count_under((id, worker)) == 0
      })

    tx.guard_rule("a removal takes all of one worker's shares, and no others", removal_is_exact)

    totals_add_up = totals.all_changes(before.totals, ((id, tile), _, _) => after.adds_up(id, tile))
      and shares.all_changes(before.shares, ((id, _, tile), _, _) => after.adds_up(id, tile))
    tx.guard_rule("a tile's totals are the sum of its workers' shares", totals_add_up)

    // A claim on a tile that awaits its redrawing may expire meanwhile, which leaves the areas
    // alone.
    minimum_is_met = plans.all_changes(before.plans, ((id, tile), was, now) => {
      (after.awaits_redraw(id, tile) and was?.areas == now?.areas) or after.meets_minimum(id, tile)
    }) and totals.all_changes(before.totals, ((id, tile), _, _) => after.meets_minimum(id, tile))

    tx.guard_rule("a finished area has its minimum samples", minimum_is_met)

    // A tile that was saved before this rule keeps its areas until its totals change. Claiming from
    // it has to work meanwhile, so a plan is only tested if its areas change.
    none_left_behind = plans.all_changes(
      before.plans,
      ((id, tile), was, now) => was?.areas == now?.areas or after.keeps_up(id, tile),
    ) and totals.all_changes(before.totals, ((id, tile), _, _) => after.keeps_up(id, tile))
    tx.guard_rule("a finished area has a quarter of its tile's average count", none_left_behind)

    // The two rules above miss a tile that a redrawing passes over without changing it.
    redrawn_are_sound = renders.all_changes(before.renders, (id, was, _) => {
      from = was?.redraw?.next_tile else return true
      after.redrawn_are_sound(id, from)
    })

    tx.guard_rule("a redrawing leaves no area finished too early", redrawn_are_sound)

    if not tx.skips_proof {
      proved require if is_valid(before) { is_valid(after) }
      proved require if is_valid(before) { keeps_areas_up_to_date(before, after) }
    }
  }
}

fn uses_up_claim(before: State, after: State, id: Str, worker: Str, tile: Int) -> Bool {
  not after.claims.all_changes(before.claims, (_, was, now) => {
    used = was else return true
    not (now is none and used.render == id and used.worker == worker and used.rect.tile() == tile)
  })
}

// Every result has some samples, so counting one raises its worker's count.
fn is_counted_or_removed(before: State, after: State, gone: Claim) -> Bool {
  was = before.contributors.get((gone.render, gone.worker)) else return false
  now = after.contributors.get((gone.render, gone.worker)) else return false
  now.samples > was.samples or was.standing is :removing(_)
}

fn State.adds_up(self, id: Str, tile: Int) -> Bool {
  var shares = List<Sheet>()
  for (_, worker) in @contributors.all().under(id).keys() {
    if @shares.get((id, worker, tile)) is some(share) { shares.push(share) }
  }

  @totals_of(id, tile) == Sheet.total(shares)
}

fn State.meets_minimum(self, id: Str, tile: Int) -> Bool {
  @finished_areas_have(id, tile, (order, _) => order.min_samples)
}

fn State.keeps_up(self, id: Str, tile: Int) -> Bool {
  @finished_areas_have(id, tile, (order, totals) => {
    pixels = rect.tile_rect(tile, order.whole()).pixel_count()
    min(totals.sample_count().ceil_div(4 * pixels), max_samples_per_pixel)
  })
}

// Whether each pixel in the tile's finished areas has the number of samples that `needed` returns.
fn State.finished_areas_have(self, id: Str, tile: Int, needed: fn(Order, Sheet) -> Int) -> Bool {
  render = @renders.get(id) else return false
  plan = @plans.get((id, tile)) else return false
  finished = plan.areas.filter(each => each.status is :finished)
  if finished.is_empty() { return true }  // This saves reading the disk.
  totals = @totals_of(id, tile)
  least = needed(render.order, totals)
  finished.all(each => counts.fewest_samples(totals, each.rect) >= least)
}

// Looks at the tiles from `from` up to the first that still awaits its redrawing.
fn State.redrawn_are_sound(self, id: Str, from: Int) -> Bool {
  for row in @plans.all().under(id).from((id, from)) {
    (_, tile) = row.key()
    if @awaits_redraw(id, tile) { break }
    if not (@meets_minimum(id, tile) and @keeps_up(id, tile)) { return false }
  }

  true
}
