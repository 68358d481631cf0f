// The stored data. The rules that every change to it has to follow are in state_rules.stet.
import error
import server/saved_state { Tx }
import server/store
import ./counts
import ./rect { Rect }
import ./render { Order, max_samples_per_pixel }
import ./schedule { Plan }
import ./sheet { Sheet }
import ./tally { Batch }
import ./terms/redrawn { keeps_areas_up_to_date }
import ./terms/valid { is_valid }

part state_rules

pub data Render {
  order: Order,
  counted: Int = 0,   // samples in the totals
  reserved: Int = 0,  // samples set aside for open claims
  redraw: Redraw? = none,
}

// After a new minimum or target noise, the tiles are redrawn in order, which may take many changes.
// Those from `next_tile` on may still have an earlier order's areas. `due` tells each step from the
// last, and no step waits for it (see `add_step`).
pub data Redraw { next_tile: Int = 0, due: Moment }

pub fn Render.is_updating(self) -> Bool { @redraw is not none }

pub fn Render.awaits_redraw(self, tile: Int) -> Bool {
  @redraw is some(redraw) and tile >= redraw.next_tile
}

pub fn Render.unspent(self) -> Int { @order.budget - @counted - @reserved }

// A redrawing or a removal goes in steps, which mustn't wait for a clock that has been set back.
// That rests on both this function and `next_turn` below.
//
// A step is indexed at its time and also long ago, so it's due whatever the clock says. Long ago
// alone would be slower to start, since `jobs.when_due` may take a second to notice a time in the
// past.
fn add_step(edit steps: store.Due, due: Moment) {
  steps.add(due)
  steps.add(due - 10_000 * 365 * 24h)
}

// The time to give the step after this one. `jobs.when_due` only saves a step that changes its
// time, and by `add_step` a step may be taken before its time has come. So this is later than
// `last`, even if `now` isn't.
pub fn next_turn(last: Moment, now: Moment) -> Moment { max(last, now) + 1ms }

pub data RenderIndexes { redraw: store.Due }

pub RenderIndexes is store.Indexes<Text, Render> {
  fn add_keys(edit self, _id: Text, render: Render) {
    if render.redraw is some(redraw) { add_step(edit @redraw, redraw.due) }
  }
}

// A worker's part in one render, from its first claim on.
pub data Contributor { samples: Int = 0, standing: Standing = :active }

// A removal may take many steps. The time in `removing` tells each step from the last, and no step
// waits for it (see `add_step`).
pub type Standing = active | removing(Moment) | removed

pub data ContributorIndexes { removal: store.Due }

pub ContributorIndexes is store.Indexes<(Text, Text), Contributor> {
  fn add_keys(edit self, _key: (Text, Text), row: Contributor) {
    if row.standing is :removing(due) { add_step(edit @removal, due) }
  }
}

pub data PlanIndexes {
  // by render, and then by the rank of the tile's next area
  queue: store.Index<(Text, (Int, Int))>,
  unfinished: store.Index<Text>,  // by render
  lacking: store.Index<Text>,     // by render, with each tile's amount

  // by render, and then by the tile's held noise
  held: store.Index<(Text, u64)>,
}

pub PlanIndexes is store.Indexes<(Text, Int), Plan> {
  fn add_keys(edit self, key: (Text, Int), plan: Plan) {
    // No noise that's held is missing from the index.
    claim every each in plan.areas {
      if each.status is :noisy and plan.is_held(each) and each.noise is some(noise) {
        any most: u64 { noise.bits() <= most and @held.has((key.0, most)) }
      }
    }

    if plan.next_area() is some(next) { @queue.add((key.0, schedule.rank(next))) }
    if not plan.is_finished() { @unfinished.add(key.0) }
    if plan.lacking > 0 { @lacking.add_amount(key.0, plan.lacking) }
    if plan.held_noise() is some(noise) { @held.add((key.0, noise)) }
  }
}

// A claim that hasn't been answered. It's open for as long as it has a hold. After that it's late:
// its area may go to someone else, but its result still counts, and a renewal may open it again.
pub data Claim { render: Text, worker: Text, rect: Rect, batch: Batch, hold: Hold? }

pub data Hold { until: Moment, reserved: Int }

pub data ClaimIndexes {
  open_for: store.Index<Text>,  // by worker
  contributor: store.Index<(Text, Text)>,
  expires: store.Due,
}

pub ClaimIndexes is store.Indexes<Int, Claim> {
  fn add_keys(edit self, _seed: Int, row: Claim) {
    if row.hold is not none { @open_for.add(row.worker) }
    @contributor.add((row.render, row.worker))
    @expires.add(row.hold?.until)
  }
}

const name_bytes = ascii_set_where(c => c is 'a'..='z' | '0'..='9' | '-' | '_')

// The owner signs in as OWNER_TOKEN, so no name in lower case can be mistaken for them.
pub type WorkerName = Text
  where 1 <= it.size <= 40 and it.bytes.all(c => name_bytes.has(c)),
    "must be 1 to 40 lower-case letters, digits, - or _"

pub data WorkerKey { hash: Text }  // of the worker's token
pub data WorkerIndexes { hash: store.Index<Text> }

pub WorkerIndexes is store.Indexes<Text, WorkerKey> {
  fn add_keys(edit self, _name: Text, key: WorkerKey) { @hash.add_unique(key.hash) }
}

pub type State {
  pub workers: store.Table<Text, WorkerKey, store.InMemory, WorkerIndexes> = store.Table(),
  pub renders: store.Table<Text, Render, store.InMemory, RenderIndexes> = store.Table(),

  // By render and tile.
  pub plans: store.Table<(Text, Int), Plan, store.InMemory, PlanIndexes> = store.Table(),

  // By seed. All renders draw their seeds from one count.
  pub claims: store.Table<Int, Claim, store.InMemory, ClaimIndexes> = store.Table(),
  pub last_seed: Int = 0,

  // By render and worker.
  pub contributors: store.Table<(Text, Text), Contributor, store.InMemory, ContributorIndexes> =
    store.Table(),

  // By render and tile. A tile has no row until its first result.
  pub totals: store.Table<(Text, Int), Sheet, store.OnDisk> = store.Table(),

  // What each worker has added to the totals, by render, worker and tile.
  pub shares: store.Table<(Text, Text, Int), Sheet, store.OnDisk> = store.Table(),
}

pub State is store.Tables

pub fn State.totals_of(self, id: Str, tile: Int) -> Sheet {
  @totals.get((id, tile)) else Sheet.empty()
}

// The samples that the picture's pixels lack of the minimum, whether or not they're claimed.
pub fn State.lacking(self, id: Str) -> Size { @plans.sum_by(it => it.lacking, id) }

pub fn State.is_updating(self, id: Str) -> Bool {
  @renders.get(id) is some(render) and render.is_updating()
}

pub const database = saved_state.Database<State>.new()

pub const worker_role = 0
pub const owner_role = 1

pub State is saved_state.Stored {
  // A token may be revoked while a request that used it is still on its way.
  fn check_caller(self, user: saved_state.AppUser, _now: Moment) {
    hash = user.key_hash else return
    if @workers.get(user.id)?.hash != hash { fail error.new(401, code: "token_revoked") }
  }

  fn rules(before: State, after: State, edit tx: Tx) {
    // A new table won't compile until it's listed here. Give it its rules in state_rules.stet.
    State {
      workers: _,
      renders: _,
      plans: _,
      claims: _,
      last_seed: _,
      contributors: _,
      totals: _,
      shares: _,
    } = after

    rules_for_owner(before, after, edit tx)
    rules_for_claims(before, after, edit tx)
    rules_for_holders(before, after, edit tx)
    rules_for_removals(before, after, edit tx)
    rules_for_areas(before, after, edit tx)

    if not tx.skips_proof {
      proved require if is_valid(before) { is_valid(after) }
      proved require if is_valid(before) { keeps_areas_up_to_date(before, after) }
    }
  }
}
