// Removes a worker's results from a render, a few tiles at a time.
import error
import ../sheet { Slot }
import ../state { Contributor, State, next_turn }
import ../tally { Column }
import ../terms/books { number_in }
import ../terms/redrawn { keeps_areas_up_to_date }
import ../terms/removed { is_removed, subtracts_shares, withdraws_claims }
import ../terms/valid { is_valid }
import ./claims
import ./rows { edit_contributor }
import ./tiles

// Bars the worker from the render at once. `continue_removal` then takes its results away.
pub fn start_removal(edit state: State, id: Str, worker: Str, now: Moment) {
  claim succeeds == (old state.contributors.row((id, worker)) is not none)
  claim if succeeds {
    state.contributors.row((id, worker))?.standing is some(:removing(_) | :removed)
  }

  claim if is_valid(old state) { is_valid(state) }
  claim if is_valid(old state) { keeps_areas_up_to_date(old state, state) }

  row = error.found(state.contributors.get((id, worker)))
  if row.standing is :active {
    state.contributors.put((id, worker), Contributor { ..row, standing: :removing(now) })
  }
}

// Other changes wait for each step of a removal, so it handles only this many tiles and claims.
const removal_step = 16

// Withdraws some of the worker's claims, and subtracts some of its shares. Each tile goes from
// having all of the worker's samples to having none in one change.
pub fn continue_removal(edit state: State, id: Str, worker: Str, now: Moment) {
  claim subtracts_shares(old state, state, id, worker)
  claim withdraws_claims(old state, state, id, worker)

  // Each step ends the removal, or else brings its end nearer.
  claim is_removed(state, id, worker)
    or state.claims.count_in(:all) + state.shares.count_in(:all)
      < old state.claims.count_in(:all) + old state.shares.count_in(:all)
  claim if is_valid(old state) { is_valid(state) }
  claim if is_valid(old state) { keeps_areas_up_to_date(old state, state) }

  has_no_claims = withdraw_some(edit state, id, worker)
  has_no_shares = subtract_some(edit state, id, worker)
  edit_contributor(edit state, id, worker, row => {
    :removing(due) = row.standing else panic("the removal is under way")
    row.standing = if has_no_claims and has_no_shares {
      :removed
    } else {
      :removing(next_turn(due, now))
    }
  })
}

// Returns true only if the worker has no more claims.
fn withdraw_some(edit state: State, id: Str, worker: Str) -> Bool {
  claim withdraws_claims(old state, state, id, worker)
  claim if result {
    every seed: Int { not removed.is_claim_of(state, seed, id, worker) }
  }

  claim state.claims.count_in(:all) <= old state.claims.count_in(:all) - if result { 0 } else { 1 }
  claim if is_valid(old state) { is_valid(state) }
  claim if is_valid(old state) { keeps_areas_up_to_date(old state, state) }

  seeds = state.claims.all_with_key(it => it.contributor, (id, worker)).limit(removal_step).keys()
  for done, seed in seeds {
    invariant withdraws_claims(old state, state, id, worker)
    invariant every i in 0..done { state.claims.row(seeds[i]) is none }
    invariant state.claims.count_in(:all) == old state.claims.count_in(:all) - done
    invariant if is_valid(old state) { is_valid(state) }
    invariant if is_valid(old state) { keeps_areas_up_to_date(old state, state) }

    claims.withdraw(edit state, seed)
  }

  seeds.size < removal_step
}

// Returns true only if the worker has no more shares.
fn subtract_some(edit state: State, id: Str, worker: Str) -> Bool {
  claim subtracts_shares(old state, state, id, worker)
  claim if result {
    every tile: Int { state.shares.row((id, worker, tile)) is none }
  }

  claim state.shares.count_in(:all) <= old state.shares.count_in(:all) - if result { 0 } else { 1 }
  claim if is_valid(old state) { is_valid(state) }
  claim if is_valid(old state) { keeps_areas_up_to_date(old state, state) }

  shares = state.shares.all().under((id, worker)).limit(removal_step).keys()
  prove every tile: Int {
    if shares.size < removal_step and state.shares.row((id, worker, tile)) is not none {
      any key in shares { key.2 == tile }
    }
  }

  for (_, _, tile) in shares {
    invariant subtracts_shares(old state, state, id, worker)

    subtract_share(edit state, id, worker, tile)
  }

  shares.size < removal_step
}

fn subtract_share(edit state: State, id: Str, worker: Str, tile: Int) {
  claim every slot: Slot, column: Column {
    number_in(state.totals.row((id, tile)), slot, column)
      == number_in(old state.totals.row((id, tile)), slot, column)
        - number_in(old state.shares.row((id, worker, tile)), slot, column)
  }

  claim old state.shares.row((id, worker, tile)) is not none
    and state.shares.row((id, worker, tile)) is none
  claim state.shares.differs_only_at(old state.shares, (id, worker, tile))
  claim state.totals.differs_only_at(old state.totals, (id, tile))
  claim if is_valid(old state) { is_valid(state) }
  claim if is_valid(old state) { keeps_areas_up_to_date(old state, state) }

  share = state.shares.get((id, worker, tile)) else panic("the share was just listed")
  state.shares.remove((id, worker, tile))
  tiles.set_totals(edit state, id, tile, state.totals_of(id, tile).minus(share))
  tiles.count_samples(edit state, id, worker, -share.sample_count())
  proof books.share_change_keeps_totals(old state, state, id, worker, tile)
  proof books.share_change_keeps_counts(old state, state, id, worker, tile, -share.samples())
}
