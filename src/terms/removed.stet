// Terms for claiming that a removal is exact, however many steps it takes.
import ../sheet { Slot }
import ../state { State }
import ../tally { Column }
import ./books { number_in }
import ./valid

pub spec fn is_removed(state: State, id: Str, worker: Str) -> Bool {
  state.contributors.row((id, worker))?.standing is some(:removed)
}

pub spec fn is_claim_of(state: State, seed: Int, id: Str, worker: Str) -> Bool {
  state.claims.row(seed) is some(held) and held.render == id and held.worker == worker
}

// A worker that's listed as removed has no share and no claim. It's part of `valid.is_valid`.
pub spec fn removed_are_gone(state: State) -> Bool {
  opaque
  has_no_share = every id: Text, worker: Text, tile: Int {
    if is_removed(state, id, worker) { state.shares.row((id, worker, tile)) is none }
  }

  has_no_share and every seed: Int {
    if state.claims.row(seed) is some(held) { not is_removed(state, held.render, held.worker) }
  }
}

// Some of the worker's shares have gone whole, and their tiles' totals are less by just those. All
// other shares and totals are as they were.
pub spec fn subtracts_shares(before: State, after: State, id: Str, worker: Str) -> Bool {
  opaque
  shares_go_whole = every render: Text, name: Text, tile: Int {
    identical(after.shares.row((render, name, tile)), before.shares.row((render, name, tile)))
      or (render == id and name == worker and after.shares.row((render, name, tile)) is none)
  }

  shares_go_whole and every render: Text, tile: Int, slot: Slot, column: Column {
    has_gone = render == id and after.shares.row((id, worker, tile)) is none
    number_in(after.totals.row((render, tile)), slot, column)
      == number_in(before.totals.row((render, tile)), slot, column)
        - if has_gone {
          number_in(before.shares.row((id, worker, tile)), slot, column)
        } else {
          0
        }
  }
}

// Some of the worker's claims have gone, and all others are as they were.
pub spec fn withdraws_claims(before: State, after: State, id: Str, worker: Str) -> Bool {
  every seed: Int {
    identical(after.claims.row(seed), before.claims.row(seed))
      or (is_claim_of(before, seed, id, worker) and after.claims.row(seed) is none)
  }
}

// So what's claimed of one step is true of any number in a row.
pub proof fn steps_add_up(first: State, second: State, third: State, id: Str, worker: Str) {
  require subtracts_shares(first, second, id, worker)
    and subtracts_shares(second, third, id, worker)
  claim subtracts_shares(first, third, id, worker)
}

pub proof fn whole_removal_is_exact(before: State, after: State, id: Str, worker: Str) {
  require subtracts_shares(before, after, id, worker)
  require valid.is_valid(after) and is_removed(after, id, worker)
  claim every tile: Int, slot: Slot, column: Column {
    number_in(after.totals.row((id, tile)), slot, column)
      == number_in(before.totals.row((id, tile)), slot, column)
        - number_in(before.shares.row((id, worker, tile)), slot, column)
  }
}

// Other workers' results may come between the steps. This holds all the same.
pub proof fn only_the_others_are_left(
  state: State,
  id: Str,
  worker: Str,
  tile: Int,
  slot: Slot,
  column: Column,
) {
  require valid.is_valid(state) and is_removed(state, id, worker)
  claim number_in(state.totals.row((id, tile)), slot, column)
    == state.shares.entries().sum(((key, sheet)) => {
      if key.0 == id and key.1 != worker and key.2 == tile { sheet.number(slot, column) } else { 0 }
    })

  claim books.credited_to(state, id, worker) == 0
}
