// Shuts a worker out, and frees what it held.
import error
import ../state { Claim, State }
import ../terms/redrawn { keeps_areas_up_to_date }
import ../terms/valid { is_valid }
import ./expiry

// Takes a worker's token away, and makes its open claims late. It has few enough of those to fit in
// one change. Its results stay: removing those is a separate decision, for each render.
pub fn revoke(edit state: State, worker: Str) {
  claim succeeds == (old state.workers.row(worker) is not none)
  claim state.workers.row(worker) is none

  // The worker's claims are all late, and everyone else's are as they were.
  claim if succeeds {
    every seed: Int {
      if old state.claims.row(seed) is some(was) and was.worker == worker {
        state.claims.row(seed) == Claim { ..was, hold: none }
      } else {
        state.claims.row(seed) == old state.claims.row(seed)
      }
    }
  }

  claim identical(state.totals, old state.totals) and identical(state.shares, old state.shares)
  claim if is_valid(old state) { is_valid(state) }
  claim if is_valid(old state) { keeps_areas_up_to_date(old state, state) }

  _ = error.found(state.workers.get(worker))
  seeds = state.claims.all_with_key(it => it.open_for, worker).keys()
  for done, seed in seeds {
    invariant every i in 0..done { state.claims.row(seeds[i])?.hold is none }
    invariant every other: Int {
      state.claims.row(other) == old state.claims.row(other)
        or (old state.claims.row(other) is some(was)
          and was.worker == worker
          and state.claims.row(other) == Claim { ..was, hold: none })
    }

    invariant if is_valid(old state) { is_valid(state) }
    invariant if is_valid(old state) { keeps_areas_up_to_date(old state, state) }

    expiry.expire(edit state, seed)
  }

  state.workers.remove(worker)
}
