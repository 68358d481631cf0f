// Makes a claim late when its time is up.
import ../state { Claim, State }
import ../terms/holds
import ../terms/redrawn { keeps_areas_up_to_date }
import ../terms/valid { is_valid }
import ./claims
import ./merging { Answer, fits_claim }

// Makes a claim late. Whoever takes its area next gets a new seed, so both results can count.
pub fn expire(edit state: State, seed: Int) {
  claim old state.claims.row(seed) is some(was)
    and state.claims.row(seed) == Claim { ..was, hold: none }
  claim state.claims.differs_only_at(old state.claims, seed)

  // No result that would have been accepted is refused for being late.
  claim every worker: Text, answer: Answer {
    fits_claim(state, worker, answer) == fits_claim(old state, worker, answer)
  }

  claim if is_valid(old state) { is_valid(state) }
  claim if is_valid(old state) { keeps_areas_up_to_date(old state, state) }

  held = state.claims.get(seed) else panic("the claim was just listed")
  claims.release(edit state, held)
  state.claims.put(seed, Claim { ..held, hold: none })
  proof holds.still_fit(old state, state, seed)
}
