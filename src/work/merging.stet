// Checks a worker's result against its claim, and adds it to the totals.
import error
import json { Json }
import ../rect { Rect }
import ../sheet { Sheet, Slot }
import ../state { Claim, State }
import ../tally { Column, Tally }
import ../terms/books { number_in }
import ../terms/redrawn { keeps_areas_up_to_date }
import ../terms/removed { is_removed }
import ../terms/valid { is_valid }
import ./claims
import ./tiles

// A worker's answer to a claim. It repeats the rectangle, so that a worker that mixes up its claims
// is refused. It may repeat the render's id too, since seeds are handed out again if a copy of the
// data is put back. The pixels go by rows.
pub data Answer is Json { seed: Int, rect: Rect, pixels: List<Tally>, render: Text? = none }

// Adds a result to the totals, and returns its number of samples.
//
// Whether a result is accepted mustn't depend on what other results have done, or the totals would
// depend on their order. So this doesn't look at the budget, or at what has become of the area.
pub fn merge(edit state: State, worker: Str, answer: Answer) -> Int {
  // A result that fits its claim is never refused, and one that's refused changes nothing.
  claim succeeds == fits_claim(old state, worker, answer)
  claim if fails { identical(state, old state) }

  // Only a seed that's still out is counted, and then it's gone.
  claim if succeeds {
    old state.claims.row(answer.seed) is some(used)
      and used.worker == worker
      and used.rect == answer.rect
      and state.claims.row(answer.seed) is none
  }

  // A result that names a render never counts in another, whatever claim now has its seed.
  claim every id: Text, tile: Int {
    if answer.render is some(named) and id != named {
      identical(state.totals.row((id, tile)), old state.totals.row((id, tile)))
    }
  }

  // The tile's totals and the worker's share both grow by just what was sent.
  claim if succeeds and old state.claims.row(answer.seed) is some(used) {
    every slot: Slot, column: Column {
      (tile, share) =
        ((used.render, used.rect.tile()), (used.render, used.worker, used.rect.tile()))
      sent = Sheet.of_result(answer.rect, answer.pixels).number(slot, column)
      number_in(state.totals.row(tile), slot, column)
          == number_in(old state.totals.row(tile), slot, column) + sent
        and number_in(state.shares.row(share), slot, column)
          == number_in(old state.shares.row(share), slot, column) + sent
    }
  }

  claim if succeeds and old state.claims.row(answer.seed) is some(used) {
    state.totals.differs_only_at(old state.totals, (used.render, used.rect.tile()))
      and state.shares.differs_only_at(
        old state.shares,
        (used.render, used.worker, used.rect.tile()),
      )
  }

  claim if is_valid(old state) { is_valid(state) }
  claim if is_valid(old state) { keeps_areas_up_to_date(old state, state) }

  answered = claim_for(state, worker, answer)
  (id, tile) = (answered.render, answered.rect.tile())
  claims.withdraw(edit state, answer.seed)

  added = Sheet.of_result(answer.rect, answer.pixels)
  add_to_share(edit state, id, worker, tile, added)
  added.sample_count()
}

// This reads neither the claim's hold, nor the budget, the areas or the totals.
pub spec fn fits_claim(state: State, worker: Str, answer: Answer) -> Bool {
  1 <= answer.seed <= state.last_seed
    and state.claims.row(answer.seed) is some(asked)
    and asked.worker == worker
    and (state.contributors.row((asked.render, asked.worker))?.standing else :active) is :active
    and (answer.render is none or answer.render == asked.render)
    and answer.rect == asked.rect
    and answer.pixels.size == asked.rect.width * asked.rect.height
    and every pixel in answer.pixels { pixel.is_plausible(asked.batch) }
}

// Returns the claim that the result answers, or fails if it doesn't fit one.
fn claim_for(state: State, worker: Str, answer: Answer) -> Claim {
  found = claims.own_claim(state, worker, answer.seed)
  if answer.render is some(named) and named != found.render {
    fail error.conflict("That seed's claim is for another render.", code: "wrong_render")
  }

  if answer.rect != found.rect or answer.pixels.size != found.rect.pixel_count() {
    fail error.bad_request("Send each pixel of the claim's rectangle.", code: "wrong_rect")
  }

  if answer.pixels.find_where(pixel => not pixel.is_plausible(found.batch)) is some(at) {
    fail error.bad_request(
      "pixels[{at}] can't be the totals of 1 to {found.batch} samples.",
      code: "impossible_pixel",
    )
  }

  found
}

fn add_to_share(edit state: State, id: Str, worker: Str, tile: Int, added: Sheet) {
  claim every slot: Slot, column: Column {
    number_in(state.totals.row((id, tile)), slot, column)
        == number_in(old state.totals.row((id, tile)), slot, column) + added.number(slot, column)
      and number_in(state.shares.row((id, worker, tile)), slot, column)
        == number_in(old state.shares.row((id, worker, tile)), slot, column)
          + added.number(slot, column)
  }

  claim state.shares.differs_only_at(old state.shares, (id, worker, tile))
  claim state.totals.differs_only_at(old state.totals, (id, tile))
  claim if is_valid(old state) and not is_removed(old state, id, worker) { is_valid(state) }
  claim if is_valid(old state) { keeps_areas_up_to_date(old state, state) }

  share = state.shares.get((id, worker, tile)) else Sheet.empty()
  state.shares.put((id, worker, tile), share.plus(added))
  tiles.set_totals(edit state, id, tile, state.totals_of(id, tile).plus(added))
  tiles.count_samples(edit state, id, worker, added.sample_count())
  proof books.share_change_keeps_totals(old state, state, id, worker, tile)
  proof books.share_change_keeps_counts(old state, state, id, worker, tile, added.samples())
}
