// What a render's budget can pay for, and what a claim sets aside from it.
import error
import ../counts
import ../rect { Rect }
import ../render { Order }
import ../sheet { Sheet }
import ../state { Claim, Render, State }
import ../tally { Batch }

pub fn check_covers_minimum(order: Order) {
  if order.budget < order.minimum_cost() {
    fail error.bad_request(
      "The minimum alone takes {order.minimum_cost()} samples.",
      code: "budget_too_small",
    )
  }
}

// What's left for new work beyond the minimum, beside all that the picture lacks of that.
pub fn spare(state: State, id: Str, render: Render) -> Int { render.unspent() - state.lacking(id) }

// Whether a new claim on short pixels fits beside what the picture would still lack after it.
// `lacking` is what it lacks now.
pub fn can_pay_for_short(
  render: Render,
  lacking: Size,
  totals: Sheet,
  rect: Rect,
  batch: Batch,
) -> Bool {
  supplied = counts.lacking_in(totals, rect, render.order.min_samples, most: batch)
  left = Size.of(lacking - supplied) else panic("the picture lacks whatever these pixels do")
  batch * rect.pixel_count() + left <= render.unspent()
}

// Whether a late claim may be opened again. Nothing is kept back from it for the minimum.
pub fn allows_late(state: State, late: Claim) -> Bool {
  render = state.renders.get(late.render) else panic("a claim has a render")
  if late.batch * late.rect.pixel_count() <= render.unspent() { return true }

  // As in handing out, only work toward the minimum goes past the budget.
  most = render.order.min_samples - late.batch
  counts.has_at_most(state.totals_of(late.render, late.rect.tile()), late.rect, most)
}

// What a new claim sets aside while it's open. That's at least the rest of each pixel's even share,
// or the others could spend everything while one slow worker holds the noisiest area. Each pixel is
// taken to have `fewest` samples already.
pub fn reserve_for(order: Order, rect: Rect, batch: Batch, fewest: Int) -> Int {
  claim result >= batch * rect.pixel_count()

  even_share = order.budget / (order.width * order.height)
  max(batch, even_share - fewest) * rect.pixel_count()
}
