// What a render's budget can pay for, and what a claim sets aside from it.
import ../rect { Rect }
import ../render { Order }
import ../tally { Batch }

// What a new claim sets aside while it's open. That's at least the rest of each pixel's even share,
// or the others could spend everything while one slow worker holds the noisiest area. Each pixel is
// taken to have `fewest` samples already.
pub fn reserve_for(order: Order, rect: Rect, batch: Batch, fewest: Int) -> Int {
  claim result >= batch * rect.pixel_count()

  even_share = order.budget / (order.width * order.height)
  max(batch, even_share - fewest) * rect.pixel_count()
}
