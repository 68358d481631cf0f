// Decides what the next claim is for.
//
// The area is the first that no open claim overlaps, by `schedule.rank`: short ones, then behind
// ones, and then the noisiest. Its status decides the rest.
//
// - A short area gets what it lacks of the minimum, even past the budget (`job_for_minimum`).
// - A behind area has its samples doubled, in all of it or where it lags (`part_to_catch_up`).
// - A noisy area has its samples doubled, unless a far noisier one is being traced (`wait_ratio`).
import ../area { Area }
import ../counts
import ../rect { Coordinate, Rect }
import ../render { MinSamples, Order }
import ../sheet { Sheet }
import ../state { Render, State }
import ../tally { Batch, max_batch }
import ../terms/choice { all_lag, has_samples, is_under_half, needs_no_wait, needs_work }
import ../terms/holds { holds_fit }
import ../terms/spending { is_for_minimum }
import ../terms/valid { areas_fit }
import ./budget

pub data Job {
  area: Area,     // as it's stored
  rect: Rect,     // the pixels to trace, which may be just part of a short or a behind area
  batch: Batch,   // samples for each of them
  reserved: Int,  // what the claim sets aside from the budget
}

pub fn next_job(state: State, id: Str, render: Render) -> Job? {
  claim if state.is_updating(id) { result is none }

  // None of the three claims about the budget follows from the others. By this one, a behind or a
  // noisy area never goes past it, even if the stored data isn't consistent.
  claim if result is some(job) and job.area.status is not :short {
    render.counted + render.reserved + job.batch * job.rect.pixel_count() <= render.order.budget
  }

  // This adds short areas, which go past it only with samples that each pixel needs.
  claim if result is some(job) and areas_fit(state) and state.renders.row(id) == render {
    render.counted + render.reserved + job.batch * job.rect.pixel_count() <= render.order.budget
      or is_for_minimum(state, id, job.rect, job.batch)
  }

  // This also keeps back what the picture would still lack. It would cover the one above if that
  // figure were proved never to be negative, but adding up the tiles' figures is only tested.
  claim if result is some(job) and areas_fit(state) and state.renders.row(id) == render {
    spending.can_pay(state, id, job.rect, job.batch)
      or is_for_minimum(state, id, job.rect, job.batch)
  }

  claim if result is some(job) { job.reserved >= job.batch * job.rect.pixel_count() }
  claim if result is some(job) and areas_fit(state) { holds.is_free(state, id, job.rect) }
  claim if result is some(job) and areas_fit(state) and state.renders.row(id) == render {
    needs_work(state, id, job.rect)
  }

  claim if result is some(job) and areas_fit(state) and holds_fit(state) {
    needs_no_wait(state, id, job.rect)
  }

  if state.is_updating(id) { return none }
  ((_, tile), plan) = try state.plans.all_by(it => it.queue).under(id).limit(1).to_list().first()
  prove identical(state.plans.row((id, tile)), some(plan))
  proof {
    if areas_fit(state) and state.renders.row(id) is some(posted) {
      valid.area_is_in_its_tile(plan.areas, state.totals.row((id, tile)), tile, posted.order)
    }
  }

  next = plan.next_area() else panic("a plan is only queued if it has work")

  if next.status is :short {
    return job_for_minimum(state.totals_of(id, tile), next, render, state.lacking(id))
  }

  spare = budget.spare(state, id, render)
  if next.status is :behind {
    (totals, whole) = (state.totals_of(id, tile), rect.tile_rect(tile, render.order.whole()))
    part = part_to_catch_up(totals, whole, next.rect)
    proof {
      if areas_fit(state) and state.renders.row(id) == render {
        prove valid.has_minimum(state.totals.row((id, tile)), next.rect, render.order.quality())
      }
    }

    return job_to_double(next, part, render.order, spare)
  }

  noise = next.noise else panic("only a short area's noise is unknown")
  if holds_noise_over(state, id, wait_ratio * noise) { return none }
  job_to_double(next, next.rect, render.order, spare)
}

// `lacking` is what the whole picture lacks of the minimum.
fn job_for_minimum(totals: Sheet, short: Area, render: Render, lacking: Size) -> Job {
  claim result.rect.is_within(short.rect) and identical(result.area, short)
  claim result.batch * result.rect.pixel_count() <= render.unspent()
    or every x: Coordinate, y: Coordinate {
      if result.rect.has(x, y) {
        totals.at(x, y).count + result.batch <= render.order.min_samples
      }
    }

  // If the budget can pay, the samples and the reserve go by the claim's own poorest pixel.
  order = render.order
  part = part_for_minimum(totals, short.rect, order.min_samples)
  fewest = counts.fewest_samples(totals, part)
  wanted = batch_for_minimum(fewest, order)
  if budget.can_pay_for_short(render, lacking, totals, part, wanted) {
    reserved = budget.reserve_for(order, part, wanted, fewest)
    return Job { area: short, rect: part, batch: wanted, reserved }
  }

  // The budget can't pay for that, so the claim has only pixels that need all of its samples. The
  // samples and the reserve now go by the whole area's poorest pixel, which may not be among them.
  batch = batch_for_minimum(short.fewest, order)
  rect = counts.poor_part(totals, short.rect, order.min_samples - batch)
  Job { area: short, rect, batch, reserved: budget.reserve_for(order, rect, batch, short.fewest) }
}

// The pixels of a short area that are traced. That's all of them at first, since its short pixels
// may be scattered, and take a claim each. Once it averages twice the minimum, the others have had
// enough on their account.
fn part_for_minimum(totals: Sheet, short: Rect, min_samples: MinSamples) -> Rect {
  claim result.is_within(short)
  claim result == short or every x: Coordinate, y: Coordinate {
    if result.has(x, y) { totals.at(x, y).count < min_samples }
  }

  if counts.samples_in(totals, short) < 2 * min_samples * short.pixel_count() { return short }
  counts.poor_part(totals, short, min_samples - 1)
}

// What a pixel with `fewest` samples lacks, as far as one claim can ask for it.
fn batch_for_minimum(fewest: Int, order: Order) -> Batch {
  require fewest < order.min_samples
  claim fewest + result <= order.min_samples

  min(order.min_samples - fewest, max_batch)
}

// Work on part or all of an area that has its minimum. Returns none if the budget can't spare one
// sample for each pixel.
//
// Doubling the samples cuts the noise by about 30%. Less would take more requests, and more would
// overshoot while other areas wait. The samples and the reserve go by the whole area's poorest
// pixel, which may not be in `part`.
fn job_to_double(area: Area, part: Rect, order: Order, spare: Int) -> Job? {
  require area.status is :behind | :noisy
  require area.fewest >= order.min_samples
  claim (result is none) == (spare < part.pixel_count())
  claim if result is some(job) { job.batch * part.pixel_count() <= spare }

  affordable = spare / part.pixel_count()
  if affordable < 1 { return none }
  batch: Batch = min(min(area.fewest, max_batch), affordable)
  Job { area, rect: part, batch, reserved: budget.reserve_for(order, part, batch, area.fewest) }
}

// The pixels of a behind area that are traced. That's all of them while it's far behind, since its
// lagging pixels may be scattered, and take a claim each. After that it's only lagging pixels:
// tracing the others too would raise the tile's average faster than a pixel that drops its samples
// could follow.
fn part_to_catch_up(totals: Sheet, tile: Rect, behind: Rect) -> Rect {
  claim result.is_within(behind)
  claim if is_under_half(totals, tile, behind) {
    result == behind
  } else {
    all_lag(totals, tile, result)
  }

  claim if has_samples(totals, behind) { is_under_half(totals, tile, result) }

  in_area = counts.samples_in(totals, behind)
  if 2 * in_area * tile.pixel_count() < totals.sample_count() * behind.pixel_count() {
    return behind
  }

  most = area.quota_of(totals, tile) - 1
  part = counts.poor_part(totals, behind, most)
  proof {
    if has_samples(totals, behind) {
      prove totals.at(part.x, part.y).count <= most
      choice.lagging_is_under_half(totals, tile, part, most)
    }
  }

  part
}

// A noisy area waits while one with more than this many times its noise is being traced. Otherwise
// the other workers would spend the budget that the noisier one is going to need.
const wait_ratio = 4.0

// Whether an open claim overlaps a noisy area that has more noise than this.
fn holds_noise_over(state: State, id: Str, limit: F64) -> Bool {
  require limit > 0.0
  claim if holds_fit(state) and not result { not holds.has_noise_over(state, id, limit) }

  over = state.plans.all_by(it => it.held).under(id).after((id, limit.bits())).limit(1).to_list()
  prove every noise: F64 {
    if noise > limit { noise > 0.0 and noise.bits() > limit.bits() }
  }

  prove every tile: Int {
    if over.is_empty() and state.plans.row((id, tile)) is some(plan) {
      every each in plan.areas {
        if each.status is :noisy and plan.is_held(each) and each.noise is some(noise) {
          noise.bits() <= limit.bits()
        }
      }
    }
  }

  not over.is_empty()
}
