// Decides what the next claim is for.
import ../area { Area }
import ../catch_up
import ../counts
import ../minimum
import ../rect { Coordinate, Rect }
import ../schedule
import ../sheet { Sheet }
import ../state { Render, State }
import ../tally { Batch }
import ../terms/holds { holds_fit }
import ../terms/spending { is_for_minimum }
import ../terms/valid { areas_fit }

// The area may be just part of a stored one, if it's behind or short.
pub data Job { area: Area, batch: Batch }

pub fn next_job(state: State, id: Str, render: Render) -> Job? {
  claim if state.is_updating(id) { result is none }
  claim if result is some(job) and job.area.status is not :short {
    render.counted + render.reserved + job.batch * job.area.rect.pixel_count()
      <= render.order.budget
  }

  claim if result is some(job) and areas_fit(state) and state.renders.row(id) == render {
    render.counted + render.reserved + job.batch * job.area.rect.pixel_count()
        <= render.order.budget
      or is_for_minimum(state, id, job.area.rect, job.batch)
  }

  claim if result is some(job) and areas_fit(state) and state.renders.row(id) == render {
    spending.can_pay(state, id, job.area.rect, job.batch)
      or is_for_minimum(state, id, job.area.rect, job.batch)
  }

  claim if result is some(job) and areas_fit(state) { holds.is_free(state, id, job.area.rect) }
  claim if result is some(job) and areas_fit(state) and state.renders.row(id) == render {
    needs_work(state, id, job.area.rect)
  }

  claim if result is some(job) and areas_fit(state) and holds_fit(state) {
    needs_no_wait(state, id, job.area.rect)
  }

  if state.is_updating(id) { return none }
  ((_, tile), plan) = try state.plans.all_by(it => it.queue).under(id).limit(1).to_list().first()
  prove identical(state.plans.row((id, tile)), some(plan))
  proof {
    if areas_fit(state) and state.renders.row(id) is some(posted) {
      valid.area_is_in_its_tile(plan.areas, state.totals.row((id, tile)), tile, posted.order)
    }
  }

  next = plan.next_area() else panic("a plan is only queued if it has work")

  lacking = state.lacking(id)
  if next.status is :short {
    return job_for_minimum(state.totals_of(id, tile), next, render, lacking)
  }

  spare = render.unspent() - lacking
  if next.status is :behind {
    (totals, whole) = (state.totals_of(id, tile), rect.tile_rect(tile, render.order.whole()))
    traced = Area { ..next, rect: catch_up.part_to_trace(totals, whole, next.rect) }
    proof {
      if areas_fit(state) and state.renders.row(id) == render {
        prove valid.has_minimum(state.totals.row((id, tile)), next.rect, render.order.quality())
      }
    }

    return Job { area: traced, batch: try schedule.batch_for(traced, render.order, spare) }
  }

  noise = next.noise else panic("only a short area's noise is unknown")
  if holds_noise_over(state, id, wait_ratio * noise) { return none }
  Job { area: next, batch: try schedule.batch_for(next, render.order, spare) }
}

// A noisy area waits while one with more than this many times its noise is being traced. Otherwise
// the other workers would spend the budget that the noisier one is going to need.
const wait_ratio = 4.0

// Whether an open claim overlaps a noisy area that has more noise than this.
fn holds_noise_over(state: State, id: Str, limit: F64) -> Bool {
  require limit > 0.0
  claim if holds_fit(state) and not result { not holds.has_noise_over(state, id, limit) }

  over = state.plans.all_by(it => it.held).under(id).after((id, limit.bits())).limit(1).to_list()
  prove every noise: F64 {
    if noise > limit { noise > 0.0 and noise.bits() > limit.bits() }
  }

  prove every tile: Int {
    if over.is_empty() and state.plans.row((id, tile)) is some(plan) {
      every each in plan.areas {
        if each.status is :noisy and plan.is_held(each) and each.noise is some(noise) {
          noise.bits() <= limit.bits()
        }
      }
    }
  }

  not over.is_empty()
}

// `lacking` is what the whole picture lacks of the minimum.
fn job_for_minimum(totals: Sheet, short: Area, render: Render, lacking: Size) -> Job {
  claim result.area.rect.is_within(short.rect) and result.area.status == short.status
  claim result.batch * result.area.rect.pixel_count() <= render.unspent()
    or every x: Coordinate, y: Coordinate {
      if result.area.rect.has(x, y) {
        totals.at(x, y).count + result.batch <= render.order.min_samples
      }
    }

  order = render.order
  traced = minimum.part_to_trace(totals, short, order.min_samples)
  wanted = schedule.batch_for_short(traced, order)
  supplied = counts.lacking_in(totals, traced.rect, order.min_samples, most: wanted)
  left = Size.of(lacking - supplied) else panic("the picture lacks whatever these pixels do")
  if wanted * traced.rect.pixel_count() + left <= render.unspent() {
    return Job { area: traced, batch: wanted }
  }

  // Only a short area gets work that the budget can't pay for, and only where its pixels need it.
  batch = schedule.batch_for_short(short, order)
  part = counts.poor_part(totals, short.rect, order.min_samples - batch)
  Job { area: Area { ..short, rect: part }, batch }
}

// The rectangle is in an area that isn't finished. If that area is behind, the rectangle's average
// count is less than half of its tile's.
pub spec fn needs_work(state: State, id: Str, part: Rect) -> Bool {
  state.renders.row(id) is some(render)
    and state.plans.row((id, part.tile())) is some(plan)
    and any each in plan.areas {
      part.is_within(each.rect)
        and each.status is not :finished
        and if each.status is :behind {
          state.totals.row((id, part.tile())) is some(totals) and any whole: Rect {
            whole.is_tile_of(render.order.whole(), part.tile())
              and catch_up.is_under_half(totals, whole, part)
          }
        }
    }
}

// The rectangle is in an area that's short or behind, or else no open claim overlaps a noisy area
// with more than four times its noise.
pub spec fn needs_no_wait(state: State, id: Str, part: Rect) -> Bool {
  state.plans.row((id, part.tile())) is some(plan) and any each in plan.areas {
    part.is_within(each.rect)
      and (each.status is :short | :behind
        or (each.noise is some(noise) and not holds.has_noise_over(state, id, 4.0 * noise)))
  }
}
