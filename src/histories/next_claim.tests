// A slow model of which claim comes next. It shares nothing with work/choosing.stet, which it
// checks, and takes its counts from the results that were sent.
import ../area { Area }
import ../rect { Rect }
import ../state { Claim, State }
import ./world { World, open_claims, order, tile_of }

// The claim has just been handed out, and `before` is the state without it.
pub fn expect_chosen(world: World, before: State, taken: Claim) {
  // No other area that was free, in either tile, should have gone first.
  free = world.areas().filter(each => not is_held(before, each))
  chosen = free.first_where(each => each.rect.overlaps(taken.rect)) else panic("its area was free")
  expect chosen.status is not :finished and not free.any(each => goes_before(each, chosen))
  expect not world.has_to_wait(before, chosen)

  unspent = before.renders.get("r")?.unspent() else panic("it was posted")
  lacking = world.lacking_after(taken.rect, taken.batch)
  if chosen.status is :short {
    expect (taken.rect, taken.batch) == world.claim_for_minimum(chosen, unspent)
  } else {
    if chosen.status is :behind {
      expect world.average_in(taken.rect) < world.average_in(tile_of(taken.rect)) / 2.0
      expect taken.rect == world.part_to_catch_up(chosen.rect)
    } else {
      expect taken.rect == chosen.rect
    }

    affordable = (unspent - lacking) / taken.rect.pixel_count()
    expect taken.batch == min(min(chosen.fewest, 1024), affordable)
  }

  // Work that takes any pixel beyond the minimum has to fit in the budget, beside all that's out
  // and all that the minimum still needs.
  wanted = world.render().order
  if world.counts_in(taken.rect).any(count => count + taken.batch > wanted.min_samples) {
    open = open_claims(world.state)
    out = open.sum(each => each.batch * each.rect.pixel_count())
    expect world.counts_in(order.whole()).sum() + out + lacking <= wanted.budget
  }
}

// No area is free, or one that could go next has to wait, or the budget can't pay for it.
pub fn expect_no_work(world: World) {
  free =
    world.areas().filter(each => each.status is not :finished and not is_held(world.state, each))
  next = free.filter(each => not free.any(other => goes_before(other, each)))
  spare = world.render().unspent() - world.lacking_after(order.whole(), 0)
  expect next.is_empty() or next.any(each => match each.status {
    :noisy => world.has_to_wait(world.state, each) or spare < each.rect.pixel_count()
    :behind => spare < world.part_to_catch_up(each.rect).pixel_count()
    else => false
  })
}

fn goes_before(a: Area, b: Area) -> Bool {
  match (a.status, b.status) {
    (:short, :behind | :noisy) | (:behind, :noisy) => true
    (:behind, :behind) => a.fewest < b.fewest
    (:noisy, :noisy) => (a.noise else 0.0) > (b.noise else 0.0) + 1e-9  // Ranks are this fine.
    _ => false
  }
}

fn is_held(state: State, area: Area) -> Bool {
  open_claims(state).any(held => held.rect.overlaps(area.rect))
}

fn World.has_to_wait(self, state: State, next: Area) -> Bool {
  next.status is :noisy and @areas().any(each => {
    each.status is :noisy
      and is_held(state, each)
      and (each.noise else 0.0) > 4.0 * (next.noise else 0.0)
  })
}

// The rectangle and the samples that a claim on this short area should have.
fn World.claim_for_minimum(self, short: Area, unspent: Int) -> (Rect, Int) {
  wanted = @render().order.min_samples
  part = if @average_in(short.rect) < F64(2 * wanted) {
    short.rect
  } else {
    @part_where(short.rect, count => count < wanted)
  }

  batch = min(wanted - (@counts_in(part).min() else panic("it has a pixel")), 1024)
  if batch * part.pixel_count() + @lacking_after(part, batch) <= unspent { return (part, batch) }

  needed = min(wanted - short.fewest, 1024)
  (@part_where(short.rect, count => count + needed <= wanted), needed)
}

// What a claim on this behind area should cover.
fn World.part_to_catch_up(self, behind: Rect) -> Rect {
  average = @average_in(tile_of(behind))
  if @average_in(behind) < average / 2.0 { return behind }
  @part_where(behind, count => F64(count) < average / 4.0)
}

// Runs right and then down from the first poor pixel, worked out a pixel at a time.
fn World.part_where(self, rect: Rect, is_poor: fn(Int) -> Bool) -> Rect {
  var poor = List<(Int, Int)>()
  for at, count in @counts_in(rect) {
    if is_poor(count) {
      poor.push((rect.x + at % rect.width, rect.y + at / rect.width))
    }
  }

  (x, y) = poor[0]
  var width = 1, height = 1
  while poor.has((x + width, y)) { width += 1 }
  while poor.count(((i, j)) => j == y + height and x <= i < x + width) == width { height += 1 }
  Rect { x, y, width, height }
}
