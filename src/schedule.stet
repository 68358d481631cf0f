// Decides which area gets work next, and how much.
import ./area { Area }
import ./rect { Rect }
import ./render { Order }
import ./tally { Batch, max_batch }

// What's known about one tile. `claimed` has the rectangle of each claim that's still open. Those
// needn't match the areas, which a result for another part of the tile may have redrawn.
pub data Plan {
  areas: List<Area>,
  claimed: List<Rect> = [],
  // samples that its pixels lack of the minimum, as of when the areas were drawn
  lacking: Size = 0,
}

// Whether an earlier release stored the plan, and its `lacking` has yet to be counted.
pub fn Plan.is_uncounted(self) -> Bool {
  @lacking == 0 and @areas.any(area => area.status is :short)
}

pub fn Plan.is_finished(self) -> Bool { @areas.all(area => area.status is :finished) }

// The area that most needs work, of those that nobody is working on.
pub fn Plan.next_area(self) -> Area? {
  claim (result is not none) == @areas.any(area => @wants_work(area))
  claim if result is some(chosen) {
    any area in @areas { identical(area, chosen) }
  }

  claim if result is some(chosen) {
    chosen.status is not :finished and not @claimed.any(rect => rect.overlaps(chosen.rect))
  }

  claim if result is some(chosen) {
    every area in @areas {
      if @wants_work(area) { rank(chosen) <= rank(area) }
    }
  }

  // However noisy other areas are, they never keep a short or a behind one waiting.
  claim if result is some(chosen) {
    every area in @areas {
      if @wants_work(area) and chosen.status is not :short {
        area.status is not :short
          and if area.status is :behind {
            chosen.status is :behind and chosen.fewest <= area.fewest
          }
      }
    }
  }

  @areas.filter(area => @wants_work(area)).min_by(area => rank(area))
}

fn Plan.wants_work(self, area: Area) -> Bool { area.status is not :finished and not @is_held(area) }

pub fn Plan.is_held(self, area: Area) -> Bool { @claimed.any(rect => rect.overlaps(area.rect)) }

// The most noise in any noisy area that an open claim overlaps. It's given as its bits to suit an
// index, since those sort as positive numbers do.
pub fn Plan.held_noise(self) -> u64? {
  claim every area in @areas {
    if area.status is :noisy and @is_held(area) and area.noise is some(noise) {
      result is some(most) and noise.bits() <= most
    }
  }

  held = @areas.filter(area => area.status is :noisy and @is_held(area))
  held.filter_map(area => area.noise?.bits()).max_by(bits => bits)
}

// The lowest rank goes first: short areas, then behind ones with the fewest samples, and then the
// noisiest. It's made of Ints to suit an index.
pub fn rank(area: Area) -> (Int, Int) {
  if area.status is :short { return (0, 0) }
  if area.status is :behind { return (1, area.fewest) }
  amount = area.noise else panic("only a short area's noise is unknown")
  (2, (amount * -1e9).to_int() else panic("noise is a number of levels"))
}

// How many samples to ask of each pixel of an area that has its minimum. Returns none if the budget
// can't spare one for each.
//
// A noisy area has its samples doubled, which cuts its noise by about 30%. Less would take more
// requests, and more would overshoot while other areas wait. The part of a behind area that's
// traced is treated the same.
pub fn batch_for(area: Area, order: Order, spare: Int) -> Batch? {
  require area.status is :behind | :noisy
  require area.fewest >= order.min_samples
  claim (result is none) == (spare < area.rect.pixel_count())
  claim if result is some(batch) { batch * area.rect.pixel_count() <= spare }

  affordable = spare / area.rect.pixel_count()
  if affordable < 1 { return none }
  min(min(area.fewest, max_batch), affordable)
}

// What a short area's poorest pixel lacks, as far as one claim can ask for it, whatever the budget.
pub fn batch_for_short(area: Area, order: Order) -> Batch {
  require area.fewest < order.min_samples
  claim area.fewest + result <= order.min_samples

  min(order.min_samples - area.fewest, max_batch)
}

// How much of the budget a claim sets aside while it's open. That's at least the rest of the area's
// even share, or the others could spend everything while one slow worker holds the noisiest area.
pub fn reserve_for(area: Area, order: Order, batch: Batch) -> Int {
  claim result >= batch * area.rect.pixel_count()

  even_share = order.budget / (order.width * order.height)
  max(batch, even_share - area.fewest) * area.rect.pixel_count()
}
