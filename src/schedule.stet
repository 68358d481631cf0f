// What's stored about each tile's areas, and the order in which they get work.
import ./area { Area }
import ./rect { Rect }

// What's known about one tile. `claimed` has the rectangle of each claim that's still open. Those
// needn't match the areas, which a result for another part of the tile may have redrawn.
pub data Plan {
  areas: List<Area>,
  claimed: List<Rect> = [],
  // samples that its pixels lack of the minimum, as of when the areas were drawn
  lacking: Size = 0,
}

// Whether an earlier release stored the plan, and its `lacking` has yet to be counted.
pub fn Plan.is_uncounted(self) -> Bool {
  @lacking == 0 and @areas.any(area => area.status is :short)
}

pub fn Plan.is_finished(self) -> Bool { @areas.all(area => area.status is :finished) }

// The area that most needs work, of those that nobody is working on.
pub fn Plan.next_area(self) -> Area? {
  claim (result is not none) == @areas.any(area => @wants_work(area))
  claim if result is some(chosen) {
    any area in @areas { identical(area, chosen) }
  }

  claim if result is some(chosen) {
    chosen.status is not :finished and not @claimed.any(rect => rect.overlaps(chosen.rect))
  }

  claim if result is some(chosen) {
    every area in @areas {
      if @wants_work(area) { rank(chosen) <= rank(area) }
    }
  }

  // However noisy other areas are, they never keep a short or a behind one waiting.
  claim if result is some(chosen) {
    every area in @areas {
      if @wants_work(area) and chosen.status is not :short {
        area.status is not :short
          and if area.status is :behind {
            chosen.status is :behind and chosen.fewest <= area.fewest
          }
      }
    }
  }

  @areas.filter(area => @wants_work(area)).min_by(area => rank(area))
}

fn Plan.wants_work(self, area: Area) -> Bool { area.status is not :finished and not @is_held(area) }

pub fn Plan.is_held(self, area: Area) -> Bool { @claimed.any(rect => rect.overlaps(area.rect)) }

// The most noise in any noisy area that an open claim overlaps. It's given as its bits to suit an
// index, since those sort as positive numbers do.
pub fn Plan.held_noise(self) -> u64? {
  claim every area in @areas {
    if area.status is :noisy and @is_held(area) and area.noise is some(noise) {
      result is some(most) and noise.bits() <= most
    }
  }

  held = @areas.filter(area => area.status is :noisy and @is_held(area))
  held.filter_map(area => area.noise?.bits()).max_by(bits => bits)
}

// The lowest rank goes first: short areas, then behind ones with the fewest samples, and then the
// noisiest. It's made of Ints to suit an index.
pub fn rank(area: Area) -> (Int, Int) {
  if area.status is :short { return (0, 0) }
  if area.status is :behind { return (1, area.fewest) }
  amount = area.noise else panic("only a short area's noise is unknown")
  (2, (amount * -1e9).to_int() else panic("noise is a number of levels"))
}
