// What's true of the stored claims between changes. It's part of `valid.is_valid`.
import ../rect { Rect }
import ../state { Claim, State }

pub spec fn holds_fit(state: State) -> Bool {
  opaque
  claims_are_listed(state) and listed_are_open(state) and open_claims_are_apart(state)
}

// Each claim is for part of one tile, whose plan lists it for as long as it's open.
pub spec fn claims_are_listed(state: State) -> Bool {
  every seed: Int {
    if state.claims.row(seed) is some(held) {
      1 <= seed <= state.last_seed
        and held.rect.is_in_one_tile()
        and state.plans.row((held.render, held.rect.tile())) is some(plan)
        and (held.hold is none or plan.claimed.has(held.rect))
    }
  }
}

// A plan keeps no rectangle from the workers unless one of them has an open claim on it.
pub spec fn listed_are_open(state: State) -> Bool {
  every id: Text, tile: Int, rect: Rect {
    if state.plans.row((id, tile)) is some(plan) and plan.claimed.has(rect) {
      rect.tile() == tile and any seed: Int { is_open_on(state.claims.row(seed), id, rect) }
    }
  }
}

pub spec fn is_open_on(row: Claim?, id: Str, rect: Rect) -> Bool {
  row is some(held) and held.hold is not none and held.render == id and held.rect == rect
}

pub spec fn open_claims_are_apart(state: State) -> Bool {
  every seed: Int, other: Int {
    seed == other or not clash(state.claims.row(seed), state.claims.row(other))
  }
}

spec fn clash(first: Claim?, second: Claim?) -> Bool {
  first is some(a)
    and second is some(b)
    and a.hold is not none
    and b.hold is not none
    and a.render == b.render
    and a.rect.overlaps(b.rect)
}

// The rectangle is part of one tile, and overlaps none that its plan lists.
pub spec fn is_free(state: State, id: Str, rect: Rect) -> Bool {
  rect.is_in_one_tile()
    and state.plans.row((id, rect.tile())) is some(plan)
    and not plan.claimed.any(listed => listed.overlaps(rect))
}

// An open claim overlaps a noisy area of the render that has more noise than this.
pub spec fn has_noise_over(state: State, id: Str, limit: F64) -> Bool {
  opaque
  any seed: Int {
    state.claims.row(seed) is some(held)
      and held.render == id
      and held.hold is not none
      and state.plans.row((id, held.rect.tile())) is some(plan)
      and any each in plan.areas {
        each.status is :noisy
          and held.rect.overlaps(each.rect)
          and each.noise is some(noise)
          and noise > limit
      }
  }
}

pub proof fn free_rect_meets_no_claim(state: State, id: Str, free: Rect) {
  require holds_fit(state) and is_free(state, id, free)
  claim every seed: Int {
    if state.claims.row(seed) is some(held) and held.render == id and held.hold is not none {
      not held.rect.overlaps(free)
    }
  } by {
    // A claim that overlapped it would be in the same tile, and so in the same plan's list.
    if state.claims.row(seed) is some(found) { rect.tiles_are_apart(found.rect, free) }
  }
}

// One claim has been given more time, made late or taken away. If that ended its hold, its plan has
// stopped listing its rectangle, and the plans are otherwise as they were.
pub proof fn still_fit(before: State, after: State, seed: Int) {
  require after.last_seed == before.last_seed and after.claims.differs_only_at(before.claims, seed)
  require before.claims.row(seed) is some(was)
    and if after.claims.row(seed) is some(now) {
      now.render == was.render
        and now.rect == was.rect
        and (now.hold is none or was.hold is not none)
    }

  require every id: Text, tile: Int {
    (after.plans.row((id, tile)) is none) == (before.plans.row((id, tile)) is none)
  }

  require every id: Text, tile: Int, rect: Rect {
    is_freed = rect.tile() == tile
      and is_open_on(before.claims.row(seed), id, rect)
      and not is_open_on(after.claims.row(seed), id, rect)
    is_listed(after, id, tile, rect) == (is_listed(before, id, tile, rect) and not is_freed)
  }

  claim if holds_fit(before) { holds_fit(after) }

  prove if holds_fit(before) { claims_are_listed(after) }
  prove if holds_fit(before) { listed_are_open(after) }
}

spec fn is_listed(state: State, id: Str, tile: Int, rect: Rect) -> Bool {
  state.plans.row((id, tile)) is some(plan) and plan.claimed.has(rect)
}
