// The rules that `State.rules` checks before any change is saved, by subject. They work things out
// for themselves, so that a slip in the code that made the change doesn't pass here too.
part of state

fn rules_for_owner(before: State, after: State, edit tx: Tx) {
  State { workers, renders, .. } = after

  owner_invites = workers.all_changes(before.workers, (_, _, _) => tx.role == owner_role)
  tx.guard_rule("only the owner lets workers in or out", owner_invites)

  owner_orders = renders.all_changes(before.renders, (_, was, now) => {
    now?.order == was?.order or tx.role == owner_role
  })

  tx.guard_rule("only the owner posts a render or changes its order", owner_orders)

  pictures_are_fixed = renders.all_changes(before.renders, (_, was, now) => {
    earlier = was else return true
    now is some(later) and later.order.is_same_picture(earlier.order)
  })

  tx.guard_rule("a render's scene, size and white never change", pictures_are_fixed)

  new_quality_is_drawn = renders.all_changes(before.renders, (_, was, now) => match (was, now) {
    (some(earlier), some(later)) =>
      later.order.quality() == earlier.order.quality() or later.awaits_redraw(0)
    _ => true
  })

  tx.guard_rule("a new minimum or target noise has every tile redrawn", new_quality_is_drawn)
}

fn rules_for_claims(before: State, after: State, edit tx: Tx) {
  State { renders, claims, last_seed, shares, .. } = after

  seeds_are_new = last_seed >= before.last_seed
    and claims.all_changes(before.claims, (seed, was, now) => match (was, now) {
      (_, none) => true
      (none, some(_)) => before.last_seed < seed <= last_seed
      (some(earlier), some(later)) => later == Claim { ..earlier, hold: later.hold }
    })

  kept_seeds_are_new = tx.keeps_rule("a seed is handed out once, for one rectangle", seeds_are_new)
  proved require kept_seeds_are_new

  reserves_add_up = claims.totals_match(
    before.claims,
    key: row => row.render,
    amount: row => row.hold?.reserved else 0,
    totals: renders,
    totals_before: before.renders,
    total: render => render.reserved,
  )
  kept_reserves_add_up =
    tx.keeps_rule("what a render has set aside is what its claims hold", reserves_add_up)
  proved require kept_reserves_add_up

  // A claim can be used up only once, since its seed never comes back.
  shares_use_up_claims = shares.all_changes(before.shares, ((id, worker, tile), _, now) => {
    now is none or (worker == tx.user_id and uses_up_claim(before, after, id, worker, tile))
  })

  kept_shares_use_up_claims =
    tx.keeps_rule("samples are added only by using up one's own claim", shares_use_up_claims)
  proved require kept_shares_use_up_claims

  // If a claim could be dropped, as when its area is finished, the order of results would matter.
  claims_last = claims.all_changes(before.claims, (_, was, now) => match (was, now) {
    (some(gone), none) => is_counted_or_removed(before, after, gone)
    _ => true
  })

  tx.guard_rule("a claim lasts until its result counts or its worker is removed", claims_last)
}

fn uses_up_claim(before: State, after: State, id: Str, worker: Str, tile: Int) -> Bool {
  not after.claims.all_changes(before.claims, (_, was, now) => {
    used = was else return true
    not (now is none and used.render == id and used.worker == worker and used.rect.tile() == tile)
  })
}

// Every result has some samples, so counting one raises its worker's count.
fn is_counted_or_removed(before: State, after: State, gone: Claim) -> Bool {
  was = before.contributors.get((gone.render, gone.worker)) else return false
  now = after.contributors.get((gone.render, gone.worker)) else return false
  now.samples > was.samples or was.standing is :removing(_)
}

// Who may have an open claim, and for how long.
fn rules_for_holders(before: State, after: State, edit tx: Tx) {
  State { workers, claims, .. } = after

  // These look only at what changes, since an earlier release left a revoked worker's claims
  // open.
  revoked_hold_nothing = workers.all_changes(before.workers, (name, _, now) => {
    now is not none or claims.count_by(it => it.open_for, name) == 0
  })

  kept_revoked_hold_nothing =
    tx.keeps_rule("a revoked worker is left with no open claim", revoked_hold_nothing)
  proved require kept_revoked_hold_nothing

  holders_have_tokens = claims.all_changes(before.claims, (_, _, now) => {
    held = now else return true
    held.hold is none or workers.has(held.worker)
  })

  tx.guard_rule("only a worker with a token gets an open claim", holders_have_tokens)

  // Going late takes a hold away, so any other change to one is a renewal.
  renewals_are_own = claims.all_changes(before.claims, (_, was, now) => {
    (earlier, hold) = (was else return true, now?.hold else return true)
    earlier.worker == tx.user_id and (earlier.hold?.until else hold.until) <= hold.until
  })

  tx.guard_rule("only its worker renews a claim, and never for less time", renewals_are_own)
}

fn rules_for_removals(before: State, after: State, edit tx: Tx) {
  State { contributors, totals, shares, .. } = after

  owner_removes = contributors.all_changes(before.contributors, (_, was, now) => {
    match (was?.standing else :active, now?.standing) {
      (:active, some(:active)) | (:removing(_), some(:removing(_) | :removed)) => true
      (:active, some(:removing(_))) => tx.role == owner_role
      _ => false
    }
  })

  tx.guard_rule("only the owner starts a removal, and it's final", owner_removes)

  removal_is_exact = shares.all_changes(before.shares, ((id, worker, _), _, now) => {
    standing = before.contributors.get((id, worker))?.standing
    if now is none { standing is some(:removing(_)) } else { standing == :active }
  })
    and contributors.all_changes(before.contributors, ((id, worker), _, now) => {
      now?.standing != :removed or shares.count_under((id, worker)) == 0
    })

  tx.guard_rule("a removal takes all of one worker's shares, and no others", removal_is_exact)

  totals_add_up = totals.all_changes(before.totals, ((id, tile), _, _) => after.adds_up(id, tile))
    and shares.all_changes(before.shares, ((id, _, tile), _, _) => after.adds_up(id, tile))
  tx.guard_rule("a tile's totals are the sum of its workers' shares", totals_add_up)
}

fn State.adds_up(self, id: Str, tile: Int) -> Bool {
  var shares = List<Sheet>()
  for (_, worker) in @contributors.all().under(id).keys() {
    if @shares.get((id, worker, tile)) is some(share) { shares.push(share) }
  }

  @totals_of(id, tile) == Sheet.total(shares)
}

fn rules_for_areas(before: State, after: State, edit tx: Tx) {
  State { renders, plans, totals, .. } = after

  // A claim on a tile that awaits its redrawing may expire meanwhile, which leaves the areas
  // alone.
  minimum_is_met = plans.all_changes(before.plans, ((id, tile), was, now) => {
    (after.awaits_redraw(id, tile) and was?.areas == now?.areas) or after.meets_minimum(id, tile)
  }) and totals.all_changes(before.totals, ((id, tile), _, _) => after.meets_minimum(id, tile))

  tx.guard_rule("a finished area has its minimum samples", minimum_is_met)

  // A tile that was saved before this rule keeps its areas until its totals change. Claiming from
  // it has to work meanwhile, so a plan is only tested if its areas change.
  none_left_behind = plans.all_changes(
    before.plans,
    ((id, tile), was, now) => was?.areas == now?.areas or after.keeps_up(id, tile),
  ) and totals.all_changes(before.totals, ((id, tile), _, _) => after.keeps_up(id, tile))
  tx.guard_rule("a finished area has a quarter of its tile's average count", none_left_behind)

  // The two rules above miss a tile that a redrawing passes over without changing it.
  redrawn_are_sound = renders.all_changes(before.renders, (id, was, _) => {
    from = was?.redraw?.next_tile else return true
    after.redrawn_are_sound(id, from)
  })

  tx.guard_rule("a redrawing leaves no area finished too early", redrawn_are_sound)
}

fn State.awaits_redraw(self, id: Str, tile: Int) -> Bool {
  @renders.get(id) is some(render) and render.awaits_redraw(tile)
}

fn State.meets_minimum(self, id: Str, tile: Int) -> Bool {
  @finished_areas_have(id, tile, (order, _) => order.min_samples)
}

fn State.keeps_up(self, id: Str, tile: Int) -> Bool {
  @finished_areas_have(id, tile, (order, totals) => {
    pixels = rect.tile_rect(tile, order.whole()).pixel_count()
    min(totals.sample_count().ceil_div(4 * pixels), max_samples_per_pixel)
  })
}

// Whether each pixel in the tile's finished areas has the number of samples that `needed` returns.
fn State.finished_areas_have(self, id: Str, tile: Int, needed: fn(Order, Sheet) -> Int) -> Bool {
  render = @renders.get(id) else return false
  plan = @plans.get((id, tile)) else return false
  finished = plan.areas.filter(each => each.status is :finished)
  if finished.is_empty() { return true }  // This saves reading the disk.
  totals = @totals_of(id, tile)
  least = needed(render.order, totals)
  finished.all(each => counts.fewest_samples(totals, each.rect) >= least)
}

// Looks at the tiles from `from` up to the first that still awaits its redrawing.
fn State.redrawn_are_sound(self, id: Str, from: Int) -> Bool {
  for row in @plans.all().under(id).from((id, from)) {
    (_, tile) = row.key()
    if @awaits_redraw(id, tile) { break }
    if not (@meets_minimum(id, tile) and @keeps_up(id, tile)) { return false }
  }

  true
}
