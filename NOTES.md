# Notes
README.md explains the words that are used here, such as tile, area, claim, short and behind.

## Rules that must always hold
**Totals**

1. No seed is counted twice for the same pixel.
2. The totals, areas and statuses are identical whatever order the same results arrive in.
3. Removing a worker's results subtracts them exactly, touches nobody else's, and leaves no mark on
   the areas or their statuses.
4. A render's and each worker's count of samples match the stored totals and shares.
5. A result that fits its claim is accepted however late it comes, even past the budget or for a
   finished area. A claim lasts until its result counts or its worker is removed.
6. A result that names a render never counts in another.
7. Revoking a worker, changing an order and renewing a claim change no totals and no worker's samples,
   and every result that would have been accepted still is. A revoking changes only that worker's
   claims, a renewal only its own claim, and a change of order none. A refused renewal changes nothing.
8. A result, a change of order or a renewal that was acknowledged survives a crash, and the change's
   redrawing runs to the end.

**Areas**

9. A render's areas cover its picture, and neither an area nor the render is finished before each of
   its pixels has the minimum number of samples.
10. No area under a million samples is finished while one of its pixels has less than a quarter of
    its tile's average count. A tile that an earlier release stored may keep its areas until its
    totals, the minimum or the target noise next change.
11. Whenever a render's areas are shown, or that it's finished, that goes by the order that it has
    now. After a change, the areas are those that the same totals would give had that order been
    posted at first. Areas that are waiting to be redrawn are never shown or handed out, so rules 9
    and 10 go by the present order too.

**Claims and the budget**

12. No work beyond the minimum is handed out unless the budget can pay for it, even to catch up. Nor is
    a late claim for such work opened again past the budget. Unless a claim goes late or its order
    changes, a new render never counts more than its budget.
13. Open claims never overlap, and only an open claim keeps an area from other workers. So a late
    claim isn't renewed while an open one overlaps it.
14. When a claim to catch up is handed out, its pixels average less than half of their tile's average
    count. A renewal doesn't test that again, so a renewed claim may cover pixels that have caught up.
15. No noisy area is handed out while an open claim overlaps a noisy one of that render with more than
    four times its noise.
16. Renewing an open claim never brings its expiry nearer. A claim that went late by revoking gets just
    the present `claim_seconds`, which may end sooner than it first would have.
17. A revoked worker keeps no area and no budget from the others, even after a crash. Claims of a
    worker that an earlier release revoked simply expire.

**Who may do what**

18. Only the owner posts a render, changes its order, lets workers in and removes results. An order's
    scene, size and white never change.
19. Only the worker that took a claim can answer it or renew it.

## Other rules
**Areas**
- An area is divided in quarters if one is over twice as noisy as another, or is uneven itself. A
  side under 8 pixels isn't halved. Quarters join again once their noise is even, or all is finished.
- A tile's average count is over its pixels that are in the picture, and counts merged results only.
  So no tile is behind because of another, even a small one at the picture's edge.
- An area whose pixels all have a million samples is finished, however noisy it is.
- A late result or a removal can make a finished area or render unfinished again. Any result for
  another part of its tile can put a finished area behind.

**What a worker gets**
- Of the behind areas, the one with the fewest samples goes first.
- A claim on just some of an area starts at its first short or lagging pixel, by rows from the top
  left. It runs right as far as such pixels do, and then down as far as whole rows of that width do.
  The rest of the area waits until that claim is no longer open.
- A claim on a behind or noisy area asks for as many samples as the area's poorest pixel already has.
- A claim on a short area asks for what the claim's own poorest pixel lacks, though the area may have
  a poorer one elsewhere. If the budget can't pay for that, it asks instead for what the area's poorest
  pixel lacks, and has only pixels that need all of that. So scattered short pixels take a claim each.
- No claim asks for more than 1,024 samples a pixel.
- Waiting under rule 15 goes by the areas as they are now, and by any open claim, even the worker's
  own. Short and behind areas never wait for this, and nor does a renewal.
- A worker with 256 open claims gets 409 `too_many_claims` for a new one. Late claims have no limit.

**The budget**
- A new claim reserves its samples for each of its pixels, or the rest of a pixel's even share of the
  budget if that's more. The rest is counted from the pixel that set the claim's samples, above. Others
  may be told to `wait` until the claim is answered or late.
- The budget is spent when it can't pay for one more sample in each pixel of the next claim.

**The order of refusals**
- For a result: the token and the seed, `removed`, `wrong_render`, `wrong_rect`, `impossible_pixel`. A
  `render` of null is the same as none.
- For a late claim's renewal: the token and the seed, `too_many_claims`, `area_taken`, `over_budget`.
- For a change: `cannot_change`, even for a value that no order could have, and then
  `budget_too_small`.

**Removals, redrawings and time**
- A removal withdraws the worker's claims and gives its samples back to the budget. It goes tile by
  tile. The worker can't go on with that render, and its other renders are left alone.
- A new `min_samples` or `target_noise` starts the redrawing again from the first tile, even if it
  puts back the value from before. Any other change leaves a redrawing to go on.
- A render can't be deleted.
- Claims expire by the clock, so setting it back makes the open ones last that much longer.
- The demo worker tries again five seconds after a reply that's cut off, as after a lost connection. If
  that reply was a claim, its area stays held until it expires.
