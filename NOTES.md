# Notes

## Open questions about the spec
None.

## Rules that must always hold
1. No seed is counted twice for the same pixel.
2. The totals, areas and statuses are identical whatever order the same results arrive in.
3. Removing a worker's results subtracts them exactly, touches nobody else's, and leaves no mark on
   the areas or their statuses.
4. No area is declared finished before each of its pixels has the minimum number of samples.
5. No area under a million samples is finished while one of its pixels has less than a quarter of
   its tile's average count. A tile that an earlier release stored may keep its areas until its
   totals, the minimum or the target noise next change.
6. No work beyond the minimum is handed out unless the budget can pay for it, even to catch up. Nor is
   a late claim for such work opened again past the budget.
7. A result that was acknowledged is never lost, even in a crash.
8. Only the owner posts renders, lets workers in and removes results, and a worker can only answer
   its own claims.
9. A result that fits its claim is accepted however late it comes, even past the budget or for a
   finished area. A claim lasts until its result counts or its worker is removed.
10. A render's areas cover its picture, and it's `finished` only when every pixel has its minimum.
11. A render's and each worker's count of samples match the stored totals and shares.
12. Open claims never overlap, and only an open claim keeps an area from other workers. So a late
    claim isn't renewed while an open one overlaps it.
13. A claim to catch up never covers pixels whose average count is already half of their tile's
    average or more.
14. A revoked worker keeps no area and no budget from the others, even after a crash. Claims of a
    worker that an earlier release revoked simply expire.
15. Revoking changes no totals and nobody else's claims.
16. Whenever a render's areas are shown, or that it's finished, that goes by the order that it has
    now. After a change, the areas are those that the same totals would give had that order been
    posted at first. Areas that are waiting to be redrawn are never shown or handed out, so rules 4
    and 5 go by the present order too.
17. Changing an order changes no totals, no worker's samples and no claim, and every result that
    would have been accepted still is.
18. Only the owner changes an order, and its scene, size and white never change.
19. A change of order that was acknowledged survives a crash, and its redrawing runs to the end.
20. Only the worker that took a claim can renew it, and renewing never brings its expiry nearer.
21. Renewing changes no totals and no other claim, and every result that would have been accepted
    still is. A refused renewal changes nothing.
22. A renewal that was acknowledged survives a crash.
23. Unless a claim goes late or its order changes, a new render never counts more than its budget.
24. No noisy area is handed out while an open claim overlaps a noisy one of that render with more than
    four times its noise.
25. A result that names a render never counts in another.

## Other rules
- A picture is cut into tiles of 32 by 32, and no area crosses a tile's edge.
- An area is divided in quarters if one is over twice as noisy as another, or is uneven itself. A
  side under 8 pixels isn't halved. Quarters join again once their noise is even, or all is finished.
- A pixel lags if it has less than a quarter of its tile's average count. Exactly a quarter is enough.
  The average is over the tile's pixels that are in the picture, and counts merged results only. An
  area that has its minimum is `behind`, whatever its noise, while one of its pixels lags. So no tile
  is behind because of another, even a small one at the picture's edge.
- A behind area is handed out whole while its own average count is less than half of its tile's. At
  exactly half or more, the claim starts at the area's first lagging pixel, by rows from the top left.
  It runs right as far as the area's pixels lag, and then down as far as whole rows of that width do.
  The rest of the area waits until that claim is no longer open.
- A short area is handed out whole while its average count is under twice the minimum. At exactly
  twice or more, the claim runs over its short pixels as a behind area's does over lagging ones. It
  asks for what the claim's own poorest pixel lacks, though the area may have a poorer one elsewhere.
- Short areas are handed out first, then behind ones, fewest samples first, and then the noisiest.
  A behind or noisy one is asked for as many samples as its poorest pixel already has. No claim asks
  for more than 1,024 a pixel.
- If the next area has to wait under rule 24, the reply is 409 `wait`. Exactly four times is no reason
  to wait. It goes by the areas as they are now, and by any open claim, even the worker's own. Short
  and behind areas never wait for this, and nor does a renewal.
- An area whose pixels all have a million samples is finished, however noisy or far behind.
- A worker may have 256 open claims, and then gets 409 `too_many_claims`. Late claims have no limit.
- An open claim reserves at least the rest of its rectangle's even share of the budget, so others may
  be told to `wait` until it's answered or late. One that's renewed after it was late reserves just
  its samples times its pixels.
- Renewing doesn't look at the areas, since the claim's work was chosen when it was handed out. So a
  late claim can be renewed while its render is `updating`, or after its area has caught up or
  finished. A finished render stays `finished`.
- The budget can pay for a new claim if it fits beside what's counted, all that's reserved, and what
  the picture's pixels would still lack of the minimum after it. That includes pixels in other open
  claims, and renders that an earlier release stored.
- The budget can pay for a late claim if it fits beside what's counted and all that's reserved.
- A late claim's refusals come in this order: the token and the seed, `too_many_claims`,
  `area_taken`, `over_budget`.
- A result's refusals come in this order: the token and the seed, `removed`, `wrong_render`,
  `wrong_rect`, `impossible_pixel`. A `render` of null is the same as none.
- The budget is spent when it can't pay for one more sample in each pixel of the next claim.
- The minimum is still handed out if the budget is used up, as by late results or before
  the order was changed. If the budget can't pay for a short area's claim, it asks instead for what
  the area's poorest pixel lacks, and has only pixels that need all of that. So scattered short pixels
  take a claim each.
- An expired claim's area is handed out under a new seed, and both results count, even past the
  budget.
- A late result or a removal can make a finished area or render unfinished again. Any result for
  another part of its tile can put a finished area behind.
- A removal withdraws the worker's claims and gives its samples back to the budget. It goes tile by
  tile, and the render is `rendering` until it ends. It can't be undone.
- A removal or a redrawing goes on at its usual pace however the clock is set. Claims expire by the
  clock, so setting it back makes the open ones last that much longer.
- A removed worker can't go on with that render. Its other renders are left alone.
- A new `min_samples` or `target_noise` starts the redrawing again from the first tile, even if it
  puts back the value from before. Any other change leaves a redrawing to go on, and starts none,
  even for a tile that was stored before there was a `behind`.
- In a change, any other `scene`, `width`, `height` or `white` gets `cannot_change`, even one that no
  order could have. That comes before `budget_too_small`.
- A render can't be deleted.
- A revoked name can be given a new token, and is then the same worker as before. Its late claims
  stay late until it renews them, and it can answer them. They count as having expired when it was
  revoked, so a renewal gives them just the present `claim_seconds`.
- The demo worker tries again five seconds after a reply that's cut off, as after a lost connection. If
  that reply was a claim, its area stays held until it expires.
- Every worker may see every render. The owner's token can't claim work.
