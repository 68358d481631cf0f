# Reviews

## 2027-01-07, at 3664fd3
**No bug was found:** no lost or wrong totals, no panic, and no answer that SPEC.md, README.md or
NOTES.md rules out. But one gap that NOTES.md allows can nearly double a render's cost, so see 1.

### For the owner to decide
Each was seen in the built program, and follows NOTES.md as it's written. The worst is first.

1. **One bad pixel still takes the budget while its tile is short, and the render then overspends.**
   Post 160 by 100, with `min_samples` 64 and a budget of 1,024,000, which is just the minimum. Answer
   every claim in full with samples of 9,000, but give pixel (0, 0) a `count` of 1 each time.
   - It ends `out_of_budget` with **1,981,528 counted**, and up to 1,000 samples a pixel in the smooth
     first tile. With the bad pixel at (159, 99), it ends `finished` with exactly 1,024,000. At the
     default minimum and a budget of 256,000, it counts 378,760.
   - Take 64 by 32, a budget of 2,048,000, a smooth left tile with that pixel, and a noisy right tile.
     With a minimum of 16, the noisy tile gets 93% of the budget. With 64, **it gets nothing beyond its
     minimum**, and the smooth tile gets about 2,000 a pixel. You called that outcome a fault for
     behind areas, and README.md advises a higher minimum.
   - Each claim is within rule 6, since a short area goes out whole while the budget can pay, and the
     other tiles' minimum then goes past it. Should the budget keep back what the minimum still needs,
     and should a short area that's mostly rich go out in parts, as a behind one does? I'd want both.
2. **A raised minimum overspends a budget that could have paid for it,** with no dropped samples. Post
   128 by 128 with a budget of 655,360, and make the right half of each tile noisy, so that the halves
   end at 16 and 64. Change to a minimum of 64 and a budget of 1,048,576. The short pixels need 393,216
   samples, and just that many are left. It ends with 1,245,184 counted, 19% over. Keeping back
   what the minimum still needs, as in 1, would settle this too.
3. **A tight budget and a tracer that drops samples mean many tiny claims.** 160 by 100 has 20 tiles.
   With a budget of just the default minimum, it took 340 claims when 1% of samples were dropped, and
   went 13% over. At 10% it took 2,799 claims, most of them under four pixels, and went 25% over.
4. **`over_budget` can have an area traced twice,** which bears on the open question in NOTES.md. In
   8 by 4 with 512 counted, A's claim for 16 went late with 511 of the budget left. Its renewal was
   refused, and B was then given the same area for 15.
5. **A late claim that's no longer needed is renewed all the same.** A's claim went late, and B
   finished the render. A's renewal got 200, and the `finished` render then had 512 reserved. Nothing
   in the reply tells A that it could stop.

I also saw the limits that you've already accepted. Three results for one area, each of them late,
counted 1,536 against a budget of 512. A picture whose first samples are all black is finished at once.

### What was tried
- 739 random histories of 150 steps against a separate model, with claims, partial and repeated results,
  renewals, revoking, removals, changes of order and kills. Totals, reserves, noise, statuses, the choice
  of area and the picture's bytes all matched.
- 24 callers at once through 20 kills, with revoking, removals, changes of order and renewals at the
  moment of expiry. No seed came twice in 7,765 claims, and the totals were exact.
- Strangers and the wrong role, odd names, scenes, numbers, seeds, windows and cursors, repeated
  idempotency keys, and paging through 137 renders.
- 4,096 by 4,096, with 16 downloads at once, 4,096 claims that expired while the server was down, and
  15 removals and a redrawing together across a kill. It took under 300 MB. With 600 workers on the
  same tiles, a result took 0.09 s and a removal 1.1 s.
- Each data file cut short or deleted, the folder reached through a link, and a second server on it.
  It either had all of its data or refused to start.
- README.md's "Try it", with the demo worker.

I didn't try a full disk, a power failure or a clock that's set back.
