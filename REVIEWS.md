# Reviews
The owner has since decided all that these two reviews left open. NOTES.md has today's rules.

## 2027-01-07, at 3664fd3
**No bug was found:** no lost or wrong totals, no panic, and no answer that SPEC.md, README.md or
NOTES.md rules out. But one gap that NOTES.md allows can nearly double a render's cost, so see 1.

### For the owner to decide
Each was seen in the built program, and follows NOTES.md as it's written. The worst is first.

1. **One bad pixel still takes the budget while its tile is short, and the render then overspends.**
   Post 160 by 100, with `min_samples` 64 and a budget of 1,024,000, which is just the minimum. Answer
   every claim in full with samples of 9,000, but give pixel (0, 0) a `count` of 1 each time.
   - It ends `out_of_budget` with **1,981,528 counted**, and up to 1,000 samples a pixel in the smooth
     first tile. With the bad pixel at (159, 99), it ends `finished` with exactly 1,024,000. At the
     default minimum and a budget of 256,000, it counts 378,760.
   - Take 64 by 32, a budget of 2,048,000, a smooth left tile with that pixel, and a noisy right tile.
     With a minimum of 16, the noisy tile gets 93% of the budget. With 64, **it gets nothing beyond its
     minimum**, and the smooth tile gets about 2,000 a pixel. You called that outcome a fault for
     behind areas, and README.md advises a higher minimum.
   - Each claim is within rule 6, since a short area goes out whole while the budget can pay, and the
     other tiles' minimum then goes past it. Should the budget keep back what the minimum still needs,
     and should a short area that's mostly rich go out in parts, as a behind one does? I'd want both.
2. **A raised minimum overspends a budget that could have paid for it,** with no dropped samples. Post
   128 by 128 with a budget of 655,360, and make the right half of each tile noisy, so that the halves
   end at 16 and 64. Change to a minimum of 64 and a budget of 1,048,576. The short pixels need 393,216
   samples, and just that many are left. It ends with 1,245,184 counted, 19% over. Keeping back
   what the minimum still needs, as in 1, would settle this too.
3. **A tight budget and a tracer that drops samples mean many tiny claims.** 160 by 100 has 20 tiles.
   With a budget of just the default minimum, it took 340 claims when 1% of samples were dropped, and
   went 13% over. At 10% it took 2,799 claims, most of them under four pixels, and went 25% over.
4. **`over_budget` can have an area traced twice,** which bears on the open question in NOTES.md. In
   8 by 4 with 512 counted, A's claim for 16 went late with 511 of the budget left. Its renewal was
   refused, and B was then given the same area for 15.
5. **A late claim that's no longer needed is renewed all the same.** A's claim went late, and B
   finished the render. A's renewal got 200, and the `finished` render then had 512 reserved. Nothing
   in the reply tells A that it could stop.

I also saw the limits that you've already accepted. Three results for one area, each of them late,
counted 1,536 against a budget of 512. A picture whose first samples are all black is finished at once.

### What was tried
- 739 random histories of 150 steps against a separate model, with claims, partial and repeated results,
  renewals, revoking, removals, changes of order and kills. Totals, reserves, noise, statuses, the choice
  of area and the picture's bytes all matched.
- 24 callers at once through 20 kills, with revoking, removals, changes of order and renewals at the
  moment of expiry. No seed came twice in 7,765 claims, and the totals were exact.
- Strangers and the wrong role, odd names, scenes, numbers, seeds, windows and cursors, repeated
  idempotency keys, and paging through 137 renders.
- 4,096 by 4,096, with 16 downloads at once, 4,096 claims that expired while the server was down, and
  15 removals and a redrawing together across a kill. It took under 300 MB. With 600 workers on the
  same tiles, a result took 0.09 s and a removal 1.1 s.
- Each data file cut short or deleted, the folder reached through a link, and a second server on it.
  It either had all of its data or refused to start.
- README.md's "Try it", with the demo worker.

I didn't try a full disk, a power failure or a clock that's set back.

## 2027-01-07, a second review, at 0fe70eb
**No bug was found.** The code is the same as in the review above, and this one looked where that
didn't. Its five gaps are still open.

### For the owner to decide
The worst is first. The third was seen on the tests' simulated clock, and the rest in the built program.

1. **With several workers, the budget can be spread evenly instead of going to the noise.** Post 160
   by 100 with a budget of 3,200,000. Let the samples be 9,000 ± 9,000 in the top left tile, and
   9,000 ± 90 elsewhere. Each worker holds one claim, for a time in proportion to its samples.

   | Workers | Samples a pixel in the noisy tile | Its noise |
   |-|-|-|
   | 1 | 2,891 | 0.88 |
   | 4 of equal speed | 1,024 | 1.48 |
   | 16 of equal speed | **200, just its even share** | 3.35 |
   | 4 that take 10, 3, 1 and 1 times as long, and first ask in that order | **200** | 3.35 |

   - That follows NOTES.md: while one worker holds the noisy tile, only its even share is kept back,
     and the others are given tiles with a hundredth of its noise. But it's the case that SPEC.md is
     about, and nothing tells you that more friends can mean a grainier picture for the same budget.
   - It matters less when the noise is widespread. In the demo's scene, at the same size and budget,
     32 workers left 9% more noise than one.
   - A `target_noise` of 0.5 gave the noisy tile 2,891 even with 32 workers, though most of them then
     wait. Should workers wait when all that's free is far smoother than what's held, or should
     README.md advise setting a target?
2. **After a copy of the data is put back, a result can count in the wrong render.** Post `red` and
   `blue`, each 8 by 4 with a budget of 512. Stop the server, copy its data folder, and start it. A
   claims `red`, and gets seed 1. Put the copy back, and have A claim `blue`, which gets seed 1 again.
   A's result for `red` then gets 200 and **finishes `blue`**, and its real one gets `seed_used`.
   It takes the same worker, seed and rectangle, as when two processes share a token. The server's
   log asks for backups, and README.md doesn't say to stop the workers before restoring one.
3. **Setting the clock back pauses a removal or a redrawing for as long.** I set it back an hour just
   after starting both. After 50 minutes one render was still `updating` and refused claims, and the
   other still had three quarters of the removed worker's samples. A restart didn't help, nor did
   repeating the removal. Both had ended by 75 minutes. Open claims last that much longer too.
4. **The demo worker quits if a reply is cut off inside its body,** even with `--stay`. I dropped the
   last five bytes of a receipt, and it ended with `IncompleteRead`. The result had counted. It
   retried after the refused and reset connections that I tried.

### What was tried
- A full disk, 11 power losses during a removal or a redrawing, and a clock set back and forward, all
  simulated. With the disk full, writes got 507 and reads went on. Nothing acknowledged was lost.
- 18 upgrades from builds of three earlier commits, each killed just after a revoking and the start
  of a removal. The renders then ran to their end, with exact totals.
- 123,475 results from eight workers at 1,920 by 1,080, then a kill and the removal of seven. The
  totals were exact. Memory stayed near 120 MB and the data under 100 MB, but each result wrote about
  220 KB to the disk, 27 GB in all.
- The demo's scene in a faster tracer, up to 1,920 by 1,080 at 200 samples a pixel, and four demo
  workers through eight kills. None went over its budget.
- One flipped bit in the journal or a table's file, 40 times. The server refused to start, replied
  500 or gave the right pixels, and never gave wrong ones.
- A million samples a pixel at nearly full brightness, a `white` of 1, and the largest PNG files with
  a memory limit of 256 MB.
- Misspelled, repeated and null fields, indented and chunked results, one idempotency key from two
  workers, 3,000 wrong tokens, and README.md's proxy settings. No token was in the data or the log.

I didn't try a real proxy with TLS, or a slow network. I didn't check again what README.md calls proved.
