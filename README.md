# Rays Where the Noise Is

An HTTP render coordinator. You post a scene reference, a picture size and a sample budget. Friends'
computers claim rectangles and return each pixel's sample count, sum and sum of squares. The server
merges them, divides rectangles where the noise is uneven, and sends further work to the noisiest.

A patch whose first samples all miss a small lamp looks black and free of noise. So an area with
less than a quarter of the average count of its tile, a square of 32 by 32, is `behind`, and catches
up before noisy areas get more. That has a limit: **light that a whole tile's first samples miss can
stay missed.** That's likelier at the right and bottom edges, where a tile may have only a few
pixels. The remedy is a higher `min_samples`, which you can set later without losing any samples.

## Try it

    stet build
    export OWNER_TOKEN=$(python3 -c 'import secrets; print(secrets.token_hex(16))')
    tmp/main &

Once it's listening, let a worker in, post a cheap preview, and run the small ray tracer in demo/:

    URL=http://127.0.0.1:8080
    owner() { curl -s -H "Authorization: Bearer $OWNER_TOKEN" "$@"; }
    field() { python3 -c "import json, sys; print(json.load(sys.stdin)['$1'])"; }

    export TOKEN=$(owner $URL/workers --json '{"name": "ann"}' | field token)
    ID=$(owner $URL/renders --json '{"scene": "balls", "width": 160, "height": 100,
      "budget": 64000, "min_samples": 4, "target_noise": 0.5}' | field id)
    python3 demo/worker.py --stay $URL/renders/$ID &

    while [ $(owner $URL/renders/$ID | field status) = rendering ]; do sleep 1; done
    owner $URL/renders/$ID/picture.png -o preview.png

The preview is grainy, so continue it with more budget and a higher minimum. Its samples all still
count. Without `--stay`, the worker would have quit when it was told `finished` or `out_of_budget`.
With it, it asks again every five seconds until you stop it.

    owner -X PATCH $URL/renders/$ID --json '{"budget": 800000, "min_samples": 16}'

    # about half a minute
    while [ $(owner $URL/renders/$ID | field status) = rendering ]; do sleep 1; done
    owner $URL/renders/$ID/picture.png -o picture.png
    owner $URL/renders/$ID/noise.png -o noise.png
    owner "$URL/renders/$ID/pixels?x=40&y=60&width=2&height=1"

The settings are `OWNER_TOKEN` (16 bytes or more), `DATA` (the folder for its data, `data`), `HOST`
(127.0.0.1) and `PORT` (8080). It speaks plain HTTP. To open it to friends, put it behind a proxy
that does TLS, and set `STET_BEHIND_PROXY=https` and `HOSTS` to its public name.

## The API

Send `Authorization: Bearer TOKEN`. An error looks like `{"error": "wait", "message": "…"}`. A list
that has a `next` goes on at `?from=NEXT`. `GET /healthz` needs no token.

| Who | Request | What it does |
|-|-|-|
| Owner | `POST /workers` | Takes a `name`, and returns its `token`, once |
| Owner | `GET /workers` | Lists the names |
| Owner | `DELETE /workers/:name` | Revokes the token, and makes the worker's open claims late at once, as if they had expired. Its results stay |
| Owner | `POST /renders` | Takes an order, and returns the render with its `id` |
| Owner | `PATCH /renders/:id` | Takes changes to the order, and returns the render |
| Owner | `DELETE /renders/:id/workers/:name` | Starts removing that worker's results. They're gone when the render lists the worker as `removed` |
| Worker | `POST /renders/:id/claims` | Returns a claim, or 409 with `wait`, `finished` or `out_of_budget` |
| Worker | `POST /claims/:seed/renew` | Asks for more time, and returns the claim |
| Worker | `POST /results` | Takes the result for a claim |
| Both | `GET /renders`, `GET /renders/:id` | The order, each worker's samples, whether it's `updating`, and a `status` of `rendering`, `finished` or `out_of_budget` |
| Both | `GET /renders/:id/pixels` | Each pixel's totals, `mean` and `noise`, by rows. Choose up to 65,536 with `x`, `y`, `width` and `height` |
| Both | `GET /renders/:id/areas` | The map of the noise: each area's `rect`, `noise`, `fewest_samples`, and a `status` of `short`, `behind`, `noisy` or `finished` |
| Both | `GET /renders/:id/picture.png` | The picture so far |
| Both | `GET /renders/:id/noise.png` | The map, drawn. Short areas are gray-blue, behind ones violet, finished ones green, and noisy ones go from dark red to white |

**An order** has these fields. Noise is how far one standard error moves a pixel on the screen, in
levels from 0 to 255, with a gamma of 2.

| Field | Default | Meaning |
|-|-|-|
| `scene` | | Up to 2,000 bytes that tell the workers what to trace |
| `width`, `height` | | 1 to 4,096 |
| `budget` | | Samples in the whole picture. It has to cover the minimum |
| `min_samples` | 16 | What each pixel needs before its area can be finished. At least 2 |
| `target_noise` | 0 | An area with its minimum and no more noise than this is finished, unless it's behind |
| `white` | 65535 | The sample value that's full brightness. Lower it to leave room for brighter light |
| `claim_seconds` | 600 | How long a claim keeps its area from other workers, from 10 to 86,400 |

**A change** has any of `budget`, `min_samples`, `target_noise` and `claim_seconds`, and the rest keep
their values. Each may go up or down at any time, within the same limits. The budget includes what's
already counted, and may be below that, but has to cover the minimum. A raised minimum is handed out
even past the budget. `scene`, `width`, `height` and `white` may be sent as they are, and any other
value gets 400 `cannot_change`. Claims that are out keep their expiry and their part of the budget,
and their results count in full.

A new `min_samples` or `target_noise` has every tile's areas redrawn, so a render may reopen or
finish. That goes on after the reply, and after a crash. Until it ends, the render is `updating` and
`rendering`, a claim gets 409 `wait`, and `areas` and `noise.png` get 409 `updating`. Everything else
works meanwhile, including a further change.

**A claim** has a `seed`, a `rect`, a number of `samples` and the time that it `expires`, along with
the `scene`, `picture_width`, `picture_height` and `white`. For each pixel, seed the tracer from the
seed and the pixel's position, and take that many samples. A sample is red, green and blue, each a
whole number from 0 to 65,535. **The result** lists the pixels by rows, from the top left:

    {"seed": 7, "rect": {"x": 32, "y": 0, "width": 1, "height": 1},
     "pixels": [{"count": 2, "sum": [30, 8, 0], "squares": [500, 32, 0]}]}

A pixel's `count` may be anything from 1 to `samples`. Pixels that keep too few put their area behind.
Once the area averages half of its tile's count, they're claimed without the rest of it, which may
take many small claims. If a reply is lost, send the result again: 409 `seed_used` means that there's
nothing more to do for that claim.

**A renewal** says that a worker is still tracing, so that `claim_seconds` can be short. It has no
body. The claim then `expires` the render's present `claim_seconds` from now, or when it would have,
if that's later, and its seed, rectangle and samples stay the same. An open claim keeps its part of
the budget, and can be renewed any number of times, whatever the render's status. The token and the
seed are refused as they are for a result.

A late claim can be renewed too. It's then open again, and reserves its samples times its pixels. It
may get one of these 409s instead. A refusal changes nothing, so carry on tracing: the result still
counts.

| Code | Why the late claim isn't renewed |
|-|-|
| `too_many_claims` | The worker already has 256 open claims |
| `area_taken` | An open claim overlaps it, even one of the worker's own |
| `over_budget` | The budget can't pay for it, and it would take a pixel beyond the minimum |

**A worker that claims and never answers can stall a render.** Others are told to `wait` for its areas
and its part of the budget, and it can renew them, or claim them again as they expire. The remedy is
to revoke it, which frees them at once and keeps its results. If its name gets a new token, it can
still answer or renew those claims, as it can any late one.

## What's proved, and what isn't

The proofs trust the store's library. They're about calls that return, so they don't rule out a
panic, which fails that request or job and saves nothing. They end at the stored data: reading a
request and writing its reply are only tested.

Most of them rest on `is_valid` in src/valid.stet. It's proved that an empty store is valid, and
that every route and job keeps it so. Nothing checks that as the server runs, so it's assumed of data
that an earlier release wrote. test/upgrade.py opens data from the release before `behind`, and goes
on with its renders.

- **No seed is counted twice.** It's proved that no route or job hands a seed out again, or adds to
  a worker's share of a tile without using up a claim of that worker's on the tile. It's also proved
  that a merge succeeds only for a seed that's still out, and uses it up.
- **A valid result is always accepted.** It's proved that a merge succeeds exactly when the result
  fits a stored claim of a worker that the owner hasn't removed, whatever the time, the budget or the
  areas. Totals of real samples always pass its bounds, and a claim's expiry changes nothing about
  which results fit. That a claim stays until it's answered or its worker is removed is checked on
  every change. That the checks on each change let a valid result through is only tested.
- **Order makes no difference.** It's proved that a merge adds just what was sent to the totals and
  to the worker's share, and that such sums are the same in any order. It's proved that every route
  and job keeps a tile's areas and their statuses just those that its stored totals give, unless
  it awaits a redrawing. A tile that an earlier release stored keeps its old areas until its totals,
  the minimum or the target noise change.
- **Removal is exact.** It's proved that a tile's totals are always the sum of its workers' shares,
  and that a worker that's listed as `removed` has no shares or claims, so the totals are then the
  others' alone. Each step of a removal subtracts whole shares of that worker, and touches no other
  share, total or claim. It ends the removal or leaves less to do, and the areas are redrawn as above.
  That shares go only in a removal that the owner started is checked on every change. That the steps
  keep being run, even after a crash, is only tested.
- **Nothing is finished early.** It's proved that the stored areas always cover just the picture's
  pixels, and that an area is `short` exactly when one of its pixels lacks the minimum, unless its
  tile awaits a redrawing. A render is `finished` exactly when all of its areas are and no removal or
  redrawing is under way, and then every pixel has the present minimum. Finished areas are also
  checked against the minimum on every change to their tile, and as it's redrawn.
- **Nothing is finished while it's behind.** It's proved that dividing a tile calls an area `behind`,
  and so not finished, exactly when it has its minimum and one of its pixels has less than a quarter
  of the tile's average count, unless they all have a million samples. The stored areas are those
  that dividing gives, as above, and finished ones are checked for this whenever a tile's areas or
  totals change. It's also proved that, of a tile's free areas, short ones go first, and then behind
  ones, fewest samples first.
- **Catching up is only for pixels that are far behind.** It's proved that every claim is handed out
  within an unfinished area, and that if the area is behind, the claim's pixels then average less than
  half of their tile's count. A renewal doesn't look at the areas again. It's also proved that
  choosing a part of such an area gives all of it while it's under half, and otherwise only pixels
  under a quarter. Which of those it gives, that the claim is for just that part, and how many samples
  it asks for, are only tested.
- **The budget holds.** It's proved that whenever a claim is handed out, or a late one is renewed,
  the stored samples and all that the open claims ask for fit in the budget, or else the claim takes
  none of its pixels beyond the minimum. So the minimum, late results and claims from before the
  budget was lowered can still go past it. It's proved that a render's and each worker's counts are
  the samples that are stored, and that a render's reserve is what its open claims hold.
- **Open claims never overlap.** That's proved for every route and job, and so is that the
  rectangles kept from other workers are just those of the open claims.
- **A revoked worker holds nothing.** It's proved that revoking makes all of the worker's claims late,
  in every render, and changes no other claim, no total and no share. As above, a late claim keeps no
  area and no budget. It's proved that no route or job takes a token away and leaves its worker an
  open claim. That a worker with no token gets no new one is checked on every change. Claims of a
  worker that an earlier release revoked stay open until they expire.
- **Renewing only gives a claim more time.** It's proved that a renewal succeeds exactly when the claim
  is the worker's own, the worker isn't removed from that render, and the claim is open or none of the
  three 409s applies. It's proved that the expiry and the reserve are then as described above, so the
  expiry never comes nearer. The totals, shares and other claims stay as they were, the same results
  are accepted, and a refusal changes nothing. That no other route or job renews someone else's claim,
  or brings an open one's expiry nearer while leaving it open, is checked on every change. Counting a
  worker's open claims, which code a refusal gets, and that a claim goes late at its new time, even
  after a crash, are only tested.
- **Changing an order loses nothing.** It's proved that a change, and each step of its redrawing,
  leave all totals, shares, counts and claims as they were, so the same results are accepted.
- **The areas go by the present order.** It's proved that, from a new minimum or target noise on, each
  tile either awaits its redrawing or has just the areas that its totals give under the present order.
  A change starts a redrawing exactly when one of those two values differs, and never ends one. While
  any tile waits, the render is `rendering` and hands out no claim. Each step ends the redrawing or
  moves it on. That `areas` and `noise.png` are refused meanwhile, that the steps keep being run, even
  after a crash, and that they don't hold up other requests, are only tested.
- **Checked on every change, and not proved:** that only the owner lets workers in, posts a render,
  changes an order or starts a removal, that a render's scene, size and white never change, and that
  a removal is final.
- **Only tested:** that a worker gets a claim whenever there's work and budget for it, when a render
  is `out_of_budget`, the noise figures, that an area above the target noise isn't finished, where
  areas are divided, the choice of the next tile, the PNG files, signing in and who may read what,
  and surviving crashes, races and a failing disk.

The server refuses totals that are out of bounds, but it can't tell whether a worker really traced
the scene with the seed that it was given. That's what removal is for.

slow/largest.py fills a picture of 4,096 by 4,096. On four cores, that took 23 s, drawing it 1 s and
removing its worker 11 s, in 175 MB of memory. Redrawing its areas took 13 s with every tile fully
divided, and held up no request for more than 0.02 s. slow/largest_change.py changes a finished
picture of that size, and kills the server as it replies.
