# Rays Where the Noise Is

This server lets your friends' computers help you render a ray-traced picture. A ray tracer averages
random samples of light, so a picture starts grainy and gets smoother as it has more of them. The
server shares out the work over HTTP, adds up what comes back, and sends further work to the parts
that are still noisy. It stores everything, and you can look at the picture at any time. It traces
nothing itself, so demo/worker.py has a small tracer to start from.

## How a render works

You're the **owner**, and you give each friend's computer a token, which makes it a **worker**. You
start a **render** by posting an **order**, which names a scene and a size. It also has a **budget**,
which is the number of samples for the whole picture, and a **minimum** for each pixel.

The server cuts the picture into **tiles** of 32 by 32 pixels. A tile starts as one **area**, and is
divided into smaller ones where its noise is uneven. **Noise** is how uncertain a pixel still is: how
far one standard error moves it on the screen, in levels from 0 to 255, with a gamma of 2. Each area
has one of four statuses, and they get work in this order:

1. An area is `short` while any of its pixels has less than the minimum.
2. It's `behind` while any of its pixels **lags**, by having less than a quarter of its tile's average
   count of samples. A patch whose first samples all miss a small lamp looks black and free of noise,
   so this makes it catch up.
3. It's `noisy` while it has more noise than the order's target. The noisiest goes first.
4. Otherwise it's `finished`, and gets no more.

A worker asks for a **claim**, which is an area or part of one, with a number of samples to take and a
seed for its random numbers. It sends back a **result**, with each pixel's count of samples, their sum
and their sum of squares. The server adds those to the render's **totals**, and remembers each worker's
**share** of them, so that you can **remove** one worker's results exactly.

A claim is **open** until it's answered or its time runs out. Meanwhile nobody else gets its area, and
it **reserves** part of the budget. After that it's **late**, and its area may go to someone else under
a new seed. Both results then count. A worker that needs more time can **renew** its claim.

The render ends when every area is finished, or when the budget is spent. You can then change its order
to go on.

## Try it

Build the server, and start it with a token of your own:

    stet build
    export OWNER_TOKEN=$(python3 -c 'import secrets; print(secrets.token_hex(16))')
    tmp/main &

Once it's listening, let a worker in, post a cheap preview, and run the small ray tracer in demo/:

    URL=http://127.0.0.1:8080
    owner() { curl -s -H "Authorization: Bearer $OWNER_TOKEN" "$@"; }
    field() { python3 -c "import json, sys; print(json.load(sys.stdin)['$1'])"; }

    export TOKEN=$(owner $URL/workers --json '{"name": "ann"}' | field token)
    ID=$(owner $URL/renders --json '{"scene": "balls", "width": 160, "height": 100,
      "budget": 64000, "min_samples": 4, "target_noise": 0.5}' | field id)
    python3 demo/worker.py --stay $URL/renders/$ID &

    while [ $(owner $URL/renders/$ID | field status) = rendering ]; do sleep 1; done
    owner $URL/renders/$ID/picture.png -o preview.png

The preview is grainy, so continue it with more budget and a higher minimum. Its samples all still
count. Without `--stay`, the worker would have quit when it was told `finished` or `out_of_budget`.
With it, it asks again every five seconds until you stop it.

    owner -X PATCH $URL/renders/$ID --json '{"budget": 800000, "min_samples": 16}'

    # about half a minute
    while [ $(owner $URL/renders/$ID | field status) = rendering ]; do sleep 1; done
    owner $URL/renders/$ID/picture.png -o picture.png
    owner $URL/renders/$ID/noise.png -o noise.png
    owner "$URL/renders/$ID/pixels?x=40&y=60&width=2&height=1"

## Running it for friends

The settings are `OWNER_TOKEN` (16 bytes or more), `DATA` (the folder for its data, `data`), `HOST`
(127.0.0.1) and `PORT` (8080). It speaks plain HTTP. To open it to friends, put it behind a proxy
that does TLS, and set `STET_BEHIND_PROXY=https` and `HOSTS` to its public name.

**Take a copy of the data before you upgrade.** A new release may upgrade the data as it starts, and
an earlier release may then refuse it.

**Stop the workers before you put back a copy of the data.** The seeds since that copy are handed out
again, so a result that's still on its way could count for a new claim. One that names its `render`,
as the demo worker's do, can't count in another render, but one that doesn't can.

**Light that a whole tile's first samples miss can stay missed,** since an area only catches up with
its own tile. That's likelier at the right and bottom edges, where a tile may have only a few pixels.
The remedy is a higher `min_samples`, which you can set later without losing any samples.

**Leave room in the budget.** What the picture's pixels still lack of the minimum is kept back from
all other new claims, even while those pixels are claimed. A tile with a few short pixels is traced
whole only while the budget can pay beside that, and the tile averages under twice the minimum.
Otherwise they're claimed without the rest. So are a behind area's lagging pixels, once the area
averages half of its tile's count. A tracer that drops samples can therefore cause many small claims,
especially on a tight budget.

**Workers may stand idle.** A noisy area isn't handed out while someone is tracing a noisy one with
more than four times its noise, so that the budget is still there for the worse one. They're told to
`wait`. A short area's claim holds nobody up in this way, since its noise isn't known. It keeps back
just its reserve, and what its pixels lack of the minimum.

**A worker that claims and never answers can stall a render.** Others are told to `wait` for its areas
and its part of the budget, and it can renew them, or claim them again as they expire. The remedy is
to revoke its token, which frees them at once and keeps its results. If its name gets a new token, it's
the same worker as before, and can still answer or renew those claims, as it can any late one.

**A worker can send a wrong picture.** The server refuses totals that are out of bounds, but it can't
tell whether a worker really traced the scene with the seed that it was given. That's what removal is
for.

**The largest picture is 4,096 by 4,096.** On four cores, slow/largest.py took 23 s to fill one, 1 s to
draw it and 11 s to remove its worker, in 175 MB of memory. Redrawing its areas took 13 s with every
tile fully divided, and held up no request for more than 0.02 s. slow/largest_change.py changes a
finished picture of that size, and kills the server as it replies.

## The API

Send `Authorization: Bearer TOKEN`. An error looks like `{"error": "wait", "message": "…"}`. A list
that has a `next` goes on at `?from=NEXT`. `GET /healthz` needs no token. Every worker may see every
render, and the owner's token can't claim work.

| Who | Request | What it does |
|-|-|-|
| Owner | `POST /workers` | Takes a `name`, and returns its `token`, once |
| Owner | `GET /workers` | Lists the names |
| Owner | `DELETE /workers/:name` | Revokes the token, and makes the worker's open claims late at once, as if they had expired. Its results stay |
| Owner | `POST /renders` | Takes an order, and returns the render with its `id` |
| Owner | `PATCH /renders/:id` | Takes changes to the order, and returns the render |
| Owner | `DELETE /renders/:id/workers/:name` | Starts removing that worker's results. They're gone when the render lists the worker as `removed` |
| Worker | `POST /renders/:id/claims` | Returns a claim, or 409 with `wait`, `finished` or `out_of_budget` |
| Worker | `POST /claims/:seed/renew` | Asks for more time, and returns the claim |
| Worker | `POST /results` | Takes the result for a claim |
| Both | `GET /renders`, `GET /renders/:id` | The order, each worker's samples, whether it's `updating`, and a `status` of `rendering`, `finished` or `out_of_budget` |
| Both | `GET /renders/:id/pixels` | Each pixel's totals, `mean` and `noise`, by rows. Choose up to 65,536 with `x`, `y`, `width` and `height` |
| Both | `GET /renders/:id/areas` | The map of the noise: each area's `rect`, `noise`, `fewest_samples`, and a `status` of `short`, `behind`, `noisy` or `finished` |
| Both | `GET /renders/:id/picture.png` | The picture so far |
| Both | `GET /renders/:id/noise.png` | The map, drawn. Short areas are gray-blue, behind ones violet, finished ones green, and noisy ones go from dark red to white |

### Orders

An order has these fields.

| Field | Default | Meaning |
|-|-|-|
| `scene` | | Up to 2,000 bytes that tell the workers what to trace |
| `width`, `height` | | 1 to 4,096 |
| `budget` | | Samples in the whole picture. It has to cover the minimum |
| `min_samples` | 16 | What each pixel needs before its area can be finished. At least 2 |
| `target_noise` | 0 | An area with its minimum and no more noise than this is finished, unless it's behind |
| `white` | 65535 | The sample value that's full brightness. Lower it to leave room for brighter light |
| `claim_seconds` | 600 | How long a claim keeps its area from other workers, from 10 to 86,400 |

A change has any of `budget`, `min_samples`, `target_noise` and `claim_seconds`, and the rest keep
their values. Each may go up or down at any time, within the same limits. The budget includes what's
already counted, and may be below that, but has to cover the minimum. A raised minimum is handed out
even past the budget. `scene`, `width`, `height` and `white` may be sent as they are, and any other
value gets 400 `cannot_change`. Claims that are out keep their expiry and their part of the budget,
and their results count in full.

A new `min_samples` or `target_noise` has every tile's areas redrawn, so a render may reopen or
finish. That goes on after the reply, and after a crash. Until it ends, the render is `updating` and
`rendering`, a claim gets 409 `wait`, and `areas` and `noise.png` get 409 `updating`. Everything else
works meanwhile, including a further change.

### Claims and results

A claim has a `seed`, a `rect`, a number of `samples` and the time that it `expires`, along with
the id of its `render`, and the `scene`, `picture_width`, `picture_height` and `white`. For each pixel,
seed the tracer from the seed and the pixel's position, and take that many samples. A sample is red,
green and blue, each a whole number from 0 to 65,535. The result lists the pixels by rows, from
the top left:

    {"seed": 7, "render": "0668a13e…", "rect": {"x": 32, "y": 0, "width": 1, "height": 1},
     "pixels": [{"count": 2, "sum": [30, 8, 0], "squares": [500, 32, 0]}]}

`render` is optional. If it isn't the render of that seed's claim, the result gets 409 `wrong_render`
and changes nothing.

A pixel's `count` may be anything from 1 to `samples`, since a tracer may drop some. If a reply is
lost, send the result again: 409 `seed_used` means that there's nothing more to do for that claim.

### Renewals

A renewal says that a worker is still tracing, so that `claim_seconds` can be short. It has no
body. The claim then `expires` the render's present `claim_seconds` from now, or when it would have,
if that's later, and its seed, rectangle and samples stay the same. An open claim keeps its part of
the budget, and can be renewed any number of times, whatever the render's status. The token and the
seed are refused as they are for a result.

A late claim can be renewed too. It's then open again, and reserves its samples times its pixels. A
renewal doesn't look at the areas, so this works even while the render is `updating`, and a finished
render stays `finished`. It may get one of these 409s instead. A refusal changes nothing, so carry on
tracing: the result still counts.

| Code | Why the late claim isn't renewed |
|-|-|
| `too_many_claims` | The worker already has 256 open claims |
| `area_taken` | An open claim overlaps it, even one of the worker's own |
| `over_budget` | It doesn't fit in the budget beside what's counted and reserved, and it would take a pixel beyond the minimum |

## What's proved, and what's only tested

Each statement below is marked as one of three kinds. A **proved** one holds for every input. A
**checked** one isn't proved, but the server tests it before it saves any change. The rest are **only
tested**, on some inputs.

### The limits of every proof

- The proofs are about the stored data, and trust the library that stores it.
- They don't rule out a panic, which fails that request or background job and saves nothing.
- Most of them need the stored data to be consistent, as `is_valid` in src/terms/valid.stet defines it.
  It's proved that a new store is, and stays so. Data from an earlier release is assumed to be, and
  test/upgrade.py and test/upgrade_short.py try some.
- A tile from an earlier release keeps its areas until its totals, the minimum or the target noise
  change. A worker that an earlier release revoked keeps its claims until they expire.

### Results

- **Proved:** No seed is counted twice. A seed is handed out once, unless a copy of the data is put
  back. A result counts only if its seed is still out, and uses it up. A worker's share of a tile grows
  only by using up its own claim on that tile.
- **Proved:** A result is merged exactly when it fits the worker's own claim, names no other render and
  the worker isn't removed, whatever the time, the budget or the areas. Totals of real samples are
  never out of bounds.
- **Proved:** The order of results makes no difference. A result adds just what was sent to the totals
  and to the worker's share, and such sums are the same in any order. A tile's areas and their statuses
  depend only on its totals and the render's order, unless it's waiting to be redrawn.
- **Proved:** A result that names a render never counts in another, whichever claim has its seed. One
  that names none has only its seed, worker and rectangle to go by.
- **Checked:** A claim stays until it's answered or its worker is removed.
- **Only tested:** The server's checks let a valid result be saved.

### Removing and revoking

- **Proved:** Removal is exact. A tile's totals are always the sum of its workers' shares. A worker
  that's listed as `removed` has no shares or claims, so the totals are then the others' alone. Each
  step of a removal brings its end nearer, and touches nobody else's shares or claims.
- **Proved:** A token is never taken away without all of its worker's claims going late, in every
  render. Revoking changes no other claim, no total and no share.
- **Checked:** Shares go only in a removal that the owner started, and a removal is final.
- **Checked:** Only the owner lets workers in, and a worker without a token gets no new claim.

### Areas

- **Proved:** The areas cover just the picture's pixels. An area is `short` exactly when one of its
  pixels lacks the minimum, unless it's waiting to be redrawn.
- **Proved:** An area that has its minimum is `behind` exactly when one of its pixels lags, unless they
  all have a million samples.
- **Proved:** A render is `finished` exactly when all of its areas are, and no removal or redrawing is
  under way. Every pixel then has the present minimum.
- **Only tested:** An area above the target noise isn't finished.
- **Only tested:** The noise figures and each area's `fewest_samples` are right, areas are divided in
  the right places, and they don't overlap.

### What a worker gets

- **Proved:** Every new claim is within an unfinished area. If that area is behind, the claim's pixels
  average less than half of their tile's count. A renewal doesn't look at the areas again.
- **Proved:** No noisy area is handed out while an open claim overlaps a noisy one with more than four
  times its noise.
- **Proved:** Open claims never overlap, and only an open claim holds a rectangle or any of the budget.
- **Proved:** Within a tile, short areas are ranked first, then behind ones, and then the noisiest.
- **Only tested:** The right areas count as free, and a claim follows the ranking.
- **Only tested:** A claim on a short or behind area has the right pixels, and a claim asks for the
  right number of samples.
- **Only tested:** Nothing else waits for a noisier area, and a worker gets a claim whenever there's
  work and budget for it and no reason to wait.

### The budget

- **Proved:** Only the minimum is handed out past the budget. When a claim is handed out, or a late one
  is renewed, the samples that are counted and all that the open claims ask for fit in the budget, or
  else the claim takes none of its pixels beyond the minimum.
- **Proved:** A new claim that takes any pixel beyond the minimum also fits beside all that's reserved
  and the server's figure for what the picture would still lack after it. Each tile's figure is counted
  afresh whenever its totals or the minimum change, and is 0 exactly when no pixel is short.
- **Proved:** A render's and each worker's counts match the stored samples, and a render's reserve is
  what its open claims hold.
- **Only tested:** A tile's figure is otherwise right, the tiles' figures are added up, and an earlier
  release's tiles are counted as the server starts.
- **Only tested:** A new render never counts more than its budget, unless a claim goes late or its
  order changes. Late results do count past it, and so do claims from before the budget was lowered,
  and a minimum that was raised beyond what's left.
- **Only tested:** A render is `out_of_budget` just when it should be.

### Renewing a claim

- **Proved:** A renewal succeeds exactly when the claim is the worker's own, the worker isn't removed,
  and the claim is open or none of the three 409s applies. The expiry and the reserve are then as
  described above, so an open claim's expiry never comes nearer. A claim that went late by revoking
  gets just the present `claim_seconds`, which may end sooner than it first would have.
- **Proved:** The totals, shares and other claims stay as they were, the same results are accepted, and
  a refusal changes nothing.
- **Checked:** Nothing else renews another worker's claim, or shortens one that stays open.
- **Only tested:** A worker's open claims are counted rightly for `too_many_claims`.

### Changing an order

- **Proved:** A change and its redrawing leave all totals, shares, counts and claims as they were, so
  the same results are accepted.
- **Proved:** A redrawing starts exactly when the minimum or the target noise changes, and each step
  brings its end nearer. Until it ends, the render is `rendering` and hands out no claim. After that,
  every tile has the areas that its totals give under the present order.
- **Checked:** Only the owner posts a render or changes an order, and a render's scene, size and white
  never change.
- **Only tested:** The order then has the values that you sent, and its budget covers the minimum.
- **Only tested:** During a redrawing, `areas` and `noise.png` are refused, and other requests aren't
  held up.

### Everything else

- **Only tested:** Requests are read and replies are written rightly, including their error codes.
- **Only tested:** The server survives crashes, races and a failing disk.
- **Only tested:** The background jobs keep running. They make claims late, remove a worker's results
  and redraw areas, and the last two go on when the clock is set back.
- **Only tested:** The PNG files, signing in, who may read what and the demo worker all work.
