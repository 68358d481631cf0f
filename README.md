# Rays Where the Noise Is

An HTTP render coordinator. You post a scene reference, a picture size and a sample budget. Friends'
computers claim rectangles and return each pixel's sample count, sum and sum of squares. The server
merges them, divides rectangles where the noise is uneven, and sends further work to the noisiest.

A patch whose first samples all miss a small lamp looks black and free of noise. So an area with
less than a quarter of the average count of its tile, a square of 32 by 32, is `behind`, and catches
up before noisy areas get more. That has a limit: **light that a whole tile's first samples miss can
stay missed.** The remedy is a higher `min_samples`.

## Try it

    stet build
    export OWNER_TOKEN=$(python3 -c 'import secrets; print(secrets.token_hex(16))')
    tmp/main &

Once it's listening, let a worker in, post a render, and run the small ray tracer in demo/:

    URL=http://127.0.0.1:8080
    owner() { curl -s -H "Authorization: Bearer $OWNER_TOKEN" "$@"; }
    field() { python3 -c "import json, sys; print(json.load(sys.stdin)['$1'])"; }

    export TOKEN=$(owner $URL/workers --json '{"name": "ann"}' | field token)
    ID=$(owner $URL/renders --json '{"scene": "balls", "width": 160, "height": 100,
      "budget": 800000, "target_noise": 0.5}' | field id)
    python3 demo/worker.py $URL/renders/$ID     # about half a minute

    owner $URL/renders/$ID/picture.png -o picture.png
    owner $URL/renders/$ID/noise.png -o noise.png
    owner "$URL/renders/$ID/pixels?x=40&y=60&width=2&height=1"

The settings are `OWNER_TOKEN` (16 bytes or more), `DATA` (the folder for its data, `data`), `HOST`
(127.0.0.1) and `PORT` (8080). It speaks plain HTTP. To open it to friends, put it behind a proxy
that does TLS, and set `STET_BEHIND_PROXY=https` and `HOSTS` to its public name.

## The API

Send `Authorization: Bearer TOKEN`. An error looks like `{"error": "wait", "message": "…"}`. A list
that has a `next` goes on at `?from=NEXT`. `GET /healthz` needs no token.

| Who | Request | What it does |
|-|-|-|
| Owner | `POST /workers` | Takes a `name`, and returns its `token`, once |
| Owner | `GET /workers` | Lists the names |
| Owner | `DELETE /workers/:name` | Revokes the token. The worker's results stay |
| Owner | `POST /renders` | Takes an order, and returns the render with its `id` |
| Owner | `DELETE /renders/:id/workers/:name` | Starts removing that worker's results. They're gone when the render lists the worker as `removed` |
| Worker | `POST /renders/:id/claims` | Returns a claim, or 409 with `wait`, `finished` or `out_of_budget` |
| Worker | `POST /results` | Takes the result for a claim |
| Both | `GET /renders`, `GET /renders/:id` | The order, each worker's samples, and a `status` of `rendering`, `finished` or `out_of_budget` |
| Both | `GET /renders/:id/pixels` | Each pixel's totals, `mean` and `noise`, by rows. Choose up to 65,536 with `x`, `y`, `width` and `height` |
| Both | `GET /renders/:id/areas` | The map of the noise: each area's `rect`, `noise`, `fewest_samples`, and a `status` of `short`, `behind`, `noisy` or `finished` |
| Both | `GET /renders/:id/picture.png` | The picture so far |
| Both | `GET /renders/:id/noise.png` | The map, drawn. Short areas are gray-blue, behind ones violet, finished ones green, and noisy ones go from dark red to white |

**An order** has these fields. Noise is how far one standard error moves a pixel on the screen, in
levels from 0 to 255, with a gamma of 2.

| Field | Default | Meaning |
|-|-|-|
| `scene` | | Up to 2,000 bytes that tell the workers what to trace |
| `width`, `height` | | 1 to 4,096 |
| `budget` | | Samples in the whole picture. It has to cover the minimum |
| `min_samples` | 16 | What each pixel needs before its area can be finished. At least 2 |
| `target_noise` | 0 | An area with its minimum and no more noise than this is finished, unless it's behind |
| `white` | 65535 | The sample value that's full brightness. Lower it to leave room for brighter light |
| `claim_seconds` | 600 | How long a claim keeps its area from other workers, from 10 to 86,400 |

**A claim** has a `seed`, a `rect`, a number of `samples` and the time that it `expires`, along with
the `scene`, `picture_width`, `picture_height` and `white`. For each pixel, seed the tracer from the
seed and the pixel's position, and take that many samples. A sample is red, green and blue, each a
whole number from 0 to 65,535. **The result** lists the pixels by rows, from the top left:

    {"seed": 7, "rect": {"x": 32, "y": 0, "width": 1, "height": 1},
     "pixels": [{"count": 2, "sum": [30, 8, 0], "squares": [500, 32, 0]}]}

A pixel's `count` may be anything from 1 to `samples`. If a reply is lost, send the result again:
409 `seed_used` means that there's nothing more to do for that claim.

## What's proved, and what isn't

The proofs trust the store's library, and are about calls that return.

- **No seed is counted twice.** It's proved that no route or job hands a seed out again, and that a
  merge succeeds only for a seed that's still out, and uses it up. That samples get in by no other
  way is checked on every change.
- **Order makes no difference.** It's proved that a merge adds just what was sent to the totals and
  to the worker's share, and that such sums are the same in any order. That a valid result is
  accepted whenever it comes, and that the areas and statuses come out the same, are only tested.
- **Removal is exact.** It's proved that removing a share subtracts it from its tile and changes no
  other, and that this leaves what the other results alone would give. It's checked on every change
  that the totals equal the sum of the shares, and that a removal ends with none of its worker's left.
  That it leaves no mark on the areas is only tested.
- **Nothing is finished early.** It's proved that dividing a tile leaves no pixel out, and calls an
  area finished only if each of its pixels has the minimum. The stored areas are checked against
  the minimum on every change. Working out a whole render's status from them is only tested.
- **Nothing is finished while it's behind.** It's proved that dividing a tile calls an area `behind`,
  and so not finished, exactly when it has its minimum and one of its pixels has less than a quarter
  of the tile's average count, unless they all have a million samples. Finished areas are checked for
  that whenever a tile's areas or totals change. A tile that an earlier release stored keeps its old
  areas until then. It's also proved that, of a tile's free areas, short ones go first, and then
  behind ones, fewest samples first. Working out which of a tile's pixels are in the picture is only
  tested.
- **The budget holds.** It's proved that the batch chosen for a behind or noisy area fits in the
  budget, beside the samples that are recorded as counted or reserved. Turning that choice into a
  claim, and keeping those two records right, are only tested.
- **Only tested:** the noise figures, where areas are divided, the choice of the next tile, the PNG
  files, who may call what, and surviving crashes, races and a failing disk.

The server refuses totals that are out of bounds, but it can't tell whether a worker really traced
the scene with the seed that it was given. That's what removal is for.

slow/largest.py fills a picture of 4,096 by 4,096. On four cores, that took 23 s, drawing it 1 s and
removing its worker 11 s, in 175 MB of memory.
