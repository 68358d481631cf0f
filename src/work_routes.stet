// The routes by which workers take work, ask for more time and return results.
import json { Json }
import server/http { Created, Reply, Request, Response }
import server/jobs
import server/verbs { Verbs }
import ./access
import ./rect { Rect }
import ./state { State, database }
import ./work/expiry
import ./work/handing_out
import ./work/merging { Answer }
import ./work/renewal

pub fn add_routes(edit router: http.Router<Text>) {
  router.write("POST /renders/:id/claims", take_claim)
  router.write("POST /claims/:seed/renew", renew)

  // A whole tile's result takes about 100 KB, or a few times that if it's indented.
  router.with(http.Options { max_body: 1_000_000 }, group => group.write("POST /results", submit))

  router.background(
    () => jobs.when_due(
      database,
      state => state.claims.times(it => it.expires),
      (state, _, seed) => expiry.expire(edit state, seed),
    )
  )
}

data ClaimView is Json {
  seed: Int,
  render: Text,
  rect: Rect,
  samples: Int,
  expires: Moment?,
  scene: Text,
  picture_width: Int,
  picture_height: Int,
  white: Int,
}

fn view(state: State, seed: Int) -> ClaimView {
  taken = state.claims.get(seed) else panic("it was just handed out or renewed")
  order = state.renders.get(taken.render)?.order else panic("a claim has a render")
  ClaimView {
    seed,
    render: taken.render,
    rect: taken.rect,
    samples: taken.batch,
    expires: taken.hold?.until,
    scene: order.scene,
    picture_width: order.width,
    picture_height: order.height,
    white: order.white,
  }
}

fn take_claim(caller: http.SignedIn<Text>, request: Request, id: Str) -> Response {
  database.write(request, caller, (state, tx) => {
    seed = handing_out.hand_out(edit state, id, access.worker(tx), tx.now)
    Created(view(state, seed)).respond()
  })
}

fn renew(caller: http.SignedIn<Text>, request: Request, seed: Int) -> Response {
  database.write(request, caller, (state, tx) => {
    renewal.renew(edit state, access.worker(tx), seed, tx.now)
    http.json_of(200, view(state, seed))
  })
}

data Receipt is Json { seed: Int, samples: Int }

fn submit(caller: http.SignedIn<Text>, request: Request, answer: Answer) -> Response {
  database.write(request, caller, (state, tx) => {
    samples = merging.merge(edit state, access.worker(tx), answer)
    http.json_of(200, Receipt { seed: answer.seed, samples })
  })
}
