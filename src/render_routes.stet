// The routes for posting and changing renders, following their progress and removing a worker's
// results.
import error
import format
import json { Json, RawJson }
import server/http { Accepted, Created, Reply, Request, Response }
import server/jobs
import server/verbs { Verbs }
import ./access { Owner, Viewer }
import ./paging { PageWanted }
import ./render { Changes, Order }
import ./state { Standing, State, database }
import ./work/budget
import ./work/orders
import ./work/progress { Progress, progress }
import ./work/redrawing
import ./work/removal

pub fn add_routes(edit router: http.Router<Text>) {
  router.write("POST /renders", post)
  router.read("GET /renders", list)
  router.read("GET /renders/:id", show)
  router.write("PATCH /renders/:id", change_order)
  router.write("DELETE /renders/:id/workers/:name", remove_results)

  router.background(
    () => jobs.when_due(
      database,
      state => state.contributors.times(it => it.removal),
      (state, tx, (id, worker)) => removal.continue_removal(edit state, id, worker, tx.now),
    )
  )

  router.background(
    () => jobs.when_due(
      database,
      state => state.renders.times(it => it.redraw),
      (state, tx, id) => redrawing.continue_redraw(edit state, id, tx.now),
    )
  )
}

data ContributorView { name: Text, samples: Int, status: Text }

table status_of(standing: Standing) -> Str {
  :active      => "active"
  :removing(_) => "removing"
  :removed     => "removed"
}

data RenderView is Json {
  id: Text,
  order: Order,
  status: Progress,
  updating: Bool,
  samples_counted: Int,
  samples_reserved: Int,
  workers: List<ContributorView>,
}

fn view(state: State, id: Str) -> RenderView {
  render = error.found(state.renders.get(id))
  RenderView {
    id,
    order: render.order,
    status: progress(state, id, render),
    updating: render.is_updating(),
    samples_counted: render.counted,
    samples_reserved: render.reserved,
    workers: state.contributors.all().under(id).map(row => {
      ((_, name), part) = (row.key(), row.value())
      ContributorView { name, samples: part.samples, status: status_of(part.standing) }
    }),
  }
}

fn post(owner: Owner, request: Request, order: Order) -> Response {
  budget.check_covers_minimum(order)
  database.write(request, owner, (state, tx) => {
    id = tx.new_id()
    orders.post(edit state, id, order)
    Created(view(state, id)).respond()
  })
}

// The fields that can't change may be sent too, so that a whole order can be sent back. They take
// any JSON, since every other value gets the same refusal.
data OrderPatch is Json {
  changes: format.Flat<Changes>,
  scene: RawJson?,
  width: RawJson?,
  height: RawJson?,
  white: RawJson?,
}

fn OrderPatch.keeps_picture(self, order: Order) -> Bool {
  keeps<Text>(@scene, order.scene)
    and keeps<Int>(@width, order.width)
    and keeps<Int>(@height, order.height)
    and keeps<Int>(@white, order.white)
}

fn keeps<T: Json + Owned + Equal>(sent: RawJson?, current: T) -> Bool {
  value = sent else return true
  json.try_decode<T>(value.text()) is some(given) and given == current
}

fn change_order(owner: Owner, request: Request, id: Str, patch: OrderPatch) -> Response {
  database.write(request, owner, (state, tx) => {
    order = error.found(state.renders.get(id)).order
    if not patch.keeps_picture(order) {
      fail error.bad_request("The scene, the size and white can't change.", code: "cannot_change")
    }

    budget.check_covers_minimum(order.changed_by(patch.changes.value))
    orders.change_order(edit state, id, patch.changes.value, tx.now)
    http.json_of(200, view(state, id))
  })
}

data RenderList is Json { renders: List<RenderView>, next: Text? }

fn list(_: Viewer, request: Request, wanted: PageWanted) -> RenderList {
  database.read(request, state => {
    page = state.renders.all().reversed().page(wanted.from, 50, (id, _) => view(state, id))
    RenderList { renders: page.items, next: page.next }
  })
}

fn show(_: Viewer, request: Request, id: Str) -> RenderView {
  database.read(request, state => view(state, id))
}

fn remove_results(owner: Owner, request: Request, id: Str, name: Str) -> Response {
  database.write(request, owner, (state, tx) => {
    removal.start_removal(edit state, id, name, tx.now)
    Accepted(view(state, id)).respond()
  })
}
