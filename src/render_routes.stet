// The routes for posting renders, following their progress and removing a worker's results.
import error
import json { Json }
import server/http { Accepted, Created, Reply, Request, Response }
import server/jobs
import server/verbs { Verbs }
import ./access { Owner, Viewer }
import ./render { Order }
import ./state { Standing, State, database }
import ./work { Progress }

pub fn add_routes(edit router: http.Router<Text>) {
  router.write("POST /renders", post)
  router.read("GET /renders", list)
  router.read("GET /renders/:id", show)
  router.write("DELETE /renders/:id/workers/:name", remove_results)

  router.background(
    () => jobs.when_due(
      database,
      state => state.contributors.times(it => it.removal),
      (state, tx, (id, worker)) => work.continue_removal(edit state, id, worker, tx.now),
    )
  )
}

data ContributorView { name: Text, samples: Int, status: Text }

table status_of(standing: Standing) -> Str {
  :active      => "active"
  :removing(_) => "removing"
  :removed     => "removed"
}

data RenderView is Json {
  id: Text,
  order: Order,
  status: Progress,
  samples_counted: Int,
  samples_reserved: Int,
  workers: List<ContributorView>,
}

fn view(state: State, id: Str) -> RenderView {
  render = error.found(state.renders.get(id))
  RenderView {
    id,
    order: render.order,
    status: work.progress(state, id, render),
    samples_counted: render.counted,
    samples_reserved: render.reserved,
    workers: state.contributors.all().under(id).map(row => {
      ((_, name), part) = (row.key(), row.value())
      ContributorView { name, samples: part.samples, status: status_of(part.standing) }
    }),
  }
}

fn post(owner: Owner, request: Request, order: Order) -> Response {
  if order.budget < order.minimum_cost() {
    fail error.bad_request(
      "The minimum alone takes {order.minimum_cost()} samples.",
      code: "budget_too_small",
    )
  }

  database.write(request, owner, (state, tx) => {
    id = tx.new_id()
    work.post(edit state, id, order)
    Created(view(state, id)).respond()
  })
}

data PageWanted is http.Query { from: Text = "" }
data RenderList is Json { renders: List<RenderView>, next: Text? }

fn list(_: Viewer, request: Request, wanted: PageWanted) -> RenderList {
  database.read(request, state => {
    page = state.renders.all().reversed().page(wanted.from, 50, (id, _) => view(state, id))
    RenderList { renders: page.items, next: page.next }
  })
}

fn show(_: Viewer, request: Request, id: Str) -> RenderView {
  database.read(request, state => view(state, id))
}

fn remove_results(owner: Owner, request: Request, id: Str, name: Str) -> Response {
  database.write(request, owner, (state, tx) => {
    work.start_removal(edit state, id, name, tx.now)
    Accepted(view(state, id)).respond()
  })
}
