// The routes for posting renders and following their progress.
import error
import json { Json }
import server/http { Created, Reply, Request, Response }
import server/verbs { Verbs }
import ./access { Owner }
import ./render { Order }
import ./state { Render, database }

pub fn add_routes(edit router: http.Router<Text>) { router.write("POST /renders", post) }

data RenderView is Json { id: Text, order: Order }

fn post(owner: Owner, request: Request, order: Order) -> Response {
  if order.budget < order.minimum_cost() {
    fail error.bad_request(
      "The minimum alone takes {order.minimum_cost()} samples.",
      code: "budget_too_small",
    )
  }

  database.write(request, owner, (state, tx) => {
    id = tx.new_id()
    state.renders.insert(id, Render { order })
    Created(RenderView { id, order }).respond()
  })
}
