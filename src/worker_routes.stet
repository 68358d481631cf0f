// The routes by which the owner gives friends their tokens, and takes them back.
import codec
import error
import json { Json }
import server/auth
import server/http { Request, Response }
import server/verbs { Verbs }
import ./access { Owner }
import ./state { WorkerKey, WorkerName, database }
import ./work/revoking

pub fn add_routes(edit router: http.Router<Text>) {
  router.read("GET /workers", list)
  router.write("POST /workers", invite)
  router.write("DELETE /workers/:name", revoke)
}

data WorkerList is Json { workers: List<Text> }

fn list(_: Owner, request: Request) -> WorkerList {
  database.read(request, state => WorkerList { workers: state.workers.all().keys() })
}

data NewWorker is Json { name: WorkerName }

fn invite(owner: Owner, request: Request, new: NewWorker) -> Response {
  token = auth.new_token()
  database.write(request, owner, (state, _) => {
    if state.workers.has(new.name) {
      fail error.conflict("Another worker has that name.", code: "name_taken")
    }

    state.workers.insert(new.name, WorkerKey { hash: codec.hex(token.hash) })
    http.json_of(201, new).with_token("token", token)
  })
}

fn revoke(owner: Owner, request: Request, name: Str) -> Response {
  database.write(request, owner, (state, _) => {
    revoking.revoke(edit state, name)
    http.empty(204)
  })
}
