// Who is calling. The owner's token comes from a setting, and the owner issues the workers'.
import codec
import error
import keys
import settings
import server/auth
import server/http
import server/saved_state { Tx }
import ./state { database, owner_role, worker_role }

pub type Owner = http.Staff<Text>

// The owner or a worker. Friends who lend their computers may all watch the picture.
pub type Viewer = http.SignedIn<Text>

pub fn owner_key() -> keys.Key {
  key = Keys.get("OWNER_TOKEN") else fail settings.invalid("OWNER_TOKEN", "is required")
  if not keys.has_min_size(key, 16) {
    fail settings.invalid("OWNER_TOKEN", "must have at least 16 bytes")
  }

  key
}

pub fn sign_in(request: http.SignInRequest, owner: keys.Key) -> auth.SignIn<Text> {
  proof = auth.verify_key("OWNER_TOKEN", request.bearer(), owner) catch e {
    return auth.key_unavailable(e)
  }

  if proof is not none { return auth.by_proof(proof, owner_role) }

  auth.by_hash(request.bearer(), hash => {
    (name, _) = database.state().workers.find(it => it.hash, codec.hex(hash)) else return :unknown
    :found(name, worker_role)
  })
}

// The worker for whom a change is made. Every result needs a worker's name, so that it can be
// removed, and so the owner's own computer needs a worker's token too.
pub fn worker(tx: Tx) -> Text {
  if tx.role != worker_role {
    fail error.new(403, "Use a worker's token.", code: "not_a_worker")
  }

  tx.user_id
}
