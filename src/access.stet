// Who is calling. The owner's token comes from a setting.
import keys
import settings
import server/auth
import server/http
import ./state { owner_role }

pub type Owner = http.Staff<Text>

pub fn owner_key() -> keys.Key {
  key = Keys.get("OWNER_TOKEN") else fail settings.invalid("OWNER_TOKEN", "is required")
  if not keys.has_min_size(key, 16) {
    fail settings.invalid("OWNER_TOKEN", "must have at least 16 bytes")
  }

  key
}

pub fn sign_in(request: http.SignInRequest, owner: keys.Key) -> auth.SignIn<Text> {
  proof = auth.verify_key("OWNER_TOKEN", request.bearer(), owner) catch e {
    return auth.key_unavailable(e)
  }

  auth.by_proof(proof, owner_role)
}
