// Who is calling, and what they may do.
import codec
import server/auth
import server/config
import server/http
import server/verbs
import ./state { Role, database }

const admin_rank = 2

pub type Admin = verbs.HasRole<Text, admin_rank>

// The role is part of the id, so that an attendant and a rack can have the same name.
fn caller_id(role: Role, name: Str) -> Text { "{role.name}:{name}" }

pub fn sign_in(admins: config.Tokens, request: http.SignInRequest) -> auth.SignIn<Text> {
  if auth.verify_token(request.bearer(), admins) is some(proof) {
    return auth.by_proof(proof, admin_rank)
  }

  auth.by_hash(request.bearer(), hash => {
    ((_, name), key) =
      database.state().keys.find(it => it.hash, codec.hex(hash)) else return :unknown
    :found(caller_id(key.role, name), key.role.rank)
  })
}
