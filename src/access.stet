// Who is calling, and what they may do.
import codec
import error
import server/auth
import server/config
import server/http
import server/saved_state { Tx }
import server/verbs
import ./state { Role, database }

const controller_rank = 0
const attendant_rank = 1
const admin_rank = 2

table rank_of(role: Role) -> Int {
  :controller => controller_rank
  :attendant  => attendant_rank
}

pub type Admin = verbs.HasRole<Text, admin_rank>

// An attendant, or an admin.
pub type Attendant = verbs.HasRole<Text, attendant_rank>

// The controller of the rack that the path names.
pub check Controller { pub readonly caller: http.SignedIn<Text>, pub readonly rack: Text }

data InRack { name: Text }

pub Controller is verbs.Caller<Text> {
  checks = ["own rack"]
  fn admit(take by: http.SignedIn<Text>, given: InRack, edit _tx: verbs.NoDatabase) -> Controller {
    if by.role != controller_rank or by.id != caller_id(:controller, given.name) {
      fail error.forbidden("Only a rack's own controller may report for it.")
    }

    Controller { caller: by, rack: given.name }
  }
}

// The same two tests for `State.rules`, which asks them of whoever made a change.
pub fn is_by_controller(tx: Tx, rack: Str) -> Bool {
  tx.role == controller_rank and tx.user_id == caller_id(:controller, rack)
}

pub fn is_by_staff(tx: Tx) -> Bool { tx.role >= attendant_rank }

// The role is part of the id, so that an attendant and a rack can have the same name.
fn caller_id(role: Role, name: Str) -> Text { "{role.name}:{name}" }

// An admin's id is already just their name.
pub fn name_of(staff_id: Str) -> Text { staff_id.trim_prefix(caller_id(:attendant, "")) }

pub fn sign_in(admins: config.Tokens, request: http.SignInRequest) -> auth.SignIn<Text> {
  if auth.verify_token(request.bearer(), admins) is some(proof) {
    return auth.by_proof(proof, admin_rank)
  }

  auth.by_hash(request.bearer(), hash => {
    ((_, name), key) =
      database.state().keys.find(it => it.hash, codec.hex(hash)) else return :unknown
    :found(caller_id(key.role, name), rank_of(key.role))
  })
}
