// The endpoints by which an admin gives keys to controllers and attendants.
import codec
import error
import json { Json }
import server/auth
import server/http { Request, Response }
import server/verbs { Verbs }
import ../access { Admin }
import ../state { Key, Name, Role, database }

pub fn add_endpoints(edit router: http.Router<Text>) {
  router.read("GET /keys", list)
  router.write("POST /keys/:role/:name", issue)
  router.write("DELETE /keys/:role/:name", revoke)
}

data KeyView is Json { role: Role, name: Text, issued_at: Moment }
data KeyList is Json { keys: List<KeyView> }

fn list(_: Admin, request: Request) -> KeyList {
  database.read(request, state => {
    rows = state.keys.all().to_list()
    KeyList {
      keys: rows.map((((_, name), key)) => KeyView {
        role: key.role,
        name,
        issued_at: key.issued_at,
      }),
    }
  })
}

// Replaces any key that the holder had.
fn issue(admin: Admin, request: Request, role: Role, name: Name) -> Response {
  token = auth.new_token()
  database.write(request, admin.caller, (state, tx) => {
    if role is :controller and not state.racks.has(name) { fail error.not_found() }
    state.keys.put((role.name, name), Key { role, hash: codec.hex(token.hash), issued_at: tx.now })
    http.json_of(201, KeyView { role, name, issued_at: tx.now }).with_token("key", token)
  })
}

fn revoke(admin: Admin, request: Request, role: Role, name: Name) -> Response {
  database.write(request, admin.caller, (state, _) => {
    if not state.keys.has((role.name, name)) { fail error.not_found() }
    state.keys.remove((role.name, name))
    http.empty(204)
  })
}
