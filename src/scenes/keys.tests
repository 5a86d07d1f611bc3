// An admin issues and revokes keys.
import server/scenarios { as_user, count_writes_containing }
import ../support/garage { admin, put_aisle, put_rack, with_new_key, with_server }

with scenarios

test "a key works until it's replaced or revoked, and is never stored" {
  with_server(() => {
    first = with_new_key("attendant", "ann")
    expect first.get("/layout").status() == 403
    expect first.post("/keys/attendant/bo", "").status() == 403

    key = admin().post("/keys/attendant/ann", "").text_at("key")
    second = as_user("ann").with_header("authorization", "Bearer {key}")
    expect first.get("/layout").status() == 401 and second.get("/layout").status() == 403
    expect count_writes_containing(key) == 0
    expect admin().get("/keys").text_at("keys.0.name") == "ann"

    expect admin().delete("/keys/attendant/ann").status() == 204
    expect second.get("/layout").status() == 401
    expect admin().post("/keys/admin/ann", "").status() == 404
  })
}

test "a controller's key lasts only as long as its rack" {
  with_server(() => {
    expect admin().post("/keys/controller/r", "").status() == 404
    _ = put_aisle("a")
    _ = put_rack("r", "a", 4)
    controller = with_new_key("controller", "r")
    expect controller.get("/layout").status() == 403

    _ = admin().delete("/racks/r")
    _ = put_rack("r", "a", 4)
    expect controller.get("/layout").status() == 401
  })
}

test "at 2,000 keys, a holder's key can be replaced, and a new holder waits for one to be revoked" {
  set_time_limit(120s)
  with_server(() => {
    for n in 1..=2_000 {
      expect admin().post("/keys/attendant/a{n}", "").status() == 201
    }

    expect admin().post("/keys/attendant/new", "").status() == 409
    expect admin().post("/keys/attendant/a1", "").status() == 201

    expect admin().delete("/keys/attendant/a2").status() == 204
    expect admin().post("/keys/attendant/new", "").status() == 201
  })
}
