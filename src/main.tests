// These tests run the real server on a simulated network, disk and clock.
import json
import server/scenarios { Reply, TestClient, anonymous, as_user, kill, start }

with scenarios

const admin_token = "a-long-token-for-the-admin"

fn with_server(scene: fn()) {
  scenarios.run(main, settings: ["ADMIN_TOKENS=boss:{admin_token}"], scene)
}

fn admin() -> TestClient {
  as_user("boss").with_header("authorization", "Bearer {admin_token}")
}

fn put_aisle(name: Str, floor: Int = 0, position: Int = 0, walk_seconds: Int = 0) -> Reply {
  body = json.object().put("floor", floor).put("position", position)
  admin().put("/aisles/{name}", body.put("walk_seconds", walk_seconds).finish())
}

test "an admin adds an aisle, and it survives a crash" {
  with_server(() => {
    expect anonymous().put("/aisles/a", `{"floor":0,"position":0,"walk_seconds":0}`).status() == 401
    expect put_aisle("a", walk_seconds: -1).status() == 400
    expect put_aisle("Upper").status() == 404
    expect put_aisle("a").status() == 201
    kill()
    start([])
    expect put_aisle("a", floor: 1).status() == 200
  })
}
