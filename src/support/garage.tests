// The steps that scenes share. They call the real server, on a simulated network, disk and clock.
import json
import server/scenarios { Reply, TestClient, anonymous, as_user, checkpoint, move_clock, wait }
import ../main
import ./fixtures { readings_of }

pub const admin_token = "a-long-token-for-the-admin"

// A bicycle may stay for one day, and a label's grace is one more.
pub fn with_server(scene: fn()) {
  variables: List<Text> = ["ADMIN_TOKENS=boss:{admin_token}", "OVERSTAY_DAYS=1", "GRACE_DAYS=1"]
  scenarios.run(main.main, settings: variables, scene)
}

pub fn admin() -> TestClient {
  as_user("boss").with_header("authorization", "Bearer {admin_token}")
}

pub fn put_aisle(name: Str, floor: Int = 0, position: Int = 0, walk_seconds: Int = 0) -> Reply {
  body = json.object().put("floor", floor).put("position", position)
  admin().put("/aisles/{name}", body.put("walk_seconds", walk_seconds).finish())
}

pub fn put_rack(name: Str, aisle: Str, slots: Int, position: Int = 0) -> Reply {
  body = json.object().put("aisle", aisle).put("position", position).put("slots", slots)
  admin().put("/racks/{name}", body.finish())
}

// Issues a key, and returns a client that has it.
pub fn with_new_key(role: Str, name: Str) -> TestClient {
  key = admin().post("/keys/{role}/{name}", "").text_at("key")
  as_user("{role} {name}").with_header("authorization", "Bearer {key}")
}

pub data Controller { rack: Text, client: TestClient }

// Adds a rack, and returns its controller.
pub fn add_rack(name: Str, aisle: Str, slots: Int, position: Int = 0) -> Controller {
  expect put_rack(name, aisle, slots, position).status() == 201
  Controller { rack: name, client: with_new_key("controller", name) }
}

pub fn report_body(picture: Str, skew: Duration = 0s) -> json.Writer {
  readings = readings_of(picture).map(reading => reading.name)
  json.object().put("measured_at", Moment.from_ms(checkpoint().at) + skew).put("readings", readings)
}

pub fn Controller.send(self, body: Str) -> Reply { @client.post("/racks/{@rack}/reports", body) }

// Reports a second later.
pub fn Controller.report(self, picture: Str) -> Reply {
  wait(1s)
  @send(report_body(picture).finish())
}

pub data TestOutcome is json.Json { slot: Int, test: Int, passed: Bool }

pub fn Controller.answer(self, picture: Str, slot: Int, test: Int, passed: Bool) -> Reply {
  wait(1s)
  @send(report_body(picture).put("self_tests", [TestOutcome { slot, test, passed }]).finish())
}

// Makes the first of two empty slots flicker.
pub fn Controller.flicker(self) {
  for picture in ["..", "B.", "..", "B.", "..", "B.", ".."] { _ = @report(picture) }
}

// Reports the same picture for a little over a day.
pub fn Controller.report_for_a_day(self, picture: Str) {
  for _ in 0..=24h / 86s + 1 {
    move_clock(86s)
    expect @send(report_body(picture).finish()).status() == 200
  }
}

// Shows the picture for a little over a day, and then passes every test that's pending.
pub fn Controller.confirm_a_day(self, picture: Str) {
  @report_for_a_day(picture)
  orders = @report(picture)
  outcomes = List.filled_by(orders.int_at("self_tests.size"), i => TestOutcome {
    slot: orders.int_at("self_tests.{i}.slot"),
    test: orders.int_at("self_tests.{i}.test"),
    passed: true,
  })

  wait(1s)
  expect @send(report_body(picture).put("self_tests", outcomes).finish()).status() == 200
}

pub fn send_finding(client: TestClient, rack: Str, slot: Int, saw: Str, sensor: Str) -> Reply {
  body = json.object().put("saw", saw).put("sensor", sensor).finish()
  client.post("/racks/{rack}/slots/{slot}/findings", body)
}

// One field of each item in a list of the reply.
pub fn fields_in(reply: Reply, list: Str, field: Str) -> List<Text> {
  List.filled_by(reply.int_at("{list}.size"), i => reply.text_at("{list}.{i}.{field}"))
}

pub fn spaces(sign: Str) -> Int { anonymous().get("/signs{sign}").int_at("spaces") }

pub fn slot_field(rack: Str, slot: Int, field: Str) -> Text {
  admin().get("/racks/{rack}").text_at("slots.{slot - 1}.{field}")
}

pub fn errand_field(field: Str) -> Text { admin().get("/route").text_at("stops.0.slots.0.{field}") }

// Each stop's rack and slots, as in "a1 [1, 2]".
pub fn route_of(client: TestClient, query: Str = "") -> List<Text> {
  reply = client.get("/route{query}")
  List.filled_by(reply.int_at("stops.size"), i => {
    slots = List.filled_by(
      reply.int_at("stops.{i}.slots.size"),
      j => reply.int_at("stops.{i}.slots.{j}.slot"),
    )
    "{reply.text_at("stops.{i}.rack")} {slots}"
  })
}
