// Controllers send readings and the results of self-tests.
import tasks
import server/scenarios { anonymous, kill, start, wait, write }
import ../support/garage {
  Controller, TestOutcome, add_rack, admin, put_aisle, put_rack, report_body, slot_field, spaces,
  with_new_key, with_server,
}

with scenarios

test "a rack shows its latest report, until its controller falls silent" {
  with_server(() => {
    _ = put_aisle("a")
    controller = add_rack("r", "a", 3)
    overtaken = report_body("...").finish()
    expect controller.report(".B?").body == `{"accepted":true,"self_tests":[]}`
    expect controller.send(overtaken).body == `{"accepted":false,"self_tests":[]}`
    expect controller.report("..").status() == 422
    expect [1, 2, 3].map(n => slot_field("r", n, "reading")) == ["empty", "occupied", "unknown"]

    wait(2m)
    expect controller.send(overtaken).status() == 422
    expect slot_field("r", 1, "reading") == "unknown"
  })
}

test "a report's time may be 15 seconds from the server's, and no more" {
  skew = each(15s, -15s, 15_001ms, -15_001ms)
  with_server(() => {
    _ = put_aisle("a")
    reply = add_rack("r", "a", 1).send(report_body(".", skew).finish())
    if skew.abs() == 15s {
      expect reply.text_at("accepted") == "true" and spaces("") == 1
    } else {
      expect reply.status() == 422 and reply.contains(`"not_current"`) and spaces("") == 0
    }
  })
}

test "only a rack's own controller reports for it" {
  with_server(() => {
    _ = put_aisle("a")
    (own, other) = (add_rack("r", "a", 1), add_rack("s", "a", 1))
    for client in [other.client, with_new_key("attendant", "r"), admin()] {
      expect Controller { rack: "r", client }.report(".").status() == 403
    }

    expect Controller { rack: "r", client: anonymous() }.report(".").status() == 401
    expect own.client.get("/racks/r").status() == 403
    expect slot_field("r", 1, "reading") == "unknown"
  })
}

test "a report can't land on the rack that replaces its own" {
  with_server(() => {
    _ = put_aisle("a")
    _ = put_rack("r", "a", 1)
    body = report_body(".").finish()

    // The request is signed in when its headers come, and its body only comes later.
    head = "POST /racks/r/reports HTTP/1.1\r\nhost: localhost\r\ncontent-type: application/json\r\n"
    key = admin().post("/keys/controller/r", "").text_at("key")
    _ = write(
      "slow",
      "{head}authorization: Bearer {key}\r\ncontent-length: {body.size}\r\n\r\n",
      1s,
    )
    expect admin().delete("/racks/r").status() == 204 and put_rack("r", "a", 1).status() == 201

    expect write("slow", body, 1s)[0].status() == 401
    expect spaces("") == 0
  })
}

test "reports that arrive together are all counted, and the newest for a rack wins" {
  with_server(() => {
    _ = put_aisle("a")
    (r, s) = (add_rack("r", "a", 2), add_rack("s", "a", 3))
    older = report_body("..").finish()
    wait(1s)
    sends = [(r, older), (r, report_body("B.").finish()), (s, report_body("...").finish())]
    _ = simulate(only: [], () => tasks.map_index(3, i => sends[i].0.send(sends[i].1)))
    expect spaces("/floors/0") == 4
  })
}

test "a report's idempotency key is ignored" {
  with_server(() => {
    _ = put_aisle("a")
    client = add_rack("r", "a", 1).client.with_header("idempotency-key", "the-same-each-time")
    for picture in [".", "B"] {
      expect Controller { rack: "r", client }.report(picture).text_at("accepted") == "true"
    }
  })
}

test "a flickering slot is off the sign until it passes a self-test, even across a crash" {
  with_server(() => {
    _ = put_aisle("a")
    controller = add_rack("r", "a", 2)
    controller.flicker()
    expect spaces("") == 1 and slot_field("r", 1, "sensor.fault") == "flickering"

    kill()
    start([])
    expect controller.report("..").json_at("self_tests") == `[{"slot":1,"test":1}]`
    twice = [
      TestOutcome { slot: 1, test: 1, passed: false },
      TestOutcome { slot: 1, test: 1, passed: true },
    ]
    expect controller.send(report_body("..").put("self_tests", twice).finish()).status() == 422
    expect controller.answer("..", slot: 3, test: 1, passed: true).status() == 422
    expect spaces("") == 1

    expect controller.answer("..", slot: 1, test: 1, passed: true).json_at("self_tests") == "[]"
    expect spaces("") == 2
  })
}

test "a report may answer two of a slot's tests, and a failure outranks a pass" {
  set_time_limit(120s)
  (failure, pass) = (
    TestOutcome { slot: 1, test: 1, passed: false },
    TestOutcome { slot: 1, test: 2, passed: true },
  )
  outcomes = each([failure, pass], [pass, failure], [TestOutcome { ..failure, passed: true }, pass])
  with_server(() => {
    _ = put_aisle("a")
    controller = add_rack("r", "a", 2)
    controller.report_for_a_day("..")
    _ = controller.answer("..", slot: 2, test: 1, passed: true)
    for picture in ["B.", "..", "B.", "..", "B.", ".."] {
      wait(14s)
      _ = controller.report(picture)
    }

    expect controller.report("..").json_at("self_tests") == `[{"slot":1,"test":2}]`
    before = admin().get("/racks/r").body
    wait(1s)
    twice = controller.send(report_body(".B").put("self_tests", [pass, failure, pass]).finish())
    expect twice.status() == 422 and twice.contains(`"bad_result"`)
    expect admin().get("/racks/r").body == before

    receipt = controller.send(report_body(".B").put("self_tests", outcomes).finish())
    expect receipt.body == `{"accepted":true,"self_tests":[]}`
    expect slot_field("r", 2, "reading") == "occupied"
    if outcomes.has(failure) {
      expect slot_field("r", 1, "sensor.state") == "distrusted" and spaces("") == 0
      expect slot_field("r", 1, "sensor.fault") == "flickering"
    } else {
      expect slot_field("r", 1, "sensor.state") == "trusted" and spaces("") == 1
    }
  })
}
