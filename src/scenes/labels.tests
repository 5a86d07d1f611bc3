// Attendants label, remove and return bicycles, and owners look for them at the depot.
import json
import tasks
import server/scenarios {
  Reply, TestClient, anonymous, checkpoint, kill, move_clock, power_loss, start, wait,
}
import ../support/garage {
  Controller, add_rack, admin, errand_field, put_aisle, report_body, route_of, send_finding,
  slot_field, with_new_key, with_server,
}

with scenarios

// Adds the rack "r" to the aisle "a", with an overdue bicycle wherever the picture has one.
fn add_overdue_rack(picture: Str) -> Controller {
  _ = put_aisle("a", floor: 2, walk_seconds: 60)
  controller = add_rack("r", "a", picture.size)
  controller.confirm_a_day(picture)
  controller
}

fn send_label(client: TestClient, slot: Int, description: Str = "Black, wicker basket") -> Reply {
  body = json.object().put("description", description).finish()
  client.post("/racks/r/slots/{slot}/labels", body)
}

fn send_late_label(client: TestClient, slot: Int, labelled_at: Moment) -> Reply {
  body = json.object().put("description", "Red").put("labelled_at", labelled_at).finish()
  client.post("/racks/r/slots/{slot}/labels", body)
}

// Each bicycle in the picture has a label that's due, and they're numbered from the left.
fn add_due_rack(picture: Str) -> Controller {
  controller = add_overdue_rack(picture)
  for i, shown in picture.bytes {
    if shown == 'B' { expect send_label(admin(), i + 1).status() == 201 }
  }

  controller.confirm_a_day(picture)
  controller
}

fn ago(age: Duration) -> Moment { Moment.from_ms(checkpoint().at) - age }

fn is_conflict(reply: Reply, code: Str) -> Bool {
  reply.status() == 409 and reply.contains(json.quote(code))
}

fn is_bad_time(reply: Reply) -> Bool { reply.status() == 422 and reply.contains(`"bad_time"`) }

// The numbers in the list `name` of the reply.
fn numbers_in(reply: Reply, name: Str) -> List<Int> {
  List.filled_by(reply.int_at("{name}.size"), i => reply.int_at("{name}.{i}.number"))
}

fn in_depot(query: Str = "") -> List<Int> {
  numbers_in(anonymous().get("/depot{query}"), "bicycles")
}

fn listed(query: Str) -> List<Int> { numbers_in(admin().get("/labels{query}"), "labels") }

test "staff label an overdue bicycle, and a refusal uses up no number" {
  set_time_limit(120s)
  with_server(() => {
    (controller, ann) = (add_overdue_rack("B.B"), with_new_key("attendant", "ann"))
    expect send_label(anonymous(), 1).status() == 401
    expect send_label(controller.client, 1).status() == 403
    expect ann.post("/racks/s/slots/1/labels", `{"description":"Red"}`).status() == 404
    for slot in [0, 4] { expect send_label(ann, slot).status() == 404 }
    for size in [0, 201] { expect send_label(ann, 1, "x".repeat(size)).status() == 400 }
    expect is_conflict(send_label(ann, 2), "not_overdue")
    expect ann.get("/labels/1").status() == 404 and not ann.get("/racks/r").contains("label")

    label = send_label(ann, 1)
    expect label.status() == 201 and label.is_time_near("labelled_at", 0s)
    expect label.body
      == `{"number":1,"description":"Black, wicker basket","state":"waiting","floor":2,"aisle":"a",`
        + `"rack":"r","slot":1,"grace_seconds":86400,"served_seconds":0,"labelled_at":`
        + label.json_at("labelled_at")
        + `,"labelled_by":"ann","entered_at":`
        + label.json_at("labelled_at")
        + "}"
    expect ann.get("/labels/1").body == label.body
    expect anonymous().get("/labels/1").status() == 401
    expect controller.client.get("/labels/1").status() == 403
    expect slot_field("r", 1, "bicycle.label") == "1"
    expect slot_field("r", 1, "bicycle.is_overdue") == "true"
    expect is_conflict(send_label(ann, 1), "already_labelled")

    second = send_label(admin(), 3, "é".repeat(200))
    expect second.int_at("number") == 2 and second.text_at("labelled_by") == "boss"
  })
}

test "a request for a label gets its first reply again if it's repeated with its idempotency key" {
  set_time_limit(120s)
  with_server(() => {
    _ = add_overdue_rack("B")
    ann = with_new_key("attendant", "ann")
    with_key = ann.with_header("idempotency-key", "the-label-for-slot-1")
    (first, again) = (send_label(with_key, 1), send_label(with_key, 1))
    expect first.status() == 201 and again.status() == 201 and again.body == first.body
    expect listed("") == [1]
    expect is_conflict(send_label(ann, 1), "already_labelled")
  })
}

test "a label's time is refused unless it's a time in the last 12 hours, and that changes nothing" {
  set_time_limit(120s)
  with_server(() => {
    _ = add_overdue_rack("B.")
    ann = with_new_key("attendant", "ann")
    for sent in [`"noon"`, `""`, `"2027-03-02"`, "1803980000", "null"] {
      body = `{"description":"Red","labelled_at":` + sent + "}"
      expect ann.post("/racks/r/slots/1/labels", body).status() == 400
    }

    for age in [12h + 1s, -1s, 24h * 700_000, -24h * 700_000] {
      for slot in [1, 2] { expect is_bad_time(send_late_label(ann, slot, ago(age))) }
    }

    expect errand_field("reason") == "overdue" and listed("").is_empty()
    expect is_conflict(send_late_label(ann, 2, ago(1h)), "not_overdue")
    expect send_late_label(ann, 1, ago(12h - 1s)).int_at("number") == 1
    expect is_conflict(send_late_label(ann, 1, ago(1h)), "already_labelled")
    expect is_bad_time(send_late_label(ann, 1, ago(13h)))

    // It's now Tuesday, a little after 09:00 UTC.
    _ = ann.post("/labels/1/withdraw", "")
    local = `{"description":"Red","labelled_at":"2027-03-02T09:30:00+01:00"}`
    expect ann.post("/racks/r/slots/1/labels", local).text_at("labelled_at")
      == "2027-03-02T08:30:00.000Z"
  })
}

test "a late label shows both of its times, and its credit outlasts restarts" {
  set_time_limit(120s)
  with_server(() => {
    (controller, ann) = (add_overdue_rack("B.B"), with_new_key("attendant", "ann"))
    (labelled_at, earlier) = (ago(4h), ago(5h))

    // The server is down for two hours, and is restarted again once it has seen the gap.
    kill()
    move_clock(2h)
    start([])
    for _ in 0..2 { _ = controller.report("B.B") }
    power_loss()
    start([])

    label = send_late_label(ann, 1, labelled_at)
    expect label.status() == 201 and label.json_at("labelled_at") == json.encode(labelled_at)
    expect label.is_time_near("entered_at", 0s) and label.text_at("state") == "waiting"
    expect 14_399 <= label.int_at("served_seconds") <= 14_400

    // Numbers go by the order of entry.
    expect send_late_label(ann, 3, earlier).int_at("number") == 2
    power_loss()
    start([])
    expect ann.get("/labels/1").body == label.body
    expect ann.get("/labels").json_at("labels.1") == label.body

    controller.confirm_a_day("B.B")
    removed = ann.post("/labels/1/remove", "")
    for field in ["labelled_at", "entered_at"] {
      expect removed.text_at(field) == label.text_at(field)
    }

    expect anonymous().get("/depot").json_at("bicycles.0")
      == `{"number":1,"floor":2,"aisle":"a","rack":"r","slot":1,"removed_at":`
        + removed.json_at("removed_at")
        + "}"
  })
}

test "staff withdraw a label, which puts its bicycle back on the route and is no finding" {
  set_time_limit(120s)
  with_server(() => {
    (controller, ann) = (add_overdue_rack("B"), with_new_key("attendant", "ann"))
    unlabelled = ann.get("/racks/r").json_at("slots.0.sensor")
    _ = send_label(admin(), 1)
    expect route_of(ann).is_empty()
    expect anonymous().post("/labels/1/withdraw", "").status() == 401
    expect controller.client.post("/labels/1/withdraw", "").status() == 403
    expect ann.post("/labels/2/withdraw", "").status() == 404

    label = ann.post("/labels/1/withdraw", "")
    expect label.status() == 200 and label.text_at("state") == "withdrawn"
    expect label.text_at("withdrawn_by") == "ann" and label.is_time_near("withdrawn_at", 0s)
    expect label.text_at("labelled_by") == "boss" and not label.contains("served_seconds")
    expect is_conflict(ann.post("/labels/1/withdraw", ""), "wrong_state")

    rack = ann.get("/racks/r")
    expect rack.json_at("slots.0.sensor") == unlabelled and errand_field("reason") == "overdue"
    expect not rack.contains("last_finding") and not rack.contains("label")
  })
}

test "a removal's record outlasts its rack, its aisle and a power cut" {
  set_time_limit(120s)
  with_server(() => {
    (controller, ann) = (add_due_rack("B."), with_new_key("attendant", "ann"))
    due = ann.get("/labels/1")
    kill()
    start([])
    expect due.text_at("state") == "due" and ann.get("/labels/1").body == due.body
    expect errand_field("reason") == "remove" and errand_field("label") == "1"
    expect is_conflict(ann.post("/labels/1/return", ""), "wrong_state")
    for step in ["remove", "return"] {
      expect anonymous().post("/labels/1/{step}", "").status() == 401
      expect controller.client.post("/labels/1/{step}", "").status() == 403
      expect ann.post("/labels/2/{step}", "").status() == 404
    }

    removed = ann.post("/labels/1/remove", "")
    expect removed.status() == 200 and removed.text_at("state") == "removed"
    expect removed.text_at("removed_by") == "ann" and removed.is_time_near("removed_at", 0s)
    expect not removed.contains("served_seconds") and route_of(ann).is_empty()
    expect is_conflict(ann.post("/labels/1/remove", ""), "wrong_state")

    expect admin().delete("/racks/r").status() == 204
      and admin().delete("/aisles/a").status() == 204
    power_loss()
    start([])
    expect ann.get("/labels/1").body == removed.body

    // The public sees where and when, and nothing else.
    for query in ["", "?rack=r", "?before=2", "?state=due"] {
      expect anonymous().get("/depot{query}").body
        == `{"bicycles":[{"number":1,"floor":2,"aisle":"a","rack":"r","slot":1,"removed_at":`
          + removed.json_at("removed_at")
          + "}]}"
    }

    for query in ["before=1", "rack=s"] { expect in_depot("?{query}").is_empty() }
    for query in ["before=one", "rack=R"] {
      expect anonymous().get("/depot?{query}").status() == 400
    }

    expect anonymous().get("/labels/1").status() == 401

    wait(1h)
    returned = with_new_key("attendant", "bo").post("/labels/1/return", "")
    expect returned.status() == 200 and returned.text_at("state") == "returned"
    expect ["labelled", "removed", "returned"].map(step => returned.text_at("{step}_by"))
      == ["boss", "ann", "bo"]
    expect returned.text_at("removed_at") == removed.text_at("removed_at")
    expect returned.is_time_near("returned_at", 0s) and in_depot().is_empty()
    expect ann.get("/labels?state=returned").json_at("labels.0") == returned.body
    expect returned.text_at("description") == "Black, wicker basket"
  })
}

test "through a crash, a removal is saved whole or not at all, and is kept once acknowledged" {
  set_time_limit(5m)
  with_server(() => {
    _ = add_due_rack("B")
    ann = with_new_key("attendant", "ann")
    reply = simulate(only: [:crash, :power_loss], () => ann.post("/labels/1/remove", ""))
    is_removed = in_depot() == [1]
    if reply.end is :status(200) { expect is_removed }
    expect ann.get("/racks/r").contains("bicycle") != is_removed
  })
}

test "of attendants who act on one bicycle at the same time, only one succeeds" {
  set_time_limit(5m)
  with_server(() => {
    controller = add_due_rack("B.B")
    staff = [with_new_key("attendant", "ann"), with_new_key("attendant", "bo")]
    _ = admin().post("/labels/2/withdraw", "")
    wait(1s)
    report = report_body("B.B").finish()
    statuses = simulate(only: [], () => tasks.map_index(5, i => match i {
      0 => staff[0].post("/labels/1/remove", "").status()
      1 => staff[1].post("/labels/1/withdraw", "").status()
      2 | 3 => send_label(staff[i - 2], 3).status()
      else => controller.send(report).status()
    }))

    expect statuses[..2].sorted() == [200, 409] and statuses[2..].sorted() == [200, 201, 409]
    is_removed = statuses[0] == 200
    expect admin().get("/labels/1").text_at("state")
      == if is_removed { "removed" } else { "withdrawn" }
    expect admin().get("/route").contains("overdue") != is_removed
    expect slot_field("r", 3, "bicycle.label") == "3" and admin().get("/labels/4").status() == 404
  })
}

test "staff list labels by state, rack and number, highest first" {
  set_time_limit(120s)
  with_server(() => {
    controller = add_due_rack("B.B.B.B.B")
    for step in ["1/remove", "2/remove", "2/return", "3/withdraw"] {
      expect admin().post("/labels/{step}", "").status() == 200
    }

    _ = send_label(admin(), 5)
    _ = send_finding(admin(), "r", 7, "bicycle", "broken")
    for i, state in ["removed", "returned", "withdrawn", "lapsed", "due", "waiting"] {
      number = i + 1
      expect listed("?state={state}") == [number] and listed("?state={state}&rack=s").is_empty()
      expect listed("?state={state}&rack=r&before={number + 1}") == [number]
      expect listed("?state={state}&before={number}").is_empty()
    }

    expect listed("") == [6, 5, 4, 3, 2, 1] and listed("?rack=r&before=3") == [2, 1]
    expect listed("?rack=s").is_empty() and listed("?before=-1").is_empty()
    expect admin().get("/labels").json_at("labels.4") == admin().get("/labels/2").body
    for query in ["state=open", "rack=R", "before=two"] {
      expect admin().get("/labels?{query}").status() == 400
    }

    expect anonymous().get("/labels").status() == 401
      and controller.client.get("/labels").status() == 403
    _ = admin().delete("/racks/r")
    expect listed("?state=lapsed&rack=r") == [6, 5, 4] and listed("?state=due").is_empty()
    expect in_depot() == [1]
  })
}

test "an empty filter leaves a list whole, and `before` may be any number that fits in 64 bits" {
  set_time_limit(120s)
  with_server(() => {
    _ = add_due_rack("B")
    expect admin().post("/labels/1/remove", "").status() == 200
    expect listed("") == [1] and listed("?state=&rack=&before=") == [1]
    expect in_depot() == [1] and in_depot("?rack=&before=") == [1]

    (largest, too_large) = ("?before=9223372036854775807", "?before=9223372036854775808")
    expect listed(largest) == [1] and in_depot(largest) == [1]
    expect admin().get("/labels{too_large}").status() == 400
    expect anonymous().get("/depot{too_large}").status() == 400
  })
}
