// Attendants follow the route, and enter their findings.
import tasks
import server/scenarios { anonymous, power_loss, start, wait }
import ../support/garage {
  add_rack, admin, errand_field, put_aisle, report_body, route_of, send_finding, slot_field, spaces,
  with_new_key, with_server,
}

with scenarios

test "the route snakes through the aisles that need a visit, a floor at a time" {
  with_server(() => {
    ann = with_new_key("attendant", "ann")
    for position, aisle in ["a", "b", "c", "d"] { _ = put_aisle(aisle, position: position) }
    _ = put_aisle("e", floor: -1)
    pictures = [("a", "?.?"), ("b", "..."), ("c", "?.?"), ("d", ".?."), ("e", "..?")]
    for (aisle, picture) in pictures {
      for n in 1..=2 {
        _ = add_rack("{aisle}{n}", aisle, 3, position: n).report(picture)
      }
    }

    ground: List<Text> = ["a1 [1, 3]", "a2 [1, 3]", "c2 [3, 1]", "c1 [3, 1]", "d1 [2]", "d2 [2]"]
    expect route_of(ann, "?floor=0") == ground
    expect route_of(ann).join("; ") == "e1 [3]; e2 [3]; {ground.join("; ")}"
    expect ann.get("/route?floor=7").status() == 404 and anonymous().get("/route").status() == 401
  })
}

test "a silent rack is one stop, and a retired slot is none" {
  with_server(() => {
    _ = put_aisle("a")
    controller = add_rack("r", "a", 2)
    controller.flicker()
    wait(2m)
    expect route_of(admin()) == ["r [1]"]
      and admin().get("/route").text_at("stops.0.is_silent") == "true"

    _ = send_finding(admin(), "r", 1, "empty", "broken")
    expect route_of(admin()) == ["r []"]
    _ = controller.report("?.")
    expect route_of(admin()).is_empty()
  })
}

test "sensors can be retired before their rack reports, but only restored once it has" {
  with_server(() => {
    _ = put_aisle("a")
    controller = add_rack("r", "a", 2)
    _ = send_finding(admin(), "r", 1, "empty", "broken")
    expect route_of(admin()) == ["r []"]
    expect admin().get("/route").text_at("stops.0.is_silent") == "true"
    _ = send_finding(admin(), "r", 2, "empty", "broken")
    expect route_of(admin()).is_empty()

    expect send_finding(admin(), "r", 1, "empty", "working").text_at("outcome") == "silent"
    expect controller.report("..").text_at("accepted") == "true"
    expect [1, 2].all(n => slot_field("r", n, "sensor.state") == "retired") and spaces("") == 0

    expect send_finding(admin(), "r", 1, "empty", "working").text_at("outcome") == "restored"
    expect spaces("") == 1
  })
}

test "an attendant's findings restore and retire sensors, and a controller's don't" {
  with_server(() => {
    _ = put_aisle("a")
    (controller, ann) = (add_rack("r", "a", 2), with_new_key("attendant", "ann"))
    controller.flicker()
    _ = controller.answer("..", slot: 1, test: 1, passed: false)
    expect send_finding(controller.client, "r", 1, "empty", "working").status() == 403
    expect send_finding(ann, "r", each(0, 3), "empty", "working").status() == 404
    expect spaces("") == 1

    expect send_finding(ann, "r", 1, "empty", "working").text_at("outcome") == "restored"
    expect spaces("") == 2 and slot_field("r", 1, "last_finding.by") == "attendant:ann"
    expect send_finding(ann, "r", 2, "empty", "broken").text_at("slot.sensor.state") == "retired"
    expect spaces("") == 1
  })
}

test "a sensor that comes back against what an attendant saw is distrusted, even after a restart" {
  with_server(() => {
    _ = put_aisle("a")
    controller = add_rack("r", "a", 1)
    _ = controller.report(".")
    wait(200s)
    expect send_finding(admin(), "r", 1, "bicycle", "working").text_at("outcome") == "silent"
    power_loss()
    start([])
    _ = controller.report(".")
    expect slot_field("r", 1, "sensor.state") == "distrusted" and spaces("") == 0
    expect errand_field("reason") == "doubtful" and errand_field("fault") == "contradicted"
  })
}

test "whatever fails, a report at the same time doesn't undo an acknowledged retirement" {
  with_server(() => {
    _ = put_aisle("a")
    (controller, ann) = (add_rack("r", "a", 2), with_new_key("attendant", "ann"))
    body = report_body("B.").finish()
    (reported, retired) = simulate(() => {
      tasks.all(() => controller.send(body), () => send_finding(ann, "r", 2, "empty", "broken"))
    })

    if reported.end is :status(200) { expect slot_field("r", 1, "bicycle.is_overdue") == "false" }
    if retired.end is :status(200) { expect slot_field("r", 2, "sensor.state") == "retired" }
  })
}
