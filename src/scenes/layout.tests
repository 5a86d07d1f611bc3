// An admin lays the garage out.
import tasks
import server/scenarios { anonymous, kill, start, wait }
import ../support/garage {
  add_rack, admin, fields_in, put_aisle, put_rack, report_body, route_of, send_finding, slot_field,
  spaces, with_server,
}

with scenarios

test "an admin adds an aisle, and it survives a crash" {
  with_server(() => {
    expect anonymous().put("/aisles/a", `{"floor":0,"position":0,"walk_seconds":0}`).status() == 401
    expect put_aisle("a", walk_seconds: -1).status() == 400
    expect put_aisle("Upper").status() == 404
    expect put_aisle("a").status() == 201
    kill()
    start([])
    expect put_aisle("a", floor: 1).status() == 200
  })
}

test "the layout lists aisles and racks in walking order" {
  with_server(() => {
    _ = put_aisle("a", floor: 1)
    _ = put_aisle("b", floor: -1, position: 2)
    _ = put_aisle("c", floor: -1, position: 1)
    expect put_rack("r1", "c", 4, position: 9).status() == 201
    expect put_rack("r2", "c", 6).status() == 201

    layout = admin().get("/layout")
    expect [0, 1, 2].map(i => layout.text_at("aisles.{i}.aisle")) == ["c", "b", "a"]
    expect layout.json_at("aisles.0.racks.0") == `{"rack":"r2","position":0,"slots":6}`
  })
}

test "aisles and racks at the same position go by name, in the layout and on the route" {
  with_server(() => {
    for aisle in ["b", "a"] { _ = put_aisle(aisle, position: 5) }
    for rack in ["r2", "r10", "r1"] { _ = put_rack(rack, "a", 1) }
    for rack in ["s2", "s1"] { _ = put_rack(rack, "b", 1) }

    layout = admin().get("/layout")
    expect fields_in(layout, "aisles", "aisle") == ["a", "b"]
    expect fields_in(layout, "aisles.0.racks", "rack") == ["r1", "r10", "r2"]
    expect fields_in(layout, "aisles.1.racks", "rack") == ["s1", "s2"]

    expect route_of(admin()) == ["r1 []", "r10 []", "r2 []", "s2 []", "s1 []"]
    expect fields_in(admin().get("/route"), "stops", "is_silent").all(it => it == "true")
  })
}

test "an aisle with no racks has signs and an empty route, until it's removed" {
  with_server(() => {
    _ = put_aisle("a", floor: 3)
    expect anonymous().get("/signs/aisles/a").body
      == `{"aisle":"a","spaces":0,"free":0,"walking":0}`
    expect spaces("/floors/3") == 0 and route_of(admin(), "?floor=3").is_empty()

    expect admin().delete("/aisles/a").status() == 204
    for path in ["/signs/aisles/a", "/signs/floors/3", "/route?floor=3"] {
      expect admin().get(path).status() == 404
    }
  })
}

test "a rack is always in an aisle, and keeps its size" {
  with_server(() => {
    expect put_rack("r", "a", 4).status() == 409
    _ = put_aisle("a")
    _ = put_aisle("b")
    expect put_rack("r", "a", each(0, 65)).status() == 400
    expect put_rack("r", "a", 4).status() == 201
    expect put_rack("r", "a", 5).status() == 409
    expect admin().delete("/aisles/a").status() == 409

    expect put_rack("r", "b", 4).status() == 200
    expect admin().delete("/aisles/a").status() == 204
    expect admin().delete("/racks/r").status() == 204
    expect admin().delete("/racks/r").status() == 404
  })
}

test "a rack and the removal of its aisle can't both succeed" {
  with_server(() => {
    _ = put_aisle("a")
    statuses = simulate(only: [], () => {
      tasks.all(() => put_rack("r", "a", 4).status(), () => admin().delete("/aisles/a").status())
    })

    expect statuses == (201, 409) or statuses == (409, 204)
  })
}

test "a rack that's moved, or put back where it is, keeps its doubts, retirements and bicycles" {
  with_server(() => {
    _ = put_aisle("a")
    _ = put_aisle("b", floor: 1)
    controller = add_rack("r", "a", 4)
    overtaken = report_body("....").finish()
    _ = controller.report("..B.")
    _ = send_finding(admin(), "r", 1, "empty", "broken")
    _ = send_finding(admin(), "r", 2, "bicycle", "working")
    wait(9s)
    _ = controller.report("..B.")
    parked_at = slot_field("r", 3, "bicycle.parked_at")

    aisle = each("a", "b")
    expect put_rack("r", aisle, 4).status() == 200
    expect spaces("/aisles/{aisle}") == 1 and spaces("") == 1
    expect controller.send(overtaken).text_at("accepted") == "false"

    expect controller.report("..B.").text_at("accepted") == "true"
    expect [1, 2].map(n => slot_field("r", n, "sensor.state")) == ["retired", "distrusted"]
    expect slot_field("r", 3, "bicycle.parked_at") == parked_at
    expect slot_field("r", 3, "bicycle.unconfirmed_seconds") == "11"
    expect spaces("/aisles/{aisle}") == 1 and spaces("") == 1
  })
}
