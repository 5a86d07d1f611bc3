// Generated requests look for a caller who is let in wrongly, a broken rule or a 500.
import server/access_test { Customer }
import server/request_search
import server/scenarios
import ../support/garage {
  TestOutcome, add_rack, admin, put_aisle, put_rack, report_body, send_finding, slot_field,
  with_new_key, with_server,
}

with scenarios

// There's one garage, so its staff and controllers share everything that their role allows. The
// generated requests can't make a report that's current, so controllers are only tried on the
// endpoints that have to refuse them.
fn set_up_customer(name: Str) -> Customer {
  _ = put_aisle(name)
  (controller, attendant) = (add_rack(name, name, 2), with_new_key("attendant", name))
  controller.flicker()
  _ = controller.answer("..", slot: 1, test: 1, passed: false)
  _ = send_finding(attendant, name, 2, "empty", "working")
  _ = put_aisle("{name}-spare")
  _ = admin().delete("/aisles/{name}-spare")
  Customer {
    people: [admin(), attendant],
    refused: [
      (
        attendant,
        "/* except /route /signs/* /healthz /racks/:name /racks/:name/slots/* /labels/* /depot",
      ),
      (attendant, "PUT DELETE /racks/:name"),
      (controller.client, "/* except /signs/* /healthz /racks/:name/reports /depot"),
    ],
  }
}

test "no role can use an endpoint that isn't for it" {
  set_time_limit(5m)
  access_test.run(with_server, set_up_customer, [
    :shared("/*"),
    :shared_reply("GET /signs"),
    :shared_reply("GET /signs/floors/:floor"),
    // A label takes a day of reports, which is too long a set-up. Scenes try each role on these.
    :untested("/labels/:number/*"),
  ])
}

// The search makes up no times, and a copy of a report is only heard if it's newer than its rack's
// last. So it's first shown reports from a clock that's fast, on a rack that's then replaced. The
// one that it gets has heard a slow clock, and has bicycles, doubts and a pending test.
fn set_up_busy_garage(name: Str) -> Customer {
  _ = put_aisle(name)
  rehearsal = add_rack(name, name, 4)
  for i, picture in ["BB..", ".B..", "?B?.", "B.B.", "BBBB", "...."] {
    outcome = TestOutcome { slot: 1, test: 1, passed: i % 2 == 0 }
    _ = rehearsal.send(
      report_body(picture, skew: 9s + 1s * i).put("self_tests", [outcome]).finish()
    )
  }

  _ = admin().delete("/racks/{name}")
  (controller, attendant) = (add_rack(name, name, 4), with_new_key("attendant", name))
  for picture in ["BB..", ".B..", "BB..", ".B..", "BB..", ".B..", "BB.."] {
    _ = controller.send(report_body(picture, skew: -10s).finish())
  }

  _ = send_finding(attendant, name, 2, "bicycle", "working")
  _ = send_finding(attendant, name, 3, "bicycle", "working")
  _ = send_finding(attendant, name, 4, "empty", "broken")
  expect List.filled_by(4, i => slot_field(name, i + 1, "sensor.state"))
    == ["doubted", "trusted", "distrusted", "retired"]
  Customer { people: [controller.client, attendant] }
}

fn set_up_with_admin(name: Str) -> Customer {
  garage = set_up_busy_garage(name)
  _ = put_rack(name, name, 4, position: 1)
  _ = put_aisle("{name}-spare")
  _ = admin().delete("/aisles/{name}-spare")
  Customer { people: [admin()] + garage.people }
}

// These can't save anything until a bicycle has had a day of reports, which no search sends.
// labelling.tests generates their histories.
const label_writes: [Str] = [
  "POST /racks/:name/slots/:number/labels",
  "POST /labels/:number/withdraw",
  "POST /labels/:number/remove",
  "POST /labels/:number/return",
]

test "no sequence of requests breaks a rule or gets a 500" (seed: request_search.Seed) {
  request_search.run(with_server, seed, set_up_with_admin, except: label_writes)
}

// An admin soon removes the rack or replaces its key, so few reports get through beside one.
test "no sequence of reports and findings breaks a rule or gets a 500" (seed: request_search.Seed) {
  request_search.run(
    with_server,
    seed,
    set_up_busy_garage,
    except: label_writes + [
      "PUT /aisles/:name",
      "DELETE /aisles/:name",
      "PUT /racks/:name",
      "DELETE /racks/:name",
      "POST /keys/:role/:name",
      "DELETE /keys/:role/:name",
    ],
  )
}
