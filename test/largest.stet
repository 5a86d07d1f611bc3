// Runs the largest garage that the quotas allow through the built server, and kills it partway.
import exec
import json { Json }
import tasks
import web
import ./support/built { admin_token, client, expect_that, new_key, start, status_of }

const aisle_count = 200
const rack_count = 1_000
const slot_count = 64

data TestResult is Json { slot: Int, test: Int, passed: Bool }
data Receipt is Json { accepted: Bool }
data Sign is Json { spaces: Int }
data Errand { slot: Int }
data Stop { slots: List<Errand> }
data Route is Json { stops: List<Stop> }

fn put(path: Url, take body: json.Writer) -> Int {
  status_of(admin_token, path, web.Request { method: "PUT", body: :json(body.finish()) })
}

fn put_aisle(n: Int) -> Int {
  put("/aisles/a{n}", json.object().put("floor", n % 4).put("position", n).put("walk_seconds", 0))
}

fn put_rack(n: Int) -> Int {
  body =
    json.object().put("aisle", "a{n % aisle_count}").put("position", n).put("slots", slot_count)
  put("/racks/r{n}", body)
}

// Each rack has one empty slot and no reading for the rest, which makes the longest route.
fn report(n: Int, key: Str) {
  readings = List.filled_by(slot_count, i => if i == 0 { "empty" } else { "unknown" })
  body = json.object().put("measured_at", Clock.now()).put("readings", readings).finish()
  expect_that(
    client(key).post_json<Receipt>("/racks/r{n}/reports", body).accepted,
    "a report is heard",
  )
}

// This is nearly the largest body that's allowed, with results that are all for one slot.
fn report_most_results(key: Str) {
  results = List.filled_by(1_750, test => TestResult { slot: 1, test, passed: true })
  body = json.object()
    .put("measured_at", Clock.now())
    .put("readings", List.filled(slot_count, "empty"))
    .put("self_tests", results)

  began = Clock.monotonic()
  receipt = client(key).post_json<Receipt>("/racks/r0/reports", body.finish())
  Console.print("a report with {results.size} results took {Clock.monotonic() - began}")
  expect_that(receipt.accepted, "a report with many results is heard")
}

fn main() {
  var server = start()
  admin = client(admin_token)
  for n in 0..aisle_count { expect_that(put_aisle(n) == 201, "an aisle is added") }
  for n in 0..rack_count { expect_that(put_rack(n) == 201, "a rack is added") }
  expect_that(put_aisle(aisle_count) == 409 and put_rack(rack_count) == 409, "the quotas hold")

  var keys = List<Text>()
  for n in 0..rack_count { keys.push(new_key("r{n}")) }

  began = Clock.monotonic()
  _ = tasks.map_index(20, first => for n in first..rack_count by 20 { report(n, keys[n]) })
  Console.print("{rack_count} reports took {Clock.monotonic() - began}")

  _ = exec.stop(server, :kill, 0s)
  server = start()
  read_at = Clock.monotonic()
  expect_that(admin.get_json<Sign>("/signs").spaces == rack_count, "every rack is on the sign")
  Console.print("the garage's sign took {Clock.monotonic() - read_at}")

  errands = admin.get_json<Route>("/route").stops.sum(stop => stop.slots.size)
  expect_that(errands == rack_count * (slot_count - 1), "every silent slot is on the route")
  _ = admin.get("/layout")
  _ = admin.get("/keys")
  report_most_results(keys[0])
  expect_that(exec.stop(server, :term, 10s) is :exited(0), "the server stops cleanly")
}
