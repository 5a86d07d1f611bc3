// Moves the built server's data folder away and back while it runs, and watches /healthz.
import exec
import io
import json
import tasks
import web
import ./support/built { admin_token, expect_that, new_key, start, status_of }

fn put(path: Url, body: Str) {
  status = status_of(admin_token, path, web.Request { method: "PUT", body: :json(body) })
  expect_that(status == 201, "the layout is saved")
}

fn report(key: Str, readings: [Str]) -> Int {
  body = json.object().put("measured_at", Clock.now()).put("readings", readings).finish()
  status_of(key, "/racks/r/reports", web.Request { method: "POST", body: :json(body) })
}

fn health() -> Int { status_of(admin_token, "/healthz", web.Request {}) }

fn within_5s<E>(is_so: fn() -> Bool fails E) -> Bool fails E {
  began = Clock.monotonic()
  while Clock.monotonic() - began <= 5s {
    if is_so() { return true }
    _ = tasks.sleep(50ms)
  }

  false
}

fn main() {
  server = start()
  put("/aisles/a", `{"floor":0,"position":0,"walk_seconds":0}`)
  put("/racks/r", `{"aisle":"a","position":0,"slots":1}`)
  key = new_key("r")
  expect_that(report(key, ["empty"]) == 200 and health() == 200, "all is well at first")

  // The store can take a moment to notice.
  io.rename("data", "away")
  io.make_folders("data")
  expect_that(within_5s(() => report(key, ["empty"]) == 503), "a report can't be saved")
  expect_that(within_5s(() => health() == 503), "/healthz says so")

  io.remove_tree("data")
  io.rename("away", "data")
  expect_that(report(key, ["empty"]) == 200, "the next report is saved")
  expect_that(within_5s(() => health() == 200), "/healthz is well again")

  expect_that(report(key, []) == 422, "a report of the wrong size is refused")
  _ = tasks.sleep(1s)
  expect_that(health() == 200, "that leaves /healthz as it was")
  expect_that(exec.stop(server, :term, 10s) is :exited(0), "the server stops cleanly")
}
