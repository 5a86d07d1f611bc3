// Runs the built server on the largest garage, with a due label on every bicycle and more than
// twice as many that have piled up. That would take weeks of reports, so it writes the data itself.
import exec
import json { Json }
import tasks
import web
import server/rules
import server/saved_state { Tx }
import server/store
import /src/health { Answer }
import /src/label { Label, Step }
import /src/rack { Rack }
import /src/signal { Reading }
import /src/slot { News, Slot }
import /src/state { Aisle }
import ./support/built { admin_token, client, expect_that, new_key, start }

const rack_count = 1_000
const slot_count = 64
const old_labels = 150_000
const label_count = old_labels + rack_count * slot_count

// The server's tables, without the rules that would refuse these rows. It makes its own indexes.
//
// Leave the `unrecorded-schemas` warning about this type, which an `allow` comment can't silence.
// Accepting it gives these tables a history of their own, and the server then refuses their data as
// another release's. The data is written afresh for each run, so no later build has to read it.
type State {
  aisles: store.Table<Text, Aisle> = store.Table(),
  racks: store.Table<Text, Rack> = store.Table(),
  labels: store.Table<Int, Label> = store.Table(),
}

State is store.Tables

State is saved_state.Stored {
  fn rules(_before: State, _after: State, edit _tx: Tx) {}
}

const database = saved_state.Database<State>.new()

fn passes_for(slot: Slot) -> List<Answer> {
  test = slot.health.pending else return []
  [Answer { number: test.number, passed: true }]
}

fn overdue_slot(now: Moment) -> Slot {
  var slot = Slot.new()
  for reports_left in reverse 0..360h / 90s {
    at = now - 90s * reports_left
    slot.hear(News { reading: :occupied, measured_at: at, answers: passes_for(slot) }, at)
  }

  slot
}

// For the last 12 hours it has been heard every second, with no reading in every third report.
fn chattering_slot(now: Moment) -> Slot {
  var slot = overdue_slot(now - 12h)
  for seconds_left in reverse 0..12h / 1s {
    at = now - 1s * seconds_left
    reading = if seconds_left % 3 == 2 { Reading.unknown } else { Reading.occupied }
    slot.hear(News { reading, measured_at: at, answers: passes_for(slot) }, at)
  }

  slot
}

// It has no grace, so it's due as soon as it's on an overdue bicycle.
fn label_of(rack: Int, slot: Int, step: Step) -> Label {
  description = "x".repeat(200)
  Label { description, floor: 0, aisle: "a", rack: "r{rack}", slot, grace: 0s, entered: step }
}

// The oldest label's bicycle is at the depot, and the other old ones have lapsed.
fn write_data() {
  step = Step { at: Clock.now(), by: "attendant:ann" }
  overdue = overdue_slot(step.at)
  with saved_state.Store = database.open() {
    for n in 0..rack_count {
      database.change(rules.no_caller(), (state, _) => {
        state.aisles.put("a", Aisle { floor: 0, position: 0, walk_seconds: 0 })
        for number in n + 1..=old_labels by rack_count {
          removed: Step? = if number == 1 { step } else { none }
          state.labels.insert(number, Label { ..label_of(n, 1, step), removed })
        }

        var slots = List.filled(slot_count, if n == 0 { chattering_slot(step.at) } else { overdue })
        for i in 0..slot_count {
          number = old_labels + n * slot_count + i + 1
          slots[i].put_label(number, 0s)
          state.labels.insert(number, label_of(n, i + 1, step))
        }

        state.racks.insert("r{n}", Rack { aisle: "a", position: n, slots })
      })
    }

    database.close()
  }
}

data Numbered is Json { number: Int }
data Labels is Json { labels: List<Numbered> }
data Depot is Json { bicycles: List<Numbered> }
data Errand { label: Int }
data Stop { slots: List<Errand> }
data Route is Json { stops: List<Stop> }

fn timed<T: Owned, E>(what: Str, work: fn() -> T fails E) -> T fails E {
  began = Clock.monotonic()
  outcome = work()
  Console.print("{what} took {Clock.monotonic() - began}")
  outcome
}

fn report(n: Int, key: Str) {
  readings = List.filled(slot_count, "occupied")
  body = json.object().put("measured_at", Clock.now()).put("readings", readings).finish()
  _ = client(key).post_json<json.Tree>("/racks/r{n}/reports", body)
}

fn expect_list(query: Url, highest: Int?, size: Int) {
  labels = timed("a list of {size}", () => client(admin_token).get_json<Labels>(query).labels)
  expect_that(labels.first()?.number == highest and labels.size == size, "a list is right")
}

fn main() {
  write_data()
  server = timed("starting", () => start())
  admin = client(admin_token)
  var keys = List<Text>()
  for n in 0..rack_count { keys.push(new_key("r{n}")) }

  _ = timed("{rack_count} reports", () => {
    tasks.map_index(20, first => for n in first..rack_count by 20 { report(n, keys[n]) })
  })

  timed("a report for the rack with the most gaps", () => report(0, keys[0]))
  _ = timed("the garage's sign", () => admin.get("/signs"))
  stops = timed("the route", () => admin.get_json<Route>("/route").stops)
  expect_that(
    stops.sum(stop => stop.slots.size) == rack_count * slot_count,
    "all are to be removed",
  )

  expect_list("/labels", label_count, 100)
  expect_list("/labels?state=due", label_count, 100)
  expect_list("/labels?state=waiting", none, 0)
  expect_list("/labels?state=lapsed", old_labels, 100)
  expect_list("/labels?state=removed&rack=r0", 1, 1)

  _ = timed("four steps", () => {
    post = web.Request { method: "POST" }
    _ = admin.request("/labels/{label_count}/remove", post)
    _ = admin.request("/labels/1/return", post)
    _ = admin.request("/labels/{old_labels + 1}/withdraw", post)
    late = json.object().put("description", "Red").put("labelled_at", Clock.now() - 12h + 1m)
    admin.post_json<Numbered>("/racks/r0/slots/1/labels", late.finish())
  })

  depot = timed("the depot's list", () => admin.get_json<Depot>("/depot"))
  expect_that(depot.bicycles == [Numbered { number: label_count }], "the depot has one bicycle")
  expect_that(exec.stop(server, :term, 10s) is :exited(0), "the server stops cleanly")
}
