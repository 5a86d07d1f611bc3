// These tests run the real server on a simulated network, disk and clock.
import json
import server/access_test { Customer }
import server/request_search
import server/scenarios { move_clock, power_loss, start }
import ./support/garage {
  Controller, TestOutcome, add_rack, admin, put_aisle, put_rack, report_body, send_finding,
  slot_field, spaces, with_new_key, with_server,
}

with scenarios

// There's one garage, so its staff and controllers share everything that their role allows. The
// generated requests can't make a report that's current, so controllers are only tried on the
// routes that have to refuse them.
fn set_up_customer(name: Str) -> Customer {
  _ = put_aisle(name)
  (controller, attendant) = (add_rack(name, name, 2), with_new_key("attendant", name))
  controller.flicker()
  _ = controller.answer("..", slot: 1, test: 1, passed: false)
  _ = send_finding(attendant, name, 2, "empty", "working")
  _ = put_aisle("{name}-spare")
  _ = admin().delete("/aisles/{name}-spare")
  Customer {
    people: [admin(), attendant],
    refused: [
      (
        attendant,
        "/* except /route /signs/* /healthz /racks/:name /racks/:name/slots/* /labels/* /depot",
      ),
      (attendant, "PUT DELETE /racks/:name"),
      (controller.client, "/* except /signs/* /healthz /racks/:name/reports /depot"),
    ],
  }
}

test "no role can use a route that isn't for it" {
  set_time_limit(5m)
  access_test.run(with_server, set_up_customer, [
    :shared("/*"),
    :shared_reply("GET /signs"),
    :shared_reply("GET /signs/floors/:floor"),
    // A label takes a day of reports, which is too long a set-up. Scenes try each role on these.
    :untested("/labels/:number/*"),
  ])
}

// The search makes up no times, and a copy of a report is only heard if it's newer than its rack's
// last. So it's first shown reports from a clock that's fast, on a rack that's then replaced. The
// one that it gets has heard a slow clock, and has bicycles, doubts and a pending test.
fn set_up_busy_garage(name: Str) -> Customer {
  _ = put_aisle(name)
  rehearsal = add_rack(name, name, 4)
  for i, picture in ["BB..", ".B..", "?B?.", "B.B.", "BBBB", "...."] {
    outcome = TestOutcome { slot: 1, test: 1, passed: i % 2 == 0 }
    _ = rehearsal.send(
      report_body(picture, skew: 9s + 1s * i).put("self_tests", [outcome]).finish()
    )
  }

  _ = admin().delete("/racks/{name}")
  (controller, attendant) = (add_rack(name, name, 4), with_new_key("attendant", name))
  for picture in ["BB..", ".B..", "BB..", ".B..", "BB..", ".B..", "BB.."] {
    _ = controller.send(report_body(picture, skew: -10s).finish())
  }

  _ = send_finding(attendant, name, 2, "bicycle", "working")
  _ = send_finding(attendant, name, 3, "bicycle", "working")
  _ = send_finding(attendant, name, 4, "empty", "broken")
  expect List.filled_by(4, i => slot_field(name, i + 1, "sensor.state"))
    == ["doubted", "trusted", "distrusted", "retired"]
  Customer { people: [controller.client, attendant] }
}

fn set_up_with_admin(name: Str) -> Customer {
  garage = set_up_busy_garage(name)
  _ = put_rack(name, name, 4, position: 1)
  _ = put_aisle("{name}-spare")
  _ = admin().delete("/aisles/{name}-spare")
  Customer { people: [admin()] + garage.people }
}

// These can't save anything until a bicycle has had a day of reports, which no search sends.
// labelling.tests generates their histories.
const label_writes: [Str] = [
  "POST /racks/:name/slots/:number/labels",
  "POST /labels/:number/withdraw",
  "POST /labels/:number/remove",
  "POST /labels/:number/return",
]

test "no sequence of requests breaks a rule or gets a 500" (seed: request_search.Seed) {
  request_search.run(with_server, seed, set_up_with_admin, except: label_writes)
}

// An admin soon removes the rack or replaces its key, so few reports get through beside one.
test "no sequence of reports and findings breaks a rule or gets a 500" (seed: request_search.Seed) {
  request_search.run(
    with_server,
    seed,
    set_up_busy_garage,
    except: label_writes + [
      "PUT /aisles/:name",
      "DELETE /aisles/:name",
      "PUT /racks/:name",
      "DELETE /racks/:name",
      "POST /keys/:role/:name",
      "DELETE /keys/:role/:name",
    ],
  )
}

// A plain model of two racks of two slots, written from NOTES.md. Slots change one at a time and
// over a minute apart, so that only an attendant ever doubts a sensor.
type Spot = Int where 0 <= it <= 3
type AisleName = a | b | c
type Shown = empty | occupied | unknown

type Action =
  | show(Spot, Shown)
  | report_again
  | outage
  | find(Spot, saw_bicycle: Bool, is_working: Bool)
  | move_rack(Spot, AisleName)
  | move_aisle(AisleName, is_upstairs: Bool)
  | cut_power

type Actions = List<Action> where it.size <= 24

data ModelSlot {
  shown: Shown = :empty,
  is_heard: Bool = false,
  state: Text = "trusted",
  minutes: Int? = none,  // its bicycle's counted time, if it has one
  is_watched: Bool = false,
  sighting: Sighting? = none,
}

// What an attendant saw at a silent sensor, which has given no reading since.
data Sighting { saw_bicycle: Bool, age: Duration = 0s }

data Model {
  slots: [ModelSlot; 4] = [ModelSlot {}; 4],
  aisle_of: [AisleName; 2] = [:a, :a],
  floor_of: [Int; 3] = [0, 0, 1],
}

fn ModelSlot.hear(edit self) {
  @is_heard = @shown is not :unknown
  if @is_heard and @sighting.take() is some(seen) and seen.age <= 5m and @state == "trusted" {
    if seen.saw_bicycle != (@shown is :occupied) {
      (@state, @minutes) = ("distrusted", @minutes.map(_ => 0))
    }
  }

  was_watched = replace(edit @is_watched, @shown is :occupied and @state == "trusted")
  if @shown is :empty or @state == "retired" {
    @minutes = none
  } else if @shown is :occupied {
    @minutes = (@minutes else 0) + if was_watched and @is_watched { 1 } else { 0 }
  }
}

fn ModelSlot.find(edit self, saw_bicycle: Bool, is_working: Bool) {
  @sighting = if is_working and not @is_heard { Sighting { saw_bicycle } } else { none }
  if not is_working {
    @state = "retired"
  } else if @is_heard and saw_bicycle == (@shown is :occupied) {
    @state = "trusted"
  } else if @is_heard and @state != "retired" {
    @state = "distrusted"
  }

  if not saw_bicycle or @state == "retired" { @minutes = none }
  if @minutes is none or @state != "trusted" {
    (@minutes, @is_watched) = (@minutes.map(_ => 0), false)
  }
}

fn Model.pass(edit self, time: Duration) {
  move_clock(time)
  for edit slot in @slots {
    if edit slot.sighting is some(seen) { seen.age += time }
  }
}

fn Model.report(edit self, controllers: [Controller]) {
  @pass(61s)
  for edit slot in @slots { slot.hear() }
  for r, controller in controllers {
    picture = @slots[2 * r..2 * r + 2].map(slot => [".", "B", "?"][Int(slot.shown)]).join("")
    expect controller.send(report_body(picture).finish()).text_at("accepted") == "true"
  }
}

fn Model.act(edit self, action: Action, controllers: [Controller]) {
  match action {
    :show(spot, shown) => {
      @slots[spot].shown = shown
      @report(controllers)
    }
    :report_again => @report(controllers)
    :outage => {
      @pass(91s)
      for edit slot in @slots { (slot.is_heard, slot.is_watched) = (false, false) }
    }
    :find(spot, saw_bicycle, is_working) => {
      @slots[spot].find(saw_bicycle, is_working)
      saw = if saw_bicycle { "bicycle" } else { "empty" }
      sensor = if is_working { "working" } else { "broken" }
      expect send_finding(admin(), "r{spot / 2}", spot % 2 + 1, saw, sensor).status() == 200
    }
    :move_rack(spot, aisle) => {
      @aisle_of[spot / 2] = aisle
      expect put_rack("r{spot / 2}", aisle.name, 2).status() == 200
    }
    :move_aisle(aisle, is_upstairs) => {
      @floor_of[Int(aisle)] = if is_upstairs { 1 } else { 0 }
      expect put_aisle(aisle.name, floor: @floor_of[Int(aisle)]).status() == 200
    }
    :cut_power => {
      power_loss()
      start([])
    }
  }
}

fn Model.compare(self) {
  var in_aisle = [0; 3], on_floor = [0; 2]
  for spot, slot in @slots {
    view = json.parse(admin().get("/racks/r{spot / 2}").json_at("slots.{spot % 2}"))
    expect view.at("sensor").at("state").text() == slot.state
    expect view.at("reading").text() == if slot.is_heard { slot.shown.name } else { "unknown" }
    expect view.at("bicycle").at("unconfirmed_seconds").opt_int().map(n => n / 61) == slot.minutes

    if slot.is_heard and slot.shown is :empty and slot.state == "trusted" {
      aisle = Int(@aisle_of[spot / 2])
      in_aisle[aisle] += 1
      on_floor[@floor_of[aisle]] += 1
    }
  }

  for aisle in AisleName.all {
    expect spaces("/aisles/{aisle.name}") == in_aisle[Int(aisle)]
  }

  for floor in Set.of(@floor_of) { expect spaces("/floors/{floor}") == on_floor[floor] }
  expect spaces("") == on_floor.sum()
}

test "the served signs, sensors and stays agree with a plain model" (actions: Actions) {
  with_server(() => {
    var model = Model {}
    for aisle in AisleName.all { _ = put_aisle(aisle.name, floor: model.floor_of[Int(aisle)]) }
    controllers = [add_rack("r0", "a", 2), add_rack("r1", "a", 2)]
    opening: List<Action> = [:show(0, :occupied), :show(3, :occupied)]
    for action in opening + actions {
      model.act(action, controllers)
      model.compare()
    }
  })
}
