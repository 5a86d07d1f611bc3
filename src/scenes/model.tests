// The server is compared with a plain model, over generated histories.
import json
import server/scenarios { move_clock, power_loss, start }
import ../support/garage {
  Controller, add_rack, admin, put_aisle, put_rack, report_body, send_finding, spaces, with_server,
}

with scenarios

// A plain model of two racks of two slots, written from NOTES.md. Slots change one at a time and
// over a minute apart, so that only an attendant ever doubts a sensor.
type Spot = Int where 0 <= it <= 3
type AisleName = a | b | c
type Shown = empty | occupied | unknown

type Action =
  | show(Spot, Shown)
  | report_again
  | outage
  | find(Spot, saw_bicycle: Bool, is_working: Bool)
  | move_rack(Spot, AisleName)
  | move_aisle(AisleName, is_upstairs: Bool)
  | cut_power

type Actions = List<Action> where it.size <= 24

data ModelSlot {
  shown: Shown = :empty,
  is_heard: Bool = false,
  state: Text = "trusted",
  minutes: Int? = none,  // its bicycle's counted time, if it has one
  is_watched: Bool = false,
  sighting: Sighting? = none,
}

// What an attendant saw at a silent sensor, which has given no reading since.
data Sighting { saw_bicycle: Bool, age: Duration = 0s }

data Model {
  slots: [ModelSlot; 4] = [ModelSlot {}; 4],
  aisle_of: [AisleName; 2] = [:a, :a],
  floor_of: [Int; 3] = [0, 0, 1],
}

fn ModelSlot.hear(edit self) {
  @is_heard = @shown is not :unknown
  if @is_heard and @sighting.take() is some(seen) and seen.age <= 5m and @state == "trusted" {
    if seen.saw_bicycle != (@shown is :occupied) {
      (@state, @minutes) = ("distrusted", @minutes.map(_ => 0))
    }
  }

  was_watched = replace(edit @is_watched, @shown is :occupied and @state == "trusted")
  if @shown is :empty or @state == "retired" {
    @minutes = none
  } else if @shown is :occupied {
    @minutes = (@minutes else 0) + if was_watched and @is_watched { 1 } else { 0 }
  }
}

fn ModelSlot.find(edit self, saw_bicycle: Bool, is_working: Bool) {
  @sighting = if is_working and not @is_heard { Sighting { saw_bicycle } } else { none }
  if not is_working {
    @state = "retired"
  } else if @is_heard and saw_bicycle == (@shown is :occupied) {
    @state = "trusted"
  } else if @is_heard and @state != "retired" {
    @state = "distrusted"
  }

  if not saw_bicycle or @state == "retired" { @minutes = none }
  if @minutes is none or @state != "trusted" {
    (@minutes, @is_watched) = (@minutes.map(_ => 0), false)
  }
}

fn Model.pass(edit self, time: Duration) {
  move_clock(time)
  for edit slot in @slots {
    if edit slot.sighting is some(seen) { seen.age += time }
  }
}

fn Model.report(edit self, controllers: [Controller]) {
  @pass(61s)
  for edit slot in @slots { slot.hear() }
  for r, controller in controllers {
    picture = @slots[2 * r..2 * r + 2].map(slot => [".", "B", "?"][Int(slot.shown)]).join("")
    expect controller.send(report_body(picture).finish()).text_at("accepted") == "true"
  }
}

fn Model.act(edit self, action: Action, controllers: [Controller]) {
  match action {
    :show(spot, shown) => {
      @slots[spot].shown = shown
      @report(controllers)
    }
    :report_again => @report(controllers)
    :outage => {
      @pass(91s)
      for edit slot in @slots { (slot.is_heard, slot.is_watched) = (false, false) }
    }
    :find(spot, saw_bicycle, is_working) => {
      @slots[spot].find(saw_bicycle, is_working)
      saw = if saw_bicycle { "bicycle" } else { "empty" }
      sensor = if is_working { "working" } else { "broken" }
      expect send_finding(admin(), "r{spot / 2}", spot % 2 + 1, saw, sensor).status() == 200
    }
    :move_rack(spot, aisle) => {
      @aisle_of[spot / 2] = aisle
      expect put_rack("r{spot / 2}", aisle.name, 2).status() == 200
    }
    :move_aisle(aisle, is_upstairs) => {
      @floor_of[Int(aisle)] = if is_upstairs { 1 } else { 0 }
      expect put_aisle(aisle.name, floor: @floor_of[Int(aisle)]).status() == 200
    }
    :cut_power => {
      power_loss()
      start([])
    }
  }
}

fn Model.compare(self) {
  var in_aisle = [0; 3], on_floor = [0; 2]
  for spot, slot in @slots {
    view = json.parse(admin().get("/racks/r{spot / 2}").json_at("slots.{spot % 2}"))
    expect view.at("sensor").at("state").text() == slot.state
    expect view.at("reading").text() == if slot.is_heard { slot.shown.name } else { "unknown" }
    expect view.at("bicycle").at("unconfirmed_seconds").opt_int().map(n => n / 61) == slot.minutes

    if slot.is_heard and slot.shown is :empty and slot.state == "trusted" {
      aisle = Int(@aisle_of[spot / 2])
      in_aisle[aisle] += 1
      on_floor[@floor_of[aisle]] += 1
    }
  }

  for aisle in AisleName.all {
    expect spaces("/aisles/{aisle.name}") == in_aisle[Int(aisle)]
  }

  for floor in Set.of(@floor_of) { expect spaces("/floors/{floor}") == on_floor[floor] }
  expect spaces("") == on_floor.sum()
}

test "the served signs, sensors and stays agree with a plain model" (actions: Actions) {
  with_server(() => {
    var model = Model {}
    for aisle in AisleName.all { _ = put_aisle(aisle.name, floor: model.floor_of[Int(aisle)]) }
    controllers = [add_rack("r0", "a", 2), add_rack("r1", "a", 2)]
    opening: List<Action> = [:show(0, :occupied), :show(3, :occupied)]
    for action in opening + actions {
      model.act(action, controllers)
      model.compare()
    }
  })
}
