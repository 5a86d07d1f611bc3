// The routes that attendants use on their rounds.
import error
import json { Json }
import settings
import server/http { Request }
import server/verbs { Verbs }
import ./access { Attendant }
import ./health { Fault, Health, TestResult, Trust }
import ./signal { Reading }
import ./slot { Slot }
import ./state { Name, database }

// `overstay` is how much confirmed time makes a bicycle overdue.
pub data Policy { overstay: Duration }

pub fn add_routes(edit router: http.Router<Text>) { router.read("GET /racks/:name", show_rack) }

data BicycleView {
  parked_at: Moment,
  parked_seconds: Int,
  confirmed_seconds: Int,
  unconfirmed_seconds: Int,
  is_overdue: Bool,
}

data SensorView { state: Literal, fault: Fault?, is_testing: Bool, last_test: TestResult? }
data SlotView is Json { slot: Int, reading: Reading, sensor: SensorView, bicycle: BicycleView? }
data RackView is Json { rack: Text, aisle: Text, slots: List<SlotView> }

fn view_of(index: Size, slot: Slot, policy: Policy, now: Moment) -> SlotView {
  SlotView {
    slot: index + 1,
    reading: slot.signal.reading(now),
    sensor: sensor_of(slot.health),
    bicycle: bicycle_in(slot, policy, now),
  }
}

fn sensor_of(health: Health) -> SensorView {
  (state, fault) = describe(health.trust)
  SensorView { state, fault, is_testing: health.pending is not none, last_test: health.last_result }
}

table describe(trust: Trust) -> (Literal, Fault?) {
  :trusted           => ("trusted", none)
  :doubted(fault)    => ("doubted", fault)
  :distrusted(fault) => ("distrusted", fault)
}

fn bicycle_in(slot: Slot, policy: Policy, now: Moment) -> BicycleView? {
  stay = try slot.stay
  if stay.empty_since is not none { return none }
  BicycleView {
    parked_at: stay.parked_at,
    parked_seconds: (now - stay.parked_at).seconds(),
    confirmed_seconds: stay.confirmed.seconds(),
    unconfirmed_seconds: stay.unconfirmed.seconds(),
    is_overdue: slot.is_overdue(policy.overstay, now),
  }
}

fn show_rack(_: Attendant, request: Request, name: Name) -> RackView {
  (policy, now) = (settings.Given<Policy>.get(), Clock.now())
  rack = error.found(database.read(request, state => state.racks.get(name)))
  slots = List.filled_by(rack.slots.size, i => view_of(i, rack.slots[i], policy, now))
  RackView { rack: name, aisle: rack.aisle, slots }
}
