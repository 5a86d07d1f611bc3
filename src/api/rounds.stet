// The endpoints that attendants use on their rounds.
import error
import json { Json }
import settings
import server/http { Request, Response }
import server/verbs { Verbs }
import ../access { Attendant }
import ../health { Fault, Health, TestResult, Trust }
import ../policy { Policy }
import ../route { Stop }
import ../signal { Reading }
import ../slot { Finding, Outcome, Sight, Slot, Verdict }
import ../state { Floor, Name, SlotNumber, database }

pub fn add_endpoints(edit router: http.Router<Text>) {
  router.read("GET /route", show_route)
  router.read("GET /racks/:name", show_rack)
  router.write("POST /racks/:name/slots/:number/findings", add_finding)
}

data Wanted is http.Query { floor: Floor? }
data Route is Json { stops: List<Stop> }

fn show_route(_: Attendant, request: Request, wanted: Wanted) -> Route {
  (policy, now) = (settings.Given<Policy>.get(), Clock.now())
  database.read(request, state => {
    var floors = state.floors()
    if wanted.floor is some(only) {
      // An empty route would say that all is well there.
      if not floors.has(only) { fail error.not_found() }
      floors = [only]
    }

    Route { stops: floors.flat_map(floor => route.floor_route(state, floor, policy, now)) }
  })
}

data BicycleView {
  parked_at: Moment,
  parked_seconds: Int,
  confirmed_seconds: Int,
  unconfirmed_seconds: Int,
  is_overdue: Bool,
  label: Int?,
}

data SensorView { state: Literal, fault: Fault?, is_testing: Bool, last_test: TestResult? }

data SlotView is Json {
  slot: Int,
  reading: Reading,
  sensor: SensorView,
  bicycle: BicycleView?,
  last_finding: Finding?,
}

data RackView is Json { rack: Text, aisle: Text, slots: List<SlotView> }

fn view_of(index: Size, slot: Slot, policy: Policy, now: Moment) -> SlotView {
  claim (result.bicycle?.is_overdue else false) == slot.is_overdue(policy.overstay, now)

  SlotView {
    slot: index + 1,
    reading: slot.signal.reading(now),
    sensor: sensor_of(slot.health),
    bicycle: bicycle_in(slot, policy, now),
    last_finding: slot.last_finding,
  }
}

fn sensor_of(health: Health) -> SensorView {
  (state, fault) = describe(health.trust)
  SensorView { state, fault, is_testing: health.pending is not none, last_test: health.last_result }
}

table describe(trust: Trust) -> (Literal, Fault?) {
  :trusted           => ("trusted", none)
  :doubted(fault)    => ("doubted", fault)
  :distrusted(fault) => ("distrusted", fault)
  :retired           => ("retired", none)
}

fn bicycle_in(slot: Slot, policy: Policy, now: Moment) -> BicycleView? {
  stay = try slot.stay
  if stay.empty_since is not none { return none }
  BicycleView {
    parked_at: stay.parked_at,
    parked_seconds: stay.parked_seconds(now),
    confirmed_seconds: stay.confirmed.seconds(),
    unconfirmed_seconds: stay.unconfirmed.seconds(),
    is_overdue: slot.is_overdue(policy.overstay, now),
    label: stay.label?.number,
  }
}

fn show_rack(_: Attendant, request: Request, name: Name) -> RackView {
  (policy, now) = (settings.Given<Policy>.get(), Clock.now())
  rack = error.found(database.read(request, state => state.racks.get(name)))
  slots = List.filled_by(rack.slots.size, i => view_of(i, rack.slots[i], policy, now))
  RackView { rack: name, aisle: rack.aisle, slots }
}

data SentFinding is Json { saw: Sight, sensor: Verdict }
data FindingReply is Json { outcome: Outcome, slot: SlotView }

fn add_finding(
  attendant: Attendant,
  request: Request,
  name: Name,
  number: SlotNumber,
  sent: SentFinding,
) -> Response {
  claim before Slot.inspect(_, given, _) { given.saw == sent.saw and given.sensor == sent.sensor }

  policy = settings.Given<Policy>.get()
  database.write(request, attendant.caller, (state, tx) => {
    var rack = error.found(state.racks.get(name))
    index = number - 1
    if index >= rack.slots.size { fail error.not_found() }

    finding = Finding { saw: sent.saw, sensor: sent.sensor, by: tx.user_id, at: tx.now }
    outcome = rack.slots[index].inspect(finding, tx.now)
    slot = view_of(index, rack.slots[index], policy, tx.now)
    state.racks.put(name, rack)
    http.json_of(200, FindingReply { outcome, slot })
  })
}
