// A rack that's run without a server, and what the route and the signs make of it.
import json
import ../health { Fault, Trust }
import ../policy { Policy, policy_of }
import ../rack { Rack, Report }
import ../route { floor_route }
import ../signal { Reading }
import ../slot { Finding, Sight, Verdict }
import ../state { Aisle, State, WalkSeconds }
import ../tally { garage_sign }
import ./fixtures { answers_for, noon, readings_of, time_on }

// A report that answers each of the rack's pending tests. Only slot 1's can fail.
pub fn report_for(rack: Rack, readings: [Reading], measured_at: Moment, passed: Bool) -> Report {
  var report = Report { measured_at, readings }
  for i, slot in rack.slots {
    answers = answers_for(slot, passed or i > 0)
    if not answers.is_empty() { report.answers[i] = answers }
  }

  report
}

// A garage that has just this rack, as "r" in the aisle "a".
pub fn garage_with(rack: Rack, walk_seconds: WalkSeconds = 0) -> State {
  var state = State {}
  state.aisles.put("a", Aisle { floor: 0, position: 0, walk_seconds })
  state.racks.put("r", rack)
  state
}

// The entries of the route's first stop, as they're sent.
pub fn route_entries(state: State, policy: Policy, now: Moment) -> List<Text> {
  stop = floor_route(state, 0, policy, now).first() else return []
  sent = json.parse(json.encode(stop))
  List.filled_by(stop.slots.size, i => sent.at("slots").item(i).json())
}

// The entry for slot 1's overdue bicycle, which is one to remove if it has a label.
pub fn bicycle_entry(
  watched_since: Moment,
  uncounted_seconds: Int,
  may_be_swapped: Bool,
  label: Int? = none,
) -> Text {
  start = json.object().put("slot", 1)
  reason = if label is some(number) {
    start.put("reason", "remove").put("label", number)
  } else {
    start.put("reason", "overdue")
  }

  reason
    .put("watched_since", watched_since)
    .put("uncounted_seconds", uncounted_seconds)
    .put("may_be_swapped", may_be_swapped)
    .finish()
}

pub fn doubtful_entry(slot: Int, fault: Fault) -> Text {
  json.object().put("slot", slot).put("reason", "doubtful").put("fault", fault.name).finish()
}

// A rack with its own clock. The server hears each report `delay` after it's measured.
pub data Bench { rack: Rack, now: Moment, delay: Duration = 0s }

// Its first report shows this picture.
pub fn Bench.new(picture: Str) -> Bench {
  var bench = Bench { rack: Rack("a", 0, picture.size), now: noon }
  bench.report(picture)
  bench
}

// It hasn't reported yet, and day 1 is just beginning.
pub fn Bench.unheard(slots: Size) -> Bench {
  Bench { rack: Rack("a", 0, slots), now: time_on(1, 0) }
}

pub fn Bench.report_at(edit self, picture: Str, at: Moment, passed: Bool = true) {
  @now = at
  expect @rack.hear(report_for(@rack, readings_of(picture), at, passed), at + @delay)
}

pub fn Bench.report(edit self, picture: Str, after: Duration = 90s) {
  @report_at(picture, @now + after)
}

// Reports each picture in turn, 90 seconds apart.
pub fn Bench.play(edit self, pictures: [Str], times: Int = 1) {
  for _ in 0..times {
    for picture in pictures { @report(picture) }
  }
}

// Reports the same picture every 30 seconds.
pub fn Bench.keep(edit self, picture: Str, until: Moment) {
  while @now + 30s <= until { @report(picture, after: 30s) }
}

// The rack shows `during` for a second, and then `picture` again.
pub fn Bench.blip(edit self, during: Str, picture: Str) {
  @report(during)
  @report(picture, after: 1s)
}

pub fn Bench.inspect(edit self, index: Size, saw: Sight, sensor: Verdict, at: Moment) {
  @now = at
  _ = @rack.slots[index].inspect(Finding { saw, sensor, by: "ann", at }, at)
}

pub fn Bench.trust(self) -> List<Trust> { @rack.slots.map(slot => slot.health.trust) }

// Slots are numbered from 1 here, as they are on the route.
pub fn Bench.trust_in(self, slot: Int) -> Trust { @rack.slots[slot - 1].health.trust }

pub fn Bench.spaces(self) -> Int { garage_sign(garage_with(@rack), @now).spaces }

// The route's entries, when a bicycle may stay for one day.
pub fn Bench.entries(self) -> List<Text> {
  route_entries(garage_with(@rack), policy_of(overstay_days: 1), @now)
}
