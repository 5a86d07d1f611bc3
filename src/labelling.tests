// The ticket's cases are here with their exact times. main.tests has what takes a server.
import system { FakeEnv }
import ./health { Answer }
import ./rack { Rack, Report }
import ./signal { Reading }
import ./slot { Slot }
import ./state { Aisle }

with Env = FakeEnv.new()

fn time_on(day: Int, hour: Int, minute: Int = 0, second: Int = 0) -> Moment {
  Moment.from_seconds(1_800_057_600) + 24h * (day - 1) + 1h * hour + 1m * minute + 1s * second
}

fn policy_of(overstay_days: Int, grace_days: Int) -> Policy {
  Env.vars["OVERSTAY_DAYS"] = "{overstay_days}"
  Env.vars["GRACE_DAYS"] = "{grace_days}"
  Policy.from_settings()
}

// A garage with the rack "r" on a test bench. Its second slot is always empty.
data Bench { state: State, policy: Policy, now: Moment, reported_at: Moment }

// Slot 1 reads occupied from the start of day 1.
fn Bench.new(overstay_days: Int = 2) -> Bench {
  var state = State {}
  state.aisles.put("a", Aisle { floor: 0, position: 0, walk_seconds: 60 })
  state.racks.put("r", Rack("a", 0, 2))
  now = time_on(1, 0)
  var bench = Bench { state, policy: policy_of(overstay_days, 1), now, reported_at: now }
  bench.report(:occupied, now)
  bench
}

// Reports, with a result for each test that's pending. Only slot 1's can fail.
fn Bench.report(
  edit self,
  reading: Reading,
  at: Moment,
  passed: Bool = true,
  delay: Duration = 0s,
) {
  (@now, @reported_at) = (at + delay, at)
  expect @state.racks.update("r", rack => {
    var answers = Map<Int, Answer>()
    for i, slot in rack.slots {
      if slot.health.pending is some(pending) {
        answers[i] = Answer { number: pending.number, passed: passed or i > 0 }
      }
    }

    expect rack.hear(Report { measured_at: at, readings: [reading, :empty], answers }, at + delay)
  })
}

// Shows the bicycle every 30 seconds.
fn Bench.keep(edit self, until: Moment) {
  while @reported_at + 30s <= until { @report(:occupied, @reported_at + 30s) }
  @now = until
}

fn Bench.slot(self) -> Slot {
  @state.racks.get("r")?.slots[0] else panic("the rack is gone")
}

fn Bench.step(self) -> Step { Step { at: @now, by: "attendant:ann" } }

fn Bench.record(self, number: Int) -> Label {
  @state.labels.get(number) else panic("no such label")
}

fn Bench.label(edit self, slot: SlotNumber = 1) -> Int {
  put_on(edit @state, "r", slot, "Black, wicker basket", @policy, @step())
}

// A label's state, and the seconds that it has served if it's open.
fn Bench.shows(self, number: Int = 1) -> Text {
  Standing { state, served } = standing_of(@state, number, @record(number), @policy, @now)
  if served is some(time) { "{state.name} {time.seconds()}" } else { state.name }
}

fn after_case_1() -> Bench {
  var bench = Bench()
  bench.keep(until: time_on(3, 0, 0, 40))
  expect bench.label() fails :not_overdue
  bench.keep(until: time_on(3, 12, 0, 10))
  expect bench.label() == 1
  bench
}

test "case 1: only an overdue bicycle is labelled, and only once" {
  var bench = after_case_1()
  expect bench.shows() == "waiting 0" and bench.record(1).grace == 24h
  expect bench.slot().is_overdue(48h, bench.now) and bench.slot().stay?.label?.number == 1
  expect bench.label() fails :already_labelled
  expect bench.label(slot: 2) fails :not_overdue
  expect bench.label(slot: 3) fails :not_found

  // It has its label even while it isn't overdue.
  bench.now += 1h
  expect bench.label() fails :already_labelled
}

fn after_case_2() -> Bench {
  var bench = after_case_1()
  for (until, shown) in [
    (time_on(4, 0, 1), "waiting 0"),
    (time_on(4, 0, 1, 30), "waiting 43260"),
    (time_on(5, 0, 1, 30), "waiting 43260"),
    (time_on(5, 0, 2), "due 129690"),
  ] {
    bench.keep(until)
    expect bench.shows() == shown
  }

  bench
}

test "case 2: a label is due once the daily tests have confirmed its grace" { _ = after_case_2() }

test "later settings don't change a grace, but a bicycle has to be overdue by today's limit" {
  var bench = after_case_2()
  bench.policy = policy_of(2, grace_days: 60)
  expect bench.shows() == "due 129690"
  bench.policy = policy_of(5, grace_days: 1)
  expect bench.shows() == "waiting 129690"
}

test "case 7: a label survives a blip, and lapses when its bicycle leaves" {
  var bench = after_case_2()
  bench.report(:empty, time_on(5, 0, 2, 30))
  expect bench.shows() == "waiting 129690"

  var blip = copy bench
  blip.report(:occupied, time_on(5, 0, 2, 35))
  expect blip.shows() == "due 129690"

  bench.report(:occupied, time_on(5, 0, 2, 40))
  expect bench.shows() == "lapsed" and bench.slot().stay is some(stay) and stay.label is none
}

test "a label lapses with no further report, once none could say that it was only a blip" {
  var bench = after_case_2()
  left_at = time_on(5, 0, 2, 30)
  bench.report(:empty, left_at)
  bench.now = left_at + 25s - 1ms
  expect bench.shows() == "waiting 129690"

  var late = copy bench
  late.report(:occupied, left_at + 10s - 1ms, delay: 15s)
  expect late.shows() == "due 129690"

  bench.now = left_at + 25s
  expect bench.shows() == "lapsed"
  expect bench.label() fails :not_overdue
}
