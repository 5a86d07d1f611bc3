// A label's life, to the second, without a server.
import server/saved_state
import ./label_lists { Filter, find_labels }
import ./policy { policy_of }
import ./rack { Rack }
import ./route { floor_route }
import ./signal { Reading }
import ./slot { Finding, Sight, Slot, Verdict }
import ./state { Aisle }
import ./support/bench { bicycle_entry, garage_with, report_for, route_entries }
import ./support/fixtures { saved_row, time_on }
import ./tally { garage_sign }

// A garage with the rack "r" on a test bench. Its second slot is always empty.
data Bench { state: State, policy: Policy, now: Moment, reported_at: Moment }

// Slot 1 reads occupied from the start of day 1.
fn Bench.new() -> Bench {
  (state, now) = (garage_with(Rack("a", 0, 2), walk_seconds: 60), time_on(1, 0))
  var bench = Bench { state, policy: policy_of(2, grace_days: 1), now, reported_at: now }
  bench.report(:occupied, now)
  bench
}

// Reports on slot 1, and answers any pending tests.
fn Bench.report(
  edit self,
  reading: Reading,
  at: Moment,
  passed: Bool = true,
  delay: Duration = 0s,
) {
  (@now, @reported_at) = (at + delay, at)
  expect @state.racks.update("r", rack => {
    expect rack.hear(report_for(rack, [reading, :empty], at, passed), at + delay)
  })
}

// Shows the bicycle every 30 seconds.
fn Bench.keep(edit self, until: Moment) {
  while @reported_at + 30s <= until { @report(:occupied, @reported_at + 30s) }
  @now = until
}

fn Bench.inspect(edit self, saw: Sight, sensor: Verdict) {
  finding = Finding { saw, sensor, by: "attendant:ann", at: @now }
  expect @state.racks.update("r", rack => { _ = rack.slots[0].inspect(finding, finding.at) })
}

fn Bench.slot(self) -> Slot {
  @state.racks.get("r")?.slots[0] else panic("the rack is gone")
}

fn Bench.step(self) -> Step { Step { at: @now, by: "attendant:ann" } }

fn Bench.record(self, number: Int) -> Label {
  @state.labels.get(number) else panic("no such label")
}

fn Bench.label(edit self, slot: SlotNumber = 1, labelled_at: Moment? = none) -> Int {
  put_on(edit @state, "r", slot, "Black, wicker basket", @policy, @step(), labelled_at)
}

fn Bench.withdraw(edit self, number: Int = 1) { withdraw(edit @state, number, @policy, @step()) }
fn Bench.remove(edit self, number: Int = 1) { remove(edit @state, number, @policy, @step()) }
fn Bench.give_back(edit self, number: Int = 1) { give_back(edit @state, number, @step()) }

// A label's state, and the seconds that it has served if it's open.
fn Bench.shows(self, number: Int = 1) -> Text {
  Standing { state, served } = standing_of(@state, number, @record(number), @policy, @now)
  if served is some(time) { "{state.name} {time.seconds()}" } else { state.name }
}

fn Bench.shows_at(edit self, now: Moment) -> Text {
  @keep(until: now)
  @shows()
}

fn Bench.list(self, filter: Filter = Filter {}) -> List<Int> {
  find_labels(@state, filter, @policy, @now)
}

fn Bench.entries(self) -> List<Text> { route_entries(@state, @policy, @now) }

// The spaces on the aisle's sign, and how many are walking to it.
fn Bench.sign(self) -> (Int, Int) {
  aisle = garage_sign(@state, @now).floors[0].aisles[0]
  (aisle.spaces, aisle.walking)
}

fn watched_until(now: Moment) -> Bench {
  var bench = Bench()
  bench.keep(until: now)
  bench
}

// The bicycle has just been given label 1, at 12:00:10 on day 3.
fn just_labelled() -> Bench {
  var bench = Bench()
  bench.keep(until: time_on(3, 0, 0, 40))
  expect bench.label() fails :not_overdue
  bench.keep(until: time_on(3, 12, 0, 10))
  expect bench.label() == 1
  bench
}

// That label has just become due, at 00:02:00 on day 5.
fn with_due_label() -> Bench {
  var bench = just_labelled()
  for (until, shown) in [
    (time_on(4, 0, 1), "waiting 0"),
    (time_on(4, 0, 1, 30), "waiting 43260"),
    (time_on(5, 0, 1, 30), "waiting 43260"),
    (time_on(5, 0, 2), "due 129690"),
  ] {
    bench.keep(until)
    expect bench.shows() == shown and bench.entries().is_empty() == shown.starts_with("waiting")
  }

  bench
}

test "only an overdue bicycle is labelled, and only once" {
  var bench = just_labelled()
  expect bench.shows() == "waiting 0" and bench.record(1).grace == 24h
  expect bench.entries().is_empty()
  expect bench.slot().is_overdue(48h, bench.now) and bench.slot().stay?.label?.number == 1
  expect bench.label() fails :already_labelled
  expect bench.label(slot: 2) fails :not_overdue
  expect bench.label(slot: 3) fails :not_found
  expect bench.remove() fails :wrong_state

  // It has its label even while it isn't overdue.
  bench.now += 1h
  expect bench.label() fails :already_labelled
}

test "a label is due once the daily tests have confirmed its grace" {
  expect with_due_label().entries() == [bicycle_entry(time_on(1, 0), 0, false, label: 1)]
}

test "later settings don't change a grace, but a bicycle has to be overdue by today's limit" {
  var bench = with_due_label()
  bench.policy = policy_of(2, grace_days: 60)
  expect bench.shows() == "due 129690"
  bench.policy = policy_of(5, grace_days: 1)
  expect bench.shows() == "waiting 129690" and bench.entries().is_empty()
}

test "a removal ends the stay, and the slot isn't offered until it reads empty" {
  var bench = with_due_label()
  bench.now = time_on(5, 0, 2, 10)
  sensor = bench.slot().without_stay()
  expect bench.give_back() fails :wrong_state
  bench.remove()
  expect bench.shows() == "removed" and bench.record(1).removed == bench.step()
  expect bench.remove() fails :wrong_state
  expect bench.withdraw() fails :wrong_state
  expect bench.slot() == sensor and bench.entries().is_empty() and bench.sign() == (1, 0)

  bench.report(:occupied, time_on(5, 0, 2, 30))
  expect bench.slot().stay is some(stay) and stay.parked_at == bench.now and stay.label is none
  expect bench.sign() == (1, 0)
  bench.report(:empty, time_on(5, 0, 3))
  expect bench.sign() == (2, 0)

  bench.give_back()
  expect bench.shows() == "returned" and bench.record(1).returned == bench.step()
  expect bench.give_back() fails :wrong_state
}

test "a label serves nothing of the time that a failed test puts in doubt" {
  var bench = just_labelled()
  bench.keep(until: time_on(4, 0, 1))
  bench.report(:occupied, time_on(4, 0, 1, 30), passed: false)
  expect bench.entries() == [`{"slot":1,"reason":"doubtful","fault":"stuck"}`]
  expect bench.shows() == "waiting 0"

  restored_at = time_on(4, 2, 0, 10)
  bench.keep(until: restored_at)
  bench.inspect(:bicycle, :working)
  bench.keep(until: time_on(5, 2))
  expect bench.shows() == "waiting 0"
  bench.keep(until: time_on(5, 2, 0, 30))
  expect bench.shows() == "due 86400"
    and bench.entries() == [bicycle_entry(restored_at, 93_570, true, label: 1)]
}

test "a label waits out a silence, and the one after a withdrawal starts afresh" {
  var bench = with_due_label()
  bench.now = time_on(5, 0, 3, 31)
  expect bench.shows() == "waiting 129690"
  expect bench.remove() fails :wrong_state
  back_at = time_on(5, 6)
  bench.report(:occupied, back_at)
  expect bench.shows() == "due 129690"

  bench.now = time_on(5, 6, 0, 10)
  bench.withdraw()
  expect bench.shows() == "withdrawn" and bench.record(1).withdrawn == bench.step()
  expect bench.entries() == [bicycle_entry(back_at, 21_490, true)]
  expect bench.label() == 2 and bench.record(2).grace == 48h and bench.shows(2) == "waiting 0"

  expect bench.list() == [2, 1]

  // The old label has no hold on the new one.
  expect bench.withdraw(1) fails :wrong_state
  expect bench.withdraw(3) fails :not_found
  expect bench.shows(1) == "withdrawn" and bench.shows(2) == "waiting 0"
}

test "a labelled bicycle's silent sensor is on the route as any other is" {
  var bench = with_due_label()
  bench.report(:unknown, time_on(5, 0, 2, 30))
  expect bench.shows() == "waiting 129690" and bench.entries() == [`{"slot":1,"reason":"silent"}`]
}

test "a label survives a blip, and lapses when its bicycle leaves" {
  var bench = with_due_label()
  bench.report(:empty, time_on(5, 0, 2, 30))
  expect bench.shows() == "waiting 129690"

  var blip = copy bench
  blip.report(:occupied, time_on(5, 0, 2, 35))
  expect blip.shows() == "due 129690"

  bench.report(:occupied, time_on(5, 0, 2, 40))
  expect bench.shows() == "lapsed" and bench.slot().stay is some(stay) and stay.label is none
  expect bench.entries().is_empty() and bench.list(Filter { state: :removed }).is_empty()
  expect bench.withdraw() fails :wrong_state
  expect bench.remove() fails :wrong_state
}

test "a label lapses with no further report, once none could say that it was only a blip" {
  var bench = with_due_label()
  left_at = time_on(5, 0, 2, 30)
  bench.report(:empty, left_at)
  bench.now = left_at + 25s - 1ms
  expect bench.shows() == "waiting 129690"

  var late = copy bench
  late.report(:occupied, left_at + 10s - 1ms, delay: 15s)
  expect late.shows() == "due 129690"

  bench.now = left_at + 25s
  expect bench.shows() == "lapsed"
  expect bench.label() fails :not_overdue
  expect bench.withdraw() fails :wrong_state
}

test "a label moves with its rack, and lapses with its sensor or its rack" {
  var bench = with_due_label()
  bench.state.aisles.put("b", Aisle { floor: 0, position: 1, walk_seconds: 60 })
  expect bench.state.racks.update("r", rack => { rack.aisle = "b" })
  expect bench.shows() == "due 129690" and bench.record(1).aisle == "a"
  expect floor_route(bench.state, 0, bench.policy, bench.now).map(stop => stop.aisle) == ["b"]

  var retired = copy bench, emptied = copy bench
  retired.inspect(:bicycle, :broken)
  emptied.inspect(:empty, :working)
  expect retired.shows() == "lapsed" and emptied.shows() == "lapsed"

  bench.state.racks.remove("r")
  expect bench.shows() == "lapsed"
  bench.state.racks.put("r", Rack("b", 0, 2))
  bench.keep(until: time_on(7, 1))
  expect bench.shows() == "lapsed" and bench.label() == 2
  expect bench.shows(1) == "lapsed" and bench.shows(2) == "waiting 0"
}

test "a label's grace runs from when it was tied on" {
  var bench = watched_until(time_on(3, 18, 0, 10))
  labelled_at = time_on(3, 12, 0, 10)
  expect bench.label(labelled_at: labelled_at) == 1
  label = bench.record(1)
  expect label.labelled_at == labelled_at and label.entered.at == bench.now and label.grace == 24h
  expect bench.shows() == "waiting 0"
  expect bench.shows_at(time_on(4, 0, 1, 30)) == "waiting 43280"
  expect bench.shows_at(time_on(5, 0, 2)) == "due 129710"
}

test "credit that a test has confirmed already is served at once" {
  var bench = watched_until(time_on(4, 6, 0, 10))
  _ = bench.label(labelled_at: time_on(3, 20))
  expect bench.shows() == "waiting 14490"
  expect bench.shows_at(time_on(5, 0, 2, 10)) == "due 100920"
  bench.remove()
  expect bench.shows() == "removed"
}

test "a label that's given no time gets no credit" {
  var bench = watched_until(time_on(4, 6, 0, 10))
  _ = bench.label()
  expect bench.shows_at(time_on(5, 0, 2)) == "waiting 64890"
}

test "with no report since it was tied on, a label's grace runs from the next" {
  var bench = watched_until(time_on(3, 12, 0, 10))
  (offset, served) = each((5s, 43_260), (10s, 43_260), (0s, 43_260), (-1ms, 43_290), (-1s, 43_291))
  _ = bench.label(labelled_at: time_on(3, 12) + offset)
  expect bench.shows_at(time_on(4, 0, 1, 30)) == "waiting {served}"
}

test "a time outside the last 12 hours is refused, ahead of either conflict" {
  var bench = watched_until(time_on(3, 18, 0, 10))
  for at in [time_on(3, 6, 0, 9), bench.now - 12h - 1ms, bench.now + 1ms, time_on(3, 18, 0, 11)] {
    expect bench.label(labelled_at: at) fails :bad_time
    expect bench.label(slot: 2, labelled_at: at) fails :bad_time
    expect bench.label(slot: 3, labelled_at: at) fails :not_found
  }

  expect bench.entries() == [bicycle_entry(time_on(1, 0), 10, false)]
  expect bench.label(labelled_at: time_on(3, 6, 0, 10)) == 1
  expect bench.label(labelled_at: time_on(3, 17)) fails :already_labelled
  expect bench.label(labelled_at: time_on(3, 5)) fails :bad_time
}

test "a bicycle has to be overdue when its label is entered, and needn't be before" {
  var bench = watched_until(time_on(3, 0, 0, 40))
  expect bench.label(labelled_at: time_on(3, 0, 0, 10)) fails :not_overdue
  bench.keep(until: time_on(3, 0, 1, 10))
  expect bench.label(labelled_at: time_on(3, 0, 0, 10)) == 1 and bench.shows() == "waiting 50"
}

test "a late label gets no credit for an outage, and the longer grace that the outage calls for" {
  var bench = watched_until(time_on(3, 22))
  bench.report(:occupied, time_on(3, 23))
  bench.keep(until: time_on(4, 6, 0, 10))

  // The outage has put the test off by an hour, to 01:01:30.
  (labelled_at, served) = each((time_on(3, 20), 14_490), (time_on(3, 22, 30), 7_290))
  _ = bench.label(labelled_at: labelled_at)
  expect bench.shows() == "waiting {served}" and bench.record(1).grace == 48h
  expect bench.shows_at(time_on(5, 1, 2)) == "waiting {served + 86_430}"
}

test "a late label gets no credit for a blip" {
  var bench = watched_until(time_on(3, 22))
  bench.report(:empty, time_on(3, 22, 0, 25))
  bench.report(:occupied, time_on(3, 22, 0, 30))
  bench.keep(until: time_on(4, 6, 0, 10))
  _ = bench.label(labelled_at: time_on(3, 20))
  expect bench.shows() == "waiting 14490" and bench.record(1).grace == 24h
  expect bench.slot().stay?.label?.unconfirmed == 6h - 2m
}

test "a late label gets no credit for the time that a failed test put in doubt" {
  var bench = watched_until(time_on(4, 0, 1))
  labelled_at = time_on(3, 20)
  is_entered_first = each(true, false)
  if is_entered_first { _ = bench.label(labelled_at: labelled_at) }
  bench.report(:occupied, time_on(4, 0, 1, 30), passed: false)
  bench.keep(until: time_on(4, 2, 0, 10))
  bench.inspect(:bicycle, :working)
  bench.keep(until: time_on(4, 6, 0, 10))
  if not is_entered_first { _ = bench.label(labelled_at: labelled_at) }
  expect bench.shows_at(time_on(5, 2)) == "waiting 0"

  // One that's entered after the break has the longer grace.
  expect bench.shows_at(time_on(5, 2, 0, 30))
    == if is_entered_first { "due 86400" } else { "waiting 86400" }
}

test "a clock that was set back gives a label no more credit than the time since it was tied on" {
  var bench = watched_until(time_on(4, 0, 2))
  bench.report(:occupied, bench.now - each(2h, 240h))
  bench.keep(until: bench.now + 1h)
  _ = bench.label(labelled_at: bench.now - 3h)
  expect bench.slot().stay?.label is some(open) and open.served + open.unconfirmed == 3h
}

// The slot and label of `just_labelled` at 06:00:00 on day 4, as they were saved before a label
// could be entered late.
const saved_slot = """
  86000072079f2f843d17861bd80283c8318341f8bbe01e00b8cef2656506c085fd843116e881de9622d842000000
  401c808d180205e086a60fce721ea164aca8bb83e6c0a5e603c035f100e0e089f919ae572b6c8d97b0ad00c1d1dc
  6ae111fb1e00c0d2912465061c806ae35e3c1e00c0d291246506001e00b8cef2656506e01e00c0d291246506853c
  07766b23e621f411fb1c00377f120a011c0060d71d14011c808d1802051c808d180205
  """

const saved_label = """
  8a4905060fc933e43796613e8378a5fab42cc023e6416154426c61636b2c207769636b6572206261736b65744172
  01e082ad42bf981e80c605dd5665064d617474656e64616e743a616e6ee000e01c0060d71d14
  """

test "a label that an earlier release saved is as it was, and goes on serving" {
  (slot, label) = (saved_row<Slot>(saved_slot), saved_row<Label>(saved_label))
  expect label.entered.at == time_on(3, 12, 0, 10) and label.labelled_at is none

  var bench = watched_until(time_on(4, 6))
  bench.state.labels.put(1, label)
  expect bench.state.racks.update("r", rack => { rack.slots[0] = slot })
  expect bench.shows() == "waiting 43260"

  // Its stay had no gap, so a new label gets all its credit from before the upgrade.
  var relabelled = copy bench
  relabelled.withdraw()
  expect relabelled.label(labelled_at: time_on(3, 20)) == 2
    and relabelled.shows(2) == "waiting 14490"

  expect bench.shows_at(time_on(5, 0, 2)) == "due 129690"
}

// A plain model, written from the rules. It keeps a diary of slot 1's sensor, and works out what
// each label has served from that. It takes the code's word only for which sensors are trusted and
// which bicycles are overdue.
data Note { at: Moment, shows_bicycle: Bool, is_trusted: Bool, has_passed: Bool }

// `runs_from` is none until the report that its grace runs from.
data PaperLabel { grace: Duration, runs_from: Moment?, closed: LabelState? = none }

data Model {
  bench: Bench,
  diary: List<Note> = [],
  labels: List<PaperLabel> = [],
  empty_since: Moment? = none,
}

// A trusted sensor's time between two reports is served if it passes a test before it's doubted.
fn PaperLabel.served(self, diary: [Note]) -> Duration {
  start = @runs_from else return 0s
  var served = 0s, will_pass = false
  for i in reverse 1..diary.size {
    (from, to) = (diary[i - 1], diary[i])
    if to.at <= start { break }
    will_pass = to.is_trusted and (will_pass or to.has_passed)
    is_in_view = from.is_trusted and from.shows_bicycle and to.shows_bicycle
    if will_pass and is_in_view and to.at - from.at <= 90s { served += to.at - max(from.at, start) }
  }

  served
}

fn Model.is_overdue(self) -> Bool { @bench.slot().is_overdue(@bench.policy.overstay, @bench.now) }

fn Model.state_of(self, number: Int) -> LabelState? {
  label = try @labels.get(number - 1)
  if label.closed is some(closed) { return closed }
  if label.served(@diary) >= label.grace and @is_overdue() { :due } else { :waiting }
}

fn Model.lapse(edit self) {
  for edit label in @labels {
    if label.closed is none { label.closed = :lapsed }
  }
}

fn Model.note(edit self, shows_bicycle: Bool, has_passed: Bool) {
  is_trusted = @bench.slot().health.is_trusted()
  @diary.push(Note { at: @bench.now, shows_bicycle, is_trusted, has_passed })
}

fn Model.report(edit self, reading: Reading, gap: Duration, passed: Bool = true) {
  is_tested = @bench.slot().health.pending is not none
  @bench.report(reading, @bench.now + gap, passed)
  if @empty_since is some(since) and @bench.now - since >= 10s { @lapse() }
  if reading is :occupied { @empty_since = none }
  if reading is :empty and @empty_since is none { @empty_since = @bench.now }
  @note(reading is :occupied, is_tested and passed)
  for edit label in @labels {
    if label.runs_from is none { label.runs_from = @bench.now }
  }
}

table Gap     | length: Duration {
  instant     | 1_300ms
  vacancy     | 10s
  longest     | 90s
  just_silent | 90_001ms
  outage      | 25h
}

type Move = remove | withdraw | give_back

type Action =
  | hold_for_a_day
  | report(Reading, Gap)
  | wait(Gap)
  | fail_test
  | flicker
  | see_bicycle
  | inspect(Sight, Verdict)
  | replace_rack
  | label
  | label_late(Gap)
  | move(Move, is_latest: Bool)

type Actions = List<Action> where it.size <= 20

fn Model.act(edit self, action: Action) {
  match action {
    :hold_for_a_day => for _ in 0..=24h / 90s { @report(:occupied, 90s) }
    :report(reading, gap) => @report(reading, gap.length)
    :wait(gap) => {
      @bench.now += gap.length
      if @empty_since is some(since) and @bench.now - since >= 25s { @lapse() }
    }
    :fail_test => {
      while @bench.slot().health.is_trusted() and @bench.slot().health.pending is none {
        @report(:occupied, 90s)
      }

      @report(:occupied, 1s, passed: false)
    }
    :flicker => for i in 0..6 {
      @report(if i % 2 == 0 { :empty } else { :occupied }, 1s)
    }
    :see_bicycle => @act(:inspect(:bicycle, :working))
    :inspect(saw, sensor) => {
      @bench.inspect(saw, sensor)
      if saw is :empty or sensor is :broken { @lapse() }
      if not @bench.slot().health.is_trusted() { @note(false, false) }
    }
    :replace_rack => {
      @bench.state.racks.put("r", Rack("a", 0, 2))
      @lapse()
    }
    :label => @as_attendant(model => model.label(none))
    :label_late(gap) => @as_attendant(model => model.label(model.bench.now - gap.length))
    :move(move, is_latest) =>
      @as_attendant(model => model.move(move, if is_latest { model.labels.size } else { 1 }))
  }
}

// What an attendant does has to get past the saved rules, and leave the sensor as it was.
fn Model.as_attendant(edit self, work: fn(edit Model)) {
  (before, sensor) = (copy @bench.state, @bench.slot().without_stay())
  work(edit self)
  var tx = saved_state.fake_tx("attendant:ann", @bench.now, 1)
  saved_state.run_rules(before, @bench.state, edit tx)
  expect tx.broken_rule is none and @bench.slot().without_stay() == sensor
}

fn Model.label(edit self, labelled_at: Moment?) {
  if labelled_at is some(at) and at < @bench.now - 12h {
    expect @bench.label(1, labelled_at) fails :bad_time
  } else if @labels.any(label => label.closed is none) {
    expect @bench.label(1, labelled_at) fails :already_labelled
  } else if not @is_overdue() {
    expect @bench.label(1, labelled_at) fails :not_overdue
  } else {
    is_warned = @bench.entries()[0].contains(`"may_be_swapped":true`)
    runs_from = if labelled_at is some(at) and @bench.reported_at > at { labelled_at } else { none }
    @labels.push(PaperLabel { grace: if is_warned { 48h } else { 24h }, runs_from })
    expect @bench.label(1, labelled_at) == @labels.size
  }
}

table state_after(move: Move, state: LabelState) -> LabelState? {
  :remove    | :due             => :removed
  :withdraw  | :waiting or :due => :withdrawn
  :give_back | :removed         => :returned
  _          | _                => none
}

fn Bench.move(edit self, move: Move, number: Int) {
  match move {
    :remove => @remove(number)
    :withdraw => @withdraw(number)
    :give_back => @give_back(number)
  }
}

fn Model.move(edit self, move: Move, number: Int) {
  state = @state_of(number) else panic("there's a label from the start")
  if state_after(move, state) is some(next) {
    @bench.move(move, number)
    @labels[number - 1].closed = next
  } else {
    expect @bench.move(move, number) fails :wrong_state
  }
}

fn Model.compare(self) {
  numbers = List.filled_by(@labels.size, i => @labels.size - i)
  for number in numbers {
    (label, state) = (@labels[number - 1], @state_of(number) else panic("it's a label's number"))
    served = if label.closed is none { " {label.served(@diary).seconds()}" } else { "" }
    expect @bench.shows(number) == "{state.name}{served}"
      and @bench.record(number).grace == label.grace
  }

  for state in LabelState.all {
    expect @bench.list(Filter { state }) == numbers.filter(number => @state_of(number) == state)
  }

  route = @bench.entries().join("")
  latest = @state_of(@labels.size)
  expect route.contains(`"reason":"remove","label":` + "{@labels.size},") == (latest == :due)
  expect route.contains("overdue") == (@is_overdue() and latest is not some(:waiting | :due))
}

test "labels, their lists and the route agree with a plain model" (
  starts_due: Bool,
  actions: Actions,
) {
  var model = Model { bench: Bench() }
  opening: List<Action> = [:hold_for_a_day, :hold_for_a_day, :label]
  for action in opening { model.act(action) }
  if starts_due { model.act(:hold_for_a_day) }
  expect model.state_of(1) == if starts_due { LabelState.due } else { LabelState.waiting }

  for action in actions {
    model.act(action)
    model.compare()
  }
}

// What can befall a stay without ending it.
type Minutes = Int where 0 <= it <= 240

type Mishap =
  | calm(Minutes)
  | outage(Minutes)
  | gap(Gap)
  | unknown
  | blip
  | flicker
  | failure
  | visit

type Mishaps = List<Mishap> where it.size <= 12
type Age = Int where 0 <= it <= 43_200

fn Model.befall(edit self, mishap: Mishap) {
  match mishap {
    :calm(minutes) => for _ in 0..minutes { @report(:occupied, 1m) }
    :outage(minutes) => @report(:occupied, 91s + 1m * minutes)
    :gap(gap) => @report(:occupied, gap.length)
    :unknown => @report(:unknown, 20s)
    :blip => @report(:empty, 20s)
    :flicker => @act(:flicker)
    :failure => @act(:fail_test)
    :visit => @act(:see_bicycle)
  }

  @report(:occupied, 3s)
}

test "a late label's credit agrees with the model, whatever befell its stay in the hours before" (
  before_test: Minutes,
  mishaps: Mishaps,
  age: Age,
  is_confirmed: Bool,
) {
  // The mishaps begin up to 4 hours before a daily test.
  var model = Model { bench: Bench() }
  for _ in 0..2 { model.act(:hold_for_a_day) }
  for _ in 0..(24h - 1m * before_test) / 90s { model.report(:occupied, 90s) }
  var middle = model.bench.now
  for i, mishap in mishaps {
    model.befall(mishap)
    if i == mishaps.size / 2 { middle = model.bench.now - 4s }
  }

  model.act(:see_bicycle)

  now = model.bench.now
  for labelled_at in [now - 1s * age, now - 12h, max(middle, now - 12h)] {
    var late = copy model
    late.as_attendant(it => it.label(labelled_at))
    expect late.labels.size == 1
    late.compare()
    late.act(if is_confirmed { :hold_for_a_day } else { :fail_test })
    late.compare()
  }
}
