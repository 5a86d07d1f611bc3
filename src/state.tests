// Each test breaks a rule in `State.rules` on purpose, so that it's noticed if one is weakened.
import ./health { Answer }
import ./label { Step }
import ./signal { Reading }
import ./slot { Finding, News, Sight, Slot, Verdict }
import ./support/fixtures { noon }

fn Slot.heard(take self, reading: Reading, at: Moment, answers: [Answer] = []) -> Slot {
  @hear(News { reading, measured_at: at, answers }, at)
  self
}

fn Slot.found(take self, saw: Sight, sensor: Verdict, at: Moment = noon) -> Slot {
  _ = @inspect(Finding { saw, sensor, by: "attendant:ann", at }, at)
  self
}

// The slots below are as they were a second before noon.
const earlier = noon - 1s

fn free() -> Slot { Slot.new().heard(:empty, earlier) }
fn retired() -> Slot { free().found(:empty, :broken, earlier) }
fn distrusted() -> Slot { free().found(:bicycle, :working, earlier) }

// Its bicycle has been watched for `length`, which is whole minutes.
fn parked(length: Duration, until: Moment = earlier) -> Slot {
  var slot = Slot.new()
  for minutes in reverse 0..=length / 1m { slot = slot.heard(:occupied, until - 1m * minutes) }
  slot
}

fn rack_of(slots: [Slot], measured_at: Moment = earlier) -> Rack {
  Rack { aisle: "a", position: 0, slots, measured_at }
}

table Author       | id: Str        | role: Int {
  controller       | "controller:r" | 0
  other_controller | "controller:s" | 0
  attendant        | "attendant:r"  | 1
  admin            | "boss"         | 2
  nobody           | ""             | 0
}

// The rule that refuses this change to the rack "r", and to label 1's record, at noon, if one does.
fn refusal(
  was: Rack?,
  rack: Rack,
  by: Author = :admin,
  old_record: Label? = none,
  record: Label? = none,
) -> Text? {
  var before = State {}
  before.aisles.put("a", Aisle { floor: 0, position: 0, walk_seconds: 0 })
  if was is some(known) { before.racks.put("r", known) }
  if old_record is some(label) { before.labels.put(1, label) }
  var after = copy before, tx = saved_state.fake_tx(by.id, noon, by.role)
  after.racks.put("r", rack)
  if record is some(label) { after.labels.put(1, label) } else { after.labels.remove(1) }
  saved_state.run_rules(before, after, edit tx)
  (tx.broken_rule?.text()).map(line => copy Str(line))
}

fn refusal_of_report(was: Slot, slot: Slot) -> Text? {
  refusal(rack_of([free(), was]), rack_of([free(), slot], noon), :controller)
}

fn refusal_of_finding(was: Slot, slot: Slot) -> Text? {
  refusal(rack_of([free(), was]), rack_of([free(), slot]), :attendant)
}

test "a rack may move, but not be replaced, resized or shuffled" {
  was = rack_of([free(), parked(1m)])
  expect refusal(was, Rack { ..was, position: 1 }) is none

  rack = each(
    Rack("a", 0, 2),
    Rack { ..was, measured_at: none },
    rack_of([Slot.new(), parked(1m)]),
    rack_of([parked(1m), free()]),
    rack_of([free()], noon),
  )

  expect refusal(was, rack) == "only a report, a finding or a label changes a slot"
}

test "only a finding that's made now brings a sensor back, or retires one" {
  rule = "a sensor comes back only on an attendant's word"
  was = each(retired(), distrusted())
  expect refusal_of_finding(was, was.found(:empty, :working)) is none
  expect refusal_of_report(was, free()) == rule
  expect refusal_of_report(was, was.found(:empty, :working, earlier)) == rule
  expect refusal_of_report(retired(), distrusted()) == rule

  expect refusal_of_finding(free(), free().found(:empty, :broken)) is none
  expect refusal_of_report(free(), retired()) == rule
}

test "a stay isn't dropped or begun again, unless a finding ends it" {
  rule = "a parked bicycle keeps its time"
  was = parked(1h)
  expect refusal_of_report(was, was.heard(each(Reading.all), noon)) is none
  expect refusal_of_finding(was, was.found(each(Sight.all), each(Verdict.all))) is none

  expect refusal_of_report(was, Slot.new()) == rule
  expect refusal_of_report(was, parked(1m)) == rule
  expect refusal_of_finding(was, Slot.new().found(:bicycle, :working)) == rule

  // This one arrived at the same time, but has none of the hour.
  expect refusal_of_report(was, Slot.new().heard(:occupied, earlier - 1h)) == rule
}

test "a stay gains no time while its sensor is silent or distrusted, or ahead of the clock" {
  rule = "only a trusted sensor's time counts"
  (unseen, watched) = (parked(0m, until: noon - 1h), parked(1h, until: noon))
  expect refusal_of_report(unseen, unseen.heard(:occupied, noon)) is none
  expect refusal_of_report(unseen, watched) == rule

  was = parked(1m)
  expect refusal_of_report(was, was.heard(:occupied, noon + 1s)) == rule
  expect refusal_of_report(was.heard(:unknown, earlier), was.heard(:occupied, noon)) == rule

  // It's distrusted, and shows a bicycle.
  doubtful = distrusted().heard(:occupied, earlier)
  restored = doubtful.found(:bicycle, :working).heard(:occupied, earlier).heard(:occupied, noon)
  expect refusal_of_report(doubtful, restored) == rule
}

test "time is only confirmed by a test that was pending" {
  was = parked(24h)
  confirmed = was.heard(:occupied, noon, [Answer { number: 1, passed: true }])
  expect confirmed.stay?.confirmed == 24h + 1s and refusal_of_report(was, confirmed) is none

  // A finding has called the test off.
  untested = was.found(:bicycle, :working, earlier)
  expect refusal_of_report(untested, confirmed) == "only a trusted sensor's time counts"
}

test "a stay isn't saved as watched through a silence or a spell of distrust" {
  rule = "a stay's watch starts again after a break"
  seen = parked(0m, until: noon - 91s)
  expect refusal_of_report(seen, seen.heard(:occupied, noon)) is none

  // This one has gained no time either, but its blip bridges the silence.
  bridged = seen.heard(:empty, noon - 1s).heard(:occupied, noon)
  expect refusal_of_report(seen, bridged) == rule
  expect refusal_of_report(seen.heard(:unknown, earlier), bridged) == rule

  // It was restored a second too early.
  doubtful = distrusted().heard(:occupied, earlier)
  expect refusal_of_finding(doubtful, doubtful.found(:bicycle, :working)) is none
  backdated = doubtful.found(:bicycle, :working, earlier).found(:bicycle, :working)
  expect refusal_of_finding(doubtful, backdated) == rule
}

test "a new rack has no readings, bicycles or findings" {
  expect refusal(none, Rack("a", 0, 2)) is none
  slot = each(free(), parked(1h), retired())
  expect refusal(none, rack_of([Slot.new(), slot])) == "a new rack has heard nothing"
}

test "a report is saved only for the rack's own controller" {
  by = each(Author.all)
  refused = refusal(rack_of([free()]), rack_of([free().heard(:occupied, noon)], noon), by)
  expect refused
    == if by is :controller { none } else { "only a rack's own controller reports for it" }
}

test "a finding is saved only for staff, and can't carry a reading" {
  (by, was) = (each(Author.all), each(free(), distrusted(), retired()))
  slot = was.found(:empty, each(Verdict.all))
  refused = refusal(rack_of([was]), rack_of([slot]), by)
  expect refused
    == if by is :attendant | :admin { none } else { "only staff restore or retire a sensor" }

  expect refusal_of_finding(was, slot.heard(:empty, noon))
    == "only a rack's own controller reports for it"
}

fn step_at(at: Moment) -> Step { Step { at, by: "attendant:r" } }

// The record of a label on slot 1, with a grace of an hour.
fn record_of(entered_at: Moment = earlier) -> Label {
  entered = step_at(entered_at)
  Label { description: "Red", floor: 0, aisle: "a", rack: "r", slot: 1, grace: 1h, entered }
}

fn Slot.labelled(
  take self,
  number: Int = 1,
  grace: Duration = 1h,
  labelled_at: Moment? = none,
) -> Slot {
  @put_label(number, grace, labelled_at)
  self
}

// Its label has served almost a day.
fn with_served_label(number: Int = 1, grace: Duration = 1h, until: Moment = earlier) -> Slot {
  var slot = parked(0m, until: until - 24h - 1m).labelled(number, grace)
  for minutes in reverse 1..=24h / 1m { slot = slot.heard(:occupied, until - 1m * minutes) }
  slot.heard(:occupied, until, [Answer { number: 1, passed: true }])
}

fn refusal_of_step(was: Slot, slot: Slot, old_record: Label?, record: Label?) -> Text? {
  refusal(rack_of([was]), rack_of([slot]), :attendant, old_record, record)
}

test "a stay's label comes with a new record, and only goes with a withdrawal" {
  rule = "a stay's label matches its record"
  (bare, label, new_label) = (parked(1h), record_of(), record_of(noon))
  expect refusal_of_step(bare, bare.labelled(), none, new_label) is none
  expect refusal_of_step(bare, bare.labelled(), none, none) == rule
  expect refusal_of_step(bare, bare.labelled(), label, label) == rule
  expect refusal_of_step(bare, bare.labelled(grace: 1m), none, new_label) == rule
  expect refusal_of_step(bare.labelled(), bare.labelled(grace: 1m), label, label) == rule

  withdrawn = Label { ..label, withdrawn: step_at(noon) }
  expect refusal_of_step(bare.labelled(), bare, label, withdrawn) is none
  expect refusal_of_step(bare.labelled(), bare, label, label) == rule

  var unlabelled = with_served_label()
  unlabelled.take_off_label()
  expect refusal_of_step(unlabelled, with_served_label(), none, new_label) == rule
}

test "a new label has no credit from before the time in its record" {
  rule = "a stay's label matches its record"
  (bare, labelled_at) = (parked(1h), noon - 10m)
  credited = bare.labelled(labelled_at: labelled_at)
  expect refusal_of_step(bare, credited, none, Label { ..record_of(noon), labelled_at }) is none

  recorded: Moment? = each(none, some(labelled_at + 1ms), some(earlier))
  expect refusal_of_step(bare, credited, none, Label { ..record_of(noon), labelled_at: recorded })
    == rule
}

test "a new record says when it was entered, and was tied on in the 12 hours up to then" {
  rule = "a label's record only gains its next step"
  for (age, is_allowed) in [(-1ms, false), (0s, true), (12h, true), (12h + 1ms, false)] {
    label = Label { ..record_of(noon), labelled_at: noon - age }
    expect refusal_of_step(free(), free(), none, label) == if is_allowed { none } else { rule }
  }

  backdated = Label { ..record_of(earlier), labelled_at: earlier }
  expect refusal_of_step(free(), free(), none, backdated) == rule
}

test "a label's step changes nothing else in a slot" {
  rule = "only a report, a finding or a label changes a slot"
  was = parked(1h)
  expect refusal_of_step(was, was.heard(:occupied, noon).labelled(), none, record_of(noon)) == rule
  expect refusal_of_step(was, was.without_stay(), none, none) == rule
}

test "a label serves no time from before its first report" {
  rule = "only a trusted sensor's time serves a grace"
  was = parked(1h).labelled()
  expect refusal_of_report(was, was.heard(:occupied, noon)) is none
  expect refusal_of_report(was, was.heard(:occupied, earlier).heard(:occupied, noon)) == rule
  expect refusal_of_report(was, was.heard(:occupied, earlier)) == rule
}

test "a bicycle is only removed with a record, once its own label's grace is served" {
  (was, label) = (with_served_label(), record_of())
  removed = Label { ..label, removed: step_at(noon) }
  expect refusal_of_step(was, was.without_stay(), label, removed) is none
  expect refusal_of_step(was, was.without_stay(), label, label) == "a parked bicycle keeps its time"
  early = with_served_label(grace: 24h + 1ms)
  expect refusal_of_step(early, early.without_stay(), label, removed)
    == "a parked bicycle keeps its time"

  other = each(
    early,
    with_served_label(number: 2),
    with_served_label(until: noon - 91s),
    was.heard(:empty, earlier),
    was.heard(:occupied, earlier, [Answer { number: 1, passed: false }]),
    parked(1h),
  )

  expect refusal_of_step(other, other, label, removed)
    == "a bicycle is only removed after its grace"
}

test "a label's record is never deleted or rewritten, and takes its steps in order" {
  label = record_of()
  (withdrawn, removed) =
    (Label { ..label, withdrawn: step_at(earlier) }, Label { ..label, removed: step_at(earlier) })
  returned = Label { ..removed, returned: step_at(noon) }
  expect refusal_of_step(free(), free(), removed, returned) is none

  wrong: List<(Label?, Label?)> = [
    (removed, none),
    (removed, label),
    (returned, removed),
    (removed, Label { ..returned, description: "Blue" }),
    (removed, Label { ..removed, removed: step_at(noon) }),
    (label, withdrawn),
    (label, Label { ..label, grace: 1m }),
    (label, Label { ..label, labelled_at: earlier }),
    (label, Label { ..label, returned: step_at(noon) }),
    (withdrawn, Label { ..withdrawn, removed: step_at(noon) }),
    (none, Label { ..record_of(noon), removed: step_at(noon) }),
  ]

  for (old_record, record) in wrong {
    expect refusal_of_step(free(), free(), old_record, record)
      == "a label's record only gains its next step"
  }
}

test "a label is saved only for staff" {
  (by, bare) = (each(Author.all), parked(1h))
  refused = refusal(rack_of([bare]), rack_of([bare.labelled()]), by, none, record_of(noon))
  expect refused
    == if by is :attendant | :admin { none } else { "only staff add or change a label" }
}
