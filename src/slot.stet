// One parking slot, and all the ways that it can change.
import json { Json }
import server/store
import ./health { Answer, Health }
import ./signal { Reading, Signal }
import ./stay { OpenLabel, Stay, differ_only_in_watch }
import ./symptoms { Surroundings, Symptoms }

const routine_test_interval = 24h

// What an attendant saw at a silent sensor is taken to be still there for this long.
const sight_limit = 5m

pub type Sight = empty | bicycle
pub type Verdict = working | broken
pub data Finding { saw: Sight, sensor: Verdict, by: Text, at: Moment }

pub type Outcome = restored | retired | contradicted | silent

pub Sight is Json
pub Verdict is Json
pub Outcome is Json

pub type Slot {
  pub readonly signal: Signal = Signal {},
  pub readonly health: Health = Health(),
  pub readonly stay: Stay? = none,
  pub readonly last_finding: Finding? = none,
  // Whether that finding's outcome was `silent`, and no reading has come since.
  pub readonly awaits_reading: Bool = false,
  symptoms: Symptoms = Symptoms(),
}
  // An untrusted sensor holds no time that a later test could confirm, and adds none.
  claim if @stay is some(stay) and @health.trust is not :trusted {
    stay.unconfirmed == 0s and stay.seen_at is none
  }

  claim if @stay?.seen_at is some(at) { @signal.heard_at == at and @signal.last is :occupied }
  claim if @stay?.empty_since is not none { @signal.last is :empty }
  claim if @health.trust is :retired { @stay is none }

  // A bicycle is watched while a trusted sensor's latest reading shows it, and perhaps in a blip.
  claim if @stay is some(stay) {
    if @health.trust is :trusted and @signal.heard_at is not none {
      stay.watched_since is not none or @signal.last is not :occupied
    } else {
      stay.watched_since is none
    }
  }

pub Slot is store.Row {
  version = 2

  // Version 1 kept no record of breaks, so a stay counts as having had one up to its sensor's last
  // reading. Unless a trusted sensor showed the bicycle then, the break outlasted that reading.
  fn upgrade(take old: SlotV1) -> Slot {
    SlotV1 { signal, health, stay, last_finding, symptoms } = take old
    var kept = stay
    if edit kept is some(parked) {
      if health.is_trusted() and signal.last is :occupied and signal.heard_at is some(heard_at) {
        // A sensor that's trusted now, and wasn't at that reading, was restored by a finding.
        parked.watch(parked.seen_at else last_finding?.at else heard_at)
      } else {
        parked.lose_sight()
      }
    }

    Slot { signal, health, stay: kept, last_finding, symptoms }
  }
}

// A slot as it was saved before stays had `watched_since`.
type SlotV1 {
  signal: Signal = Signal {},
  health: Health = Health(),
  stay: Stay? = none,
  last_finding: Finding? = none,
  symptoms: Symptoms = Symptoms(),
}
  claim if @stay is some(stay) and @health.trust is not :trusted {
    stay.unconfirmed == 0s and stay.seen_at is none
  }

  claim if @stay?.seen_at is some(at) { @signal.heard_at == at and @signal.last is :occupied }
  claim if @stay?.empty_since is not none { @signal.last is :empty }
  claim if @health.trust is :retired { @stay is none }

pub SlotV1 is store.Row

pub fn Slot.new() -> Slot {
  claim result.signal.heard_at is none and result.stay is none

  Slot {}
}

pub fn Slot.is_free(self, now: Moment) -> Bool {
  @health.is_trusted() and @signal.reading(now) is :empty
}

pub fn Slot.was_taken_within(self, span: Duration, now: Moment) -> Bool {
  @health.is_trusted()
    and @stay is some(stay)
    and stay.was_seen_arriving
    and (now - stay.parked_at).abs() < span
}

pub fn Slot.is_overdue(self, limit: Duration, now: Moment) -> Bool {
  claim if result { confirmed(self) >= limit }
  claim result == (shows_bicycle(self, now) and confirmed(self) >= limit)

  stay = @stay else return false
  @health.is_trusted() and @signal.reading(now) is :occupied and stay.confirmed >= limit
}

// Whether its bicycle has been watched for less than the limit, and so may be a newer one.
pub fn Slot.may_be_swapped(self, limit: Duration, now: Moment) -> Bool {
  not (@stay?.watched_since is some(since) and now - since >= limit)
}

// Whether its bicycle may be removed now.
pub fn Slot.is_due(self, limit: Duration, now: Moment) -> Bool {
  claim result
    == (shows_bicycle(self, now)
      and confirmed(self) >= limit
      and @stay?.label is some(label)
      and label.served >= label.grace)

  @stay?.label is some(label) and label.served >= label.grace and @is_overdue(limit, now)
}

pub fn Slot.put_label(edit self, number: Int, grace: Duration, tied_at: Moment? = none) {
  edit stay = @stay else panic("only a bicycle is labelled")
  stay.put_label(number, grace)
  if (tied_at, @signal.heard_at) is (some(at), some(reported_at)) and at < reported_at {
    stay.credit_label(at, reported_at)
  }
}

pub fn Slot.take_off_label(edit self) {
  if edit @stay is some(stay) { stay.take_off_label() }
}

// The signal is left as it is. So the slot isn't free until it reads empty, and if it goes on
// reading occupied, that's no arrival.
pub fn Slot.remove_bicycle(edit self) { @stay = none }

// All that's known of its sensor, for the rules to compare.
pub fn Slot.without_stay(self) -> Slot { Slot { ..self, stay: none } }

// The stay that this reading carries on, if it shows a bicycle that was already there.
pub fn Slot.stay_shown(self, reading: Reading, measured_at: Moment) -> Stay? {
  stay = try @stay
  if reading is :occupied and not stay.has_ended(measured_at) { stay } else { none }
}

// Whether this reading shows a bicycle being parked. The end of a blip doesn't.
pub fn Slot.is_arrival(self, reading: Reading, measured_at: Moment, now: Moment) -> Bool {
  reading is :occupied
    and @signal.is_change(reading, now)
    and @stay_shown(reading, measured_at) is none
}

// A bicycle that an attendant has seen is no echo.
fn Slot.unchecked_stay(self, reading: Reading, measured_at: Moment) -> Stay? {
  stay = try @stay_shown(reading, measured_at)
  was_seen = @last_finding is some(found) and found.saw is :bicycle and found.at >= stay.parked_at
  if was_seen { none } else { stay }
}

// Whether this is a silent sensor's first reading since a finding just now, and differs from it.
fn Slot.is_contradicted_by(self, reading: Reading, now: Moment) -> Bool {
  @awaits_reading
    and @last_finding is some(found)
    and now - found.at <= sight_limit
    and outcome_of(:working, found.saw, reading) is :contradicted
}

// One slot's part of a report.
pub data News {
  reading: Reading,
  measured_at: Moment,
  answers: List<Answer> = [],
  around: Surroundings = Surroundings {},
}

pub fn Slot.hear(edit self, news: News, now: Moment) {
  claim @signal == (old @signal).after(news.reading, news.measured_at, now)

  // A stay gains no more than the time since a trusted sensor last showed the bicycle.
  claim counted(self) <= counted(old self) + time_in_view(old self, news, now)

  // It gains all of that time, and a passed test confirms it, unless the sensor is doubted.
  claim if @health.trust is :trusted and (old @stay)?.empty_since is none {
    counted(self) == counted(old self) + time_in_view(old self, news, now)
      and (not passes(old self, news) or confirmed(self) == counted(self))
  }

  claim if @health.trust is :trusted and news.reading is :occupied { @stay?.seen_at == now }

  // A day of unconfirmed time always has a test on its way to confirm it.
  claim if counted(self) - confirmed(self) >= 24h { @health.pending is not none }

  // Time is only confirmed when a sensor that's trusted throughout passes its pending test.
  claim if confirmed(self) > confirmed(old self) {
    (old @health).trust is :trusted and @health.trust is :trusted and passes(old self, news)
  }

  // Unless the slot has read empty, no gap between reports costs a bicycle anything. Only a doubt
  // does, and never confirmed time.
  claim if (old @stay) is some(was) and was.empty_since is none {
    @stay is some(stay)
      and stay.parked_at == was.parked_at
      and stay.confirmed >= was.confirmed
      and (@health.trust is not :trusted or counted(self) >= counted(old self))
  }

  // No test runs out of time in a silence, which would cost a stay its unconfirmed time.
  claim if is_silent(old self, now)
      and news.answers.is_empty()
      and (old @health).pending is some(test) {
    @health.pending is not none or test.waited >= 10m
  }

  // A bicycle doesn't inherit the time of one that had left, or lose its own to a blip.
  claim ends_stay_rightly(old self, self, news.reading, news.measured_at)

  // A label lasts exactly as long as its stay, and serves that stay's time from its first report.
  claim carries_label(old self, self, news.measured_at)
  claim if (old @stay)?.label is some(was) and @stay?.label is some(label) {
    serves_rightly(was, label, old self, self, news, now)
  }

  // A break lasts until a trusted sensor shows the bicycle. Nothing else restarts the watch.
  claim if @stay is some(stay) { stay.watched_since == watch_after(old self, self, news, now) }

  // A report only restores a sensor by passing its test, and never one that needs an attendant.
  claim match (old @health).trust {
    :trusted => true
    :doubted(_) =>
      (@health.trust is :trusted) == (passes(old self, news) and not belies(old self, news, now))
    :distrusted(_) | :retired => @health.trust == (old @health).trust
  }

  // A finding at a silent sensor is held against its first reading, and no later one.
  claim @last_finding == old @last_finding
  claim @awaits_reading == (old @awaits_reading and news.reading is :unknown)
  claim if belies(old self, news, now) and (old @health).trust is :trusted | :doubted(_) {
    @health.trust == :distrusted(:contradicted)
  }

  // A failed test puts it out of use, whatever else the report says.
  claim if fails_test(old self, news.answers) { @health.trust is :distrusted(_) | :retired }

  // A stuck doubt is remembered until the sensor reads occupied, and meanwhile another takes an
  // attendant.
  claim if (old @health).trust is :trusted | :doubted(_) {
    remembers_stuck(old @health, @health, news.reading)
  }

  // A day-long echo is never trusted, whatever was seen in the slot before this bicycle came.
  claim if is_long_echo(old self, news, now) { @health.trust is not :trusted }

  News { reading, measured_at, answers, around } = news
  is_change = @signal.is_change(reading, now)
  elapsed = @signal.elapsed(now)
  unchecked = @unchecked_stay(reading, measured_at)
  if @is_contradicted_by(reading, now) { @health.contradict() }
  if reading is not :unknown { @awaits_reading = false }
  if @signal.reading(now) is :unknown and edit @stay is some(stay) { stay.lose_sight() }
  @signal = @signal.after(reading, measured_at, now)
  if @health.trust is :retired { return }

  follow_stay(edit @stay, reading, is_change, measured_at, now)
  @symptoms.observe(@signal, around, is_change, elapsed, measured_at, now)
  if reading is :occupied { @health.note_occupied() }
  @health.note_failures(answers, now)

  // A new doubt outranks a passed test, which mustn't confirm the time that's now in question.
  if @health.is_trusted() and @symptoms.diagnose(unchecked, around, now) is some(fault) {
    @health.suspect(fault, now)
  } else if @health.follow_test(answers, elapsed, now) and @health.is_trusted() {
    @symptoms.note_passed_test()
    if edit @stay is some(stay) { stay.confirm() }
  }

  if not @health.is_trusted() {
    @symptoms = Symptoms()
    if edit @stay is some(stay) { stay.doubt() }
  } else if max(@symptoms.quiet, @stay?.unconfirmed else 0s) >= routine_test_interval {
    // A stuck sensor looks just like a slot that nobody uses, or a bicycle that nobody fetches.
    @health.order_routine_test()
  }
}

fn follow_stay(
  edit current: Stay?,
  reading: Reading,
  is_change: Bool,
  measured_at: Moment,
  now: Moment,
) {
  if current is some(stay) and stay.has_ended(measured_at) { current = none }
  if current is none and reading is :occupied {
    current = Stay(now, measured_at, was_seen_arriving: is_change)
  }

  edit stay = current else return
  match reading {
    :occupied => stay.see(now)
    :empty => stay.see_empty(measured_at)
    :unknown => stay.lose_sight()
  }
}

// A sensor is only restored if it reads what the attendant sees, whatever they think of it.
pub fn Slot.inspect(edit self, finding: Finding, now: Moment) -> Outcome {
  // A finding adds no time, and doesn't start the count before the next report.
  claim counted(self) <= counted(old self) and confirmed(self) <= confirmed(old self)
  claim @stay?.seen_at is none or @stay?.seen_at == (old @stay)?.seen_at

  // A stay ends if the slot is found empty or its sensor is retired. Any other bicycle keeps its
  // stay, and only loses unconfirmed time, if its sensor is in doubt.
  claim if finding.saw is :empty or finding.sensor is :broken {
    @stay is none
  } else {
    @stay?.parked_at == (old @stay)?.parked_at
      and confirmed(self) == confirmed(old self)
      and (@health.trust is not :trusted or differ_only_in_watch(@stay, old @stay))
  }

  // A stay that goes on keeps its label, which only loses unconfirmed time, and only to a doubt.
  claim if @stay is some(stay) {
    stay.label == (old @stay)?.label.map(was => {
      if @health.trust is :trusted { was } else { OpenLabel { ..was, unconfirmed: 0s } }
    })
  }

  // Silence is no evidence against a sensor, so looking in during an outage costs a bicycle
  // nothing.
  claim if finding.sensor is :working and @signal.reading(now) is :unknown {
    @health == old @health and (finding.saw is :empty or @stay == old @stay)
  }

  // Restoring a sensor ends its stay's break, and any other finding leaves the watch as it was.
  claim if @stay is some(stay) and @health.trust is :trusted {
    stay.watched_since
      == if (old @health).trust is :trusted { (old @stay)?.watched_since } else { some(now) }
  }

  claim (@health.trust is :retired) or finding.sensor is :working
  claim if @health.trust is :trusted and (old @health).trust is not :trusted {
    reads_what_was_seen(self, finding, now)
  }

  // A sensor that's heard, and is called working, is believed exactly if it reads what was seen.
  claim if finding.sensor is :working and @signal.reading(now) is not :unknown {
    (@health.trust is :trusted) == reads_what_was_seen(self, finding, now)
  }

  // A sensor that's restored starts afresh.
  claim if result is :restored { not @health.was_stuck }

  claim @signal == old @signal and @last_finding == finding
  claim @awaits_reading == (finding.sensor is :working and @signal.reading(now) is :unknown)

  outcome = outcome_of(finding.sensor, finding.saw, @signal.reading(now))
  match outcome {
    :restored => {
      @health.overrule(:trusted)
      @symptoms = Symptoms()
      if edit @stay is some(stay) { stay.watch(now) }
    }
    :retired => @health.overrule(:retired)
    :contradicted => if @health.trust is not :retired {
      @health.overrule(:distrusted(:contradicted))
    }
    :silent => {}
  }

  // Nothing watches a retired slot, so a stay there could pass from one bicycle to the next.
  if finding.saw is :empty or outcome is :retired { @stay = none }
  if not @health.is_trusted() and edit @stay is some(stay) { stay.doubt() }
  @last_finding = finding
  @awaits_reading = outcome is :silent
  outcome
}

table outcome_of(verdict: Verdict, saw: Sight, reading: Reading) -> Outcome {
  :broken  | _        | _         => :retired
  :working | _        | :unknown  => :silent
  :working | :empty   | :empty    => :restored
  :working | :bicycle | :occupied => :restored
  :working | _        | _         => :contradicted
}

// The terms of the claims above.
spec fn confirmed(slot: Slot) -> Duration { slot.stay?.confirmed else 0s }
spec fn counted(slot: Slot) -> Duration { confirmed(slot) + (slot.stay?.unconfirmed else 0s) }

spec fn time_in_view(slot: Slot, news: News, now: Moment) -> Duration {
  seen_at = slot.stay?.seen_at else return 0s
  is_in_view =
    slot.health.trust is :trusted and news.reading is :occupied and 0s <= now - seen_at <= 90s
  if is_in_view { now - seen_at } else { 0s }
}

// A stay outlasts less than 10 seconds from its first empty reading. After more, none of its time
// is left for the next bicycle.
pub spec fn ends_stay_rightly(
  was: Slot,
  slot: Slot,
  reading: Reading,
  measured_at: Moment,
) -> Bool {
  before = was.stay else return true
  if before.empty_since is some(since) and not (0s <= measured_at - since < 10s) {
    return counted(slot) == 0s
  }

  stay = slot.stay else return false
  stay.parked_at == before.parked_at and stay.confirmed >= before.confirmed and match reading {
    :occupied => stay.empty_since is none
    :empty => stay.empty_since == (before.empty_since else measured_at)
    :unknown => stay.empty_since == before.empty_since
  }
}

pub spec fn carries_label(was: Slot, slot: Slot, measured_at: Moment) -> Bool {
  has_left = was.stay?.empty_since is some(since) and not (0s <= measured_at - since < 10s)
  if has_left { return slot.stay?.label is none }
  slot.stay?.label?.number == was.stay?.label?.number
    and slot.stay?.label?.grace == was.stay?.label?.grace
}

spec fn serves_rightly(
  before: OpenLabel,
  label: OpenLabel,
  was: Slot,
  slot: Slot,
  news: News,
  now: Moment,
) -> Bool {
  unconfirmed = before.unconfirmed
    + if before.is_counting { time_in_view(was, news, now) } else { 0s }
  label.is_counting == (before.is_counting or news.reading is :occupied)
    and if slot.health.trust is not :trusted {
      label.served == before.served and label.unconfirmed == 0s
    } else if passes(was, news) {
      label.served == before.served + unconfirmed and label.unconfirmed == 0s
    } else {
      label.served == before.served and label.unconfirmed == unconfirmed
    }
}

// Since when a stay has been watched after a report, or none if it's in a break.
spec fn watch_after(was: Slot, slot: Slot, news: News, now: Moment) -> Moment? {
  if slot.health.trust is not :trusted or news.reading is :unknown { return none }
  if was.stay is some(before)
      and before.watched_since is some(since)
      and not before.has_ended(news.measured_at)
      and was.health.trust is :trusted
      and was.signal.reading(now) is not :unknown {
    return since
  }

  if news.reading is :occupied { now } else { none }
}

// Whether a trusted sensor still shows a bicycle that came a day ago, within 5 seconds after a
// neighbor's, and the latest finding is from before it came.
spec fn is_long_echo(slot: Slot, news: News, now: Moment) -> Bool {
  stay = slot.stay else return false
  arrival = stay.arrival() else return false
  slot.health.trust is :trusted
    and news.reading is :occupied
    and not stay.has_ended(news.measured_at)
    and now - stay.parked_at >= 24h
    and not (slot.last_finding is some(found) and found.at >= stay.parked_at)
    and any side in 0..2 {
      news.around.neighbors[side]?.stay is some(other)
        and other.arrival() is some(first)
        and 0s <= arrival - first <= 5s
    }
}

// Whether the first reading after a finding at a silent sensor comes within 5 minutes, and differs.
spec fn belies(slot: Slot, news: News, now: Moment) -> Bool {
  found = slot.last_finding else return false
  slot.awaits_reading
    and now - found.at <= 5m
    and news.reading == if found.saw is :empty { Reading.occupied } else { Reading.empty }
}

spec fn remembers_stuck(was: Health, health: Health, reading: Reading) -> Bool {
  if was.trust is :trusted and health.trust == :doubted(:stuck) {
    return not was.was_stuck and health.was_stuck
  }

  health.trust is :distrusted(_) or health.was_stuck == (was.was_stuck and reading is not :occupied)
}

spec fn is_silent(slot: Slot, now: Moment) -> Bool {
  not (slot.signal.heard_at is some(at) and now - at <= 90s)
}

spec fn shows_bicycle(slot: Slot, now: Moment) -> Bool {
  slot.stay is not none and slot.health.trust is :trusted and slot.signal.reading(now) is :occupied
}

spec fn passes(slot: Slot, news: News) -> Bool {
  passes_pending_test(slot, news.answers) and not fails_test(slot, news.answers)
}

pub spec fn passes_pending_test(slot: Slot, answers: [Answer]) -> Bool {
  any answer in answers {
    answer.passed and slot.health.pending?.number == answer.number
  }
}

// Any test that was ordered since an attendant's last word counts, and a pending one always was.
pub spec fn fails_test(slot: Slot, answers: [Answer]) -> Bool {
  any answer in answers {
    not answer.passed and slot.health.tests_overruled < answer.number <= slot.health.tests_ordered
  }
}

spec fn reads_what_was_seen(slot: Slot, finding: Finding, now: Moment) -> Bool {
  slot.signal.reading(now) == if finding.saw is :empty { Reading.empty } else { Reading.occupied }
}
