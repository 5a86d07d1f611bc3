// One parking slot, and all the ways that it can change.
import json { Json }
import server/store
import ./health { Answer, Health }
import ./signal { Reading, Signal }
import ./stay { Stay }
import ./symptoms { Surroundings, Symptoms }

const routine_test_interval = 24h

pub type Sight = empty | bicycle
pub type Verdict = working | broken
pub data Finding { saw: Sight, sensor: Verdict, by: Text, at: Moment }

pub type Outcome = restored | retired | contradicted | silent

pub Sight is Json
pub Verdict is Json
pub Outcome is Json

pub type Slot {
  pub readonly signal: Signal = Signal {},
  pub readonly health: Health = Health(),
  pub readonly stay: Stay? = none,
  pub readonly last_finding: Finding? = none,
  symptoms: Symptoms = Symptoms(),
}

pub Slot is store.Row

pub fn Slot.new() -> Slot { Slot {} }

pub fn Slot.is_free(self, now: Moment) -> Bool {
  @health.is_trusted() and @signal.reading(now) is :empty
}

pub fn Slot.was_taken_within(self, span: Duration, now: Moment) -> Bool {
  @health.is_trusted()
    and @stay is some(stay)
    and stay.was_seen_arriving
    and (now - stay.parked_at).abs() < span
}

pub fn Slot.is_overdue(self, limit: Duration, now: Moment) -> Bool {
  stay = @stay else return false
  @health.is_trusted() and @signal.reading(now) is :occupied and stay.confirmed >= limit
}

// One slot's part of a report.
pub data News { reading: Reading, answer: Answer? = none, around: Surroundings = Surroundings {} }

pub fn Slot.hear(edit self, news: News, now: Moment) {
  News { reading, answer, around } = news
  is_change = @signal.is_change(reading, now)
  elapsed = @signal.elapsed(now)
  @signal = @signal.after(reading, now)
  @follow_stay(reading, is_change, now)

  if @health.is_trusted() {
    @symptoms.observe(@signal, around, is_change, elapsed, now)
    if @symptoms.diagnose(@signal, around, now) is some(fault) { @health.suspect(fault, now) }
  }

  // This comes before the answer, which mustn't confirm time that has just been put in doubt.
  @forget_if_untrusted()
  if @health.follow_test(answer, elapsed, now) {
    @symptoms.note_passed_test()
    if edit @stay is some(stay) { stay.confirm() }
  }

  @forget_if_untrusted()
  if @needs_routine_test() { @health.order_routine_test() }
}

fn Slot.forget_if_untrusted(edit self) {
  if @health.is_trusted() { return }
  @symptoms = Symptoms()
  if edit @stay is some(stay) { stay.doubt() }
}

// A stuck sensor looks just like a slot that nobody uses, or a bicycle that nobody fetches.
fn Slot.needs_routine_test(self) -> Bool {
  max(@symptoms.quiet, @stay?.unconfirmed else 0s) >= routine_test_interval
}

fn Slot.follow_stay(edit self, reading: Reading, is_change: Bool, now: Moment) {
  if @health.trust is :retired { return }
  if @stay is some(stay) and stay.has_ended(now) { @stay = none }
  if @stay is none and reading is :occupied { @stay = Stay(now, was_seen_arriving: is_change) }

  edit stay = @stay else return
  match reading {
    :occupied => stay.see(now)
    :empty => stay.see_empty(now)
    :unknown => stay.lose_sight()
  }
}

// A sensor is only restored if it reads what the attendant sees, whatever they think of it.
pub fn Slot.inspect(edit self, take finding: Finding, now: Moment) -> Outcome {
  outcome = outcome_of(finding.sensor, finding.saw, @signal.reading(now))
  match outcome {
    :restored => {
      @health.overrule(:trusted)
      @symptoms = Symptoms()
    }
    :retired => @health.overrule(:retired)
    :contradicted => if @health.trust is not :retired {
      @health.overrule(:distrusted(:contradicted))
    }
    :silent => {}
  }

  // Nothing watches a retired slot, so a stay there could pass from one bicycle to the next.
  if finding.saw is :empty or outcome is :retired { @stay = none }
  @forget_if_untrusted()
  @last_finding = finding
  outcome
}

table outcome_of(verdict: Verdict, saw: Sight, reading: Reading) -> Outcome {
  :broken  | _        | _         => :retired
  :working | _        | :unknown  => :silent
  :working | :empty   | :empty    => :restored
  :working | :bicycle | :occupied => :restored
  :working | _        | _         => :contradicted
}
