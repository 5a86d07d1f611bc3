// Whether a sensor is believed, and the self-tests that help to decide it.
import json { Json }
import server/store

// Only time when the sensor is heard counts, so an outage fails nobody's test.
const answer_limit = 10m

// A sensor that's doubted again this soon after a self-test cleared it needs an attendant.
const probation = 168h

pub type Fault = flickering | stuck | echoing | unanswered_test | contradicted
pub Fault is Json

pub type Trust =
  | trusted
  | doubted(Fault)     // Passing its self-test restores it.
  | distrusted(Fault)  // Only an attendant restores it.
  | retired            // An attendant has taken it out of use.

pub type TestResult = passed | failed | unanswered
pub TestResult is Json

// Each of a sensor's tests has a new number, so that a late answer can't clear a newer doubt.
pub data SelfTest { number: Int, waited: Duration = 0s }
pub data Answer { number: Int, passed: Bool }

pub type Health {
  pub readonly trust: Trust = :trusted,
  pub readonly pending: SelfTest? = none,
  pub readonly last_result: TestResult? = none,
  pub readonly tests_ordered: Int = 0,
  cleared_at: Moment? = none,
  pub readonly tests_overruled: Int = 0,  // how many had been ordered at an attendant's last word
  // Whether it has been found stuck since it last read occupied, and since that word.
  pub readonly was_stuck: Bool = false,
}
  claim @tests_overruled <= @tests_ordered
  claim if @pending is some(test) { @tests_overruled < test.number <= @tests_ordered }

pub Health is store.Row

pub fn Health.new() -> Health { Health {} }

pub fn Health.is_trusted(self) -> Bool { @trust is :trusted }

pub fn Health.suspect(edit self, fault: Fault, now: Moment) {
  require @is_trusted()

  // A stuck sensor can pass every test, and a quiet rack takes longer than a week to show it again.
  is_relapse =
    (@cleared_at is some(at) and now - at < probation) or (fault is :stuck and @was_stuck)
  if fault is :stuck { @was_stuck = true }

  // An echoing sensor works, and is only aimed badly, so a self-test can't clear it.
  @trust = if is_relapse or fault is :echoing { :distrusted(fault) } else { :doubted(fault) }
  @order_test()
}

pub fn Health.note_occupied(edit self) { @was_stuck = false }

// A report has gone against what an attendant saw a little earlier. Unlike `overrule`, this is no
// new word from an attendant, so it settles nothing. A pending test goes on, a failure is still
// recorded, and a sensor that's already out of use keeps its fault.
pub fn Health.note_contradiction(edit self) {
  if @trust is :trusted | :doubted(_) { @trust = :distrusted(:contradicted) }
}

// An attendant's word settles any doubt, along with the test and the probation that came of it.
pub fn Health.overrule(edit self, trust: Trust) {
  @trust = trust
  @pending = none
  @cleared_at = none
  @was_stuck = false
  @tests_overruled = @tests_ordered
}

// Orders a test without any doubt, so the sensor stays trusted while it's pending.
pub fn Health.order_routine_test(edit self) {
  if @is_trusted() and @pending is none { @order_test() }
}

fn Health.order_test(edit self) {
  @tests_ordered += 1
  @pending = SelfTest { number: @tests_ordered }
}

// A failure counts even if its test is no longer pending, as when a doubt has ordered another.
// It ends that one too, so a pass in the same report is left with nothing to answer.
pub fn Health.note_failures(edit self, answers: [Answer], now: Moment) {
  if answers.any(it => not it.passed and @tests_overruled < it.number <= @tests_ordered) {
    @end_test(:failed, now)
  }
}

// Takes in one report, in which the sensor was heard for `elapsed`. Returns whether it has just
// passed its pending test.
pub fn Health.follow_test(edit self, answers: [Answer], elapsed: Duration, now: Moment) -> Bool {
  pending = @pending else return false
  if answers.any(it => it.passed and it.number == pending.number) {
    @end_test(:passed, now)
    return true
  }

  waited = pending.waited + elapsed
  if waited < answer_limit {
    @pending = SelfTest { ..pending, waited }
  } else {
    @end_test(:unanswered, now)
  }

  false
}

fn Health.end_test(edit self, outcome: TestResult, now: Moment) {
  if @trust is :doubted(_) and outcome is :passed { @cleared_at = now }
  @trust = trust_after(@trust, outcome)
  @last_result = outcome
  @pending = none
}

table trust_after(trust: Trust, outcome: TestResult) -> Trust {
  :trusted or :doubted(_)    | :passed     => :trusted
  :trusted                   | :failed     => :distrusted(:stuck)
  :trusted                   | :unanswered => :distrusted(:unanswered_test)
  :doubted(fault)            | _           => :distrusted(fault)
  :distrusted(_) or :retired | _           => trust
}
