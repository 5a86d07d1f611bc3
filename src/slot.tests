import ./health { TestResult }
import ./support/fixtures { answers_for, noon, saved_row }

// A slot on a test bench, with its own clock.
data Bench { slot: Slot = Slot.new(), now: Moment = noon }

fn Bench.hear(edit self, reading: Reading, answers: [Answer] = []) {
  @slot.hear(News { reading, measured_at: @now, answers }, @now)
}

fn Bench.report(edit self, reading: Reading, after: Duration = 30s) {
  @now += after
  @hear(reading)
}

// Reports the same reading every 30 seconds.
fn Bench.keep(edit self, reading: Reading, length: Duration) {
  for _ in 0..length / 30s { @report(reading) }
}

fn Bench.stay(self) -> Stay { @slot.stay else panic("no bicycle is parked") }

fn Bench.flicker(edit self, changes: Int = 6, apart: Duration = 1s) {
  for _ in 0..changes {
    @report(if @slot.signal.last is :empty { :occupied } else { :empty }, apart)
  }
}

fn Bench.pending(self) -> Int {
  @slot.health.pending?.number else panic("no test is pending")
}

fn Bench.answer(edit self, passed: Bool, number: Int? = none) {
  answer = Answer { number: number else @pending(), passed }
  @now += 1s
  @hear(@slot.signal.last, [answer])
}

// Like `keep`, but the sensor passes each test that's ordered.
fn Bench.keep_healthy(edit self, reading: Reading, length: Duration) {
  for _ in 0..length / 30s {
    @report(reading)
    if @slot.health.pending is not none { @answer(true) }
  }
}

fn Bench.inspect(edit self, saw: Sight, sensor: Verdict) -> Outcome {
  @slot.inspect(Finding { saw, sensor, by: "ann", at: @now }, @now)
}

// A bicycle has been watched for an hour.
fn parked() -> Bench {
  var bench = Bench {}
  bench.report(:empty)
  bench.report(:occupied)
  bench.keep(:occupied, 1h)
  bench
}

// The slot reads empty, and its first self-test is pending.
fn doubted() -> Bench {
  var bench = Bench {}
  bench.report(:empty)
  bench.flicker()
  bench
}

test "a stay lasts through a silence, which adds nothing to it" {
  var bench = parked()
  parked_at = bench.stay().parked_at
  if each(true, false) { bench.now += 72h } else { bench.keep(:unknown, 1m) }
  bench.report(:occupied)
  expect bench.stay().parked_at == parked_at and bench.stay().unconfirmed == 1h

  bench.keep(:occupied, 1h)
  expect bench.stay().unconfirmed == 2h
}

test "a stay lasts through a blip" {
  var bench = parked()
  bench.report(:empty)
  bench.report(:occupied, after: 9s)
  expect bench.stay().unconfirmed == 1h
}

test "the next bicycle starts from nothing" {
  var bench = parked()
  bench.report(:empty)
  bench.report(:occupied, after: each(10s, 72h, -1h))
  expect bench.stay().parked_at == bench.now and bench.stay().unconfirmed == 0s
}

test "a bicycle that turns up after a silence wasn't seen arriving" {
  var bench = Bench {}
  bench.report(:empty)
  bench.report(:occupied, after: 1h)
  expect not bench.stay().was_seen_arriving and parked().stay().was_seen_arriving
}

test "a jump of the clock adds nothing to a stay" {
  var bench = parked()
  bench.report(:occupied, after: each(-1s, -1h, 100_000h))
  expect bench.stay().unconfirmed == 1h
}

test "six changes in five minutes are a flicker, and fewer or slower ones aren't" {
  (changes, apart, is_flicker) = each((6, 60s, true), (5, 1s, false), (50, 61s, false))
  var bench = Bench {}
  bench.report(:empty)
  bench.flicker(changes, apart)
  expect bench.slot.health.trust == if is_flicker { :doubted(:flickering) } else { :trusted }
}

test "a doubted slot is free again only if it passes its self-test" {
  var bench = doubted()
  expect not bench.slot.is_free(bench.now)
  passed = each(true, false)
  bench.answer(passed)
  expect bench.slot.is_free(bench.now) == passed and bench.slot.health.pending is none
}

test "an answer to another test clears nothing" {
  var bench = doubted()
  bench.answer(true, number: bench.pending() + each(-1, 1))
  expect bench.slot.health.trust == :doubted(:flickering)
}

test "a second doubt within a week needs an attendant, whatever its test says" {
  var bench = doubted()
  bench.answer(true)
  (gap, is_relapse) = each((167h, true), (168h, false))
  bench.report(:empty, after: gap)
  bench.flicker()
  bench.answer(true)
  expect bench.slot.health.trust == if is_relapse { :distrusted(:flickering) } else { :trusted }
}

test "a test goes unanswered after ten minutes of reports, and an outage isn't part of those" {
  var bench = doubted()
  bench.report(:empty, after: 5h)
  bench.keep(:empty, 570s)
  expect bench.slot.health.trust == :doubted(:flickering)
  bench.report(:empty)
  expect bench.slot.health.trust == :distrusted(:flickering)
  expect bench.slot.health.last_result == :unanswered
}

const two_weeks = 336h

fn Bench.is_overdue(self) -> Bool { @slot.is_overdue(two_weeks, @now) }

test "a sensor that hasn't changed for a day is tested, and stays trusted unless that goes wrong" {
  var bench = Bench {}
  bench.keep(:empty, 24h)
  expect bench.slot.health.pending is none
  bench.report(:empty)
  expect bench.pending() == 1 and bench.slot.is_free(bench.now)

  match each(TestResult.all) {
    :passed => {
      bench.answer(true)
      expect bench.slot.is_free(bench.now) and bench.slot.health.pending is none
    }
    :failed => {
      bench.answer(false)
      expect bench.slot.health.trust == :distrusted(:stuck)
    }
    :unanswered => {
      bench.keep(:empty, 10m)
      expect bench.slot.health.trust == :distrusted(:unanswered_test)
    }
  }
}

test "a bicycle is overdue after two weeks of confirmed time, and only while it can be seen" {
  var bench = parked()
  bench.keep_healthy(:occupied, 334h)
  expect not bench.is_overdue()
  bench.keep_healthy(:occupied, 1h)
  expect bench.is_overdue()

  bench.report(:unknown)
  expect not bench.is_overdue()
  bench.report(:occupied)
  expect bench.is_overdue()
}

test "a failed test loses the time since the last pass, and no more is counted" {
  var bench = parked()
  bench.keep_healthy(:occupied, 23h)
  confirmed = bench.stay().confirmed
  expect confirmed == 24h + 1s

  bench.keep(:occupied, 24h)
  bench.answer(false)
  bench.keep_healthy(:occupied, two_weeks)
  expect bench.stay().confirmed == confirmed and bench.stay().unconfirmed == 0s
}

test "a flicker loses only unconfirmed time, even if it comes with a passed test" {
  var bench = parked()
  bench.keep_healthy(:occupied, 23h)
  before = bench.stay()
  bench.keep(:occupied, 24h)
  bench.flicker(5)
  bench.hear(:occupied, [Answer { number: each(2, 3), passed: true }])
  expect bench.stay().parked_at == before.parked_at and bench.stay().confirmed == before.confirmed
  expect bench.stay().unconfirmed == 0s
}

test "a failed routine test counts, though a flicker has just ordered another" {
  var bench = Bench {}
  bench.keep(:empty, 24h + 30s)
  failure = Answer { number: bench.pending(), passed: false }

  // The failure comes with the sixth change, or in the report after it.
  bench.flicker(each(5, 6))
  bench.hear(:empty, [failure])
  bench.answer(true, number: failure.number + 1)
  expect not bench.slot.is_free(bench.now)
  expect bench.slot.health.trust is :distrusted(_) and bench.slot.health.last_result == :failed
}

test "blips don't put off the test that confirms a stay" {
  var bench = parked()
  for _ in 0..3 {
    bench.flicker(2)
    bench.keep_healthy(:occupied, 10h)
  }

  expect bench.stay().confirmed >= 24h
}

test "an attendant restores a sensor only if it's heard and reads what they see" {
  var bench = doubted()
  bench.answer(false)
  expect bench.inspect(:bicycle, :working) == :contradicted and not bench.slot.is_free(bench.now)

  bench.now += 1h
  expect bench.inspect(:empty, :working) == :silent
  bench.report(:empty)
  expect not bench.slot.is_free(bench.now)
  expect bench.inspect(:empty, :working) == :restored and bench.slot.is_free(bench.now)
}

test "a trusted sensor that misses a bicycle is distrusted at once" {
  var bench = Bench {}
  bench.report(:empty)
  expect bench.inspect(:bicycle, :working) == :contradicted
  expect bench.slot.health.trust == :distrusted(:contradicted)
}

test "an attendant who finds no bicycle ends the stay" {
  var bench = parked()
  bench.now += each(0s, 1h)
  _ = bench.inspect(:empty, :working)
  expect bench.slot.stay is none
}

test "an attendant who sees a bicycle at a silent sensor leaves its stay as it was" {
  var bench = parked()
  bench.keep_healthy(:occupied, 24h)
  if each(true, false) { bench.now += 1h } else { bench.report(:unknown) }
  before = bench.stay()
  expect before.confirmed > 0s and before.unconfirmed > 0s

  expect bench.inspect(:bicycle, :working) == :silent
  expect bench.stay() == before and bench.slot.health.trust == :trusted
}

test "a retired sensor stays out of use until it's restored, even if its test passes" {
  var bench = doubted()
  number = bench.pending()
  expect bench.inspect(:empty, :broken) == :retired
  bench.answer(true, number)
  bench.keep_healthy(:occupied, 48h)
  expect bench.slot.stay is none
  expect bench.inspect(:empty, :working) == :contradicted and bench.slot.health.trust == :retired

  bench.report(:empty)
  expect not bench.slot.is_free(bench.now)
  expect bench.inspect(:empty, :working) == :restored and bench.slot.is_free(bench.now)
}

test "a restored sensor's stay goes on, without any of the time before it was restored" {
  var bench = parked()
  parked_at = bench.stay().parked_at
  bench.flicker()
  bench.answer(false)
  bench.now += 20s
  expect bench.inspect(:bicycle, :working) == :restored
  bench.report(:occupied, after: 10s)
  bench.report(:occupied)
  expect bench.stay().parked_at == parked_at and bench.stay().unconfirmed == 30s
}

test "a stay knows how much of its time came after a moment, on either side of a gap" {
  var bench = parked()
  (last_seen_at, gap) = (bench.now, each(91s, 5h))
  bench.report(:occupied, after: gap)
  bench.keep(:occupied, 1h)
  for (offset, counted) in [
    (-2h, 2h),
    (-10s, 1h + 10s),
    (0s, 1h),
    (1ms, 1h),
    (gap, 1h),
    (gap + 10s, 1h - 10s),
    (gap + 2h, 0s),
  ] {
    expect bench.stay().counted_after(last_seen_at + offset) == counted
  }
}

test "the time that a doubt threw away came after no moment" {
  var bench = parked()
  bench.keep_healthy(:occupied, 23h)
  confirmed_at = bench.now
  bench.keep(:occupied, 1h)
  bench.report(:occupied, after: 1h)
  bench.keep(:occupied, 1h)
  bench.flicker()
  bench.answer(true)
  bench.keep(:occupied, 10m)
  expect bench.stay().counted_after(confirmed_at - 1m) == 11m
  expect bench.stay().counted_after(confirmed_at + each(0s, 30m, 90m, 150m)) == 10m
}

// A bicycle with a day confirmed and an hour that isn't is labelled, 10 seconds after a report.
fn labelled() -> Bench {
  var bench = parked()
  bench.keep_healthy(:occupied, 24h)
  bench.now += 10s
  bench.slot.put_label(1, grace: 24h)
  bench.report(:occupied, after: 20s)
  bench
}

fn Bench.served(self) -> Duration { @stay().label?.served else panic("it has no label") }

// Reports until a test is ordered, and answers it a second later.
fn Bench.run_to_test(edit self, passed: Bool) {
  while @slot.health.pending is none { @report(:occupied) }
  @answer(passed)
}

test "a label serves the time from its first report, once a test confirms it" {
  var bench = labelled()
  first_at = bench.now
  bench.keep(:occupied, 1h)
  expect bench.served() == 0s
  bench.run_to_test(passed: true)
  expect bench.served() == bench.now - first_at and not bench.slot.is_due(24h, bench.now)

  bench.run_to_test(passed: true)
  expect bench.served() == bench.now - first_at and bench.slot.is_due(24h, bench.now)
  expect not bench.slot.is_due(two_weeks, bench.now)
}

test "a label serves none of an outage, a blip or the time that a doubt threw away" {
  var bench = labelled()
  bench.keep(:occupied, 1h)
  bench.flicker()
  bench.answer(true)
  trusted_at = bench.now

  bench.report(:occupied, after: 5h)
  bench.flicker(2)
  bench.run_to_test(passed: true)
  expect bench.served() == 24h + 1s and bench.now - trusted_at == 29h + 3s
}

test "a label is due from the moment that its whole grace is served" {
  var bench = parked()
  (grace, is_due) = each((23h - 29s, true), (23h - 29s + 1ms, false))
  bench.slot.put_label(1, grace)
  bench.run_to_test(passed: true)
  expect bench.served() == 23h - 29s and bench.slot.is_due(24h, bench.now) == is_due
}

test "the next bicycle doesn't inherit a label" {
  var bench = labelled()
  bench.report(:empty)
  bench.report(:occupied, after: each(10s, 72h, -1h))
  expect bench.stay().label is none
}

type Gap = instant | usual | longest | outage
type Step = report(Reading, Gap) | flicker | hold_for_a_day | answer(Bool) | inspect(Sight, Verdict)

table length_of(gap: Gap) -> Duration {
  :instant => 1s
  :usual   => 30s
  :longest => 90s
  :outage  => 5h
}

// Keeps its own account of the time when the sensor was trusted and showed a bicycle.
data Audit { bench: Bench = Bench {}, good_time: Duration = 0s, was_good: Bool = false }

fn Audit.report(edit self, reading: Reading, gap: Duration, answers: [Answer] = []) {
  @bench.now += gap
  @bench.hear(reading, answers)
  is_good = reading is :occupied and @bench.slot.health.trust is :trusted
  if @was_good and is_good and gap <= 90s { @good_time += gap }
  @was_good = is_good
}

test "whatever happens, a bicycle is never overdue on more time than a trusted sensor has shown" (
  steps: List<Step>,
) {
  var audit = Audit {}
  for step in steps {
    match step {
      :report(reading, gap) => audit.report(reading, length_of(gap))
      :flicker => for reading in [Reading.empty, Reading.occupied] { audit.report(reading, 1s) }
      :hold_for_a_day => for _ in 0..=24h / 90s { audit.report(:occupied, 90s) }
      :answer(passed) => if audit.bench.slot.health.pending is some(pending) {
        audit.report(:occupied, 1s, [Answer { number: pending.number, passed }])
      }
      :inspect(saw, verdict) => {
        _ = audit.bench.inspect(saw, verdict)
        if audit.bench.slot.health.trust is not :trusted { audit.was_good = false }
      }
    }

    expect not audit.bench.slot.is_overdue(audit.good_time + 1ms, audit.bench.now)
  }
}

// `age` picks one of the tests that were ordered, and 0 is the latest.
type Age = Int where 0 <= it <= 2
type Trial = idle_for_a_day | changes(Bool) | result(Age, passed: Bool, with_change: Bool) | visit

test "a failure of any test that was ordered since an attendant's visit puts a sensor out of use" (
  trials: List<Trial>,
) {
  var bench = Bench {}, ordered = List<Int>(), visited_after = 0, has_failed = false
  bench.report(:empty)
  opening: List<Trial> = [:idle_for_a_day]
  for trial in opening + trials {
    is_empty = bench.slot.signal.last is :empty
    match trial {
      :idle_for_a_day => for _ in 0..=24h / 90s {
        if bench.slot.health.pending is none { bench.report(bench.slot.signal.last, after: 90s) }
      }
      :changes(is_enough) => bench.flicker(if is_enough { 6 } else { 5 })
      :result(age, passed, with_change) => {
        number = ordered.get(ordered.size - 1 - age) else continue
        reading = if is_empty == with_change { Reading.occupied } else { Reading.empty }
        was_trusted = bench.slot.health.is_trusted()
        bench.hear(reading, [Answer { number, passed }])
        if not passed and number > visited_after { has_failed = true }

        // A result that's sent again doesn't undo the attendant's word.
        if number <= visited_after and not with_change {
          expect bench.slot.health.is_trusted() == was_trusted
        }
      }
      :visit => {
        expect bench.inspect(if is_empty { :empty } else { :bicycle }, :working) == :restored
        (visited_after, has_failed) = (ordered.last() else 0, false)
      }
    }

    if bench.slot.health.pending is some(pending) { ordered.push_unique(pending.number) }
    if has_failed { expect bench.slot.health.trust is :distrusted(_) }
  }
}

// Test 1 was called off by an attendant, test 2 was a routine one, and a flicker ordered test 3.
// Test 4 hasn't been ordered.
test "each of a report's results counts as it would alone, and a failure outranks a pass" {
  var bench = doubted()
  _ = bench.inspect(:empty, :working)
  bench.keep(:empty, 24h)
  bench.flicker()
  expect bench.pending() == 3

  var answers = List<Answer>()
  for number in 1..=4 {
    if each(true, false) { answers.push(Answer { number, passed: each(true, false) }) }
  }

  if each(true, false) { answers.reverse() }
  bench.hear(:empty, answers)
  has_failed = answers.any(it => not it.passed and it.number is 2 | 3)
  expect bench.slot.health.trust
    == if has_failed {
      :distrusted(:flickering)
    } else if answers.has(Answer { number: 3, passed: true }) {
      :trusted
    } else {
      :doubted(:flickering)
    }
}

table Pause     | length: Duration {
  brief         | 1s
  silence       | 91s
  rest_of_limit | 209s
  just_over     | 209_001ms
  limit         | 5m
}

// A report answers any test that's pending.
type Happening = pause(Pause) | report(Reading, passed: Bool) | visit(Sight, Verdict)
type Opening = unheard | parked | being_tested | doubted

fn Opening.bench(self) -> Bench {
  match self {
    :unheard => Bench {}
    :parked => parked()
    :being_tested => {
      var bench = parked()
      bench.keep(:occupied, 23h)
      bench
    }
    :doubted => doubted()
  }
}

test "a finding at a silent sensor counts against its first reading, if that's soon and differs" (
  opening: Opening,
  first_saw: Sight,
  happenings: List<Happening>,
) {
  var bench = opening.bench(), unanswered: Finding? = none
  first: List<Happening> = [:pause(:silence), :visit(first_saw, :working)]
  for happening in first + happenings {
    match happening {
      :pause(pause) => bench.now += pause.length
      :visit(saw, verdict) => {
        outcome = bench.inspect(saw, verdict)
        unanswered = if outcome is :silent { copy bench.slot.last_finding } else { none }
      }
      :report(reading, passed) => {
        was = copy bench.slot
        answers = answers_for(was, passed)
        bench.hear(reading, answers)
        finding = if reading is :unknown { none } else { unanswered.take() }
        is_belied = finding is some(found)
          and bench.now - found.at <= 5m
          and (found.saw is :empty) != (reading is :empty)

        health = bench.slot.health
        if was.health.trust is :distrusted(_) | :retired {
          expect health.trust == was.health.trust
        } else {
          expect (health.trust == :distrusted(:contradicted)) == is_belied
        }

        if is_belied {
          expect (bench.slot.stay?.confirmed else 0s) <= (was.stay?.confirmed else 0s)
        }

        if answers.any(it => not it.passed) { expect health.last_result == :failed }
      }
    }
  }
}

// Slots as version 1 saved them. The first is `parked()`, and the rest go on from one another. The
// slot reads empty 30 seconds later. An attendant then sees its bicycle, which distrusts the
// sensor, and it reads occupied a second later. It's restored 20 seconds after that.
const saved_parked = """
  8572079f2f843d17861bd883c8318341f8bb1e00072c2c1765061e00abbf02186506c085fd843116e881de9622d8
  42000000401b00a493d6e086a60fce721ea164aca8bb83e6e000c035f100e0e087f919ae578d97b0ad00c1d1dc11
  fb1e00072c2c17650600011e00abbf02186506e01e00072c2c1765061b00a493d6
  """

const saved_in_blip = """
  8572079f2f843d17861bd883c8318341f8bb1e806e89041865061e806e8904186506c049a6843116e881de9622d8
  42000000eb01806e89041865060000e086a60fce721ea164aca8bb83e6e000c035f100e0e087f919ae578d97b0ad
  00c1d1dc11fb1e00072c2c1765060001e01e806e89041865061e00072c2c1765061b00a493d6
  """

const saved_distrusted = """
  8572079f2f843d17861bd883c8318341f8bb1ec0b098041865061ec0b09804186506c085fd843116e881de9622d8
  42000000400084ad427643bf98cdb51e806e8904186506c0a22f43616e6ec0900986a60fce721ea164aca8bb83e6
  e000c17272c0d65b00e0e087f919ae578d97b0ad00c1d1dc11fb1e00072c2c1765060001e0e01e00072c2c176506
  00
  """

const saved_restored = """
  8572079f2f843d17861bd883c8318341f8bb1ec0b098041865061ec0b09804186506c085fd843116e881de9622d8
  42000000400084ad427643bf98cdb51ec0ddc905186506c0a22f43616e6ec0900986a60fce721ea164aca8bb83e6
  e000c035f100e0e087f919ae578d97b0ad00c1d1dc11fb1e00072c2c1765060001e0e01e00072c2c17650600
  """

// The slot that a row holds, `after` the end of `parked()`.
fn reopened(row: Str, after: Duration) -> Bench {
  Bench { slot: saved_row<Slot>(row), now: parked().now + after }
}

test "a stay that version 1 saved is kept, with a break up to its sensor's last reading" {
  var bench = reopened(saved_parked, after: 0s)
  last_read_at = bench.now
  expect bench.stay().watched_since == last_read_at
  expect bench.stay().parked_at == parked().stay().parked_at and bench.stay().unconfirmed == 1h

  bench.keep(:occupied, 1h)
  expect bench.stay().watched_since == last_read_at and bench.stay().unconfirmed == 2h
}

test "a saved stay's break goes on until a trusted sensor shows its bicycle" {
  var in_blip = reopened(saved_in_blip, after: 30s)
  in_blip.report(:occupied, after: 5s)
  expect in_blip.stay().watched_since == in_blip.now and in_blip.stay().unconfirmed == 1h

  var distrusted = reopened(saved_distrusted, after: 51s)
  expect distrusted.inspect(:bicycle, :working) == :restored
  expect distrusted.stay().watched_since == distrusted.now

  restored = reopened(saved_restored, after: 51s)
  expect restored.stay().watched_since == restored.now
}

test "a saved stay's time is known from before the upgrade" {
  var unbroken = reopened(saved_parked, after: 0s)
  last_seen_at = unbroken.now
  unbroken.keep(:occupied, 1h)
  expect unbroken.stay().counted_after(last_seen_at - 10m) == 70m

  var in_blip = reopened(saved_in_blip, after: 30s)
  in_blip.report(:occupied, after: 5s)
  in_blip.keep(:occupied, 1h)
  expect in_blip.stay().counted_after(last_seen_at - 10m) == 70m
}
