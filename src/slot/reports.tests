import ../health { TestResult }

test "a stay lasts through a silence, which adds nothing to it" {
  var bench = parked()
  parked_at = bench.stay().parked_at
  if each(true, false) { bench.now += 72h } else { bench.keep(:unknown, 1m) }
  bench.report(:occupied)
  expect bench.stay().parked_at == parked_at and bench.stay().unconfirmed == 1h

  bench.keep(:occupied, 1h)
  expect bench.stay().unconfirmed == 2h
}

test "a stay lasts through a blip" {
  var bench = parked()
  bench.report(:empty)
  bench.report(:occupied, after: 9s)
  expect bench.stay().unconfirmed == 1h
}

test "the next bicycle starts from nothing" {
  var bench = parked()
  bench.report(:empty)
  bench.report(:occupied, after: each(10s, 72h, -1h))
  expect bench.stay().parked_at == bench.now and bench.stay().unconfirmed == 0s
}

test "a bicycle that turns up after a silence wasn't seen arriving" {
  var bench = Bench {}
  bench.report(:empty)
  bench.report(:occupied, after: 1h)
  expect not bench.stay().was_seen_arriving and parked().stay().was_seen_arriving
}

test "a jump of the clock adds nothing to a stay" {
  var bench = parked()
  bench.report(:occupied, after: each(-1s, -1h, 100_000h))
  expect bench.stay().unconfirmed == 1h
}

test "six changes in five minutes are a flicker, and fewer or slower ones aren't" {
  (changes, apart, is_flicker) = each((6, 60s, true), (5, 1s, false), (50, 61s, false))
  var bench = Bench {}
  bench.report(:empty)
  bench.flicker(changes, apart)
  expect bench.slot.health.trust == if is_flicker { :doubted(:flickering) } else { :trusted }
}

test "a doubted slot is free again only if it passes its self-test" {
  var bench = doubted()
  expect not bench.slot.is_free(bench.now)
  passed = each(true, false)
  bench.answer(passed)
  expect bench.slot.is_free(bench.now) == passed and bench.slot.health.pending is none
}

test "an answer to another test clears nothing" {
  var bench = doubted()
  bench.answer(true, number: bench.pending() + each(-1, 1))
  expect bench.slot.health.trust == :doubted(:flickering)
}

test "a second doubt within a week needs an attendant, whatever its test says" {
  var bench = doubted()
  bench.answer(true)
  (gap, is_relapse) = each((167h, true), (168h, false))
  bench.report(:empty, after: gap)
  bench.flicker()
  bench.answer(true)
  expect bench.slot.health.trust == if is_relapse { :distrusted(:flickering) } else { :trusted }
}

test "a test goes unanswered after ten minutes of reports, and an outage isn't part of those" {
  var bench = doubted()
  bench.report(:empty, after: 5h)
  bench.keep(:empty, 570s)
  expect bench.slot.health.trust == :doubted(:flickering)
  bench.report(:empty)
  expect bench.slot.health.trust == :distrusted(:flickering)
  expect bench.slot.health.last_result == :unanswered
}

fn Bench.is_overdue(self) -> Bool { @slot.is_overdue(two_weeks, @now) }

test "a sensor that hasn't changed for a day is tested, and stays trusted unless that goes wrong" {
  var bench = Bench {}
  bench.keep(:empty, 24h)
  expect bench.slot.health.pending is none
  bench.report(:empty)
  expect bench.pending() == 1 and bench.slot.is_free(bench.now)

  match each(TestResult.all) {
    :passed => {
      bench.answer(true)
      expect bench.slot.is_free(bench.now) and bench.slot.health.pending is none
    }
    :failed => {
      bench.answer(false)
      expect bench.slot.health.trust == :distrusted(:stuck)
    }
    :unanswered => {
      bench.keep(:empty, 10m)
      expect bench.slot.health.trust == :distrusted(:unanswered_test)
    }
  }
}

test "a bicycle is overdue after two weeks of confirmed time, and only while it can be seen" {
  var bench = parked()
  bench.keep_healthy(:occupied, 334h)
  expect not bench.is_overdue()
  bench.keep_healthy(:occupied, 1h)
  expect bench.is_overdue()

  bench.report(:unknown)
  expect not bench.is_overdue()
  bench.report(:occupied)
  expect bench.is_overdue()
}

test "a failed test loses the time since the last pass, and no more is counted" {
  var bench = parked()
  bench.keep_healthy(:occupied, 23h)
  confirmed = bench.stay().confirmed
  expect confirmed == 24h + 1s

  bench.keep(:occupied, 24h)
  bench.answer(false)
  bench.keep_healthy(:occupied, two_weeks)
  expect bench.stay().confirmed == confirmed and bench.stay().unconfirmed == 0s
}

test "a flicker loses only unconfirmed time, even if it comes with a passed test" {
  var bench = parked()
  bench.keep_healthy(:occupied, 23h)
  before = bench.stay()
  bench.keep(:occupied, 24h)
  bench.flicker(5)
  bench.hear(:occupied, [Answer { number: each(2, 3), passed: true }])
  expect bench.stay().parked_at == before.parked_at and bench.stay().confirmed == before.confirmed
  expect bench.stay().unconfirmed == 0s
}

test "a failed routine test counts, though a flicker has just ordered another" {
  var bench = Bench {}
  bench.keep(:empty, 24h + 30s)
  failure = Answer { number: bench.pending(), passed: false }

  // The failure comes with the sixth change, or in the report after it.
  bench.flicker(each(5, 6))
  bench.hear(:empty, [failure])
  bench.answer(true, number: failure.number + 1)
  expect not bench.slot.is_free(bench.now)
  expect bench.slot.health.trust is :distrusted(_) and bench.slot.health.last_result == :failed
}

test "blips don't put off the test that confirms a stay" {
  var bench = parked()
  for _ in 0..3 {
    bench.flicker(2)
    bench.keep_healthy(:occupied, 10h)
  }

  expect bench.stay().confirmed >= 24h
}

test "a stay knows how much of its time came after a moment, on either side of a gap" {
  var bench = parked()
  (last_seen_at, gap) = (bench.now, each(91s, 5h))
  bench.report(:occupied, after: gap)
  bench.keep(:occupied, 1h)
  for (offset, counted) in [
    (-2h, 2h),
    (-10s, 1h + 10s),
    (0s, 1h),
    (1ms, 1h),
    (gap, 1h),
    (gap + 10s, 1h - 10s),
    (gap + 2h, 0s),
  ] {
    expect bench.stay().counted_after(last_seen_at + offset) == counted
  }
}

test "the time that a doubt threw away came after no moment" {
  var bench = parked()
  bench.keep_healthy(:occupied, 23h)
  confirmed_at = bench.now
  bench.keep(:occupied, 1h)
  bench.report(:occupied, after: 1h)
  bench.keep(:occupied, 1h)
  bench.flicker()
  bench.answer(true)
  bench.keep(:occupied, 10m)
  expect bench.stay().counted_after(confirmed_at - 1m) == 11m
  expect bench.stay().counted_after(confirmed_at + each(0s, 30m, 90m, 150m)) == 10m
}

type Gap = instant | usual | longest | outage
type Step = report(Reading, Gap) | flicker | hold_for_a_day | answer(Bool) | inspect(Sight, Verdict)

table length_of(gap: Gap) -> Duration {
  :instant => 1s
  :usual   => 30s
  :longest => 90s
  :outage  => 5h
}

// Keeps its own account of the time when the sensor was trusted and showed a bicycle.
data Audit { bench: Bench = Bench {}, good_time: Duration = 0s, was_good: Bool = false }

fn Audit.report(edit self, reading: Reading, gap: Duration, answers: [Answer] = []) {
  @bench.now += gap
  @bench.hear(reading, answers)
  is_good = reading is :occupied and @bench.slot.health.trust is :trusted
  if @was_good and is_good and gap <= 90s { @good_time += gap }
  @was_good = is_good
}

test "whatever happens, a bicycle is never overdue on more time than a trusted sensor has shown" (
  steps: List<Step>,
) {
  var audit = Audit {}
  for step in steps {
    match step {
      :report(reading, gap) => audit.report(reading, length_of(gap))
      :flicker => for reading in [Reading.empty, Reading.occupied] { audit.report(reading, 1s) }
      :hold_for_a_day => for _ in 0..=24h / 90s { audit.report(:occupied, 90s) }
      :answer(passed) => if audit.bench.slot.health.pending is some(pending) {
        audit.report(:occupied, 1s, [Answer { number: pending.number, passed }])
      }
      :inspect(saw, verdict) => {
        _ = audit.bench.inspect(saw, verdict)
        if audit.bench.slot.health.trust is not :trusted { audit.was_good = false }
      }
    }

    expect not audit.bench.slot.is_overdue(audit.good_time + 1ms, audit.bench.now)
  }
}

// `age` picks one of the tests that were ordered, and 0 is the latest.
type Age = Int where 0 <= it <= 2
type Trial = idle_for_a_day | changes(Bool) | result(Age, passed: Bool, with_change: Bool) | visit

test "a failure of any test that was ordered since an attendant's visit puts a sensor out of use" (
  trials: List<Trial>,
) {
  var bench = Bench {}, ordered = List<Int>(), visited_after = 0, has_failed = false
  bench.report(:empty)
  opening: List<Trial> = [:idle_for_a_day]
  for trial in opening + trials {
    is_empty = bench.slot.signal.last is :empty
    match trial {
      :idle_for_a_day => for _ in 0..=24h / 90s {
        if bench.slot.health.pending is none { bench.report(bench.slot.signal.last, after: 90s) }
      }
      :changes(is_enough) => bench.flicker(if is_enough { 6 } else { 5 })
      :result(age, passed, with_change) => {
        number = ordered.get(ordered.size - 1 - age) else continue
        reading = if is_empty == with_change { Reading.occupied } else { Reading.empty }
        was_trusted = bench.slot.health.is_trusted()
        bench.hear(reading, [Answer { number, passed }])
        if not passed and number > visited_after { has_failed = true }

        // A result that's sent again doesn't undo the attendant's word.
        if number <= visited_after and not with_change {
          expect bench.slot.health.is_trusted() == was_trusted
        }
      }
      :visit => {
        expect bench.inspect(if is_empty { :empty } else { :bicycle }, :working) == :restored
        (visited_after, has_failed) = (ordered.last() else 0, false)
      }
    }

    if bench.slot.health.pending is some(pending) { ordered.push_unique(pending.number) }
    if has_failed { expect bench.slot.health.trust is :distrusted(_) }
  }
}

// Test 1 was called off by an attendant, test 2 was a routine one, and a flicker ordered test 3.
// Test 4 hasn't been ordered.
test "each of a report's results counts as it would alone, and a failure outranks a pass" {
  var bench = doubted()
  _ = bench.inspect(:empty, :working)
  bench.keep(:empty, 24h)
  bench.flicker()
  expect bench.pending() == 3

  var answers = List<Answer>()
  for number in 1..=4 {
    if each(true, false) { answers.push(Answer { number, passed: each(true, false) }) }
  }

  if each(true, false) { answers.reverse() }
  bench.hear(:empty, answers)
  has_failed = answers.any(it => not it.passed and it.number is 2 | 3)
  expect bench.slot.health.trust
    == if has_failed {
      :distrusted(:flickering)
    } else if answers.has(Answer { number: 3, passed: true }) {
      :trusted
    } else {
      :doubted(:flickering)
    }
}
