// A bicycle with a day confirmed and an hour that isn't is labelled, 10 seconds after a report.
fn labelled() -> Bench {
  var bench = parked()
  bench.keep_healthy(:occupied, 24h)
  bench.now += 10s
  bench.slot.put_label(1, grace: 24h)
  bench.report(:occupied, after: 20s)
  bench
}

fn Bench.served(self) -> Duration { @stay().label?.served else panic("it has no label") }

// Reports until a test is ordered, and answers it a second later.
fn Bench.run_to_test(edit self, passed: Bool) {
  while @slot.health.pending is none { @report(:occupied) }
  @answer(passed)
}

test "a label serves the time from its first report, once a test confirms it" {
  var bench = labelled()
  first_at = bench.now
  bench.keep(:occupied, 1h)
  expect bench.served() == 0s
  bench.run_to_test(passed: true)
  expect bench.served() == bench.now - first_at and not bench.slot.is_due(24h, bench.now)

  bench.run_to_test(passed: true)
  expect bench.served() == bench.now - first_at and bench.slot.is_due(24h, bench.now)
  expect not bench.slot.is_due(two_weeks, bench.now)
}

test "a label serves none of an outage, a blip or the time that a doubt threw away" {
  var bench = labelled()
  bench.keep(:occupied, 1h)
  bench.flicker()
  bench.answer(true)
  trusted_at = bench.now

  bench.report(:occupied, after: 5h)
  bench.flicker(2)
  bench.run_to_test(passed: true)
  expect bench.served() == 24h + 1s and bench.now - trusted_at == 29h + 3s
}

test "a label is due from the moment that its whole grace is served" {
  var bench = parked()
  (grace, is_due) = each((23h - 29s, true), (23h - 29s + 1ms, false))
  bench.slot.put_label(1, grace)
  bench.run_to_test(passed: true)
  expect bench.served() == 23h - 29s and bench.slot.is_due(24h, bench.now) == is_due
}

test "the next bicycle doesn't inherit a label" {
  var bench = labelled()
  bench.report(:empty)
  bench.report(:occupied, after: each(10s, 72h, -1h))
  expect bench.stay().label is none
}
