// A slot on a test bench, with its own clock.
data Bench { slot: Slot = Slot.new(), now: Moment = Moment.from_seconds(1_800_000_000) }

fn Bench.report(edit self, reading: Reading, after: Duration = 30s) {
  @now += after
  @slot.hear(reading, @now)
}

// Reports the same reading every 30 seconds.
fn Bench.keep(edit self, reading: Reading, length: Duration) {
  for _ in 0..length / 30s { @report(reading) }
}

fn Bench.stay(self) -> Stay { @slot.stay else panic("no bicycle is parked") }

// A bicycle has been watched for an hour.
fn parked() -> Bench {
  var bench = Bench {}
  bench.report(:empty)
  bench.report(:occupied)
  bench.keep(:occupied, 1h)
  bench
}

test "a stay lasts through a silence, which adds nothing to it" {
  var bench = parked()
  parked_at = bench.stay().parked_at
  if each(true, false) { bench.now += 72h } else { bench.keep(:unknown, 1m) }
  bench.report(:occupied)
  expect bench.stay().parked_at == parked_at and bench.stay().watched == 1h

  bench.keep(:occupied, 1h)
  expect bench.stay().watched == 2h
}

test "a stay lasts through a blip" {
  var bench = parked()
  bench.report(:empty)
  bench.report(:occupied, after: 9s)
  expect bench.stay().watched == 1h
}

test "the next bicycle starts from nothing" {
  var bench = parked()
  bench.report(:empty)
  bench.report(:occupied, after: each(10s, 72h, -1h))
  expect bench.stay().parked_at == bench.now and bench.stay().watched == 0s
}

test "a bicycle that turns up after a silence wasn't seen arriving" {
  var bench = Bench {}
  bench.report(:empty)
  bench.report(:occupied, after: 1h)
  expect not bench.stay().was_seen_arriving and parked().stay().was_seen_arriving
}

test "a jump of the clock adds nothing to a stay" {
  var bench = parked()
  bench.report(:occupied, after: each(-1s, -1h, 100_000h))
  expect bench.stay().watched == 1h
}
