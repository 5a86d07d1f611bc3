// The bench that the tests in slot/ share.
import ./support/fixtures { noon }

const two_weeks = 336h

// A slot on a test bench, with its own clock.
data Bench { slot: Slot = Slot.new(), now: Moment = noon }

fn Bench.hear(edit self, reading: Reading, answers: [Answer] = []) {
  @slot.hear(News { reading, measured_at: @now, answers }, @now)
}

fn Bench.report(edit self, reading: Reading, after: Duration = 30s) {
  @now += after
  @hear(reading)
}

// Reports the same reading every 30 seconds.
fn Bench.keep(edit self, reading: Reading, length: Duration) {
  for _ in 0..length / 30s { @report(reading) }
}

fn Bench.stay(self) -> Stay { @slot.stay else panic("no bicycle is parked") }

fn Bench.flicker(edit self, changes: Int = 6, apart: Duration = 1s) {
  for _ in 0..changes {
    @report(if @slot.signal.last is :empty { :occupied } else { :empty }, apart)
  }
}

fn Bench.pending(self) -> Int {
  @slot.health.pending?.number else panic("no test is pending")
}

fn Bench.answer(edit self, passed: Bool, number: Int? = none) {
  answer = Answer { number: number else @pending(), passed }
  @now += 1s
  @hear(@slot.signal.last, [answer])
}

// Like `keep`, but the sensor passes each test that's ordered.
fn Bench.keep_healthy(edit self, reading: Reading, length: Duration) {
  for _ in 0..length / 30s {
    @report(reading)
    if @slot.health.pending is not none { @answer(true) }
  }
}

fn Bench.inspect(edit self, saw: Sight, sensor: Verdict) -> Outcome {
  @slot.inspect(Finding { saw, sensor, by: "ann", at: @now }, @now)
}

// A bicycle has been watched for an hour.
fn parked() -> Bench {
  var bench = Bench {}
  bench.report(:empty)
  bench.report(:occupied)
  bench.keep(:occupied, 1h)
  bench
}

// The slot reads empty, and its first self-test is pending.
fn doubted() -> Bench {
  var bench = Bench {}
  bench.report(:empty)
  bench.flicker()
  bench
}
