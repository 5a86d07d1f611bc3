const noon = Moment.from_seconds(1_800_000_000)

fn report_of(reading: Reading, measured_at: Moment) -> Report {
  Report { measured_at, readings: [reading] }
}

test "a repeated or overtaken report changes nothing" {
  var rack = Rack("a", 0, 1)
  expect rack.hear(report_of(:occupied, noon), noon)
  before = copy rack
  expect not rack.hear(report_of(:empty, noon - each(0s, 1ms, 10s)), noon + 1s)
  expect rack == before
}

test "a report that's delayed, from the future or of the wrong size is refused" {
  var rack = Rack("a", 0, 1)
  expect rack.hear(report_of(:empty, noon + each(-16s, 16s, 100_000h)), noon) fails :not_current
  expect rack.hear(Report { measured_at: noon, readings: [] }, noon) fails :wrong_slot_count
  expect rack == Rack("a", 0, 1)
}

test "reports are still heard after the clocks are set back" {
  var rack = Rack("a", 0, 1)
  expect rack.hear(report_of(:empty, noon), noon)
  expect rack.hear(report_of(:occupied, noon - 1h), noon - 1h)
}
