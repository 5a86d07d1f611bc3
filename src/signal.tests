import ./support/fixtures { noon }

fn Signal.heard(self, reading: Reading, at: Moment) -> Signal { @after(reading, at, at) }

fn heard_empty() -> Signal { Signal {}.heard(:empty, noon) }

test "a sensor is silent until it's heard, and again after 90 seconds" {
  expect Signal {}.reading(noon) == :unknown
  expect heard_empty().reading(noon + 90s) == :empty
  expect heard_empty().reading(noon + 90_001ms) == :unknown
}

test "a sensor is silent as soon as its controller can't read it" {
  expect heard_empty().heard(:unknown, noon + 1s).reading(noon + 1s) == :unknown
}

test "a reading isn't believed after the clock is set back past it" {
  expect heard_empty().reading(noon - 1ms) == :empty
  expect heard_empty().reading(noon - 1h) == :unknown
}

test "a change only has a time if it was seen to happen" {
  expect heard_empty().changed_at is none
  expect heard_empty().heard(:occupied, noon + 30s).changed_at == noon + 30s
  expect heard_empty().heard(:occupied, noon + 1h).changed_at is none
}
