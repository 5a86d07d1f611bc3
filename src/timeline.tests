const parked_at = Moment.from_seconds(1_800_000_000)

test "a count that keeps pace with the clock needs no marks" {
  var timeline = Timeline()
  for hours in 0..48 {
    timeline.count_from(parked_at + 1h * hours, 1h * hours, parked_at)
  }

  expect timeline.marks.is_empty()
}

test "only the marks for the last 12 hours are kept, with the one before them" {
  // The first half of each hour is counted.
  var timeline = Timeline()
  for hours in 0..48 {
    timeline.count_from(parked_at + 1h * hours, 30m * hours, parked_at)
  }

  now = parked_at + 47h + 10m
  timeline.forget_old(now)
  expect timeline.marks.size == 13
  expect timeline.counted_after(now - 12h, 30m * 47 + 10m, parked_at) == 6h
}

test "a gap that an earlier release left unmarked is taken to have come as late as it can" {
  // Of the 10 hours before the upgrade, 8 were counted. So is the hour since.
  var timeline = Timeline()
  upgraded_at = parked_at + 10h
  timeline.count_from(upgraded_at, 8h, parked_at)
  (offset, counted) = each((-5h, 4h), (-2h, 1h), (-1h, 1h), (0s, 1h), (20m, 40m))
  expect timeline.counted_after(upgraded_at + offset, 9h, parked_at) == counted
}

// One second in every `period` is counted, for 13 hours. Returns how many periods that is.
fn Timeline.chatter(edit self, period: Duration) -> Int {
  count = 13h / period
  for n in 0..count {
    @count_from(parked_at + period * n, 1s * n, parked_at)
    @forget_old(parked_at + period * n + 1s)
  }

  count
}

test "a chattering sensor's marks are thinned out, at the cost of under a minute of credit" {
  var timeline = Timeline()
  period = each(1_001ms, 3s, 29s, 30s, 31s, 90s)
  count = timeline.chatter(period)
  expect timeline.marks.size <= 1_442

  for n in count - 12h / period..count {
    for offset in [0s, 400ms, 1s] {
      exact = 1s * (count - n) - offset
      lost = exact - timeline.counted_after(parked_at + period * n + offset, 1s * count, parked_at)
      expect 0s <= lost < 1m and (lost == 0s or period <= 30s)
    }
  }
}

test "up to 500 gaps are all marked, however close they are" {
  var timeline = Timeline()
  for n in 0..=500 { timeline.count_from(parked_at + 2s * n, 1s * n, parked_at) }
  for n in 0..=500 {
    expect timeline.counted_after(parked_at + 2s * n, 501s, parked_at) == 1s * (501 - n)
  }
}
