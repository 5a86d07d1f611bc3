const parked_at = Moment.from_seconds(1_800_000_000)

test "a count that keeps pace with the clock needs no marks" {
  var timeline = Timeline()
  for hours in 0..48 {
    timeline.count_from(parked_at + 1h * hours, 1h * hours, parked_at)
  }

  expect timeline.marks.is_empty()
}

test "only the marks for the last 12 hours are kept, with the one before them" {
  // The first half of each hour is counted.
  var timeline = Timeline()
  for hours in 0..48 {
    timeline.count_from(parked_at + 1h * hours, 30m * hours, parked_at)
  }

  now = parked_at + 47h + 10m
  timeline.forget_old(now)
  expect timeline.marks.size == 13
  expect timeline.counted_after(now - 12h, 30m * 47 + 10m, parked_at) == 6h
}

test "a gap that an earlier release left unmarked is taken to have come as late as it can" {
  // Of the 10 hours before the upgrade, 8 were counted. So is the hour since.
  var timeline = Timeline()
  upgraded_at = parked_at + 10h
  timeline.count_from(upgraded_at, 8h, parked_at)
  (offset, counted) = each((-5h, 4h), (-2h, 1h), (-1h, 1h), (0s, 1h), (20m, 40m))
  expect timeline.counted_after(upgraded_at + offset, 9h, parked_at) == counted
}
