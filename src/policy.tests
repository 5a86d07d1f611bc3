import system { FakeEnv }

with Env = FakeEnv.new()

// For other modules' tests, which needn't go through the settings.
pub fn policy_of(overstay_days: Int, grace_days: Int = 7) -> Policy {
  Policy { overstay: 24h * overstay_days, grace: 24h * grace_days }
}

test "a bicycle may stay for 14 days, or as many whole days as the operator says" {
  expect Policy.from_settings().overstay == 336h
  (days, limit) = each(("1", 24h), ("30", 720h), ("365", 8_760h))
  Env.vars["OVERSTAY_DAYS"] = days
  expect Policy.from_settings().overstay == limit
}

test "a limit that isn't 1 to 365 days is refused, and not replaced by the default" {
  Env.vars["OVERSTAY_DAYS"] = each("0", "-1", "366", "0.5", "two weeks")
  expect Policy.from_settings() fails settings.Invalid { .. }
}

test "the grace is 7 days, or as many whole days as the operator says" {
  expect Policy.from_settings().grace_for(may_be_swapped: false) == 168h
  (days, grace) = each(("1", 24h), ("60", 1_440h))
  Env.vars["GRACE_DAYS"] = days
  expect Policy.from_settings().grace_for(may_be_swapped: false) == grace
}

test "a grace that isn't 1 to 60 days is refused, and not replaced by the default" {
  Env.vars["GRACE_DAYS"] = each("0", "-1", "61", "0.5", "a week")
  expect Policy.from_settings() fails settings.Invalid { .. }
}

test "a bicycle that may have been swapped gets the longer of the grace and the limit" {
  (days, grace) = each(("13", 336h), ("14", 336h), ("15", 360h))
  Env.vars["GRACE_DAYS"] = days
  expect Policy.from_settings().grace_for(may_be_swapped: true) == grace
}
