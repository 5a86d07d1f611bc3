import system { FakeEnv }

with Env = FakeEnv.new()

test "a bicycle may stay for 14 days, or as many whole days as the operator says" {
  expect Policy.from_settings().overstay == 336h
  (days, limit) = each(("1", 24h), ("30", 720h), ("365", 8_760h))
  Env.vars["OVERSTAY_DAYS"] = days
  expect Policy.from_settings().overstay == limit
}

test "a limit that isn't 1 to 365 days is refused, and not replaced by the default" {
  Env.vars["OVERSTAY_DAYS"] = each("0", "-1", "366", "0.5", "two weeks")
  expect Policy.from_settings() fails settings.Invalid { .. }
}
