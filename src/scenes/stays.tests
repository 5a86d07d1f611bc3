// How bicycles are timed, and when they are overdue.
import json
import server/scenarios { checkpoint, move_clock, power_loss, start, wait }
import ../main
import ../support/garage {
  add_rack, admin, admin_token, errand_field, put_aisle, put_rack, report_body, send_finding,
  slot_field, with_server,
}

with scenarios

test "a bicycle's time survives a power cut and an attendant's visit, and the outage isn't counted" {
  with_server(() => {
    _ = put_aisle("a")
    controller = add_rack("r", "a", 1)
    _ = controller.report("B")
    wait(59s)
    _ = controller.report("B")
    parked_at = slot_field("r", 1, "bicycle.parked_at")

    power_loss()
    move_clock(5h)
    start([])
    expect send_finding(admin(), "r", 1, "bicycle", "working").text_at("outcome") == "silent"
    _ = controller.report("B")
    bicycle = admin().get("/racks/r")
    expect bicycle.text_at("slots.0.bicycle.parked_at") == parked_at
    expect bicycle.int_at("slots.0.bicycle.parked_seconds") / 3600 == 5
    expect bicycle.int_at("slots.0.bicycle.unconfirmed_seconds") == 60
  })
}

test "of two slots that show a bicycle past the limit, only the one that passes its test is overdue" {
  set_time_limit(120s)
  with_server(() => {
    _ = put_aisle("a")
    controller = add_rack("r", "a", 3)
    controller.report_for_a_day("B.B")
    expect slot_field("r", 1, "bicycle.is_overdue") == "false"

    _ = controller.answer("B.B", slot: 1, test: 1, passed: true)
    _ = controller.answer("B.B", slot: 3, test: 1, passed: false)
    expect [1, 3].map(n => slot_field("r", n, "bicycle.is_overdue")) == ["true", "false"]
    expect slot_field("r", 3, "sensor.fault") == "stuck"
    since = json.quote(slot_field("r", 1, "bicycle.parked_at"))
    expect admin().get("/route").json_at("stops.0.slots")
      == `[{"slot":1,"reason":"overdue","watched_since":`
        + since
        + `,"uncounted_seconds":0,"may_be_swapped":false},`
        + `{"slot":3,"reason":"doubtful","fault":"stuck"}]`

    // Once the bicycle is taken away, only the sensor is left to look at.
    _ = controller.report("..B")
    expect admin().get("/route").int_at("stops.0.slots.size") == 1
  })
}

test "a late report neither gives an overdue bicycle's time to the next one, nor ends its stay" {
  set_time_limit(120s)
  is_swap = each(true, false)
  with_server(() => {
    _ = put_aisle("a")
    controller = add_rack("r", "a", 1)
    controller.report_for_a_day("B")
    _ = controller.answer("B", slot: 1, test: 1, passed: true)

    // The slot is empty for 13 seconds or for one, and one report takes 12 seconds to get here.
    if not is_swap { _ = controller.report(".") }
    wait(1s)
    late = report_body(if is_swap { "." } else { "B" }).finish()
    wait(12s)
    expect controller.send(late).text_at("accepted") == "true"
    _ = controller.report("B")
    expect admin().get("/route").contains("overdue") != is_swap
  })
}

test "a bicycle is overdue after the operator's number of days, or 14, and not a day sooner" {
  set_time_limit(5m)
  token_setting = "ADMIN_TOKENS=boss:{admin_token}"
  (limit, chosen) = each((2, true), (14, false))
  variables: List<Text> = if chosen {
    [token_setting, "OVERSTAY_DAYS={limit}"]
  } else {
    [token_setting]
  }

  scenarios.run(main.main, settings: variables, () => {
    _ = put_aisle("a")
    controller = add_rack("r", "a", 1)
    for days in 1..=limit {
      controller.report_for_a_day("B")
      _ = controller.answer("B", slot: 1, test: days, passed: true)
      expect admin().get("/racks/r").int_at("slots.0.bicycle.confirmed_seconds") / 86_400 == days
      expect slot_field("r", 1, "bicycle.is_overdue") == "{days == limit}"
      expect admin().get("/route").contains("overdue") == (days == limit)
    }
  })
}

test "the route warns of an overdue bicycle that was out of view, even after a restart or a move" {
  set_time_limit(120s)
  is_outage = each(true, false)
  with_server(() => {
    _ = put_aisle("a")
    _ = put_aisle("b", floor: 1)
    controller = add_rack("r", "a", 1)
    controller.report_for_a_day("B")
    _ = controller.answer("B", slot: 1, test: 1, passed: true)
    expect errand_field("reason") == "overdue"

    if is_outage { move_clock(6h) } else { _ = controller.answer("B", 1, test: 1, passed: false) }
    wait(20s)
    unwatched_at = checkpoint().at
    _ = if is_outage {
      controller.report("B")
    } else {
      send_finding(admin(), "r", 1, "bicycle", "working")
    }

    watched_at = checkpoint().at
    expect errand_field("may_be_swapped") == "true"
    since = errand_field("watched_since")
    expect unwatched_at <= json.decode<Moment>(json.quote(since)).ms() <= watched_at
    expect admin().get("/route").int_at("stops.0.slots.0.uncounted_seconds") / 60
      == if is_outage { 360 } else { 0 }

    power_loss()
    start([])
    expect put_rack("r", "b", 1).status() == 200
    expect errand_field("may_be_swapped") == "true" and errand_field("watched_since") == since
    _ = controller.report("B")
    expect errand_field("may_be_swapped") == "true" and errand_field("watched_since") == since
  })
}
