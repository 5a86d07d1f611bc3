// What one saved change may do to a rack, whichever endpoint made it. `State.rules` asks these
// about the rack as it was and as it is. They share no logic with the code that they judge.
import ./rack { Rack }
import ./slot { Finding, Slot }

// Whether the rack still has each of its slots, and `rule` is true of each one's two versions.
pub inline fn all_slots(was: Rack, rack: Rack, rule: fn(Slot, Slot) -> Bool) -> Bool {
  rack.slots.size == was.slots.size
    and every i in 0..rack.slots.size { rule(was.slots[i], rack.slots[i]) }
}

// Only a report, a finding or a label changes a slot, so a move doesn't.
pub fn keeps_slots(was: Rack, rack: Rack, now: Moment) -> Bool {
  is_reported = rack.measured_at is not none and rack.measured_at != was.measured_at
  (is_reported or rack.measured_at == was.measured_at) and all_slots(was, rack, (before, slot) => {
    is_reported
      or slot == before
      or finding_at(slot, now) is not none
      or is_label_step(before, slot)
  })
}

// Whether it only changes a stay's label, or takes a labelled bicycle away.
fn is_label_step(was: Slot, slot: Slot) -> Bool {
  before = was.stay else return false
  slot.without_stay() == was.without_stay() and match slot.stay {
    some(stay) => stay.without_label() == before.without_label()
    none => before.label is not none and before.empty_since is none
  }
}

// Only a finding retires a sensor, or changes one that's retired or waiting for an attendant.
pub fn waits_for_attendant(was: Slot, slot: Slot, now: Moment) -> Bool {
  verdict = finding_at(slot, now)?.sensor
  match (was.health.trust, slot.health.trust) {
    (:retired, :retired) | (:distrusted(_), :distrusted(_)) => true
    (_, :retired) => verdict == :broken
    (:retired | :distrusted(_), :trusted) => verdict == :working
    (:retired, _) | (:distrusted(_), :doubted(_)) => false
    (:trusted | :doubted(_), _) => true
  }
}

// A stay goes on until its slot reads empty, or a finding ends it. Only a doubt costs it any time,
// and never confirmed time.
pub fn keeps_stay(was: Slot, slot: Slot, now: Moment) -> Bool {
  before = was.stay else return true
  if before.empty_since is not none { return true }

  stay = slot.stay
    else return finding_at(slot, now) is some(found)
      and (found.saw is :empty or found.sensor is :broken)

  stay.parked_at == before.parked_at
    and stay.confirmed >= before.confirmed
    and (slot.health.trust is not :trusted or counted(slot) >= counted(was))
}

// A stay gains no more than the time between two readings in a row, at most 90 seconds apart, in
// which a trusted sensor showed a bicycle. Only a passed self-test confirms any.
pub fn counts_only_trusted_time(was: Slot, slot: Slot, now: Moment) -> Bool {
  counted(slot) <= counted(was) + time_in_view(was, slot, now)
    and (has_passed(was, slot) or confirmed(slot) <= confirmed(was))
}

// The same goes for a label, which gains nothing until a report has come since it was put on.
pub fn serves_only_trusted_time(was: Slot, slot: Slot, now: Moment) -> Bool {
  (some(before), some(label)) = (was.stay?.label, slot.stay?.label) else return true
  gain = if before.is_counting { time_in_view(was, slot, now) } else { 0s }
  label.served + label.unconfirmed <= before.served + before.unconfirmed + gain
    and (has_passed(was, slot) or label.served <= before.served)
    and (before.is_counting or not label.is_counting or slot.signal.heard_at == now)
}

// A stay only counts as watched from before now if its sensor is trusted on both sides of the
// change, and a new reading comes at most 90 seconds after the last.
pub fn hides_no_break(was: Slot, slot: Slot, now: Moment) -> Bool {
  since = slot.stay?.watched_since else return true
  if since == now { return true }

  (some(from), some(to)) = (was.signal.heard_at, slot.signal.heard_at) else return false
  was.stay?.watched_since == since
    and was.health.trust is :trusted
    and slot.health.trust is :trusted
    and to - from <= 90s
}

// Whether the change holds anything that only a report can say.
pub fn has_news(was: Rack, rack: Rack) -> Bool {
  rack.measured_at != was.measured_at
    or not all_slots(was, rack, (before, slot) => slot.signal == before.signal)
}

// Whether the change holds anything that only an attendant can say.
pub fn is_ruled_on(was: Slot, slot: Slot) -> Bool {
  slot.last_finding != was.last_finding
    or (slot.health.trust != was.health.trust
      and (slot.health.trust is :retired or was.health.trust is :retired | :distrusted(_)))
}

fn time_in_view(was: Slot, slot: Slot, now: Moment) -> Duration {
  match (shows_bicycle_at(was), shows_bicycle_at(slot)) {
    (some(from), some(to)) if to == now and 0s <= to - from <= 90s => to - from
    else => 0s
  }
}

fn has_passed(was: Slot, slot: Slot) -> Bool {
  was.health.trust is :trusted
    and slot.health.trust is :trusted
    and was.health.pending is not none
    and slot.health.pending is none
    and slot.health.last_result == :passed
}

fn shows_bicycle_at(slot: Slot) -> Moment? {
  if slot.health.trust is :trusted and slot.signal.last is :occupied {
    slot.signal.heard_at
  } else {
    none
  }
}

fn finding_at(slot: Slot, now: Moment) -> read Finding? {
  if slot.last_finding is some(finding) and finding.at == now { finding } else { none }
}

fn confirmed(slot: Slot) -> Duration { slot.stay?.confirmed else 0s }
fn counted(slot: Slot) -> Duration { confirmed(slot) + (slot.stay?.unconfirmed else 0s) }
