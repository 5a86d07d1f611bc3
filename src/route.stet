// An attendant's route past the slots that need a look.
import json { Json }
import ./health { Fault }
import ./policy { Policy }
import ./rack { Rack }
import ./slot { Slot }
import ./state { State }

pub type Reason = doubtful | silent | overdue | remove

pub data Errand {
  slot: Int,
  reason: Reason,
  fault: Fault? = none,
  label: Int? = none,  // for one to remove
  // These three are for a bicycle that's overdue, or is to be removed.
  watched_since: Moment? = none,
  uncounted_seconds: Int? = none,
  may_be_swapped: Bool? = none,
}

// One rack. If all of it is silent, then its controller needs the look, and not each slot.
pub data Stop { floor: Int, aisle: Text, rack: Text, is_silent: Bool, slots: List<Errand> }
pub Stop is Json

// Walks up one aisle and back down the next that has a stop, so that none is walked twice.
pub fn floor_route(state: State, floor: Int, policy: Policy, now: Moment) -> List<Stop> {
  // No attendant is sent to a bicycle that isn't overdue, or without its warning, or to remove one
  // whose label isn't due.
  claim every stop in result { is_stop_called_for(state, stop, policy, now) }

  var route = List<Stop>(), is_coming_back = false
  for (aisle, _) in state.aisles_on(floor) {
    var stops = List<Stop>()
    for (name, rack) in state.racks_in(aisle) {
      is_silent = is_all_silent(rack, now)
      slots =
        errands(rack, policy, now).filter(errand => not (is_silent and errand.reason is :silent))
      if is_silent or not slots.is_empty() {
        stops.push(Stop { floor, aisle, rack: name, is_silent, slots })
      }
    }

    if stops.is_empty() { continue }
    if is_coming_back {
      stops.reverse()
      for edit stop in stops { stop.slots.reverse() }
    }

    route.append(stops)
    is_coming_back = not is_coming_back
  }

  route
}

fn is_all_silent(rack: Rack, now: Moment) -> Bool {
  rack.slots.any(slot => slot.health.trust is not :retired)
    and rack.slots.all(slot => slot.signal.reading(now) is :unknown)
}

fn errands(rack: Rack, policy: Policy, now: Moment) -> List<Errand> {
  claim every errand in result { is_errand_called_for(rack, errand, policy, now) }

  var found = List<Errand>()
  for index, slot in rack.slots {
    if errand_at(index + 1, slot, policy, now) is some(errand) { found.push(errand) }
  }

  found
}

fn errand_at(number: Int, slot: Slot, policy: Policy, now: Moment) -> Errand? {
  claim (result?.reason == :overdue) == needs_label(slot, policy, now)
  claim (result?.reason == :remove) == slot.is_due(policy.overstay, now)
  claim if result is some(errand) {
    errand.slot == number
      and names_its_label(slot, errand)
      and warns_rightly(slot, errand, policy, now)
  }

  match slot.health.trust {
    :retired => none
    :doubted(fault) | :distrusted(fault) => Errand { slot: number, reason: :doubtful, fault }
    :trusted if slot.signal.reading(now) is :unknown => Errand { slot: number, reason: :silent }
    :trusted if slot.stay?.label is not none and not slot.is_due(policy.overstay, now) => none
    :trusted if slot.is_overdue(policy.overstay, now) => bicycle_errand(number, slot, policy, now)
    :trusted => none
  }
}

// An `overdue` entry for a bicycle with no label, or a `remove` entry for one whose label is due.
fn bicycle_errand(number: Int, slot: Slot, policy: Policy, now: Moment) -> Errand {
  proved require slot.is_overdue(policy.overstay, now)
  claim never panics

  stay = slot.stay else panic("an overdue slot has a bicycle")
  watched_since = stay.watched_since else panic("an overdue bicycle is being watched")
  counted_seconds = stay.confirmed.seconds() + stay.unconfirmed.seconds()
  Errand {
    slot: number,
    reason: if stay.label is none { :overdue } else { :remove },
    label: stay.label?.number,
    watched_since,
    uncounted_seconds: stay.parked_seconds(now) - counted_seconds,
    may_be_swapped: slot.may_be_swapped(policy.overstay, now),
  }
}

spec fn is_stop_called_for(state: State, stop: Stop, policy: Policy, now: Moment) -> Bool {
  state.racks.row(stop.rack) is some(rack)
    and every errand in stop.slots { is_errand_called_for(rack, errand, policy, now) }
}

spec fn is_errand_called_for(rack: Rack, errand: Errand, policy: Policy, now: Moment) -> Bool {
  rack.slots.get(errand.slot - 1) is some(slot)
    and (errand.reason is not :overdue or needs_label(slot, policy, now))
    and (errand.reason is not :remove or slot.is_due(policy.overstay, now))
    and names_its_label(slot, errand)
    and warns_rightly(slot, errand, policy, now)
}

spec fn needs_label(slot: Slot, policy: Policy, now: Moment) -> Bool {
  slot.is_overdue(policy.overstay, now) and slot.stay?.label is none
}

spec fn names_its_label(slot: Slot, errand: Errand) -> Bool {
  errand.label == if errand.reason is :remove { slot.stay?.label?.number } else { none }
}

spec fn warns_rightly(slot: Slot, errand: Errand, policy: Policy, now: Moment) -> Bool {
  Errand { reason, watched_since, uncounted_seconds, may_be_swapped, .. } = errand
  if reason is :doubtful | :silent {
    return watched_since is none and uncounted_seconds is none and may_be_swapped is none
  }

  slot.stay?.watched_since is some(since)
    and watched_since == since
    and may_be_swapped == (now - since < policy.overstay)
}
