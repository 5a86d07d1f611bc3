// What one saved change may do to labels, whichever endpoint made it. Like rack_rules.stet, these
// are asked by `State.rules`, and share no logic with the code that they judge.
import ./label { Label }
import ./slot { Slot }
import ./state { State }
import ./stay { OpenLabel }

// Whether the stay ends because its grace is served, and its label's record says that it's removed.
pub fn is_recorded_removal(was: Slot, slot: Slot, after: State, now: Moment) -> Bool {
  open = was.stay?.label else return false
  slot.stay is none
    and open.served >= open.grace
    and after.labels.get(open.number)?.removed?.at == now
}

// A stay only gains a label with a new record, and no more credit than that allows. While its
// bicycle shows, it only loses one that's withdrawn.
pub fn matches_records(was: Slot, slot: Slot, before: State, after: State) -> Bool {
  stay = slot.stay else return true
  match (was.stay?.label, stay.label) {
    (none, none) => true
    (none, some(open)) => not before.labels.has(open.number)
      and after.labels.get(open.number) is some(label)
      and open.grace == label.grace
      and has_fair_credit(open, label, slot)
    (some(open), none) =>
      was.stay?.empty_since is not none or after.labels.get(open.number)?.withdrawn is not none
    (some(earlier), some(open)) => open.number == earlier.number and open.grace == earlier.grace
  }
}

// A new label has nothing served, unless a report has come since it was tied on. Then it has at
// most the time between those, and none is served unless it's older than all that's unconfirmed.
fn has_fair_credit(open: OpenLabel, label: Label, slot: Slot) -> Bool {
  match (label.labelled_at, slot.signal.heard_at) {
    (some(from), some(to)) if from < to => open.served + open.unconfirmed <= to - from
      and (open.served == 0s or open.unconfirmed == slot.stay?.unconfirmed)
    else => open == OpenLabel { number: open.number, grace: open.grace }
  }
}

// A record is never deleted or rewritten. It only gains its next step, with the present time.
pub fn only_gains_a_step(was: Label?, label: Label?, now: Moment) -> Bool {
  after = label else return was is none
  before = was else return has_only_first_step(after) and is_entered_at(after, now)
  if after == before { return true }
  if has_only_first_step(before) {
    (after.withdrawn?.at == now and after == Label { ..before, withdrawn: after.withdrawn })
      or (after.removed?.at == now and after == Label { ..before, removed: after.removed })
  } else {
    before.removed is not none
      and before.returned is none
      and after.returned?.at == now
      and after == Label { ..before, returned: after.returned }
  }
}

// Whether the label is on the bicycle that a trusted sensor shows in its slot, with its whole grace
// served.
pub fn may_be_removed(state: State, number: Int, label: Label, now: Moment) -> Bool {
  rack = state.racks.get(label.rack) else return false
  slot = rack.slots.get(label.slot - 1) else return false
  open = slot.stay?.label else return false
  open.number == number
    and open.served >= open.grace
    and slot.health.trust is :trusted
    and slot.signal.last is :occupied
    and slot.signal.heard_at is some(at)
    and now - at <= 90s
}

fn is_entered_at(label: Label, now: Moment) -> Bool {
  label.entered.at == now and 0s <= now - (label.labelled_at else now) <= 12h
}

fn has_only_first_step(label: Label) -> Bool {
  label.withdrawn is none and label.removed is none and label.returned is none
}
