// What attendants can do with labels, and what state each is in.
import ./label { Label, LabelState, Step }
import ./policy { Policy }
import ./rack { open_label }
import ./slot { Slot }
import ./state { SlotNumber, State }
import ./stay { OpenLabel }
import ./timeline { longest_delay }

pub type Refusal = not_found | bad_time | already_labelled | not_overdue | wrong_state

// `served` is set while the label is open.
pub data Standing { state: LabelState, served: Duration? = none }

pub fn standing_of(
  state: State,
  number: Int,
  label: Label,
  policy: Policy,
  now: Moment,
) -> Standing {
  claim (result.state is :due) == is_due(state, number, label, policy, now)
  claim (result.state is :waiting | :due) == is_open(state, number, label, now)
  claim result.served
    == if is_open(state, number, label, now) {
      slot_at(state, label.rack, label.slot)?.stay?.label?.served
    } else {
      none
    }

  claim (result.state is :removed) == (label.removed is not none and label.returned is none)

  if label.closed_as() is some(closed) { return Standing { state: closed } }

  lapsed = Standing { state: :lapsed }
  index = label.slot - 1
  state.racks.read(label.rack, rack => {
    // The rack may be a new one of the same name, with fewer slots.
    slot = rack.slots.get(index) else return lapsed
    open = open_label(slot, now) else return lapsed
    if open.number != number { return lapsed }
    is_due = slot.is_due(policy.overstay, now)
    Standing { state: if is_due { :due } else { :waiting }, served: open.served }
  }) else lapsed
}

// Returns the new label's number. `labelled_at` is when the attendant says that it was tied on.
pub fn put_on(
  edit state: State,
  name: Str,
  slot_number: SlotNumber,
  description: Str,
  policy: Policy,
  step: Step,
  labelled_at: Moment? = none,
) -> Int fails Refusal {
  claim if fails { identical(state, old state) }
  claim succeeds
    == (slot_at(old state, name, slot_number) is some(slot)
      and slot.is_overdue(policy.overstay, step.at)
      and slot.stay?.label is none
      and 0s <= step.at - (labelled_at else step.at) <= 12h)

  // The label is new, is on that bicycle with just its credit, and has the grace that's owed to it.
  claim if succeeds {
    (old state).labels.row(result) is none
      and state.labels.row(result) is some(label)
      and label.rack == name
      and label.slot == slot_number
      and label.entered == step
      and label.labelled_at == labelled_at
      and slot_at(state, name, slot_number)?.stay?.label is some(open)
      and open.number == result
      and open.grace == label.grace
      and slot_at(old state, name, slot_number) is some(was)
      and has_its_credit(open, was, labelled_at)
      and slot_at(old state, name, slot_number)?.stay?.watched_since is some(since)
      and label.grace
        == if step.at - since < policy.overstay {
          max(policy.grace, policy.overstay)
        } else {
          policy.grace
        }
  }

  var rack = state.racks.get(name) else fail Refusal.not_found
  index = slot_number - 1
  slot = rack.slots.get(index) else fail Refusal.not_found
  if labelled_at is some(at) and not (0s <= step.at - at <= longest_delay) { fail Refusal.bad_time }
  if open_label(slot, step.at) is not none { fail Refusal.already_labelled }
  if not slot.is_overdue(policy.overstay, step.at) { fail Refusal.not_overdue }

  aisle = state.aisles.get(rack.aisle) else panic("a rack is in an aisle")
  grace = policy.grace_for(slot.may_be_swapped(policy.overstay, step.at))
  number = state.labels.size() + 1  // No label is ever deleted.
  state.labels.insert(number, Label {
    description,
    floor: aisle.floor,
    aisle: rack.aisle,
    rack: name,
    slot: slot_number,
    grace,
    entered: step,
    labelled_at,
  })

  rack.slots[index].put_label(number, grace, labelled_at)
  state.racks.put(name, rack)
  number
}

pub fn withdraw(edit state: State, number: Int, policy: Policy, step: Step) fails Refusal {
  claim if fails { identical(state, old state) }
  claim succeeds
    == ((old state).labels.row(number) is some(label)
      and is_open(old state, number, label, step.at))
  claim if succeeds {
    state.labels.row(number) is some(label)
      and label.withdrawn == step
      and slot_at(state, label.rack, label.slot)?.stay is some(stay)
      and stay.label is none
  }

  label = state.labels.get(number) else fail Refusal.not_found
  if standing_of(state, number, label, policy, step.at).state is not (:waiting | :due) {
    fail Refusal.wrong_state
  }

  _ = state.racks.update(label.rack, rack => rack.slots[label.slot - 1].take_off_label())
  state.labels.put(number, Label { ..label, withdrawn: step })
}

pub fn remove(edit state: State, number: Int, policy: Policy, step: Step) fails Refusal {
  claim if fails { identical(state, old state) }
  claim succeeds
    == ((old state).labels.row(number) is some(label)
      and is_due(old state, number, label, policy, step.at))
  claim if succeeds {
    state.labels.row(number) is some(label)
      and label.removed == step
      and slot_at(state, label.rack, label.slot) is some(slot)
      and slot.stay is none
  }

  label = state.labels.get(number) else fail Refusal.not_found
  if standing_of(state, number, label, policy, step.at).state is not :due {
    fail Refusal.wrong_state
  }

  _ = state.racks.update(label.rack, rack => rack.slots[label.slot - 1].remove_bicycle())
  state.labels.put(number, Label { ..label, removed: step })
}

pub fn give_back(edit state: State, number: Int, step: Step) fails Refusal {
  claim if fails { identical(state, old state) }
  claim succeeds
    == ((old state).labels.row(number) is some(label)
      and label.removed is not none
      and label.returned is none)
  claim if succeeds { state.labels.row(number)?.returned == step }

  label = state.labels.get(number) else fail Refusal.not_found
  if label.closed_as() != :removed { fail Refusal.wrong_state }
  state.labels.put(number, Label { ..label, returned: step })
}

// The terms of the claims above.
spec fn slot_at(state: State, rack: Str, number: Int) -> Slot? {
  found = try state.racks.row(rack)
  found.slots.get(number - 1)
}

// With a report since it was tied on, it has its stay's time from then, of which all but the stay's
// unconfirmed time is served. Otherwise it has nothing, and waits for the next report.
spec fn has_its_credit(open: OpenLabel, slot: Slot, labelled_at: Moment?) -> Bool {
  stay = slot.stay else return false
  match (labelled_at, slot.signal.heard_at) {
    (some(from), some(to)) if from < to => {
      credit = min(stay.counted_after(from), to - from)
      open.is_counting
        and open.served + open.unconfirmed == credit
        and open.served == max(credit - stay.unconfirmed, 0s)
    }
    else => not open.is_counting and open.served == 0s and open.unconfirmed == 0s
  }
}

// No attendant has closed it, and its stay goes on, or may yet turn out to.
spec fn is_open(state: State, number: Int, label: Label, now: Moment) -> Bool {
  stay = slot_at(state, label.rack, label.slot)?.stay else return false
  label.withdrawn is none
    and label.removed is none
    and label.returned is none
    and stay.label?.number == number
    and not (stay.empty_since is some(since) and now - since >= 25s)
}

spec fn is_due(state: State, number: Int, label: Label, policy: Policy, now: Moment) -> Bool {
  is_open(state, number, label, now)
    and slot_at(state, label.rack, label.slot) is some(slot)
    and slot.is_due(policy.overstay, now)
}
