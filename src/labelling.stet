// What attendants can do with labels, and what state each is in.
import ./label { Label, LabelState, Step }
import ./policy { Policy }
import ./rack { open_label }
import ./state { SlotNumber, State }

pub type Refusal = not_found | already_labelled | not_overdue | wrong_state

// `served` is set while the label is open.
pub data Standing { state: LabelState, served: Duration? = none }

pub fn standing_of(
  state: State,
  number: Int,
  label: Label,
  policy: Policy,
  now: Moment,
) -> Standing {
  if label.closed_as() is some(closed) { return Standing { state: closed } }

  lapsed = Standing { state: :lapsed }
  index = label.slot - 1
  state.racks.read(label.rack, rack => {
    // The rack may be a new one of the same name, with fewer slots.
    slot = rack.slots.get(index) else return lapsed
    open = open_label(slot, now) else return lapsed
    if open.number != number { return lapsed }
    is_due = slot.is_due(policy.overstay, now)
    Standing { state: if is_due { :due } else { :waiting }, served: open.served }
  }) else lapsed
}

// Returns the new label's number.
pub fn put_on(
  edit state: State,
  name: Str,
  slot_number: SlotNumber,
  description: Str,
  policy: Policy,
  step: Step,
) -> Int fails Refusal {
  var rack = state.racks.get(name) else fail Refusal.not_found
  index = slot_number - 1
  slot = rack.slots.get(index) else fail Refusal.not_found
  if open_label(slot, step.at) is not none { fail Refusal.already_labelled }
  if not slot.is_overdue(policy.overstay, step.at) { fail Refusal.not_overdue }

  aisle = state.aisles.get(rack.aisle) else panic("a rack is in an aisle")
  grace = policy.grace_for(slot.may_be_swapped(policy.overstay, step.at))
  number = state.labels.size() + 1  // No label is ever deleted.
  state.labels.insert(number, Label {
    description,
    floor: aisle.floor,
    aisle: rack.aisle,
    rack: name,
    slot: slot_number,
    grace,
    labelled: step,
  })

  rack.slots[index].put_label(number, grace)
  state.racks.put(name, rack)
  number
}

pub fn withdraw(edit state: State, number: Int, policy: Policy, step: Step) fails Refusal {
  label = state.labels.get(number) else fail Refusal.not_found
  if standing_of(state, number, label, policy, step.at).state is not (:waiting | :due) {
    fail Refusal.wrong_state
  }

  _ = state.racks.update(label.rack, rack => rack.slots[label.slot - 1].take_off_label())
  state.labels.put(number, Label { ..label, withdrawn: step })
}

pub fn remove(edit state: State, number: Int, policy: Policy, step: Step) fails Refusal {
  label = state.labels.get(number) else fail Refusal.not_found
  if standing_of(state, number, label, policy, step.at).state is not :due {
    fail Refusal.wrong_state
  }

  _ = state.racks.update(label.rack, rack => rack.slots[label.slot - 1].remove_bicycle())
  state.labels.put(number, Label { ..label, removed: step })
}

pub fn give_back(edit state: State, number: Int, step: Step) fails Refusal {
  label = state.labels.get(number) else fail Refusal.not_found
  if label.closed_as() != :removed { fail Refusal.wrong_state }
  state.labels.put(number, Label { ..label, returned: step })
}
