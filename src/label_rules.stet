// What one saved change may do to labels, whichever route made it. Like rack_rules.stet, these are
// asked by `State.rules`, and share no logic with the code that they judge.
import ./slot { Slot }
import ./state { State }

// Whether the stay ends because its label's record says that it's removed now.
pub fn is_recorded_removal(was: Slot, slot: Slot, after: State, now: Moment) -> Bool {
  open = was.stay?.label else return false
  slot.stay is none and after.labels.get(open.number)?.removed?.at == now
}
