// The evidence against a trusted sensor. It starts afresh after each doubt.
import server/store
import ./health { Fault }

const flicker_changes = 6
const flicker_window = 5m

pub type Symptoms {
  recent_changes: List<Moment> = [],
  // how long it has been heard since it changed or passed a test
  pub readonly quiet: Duration = 0s,
}

pub Symptoms is store.Row

pub fn Symptoms.new() -> Symptoms { Symptoms {} }

pub fn Symptoms.note_passed_test(edit self) { @quiet = 0s }

// Takes in one report, and returns the fault that the evidence now points to.
pub fn Symptoms.observe(edit self, is_change: Bool, elapsed: Duration, now: Moment) -> Fault? {
  @quiet = if is_change { 0s } else { @quiet + elapsed }
  @recent_changes.retain(at => 0s <= now - at <= flicker_window)
  if is_change { @recent_changes.push(now) }
  if @recent_changes.size >= flicker_changes { :flickering } else { none }
}
