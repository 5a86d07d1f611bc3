// One parking slot, and all the ways that it can change.
import server/store
import ./signal { Reading, Signal }
import ./stay { Stay }

pub type Slot { pub readonly signal: Signal = Signal {}, pub readonly stay: Stay? = none }
pub Slot is store.Row

pub fn Slot.new() -> Slot { Slot {} }

pub fn Slot.is_free(self, now: Moment) -> Bool { @signal.reading(now) is :empty }

pub fn Slot.was_taken_within(self, span: Duration, now: Moment) -> Bool {
  @stay is some(stay) and stay.was_seen_arriving and (now - stay.parked_at).abs() < span
}

// Takes in this slot's part of a report.
pub fn Slot.hear(edit self, reading: Reading, now: Moment) {
  is_change = @signal.is_change(reading, now)
  @signal = @signal.after(reading, now)
  @follow_stay(reading, is_change, now)
}

fn Slot.follow_stay(edit self, reading: Reading, is_change: Bool, now: Moment) {
  if @stay is some(stay) and stay.has_ended(now) { @stay = none }
  if @stay is none and reading is :occupied { @stay = Stay(now, was_seen_arriving: is_change) }

  edit stay = @stay else return
  match reading {
    :occupied => stay.see(now)
    :empty => stay.see_empty(now)
    :unknown => stay.lose_sight()
  }
}
