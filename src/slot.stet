// One parking slot, and all the ways that it can change.
import server/store
import ./signal { Reading, Signal }

pub type Slot { pub readonly signal: Signal = Signal {} }
pub Slot is store.Row

pub fn Slot.new() -> Slot { Slot {} }

pub fn Slot.is_free(self, now: Moment) -> Bool { @signal.reading(now) is :empty }

// Takes in this slot's part of a report.
pub fn Slot.hear(edit self, reading: Reading, now: Moment) { @signal = @signal.after(reading, now) }
