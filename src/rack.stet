// A row of slots with one controller, which reports on all of them at once.
import ./health { Answer }
import ./signal { Reading }
import ./slot { News, Slot }

// How far a report's time may be from the server's, by delay or by a wrong clock.
const max_skew = 15s

pub data Rack {
  aisle: Text,
  position: Int,  // along the aisle
  slots: List<Slot>,
  measured_at: Moment? = none,  // the latest report's time, by the controller's clock
}

// `answers` has the results of self-tests, by the index of their slot.
pub data Report { measured_at: Moment, readings: List<Reading>, answers: Map<Int, Answer> = Map() }
pub type Refusal = wrong_slot_count | not_current

pub fn Rack.new(aisle: Str, position: Int, slot_count: Size) -> Rack {
  Rack { aisle, position, slots: List.filled(slot_count, Slot.new()) }
}

// Returns false for a report that's a repeat or was overtaken, which changes nothing. The
// controller's clock only puts reports in order, and every duration is taken from `now`.
pub fn Rack.hear(edit self, report: Report, now: Moment) -> Bool fails Refusal {
  if report.readings.size != @slots.size { fail Refusal.wrong_slot_count }
  if (report.measured_at - now).abs() > max_skew { fail Refusal.not_current }
  if @has_newer_than(report, now) { return false }

  @measured_at = report.measured_at
  for i in 0..@slots.size {
    @slots[i].hear(News { reading: report.readings[i], answer: report.answers.get(i) }, now)
  }

  true
}

// A saved time that's now in the future is from before the clocks were set back. It mustn't shut
// out every report until they catch up.
fn Rack.has_newer_than(self, report: Report, now: Moment) -> Bool {
  @measured_at is some(latest) and report.measured_at <= latest <= now + max_skew
}
