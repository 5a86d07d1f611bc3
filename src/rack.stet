// A row of slots with one controller, which reports on all of them at once.
import ./health { Answer }
import ./rack_rules {
  counts_only_trusted_time, hides_no_break, keeps_stay, serves_only_trusted_time,
  waits_for_attendant,
}
import ./signal { Reading }
import ./slot { News, Slot, carries_label, ends_stay_rightly, fails_test, passes_pending_test }
import ./stay { OpenLabel }
import ./symptoms { Neighbor, Surroundings }

// How far a report's time may be from the server's, by delay or by a wrong clock.
const max_skew = 15s

const last_few_slots = 3

pub data Rack {
  aisle: Text,
  position: Int,  // along the aisle
  slots: List<Slot>,
  measured_at: Moment? = none,  // the latest report's time, by the controller's clock
}

// `answers` has the results of self-tests, by the index of their slot.
pub data Report {
  measured_at: Moment,
  readings: List<Reading>,
  answers: Map<Int, List<Answer>> = Map(),
}

pub type Refusal = wrong_slot_count | not_current

pub fn Rack.new(aisle: Str, position: Int, slot_count: Size) -> Rack {
  Rack { aisle, position, slots: List.filled(slot_count, Slot.new()) }
}

// Returns false for a report that's a repeat or was overtaken, which changes nothing.
//
// Reports take different times to get here, so the controller's clock says how far apart two
// changes were. Silence and a bicycle's counted time are taken from `now`.
pub fn Rack.hear(edit self, report: Report, now: Moment) -> Bool fails Refusal {
  claim if succeeds and result {
    @slots.size == report.readings.size and every i in 0..@slots.size {
      @slots[i].signal == (old @slots)[i].signal.after(report.readings[i], report.measured_at, now)
    }
  } else {
    self == old self
  }

  // These carry a slot's claims over to the rules about saved racks.
  claim every i in 0..@slots.size {
    waits_for_attendant((old @slots)[i], @slots[i], now)
      and keeps_stay((old @slots)[i], @slots[i], now)
      and counts_only_trusted_time((old @slots)[i], @slots[i], now)
      and hides_no_break((old @slots)[i], @slots[i], now)
      and serves_only_trusted_time((old @slots)[i], @slots[i], now)
  }

  // A self-test's result only helps the slot that it was sent for.
  claim every i in 0..@slots.size {
    if gains_from_test((old @slots)[i], @slots[i]) {
      report.answers.get(i) is some(answers) and passes_pending_test((old @slots)[i], answers)
    }
  }

  // A sensor that fails a test is out of use, whatever else the report says.
  claim if succeeds and result {
    every i in 0..@slots.size {
      if report.answers.get(i) is some(answers) and fails_test((old @slots)[i], answers) {
        @slots[i].health.trust is :distrusted(_) | :retired
      }
    }
  }

  // The controller's times tell a blip from a new bicycle, however late its reports come.
  claim if succeeds and result {
    every i in 0..@slots.size {
      ends_stay_rightly((old @slots)[i], @slots[i], report.readings[i], report.measured_at)
        and carries_label((old @slots)[i], @slots[i], report.measured_at)
    }
  }

  if report.readings.size != @slots.size { fail Refusal.wrong_slot_count }
  if (report.measured_at - now).abs() > max_skew { fail Refusal.not_current }
  if @has_newer_than(report, now) { return false }

  @measured_at = report.measured_at
  for i, around in @surroundings(report, now) {
    (reading, answers) = (report.readings[i], report.answers.get(i) else [])
    @slots[i].hear(News { reading, measured_at: report.measured_at, answers, around }, now)
  }

  true
}

// What each slot has around it once these readings are in. It's worked out before any slot hears
// them, so that left and right are treated alike.
fn Rack.surroundings(self, report: Report, now: Moment) -> List<Surroundings> {
  Report { measured_at, readings, .. } = report
  var row = List<Neighbor?>(), has_arrival = false, empty_count = 0
  for i, slot in @slots {
    if not slot.health.is_trusted() {
      row.push(none)
      continue
    }

    reading = readings[i]
    row.push(Neighbor {
      signal: slot.signal.after(reading, measured_at, now),
      stay: slot.stay_shown(reading, measured_at),
    })

    if slot.is_arrival(reading, measured_at, now) { has_arrival = true }
    if reading is :empty { empty_count += 1 }
  }

  is_filling_up = has_arrival and empty_count <= last_few_slots
  List.filled_by(row.size, i => {
    Surroundings { neighbors: [row.get(i - 1) else none, row.get(i + 1) else none], is_filling_up }
  })
}

// A saved time that's now in the future is from before the clocks were set back. It mustn't shut
// out every report until they catch up.
fn Rack.has_newer_than(self, report: Report, now: Moment) -> Bool {
  @measured_at is some(latest) and report.measured_at <= latest <= now + max_skew
}

// An ended stay is only dropped by the next report, which may never come. So its label lapses as
// soon as a report that carried the stay on would be too late to accept.
pub fn open_label(slot: Slot, now: Moment) -> OpenLabel? {
  stay = try slot.stay
  if stay.is_too_late_to_resume(now - max_skew) { none } else { stay.label }
}

spec fn gains_from_test(was: Slot, slot: Slot) -> Bool {
  (was.health.trust is not :trusted and slot.health.trust is :trusted)
    or (slot.stay?.confirmed else 0s) > (was.stay?.confirmed else 0s)
}
