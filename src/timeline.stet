// When a stay's counted time was counted, as far back as a label can have been tied on.
//
// The count begins as the bicycle is parked, and keeps pace with the clock except in a gap, such as
// a silence or a blip. So it's enough to mark where each gap ends, and most stays need no marks.
import server/store

// How long before it's entered a label may have been tied on.
pub const longest_delay = 12h

// The count went on from `counted` at this time.
data Mark { at: Moment, counted: Duration }

pub type Timeline { marks: List<Mark> = [] }

pub Timeline is store.Row

pub fn Timeline.new() -> Timeline { Timeline {} }

// Notes that the count goes on from `counted` at the time `at`.
pub fn Timeline.count_from(edit self, at: Moment, counted: Duration, parked_at: Moment) {
  last = @marks.last() else Mark { at: parked_at, counted: 0s }
  is_on_pace = counted - last.counted == at - last.at
  if not is_on_pace { @marks.push(Mark { at, counted }) }
}

// Notes that all but the first `counted` of the time is thrown away.
pub fn Timeline.cut_to(edit self, counted: Duration) {
  for edit mark in @marks { mark.counted = min(mark.counted, counted) }
}

// Drops the marks that no label can need from now on.
pub fn Timeline.forget_old(edit self, now: Moment) {
  if @marks.find_last_where(mark => mark.at <= now - longest_delay) is some(first_needed) {
    @marks.remove_range(0, first_needed)
  }
}

// How much of the stay's `counted` time came after `at`. A gap that an earlier release left
// unmarked is taken to have come after `at` too, so it can only make this smaller.
pub fn Timeline.counted_after(self, at: Moment, counted: Duration, parked_at: Moment) -> Duration {
  (on_pace, next) = match @marks.find_last_where(mark => mark.at <= at) {
    some(i) => (@marks[i].counted + (at - @marks[i].at), i + 1)
    none => (max(at - parked_at, 0s), 0)
  }

  // The count stood still from the start of the next gap.
  counted - min(on_pace, @marks.get(next)?.counted else counted)
}
