// When a stay's counted time was counted, as far back as a label can have been tied on.
//
// The count begins as the bicycle is parked, and keeps pace with the clock except in a gap, such as
// a silence or a blip. So it's enough to mark where each gap ends, and most stays need no marks.
import server/store

// How long before it's entered a label may have been tied on.
pub const longest_delay = 12h

// Every report saves its rack's marks, so a controller that chatters would hold up all the others.
// Past this many, which is more than reports 30 s apart can make, marks are thinned out.
const plenty_of_marks = 500
const thinned_spacing = 1m

// The count went on from `counted` at this time.
data Mark { at: Moment, counted: Duration }

// What the count would be at `time`, if no gap came first.
fn Mark.pace(self, time: Moment) -> Duration { @counted + (time - @at) }

pub type Timeline { marks: List<Mark> = [] }
  claim every i in 1..@marks.size { @marks[i - 1].counted <= @marks[i].counted }

pub Timeline is store.Row

pub fn Timeline.new() -> Timeline { Timeline {} }

// Whether it can be the timeline of a stay that has counted this much.
pub fn Timeline.fits(self, counted: Duration) -> Bool {
  counted >= 0s and @marks.all(mark => 0s <= mark.counted <= counted)
}

pub spec fn Timeline.is_thinning(self) -> Bool { @marks.size >= plenty_of_marks }

// Notes that the count goes on from `counted` at the time `at`.
pub fn Timeline.count_from(edit self, at: Moment, counted: Duration, parked_at: Moment) {
  proved require @fits(counted)
  claim @fits(counted)

  last = @marks.last() else Mark { at: parked_at, counted: 0s }
  if counted == last.pace(at) { return }
  if @can_spare_last(at) { _ = @marks.pop() }
  @marks.push(Mark { at, counted })
}

// Without its mark, a gap is taken to have come just before the next one. That gives a label less
// credit if it was tied on in between. A mark for a clock that was set back would give it more.
fn Timeline.can_spare_last(self, next_at: Moment) -> Bool {
  if @marks.size < plenty_of_marks { return false }
  (before, last) = (@marks[@marks.size - 2], @marks[@marks.size - 1])
  next_at - before.at <= thinned_spacing and last.counted <= before.pace(last.at)
}

// Notes that all but the first `counted` of the time is thrown away.
pub fn Timeline.cut_to(edit self, counted: Duration) {
  claim @marks == (old @marks).map(mark => Mark { ..mark, counted: min(mark.counted, counted) })

  for edit mark in @marks { mark.counted = min(mark.counted, counted) }
}

// Drops the marks that no label can need from now on.
pub fn Timeline.forget_old(edit self, now: Moment) {
  if @marks.find_last_where(mark => mark.at <= now - longest_delay) is some(first_needed) {
    @marks.remove_range(0, first_needed)
  }
}

// How much of the stay's `counted` time came after `at`. A gap that an earlier release left
// unmarked is taken to have come after `at` too, so it can only make this smaller.
pub fn Timeline.counted_after(self, at: Moment, counted: Duration, parked_at: Moment) -> Duration {
  claim if @fits(counted) { 0s <= result <= counted }

  (on_pace, next) = match @marks.find_last_where(mark => mark.at <= at) {
    some(i) => (@marks[i].pace(at), i + 1)
    none => (max(at - parked_at, 0s), 0)
  }

  // The count stood still from the start of the next gap.
  counted - min(on_pace, @marks.get(next)?.counted else counted)
}
