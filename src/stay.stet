// How long one bicycle has been parked.
//
// A sensor that sticks goes on reporting its bicycle, and is only caught later. So the time that a
// trusted sensor shows is unconfirmed until it next passes a self-test, and is lost if it's doubted
// first. Only confirmed time makes a bicycle overdue.
//
// A stay has a break while its sensor is silent or not trusted. It goes on afterwards, though the
// bicycle may then be another one.
part stay_lemmas

import server/store
import ./signal { is_recent }
import ./timeline { Timeline }

// Nobody can swap two bicycles faster than this, so a shorter empty reading is the sensor's slip.
const shortest_vacancy = 10s

// The label that's on a bicycle, and how much of its grace is served. It's part of the stay, so it
// ends with it, and a report never has to look at the labels' records.
pub data OpenLabel {
  number: Int,
  grace: Duration,
  served: Duration = 0s,       // the part of the stay's confirmed time that came after it
  unconfirmed: Duration = 0s,  // the same for the stay's unconfirmed time
  is_counting: Bool = false,   // whether a report has shown the bicycle since it was labelled
}

pub type Stay {
  pub readonly parked_at: Moment,  // when it was first seen
  pub readonly was_seen_arriving: Bool,
  pub readonly confirmed: Duration = 0s,
  pub readonly unconfirmed: Duration = 0s,
  pub readonly seen_at: Moment? = none,        // the latest report, if a trusted sensor showed it
  pub readonly watched_since: Moment? = none,  // none once a break is known of, until it ends
  pub readonly label: OpenLabel? = none,
  timeline: Timeline = Timeline(),
  // These two are by the controller's clock.
  pub readonly empty_since: Moment? = none,  // set while it may have left
  measured_at: Moment? = none,  // when it was first seen. Earlier releases didn't save this.
}
  claim @confirmed >= 0s and @unconfirmed >= 0s
  claim @timeline.fits(@confirmed + @unconfirmed)
  claim if @label is some(label) {
    0s <= label.served <= @confirmed and 0s <= label.unconfirmed <= @unconfirmed
  }

pub Stay is store.Row

pub fn Stay.new(parked_at: Moment, measured_at: Moment, was_seen_arriving: Bool) -> Stay {
  Stay { parked_at, was_seen_arriving, measured_at }
}

// When its controller saw it arrive, if it did.
pub fn Stay.arrival(self) -> Moment? {
  if @was_seen_arriving { @measured_at else @parked_at } else { none }
}

pub fn Stay.parked_seconds(self, now: Moment) -> Int { (now - @parked_at).seconds() }

fn Stay.counted(self) -> Duration { @confirmed + @unconfirmed }

// How much of its time, confirmed or not, came after `at`, which is within the last 12 hours.
pub fn Stay.counted_after(self, at: Moment) -> Duration {
  @timeline.counted_after(at, @counted(), @parked_at)
}

// Time only adds up between two reports in a row that both show the bicycle, with no silence
// between them. So an outage needs no bookkeeping, even if it's the server's own.
pub fn Stay.see(edit self, now: Moment) {
  in_view = if @seen_at is some(at) and at <= now and is_recent(at, now) { now - at } else { 0s }
  if in_view > 0s { @timeline.count_from(now - in_view, @counted(), @parked_at) }
  @timeline.forget_old(now)
  @unconfirmed += in_view
  if edit @label is some(label) {
    if label.is_counting { label.unconfirmed += in_view }
    label.is_counting = true
  }

  @seen_at = now
  @empty_since = none
  @watch(now)
}

// Ends the break, if there is one.
pub fn Stay.watch(edit self, now: Moment) {
  if @watched_since is none { @watched_since = now }
}

pub fn Stay.lose_sight(edit self) {
  @seen_at = none
  @watched_since = none
}

pub fn Stay.confirm(edit self) {
  @confirmed += @unconfirmed
  @unconfirmed = 0s
  if edit @label is some(label) {
    label.served += label.unconfirmed
    label.unconfirmed = 0s
  }
}

pub fn Stay.doubt(edit self) {
  @unconfirmed = 0s
  if edit @label is some(label) { label.unconfirmed = 0s }
  @timeline.cut_to(@confirmed)
  @lose_sight()
}

pub fn Stay.put_label(edit self, number: Int, grace: Duration) {
  @label = OpenLabel { number, grace }
}

// Gives its label the time from when it was tied on to the latest report, which came after that.
pub fn Stay.credit_label(edit self, labelled_at: Moment, reported_at: Moment) {
  require labelled_at < reported_at

  // More can be counted than lies between the two if the clock was set back.
  credit = min(@counted_after(labelled_at), reported_at - labelled_at)
  edit label = @label else panic("only a label gets credit")

  // The unconfirmed time is the latest.
  label.unconfirmed = min(credit, @unconfirmed)
  label.served = credit - label.unconfirmed
  label.is_counting = true
}

pub fn Stay.take_off_label(edit self) { @label = none }

pub fn Stay.see_empty(edit self, measured_at: Moment) {
  @seen_at = none
  if @empty_since is none { @empty_since = measured_at }
}

// Whether a report with this time ends the stay, because the slot may have been empty long enough
// for another bicycle to take it. That bicycle mustn't inherit this one's time, so it's also true
// of a time before the empty reading, from a clock that was set back.
pub fn Stay.is_ended_by_report(self, measured_at: Moment) -> Bool {
  @empty_since is some(since) and not (0s <= measured_at - since < shortest_vacancy)
}

// Whether every report with this time or a later one would end the stay. So unlike the above, it's
// false of a time before the empty reading, since a later report could still show a mere blip.
pub fn Stay.is_too_late_to_resume(self, measured_at: Moment) -> Bool {
  @empty_since is some(since) and measured_at - since >= shortest_vacancy
}

pub fn Stay.without_label(self) -> Stay { Stay { ..self, label: none } }

pub spec fn differ_only_in_watch(a: Stay?, b: Stay?) -> Bool {
  (some(one), some(other)) = (a, b) else return a == b
  one == Stay { ..other, watched_since: one.watched_since }
}
