// What labelling a bicycle, withdrawing its label and removing it do to a slot.
part of slot

// Whether its bicycle may be removed now.
pub fn Slot.is_due(self, limit: Duration, now: Moment) -> Bool {
  claim result
    == (shows_bicycle(self, now)
      and confirmed(self) >= limit
      and @stay?.label is some(label)
      and label.served >= label.grace)

  @stay?.label is some(label) and label.served >= label.grace and @is_overdue(limit, now)
}

pub fn Slot.put_label(edit self, number: Int, grace: Duration, labelled_at: Moment? = none) {
  edit stay = @stay else panic("only a bicycle is labelled")
  stay.put_label(number, grace)
  if (labelled_at, @signal.heard_at) is (some(at), some(reported_at)) and at < reported_at {
    stay.credit_label(at, reported_at)
  }
}

pub fn Slot.take_off_label(edit self) {
  if edit @stay is some(stay) { stay.take_off_label() }
}

// The signal is left as it is. So the slot isn't free until it reads empty, and if it goes on
// reading occupied, that's no arrival.
pub fn Slot.remove_bicycle(edit self) { @stay = none }
