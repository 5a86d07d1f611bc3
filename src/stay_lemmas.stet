// A late label's credit comes from `Stay.counted_after`. Together these four lemmas say that it's
// the time that came after `at`: it starts at nothing, and follows each change to the count.
//
// The server runs nothing in this file. The lemmas are `pub` so that they're proved all the same.
part of stay

// A Duration stops growing at some 36,000 years, and these proofs stay well short of that.
const ages = 8_766h * 10_000

pub proof fn starts_from_nothing(
  parked_at: Moment,
  measured_at: Moment,
  is_seen: Bool,
  at: Moment,
) {
  claim Stay(parked_at, measured_at, is_seen).counted_after(at) == 0s
}

// A report adds the part of its time that's after `at`. Thinning the marks can only lose some.
pub proof fn report_adds_its_time(stay: Stay, now: Moment, at: Moment) {
  require at >= now - 12h, stay.counted() <= ages

  spec gain = after_report(stay, now).counted() - stay.counted()
  spec exact = if gain > 0s and at >= now - gain {
    max(now - at, 0s)
  } else {
    stay.counted_after(at) + gain
  }

  spec found = after_report(stay, now).counted_after(at)
  claim found <= exact and (found == exact or stay.timeline.is_thinning())
}

// A doubt takes away what's unconfirmed, which is the latest.
pub proof fn doubt_drops_the_latest(stay: Stay, at: Moment) {
  require stay.counted() <= ages
  claim after_doubt(stay).counted_after(at) == max(stay.counted_after(at) - stay.unconfirmed, 0s)
}

pub proof fn test_changes_nothing(stay: Stay, at: Moment) {
  claim after_passed_test(stay).counted_after(at) == stay.counted_after(at)
}

// A claim can't call a method that edits, so these make each change to a copy for the lemmas. They
// aren't `spec fn`s, whose proofs would also have to show that no time in `Stay.see` overflows.
fn after_report(stay: Stay, now: Moment) -> Stay {
  var seen = copy stay
  seen.see(now)
  seen
}

fn after_doubt(stay: Stay) -> Stay {
  var doubted = copy stay
  doubted.doubt()
  doubted
}

fn after_passed_test(stay: Stay) -> Stay {
  var tested = copy stay
  tested.confirm()
  tested
}
