// The terms of a slot's claims. They're worded apart from the code, and never run.
part of slot

spec fn confirmed(slot: Slot) -> Duration { slot.stay?.confirmed else 0s }
spec fn counted(slot: Slot) -> Duration { confirmed(slot) + (slot.stay?.unconfirmed else 0s) }

spec fn time_in_view(slot: Slot, news: News, now: Moment) -> Duration {
  seen_at = slot.stay?.seen_at else return 0s
  is_in_view =
    slot.health.trust is :trusted and news.reading is :occupied and 0s <= now - seen_at <= 90s
  if is_in_view { now - seen_at } else { 0s }
}

// A stay outlasts less than 10 seconds from its first empty reading. After more, none of its time
// is left for the next bicycle.
pub spec fn ends_stay_rightly(
  was: Slot,
  slot: Slot,
  reading: Reading,
  measured_at: Moment,
) -> Bool {
  before = was.stay else return true
  if before.empty_since is some(since) and not (0s <= measured_at - since < 10s) {
    return counted(slot) == 0s
  }

  stay = slot.stay else return false
  stay.parked_at == before.parked_at and stay.confirmed >= before.confirmed and match reading {
    :occupied => stay.empty_since is none
    :empty => stay.empty_since == (before.empty_since else measured_at)
    :unknown => stay.empty_since == before.empty_since
  }
}

pub spec fn carries_label(was: Slot, slot: Slot, measured_at: Moment) -> Bool {
  has_left = was.stay?.empty_since is some(since) and not (0s <= measured_at - since < 10s)
  if has_left { return slot.stay?.label is none }
  slot.stay?.label?.number == was.stay?.label?.number
    and slot.stay?.label?.grace == was.stay?.label?.grace
}

spec fn serves_rightly(
  before: OpenLabel,
  label: OpenLabel,
  was: Slot,
  slot: Slot,
  news: News,
  now: Moment,
) -> Bool {
  unconfirmed = before.unconfirmed
    + if before.is_counting { time_in_view(was, news, now) } else { 0s }
  label.is_counting == (before.is_counting or news.reading is :occupied)
    and if slot.health.trust is not :trusted {
      label.served == before.served and label.unconfirmed == 0s
    } else if passes(was, news) {
      label.served == before.served + unconfirmed and label.unconfirmed == 0s
    } else {
      label.served == before.served and label.unconfirmed == unconfirmed
    }
}

// Since when a stay has been watched after a report, or none if it's in a break.
spec fn watch_after(was: Slot, slot: Slot, news: News, now: Moment) -> Moment? {
  if slot.health.trust is not :trusted or news.reading is :unknown { return none }
  if was.stay is some(before)
      and before.watched_since is some(since)
      and not before.is_ended_by_report(news.measured_at)
      and was.health.trust is :trusted
      and was.signal.reading(now) is not :unknown {
    return since
  }

  if news.reading is :occupied { now } else { none }
}

// Whether a trusted sensor still shows a bicycle that came a day ago, within 5 seconds after a
// neighbor's, and the latest finding is from before it came.
spec fn is_long_echo(slot: Slot, news: News, now: Moment) -> Bool {
  stay = slot.stay else return false
  arrival = stay.arrival() else return false
  slot.health.trust is :trusted
    and news.reading is :occupied
    and not stay.is_ended_by_report(news.measured_at)
    and now - stay.parked_at >= 24h
    and not (slot.last_finding is some(found) and found.at >= stay.parked_at)
    and any side in 0..2 {
      news.around.neighbors[side]?.stay is some(other)
        and other.arrival() is some(first)
        and 0s <= arrival - first <= 5s
    }
}

// Whether the first reading after a finding at a silent sensor comes within 5 minutes, and differs.
spec fn belies(slot: Slot, news: News, now: Moment) -> Bool {
  found = slot.last_finding else return false
  slot.awaits_reading
    and now - found.at <= 5m
    and news.reading == if found.saw is :empty { Reading.occupied } else { Reading.empty }
}

spec fn remembers_stuck(was: Health, health: Health, reading: Reading) -> Bool {
  if was.trust is :trusted and health.trust == :doubted(:stuck) {
    return not was.was_stuck and health.was_stuck
  }

  health.trust is :distrusted(_) or health.was_stuck == (was.was_stuck and reading is not :occupied)
}

spec fn is_silent(slot: Slot, now: Moment) -> Bool {
  not (slot.signal.heard_at is some(at) and now - at <= 90s)
}

spec fn shows_bicycle(slot: Slot, now: Moment) -> Bool {
  slot.stay is not none and slot.health.trust is :trusted and slot.signal.reading(now) is :occupied
}

spec fn passes(slot: Slot, news: News) -> Bool {
  passes_pending_test(slot, news.answers) and not fails_test(slot, news.answers)
}

pub spec fn passes_pending_test(slot: Slot, answers: [Answer]) -> Bool {
  any answer in answers {
    answer.passed and slot.health.pending?.number == answer.number
  }
}

// Any test that was ordered since an attendant's last word counts, and a pending one always was.
pub spec fn fails_test(slot: Slot, answers: [Answer]) -> Bool {
  any answer in answers {
    not answer.passed and slot.health.tests_overruled < answer.number <= slot.health.tests_ordered
  }
}

spec fn reads_what_was_seen(slot: Slot, finding: Finding, now: Moment) -> Bool {
  slot.signal.reading(now) == if finding.saw is :empty { Reading.empty } else { Reading.occupied }
}
