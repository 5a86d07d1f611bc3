// One parking slot, and what's always true of it. Only reports, findings and labels change it, and
// each of those has a part in slot/.
part slot/reports, slot/findings, slot/labels, slot/upgrade, slot/terms

import json { Json }
import server/store
import ./health { Answer, Health }
import ./signal { Reading, Signal }
import ./stay { OpenLabel, Stay, differ_only_in_watch }
import ./symptoms { Surroundings, Symptoms }

pub type Slot {
  pub readonly signal: Signal = Signal {},
  pub readonly health: Health = Health(),
  pub readonly stay: Stay? = none,
  pub readonly last_finding: Finding? = none,
  // Whether that finding's outcome was `silent`, and no reading has come since.
  pub readonly awaits_reading: Bool = false,
  symptoms: Symptoms = Symptoms(),
}
  // An untrusted sensor holds no time that a later test could confirm, and adds none.
  claim if @stay is some(stay) and @health.trust is not :trusted {
    stay.unconfirmed == 0s and stay.seen_at is none
  }

  claim if @stay?.seen_at is some(at) { @signal.heard_at == at and @signal.last is :occupied }
  claim if @stay?.empty_since is not none { @signal.last is :empty }
  claim if @health.trust is :retired { @stay is none }

  // A bicycle is watched while a trusted sensor's latest reading shows it, and perhaps in a blip.
  claim if @stay is some(stay) {
    if @health.trust is :trusted and @signal.heard_at is not none {
      stay.watched_since is not none or @signal.last is not :occupied
    } else {
      stay.watched_since is none
    }
  }

pub fn Slot.new() -> Slot {
  claim result.signal.heard_at is none and result.stay is none

  Slot {}
}

pub fn Slot.is_free(self, now: Moment) -> Bool {
  @health.is_trusted() and @signal.reading(now) is :empty
}

pub fn Slot.was_taken_within(self, span: Duration, now: Moment) -> Bool {
  @health.is_trusted()
    and @stay is some(stay)
    and stay.was_seen_arriving
    and (now - stay.parked_at).abs() < span
}

pub fn Slot.is_overdue(self, limit: Duration, now: Moment) -> Bool {
  claim result == (shows_bicycle(self, now) and confirmed(self) >= limit)

  stay = @stay else return false
  @health.is_trusted() and @signal.reading(now) is :occupied and stay.confirmed >= limit
}

// Whether its bicycle has been watched for less than the limit, and so may be a newer one.
pub fn Slot.may_be_swapped(self, limit: Duration, now: Moment) -> Bool {
  not (@stay?.watched_since is some(since) and now - since >= limit)
}

// All that's known of its sensor, for the rules to compare.
pub fn Slot.without_stay(self) -> Slot { Slot { ..self, stay: none } }
