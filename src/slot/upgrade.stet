// How a slot is saved, and how one that an earlier release saved is read.
part of slot

pub Slot is store.Row {
  version = 2

  // Version 1 kept no record of breaks, so a stay counts as having had one up to its sensor's last
  // reading. Unless a trusted sensor showed the bicycle then, the break outlasted that reading.
  fn upgrade(take old: SlotV1) -> Slot {
    SlotV1 { signal, health, stay, last_finding, symptoms } = take old
    var kept = stay
    if edit kept is some(parked) {
      if health.is_trusted() and signal.last is :occupied and signal.heard_at is some(heard_at) {
        // A sensor that's trusted now, and wasn't at that reading, was restored by a finding.
        parked.watch(parked.seen_at else last_finding?.at else heard_at)
      } else {
        parked.lose_sight()
      }
    }

    Slot { signal, health, stay: kept, last_finding, symptoms }
  }
}

// A slot as it was saved before stays had `watched_since`.
type SlotV1 {
  signal: Signal = Signal {},
  health: Health = Health(),
  stay: Stay? = none,
  last_finding: Finding? = none,
  symptoms: Symptoms = Symptoms(),
}
  claim if @stay is some(stay) and @health.trust is not :trusted {
    stay.unconfirmed == 0s and stay.seen_at is none
  }

  claim if @stay?.seen_at is some(at) { @signal.heard_at == at and @signal.last is :occupied }
  claim if @stay?.empty_since is not none { @signal.last is :empty }
  claim if @health.trust is :retired { @stay is none }

pub SlotV1 is store.Row
