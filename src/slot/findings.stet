// What an attendant's finding does to a slot.
part of slot

// What an attendant saw at a silent sensor is taken to be still there for this long.
const sight_limit = 5m

pub type Sight = empty | bicycle
pub type Verdict = working | broken
pub data Finding { saw: Sight, sensor: Verdict, by: Text, at: Moment }

pub type Outcome = restored | retired | contradicted | silent

pub Sight is Json
pub Verdict is Json
pub Outcome is Json

// A sensor is only restored if it reads what the attendant sees, whatever they think of it.
pub fn Slot.inspect(edit self, finding: Finding, now: Moment) -> Outcome {
  // A finding adds no time, and doesn't start the count before the next report.
  claim counted(self) <= counted(old self) and confirmed(self) <= confirmed(old self)
  claim @stay?.seen_at is none or @stay?.seen_at == (old @stay)?.seen_at

  // A stay ends if the slot is found empty or its sensor is retired. Any other bicycle keeps its
  // stay, and only loses unconfirmed time, if its sensor is in doubt.
  claim if finding.saw is :empty or finding.sensor is :broken {
    @stay is none
  } else {
    @stay?.parked_at == (old @stay)?.parked_at
      and confirmed(self) == confirmed(old self)
      and (@health.trust is not :trusted or differ_only_in_watch(@stay, old @stay))
  }

  // A stay that goes on keeps its label, which only loses unconfirmed time, and only to a doubt.
  claim if @stay is some(stay) {
    stay.label == (old @stay)?.label.map(was => {
      if @health.trust is :trusted { was } else { OpenLabel { ..was, unconfirmed: 0s } }
    })
  }

  // Silence is no evidence against a sensor, so looking in during an outage costs a bicycle
  // nothing.
  claim if finding.sensor is :working and @signal.reading(now) is :unknown {
    @health == old @health and (finding.saw is :empty or @stay == old @stay)
  }

  // Restoring a sensor ends its stay's break, and any other finding leaves the watch as it was.
  claim if @stay is some(stay) and @health.trust is :trusted {
    stay.watched_since
      == if (old @health).trust is :trusted { (old @stay)?.watched_since } else { some(now) }
  }

  claim (@health.trust is :retired) or finding.sensor is :working
  claim if @health.trust is :trusted and (old @health).trust is not :trusted {
    reads_what_was_seen(self, finding, now)
  }

  // A sensor that's heard, and is called working, is believed exactly if it reads what was seen.
  claim if finding.sensor is :working and @signal.reading(now) is not :unknown {
    (@health.trust is :trusted) == reads_what_was_seen(self, finding, now)
  }

  // A sensor that's restored starts afresh.
  claim if result is :restored { not @health.was_stuck }

  claim @signal == old @signal and @last_finding == finding
  claim @awaits_reading == (finding.sensor is :working and @signal.reading(now) is :unknown)

  outcome = outcome_of(finding.sensor, finding.saw, @signal.reading(now))
  match outcome {
    :restored => {
      @health.overrule(:trusted)
      @symptoms = Symptoms()
      if edit @stay is some(stay) { stay.watch(now) }
    }
    :retired => @health.overrule(:retired)
    // The attendant is there now, so this replaces any earlier fault and calls off the tests. A
    // report that contradicts a finding later does neither (`Health.note_contradiction`).
    :contradicted => if @health.trust is not :retired {
      @health.overrule(:distrusted(:contradicted))
    }
    :silent => {}
  }

  // Nothing watches a retired slot, so a stay there could pass from one bicycle to the next.
  if finding.saw is :empty or outcome is :retired { @stay = none }
  if not @health.is_trusted() and edit @stay is some(stay) { stay.doubt() }
  @last_finding = finding
  @awaits_reading = outcome is :silent
  outcome
}

table outcome_of(verdict: Verdict, saw: Sight, reading: Reading) -> Outcome {
  :broken  | _        | _         => :retired
  :working | _        | :unknown  => :silent
  :working | :empty   | :empty    => :restored
  :working | :bicycle | :occupied => :restored
  :working | _        | _         => :contradicted
}

// Whether this is a silent sensor's first reading since a finding just now, and differs from it.
fn Slot.is_contradicted_by(self, reading: Reading, now: Moment) -> Bool {
  @awaits_reading
    and @last_finding is some(found)
    and now - found.at <= sight_limit
    and outcome_of(:working, found.saw, reading) is :contradicted
}
