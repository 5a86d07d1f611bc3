// What a controller's report does to a slot.
part of slot

const routine_test_interval = 24h

// One slot's part of a report.
pub data News {
  reading: Reading,
  measured_at: Moment,
  answers: List<Answer> = [],
  around: Surroundings = Surroundings {},
}

pub fn Slot.hear(edit self, news: News, now: Moment) {
  // --- What is recorded ---

  claim @signal == (old @signal).after(news.reading, news.measured_at, now)

  // A finding at a silent sensor is held against its first reading, and no later one.
  claim @last_finding == old @last_finding
  claim @awaits_reading == (old @awaits_reading and news.reading is :unknown)

  // --- Whether the sensor is trusted (rules 5 and 14 of NOTES.md) ---

  // A report only restores a sensor by passing its test, and never one that needs an attendant.
  claim match (old @health).trust {
    :trusted => true
    :doubted(_) =>
      (@health.trust is :trusted) == (passes(old self, news) and not belies(old self, news, now))
    :distrusted(_) | :retired => @health.trust == (old @health).trust
  }

  // A failed test puts it out of use, whatever else the report says.
  claim if fails_test(old self, news.answers) { @health.trust is :distrusted(_) | :retired }

  // A reading that goes against what was just seen takes an attendant.
  claim if belies(old self, news, now) and (old @health).trust is :trusted | :doubted(_) {
    @health.trust == :distrusted(:contradicted)
  }

  // A stuck doubt is remembered until the sensor reads occupied, and meanwhile another takes an
  // attendant.
  claim if (old @health).trust is :trusted | :doubted(_) {
    remembers_stuck(old @health, @health, news.reading)
  }

  // A day-long echo is never trusted, whatever was seen in the slot before this bicycle came.
  claim if is_long_echo(old self, news, now) { @health.trust is not :trusted }

  // No test runs out of time in a silence, which would cost a stay its unconfirmed time.
  claim if is_silent(old self, now)
      and news.answers.is_empty()
      and (old @health).pending is some(test) {
    @health.pending is not none or test.waited >= 10m
  }

  // --- Whether the stay goes on, and is watched (rules 4 and 7) ---

  // Unless the slot has read empty, no gap between reports costs a bicycle anything. Only a doubt
  // does, and never confirmed time.
  claim if (old @stay) is some(was) and was.empty_since is none {
    @stay is some(stay)
      and stay.parked_at == was.parked_at
      and stay.confirmed >= was.confirmed
      and (@health.trust is not :trusted or counted(self) >= counted(old self))
  }

  // A bicycle doesn't inherit the time of one that had left, or lose its own to a blip.
  claim ends_stay_rightly(old self, self, news.reading, news.measured_at)

  // A break lasts until a trusted sensor shows the bicycle. Nothing else restarts the watch.
  claim if @stay is some(stay) { stay.watched_since == watch_after(old self, self, news, now) }

  // --- How much time the stay has (rule 3) ---

  // A stay gains no more than the time since a trusted sensor last showed the bicycle.
  claim counted(self) <= counted(old self) + time_in_view(old self, news, now)

  // It gains all of that time, and a passed test confirms it, unless the sensor is doubted.
  claim if @health.trust is :trusted and (old @stay)?.empty_since is none {
    counted(self) == counted(old self) + time_in_view(old self, news, now)
      and (not passes(old self, news) or confirmed(self) == counted(self))
  }

  claim if @health.trust is :trusted and news.reading is :occupied { @stay?.seen_at == now }

  // A day of unconfirmed time always has a test on its way to confirm it.
  claim if counted(self) - confirmed(self) >= 24h { @health.pending is not none }

  // Time is only confirmed when a sensor that's trusted throughout passes its pending test.
  claim if confirmed(self) > confirmed(old self) {
    (old @health).trust is :trusted and @health.trust is :trusted and passes(old self, news)
  }

  // --- Its label (rule 9) ---

  // A label lasts exactly as long as its stay, and serves that stay's time from its first report.
  claim carries_label(old self, self, news.measured_at)
  claim if (old @stay)?.label is some(was) and @stay?.label is some(label) {
    serves_rightly(was, label, old self, self, news, now)
  }

  // These compare the report with the slot as it was, so they come before any change.
  News { reading, measured_at, answers, around } = news
  is_change = @signal.is_change(reading, now)
  elapsed = @signal.elapsed(now)
  unchecked = @unchecked_stay(reading, measured_at)

  // The finding is compared first, so that a sensor that contradicts it is already distrusted when
  // this report's test results are read. A pass then can't restore it or confirm its time, and a
  // failure is recorded without replacing the fault `contradicted`.
  if @is_contradicted_by(reading, now) { @health.note_contradiction() }
  if reading is not :unknown { @awaits_reading = false }

  // A silence is a break in the stay, and the new signal would hide that there was one.
  if @signal.reading(now) is :unknown and edit @stay is some(stay) { stay.lose_sight() }

  // Even a retired sensor's signal is kept, since a finding that restores it has to agree with it.
  @signal = @signal.after(reading, measured_at, now)
  if @health.trust is :retired { return }

  // The stay gains this report's time before the sensor is judged, so that a pass confirms that
  // time too, and a doubt drops it.
  follow_stay(edit @stay, reading, is_change, measured_at, now)
  @symptoms.observe(@signal, around, is_change, elapsed, measured_at, now)
  if reading is :occupied { @health.note_occupied() }

  // A failed test outranks a new doubt, and both outrank a passed test, which mustn't confirm the
  // time that's now in question.
  @health.note_failures(answers, now)
  if @health.is_trusted() and @symptoms.diagnose(unchecked, around, now) is some(fault) {
    @health.suspect(fault, now)
  } else if @health.follow_test(answers, elapsed, now) and @health.is_trusted() {
    @symptoms.note_passed_test()
    if edit @stay is some(stay) { stay.confirm() }
  }

  // This comes last, so that it covers each of the ways above of losing trust.
  if not @health.is_trusted() {
    @symptoms = Symptoms()
    if edit @stay is some(stay) { stay.doubt() }
  } else if max(@symptoms.quiet, @stay?.unconfirmed else 0s) >= routine_test_interval {
    // A stuck sensor looks just like a slot that nobody uses, or a bicycle that nobody fetches.
    @health.order_routine_test()
  }
}

fn follow_stay(
  edit current: Stay?,
  reading: Reading,
  is_change: Bool,
  measured_at: Moment,
  now: Moment,
) {
  if current is some(stay) and stay.is_ended_by_report(measured_at) { current = none }
  if current is none and reading is :occupied {
    current = Stay(now, measured_at, was_seen_arriving: is_change)
  }

  edit stay = current else return
  match reading {
    :occupied => stay.see(now)
    :empty => stay.see_empty(measured_at)
    :unknown => stay.lose_sight()
  }
}

// The stay that this reading carries on, if it shows a bicycle that was already there.
pub fn Slot.stay_shown(self, reading: Reading, measured_at: Moment) -> Stay? {
  stay = try @stay
  if reading is :occupied and not stay.is_ended_by_report(measured_at) { stay } else { none }
}

// Whether this reading shows a bicycle being parked. The end of a blip doesn't.
pub fn Slot.is_arrival(self, reading: Reading, measured_at: Moment, now: Moment) -> Bool {
  reading is :occupied
    and @signal.is_change(reading, now)
    and @stay_shown(reading, measured_at) is none
}

// A bicycle that an attendant has seen is no echo.
fn Slot.unchecked_stay(self, reading: Reading, measured_at: Moment) -> Stay? {
  stay = try @stay_shown(reading, measured_at)
  was_seen = @last_finding is some(found) and found.saw is :bicycle and found.at >= stay.parked_at
  if was_seen { none } else { stay }
}
