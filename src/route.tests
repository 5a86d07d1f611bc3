import ./slot { Sight, Verdict }
import ./support/bench { Bench, bicycle_entry, doubtful_entry }
import ./support/fixtures { time_on }

// Slot 1's bicycle has been watched for 25 hours.
fn watched() -> Bench {
  var bench = Bench.unheard(2)
  bench.report_at("B.", time_on(1, 0))
  bench.keep("B.", until: time_on(2, 1))
  bench
}

test "a bicycle that was watched throughout has no warning" {
  expect watched().entries() == [bicycle_entry(time_on(1, 0), 0, false)]
}

test "the warning after an outage lasts for as long as a bicycle may stay" {
  var bench = watched()
  back_at = time_on(2, 7)
  bench.report_at("B.", back_at)
  expect bench.entries() == [bicycle_entry(back_at, 21_600, true)]

  bench.keep("B.", until: time_on(3, 6, 59, 30))
  bench.now = time_on(3, 6, 59, 59)
  expect bench.entries() == [bicycle_entry(back_at, 21_629, true)]
  bench.report_at("B.", time_on(3, 7))
  expect bench.entries() == [bicycle_entry(back_at, 21_600, false)]
}

test "90 seconds between reports are no break, and 91 are" {
  var prompt = watched(), late = watched()
  prompt.report_at("B.", time_on(2, 1, 1, 30))
  expect prompt.entries() == [bicycle_entry(time_on(1, 0), 0, false)]
  late.report_at("B.", time_on(2, 1, 1, 31))
  expect late.entries() == [bicycle_entry(time_on(2, 1, 1, 31), 91, true)]
}

test "a blip is no break, and a missing reading is" {
  back_at = time_on(2, 1, 0, 35)
  (picture, since, is_warned) = each(("..", time_on(1, 0), false), ("?.", back_at, true))
  var bench = watched()
  bench.report_at(picture, time_on(2, 1, 0, 30))
  bench.report_at("B.", back_at)
  expect bench.entries() == [bicycle_entry(since, 35, is_warned)]
}

test "a break doesn't end until the bicycle shows" {
  var bench = watched()
  bench.report_at("..", time_on(2, 7))
  bench.report_at("B.", time_on(2, 7, 0, 5))
  expect bench.entries() == [bicycle_entry(time_on(2, 7, 0, 5), 21_605, true)]
}

test "a finding that restores a sensor ends its break" {
  var bench = watched()
  bench.keep("B.", until: time_on(3, 0, 0, 30))
  bench.report_at("B.", time_on(3, 0, 1), passed: false)
  expect bench.rack.slots[0].health.trust == :distrusted(:stuck)

  restored_at = time_on(3, 2, 0, 10)
  bench.keep("B.", until: restored_at)
  bench.inspect(0, :bicycle, :working, restored_at)
  expect bench.entries() == [bicycle_entry(restored_at, 93_580, true)]
  bench.report_at("B.", time_on(3, 2, 0, 30))
  expect bench.entries() == [bicycle_entry(restored_at, 93_600, true)]
}

test "the uncounted time is what's left of the whole seconds that a rack's view shows" {
  var bench = Bench.unheard(2)
  bench.report_at("B.", time_on(1, 0))
  bench.keep("B.", until: time_on(2, 0))

  // Of 86,461.2 seconds, 86,430.6 are confirmed and 30.6 aren't.
  for _ in 0..2 { bench.report_at("B.", bench.now + 30_600ms) }
  expect bench.entries() == [bicycle_entry(time_on(1, 0), 86_461 - 86_430 - 30, false)]
}

test "an echo isn't called overdue because an attendant saw an earlier bicycle in its slot" {
  var bench = Bench.unheard(2)
  bench.report_at(".B", time_on(1, 0))
  bench.inspect(1, :bicycle, :working, time_on(1, 0, 0, 10))
  bench.report_at("..", time_on(1, 0, 0, 30))
  bench.report_at("B.", time_on(1, 0, 1))
  bench.report_at("BB", time_on(1, 0, 1, 2))
  bench.keep("BB", until: time_on(2, 1, 1, 2))
  expect bench.entries() == [
    bicycle_entry(time_on(1, 0, 1), 0, false),
    `{"slot":2,"reason":"doubtful","fault":"echoing"}`,
  ]
}

// The rack's one slot read empty, and after 200 seconds of silence its sensor is called working.
fn seen_in_silence(saw: Sight) -> Bench {
  var bench = Bench.unheard(1)
  bench.report_at(".", bench.now)
  bench.inspect(0, saw, :working, bench.now + 200s)
  bench
}

test "a sensor that comes back within 5 minutes is distrusted unless it reads what was seen" {
  (saw, picture, is_wrong) = each(
    (Sight.bicycle, ".", true),
    (Sight.bicycle, "B", false),
    (Sight.empty, "B", true),
    (Sight.empty, ".", false),
  )

  var bench = seen_in_silence(saw)
  (found_at, delay) = (bench.now, each(1s, 300s, 301s))
  if each(false, true) { bench.report_at("?", found_at + 500ms) }
  bench.report_at(picture, found_at + delay)
  if is_wrong and delay != 301s {
    expect bench.trust_in(1) == :distrusted(:contradicted)
    expect bench.spaces() == 0 and bench.entries() == [doubtful_entry(1, :contradicted)]
  } else {
    expect bench.trust_in(1) == :trusted and bench.entries().is_empty()
    expect bench.spaces() == if picture == "." { 1 } else { 0 }
  }
}

// A plain model, which writes down how slot 1's sensor was just before and after all that happens.
// It's sound if it's neither silent nor untrusted.
data Note { at: Moment, is_sound: Bool, shows_bicycle: Bool }
data Diary { bench: Bench, shown: Text = "?", shown_at: Moment, notes: List<Note> = [] }

fn Diary.note(edit self) {
  is_heard = @shown != "?" and @bench.now - @shown_at <= 90s
  is_sound = is_heard and @bench.rack.slots[0].health.trust is :trusted
  @notes.push(Note { at: @bench.now, is_sound, shows_bicycle: @shown == "B" })
}

fn Diary.wait(edit self, gap: Duration) {
  @bench.now += gap
  @note()
}

fn Diary.report(edit self, shown: Str, gap: Duration, passed: Bool = true) {
  @wait(gap)
  @bench.report_at("{shown}?", @bench.now, passed)
  (@shown, @shown_at) = (shown, @bench.now)
  @note()
}

// A report passes any test that's pending, unless its step is `fail_test`.
type Step =
  | report(Gap)
  | no_reading(Gap)
  | blip(Gap)
  | leave
  | flicker
  | fail_test
  | hold(Hold)
  | see_bicycle(Gap)
  | inspect(Sight, Verdict)

table Gap     | length: Duration {
  instant     | 1_300ms
  longest     | 90s
  just_silent | 90_001ms
  outage      | 25h
}

table Hold     | reports: Int {
  almost_a_day | 24h / 90s - 1
  a_day        | 24h / 90s
}

fn Diary.act(edit self, step: Step) {
  match step {
    :report(gap) => @report("B", gap.length)
    :no_reading(gap) => @report("?", gap.length)
    :blip(gap) => @report(".", gap.length)
    :leave => for _ in 0..2 { @report(".", 10s) }
    :flicker => for shown in ".B.B.B".bytes { @report("{Char(shown)}", 1s) }
    :fail_test => @report("B", 1s, passed: false)
    :hold(hold) => for _ in 0..hold.reports { @report("B", 90s) }
    :see_bicycle(gap) => {
      @wait(gap.length)
      @bench.inspect(0, :bicycle, :working, @bench.now)
    }
    :inspect(saw, sensor) => @bench.inspect(0, saw, sensor, @bench.now)
  }

  @note()
}

fn Diary.compare(self) {
  (slot, now) = (@bench.rack.slots[0], @bench.now)
  entry = @bench.entries().first_where(entry => entry.contains("overdue"))
  expect (entry is not none) == slot.is_overdue(24h, now)
  (some(sent), some(stay)) = (entry, slot.stay) else return

  // Nobody is sent to remove a bicycle that was out of view in the last day, without a warning.
  if @notes.any(note => not note.is_sound and now - note.at < 24h) {
    expect sent.contains(`"may_be_swapped":true`)
  }

  unsound = @notes.find_last_where(note => not note.is_sound) else panic("it begins silent")
  back = @notes[unsound + 1..].first_where(note => note.shows_bicycle) else panic("it's overdue")
  since = max(back.at, stay.parked_at)
  counted = stay.confirmed.seconds() + stay.unconfirmed.seconds()
  expect sent == bicycle_entry(since, (now - stay.parked_at).seconds() - counted, now - since < 24h)
}

test "an overdue bicycle has a warning exactly if it was out of view in the last day" (
  steps: List<Step>,
) {
  var diary = Diary { bench: Bench.unheard(2), shown_at: time_on(1, 0) }
  opening: List<Step> = [:hold(:a_day), :report(:longest), :report(:longest)]
  for step in opening { diary.act(step) }
  expect diary.bench.rack.slots[0].is_overdue(24h, diary.bench.now)

  for step in steps {
    diary.act(step)
    diary.compare()
  }
}
