import random
import ./health { Trust }
import ./slot { Finding, Verdict }
import ./support/bench { Bench }
import ./support/fixtures { noon, picture_of, saved_row }

fn report_of(reading: Reading, measured_at: Moment) -> Report {
  Report { measured_at, readings: [reading] }
}

test "a repeated or overtaken report changes nothing" {
  var rack = Rack("a", 0, 1)
  expect rack.hear(report_of(:occupied, noon), noon)
  before = copy rack
  expect not rack.hear(report_of(:empty, noon - each(0s, 1ms, 10s)), noon + 1s)
  expect rack == before
}

test "a report that's delayed, from the future or of the wrong size is refused" {
  var rack = Rack("a", 0, 1)
  expect rack.hear(report_of(:empty, noon + each(-16s, 16s, 100_000h)), noon) fails :not_current
  expect rack.hear(Report { measured_at: noon, readings: [] }, noon) fails :wrong_slot_count
  expect rack == Rack("a", 0, 1)
}

test "reports are still heard after the clocks are set back" {
  var rack = Rack("a", 0, 1)
  expect rack.hear(report_of(:empty, noon), noon)
  expect rack.hear(report_of(:occupied, noon - 1h), noon - 1h)
}

const echoing = Trust.distrusted(:echoing)

test "a sensor that follows its neighbor four times is an echo, though it passes its test" {
  (leader, follower) = each((0, 1), (1, 0))
  (comes, goes) = if leader == 0 { ("B.", ".B") } else { (".B", "B.") }
  var bench = Bench("..")
  for _ in 0..2 {
    expect bench.trust() == [:trusted, :trusted]
    bench.report(comes)
    bench.report("BB", after: 5s)
    bench.report(goes)
    bench.report("..", after: 1s)
  }

  bench.report("..")
  expect bench.trust()[leader] == :trusted and bench.trust()[follower] == echoing
  expect bench.rack.slots[follower].health.last_result == :passed
}

test "two sensors that change in the same reports are both distrusted" {
  var bench = Bench("...")
  bench.play(["BB.", "..."], times: 2)
  expect bench.trust() == [echoing, echoing, :trusted]
}

test "people who arrive together and leave apart aren't echoes, nor are slots that aren't neighbors" {
  var bench = Bench("...")
  bench.play(["BB.", ".B.", "..."], times: 5)
  bench.play(["B.B", "..."], times: 5)
  expect bench.trust() == [:trusted, :trusted, :trusted]
}

test "changes that outages have bunched together aren't echoes" {
  var bench = Bench("..")
  for _ in 0..5 {
    bench.report("BB", after: 1h)
    bench.report("..", after: 1h)
  }

  expect bench.trust() == [:trusted, :trusted]
}

test "the echo of an abandoned bicycle gathers no time, and the bicycle does" {
  var bench = Bench("..")
  bench.report("B.")
  bench.report("BB", after: 1s)
  bench.play(["BB"], times: 25h / 90s)
  expect bench.trust() == [:trusted, echoing]
  expect bench.rack.slots.map(slot => slot.is_overdue(24h, bench.now)) == [true, false]
  expect bench.rack.slots[1].stay?.confirmed == 0s
}

test "a blip doesn't hide the echo of an abandoned bicycle" {
  var bench = Bench("..")
  bench.report("B.")
  bench.report("BB", after: 1s)
  bench.blip(each(".B", "B."), "BB")
  bench.play(["BB"], times: 25h / 90s)
  expect bench.trust() == [:trusted, echoing] and bench.rack.slots[1].stay?.confirmed == 0s
}

test "bicycles that came apart aren't echoes for sharing one blip" {
  var bench = Bench("..")
  bench.play(["B.", "BB"])
  bench.blip("..", "BB")
  bench.play(["BB"], times: 25h / 90s)
  expect bench.trust() == [:trusted, :trusted]
}

test "an empty slot isn't passed over by a neighbor's blips" {
  var bench = Bench("B.")
  for _ in 0..20 {
    bench.report("B.")
    bench.blip("..", "B.")
  }

  expect bench.trust() == [:trusted, :trusted]
}

test "an empty slot that twenty people pass over in a crowded rack is doubted" {
  var bench = Bench("....")
  bench.play(["B...", "...."], times: 19)
  expect bench.trust()[3] == :trusted
  bench.report("B...")
  expect bench.trust()[0] == :trusted and bench.trust()[3] == :doubted(:stuck)
}

test "an unpopular slot isn't doubted while its rack has plenty of room" {
  var bench = Bench(".....")
  bench.play(["B....", "....."], times: 50)
  expect bench.trust().all(trust => trust == :trusted)
}

// How many seconds the right slot's bicycle comes after the left's.
type Lag = Int where -8 <= it <= 8
type Hour = Int where 0 <= it <= 23
data Blip { hour: Hour, is_left: Bool }

// A second shared blip would make four changes in a row, which is an echo in its own right.
test "whether a long stay is an echo depends on how it began, whatever blips come after" (
  lag: Lag,
  lone_blips: List<Blip>,
  shared_blip: Hour?,
) {
  var bench = Bench("..")
  if lag != 0 {
    bench.report(if lag > 0 { "B." } else { ".B" })
  }

  bench.report("BB", after: 1s * max(lag.abs(), 1))
  for hour in 0..25 {
    if lone_blips.first_where(blip => blip.hour == hour) is some(blip) {
      bench.blip(if blip.is_left { ".B" } else { "B." }, "BB")
    }

    if shared_blip == hour { bench.blip("..", "BB") }
    bench.play(["BB"], times: 1h / 90s)
  }

  for i, is_echo in [-5 <= lag <= 0, 0 <= lag <= 5] {
    expect bench.trust()[i] == if is_echo { echoing } else { :trusted }
    expect (bench.rack.slots[i].stay?.confirmed == 0s) == is_echo
  }
}

type Seconds = Int where 1 <= it <= 9

test "an empty slot is stuck at the twentieth arrival, whatever blips come between" (
  blips: [Seconds?; 20],
) {
  var bench = Bench("B.")
  for blip in blips {
    if blip is some(seconds) {
      bench.play(["B.", ".."])
      bench.report("B.", after: 1s * seconds)
    }

    expect bench.trust() == [:trusted, :trusted]
    bench.play(["B.", ".."])
    bench.report("B.", after: 10s)
  }

  expect bench.trust() == [:trusted, :doubted(:stuck)]
}

// What can happen to the right slot, whose sensor reads empty unless it `shows_bicycle`.
type Arrivals = Int where 1 <= it <= 20
type Days = Int where 1 <= it <= 400

type Event =
  | crowd(Arrivals)
  | pause(Days)
  | shows_bicycle(after_silence: Bool)
  | no_reading
  | visit(is_silent: Bool)

// A plain model of the stuck rule, written from NOTES.md.
data Suspect {
  bench: Bench,
  passed_over: Int = 0,
  has_been_stuck: Bool = false,
  cleared_at: Moment? = none,
  needs_attendant: Bool = false,
}

fn Suspect.pass_over(edit self) {
  @bench.play(["..", "B."])
  if @needs_attendant { return }

  @passed_over += 1
  if @passed_over < 20 { return }

  @needs_attendant = @has_been_stuck or (@cleared_at is some(at) and @bench.now - at < 168h)
  expect @bench.trust()[1] == if @needs_attendant { :distrusted(:stuck) } else { :doubted(:stuck) }
  @bench.report("B.")
  (@passed_over, @has_been_stuck, @cleared_at) = (0, true, @bench.now)
}

fn Suspect.undergo(edit self, event: Event) {
  match event {
    :crowd(arrivals) => for _ in 0..arrivals { @pass_over() }
    :pause(days) => @bench.report("B.", after: 24h * days)
    :shows_bicycle(after_silence) => {
      @bench.report("BB", after: if after_silence { 1h } else { 90s })
      @bench.report("B.")
      (@passed_over, @has_been_stuck) = (0, false)
    }
    :no_reading => @bench.play(["B?", "B."])
    :visit(is_silent) => {
      if is_silent { @bench.now += 1h }
      finding = Finding { saw: :empty, sensor: :working, by: "ann", at: @bench.now }
      _ = @bench.rack.slots[1].inspect(finding, @bench.now)
      @bench.report("B.")
      if not is_silent { self = Suspect { bench: @bench } }
    }
  }

  expect @bench.trust() == [:trusted, if @needs_attendant { :distrusted(:stuck) } else { :trusted }]
}

test "whenever its doubts come, a sensor that stays stuck is only cleared by a self-test once" (
  events: List<Event>,
) {
  var suspect = Suspect { bench: Bench("B.") }
  doubt: List<Event> = [:crowd(20)]
  for event in doubt + events + doubt { suspect.undergo(event) }
}

// A rack as it was saved before stuck doubts were remembered, 63 minutes after noon. It shows "B.",
// and a self-test has just cleared the right slot's stuck doubt.
const saved_rack = """
  844905f91945ddd8f441611e00b9e60918650600a206000072079f2f843d17861bd80283c8318341f8bb1e806e89
  041865061e00b9e609186506c085fd843116e881de9622d842000000eb0380d9cef91765060000242cff17650600
  806e8904186506001b804a5d05e086a60fce721ea164aca8bb83e6e000c035f100e0e08af919ae57dd692b6c8d97
  b0ad00c1d1dc6ae111fb1e806e890418650600815fe1601e806e8904186506011e00b9e609186506e01e806e8904
  186506e01b804a5d050283c8318341f8bbe01e00b9e609186506c049a6843116e881de9622d8420000004000e086
  a60fce721ea164aca8bb83e6c0a5e601c035f1001e00b9e609186506e0e0
  """

test "a rack that an earlier release saved is kept, and its doubt only counts for a week" {
  rack = saved_row<Rack>(saved_rack)
  expect rack.slots[0].stay?.parked_at == noon + 61m + 30s
    and rack.slots[0].stay?.unconfirmed == 90s

  var suspect = Suspect { bench: Bench { rack, now: noon + 63m }, cleared_at: noon + 63m }
  days = each(6, 7)
  suspect.undergo(:pause(days))
  suspect.undergo(:crowd(20))
  expect suspect.needs_attendant == (days == 6)
}

// One report for a rack of 6.
data Frame { shown: [Reading; 6], gap: Gap }

test "what a sensor reads while it isn't trusted makes no difference to any other slot" (
  verdicts: [Verdict?; 6],
  frames: List<Frame>,
) {
  var bench = Bench("......")
  for i, verdict in verdicts {
    finding = Finding { saw: :bicycle, sensor: verdict else continue, by: "ann", at: bench.now }
    _ = bench.rack.slots[i].inspect(finding, bench.now)
  }

  for frame in frames {
    is_trusted = bench.rack.slots.map(slot => slot.health.is_trusted())
    heeded = List.filled_by(6, i => if is_trusted[i] { frame.shown[i] } else { Reading.unknown })
    var muted = copy bench
    muted.report(picture_of(heeded), after: 1s * frame.gap)
    bench.report(picture_of(frame.shown), after: 1s * frame.gap)
    for i in 0..6 {
      if is_trusted[i] { expect bench.rack.slots[i] == muted.rack.slots[i] }
    }
  }
}

test "a bicycle that an attendant has seen is no echo, however it came" {
  var bench = Bench("..")
  bench.report("BB")
  bench.play(["BB"], times: each(1h, 25h) / 90s)
  finding = Finding { saw: :bicycle, sensor: :working, by: "ann", at: bench.now }
  expect bench.rack.slots[0].inspect(finding, bench.now) == :restored
  expect bench.rack.slots[1].inspect(finding, bench.now) == :restored
  bench.play(["BB"], times: 25h / 90s)
  expect bench.trust() == [:trusted, :trusted]
}

type Gap = Int where 1 <= it <= 60
type Delay = Int where -14 <= it <= 14  // It's negative if the controller's clock is fast.
data Sent { left: Bool, right: Bool, gap: Gap, delay: Delay }

// Reports, and says for each slot whether it still has the stay that it had.
fn Bench.stays_kept(edit self, picture: Str, after: Duration) -> List<Bool> {
  before = @rack.slots.map(slot => slot.stay?.parked_at)
  @report(picture, after)
  List.filled_by(before.size, i => before[i] is some(at) and @rack.slots[i].stay?.parked_at == at)
}

test "reports that come late end the same stays, and doubt the same sensors, as prompt ones" (
  reports: List<Sent>,
) {
  var prompt = Bench(".."), late = Bench(".."), picture = ".."
  for sent in reports {
    picture = [sent.left, sent.right].map(is_taken => if is_taken { "B" } else { "." }).join("")
    gap = 1s * sent.gap
    late.delay = max(1s * sent.delay, late.delay - gap + 1ms)  // None overtakes another.
    expect late.stays_kept(picture, gap) == prompt.stays_kept(picture, gap)
    expect late.trust() == prompt.trust()
  }

  // Some echoes only show after a day.
  late.report(picture, after: 25h)
  prompt.report(picture, after: 25h)
  expect late.trust() == prompt.trust()
}

// Commuters arrive through the morning, take any free slot and stay for 6 to 11 hours. The first
// slot's sensor is stuck on empty if `is_stuck`, and nobody can use that slot.
fn commute(seed: u64, days: Int, is_stuck: Bool) -> Bench {
  var bench = Bench(".".repeat(24)), rng = random.new(seed)
  var leaves_at = List.filled(24, noon)
  for _ in 0..days {
    for tick in 0..24h / 30s {
      free = List
        .filled_by(24, i => i)
        .filter(i => leaves_at[i] <= bench.now and not (is_stuck and i == 0))
      odds = if tick < 3h / 30s { 10 } else { 60 }
      if rng.below(odds) == 0 and rng.choice(free) is some(i) {
        leaves_at[i] = bench.now + 6h + 1m * rng.below(300)
      }

      bench.report(leaves_at.map(at => if at > bench.now { "B" } else { "." }).join(""), after: 30s)
    }
  }

  bench
}

test "a week of commuters sends no attendant to a healthy sensor, but does to a stuck one" {
  set_time_limit(120s)
  is_stuck = each(false, true)
  trust = commute(each(1, 2, 3), 7, is_stuck).trust()
  expect trust[0] == if is_stuck { :distrusted(:stuck) } else { :trusted }
  expect trust[1..].all(state => state == :trusted)
}
