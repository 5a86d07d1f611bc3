import ./health { Trust }
import ./slot { Finding, Verdict }
import ./support/bench { Bench }
import ./support/fixtures { noon, picture_of }

fn report_of(reading: Reading, measured_at: Moment) -> Report {
  Report { measured_at, readings: [reading] }
}

test "a repeated or overtaken report changes nothing" {
  var rack = Rack("a", 0, 1)
  expect rack.hear(report_of(:occupied, noon), noon)
  before = copy rack
  expect not rack.hear(report_of(:empty, noon - each(0s, 1ms, 10s)), noon + 1s)
  expect rack == before
}

test "a report that's delayed, from the future or of the wrong size is refused" {
  var rack = Rack("a", 0, 1)
  expect rack.hear(report_of(:empty, noon + each(-16s, 16s, 100_000h)), noon) fails :not_current
  expect rack.hear(Report { measured_at: noon, readings: [] }, noon) fails :wrong_slot_count
  expect rack == Rack("a", 0, 1)
}

test "reports are still heard after the clocks are set back" {
  var rack = Rack("a", 0, 1)
  expect rack.hear(report_of(:empty, noon), noon)
  expect rack.hear(report_of(:occupied, noon - 1h), noon - 1h)
}

const echoing = Trust.distrusted(:echoing)

test "a sensor that follows its neighbor four times is an echo, though it passes its test" {
  (leader, follower) = each((0, 1), (1, 0))
  (comes, goes) = if leader == 0 { ("B.", ".B") } else { (".B", "B.") }
  var bench = Bench("..")
  for _ in 0..2 {
    expect bench.trust() == [:trusted, :trusted]
    bench.report(comes)
    bench.report("BB", after: 5s)
    bench.report(goes)
    bench.report("..", after: 1s)
  }

  bench.report("..")
  expect bench.trust()[leader] == :trusted and bench.trust()[follower] == echoing
  expect bench.rack.slots[follower].health.last_result == :passed
}

test "two sensors that change in the same reports are both distrusted" {
  var bench = Bench("...")
  bench.play(["BB.", "..."], times: 2)
  expect bench.trust() == [echoing, echoing, :trusted]
}

test "people who arrive together and leave apart aren't echoes, nor are slots that aren't neighbors" {
  var bench = Bench("...")
  bench.play(["BB.", ".B.", "..."], times: 5)
  bench.play(["B.B", "..."], times: 5)
  expect bench.trust() == [:trusted, :trusted, :trusted]
}

test "changes that outages have bunched together aren't echoes" {
  var bench = Bench("..")
  for _ in 0..5 {
    bench.report("BB", after: 1h)
    bench.report("..", after: 1h)
  }

  expect bench.trust() == [:trusted, :trusted]
}

test "the echo of an abandoned bicycle gathers no time, and the bicycle does" {
  var bench = Bench("..")
  bench.report("B.")
  bench.report("BB", after: 1s)
  bench.play(["BB"], times: 25h / 90s)
  expect bench.trust() == [:trusted, echoing]
  expect bench.rack.slots.map(slot => slot.is_overdue(24h, bench.now)) == [true, false]
  expect bench.rack.slots[1].stay?.confirmed == 0s
}

test "a blip doesn't hide the echo of an abandoned bicycle" {
  var bench = Bench("..")
  bench.report("B.")
  bench.report("BB", after: 1s)
  bench.blip(each(".B", "B."), "BB")
  bench.play(["BB"], times: 25h / 90s)
  expect bench.trust() == [:trusted, echoing] and bench.rack.slots[1].stay?.confirmed == 0s
}

test "bicycles that came apart aren't echoes for sharing one blip" {
  var bench = Bench("..")
  bench.play(["B.", "BB"])
  bench.blip("..", "BB")
  bench.play(["BB"], times: 25h / 90s)
  expect bench.trust() == [:trusted, :trusted]
}

test "a bicycle that an attendant has seen is no echo, however it came" {
  var bench = Bench("..")
  bench.report("BB")
  bench.play(["BB"], times: each(1h, 25h) / 90s)
  finding = Finding { saw: :bicycle, sensor: :working, by: "ann", at: bench.now }
  expect bench.rack.slots[0].inspect(finding, bench.now) == :restored
  expect bench.rack.slots[1].inspect(finding, bench.now) == :restored
  bench.play(["BB"], times: 25h / 90s)
  expect bench.trust() == [:trusted, :trusted]
}

// How many seconds the right slot's bicycle comes after the left's.
type Lag = Int where -8 <= it <= 8
type Hour = Int where 0 <= it <= 23
data Blip { hour: Hour, is_left: Bool }

// A second shared blip would make four changes in a row, which is an echo in its own right.
test "whether a long stay is an echo depends on how it began, whatever blips come after" (
  lag: Lag,
  lone_blips: List<Blip>,
  shared_blip: Hour?,
) {
  var bench = Bench("..")
  if lag != 0 {
    bench.report(if lag > 0 { "B." } else { ".B" })
  }

  bench.report("BB", after: 1s * max(lag.abs(), 1))
  for hour in 0..25 {
    if lone_blips.first_where(blip => blip.hour == hour) is some(blip) {
      bench.blip(if blip.is_left { ".B" } else { "B." }, "BB")
    }

    if shared_blip == hour { bench.blip("..", "BB") }
    bench.play(["BB"], times: 1h / 90s)
  }

  for i, is_echo in [-5 <= lag <= 0, 0 <= lag <= 5] {
    expect bench.trust()[i] == if is_echo { echoing } else { :trusted }
    expect (bench.rack.slots[i].stay?.confirmed == 0s) == is_echo
  }
}

type Gap = Int where 1 <= it <= 60

// One report for a rack of 6.
data Frame { shown: [Reading; 6], gap: Gap }

test "what a sensor reads while it isn't trusted makes no difference to any other slot" (
  verdicts: [Verdict?; 6],
  frames: List<Frame>,
) {
  var bench = Bench("......")
  for i, verdict in verdicts { bench.inspect(i, :bicycle, verdict else continue, bench.now) }

  for frame in frames {
    is_trusted = bench.rack.slots.map(slot => slot.health.is_trusted())
    heeded = List.filled_by(6, i => if is_trusted[i] { frame.shown[i] } else { Reading.unknown })
    var muted = copy bench
    muted.report(picture_of(heeded), after: 1s * frame.gap)
    bench.report(picture_of(frame.shown), after: 1s * frame.gap)
    for i in 0..6 {
      if is_trusted[i] { expect bench.rack.slots[i] == muted.rack.slots[i] }
    }
  }
}

type Delay = Int where -14 <= it <= 14  // It's negative if the controller's clock is fast.
data Sent { left: Bool, right: Bool, gap: Gap, delay: Delay }

// Reports, and says for each slot whether it still has the stay that it had.
fn Bench.stays_kept(edit self, picture: Str, after: Duration) -> List<Bool> {
  before = @rack.slots.map(slot => slot.stay?.parked_at)
  @report(picture, after)
  List.filled_by(before.size, i => before[i] is some(at) and @rack.slots[i].stay?.parked_at == at)
}

test "reports that come late end the same stays, and doubt the same sensors, as prompt ones" (
  reports: List<Sent>,
) {
  var prompt = Bench(".."), late = Bench(".."), picture = ".."
  for sent in reports {
    picture = [sent.left, sent.right].map(is_taken => if is_taken { "B" } else { "." }).join("")
    gap = 1s * sent.gap
    late.delay = max(1s * sent.delay, late.delay - gap + 1ms)  // None overtakes another.
    expect late.stays_kept(picture, gap) == prompt.stays_kept(picture, gap)
    expect late.trust() == prompt.trust()
  }

  // Some echoes only show after a day.
  late.report(picture, after: 25h)
  prompt.report(picture, after: 25h)
  expect late.trust() == prompt.trust()
}
