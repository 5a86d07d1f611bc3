// The rule that finds a sensor that's stuck on empty, from its first doubt to the attendants'
// route.
import random
import ./rack { Rack }
import ./support/bench { Bench, doubtful_entry }
import ./support/fixtures { noon, saved_row, time_on }

fn Bench.picture(self) -> Text {
  @rack.slots.map(slot => if slot.signal.last is :occupied { "B" } else { "." }).join("")
}

// Goes on showing what it did until `at`, when one slot's reading changes.
fn Bench.change(edit self, slot: Int, to: Str, at: Moment) {
  shown = @picture()
  @keep(shown, until: at - 1ms)
  @report_at("{shown[..slot - 1]}{to}{shown[slot..]}", at)
}

// Bicycles take these slots one at a time, 6 minutes apart, once any that are there have left.
fn Bench.fill(edit self, slots: [Int], times: Int = 1) {
  for _ in 0..times {
    for slot in slots {
      if @rack.slots[slot - 1].signal.last is :occupied { @change(slot, ".", @now + 6m) }
    }

    for slot in slots { @change(slot, "B", @now + 6m) }
  }
}

test "an empty slot isn't passed over by a neighbor's blips" {
  var bench = Bench("B.")
  for _ in 0..20 {
    bench.report("B.")
    bench.blip("..", "B.")
  }

  expect bench.trust() == [:trusted, :trusted]
}

test "an empty slot that twenty people pass over in a crowded rack is doubted" {
  var bench = Bench("....")
  bench.play(["B...", "...."], times: 19)
  expect bench.trust()[3] == :trusted
  bench.report("B...")
  expect bench.trust()[0] == :trusted and bench.trust()[3] == :doubted(:stuck)
}

test "an unpopular slot isn't doubted while its rack has plenty of room" {
  var bench = Bench(".....")
  bench.play(["B....", "....."], times: 50)
  expect bench.trust().all(trust => trust == :trusted)
}

type Seconds = Int where 1 <= it <= 9

test "an empty slot is stuck at the twentieth arrival, whatever blips come between" (
  blips: [Seconds?; 20],
) {
  var bench = Bench("B.")
  for blip in blips {
    if blip is some(seconds) {
      bench.play(["B.", ".."])
      bench.report("B.", after: 1s * seconds)
    }

    expect bench.trust() == [:trusted, :trusted]
    bench.play(["B.", ".."])
    bench.report("B.", after: 10s)
  }

  expect bench.trust() == [:trusted, :doubted(:stuck)]
}

test "retired sensors that read empty don't hide a stuck one" {
  var bench = Bench.unheard(5)
  bench.report_at(".....", bench.now)
  for index in 0..3 { bench.inspect(index, :bicycle, :broken, bench.now) }
  bench.fill([5], times: 19)
  expect bench.spaces() == 1
  bench.fill([5])
  expect bench.trust_in(4) == :doubted(:stuck) and bench.spaces() == 0

  bench.fill([5], times: 19)
  expect bench.trust_in(4) == :trusted
  bench.fill([5])
  expect bench.trust_in(4) == :distrusted(:stuck)
}

test "four stuck sensors all reach an attendant once one has failed its daily test" {
  var bench = Bench.unheard(8)
  bench.report_at("........", time_on(1, 0))
  bench.keep("........", until: time_on(2, 0))
  bench.report_at("........", time_on(2, 0, 0, 30), passed: false)
  expect bench.entries() == [doubtful_entry(1, :stuck)]

  bench.fill([5, 6, 7, 8], times: 19)
  expect bench.spaces() == 3
  bench.fill([5, 6, 7, 8])
  expect [2, 3, 4].all(slot => bench.trust_in(slot) == :doubted(:stuck)) and bench.spaces() == 0

  bench.fill([5, 6, 7, 8], times: 20)
  expect [2, 3, 4].all(slot => bench.trust_in(slot) == :distrusted(:stuck))
  expect bench.entries() == [1, 2, 3, 4].map(slot => doubtful_entry(slot, :stuck))
}

// Runs from a Monday to noon on the last day. Slots 2 to 6 fill each weekday morning and empty each
// evening. Slot 1 reads empty, but for an hour on the weekend day `occupied_on`. Returns the
// arrivals that changed its sensor's state, with its state after the next report.
fn Bench.run_weekdays(edit self, days: Int, occupied_on: Int? = none) -> List<Text> {
  var doubts = List<Text>()
  @report_at("......", time_on(1, 0))
  for day in 1..=days {
    if day == occupied_on {
      @change(1, "B", time_on(day, 10))
      @change(1, ".", time_on(day, 11))
    }

    if (day - 1) % 7 >= 5 { continue }
    for arrival in 1..=5 {
      was = @trust_in(1)
      @change(arrival + 1, "B", time_on(day, 8, 6 * arrival))
      found = @trust_in(1)
      @report_at(@picture(), @now + 30s)
      if found != was {
        doubts.push("day {day}, arrival {arrival}: {found}, then {@trust_in(1)}")
      }
    }

    @keep(".BBBBB", until: time_on(day, 12))
    if day == days { break }
    for slot in 2..=6 { @change(slot, ".", time_on(day, 17, 6 * slot)) }
  }

  doubts
}

test "a stuck sensor reaches an attendant, though its rack only fills once each weekday" {
  var bench = Bench.unheard(6)
  expect bench.run_weekdays(days: 18) == [
    "day 9, arrival 4: doubted(stuck), then trusted",
    "day 18, arrival 3: distrusted(stuck), then distrusted(stuck)",
  ]

  expect bench.spaces() == 0 and bench.entries() == [doubtful_entry(1, :stuck)]
}

test "a sensor that has read occupied since it was last found stuck is only doubted" {
  var bench = Bench.unheard(6)
  expect bench.run_weekdays(days: 32, occupied_on: 13) == [
    "day 9, arrival 4: doubted(stuck), then trusted",
    "day 23, arrival 4: doubted(stuck), then trusted",
    "day 32, arrival 3: distrusted(stuck), then distrusted(stuck)",
  ]
}

// Commuters arrive through the morning, take any free slot and stay for 6 to 11 hours. The first
// slot's sensor is stuck on empty if `is_stuck`, and nobody can use that slot.
fn commute(seed: u64, days: Int, is_stuck: Bool) -> Bench {
  var bench = Bench(".".repeat(24)), rng = random.new(seed)
  var leaves_at = List.filled(24, noon)
  for _ in 0..days {
    for tick in 0..24h / 30s {
      free = List
        .filled_by(24, i => i)
        .filter(i => leaves_at[i] <= bench.now and not (is_stuck and i == 0))
      odds = if tick < 3h / 30s { 10 } else { 60 }
      if rng.below(odds) == 0 and rng.choice(free) is some(i) {
        leaves_at[i] = bench.now + 6h + 1m * rng.below(300)
      }

      bench.report(leaves_at.map(at => if at > bench.now { "B" } else { "." }).join(""), after: 30s)
    }
  }

  bench
}

test "a week of commuters sends no attendant to a healthy sensor, but does to a stuck one" {
  set_time_limit(120s)
  is_stuck = each(false, true)
  trust = commute(each(1, 2, 3), 7, is_stuck).trust()
  expect trust[0] == if is_stuck { :distrusted(:stuck) } else { :trusted }
  expect trust[1..].all(state => state == :trusted)
}

// What can happen to the right slot, whose sensor reads empty unless it `shows_bicycle`.
type Arrivals = Int where 1 <= it <= 20
type Days = Int where 1 <= it <= 400

type Event =
  | crowd(Arrivals)
  | pause(Days)
  | shows_bicycle(after_silence: Bool)
  | no_reading
  | visit(is_silent: Bool)

// A plain model of the stuck rule, written from NOTES.md.
data Suspect {
  bench: Bench,
  passed_over: Int = 0,
  has_been_stuck: Bool = false,
  cleared_at: Moment? = none,
  needs_attendant: Bool = false,
}

fn Suspect.pass_over(edit self) {
  @bench.play(["..", "B."])
  if @needs_attendant { return }

  @passed_over += 1
  if @passed_over < 20 { return }

  @needs_attendant = @has_been_stuck or (@cleared_at is some(at) and @bench.now - at < 168h)
  expect @bench.trust()[1] == if @needs_attendant { :distrusted(:stuck) } else { :doubted(:stuck) }
  @bench.report("B.")
  (@passed_over, @has_been_stuck, @cleared_at) = (0, true, @bench.now)
}

fn Suspect.undergo(edit self, event: Event) {
  match event {
    :crowd(arrivals) => for _ in 0..arrivals { @pass_over() }
    :pause(days) => @bench.report("B.", after: 24h * days)
    :shows_bicycle(after_silence) => {
      @bench.report("BB", after: if after_silence { 1h } else { 90s })
      @bench.report("B.")
      (@passed_over, @has_been_stuck) = (0, false)
    }
    :no_reading => @bench.play(["B?", "B."])
    :visit(is_silent) => {
      if is_silent { @bench.now += 1h }
      @bench.inspect(1, :empty, :working, @bench.now)
      @bench.report("B.")
      if not is_silent { self = Suspect { bench: @bench } }
    }
  }

  expect @bench.trust() == [:trusted, if @needs_attendant { :distrusted(:stuck) } else { :trusted }]
}

test "whenever its doubts come, a sensor that stays stuck is only cleared by a self-test once" (
  events: List<Event>,
) {
  var suspect = Suspect { bench: Bench("B.") }
  doubt: List<Event> = [:crowd(20)]
  for event in doubt + events + doubt { suspect.undergo(event) }
}

// A rack as it was saved before stuck doubts were remembered, 63 minutes after noon. It shows "B.",
// and a self-test has just cleared the right slot's stuck doubt.
const saved_rack = """
  844905f91945ddd8f441611e00b9e60918650600a206000072079f2f843d17861bd80283c8318341f8bb1e806e89
  041865061e00b9e609186506c085fd843116e881de9622d842000000eb0380d9cef91765060000242cff17650600
  806e8904186506001b804a5d05e086a60fce721ea164aca8bb83e6e000c035f100e0e08af919ae57dd692b6c8d97
  b0ad00c1d1dc6ae111fb1e806e890418650600815fe1601e806e8904186506011e00b9e609186506e01e806e8904
  186506e01b804a5d050283c8318341f8bbe01e00b9e609186506c049a6843116e881de9622d8420000004000e086
  a60fce721ea164aca8bb83e6c0a5e601c035f1001e00b9e609186506e0e0
  """

test "a rack that an earlier release saved is kept, and its doubt only counts for a week" {
  rack = saved_row<Rack>(saved_rack)
  expect rack.slots[0].stay?.parked_at == noon + 61m + 30s
    and rack.slots[0].stay?.unconfirmed == 90s

  var suspect = Suspect { bench: Bench { rack, now: noon + 63m }, cleared_at: noon + 63m }
  days = each(6, 7)
  suspect.undergo(:pause(days))
  suspect.undergo(:crowd(20))
  expect suspect.needs_attendant == (days == 6)
}
