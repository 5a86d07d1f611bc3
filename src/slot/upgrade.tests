import ../support/fixtures { saved_row }

// Slots as version 1 saved them. The first is `parked()`, and the rest go on from one another. The
// slot reads empty 30 seconds later. An attendant then sees its bicycle, which distrusts the
// sensor, and it reads occupied a second later. It's restored 20 seconds after that.
const saved_parked = """
  8572079f2f843d17861bd883c8318341f8bb1e00072c2c1765061e00abbf02186506c085fd843116e881de9622d8
  42000000401b00a493d6e086a60fce721ea164aca8bb83e6e000c035f100e0e087f919ae578d97b0ad00c1d1dc11
  fb1e00072c2c17650600011e00abbf02186506e01e00072c2c1765061b00a493d6
  """

const saved_in_blip = """
  8572079f2f843d17861bd883c8318341f8bb1e806e89041865061e806e8904186506c049a6843116e881de9622d8
  42000000eb01806e89041865060000e086a60fce721ea164aca8bb83e6e000c035f100e0e087f919ae578d97b0ad
  00c1d1dc11fb1e00072c2c1765060001e01e806e89041865061e00072c2c1765061b00a493d6
  """

const saved_distrusted = """
  8572079f2f843d17861bd883c8318341f8bb1ec0b098041865061ec0b09804186506c085fd843116e881de9622d8
  42000000400084ad427643bf98cdb51e806e8904186506c0a22f43616e6ec0900986a60fce721ea164aca8bb83e6
  e000c17272c0d65b00e0e087f919ae578d97b0ad00c1d1dc11fb1e00072c2c1765060001e0e01e00072c2c176506
  00
  """

const saved_restored = """
  8572079f2f843d17861bd883c8318341f8bb1ec0b098041865061ec0b09804186506c085fd843116e881de9622d8
  42000000400084ad427643bf98cdb51ec0ddc905186506c0a22f43616e6ec0900986a60fce721ea164aca8bb83e6
  e000c035f100e0e087f919ae578d97b0ad00c1d1dc11fb1e00072c2c1765060001e0e01e00072c2c17650600
  """

// The slot that a row holds, `after` the end of `parked()`.
fn reopened(row: Str, after: Duration) -> Bench {
  Bench { slot: saved_row<Slot>(row), now: parked().now + after }
}

test "a stay that version 1 saved is kept, with a break up to its sensor's last reading" {
  var bench = reopened(saved_parked, after: 0s)
  last_read_at = bench.now
  expect bench.stay().watched_since == last_read_at
  expect bench.stay().parked_at == parked().stay().parked_at and bench.stay().unconfirmed == 1h

  bench.keep(:occupied, 1h)
  expect bench.stay().watched_since == last_read_at and bench.stay().unconfirmed == 2h
}

test "a saved stay's break goes on until a trusted sensor shows its bicycle" {
  var in_blip = reopened(saved_in_blip, after: 30s)
  in_blip.report(:occupied, after: 5s)
  expect in_blip.stay().watched_since == in_blip.now and in_blip.stay().unconfirmed == 1h

  var distrusted = reopened(saved_distrusted, after: 51s)
  expect distrusted.inspect(:bicycle, :working) == :restored
  expect distrusted.stay().watched_since == distrusted.now

  restored = reopened(saved_restored, after: 51s)
  expect restored.stay().watched_since == restored.now
}

test "a saved stay's time is known from before the upgrade" {
  var unbroken = reopened(saved_parked, after: 0s)
  last_seen_at = unbroken.now
  unbroken.keep(:occupied, 1h)
  expect unbroken.stay().counted_after(last_seen_at - 10m) == 70m

  var in_blip = reopened(saved_in_blip, after: 30s)
  in_blip.report(:occupied, after: 5s)
  in_blip.keep(:occupied, 1h)
  expect in_blip.stay().counted_after(last_seen_at - 10m) == 70m
}
