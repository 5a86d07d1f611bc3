// The times, readings and saved rows that tests start from.
import bytes
import codec
import server/store
import ../health { Answer }
import ../signal { Reading }
import ../slot { Slot }

pub const noon = Moment.from_seconds(1_800_000_000)

// Days are numbered from 1.
pub fn time_on(day: Int, hour: Int, minute: Int = 0, second: Int = 0) -> Moment {
  Moment.from_seconds(1_800_057_600) + 24h * (day - 1) + 1h * hour + 1m * minute + 1s * second
}

// A picture has `.` for an empty slot, `B` for a bicycle and `?` for no reading.
pub fn readings_of(picture: Str) -> List<Reading> {
  picture.bytes.map(c => match c {
    '.' => Reading.empty
    'B' => Reading.occupied
    else => Reading.unknown
  })
}

pub fn picture_of(readings: [Reading]) -> Text {
  readings.map(reading => [".", "B", "?"][Int(reading)]).join("")
}

// The result of the slot's pending test, if it has one.
pub fn answers_for(slot: Slot, passed: Bool = true) -> List<Answer> {
  test = slot.health.pending else return []
  [Answer { number: test.number, passed }]
}

// Reads a row that an earlier release saved, which is given as lines of hex.
pub fn saved_row<T: store.Row + Owned>(hex: Str) -> T {
  cell = codec.from_hex(hex.replace("\n", "")) else panic("it isn't hex")
  bytes.read_row<T>(cell) else panic("an old row can't be read")
}
