// The stored data, and the rules that every change to it follows.
import server/saved_state { Tx }
import server/store

const name_characters = ascii_set_where(c => c is 'a'..='z' | '0'..='9' | '-')

// Names have one spelling, and need no escaping in a path.
pub type Name = Text
  where 1 <= it.size <= 40 and it.bytes.all(c => name_characters.has(c)),
    "must be 1 to 40 lower-case letters, digits or hyphens"

pub type Floor = Int where -99 <= it <= 99
pub type Position = Int where 0 <= it <= 9_999
pub type WalkSeconds = Int where 0 <= it <= 600

// `position` orders the aisles of a floor, and `walk_seconds` is how long it takes to get from the
// first sign that shows this aisle to a slot in it.
pub data Aisle { floor: Floor, position: Position, walk_seconds: WalkSeconds }

pub type State { pub aisles: store.Table<Text, Aisle> = store.Table() }
pub State is store.Tables

pub const database = saved_state.Database<State>.new()

pub State is saved_state.Stored {
  fn rules(before: State, after: State, edit tx: Tx) {
    State { aisles } = after

    tx.guard_rule("aisle quota", aisles.size() <= 200, message: "A garage has at most 200 aisles.")
  }
}
