// The stored data, and the rules that every change to it follows.
import error
import json { Json }
import server/saved_state { Tx }
import server/store
import ./label { Label, LabelState }
import ./rack { Rack }
import ./state_rules {
  guard_callers, guard_layout, guard_quotas, keep_label_rules, keep_rack_rules, new_racks_are_blank,
}

const name_characters = ascii_set_where(c => c is 'a'..='z' | '0'..='9' | '-')

// Names have one spelling, and need no escaping in a path.
pub type Name = Text
  where 1 <= it.size <= 40 and it.bytes.all(c => name_characters.has(c)),
    "must be 1 to 40 lower-case letters, digits or hyphens"

pub type Floor = Int where -99 <= it <= 99
pub type Position = Int where 0 <= it <= 9_999
pub type SlotCount = Int where 1 <= it <= 64
pub type SlotNumber = SlotCount  // Slots are numbered from 1.
pub type WalkSeconds = Int where 0 <= it <= 600

// `position` orders the aisles of a floor, and `walk_seconds` is how long it takes to get from the
// first sign that shows this aisle to a slot in it.
pub data Aisle { floor: Floor, position: Position, walk_seconds: WalkSeconds }

pub data RackIndexes { aisle: store.Index<Text> }

RackIndexes is store.Indexes<Text, Rack> {
  fn add_keys(edit self, _name: Text, rack: Rack) { @aisle.add(rack.aisle) }
}

pub type Role = controller | attendant
pub Role is Json

// Only a key's hash is kept.
pub data Key { role: Role, hash: Text, issued_at: Moment }

pub data KeyIndexes { hash: store.Index<Text> }

KeyIndexes is store.Indexes<(Text, Text), Key> {
  fn add_keys(edit self, _holder: (Text, Text), key: Key) { @hash.add_unique(key.hash) }
}

pub data LabelIndexes { filter: store.Index<(Text, Text)> }

// A label is found by its rack, its state, both or neither. Open ones are among the lapsed, since
// a record doesn't change when its label lapses.
LabelIndexes is store.Indexes<Int, Label> {
  fn add_keys(edit self, _number: Int, label: Label) {
    state = label.closed_as() else :lapsed
    @filter.add(filter_key(label.rack, state))
    @filter.add(filter_key(label.rack, none))
    @filter.add(filter_key(none, state))
    @filter.add(filter_key(none, none))
  }
}

pub fn filter_key(rack: Str?, state: LabelState?) -> (Text, Text) {
  (rack else "", state?.name else "")
}

pub type State {
  pub aisles: store.Table<Text, Aisle> = store.Table(),
  pub racks: store.Table<Text, Rack, store.InMemory, RackIndexes> = store.Table(),
  // By the role's name and the holder's. A controller has the name of its rack.
  pub keys: store.Table<(Text, Text), Key, store.InMemory, KeyIndexes> = store.Table(),
  pub labels: store.Table<Int, Label, store.InMemory, LabelIndexes> = store.Table(),
}

pub State is store.Tables

pub const database = saved_state.Database<State>.new()

// These lists are in walking order. Ties go by name.
pub fn State.ordered_aisles(self) -> List<(Text, Aisle)> {
  claim is_permutation(result, @aisles.entries())
  claim every j in 0..result.size {
    every i in 0..j { result[i].1.floor <= result[j].1.floor }
  }

  var aisles = @aisles.all().to_list()
  aisles.sort_by(((_, aisle)) => (aisle.floor, aisle.position))
  aisles
}

pub fn State.floors(self) -> List<Int> {
  claim every j in 0..result.size {
    every i in 0..j { result[i] < result[j] }
  }

  claim every (_, aisle) in @aisles.entries() { result.has(aisle.floor) }

  var floors = @ordered_aisles().map(((_, aisle)) => Int(aisle.floor))
  floors.dedup()
  floors
}

pub fn State.aisles_on(self, floor: Int) -> List<(Text, Aisle)> {
  claim is_permutation(result, @aisles.entries().filter(((_, aisle)) => aisle.floor == floor))

  @ordered_aisles().filter(((_, aisle)) => aisle.floor == floor)
}

pub fn State.racks_in(self, aisle: Str) -> List<(Text, Rack)> {
  claim every (name, rack) in result { @racks.row(name) == rack and rack.aisle == aisle }
  claim is_permutation(result, @racks.entries().filter(((_, rack)) => rack.aisle == aisle))

  var racks = @racks.all_with_key(it => it.aisle, aisle).to_list()

  // The index gives the same racks as a search of the whole table would, and each of them once.
  spec wanted = @racks.entries().filter(((_, rack)) => rack.aisle == aisle)
  prove wanted.all_distinct(row => row.0)
  prove every row in wanted { @racks.rows_with(it => it.aisle, aisle).has(row.0) }
  proof same_rows(racks, wanted)

  racks.sort_by(((_, rack)) => rack.position)
  racks
}

pub State is saved_state.Stored {
  // A key may be revoked while a request that used it is waiting for its turn.
  fn check_caller(self, user: saved_state.AppUser, _now: Moment) {
    hash = user.key_hash else return
    if @keys.find(it => it.hash, hash) is none { fail error.new(401, code: "key_revoked") }
  }

  fn rules(before: State, after: State, edit tx: Tx) {
    guard_layout(before, after, edit tx)
    guard_quotas(after, edit tx)

    // The rules for racks and labels only see a rack's edits, so it mustn't begin with anything
    // that they'd refuse. Keep this one here: their proofs only go on to the code that saves a
    // change if this function has a `proved require` too.
    racks_start_blank =
      tx.keeps_rule("a new rack has heard nothing", new_racks_are_blank(before, after))
    proved require racks_start_blank

    keep_rack_rules(before, after, edit tx)
    keep_label_rules(before, after, edit tx)
    guard_callers(before, after, edit tx)
  }
}

// Two lists with the same rows, and no name twice, differ only in their order.
proof fn same_rows(a: [(Text, Rack)], b: [(Text, Rack)]) {
  require a.all_distinct(row => row.0), b.all_distinct(row => row.0)
  require every row in a { b.has(row) }
  require every row in b { a.has(row) }
  claim is_permutation(a, b)
}
