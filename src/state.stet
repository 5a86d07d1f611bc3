// The stored data, and the rules that every change to it follows.
import error
import json { Json }
import server/saved_state { Tx }
import server/store
import ./access
import ./label { Label, LabelState }
import ./label_rules { is_recorded_removal, matches_records, may_be_removed, only_gains_a_step }
import ./rack { Rack }
import ./rack_rules {
  all_slots, counts_only_trusted_time, has_news, hides_no_break, is_ruled_on, keeps_slots,
  keeps_stay, serves_only_trusted_time, waits_for_attendant,
}
import ./slot { Slot }

const name_characters = ascii_set_where(c => c is 'a'..='z' | '0'..='9' | '-')

// Names have one spelling, and need no escaping in a path.
pub type Name = Text
  where 1 <= it.size <= 40 and it.bytes.all(c => name_characters.has(c)),
    "must be 1 to 40 lower-case letters, digits or hyphens"

pub type Floor = Int where -99 <= it <= 99
pub type Position = Int where 0 <= it <= 9_999
pub type SlotCount = Int where 1 <= it <= 64
pub type SlotNumber = SlotCount  // Slots are numbered from 1.
pub type WalkSeconds = Int where 0 <= it <= 600

// `position` orders the aisles of a floor, and `walk_seconds` is how long it takes to get from the
// first sign that shows this aisle to a slot in it.
pub data Aisle { floor: Floor, position: Position, walk_seconds: WalkSeconds }

pub data RackIndexes { aisle: store.Index<Text> }

RackIndexes is store.Indexes<Text, Rack> {
  fn add_keys(edit self, _name: Text, rack: Rack) { @aisle.add(rack.aisle) }
}

pub type Role = controller | attendant
pub Role is Json

// Only a key's hash is kept.
pub data Key { role: Role, hash: Text, issued_at: Moment }

pub data KeyIndexes { hash: store.Index<Text> }

KeyIndexes is store.Indexes<(Text, Text), Key> {
  fn add_keys(edit self, _holder: (Text, Text), key: Key) { @hash.add_unique(key.hash) }
}

pub data LabelIndexes { filter: store.Index<(Text, Text)> }

// A label is found by its rack, its state, both or neither. Open ones are among the lapsed, since
// a record doesn't change when its label lapses.
LabelIndexes is store.Indexes<Int, Label> {
  fn add_keys(edit self, _number: Int, label: Label) {
    state = label.closed_as() else :lapsed
    @filter.add(filter_key(label.rack, state))
    @filter.add(filter_key(label.rack, none))
    @filter.add(filter_key(none, state))
    @filter.add(filter_key(none, none))
  }
}

pub fn filter_key(rack: Str?, state: LabelState?) -> (Text, Text) {
  (rack else "", state?.name else "")
}

pub type State {
  pub aisles: store.Table<Text, Aisle> = store.Table(),
  pub racks: store.Table<Text, Rack, store.InMemory, RackIndexes> = store.Table(),
  // By the role's name and the holder's. A controller has the name of its rack.
  pub keys: store.Table<(Text, Text), Key, store.InMemory, KeyIndexes> = store.Table(),
  pub labels: store.Table<Int, Label, store.InMemory, LabelIndexes> = store.Table(),
}

pub State is store.Tables

pub const database = saved_state.Database<State>.new()

// These lists are in walking order. Ties go by name.
pub fn State.ordered_aisles(self) -> List<(Text, Aisle)> {
  claim is_permutation(result, @aisles.entries())
  claim every j in 0..result.size {
    every i in 0..j { result[i].1.floor <= result[j].1.floor }
  }

  var aisles = @aisles.all().to_list()
  aisles.sort_by(((_, aisle)) => (aisle.floor, aisle.position))
  aisles
}

pub fn State.floors(self) -> List<Int> {
  claim every j in 0..result.size {
    every i in 0..j { result[i] < result[j] }
  }

  claim every (_, aisle) in @aisles.entries() { result.has(aisle.floor) }

  var floors = @ordered_aisles().map(((_, aisle)) => Int(aisle.floor))
  floors.dedup()
  floors
}

pub fn State.aisles_on(self, floor: Int) -> List<(Text, Aisle)> {
  claim is_permutation(result, @aisles.entries().filter(((_, aisle)) => aisle.floor == floor))

  @ordered_aisles().filter(((_, aisle)) => aisle.floor == floor)
}

pub fn State.racks_in(self, aisle: Str) -> List<(Text, Rack)> {
  claim every (name, rack) in result { @racks.row(name) == rack and rack.aisle == aisle }
  claim is_permutation(result, @racks.entries().filter(((_, rack)) => rack.aisle == aisle))

  var racks = @racks.all_with_key(it => it.aisle, aisle).to_list()

  // The index gives the same racks as a search of the whole table would, and each of them once.
  spec wanted = @racks.entries().filter(((_, rack)) => rack.aisle == aisle)
  prove wanted.all_distinct(row => row.0)
  prove every row in wanted { @racks.rows_with(it => it.aisle, aisle).has(row.0) }
  proof same_rows(racks, wanted)

  racks.sort_by(((_, rack)) => rack.position)
  racks
}

pub State is saved_state.Stored {
  // A key may be revoked while a request that used it is waiting for its turn.
  fn check_caller(self, user: saved_state.AppUser, _now: Moment) {
    hash = user.key_hash else return
    if @keys.find(it => it.hash, hash) is none { fail error.new(401, code: "key_revoked") }
  }

  fn rules(before: State, after: State, edit tx: Tx) {
    State { aisles, racks, keys, labels } = after

    // A rack outside every aisle would be on no sign and no attendant's route.
    in_an_aisle = racks.all_new_values(before.racks, rack => rack.aisle, name => aisles.has(name))
    tx.guard_rule("a rack is in an aisle", in_an_aisle, message: "There is no such aisle.")

    none_left = aisles.all_changes(before.aisles, (name, _, _) => {
      aisles.has(name) or racks.count_by(it => it.aisle, name) == 0
    })

    tx.guard_rule("a removed aisle is empty", none_left, message: "The aisle still has racks.")

    tx.guard_rule("aisle quota", aisles.size() <= 200, message: "A garage has at most 200 aisles.")
    tx.guard_rule("rack quota", racks.size() <= 1_000, message: "A garage has at most 1,000 racks.")
    tx.guard_rule("key quota", keys.size() <= 2_000, message: "A garage has at most 2,000 keys.")

    now: Moment = tx.now
    slots_stay = all_edited_racks(before, after, (_, was, rack) => keeps_slots(was, rack, now))
    kept_slots = tx.keeps_rule("only a report, a finding or a label changes a slot", slots_stay)
    proved require kept_slots

    sensors_wait =
      all_slot_changes(before, after, (was, slot) => waits_for_attendant(was, slot, now))
    kept_sensors = tx.keeps_rule("a sensor comes back only on an attendant's word", sensors_wait)
    proved require kept_sensors

    stays_go_on = all_slot_changes(before, after, (was, slot) => {
      keeps_stay(was, slot, now) or is_recorded_removal(was, slot, after, now)
    })

    kept_stays = tx.keeps_rule("a parked bicycle keeps its time", stays_go_on)
    proved require kept_stays

    time_is_earned =
      all_slot_changes(before, after, (was, slot) => counts_only_trusted_time(was, slot, now))
    kept_time = tx.keeps_rule("only a trusted sensor's time counts", time_is_earned)
    proved require kept_time

    breaks_show = all_slot_changes(before, after, (was, slot) => hides_no_break(was, slot, now))
    kept_breaks = tx.keeps_rule("a stay's watch starts again after a break", breaks_show)
    proved require kept_breaks

    labels_match =
      all_slot_changes(before, after, (was, slot) => matches_records(was, slot, before, after))
    kept_labels = tx.keeps_rule("a stay's label matches its record", labels_match)
    proved require kept_labels

    grace_is_earned =
      all_slot_changes(before, after, (was, slot) => serves_only_trusted_time(was, slot, now))
    kept_grace = tx.keeps_rule("only a trusted sensor's time serves a grace", grace_is_earned)
    proved require kept_grace

    // The rules above only see edits, so a rack mustn't begin with anything that they'd refuse.
    starts_blank = racks.all_changes(before.racks, (_, was, rack) => {
      was is not none or (rack?.slots.all(slot => slot == Slot.new()) else true)
    })

    kept_blank = tx.keeps_rule("a new rack has heard nothing", starts_blank)
    proved require kept_blank

    records_stay =
      labels.all_changes(before.labels, (_, was, label) => only_gains_a_step(was, label, now))
    kept_records = tx.keeps_rule("a label's record only gains its next step", records_stay)
    proved require kept_records

    removals_wait = labels.all_changes(before.labels, (number, was, new_label) => {
      label = new_label else return true
      label.removed == was?.removed or may_be_removed(before, number, label, now)
    })

    kept_removals = tx.keeps_rule("a bicycle is only removed after its grace", removals_wait)
    proved require kept_removals

    // A proof doesn't know who a route's caller is, so these three are only checked.
    by_controller = all_edited_racks(before, after, (name, was, rack) => {
      access.is_by_controller(tx, name) or not has_news(was, rack)
    })

    tx.guard_rule("only a rack's own controller reports for it", by_controller)

    by_staff = access.is_by_staff(tx)
      or all_slot_changes(before, after, (was, slot) => not is_ruled_on(was, slot))
    tx.guard_rule("only staff restore or retire a sensor", by_staff)

    labelled_by_staff =
      access.is_by_staff(tx) or labels.all_changes(before.labels, (_, _, _) => false)
    tx.guard_rule("only staff add or change a label", labelled_by_staff)
  }
}

// Whether `rule` is true of each rack that was edited. Those added or removed are left out.
inline fn all_edited_racks(before: State, after: State, rule: fn(Str, Rack, Rack) -> Bool) -> Bool {
  after.racks.all_changes(before.racks, (name, old_rack, new_rack) => {
    (some(was), some(rack)) = (old_rack, new_rack) else return true
    rule(name, was, rack)
  })
}

inline fn all_slot_changes(before: State, after: State, rule: fn(Slot, Slot) -> Bool) -> Bool {
  all_edited_racks(before, after, (_, was, rack) => all_slots(was, rack, rule))
}

// Two lists with the same rows, and no name twice, differ only in their order.
proof fn same_rows(a: [(Text, Rack)], b: [(Text, Rack)]) {
  require a.all_distinct(row => row.0), b.all_distinct(row => row.0)
  require every row in a { b.has(row) }
  require every row in b { a.has(row) }
  claim is_permutation(a, b)
}
