// Gathers the stored slots and aisles into signs.
import ./rack { Rack }
import ./sign { AisleSign, FloorSign, GarageSign, may_be_offered, was_just_taken }
import ./slot { Slot }
import ./state { Aisle, State }

pub fn garage_sign(state: State, now: Moment) -> GarageSign {
  // It has each floor once, with that floor's own sign.
  claim every j in 0..result.floors.size {
    every i in 0..j { result.floors[i].floor < result.floors[j].floor }
  }

  claim every (_, aisle) in state.aisles.entries() {
    any sign in result.floors { sign.floor == aisle.floor }
  }

  claim every sign in result.floors { is_floor_sign(sign, state, now) }

  GarageSign(state.floors().map(floor => floor_sign(state, floor, now)))
}

pub fn floor_sign(state: State, floor: Int, now: Moment) -> FloorSign {
  claim result.floor == floor and is_floor_sign(result, state, now)

  aisles = state.aisles_on(floor)
  signs = aisles.map(((name, aisle)) => aisle_sign(state, name, aisle, now))
  spec on_floor = state.aisles.entries().filter(((_, aisle)) => aisle.floor == floor)
  prove identical(signs.map(each => each.aisle), aisles.map(((name, _)) => name))
  proof permutation_map(aisles, on_floor, ((name, _)) => name)
  FloorSign(floor, signs)
}

pub fn aisle_sign(state: State, name: Str, aisle: Aisle, now: Moment) -> AisleSign {
  claim result.aisle == name and counts_its_slots(result, aisle, state, now)

  racks = state.racks_in(name)
  slots = racks.flat_map(((_, rack)) => rack.slots)
  spec stored = state.racks.entries().filter(((_, rack)) => rack.aisle == name)
  spec walk = 1s * aisle.walk_seconds
  proof counted_by_rack(racks, stored, slot => may_be_offered(slot, now))
  proof counted_by_rack(racks, stored, slot => was_just_taken(slot, walk, now))
  AisleSign(name, slots, Duration.from_seconds(aisle.walk_seconds), now)
}

// The terms of the claims above. They read whole tables, and so rely on no index or list that the
// code uses.

// It has each of its floor's aisles once, with that aisle's own sign, and no others.
spec fn is_floor_sign(sign: FloorSign, state: State, now: Moment) -> Bool {
  on_floor = state.aisles.entries().filter(((_, aisle)) => aisle.floor == sign.floor)
  is_permutation(sign.aisles.map(each => each.aisle), on_floor.map(((name, _)) => name))
    and every each in sign.aisles { is_aisle_sign(each, state, now) }
}

spec fn is_aisle_sign(sign: AisleSign, state: State, now: Moment) -> Bool {
  state.aisles.row(sign.aisle) is some(aisle) and counts_its_slots(sign, aisle, state, now)
}

// It counts each slot of each rack in its aisle once, and no others.
spec fn counts_its_slots(sign: AisleSign, aisle: Aisle, state: State, now: Moment) -> Bool {
  racks = state.racks.entries().filter(((_, rack)) => rack.aisle == sign.aisle)
  walk = 1s * aisle.walk_seconds
  sign.free == racks.sum(((_, rack)) => rack.slots.count(slot => may_be_offered(slot, now)))
    and sign.walking
      == racks.sum(((_, rack)) => rack.slots.count(slot => was_just_taken(slot, walk, now)))
}

// Counting the slots of some racks all together is counting them a rack at a time, in any order.
proof fn counted_by_rack(racks: [(Text, Rack)], stored: [(Text, Rack)], test: fn(Slot) -> Bool) {
  require is_permutation(racks, stored)
  claim racks.flat_map(((_, rack)) => rack.slots).count(test)
    == stored.sum(((_, rack)) => rack.slots.count(test))

  counts_add_up(racks, test)
}

proof fn counts_add_up(racks: [(Text, Rack)], test: fn(Slot) -> Bool) {
  claim racks.flat_map(((_, rack)) => rack.slots).count(test)
    == racks.sum(((_, rack)) => rack.slots.count(test))

  if racks.last() is some(last) {
    rest = racks[..racks.size - 1]
    counts_add_up(rest, test)
  }
}
