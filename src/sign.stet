// What the signs say.
import json { Json }
import ./slot { Slot }

// `spaces` is the number to display.
pub type AisleSign {
  pub readonly aisle: Text,
  pub readonly spaces: Int,
  pub readonly free: Size,
  pub readonly walking: Size,
}
  claim @spaces == max(@free - @walking, 0)

pub type FloorSign {
  pub readonly floor: Int,
  pub readonly spaces: Int,
  pub readonly aisles: List<AisleSign>,
}
  claim @spaces == @aisles.sum(aisle => aisle.spaces)

pub type GarageSign { pub readonly spaces: Int, pub readonly floors: List<FloorSign> }
  claim @spaces == @floors.sum(floor => floor.spaces)

pub AisleSign is Json
pub FloorSign is Json
pub GarageSign is Json

// The slots that a sign may offer, worded apart from the code that counts them.
pub spec fn may_be_offered(slot: Slot, now: Moment) -> Bool {
  slot.health.trust is :trusted
    and slot.signal.last is :empty
    and slot.signal.heard_at is some(at)
    and -5s <= now - at <= 90s
}

pub spec fn was_just_taken(slot: Slot, walk: Duration, now: Moment) -> Bool {
  slot.health.trust is :trusted
    and slot.stay is some(stay)
    and stay.was_seen_arriving
    and -walk < now - stay.parked_at < walk
}

// At a steady flow, as many people are on their way as have parked in the time that the walk takes.
pub fn AisleSign.new(aisle: Str, slots: [Slot], walk: Duration, now: Moment) -> AisleSign {
  claim result.free == slots.count(slot => may_be_offered(slot, now))
  claim result.walking == slots.count(slot => was_just_taken(slot, walk, now))
  claim result.aisle == aisle

  free = slots.count(slot => slot.is_free(now))
  walking = slots.count(slot => slot.was_taken_within(walk, now))
  AisleSign { aisle, spaces: max(free - walking, 0), free, walking }
}

pub fn FloorSign.new(floor: Int, take aisles: List<AisleSign>) -> FloorSign {
  FloorSign { floor, spaces: aisles.sum(aisle => aisle.spaces), aisles }
}

pub fn GarageSign.new(take floors: List<FloorSign>) -> GarageSign {
  GarageSign { spaces: floors.sum(floor => floor.spaces), floors }
}
