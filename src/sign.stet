// What the signs say.
import json { Json }
import ./slot { Slot }

// `spaces` is the number to display.
pub type AisleSign { pub readonly aisle: Text, pub readonly spaces: Int }
  claim @spaces >= 0

pub type FloorSign {
  pub readonly floor: Int,
  pub readonly spaces: Int,
  pub readonly aisles: List<AisleSign>,
}
  claim @spaces == @aisles.sum(aisle => aisle.spaces)

pub type GarageSign { pub readonly spaces: Int, pub readonly floors: List<FloorSign> }
  claim @spaces == @floors.sum(floor => floor.spaces)

pub AisleSign is Json
pub FloorSign is Json
pub GarageSign is Json

// The slots that a sign may offer, worded apart from the code that counts them.
spec fn may_be_offered(slot: Slot, now: Moment) -> Bool {
  slot.signal.last is :empty and slot.signal.heard_at is some(at) and -5s <= now - at <= 90s
}

pub fn AisleSign.new(aisle: Str, slots: [Slot], now: Moment) -> AisleSign {
  claim result.spaces == slots.count(slot => may_be_offered(slot, now))

  AisleSign { aisle, spaces: slots.count(slot => slot.is_free(now)) }
}

pub fn FloorSign.new(floor: Int, take aisles: List<AisleSign>) -> FloorSign {
  FloorSign { floor, spaces: aisles.sum(aisle => aisle.spaces), aisles }
}

pub fn GarageSign.new(take floors: List<FloorSign>) -> GarageSign {
  GarageSign { spaces: floors.sum(floor => floor.spaces), floors }
}
