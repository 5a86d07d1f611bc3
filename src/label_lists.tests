import system { FakeEnv }
import ./label { Step }
import ./rack { Rack }
import ./slot { News, Slot }
import ./state { Aisle }
import ./support/fixtures { answers_for, noon }

with Env = FakeEnv.new()

fn overdue_slot() -> Slot {
  var slot = Slot.new()
  for minutes in reverse 0..=24h / 1m + 1 {
    at = noon - 1m * minutes
    slot.hear(News { reading: :occupied, measured_at: at, answers: answers_for(slot) }, at)
  }

  slot
}

test "a list has the highest 100 that match, and `before` leads to the rest" {
  Env.vars["OVERSTAY_DAYS"] = "1"
  (policy, slots) = (Policy.from_settings(), List.filled(64, overdue_slot()))
  var state = State {}
  state.aisles.put("a", Aisle { floor: 0, position: 0, walk_seconds: 0 })
  names = ["a", "b", "c", "d"]
  for name in names {
    state.racks.put(name, Rack { aisle: "a", position: 0, slots })
  }

  // The racks take turns, so the odd numbers are those of "a" and "c", which then lapse.
  for number in 1..=64 {
    for name in names {
      _ = labelling.put_on(edit state, name, number, "Red", policy, Step { at: noon, by: "ann" })
    }
  }

  for name in ["a", "c"] { state.racks.remove(name) }
  (wanted, highest, gap) =
    each((none, 256, 1), (some(LabelState.waiting), 256, 2), (some(LabelState.lapsed), 255, 2))
  first = find_labels(state, Filter { state: wanted }, policy, noon)
  expect first == List.filled_by(100, i => highest - gap * i)
  second = find_labels(state, Filter { state: wanted, before: first.last() }, policy, noon)
  expect second == List.filled_by(if gap == 1 { 100 } else { 28 }, i => highest - gap * (100 + i))

  of_rack = find_labels(state, Filter { state: wanted, rack: "b", before: 10 }, policy, noon)
  expect of_rack == if wanted == :lapsed { [] } else { [6, 2] }
}
