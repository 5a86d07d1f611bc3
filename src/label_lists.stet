// Finds the labels for a list, without reading all of those that have piled up.
import ./label { LabelState }
import ./labelling { standing_of }
import ./policy { Policy }
import ./state { State, filter_key }

const page_size = 100

// `before` keeps only lower numbers.
pub data Filter { state: LabelState? = none, rack: Text? = none, before: Int? = none }

// Returns their numbers, highest first.
pub fn find_labels(state: State, filter: Filter, policy: Policy, now: Moment) -> List<Int> {
  claim if filter.state == :removed {
    every number in result {
      state.labels.row(number) is some(label)
        and label.removed is not none
        and label.returned is none
    }
  }

  var found = List<Int>()

  // The index can't tell an open label from the many that have lapsed, but the racks can.
  if filter.state is some(:waiting | :due) {
    for number in reverse numbers_on_bicycles(state, filter).sorted() {
      if is_wanted(state, number, filter, policy, now) { found.push(number) }
      if found.size == page_size { break }
    }

    return found
  }

  key = filter_key(filter.rack, filter.state)
  for row in state.labels.all_with_key(it => it.filter, key).before(filter.before).reversed() {
    if is_wanted(state, row.key(), filter, policy, now) { found.push(row.key()) }
    if found.size == page_size { break }
  }

  found
}

fn numbers_on_bicycles(state: State, filter: Filter) -> List<Int> {
  var numbers = List<Int>()
  for row in state.racks.all() {
    if filter.rack is some(name) and name != row.key() { continue }
    numbers.append(row.value().slots.filter_map(slot => slot.stay?.label?.number))
  }

  if filter.before is some(limit) { numbers.retain(number => number < limit) }
  numbers
}

fn is_wanted(state: State, number: Int, filter: Filter, policy: Policy, now: Moment) -> Bool {
  wanted = filter.state else return true
  label = state.labels.get(number) else panic("every label has a record")
  standing_of(state, number, label, policy, now).state == wanted
}
