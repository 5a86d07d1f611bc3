// The public list of the bicycles that were taken to the depot.
import json { Json }
import settings
import server/http { Anyone, Request }
import server/verbs { Verbs }
import ../label_lists { Filter, find_labels }
import ../policy { Policy }
import ../state { Name, State, database }

pub fn add_endpoints(edit router: http.Router<Text>) { router.read("GET /depot", show_depot) }

// Owners prove a bicycle theirs by describing it, so this must never have its description.
data Bicycle { number: Int, floor: Int, aisle: Text, rack: Text, slot: Int, removed_at: Moment }

data Depot is Json { bicycles: List<Bicycle> }
data Wanted is http.Query { rack: Name?, before: Int? }

fn show_depot(_: Anyone, request: Request, wanted: Wanted) -> Depot {
  (policy, now) = (settings.Given<Policy>.get(), Clock.now())
  database.read(request, state => depot_of(state, wanted, policy, now))
}

fn depot_of(state: State, wanted: Wanted, policy: Policy, now: Moment) -> Depot {
  // Each is at the depot, and is shown with nothing but its number, its place and its time.
  claim every shown in result.bicycles {
    state.labels.row(shown.number) is some(label)
      and label.removed is some(removed)
      and label.returned is none
      and shown == Bicycle {
        number: shown.number,
        floor: label.floor,
        aisle: label.aisle,
        rack: label.rack,
        slot: label.slot,
        removed_at: removed.at,
      }
  }

  filter = Filter { state: :removed, rack: wanted.rack, before: wanted.before }
  numbers = find_labels(state, filter, policy, now)
  Depot { bicycles: numbers.map(number => bicycle_of(state, number)) }
}

fn bicycle_of(state: State, number: Int) -> Bicycle {
  label = state.labels.get(number) else panic("a listed label has a record")
  removed = label.removed else panic("a removed label says when")
  Bicycle {
    number,
    floor: label.floor,
    aisle: label.aisle,
    rack: label.rack,
    slot: label.slot,
    removed_at: removed.at,
  }
}
