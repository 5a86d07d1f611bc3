// The evidence against a trusted sensor. It starts afresh after each doubt.
import server/store
import ./health { Fault }
import ./signal { Signal }
import ./stay { Stay }

const flicker_changes = 6
const flicker_window = 5m

const echo_changes = 4  // Two bicycles have come and gone.
const echo_lag = 5s
const longest_shared_stay = 24h

const passes_when_stuck = 20

// `stay` is set if the report shows a bicycle that was already there.
pub data Neighbor { signal: Signal, stay: Stay? }

// What a report shows of the rest of the rack.
pub data Surroundings {
  neighbors: [Neighbor?; 2] = [none, none],  // left and right, if their sensors are trusted
  is_filling_up: Bool = false,               // Someone has just taken one of its last few slots.
}

pub type Symptoms {
  recent_changes: List<Moment> = [],  // by the controller's clock
  echoes: [Int; 2] = [0, 0],  // how many changes in a row have followed each neighbor's
  passed_over: Int = 0,  // how often the rack has been filling up while this stayed empty
  pub readonly quiet: Duration = 0s,  // how long it has been heard since a change or a passed test
}

pub Symptoms is store.Row

pub fn Symptoms.new() -> Symptoms { Symptoms {} }

pub fn Symptoms.note_passed_test(edit self) { @quiet = 0s }

// Takes in one report, after which the sensor's signal is `signal`.
pub fn Symptoms.observe(
  edit self,
  signal: Signal,
  around: Surroundings,
  is_change: Bool,
  elapsed: Duration,
  measured_at: Moment,
  now: Moment,
) {
  @recent_changes.retain(at => 0s <= measured_at - at <= flicker_window)
  if is_change {
    @recent_changes.push(measured_at)
    for side in 0..2 {
      @echoes[side] = if follows(signal, around.neighbors[side], now) {
        @echoes[side] + 1
      } else {
        0
      }
    }
  }

  @quiet = if is_change { 0s } else { @quiet + elapsed }
  match signal.reading(now) {
    :occupied => @passed_over = 0
    :empty => if around.is_filling_up { @passed_over += 1 }
    :unknown => {}
  }
}

// `unchecked` is the stay that the sensor shows, unless an attendant has seen its bicycle.
pub fn Symptoms.diagnose(self, unchecked: Stay?, around: Surroundings, now: Moment) -> Fault? {
  if @recent_changes.size >= flicker_changes { return :flickering }
  for side in 0..2 {
    if @echoes[side] >= echo_changes { return :echoing }
    if shares_long_stay(unchecked, around.neighbors[side], now) { return :echoing }
  }

  if @passed_over >= passes_when_stuck { :stuck } else { none }
}

// Whether the sensor's last change was its neighbor's too, at the same time or just before.
fn follows(signal: Signal, neighbor: Neighbor?, now: Moment) -> Bool {
  other = neighbor?.signal else return false
  (some(own_change), some(other_change)) = (signal.changed_at, other.changed_at) else return false
  other.reading(now) == signal.last and 0s <= own_change - other_change <= echo_lag
}

// The echo of an abandoned bicycle arrives only once, and passes every self-test. It has to be
// doubted before the first of those confirms its time.
fn shares_long_stay(stay: Stay?, neighbor: Neighbor?, now: Moment) -> Bool {
  (some(own), some(other)) = (stay, neighbor?.stay) else return false
  (some(own_arrival), some(other_arrival)) = (own.arrival(), other.arrival()) else return false
  0s <= own_arrival - other_arrival <= echo_lag and now - own.parked_at >= longest_shared_stay
}
