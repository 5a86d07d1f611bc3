# Bicycle garage space counts
An HTTP service for one station's bicycle garage. Rack controllers report which slots are occupied. It spots sensors that flicker, stick or echo a neighbor, orders self-tests for them, and leaves them off the signs. It times each parked bicycle through outages, and gives attendants a route past doubtful slots and overdue bicycles. NOTES.md has the exact rules and the decisions behind them.

## Running it
    stet build
    ADMIN_TOKENS=boss:[REDACTED] tmp/main

| Setting | Default | |
|-|-|-|
| `ADMIN_TOKENS` | required | `name:token` pairs, with commas between them |
| `OVERSTAY_DAYS` | 14 | 1 to 365 |
| `HOST`, `PORT` | 127.0.0.1, 8080 | Put a proxy with TLS in front, and list its names in `HOSTS` |
| `DATA` | data | The folder for its data. Each change is on disk before its reply |

In another terminal, add an aisle and a rack, report as its controller, and read the sign:

```sh
url=http://127.0.0.1:8080
admin='Authorization: Bearer [REDACTED]'
curl -X PUT $url/aisles/a -H "$admin" --json '{"floor": 0, "position": 1, "walk_seconds": 45}'
curl -X PUT $url/racks/a1 -H "$admin" --json '{"aisle": "a", "position": 1, "slots": 3}'
key=$(curl -s -X POST $url/keys/controller/a1 -H "$admin" | sed 's/.*"key":"\([^"]*\)".*/\1/')

now=$(date -u +%Y-%m-%dT%H:%M:%SZ)
curl $url/racks/a1/reports -H "Authorization: Bearer $key" \
  --json '{"measured_at": "'$now'", "readings": ["empty", "occupied", "unknown"]}'

curl $url/signs/aisles/a    # {"aisle":"a","spaces":1,"free":1,"walking":0}
curl $url/route -H "$admin" # Slot 3 is silent.
curl $url/racks/a1/slots/3/findings -H "$admin" --json '{"saw": "empty", "sensor": "broken"}'
```

## What the operator has to know
- **Don't set the server's clock back.** A reading's age is told by that clock. When it catches up, an old reading is believed again, so a sign can offer a slot whose sensor is silent, and a break in a stay can go unnoticed.
- **A rack that's removed and added again counts as new hardware.** All its sensors are trusted, including those that were retired or waiting for an attendant, and its bicycles' times start again. To move a rack, `PUT` it without removing it.
- **Some faults go unseen.** An echo is missed if it began in an outage, or if its neighbor's sensor isn't trusted, so a slot can be called overdue with no bicycle in it. If four sensors of one rack all stick on empty, their slots are offered until one fails its daily test.
- **Back up `DATA` before you upgrade.** This release reads earlier releases' data, but they can't read its own. A stay that was saved before breaks were recorded counts as having had one up to its sensor's last reading, so it has the warning below for one overstay limit.

## Routes
Bodies are JSON, and keys are bearer tokens. An admin may do all that an attendant may.

| Who | Route | |
|-|-|-|
| Anyone | `GET /signs`, `/signs/floors/:floor`, `/signs/aisles/:name` | Display `spaces`. For an aisle that's `free` less `walking`, and never below 0 |
| Anyone | `GET /healthz` | |
| Its controller | `POST /racks/:name/reports` | See below |
| Attendant | `GET /route`, or `/route?floor=0` | Racks in walking order, each with its `doubtful`, `silent` and `overdue` slots. See below |
| Attendant | `GET /racks/:name` | Each slot's reading, sensor, bicycle and last finding |
| Attendant | `POST /racks/:name/slots/:number/findings` | `saw` is `empty` or `bicycle`, and `sensor` is `working` or `broken`. The reply's `outcome` is `restored`, `retired`, `contradicted` or `silent` |
| Admin | `GET /layout` | |
| Admin | `PUT`, `DELETE /aisles/:name` | `floor`, `position` on it, and `walk_seconds` from the first sign that shows the aisle |
| Admin | `PUT`, `DELETE /racks/:name` | `aisle`, `position` along it, and the number of `slots` |
| Admin | `GET /keys`; `POST`, `DELETE /keys/:role/:name` | The role is `attendant`, or `controller` with a rack's name. A key is shown once, and replaces the holder's last one |

**A controller** reports at every change, and at least every 30 seconds. It sends one reading for each slot, in order, and a `measured_at` that's later than its last report's and within 15 seconds of the server's clock. That's when it took the readings, and it stays the same if the report is sent again. Slots are numbered from 1. A reply lists the self-tests to run, and repeats them until a report answers them:

    reply:        {"accepted": true, "self_tests": [{"slot": 2, "test": 1}]}
    next report:  {"measured_at": …, "readings": […], "self_tests": [{"slot": 2, "test": 1, "passed": true}]}

A repeated or overtaken report gets `"accepted": false`, and one that's out of time gets 422. Neither changes anything.

**An attendant** should read an `overdue` entry's warning before taking a bicycle away:

    {"slot": 1, "reason": "overdue", "watched_since": "2027-03-02T07:00:00.000Z", "uncounted_seconds": 21600, "may_be_swapped": true}

A sensor can't tell two bicycles apart. A stay has a *break* whenever its sensor is silent or not trusted, until the sensor is next both trusted and showing the bicycle. The stay goes on afterwards, though its owner may have left and someone else parked there. A blip or a routine test is no break.
- `may_be_swapped` is true if less than the overstay limit has passed since `watched_since`. This may then be another bicycle that has every right to be there, so don't remove it on the route's word alone. Once it's false, the slot has been watched for the whole limit.
- `watched_since` is when the latest break ended, or when the bicycle was parked if there was none.
- `uncounted_seconds` is the rack's view's `parked_seconds`, less its confirmed and unconfirmed seconds. It tells a hiccup from a month's outage. It covers the whole stay, including blips, time that a doubt threw away and the time since the last report.

The warning can't show a swap that left no break: one that took less than 10 seconds, one whose empty reading was never sent, or was lost or overtaken, between reports at most 90 seconds apart, or one at a sensor that stuck on occupied and stayed trusted.

## What's proved, and what's tested
The numbers are those of the rules in NOTES.md. The proofs take the store's word for how its tables and indexes behave, and take the server's clock as the time, except where they name the controller's.

**Proved of the signs (1, 2),** from the stored data to the sign that each route hands to the JSON writer:
- An aisle's sign counts each slot of each of its racks once, and no others. It counts as free exactly those whose sensor is trusted, reads empty and was heard in the last 90 seconds. It shows that less its walkers, and never below 0.
- Its walkers are its stays that were seen to begin within one walk's time, and whose sensors are trusted. Telling an arrival from a bicycle that was already there is only tested.
- A floor's sign lists each of its aisles once, with that aisle's own count, and shows their sum. The garage's does the same for its floors.

**Proved of every change that any route saves,** and also checked as it's saved. These hold from when a rack is added until an admin removes it, which forgets all about it.
- A new rack has heard nothing. After that, only a report or a finding changes a slot, so moving a rack doesn't.
- (3) A bicycle's time grows by no more than the time between two readings in a row, at most 90 seconds apart, in which a trusted sensor showed it. It's confirmed only when a trusted sensor's pending self-test ends in a pass.
- (4) Until its slot reads empty, or a finding says that it's empty or its sensor is broken, a bicycle keeps its time of arrival and its confirmed time. It keeps the rest too, as long as its sensor is trusted.
- (5) A sensor that's retired or waiting for an attendant comes back only with a finding that calls it working. It's retired only by one that calls it broken.
- (7) A stay's `watched_since` is only ever set to the present time. A stay only keeps an earlier one if its sensor is trusted before and after, and its readings are at most 90 seconds apart, with no `unknown` between them.

**Proved of reports, findings and the limit:**
- In a report that's accepted, each slot hears its own reading, and only gains from a passing result that names it and its pending test. Failing that test always puts its sensor out of use.
- While a sensor stays trusted and shows a bicycle, all the time between such readings counts. A day of it orders a test, and a pass confirms it. A doubt drops what isn't confirmed, and no test runs out of time during a silence.
- A bicycle keeps its stay if its slot reads occupied again within 10 seconds of reading empty, by the controller's clock. After that, the next bicycle gets none of its time. A swap that the service never hears of isn't covered.
- A sensor is no longer trusted once it has shown a bicycle for a day that arrived within 5 seconds after a neighbor's, if there has been no finding since it was parked. Seeing an earlier bicycle there excuses nothing. Finding the neighbors' stays and the times of arrival is only tested.
- A finding restores a sensor exactly if it's called working, is heard, and reads what the attendant saw. Seeing a bicycle at a silent sensor, and calling it working, changes neither the stay nor the sensor's state.
- The limit is `OVERSTAY_DAYS` days of 24 hours, or 14. A bicycle is overdue exactly if its confirmed time has reached that and a trusted sensor shows it now. A slot's view says so, and the route calls no other bicycle overdue.
- (7) A break ends with the first report in which a trusted sensor shows the bicycle, or with the finding that restores its sensor. Nothing else moves `watched_since`. Each overdue entry on the route has its stay's `watched_since`, and `may_be_swapped` is true exactly if that's less than the limit ago. No other entry has any of the three fields.
- (8) The rules above about a bicycle's time, and when it's overdue, hold whatever its `watched_since` is.

**Checked on every change, and not proved:** that a report is from the rack's own controller and a finding is from staff (6), that each rack is in an aisle, and the quotas.

**Only tested:**
- Which other sensors get doubted and with what fault, and the tests that are ordered for a doubt or an unchanging sensor. That failing an earlier test counts too, and that neither a blip nor a late report makes or hides an arrival.
- That a route applies a report or a finding to the rack and slot in its path, with the present time. That a rack's view and the attendants' route use the present time, and that the view numbers its slots rightly.
- The attendants' route's order, that it leaves nothing out, and the value of `uncounted_seconds`.
- The break that's assumed for a stay that an earlier release saved.
- Signing in, who may call what, and the JSON that's read and written.
- That data survives crashes and power cuts.

Generated histories compare the server's replies and the route's warnings with plain models, and two searches send it generated requests in a garage with bicycles, doubts and pending tests. test/largest.stet runs the largest garage, of 64,000 slots.
