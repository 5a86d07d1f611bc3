# Bicycle garage space counts
An HTTP service for one station's bicycle garage. Rack controllers report which slots are occupied. It spots sensors that flicker, stick or echo a neighbor, orders self-tests for them, and leaves them off the signs. It times each parked bicycle through outages, and gives attendants a route past doubtful slots and overdue bicycles. Attendants label those, and take them to the depot after a grace period, where owners can look them up. NOTES.md has the exact rules and the decisions behind them.

## Running it
    stet build
    ADMIN_TOKENS=boss:[REDACTED] tmp/main

| Setting | Default | |
|-|-|-|
| `ADMIN_TOKENS` | required | `name:token` pairs, with commas between them |
| `OVERSTAY_DAYS` | 14 | 1 to 365 |
| `GRACE_DAYS` | 7 | 1 to 60. Changing it leaves existing labels as they are |
| `HOST`, `PORT` | 127.0.0.1, 8080 | Put a proxy with TLS in front, and list its names in `HOSTS` |
| `DATA` | data | The folder for its data. Each change is on disk before its reply |

In another terminal, add an aisle and a rack, report as its controller, and read the sign:

```sh
url=http://127.0.0.1:8080
admin='Authorization: Bearer [REDACTED]'
curl -X PUT $url/aisles/a -H "$admin" --json '{"floor": 0, "position": 1, "walk_seconds": 45}'
curl -X PUT $url/racks/a1 -H "$admin" --json '{"aisle": "a", "position": 1, "slots": 3}'
key=$(curl -s -X POST $url/keys/controller/a1 -H "$admin" | sed 's/.*"key":"\([^"]*\)".*/\1/')

now=$(date -u +%Y-%m-%dT%H:%M:%SZ)
curl $url/racks/a1/reports -H "Authorization: Bearer $key" \
  --json '{"measured_at": "'$now'", "readings": ["empty", "occupied", "unknown"]}'

curl $url/signs/aisles/a    # {"aisle":"a","spaces":1,"free":1,"walking":0}
curl $url/route -H "$admin" # Slot 3 is silent.
curl $url/racks/a1/slots/3/findings -H "$admin" --json '{"saw": "empty", "sensor": "broken"}'
```

## What the operator has to know
- **Don't set the server's clock back.** A reading's age is told by that clock. When it catches up, an old reading is believed again, so a sign can offer a slot whose sensor is silent, a break in a stay can go unnoticed, and a label that has just lapsed can be open again.
- **A rack that's removed and added again counts as new hardware.** All its sensors are trusted, including those that were retired or waiting for an attendant, its bicycles' times start again, and their open labels lapse. To move a rack, `PUT` it without removing it.
- **Some faults go unseen.** An echo is missed if it began in an outage, or if its neighbor's sensor isn't trusted, so a slot can be called overdue with no bicycle in it. An echo that takes over from a real bicycle goes unseen too, since the slot never reads empty when that bicycle leaves. If four sensors of one rack all stick on empty, their slots are offered until one is out of use, as when it fails its daily test. The other three are doubted once the rack has filled 20 more times, and wait for an attendant after 40.
- **Monitor `/healthz`.** It gets 503 within 5 seconds of a report that can't be saved, as when the data folder is gone or the disk is full or hangs, and 200 within 5 seconds of one that is. It only learns from reports, so have your proxy go on passing them while it's 503.
- **Keep an aisle to 200 racks.** A larger one is allowed, but can make the signs fail with 507.
- **Labels are kept for good,** in memory as well as on disk. They don't slow signs or reports, but 200,000 add about a second to starting.
- **Back up `DATA` before you upgrade.** This release reads earlier releases' data, but they can't read its own. A stay that was saved before breaks were recorded counts as having had one up to its sensor's last reading, so it has the warning below for one overstay limit. A label whose `labelled_at` is from before the upgrade can get too little credit, if its stay had any time that wasn't counted.

## Routes
Bodies are JSON, and keys are bearer tokens. An admin may do all that an attendant may.

| Who | Route | |
|-|-|-|
| Anyone | `GET /signs`, `/signs/floors/:floor`, `/signs/aisles/:name` | Display `spaces`. For an aisle that's `free` less `walking`, and never below 0 |
| Anyone | `GET /depot` | The `bicycles` that were removed and not yet returned, each with only its label's `number`, `floor`, `aisle`, `rack`, `slot` and `removed_at`. Takes `rack` and `before`, as `/labels` does |
| Anyone | `GET /healthz` | 503 from when a report can't be saved, until one is saved or the server restarts. Otherwise 200 |
| Its controller | `POST /racks/:name/reports` | See below |
| Attendant | `GET /route`, or `/route?floor=0` | Racks in walking order, each with its `doubtful`, `silent`, `overdue` and `remove` slots. See below |
| Attendant | `GET /racks/:name` | Each slot's reading, sensor, bicycle and last finding. A bicycle has its open `label`'s number |
| Attendant | `POST /racks/:name/slots/:number/findings` | `saw` is `empty` or `bicycle`, and `sensor` is `working` or `broken`. The reply's `outcome` is `restored`, `retired`, `contradicted` or `silent` |
| Attendant | `POST /racks/:name/slots/:number/labels` | Labels an overdue bicycle, with a `description` of 1 to 200 characters and an optional `labelled_at`. Otherwise 422 `bad_time`, or else 409 `already_labelled` or `not_overdue` |
| Attendant | `POST /labels/:number/remove`, `/withdraw`, `/return` | No body. For a label that's due, open or removed, in that order. Otherwise 409 `wrong_state` |
| Attendant | `GET /labels/:number`, `/labels` | The list has at most 100 `labels`, highest number first. It takes `state`, `rack` and `before`, which keeps only lower numbers and has to fit in 64 bits |
| Admin | `GET /layout` | |
| Admin | `PUT`, `DELETE /aisles/:name` | `floor`, `position` on it, and `walk_seconds` from the first sign that shows the aisle |
| Admin | `PUT`, `DELETE /racks/:name` | `aisle`, `position` along it, and the number of `slots` |
| Admin | `GET /keys`; `POST`, `DELETE /keys/:role/:name` | The role is `attendant`, or `controller` with a rack's name. A key is shown once, and replaces the holder's last one |

**A controller** reports at every change, and at least every 30 seconds. It sends one reading for each slot, in order, and a `measured_at` that's later than its last report's and within 15 seconds of the server's clock. That's when it took the readings, and it stays the same if the report is sent again. Slots are numbered from 1. A reply lists the self-tests to run, and repeats them until a report answers them:

    reply:        {"accepted": true, "self_tests": [{"slot": 2, "test": 1}]}
    next report:  {"measured_at": …, "readings": […], "self_tests": [{"slot": 2, "test": 1, "passed": true}]}

A repeated or overtaken report gets `"accepted": false`, and one that's out of time gets 422. Neither changes anything.

**Send every result,** even if a newer test has been ordered, until a report that has it is accepted. A report may have results of several tests for one slot, in any order, and a failure outranks a pass. The same slot and test twice, or a slot that the rack lacks, gets 422 `bad_result`.

**Enter a finding on the spot,** and not after the round. It counts as made when it's entered, so a late one can excuse an echo that has begun since, and the empty slot can then be called overdue.

**A finding at a silent sensor** that calls it working has the outcome `silent`. If the sensor's first reading reaches the server within 5 minutes, inclusive, and differs from what was seen, the sensor is `distrusted` as `contradicted` and is back on the route. A later reading is believed, since a bicycle may have come or gone by then.

**An attendant** labels the bicycle at each `overdue` entry, which takes it off the route. **If you enter a label after the round, send the time that you wrote on it** as `labelled_at`, with its time zone:

    {"description": "Black, wicker basket", "labelled_at": "2027-03-03T12:00:10+01:00"}

It can be up to 12 hours ago, and not in the future. The label then gets credit for those hours, apart from any that didn't count for the bicycle, as in an outage. The bicycle still has to be overdue when you enter it.

Once the label is due, it comes back as a `remove` entry:

    {"slot": 1, "reason": "remove", "label": 7, "watched_since": "2027-03-02T07:00:00.000Z", "uncounted_seconds": 21600, "may_be_swapped": true}

1. **Check that the label is on the bicycle.** If it isn't, withdraw it and leave the bicycle. It can be labelled again. The new label runs from its own `labelled_at`, even from before the withdrawal, since both may be typed in after the round.
2. **Record the removal.** If that's refused, leave the bicycle.
3. **Only then take it.** If it's taken first, the sensor sees it go and the label lapses, so its owner won't find it on the depot's list.

An owner proves a bicycle theirs by describing it. Compare that with the label's `description`, and record the return.

| A label's `state` | |
|-|-|
| `waiting` | It's open, and its grace isn't served or its bicycle isn't overdue just now, as when its sensor is silent |
| `due` | It's open, its grace is served and its bicycle is overdue |
| `lapsed` | Its stay ended in another way than by its removal, or its rack was removed |
| `withdrawn`, `removed`, `returned` | An attendant did that, and it has `removed_at`, `removed_by` and so on |

A label also has its `number`, `description`, `grace_seconds`, `labelled_at`, `labelled_by`, and the `floor`, `aisle`, `rack` and `slot` where it was labelled. `entered_at` is the server's time when it was entered, which is also its `labelled_at` if none was sent. An open one has `served_seconds`, which is the bicycle's confirmed time since `labelled_at`, or since the next report if none had come by its entry. So it grows in steps, with each daily self-test. The grace is `GRACE_DAYS`, or the overstay limit if that's longer and `may_be_swapped` was true when it was entered.

**The warning** is the last three fields of an `overdue` or a `remove` entry. A sensor can't tell two bicycles apart. A stay has a *break* whenever its sensor is silent or not trusted, until the sensor is next both trusted and showing the bicycle. The stay goes on afterwards, though its owner may have left and someone else parked there. A blip or a routine test is no break.
- `may_be_swapped` is true if less than the overstay limit has passed since `watched_since`. This may then be another bicycle that has every right to be there, so don't remove it unless the label is on it. Once it's false, the slot has been watched for the whole limit.
- `watched_since` is when the latest break ended, or when the bicycle was parked if there was none.
- `uncounted_seconds` is the rack's view's `parked_seconds`, less its confirmed and unconfirmed seconds. It tells a hiccup from a month's outage. It covers the whole stay, including blips, time that a doubt threw away and the time since the last report.

The warning can't show a swap that left no break: one that took less than 10 seconds, one whose empty reading was never sent, or was lost or overtaken, between reports at most 90 seconds apart, or one at a sensor that stuck on occupied, or echoed its neighbor, and stayed trusted.

## What's proved, and what's tested
The numbers are those of the rules in NOTES.md. The proofs take the store's word for how its tables and indexes behave, and take the server's clock as the time, except where they name the controller's.

A *stay* is one bicycle's time in a slot, as far as its sensor can tell. Its time is *counted* as reports come, and *confirmed* when a self-test next passes. **No proof covers a swap that the service doesn't see,** as in an outage. The new bicycle then has the earlier one's time and its label, so rule 9 can't protect it, and an attendant has to check that the label is on it.

**Proved of the signs (1, 2),** from the stored data to the sign that each route hands to the JSON writer:
- An aisle's sign counts each slot of each of its racks once, and no others. It counts as free exactly those whose sensor is trusted, reads empty and was heard in the last 90 seconds. It shows that less its walkers, and never below 0.
- Its walkers are its stays that were seen to begin within one walk's time, and whose sensors are trusted. Telling an arrival from a bicycle that was already there is only tested.
- A floor's sign lists each of its aisles once, with that aisle's own count, and shows their sum. The garage's does the same for its floors.

**Proved of every change that any route saves,** and also checked as it's saved. These hold from when a rack is added until an admin removes it, which forgets all about it.
- A new rack has heard nothing. After that, only a report, a finding or a label changes a slot, so moving a rack doesn't. Labelling, withdrawing and removing change nothing in it but the stay's label, or end the stay.
- (3) A bicycle's time grows by no more than the time between two readings in a row, at most 90 seconds apart, in which a trusted sensor showed it. It's confirmed only when a trusted sensor's pending self-test ends in a pass.
- (4) Until its slot reads empty, a finding says that it's empty or its sensor is broken, or its removal is recorded after its grace, a bicycle keeps its time of arrival and its confirmed time. It keeps the rest too, as long as its sensor is trusted.
- (5) A sensor that's retired or waiting for an attendant comes back only with a finding that calls it working. It's retired only by one that calls it broken.
- (7) A stay's `watched_since` is only ever set to the present time. A stay only keeps an earlier one if its sensor is trusted before and after, and its readings are at most 90 seconds apart, with no `unknown` between them.
- (9, 13) A stay only gains a label with a new record, and that record's grace. The label starts with nothing served, unless it has a `labelled_at` and a report has come since. Then it starts with at most the time from `labelled_at` to the latest report. After that, its served time grows only as a bicycle's confirmed time may, under (3).
- (9) A label only becomes `removed` while it's on its slot's stay, its whole grace is served, and a trusted sensor showed the bicycle in the last 90 seconds.
- (12) A new label's record has the present time as its time of entry. Any time that the attendant gave is kept beside that, and is within the 12 hours up to it.
- (10) A label's record is never deleted or rewritten, even when its rack is removed. It only gains its next step, with the present time: withdrawn or removed, and after removed, returned.

**Proved of reports, findings and the limit.** Which reports are accepted is only tested, and so is that a passed test in a report reaches its slot.
- In a report that's accepted, each slot gets its own reading. A report only restores a sensor, or confirms its time, with a pass that names its slot and its pending test.
- (14) Failing any test that was ordered since a finding last restored, distrusted or retired the sensor puts it out of use, whatever else an accepted report says. Keeping count of which tests those are is only tested, apart from the pending one.
- Reading a report's results loses none and makes none up. They're refused exactly if one names a slot that the report has no reading for, or two name the same slot and test.
- Once a sensor has been doubted as stuck, it's never merely doubted as stuck again until it has read occupied or a finding has restored it. A doubt from before the upgrade doesn't count. When it's found stuck, and that it's then `distrusted`, are only tested.
- While a sensor stays trusted and shows a bicycle, all the time between readings at most 90 seconds apart counts. A day of it orders a test, and a pass confirms it. A doubt drops what isn't confirmed, and no test runs out of time during a silence.
- A bicycle keeps its stay if its slot reads occupied again within 10 seconds of reading empty, by the controller's clock. After that, the next bicycle gets none of its time.
- A sensor is no longer trusted if its bicycle was seen to arrive within 5 seconds after a trusted neighbor's, and both are still there a day later. The exception is a slot that has had a finding since that bicycle was parked. Finding the neighbors' stays and the times of arrival is only tested.
- A finding restores a sensor exactly if it's called working, is heard, and reads what the attendant saw. Seeing a bicycle at a silent sensor, and calling it working, changes neither the stay nor the sensor's state.
- If the latest finding called a silent sensor working, and its first reading since comes within 5 minutes and differs, a trusted or doubted sensor is `distrusted` as `contradicted`. One that's distrusted or retired stays as it is. A finding from before the upgrade doesn't count. That no other reading contradicts it is only tested.
- The limit is `OVERSTAY_DAYS` days of 24 hours, or 14. A bicycle is overdue exactly if its confirmed time has reached that and a trusted sensor shows it now. A slot's view says so, and the route calls no other bicycle overdue.
- (7) A break ends with the first report in which a trusted sensor shows the bicycle, or with the finding that restores its sensor. Nothing else moves `watched_since`. Each `overdue` or `remove` entry on the route has its stay's `watched_since`, and `may_be_swapped` is true exactly if that's less than the limit ago. No other entry has any of the three fields.
- (8) The rules above about a bicycle's time, and when it's overdue, hold whatever its `watched_since` is.

**Proved of labels:**
- (9) No report takes a label off a stay that goes on, or passes it to the next stay.
- (9) A label gains just the time that its stay does. That begins with the next report that shows the bicycle, or at once if the label has credit. A passed test makes the time served, and a doubt drops what isn't served yet. A finding adds none.
- (9) A label that's entered late gets credit for its stay's counted time since `labelled_at`, and never for more. Time that a doubt threw away is left out, and only the confirmed part is served at once.
- The credit is exact, unless the stay has had so many gaps that some are no longer recorded. It's only tested that this takes about 500 gaps in 12 hours, and costs under a minute.
- Labelling succeeds exactly if the bicycle is overdue and has no label, and any `labelled_at` is within the last 12 hours. The grace is `GRACE_DAYS` days or 7, or the limit if that's longer and the stay has been watched for less than it.
- A label is due exactly if it's open, its grace is served and its bicycle is overdue. Removing succeeds exactly for a due one, and ends the stay. Withdrawing succeeds exactly for an open one, and returning for a removed one. A refusal changes nothing.
- The route's `overdue` entries are only for bicycles with no label. Its `remove` entries are only for due ones, and have the label's number.
- (11) Each entry in the depot's list is for a label that's removed and not returned, and holds just its number, its place and when it was removed. That no other route shows a label to the public is only tested.

**Checked on every change, and not proved:** that a report is from the rack's own controller and a finding is from staff (6), that only staff add or change a label's record, that each rack is in an aisle, and the quotas.

**Only tested:**
- Which other sensors get doubted and with what fault, and the tests that are ordered for a doubt or an unchanging sensor. That a sensor that isn't trusted has no effect on the others, and that neither a blip nor a late report makes or hides an arrival.
- That a route applies a report or a finding to the rack and slot in its path, with the present time. That a rack's view and the attendants' route use the present time, and that the view numbers its slots rightly.
- The attendants' route's order, that it leaves nothing out, and the value of `uncounted_seconds`.
- That a label's route acts on the label or slot in its path, and the description, place, names and times that it records and shows. Which refusal it gives.
- A late label's credit for time from before an upgrade.
- The order, limit and filters of the lists of labels and of the depot, and that they leave nothing out.
- The break that's assumed for a stay that an earlier release saved.
- What `/healthz` gets.
- Signing in, who may call what, and the JSON that's read and written.
- That data, including a removal's record (10), survives crashes and power cuts.

Generated histories compare the server's replies, the route's warnings, the stuck rule and labels with plain models, and two searches send it generated requests in a garage with bicycles, doubts and pending tests. Those searches never get as far as a label, which takes a day of reports. test/largest.stet runs the largest garage, of 64,000 slots, and test/most_labels.stet runs it with 214,000 labels and a rack whose sensors all chatter. test/moved_data.stet takes the running server's data folder away.
