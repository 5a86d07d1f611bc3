# Bicycle garage space counts
This is an HTTP service for one station's bicycle garage. It tells the signs how many spaces are free, and it tells attendants which sensors to check and which bicycles have stayed too long.

Each rack's controller reports which of its slots are occupied. The service spots sensors that flicker, stick or echo a neighbor, orders self-tests for them, and leaves them off the signs. It also times each parked bicycle. Attendants label one that's overdue, and later take it to the depot, where its owner can look it up.

## Running it
Build the server and start it:

    stet build
    ADMIN_TOKENS=boss:[REDACTED] tmp/main

In another terminal, add an aisle and a rack, report as the rack's controller, and read the sign:

```sh
url=http://127.0.0.1:8080
admin='Authorization: Bearer [REDACTED]'
curl -X PUT $url/aisles/a -H "$admin" --json '{"floor": 0, "position": 1, "walk_seconds": 45}'
curl -X PUT $url/racks/a1 -H "$admin" --json '{"aisle": "a", "position": 1, "slots": 3}'
key=$(curl -s -X POST $url/keys/controller/a1 -H "$admin" | sed 's/.*"key":"\([^"]*\)".*/\1/')

now=$(date -u +%Y-%m-%dT%H:%M:%SZ)
curl $url/racks/a1/reports -H "Authorization: Bearer $key" \
  --json '{"measured_at": "'$now'", "readings": ["empty", "occupied", "unknown"]}'

curl $url/signs/aisles/a    # {"aisle":"a","spaces":1,"free":1,"walking":0}
curl $url/route -H "$admin" # It sends an attendant to slot 3, which gave no reading.
```

## The words used here
- A sensor is *silent* until its first reading, after 90 seconds without one, and while it's reported as `unknown`.
- A sensor is `trusted` until it shows a fault. One that's `doubted` is trusted again if it passes a self-test. One that's `distrusted` waits for an attendant, and one that's `retired` was taken out of use by an attendant.
- A *stay* is one bicycle's time in a slot, as far as the sensor can tell. It goes on through an outage, and through a *blip*, which is an empty reading of less than 10 seconds.
- A stay's time is *counted* while a trusted sensor shows the bicycle, and *confirmed* when the sensor next passes a self-test, usually once a day. A doubt throws away the time that isn't confirmed yet.
- A bicycle is *overdue* when its confirmed time has reached the *overstay limit*, and a trusted sensor shows it now.
- A stay has a *break* whenever its sensor is silent or not trusted, until the sensor is next both trusted and showing the bicycle. A blip or a routine test is no break.
- The *route* is an attendant's walk past the slots that need a look, and a *finding* is what they saw at one.
- A *label* is tied on an overdue bicycle. It has to serve a *grace* of further confirmed time before the bicycle may be removed.

NOTES.md has the finer rules, such as what counts as a flicker.

## For the operator
| Setting | Default | Meaning |
|-|-|-|
| `ADMIN_TOKENS` | required | These are `name:token` pairs, with commas between them. |
| `OVERSTAY_DAYS` | 14 | The overstay limit is 1 to 365 days. |
| `GRACE_DAYS` | 7 | The grace is 1 to 60 days. Changing it leaves existing labels as they are. |
| `HOST`, `PORT` | 127.0.0.1, 8080 | Put a proxy with TLS in front, and list its names in `HOSTS`. |
| `DATA` | data | The data is kept in this folder. Each change is on disk before its reply. |

- **Don't set the server's clock back.** A reading's age is told by that clock. When it catches up, an old reading is believed again, so a sign can offer a slot whose sensor is silent, a break can go unnoticed, and a label that has just lapsed can be open again.
- **A rack that's removed and added again counts as new hardware.** All its sensors are trusted, including those that were retired or distrusted, its bicycles' times start again, and their open labels lapse. To move a rack, `PUT` it without removing it.
- **Some echoes go unseen.** One is missed if it began in an outage, or if its neighbor's sensor isn't trusted, so a slot can be called overdue with no bicycle in it. One that takes over from a real bicycle is missed too, since the slot never reads empty when that bicycle leaves.
- **Four stuck sensors can hide each other.** If four of one rack all stick on empty, their slots are offered until one is out of use, as when it fails its daily test. The other three are doubted once the rack has filled 20 more times, and wait for an attendant after 40.
- **Monitor `/healthz`.** It gets 503 within 5 seconds of a report that can't be saved, as when the data folder is gone or the disk is full or hangs. It gets 200 again within 5 seconds of one that is saved, or after a restart. It only learns from reports, so have your proxy go on passing them while it's 503.
- **Keep an aisle to 200 racks.** A larger one is allowed, but can make the signs fail with 507.
- **Labels are kept for good,** in memory as well as on disk. They don't slow signs or reports, but 200,000 add about a second to starting.
- **Back up `DATA` before you upgrade.** This release reads earlier releases' data, but they may not be able to read its own. A stay that was saved before breaks were recorded counts as having had one up to its sensor's last reading, so the route warns of a swap for one overstay limit. A label that was tied on before an upgrade and entered after it can be credited with too little time, if its stay had any that wasn't counted.

## For a controller's maker
A controller posts to `/racks/:name/reports` at every change, and at least every 30 seconds. It sends one reading for each slot, in order, and slots are numbered from 1.

`measured_at` is when it took the readings, and stays the same if the report is sent again. It has to be later than the last report's, and within 15 seconds of the server's clock. A repeated or overtaken report gets `"accepted": false`, and one that's out of time gets 422. Neither changes anything.

A reply lists the self-tests to run, and repeats them until a report answers them:

    reply:        {"accepted": true, "self_tests": [{"slot": 2, "test": 1}]}
    next report:  {"measured_at": …, "readings": […], "self_tests": [{"slot": 2, "test": 1, "passed": true}]}

**Send every result,** even if a newer test has been ordered, until a report that has it is accepted. A report may have results of several tests for one slot, in any order, and a failure outranks a pass. The same slot and test twice, or a slot that the rack lacks, gets 422 `bad_result`.

## For an attendant
`GET /route` lists the racks to visit in walking order, each with its `doubtful`, `silent`, `overdue` and `remove` slots.

### A doubtful or silent slot
Enter a finding. `saw` is `empty` or `bicycle`, and `sensor` is `working` or `broken`. The reply's `outcome` is `restored`, `retired`, `contradicted` or `silent`.

    curl $url/racks/a1/slots/3/findings -H "$admin" --json '{"saw": "empty", "sensor": "broken"}'

**Enter it on the spot,** and not after the round. It counts as made when it's entered, so a late one can excuse an echo that has begun since, and the empty slot can then be called overdue.

If you call a silent sensor working, the outcome is `silent`. If its first reading reaches the server within 5 minutes, inclusive, and differs from what you saw, it's `distrusted` as `contradicted` and is back on the route. A later reading is believed, since a bicycle may have come or gone by then.

### An overdue bicycle
Label it, which takes it off the route. **If you enter a label after the round, send the time that you wrote on it** as `labelled_at`, with its time zone:

    {"description": "Black, wicker basket", "labelled_at": "2027-03-03T12:00:10+01:00"}

That time can be up to 12 hours ago, and not in the future. The label then gets *credit* for those hours, apart from any that didn't count for the bicycle, as in an outage. The bicycle still has to be overdue when you enter it.

### A bicycle to remove
Once its label is due, it's back on the route:

    {"slot": 1, "reason": "remove", "label": 7, "watched_since": "2027-03-02T07:00:00.000Z", "uncounted_seconds": 21600, "may_be_swapped": true}

1. **Check that the label is on the bicycle.** If it isn't, withdraw it and leave the bicycle, which can be labelled again. The new label runs from its own `labelled_at`, even from before the withdrawal, since both may be typed in after the round.
2. **Record the removal.** If that's refused, leave the bicycle.
3. **Only then take it.** If it's taken first, the sensor sees it go and the label lapses, so its owner won't find it on the depot's list.

An owner proves a bicycle theirs by describing it. Compare that with the label's `description`, and record the return.

### The warning of a swap
A sensor can't tell two bicycles apart. If one leaves during a break and another is parked there, the new one has the earlier one's time and its label. So each `overdue` or `remove` entry ends with these fields:
- `watched_since` is when the latest break ended, or when the bicycle was parked if there was none.
- `may_be_swapped` is true if that's less than the overstay limit ago. This may then be a bicycle that has every right to be there, so don't remove it unless the label is on it.
- `uncounted_seconds` is the whole stay's length, less its confirmed and unconfirmed seconds. It tells a hiccup from a month's outage. It includes blips, time that a doubt threw away and the time since the last report.

The warning can't show a swap that left no break. That happens if the swap took less than 10 seconds, if its empty reading was never sent, or was lost or overtaken, between reports at most 90 seconds apart, or if the sensor stuck on occupied or echoed its neighbor, and stayed trusted.

### What a label shows
| `state` | Meaning |
|-|-|
| `waiting` | It's open, and its grace isn't served or its bicycle isn't overdue just now, as when its sensor is silent. |
| `due` | It's open, its grace is served and its bicycle is overdue. |
| `lapsed` | Its stay ended in another way than by its removal, or its rack was removed. |
| `withdrawn`, `removed`, `returned` | An attendant did that, and it has `removed_at`, `removed_by` and so on. |

A label also has its `number`, `description`, `labelled_at` and `labelled_by`, and the `floor`, `aisle`, `rack` and `slot` where it was labelled. `entered_at` is the server's time when it was entered, which is also its `labelled_at` if none was sent.

`grace_seconds` is `GRACE_DAYS`, or the overstay limit if that's longer and `may_be_swapped` was true when the label was entered. An open label has `served_seconds`, which is the bicycle's confirmed time since `labelled_at`, or since the next report if none had come by its entry. So it grows in steps, with each daily self-test.

## The endpoints
Bodies are JSON, and keys are bearer tokens. An admin may do all that an attendant may.

| Who | Endpoint | What it does |
|-|-|-|
| Anyone | `GET /signs`, `/signs/floors/:floor`, `/signs/aisles/:name` | A sign displays `spaces`. For an aisle that's its `free` slots less the people who are `walking` to it, and never below 0. |
| Anyone | `GET /depot` | It lists the `bicycles` that were removed and not yet returned, each with only its label's `number`, `floor`, `aisle`, `rack`, `slot` and `removed_at`. It takes `rack` and `before`, as `/labels` does. |
| Anyone | `GET /healthz` | It says whether reports are being saved. |
| Its controller | `POST /racks/:name/reports` | It takes readings and the results of self-tests. |
| Attendant | `GET /route`, or `/route?floor=0` | It gives the route for the garage, or for one floor. |
| Attendant | `GET /racks/:name` | It shows each slot's reading, sensor, bicycle and last finding. A bicycle has its open `label`'s number. |
| Attendant | `POST /racks/:name/slots/:number/findings` | It takes a finding. |
| Attendant | `POST /racks/:name/slots/:number/labels` | It labels an overdue bicycle, with a `description` of 1 to 200 characters and an optional `labelled_at`. A refusal is 422 `bad_time`, or else 409 `already_labelled` or `not_overdue`. |
| Attendant | `POST /labels/:number/remove`, `/withdraw`, `/return` | These take no body. The label has to be due, open or removed, in that order, or the reply is 409 `wrong_state`. |
| Attendant | `GET /labels/:number`, `/labels` | The list has at most 100 `labels`, highest number first. It takes `state`, `rack` and `before`, which keeps only lower numbers and has to fit in 64 bits. |
| Admin | `GET /layout` | It lists the aisles and their racks. |
| Admin | `PUT`, `DELETE /aisles/:name` | An aisle has a `floor`, a `position` on it, and `walk_seconds` from the first sign that shows it. |
| Admin | `PUT`, `DELETE /racks/:name` | A rack has an `aisle`, a `position` along it, and a number of `slots`. |
| Admin | `GET /keys`; `POST`, `DELETE /keys/:role/:name` | The role is `attendant`, or `controller` with a rack's name. A key is shown once, and replaces the holder's last one. |

## What's proved, and what's only tested
The numbers are those of the rules in NOTES.md that must always hold. The proofs take the store's word for how its tables and indexes behave, and the server's clock for the time. Those about a rack hold until it's removed. **No proof covers a swap that the service doesn't see,** so an attendant always has to check that the label is on the bicycle.

| Rule | What's proved | What's only tested |
|-|-|-|
| 1. Free slots | An aisle's sign counts as free exactly its slots whose sensors are trusted, read empty and were heard in the last 90 seconds. | Spotting most faults is only tested, and so is telling an arrival from a bicycle that was already there. |
| 2. Sums | A floor's sign has each of its aisles once, and shows their sum. So does the garage's for its floors. | |
| 3. Trusted time | Time only counts between a trusted sensor's readings of a bicycle that are at most 90 seconds apart. Only a passed test confirms it, and the route calls no bicycle overdue with less confirmed time than the limit. | That a passed test in a report reaches its slot is only tested. |
| 4. Outages | A bicycle keeps its time of arrival and its confirmed time until its slot reads empty, a finding ends its stay or its removal is recorded. It keeps the rest too while its sensor is trusted. | That this survives a crash is only tested. |
| 5. Sensors out of use | A retired or distrusted sensor only comes back with a finding that calls it working. | |
| 6. Callers | Nothing is proved, but the rule is checked on every change that's saved. | Signing in is only tested. |
| 7. The warning | `watched_since` starts again after each break. Each `overdue` or `remove` entry has it, and `may_be_swapped` is true exactly if it's less than the limit ago. | The value of `uncounted_seconds`, and the break that's assumed after an upgrade, are only tested. |
| 8. Its effect | The proofs of a bicycle's time, and of when it's overdue, hold whatever its `watched_since` is. | |
| 9. Removals | A removal is only recorded while the label is on its slot's stay, its whole grace is served and a trusted sensor shows the bicycle. A label serves only confirmed time, and never passes to the next stay. | A late label's credit for time from before an upgrade, and how little a chattering sensor costs it, are only tested. |
| 10. Records | No change deletes or rewrites a label's record. It only gains its next step. | That it survives crashes and power cuts is only tested. |
| 11. Privacy | Each entry in the depot's list holds just a number, a place and a time of removal. | That no other endpoint shows a label to the public is only tested. |
| 12. Time of entry | A new label's record has the present time, and any `labelled_at` is kept beside that. | That replies show those times is only tested. |
| 13. No credit | A label with no `labelled_at` starts with nothing served, and gains nothing until a report has come. | |
| 14. Failed tests | Reading a report loses none of its results. In an accepted report, a failed test puts its sensor out of use, unless a finding has restored, distrusted or retired it since the test was ordered. | Keeping count of which tests those are is only tested, apart from the pending one. |

It's also checked on every change, and not proved, that only staff change a label's record, that each rack is in an aisle, and that the quotas hold.

The code proves some finer points too, which `stet prove --list-claims` lists. All else is only tested. That includes which reports are accepted, that each endpoint acts on the rack, slot or label in its path and at the present time, the order and completeness of the route and the lists, `/healthz`, who may call what, and the JSON that's read and written.

The tests compare the server with plain models over generated histories, and send it generated requests, though those never get as far as a label. The scripts in test/ run the built server with 64,000 slots, with 214,000 labels, and with its data folder taken away. To check it all, run `stet prove --thorough` and then `stet test --thorough --scripts`.
