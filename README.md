# Bicycle garage space counts
An HTTP service for one station's bicycle garage. Rack controllers report which slots are occupied. It spots sensors that flicker, stick or echo a neighbor, orders self-tests for them, and leaves them off the signs. It times each parked bicycle through outages, and gives attendants a route past doubtful slots and overdue bicycles. NOTES.md has the exact rules and the open questions.

## Running it
    stet build
    ADMIN_TOKENS=boss:[REDACTED] tmp/main

| Setting | Default | |
|-|-|-|
| `ADMIN_TOKENS` | required | `name:token` pairs, with commas between them |
| `OVERSTAY_DAYS` | 14 | 1 to 365 |
| `HOST`, `PORT` | 127.0.0.1, 8080 | Put a proxy with TLS in front, and list its names in `HOSTS` |
| `DATA` | data | The folder for its data. Each change is on disk before its reply |

In another terminal, add an aisle and a rack, report as its controller, and read the sign:

```sh
url=http://127.0.0.1:8080
admin='Authorization: Bearer [REDACTED]'
curl -X PUT $url/aisles/a -H "$admin" --json '{"floor": 0, "position": 1, "walk_seconds": 45}'
curl -X PUT $url/racks/a1 -H "$admin" --json '{"aisle": "a", "position": 1, "slots": 3}'
key=$(curl -s -X POST $url/keys/controller/a1 -H "$admin" | sed 's/.*"key":"\([^"]*\)".*/\1/')

now=$(date -u +%Y-%m-%dT%H:%M:%SZ)
curl $url/racks/a1/reports -H "Authorization: Bearer $key" \
  --json '{"measured_at": "'$now'", "readings": ["empty", "occupied", "unknown"]}'

curl $url/signs/aisles/a    # {"aisle":"a","spaces":1,"free":1,"walking":0}
curl $url/route -H "$admin" # Slot 3 is silent.
curl $url/racks/a1/slots/3/findings -H "$admin" --json '{"saw": "empty", "sensor": "broken"}'
```

## Routes
Bodies are JSON, and keys are bearer tokens. An admin may do all that an attendant may.

| Who | Route | |
|-|-|-|
| Anyone | `GET /signs`, `/signs/floors/:floor`, `/signs/aisles/:name` | Display `spaces`. For an aisle that's `free` less `walking`, and never below 0 |
| Anyone | `GET /healthz` | |
| Its controller | `POST /racks/:name/reports` | See below |
| Attendant | `GET /route`, or `/route?floor=0` | Racks in walking order, each with its `doubtful`, `silent` and `overdue` slots |
| Attendant | `GET /racks/:name` | Each slot's reading, sensor, bicycle and last finding |
| Attendant | `POST /racks/:name/slots/:number/findings` | `saw` is `empty` or `bicycle`, and `sensor` is `working` or `broken`. The reply's `outcome` is `restored`, `retired`, `contradicted` or `silent` |
| Admin | `GET /layout` | |
| Admin | `PUT`, `DELETE /aisles/:name` | `floor`, `position` on it, and `walk_seconds` from the first sign that shows the aisle |
| Admin | `PUT`, `DELETE /racks/:name` | `aisle`, `position` along it, and the number of `slots` |
| Admin | `GET /keys`; `POST`, `DELETE /keys/:role/:name` | The role is `attendant`, or `controller` with a rack's name. A key is shown once, and replaces the holder's last one |

**A controller** reports at every change, and at least every 30 seconds. It sends one reading for each slot, in order, and a `measured_at` that's later than its last report's and within 15 seconds of the server's clock. Slots are numbered from 1. A reply lists the self-tests to run, and repeats them until a report answers them:

    reply:        {"accepted": true, "self_tests": [{"slot": 2, "test": 1}]}
    next report:  {"measured_at": …, "readings": […], "self_tests": [{"slot": 2, "test": 1, "passed": true}]}

A repeated or overtaken report gets `"accepted": false`, and one that's out of time gets 422. Neither changes anything.

## What's proved, and what's tested
Proved, for every input:
- Of the slots that it's given, an aisle's sign counts as free exactly those whose sensor is trusted, reads empty and was heard in the last 90 seconds. It never shows more than that, or less than 0. Gathering an aisle's slots and estimating its walkers are only tested.
- A floor's count is the sum of the aisles listed with it, and the garage's is the sum of its floors. That those lists are complete is only tested.
- A bicycle's time grows only between two reports, at most 90 seconds apart, in which a sensor that stayed trusted showed it. That time is confirmed only when the sensor passes a self-test with no doubt in between, and a bicycle is overdue only on confirmed time. That time does add up until it's overdue is only tested.
- Unless its slot has read empty, no gap between reports changes when a bicycle arrived or takes away its confirmed time. It keeps the rest too, as long as its sensor is trusted.
- A report never restores a sensor that's retired or waiting for an attendant. A finding restores one only if the attendant calls it working, and it reads what they see.

Only tested: passing each test result and finding to the right slot, which sensors get doubted, when tests are ordered, the route, who may call what, and that data survives crashes and power cuts. test/largest.stet runs the largest garage, of 64,000 slots.

Checked on every change: that each rack is in an aisle, and the quotas.
