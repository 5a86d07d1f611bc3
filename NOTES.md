# Notes

## What must always hold
README.md and the code cite these by number, and README.md explains their words.

1. A sign never offers me a slot whose sensor is silent or distrusted. This relies on the server's clock not being set back.
2. A floor's sign shows exactly the sum of its aisles' signs.
3. My bicycle is never called overdue because of time when its sensor couldn't be trusted.
4. An outage neither erases nor shortens the time that a bicycle has been parked. The exception is an empty reading just before the outage, which ends the stay even if it was a blip.
5. A sensor that's retired, or waiting for an attendant, comes back only on an attendant's word. The exception is a rack that's removed and added again, which counts as new hardware.
6. Only a rack's own controller reports for it, and only staff restore or retire a sensor.
7. An attendant is always warned about an overdue bicycle whose sensor was silent or not trusted at any time within the last overstay limit. The warning is in the route's `overdue` and `remove` entries, which are all that send anyone to such a bicycle. Like rule 1, this relies on the server's clock not being set back.
8. The warning never changes how long a bicycle has been parked, or whether it's overdue.
9. My bicycle is never removed until its own stay has been labelled and the whole grace served. Time when its sensor was silent or not trusted serves none of it. This can't protect a bicycle that's swapped in unseen, which inherits the earlier one's stay and label.
10. A removal's record is never lost, whatever happens to its rack or the server.
11. The public never sees a description or an attendant's name.
12. A label's record always shows when it was really entered, whatever time the attendant gave.
13. A label that's entered without `labelled_at` gets no credit: it only serves time between reports that both reach the server after it's entered.
14. A failed self-test counts, whatever else an accepted report says.

## Other rules
Neither SPEC.md nor README.md gives these.

Time
- The time between two changes, as in a blip, a flicker or an echo, is taken from the reports' `measured_at`. Apart from that and `labelled_at`, every time is the server's. A day is 24 hours.
- If the server's clock is set back and no report replaces a reading, its sensor is silent while the reading lies in the future. The reading is believed for 95 seconds once the clock catches up.

Signs
- There's no gate counter, so as many people are taken to be walking toward an aisle as were seen to park there, at trusted sensors, during the last `walk_seconds`. That lags by one walk when a rush begins.

Sensors
- Changes across a silence are no evidence of a fault.
- A sensor is *flickering* at 6 changes within 5 minutes.
- It's *stuck* if it goes on reading empty through 20 arrivals that each leave at most 3 of its rack's slots empty. Only sensors that were trusted when the report came count, for the arrival and for the empty slots.
- It's *echoing* if 4 changes in a row each came with the same trusted neighbor's, or up to 5 seconds after it. So is one that followed a neighbor in when both have stayed for a day, unless an attendant has seen its bicycle. If the two change in the same report, both are suspected. Neighbors are slots with consecutive numbers in a rack.
- Each of those faults orders a self-test, and makes the sensor `doubted`. But an echo, or a second doubt within a week of being cleared, makes it `distrusted`.
- So does a second `stuck` doubt, however late it comes, unless the sensor has read occupied or a finding has restored it since the first.
- A trusted sensor gets a routine test after a day without a change, and for each day of a bicycle's stay. It stays trusted meanwhile.
- A sensor that fails a test, or is heard for 10 minutes without answering it, is `distrusted`. A failure counts even if a newer test has been ordered since, unless a finding has since restored, distrusted or retired the sensor. A pass only counts for the test that's pending.

Bicycles
- A stay ends 10 seconds after its slot reads empty, unless it has read occupied again by then. That holds even if the sensor is in doubt or has fallen silent. Losing a bicycle's time does less harm than giving it to the next one.
- If the first reading after an outage is empty, and a bicycle shows within 10 seconds, the stay goes on, though the slot may have been empty for hours. Otherwise a controller that wakes up with a wrong reading would erase a whole rack's stays.
- A blip's two changes count toward a flicker or a run of echoes, but its end is no arrival.
- A stay also ends when an attendant finds the slot empty, retires its sensor or records the bicycle's removal. No bicycle is timed in a retired slot.
- If the sensor still reads occupied after a removal, its next report starts a new stay, which is no arrival.

Labels
- A stay has one open label at most. It survives blips, breaks and moving the rack.
- A label orders no self-test, so it can wait up to a day past its grace for the next one.
- After an empty reading it's `waiting` until the stay is known to have ended. That's at a report measured 10 seconds later, or else 25 seconds after the reading, when a report of a blip's end would be too late to accept.
- `labelled_at` may be from before the bicycle was overdue. `null` isn't a time, and gets 400. A rack or a slot that doesn't exist gets 404 ahead of `bad_time`.
- A late label's credit is exact unless the stay has had about 500 gaps or more within 12 hours, such as silences and blips. Then it can be up to a minute too small, and is never too large. Recording each gap of a chattering sensor would slow every rack's reports.
- Labelling, withdrawing, removing and returning are no findings, and change no sensor's state.
- A label names an attendant as `ann`, where a finding has `attendant:ann`. A description's length is in Unicode code points.
- In a list's query, an empty value filters nothing, and a `rack` that can't be a name gets 400. `rack` goes by name, so it finds the labels of earlier racks of that name too.

Attendants
- A finding that calls a sensor `working` restores it only if it reads what the attendant saw. If it reads otherwise it's distrusted, unless it's retired, and if it's silent its state stays as it was.
- Only a slot's latest finding is compared with a silent sensor's first reading, and `unknown` is no reading. A sensor that's already distrusted or retired stays as it is. The test results in a report that contradicts a finding are recorded, but restore and confirm nothing.
- The route takes floors from the lowest up, and goes up one aisle and back down the next that has a stop, so it assumes that aisles are open at both ends. A rack that's wholly silent is one stop, with `is_silent`.

Monitoring
- `/healthz` goes by the latest report that was either saved, or got a 5xx because it couldn't be. A repeated or overtaken report saves nothing, so its 200 doesn't count.
- It also gets 503 while a report has waited 4 seconds to be saved and none has been saved in that time.

Layout
- Names are 1 to 40 lower-case letters, digits or hyphens. A garage has at most 200 aisles, 1,000 racks of 64 slots, and 2,000 keys.
- A rack can't change its size, except by being removed and added again. Removing it also forgets its key. An aisle has to be empty to be removed.

Data from earlier releases
- If a stay was saved before breaks were recorded, and a trusted sensor didn't show the bicycle in its last reading, its assumed break ends as any other does.
- If a stay's uncounted time was saved with no record of when it fell, as much of it as fits is taken to have come after a label's `labelled_at`. So the credit is never too large.
- A `stuck` doubt that was saved before those were remembered only counts for the rule of a week. A `silent` finding that was saved before those were compared with the next reading isn't compared.
