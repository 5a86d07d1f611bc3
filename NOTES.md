# Notes

## Open questions
There are none.

## Decided questions
SPEC.md is a brief, and leaves these out. The owner has decided them as follows.

1. **How does the service know who is walking toward an aisle?** SPEC.md names no gate counter. So it assumes that as many people are on their way as have parked in that aisle during the last walk's length of time. That lags by one walk when a rush begins.
2. **Is the bicycle after an outage the same one as before it?** A sensor can't tell. SPEC.md wants durations kept, so a slot that's occupied on both sides of an outage keeps its stay. The same goes for a spell of distrust, and for an empty reading whose report was lost or overtaken. A bicycle that was swapped in unseen inherits the earlier one's time, and can be overdue at once. So the route warns of a stay that has had a break (rule 7).
3. **From when was a faulty sensor untrustworthy?** It may have been wrong long before it was caught. So parked time only counts once a later self-test has passed, and a doubt throws away whatever wasn't confirmed yet.
4. **How long may a bicycle stay?** 14 days, unless the operator sets another number.
5. **How does a self-test reach a sensor?** In the reply to its controller's report, so the service never has to call a controller.
6. **May a reading count again after the server's clock is set back?** Its age is told by that clock. So if no report replaces it, it's silent while it lies in the future, and is believed for 95 seconds once the clock catches up.
7. **What does one empty reading mean, next to an outage?** If it's the last before the outage, the stay ends, though it may have been a blip. If it's the first after, and a bicycle shows within 10 seconds, the stay goes on, though the slot may have been empty for hours. Ending that one too would let a controller that wakes up with a wrong reading erase a whole rack's stays.
8. **Should a retired sensor stay retired if its rack is removed and added again?** A rack that's added is taken for new hardware, so all its sensors are trusted. That's also the only way to change a rack's size.
9. **How hard should the service look for faults?** It misses an echo that began in an outage, or whose neighbor isn't trusted, so such a slot can be called overdue with no bicycle in it. Four sensors of one rack that all stick on empty keep it from looking crowded, so they're offered until one is out of use, as when it fails its daily test. The other three are then found as any stuck sensor is. It also misses an echo that takes over from a real bicycle: the slot goes on reading occupied when that bicycle leaves, so its stay goes on with no break and no warning. Looking harder would send attendants to more healthy sensors.

## What must always hold
1. A sign never offers me a slot whose sensor is silent or distrusted. This relies on the server's clock not being set back (question 6).
2. A floor's sign shows exactly the sum of its aisles' signs.
3. My bicycle is never called overdue because of time when its sensor couldn't be trusted.
4. An outage neither erases nor shortens the time that a bicycle has been parked. The exception is an empty reading just before the outage, which ends the stay even if it was a blip (question 7).
5. A sensor that's retired, or waiting for an attendant, comes back only on an attendant's word. The exception is a rack that's removed and added again, which counts as new hardware (question 8).
6. Only a rack's own controller reports for it, and only staff restore or retire a sensor.
7. An attendant is always warned about an overdue bicycle whose sensor was silent or not trusted at any time within the last overstay limit. The warning is in the route's `overdue` and `remove` entries, which are all that send anyone to such a bicycle. Like rule 1, this relies on the server's clock not being set back.
8. The warning never changes how long a bicycle has been parked, or whether it's overdue.
9. My bicycle is never removed until its own stay has been labelled and the whole grace served. Time when its sensor was silent or not trusted serves none of it. This can't protect a bicycle that's swapped in unseen, which inherits the earlier one's stay and label (question 2).
10. A removal's record is never lost, whatever happens to its rack or the server.
11. The public never sees a description or an attendant's name.
12. A label's record always shows when it was really entered, whatever time the attendant gave.
13. A label that's entered without `labelled_at` gets no credit: it only serves time between reports that both reach the server after it's entered.
14. A failed self-test counts, whatever else its report says. A report that's refused, repeated or overtaken changes nothing, so its results have to be sent again.

## Other rules
The time between two changes, as in a blip, a flicker or an echo, is taken from the reports' `measured_at`. An attendant may say when a label was tied on. Every other time is the server's.

Sensors
- A sensor is silent until its first reading, after 90 seconds without one, and while it's reported as `unknown`. It comes back with its next reading. Changes across a silence are no evidence of a fault.
- It's *flickering* at 6 changes within 5 minutes.
- It's *stuck* if it goes on reading empty through 20 arrivals that each leave at most 3 of its rack's slots empty. Only sensors that were trusted when the report came count, for the arrival and for the empty slots.
- It's *echoing* if 4 changes in a row each came with the same trusted neighbor's, or up to 5 seconds after it. So is one that followed a neighbor in when both have stayed for a day, unless an attendant has seen its bicycle. If the two change in the same report, both are suspected.
- Each of those takes the slot off the signs and orders a self-test. The sensor is then `doubted`, and a pass restores it. But an echo, or a second doubt within a week of being cleared, makes it `distrusted`, which takes an attendant.
- So does a second `stuck` doubt, however late it comes, unless the sensor has read occupied or a finding has restored it since the first. A doubt that an earlier release saved only counts for the rule of a week.
- A trusted sensor gets a routine test after a day without a change, and for each day of a bicycle's stay. It stays trusted meanwhile.
- A sensor that fails a test, or is heard for 10 minutes without answering it, is `distrusted`. A failure counts even if a newer test has been ordered since, unless a finding has since restored, distrusted or retired the sensor.
- A report may have results of several tests for one slot, in any order. Each counts as it would alone, and a failure that counts outranks a pass.

Bicycles
- A stay ends 10 seconds after its slot reads empty, unless it has read occupied again by then. That holds even if the sensor is in doubt or has fallen silent. Losing a bicycle's time does less harm than giving it to the next one.
- A shorter empty reading is a blip. Its two changes count toward a flicker or a run of echoes, but its end is no arrival.
- A bicycle is only shown as overdue while its sensor is trusted and reads occupied.
- A stay that was saved before breaks were recorded counts as having had one up to its sensor's last reading. If a trusted sensor didn't show the bicycle then, that break ends as any other does.
- A stay also ends when an attendant finds the slot empty, retires its sensor or records the bicycle's removal. No bicycle is timed in a retired slot.

Labels
- Only an overdue bicycle can be labelled, and a stay has one open label at most. Both go by when the label is entered, and its grace is fixed then: `GRACE_DAYS`, or the overstay limit if that's longer and the bicycle may have been swapped.
- `labelled_at` may be up to 12 hours before the label is entered, even if the bicycle wasn't overdue yet or had another label then. `null` isn't a time, and gets 400. A rack or a slot that doesn't exist gets 404 ahead of `bad_time`.
- A label that replaces a withdrawn one runs from its own `labelled_at`, even from before the withdrawal, since both may be typed in after the round.
- A label serves its bicycle's confirmed time from `labelled_at`, if a report reached the server after that and before the label was entered. Otherwise it serves it from the next report. It orders no self-test, so it can wait up to a day past its grace for the next one.
- The hours before a label is entered count only as they did for its bicycle. So silences, blips, spells of distrust and time that a doubt threw away are left out of its credit (rule 9).
- The credit is exact unless the stay has had about 500 such gaps or more within 12 hours. Then it can be up to a minute too small, and is never too large. Recording each gap of a chattering sensor would slow every rack's reports.
- Earlier releases didn't record when a stay's uncounted time fell. If `labelled_at` is from before the upgrade, as much of that time as fits is taken to have come after it. So the credit can be too small, and never too large.
- It's `due` while its grace is served and its bicycle is overdue, and only then can the bicycle be removed. If the sensor still reads occupied after that, its next report starts a new stay, which is no arrival.
- It survives blips, breaks and moving the rack, and lapses when its stay ends in another way than by its removal, or its rack is removed.
- After an empty reading it's `waiting` until the stay is known to have ended. That's at a report measured 10 seconds later, or else 25 seconds after the reading, when a report of a blip's end would be too late to accept.
- Labelling, withdrawing, removing and returning are no findings, and change no sensor's state.
- A label names an attendant as `ann`, where a finding has `attendant:ann`. A description's length is in Unicode code points.
- In a list's query, an empty value filters nothing, `before` may be any whole number that fits in 64 bits, and gets 400 otherwise, and a `rack` that can't be a name gets 400. `rack` goes by name, so it finds the labels of earlier racks of that name too.
- Labels are kept for good, with no quota.

Attendants
- Findings must be entered on the spot. One counts as made when it's entered, so a late one can excuse an echo that has begun since.
- `working` restores a sensor only if it reads what the attendant saw. If it reads otherwise it's distrusted, unless it's retired, and if it's silent its state stays as it was.
- After a finding whose outcome is `silent`, the sensor's first reading is compared with what was seen, if it reaches the server within 5 minutes, inclusive. `unknown` is no reading, and only the slot's latest finding counts. If they differ, a trusted or doubted sensor is `distrusted` as `contradicted`. Its report's test results are recorded, but restore and confirm nothing. A finding that an earlier release saved isn't compared.
- The route takes floors from the lowest up, and goes up one aisle and back down the next that has a stop, so it assumes that aisles are open at both ends. A rack that's wholly silent is one stop, with `is_silent`.

Monitoring
- `/healthz` goes by the latest report that was either saved, or got a 5xx because it couldn't be, as with a full disk. A repeated or overtaken report saves nothing, so its 200 doesn't count. Nor does any other kind of request, even one that can't be saved.
- It also gets 503 while a report has waited 4 seconds to be saved and none has been saved in that time, as when the disk hangs.

Layout
- Names are 1 to 40 lower-case letters, digits or hyphens. A garage has at most 200 aisles, 1,000 racks of 64 slots, and 2,000 keys. An aisle's size isn't limited, but one of over 200 racks can make the signs fail.
- Slots with consecutive numbers in a rack are neighbors. A rack can move, but not change its size. Removing it forgets its stays, its sensors' states and its key, and an aisle has to be empty to be removed.
