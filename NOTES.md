# Notes

## Open questions
SPEC.md is a brief, so these were decided here. The owner may want them otherwise.

1. **How does the service know who is walking toward an aisle?** SPEC.md names no gate counter. So it assumes that as many people are on their way as have parked in that aisle during the last walk's length of time. That lags by one walk when a rush begins.
2. **Is the bicycle after an outage the same one as before it?** A sensor can't tell. SPEC.md wants durations kept, so a slot that's occupied on both sides of an outage keeps its stay. A bicycle that was swapped in unseen inherits the earlier one's time, so attendants are shown how much of a stay didn't count.
3. **From when was a faulty sensor untrustworthy?** It may have been wrong long before it was caught. So parked time only counts once a later self-test has passed, and a doubt throws away whatever wasn't confirmed yet.
4. **How long may a bicycle stay?** 14 days, unless the operator sets another number.
5. **How does a self-test reach a sensor?** In the reply to its controller's report, so the service never has to call a controller.

## What must always hold
1. A sign never offers me a slot whose sensor is silent or distrusted.
2. A floor's sign shows exactly the sum of its aisles' signs.
3. My bicycle is never called overdue because of time when its sensor couldn't be trusted.
4. An outage neither erases nor shortens the time that a bicycle has been parked.
5. A sensor that's retired, or waiting for an attendant, comes back only on an attendant's word.
6. Only a rack's own controller reports for it, and only staff restore or retire a sensor.
