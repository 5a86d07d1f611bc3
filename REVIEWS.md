# Reviews

## 2027-01-07, of ce57b7e (a second review: sensors, signs, keys and upgrades)
**One bug was found.** Cases that take days ran the committed `main` on a simulated clock, and the rest ran the built server.

### The bug
**Sensors that stick on empty stay on the sign after one of the four has failed its daily test.**
- **Input.** A rack has 8 slots, and the sensors of slots 1 to 4 always read empty. After a day, slot 1 fails its daily test, and the other three pass theirs. An attendant sees a bicycle in slot 1, and retires its sensor. Then slots 5 to 8 fill, one at a time, and empty again, 60 times over. They fill once more, so the rack is full.
- **The right answer.** Slots 2 to 4 are `stuck`, on the route and off the sign, which shows 0. README.md and NOTES.md (question 9) both say that four such sensors are "offered until one fails its daily test". One has, and the other three have since read empty through 60 arrivals that left only those three empty. The rule takes 20.
- **What it did.** The sign showed 3 spaces, the route was empty, and slot 2 was still `trusted`.
- **A quicker case.** In a rack of 64, slots 1 to 3 are retired with `{"saw": "bicycle", "sensor": "broken"}` and go on reading empty. Slot 4 sticks on empty, and 22 arrivals each take the last other slot. Slot 4 was still `trusted` and on the sign. With two retired sensors in place of three, the stuck one was caught.

It takes several bad sensors in one rack, but retired ones pile up, and nothing warns of it. If question 9 was meant as "each is offered until it fails its own test", then it's the two documents that are wrong.

### What else was tried
- **A month with the default settings,** three times, with 16 slots and a daily round that followed the route. It had commuters, long stays, abandoned bicycles, an echo, a flicker, stuck sensors, outages, kills and power cuts. Against what was really in each slot, no bicycle was labelled before 14 days or removed before 7 more, no empty slot was called overdue, and at no round did the sign offer too many.
- **Reports, paths and settings.** Odd times, test numbers and slot numbers, unknown and repeated fields, a repeat after a restart, bad settings, and README.md's first example.
- **Keys.** A controller on another's rack, an attendant with a rack's name, a revoked key's repeat, and a repeated request for a key. The key and the admin's token that I looked for were in neither the data nor the log.
- **Races.** Findings raced reports and moves through 15 kills. All 954 acknowledged retirements were kept.
- **Lists.** 384 labels were paged by every state and rack, with names such as `r`, `r1` and `removed`, and a rack that was added again smaller. A copy with shorter days wrote them, and the built server listed them all rightly.
- **Upgrades.** Data from five earlier releases gave the same rack view, signs, route and keys. Going back was refused, or lost nothing.
- **Load.** 439,000 reports from 1,000 racks of 64 kept the data under 60 MB and the server at about 80 MB or less. With 400 strangers flooding `/signs`, many of them got 503, but no report took over 0.02 s.

### For the owner to decide
Each of these was seen, and none breaks a written rule.

1. **A stuck sensor that passes its self-tests never reaches an attendant if its rack fills once each weekday.** That's 15 crowded arrivals a week, so the doubts came on days 8, 17 and 25. Each was over a week after the last, and a test cleared it in the next report. On day 25 the full rack's sign showed 1, and the route was empty. Should a second `stuck` doubt take an attendant, however late, if the slot hasn't read occupied since the first?
2. **An echo that takes over from a real bicycle is never caught.** A commuter parks in slot 2, and an hour later a bicycle is abandoned in slot 1. Slot 2 echoes it, so it still reads occupied when the commuter leaves. After 15 days it was `overdue`, with `may_be_swapped` false, and that day's commuter would be labelled. No program could tell from the readings, but README.md's lists of unseen faults and swaps don't name this case.
3. **A finding that's typed in after the round can excuse an echo.** It has no time of its own. Slot 2's bicycle was seen and then left, and slot 2 then echoed a new one in slot 1. The finding was entered two hours after that, so the empty slot was later called `overdue`. Now that labels may be typed in late, should README.md say that findings may not?
4. **`/healthz` says `ok` while nothing can be saved.** With the data folder replaced under the running server, reports got 503 for two minutes and the signs fell to 0, but `/healthz` stayed 200. A write in the first moment was acknowledged, and was only in the folder that had been moved away.

Also seen, and harmless: a `before` that doesn't fit in 64 bits gets 400, though NOTES.md allows any whole number.

## 2027-01-07, of 8efd30c (labels entered after the round)
**No bug was found.**

### What was tried
- **A label's credit.** 2.3 million random reports, findings and label steps went through the rack and label code, with outages, blips, flickers, failed tests and wrong clocks. Confirmed time and `served_seconds` always matched a separate list of the counted intervals, for 10,030 labels and 58 removals.
- **The built server.** `labelled_at` a second either side of its window, in other zones and forms, and in the years 0 and 9999. Odd descriptions and queries. Strangers and controllers on staff routes, repeats with an idempotency key, and many attendants on one bicycle at once.
- **Its data.** A kill and a restart, a second server on the same folder, a linked folder, and the first release's data. A missing file or a flipped bit stops it from starting, and a file that was 300 bytes short lost no removal.
- **Size.** 64,000 slots with up to 480 gaps in each stay. In 20 aisles, each sign, list and route took under 0.2 s, and the server used up to 730 MB. These stays were made by the program's own slot code and written to its store, since reports would have taken days.

### For the owner to decide
Each of these was seen. None breaks a written rule for a garage of a likely shape.

1. **A label that replaces a withdrawn one needn't have a fresh grace.** Label 1 was withdrawn, and label 2 was entered at once with a `labelled_at` of almost 12 hours ago. It had served 43,198 seconds, from before the withdrawal said that the bicycle had no label. NOTES.md allows this, but README.md promises "a fresh grace". An attendant who types an old time costs the owner up to 12 hours. Should a time before the stay's last withdrawal be refused?
2. **Two results for one slot get the whole report refused.** A slot was sent routine test 1, then flickered and was sent test 2. A report with test 1 failed and test 2 passed got 422 `bad_result`, so its readings were dropped too. Sent again with only test 2, it made the sensor `trusted`. A controller that keeps sending both leaves its rack silent, and one that keeps only the newest hides a failure that NOTES.md says counts. Neither README.md nor NOTES.md gives the limit of one result. Should both be taken, or should controllers be told to send the failure first?
3. **A bicycle that's swapped in during an outage inherits a due label.** After six silent hours, the first report put the slot on the route as `remove`, with `may_be_swapped` true, and the removal was accepted. Only the attendant's look at the label protects the newcomer. That follows from question 2, but rule 9 doesn't name the exception.
4. **A bicycle that's taken before its removal is recorded never reaches the depot's list.** Once the slot read empty, the removal got `wrong_state`, and the label lapsed. README.md warns of this, but nothing can mend it afterwards. It matters more now that attendants may do their typing after the round.
5. **The signs fail if one huge aisle has many gaps.** With 300 racks of 64 in one aisle, each stay with an `unknown` in every third report for 12 hours, `/signs` and the aisle's sign got 507 `over_memory`. So did 1,000 racks with one in every tenth, and at one in three `/route` and `/layout` did too. 200 racks in an aisle were fine. The limits allow this layout, though no real aisle has 19,200 slots. Should an aisle's size be limited?
6. **The gaps that are already decided behave as NOTES.md says.** A clock that's set back offers a silent slot (question 6). One empty reading before an outage lapses a label and erases its stay (7). A rack that's added again offers a retired slot (8). An echo that began in an outage is called overdue and can be labelled, and four sensors stuck on empty stay on the sign (9).

Also seen, and harmless: the server's time is in whole milliseconds. So a client on the same machine that sends the present time with microseconds as `labelled_at` often gets `bad_time`.

### What's called proved
All 125 claims were still proved with these four slips made together in a copy, so README.md's wording needed correcting:
- `GET /labels/:number` takes an `http.IfSignedIn`, and shows a description to a stranger. package.stet only restricts `http.Anyone`. A test catches this.
- A report is accepted however late it is.
- A rack never hands a passed self-test to its slot.
- A stay's gaps are thinned out from the second one on, and across 12 hours.

README.md also said that the next bicycle never gets a label, which leaves out item 3.
