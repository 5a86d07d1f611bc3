# Reviews

## 2027-01-07, of 8efd30c (labels entered after the round)
**No bug was found.**

### What was tried
- **A label's credit.** 2.3 million random reports, findings and label steps went through the rack and label code, with outages, blips, flickers, failed tests and wrong clocks. Confirmed time and `served_seconds` always matched a separate list of the counted intervals, for 10,030 labels and 58 removals.
- **The built server.** `labelled_at` a second either side of its window, in other zones and forms, and in the years 0 and 9999. Odd descriptions and queries. Strangers and controllers on staff routes, repeats with an idempotency key, and many attendants on one bicycle at once.
- **Its data.** A kill and a restart, a second server on the same folder, a linked folder, and the first release's data. A missing file or a flipped bit stops it from starting, and a file that was 300 bytes short lost no removal.
- **Size.** 64,000 slots with up to 480 gaps in each stay. In 20 aisles, each sign, list and route took under 0.2 s, and the server used up to 730 MB. These stays were made by the program's own slot code and written to its store, since reports would have taken days.

### For the owner to decide
Each of these was seen. None breaks a written rule for a garage of a likely shape.

1. **A label that replaces a withdrawn one needn't have a fresh grace.** Label 1 was withdrawn, and label 2 was entered at once with a `labelled_at` of almost 12 hours ago. It had served 43,198 seconds, from before the withdrawal said that the bicycle had no label. NOTES.md allows this, but README.md promises "a fresh grace". An attendant who types an old time costs the owner up to 12 hours. Should a time before the stay's last withdrawal be refused?
2. **Two results for one slot get the whole report refused.** A slot was sent routine test 1, then flickered and was sent test 2. A report with test 1 failed and test 2 passed got 422 `bad_result`, so its readings were dropped too. Sent again with only test 2, it made the sensor `trusted`. A controller that keeps sending both leaves its rack silent, and one that keeps only the newest hides a failure that NOTES.md says counts. Neither README.md nor NOTES.md gives the limit of one result. Should both be taken, or should controllers be told to send the failure first?
3. **A bicycle that's swapped in during an outage inherits a due label.** After six silent hours, the first report put the slot on the route as `remove`, with `may_be_swapped` true, and the removal was accepted. Only the attendant's look at the label protects the newcomer. That follows from question 2, but rule 9 doesn't name the exception.
4. **A bicycle that's taken before its removal is recorded never reaches the depot's list.** Once the slot read empty, the removal got `wrong_state`, and the label lapsed. README.md warns of this, but nothing can mend it afterwards. It matters more now that attendants may do their typing after the round.
5. **The signs fail if one huge aisle has many gaps.** With 300 racks of 64 in one aisle, each stay with an `unknown` in every third report for 12 hours, `/signs` and the aisle's sign got 507 `over_memory`. So did 1,000 racks with one in every tenth, and at one in three `/route` and `/layout` did too. 200 racks in an aisle were fine. The limits allow this layout, though no real aisle has 19,200 slots. Should an aisle's size be limited?
6. **The gaps that are already decided behave as NOTES.md says.** A clock that's set back offers a silent slot (question 6). One empty reading before an outage lapses a label and erases its stay (7). A rack that's added again offers a retired slot (8). An echo that began in an outage is called overdue and can be labelled, and four sensors stuck on empty stay on the sign (9).

Also seen, and harmless: the server's time is in whole milliseconds. So a client on the same machine that sends the present time with microseconds as `labelled_at` often gets `bad_time`.

### What's called proved
All 125 claims were still proved with these four slips made together in a copy, so README.md's wording needed correcting:
- `GET /labels/:number` takes an `http.IfSignedIn`, and shows a description to a stranger. package.stet only restricts `http.Anyone`. A test catches this.
- A report is accepted however late it is.
- A rack never hands a passed self-test to its slot.
- A stay's gaps are thinned out from the second one on, and across 12 hours.

README.md also said that the next bicycle never gets a label, which leaves out item 3.
