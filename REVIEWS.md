# Reviews

## 2027-01-09, at d4fe1e5
One bug, which refuses requests and loses no data. No card was found to be wrong.

### Bug: in 1 GB, stations are refused a large release's changes, and a chief's release fails
**Input.** Start the built server with `STET_MEMORY=1G`, as README.md advises. Take `largest_plan` from
test/run.stet, and change it like this:
- Number the roads `0` to `9999`, in place of `road-0` to `road-9999`.
- Keep just S0 to S19 and V0 to V19, with no exceptions and no closures.
- Take V0, V7, V14 and V1 out for 36 hours each, from 06:00Z on May 1, 2, 3 and 4, 2040, in that order.

That's within every limit. It's accepted as release 1, and `/pages` is 25.5 MB. Then:
1. Release a change of road `5000` to 61 seconds. Have the 20 stations ask for
   `/stations/:id/pages?since=1` at once.
2. Release a change of V1's `station` to S2. Have them ask for `?since=2` at once.
3. Ask for `/pages?since=2` just twice at once.
4. Repeat step 2's fetches, and a second into them, release an empty draft.

**The right answer** is 200 for every fetch, and 201 for the release. README.md says to give the server
1 GB, and that stations which ask at once are all served in that. NOTES.md says that two fetches and one
release are worked on at a time, and that the rest wait their turn.

**What it did,** in three tries of each:
1. 3 to 7 of the 20 got 507 `over_memory` ("ask for less at a time"), though no reply is over 0.8 MB.
   A station has no way to ask for less.
2. 10 to 12 of the 20 got 507.
3. One of the two got 507, every time.
4. The release got 500 `unsure` ("it may have been done"), every time, and wasn't saved.

The same requests succeed one at a time, and card lookups kept working. In 2 GB every fetch was served,
but the release still got 500 in one try of four. With `road-N` ids, and two outages so that it fits,
just one fetch got 507, while a release was being made.

### For the owner to decide
Each of these was seen. All but the last two are gaps that README.md or NOTES.md already names.
- **A limit on backups can hide the only engine that's in time** (the open question in NOTES.md). Give
  the harbor's engines `within_seconds` 400 and `backups_within_seconds` 299, and place E2 second. While
  old-bridge is closed, the card lists only E1, at 500 seconds. It's flagged, and E2's exception is shown
  as suspended, but nothing says that E2 would be there in 300.
- **A review from before a restore can release an edit that the chief never saw.** I reviewed a draft
  that renamed S1, restored a backup, and edited the draft to lift old-bridge's weight limit. The old
  `version` released that, with 201.
- **A holder that sends no mark keeps a lost release's cards.** After that restore, `since` alone got
  200 and no districts. With the mark, it got `start_over`.
- **After a release under a fast clock, a card can cross a closed bridge,** with `clock_warning` but no
  flag. I saw this by running the project's own test, and didn't move the built server's clock.
- **A draft's conflict can clear without a planner.** Draft A lifts old-bridge's weight limit. A release
  lowers the limit, and A has `changed_by_later_release`. Another puts it back, and A has no problem.
  Nor has it one if a release lifts the limit and the next one restores it: A was then released, and sent
  L1 over the bridge again. That's a fair way to merge, but NOTES.md says that the problem stays "until a
  planner sends that item again".
- **A misnamed query parameter is ignored,** though a misnamed field in a body gets 400. With the bridge
  closed in May, `/districts/harbor/card?time=2040-05-02T06:00:00Z` gets 200 and today's card, which
  crosses it. In the same way, `marks=` for `mark=` turns off the check for a restore.

### What else was tried, on the built server
- 1,500 releases of random towns, against a model written for this review, with many ties, one-way roads,
  limits, closures, outages, moves, exceptions and limits on backups. Cards, previews, shortages, lost
  coverage, and the pages of holders that skip releases all agreed, across seven kills of the server.
- Odd times (offsets, a leap second, years 0 and 9999), odd text and numbers, repeated and unknown
  fields, bad queries, and strangers and each role on the routes for drafts, releases and reading.
- Racing releases and edits, a repeated release before and after a kill, a second server on the same
  data, data reached through a link, and each of a small store's data files cut short or removed. It
  either served the same pages or refused to start.
- 100 drafts of 10,000 roads each, and one of 40,000 changes with the longest reasons.
- Slow reviews, with 100 closures. One took 55 seconds with 5,041 roads at one junction, and one took 48
  with 80 vehicles on each card and routes of about 125 roads. README.md gives 20 to 35 for the second.
