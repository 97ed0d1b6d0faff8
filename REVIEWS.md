# Reviews
Both bugs below have since been mended. So have three of the things for the owner to decide: the hidden
engine, the conflict that cleared by itself and the misnamed query parameter.

## 2027-01-09, at d4fe1e5
One bug, which refuses requests and loses no data. No card was found to be wrong.

### Bug: in 1 GB, stations are refused a large release's changes, and a chief's release fails
**Input.** Start the built server with `STET_MEMORY=1G`, as README.md advises. Take `largest_plan` from
test/run.stet, and change it like this:
- Number the roads `0` to `9999`, in place of `road-0` to `road-9999`.
- Keep just S0 to S19 and V0 to V19, with no exceptions and no closures.
- Take V0, V7, V14 and V1 out for 36 hours each, from 06:00Z on May 1, 2, 3 and 4, 2040, in that order.

That's within every limit. It's accepted as release 1, and `/pages` is 25.5 MB. Then:
1. Release a change of road `5000` to 61 seconds. Have the 20 stations ask for
   `/stations/:id/pages?since=1` at once.
2. Release a change of V1's `station` to S2. Have them ask for `?since=2` at once.
3. Ask for `/pages?since=2` just twice at once.
4. Repeat step 2's fetches, and a second into them, release an empty draft.

**The right answer** is 200 for every fetch, and 201 for the release. README.md says to give the server
1 GB, and that stations which ask at once are all served in that. NOTES.md says that two fetches and one
release are worked on at a time, and that the rest wait their turn.

**What it did,** in three tries of each:
1. 3 to 7 of the 20 got 507 `over_memory` ("ask for less at a time"), though no reply is over 0.8 MB.
   A station has no way to ask for less.
2. 10 to 12 of the 20 got 507.
3. One of the two got 507, every time.
4. The release got 500 `unsure` ("it may have been done"), every time, and wasn't saved.

The same requests succeed one at a time, and card lookups kept working. In 2 GB every fetch was served,
but the release still got 500 in one try of four. With `road-N` ids, and two outages so that it fits,
just one fetch got 507, while a release was being made.

### For the owner to decide
Each of these was seen. All but the last two are gaps that README.md or NOTES.md already names.
- **A limit on backups can hide the only engine that's in time** (the open question in NOTES.md). Give
  the harbor's engines `within_seconds` 400 and `backups_within_seconds` 299, and place E2 second. While
  old-bridge is closed, the card lists only E1, at 500 seconds. It's flagged, and E2's exception is shown
  as suspended, but nothing says that E2 would be there in 300.
- **A review from before a restore can release an edit that the chief never saw.** I reviewed a draft
  that renamed S1, restored a backup, and edited the draft to lift old-bridge's weight limit. The old
  `version` released that, with 201.
- **A holder that sends no mark keeps a lost release's cards.** After that restore, `since` alone got
  200 and no districts. With the mark, it got `start_over`.
- **After a release under a fast clock, a card can cross a closed bridge,** with `clock_warning` but no
  flag. I saw this by running the project's own test, and didn't move the built server's clock.
- **A draft's conflict can clear without a planner.** Draft A lifts old-bridge's weight limit. A release
  lowers the limit, and A has `changed_by_later_release`. Another puts it back, and A has no problem.
  Nor has it one if a release lifts the limit and the next one restores it: A was then released, and sent
  L1 over the bridge again. That's a fair way to merge, but NOTES.md says that the problem stays "until a
  planner sends that item again".
- **A misnamed query parameter is ignored,** though a misnamed field in a body gets 400. With the bridge
  closed in May, `/districts/harbor/card?time=2040-05-02T06:00:00Z` gets 200 and today's card, which
  crosses it. In the same way, `marks=` for `mark=` turns off the check for a restore.

### What else was tried, on the built server
- 1,500 releases of random towns, against a model written for this review, with many ties, one-way roads,
  limits, closures, outages, moves, exceptions and limits on backups. Cards, previews, shortages, lost
  coverage, and the pages of holders that skip releases all agreed, across seven kills of the server.
- Odd times (offsets, a leap second, years 0 and 9999), odd text and numbers, repeated and unknown
  fields, bad queries, and strangers and each role on the routes for drafts, releases and reading.
- Racing releases and edits, a repeated release before and after a kill, a second server on the same
  data, data reached through a link, and each of a small store's data files cut short or removed. It
  either served the same pages or refused to start.
- 100 drafts of 10,000 roads each, and one of 40,000 changes with the longest reasons.
- Slow reviews, with 100 closures. One took 55 seconds with 5,041 roads at one junction, and one took 48
  with 80 vehicles on each card and routes of about 125 roads. README.md gives 20 to 35 for the second.

## 2027-01-09, second review, at 3a77390
One bug, in plans with very long routes. It loses no data. No card was found to be wrong. The code
hasn't changed since the review above, so its bug is still open.

### Bug: in 1 GB, a plan can be released and then block an outage's release, even on an idle server
This is close to the bug above, but there the requests succeed one at a time. Here nothing else is
running, and neither a retry nor a restart helps.

**Input.** Start the built server with `STET_MEMORY=1G`, and release this plan:
- 130 roads in a line, with the ids `0` to `129`. Road `n` joins `jn` to the next junction in 5 seconds.
- Stations `S` and `S2` at `j0`, with the engines `e0` to `e39` and the ladders `l0` to `l39` all at `S`.
- Districts `D0` to `D499` at `j130`. For each kind, `required` is 20, `backups` is 20 and
  `within_seconds` is 1000.

That's within every limit. It gets 201, and `/pages` is 29.2 MB. Restart the server. Then draft an
outage of `e0`, from 2027-01-01T00:00:00Z with no end, and review and release it.

**The right answer** is 200 and then 201, with `e0` off every card. README.md says to give the server
1 GB, and in 2 GB the same draft is released.

**What it did,** in three tries of three: the review got 507 `over_memory` ("ask for less at a time").
The release got 500 `unsure` and wasn't saved, so `e0` stayed first on the card. An empty draft and a
change to one road's time failed in the same way. The ways out were more memory, or a draft that made
the cards smaller.

It takes long routes, short road ids and pages near their limit. It also shows with 129 or 134 roads,
and with 257 roads and 260 districts. It doesn't with 128 roads, with 470 districts, or in any grid
city that I tried, where the pages reached 28 MB.

### For the owner to decide
Each of these was seen.
- **"About 32 MB" is loose, in both directions.** A town of 225 districts and 30 stations, with ten
  vehicles of each kind on a card, got `too_large` for its 70th outage. Its previews came to 23.5 MB in
  all. A town with shorter routes was refused at 21.3 MB. The other way, 1,000 exceptions whose reasons
  were nearly all quotation marks were released with `/pages` at 47 MB, and at 129 MB with control
  characters. Both were served.
- **A past card doesn't say that it was replaced.** Release Riverton, and then close old-bridge for
  good. `/districts/harbor/card?at=` with release 1's time rightly gives the card over the bridge, but
  its page has no `until`, as if it were still in force. Only `release` shows that it's old.
- **A review doesn't show which cards a draft changes.** Its first edition lists every district, even
  for an empty draft, whose release sends nobody a page.
- **Two replies may trip a client.** `POST /login` gives `role` as a number, such as 2, where `/people`
  gives `chief`. An `until` of `9999-12-31T23:59:59-05:00` comes back as `+010000-01-01T04:59:59.000Z`.

### What else was tried, on the built server in 1 GB
- 107 releases of the largest city, each with 14 MB of pages. Memory stayed near 250 MB, a restart took
  0.1 seconds, and `/releases` paged through them all.
- 60 kills during or just after large releases. Each acknowledged one was kept, and none was half saved.
  Under a limit on file sizes, a release got 507 and lookups went on.
- Each file of a store with 47 large releases, with bits flipped, cut short or removed. The server
  refused to start, or gave the same answers or 500, and never a different card.
- Lookups, polls, edits and logins during two reviews and a release, on four cores and on one. None
  took over 0.1 seconds. Also 200 lookups, plans or reports at once, and 50 edits of one draft at once.
- Reviews and a release whose callers hung up, a retry while that release was still being calculated,
  and SIGTERM or a change of password during a release.
- 257 accounts, 200 logins at once, odd names and passwords, other spellings of an admin's own id, and
  replacing an admin by `ADMIN_NAME`.
- A report of 36 MB, an empty plan, a road that loops, a route of 10,000 roads of a day each, and times
  outside the years 1 to 9999 across a restart.

The built server's clock wasn't moved in this review either.
