# Fire Station Response Cards

An HTTP service that drafts and publishes the order in which fire stations cover each district.

Planners draft changes to the city's plan. The service finds each vehicle's fastest route around
closures and bridge limits, keeps local exceptions, and reports the districts that lose timely
coverage. A chief releases the cards, and each station fetches its changed pages. A page is a card
with the times when it's in force, so the editions for the start and end of a closure, a vehicle's
time out of service or its move to another station come with the release.

## Run it
```sh
stet build
ADMIN_NAME=admin ADMIN_PASSWORD='a long password' tmp/main
```
It listens on `HOST` (127.0.0.1) and `PORT` (8080), and keeps its data in the folder `DATA` (data).
In another shell, add a chief, release a small town, and then close its bridge for a week:
```sh
call() {
  curl -s -X "$1" "http://127.0.0.1:8080$2" -H "authorization: Bearer $token" \
    -H 'content-type: application/json' ${3:+-d "$3"}
  echo
}
field() { sed -n "s/.*\"$1\":\"\([^\"]*\)\".*/\1/p"; }
version() { sed -n 's/.*"version":\({[^}]*}\).*/\1/p'; }

token=$(call POST /login '{"name":"admin","password":"a long password"}' | field token)
call POST /people '{"name":"cy","password":"another long one","role":"chief"}'
token=$(call POST /login '{"name":"cy","password":"another long one"}' | field token)

draft=/drafts/$(call POST /drafts '{"title":"Riverton"}' | field id)
call PATCH $draft @example/riverton.json
call GET $draft/review
call POST $draft/release "$(call GET $draft/review | version)"

draft=/drafts/$(call POST /drafts '{"title":"Bridge works"}' | field id)
call PATCH $draft '{"closures":{"works":{"road":"old-bridge","reason":"New deck",
  "from":"2040-05-01T06:00:00Z","until":"2040-05-08T06:00:00Z"}}}'
call GET $draft/review  # The harbor is an engine short for that week.
call POST $draft/release "$(call GET $draft/review | version)"

call GET '/stations/S2/pages?since=1'  # The harbor's pages for before, during and after.
call GET '/districts/harbor/card?at=2040-05-02T00:00:00Z'
```

## Routes
Each role may also use the routes above its own, except that an admin can't release cards.

| Role | Route | What it does |
|-|-|-|
| anyone | `POST /login`, `GET /healthz` | Logging in takes a `name` and a `password`, and returns a `token` |
| reader | `GET /districts/:id/card?at=` | The page in force now, or at another time, past or future |
| | `GET /stations/:id/pages?since=&mark=` | A station's pages that have changed since that release, or all of them |
| | `GET /pages?since=&mark=` | The same for the dispatchers, who hold every page |
| | `GET /plan` | The released plan |
| | `GET /releases?from=`, `GET /releases/:number/report` | The releases, newest first, and each one's report. `from` is a reply's `next` |
| | `PUT /me/password`, `POST /logout` | A change takes `old_password` and `password` |
| planner | `POST /drafts`, `GET /drafts`, `DELETE /drafts/:id` | A new draft takes a `title` |
| | `PATCH /drafts/:id` | Adds or replaces the plan's items by id. A `null` removes one |
| | `GET /drafts/:id` | Its changes, and the problems that stop it from being calculated |
| | `GET /drafts/:id/review` | Its `version`, and a report of lost coverage, shortages and editions |
| | `GET /drafts/:id/districts/:district` | The pages that it would give one district |
| chief | `POST /drafts/:id/release` | Takes the review's `version` (`draft`, `revision`, `base_release`). One that's out of date, or another draft's, gets 409 `review_again` |
| admin | `POST /people`, `GET /people`, `PUT /people/:id/role`, `DELETE /people/:id` | Manages the accounts, including other admins' but not their own |

On the routes for cards, pages, the plan, drafts and releases, a query parameter that isn't shown here
gets 400 `bad_request`, even with no value, and nothing is changed. The reply's `field` names it. Names
are case-sensitive, and 401 and 403 come first.

The `pages` routes list the districts that have changed. Each one's pages replace all that the holder
has for it, and an empty list withdraws them. Without `since`, the reply is for a holder that has no
pages, so discard any old ones first.

**Keep the reply's `release` and `mark`, and send both back, as `since` and `mark`.** After a restore
from a backup, the lost releases' numbers are used again, but their marks aren't. If the server has no
such release with that mark, it answers 409 `start_over`. Then discard your pages, and fetch without
`since`. A holder that sends no mark can be told that nothing has changed, and keep wrong cards.

**After a restore, a chief has to review each draft afresh.** Drafts' revisions are used again too, so
the server can't tell that a `version` is from before the restore. If its numbers match again, it's
accepted, and may release edits that the chief hasn't seen.

**If `clock_warning` is true, the cards may be wrong.** Card lookups and both `pages` replies have it,
and it's true just when the server's clock is before the latest release's time. If that release was
made while the clock ran ahead, its cards are those for the later time, so one can list a closed road,
or a vehicle that's out or elsewhere, with no flag. The server can't know which clock was right, and
serves those cards all the same. A chief should check the clock and release again, for which an empty
draft will do. There's no warning while the clock is still running ahead.

A plan has eight sections, and example/riverton.json shows the first four. `?` marks an optional field.

| Section | An item's fields |
|-|-|
| `roads` | `from` and `to` (junctions), `seconds`, `one_way`?, `limits`? (`weight_kg`?, `height_cm`?) |
| `stations` | `name`, `junction` |
| `vehicles` | `station`, `kind` (`engine` or `ladder`), `weight_kg`, `height_cm` |
| `districts` | `name`, `junction`, and for `engines` and `ladders`: `required`, `within_seconds`, `backups`? (3), `backups_within_seconds`? (1 to 86,400) |
| `closures` | `road`, `from`, `until`?, `closed_to`? (a list of kinds), `reason` |
| `exceptions` | `district`, `vehicle`, `place` (from 1, within its kind), `reason` |
| `outages` | `vehicle`, `from`, `until`?, `reason` |
| `moves` | `vehicle`, `station`, `from`, `until`?, `reason` |

The backups are the places after the `required` ones. In each edition, a backup that would take longer
than `backups_within_seconds` is left off the card, so it doesn't bring its station that page. An
exception outranks that limit, and the required places are filled however late their vehicles are.

During an outage the vehicle is on no card, and its exceptions are shown as suspended. Where it would
have been listed, the card's `engines` or `ladders` has `out_of_service`, with each `vehicle` and
`reason`. During a move the vehicle starts from that station. Its entry's `station` is where it is,
`moved_from` is its own, and both get the page. Two moves of one vehicle can't overlap.

A plan can have 10,000 roads, 200 stations, 200 vehicles, 500 districts and 1,000 exceptions. It can
have 5,000 closures, outages and moves together, of which 100 are still to end. A release's pages can
take about 32 MB. At those sizes, a review or a release takes 20 to 35 seconds, or minutes if thousands
of roads meet at one junction. Limits on backups can add a fifth to that. If all 200 stations fetch a
new release at once, the last waits about 40 seconds. Give the server 1 GB of memory, and more for its
drafts: one that changes a whole city takes about 13 MB. Requests that need much of it wait their turn,
and get 503 `busy` if that takes 4 minutes.

An outage or a move changes every card that lists its vehicle, so a large city can reach 32 MB, and get
422 `too_large`, with fewer than 100 of them. In test/support/grids.stet's largest city, with ten vehicles of each kind on
a card, 40 outages or 20 moves fit, and 100 don't. With five of each kind, 100 fit.

## How sure it is
**Proved, of every page** that's calculated, at every time that it's in force (src/rules.stet has the
exact terms):
- No road on a listed route is closed to its vehicle, or has a limit that the vehicle is over.
- No listed vehicle is out of service. Each is listed from the station where it is, and has
  `moved_from`, naming its own, just when that's another.
- Each route leads from that station to the district in its listed seconds, and no route that the
  vehicle may use is faster.
- No backup takes longer than its district's `backups_within_seconds`, unless it shows an exception.
- Vehicles that show no exception are in order of their times, and then of their ids.
- A vehicle that's in service and can get there is only left off if the card is full, or if the required
  places are filled and it's too far off to be a backup. It's only left off in favor of a slower one
  that shows an exception.
- Each of the plan's exceptions is applied, or is shown as suspended, and a card shows no others.
- An exception's vehicle is listed whenever it's in service and can get there, and only otherwise is
  the exception suspended.
- A vehicle that's named in `out_of_service` is out, and its reason is that of its outage in force with
  the lowest id. Which of those that are out get named, and in what order, is only tested.
- A card is flagged just when the vehicles at its top are too few or too late. No vehicle is listed
  twice, or as the other kind.

**Proved, of the saved data,** for every route (src/state.stet):
- Each release holds such pages for just the districts of its own plan, with exactly one in force at
  every time from the release onward.
- Only a chief adds a release. It's saved with a mark, it isn't dated before it's saved, and it never
  changes afterward.
- Each edit of a draft raises its revision.

**Proved, of the functions that the routes call** (src/fleet.stet, src/order.stet, src/lookups.stet, src/holders.stet,
src/releases.stet, src/problems.stet and src/report.stet):
- The required places go to the same vehicles whatever `backups_within_seconds` is, so it changes no
  flag. Where it isn't set, the step that leaves off distant backups drops and moves no vehicle.
- Looking up a card finds the page in force at that time, for each district of the release in force.
  Even if the clock has been set back, the time that counts as now falls under the latest release.
- A station that starts with no pages, and files what it's sent, holds just the cards that list one of
  its own vehicles or one that's moved to it, from the latest release's time onward. That's so whichever
  releases it skips, and whatever the clock says, unless a restore has lost its release. The dispatchers
  hold every card.
- A holder that sends `since` and a mark is only sent changes if that release has that mark, and the
  mark that it's sent is the latest release's.
- The plan that's calculated for a release is the one that the chief's `version` names: that revision of
  that draft, applied to that release. No version fits two drafts. This doesn't show that the chief saw
  those edits, since they may not have looked, and after a restore the same version can name other edits.
- A plan in which two moves of one vehicle share a moment has a problem, and is never calculated.
- At any time when a district has both a released card and a draft's, it's in lost coverage if:
  - the draft's card has a higher `short_by`, or
  - a caller would have fewer vehicles after waiting for the released `within_seconds`, or for any longer
    time. This counts as many vehicles from the top of each card as the released one requires.
- The functions that look up a card, or load or calculate all of a release's pages, only run when it's
  that request's turn (src/main.stet).
- A route gives back the roads that it was made from (src/route.stet).

**Where the proofs stop.** They're about calls that return an answer, so they don't show that a good
plan is accepted, or that a request ends without a panic and within the server's memory. They take the
word of Stet's store and of its graph library's claims. The proofs about saved pages start from an empty
store, and nothing checks those pages as the server runs, so they don't cover releases that an older
build saved. A page is right for its own times, so if the clock is wrong, the card that's served as
current can be wrong too.

**Only tested:**
- On random towns, against a plain model: which of two equally fast routes is shown, how many
  vehicles a card is short by, and who's in `out_of_service`. So is the whole way from a planner's edits
  to the JSON that dispatchers and stations get, across releases and a power loss.
- On random towns, with and without their limits on backups: that where a district sets none for a kind
  of vehicle, that part of its card is the same in every field.
- On random moves: that `moves_overlap` is reported once for each that overlaps, and for no other.
- On random towns: the report of shortages, and the rest of lost coverage: that nothing else is listed,
  its order and `short_by`, new districts, and the times before a release's pages begin.
- On random series of releases, backups and restores: that a release which reuses a number has another
  mark, and that a holder is told to start over just when its release was lost.
- On random series of edits and releases, in every section: that a draft has `changed_by_later_release`
  just when it would undo what a release did after the item was sent.
- On random names, for each route: that an unknown query parameter is refused, after any 401 or 403, and
  changes nothing.
- On random jumps of the clock: that `clock_warning` is true just when it should be, and that a card
  without it is right for the clock's reading.
- By examples: who may use each route and who counts as a chief, that any account can be removed and
  an admin is always left, a draft's other problems, the limits on sizes, that unchanged pages
  aren't sent, that a card which doesn't change gets no new page, the marks, pages and drafts that an
  older build saved, that a report compares the draft with the latest release, that a preview of one
  district keeps its exceptions, that a draft which changes during the calculation isn't released, and
  the replies when the clock is set back. Some have races, crashes and a failing disk.
- Through the built server, in 1 GB: the largest city, the plans in REVIEWS.md, and five plans that each
  fill 32 MB in their own way. With each of those five, stations on slow links, lookups, reports, reviews
  and releases all arrive at once, and all succeed. The slowest of these tests are in slow/.

**Checked at run time,** on every change to the data: there are at most 100 drafts. The rules on who
adds a release, its mark, its date, its never changing and a draft's revision are checked there too.
