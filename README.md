# Fire Station Response Cards

This is an HTTP service for a fire department. It drafts and publishes response cards, which tell
dispatchers which engines and ladder trucks to send to each district of a city, and in what order.

Planners describe the city in a *plan*, and propose changes to it in a *draft*. The service finds each
vehicle's fastest route around closed roads and bridge limits, and its *review* of a draft shows which
districts would lose timely coverage. A chief then *releases* the draft, and each station fetches the
pages that have changed. A *page* is one district's card, with the times when it's in force. A release
includes the pages for when each closure starts and ends, so the cards change by themselves on the day.

## Run it
Build the server and start it, with a name and a password for its first admin:
```sh
stet build
ADMIN_NAME=admin ADMIN_PASSWORD='a long password' tmp/main
```
It listens on `HOST` (127.0.0.1) and `PORT` (8080), and keeps its data in the folder `DATA` (data).
Run the next commands in another shell, from this folder. They add a chief, release the small town in
example/riverton.json, and then close its bridge for a week.
```sh
call() {
  curl -s -X "$1" "http://127.0.0.1:8080$2" -H "authorization: Bearer $token" \
    -H 'content-type: application/json' ${3:+-d "$3"}
  echo
}
field() { sed -n "s/.*\"$1\":\"\([^\"]*\)\".*/\1/p"; }
version() { sed -n 's/.*"version":\({[^}]*}\).*/\1/p'; }

token=$(call POST /login '{"name":"admin","password":"a long password"}' | field token)
call POST /people '{"name":"cy","password":"another long one","role":"chief"}'
token=$(call POST /login '{"name":"cy","password":"another long one"}' | field token)

draft=/drafts/$(call POST /drafts '{"title":"Riverton"}' | field id)
call PATCH $draft @example/riverton.json
call GET $draft/review
call POST $draft/release "$(call GET $draft/review | version)"

draft=/drafts/$(call POST /drafts '{"title":"Bridge works"}' | field id)
call PATCH $draft '{"closures":{"works":{"road":"old-bridge","reason":"New deck",
  "from":"2040-05-01T06:00:00Z","until":"2040-05-08T06:00:00Z"}}}'
call GET $draft/review  # The harbor is an engine short for that week.
call POST $draft/release "$(call GET $draft/review | version)"

call GET '/stations/S2/pages?since=1'  # The harbor's pages for before, during and after.
call GET '/districts/harbor/card?at=2040-05-02T00:00:00Z'
```
The last reply is the harbor's card while the bridge is closed. It lists E2 at 300 seconds and then E1
at 500. Its `is_short` is true, because the harbor requires an engine within 240 seconds.

## Write a plan
A plan has eight sections, and each holds items under ids that you choose. example/riverton.json shows
the first four. In this table, `?` marks an optional field.

| Section | An item's fields |
|-|-|
| `roads` | `from` and `to` (junctions), `seconds`, `one_way`?, `limits`? (`weight_kg`?, `height_cm`?) |
| `stations` | `name`, `junction` |
| `vehicles` | `station`, `kind` (`engine` or `ladder`), `weight_kg`, `height_cm` |
| `districts` | `name`, `junction`, and for `engines` and `ladders`: `required`, `within_seconds`, `backups`? (3), `backups_within_seconds`? (1 to 86,400) |
| `closures` | `road`, `from`, `until`?, `closed_to`? (a list of kinds), `reason` |
| `exceptions` | `district`, `vehicle`, `place` (from 1, within its kind), `reason` |
| `outages` | `vehicle`, `from`, `until`?, `reason` |
| `moves` | `vehicle`, `station`, `from`, `until`?, `reason` |

For each kind of vehicle, a card has the `required` places and then the `backups`, fastest first. An
exception gives one vehicle a fixed place instead. A backup that would take longer than
`backups_within_seconds` is left off the card, so its station isn't sent that page on its account. An
exception outranks that limit, and the required places are filled however late their vehicles are.

During an outage the vehicle is on no card, and its exceptions are shown as suspended. Where it would
have been listed, the card's `engines` or `ladders` has `out_of_service`, with each `vehicle` and
`reason`.

During a move the vehicle starts from another station. On a card, its `station` is where it is and
`moved_from` is its own, and both stations get the page. Two moves of one vehicle can't overlap.

## Routes
Each role may also use the routes above its own, except that an admin can't release cards.

| Role | Route | What it does |
|-|-|-|
| anyone | `POST /login`, `GET /healthz` | Logging in takes a `name` and a `password`, and returns a `token` |
| reader | `GET /districts/:id/card?at=` | The page in force now, or at another time, past or future |
| | `GET /stations/:id/pages?since=&mark=` | A station's pages that have changed since that release, or all of them |
| | `GET /pages?since=&mark=` | The same for the dispatchers, who hold every page |
| | `GET /plan` | The released plan |
| | `GET /releases?from=`, `GET /releases/:number/report` | The releases, newest first, and each one's report. `from` is a reply's `next` |
| | `PUT /me/password`, `POST /logout` | A change takes `old_password` and `password` |
| planner | `POST /drafts`, `GET /drafts`, `DELETE /drafts/:id` | A new draft takes a `title` |
| | `PATCH /drafts/:id` | Adds or replaces the plan's items by id. A `null` removes one |
| | `GET /drafts/:id` | Its changes, and the problems that stop it from being calculated |
| | `GET /drafts/:id/review` | Its `version`, and a report of lost coverage, shortages and editions |
| | `GET /drafts/:id/districts/:district` | The pages that it would give one district |
| chief | `POST /drafts/:id/release` | Takes the review's `version` (`draft`, `revision`, `base_release`). One that's out of date, or another draft's, gets 409 `review_again` |
| admin | `POST /people`, `GET /people`, `PUT /people/:id/role`, `DELETE /people/:id` | Manages the accounts, including other admins' but not their own |

On the routes for cards, pages, the plan, drafts and releases, a query parameter that isn't shown here
gets 400 `bad_request`, even with no value, and nothing is changed. The reply's `field` names it. Names
are case-sensitive, and a 401 or a 403 comes first.

## Keep a set of pages up to date
A station, or the dispatchers, should do this:
1. Start with no pages, and fetch from a `pages` route without `since`.
2. For each district in the reply, replace all of its pages with those that were sent. An empty list
   withdraws them.
3. Keep the reply's `release` and `mark`, and send them with the next fetch, as `since` and `mark`.
4. If the answer is 409 `start_over`, discard every page and go back to step 1. It means that the
   server has no release with that number and mark, as happens when it's restored from a backup. The
   lost releases' numbers are then used again, but their marks aren't.

**If a reply's `clock_warning` is true, its cards may be wrong.** Card lookups and both `pages` routes
have that field. It's true just when the server's clock is before the latest release's time. A chief
should check the clock and release again, and an empty draft will do for that.

## Sizes, time and memory
A plan can have 10,000 roads, 200 stations, 200 vehicles, 500 districts and 1,000 exceptions. It can
have 5,000 closures, outages and moves together, of which 100 may be still to end.

A release's pages can take about 32 MB, and a draft that needs more gets 422 `too_large`. An outage or
a move changes every card that lists its vehicle, so a large city can get there with fewer than 100 of
them. In the tests' largest city, with ten vehicles of each kind on a card, 40 outages or 20 moves fit,
and 100 don't. With five of each kind, 100 fit.

At those sizes, a review or a release takes 20 to 35 seconds, or minutes if thousands of roads meet at
one junction. Limits on backups can add a fifth to that. If all 200 stations fetch a new release at
once, the last waits about 40 seconds.

Give the server 1 GB of memory, and more for its drafts. A draft that changes a whole city takes about
13 MB. Requests that need a lot of memory wait their turn, and get 503 `busy` if that takes 4 minutes.

## Known limits
These three can put a wrong card in someone's hands:
- **After a restore, a chief has to review each draft afresh.** Revisions and release numbers are used
  again, so the server can't tell that a review's `version` is from before the restore. If its numbers
  match again, it's accepted, and may release edits that the chief hasn't seen.
- **A station or a dispatcher that sends no mark may not learn of a restore.** It can be told that
  nothing has changed, and keep a lost release's cards.
- **A release that's made while the clock runs ahead has the cards for that later time.** So a card can
  list a closed road, or a vehicle that's out or elsewhere, with no flag. The server can't know which
  clock was right, and serves those cards all the same. `clock_warning` only appears once the clock has
  been put back.

These are about size and upgrades:
- The 32 MB is an estimate. It has refused pages that came to 21 MB, and it doesn't count JSON's
  escapes, so a reply can be several times larger.
- Older builds left an exception's vehicle off a card if it was too far off to be a backup. A plan that
  one of them released near 32 MB can get `too_large` once those vehicles are listed.
- Going back to an older build takes a backup.
- That 1 GB is enough is tested, and isn't proved. Several very slow downloads of all of a release's
  pages can give other large replies 503 `busy`.

These may surprise a client:
- A reply of pages that's over 64 KB has no `content-length`.
- A past card's `until` is as it was released, even if a later release replaced the card sooner.
- A review's first edition names every district, whether or not its card changes.
- A login gives `role` as a number, from 0 for a reader to 3 for an admin.
- A time past the year 9999 comes back in the form `+010000-01-01T04:59:59.000Z`.

## What is proved
Stet's prover checks these for every plan and every time, and not just for examples. src/rules.stet has
the exact terms.

**Every card that the service calculates is right for as long as its page is in force.**
- It never sends a vehicle down a road that's closed to it or can't carry it.
- It never lists a vehicle that's out of service, and it lists each from the station where it is. A
  vehicle that it names as out of service really is out, for the reason shown.
- Each route really leads to the district in the time shown, and the vehicle has no faster one.
- Vehicles are in order of their times, and then of their ids, unless the card shows an exception. One
  that's in service and can get there is only left off if the card is full, or it would be too distant
  a backup. It's never passed over for a slower one that has no exception.
- Each exception is applied whenever its vehicle is in service and can get there. Otherwise it's shown
  as suspended, and a card shows no exception that the plan doesn't have.
- The card is flagged just when the vehicles at its top are too few or too late. None is counted twice,
  or as the other kind.
- No backup is over its district's limit unless it has an exception, and that limit never changes who
  has the required places.

**What's released is what the chief asked for, and it stays that way.**
- Only a chief adds a release. It has a mark, it isn't backdated, and it never changes afterward. Who
  counts as a chief is only tested.
- It's calculated from just the draft, the revision and the earlier release that the chief's `version`
  names, and each edit of a draft raises its revision. This doesn't show that the chief read the review.
  Refusing a draft that changes during the calculation is only tested.
- A plan that moves one vehicle to two places at once is never calculated.
- Each of a release's districts has exactly one page in force at every time from the release onward.

**Comparing a draft's cards with a release's misses no loss of coverage,** at any time when a district
has a card in both. It's a loss if the draft's card is short by more vehicles. It's also a loss if a
caller who has waited for the released time limit, or longer, would have fewer of the vehicles that
were required. That a review makes this comparison with the latest release is only tested.

**Dispatchers and stations get the right pages.**
- A lookup finds the page that's in force at the time asked about. If the clock has been set back, the
  latest release is still the one that's used for the present.
- A station that files what it's sent holds just the cards that list one of its own vehicles, or one
  that's moved to it, from the latest release's time onward. The dispatchers hold every card. That's so
  whichever releases they skip and whatever the clock says, unless a restore has lost their release.
- One that sends a mark with `since` is only sent changes if that release has that mark.
- No request looks up a card, or loads or calculates a release's pages, until it has its turn.

**The proofs have limits.** They're about the saved data and the functions that the routes call, and
stop short of the JSON that's sent. They don't show that a good plan is accepted, or that a request
finishes without a panic and within the server's memory. They trust Stet's store and its graph library.
They don't cover releases that an older build saved. And a page is right for its own times, so a wrong
clock can make the wrong one current.

## What is only tested
Tests on random towns check these, mostly against a slow, plain model:
- The cards are right the whole way from a planner's edits to the JSON that dispatchers and stations
  get, across releases and a power loss.
- A card shows the right one of two equally fast routes, the right number that it's short by, and the
  right vehicles as out of service. A limit on backups changes nothing where it isn't set.
- Just the moves that overlap are reported as overlapping.
- A review lists the right shortages, counts a new district that's short as a loss, and lists no loss
  that isn't one.

Tests on random series of requests check these:
- A draft has the problem `changed_by_later_release` just when it would undo a later release.
- After restores, a release that reuses a number has another mark, and a holder is told to start over
  just when its release was lost.
- However the clock jumps, a card is right for its reading or else has `clock_warning`.
- Each route refuses a query parameter that it doesn't take.

Examples test the rest. That includes who may use each route, that an admin is always left, a draft's
other problems, previews, the limits on sizes, that unchanged pages aren't sent, and that older builds'
data still opens. Some of the examples have races, crashes and a failing disk. The server also checks
the limit of 100 drafts on every change to the data.

Scripts take the largest plans through the built server in 1 GB. With each of five plans that fill the
32 MB, slow downloads, lookups, reports, reviews and releases all arrive at once, and all succeed.

To run the proofs and the tests, which takes ten minutes or more:
```sh
stet prove --thorough
stet test --thorough --scripts
```
That leaves out the two longest scripts, which are in slow/. AGENTS.md says how to run those, and how
the code is laid out. NOTES.md has the finer rules.
