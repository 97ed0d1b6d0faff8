# Notes

## Open questions
None.

## Rules that must always hold
1. A vehicle is never listed by a route that is closed to it or can't carry it, while it's out of service, or from any station but the one where it is. That holds at every time that the page is in force.
2. Cards follow the fastest travel times, in whole seconds and with a fixed tie order, unless an exception is shown.
3. A district left short of required vehicles is always flagged, whatever the outages and moves. `backups_within_seconds` never empties a required place, or changes whether a card is flagged.
4. An exception is never lost silently. Its vehicle is on its card whenever it's in service and can get there, and otherwise the card shows the exception as suspended.
5. Only a chief releases cards, and what's released is what the chief reviewed, so one draft's review never releases another draft. A release never changes afterward.
6. Every district has exactly one page in force at every time from a release onward, so the end of a closure, an outage or a move needs no further release.
7. A station that files its changed pages holds just the pages that list its own vehicles or one that's moved to it, future editions included.
8. A holder that sends its mark is never left unknowingly with a lost release's pages.
9. A district whose required vehicles become late, or later still, is in lost coverage, even if the draft relaxes its requirement.
10. A draft never undoes a later release's change to an item, unless a planner has sent that item since.
11. In the memory that README.md advises, a released plan never keeps a station from its pages, or a chief from releasing a draft that's within the limits.

## Other rules
These are the ones that neither SPEC.md nor README.md gives.

### Cards
- Travel time is the sum of a route's roads, from the junction of the station where the vehicle is to the district's. It has no allowance for turning out.
- Ids are compared as text, so in a tie `E10` goes before `E2`. Of equally fast routes, the card shows the one whose last road has the lowest id, and so on back to the station.
- Being exactly at a limit is within it, whether that's a road's weight or height, a district's time or its limit on backups.
- Only the required places count toward a district's need. So an exception that puts a late vehicle among them flags the district, even if a backup further down would be in time.
- `backups_within_seconds` goes by each edition's own times, and may be below `within_seconds`.
- When a vehicle is left off, the others move up, and one may take a suspended exception's place. An exception's vehicle only moves up if too few others are listed to fill the places ahead of it.
- `out_of_service` names the vehicles that are out, of those that the card would list at that time with no outages at all, in that card's order. Of several outages, the reason is that of the lowest id. The field is left out if it's empty.

### Closures, outages and moves
- Each is in force from its start up to but not including its end. One with no end lasts until a release changes it. A district whose card it doesn't change gets no new page.
- A closure shuts a road in both directions.
- Outages may overlap each other or a move, and a vehicle is out while any is in force.
- A moved vehicle's exceptions still apply. A move to its own station gives it no `moved_from`, and changes no card.
- Each move that shares a moment with another of the same vehicle has `moves_overlap`, once, even if they've ended or go to the same station. One may start just as another ends. One that ends before it starts has no moments, so it overlaps none.
- Each of their two shared limits that's passed gives `too_many` for each of those sections that has an item which counts toward it, so a section can have it twice.

### Drafts
- There can be 100 drafts, each with 40,000 changes. Any planner may edit or delete any of them.
- A draft can be saved with problems, but not reviewed or released. Removing something that another item refers to is a problem, so an exception, an outage or a move has to be removed along with its vehicle, district or station, even if it has ended.
- A draft's item has `changed_by_later_release` if any release has added, changed or removed it since a planner last sent it to that draft, even if another has put it back. There's no problem while the released item is just as the draft has it. A release from a build that didn't log its changes only counts while the item differs from what the draft replaced.
- Sending an item as it's released takes the draft's change back.

### Lost coverage
- Coverage is lost whenever a district is shorter than under the released cards, each by its own requirements, and a new district that's short counts too. It's also lost by the *released* requirement: take the times of that many vehicles from the top of each card, and pair them off fastest first. It's a loss if one of the draft's is over the released limit and later than its partner. A missing vehicle is later than any time, but no later than another missing one.
- A loss's `short_by` is that of the draft's card, so it may be 0. One that runs on with the same `short_by` is one entry.
- While the clock is behind the latest release, a draft's times before that release are compared with its first cards, and any shortage in those times is a loss.

### Releases
- A chief may release their own draft, and has to be a chief still when the release is saved. Releasing a draft approves its exceptions.
- A chief may release cards that leave a district short, since a closure can leave no choice.
- A release is in force from the moment that it's saved. Its draft is then removed, and its report is kept as it was made. Only closures, outages and moves can be dated ahead.
- If the clock is set back to before the latest release, that release's pages for its first moment are served until the clock catches up. Nobody is refused for it, and replies have `clock_warning`, whatever time they ask about. A release that's made meanwhile takes over at once, though it's dated before the last one.

### Fetching pages
- Nothing is pushed to a station, and any reader may fetch any station's pages.
- Being named in `out_of_service`, or in a suspended exception, doesn't give a station that page.
- A station is sent its pages from the latest release's time onward, so one that fetches late may get some that have ended. If that release is dated before the one that it has, it's sent every district.
- Every station is told to withdraw a district that has been removed, whether or not it has its pages. A station that has been removed is told to withdraw its pages, if it asks since a release that had it.
- A release's mark never changes. It's random, or for one that was saved before there were marks, its number and time. Before the first release it's `none`. A mark that's sent is ignored if it's empty, or if `since` is absent or 0, and one that's sent twice or isn't UTF-8 gets 400. `start_over` comes ahead of `no_such_release` and an unknown station.

### Accounts
- A login lasts 30 days. An account can have 20 at once, and another ends the least recently used, so stations shouldn't share one.
- A stolen admin's session can remove the other admins. If the admins are lost or can't be trusted, start the server with a new `ADMIN_NAME`, and have that admin remove them.

### Requests
- Of several unknown query parameters, the first is named. It's refused before the path's ids, the other parameters or the body are looked at.
- Four lookups of cards, two fetches of pages, two reviews or previews, one report and one release are worked on at a time, or one of each while memory is tight. The rest wait behind others of their own kind only.
- Replies of cards, pages and reports that are over 64 KB, and still being read, share about 128 MB. One that doesn't fit waits for room, for up to 4 minutes. A client may take as long as it needs to read one, unless it reads nothing for a minute.
