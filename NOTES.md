# Notes

## Open questions
None.

## Rules that must always hold
1. A vehicle is never listed by a route that is closed to it or can't carry it, at any time that the page is in force.
2. Cards follow the fastest travel times, in whole seconds and with a fixed tie order, unless an exception is shown.
3. A district left short of required vehicles is always flagged.
4. An exception is never lost silently: it's applied, or the card shows it as suspended.
5. Only a chief releases cards, what's released is what the chief reviewed, and a release never changes afterward.
6. Every district has exactly one page in force at every time from a release onward.
7. A station that files its changed pages holds just the pages that list its own vehicles or one that's moved to it, future editions included. So a moved vehicle's own station, and the one where it is, both get every page that lists it there.
8. A district whose required vehicles become late, or later still, is in lost coverage, even if the draft relaxes its requirement.
9. One draft's review never releases another draft.
10. A holder that sends its mark is never left unknowingly with a lost release's pages.
11. A vehicle is never listed while it's out of service, or from any station but the one where it is at that time.
12. An outage or a move never loses an exception or hides a shortage, and its end needs no further release.
13. `backups_within_seconds` never empties a required place, or changes whether a card is flagged.
14. A district that doesn't set `backups_within_seconds` has just the cards that it would have if there were no such field.
15. An exception's vehicle is on its card whenever it's in service and can get there.
16. In the memory that README.md advises, a released plan never keeps a station from its pages, or a chief from releasing a draft that's within the limits.
17. A draft never undoes a later release's change to an item, unless a planner has sent that item since.

## Other rules
- Each district requires a number of engines and of ladders, each within a time. It's short unless that many at the top of its card arrive in time. So an exception that puts a late vehicle among them flags the district, even if a backup further down would be in time.
- The backups are the places after the required ones. One that would take longer than the district's `backups_within_seconds` for its kind is left off, by each edition's own times, unless it has an exception there. The others move up. That limit may be below `within_seconds`. The required places are filled as if there were none, however late their vehicles are.
- A chief may release cards that leave a district short, since a closure can leave no choice.
- The tie order is the vehicle's id, compared as text, so `E10` goes before `E2`.
- An exception gives one vehicle a fixed place on one district's card, with a written reason. The chief approves it by releasing it.
- A station fetches its pages, and nothing is pushed to it. Being named in `out_of_service`, or in a suspended exception, doesn't give a station that page.
- A release is in force from the moment that it's saved, and its draft is then removed. Only closures, outages and moves can be dated ahead.
- If the clock is set back to before the latest release, that release stays in force, with the pages for its first moment until the clock catches up. Nobody is refused for it, and replies have `clock_warning`, whatever time they ask about. A release that's made meanwhile takes over at once, though it's dated before the last one.
- A closure, an outage or a move is in force from its start up to but not including its end. One with no end lasts until a release changes it. A district whose card it doesn't change gets no new page.
- A closure shuts a road in both directions.
- Outages may overlap each other or a move, and a vehicle is out while any is in force. The others move up.
- `out_of_service` names the vehicles that are out, of those that the card would list at that time with no outages at all, in that card's order. That card has the limit on backups, and the exceptions that outrank it. Of several outages, the reason is that of the lowest id, compared as text. The field is left out if it's empty.
- A moved vehicle starts from the station where it is, and its exceptions still apply. It has `moved_from` unless that's its own station, so a move to its own station changes no card.
- Each move that shares a moment with another of the same vehicle has `moves_overlap`, once, even if they've ended or go to the same station. One may start just as another ends. One that ends before it starts has no moments, so it overlaps none.
- Closures, outages and moves share the limits of 100 still to end and 5,000 in all. Each limit that's passed gives `too_many` for each of those sections that has an item which counts toward it, so a section can have it twice.
- A vehicle that's exactly at a road's limit may use it, one that arrives exactly at a district's time limit is in time, and a backup that's exactly at its limit stays.
- Travel time is the sum of a route's roads, from the junction of the station where the vehicle is to the district's. It has no allowance for turning out.
- Of equally fast routes, the card shows the one whose last road has the lowest id, and so on back to the station.
- An exception's vehicle moves up if too few others are listed to fill the places ahead of it. While it can't get there itself or is out of service, the exception is shown as suspended, and another vehicle may have its place.
- Coverage is lost whenever a district is shorter than under the released cards, each by its own requirements, and a new district that's short counts too. It's also lost by the *released* requirement: take the times of that many vehicles from the top of each card, and pair them off fastest first. It's a loss if one of the draft's is over the released limit and later than its partner. A missing vehicle is later than any time, but no later than another missing one.
- A loss's `short_by` is that of the draft's card, so it may be 0. One that runs on with the same `short_by` is one entry. A release's report is kept as it was made.
- While the clock is behind the latest release, a draft's times before that release are compared with its first cards, and any shortage in those times is a loss.
- A draft can be saved with problems, but not reviewed or released. Removing something that another item refers to is a problem, so an exception, an outage or a move has to be removed along with its vehicle, district or station, even if it has ended.
- A draft's item has `changed_by_later_release` if any release has added, changed or removed it since a planner last sent it to that draft, even if another has put it back. There's no problem while the released item is just as the draft has it. A release from a build that didn't note its changes only counts while the item differs from what the draft replaced. Sending an item as it's released takes the draft's change back.
- A release needs the draft's id, its revision and the base release. Nothing more has to show that the chief opened the review.
- After a restore, a chief has to review each draft afresh. A review from before it is still accepted if its draft, revision and base release match again, though those two numbers may have been reused for other edits or another release.
- Any planner may edit or delete any draft, and any reader may fetch any station's pages. A chief may release their own draft, and has to be a chief still when the release is saved.
- An admin may remove or demote another admin, so a stolen admin's session can remove the others.
- If the admins are lost or can't be trusted, start the server with a new `ADMIN_NAME`. That admin can remove the others.
- Four lookups of cards, two fetches of pages, two reviews or previews, one report and one release are worked on at a time, or one of each while memory is tight. The rest wait their turn, behind others of their own kind only, and get 503 after 4 minutes.
- Replies of cards, pages and reports that are over 64 KB, and still being read, share about 128 MB. One that doesn't fit waits for room, also for up to 4 minutes. A client may take as long as it needs to read one, unless it reads nothing for a minute.
- Of several unknown query parameters, the first is named. It's refused before the path's ids, the other parameters or the body are looked at.
- A login lasts 30 days. An account can have 20 at once, and another ends the least recently used, so stations shouldn't share one.
- A release's pages are limited to about 32 MB. A draft that needs more gets `too_large`, even if it has fewer closures, outages and moves than are allowed.
- There can be 100 drafts, each with 40,000 changes.
- A station is sent its pages from the latest release's time onward, so one that fetches late may get some that have ended. If that release is dated before the one that it has, it's sent every district.
- Every station is told to withdraw a district that has been removed, whether or not it has its pages.
- A station that has been removed is told to withdraw its pages, if it asks since a release that had it.
- A release's mark never changes. It's random, or for a release that was saved before there were marks, its number and time. Before the first release, the mark is `none`.
- `start_over` comes ahead of `no_such_release` and an unknown station. A mark is ignored if `since` is absent or 0, and an empty one counts as no mark. One that's sent twice, or isn't UTF-8, gets 400.
