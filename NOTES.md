# Notes

## Open questions
The spec is a short brief. These are the answers that the program goes by until the owner says otherwise.

- **When is a district short?** Each district requires a number of engines and of ladders, each within a time. It's short unless that many at the top of its card arrive in time. So an exception that puts a late vehicle among them flags the district, even if a backup further down would be in time.
- **May a chief release cards that leave a district short?** Yes, since a closure can leave no choice. The flag is on the card.
- **What is the tie order?** The vehicle's id, compared as text, so `E10` goes before `E2`.
- **What is a justified exception?** It gives one vehicle a fixed place on one district's card, with a written reason. The chief approves it by releasing it.
- **Which pages are a station's?** Those that list one of its vehicles. A station fetches them, and nothing is pushed to it.

## Rules that must always hold
1. A vehicle is never listed by a route that is closed to it or can't carry it, at any time that the page is in force.
2. Cards follow the fastest travel times, in whole seconds and with a fixed tie order, unless an exception is shown.
3. A district left short of required vehicles is always flagged.
4. An exception is never lost silently: it's applied, or the card shows it as suspended.
5. Only a chief releases cards, what's released is what the chief reviewed, and a release never changes afterward.
6. Every district has exactly one page in force at every time from a release onward.
7. A station that files its changed pages holds just the pages that list its vehicles, future editions included.
