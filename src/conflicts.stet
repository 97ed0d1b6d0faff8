// A draft never undoes a later release's change to an item, unless a planner has sent that item
// since. This module has the whole of that rule.
import server/store { OnDisk, Table }
import ./changes { Change, Changes }
import ./plan { Id, Plan, Section }
import ./problems { Problem }

// Names one of a plan's items.
pub type Item = (Section, Id)

// What each release added, changed or removed. Older builds kept no log, so their releases have no
// row, and their drafts' changes were all sent before the first one that has.
pub type Log = Table<Int, List<Item>, OnDisk>

// A change has a conflict if it would alter the released item, and a release has altered that item
// since the change was sent. Either of two things shows such a release:
// - The item is no longer as the change found it. That's the only trace of an unlogged release.
// - The log has it after the change's base, even if another release has put the item back.
pub fn find(changes: Changes, released: Plan, log: Log) -> List<Problem> {
  var pending = Map<Item, Pending>()
  add_pending(edit pending, :roads, changes.roads, released.roads)
  add_pending(edit pending, :stations, changes.stations, released.stations)
  add_pending(edit pending, :vehicles, changes.vehicles, released.vehicles)
  add_pending(edit pending, :districts, changes.districts, released.districts)
  add_pending(edit pending, :closures, changes.closures, released.closures)
  add_pending(edit pending, :exceptions, changes.exceptions, released.exceptions)
  add_pending(edit pending, :outages, changes.outages, released.outages)
  add_pending(edit pending, :moves, changes.moves, released.moves)

  oldest_base = pending.map((_, change) => change.base).min() else return []
  for row in log.all().after(oldest_base) {
    for item in row.value() {
      if edit pending.get(item) is some(change) and change.base < row.key() {
        change.is_overtaken = true
      }
    }
  }

  pending.filter_map(((section, id), change) => {
    if change.is_overtaken {
      Problem { section, id, fault: :changed_by_later_release }
    } else {
      none
    }
  })
}

// A change that would alter the released item, and whether a later release is known to have done
// so.
type Pending { base: Int, is_overtaken: Bool }

fn add_pending<T: Equal + Copy + Owned>(
  edit pending: Map<Item, Pending>,
  section: Section,
  changes: Map<Id, Change<T>>,
  released: Map<Id, T>,
) {
  for id, change in changes {
    item: T? = released.get(id)
    if item == change.after { continue }
    pending[(section, id)] = Pending { base: change.base, is_overtaken: item != change.before }
  }
}

// A release's row in the log: the items that it added, changed or removed.
pub fn changed_between(before: Plan, after: Plan) -> List<Item> {
  differing(before.roads, after.roads, :roads)
    + differing(before.stations, after.stations, :stations)
    + differing(before.vehicles, after.vehicles, :vehicles)
    + differing(before.districts, after.districts, :districts)
    + differing(before.closures, after.closures, :closures)
    + differing(before.exceptions, after.exceptions, :exceptions)
    + differing(before.outages, after.outages, :outages)
    + differing(before.moves, after.moves, :moves)
}

fn differing<T: Equal + Copy + Owned>(
  before: Map<Id, T>,
  after: Map<Id, T>,
  section: Section,
) -> List<Item> {
  removed = before.keys().filter(id => not after.has(id))
  altered = after.keys().filter(id => before.get(id) != after.get(id))
  (removed + altered).map(id => (section, id))
}
