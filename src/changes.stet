// A draft holds changes and not a whole plan, so that it still applies after another draft has been
// released. Each change remembers when it was sent. If a release has altered its item since, the
// change is reported instead of quietly undoing the release.
import json { Json }
import server/store
import ./plan {
  Closure, District, Exception, Id, Move, Outage, Plan, Road, Section, Station, Vehicle,
}
import ./problems { Problem }

// Names one of a plan's items.
pub type Item = (Section, Id)

// What a planner sends. Each item is replaced whole, and none removes it.
pub data Edits {
  roads: Map<Id, Road?> = Map(),
  stations: Map<Id, Station?> = Map(),
  vehicles: Map<Id, Vehicle?> = Map(),
  districts: Map<Id, District?> = Map(),
  closures: Map<Id, Closure?> = Map(),
  exceptions: Map<Id, Exception?> = Map(),
  outages: Map<Id, Outage?> = Map(),
  moves: Map<Id, Move?> = Map(),
}

pub Edits is Json

// `base` is the release that was the latest when a planner sent the item, and `before` is the item
// as that had it. `base` is 0 if the change was saved before it was kept.
pub data Change<T> { before: T?, after: T?, base: Int = 0 }

pub Change<T: Json> is Json { skip base }
pub Change<T: store.Row> is store.Row

pub data Changes {
  roads: Map<Id, Change<Road>> = Map(),
  stations: Map<Id, Change<Station>> = Map(),
  vehicles: Map<Id, Change<Vehicle>> = Map(),
  districts: Map<Id, Change<District>> = Map(),
  closures: Map<Id, Change<Closure>> = Map(),
  exceptions: Map<Id, Change<Exception>> = Map(),
  outages: Map<Id, Change<Outage>> = Map(),
  moves: Map<Id, Change<Move>> = Map(),
}

pub Changes is Json

pub fn Changes.count(self) -> Int {
  @roads.size
    + @stations.size
    + @vehicles.size
    + @districts.size
    + @closures.size
    + @exceptions.size
    + @outages.size
    + @moves.size
}

// The release that was the latest when each item was sent.
pub fn Changes.bases(self) -> Map<Item, Int> {
  var bases = Map<Item, Int>()
  for id, change in @roads { bases[(:roads, id)] = change.base }
  for id, change in @stations { bases[(:stations, id)] = change.base }
  for id, change in @vehicles { bases[(:vehicles, id)] = change.base }
  for id, change in @districts { bases[(:districts, id)] = change.base }
  for id, change in @closures { bases[(:closures, id)] = change.base }
  for id, change in @exceptions { bases[(:exceptions, id)] = change.base }
  for id, change in @outages { bases[(:outages, id)] = change.base }
  for id, change in @moves { bases[(:moves, id)] = change.base }
  bases
}

// `released` is the plan of release `base`.
pub fn Changes.record(edit self, edits: Edits, released: Plan, base: Int) {
  record_section(edit @roads, edits.roads, released.roads, base)
  record_section(edit @stations, edits.stations, released.stations, base)
  record_section(edit @vehicles, edits.vehicles, released.vehicles, base)
  record_section(edit @districts, edits.districts, released.districts, base)
  record_section(edit @closures, edits.closures, released.closures, base)
  record_section(edit @exceptions, edits.exceptions, released.exceptions, base)
  record_section(edit @outages, edits.outages, released.outages, base)
  record_section(edit @moves, edits.moves, released.moves, base)
}

fn record_section<T: Equal + Copy + Owned>(
  edit changes: Map<Id, Change<T>>,
  edits: Map<Id, T?>,
  released: Map<Id, T>,
  base: Int,
) {
  for id, after in edits {
    change = Change<T> { before: released.get(id), after, base }
    if change.before == change.after { _ = changes.swap_remove(id) } else { changes[id] = change }
  }
}

// The plan that a draft would release. It can only be calculated if it has no problems.
pub data Proposal { plan: Plan, problems: List<Problem> }

pub spec fn Changes.lead_from(self, released: Plan, proposed: Plan) -> Bool {
  is_applied(@roads, released.roads, proposed.roads)
    and is_applied(@stations, released.stations, proposed.stations)
    and is_applied(@vehicles, released.vehicles, proposed.vehicles)
    and is_applied(@districts, released.districts, proposed.districts)
    and is_applied(@closures, released.closures, proposed.closures)
    and is_applied(@exceptions, released.exceptions, proposed.exceptions)
    and is_applied(@outages, released.outages, proposed.outages)
    and is_applied(@moves, released.moves, proposed.moves)
}

// Each changed item is as the draft has it, and every other is as it was released.
spec fn is_applied<T: Equal + Copy + Owned>(
  changes: Map<Id, Change<T>>,
  released: Map<Id, T>,
  proposed: Map<Id, T>,
) -> Bool {
  every id: Id {
    if changes.get(id) is some(change) {
      proposed.get(id) == change.after
    } else {
      proposed.get(id) == released.get(id)
    }
  }
}

// `overtaken` has the items that a release has changed since they were sent.
pub fn Changes.propose(self, take plan: Plan, now: Moment, overtaken: Set<Item>) -> Proposal {
  claim @lead_from(old plan, result.plan)

  conflicts = apply_section(@roads, edit plan.roads, :roads, overtaken)
    + apply_section(@stations, edit plan.stations, :stations, overtaken)
    + apply_section(@vehicles, edit plan.vehicles, :vehicles, overtaken)
    + apply_section(@districts, edit plan.districts, :districts, overtaken)
    + apply_section(@closures, edit plan.closures, :closures, overtaken)
    + apply_section(@exceptions, edit plan.exceptions, :exceptions, overtaken)
    + apply_section(@outages, edit plan.outages, :outages, overtaken)
    + apply_section(@moves, edit plan.moves, :moves, overtaken)

  Proposal { problems: conflicts + problems.find(plan, now), plan }
}

// Returns the conflicts.
fn apply_section<T: Equal + Copy + Owned>(
  changes: Map<Id, Change<T>>,
  edit items: Map<Id, T>,
  section: Section,
  overtaken: Set<Item>,
) -> List<Problem> {
  claim is_applied(changes, old items, items)

  var conflicts = List<Problem>()
  for id, change in changes {
    invariant every each: Id {
      if changes.get(each) is some(done) and not _rest.has(each) {
        items.get(each) == done.after
      } else {
        items.get(each) == (old items).get(each)
      }
    }

    // Older releases didn't note what they changed, so only `before` shows that.
    released: T? = items.get(id)
    if released != change.after and (released != change.before or overtaken.has((section, id))) {
      conflicts.push(Problem { section, id, fault: :changed_by_later_release })
    }

    if change.after is some(item) { items[id] = item } else { _ = items.swap_remove(id) }
  }

  conflicts
}

// The items that were added, changed or removed between two plans.
pub fn between(before: Plan, after: Plan) -> List<Item> {
  differing(before.roads, after.roads, :roads)
    + differing(before.stations, after.stations, :stations)
    + differing(before.vehicles, after.vehicles, :vehicles)
    + differing(before.districts, after.districts, :districts)
    + differing(before.closures, after.closures, :closures)
    + differing(before.exceptions, after.exceptions, :exceptions)
    + differing(before.outages, after.outages, :outages)
    + differing(before.moves, after.moves, :moves)
}

fn differing<T: Equal + Copy + Owned>(
  before: Map<Id, T>,
  after: Map<Id, T>,
  section: Section,
) -> List<Item> {
  removed = before.keys().filter(id => not after.has(id))
  altered = after.keys().filter(id => before.get(id) != after.get(id))
  (removed + altered).map(id => (section, id))
}
