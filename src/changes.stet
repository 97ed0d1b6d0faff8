// A draft holds changes and not a whole plan, so that it still applies after another draft has been
// released. Each change remembers when it was sent, so that conflicts.stet can tell whether it
// would undo a later release.
import json { Json }
import server/store
import ./plan { Closure, District, Exception, Id, Move, Outage, Plan, Road, Station, Vehicle }

// What a planner sends. Each item is replaced whole, and none removes it.
pub data Edits {
  roads: Map<Id, Road?> = Map(),
  stations: Map<Id, Station?> = Map(),
  vehicles: Map<Id, Vehicle?> = Map(),
  districts: Map<Id, District?> = Map(),
  closures: Map<Id, Closure?> = Map(),
  exceptions: Map<Id, Exception?> = Map(),
  outages: Map<Id, Outage?> = Map(),
  moves: Map<Id, Move?> = Map(),
}

pub Edits is Json

// `before` is the item as it was released when a planner sent this. Of the releases in
// `conflicts.Log`, just those with a higher number than `base` came after that. So the default
// suits a change that was saved before there was a log.
pub data Change<T> { before: T?, after: T?, base: Int = 0 }

pub Change<T: Json> is Json { skip base }
pub Change<T: store.Row> is store.Row

pub data Changes {
  roads: Map<Id, Change<Road>> = Map(),
  stations: Map<Id, Change<Station>> = Map(),
  vehicles: Map<Id, Change<Vehicle>> = Map(),
  districts: Map<Id, Change<District>> = Map(),
  closures: Map<Id, Change<Closure>> = Map(),
  exceptions: Map<Id, Change<Exception>> = Map(),
  outages: Map<Id, Change<Outage>> = Map(),
  moves: Map<Id, Change<Move>> = Map(),
}

pub Changes is Json

pub fn Changes.count(self) -> Int {
  @roads.size
    + @stations.size
    + @vehicles.size
    + @districts.size
    + @closures.size
    + @exceptions.size
    + @outages.size
    + @moves.size
}

// `released` is the plan of release `base`.
pub fn Changes.record(edit self, edits: Edits, released: Plan, base: Int) {
  record_section(edit @roads, edits.roads, released.roads, base)
  record_section(edit @stations, edits.stations, released.stations, base)
  record_section(edit @vehicles, edits.vehicles, released.vehicles, base)
  record_section(edit @districts, edits.districts, released.districts, base)
  record_section(edit @closures, edits.closures, released.closures, base)
  record_section(edit @exceptions, edits.exceptions, released.exceptions, base)
  record_section(edit @outages, edits.outages, released.outages, base)
  record_section(edit @moves, edits.moves, released.moves, base)
}

fn record_section<T: Equal + Copy + Owned>(
  edit changes: Map<Id, Change<T>>,
  edits: Map<Id, T?>,
  released: Map<Id, T>,
  base: Int,
) {
  for id, after in edits {
    change = Change<T> { before: released.get(id), after, base }
    if change.before == change.after { _ = changes.swap_remove(id) } else { changes[id] = change }
  }
}

pub spec fn Changes.lead_from(self, released: Plan, proposed: Plan) -> Bool {
  is_applied(@roads, released.roads, proposed.roads)
    and is_applied(@stations, released.stations, proposed.stations)
    and is_applied(@vehicles, released.vehicles, proposed.vehicles)
    and is_applied(@districts, released.districts, proposed.districts)
    and is_applied(@closures, released.closures, proposed.closures)
    and is_applied(@exceptions, released.exceptions, proposed.exceptions)
    and is_applied(@outages, released.outages, proposed.outages)
    and is_applied(@moves, released.moves, proposed.moves)
}

// Each changed item is as the draft has it, and every other is as it was released.
spec fn is_applied<T: Equal + Copy + Owned>(
  changes: Map<Id, Change<T>>,
  released: Map<Id, T>,
  proposed: Map<Id, T>,
) -> Bool {
  every id: Id {
    if changes.get(id) is some(change) {
      proposed.get(id) == change.after
    } else {
      proposed.get(id) == released.get(id)
    }
  }
}

// This overwrites whatever has been released since, so ask `conflicts.find` first.
pub fn Changes.applied_to(self, take plan: Plan) -> Plan {
  claim @lead_from(old plan, result)

  apply_section(@roads, edit plan.roads)
  apply_section(@stations, edit plan.stations)
  apply_section(@vehicles, edit plan.vehicles)
  apply_section(@districts, edit plan.districts)
  apply_section(@closures, edit plan.closures)
  apply_section(@exceptions, edit plan.exceptions)
  apply_section(@outages, edit plan.outages)
  apply_section(@moves, edit plan.moves)
  plan
}

fn apply_section<T: Equal + Copy + Owned>(changes: Map<Id, Change<T>>, edit items: Map<Id, T>) {
  claim is_applied(changes, old items, items)

  for id, change in changes {
    invariant every each: Id {
      if changes.get(each) is some(done) and not _rest.has(each) {
        items.get(each) == done.after
      } else {
        items.get(each) == (old items).get(each)
      }
    }

    if change.after is some(item) { items[id] = item } else { _ = items.swap_remove(id) }
  }
}
