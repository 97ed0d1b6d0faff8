// A draft holds changes and not a whole plan, so that it still applies after another draft has been
// released. Each change remembers what it replaces. If a release has altered that since, the change
// is reported instead of quietly undoing the release.
import json { Json }
import ./plan { Closure, District, Exception, Id, Move, Outage, Plan, Road, Station, Vehicle }
import ./problems { Problem, Section }

// What a planner sends. Each item is replaced whole, and none removes it.
pub data Edits {
  roads: Map<Id, Road?> = Map(),
  stations: Map<Id, Station?> = Map(),
  vehicles: Map<Id, Vehicle?> = Map(),
  districts: Map<Id, District?> = Map(),
  closures: Map<Id, Closure?> = Map(),
  exceptions: Map<Id, Exception?> = Map(),
  outages: Map<Id, Outage?> = Map(),
  moves: Map<Id, Move?> = Map(),
}

pub Edits is Json

pub data Change<T> { before: T?, after: T? }

pub data Changes {
  roads: Map<Id, Change<Road>> = Map(),
  stations: Map<Id, Change<Station>> = Map(),
  vehicles: Map<Id, Change<Vehicle>> = Map(),
  districts: Map<Id, Change<District>> = Map(),
  closures: Map<Id, Change<Closure>> = Map(),
  exceptions: Map<Id, Change<Exception>> = Map(),
  outages: Map<Id, Change<Outage>> = Map(),
  moves: Map<Id, Change<Move>> = Map(),
}

pub Changes is Json

pub fn Changes.count(self) -> Int {
  @roads.size
    + @stations.size
    + @vehicles.size
    + @districts.size
    + @closures.size
    + @exceptions.size
    + @outages.size
    + @moves.size
}

pub fn Changes.record(edit self, edits: Edits, released: Plan) {
  record_section(edit @roads, edits.roads, released.roads)
  record_section(edit @stations, edits.stations, released.stations)
  record_section(edit @vehicles, edits.vehicles, released.vehicles)
  record_section(edit @districts, edits.districts, released.districts)
  record_section(edit @closures, edits.closures, released.closures)
  record_section(edit @exceptions, edits.exceptions, released.exceptions)
  record_section(edit @outages, edits.outages, released.outages)
  record_section(edit @moves, edits.moves, released.moves)
}

fn record_section<T: Equal + Copy + Owned>(
  edit changes: Map<Id, Change<T>>,
  edits: Map<Id, T?>,
  released: Map<Id, T>,
) {
  for id, after in edits {
    change = Change<T> { before: released.get(id), after }
    if change.before == change.after { _ = changes.swap_remove(id) } else { changes[id] = change }
  }
}

// The plan that a draft would release. It can only be calculated if it has no problems.
pub data Proposal { plan: Plan, problems: List<Problem> }

pub spec fn Changes.lead_from(self, released: Plan, proposed: Plan) -> Bool {
  is_applied(@roads, released.roads, proposed.roads)
    and is_applied(@stations, released.stations, proposed.stations)
    and is_applied(@vehicles, released.vehicles, proposed.vehicles)
    and is_applied(@districts, released.districts, proposed.districts)
    and is_applied(@closures, released.closures, proposed.closures)
    and is_applied(@exceptions, released.exceptions, proposed.exceptions)
    and is_applied(@outages, released.outages, proposed.outages)
    and is_applied(@moves, released.moves, proposed.moves)
}

// Each changed item is as the draft has it, and every other is as it was released.
spec fn is_applied<T: Equal + Copy + Owned>(
  changes: Map<Id, Change<T>>,
  released: Map<Id, T>,
  proposed: Map<Id, T>,
) -> Bool {
  every id: Id {
    if changes.get(id) is some(change) {
      proposed.get(id) == change.after
    } else {
      proposed.get(id) == released.get(id)
    }
  }
}

pub fn Changes.propose(self, take plan: Plan, now: Moment) -> Proposal {
  claim @lead_from(old plan, result.plan)

  conflicts = apply_section(@roads, edit plan.roads, :roads)
    + apply_section(@stations, edit plan.stations, :stations)
    + apply_section(@vehicles, edit plan.vehicles, :vehicles)
    + apply_section(@districts, edit plan.districts, :districts)
    + apply_section(@closures, edit plan.closures, :closures)
    + apply_section(@exceptions, edit plan.exceptions, :exceptions)
    + apply_section(@outages, edit plan.outages, :outages)
    + apply_section(@moves, edit plan.moves, :moves)

  Proposal { problems: conflicts + problems.find(plan, now), plan }
}

// Returns the conflicts.
fn apply_section<T: Equal + Copy + Owned>(
  changes: Map<Id, Change<T>>,
  edit items: Map<Id, T>,
  section: Section,
) -> List<Problem> {
  claim is_applied(changes, old items, items)

  var conflicts = List<Problem>()
  for id, change in changes {
    invariant every each: Id {
      if changes.get(each) is some(done) and not _rest.has(each) {
        items.get(each) == done.after
      } else {
        items.get(each) == (old items).get(each)
      }
    }

    released: T? = items.get(id)
    if released != change.before and released != change.after {
      conflicts.push(Problem { section, id, fault: :changed_by_later_release })
    }

    if change.after is some(item) { items[id] = item } else { _ = items.swap_remove(id) }
  }

  conflicts
}
