// A district's response card. The claims on these types keep any code from making a card that's
// short of vehicles without saying so.
import json { Json }
import server/store
import ./plan { Exception, Id, Kind, Name, Need, Reason }
import ./route { Route }

pub data Entry {
  vehicle: Id,
  station: Id,             // Where the vehicle is.
  moved_from: Id? = none,  // Its own station, if that's another.
  seconds: Int,
  route: Route,
  exception: Reason?,  // Why the vehicle has this place, if it isn't for its travel time.
}

// A vehicle that the card would list if there were no outages, and why it's out of service.
pub data Absence { vehicle: Id, reason: Reason }

// The vehicles of one kind, in the order in which they're sent.
pub type Lineup {
  pub readonly need: Need,
  pub readonly short_by: Int,
  pub readonly vehicles: List<Entry>,
  pub readonly suspended_exceptions: List<Exception>,  // For vehicles that aren't listed.
  pub readonly out_of_service: List<Absence> = [],
}
  claim @short_by == shortfall(@need, @vehicles)

pub Lineup is Json { omits_defaults = true }
pub Lineup is store.Row

pub fn Lineup.new(
  need: Need,
  take vehicles: List<Entry>,
  take suspended_exceptions: List<Exception>,
  take out_of_service: List<Absence>,
) -> Lineup {
  short_by = shortfall(need, vehicles)
  Lineup { need, short_by, vehicles, suspended_exceptions, out_of_service }
}

// A dispatcher sends the vehicles at the top, so a backup that would be in time doesn't count.
fn shortfall(need: Need, vehicles: [Entry]) -> Int {
  sent = vehicles.first_items(need.required)
  need.required - sent.count(entry => entry.seconds <= need.within_seconds)
}

pub type Card {
  pub readonly name: Name,
  pub readonly is_short: Bool,
  pub readonly engines: Lineup,
  pub readonly ladders: Lineup,
}
  claim @is_short == (@engines.short_by > 0 or @ladders.short_by > 0)

pub Card is Json, store.Row

pub fn Card.new(take name: Name, take engines: Lineup, take ladders: Lineup) -> Card {
  Card { name, is_short: engines.short_by > 0 or ladders.short_by > 0, engines, ladders }
}

pub fn Card.lineup(self, kind: Kind) -> read Lineup {
  match kind {
    :engine => @engines
    :ladder => @ladders
  }
}

pub fn Card.lists_station(self, station: Id) -> Bool {
  @engines.vehicles.any(entry => entry.belongs_to(station))
    or @ladders.vehicles.any(entry => entry.belongs_to(station))
}

fn Entry.belongs_to(self, station: Id) -> Bool { @station == station or @moved_from == station }

// What a card's size is estimated from, beside its name, its reasons and its roads. JSON's escapes
// aren't counted. The totals decide `too_large`, so raising one could refuse a released plan.

// A round figure for the page's times, the card's flag, and both lineups' needs and field names.
const card_bytes = 300

// A round figure for the ids, numbers and field names of an entry, an exception or an absence.
const item_bytes = 100

// These two fields are only written if they're set.
const backup_limit_bytes = `,"backups_within_seconds":86400`.size
const moved_from_bytes = `,"moved_from":""`.size

// About how long the card's page is as JSON.
pub fn Card.rough_bytes(self) -> Int {
  card_bytes + @name.size + @engines.rough_bytes() + @ladders.rough_bytes()
}

fn Lineup.rough_bytes(self) -> Int {
  limit_bytes = if @need.backups_within_seconds is none { 0 } else { backup_limit_bytes }
  limit_bytes
    + @vehicles.sum(entry => entry.rough_bytes())
    + @suspended_exceptions.sum(exception => item_bytes + exception.reason.size)
    + @out_of_service.sum(absence => item_bytes + absence.reason.size)
}

fn Entry.rough_bytes(self) -> Int {
  moved_bytes = if @moved_from is some(own) { moved_from_bytes + own.size } else { 0 }
  item_bytes + moved_bytes + @route.rough_bytes() + (@exception?.size else 0)
}
