// The roads that a vehicle takes, in order. A book can name 8 million of them, and as separate
// texts they would take ten times as much memory as their JSON. So a route keeps its roads in one.
import ./plan { Id }

pub type Route { ids: Text }  // Each id follows a space.

pub fn Route.new(roads: [Id]) -> Route {
  claim result.roads() == roads

  var ids = ""
  ids.reserve(roads.sum(road => 1 + road.size))
  for done, road in roads {
    invariant Route { ids }.roads() == roads[..done]

    proof parts_join(ids.bytes, ' ', road.bytes)
    ids.push(' ')
    ids.add(road)
  }

  Route { ids }
}

pub spec fn Route.roads(self) -> [Id] {
  opaque
  @ids.bytes.parts(' ').filter_map(part => {
    if is_utf8(part) and part.size <= 32 { Id.of(part) } else { none }
  })
}

pub fn Route.list(self) -> List<Id> {
  claim result == @roads()

  @ids.split(' ').filter_map(part => Id.of(part))
}

// About how long it is as JSON, where each id also has its quotation marks.
pub fn Route.rough_bytes(self) -> Int { @ids.size + 2 * @ids.bytes.count(byte => byte == ' ') }

// It's sent and saved as a list.
pub Route is StandIn {
  fn stand_in(self) -> List<Id> { @list() }
  fn from_stand_in(take roads: List<Id>) -> Route? { Route(roads) }
}

pub Route is Equal
