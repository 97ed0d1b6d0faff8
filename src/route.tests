import json { Json }

data Trip is Json { route: Route }

test "a route gives back its roads, and is written and sized as their list" (roads: List<Id>) {
  route = Route(roads)
  expect route.list() == roads
  expect json.encode(Trip { route }) == "\{\"route\":{json.encode(roads)}}"
  expect json.decode<Trip>(json.encode(Trip { route })).route == route
  expect route.rough_bytes() == roads.sum(road => json.quote(road).size + 1)
}
