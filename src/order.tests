import ./plan { Place, Seconds, VehicleCount }
import ./riverton

fn arrival(vehicle: Id, seconds: Int, place: Place? = none) -> Arrival {
  Arrival {
    vehicle,
    seconds,
    exception: place.map(at => riverton.exception("harbor", vehicle, at)),
  }
}

fn order_of(arrivals: [Arrival]) -> Text { rank(arrivals).map(each => each.vehicle).join(" ") }

test "the fastest goes first, and ids break ties as text" {
  expect order_of([arrival("E1", 61), arrival("E2", 60), arrival("E10", 60)]) == "E10 E2 E1"
  expect order_of([]) == ""
}

test "an exception can move a vehicle up or down" {
  expect order_of([arrival("A", 1), arrival("B", 2), arrival("C", 3, place: 1)]) == "C A B"
  expect order_of([arrival("A", 1, place: 2), arrival("B", 2), arrival("C", 3)]) == "B A C"
  expect order_of([arrival("A", 1, place: 2), arrival("B", 2), arrival("C", 3, place: 1)])
    == "C A B"
}

test "exceptions keep their own order when there are too few vehicles to go ahead of them" {
  expect order_of([arrival("A", 1, place: 9), arrival("B", 2, place: 5), arrival("C", 3)])
    == "C B A"
}

fn shortlist_of(arrivals: [Arrival], required: VehicleCount, limit: Seconds?) -> Text {
  need = Need { required, within_seconds: 240, backups_within_seconds: limit }
  shortlist(arrivals, need).map(each => each.vehicle).join(" ")
}

test "a backup that's over the limit is left off, and a required vehicle isn't" {
  arrivals = [arrival("A", 10), arrival("B", 20), arrival("C", 30)]
  expect shortlist_of(arrivals, required: 1, limit: each(none, 30)) == "A B C"
  expect shortlist_of(arrivals, required: 1, limit: 29) == "A B"
  expect shortlist_of(arrivals, required: 2, limit: 1) == "A B"
  expect shortlist_of(arrivals, required: 9, limit: 1) == "A B C"
  expect shortlist_of(arrivals, required: 0, limit: 1) == ""
  expect shortlist_of([], required: 1, limit: 1) == ""
}

test "an exception keeps its place, however distant its vehicle" {
  arrivals = [arrival("A", 1), arrival("B", 2), arrival("X", 99, place: 2), arrival("Y", 3, 3)]
  expect shortlist_of(arrivals, required: 1, limit: each(none, 50)) == "A X Y B"
  expect shortlist_of(arrivals, required: 1, limit: 1) == "A X Y"
}

test "the limit doesn't change who has a required place, whatever the exceptions" {
  expect shortlist_of([arrival("A", 1), arrival("X", 99, place: 1)], 1, limit: 50) == "X A"
  expect shortlist_of([arrival("X", 99, place: 3)], 1, limit: 50) == "X"
  expect shortlist_of([arrival("A", 99), arrival("X", 1, place: 2)], 1, limit: 50) == "A X"
  expect shortlist_of([arrival("A", 99), arrival("X", 60, place: 2)], 1, limit: 50) == "A X"
  expect shortlist_of([arrival("A", 98), arrival("B", 99), arrival("X", 60, 3)], 1, 50) == "A X"
}
