import ./plan { Place }
import ./riverton

fn arrival(vehicle: Id, seconds: Int, place: Place? = none) -> Arrival {
  Arrival {
    vehicle,
    seconds,
    exception: place.map(at => riverton.exception("harbor", vehicle, at)),
  }
}

fn order_of(arrivals: [Arrival]) -> Text { rank(arrivals).map(each => each.vehicle).join(" ") }

test "the fastest goes first, and ids break ties as text" {
  expect order_of([arrival("E1", 61), arrival("E2", 60), arrival("E10", 60)]) == "E10 E2 E1"
  expect order_of([]) == ""
}

test "an exception can move a vehicle up or down" {
  expect order_of([arrival("A", 1), arrival("B", 2), arrival("C", 3, place: 1)]) == "C A B"
  expect order_of([arrival("A", 1, place: 2), arrival("B", 2), arrival("C", 3)]) == "B A C"
  expect order_of([arrival("A", 1, place: 2), arrival("B", 2), arrival("C", 3, place: 1)])
    == "C A B"
}

test "exceptions keep their own order when there are too few vehicles to go ahead of them" {
  expect order_of([arrival("A", 1, place: 9), arrival("B", 2, place: 5), arrival("C", 3)])
    == "C B A"
}
