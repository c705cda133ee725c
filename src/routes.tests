import ./samples { stop, street }

test "the bag may be filled exactly, and has to have room at every stop" {
  stops: List<Stop> = [stop("b", 2, 0), stop("c", -3, 0), stop("d", 3, 0)]
  expect Route { at: "a", space: 2, stops }.fits_in_bag()
  expect not Route { at: "a", space: 1, stops }.fits_in_bag()
  expect not Route { at: "a", space: 2, stops: stops + [stop("e", 1, 0)] }.fits_in_bag()
}

test "the tightest deadline sets the latest start, wherever it is in the route" {
  stops: List<Stop> = [stop("c", 0, 1000), stop("b", 0, 500), stop("h", 0, 900)]
  expect Route { at: "a", space: 0, stops }.latest_start(street()) == 320
  expect Route { at: "a", space: 0, stops: [stop("h", 0, 0)] }.latest_start(street()) == -420
}

test "a wait can use up the time for a later stop, however early the courier sets out" {
  for (ready_at, is_kept) in [(840, true), (841, false)] {
    stops: List<Stop> = [stop("b", 0, 9000, ready_at), stop("c", 0, 900)]
    latest =
      Route { at: "a", space: 0, stops }.latest_start(street()) else panic("it's in the city")
    if is_kept { expect latest == 780 } else { expect latest < 0 }
  }
}

test "a route that leaves the city is never on time" {
  route = Route { at: "a", space: 0, stops: [stop("moon", 0, 9000)] }
  expect not route.is_in(street())
  expect route.latest_start(street()) is none
}
