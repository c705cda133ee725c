import ./samples { stop, street }

test "the bag may be filled exactly, and has to have room at every stop" {
  stops: List<Stop> = [stop("b", 2, 0), stop("c", -3, 0), stop("d", 3, 0)]
  expect Route { at: "a", space: 2, stops }.fits_in_bag()
  expect not Route { at: "a", space: 1, stops }.fits_in_bag()
  expect not Route { at: "a", space: 2, stops: stops + [stop("e", 1, 0)] }.fits_in_bag()
}

test "the tightest deadline sets the latest start, wherever it is in the route" {
  stops: List<Stop> = [stop("c", 0, 1000), stop("b", 0, 500), stop("h", 0, 900)]
  expect Route { at: "a", space: 0, stops }.latest_start(street()) == 320
  expect Route { at: "a", space: 0, stops: [stop("h", 0, 0)] }.latest_start(street()) == -420
}

test "a route that leaves the city is never on time" {
  route = Route { at: "a", space: 0, stops: [stop("moon", 0, 9000)] }
  expect not route.is_in(street())
  expect route.latest_start(street()) is none
}
