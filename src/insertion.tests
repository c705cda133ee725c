import random
import ./city { CityFile, Leg, Place }
import ./plain
import ./samples { stop, street }

fn c_to_e(deliver_by: Time = 9000, ready_at: Time? = none) -> Delivery {
  Delivery { from: "c", to: "e", size: 2, deliver_by, ready_at }
}

// Describes the plan for a courier who is at "a" at time 0.
fn planned(space: routes.Space, stops: List<Stop>, delivery: Delivery) -> Text {
  found = plan(street(), Route { at: "a", space, stops }, "luigi/1", delivery, 0) else return "none"
  "{found.route.stops.map(each => each.place).join("")} +{found.detour} by {found.start_by}"
}

test "an order that's on the way needs no detour" {
  expect planned(2, [stop("d", 0, 9000), stop("h", 0, 500)], c_to_e()) == "cdeh +0 by 80"
}

test "an idle courier's detour is the whole ride" {
  expect planned(2, [], c_to_e(240)) == "ce +240 by 0"
  expect planned(2, [], c_to_e(239)) == "none"
  expect planned(1, [], c_to_e()) == "none"
}

test "a full bag waits for a drop-off, and leaves room for a promised pickup" {
  expect planned(0, [stop("d", -2, 9000)], c_to_e()) == "dce +180 by 8640"
  expect planned(2, [stop("d", 1, 9000), stop("h", -1, 9000)], c_to_e()) == "cedh +120 by 8460"
}

test "a promised deadline forces a longer detour, or rules the order out" {
  expect planned(2, [stop("d", 0, 9000), stop("a", 0, 9000)], c_to_e()) == "ceda +120 by 8520"
  stops: List<Stop> = [stop("d", 0, 9000), stop("a", 0, 360)]
  expect planned(2, stops, c_to_e()) == "cdae +240 by 0"
  expect planned(2, stops, c_to_e(599)) == "none"
}

test "a courier who is already late or overloaded is given nothing more" {
  expect planned(2, [stop("b", 0, 59)], c_to_e()) == "none"
  expect planned(2, [stop("h", 3, 9000)], c_to_e()) == "none"
}

test "a wait at another stop counts towards deadlines, but isn't part of the detour" {
  expect planned(2, [stop("d", 0, 9000, ready_at: 1000)], c_to_e()) == "cde +60 by 8760"
  expect planned(2, [stop("d", 0, 9000, ready_at: 1000)], c_to_e(1060)) == "cde +60 by 820"
  expect planned(2, [stop("d", 0, 9000, ready_at: 1000)], c_to_e(1059)) == "ced +120 by 819"
}

test "the wait at the order's own pickup is part of the detour, and can move it later in the route" {
  stops: List<Stop> = [stop("d", 0, 9000)]
  expect planned(2, stops, c_to_e(ready_at: 120)) == "cde +60 by 8760"
  expect planned(2, stops, c_to_e(ready_at: 200)) == "cde +140 by 8760"
  expect planned(2, stops, c_to_e(ready_at: 241)) == "cde +181 by 8760"
  expect planned(2, [stop("d", 0, 9000, ready_at: 181)], c_to_e(ready_at: 241))
    == "dce +180 by 8640"
  expect planned(2, stops, c_to_e(ready_at: 8881)) == "none"
}

test "a courier with a stop that's ready after its own deadline is given nothing" {
  expect planned(2, [stop("h", 0, 5000, ready_at: 5000)], c_to_e()) == "ceh +0 by 4580"
  expect planned(2, [stop("h", 0, 5000, ready_at: 5001)], c_to_e()) == "none"
}

test "a plan never has more stops than a courier may report" {
  expect planned(2, List.filled(62, stop("a", 0, 9000)), c_to_e()) != "none"
  expect planned(2, List.filled(63, stop("a", 0, 9000)), c_to_e()) == "none"
}

// The times are random, so there are shortcuts and ties, and deadlines are often met exactly.
test "the search agrees with riding every possible route" (seed: u32) {
  var rng = random.new(seed)
  places: List<Place> = ["a", "b", "c", "d"]
  file = CityFile {
    places,
    seconds: List.filled_by(4, _ => List.filled_by(4, _ => Leg(rng.below(6)))),
  }

  town = City(file)

  has_waits = each(false, true)
  for _ in 0..30 {
    stops = List.filled_by(rng.below(6), index => {
      by = Time(4 * index + rng.below(20))
      ready_at = if has_waits { samples.draw_ready_at(edit rng, 0, by) } else { none }
      stop(places[rng.below(4)], rng.below(5) - 2, by, ready_at)
    })

    route = Route { at: places[rng.below(4)], space: rng.below(6), stops }
    deliver_by = Time(rng.below(30))
    delivery = Delivery {
      from: places[rng.below(4)],
      to: places[rng.below(4)],
      size: 1 + rng.below(3),
      deliver_by,
      ready_at: if has_waits { samples.draw_ready_at(edit rng, 0, deliver_by) } else { none },
    }

    now = rng.below(4)

    found = plan(town, route, "luigi/1", delivery, now)
    expected = plain.best(file, route, "luigi/1", delivery, now)
    expect found?.detour == expected?.detour and found?.wait == expected?.wait
    expect found?.route.stops == expected?.stops
    if found is some(chosen) {
      expect plain.finish(file, route, chosen.route.stops, chosen.start_by) is not none
      expect plain.finish(file, route, chosen.route.stops, chosen.start_by + 1) is none
    }
  }
}
