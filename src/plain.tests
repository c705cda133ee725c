// A slow and obvious planner, written from the spec. It calls none of the broker's code.
import ./city { CityFile }
import ./orders { Delivery }
import ./routes { Route, Stop }

// Rides the stops. Returns when they end, or none if the bag overflows or a deadline is missed.
pub fn finish(file: CityFile, route: Route, stops: [Stop], now: Int) -> Int? {
  var space: Int = route.space
  for index, stop in stops {
    space -= stop.load
    if space < 0 or now + travel(file, route, stops[..index + 1]) > stop.by { return none }
  }

  now + travel(file, route, stops)
}

fn travel(file: CityFile, route: Route, stops: [Stop]) -> Int {
  var total = 0, here = copy route.at
  for stop in stops {
    from = file.places.find(here) else panic("an unknown place")
    to = file.places.find(stop.place) else panic("an unknown place")
    total += file.seconds[from][to]
    here = stop.place
  }

  total
}

pub data Best { stops: List<Stop>, detour: Int }

// Builds and rides every route that has the pickup before the drop-off.
pub fn best(file: CityFile, route: Route, id: Str, delivery: Delivery, now: Int) -> Best? {
  pickup = Stop { place: delivery.from, load: delivery.size, by: delivery.deliver_by, order: id }
  drop_off = Stop { ..pickup, place: delivery.to, load: -delivery.size }
  var possible = List<Best>()
  for first in 0..=route.stops.size {
    for last in first + 1..=route.stops.size + 1 {
      var stops = copy route.stops
      stops.insert(first, pickup)
      stops.insert(last, drop_off)
      end = finish(file, route, stops, now) else continue
      possible.push(Best { stops, detour: end - now - travel(file, route, route.stops) })
    }
  }

  possible.sorted_by(each => each.detour).first()
}
