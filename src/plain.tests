// A slow and obvious planner, written from the spec. It calls none of the broker's code.
import ./city { CityFile }
import ./orders { Delivery }
import ./routes { Route, Stop }

// Rides the stops. Returns when they end, or none if the bag overflows or a deadline is missed.
pub fn finish(file: CityFile, route: Route, stops: [Stop], now: Int) -> Int? {
  var space: Int = route.space, time = now, here = copy route.at
  for stop in stops {
    time += leg(file, here, stop.place)
    if stop.ready_at is some(ready_at) and time < ready_at { time = ready_at }
    space -= stop.load
    if space < 0 or time > stop.by { return none }
    here = stop.place
  }

  time
}

fn leg(file: CityFile, from: Str, to: Str) -> Int {
  row = file.places.find(from) else panic("an unknown place")
  column = file.places.find(to) else panic("an unknown place")
  file.seconds[row][column]
}

fn travel(file: CityFile, route: Route, stops: [Stop]) -> Int {
  var total = 0, here = copy route.at
  for stop in stops {
    total += leg(file, here, stop.place)
    here = stop.place
  }

  total
}

pub data Best { stops: List<Stop>, detour: Int, wait: Int }

// Builds and rides every route that has the pickup before the drop-off.
pub fn best(file: CityFile, route: Route, id: Str, delivery: Delivery, now: Int) -> Best? {
  drop_off = Stop { place: delivery.to, load: -delivery.size, by: delivery.deliver_by, order: id }
  pickup = Stop {
    ..drop_off,
    place: delivery.from,
    load: delivery.size,
    ready_at: delivery.ready_at,
  }

  var possible = List<Best>()
  for first in 0..=route.stops.size {
    for last in first + 1..=route.stops.size + 1 {
      var stops = copy route.stops
      stops.insert(first, pickup)
      stops.insert(last, drop_off)
      if finish(file, route, stops, now) is none { continue }
      added = travel(file, route, stops) - travel(file, route, route.stops)
      arrival = finish(file, route, stops[..first] + [Stop { ..pickup, ready_at: none }], now)
      collected = finish(file, route, stops[..first + 1], now)
      wait = (try collected) - (try arrival)
      possible.push(Best { stops, detour: added + wait, wait })
    }
  }

  possible.sorted_by(each => each.detour).first()
}
