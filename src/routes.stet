// A courier's route, and what it means for one to be possible.
part proofs/routes

import json { Json }
import ./city { City, Place }
import ./clock { Time }
import ./orders { max_bag_size }

pub const max_stops = 64

pub type Space = Int where 0 <= it <= max_bag_size

// What goes into the bag at a stop. It's negative for a drop-off.
pub type Load = Int where -max_bag_size <= it <= max_bag_size

// A stop has to be done by `by`.
pub data Stop is Json {
  place: Place,
  load: Load,
  by: Time,
  order: Text? = none,     // only a label, which is set on the stops that the broker adds
  ready_at: Time? = none,  // A courier who arrives sooner waits until then.
}

// The courier is `at` a place, with this much free `space` in their bag.
pub data Route is Json { at: Place, space: Space, stops: List<Stop> }
  where stops.size <= max_stops, "can't have more than 64 stops"

// ## The rules

// The time from the previous place to this stop.
pub spec fn leg_to(city: City, route: Route, stop: Int) -> Int? {
  if not (0 <= stop < route.stops.size) { return none }
  from = if stop == 0 { route.at } else { route.stops[stop - 1].place }
  city.travel(from, route.stops[stop].place)
}

// The travel time to the first `count` stops, without any waits.
pub spec fn ride(city: City, route: Route, count: Int) -> Int {
  claim 0 <= result <= 604_800 * max(count, 0)

  if count <= 0 {
    0
  } else {
    ride(city, route, count - 1) + (leg_to(city, route, count - 1) else 0)
  }
}

// When a courier who sets out at `start` has done the first `count` stops, waits included.
pub spec fn done_at(city: City, route: Route, start: Int, count: Int) -> Int {
  claim start <= result <= max(start, 253_402_300_799) + 604_800 * max(count, 0)

  if not (0 < count <= route.stops.size) { return start }
  arrival = done_at(city, route, start, count - 1) + (leg_to(city, route, count - 1) else 0)
  max(arrival, route.stops[count - 1].ready_at else 0)
}

// How long a courier who sets out at `start` stands at this stop.
pub spec fn wait_at(city: City, route: Route, start: Int, stop: Int) -> Int {
  arrival = done_at(city, route, start, stop) + (leg_to(city, route, stop) else 0)
  done_at(city, route, start, stop + 1) - arrival
}

pub spec fn never_overfills(route: Route) -> Bool {
  every stop in 0..route.stops.size {
    route.stops[..stop + 1].sum(each => each.load) <= route.space
  }
}

pub spec fn keeps_deadlines(city: City, route: Route, start: Int) -> Bool {
  every stop in 0..route.stops.size {
    leg_to(city, route, stop) is not none
      and done_at(city, route, start, stop + 1) <= route.stops[stop].by
  }
}

// ## Checking them

pub fn Route.is_in(self, city: City) -> Bool {
  city.has(@at) and @stops.all(stop => city.has(stop.place))
}

pub fn Route.fits_in_bag(self) -> Bool {
  claim result == never_overfills(self)

  var added = 0
  for stop in @stops {
    added += stop.load
    if added > @space { return false }
  }

  true
}

// Returns the last second at which the courier can set out and still keep every deadline, or none
// if the route leaves the city. It's negative if no start is early enough.
pub fn Route.latest_start(self, city: City) -> Int? {
  claim every start: Time {
    keeps_deadlines(city, self, start) == (result is some(latest) and start <= latest)
  }

  var latest = Int.max_value()
  for index, stop in reverse @stops {
    invariant latest == latest_arrival(city, self, index) - (leg_to(city, self, index) else 0)
    invariant every later in index..@stops.size { leg_to(city, self, later) is not none }

    from = if index == 0 { @at } else { @stops[index - 1].place }
    leg = try city.travel(from, stop.place)
    latest = arrive_by(stop.ready_at else 0, min(stop.by, latest)) - leg
  }

  prove every start: Time { keeps_deadlines(city, self, start) == (start <= latest) } by {
    if @stops.size > 0 { latest_arrival_decides(city, self, start, 0) }
  }

  latest
}

// Returns the last second for arriving at a stop that has to be done by `done_by`. If it isn't
// ready by then, that's before any Time.
pub fn arrive_by(ready_at: Time, done_by: Int) -> Int {
  if ready_at <= done_by { done_by } else { -1 }
}
