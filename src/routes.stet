// A courier's route, and what it means for one to be possible.
import json { Json }
import ./city { City, Place }
import ./clock { Time }
import ./orders { max_bag_size }

pub const max_stops = 64

pub type Space = Int where 0 <= it <= max_bag_size

// What goes into the bag at a stop. It's negative for a drop-off.
pub type Load = Int where -max_bag_size <= it <= max_bag_size

// `order` is only a label, which is set on the stops that the broker adds.
pub data Stop is Json { place: Place, load: Load, by: Time, order: Text? = none }

// The courier is `at` a place, with this much free `space` in their bag.
pub data Route is Json { at: Place, space: Space, stops: List<Stop> }
  where stops.size <= max_stops, "can't have more than 64 stops"

// ## The rules

// The time from the previous place to this stop.
pub spec fn leg_to(city: City, route: Route, stop: Int) -> Int? {
  if not (0 <= stop < route.stops.size) { return none }
  from = if stop == 0 { route.at } else { route.stops[stop - 1].place }
  city.travel(from, route.stops[stop].place)
}

// The time that the first `count` stops take.
pub spec fn ride(city: City, route: Route, count: Int) -> Int {
  if count <= 0 {
    0
  } else {
    ride(city, route, count - 1) + (leg_to(city, route, count - 1) else 0)
  }
}

pub spec fn never_overfills(route: Route) -> Bool {
  every stop in 0..route.stops.size {
    route.stops[..stop + 1].sum(each => each.load) <= route.space
  }
}

pub spec fn keeps_deadlines(city: City, route: Route, start: Int) -> Bool {
  every stop in 0..route.stops.size {
    leg_to(city, route, stop) is not none
      and start + ride(city, route, stop + 1) <= route.stops[stop].by
  }
}

// ## Checking them

pub fn Route.is_in(self, city: City) -> Bool {
  city.has(@at) and @stops.all(stop => city.has(stop.place))
}

pub fn Route.fits_in_bag(self) -> Bool {
  claim result == never_overfills(self)

  var added = 0
  for stop in @stops {
    added += stop.load
    if added > @space { return false }
  }

  true
}

// Returns the last second at which the courier can set out and still keep every deadline, or none
// if the route leaves the city.
pub fn Route.latest_start(self, city: City) -> Int? {
  claim every start: Time {
    keeps_deadlines(city, self, start) == (result is some(latest) and start <= latest)
  }

  var latest = Int.max_value(), elapsed = 0
  for index, stop in @stops {
    invariant elapsed == ride(city, self, index)
    invariant every done in 0..index {
      leg_to(city, self, done) is not none
        and latest + ride(city, self, done + 1) <= @stops[done].by
    }

    from = if index == 0 { @at } else { @stops[index - 1].place }
    elapsed += try city.travel(from, stop.place)
    latest = min(latest, stop.by - elapsed)
  }

  latest
}
