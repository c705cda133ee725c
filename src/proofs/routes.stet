// How waiting and the time of setting out bear on a route's deadlines.
part of routes

// The last second for arriving at this stop, and keeping its deadline and the later ones. It's
// negative if none is early enough.
pub spec fn latest_arrival(city: City, route: Route, stop: Int) -> Int {
  decreases route.stops.size - stop
  claim result >= -1

  if not (0 <= stop < route.stops.size) { return Int.max_value() }
  leave_by = latest_arrival(city, route, stop + 1) - (leg_to(city, route, stop + 1) else 0)
  done_by = min(route.stops[stop].by, leave_by)
  if (route.stops[stop].ready_at else 0) <= done_by { done_by } else { -1 }
}

pub proof fn latest_arrival_decides(city: City, route: Route, start: Time, first: Int) {
  require 0 <= first < route.stops.size
  decreases route.stops.size - first
  claim (every stop in first..route.stops.size {
    done_at(city, route, start, stop + 1) <= route.stops[stop].by
  })
    == (done_at(city, route, start, first) + (leg_to(city, route, first) else 0)
      <= latest_arrival(city, route, first))

  if first + 1 < route.stops.size { latest_arrival_decides(city, route, start, first + 1) }
}

pub proof fn sooner_start_ends_no_later(
  city: City,
  route: Route,
  sooner: Time,
  later: Time,
  count: Int,
) {
  require sooner <= later
  decreases count
  claim done_at(city, route, sooner, count) <= done_at(city, route, later, count)

  if count > 0 {
    sooner_start_ends_no_later(city, route, sooner, later, count - 1)
  }
}

pub proof fn sooner_start_is_on_time(city: City, route: Route, sooner: Time, later: Time) {
  require sooner <= later, keeps_deadlines(city, route, later)
  claim keeps_deadlines(city, route, sooner)

  prove every stop in 0..route.stops.size {
    done_at(city, route, sooner, stop + 1) <= done_at(city, route, later, stop + 1)
  }
}
