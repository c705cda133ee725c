// Finds where a delivery fits into a route, by the rules in routes.stet.
part proofs/insertion

import ./city { City, Place }
import ./clock { Time }
import ./orders { Delivery, OrderId }
import ./routes { Route, Stop, done_at, keeps_deadlines, leg_to, max_stops, never_overfills, ride }

// The pickup and the drop-off each come after this many of the route's own stops. The detour is the
// travel time that they add, which is negative if they make a shortcut.
data Insertion { pickup: Size, drop_off: Size, detour: Int }

// A route with a delivery in it. It works if the courier sets out by `start_by`.
pub data Plan { route: Route, detour: Int, start_by: Time }

// Returns the plan with the smallest detour, or none if the delivery doesn't fit.
pub fn plan(city: City, route: Route, id: OrderId, delivery: Delivery, now: Time) -> Plan? {
  claim never panics

  // There's a plan whenever there could be one, and none has a smaller detour.
  claim (result is not none) == can_take(city, route, delivery, now)
  claim if result is some(found) {
    found.detour == added_time(city, route, found.route)
      and is_smallest_detour(city, route, delivery, now, found.detour)
  }

  // That's still the smallest detour at `start_by`.
  claim if result is some(found) {
    is_smallest_detour(city, route, delivery, found.start_by, found.detour)
  }

  // The bag is never overfilled, and every deadline is kept if they set out by `start_by`.
  claim if result is some(found) { never_overfills(found.route) and now <= found.start_by }
  claim if result is some(found) {
    every start: Time {
      keeps_deadlines(city, found.route, start) == (start <= found.start_by)
    }
  }

  // The plan is the courier's own route with the delivery added, so no promise is left out.
  claim if result is some(found) { adds_delivery(route, found.route, delivery) }

  best = cheapest(city, route, delivery, now)
  spec search = Search { trip: Trip { city, route, now }, delivery }
  proof best_is_smallest(search, best)
  insertion = try best
  var stops = copy route.stops
  stops.insert(insertion.drop_off, Stop {
    place: delivery.to,
    load: -delivery.size,
    by: delivery.deliver_by,
    order: id,
  })

  stops.insert(insertion.pickup, Stop {
    place: delivery.from,
    load: delivery.size,
    by: delivery.deliver_by,
    order: id,
  })

  planned = Route { at: route.at, space: route.space, stops }
  proof working_positions_are_safe(search, planned, insertion.pickup, insertion.drop_off)
  start_by = planned.latest_start(city) else panic("the search left the city")
  if start_by < now { panic("the search missed a deadline") }
  if not planned.fits_in_bag() { panic("the search overfilled the bag") }
  Plan { route: planned, detour: insertion.detour, start_by }
}

// Returns the detour that `plan` would, without building its route.
pub fn smallest_detour(city: City, route: Route, delivery: Delivery, now: Time) -> Int? {
  claim never panics
  claim (result is not none) == can_take(city, route, delivery, now)
  claim if result is some(detour) { is_smallest_detour(city, route, delivery, now, detour) }

  best = cheapest(city, route, delivery, now)
  proof best_is_smallest(Search { trip: Trip { city, route, now }, delivery }, best)
  best?.detour
}

// `after` is `before` with the delivery's pickup, and somewhere after it the drop-off.
pub spec fn adds_delivery(before: Route, after: Route, delivery: Delivery) -> Bool {
  any last in 0..after.stops.size {
    any first in 0..last { adds_at(before, after, delivery, first, last) }
  }
}

spec fn adds_at(before: Route, after: Route, delivery: Delivery, first: Int, last: Int) -> Bool {
  if not (0 <= first < last < after.stops.size) { return false }
  pickup = after.stops[first]
  drop_off = after.stops[last]
  after.at == before.at
    and after.space == before.space
    and pickup.place == delivery.from
    and pickup.load == delivery.size
    and drop_off.place == delivery.to
    and drop_off.load == -delivery.size
    and drop_off.by == delivery.deliver_by
    and after.stops[..first] + after.stops[first + 1..last] + after.stops[last + 1..]
      == before.stops
}

// `after` is a way for the courier to take the delivery, if they set out at `start`.
pub spec fn is_safe_plan(
  city: City,
  before: Route,
  after: Route,
  delivery: Delivery,
  start: Int,
) -> Bool {
  adds_delivery(before, after, delivery)
    and never_overfills(after)
    and keeps_deadlines(city, after, start)
}

pub spec fn can_take(city: City, route: Route, delivery: Delivery, start: Int) -> Bool {
  any planned: Route { is_safe_plan(city, route, planned, delivery, start) }
}

// How much longer `after` takes than `before`.
pub spec fn added_time(city: City, before: Route, after: Route) -> Int {
  ride(city, after, after.stops.size) - ride(city, before, before.stops.size)
}

// Some safe way to take the delivery adds this much time, and none adds less.
pub spec fn is_smallest_detour(
  city: City,
  route: Route,
  delivery: Delivery,
  start: Int,
  detour: Int,
) -> Bool {
  (any planned: Route {
    is_safe_plan(city, route, planned, delivery, start)
      and added_time(city, route, planned) == detour
  })
    and every other: Route {
      if is_safe_plan(city, route, other, delivery, start) {
        detour <= added_time(city, route, other)
      }
    }
}

// ## The search

// The courier's position, or one of their stops, as the route is now.
data Point {
  place: Size,  // its position in the city's table
  ridden: Int,  // the travel time to here, without any waits
  ready_at: Time,
  done_at: Int,
  by: Time,
  space: Int,      // what's free in the bag on leaving
  arrive_by: Int,  // the last second for getting here and keeping this deadline and the later ones
}

// Returns none if the route leaves the city or already overfills the bag.
fn points_of(city: City, route: Route, now: Time) -> List<Point>? {
  spec trip = Trip { city, route, now }
  claim if result is some(found) { trip.has_points(found) }
  claim if result is none { not (trip.is_in_city() and trip.has_room()) }

  var last = Point {
    place: try city.position(route.at),
    ridden: 0,
    ready_at: 0,
    done_at: now,
    by: now,
    space: route.space,
    arrive_by: now,
  }

  var points = List<Point>()
  points.reserve(route.stops.size + 1)
  points.push(last)
  for done, stop in route.stops {
    invariant points.size == done + 1 and trip.is_point(last, done)
    invariant every index in 0..points.size { trip.is_point(points[index], index) }

    prove stop.place == trip.place(done + 1)
    prove trip.space(done + 1) == trip.space(done) - stop.load
    place = try city.position(stop.place)
    leg = city.between(last.place, place)
    ready_at = stop.ready_at else 0
    last = Point {
      place,
      ridden: last.ridden + leg,
      ready_at,
      done_at: max(last.done_at + leg, ready_at),
      by: stop.by,
      space: last.space - stop.load,
      arrive_by: stop.by,
    }

    if last.space < 0 { return none }
    points.push(last)
  }

  var leave_by = Int.max_value()
  for index in reverse 1..points.size {
    invariant points.size == trip.last() + 1
    invariant every each in 0..points.size { trip.is_point(points[each], each) }

    arrive_by = routes.arrive_by(points[index].ready_at, min(points[index].by, leave_by))
    points[index].arrive_by = arrive_by
    leave_by = arrive_by - (points[index].ridden - points[index - 1].ridden)
  }

  points
}

// Tries every pair of positions, each in constant time. Of equal detours, it takes the earliest
// pickup and then the earliest drop-off.
fn cheapest(city: City, route: Route, delivery: Delivery, now: Time) -> Insertion? {
  spec search = Search { trip: Trip { city, route, now }, delivery }
  claim search.is_real(result)
  claim search.is_best(result)

  if route.stops.size + 2 > max_stops { return none }
  from = try city.position(delivery.from)
  to = try city.position(delivery.to)
  points = try points_of(city, route, now)

  var best: Insertion? = none
  for pickup, start in points {
    invariant search.is_real(best)
    invariant every point in 0..pickup { search.trip.arrival(point) <= search.trip.deadline(point) }
    invariant every tried in 0..pickup {
      every other in 0..points.size { search.covers(best, tried, other) }
    }

    if start.done_at > start.by { break }  // Only an earlier pickup could change that.
    if start.space < delivery.size { continue }

    // Ride on with the order in the bag, and try dropping it off after each point.
    approach = city.between(start.place, from)
    var place = from, time = start.done_at + approach, ridden = start.ridden + approach
    if time > delivery.deliver_by { continue }
    for drop_off in pickup..points.size {
      spec reached = max(drop_off - 1, pickup)

      invariant search.is_real(best)
      invariant every tried in 0..pickup {
        every other in 0..points.size { search.covers(best, tried, other) }
      }

      invariant every other in 0..drop_off { search.covers(best, pickup, other) }
      invariant time == search.carried(pickup, reached)
      invariant place == if reached == pickup { from } else { points[reached].place }
      invariant every point in pickup + 1..drop_off {
        search.carried(pickup, point) <= search.trip.deadline(point)
          and search.trip.space(point) >= delivery.size
      }

      if drop_off > pickup {
        point = points[drop_off]
        leg = city.between(place, point.place)
        time = max(time + leg, point.ready_at)
        ridden += leg
        place = point.place
        if time > point.by or point.space < delivery.size { break }
      }

      last_leg = city.between(place, to)
      delivered = time + last_leg
      if delivered > delivery.deliver_by { continue }

      var detour = ridden + last_leg - points[drop_off].ridden
      if points.get(drop_off + 1) is some(next) {
        onward = city.between(to, next.place)
        if delivered + onward > next.arrive_by { continue }
        detour = ridden + last_leg + onward - next.ridden
      }

      if best is some(other) and other.detour <= detour { continue }
      best = Insertion { pickup, drop_off, detour }
    }
  }

  best
}
