// Finds where a delivery fits into a route. A fast search proposes the positions, and the proved
// checks in routes.stet have the last word.
import ./city { City }
import ./clock { Time }
import ./orders { Delivery, OrderId }
import ./routes { Route, Stop, keeps_deadlines, max_stops, never_overfills }

// The pickup and the drop-off each come after this many of the route's own stops. The detour is the
// travel time that they add, which is negative if they make a shortcut.
pub data Insertion { pickup: Size, drop_off: Size, detour: Int }

// A route with a delivery in it. It works if the courier sets out by `start_by`.
pub data Plan { route: Route, detour: Int, start_by: Time }

// Returns the plan with the smallest detour, or none if the delivery doesn't fit.
pub fn plan(city: City, route: Route, id: OrderId, delivery: Delivery, now: Time) -> Plan? {
  // The bag is never overfilled, and every deadline is kept if they set out by `start_by`.
  claim if result is some(found) { never_overfills(found.route) and now <= found.start_by }
  claim if result is some(found) {
    every start: Time {
      keeps_deadlines(city, found.route, start) == (start <= found.start_by)
    }
  }

  // The plan is the courier's own route with the delivery added, so no promise is left out.
  claim if result is some(found) { adds_delivery(route, found.route, delivery) }

  insertion = try cheapest(city, route, delivery, now)
  var stops = copy route.stops
  stops.insert(insertion.drop_off, Stop {
    place: delivery.to,
    load: -delivery.size,
    by: delivery.deliver_by,
    order: id,
  })

  stops.insert(insertion.pickup, Stop {
    place: delivery.from,
    load: delivery.size,
    by: delivery.deliver_by,
    order: id,
  })

  planned = Route { at: route.at, space: route.space, stops }
  start_by = planned.latest_start(city) else panic("the search left the city")
  if start_by < now { panic("the search missed a deadline") }
  if not planned.fits_in_bag() { panic("the search overfilled the bag") }
  Plan { route: planned, detour: insertion.detour, start_by }
}

// `after` is `before` with the delivery's pickup, and somewhere after it the drop-off.
pub spec fn adds_delivery(before: Route, after: Route, delivery: Delivery) -> Bool {
  after.at == before.at and after.space == before.space and any last in 0..after.stops.size {
    any first in 0..last {
      pickup = after.stops[first]
      drop_off = after.stops[last]
      pickup.place == delivery.from
        and pickup.load == delivery.size
        and drop_off.place == delivery.to
        and drop_off.load == -delivery.size
        and drop_off.by == delivery.deliver_by
        and after.stops[..first] + after.stops[first + 1..last] + after.stops[last + 1..]
          == before.stops
    }
  }
}

// `after` is a way for the courier to take the delivery, if they set out at `start`.
pub spec fn is_safe_plan(
  city: City,
  before: Route,
  after: Route,
  delivery: Delivery,
  start: Int,
) -> Bool {
  adds_delivery(before, after, delivery)
    and never_overfills(after)
    and keeps_deadlines(city, after, start)
}

pub spec fn can_take(city: City, route: Route, delivery: Delivery, start: Int) -> Bool {
  any planned: Route { is_safe_plan(city, route, planned, delivery, start) }
}

// ## The search

// The courier's position, or one of their stops, as the route is now.
data Point {
  place: Size,  // its position in the city's table
  arrival: Int,
  by: Int,
  space: Int,  // what's free in the bag on leaving
  spare: Int,  // the longest delay that this point and all the later ones can take
}

// Returns none if the route leaves the city or already overfills the bag.
fn points_of(city: City, route: Route, now: Time) -> List<Point>? {
  var last = Point {
    place: try city.position(route.at),
    arrival: now,
    by: now,
    space: route.space,
    spare: 0,
  }

  var points = List<Point>()
  points.reserve(route.stops.size + 1)
  points.push(last)
  for stop in route.stops {
    place = try city.position(stop.place)
    arrival = last.arrival + city.between(last.place, place)
    last = Point {
      place,
      arrival,
      by: stop.by,
      space: last.space - stop.load,
      spare: stop.by - arrival,
    }

    if last.space < 0 { return none }
    points.push(last)
  }

  for index in reverse 1..points.size {
    points[index - 1].spare = min(points[index - 1].spare, points[index].spare)
  }

  points
}

// Tries every pair of positions, each in constant time. Of equal detours, it takes the earliest
// pickup and then the earliest drop-off.
pub fn cheapest(city: City, route: Route, delivery: Delivery, now: Time) -> Insertion? {
  claim if result is some(found) { found.pickup <= found.drop_off }

  if route.stops.size + 2 > max_stops { return none }
  from = try city.position(delivery.from)
  to = try city.position(delivery.to)
  points = try points_of(city, route, now)

  var best: Insertion? = none
  for pickup, start in points {
    if start.arrival > start.by { break }  // Only an earlier pickup could change that.
    if start.space < delivery.size { continue }

    // Ride on with the order in the bag, and try dropping it off after each point.
    var place = from, time = start.arrival + city.between(start.place, from)
    if time > delivery.deliver_by { continue }
    for drop_off in pickup..points.size {
      if drop_off > pickup {
        point = points[drop_off]
        time += city.between(place, point.place)
        place = point.place
        if time > point.by or point.space < delivery.size { break }
      }

      delivered = time + city.between(place, to)
      if delivered > delivery.deliver_by { continue }

      var detour = delivered - points[drop_off].arrival
      if points.get(drop_off + 1) is some(next) {
        detour = delivered + city.between(to, next.place) - next.arrival
        if detour > next.spare { continue }
      }

      if best is some(other) and other.detour <= detour { continue }
      best = Insertion { pickup, drop_off, detour }
    }
  }

  best
}
