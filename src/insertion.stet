// Finds where a delivery fits into a route, by the rules in routes.stet.
part proofs/insertion

import ./city { City, Place }
import ./clock { Time }
import ./orders { Delivery, OrderId }
import ./routes {
  Route, Stop, done_at, keeps_deadlines, latest_arrival, leg_to, max_stops, never_overfills, ride,
  wait_at,
}

// The pickup and the drop-off each come after this many of the route's own stops. The detour is the
// travel time that they add, which is negative if they make a shortcut, plus the wait at the
// pickup.
data Insertion { pickup: Size, drop_off: Size, detour: Int, wait: Int }

// A route with a delivery in it. It works if the courier sets out by `start_by`.
pub data Plan { route: Route, detour: Int, wait: Int, start_by: Time }

// Returns the plan with the smallest detour, or none if the delivery doesn't fit.
pub fn plan(city: City, route: Route, id: OrderId, delivery: Delivery, now: Time) -> Plan? {
  claim never panics

  // There's a plan whenever there could be one, and none has a smaller detour.
  claim (result is not none) == can_take(city, route, delivery, now)
  claim if result is some(found) {
    found.detour == added_time(city, route, found.route) + found.wait
      and is_within(city, route, found.route, delivery, now, limit: found.detour)
      and is_best_offer(city, route, delivery, now, found.detour, found.wait, found.start_by)
  }

  // The bag is never overfilled, and every deadline is kept if they set out by `start_by`.
  claim if result is some(found) { never_overfills(found.route) and now <= found.start_by }
  claim if result is some(found) {
    every start: Time {
      keeps_deadlines(city, found.route, start) == (start <= found.start_by)
    }
  }

  // The plan is the courier's own route with the delivery added, so no promise is left out.
  claim if result is some(found) { adds_delivery(route, found.route, delivery) }

  best = cheapest(city, route, delivery, now)
  spec search = Search { trip: Trip { city, route, now }, delivery }
  proof best_is_smallest(search, best)
  insertion = try best
  var stops = copy route.stops
  stops.insert(insertion.drop_off, Stop {
    place: delivery.to,
    load: -delivery.size,
    by: delivery.deliver_by,
    order: id,
  })

  stops.insert(insertion.pickup, Stop {
    place: delivery.from,
    load: delivery.size,
    by: delivery.deliver_by,
    order: id,
    ready_at: delivery.ready_at,
  })

  planned = Route { at: route.at, space: route.space, stops }
  proof working_positions_are_safe(search, planned, insertion.pickup, insertion.drop_off)
  start_by = planned.latest_start(city) else panic("the search left the city")
  if start_by < now { panic("the search missed a deadline") }
  if not planned.fits_in_bag() { panic("the search overfilled the bag") }
  spec way = Way { route: planned, first: insertion.pickup, last: insertion.drop_off + 1 }
  proof best_way_is_best_offer(city, route, delivery, way, now, start_by)
  Plan { route: planned, detour: insertion.detour, wait: insertion.wait, start_by }
}

// Returns the detour that `plan` would, without building its route.
pub fn smallest_detour(city: City, route: Route, delivery: Delivery, now: Time) -> Int? {
  claim never panics
  claim (result is not none) == can_take(city, route, delivery, now)
  claim if result is some(detour) { is_smallest_detour(city, route, delivery, now, detour) }

  best = cheapest(city, route, delivery, now)
  proof best_is_smallest(Search { trip: Trip { city, route, now }, delivery }, best)
  best?.detour
}

// `after` is `before` with the delivery's pickup, and somewhere after it the drop-off.
pub spec fn adds_delivery(before: Route, after: Route, delivery: Delivery) -> Bool {
  any last in 0..after.stops.size {
    any first in 0..last { adds_at(before, after, delivery, first, last) }
  }
}

spec fn adds_at(before: Route, after: Route, delivery: Delivery, first: Int, last: Int) -> Bool {
  if not (0 <= first < last < after.stops.size) { return false }
  pickup = after.stops[first]
  drop_off = after.stops[last]
  after.at == before.at
    and after.space == before.space
    and pickup.place == delivery.from
    and pickup.load == delivery.size
    and pickup.ready_at == delivery.ready_at
    and drop_off.place == delivery.to
    and drop_off.load == -delivery.size
    and drop_off.by == delivery.deliver_by
    and drop_off.ready_at is none
    and after.stops[..first] + after.stops[first + 1..last] + after.stops[last + 1..]
      == before.stops
}

// `after` is a way for the courier to take the delivery, if they set out at `start`.
pub spec fn is_safe_plan(
  city: City,
  before: Route,
  after: Route,
  delivery: Delivery,
  start: Int,
) -> Bool {
  adds_delivery(before, after, delivery)
    and never_overfills(after)
    and keeps_deadlines(city, after, start)
}

pub spec fn can_take(city: City, route: Route, delivery: Delivery, start: Int) -> Bool {
  any planned: Route { is_safe_plan(city, route, planned, delivery, start) }
}

// How much more riding `after` has than `before`.
pub spec fn added_time(city: City, before: Route, after: Route) -> Int {
  ride(city, after, after.stops.size) - ride(city, before, before.stops.size)
}

// A new route, and which of its stops are the delivery's. The courier's own may look the same.
spec data Way { route: Route, first: Int, last: Int }

spec fn Way.is_safe(self, city: City, before: Route, delivery: Delivery, start: Int) -> Bool {
  adds_at(before, @route, delivery, @first, @last)
    and never_overfills(@route)
    and keeps_deadlines(city, @route, start)
}

spec fn Way.detour(self, city: City, before: Route, start: Int) -> Int {
  added_time(city, before, @route) + wait_at(city, @route, start, @first)
}

// `after` adds the delivery, and the added riding and the wait at its pickup are within the limit.
pub spec fn is_within(
  city: City,
  before: Route,
  after: Route,
  delivery: Delivery,
  start: Int,
  limit: Int,
) -> Bool {
  any last in 0..after.stops.size {
    any first in 0..last {
      adds_at(before, after, delivery, first, last)
        and added_time(city, before, after) + wait_at(city, after, start, first) <= limit
    }
  }
}

// Some safe way to take the delivery has this detour, and none has a smaller one.
pub spec fn is_smallest_detour(
  city: City,
  route: Route,
  delivery: Delivery,
  start: Int,
  detour: Int,
) -> Bool {
  (any way: Way {
    way.is_safe(city, route, delivery, start) and way.detour(city, route, start) == detour
  })
    and every other: Way {
      if other.is_safe(city, route, delivery, start) { detour <= other.detour(city, route, start) }
    }
}

// This is the smallest detour at `start`. A way that has it, with this wait, is still safe at
// `start_by`. With no food to wait for, it's still the smallest then.
pub spec fn is_best_offer(
  city: City,
  route: Route,
  delivery: Delivery,
  start: Time,
  detour: Int,
  wait: Int,
  start_by: Time,
) -> Bool {
  is_smallest_detour(city, route, delivery, start, detour)
    and (any way: Way {
      way.is_safe(city, route, delivery, start_by)
        and way.detour(city, route, start) == detour
        and wait_at(city, way.route, start, way.first) == wait
    })
    and if delivery.ready_at is none { is_smallest_detour(city, route, delivery, start_by, detour) }
}

// ## The search

// The courier's position, or one of their stops, as the route is now.
data Point {
  place: Size,  // its position in the city's table
  ridden: Int,  // the travel time to here, without any waits
  ready_at: Time,
  done_at: Int,
  by: Time,
  space: Int,      // what's free in the bag on leaving
  arrive_by: Int,  // the last second for getting here and keeping this deadline and the later ones
}

// Returns none if the route leaves the city or already overfills the bag.
fn points_of(city: City, route: Route, now: Time) -> List<Point>? {
  spec trip = Trip { city, route, now }
  claim if result is some(found) { trip.has_points(found) }
  claim if result is none { not (trip.is_in_city() and trip.has_room()) }

  var last = Point {
    place: try city.position(route.at),
    ridden: 0,
    ready_at: 0,
    done_at: now,
    by: now,
    space: route.space,
    arrive_by: now,
  }

  var points = List<Point>()
  points.reserve(route.stops.size + 1)
  points.push(last)
  for done, stop in route.stops {
    invariant points.size == done + 1 and trip.is_point(last, done)
    invariant every index in 0..points.size { trip.is_point(points[index], index) }

    prove trip.space(done + 1) == trip.space(done) - stop.load
    place = try city.position(stop.place)
    leg = city.between(last.place, place)
    ready_at = stop.ready_at else 0
    last = Point {
      place,
      ridden: last.ridden + leg,
      ready_at,
      done_at: max(last.done_at + leg, ready_at),
      by: stop.by,
      space: last.space - stop.load,
      arrive_by: stop.by,
    }

    if last.space < 0 { return none }
    points.push(last)
  }

  var leave_by = Int.max_value()
  for index in reverse 1..points.size {
    invariant points.size == trip.last() + 1
    invariant every each in 0..points.size { trip.is_point(points[each], each) }
    invariant every each in index..points.size { points[each].arrive_by == trip.arrive_by(each) }
    invariant leave_by == trip.arrive_by(index) - (leg_to(city, route, index - 1) else 0)

    arrive_by = routes.arrive_by(points[index].ready_at, min(points[index].by, leave_by))
    points[index].arrive_by = arrive_by
    leave_by = arrive_by - (points[index].ridden - points[index - 1].ridden)
  }

  points
}

// Tries every pair of positions, each in constant time. Of equal detours, it takes the earliest
// pickup and then the earliest drop-off.
fn cheapest(city: City, route: Route, delivery: Delivery, now: Time) -> Insertion? {
  spec search = Search { trip: Trip { city, route, now }, delivery }
  claim search.is_real(result)
  claim search.is_best(result)

  if route.stops.size + 2 > max_stops { return none }
  from = try city.position(delivery.from)
  to = try city.position(delivery.to)
  ready_at = delivery.ready_at else 0
  points = try points_of(city, route, now)

  var best: Insertion? = none
  for pickup, start in points {
    invariant search.is_real(best)
    invariant every point in 0..pickup { search.trip.done(point) <= search.trip.deadline(point) }
    invariant every tried in 0..pickup {
      every other in 0..points.size { search.covers(best, tried, other) }
    }

    if start.done_at > start.by { break }  // Only an earlier pickup could change that.
    if start.space < delivery.size { continue }

    // Ride on with the order in the bag, and try dropping it off after each point.
    approach = city.between(start.place, from)
    reached = start.done_at + approach
    wait = max(ready_at - reached, 0)
    var place = from, time = reached + wait, ridden = start.ridden + approach
    if time > delivery.deliver_by { continue }
    for drop_off in pickup..points.size {
      spec passed = max(drop_off - 1, pickup)

      invariant search.is_real(best)
      invariant every tried in 0..pickup {
        every other in 0..points.size { search.covers(best, tried, other) }
      }

      invariant every other in 0..drop_off { search.covers(best, pickup, other) }
      invariant time == search.carried(pickup, passed)
      invariant ridden == search.ridden(pickup, passed)
      invariant place == if passed == pickup { from } else { points[passed].place }
      invariant every point in pickup + 1..drop_off {
        search.carried(pickup, point) <= search.trip.deadline(point)
          and search.trip.space(point) >= delivery.size
      }

      if drop_off > pickup {
        point = points[drop_off]
        leg = city.between(place, point.place)
        time = max(time + leg, point.ready_at)
        ridden += leg
        place = point.place
        if time > point.by or point.space < delivery.size { break }
      }

      last_leg = city.between(place, to)
      delivered = time + last_leg
      if delivered > delivery.deliver_by { continue }

      var added = ridden + last_leg - points[drop_off].ridden
      if points.get(drop_off + 1) is some(next) {
        onward = city.between(to, next.place)
        if delivered + onward > next.arrive_by { continue }
        added = ridden + last_leg + onward - next.ridden
      }

      detour = added + wait
      if best is some(other) and other.detour <= detour { continue }
      best = Insertion { pickup, drop_off, detour, wait }
    }
  }

  best
}
