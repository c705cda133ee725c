// Why the search is right. `Search.works` says in closed form when a pair of positions gives a safe
// plan, and the lemmas tie that to the rules in routes.stet.
part of insertion

// A route that sets out now. Point 0 is where the courier is, and point n is their nth stop.
spec data Trip { city: City, route: Route, now: Time }

spec fn Trip.last(self) -> Int { @route.stops.size }

spec fn Trip.place(self, point: Int) -> Place {
  if 1 <= point <= @last() { @route.stops[point - 1].place } else { @route.at }
}

spec fn Trip.deadline(self, point: Int) -> Int {
  if 1 <= point <= @last() { @route.stops[point - 1].by } else { @now }
}

spec fn Trip.leg(self, from: Place, to: Place) -> Int { @city.travel(from, to) else 0 }

spec fn Trip.ready(self, point: Int) -> Int {
  if 1 <= point <= @last() { @route.stops[point - 1].ready_at else 0 } else { 0 }
}

spec fn Trip.ridden(self, point: Int) -> Int { ride(@city, @route, point) }

spec fn Trip.done(self, point: Int) -> Int { done_at(@city, @route, @now, point) }

spec fn Trip.arrive_by(self, point: Int) -> Int { latest_arrival(@city, @route, point - 1) }

spec fn Trip.space(self, point: Int) -> Int { @route.space - load_of(@route, point) }

spec fn load_of(route: Route, count: Int) -> Int {
  if 0 <= count <= route.stops.size { route.stops[..count].sum(each => each.load) } else { 0 }
}

spec fn Trip.is_in_city(self) -> Bool {
  every point in 0..@last() + 1 { @city.has(@place(point)) }
}

spec fn Trip.has_room(self) -> Bool {
  every point in 0..@last() + 1 { @space(point) >= 0 }
}

// What's asked of the search.
spec data Search { trip: Trip, delivery: Delivery }

// Where the courier is at a point with the order in the bag. At `pickup`, that's the restaurant.
spec fn Search.place(self, pickup: Int, point: Int) -> Place {
  if point == pickup { @delivery.from } else { @trip.place(point) }
}

spec fn Search.reached(self, pickup: Int) -> Int {
  @trip.done(pickup) + @trip.leg(@trip.place(pickup), @delivery.from)
}

spec fn Search.wait(self, pickup: Int) -> Int {
  max((@delivery.ready_at else 0) - @reached(pickup), 0)
}

// When they leave that place.
spec fn Search.carried(self, pickup: Int, point: Int) -> Int {
  decreases point - pickup
  claim result >= @reached(pickup) + @wait(pickup)

  if point <= pickup { return @reached(pickup) + @wait(pickup) }
  leg = @trip.leg(@place(pickup, point - 1), @trip.place(point))
  max(@carried(pickup, point - 1) + leg, @trip.ready(point))
}

// How long they've ridden by then.
spec fn Search.ridden(self, pickup: Int, point: Int) -> Int {
  collected = @trip.ridden(pickup) + @trip.leg(@trip.place(pickup), @delivery.from)
  if point == pickup { return collected }
  collected
    + @trip.leg(@delivery.from, @trip.place(pickup + 1))
    + @trip.ridden(point)
    - @trip.ridden(pickup + 1)
}

spec fn Search.last_leg(self, pickup: Int, drop_off: Int) -> Int {
  @trip.leg(@place(pickup, drop_off), @delivery.to)
}

spec fn Search.onward(self, drop_off: Int) -> Int {
  @trip.leg(@delivery.to, @trip.place(drop_off + 1))
}

spec fn Search.delivered(self, pickup: Int, drop_off: Int) -> Int {
  @carried(pickup, drop_off) + @last_leg(pickup, drop_off)
}

spec fn Search.added(self, pickup: Int, drop_off: Int) -> Int {
  ridden = @ridden(pickup, drop_off) + @last_leg(pickup, drop_off)
  if drop_off == @trip.last() { return ridden - @trip.ridden(drop_off) }
  ridden + @onward(drop_off) - @trip.ridden(drop_off + 1)
}

spec fn Search.detour(self, pickup: Int, drop_off: Int) -> Int {
  @added(pickup, drop_off) + @wait(pickup)
}

spec fn Search.is_in_city(self) -> Bool {
  @trip.city.has(@delivery.from) and @trip.city.has(@delivery.to) and @trip.is_in_city()
}

spec fn Search.has_room(self, pickup: Int, drop_off: Int) -> Bool {
  @trip.has_room() and every point in pickup..drop_off + 1 { @trip.space(point) >= @delivery.size }
}

spec fn Search.is_on_time(self, pickup: Int, drop_off: Int) -> Bool {
  @delivered(pickup, drop_off) <= @delivery.deliver_by
    and (every point in 0..pickup + 1 { @trip.done(point) <= @trip.deadline(point) })
    and (every point in pickup + 1..drop_off + 1 {
      @carried(pickup, point) <= @trip.deadline(point)
    })
    and (drop_off == @trip.last()
      or @delivered(pickup, drop_off) + @onward(drop_off) <= @trip.arrive_by(drop_off + 1))
}

spec fn Search.works(self, pickup: Int, drop_off: Int) -> Bool {
  0 <= pickup <= drop_off <= @trip.last()
    and @is_in_city()
    and @has_room(pickup, drop_off)
    and @is_on_time(pickup, drop_off)
}

// ## From positions to routes

// `planned` is the route with the delivery added after these points.
spec fn Search.gives(self, planned: Route, pickup: Int, drop_off: Int) -> Bool {
  0 <= pickup <= drop_off <= @trip.last()
    and planned.at == @trip.route.at
    and planned.space == @trip.route.space
    and planned.stops.size == @trip.last() + 2
    and (every stop in 0..pickup { planned.stops[stop] == @trip.route.stops[stop] })
    and planned.stops[pickup].place == @delivery.from
    and planned.stops[pickup].load == @delivery.size
    and planned.stops[pickup].ready_at == @delivery.ready_at
    and (every stop in pickup + 1..drop_off + 1 {
      planned.stops[stop] == @trip.route.stops[stop - 1]
    })
    and planned.stops[drop_off + 1].place == @delivery.to
    and planned.stops[drop_off + 1].load == -@delivery.size
    and planned.stops[drop_off + 1].by == @delivery.deliver_by
    and planned.stops[drop_off + 1].ready_at is none
    and every stop in drop_off + 2..@trip.last() + 2 {
      planned.stops[stop] == @trip.route.stops[stop - 2]
    }
}

proof fn planned_ride(search: Search, planned: Route, pickup: Int, drop_off: Int, count: Int) {
  require search.gives(planned, pickup, drop_off), 0 <= count <= search.trip.last() + 2
  decreases count
  claim ride(search.trip.city, planned, count)
    == if count <= pickup {
      search.trip.ridden(count)
    } else if count <= drop_off + 1 {
      search.ridden(pickup, count - 1)
    } else if count == drop_off + 2 {
      search.ridden(pickup, drop_off) + search.last_leg(pickup, drop_off)
    } else {
      search.trip.ridden(count - 2) + search.added(pickup, drop_off)
    }

  if count > 0 { planned_ride(search, planned, pickup, drop_off, count - 1) }
}

proof fn planned_done(search: Search, planned: Route, pickup: Int, drop_off: Int, count: Int) {
  require search.gives(planned, pickup, drop_off), 0 <= count <= drop_off + 2
  decreases count
  claim done_at(search.trip.city, planned, search.trip.now, count)
    == if count <= pickup {
      search.trip.done(count)
    } else if count <= drop_off + 1 {
      search.carried(pickup, count - 1)
    } else {
      search.delivered(pickup, drop_off)
    }

  if count > 0 { planned_done(search, planned, pickup, drop_off, count - 1) }
}

// The stops after the drop-off have to be reached as early as they did without it.
proof fn planned_rest(search: Search, planned: Route, pickup: Int, drop_off: Int, stop: Int) {
  require search.gives(planned, pickup, drop_off), drop_off <= stop <= search.trip.last()
  decreases search.trip.last() - stop
  claim latest_arrival(search.trip.city, planned, stop + 2) == search.trip.arrive_by(stop + 1)

  if stop < search.trip.last() { planned_rest(search, planned, pickup, drop_off, stop + 1) }
}

proof fn rest_is_on_time(search: Search, planned: Route, pickup: Int, drop_off: Int) {
  require search.gives(planned, pickup, drop_off), drop_off < search.trip.last()
  claim (every stop in drop_off + 2..planned.stops.size {
    done_at(search.trip.city, planned, search.trip.now, stop + 1) <= planned.stops[stop].by
  })
    == (search.delivered(pickup, drop_off) + search.onward(drop_off)
      <= search.trip.arrive_by(drop_off + 1))

  planned_done(search, planned, pickup, drop_off, drop_off + 2)
  planned_rest(search, planned, pickup, drop_off, drop_off)
  routes.latest_arrival_decides(search.trip.city, planned, search.trip.now, drop_off + 2)
}

proof fn planned_space(search: Search, planned: Route, pickup: Int, drop_off: Int, count: Int) {
  require search.gives(planned, pickup, drop_off), 0 <= count <= search.trip.last() + 2
  decreases count
  claim planned.space - load_of(planned, count)
    == if count <= pickup {
      search.trip.space(count)
    } else if count <= drop_off + 1 {
      search.trip.space(count - 1) - search.delivery.size
    } else {
      search.trip.space(count - 2)
    }

  if count > 0 { planned_space(search, planned, pickup, drop_off, count - 1) }
}

proof fn planned_detour(search: Search, planned: Route, pickup: Int, drop_off: Int) {
  require search.gives(planned, pickup, drop_off)
  claim added_time(search.trip.city, search.trip.route, planned) == search.added(pickup, drop_off)
  claim wait_at(search.trip.city, planned, search.trip.now, pickup) == search.wait(pickup)

  planned_ride(search, planned, pickup, drop_off, search.trip.last() + 2)
  planned_done(search, planned, pickup, drop_off, pickup)
}

proof fn room_is_enough(search: Search, planned: Route, pickup: Int, drop_off: Int) {
  require search.gives(planned, pickup, drop_off), search.has_room(pickup, drop_off)
  claim never_overfills(planned)

  prove every stop in 0..planned.stops.size {
    planned.stops[..stop + 1].sum(each => each.load) <= planned.space
  } by {
    planned_space(search, planned, pickup, drop_off, stop + 1)
  }
}

proof fn room_is_needed(search: Search, planned: Route, pickup: Int, drop_off: Int) {
  require search.gives(planned, pickup, drop_off), never_overfills(planned)
  claim search.has_room(pickup, drop_off)

  prove every point in 0..search.trip.last() + 1 { search.trip.space(point) >= 0 } by {
    planned_space(
      search,
      planned,
      pickup,
      drop_off,
      if point <= pickup { point } else if point <= drop_off { point + 1 } else { point + 2 },
    )
  }
}

proof fn time_is_enough(search: Search, planned: Route, pickup: Int, drop_off: Int) {
  require search.gives(planned, pickup, drop_off)
  require planned.stops[pickup].by == search.delivery.deliver_by
  require search.is_in_city(), search.is_on_time(pickup, drop_off)
  claim keeps_deadlines(search.trip.city, planned, search.trip.now)

  prove every stop in 0..drop_off + 2 {
    done_at(search.trip.city, planned, search.trip.now, stop + 1) <= planned.stops[stop].by
  } by {
    planned_done(search, planned, pickup, drop_off, stop + 1)
  }

  if drop_off < search.trip.last() { rest_is_on_time(search, planned, pickup, drop_off) }
}

proof fn time_is_needed(search: Search, planned: Route, pickup: Int, drop_off: Int) {
  require search.gives(planned, pickup, drop_off),
    keeps_deadlines(search.trip.city, planned, search.trip.now)
  claim search.is_in_city() and search.is_on_time(pickup, drop_off)

  prove leg_to(search.trip.city, planned, 0) is not none
  prove every stop in 0..planned.stops.size { search.trip.city.has(planned.stops[stop].place) }

  prove every count in 1..planned.stops.size + 1 {
    done_at(search.trip.city, planned, search.trip.now, count) <= planned.stops[count - 1].by
  }

  prove every point in pickup + 1..drop_off + 1 {
    search.carried(pickup, point) <= search.trip.deadline(point)
  }

  planned_done(search, planned, pickup, drop_off, drop_off + 2)
  if drop_off < search.trip.last() { rest_is_on_time(search, planned, pickup, drop_off) }
}

proof fn working_positions_are_safe(search: Search, planned: Route, pickup: Int, drop_off: Int) {
  require search.works(pickup, drop_off), search.gives(planned, pickup, drop_off)
  require planned.stops[pickup].by == search.delivery.deliver_by
  claim is_safe_plan(search.trip.city, search.trip.route, planned, search.delivery, search.trip.now)
  claim adds_at(search.trip.route, planned, search.delivery, pickup, drop_off + 1)
  claim added_time(search.trip.city, search.trip.route, planned) == search.added(pickup, drop_off)
  claim wait_at(search.trip.city, planned, search.trip.now, pickup) == search.wait(pickup)

  room_is_enough(search, planned, pickup, drop_off)
  time_is_enough(search, planned, pickup, drop_off)
  planned_detour(search, planned, pickup, drop_off)
}

proof fn safe_positions_work(search: Search, planned: Route, first: Int, last: Int) {
  require adds_at(search.trip.route, planned, search.delivery, first, last)
  require never_overfills(planned), keeps_deadlines(search.trip.city, planned, search.trip.now)
  claim search.works(first, last - 1) and search.trip.last() + 2 <= max_stops
  claim added_time(search.trip.city, search.trip.route, planned)
      + wait_at(search.trip.city, planned, search.trip.now, first)
    == search.detour(first, last - 1)

  room_is_needed(search, planned, first, last - 1)
  time_is_needed(search, planned, first, last - 1)
  planned_detour(search, planned, first, last - 1)
}

// ## What the search finds

// If these positions work, `best` is at least as good.
spec fn Search.covers(self, best: Insertion?, pickup: Int, drop_off: Int) -> Bool {
  if @works(pickup, drop_off) {
    best is some(found) and found.detour <= @detour(pickup, drop_off)
  }
}

spec fn Search.is_real(self, best: Insertion?) -> Bool {
  if best is some(found) {
    @trip.last() + 2 <= max_stops
      and @works(found.pickup, found.drop_off)
      and found.detour == @detour(found.pickup, found.drop_off)
      and found.wait == @wait(found.pickup)
  }
}

spec fn Search.is_best(self, best: Insertion?) -> Bool {
  @trip.last() + 2 > max_stops or every pickup in 0..@trip.last() + 1 {
    every drop_off in 0..@trip.last() + 1 { @covers(best, pickup, drop_off) }
  }
}

spec fn Search.route_with(self, pickup: Int, drop_off: Int) -> Route {
  require 0 <= pickup <= drop_off <= @trip.last(), @trip.last() + 2 <= max_stops
  claim @gives(result, pickup, drop_off) and result.stops[pickup].by == @delivery.deliver_by

  collect = Stop {
    place: @delivery.from,
    load: @delivery.size,
    by: @delivery.deliver_by,
    ready_at: @delivery.ready_at,
  }

  deliver = Stop { place: @delivery.to, load: -@delivery.size, by: @delivery.deliver_by }
  own = @trip.route.stops
  stops = own[..pickup] + [collect] + own[pickup..drop_off] + [deliver] + own[drop_off..]
  Route { at: @trip.route.at, space: @trip.route.space, stops }
}

spec fn Search.allows(self, way: Way) -> Bool {
  way.is_safe(@trip.city, @trip.route, @delivery, @trip.now)
}

spec fn Search.detour_of(self, way: Way) -> Int { way.detour(@trip.city, @trip.route, @trip.now) }

proof fn best_beats_a_safe_way(search: Search, best: Insertion?, way: Way) {
  require search.is_best(best), search.allows(way)
  claim best is some(found) and found.detour <= search.detour_of(way)

  safe_positions_work(search, way.route, way.first, way.last)
}

proof fn best_is_smallest(search: Search, best: Insertion?) {
  require search.is_real(best), search.is_best(best)
  claim (best is not none)
    == can_take(search.trip.city, search.trip.route, search.delivery, search.trip.now)
  claim if best is some(found) {
    is_smallest_detour(
      search.trip.city, search.trip.route, search.delivery, search.trip.now, found.detour,
    )
  }

  prove every way: Way {
    if search.allows(way) {
      best is some(found) and found.detour <= search.detour_of(way)
    }
  } by {
    best_beats_a_safe_way(search, best, way)
  }

  if best is some(found) {
    witness = search.route_with(found.pickup, found.drop_off)
    working_positions_are_safe(search, witness, found.pickup, found.drop_off)
  }
}

// ## As time passes

// A way that's safe at `later` is safe before then. Its wait is no longer at `later` than before.
proof fn way_lasts(
  city: City,
  route: Route,
  delivery: Delivery,
  way: Way,
  sooner: Time,
  later: Time,
) {
  require adds_at(route, way.route, delivery, way.first, way.last), sooner <= later
  claim if way.is_safe(city, route, delivery, later) { way.is_safe(city, route, delivery, sooner) }
  claim way.detour(city, route, later) <= way.detour(city, route, sooner)
  claim if delivery.ready_at is none {
    way.detour(city, route, later) == way.detour(city, route, sooner)
  }

  routes.sooner_start_ends_no_later(city, way.route, sooner, later, way.first)
  if keeps_deadlines(city, way.route, later) {
    routes.sooner_start_is_on_time(city, way.route, sooner, later)
  }
}

proof fn best_way_is_best_offer(
  city: City,
  route: Route,
  delivery: Delivery,
  way: Way,
  now: Time,
  start_by: Time,
) {
  require now <= start_by, way.is_safe(city, route, delivery, start_by)
  require is_smallest_detour(city, route, delivery, now, way.detour(city, route, now))
  claim is_best_offer(
    city,
    route,
    delivery,
    now,
    way.detour(city, route, now),
    wait_at(city, way.route, now, way.first),
    start_by,
  )

  prove every other: Way {
    if delivery.ready_at is none and other.is_safe(city, route, delivery, start_by) {
      way.detour(city, route, now) <= other.detour(city, route, start_by)
    }
  } by {
    way_lasts(city, route, delivery, other, now, start_by)
  }
}

// An offer can be taken until `start_by`. It costs no more than it said, unless there's food to
// wait for and the clock has gone back.
pub proof fn offer_lasts(
  city: City,
  route: Route,
  delivery: Delivery,
  made_at: Time,
  detour: Int,
  wait: Int,
  start_by: Time,
  now: Time,
) {
  require is_best_offer(city, route, delivery, made_at, detour, wait, start_by), now <= start_by
  claim can_take(city, route, delivery, now)
  claim if made_at <= now or delivery.ready_at is none {
    every needed: Int {
      if is_smallest_detour(city, route, delivery, now, needed) { needed <= detour }
    }
  }

  prove every way: Way {
    if way.is_safe(city, route, delivery, start_by) {
      way.is_safe(city, route, delivery, now)
        and is_safe_plan(city, route, way.route, delivery, now)
        and if made_at <= now or delivery.ready_at is none {
          way.detour(city, route, now) <= way.detour(city, route, made_at)
        }
    }
  } by {
    // The offered way is still safe, and its wait is no longer than it was.
    way_lasts(city, route, delivery, way, now, start_by)
    way_lasts(city, route, delivery, way, min(made_at, now), max(made_at, now))
  }
}

// ## The points

spec fn Trip.is_point(self, point: Point, index: Int) -> Bool {
  @city.position(@place(index)) == point.place
    and point.ridden == @ridden(index)
    and point.ready_at == @ready(index)
    and point.done_at == @done(index)
    and point.by == @deadline(index)
    and point.space == @space(index)
    and point.space >= 0
}

spec fn Trip.has_points(self, points: [Point]) -> Bool {
  points.size == @last() + 1
    and (every index in 0..points.size { @is_point(points[index], index) })
    and every index in 1..points.size { points[index].arrive_by == @arrive_by(index) }
}
