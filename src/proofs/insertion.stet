// Why the search is right. `Search.works` says in closed form when a pair of positions gives a safe
// plan, and the lemmas tie that to the rules in routes.stet.
part of insertion

// A route that sets out now. Point 0 is where the courier is, and point n is their nth stop.
spec data Trip { city: City, route: Route, now: Int }

spec fn Trip.last(self) -> Int { @route.stops.size }

spec fn Trip.place(self, point: Int) -> Place {
  if 1 <= point <= @last() { @route.stops[point - 1].place } else { @route.at }
}

spec fn Trip.deadline(self, point: Int) -> Int {
  if 1 <= point <= @last() { @route.stops[point - 1].by } else { @now }
}

spec fn Trip.leg(self, from: Place, to: Place) -> Int { @city.travel(from, to) else 0 }

spec fn Trip.arrival(self, point: Int) -> Int { @now + ride(@city, @route, point) }

spec fn Trip.space(self, point: Int) -> Int { @route.space - load_of(@route, point) }

spec fn load_of(route: Route, count: Int) -> Int {
  if 0 <= count <= route.stops.size { route.stops[..count].sum(each => each.load) } else { 0 }
}

spec fn Trip.is_in_city(self) -> Bool {
  every point in 0..@last() + 1 { @city.has(@place(point)) }
}

spec fn Trip.has_room(self) -> Bool {
  every point in 0..@last() + 1 { @space(point) >= 0 }
}

// What's asked of the search.
spec data Search { trip: Trip, delivery: Delivery }

// When the courier is at a point with the order in the bag. At `pickup`, that's the restaurant.
spec fn Search.carried(self, pickup: Int, point: Int) -> Int {
  collected = @trip.arrival(pickup) + @trip.leg(@trip.place(pickup), @delivery.from)
  if point == pickup { return collected }
  collected
    + @trip.leg(@delivery.from, @trip.place(pickup + 1))
    + @trip.arrival(point)
    - @trip.arrival(pickup + 1)
}

spec fn Search.delivered(self, pickup: Int, drop_off: Int) -> Int {
  place = if drop_off == pickup { @delivery.from } else { @trip.place(drop_off) }
  @carried(pickup, drop_off) + @trip.leg(place, @delivery.to)
}

spec fn Search.detour(self, pickup: Int, drop_off: Int) -> Int {
  if drop_off == @trip.last() {
    return @delivered(pickup, drop_off) - @trip.arrival(drop_off)
  }

  @delivered(pickup, drop_off)
    + @trip.leg(@delivery.to, @trip.place(drop_off + 1))
    - @trip.arrival(drop_off + 1)
}

spec fn Search.is_in_city(self) -> Bool {
  @trip.city.has(@delivery.from) and @trip.city.has(@delivery.to) and @trip.is_in_city()
}

spec fn Search.has_room(self, pickup: Int, drop_off: Int) -> Bool {
  @trip.has_room() and every point in pickup..drop_off + 1 { @trip.space(point) >= @delivery.size }
}

spec fn Search.is_on_time(self, pickup: Int, drop_off: Int) -> Bool {
  @delivered(pickup, drop_off) <= @delivery.deliver_by
    and (every point in 0..pickup + 1 { @trip.arrival(point) <= @trip.deadline(point) })
    and (every point in pickup + 1..drop_off + 1 {
      @carried(pickup, point) <= @trip.deadline(point)
    })
    and every point in drop_off + 1..@trip.last() + 1 {
      @trip.arrival(point) + @detour(pickup, drop_off) <= @trip.deadline(point)
    }
}

spec fn Search.works(self, pickup: Int, drop_off: Int) -> Bool {
  0 <= pickup <= drop_off <= @trip.last()
    and @is_in_city()
    and @has_room(pickup, drop_off)
    and @is_on_time(pickup, drop_off)
}

// ## From positions to routes

// `planned` is the route with the delivery added after these points.
spec fn Search.gives(self, planned: Route, pickup: Int, drop_off: Int) -> Bool {
  0 <= pickup <= drop_off <= @trip.last()
    and planned.at == @trip.route.at
    and planned.space == @trip.route.space
    and planned.stops.size == @trip.last() + 2
    and (every stop in 0..pickup { planned.stops[stop] == @trip.route.stops[stop] })
    and planned.stops[pickup].place == @delivery.from
    and planned.stops[pickup].load == @delivery.size
    and (every stop in pickup + 1..drop_off + 1 {
      planned.stops[stop] == @trip.route.stops[stop - 1]
    })
    and planned.stops[drop_off + 1].place == @delivery.to
    and planned.stops[drop_off + 1].load == -@delivery.size
    and planned.stops[drop_off + 1].by == @delivery.deliver_by
    and every stop in drop_off + 2..@trip.last() + 2 {
      planned.stops[stop] == @trip.route.stops[stop - 2]
    }
}

proof fn planned_arrival(search: Search, planned: Route, pickup: Int, drop_off: Int, count: Int) {
  require search.gives(planned, pickup, drop_off), 0 <= count <= search.trip.last() + 2
  decreases count
  claim search.trip.now + ride(search.trip.city, planned, count)
    == if count <= pickup {
      search.trip.arrival(count)
    } else if count <= drop_off + 1 {
      search.carried(pickup, count - 1)
    } else if count == drop_off + 2 {
      search.delivered(pickup, drop_off)
    } else {
      search.trip.arrival(count - 2) + search.detour(pickup, drop_off)
    }

  if count > 0 {
    planned_arrival(search, planned, pickup, drop_off, count - 1)
  }
}

proof fn planned_space(search: Search, planned: Route, pickup: Int, drop_off: Int, count: Int) {
  require search.gives(planned, pickup, drop_off), 0 <= count <= search.trip.last() + 2
  decreases count
  claim planned.space - load_of(planned, count)
    == if count <= pickup {
      search.trip.space(count)
    } else if count <= drop_off + 1 {
      search.trip.space(count - 1) - search.delivery.size
    } else {
      search.trip.space(count - 2)
    }

  if count > 0 { planned_space(search, planned, pickup, drop_off, count - 1) }
}

proof fn detour_is_added_time(search: Search, planned: Route, pickup: Int, drop_off: Int) {
  require search.gives(planned, pickup, drop_off)
  claim added_time(search.trip.city, search.trip.route, planned) == search.detour(pickup, drop_off)

  planned_arrival(search, planned, pickup, drop_off, search.trip.last() + 2)
}

proof fn room_is_enough(search: Search, planned: Route, pickup: Int, drop_off: Int) {
  require search.gives(planned, pickup, drop_off), search.has_room(pickup, drop_off)
  claim never_overfills(planned)

  prove every stop in 0..planned.stops.size {
    planned.stops[..stop + 1].sum(each => each.load) <= planned.space
  } by {
    planned_space(search, planned, pickup, drop_off, stop + 1)
  }
}

proof fn room_is_needed(search: Search, planned: Route, pickup: Int, drop_off: Int) {
  require search.gives(planned, pickup, drop_off), never_overfills(planned)
  claim search.has_room(pickup, drop_off)

  prove every point in 0..search.trip.last() + 1 { search.trip.space(point) >= 0 } by {
    planned_space(
      search,
      planned,
      pickup,
      drop_off,
      if point <= pickup { point } else if point <= drop_off { point + 1 } else { point + 2 },
    )
  }
}

proof fn time_is_enough(search: Search, planned: Route, pickup: Int, drop_off: Int) {
  require search.gives(planned, pickup, drop_off)
  require planned.stops[pickup].by == search.delivery.deliver_by
  require search.is_in_city(), search.is_on_time(pickup, drop_off)
  claim keeps_deadlines(search.trip.city, planned, search.trip.now)

  prove every stop in 0..planned.stops.size {
    search.trip.now + ride(search.trip.city, planned, stop + 1) <= planned.stops[stop].by
  } by {
    planned_arrival(search, planned, pickup, drop_off, stop + 1)
  }
}

proof fn time_is_needed(search: Search, planned: Route, pickup: Int, drop_off: Int) {
  require search.gives(planned, pickup, drop_off),
    keeps_deadlines(search.trip.city, planned, search.trip.now)
  claim search.is_in_city() and search.is_on_time(pickup, drop_off)

  prove leg_to(search.trip.city, planned, 0) is not none
  prove every stop in 0..planned.stops.size { search.trip.city.has(planned.stops[stop].place) }

  prove every count in 1..planned.stops.size + 1 {
    search.trip.now + ride(search.trip.city, planned, count) <= planned.stops[count - 1].by
  }

  prove every point in 0..pickup + 1 { search.trip.arrival(point) <= search.trip.deadline(point) }

  prove every point in pickup + 1..drop_off + 1 {
    search.carried(pickup, point) <= search.trip.deadline(point)
  } by {
    planned_arrival(search, planned, pickup, drop_off, point + 1)
  }

  prove every point in drop_off + 1..search.trip.last() + 1 {
    search.trip.arrival(point) + search.detour(pickup, drop_off) <= search.trip.deadline(point)
  } by {
    planned_arrival(search, planned, pickup, drop_off, point + 2)
  }

  planned_arrival(search, planned, pickup, drop_off, drop_off + 2)
}

proof fn working_positions_are_safe(search: Search, planned: Route, pickup: Int, drop_off: Int) {
  require search.works(pickup, drop_off), search.gives(planned, pickup, drop_off)
  require planned.stops[pickup].by == search.delivery.deliver_by
  claim is_safe_plan(search.trip.city, search.trip.route, planned, search.delivery, search.trip.now)
  claim added_time(search.trip.city, search.trip.route, planned) == search.detour(pickup, drop_off)

  room_is_enough(search, planned, pickup, drop_off)
  time_is_enough(search, planned, pickup, drop_off)
  detour_is_added_time(search, planned, pickup, drop_off)
}

proof fn safe_positions_work(search: Search, planned: Route, first: Int, last: Int) {
  require adds_at(search.trip.route, planned, search.delivery, first, last)
  require never_overfills(planned), keeps_deadlines(search.trip.city, planned, search.trip.now)
  claim search.works(first, last - 1) and search.trip.last() + 2 <= max_stops
  claim added_time(search.trip.city, search.trip.route, planned) == search.detour(first, last - 1)

  room_is_needed(search, planned, first, last - 1)
  time_is_needed(search, planned, first, last - 1)
  detour_is_added_time(search, planned, first, last - 1)
}

// ## What the search finds

// If these positions work, `best` is at least as good.
spec fn Search.covers(self, best: Insertion?, pickup: Int, drop_off: Int) -> Bool {
  if @works(pickup, drop_off) {
    best is some(found) and found.detour <= @detour(pickup, drop_off)
  }
}

spec fn Search.is_real(self, best: Insertion?) -> Bool {
  if best is some(found) {
    @trip.last() + 2 <= max_stops
      and @works(found.pickup, found.drop_off)
      and found.detour == @detour(found.pickup, found.drop_off)
  }
}

spec fn Search.is_best(self, best: Insertion?) -> Bool {
  @trip.last() + 2 > max_stops or every pickup in 0..@trip.last() + 1 {
    every drop_off in 0..@trip.last() + 1 { @covers(best, pickup, drop_off) }
  }
}

spec fn Search.route_with(self, pickup: Int, drop_off: Int) -> Route {
  require 0 <= pickup <= drop_off <= @trip.last(), @trip.last() + 2 <= max_stops
  claim @gives(result, pickup, drop_off) and result.stops[pickup].by == @delivery.deliver_by

  collect = Stop { place: @delivery.from, load: @delivery.size, by: @delivery.deliver_by }
  deliver = Stop { place: @delivery.to, load: -@delivery.size, by: @delivery.deliver_by }
  own = @trip.route.stops
  stops = own[..pickup] + [collect] + own[pickup..drop_off] + [deliver] + own[drop_off..]
  Route { at: @trip.route.at, space: @trip.route.space, stops }
}

proof fn best_beats_a_safe_plan(search: Search, best: Insertion?, planned: Route) {
  require search.is_best(best)
  require is_safe_plan(
    search.trip.city, search.trip.route, planned, search.delivery, search.trip.now,
  )
  claim best is some(found)
    and found.detour <= added_time(search.trip.city, search.trip.route, planned)

  prove every last in 0..planned.stops.size {
    every first in 0..last {
      if adds_at(search.trip.route, planned, search.delivery, first, last) {
        best is some(found)
          and found.detour <= added_time(search.trip.city, search.trip.route, planned)
      }
    }
  } by {
    safe_positions_work(search, planned, first, last)
  }
}

proof fn best_is_smallest(search: Search, best: Insertion?) {
  require search.is_real(best), search.is_best(best)
  claim (best is not none)
    == can_take(search.trip.city, search.trip.route, search.delivery, search.trip.now)
  claim if best is some(found) {
    is_smallest_detour(
      search.trip.city, search.trip.route, search.delivery, search.trip.now, found.detour,
    )
  }

  prove every planned: Route {
    if is_safe_plan(
      search.trip.city, search.trip.route, planned, search.delivery, search.trip.now,
    ) {
      best is some(found)
        and found.detour <= added_time(search.trip.city, search.trip.route, planned)
    }
  } by {
    best_beats_a_safe_plan(search, best, planned)
  }

  if best is some(found) {
    witness = search.route_with(found.pickup, found.drop_off)
    working_positions_are_safe(search, witness, found.pickup, found.drop_off)
  }
}

// ## The points

spec fn Trip.is_point(self, point: Point, index: Int) -> Bool {
  @city.position(@place(index)) == point.place
    and point.done_at == done_at(@city, @route, @now, index)
    and point.by == @deadline(index)
    and point.space == @space(index)
    and point.space >= 0
}

spec fn Trip.has_points(self, points: [Point]) -> Bool {
  points.size == @last() + 1 and every index in 0..points.size { @is_point(points[index], index) }
}
