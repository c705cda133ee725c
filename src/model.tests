// A slow and obvious broker, written from the spec and docs/PROTOCOL.md. It calls none of the real
// one's code, and works out who holds each offer from scratch after every step.
import ./city { CityFile }
import ./clock { Time }
import ./orders { Delivery }
import ./plain
import ./routes { Route }

pub const wave_size = 1
pub const wave_seconds = 3

pub data ModelOrder {
  delivery: Delivery,
  next_wave: Int,
  waves: Int = 0,
  winner: Text? = none,
  holders: Set<Text> = Set(),
  offered: Map<Text, plain.Best> = Map(),  // the plan that each holder was sent
  decliners: Set<Text> = Set(),
}

pub data Model {
  file: CityFile,
  lead_seconds: Int,
  now: Int = 0,
  routes: Map<Text, Route> = Map(),
  waiting_since: Map<Text, Int> = Map(),
  wins: Map<Text, Int> = Map(),
  orders: Map<Text, ModelOrder> = Map(),
  confirmed: List<(Text, Int)> = [],  // each order and sequence that was answered with `open`
}

pub fn Model.best(self, name: Str, id: Str) -> plain.Best? {
  plain.best(@file, try @routes.get(name), id, (try @orders.get(id)).delivery, @now)
}

pub fn Model.connect(edit self, name: Str) {
  @routes.swap_remove(name)
  @waiting_since[name] = @now
}

// A new route, even one that's the same, has the courier's offers planned again.
pub fn Model.set_route(edit self, name: Str, route: Route) {
  @routes[name] = route
  for _, edit order in @orders { order.offered.swap_remove(name) }
}

// Whether a courier who sets out at `start` can keep to this plan.
pub fn Model.can_follow(self, name: Str, plan: plain.Best, start: Int) -> Bool {
  @routes.get(name) is some(route) and plain.finish(@file, route, plan.stops, start) is not none
}

// Returns whether the order is accepted.
pub fn Model.publish(edit self, id: Str, delivery: Delivery) -> Bool {
  if delivery.deliver_by - @now > 24 * 60 * 60 { return false }
  if delivery.ready_at is some(ready_at) and ready_at > delivery.deliver_by { return false }
  first_wave = if delivery.ready_at is some(ready_at) { ready_at - @lead_seconds } else { @now }
  @orders[id] = ModelOrder { delivery, next_wave: first_wave }
  true
}

// Returns whether the request is accepted. The order is published afresh, apart from its declines.
pub fn Model.reschedule(edit self, id: Str, ready_at: Time, sequence: Int?) -> Bool {
  order = copy (@orders.get(id) else return false)
  is_open = order.winner is none and @now <= order.delivery.deliver_by
  if order.delivery.ready_at != ready_at {
    if not is_open or ready_at > order.delivery.deliver_by { return false }
    if sequence is some(number) and @confirmed.any(each => each.0 == id and each.1 >= number) {
      return false
    }

    @orders[id] = ModelOrder {
      delivery: Delivery { ..order.delivery, ready_at },
      next_wave: ready_at - @lead_seconds,
      decliners: order.decliners,
    }
  }

  if is_open and sequence is some(number) { @confirmed.push((id, number)) }
  true
}

pub fn Model.decline(edit self, name: Str, id: Str) {
  edit order = @orders.get(id) else return
  order.decliners.add(name)
}

// Returns whether the courier is the order's winner.
pub fn Model.claim_order(edit self, name: Str, id: Str, max_detour: Int?) -> Bool {
  best = @best(name, id)
  edit order = @orders.get(id) else return false
  if order.winner is none and order.holders.has(name) and best is some(found) {
    if max_detour is some(limit) and found.detour > limit { return false }
    order.winner = name
    route = @routes.get(name) else panic("there's a plan, so there's a route")
    @set_route(name, Route { ..route, stops: found.stops })
    @wins.increment(name)
    @waiting_since[name] = @now
  }

  @orders.get(id)?.winner == name
}

pub fn Model.settle(edit self) {
  for id in @orders.keys() {
    var order = @orders.get(id) else continue
    ranked = @routes.keys()
      .filter(name => order.winner is none and not order.decliners.has(name))
      .filter_map(name => ((try @best(name, id)).detour, try @waiting_since.get(name), copy name))
      .sorted()
      .map(each => each.2)
    order.holders.retain(name => ranked.has(name))

    if @now >= order.next_wave {
      order.waves += 1
      order.next_wave = @now + wave_seconds
      for name in ranked {
        if order.holders.size < order.waves * wave_size { order.holders.add(name) }
      }
    }

    // Time alone only changes an offer once it's too late for its plan.
    order.offered.retain((name, plan) => order.holders.has(name) and @can_follow(name, plan, @now))
    for name in order.holders {
      if not order.offered.has(name) and @best(name, id) is some(plan) {
        order.offered[name] = plan
      }
    }

    @orders[id] = order
  }
}
