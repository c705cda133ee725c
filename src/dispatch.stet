// What happens to an order. Each function edits a draft of the State, which is discarded if the
// function fails. None of them waits or reads the clock.
import ./clock { Time }
import ./insertion
import ./orders { Delivery, Name, Order, OrderId, Status, Ticket }
import ./refusal { Refusal }
import ./state { Offer, State }
import ./waves { Candidate, WaveSeconds, WaveSize }

// These are for each restaurant, so that one can't use up the room that they all share.
const max_open_orders = 1_000
const max_remembered_orders = 100_000

// What the operator chose at startup.
pub data Setup { wave_size: WaveSize, wave_seconds: WaveSeconds }

// Publishing the same delivery again changes nothing, so a restaurant that got no reply can retry.
// Returns the order's status.
pub fn publish(
  edit state: State,
  setup: Setup,
  restaurant: Str,
  ticket: Ticket,
  delivery: Delivery,
  now: Time,
) -> Status {
  claim if succeeds and old state.offers_fit() { state.offers_fit() }

  id = orders.order_id(restaurant, ticket)
  if state.orders.get(id) is some(order) {
    if order.delivery != delivery { fail Refusal.id_in_use }
    return order.status
  }

  city = state.city()
  if not (city.has(delivery.from) and city.has(delivery.to)) { fail Refusal.unknown_place }

  if delivery.deliver_by < now { fail Refusal.too_late }
  if state.orders.count_by(it => it.open_at, restaurant) >= max_open_orders
      or state.orders.count_by(it => it.restaurant, restaurant) >= max_remembered_orders {
    fail Refusal.too_many_orders
  }

  state.orders.insert(id, Order { restaurant, delivery, next_wave: now })
  send_wave(edit state, setup, id, now)
  :open
}

// Does what's due for an order, if anything still is.
pub fn advance(edit state: State, setup: Setup, id: OrderId, now: Time) {
  claim if old state.offers_fit() { state.offers_fit() }

  order = state.orders.get(id) else return
  if order.status is not :open {
    if now >= order.forget_at() { forget(edit state, id) }
  } else if now > order.delivery.deliver_by {
    close(edit state, id, :expired)
  } else if now >= order.next_wave {
    send_wave(edit state, setup, id, now)
  }
}

// Records an open order's outcome, and withdraws all of its offers.
pub fn close(edit state: State, id: OrderId, status: Status) {
  claim every key: (Name, OrderId) {
    state.offers.row(key) == if key.1 == id { none } else { old state.offers.row(key) }
  }

  state.orders.put(id, Order { ..state.order(id), status })
  state.remove_offers(state.offers.all_with_key(it => it.order, id).keys())
}

fn forget(edit state: State, id: OrderId) {
  state.orders.remove(id)
  for key in state.declines.all().under(id).keys() { state.declines.remove(key) }
}

// ## Offers

// Widens the audience, and fills it. Those who hold the offer keep it, and the places of those who
// no longer do are filled too.
fn send_wave(edit state: State, setup: Setup, id: OrderId, now: Time) {
  order = state.order(id)
  audience = order.audience + setup.wave_size
  state.orders.put(id, Order { ..order, audience, next_wave: now + setup.wave_seconds })

  renew_lapsed_offers(edit state, id, now)
  free_places = audience - state.offers.count_by(it => it.order, id)
  for chosen in waves.best_few(candidates(state, id, now), free_places) {
    offer_if_it_fits(edit state, chosen.name, id, now)
  }
}

// The timer may not have reached an offer that has just run out, and it mustn't take up a place.
fn renew_lapsed_offers(edit state: State, id: OrderId, now: Time) {
  for (name, _) in state.offers.all_with_key(it => it.order, id).keys() {
    if state.offers.get((name, id)) is some(offer) and offer.claim_by < now {
      offer_if_it_fits(edit state, name, id, now)
    }
  }
}

// The couriers whom the order fits, apart from those who hold it or have declined it.
fn candidates(state: State, id: OrderId, now: Time) -> List<Candidate> {
  city = state.city()
  delivery = state.order(id).delivery
  var left_out = Set<Name>()
  for (name, _) in state.offers.all_with_key(it => it.order, id).keys() { left_out.add(name) }
  for (_, name) in state.declines.all().under(id).keys() { left_out.add(name) }

  var found = List<Candidate>()
  for row in state.shifts.all() {
    detour = row.read(shift => insertion.smallest_detour(city, try shift.route, delivery, now))
      else continue
    name = row.key()
    if left_out.has(name) { continue }
    found.push(Candidate { name, detour, waiting_since: row.read(shift => shift.waiting_since) })
  }

  found
}

// Makes or updates an offer, or else withdraws it. Nothing else makes one.
fn offer_if_it_fits(edit state: State, name: Name, id: OrderId, now: Time) {
  claim state.offer_fits(name, id)
  claim state.offers.differs_only_at(old state.offers, (name, id))

  if state.may_ask(name, id)
      and insertion.plan(state.city(), state.route_of(name), id, state.order(id).delivery, now)
        is some(plan) {
    state.offers.put((name, id), Offer { detour: plan.detour, claim_by: plan.start_by })
  } else {
    state.offers.remove((name, id))
  }
}

// Call this whenever a courier's route changes.
pub fn review_offers(edit state: State, name: Name, now: Time) {
  claim every id: OrderId { state.offer_fits(name, id) }
  claim every key: (Name, OrderId) {
    state.offers.row(key) == old state.offers.row(key)
      or (key.0 == name and old state.offers.row(key) is not none)
  }

  held = state.offers.all().under(name).keys()
  for done, offer in held {
    invariant every earlier in 0..done { state.offer_fits(name, held[earlier].1) }
    invariant every key: (Name, OrderId) {
      state.offers.row(key) == old state.offers.row(key) or held.has(key)
    }

    offer_if_it_fits(edit state, name, offer.1, now)
  }
}

// Once an offer has run out, the order may still fit at another point in the route.
pub fn renew_offer(edit state: State, name: Name, id: OrderId, now: Time) {
  claim if old state.offers_fit() { state.offers_fit() }

  if not state.offers.has((name, id)) { return }
  offer_if_it_fits(edit state, name, id, now)
}
