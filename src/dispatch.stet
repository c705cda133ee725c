// What happens to an order. Each function edits a draft of the State, which is discarded if the
// function fails. None of them waits or reads the clock.
import ./city { City }
import ./clock { Time }
import ./insertion
import ./orders { Delivery, Name, Order, OrderId, Status, Ticket }
import ./refusal { Refusal }
import ./routes { Route }
import ./state { Offer, State }
import ./waves { Candidate, WaveSize }

const max_open_orders = 1_000  // for each restaurant

// What the operator chose at startup.
pub data Setup { city: City, wave_size: WaveSize }

// Publishing the same delivery again changes nothing, so a restaurant that got no reply can retry.
// Returns the order's status.
pub fn publish(
  edit state: State,
  setup: Setup,
  restaurant: Str,
  ticket: Ticket,
  delivery: Delivery,
  now: Time,
) -> Status {
  id = orders.order_id(restaurant, ticket)
  if state.orders.get(id) is some(order) {
    if order.delivery != delivery { fail Refusal.id_in_use }
    return order.status
  }

  if not (setup.city.has(delivery.from) and setup.city.has(delivery.to)) {
    fail Refusal.unknown_place
  }

  if delivery.deliver_by < now { fail Refusal.too_late }
  if state.orders.count_by(it => it.open_at, restaurant) >= max_open_orders {
    fail Refusal.too_many_orders
  }

  state.orders.insert(id, Order { restaurant, delivery })
  send_wave(edit state, setup, id, now)
  :open
}

// Records an open order's outcome, and withdraws all of its offers.
pub fn close(edit state: State, id: OrderId, status: Status) {
  state.orders.put(id, Order { ..state.order(id), status })
  for key in state.offers.all_with_key(it => it.order, id).keys() { state.offers.remove(key) }
}

// ## Offers

fn send_wave(edit state: State, setup: Setup, id: OrderId, now: Time) {
  delivery = state.order(id).delivery
  for chosen in waves.best_few(candidates(state, setup.city, delivery, now), setup.wave_size) {
    route = state.shifts.get(chosen.name)?.route else panic("a candidate has a route")
    offer_if_it_fits(edit state, setup.city, chosen.name, route, id, now)
  }
}

fn candidates(state: State, city: City, delivery: Delivery, now: Time) -> List<Candidate> {
  var found = List<Candidate>()
  for row in state.shifts.all() {
    detour = row.read(shift => insertion.cheapest(city, try shift.route, delivery, now)?.detour)
      else continue
    found.push(Candidate {
      name: row.key(),
      detour,
      waiting_since: row.read(shift => shift.waiting_since),
    })
  }

  found
}

// Makes or updates an offer, or else withdraws it. Nothing else makes one.
fn offer_if_it_fits(
  edit state: State,
  city: City,
  name: Name,
  route: Route,
  id: OrderId,
  now: Time,
) {
  if state.may_ask(name, id)
      and insertion.plan(city, route, id, state.order(id).delivery, now) is some(plan) {
    state.offers.put((name, id), Offer { detour: plan.detour, claim_by: plan.start_by })
  } else {
    state.offers.remove((name, id))
  }
}

// Call this whenever a courier's route changes.
pub fn review_offers(edit state: State, city: City, name: Name, route: Route, now: Time) {
  for (_, id) in state.offers.all().under(name).keys() {
    offer_if_it_fits(edit state, city, name, route, id, now)
  }
}
