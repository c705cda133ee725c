// An order's life, from publishing it to forgetting it. Each function edits a draft of the State,
// which is discarded if the function fails. None of them waits or reads the clock.
import ./clock { Time }
import ./memory { Room }
import ./offers { end_offers_for, is_widened, send_wave }
import ./orders { Delivery, Name, Order, OrderId, Sequence, Status, Ticket }
import ./refusal { Refusal }
import ./state { State, Tally }
import ./waves { Setup }

// These are for each restaurant, so that one can't use up the room that they all share.
const max_open_orders = 1_000
const max_remembered_orders = 100_000

// An order that nobody wants holds its share of that room until its deadline.
const max_seconds_ahead = 86_400

// Publishing the same delivery again changes nothing, so a restaurant that got no reply can retry.
// Returns the order's status.
pub fn publish(
  edit state: State,
  setup: Setup,
  restaurant: Str,
  ticket: Ticket,
  delivery: Delivery,
  now: Time,
  room: Room,
) -> Status {
  spec named = orders.order_id(restaurant, ticket)

  // A new order is accepted if it's in the city, is due within a day, is ready by then, is
  // within the quotas, and there's room for its offers.
  claim if old state.orders.row(named) is none
      and room is :enough
      and old state.knows(delivery.from)
      and old state.knows(delivery.to)
      and now <= delivery.deliver_by <= now + 86_400
      and (delivery.ready_at is not some(ready_at) or ready_at <= delivery.deliver_by)
      and old state.orders.count_by(it => it.open_at, restaurant) < 1_000
      and old state.orders.count_by(it => it.restaurant, restaurant) < 100_000 {
    succeeds
  }

  claim if old state.orders.row(named) is none
      and delivery.ready_at is some(ready_at)
      and ready_at > delivery.deliver_by {
    fails
  }

  claim if old state.orders.row(named) is none and room is :short { fails }

  claim if succeeds {
    state.orders.row(named) is some(saved) and saved.delivery == delivery and saved.status == result
  }

  // An order that's already saved gives its status, however far off its deadline is.
  claim if old state.orders.row(named)?.delivery == delivery { succeeds }
  claim if old state.orders.row(named) is not none { identical(state, old state) }

  // A new order's first wave goes out at once, unless its food is more than the lead time off.
  claim if succeeds and old state.orders.row(named) is none {
    if delivery.ready_at is some(ready_at) and ready_at > now + setup.lead_seconds {
      identical(state.offers, old state.offers)
        and state.orders.row(named) is some(held)
        and held.status is :open
        and held.audience == 0
        and held.next_wave + setup.lead_seconds == ready_at
    } else {
      is_widened(state, setup, named, now, from: 0)
    }
  }

  claim if succeeds {
    every name: Name {
      every order: OrderId { state.passes_nobody_over(old state, name, order, now) }
    }
  }

  claim identical(state.shifts, old state.shifts)
  claim if succeeds and old state.offers_fit() { state.offers_fit() }

  id = orders.order_id(restaurant, ticket)
  if state.orders.get(id) is some(order) {
    if order.delivery != delivery { fail Refusal.id_in_use }
    return order.status
  }

  room.admit_new_order()
  city = state.city()
  if not (city.has(delivery.from) and city.has(delivery.to)) { fail Refusal.unknown_place }

  if delivery.deliver_by < now { fail Refusal.too_late }
  if delivery.deliver_by > now + max_seconds_ahead { fail Refusal.too_far }
  if delivery.ready_at is some(ready_at) and ready_at > delivery.deliver_by {
    fail Refusal.ready_too_late
  }

  if state.orders.count_by(it => it.open_at, restaurant) >= max_open_orders
      or state.orders.count_by(it => it.restaurant, restaurant) >= max_remembered_orders {
    fail Refusal.too_many_orders
  }

  start_waves(edit state, setup, id, Order { restaurant, delivery, next_wave: now }, now, room)
  :open
}

// Gives an order a new ready time, and starts its waves over. Those who declined it still aren't
// asked. Sending the same time again can only raise the order's sequence. Returns the order's
// status.
pub fn reschedule(
  edit state: State,
  setup: Setup,
  id: OrderId,
  ready_at: Time,
  now: Time,
  room: Room,
  sequence: Sequence? = none,
) -> Status {
  spec is_stale = sequence is some(number)
    and old state.orders.row(id)?.sequence is some(highest)
    and number <= highest

  // The first of these that applies decides it.
  claim if old state.orders.row(id) is some(was) {
    if was.delivery.ready_at == ready_at {
      succeeds
        and if was.status is :open and sequence is not none and not is_stale {
          state.orders.row(id) == Order { ..was, sequence }
            and identical(state, State { ..old state, orders: state.orders })
        } else {
          identical(state, old state)
        }
    } else if was.status is :won(_) {
      fails Refusal.taken
    } else if was.status is :expired or now > was.delivery.deliver_by {
      fails Refusal.expired
    } else if is_stale {
      fails Refusal.superseded
    } else if ready_at > was.delivery.deliver_by {
      fails Refusal.ready_too_late
    } else {
      succeeds and result is :open
    }
  } else {
    fails Refusal.unknown_order
  }

  claim if fails { identical(state, old state) }
  claim if succeeds {
    state.orders.row(id) is some(saved)
      and saved.delivery.ready_at == ready_at
      and saved.status == result
  }

  // A number that's answered with `open` is covered by the order's, and no request that's covered
  // changes anything. The store's rules see that an order's number never falls.
  claim if succeeds and result is :open and sequence is some(number) {
    state.orders.row(id)?.sequence is some(kept) and kept >= number
  }

  claim if is_stale { identical(state, old state) }

  // Nothing else moves the number, so it never shuts out a request that really is newer.
  claim state.orders.row(id)?.sequence == old state.orders.row(id)?.sequence
    or (succeeds
      and result is :open
      and sequence is not none
      and state.orders.row(id)?.sequence == sequence)

  // The order starts over. Nobody holds it until its new first wave, which may be at once.
  claim if succeeds and old state.orders.row(id)?.delivery.ready_at != ready_at {
    if room is :enough and ready_at <= now + setup.lead_seconds {
      is_widened(state, setup, id, now, from: 0)
    } else {
      (every name: Name { state.offers.row((name, id)) is none })
        and state.orders.row(id) is some(held)
        and held.audience == 0
        and held.next_wave + setup.lead_seconds == ready_at
    }
  }

  // No other order or offer is touched, and nor is any decline or route.
  claim state.orders.differs_only_at(old state.orders, id)
  claim every key: (Name, OrderId) {
    key.1 == id or state.offers.row(key) == old state.offers.row(key)
  }

  claim identical(state.declines, old state.declines) and identical(state.shifts, old state.shifts)
  claim every name: Name {
    every other: OrderId { state.passes_nobody_over(old state, name, other, now) }
  }

  claim if old state.offers_fit() { state.offers_fit() }

  order = state.orders.get(id) else fail Refusal.unknown_order
  is_newest = sequence is some(number) and (order.sequence is not some(highest) or number > highest)
  if order.delivery.ready_at == ready_at {
    if order.status is :open and is_newest { state.orders.put(id, Order { ..order, sequence }) }
    return order.status
  }

  if order.status is :won(_) { fail Refusal.taken }

  // The timer may not have expired it yet.
  if order.status is :expired or now > order.delivery.deliver_by { fail Refusal.expired }
  if sequence is not none and not is_newest { fail Refusal.superseded }
  if ready_at > order.delivery.deliver_by { fail Refusal.ready_too_late }

  revised = Order {
    ..order,
    delivery: Delivery { ..order.delivery, ready_at },
    revision: order.revision + 1,
    sequence: sequence else order.sequence,
  }

  end_offers_for(edit state, id)
  start_waves(edit state, setup, id, revised, now, room)
  :open
}

// Saves an order with no audience, and with its first wave set for the lead time before it's ready.
// That wave is made now if it can be, and is otherwise left to the timer.
fn start_waves(
  edit state: State,
  setup: Setup,
  id: OrderId,
  take order: Order,
  now: Time,
  room: Room,
) {
  proved require order.status is :open

  first_wave = (order.delivery.ready_at else now) - setup.lead_seconds
  state.orders.put(id, Order { ..order, audience: 0, next_wave: first_wave })
  if first_wave <= now and room.allows_a_wave() { send_wave(edit state, setup, id, now) }
}

pub type Step = wave | expire | forget

// What's due for an order and can be done now, if anything.
pub fn next_step(state: State, id: OrderId, now: Time, room: Room) -> Step? {
  order = try state.orders.get(id)
  if order.status is not :open {
    return if now >= order.forget_at() { :forget } else { none }
  }

  if now > order.delivery.deliver_by { return :expire }
  if now >= order.next_wave and room.allows_a_wave() { :wave } else { none }
}

// Takes an order's next step, if it still has one.
pub fn advance(edit state: State, setup: Setup, id: OrderId, now: Time, room: Room) {
  // An open order stays open through its deadline, and expires after it.
  claim if old state.orders.row(id) is some(was) and was.status is :open {
    state.orders.row(id)?.status
      == if now <= was.delivery.deliver_by { Status.open } else { Status.expired }
  }

  // No wave comes early, or without room for its offers.
  claim if old state.orders.row(id) is some(was)
      and was.status is :open
      and (now < was.next_wave or room is :short)
      and now <= was.delivery.deliver_by {
    identical(state, old state)
  }

  // Any other wave that's due goes out, and those who hold a standing offer keep it.
  claim if old state.orders.row(id) is some(was)
      and was.status is :open
      and room is :enough
      and was.next_wave <= now <= was.delivery.deliver_by {
    is_widened(state, setup, id, now, from: was.audience) and every key: (Name, OrderId) {
      if old state.offers.row(key) is some(offer) and now <= offer.claim_by {
        state.offers.row(key) == offer
      }
    }
  }

  claim every name: Name {
    every other: OrderId { state.passes_nobody_over(old state, name, other, now) }
  }

  claim identical(state.shifts, old state.shifts)
  claim if old state.offers_fit() { state.offers_fit() }

  step = next_step(state, id, now, room) else return
  match step {
    :wave => send_wave(edit state, setup, id, now)
    :expire => close(edit state, id, :expired)
    :forget => forget(edit state, id)
  }
}

// Records an open order's outcome, and withdraws all of its offers.
pub fn close(edit state: State, id: OrderId, status: Status) {
  claim every key: (Name, OrderId) {
    state.offers.row(key) == if key.1 == id { none } else { old state.offers.row(key) }
  }

  order = state.order(id)
  outcomes = state.outcome_count(order.restaurant) + 1
  state.tallies.put(order.restaurant, Tally { outcomes })
  state.orders.put(id, Order { ..order, status, outcome_number: outcomes })
  end_offers_for(edit state, id)
}

fn forget(edit state: State, id: OrderId) {
  state.orders.remove(id)
  for key in state.declines.all().under(id).keys() { state.declines.remove(key) }
}
