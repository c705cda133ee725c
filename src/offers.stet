// Makes, renews and ends offers. Each function edits a draft of the State, and none of them waits
// or reads the clock.
import ./clock { Time }
import ./insertion
import ./orders { Name, Order, OrderId }
import ./state { Offer, State }
import ./waves { Candidate, Setup }

// ## Waves

// Widens the audience, and fills it. Those who hold the offer keep it, and the places of those who
// no longer do are filled too.
pub fn send_wave(edit state: State, setup: Setup, id: OrderId, now: Time) {
  proved require state.orders.row(id)?.status is some(:open)
  claim old state.orders.row(id) is some(was)
    and state.orders.row(id)?.delivery == was.delivery
    and is_widened(state, setup, id, now, from: was.audience)
  claim state.orders.differs_only_at(old state.orders, id)
  claim every name: Name { state.passes_nobody_over(old state, name, id, now) }
  claim every key: (Name, OrderId) {
    if state.offers.row(key) != old state.offers.row(key) {
      key.1 == id
        and is_planned_afresh(state, key.0, id, now)
        and (old state.offers.row(key) is none or has_lapsed(old state, key, now))
    }
  }

  order = state.order(id)
  audience = order.audience + setup.wave_size
  state.orders.put(id, Order { ..order, audience, next_wave: now + setup.wave_seconds })

  renew_lapsed_offers(edit state, id, now)
  free_places = audience - state.count_holders(id)
  chosen = waves.best_few(candidates(state, id, now), free_places)
  spec start = state
  for done, next in chosen {
    invariant state.holder_count(id) == start.holder_count(id) + done
    invariant every earlier in 0..done {
      is_planned_afresh(state, chosen[earlier].name, id, now)
        and state.offers.row((chosen[earlier].name, id))?.detour == chosen[earlier].detour
    }

    invariant every key: (Name, OrderId) {
      state.offers.row(key) == start.offers.row(key)
        or (key.1 == id and any earlier in 0..done { chosen[earlier].name == key.0 })
    }

    prove start.is_waiting(next.name, id, now)
    prove every earlier in 0..done { chosen[earlier].name != next.name }
    prove state.offers.row((next.name, id)) is none
    prove state.is_waiting(next.name, id, now)
    spec count = state.holder_count(id)
    offer_if_it_fits(edit state, next.name, id, now)
    prove state.holder_count(id) == count + 1
  }
}

// The order's audience has just grown by one wave. Each place in it is held by an offer that hasn't
// run out, unless there's nobody left to ask. The store counts rows only up to 2^50.
pub spec fn is_widened(state: State, setup: Setup, id: OrderId, now: Int, from: Int) -> Bool {
  order = state.orders.row(id) else return false
  holders = state.holder_count(id)
  order.status is :open
    and order.audience == from + setup.wave_size
    and order.next_wave == now + setup.wave_seconds
    and (every name: Name { not has_lapsed(state, (name, id), now) })
    and min(holders, 1 << 50) <= order.audience
    and (holders >= order.audience or every name: Name { not state.is_waiting(name, id, now) })
}

// The timer may not have reached an offer that has just run out, and it mustn't take up a place.
fn renew_lapsed_offers(edit state: State, id: OrderId, now: Time) {
  claim every key: (Name, OrderId) {
    if key.1 == id and has_lapsed(old state, key, now) {
      is_planned_afresh(state, key.0, id, now)
    } else {
      state.offers.row(key) == old state.offers.row(key)
    }
  }

  held = state.offers.all_with_key(it => it.order, id).keys()
  for done, next in held {
    invariant every key: (Name, OrderId) {
      if held[..done].has(key) and has_lapsed(old state, key, now) {
        is_planned_afresh(state, key.0, id, now)
      } else {
        state.offers.row(key) == old state.offers.row(key)
      }
    }

    if state.offers.get(next) is some(offer) and offer.claim_by < now {
      offer_if_it_fits(edit state, next.0, id, now)
    }
  }
}

// The couriers whom the order fits, apart from those who hold it or have declined it.
fn candidates(state: State, id: OrderId, now: Time) -> List<Candidate> {
  proved require state.orders.row(id)?.status is some(:open)
  claim waves.has_no_repeats(result)
  claim every each in result {
    state.is_waiting(each.name, id, now) and state.needs_detour(each.name, id, now, each.detour)
  }

  claim every name: Name {
    if state.is_waiting(name, id, now) {
      any each in result { each.name == name }
    }
  }

  city = state.city()
  delivery = state.order(id).delivery
  left_out = already_asked(state, id)

  var found = List<Candidate>()
  for row in state.shifts.all() {
    invariant waves.has_no_repeats(found)
    invariant every each in found {
      _rest.rows_left().get(each.name) is none
        and state.is_waiting(each.name, id, now)
        and state.needs_detour(each.name, id, now, each.detour)
    }

    invariant every name: Name {
      if state.is_waiting(name, id, now) and _rest.rows_left().get(name) is none {
        any each in found { each.name == name }
      }
    }

    detour = row.read(shift => insertion.smallest_detour(city, try shift.route, delivery, now))
      else continue
    name = row.key()
    if left_out.has(name) { continue }
    found.push(Candidate { name, detour, waiting_since: row.read(shift => shift.waiting_since) })
  }

  found
}

// The couriers who hold an offer for the order, or have declined it.
fn already_asked(state: State, id: OrderId) -> Set<Name> {
  claim every name: Name {
    result.has(name)
      == (state.offers.row((name, id)) is not none or state.declines.row((id, name)) is not none)
  }

  holders = state.offers.all_with_key(it => it.order, id).keys()
  decliners = state.declines.all().under(id).keys()
  var names = Set<Name>()
  for done, key in holders {
    invariant every name: Name { names.has(name) == holders[..done].has((name, id)) }

    names.add(key.0)
  }

  for done, key in decliners {
    invariant every name: Name {
      names.has(name) == (holders.has((name, id)) or decliners[..done].has((id, name)))
    }

    names.add(key.1)
  }

  names
}

// ## Making and renewing offers

spec fn has_lapsed(state: State, key: (Name, OrderId), now: Int) -> Bool {
  state.offers.row(key) is some(offer) and offer.claim_by < now
}

// The courier holds the best offer that can be made now, or else none can be made.
spec fn is_planned_afresh(state: State, name: Name, id: OrderId, now: Int) -> Bool {
  offer = state.offers.row((name, id)) else return not state.is_waiting(name, id, now)
  state.offer_fits(name, id)
    and offer.made_at == now
    and now <= offer.claim_by
    and state.needs_detour(name, id, now, offer.detour)
}

// Makes or updates an offer, or else withdraws it. Nothing else makes one.
fn offer_if_it_fits(edit state: State, name: Name, id: OrderId, now: Time) {
  claim is_planned_afresh(state, name, id, now)
  claim if old state.is_waiting(name, id, now) {
    state.offers.row((name, id)) is not none
      and state.holder_count(id) == old state.holder_count(id) + 1
  }

  claim state.offers.differs_only_at(old state.offers, (name, id))

  if state.may_ask(name, id)
      and state.orders.get(id) is some(order)
      and insertion.plan(state.city(), state.route_of(name), id, order.delivery, now)
        is some(plan) {
    state.put_offer(name, id, Offer {
      detour: plan.detour,
      wait: plan.wait,
      claim_by: plan.start_by,
      made_at: now,
      revision: order.revision,
    })
  } else {
    state.offers.remove((name, id))
  }
}

// Call this whenever a courier's route changes.
pub fn review_offers(edit state: State, name: Name, now: Time) {
  claim every id: OrderId { state.offer_fits(name, id) }
  claim every key: (Name, OrderId) {
    state.offers.row(key) == old state.offers.row(key)
      or (key.0 == name and old state.offers.row(key) is not none)
  }

  held = state.offers.all().under(name).keys()
  for done, offer in held {
    invariant every earlier in 0..done { state.offer_fits(name, held[earlier].1) }
    invariant every key: (Name, OrderId) {
      state.offers.row(key) == old state.offers.row(key) or held.has(key)
    }

    offer_if_it_fits(edit state, name, offer.1, now)
  }
}

// Once an offer has run out, the order may still fit at another point in the route.
pub fn renew_offer(edit state: State, name: Name, id: OrderId, now: Time) {
  // A report or a wave may have renewed it first, and a wait that has shrunk since isn't news.
  claim if has_lapsed(old state, (name, id), now) {
    is_planned_afresh(state, name, id, now)
  } else {
    identical(state, old state)
  }

  claim identical(state.shifts, old state.shifts)
  claim if old state.offers_fit() { state.offers_fit() }

  offer = state.offers.get((name, id)) else return
  if offer.claim_by < now { offer_if_it_fits(edit state, name, id, now) }
}

// ## Ending offers

pub fn end_offers_for(edit state: State, id: OrderId) {
  state.remove_offers(state.offers.all_with_key(it => it.order, id).keys())
}

pub fn end_offers_held_by(edit state: State, name: Name) {
  claim every key: (Name, OrderId) {
    state.offers.row(key) == if key.0 == name { none } else { old state.offers.row(key) }
  }

  state.remove_offers(state.offers.all().under(name).keys())
}
