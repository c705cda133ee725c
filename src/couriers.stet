// What a courier does. Each function edits a draft of the State, which is discarded if the function
// fails. None of them waits or reads the clock.
import ./clock { Time }
import ./dispatch
import ./offers { end_offers_held_by, review_offers }
import ./insertion
import ./orders { Name, OrderId }
import ./refusal { Refusal }
import ./routes { Route }
import ./state { Decline, Record, Session, Shift, State, offer_lasts }

// A courier on one connection.
pub data Courier { name: Name, session: Session }

// A phone can lose a connection without closing it, so the later one takes over. The earlier one's
// sign-in may still be read last, as it is after a stall.
pub fn sign_in(edit state: State, courier: Courier, now: Time) {
  // A sign-in is refused just when a later connection is signed in, and then it changes nothing.
  claim if old state.shifts.row(courier.name) is some(shift) and shift.session > courier.session {
    fails Refusal.replaced and identical(state, old state)
  } else {
    succeeds
  }

  // Nothing is planned on a route from an earlier connection.
  claim if succeeds {
    is_current(state, courier) and state.shifts.row(courier.name)?.route is none
  }

  claim state.shifts.differs_only_at(old state.shifts, courier.name)
  claim if old state.offers_fit() { state.offers_fit() }

  if state.shifts.read(courier.name, shift => shift.session > courier.session) == true {
    fail Refusal.replaced
  }

  end_offers_held_by(edit state, courier.name)
  state.shifts.put(courier.name, Shift { session: courier.session, waiting_since: now })
}

pub fn sign_out(edit state: State, courier: Courier) {
  // The end of a connection that was replaced leaves the new one alone.
  claim if is_current(old state, courier) {
    state.shifts.row(courier.name) is none
  } else {
    identical(state, old state)
  }

  claim state.shifts.differs_only_at(old state.shifts, courier.name)
  claim if old state.offers_fit() { state.offers_fit() }

  if not is_signed_in(state, courier) { return }
  end_offers_held_by(edit state, courier.name)
  state.shifts.remove(courier.name)
}

pub fn is_signed_in(state: State, courier: Courier) -> Bool {
  state.shifts.read(courier.name, shift => shift.session == courier.session) == true
}

// The courier is signed in on this connection. A later one may be open, and not signed in yet.
spec fn is_current(state: State, courier: Courier) -> Bool {
  state.shifts.row(courier.name)?.session == courier.session
}

fn shift_of(state: State, courier: Courier) -> Shift {
  shift = state.shifts.get(courier.name) else fail Refusal.replaced
  if shift.session != courier.session { fail Refusal.replaced }
  shift
}

// Replaces the courier's route. `wins` is how many wins they knew of, since a report that missed
// one would drop its stops, and free space that's promised.
pub fn report(edit state: State, courier: Courier, wins: Size, route: Route, now: Time) {
  // A report is accepted just when it has the right count and stays in the city.
  spec wins_so_far = old state.records.row(courier.name)?.wins else 0
  claim if wins != wins_so_far { fails }
  claim if is_current(old state, courier)
      and wins == wins_so_far
      and old state.knows_places_of(route) {
    succeeds
  }

  claim if succeeds {
    is_current(old state, courier) and old state.knows_places_of(route)
  }

  claim if succeeds { state.shifts.row(courier.name)?.route == route }
  claim state.shifts.differs_only_at(old state.shifts, courier.name)
  claim if succeeds and old state.offers_fit() { state.offers_fit() }

  shift = shift_of(state, courier)
  if wins != state.win_count(courier.name) { fail Refusal.stale_route }
  if not route.is_in(state.city()) { fail Refusal.unknown_place }
  state.shifts.put(courier.name, Shift { ..shift, route })
  review_offers(edit state, courier.name, now)
}

// The winner can claim again, which changes nothing, so they can retry if they got no reply.
pub fn claim_order(
  edit state: State,
  courier: Courier,
  id: OrderId,
  now: Time,
  max_detour: Int? = none,
) {
  spec offer = old state.offers.row((courier.name, id))
  spec was_open = old state.orders.row(id)?.status is some(:open)
  spec had_won = old state.orders.row(id)?.status == :won(courier.name)

  // A claim wins just when it's valid, and the smallest detour isn't over its limit.
  spec is_valid = was_open and offer is not none and old state.can_take(courier.name, id, now)
  spec is_over_limit = max_detour is some(limit) and any detour: Int {
    old state.needs_detour(courier.name, id, now, detour) and detour > limit
  }

  claim succeeds
    == (is_current(old state, courier) and ((is_valid and not is_over_limit) or had_won))

  // The limit is only given as the reason when there's no other, and a lost claim changes nothing.
  claim (fails Refusal.detour_too_long)
    == (is_current(old state, courier) and is_valid and is_over_limit)
  claim if fails { identical(state, old state) }

  // An offer is honored: claimed in time, with a limit that allows the detour that it gave, it
  // wins, and with no more than that detour. A clock that's set back can lengthen a wait for food.
  claim if old state.offers_fit()
      and is_current(old state, courier)
      and offer is some(terms)
      and old state.orders.row(id) is some(wanted)
      and now <= terms.claim_by
      and (terms.made_at <= now or wanted.delivery.ready_at is none)
      and (max_detour is not some(limit) or terms.detour <= limit) {
    succeeds
      and state.city_row() is some(city)
      and old state.shifts.row(courier.name)?.route is some(before)
      and state.shifts.row(courier.name)?.route is some(after)
      and insertion.is_within(city, before, after, wanted.delivery, now, limit: terms.detour)
  }

  // Even then it still fits, so only a limit can stop a claim that's in time.
  claim if old state.offers_fit()
      and is_current(old state, courier)
      and offer is some(terms)
      and now <= terms.claim_by {
    succeeds or (max_detour is not none and fails Refusal.detour_too_long)
  }

  // A new win counts once, and a repeat changes nothing.
  claim if succeeds and was_open {
    state.records.row(courier.name)?.wins == (old state.records.row(courier.name)?.wins else 0) + 1
  }

  claim if had_won { identical(state, old state) }
  claim state.shifts.differs_only_at(old state.shifts, courier.name)

  claim if succeeds {
    state.orders.row(id)?.status is some(:won(winner)) and winner == courier.name
  }

  // A new win adds the order to the winner's route, which still works if they set out now, and is
  // within any limit.
  claim if succeeds and was_open {
    old state.shifts.row(courier.name)?.route is some(before)
      and state.shifts.row(courier.name)?.route is some(after)
      and state.records.row(courier.name)?.route == after
      and state.orders.row(id) is some(won)
      and state.city_row() is some(city)
      and insertion.is_safe_plan(city, before, after, won.delivery, now)
      and if max_detour is some(limit) {
        insertion.is_within(city, before, after, won.delivery, now, limit)
      }
  }

  // Nobody is left holding an offer for it.
  claim if succeeds and was_open {
    every other: Name { state.offers.row((other, id)) is none }
  }

  claim if succeeds and old state.offers_fit() { state.offers_fit() }

  name = courier.name
  proof offer_lasts(state, name, id, now)
  shift = shift_of(state, courier)
  order = state.orders.get(id) else fail Refusal.unknown_order
  match order.status {
    :open => if not state.offers.has((name, id)) { fail Refusal.not_offered }
    :won(winner) => if winner == name { return } else { fail Refusal.taken }
    :expired => fail Refusal.expired
  }

  // Time has passed since the offer, so plan again.
  route = state.route_of(name)
  plan =
    insertion.plan(state.city(), route, id, order.delivery, now) else fail Refusal.no_longer_fits
  if max_detour is some(limit) and plan.detour > limit { fail Refusal.detour_too_long }

  dispatch.close(edit state, id, :won(name))
  state.records.put(name, Record { wins: state.win_count(name) + 1, route: plan.route })
  state.shifts.put(name, Shift { ..shift, waiting_since: now, route: plan.route })
  review_offers(edit state, name, now)
}

// This doesn't need an offer, since the offer may have ended just before, and could come back.
pub fn decline(edit state: State, courier: Courier, id: OrderId) {
  // A courier can decline any order that they haven't won, and the decline is recorded.
  spec status = old state.orders.row(id)?.status
  claim succeeds
    == (is_current(old state, courier) and status is not none and status != :won(courier.name))
  claim if succeeds { state.declines.row((id, courier.name)) is not none }
  claim identical(state.shifts, old state.shifts)
  claim if succeeds and old state.offers_fit() { state.offers_fit() }

  _ = shift_of(state, courier)
  order = state.orders.get(id) else fail Refusal.unknown_order
  if order.status == :won(courier.name) { fail Refusal.already_won }
  state.declines.put((id, courier.name), Decline {})
  state.offers.remove((courier.name, id))
}
