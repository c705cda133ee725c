// What a courier does. Each function edits a draft of the State, which is discarded if the function
// fails. None of them waits or reads the clock.
import ./city { City }
import ./clock { Time }
import ./dispatch
import ./orders { Name }
import ./refusal { Refusal }
import ./routes { Route }
import ./state { Session, Shift, State }

// A courier on one connection.
pub data Courier { name: Name, session: Session }

// A phone can lose a connection without closing it, so the newest one takes over.
pub fn sign_in(edit state: State, courier: Courier, now: Time) {
  drop_offers(edit state, courier.name)
  state.shifts.put(courier.name, Shift { session: courier.session, waiting_since: now })
}

pub fn sign_out(edit state: State, courier: Courier) {
  if not is_signed_in(state, courier) { return }
  drop_offers(edit state, courier.name)
  state.shifts.remove(courier.name)
}

fn drop_offers(edit state: State, name: Name) {
  for key in state.offers.all().under(name).keys() { state.offers.remove(key) }
}

pub fn is_signed_in(state: State, courier: Courier) -> Bool {
  state.shifts.read(courier.name, shift => shift.session == courier.session) == true
}

fn shift_of(state: State, courier: Courier) -> Shift {
  shift = state.shifts.get(courier.name) else fail Refusal.replaced
  if shift.session != courier.session { fail Refusal.replaced }
  shift
}

pub fn report(edit state: State, city: City, courier: Courier, route: Route, now: Time) {
  shift = shift_of(state, courier)
  if not route.is_in(city) { fail Refusal.unknown_place }
  state.shifts.put(courier.name, Shift { ..shift, route })
  dispatch.review_offers(edit state, city, courier.name, route, now)
}
