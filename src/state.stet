// The broker's tables. state_rules.stet has the rules that every change to them has to follow.
part state_rules

import server/saved_state { Tx }
import server/store
import ./city { City, Place }
import ./clock { Time }
import ./insertion
import ./orders { Delivery, Name, Order, OrderId }
import ./routes { Route }

// A connection's number. One that reached the broker later has a higher one.
pub type Session = Size

// A courier who is connected. They get no offers until they've reported a route.
pub data Shift { session: Session, waiting_since: Time, route: Route? = none }

// The order fits the courier's route until the end of `claim_by`. The detour, and the part of it
// that's a wait for the food, are as they were at `made_at`. They can only shrink after that.
pub data Offer {
  detour: Int,
  wait: Int,
  claim_by: Time,
  made_at: Time,
  revision: Size,  // the order's, when the offer was made
}

// How many orders a courier has won, and their route just after the latest.
pub data Record { wins: Size, route: Route }

pub data Decline {}

// How many of a restaurant's orders have been won or have expired.
pub data Tally { outcomes: Size }

pub data OrderIndexes {
  restaurant: store.Index<Name>,
  open_at: store.Index<Name>,
  due: store.Index<Int>,
  outcome: store.Index<(Name, Int)>,
}

pub OrderIndexes is store.Indexes<OrderId, Order> {
  fn add_keys(edit self, _id: OrderId, order: Order) {
    @restaurant.add(order.restaurant)
    if order.status is :open { @open_at.add(order.restaurant) }
    @due.add(order.due())
    if order.outcome_number is some(number) { @outcome.add((order.restaurant, number)) }
  }
}

pub data OfferIndexes { order: store.Index<OrderId>, claim_by: store.Index<Int> }

pub OfferIndexes is store.Indexes<(Name, OrderId), Offer> {
  fn add_keys(edit self, key: (Name, OrderId), offer: Offer) {
    @order.add(key.1)
    @claim_by.add(offer.claim_by)
  }
}

const only_row = 0

pub type State {
  pub orders: store.Table<OrderId, Order, store.InMemory, OrderIndexes> = store.Table(),
  pub declines: store.Table<(OrderId, Name), Decline> = store.Table(),
  pub records: store.Table<Name, Record> = store.Table(),
  pub tallies: store.Table<Name, Tally> = store.Table(),

  // This has one row, which is read from the operator's file at each start. It's here so that the
  // rules can speak of travel times.
  pub cities: store.Table<Int, Frozen<City>, store.Unsaved> = store.Table(),

  // These belong to connections, so they end with the process.
  pub shifts: store.Table<Name, Shift, store.Unsaved> = store.Table(),
  pub offers: store.Table<(Name, OrderId), Offer, store.Unsaved, OfferIndexes> = store.Table(),
}

pub State is store.Tables

pub const database = saved_state.Database<State>.new()

// ## Terms for claims

pub spec fn State.city_row(self) -> Frozen<City>? { @cities.row(only_row) }

pub spec fn State.knows(self, place: Place) -> Bool {
  @city_row() is some(city) and city.has(place)
}

pub spec fn State.knows_places_of(self, route: Route) -> Bool {
  @knows(route.at) and every stop in route.stops { @knows(stop.place) }
}

// This is the smallest detour with which the courier's present route can safely take the order.
pub spec fn State.needs_detour(self, name: Name, id: OrderId, start: Int, detour: Int) -> Bool {
  city = @city_row() else return false
  route = @shifts.row(name)?.route else return false
  order = @orders.row(id) else return false
  insertion.is_smallest_detour(city, route, order.delivery, start, detour)
}

pub spec fn State.can_take(self, name: Name, id: OrderId, start: Int) -> Bool {
  city = @city_row() else return false
  route = @shifts.row(name)?.route else return false
  order = @orders.row(id) else return false
  insertion.can_take(city, route, order.delivery, start)
}

// The courier could be offered this order now, and doesn't hold it.
pub spec fn State.is_waiting(self, name: Name, id: OrderId, now: Int) -> Bool {
  @orders.row(id)?.status is some(:open)
    and @declines.row((id, name)) is none
    and @offers.row((name, id)) is none
    and @can_take(name, id, now)
}

spec fn State.offers_for(self, id: OrderId) -> SpecMap<(Name, OrderId), Offer> {
  @offers.contents().filter((key, _) => key.1 == id)
}

pub spec fn State.holder_count(self, id: OrderId) -> Int { @offers_for(id).size() }

// If the courier holds an offer for this order, it's open, they haven't declined it, it has had no
// new ready time since, and their present route can take it on the offer's terms.
pub spec fn State.offer_fits(self, name: Name, id: OrderId) -> Bool {
  offer = @offers.row((name, id)) else return true
  city = @city_row() else return false
  route = @shifts.row(name)?.route else return false
  order = @orders.row(id) else return false
  order.status is :open
    and @declines.row((id, name)) is none
    and offer.revision == order.revision
    and insertion.is_best_offer(
      city, route, order.delivery, offer.made_at, offer.detour, offer.wait, offer.claim_by,
    )
}

// Such an offer can be taken until `claim_by`, and unless the clock goes back, for its detour.
pub proof fn offer_lasts(state: State, name: Name, id: OrderId, now: Time) {
  claim if state.offer_fits(name, id)
      and state.offers.row((name, id)) is some(offer)
      and now <= offer.claim_by {
    state.can_take(name, id, now)
      and if offer.made_at <= now or state.orders.row(id)?.delivery.ready_at is none {
        every detour: Int {
          if state.needs_detour(name, id, now, detour) { detour <= offer.detour }
        }
      }
  }

  if state.offer_fits(name, id)
      and state.offers.row((name, id)) is some(offer)
      and now <= offer.claim_by
      and state.city_row() is some(city)
      and state.shifts.row(name)?.route is some(route)
      and state.orders.row(id) is some(order) {
    insertion.offer_lasts(
      city, route, order.delivery, offer.made_at, offer.detour, offer.wait, offer.claim_by, now,
    )
  }
}

pub spec fn State.offers_fit(self) -> Bool {
  every name: Name {
    every id: OrderId { @offer_fits(name, id) }
  }
}

// If the courier has been offered this order since `before`, nobody who is still waiting for it
// needs a shorter detour. Having held an offer on another ready time counts for nothing.
pub spec fn State.passes_nobody_over(
  self,
  before: State,
  name: Name,
  id: OrderId,
  now: Int,
) -> Bool {
  offer = @offers.row((name, id)) else return true
  has_new_time = before.orders.row(id) is some(was)
    and @orders.row(id)?.delivery.ready_at != was.delivery.ready_at
  (before.offers.row((name, id)) is not none and not has_new_time) or every other: Name {
    every detour: Int {
      if @is_waiting(other, id, now) and @needs_detour(other, id, now, detour) {
        offer.detour <= detour
      }
    }
  }
}

// ## Reading and editing the tables

// Call this at startup, when the tables that aren't saved are empty.
pub fn State.set_city(edit self, city: Frozen<City>) {
  // Whatever was saved, the broker starts out with no offer that doesn't fit.
  claim @offers_fit()

  if @cities.has(only_row) or @offers.size() > 0 { panic("the broker has already started") }
  @cities.put(only_row, city)
}

pub fn State.city(self) -> Frozen<City> {
  @cities.get(only_row) else panic("the city is set before anything else is done")
}

pub fn State.may_ask(self, name: Name, id: OrderId) -> Bool {
  @orders.get(id)?.status is some(:open) and not @declines.has((id, name))
}

pub fn State.count_holders(self, id: OrderId) -> Int {
  claim result == min(@holder_count(id), 1 << 50)

  @offers.count_by(it => it.order, id)
}

pub fn State.win_count(self, name: Name) -> Size {
  claim result == (@records.row(name)?.wins else 0)

  @records.get(name)?.wins else 0
}

pub fn State.outcome_count(self, restaurant: Name) -> Size {
  @tallies.get(restaurant)?.outcomes else 0
}

// The restaurant's orders that ended after its first `count`, in the order that they did.
pub fn State.outcomes_after(self, restaurant: Name, count: Size) -> List<(OrderId, Order)> {
  @orders.all_by(it => it.outcome).under(restaurant).after((restaurant, count)).to_list()
}

pub fn State.due_orders(self, now: Time) -> List<OrderId> {
  // The timer misses no wave and no deadline.
  claim every id: OrderId {
    if @orders.row(id) is some(order)
        and order.status is :open
        and (now >= order.next_wave or now > order.delivery.deliver_by) {
      result.has(id)
    }
  }

  @orders.all_by(it => it.due).through(now).keys()
}

pub fn State.lapsed_offers(self, now: Time) -> List<(Name, OrderId)> {
  claim every key: (Name, OrderId) {
    result.has(key) == (@offers.row(key) is some(offer) and offer.claim_by < now)
  }

  @offers.all_by(it => it.claim_by).before(now).keys()
}

// For an order that an offer or an index has just named.
pub fn State.order(self, id: OrderId) -> Order {
  @orders.get(id) else panic("the order was removed before what refers to it")
}

pub fn State.record_of_winner(self, name: Name) -> Record {
  @records.get(name) else panic("a win is saved with its record")
}

// For a courier who is a candidate or holds an offer.
pub fn State.route_of(self, name: Name) -> Route {
  @shifts.get(name)?.route else panic("only a courier with a route gets offers")
}

pub fn State.put_offer(edit self, name: Name, id: OrderId, offer: Offer) {
  claim @offers.row((name, id)) == offer and @offers.differs_only_at(old @offers, (name, id))
  claim if old @offers.row((name, id)) is none { @holder_count(id) == old @holder_count(id) + 1 }

  spec earlier = @offers_for(id)
  @offers.put((name, id), offer)

  prove if old @offers.row((name, id)) is none { earlier.get((name, id)) is none }

  prove @offers_for(id).size() == earlier.with_entry((name, id), offer).size()
}

pub fn State.remove_offers(edit self, keys: [(Name, OrderId)]) {
  claim every key: (Name, OrderId) {
    @offers.row(key) == if keys.has(key) { none } else { old @offers.row(key) }
  }

  for done, ended in keys {
    invariant every key: (Name, OrderId) {
      @offers.row(key) == if keys[..done].has(key) { none } else { old @offers.row(key) }
    }

    @offers.remove(ended)
  }
}
