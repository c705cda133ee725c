// These tests break each of the store's rules on purpose, which the broker never does.
import ./orders { Delivery, Status }

const offer = Offer { detour: 0, wait: 0, claim_by: 50, made_at: 0, revision: 0 }

fn order_with(status: Status, size: orders.OrderSize = 1, by: Time = 100) -> Order {
  delivery = Delivery { from: "a", to: "b", size, deliver_by: by }
  Order { restaurant: "luigi", delivery, status, audience: 1, next_wave: 0 }
}

const held = Order { ..order_with(:open), audience: 0, next_wave: 30 }

// Ann holds an offer for "open", which Bo has declined. Cy has won "won", and one before it.
fn is_allowed(make_edit: fn(edit State), now: Time = 0) -> Bool {
  var before = State {}
  before.orders.put("open", order_with(:open))
  before.orders.put("won", order_with(:won("cy")))
  before.orders.put("far", order_with(:open, by: 365 * 86_400))
  before.orders.put("held", held)
  before.orders.put("numbered", Order { ..held, sequence: 5 })
  before.shifts.put("ann", Shift { session: 5, waiting_since: 0 })
  before.records.put("cy", record(2))
  before.offers.put(("ann", "open"), offer)
  before.declines.put(("open", "bo"), Decline {})

  var after = copy before, tx = saved_state.fake_tx("", Moment.from_seconds(now))
  make_edit(edit after)
  saved_state.run_rules(before, after, edit tx)
  tx.broken_rule is none
}

fn record(wins: Size, at: Place = "a") -> Record {
  Record { wins, route: Route { at, space: 1, stops: [] } }
}

fn give(edit state: State, id: OrderId, winner: Name) {
  state.orders.put(id, order_with(:won(winner)))
  state.records.put(winner, record(1))
}

test "an order is won once, by a courier who held an offer" {
  expect is_allowed(state => give(edit state, "open", "ann"))
  expect not is_allowed(state => give(edit state, "open", "di"))
  expect not is_allowed(state => give(edit state, "won", "ann"))
  expect not is_allowed(state => state.orders.put("won", order_with(:open)))
}

test "a win is counted, and a count never goes back" {
  expect not is_allowed(state => state.orders.put("open", order_with(:won("ann"))))
  expect is_allowed(state => state.records.put("cy", record(3)))
  expect not is_allowed(state => state.records.put("cy", record(1)))
  expect not is_allowed(state => state.records.put("cy", record(2, at: "b")))
  expect not is_allowed(state => state.records.remove("cy"))
}

test "an order can't be changed, or forgotten while it could be published again" {
  expect not is_allowed(state => state.orders.put("open", order_with(:open, size: 2)))
  expect not is_allowed(state => state.orders.remove("open"), now: 101)
  expect not is_allowed(state => state.orders.remove("won"), now: 100)
  expect is_allowed(state => state.orders.remove("won"), now: 101)
}

test "a new order is due within a day, but one that's already saved may be due at any time" {
  expect is_allowed(state => state.orders.put("new", order_with(:open, by: 86_405)), now: 5)
  expect not is_allowed(state => state.orders.put("new", order_with(:open, by: 86_406)), now: 5)
  expect is_allowed(state => {
    state.orders.put("far", Order { ..state.order("far"), next_wave: 9 })
  })
}

test "an order doesn't expire while it could still be delivered" {
  expect not is_allowed(state => state.orders.put("open", order_with(:expired)), now: 100)
  expect is_allowed(state => state.orders.put("open", order_with(:expired)), now: 101)
}

test "an offer's terms are from the time that it's made or changed" {
  key: (Name, OrderId) = (each("ann", "di"), "open")
  expect is_allowed(state => state.offers.put(key, Offer { ..offer, made_at: 5 }), now: 5)
  expect not is_allowed(state => state.offers.put(key, Offer { ..offer, made_at: 6 }), now: 5)
  expect not is_allowed(state => state.offers.put(key, Offer { ..offer, detour: 1 }), now: 5)
}

fn offer_held_order(edit state: State, audience: Size, now: Time) {
  state.orders.put("held", Order { ..held, audience })
  state.offers.put(("ann", "held"), Offer { ..offer, made_at: now })
}

test "an order isn't offered before its first wave, whose time is fixed" {
  expect is_allowed(state => offer_held_order(edit state, 1, 30), now: 30)
  expect not is_allowed(state => offer_held_order(edit state, 1, 29), now: 29)
  expect not is_allowed(state => offer_held_order(edit state, 0, 29), now: 29)
  expect not is_allowed(state => state.orders.put("held", Order { ..held, next_wave: 29 }))
  expect is_allowed(state => state.declines.put(("held", "ann"), Decline {}))
}

fn retime(edit state: State, id: OrderId, revision: Size = 1) {
  order = state.order(id)
  delivery = Delivery { ..order.delivery, ready_at: 60 }
  state.orders.put(id, Order { ..order, delivery, audience: 0, next_wave: 20, revision })
}

test "a ready time changes only on an open order, and just when its revision does" {
  for id in ["open", "held"] { expect is_allowed(state => retime(edit state, id)) }
  expect not is_allowed(state => retime(edit state, "won"))
  expect not is_allowed(state => retime(edit state, "open", revision: 0))
  expect not is_allowed(state => state.orders.put("held", Order { ..held, revision: 1 }))
  expect not is_allowed(state => {
    give(edit state, "open", "ann")
    retime(edit state, "open")
  })
}

test "an order's sequence never falls, and isn't dropped" {
  expect is_allowed(state => state.orders.put("held", Order { ..held, sequence: 0 }))
  expect is_allowed(state => state.orders.put("numbered", Order { ..held, sequence: 6 }))
  expect not is_allowed(state => state.orders.put("numbered", Order { ..held, sequence: 4 }))
  expect not is_allowed(state => state.orders.put("numbered", held))
}

test "even a holder isn't offered a new ready time before its first wave" {
  expect not is_allowed(state => {
    retime(edit state, "open")
    state.offers.put(("ann", "open"), Offer { ..offer, revision: 1 })
  })
}

test "a decline and an offer never go together" {
  expect is_allowed(state => state.offers.put(("di", "open"), offer))
  expect not is_allowed(state => state.offers.put(("bo", "open"), offer))
  expect not is_allowed(state => state.offers.put(("di", "won"), offer))
  expect not is_allowed(state => state.declines.put(("open", "ann"), Decline {}))
  expect not is_allowed(state => state.declines.remove(("open", "bo")))
}

test "a shift only passes to a later connection" {
  expect is_allowed(state => state.shifts.put("ann", Shift { session: 6, waiting_since: 0 }))
  expect not is_allowed(state => state.shifts.put("ann", Shift { session: 4, waiting_since: 0 }))
}
