import error
import ./couriers { Courier }
import ./routes { Route }
import ./samples

const delivery = Delivery { from: "a", to: "b", size: 1, deliver_by: 100 }

fn try_publish(
  edit state: State,
  restaurant: Str,
  ticket: Ticket,
  by: Time = 100,
  ready_at: Time? = none,
) -> Status {
  setup = Setup { wave_size: 1, wave_seconds: 10, lead_seconds: 600 }
  publish(
    edit state,
    setup,
    restaurant,
    ticket,
    Delivery { ..delivery, deliver_by: by, ready_at },
    0,
    room: :enough,
  )
}

fn state_with(count: Int, status: Status) -> State {
  var state = samples.state_in(samples.street())
  for ticket in 0..count {
    state.orders.put("luigi/{ticket}", Order {
      restaurant: "luigi",
      delivery,
      status,
      next_wave: 0,
    })
  }

  state
}

test "a restaurant's quotas stop its new orders, but not its retries or anyone else" {
  var state = if each(true, false) { state_with(999, :open) } else { state_with(99_999, :expired) }
  expect try_publish(edit state, "luigi", "last") is :open
  expect try_publish(edit state, "luigi", "extra") fails :too_many_orders
  expect try_publish(edit state, "luigi", "extra", by: 86_401) fails :too_far
  expect try_publish(edit state, "luigi", "extra", by: 86_401, ready_at: 86_402) fails :too_far
  expect try_publish(edit state, "luigi", "extra", ready_at: 101) fails :ready_too_late
  expect try_publish(edit state, "luigi", "last", ready_at: 101) fails :id_in_use
  expect try_publish(edit state, "luigi", "last", by: 86_401) fails :id_in_use
  expect try_publish(edit state, "luigi", "last") is :open
  expect try_publish(edit state, "sakura", "first") is :open
}

test "an order that's held back counts towards the quota" {
  var state = state_with(999, :open)
  expect try_publish(edit state, "luigi", "last", by: 9000, ready_at: 8000) is :open
  expect try_publish(edit state, "luigi", "extra") fails :too_many_orders
}

test "an order can be rescheduled through its deadline, whatever the timer or the quota says" {
  setup = Setup { wave_size: 1, wave_seconds: 10, lead_seconds: 600 }
  var state = state_with(1000, :open)
  expect reschedule(edit state, setup, "luigi/1", 50, 101, room: :enough) fails :expired
  expect reschedule(edit state, setup, "luigi/1", 101, 101, room: :enough) fails :expired
  expect reschedule(edit state, setup, "luigi/1", 50, 100, room: :enough) is :open

  // Once it has expired, a clock that's set back doesn't reopen it.
  advance(edit state, setup, "luigi/1", 101, room: :enough)
  expect reschedule(edit state, setup, "luigi/1", 60, 99, room: :enough) fails :expired
  expect reschedule(edit state, setup, "luigi/1", 50, 101, room: :enough) is :expired
}

test "with no room for offers, a new order fails and a wave waits, but retries and expiries go on" {
  setup = Setup { wave_size: 1, wave_seconds: 10, lead_seconds: 600 }
  var state = state_with(1, :open)
  expect publish(edit state, setup, "luigi", "0", delivery, 0, room: :short) is :open

  // That comes before any other reason, such as that it's too late.
  now: Time = each(0, 101)
  expect publish(edit state, setup, "luigi", "new", delivery, now, room: :short) fails error.Error {
    status: 507,
    ..,
  }

  advance(edit state, setup, "luigi/0", 100, room: :short)
  expect state.order("luigi/0").audience == 0 and state.due_orders(100) == ["luigi/0"]
  advance(edit state, setup, "luigi/0", 101, room: :short)
  expect state.order("luigi/0").status is :expired
  advance(edit state, setup, "luigi/0", 100 + 7 * 86_400, room: :short)
  expect state.orders.size() == 0
}

test "with no room for offers, a new time still ends the old ones, and its wave stays due" {
  setup = Setup { wave_size: 1, wave_seconds: 10, lead_seconds: 600 }
  ann = Courier { name: "ann", session: 1 }
  var state = samples.state_in(samples.street())
  couriers.sign_in(edit state, ann, 0)
  couriers.report(edit state, ann, 0, Route { at: "a", space: 1, stops: [] }, 0)
  _ = publish(edit state, setup, "luigi", "1", delivery, 0, room: :enough)

  expect reschedule(edit state, setup, "luigi/1", 30, 1, room: :short) is :open
  expect state.offers.size() == 0 and state.due_orders(1) == ["luigi/1"]
  advance(edit state, setup, "luigi/1", 2, room: :enough)
  expect state.offers.get(("ann", "luigi/1"))?.wait == 28
}

test "a wave fills the place of an offer that has run out, even if it gets there before the timer" {
  setup = Setup { wave_size: 1, wave_seconds: 10, lead_seconds: 600 }
  var state = samples.state_in(samples.street())

  // Ann is on the way, but has to set out within 9 seconds. The others have 40.
  for (name, stops) in [("ann", [samples.stop("b", 0, 69)][..]), ("bo", []), ("cy", [])] {
    courier = Courier { name, session: 1 }
    couriers.sign_in(edit state, courier, 0)
    couriers.report(edit state, courier, 0, Route { at: "a", space: 1, stops }, 0)
  }

  _ = publish(edit state, setup, "luigi", "1", delivery, 0, room: :enough)
  expect state.offers.all().keys() == [("ann", "luigi/1")]
  advance(edit state, setup, "luigi/1", 10, room: :enough)
  expect state.offers.all().keys() == [("bo", "luigi/1"), ("cy", "luigi/1")]
}
