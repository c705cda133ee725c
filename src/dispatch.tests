import ./samples

const delivery = Delivery { from: "a", to: "b", size: 1, deliver_by: 100 }

fn try_publish(edit state: State, restaurant: Str, ticket: Ticket) -> Status {
  setup = Setup { city: samples.street(), wave_size: 1, wave_seconds: 10 }
  publish(edit state, setup, restaurant, ticket, delivery, 0)
}

fn state_with(count: Int, status: Status) -> State {
  var state = State {}
  for ticket in 0..count {
    state.orders.put("luigi/{ticket}", Order {
      restaurant: "luigi",
      delivery,
      status,
      next_wave: 0,
    })
  }

  state
}

test "a restaurant's quotas stop its new orders, but not its retries or anyone else" {
  var state = if each(true, false) { state_with(999, :open) } else { state_with(99_999, :expired) }
  expect try_publish(edit state, "luigi", "last") is :open
  expect try_publish(edit state, "luigi", "extra") fails :too_many_orders
  expect try_publish(edit state, "luigi", "last") is :open
  expect try_publish(edit state, "sakura", "first") is :open
}
