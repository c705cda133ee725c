// What happens to an order. Each function edits a draft of the State, which is discarded if the
// function fails. None of them waits or reads the clock.
import ./city { City }
import ./clock { Time }
import ./orders { Delivery, Order, Ticket }
import ./refusal { Refusal }
import ./state { State }

const max_open_orders = 1_000  // for each restaurant

// Publishing the same delivery again changes nothing, so a restaurant that got no reply can retry.
pub fn publish(
  edit state: State,
  city: City,
  restaurant: Str,
  ticket: Ticket,
  delivery: Delivery,
  now: Time,
) {
  id = orders.order_id(restaurant, ticket)
  if state.orders.get(id) is some(order) {
    if order.delivery != delivery { fail Refusal.id_in_use }
    return
  }

  if not (city.has(delivery.from) and city.has(delivery.to)) { fail Refusal.unknown_place }
  if delivery.deliver_by < now { fail Refusal.too_late }
  if state.orders.count_by(it => it.open_at, restaurant) >= max_open_orders {
    fail Refusal.too_many_orders
  }

  state.orders.insert(id, Order { restaurant, delivery })
}
