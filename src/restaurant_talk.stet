// Serves a restaurant that has signed in, and tells it how each of its open orders ends.
import json
import server/listener
import server/rules
import ./clock
import ./dispatch { Setup }
import ./orders { OrderId }
import ./protocol { Message, RestaurantRequest, Welcome }
import ./refusal { Refusal }
import ./state { database, State }

pub fn serve(edit connection: listener.Connection, setup: Setup, name: Str) {
  // The orders whose outcomes this connection has yet to be told.
  var awaited = Set.of(database.state().orders.all_with_key(it => it.open_at, name).keys())
  connection.send(Message.welcome(Welcome { name }).line())

  loop {
    for message in take_outcomes(database.state(), edit awaited) { connection.send(message.line()) }

    news = database.watch(state => awaited.any(id => not state.is_open(id)))
    connection.mark_idle()
    line =
      connection.read_line_or(protocol.max_line_size, news.key, () => news.is_due()) else continue

    request = json.decode_strict<RestaurantRequest>(line)
    reply = respond(setup, name, request) catch Refusal(reason) { protocol.refused(reason) }
    if reply is :open(about) { awaited.add(about.order) }
    connection.send(reply.line())
  }
}

fn take_outcomes(state: State, edit awaited: Set<OrderId>) -> List<Message> {
  var messages = List<Message>()
  for id in awaited.filter(id => not state.is_open(id)) {
    awaited.swap_remove(id)
    if state.orders.get(id) is some(order) { messages.push(protocol.status_of(id, order.status)) }
  }

  messages
}

fn respond(setup: Setup, name: Str, request: RestaurantRequest) -> Message {
  match request {
    :publish(order) => {
      status = database.change(rules.no_caller(), (state, tx) => {
        dispatch.publish(edit state, setup, name, order.id, order.delivery, clock.time_of(tx.now))
      })

      protocol.status_of(orders.order_id(name, order.id), status)
    }
    :status(query) => {
      id = orders.order_id(name, query.id)
      order = database.state().orders.get(id) else fail Refusal.unknown_order
      protocol.status_of(id, order.status)
    }
  }
}
