// Serves a restaurant that has signed in.
import json
import server/listener
import server/rules
import ./clock
import ./dispatch { Setup }
import ./orders
import ./protocol { Message, RestaurantRequest, Welcome }
import ./refusal { Refusal }
import ./state { database }

pub fn serve(edit connection: listener.Connection, setup: Setup, name: Str) {
  connection.send(Message.welcome(Welcome { name }).line())
  loop {
    connection.mark_idle()
    request = json.decode_strict<RestaurantRequest>(connection.read_line(protocol.max_line_size))
    reply = respond(setup, name, request) catch Refusal(reason) { protocol.refused(reason) }
    connection.send(reply.line())
  }
}

fn respond(setup: Setup, name: Str, request: RestaurantRequest) -> Message {
  match request {
    :publish(order) => {
      status = database.change(rules.no_caller(), (state, tx) => {
        dispatch.publish(edit state, setup, name, order.id, order.delivery, clock.time_of(tx.now))
      })

      protocol.status_of(orders.order_id(name, order.id), status)
    }
  }
}
