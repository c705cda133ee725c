// Serves a restaurant that has signed in, and tells it how each of its orders ends.
import json
import server/listener
import server/rules
import server/saved_state
import ./clock
import ./data_folder { DataFolder }
import ./dispatch
import ./memory
import ./orders
import ./protocol { Message, RestaurantRequest, Welcome }
import ./refusal { Refusal }
import ./state { database }
import ./waves { Setup }

pub fn serve(edit connection: listener.Connection, setup: Setup, name: Str) {
  var told = database.state().outcome_count(name)
  connection.send(Message.welcome(Welcome { name }).line())

  loop {
    for message in catch_up(name, edit told) { connection.send(message.line()) }

    news = database.watch(state => state.outcome_count(name) > told)
    connection.mark_idle()
    line =
      connection.read_line_or(protocol.max_line_size, news.key, () => news.is_due()) else continue

    request = json.decode_strict<RestaurantRequest>(line)
    reply = respond(setup, name, request) catch Refusal(reason) { protocol.refused(reason) }
    connection.send(reply.line())
  }
}

// Returns the outcomes that come after the first `told`, and counts them as told.
fn catch_up(name: Str, edit told: Size) -> List<Message> {
  claim every message in result { message.pushed() == true }

  state = database.state()
  ended = state.outcomes_after(name, told)
  told = state.outcome_count(name)
  ended.map(((id, order)) => protocol.status_of(id, order.status, pushed: true))
}

fn respond(setup: Setup, name: Str, request: RestaurantRequest) -> Message {
  claim if succeeds { result.pushed() is none }
  claim before saved_state.Database.change(_, _, _) { DataFolder.fail_if_swapped returned _ }

  match request {
    :publish(order) => {
      id = orders.order_id(name, order.id)
      room = memory.room_for_offers()
      DataFolder.fail_if_swapped()
      status = database.change(rules.no_caller(), (state, tx) => {
        now = clock.time_of(tx.now)
        dispatch.publish(edit state, setup, name, order.id, order.delivery, now, room)
      })

      protocol.status_of(id, status)
    }
    :reschedule(wanted) => {
      id = orders.order_id(name, wanted.id)
      room = memory.room_for_offers()
      DataFolder.fail_if_swapped()
      status = database.change(rules.no_caller(), (state, tx) => {
        now = clock.time_of(tx.now)
        dispatch.reschedule(edit state, setup, id, wanted.ready_at, now, room, wanted.sequence)
      })

      protocol.status_of(id, status)
    }
    :status(query) => {
      id = orders.order_id(name, query.id)
      order = database.state().orders.get(id) else fail Refusal.unknown_order
      protocol.status_of(id, order.status)
    }
  }
}
