// Serves a courier who has signed in.
import json
import uuid
import server/listener
import server/rules
import ./city { City }
import ./clock
import ./couriers { Courier }
import ./protocol { CourierRequest, Message, Welcome }
import ./refusal { Refusal }
import ./state { database }

// However the connection ends, even in a panic, this is dropped and the shift ends.
unique type Presence { courier: Courier } cleanup end_shift(courier)

fn end_shift(courier: Courier) {
  database.change(rules.no_caller(), (state, tx) => {
    tx.allow_when_full()
    couriers.sign_out(edit state, courier)
  }) catch e {
    Log.line("can't end a shift: {e}")
  }
}

pub fn serve(edit connection: listener.Connection, city: City, name: Str) {
  presence = Presence { courier: Courier { name, session: "{uuid.v4(Random.bytes(16))}" } }
  courier = presence.courier
  database.change(
    rules.no_caller(),
    (state, tx) => couriers.sign_in(edit state, courier, clock.time_of(tx.now)),
  )
  connection.send(Message.welcome(Welcome { name }).line())

  loop {
    if not couriers.is_signed_in(database.state(), courier) { fail Refusal.replaced }

    news = database.watch(state => not couriers.is_signed_in(state, courier))
    connection.mark_idle()
    line =
      connection.read_line_or(protocol.max_line_size, news.key, () => news.is_due()) else continue

    request = json.decode_strict<CourierRequest>(line)
    reply = respond(city, courier, request) catch Refusal(reason) { protocol.refused(reason) }
    connection.send(reply.line())
  }
}

fn respond(city: City, courier: Courier, request: CourierRequest) -> Message {
  match request {
    :report(report) => {
      database.change(
        rules.no_caller(),
        (state, _) => couriers.report(edit state, city, courier, report.route),
      )
      :ok
    }
  }
}
