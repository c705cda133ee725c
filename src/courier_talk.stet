// Serves a courier who has signed in.
import json
import server/listener
import server/rules
import server/saved_state
import ./clock { Time }
import ./couriers { Courier }
import ./data_folder { DataFolder }
import ./insertion
import ./orders { OrderId }
import ./protocol { CourierRequest, Message, Welcome }
import ./refusal { Refusal }
import ./screen { Screen }
import ./shift_guard { ShiftGuard }
import ./state { Session, database, State }

pub fn serve(
  edit connection: listener.Connection,
  name: Str,
  session: Session,
  showing: [OrderId],
) {
  guard = ShiftGuard(Courier { name, session })
  courier = guard.courier
  record = database.change(rules.no_caller(), (state, tx) => {
    couriers.sign_in(edit state, courier, clock.time_of(tx.now))
    state.records.get(name)
  })

  welcome = Welcome { name, wins: record?.wins else 0, route: record?.route }
  connection.send(Message.welcome(welcome).line())

  var screen = Screen(name)
  for id in showing {
    connection.send(screen.settle_old_offer(database.state(), id).line())
  }

  loop {
    now = clock.time_of(Clock.now())
    for message in catch_up(edit screen, courier, now) { connection.send(message.line()) }

    news = database.watch(state => {
      not couriers.is_signed_in(state, courier) or screen.is_behind(state, now)
    })

    connection.mark_idle()
    line =
      connection.read_line_or(protocol.max_line_size, news.key, () => news.is_due()) else continue

    request = json.decode_strict<CourierRequest>(line)
    reply = respond(courier, request) catch Refusal(reason) { protocol.refused(reason) }
    connection.send(reply.line())
  }
}

fn catch_up(edit screen: Screen, courier: Courier, now: Time) -> List<Message> {
  state = database.state()
  if not couriers.is_signed_in(state, courier) { fail Refusal.replaced }
  screen.catch_up(state, now)
}

fn respond(courier: Courier, request: CourierRequest) -> Message {
  // A report is the only request that isn't saved.
  claim before saved_state.Database.change(_, _, _) {
    request is :report(_) or DataFolder.fail_if_swapped returned _
  }

  if request is not :report(_) { DataFolder.fail_if_swapped() }
  database.change(rules.no_caller(), (state, tx) => {
    carry_out(edit state, courier, request, clock.time_of(tx.now))
  })
}

fn carry_out(edit state: State, courier: Courier, request: CourierRequest, now: Time) -> Message {
  // A reply only confirms what has been done.
  claim if succeeds {
    match request {
      :report(report) => result is :ok
        and report.wins == (old state.records.row(courier.name)?.wins else 0)
        and state.shifts.row(courier.name)?.route == report.route
      :claim(wanted) => result is :won(won)
        and won.order == wanted.order
        and protocol.is_true_win(state, courier.name, won)
      :decline(about) =>
        result is :ok and state.declines.row((about.order, courier.name)) is not none
    }
  }

  // However it ends, a claim with a limit leaves the route alone, or adds no more than that to it,
  // in riding and the wait for the food together.
  claim if request is :claim(wanted)
      and wanted.max_detour is some(limit)
      and old state.shifts.row(courier.name)?.route is some(before) {
    state.shifts.row(courier.name)?.route is some(after)
      and (after == before
        or (state.city_row() is some(city)
          and state.orders.row(wanted.order) is some(order)
          and insertion.is_within(city, before, after, order.delivery, now, limit)))
  }

  match request {
    :report(report) => {
      couriers.report(edit state, courier, report.wins, report.route, now)
      Message.ok
    }
    :claim(wanted) => {
      couriers.claim_order(edit state, courier, wanted.order, now, wanted.max_detour)
      protocol.won(wanted.order, state.record_of_winner(courier.name))
    }
    :decline(about) => {
      couriers.decline(edit state, courier, about.order)
      Message.ok
    }
  }
}
