// Does the work that falls due with time. What's due is read from the State, so it survives a
// restart.
import error
import tasks
import server/rules
import ./clock { Time }
import ./couriers { Courier }
import ./dispatch
import ./memory
import ./offers
import ./orders { Name, OrderId }
import ./shift_guard
import ./state { database, State }
import ./waves { Setup }

const tick = 250ms
const pause_after_failure = 2s

// Changes that overlap share a write to disk, but a claim may have to wait behind them all.
const max_changes_at_once = 8

// Runs until the server stops. Offers and shifts have their own loops, so that a backlog of waves
// can't delay them.
pub fn run(setup: Setup) {
  _ = tasks.all(
    () => repeat((state, now) => state.due_orders(now), id => advance_order(setup, id)),
    () => repeat((state, now) => state.lapsed_offers(now), ((name, id)) => renew_offer(name, id)),
    () => repeat((state, _) => shift_guard.departed(state), end_shift),
  )
}

fn advance_order(setup: Setup, id: OrderId) {
  room = memory.room_for_offers()

  // A wave that waits is due at every tick, and thousands of empty changes would be slow.
  if dispatch.next_step(database.state(), id, clock.time_of(Clock.now()), room) is none { return }
  change((state, now) => dispatch.advance(edit state, setup, id, now, room))
}

fn renew_offer(name: Name, id: OrderId) {
  change((state, now) => offers.renew_offer(edit state, name, id, now))
}

fn end_shift(courier: Courier) { change((state, _) => couriers.sign_out(edit state, courier)) }

// A panic only ends this one change.
fn change(apply: pure fn(edit State, Time) uses nothing) {
  tasks.isolated(() => database.change(rules.no_caller(), (state, tx) => {
    apply(edit state, clock.time_of(tx.now))
  }))
}

// Takes a step for each key that's due. One that fails or has to wait is still due, so it's tried
// again.
fn repeat<K: Copy + Owned>(
  due: fn(State, Time) -> List<K>,
  step: concurrent fn(K) fails error.Error | tasks.StopReport,
) {
  while tasks.sleep(tick) is :woke {
    keys = due(database.state(), clock.time_of(Clock.now()))
    failures = tasks
      .map(keys, max_tasks: max_changes_at_once, key => {
        step(key) catch e { return "{e}" }
        none
      })
      .filter_map(failure => failure)

    if failures.first() is some(reason) and not tasks.is_canceled() {
      Log.line("{failures.size} timed changes failed, and will be tried again: {reason}")
      _ = tasks.sleep(pause_after_failure)
    }
  }
}
