// Does the work that falls due with time. What's due is read from the State, so it survives a
// restart.
import tasks
import server/rules
import ./clock { Time }
import ./couriers
import ./dispatch
import ./memory
import ./offers
import ./orders { OrderId }
import ./shift_guard
import ./state { database, State }
import ./waves { Setup }

const tick = 250ms
const pause_after_failure = 2s

// Changes that overlap share a write to disk, but a claim may have to wait behind them all.
const max_changes_at_once = 8

// Runs until the server stops. Offers and shifts have their own loops, so that a backlog of waves
// can't delay them.
pub fn run(setup: Setup) {
  _ = tasks.all(
    () => repeat(
      (state, now) => state.due_orders(now),
      (state, id, now) => dispatch.advance(edit state, setup, id, now),
      must_wait: is_wave_without_room,
    ),
    () => repeat(
      (state, now) => state.lapsed_offers(now),
      (state, key, now) => offers.renew_offer(edit state, key.0, key.1, now),
    ),
    () => repeat(
      (state, _) => shift_guard.departed(state),
      (state, courier, _) => couriers.sign_out(edit state, courier),
    ),
  )
}

// Expiring or forgetting an order frees memory, so only a wave waits for it.
fn is_wave_without_room(id: OrderId) -> Bool {
  order = database.state().orders.get(id) else return false
  order.status is :open
    and clock.time_of(Clock.now()) <= order.delivery.deliver_by
    and not memory.has_room_for_offers()
}

// Makes a change for each key that's due. One that fails or has to wait is still due, so it's tried
// again.
fn repeat<K: Copy + Owned>(
  due: fn(State, Time) -> List<K>,
  apply: pure fn(edit State, K, Time) uses nothing,
  must_wait: fn(K) -> Bool = never_waits,
) {
  while tasks.sleep(tick) is :woke {
    keys = due(database.state(), clock.time_of(Clock.now()))
    failures = tasks
      .map(keys, max_tasks: max_changes_at_once, key => {
        if must_wait(key) { return none }
        tasks.isolated(() => database.change(rules.no_caller(), (state, tx) => {
          apply(edit state, key, clock.time_of(tx.now))
        })) catch e {
          return "{e}"
        }

        none
      })
      .filter_map(failure => failure)

    if failures.first() is some(reason) and not tasks.is_canceled() {
      Log.line("{failures.size} timed changes failed, and will be tried again: {reason}")
      _ = tasks.sleep(pause_after_failure)
    }
  }
}

fn never_waits<K>(_key: K) -> Bool { false }
