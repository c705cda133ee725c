// The operator swaps the data for a copy while the broker runs.
import io
import tasks
import server/scenarios { wait }
import ./helpers {
  brief, claim_order, decline, news, offer_ann_a_wait, open_restaurant, publish, reschedule,
  run_broker, start_shift, status, town,
}

with scenarios

type Swap = whole_folder | each_file

fn as_operator(work: fn() fails io.Error) {
  scenarios.main_host().run_function(() => {
    work() catch _ { panic("the operator's command failed") }
  })
}

fn copy_data() {
  as_operator(() => {
    io.make_folders("new")
    for name in io.list_names("data") { io.copy_file("data/{name}", "new/{name}") }
  })
}

// Doing this again puts the data back.
fn swap_data_with_copy(how: Swap) {
  as_operator(() => match how {
    :whole_folder => expect io.swap("data", "new", durable: false)
    :each_file => for name in io.list_names("new") {
      expect io.swap("data/{name}", "new/{name}", durable: false)
    }
  })
}

type Change = publishes | reschedules | renumbers | claims | declines

fn ask_for(change: Change, t: Int) -> List<Text> {
  match change {
    :publishes => brief(publish("luigi", "2", t + 3600, from: "square", to: "quay"))
    :reschedules => reschedule(t + 560)
    :renumbers => reschedule(t + 500, sequence: 1)
    :claims => brief(claim_order("ann"))
    :declines => decline("ann")
  }
}

test "no change is confirmed after the data has been swapped, however soon" {
  how = each(Swap.all)
  change = each(Change.all)
  delay = each(0ms, 5ms, 50ms)
  run_broker(town, () => {
    t = offer_ann_a_wait()
    open_restaurant("sakura")
    copy_data()

    // The swap comes just after a save, when the store has only just looked at its files.
    (_, reply) = tasks.all(
      () => publish("sakura", "1", t + 3600, size: 2, from: "square", to: "quay"),
      () => {
        _ = tasks.sleep(3ms)
        swap_data_with_copy(how)
        _ = tasks.sleep(delay)
        ask_for(change, t)
      },
    )

    expect reply == ["error down", "closed"]
  })
}

// The broker can't tell whether the copy was made before the first request or after it.
test "nor is a change confirmed again after the data has been swapped" {
  how = each(Swap.all)
  change = each(Change.all)
  run_broker(town, () => {
    t = offer_ann_a_wait()
    _ = ask_for(change, t) + news("ann") + news("luigi")
    copy_data()
    swap_data_with_copy(how)
    expect ask_for(change, t) == ["error down", "closed"]
  })
}

test "what saves nothing still works after a swap, and the rest does once the folder is back" {
  run_broker(town, () => {
    _ = offer_ann_a_wait()
    copy_data()
    swap_data_with_copy(:whole_folder)
    start_shift("bo", "square", space: 0)
    expect status("luigi", "1") == ["open luigi/1"]
    expect decline("bo") == ["error down", "closed"]

    swap_data_with_copy(:whole_folder)
    wait(5s)
    expect brief(claim_order("ann")) == ["won luigi/1"]
  })
}
