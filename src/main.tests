// These tests run the real main on a simulated network, disk and clock.
import io
import tasks
import server/scenarios { send_sigterm, set_disk_fault, start, wait, write_bytes }
import ./scenes/helpers {
  after, brief, claim_order, decline, exchange, is_bad_request, lose_power_and_restart, news,
  offer_ann_a_wait, offer_to_rivals, open_for_the_evening, open_restaurant, open_with_ann, problem,
  publish, publish_first_order, publish_from_the_square, publish_ready, refusal, reopen_restaurant,
  report, reschedule, reschedule_request, restart_shift, rivals, run_broker, send, sign_in,
  start_shift, status, street, town, wait_until,
}

with scenarios

// ## Restaurants

// Restarts the broker with these files in its data folder, and its clock at any time that's given.
fn restart_on(files: [(Str, [u8])], at: Int? = none) {
  send_sigterm()
  for (name, bytes) in files { scenarios.write_file("data/{name}", bytes) }
  if at is some(time) { scenarios.move_clock(Duration.from_seconds(time - after(0))) }
  start([])
}

// This is the data folder of a release that had no limit on deadlines, without its padding. It has
// one open order, luigi/1, which is due ten months after a scene begins.
const before_deadline_limit = embed "scenes/old_data/before_deadline_limit/"
const far_deadline = 1_830_880_397

test "an order that an earlier release saved keeps its deadline, however far off" {
  run_broker(town, () => {
    restart_on(before_deadline_limit)
    open_restaurant("luigi")
    expect publish("luigi", "2", far_deadline, from: "square", to: "hill") == [refusal("too_far")]
    expect brief(publish("luigi", "1", far_deadline, from: "square", to: "hill"))
      == ["open luigi/1"]
    start_shift("ann", "square", space: 1)
    wait(11s)
    expect exchange("ann", "") is [offer] and offer.contains("'deliver_by':{far_deadline}}")
    expect brief(claim_order("ann")) == ["won luigi/1"]
    expect news("luigi") == ["assigned luigi/1"]
  })
}

// ## Ready times

// This is the data folder of a release that had no ready times, without its padding. Ann has won
// luigi/1, and luigi/2 is open. Both are due an hour after it was saved.
const before_ready_times = embed "scenes/old_data/before_ready_times/"
const saved_at = 1_799_349_548

test "an earlier release's win is as it was, and its open order is ready at once" {
  run_broker(town, () => {
    restart_on(before_ready_times, at: saved_at)
    deadline = saved_at + 3600
    label = "'by':{deadline},'order':'luigi/1'"
    own_stop = "\{'place':'quay','load':0,'by':{saved_at + 3000}}"
    stops = "\{'place':'quay','load':1,{label}},{own_stop},\{'place':'hill','load':-1,{label}}"
    route = "\{'at':'square','space':1,'stops':[{stops}]}"
    expect sign_in("ann", "ann") == ["\{'type':'welcome','name':'ann','wins':1,'route':{route}}"]

    open_restaurant("luigi")
    for ready_at in [none, some("null")] {
      expect brief(publish("luigi", "2", deadline, from: "square", to: "quay", ready_at: ready_at))
        == ["open luigi/2"]
    }

    start_shift("bo", "square", space: 1)
    wait(11s)
    delivery = "\{'from':'square','to':'quay','size':1,'deliver_by':{deadline}}"
    offered = "'detour':120,'claim_by':{deadline - 120}"
    expect exchange("bo", "")
      == ["\{'type':'offer','order':'luigi/2','delivery':{delivery},{offered}}"]
    expect brief(claim_order("bo", "luigi/2", max_detour: 120), :terms)
      == ["won luigi/2 1: square quay"]
  })
}

// ## Rescheduling

fn offer_up_the_hill(t: Int, ready_in: Int, detour: Int, waiting: Int) -> Text {
  times = "'deliver_by':{t + 3600},'ready_at':{t + ready_in}"
  delivery = "\{'from':'quay','to':'hill','size':1,{times}}"
  offered = "'detour':{detour},'wait':{waiting},'claim_by':{t + 3180}"
  "\{'type':'offer','order':'luigi/1','delivery':{delivery},{offered}}"
}

test "a holder who is chosen again wins on the new time, which then can't be changed" {
  run_broker(town, () => {
    t = offer_ann_a_wait()
    expect reschedule(t + 560) == ["open luigi/1"]
    expect claim_order("ann", "luigi/1", max_detour: 800)
      == [offer_up_the_hill(t, 560, detour: 860, waiting: 440), refusal("detour_too_long")]
    won = claim_order("ann", "luigi/1", max_detour: 860)
    expect brief(won, :times(t)) == ["won luigi/1 1: quay@560 hill"]

    expect news("luigi") == ["assigned luigi/1"]
    for ready_in in [600, 500, 3601] { expect reschedule(t + ready_in) == ["refused taken"] }
    expect send("luigi", reschedule_request("{t + 560}"))
      == ["\{'type':'assigned','order':'luigi/1','courier':'ann'}"]
    expect news("ann") == []
    expect sign_in("again", "ann")
      == [won[0].replace("'won','order':'luigi/1'", "'welcome','name':'ann'")]

    scenarios.move_clock(2h)
    expect reschedule(t + 600) == ["refused taken"]
  })
}

test "a holder gets the new offer even if only its ready time differs" {
  run_broker(town, () => {
    t = open_with_ann()
    _ = publish_ready(t, 50, from: "quay", to: "hill")
    expect exchange("ann", "") == [offer_up_the_hill(t, 50, detour: 420, waiting: 0)]
    expect reschedule(t + 100) == ["open luigi/1"]
    expect exchange("ann", "") == [offer_up_the_hill(t, 100, detour: 420, waiting: 0)]
  })
}

test "a new time goes to whoever is best placed for it, and sending it again changes nothing" {
  run_broker(town, ["--wave-size=1"], () => {
    t = open_for_the_evening()
    start_shift("ann", "square", space: 1)
    start_shift("bo", "hill", space: 1, stops: "\{'place':'quay','load':0,'by':{t + 3600}}")
    wait_until(t)
    _ = publish("luigi", "1", t + 3600, from: "square", to: "quay")
    expect news("ann", :terms) == ["offer luigi/1 120"]
    expect news("bo") == []

    wait_until(t + 4)
    expect reschedule(t + 300) == ["open luigi/1"]
    expect brief(claim_order("ann")) == ["withdrawn luigi/1 rescheduled", "refused not_offered"]
    expect news("bo", :times(t)) == ["offer luigi/1 236 wait 56 by 3240"]

    wait_until(t + 8)
    expect reschedule(t + 300) == ["open luigi/1"]
    wait_until(t + 13)
    for name in rivals { expect news(name) == [] }
    wait_until(t + 15)
    expect news("ann", :times(t)) == ["offer luigi/1 406 wait 286 by 3480"]
    expect news("bo") == []
  })
}

test "a later time holds an order back again, and its audience starts over, even after a crash" {
  run_broker(town, ["--wave-size=1"], () => {
    t = open_for_the_evening()
    for name in rivals { start_shift(name, "square", space: 1) }
    wait_until(t)
    _ = publish_ready(t, 300)
    wait_until(t + 10)
    for name in rivals { expect news(name) == ["offer luigi/1"] }
    expect reschedule(t + 640) == ["open luigi/1"]
    for name in rivals { expect news(name) == ["withdrawn luigi/1 rescheduled"] }

    if each(false, true) {
      wait_until(t + 20)
      lose_power_and_restart()
      for name in rivals { restart_shift(name, "square", space: 1) }
    }

    wait_until(t + 39)
    for name in rivals { expect news(name) == [] }
    wait_until(t + 41)
    expect news("ann", :times(t)) == ["offer luigi/1 720 wait 600 by 3480"]
    wait_until(t + 49)
    expect news("bo") == []
    wait_until(t + 51)
    expect news("bo", :times(t)) == ["offer luigi/1 710 wait 590 by 3480"]
  })
}

test "a reschedule that's refused leaves the offers alone, and one that fits nobody ends them" {
  run_broker(town, () => {
    t = open_with_ann()
    _ = publish_ready(t, 100)
    expect news("ann", :terms) == ["offer luigi/1 220"]
    expect reschedule(t + 3601) == ["refused ready_too_late"]
    open_restaurant("sakura")
    expect reschedule(t + 100, on: "sakura") == ["refused unknown_order"]

    var malformed =
      ["null", "1.5", "'soon'", "-1", "253402300800"].map(time => reschedule_request(time))
    malformed.push("\{'type':'reschedule','id':'1'}")
    for request in malformed {
      expect is_bad_request(send("luigi", request))
      reopen_restaurant("luigi")
    }

    expect news("ann") == []
    expect reschedule(t + 3600) == ["open luigi/1"]
    expect exchange("ann", "") == ["\{'type':'withdrawn','order':'luigi/1','reason':'rescheduled'}"]
  })
}

test "an offer on the new time that stops fitting isn't blamed on the kitchen" {
  run_broker(town, () => {
    _ = reschedule(offer_ann_a_wait() + 560)
    expect brief(report("ann", "square", space: 0))
      == ["offer luigi/1", "ok", "withdrawn luigi/1 no_longer_fits"]
  })
}

test "an earlier time brings a held order forward, and publishing compares against it" {
  run_broker(town, () => {
    t = open_with_ann()
    _ = publish_ready(t, 2000)
    expect news("ann") == []
    expect reschedule(t + 200) == ["open luigi/1"]
    expect news("ann", :times(t)) == ["offer luigi/1 320 wait 200 by 3480"]
    expect publish_ready(t, 200) == ["open luigi/1"]
    expect publish_ready(t, 2000) == ["refused id_in_use"]
  })
}

test "an order can't be rescheduled once its deadline has passed" {
  run_broker(town, () => {
    t = open_for_the_evening()
    wait_until(t)
    _ = publish("luigi", "1", t + 2, from: "square", to: "quay")
    wait_until(t + 5)
    expect reschedule(t + 10) == ["expired luigi/1", "refused expired"]
  })
}

test "a courier who declined isn't asked about the new time, and takes no place in its wave" {
  run_broker(town, ["--wave-size=1"], () => {
    t = open_with_ann()
    start_shift("bo", "hill", space: 1)
    _ = publish_ready(t, 100)
    expect decline("ann") == ["offer luigi/1", "ok", "withdrawn luigi/1 declined"]
    expect reschedule(t + 50) == ["open luigi/1"]
    expect news("bo") == ["offer luigi/1"]
    wait(25s)
    expect claim_order("ann") == [refusal("not_offered")]
  })
}

test "an order that an earlier release saved can be given a ready time, however far off it's due" {
  run_broker(town, () => {
    restart_on(before_deadline_limit)
    t = open_with_ann()
    expect reschedule(t + 100) == ["open luigi/1"]
    expect news("ann", :terms) == ["offer luigi/1 500"]
    expect brief(claim_order("ann"), :times(t)) == ["won luigi/1 1: square@100 hill"]
  })
}

// ## Numbered ready times

test "requests that a closed connection left behind don't undo a newer time" {
  run_broker(town, () => {
    t = open_with_ann()
    var requests = ""
    for ticket in 1..=50 {
      publish_from_the_square(t, "{ticket}", size: if ticket < 50 { 2 } else { 1 })
      requests.add(reschedule_request("{t + 200}", sequence: "1", ticket: "{ticket}") + "\n")
    }

    set_disk_fault(:slow(20ms))
    _ = write_bytes("luigi", requests.replace("'", "\""), 1ms)
    reopen_restaurant("luigi")
    expect reschedule(t + 200, sequence: 1, ticket: "50") == ["open luigi/50"]
    expect reschedule(t + 500, sequence: 2, ticket: "50") == ["open luigi/50"]
    wait(1s)
    _ = news("ann")
    expect brief(claim_order("ann", "luigi/50"), :times(t)) == ["won luigi/50 1: square@500 quay"]
  })
}

test "an order keeps its highest number, through a crash and a request that has none" {
  run_broker(town, () => {
    t = open_with_ann()
    publish_from_the_square(t, "1")
    expect reschedule(t + 500, sequence: 2) == ["open luigi/1"]
    expect news("ann") == ["offer luigi/1", "offer luigi/1"]

    open_restaurant("luigi", on: "kitchen")
    for (ready_in, sequence) in [(200, 1), (300, 2), (3601, 1)] {
      expect reschedule(t + ready_in, sequence: sequence, on: "kitchen") == ["refused superseded"]
    }

    expect reschedule(t + 500, sequence: 1, on: "kitchen") == ["open luigi/1"]
    expect reschedule(t + 3601, sequence: 9, on: "kitchen") == ["refused ready_too_late"]
    expect news("ann") == []

    lose_power_and_restart()
    reopen_restaurant("luigi")
    expect reschedule(t + 200, sequence: 2) == ["refused superseded"]
    expect reschedule(t + 300) == ["open luigi/1"]
    expect reschedule(t + 200, sequence: 2) == ["refused superseded"]
    expect reschedule(t + 400, sequence: 3) == ["open luigi/1"]
  })
}

test "a number counts even if the time stays, and a win comes before it as a reason" {
  run_broker(town, () => {
    t = open_with_ann()
    publish_from_the_square(t, "1")
    expect news("ann") == ["offer luigi/1"]
    expect reschedule(t + 100, sequence: 2) == ["open luigi/1"]
    expect reschedule(t + 200, sequence: 1) == ["refused superseded"]
    expect brief(claim_order("ann"), :times(t)) == ["won luigi/1 1: square@100 quay"]

    expect news("luigi") == ["assigned luigi/1"]
    expect reschedule(t + 200, sequence: 1) == ["refused taken"]
    for sequence in [1, 3] {
      expect reschedule(t + 100, sequence: sequence) == ["assigned luigi/1"]
    }
  })
}

test "a sequence is a whole number from 0 to 2^53" {
  run_broker(town, () => {
    t = open_for_the_evening()
    publish_from_the_square(t, "1")
    expect reschedule(t + 200, sequence: 0) == ["open luigi/1"]
    expect reschedule(t + 300, sequence: 0) == ["refused superseded"]
    for sequence in ["null", "-1", "1.5", "2.0", "1e2", "9007199254740993", "'1'", "true"] {
      expect is_bad_request(send("luigi", reschedule_request("{t + 300}", sequence)))
      reopen_restaurant("luigi")
    }

    expect reschedule(t + 300, sequence: 9_007_199_254_740_992) == ["open luigi/1"]
  })
}

test "an order that an earlier release saved has no number" {
  run_broker(town, () => {
    restart_on(before_deadline_limit)
    t = open_for_the_evening()
    expect reschedule(t + 200, sequence: 0) == ["open luigi/1"]
    expect reschedule(t + 300, sequence: 0) == ["refused superseded"]
  })
}

// ## Connections

test "an order that can't be saved isn't confirmed" {
  run_broker(street, ["--wave-size=2"], () => {
    open_restaurant("luigi")
    set_disk_fault(:full)
    expect publish("luigi", "1", after(60)) == [problem("down"), "closed"]
  })
}

// ## Failures

fn claim_together() -> List<List<Text>> { tasks.map(rivals, name => brief(claim_order(name))) }

fn expect_one_winner_at_most(replies: [List<Text>]) {
  wait(10s)  // A slow disk may still be saving a claim.
  var winners = 0
  for index, name in rivals {
    was_confirmed = (replies[index] + news(name)).has("won luigi/1")
    [welcome] = sign_in("{name} again", name) else panic("there was no welcome")
    has_won = welcome.contains("'wins':1,")
    if was_confirmed { expect has_won }
    if has_won { winners += 1 }
  }

  reopen_restaurant("luigi")
  expect winners <= 1
  expect status("luigi", "1") == [if winners == 1 { "assigned luigi/1" } else { "open luigi/1" }]
}

// This runs many times, with a crash, a power loss or a bad disk at each step in turn.
test "whatever fails, an order has one winner at most, and a confirmed win stands" {
  run_broker(street, ["--wave-size=2"], () => {
    offer_to_rivals()
    expect_one_winner_at_most(simulate(() => claim_together()))
  })
}

test "a win that a slow disk confirms late stands too" {
  run_broker(street, ["--wave-size=2"], () => {
    offer_to_rivals()
    set_disk_fault(:slow(700ms))
    replies = claim_together()
    set_disk_fault(:ok)
    expect replies.all(reply => not reply.has("won luigi/1"))
    expect_one_winner_at_most(replies)
    expect status("luigi", "1") == ["assigned luigi/1"]
  })
}

test "whatever fails, a confirmed decline is kept, and the waves go on" {
  run_broker(street, ["--wave-size=2"], () => {
    start_shift("ann", "c")
    publish_first_order()
    expect news("ann") == ["offer luigi/1"]
    reply = simulate(() => decline("ann"))
    wait(10s)  // A slow disk may still be saving it.
    was_confirmed = (reply + news("ann")).has("ok")

    scenarios.close("ann")
    for name in ["ann", "bo"] {
      _ = sign_in(name, name)
      _ = report(name, "c")
    }

    wait(15s)
    if was_confirmed { expect news("ann") == [] }
    expect brief(claim_order("bo")).has("won luigi/1")
  })
}

// Returns what Ann and Luigi are told.
fn claim_while_rescheduling(ready_at: Int) -> (List<Text>, List<Text>) {
  tasks.all(() => brief(claim_order("ann")), () => reschedule(ready_at))
}

// She's chosen again at once for the first of these times, and the order is held for the second.
test "whatever fails, a claim that races a confirmed reschedule doesn't win on the old time" {
  run_broker(town, () => {
    t = offer_ann_a_wait()
    ready_at = t + each(560, 2000)
    (to_ann, to_luigi) = simulate(() => claim_while_rescheduling(ready_at))
    wait(10s)  // A slow disk may still be saving them.
    was_confirmed = (to_luigi + news("luigi")).has("open luigi/1")
    was_won = (to_ann + news("ann")).has("won luigi/1")

    lose_power_and_restart()
    [welcome] = sign_in("again", "ann") else panic("there was no welcome")
    reopen_restaurant("luigi")
    has_new_time = publish_ready(t, ready_at - t, from: "quay", to: "hill") != ["refused id_in_use"]
    if was_confirmed { expect has_new_time }
    if was_won or welcome.contains("'wins':1,") {
      expect welcome.contains("'ready_at':{if has_new_time { ready_at } else { t + 500 }}")
    }
  })
}

test "a reschedule that's sent again isn't confirmed while the first is still being saved" {
  run_broker(town, () => {
    t = offer_ann_a_wait()
    open_restaurant("luigi", on: "kitchen")
    set_disk_fault(:slow(700ms))
    for connection in ["luigi", "kitchen"] { expect reschedule(t + 560, on: connection) == [] }
    set_disk_fault(:ok)
    wait(5s)
    for connection in ["luigi", "kitchen"] { expect news(connection) == ["open luigi/1"] }
    expect news("ann") == ["offer luigi/1"]
  })
}

// The newer request either changes the time, or only confirms the one that the order has.
test "whatever fails, a confirmed numbered time outlasts an older request that races it" {
  run_broker(town, () => {
    t = offer_ann_a_wait()
    open_restaurant("luigi", on: "kitchen")
    ready_in = each(500, 560)
    (reply, _) = simulate(() => {
      tasks.all(
        () => reschedule(t + ready_in, sequence: 2),
        () => reschedule(t + 200, sequence: 1, on: "kitchen"),
      )
    })

    wait(10s)  // A slow disk may still be saving them.
    was_confirmed = (reply + news("luigi")).has("open luigi/1")

    lose_power_and_restart()
    reopen_restaurant("luigi")
    if was_confirmed {
      for sequence in [1, 2] {
        expect reschedule(t + 200, sequence: sequence) == ["refused superseded"]
      }

      expect publish_ready(t, ready_in, from: "quay", to: "hill") == ["open luigi/1"]
    }

    // Whether or not it was saved, it's safe to send again.
    expect reschedule(t + ready_in, sequence: 2) == ["open luigi/1"]
  })
}

test "a new time that can't be saved isn't confirmed, and ends no offer" {
  run_broker(town, () => {
    t = offer_ann_a_wait()
    set_disk_fault(:full)
    expect reschedule(t + 2000) == ["error down", "closed"]
    expect news("ann") == []
  })
}

test "waves wait for a full disk, and then go on" {
  run_broker(street, ["--wave-size=2"], () => {
    publish_first_order()
    set_disk_fault(:full)
    start_shift("ann", "c")
    wait(15s)
    expect news("ann") == []
    set_disk_fault(:ok)
    wait(15s)
    expect news("ann") == ["offer luigi/1"]
  })
}

test "a courier who is cut off by a failing disk takes no place in later waves" {
  run_broker(street, ["--wave-size=1"], () => {
    start_shift("ann", "c")
    start_shift("bo", "d")
    publish_first_order()
    expect news("ann") == ["offer luigi/1"]

    set_disk_fault(:error)
    expect claim_order("ann") == [problem("down"), "closed"]
    set_disk_fault(:ok)
    wait(5s)
    _ = publish("luigi", "2", after(3600))
    expect news("bo").has("offer luigi/2")
  })
}

type Departure = hangs_up | claims | declines | reports | talks_nonsense | signs_in_again

fn depart(name: Str, how: Departure) {
  match how {
    :hangs_up => {}
    :claims => _ = claim_order(name)
    :declines => _ = decline(name)
    :reports => _ = report(name, "c")
    :talks_nonsense => _ = send(name, "?")
    :signs_in_again => {
      _ = sign_in("other phone", name)
      _ = report("other phone", "c")
      scenarios.close("other phone")
    }
  }

  scenarios.close(name)
}

test "however a connection ends, and whatever the disk does, waves go to those who are left" {
  how = each(Departure.all)
  fault = each(scenarios.DiskFault.ok, :full, :error, :error_after(1), :slow(700ms))
  run_broker(street, ["--wave-size=1"], () => {
    start_shift("ann", "c")
    start_shift("bo", "d")
    publish_first_order()
    open_restaurant("sakura")

    // Sakura's order is being saved as Ann leaves.
    set_disk_fault(fault, optional: true)
    _ = publish("sakura", "1", after(3600))
    depart("ann", how)
    wait(each(0s, 30s))
    set_disk_fault(:ok)
    wait(5s)

    _ = publish("luigi", "2", after(3600))
    expect news("bo").has("offer luigi/2")
  })
}

test "a restart reads the travel times again, even if the disk is full" {
  run_broker(street, ["--wave-size=2"], () => {
    publish_first_order()
    send_sigterm()
    scenarios.write_file("city.json", `{"places":["c","d"],"seconds":[[0,777],[777,0]]}`)
    set_disk_fault(:full)
    start([])
    start_shift("ann", "c")
    expect report("ann", "a") == [refusal("unknown_place")]

    set_disk_fault(:ok)
    wait(30s)
    expect exchange("ann", "") is [offer] and offer.contains("'detour':777,")
  })
}

// ## Swapped data

type Swap = whole_folder | each_file

fn as_operator(work: fn() fails io.Error) {
  scenarios.main_host().run_function(() => {
    work() catch _ { panic("the operator's command failed") }
  })
}

fn copy_data() {
  as_operator(() => {
    io.make_folders("new")
    for name in io.list_names("data") { io.copy_file("data/{name}", "new/{name}") }
  })
}

// Doing this again puts the data back.
fn swap_data_with_copy(how: Swap) {
  as_operator(() => match how {
    :whole_folder => expect io.swap("data", "new", durable: false)
    :each_file => for name in io.list_names("new") {
      expect io.swap("data/{name}", "new/{name}", durable: false)
    }
  })
}

type Change = publishes | reschedules | renumbers | claims | declines

fn ask_for(change: Change, t: Int) -> List<Text> {
  match change {
    :publishes => brief(publish("luigi", "2", t + 3600, from: "square", to: "quay"))
    :reschedules => reschedule(t + 560)
    :renumbers => reschedule(t + 500, sequence: 1)
    :claims => brief(claim_order("ann"))
    :declines => decline("ann")
  }
}

test "no change is confirmed after the data has been swapped, however soon" {
  how = each(Swap.all)
  change = each(Change.all)
  delay = each(0ms, 5ms, 50ms)
  run_broker(town, () => {
    t = offer_ann_a_wait()
    open_restaurant("sakura")
    copy_data()

    // The swap comes just after a save, when the store has only just looked at its files.
    (_, reply) = tasks.all(
      () => publish("sakura", "1", t + 3600, size: 2, from: "square", to: "quay"),
      () => {
        _ = tasks.sleep(3ms)
        swap_data_with_copy(how)
        _ = tasks.sleep(delay)
        ask_for(change, t)
      },
    )

    expect reply == ["error down", "closed"]
  })
}

// The broker can't tell whether the copy was made before the first request or after it.
test "nor is a change confirmed again after the data has been swapped" {
  how = each(Swap.all)
  change = each(Change.all)
  run_broker(town, () => {
    t = offer_ann_a_wait()
    _ = ask_for(change, t) + news("ann") + news("luigi")
    copy_data()
    swap_data_with_copy(how)
    expect ask_for(change, t) == ["error down", "closed"]
  })
}

test "what saves nothing still works after a swap, and the rest does once the folder is back" {
  run_broker(town, () => {
    _ = offer_ann_a_wait()
    copy_data()
    swap_data_with_copy(:whole_folder)
    start_shift("bo", "square", space: 0)
    expect status("luigi", "1") == ["open luigi/1"]
    expect decline("bo") == ["error down", "closed"]

    swap_data_with_copy(:whole_folder)
    wait(5s)
    expect brief(claim_order("ann")) == ["won luigi/1"]
  })
}
