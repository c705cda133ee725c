// Crashes, power losses and bad disks.
import tasks
import server/scenarios { send_sigterm, set_disk_fault, start, wait }
import ./helpers {
  after, brief, claim_order, decline, exchange, lose_power_and_restart, news, offer_ann_a_wait,
  offer_to_rivals, open_restaurant, problem, publish, publish_first_order, publish_ready, refusal,
  reopen_restaurant, report, reschedule, rivals, run_broker, send, sign_in, start_shift, status,
  street, town,
}

with scenarios

// ## Claims and declines

fn claim_together() -> List<List<Text>> { tasks.map(rivals, name => brief(claim_order(name))) }

fn expect_one_winner_at_most(replies: [List<Text>]) {
  wait(10s)  // A slow disk may still be saving a claim.
  var winners = 0
  for index, name in rivals {
    was_confirmed = (replies[index] + news(name)).has("won luigi/1")
    [welcome] = sign_in("{name} again", name) else panic("there was no welcome")
    has_won = welcome.contains("'wins':1,")
    if was_confirmed { expect has_won }
    if has_won { winners += 1 }
  }

  reopen_restaurant("luigi")
  expect winners <= 1
  expect status("luigi", "1") == [if winners == 1 { "assigned luigi/1" } else { "open luigi/1" }]
}

// This runs many times, with a crash, a power loss or a bad disk at each step in turn.
test "whatever fails, an order has one winner at most, and a confirmed win stands" {
  run_broker(street, ["--wave-size=2"], () => {
    offer_to_rivals()
    expect_one_winner_at_most(simulate(() => claim_together()))
  })
}

test "a win that a slow disk confirms late stands too" {
  run_broker(street, ["--wave-size=2"], () => {
    offer_to_rivals()
    set_disk_fault(:slow(700ms))
    replies = claim_together()
    set_disk_fault(:ok)
    expect replies.all(reply => not reply.has("won luigi/1"))
    expect_one_winner_at_most(replies)
    expect status("luigi", "1") == ["assigned luigi/1"]
  })
}

test "whatever fails, a confirmed decline is kept, and the waves go on" {
  run_broker(street, ["--wave-size=2"], () => {
    start_shift("ann", "c")
    publish_first_order()
    expect news("ann") == ["offer luigi/1"]
    reply = simulate(() => decline("ann"))
    wait(10s)  // A slow disk may still be saving it.
    was_confirmed = (reply + news("ann")).has("ok")

    scenarios.close("ann")
    for name in ["ann", "bo"] {
      _ = sign_in(name, name)
      _ = report(name, "c")
    }

    wait(15s)
    if was_confirmed { expect news("ann") == [] }
    expect brief(claim_order("bo")).has("won luigi/1")
  })
}

// ## Publishing and rescheduling

test "an order that can't be saved isn't confirmed" {
  run_broker(street, ["--wave-size=2"], () => {
    open_restaurant("luigi")
    set_disk_fault(:full)
    expect publish("luigi", "1", after(60)) == [problem("down"), "closed"]
  })
}

// Returns what Ann and Luigi are told.
fn claim_while_rescheduling(ready_at: Int) -> (List<Text>, List<Text>) {
  tasks.all(() => brief(claim_order("ann")), () => reschedule(ready_at))
}

// She's chosen again at once for the first of these times, and the order is held for the second.
test "whatever fails, a claim that races a confirmed reschedule doesn't win on the old time" {
  run_broker(town, () => {
    t = offer_ann_a_wait()
    ready_at = t + each(560, 2000)
    (to_ann, to_luigi) = simulate(() => claim_while_rescheduling(ready_at))
    wait(10s)  // A slow disk may still be saving them.
    was_confirmed = (to_luigi + news("luigi")).has("open luigi/1")
    was_won = (to_ann + news("ann")).has("won luigi/1")

    lose_power_and_restart()
    [welcome] = sign_in("again", "ann") else panic("there was no welcome")
    reopen_restaurant("luigi")
    has_new_time = publish_ready(t, ready_at - t, from: "quay", to: "hill") != ["refused id_in_use"]
    if was_confirmed { expect has_new_time }
    if was_won or welcome.contains("'wins':1,") {
      expect welcome.contains("'ready_at':{if has_new_time { ready_at } else { t + 500 }}")
    }
  })
}

test "a reschedule that's sent again isn't confirmed while the first is still being saved" {
  run_broker(town, () => {
    t = offer_ann_a_wait()
    open_restaurant("luigi", on: "kitchen")
    set_disk_fault(:slow(700ms))
    for connection in ["luigi", "kitchen"] { expect reschedule(t + 560, on: connection) == [] }
    set_disk_fault(:ok)
    wait(5s)
    for connection in ["luigi", "kitchen"] { expect news(connection) == ["open luigi/1"] }
    expect news("ann") == ["offer luigi/1"]
  })
}

// The newer request either changes the time, or only confirms the one that the order has.
test "whatever fails, a confirmed numbered time outlasts an older request that races it" {
  run_broker(town, () => {
    t = offer_ann_a_wait()
    open_restaurant("luigi", on: "kitchen")
    ready_in = each(500, 560)
    (reply, _) = simulate(() => {
      tasks.all(
        () => reschedule(t + ready_in, sequence: 2),
        () => reschedule(t + 200, sequence: 1, on: "kitchen"),
      )
    })

    wait(10s)  // A slow disk may still be saving them.
    was_confirmed = (reply + news("luigi")).has("open luigi/1")

    lose_power_and_restart()
    reopen_restaurant("luigi")
    if was_confirmed {
      for sequence in [1, 2] {
        expect reschedule(t + 200, sequence: sequence) == ["refused superseded"]
      }

      expect publish_ready(t, ready_in, from: "quay", to: "hill") == ["open luigi/1"]
    }

    // Whether or not it was saved, it's safe to send again.
    expect reschedule(t + ready_in, sequence: 2) == ["open luigi/1"]
  })
}

test "a new time that can't be saved isn't confirmed, and ends no offer" {
  run_broker(town, () => {
    t = offer_ann_a_wait()
    set_disk_fault(:full)
    expect reschedule(t + 2000) == ["error down", "closed"]
    expect news("ann") == []
  })
}

// ## Waves

test "waves wait for a full disk, and then go on" {
  run_broker(street, ["--wave-size=2"], () => {
    publish_first_order()
    set_disk_fault(:full)
    start_shift("ann", "c")
    wait(15s)
    expect news("ann") == []
    set_disk_fault(:ok)
    wait(15s)
    expect news("ann") == ["offer luigi/1"]
  })
}

test "a courier who is cut off by a failing disk takes no place in later waves" {
  run_broker(street, ["--wave-size=1"], () => {
    start_shift("ann", "c")
    start_shift("bo", "d")
    publish_first_order()
    expect news("ann") == ["offer luigi/1"]

    set_disk_fault(:error)
    expect claim_order("ann") == [problem("down"), "closed"]
    set_disk_fault(:ok)
    wait(5s)
    _ = publish("luigi", "2", after(3600))
    expect news("bo").has("offer luigi/2")
  })
}

type Departure = hangs_up | claims | declines | reports | talks_nonsense | signs_in_again

fn depart(name: Str, how: Departure) {
  match how {
    :hangs_up => {}
    :claims => _ = claim_order(name)
    :declines => _ = decline(name)
    :reports => _ = report(name, "c")
    :talks_nonsense => _ = send(name, "?")
    :signs_in_again => {
      _ = sign_in("other phone", name)
      _ = report("other phone", "c")
      scenarios.close("other phone")
    }
  }

  scenarios.close(name)
}

test "however a connection ends, and whatever the disk does, waves go to those who are left" {
  how = each(Departure.all)
  fault = each(scenarios.DiskFault.ok, :full, :error, :error_after(1), :slow(700ms))
  run_broker(street, ["--wave-size=1"], () => {
    start_shift("ann", "c")
    start_shift("bo", "d")
    publish_first_order()
    open_restaurant("sakura")

    // Sakura's order is being saved as Ann leaves.
    set_disk_fault(fault, optional: true)
    _ = publish("sakura", "1", after(3600))
    depart("ann", how)
    wait(each(0s, 30s))
    set_disk_fault(:ok)
    wait(5s)

    _ = publish("luigi", "2", after(3600))
    expect news("bo").has("offer luigi/2")
  })
}

test "a restart reads the travel times again, even if the disk is full" {
  run_broker(street, ["--wave-size=2"], () => {
    publish_first_order()
    send_sigterm()
    scenarios.write_file("city.json", `{"places":["c","d"],"seconds":[[0,777],[777,0]]}`)
    set_disk_fault(:full)
    start([])
    start_shift("ann", "c")
    expect report("ann", "a") == [refusal("unknown_place")]

    set_disk_fault(:ok)
    wait(30s)
    expect exchange("ann", "") is [offer] and offer.contains("'detour':777,")
  })
}
