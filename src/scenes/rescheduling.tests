// Giving an order a new ready time.
import server/scenarios { set_disk_fault, wait, write_bytes }
import ./helpers {
  brief, claim_order, decline, exchange, is_bad_request, lose_power_and_restart, news,
  offer_ann_a_wait, open_for_the_evening, open_restaurant, open_with_ann, publish,
  publish_from_the_square, publish_ready, refusal, reopen_restaurant, report, reschedule,
  reschedule_request, restart_shift, rivals, run_broker, send, sign_in, start_shift, town,
  wait_until,
}

with scenarios

// ## New times

fn offer_up_the_hill(t: Int, ready_in: Int, detour: Int, waiting: Int) -> Text {
  times = "'deliver_by':{t + 3600},'ready_at':{t + ready_in}"
  delivery = "\{'from':'quay','to':'hill','size':1,{times}}"
  offered = "'detour':{detour},'wait':{waiting},'claim_by':{t + 3180}"
  "\{'type':'offer','order':'luigi/1','delivery':{delivery},{offered}}"
}

test "a holder who is chosen again wins on the new time, which then can't be changed" {
  run_broker(town, () => {
    t = offer_ann_a_wait()
    expect reschedule(t + 560) == ["open luigi/1"]
    expect claim_order("ann", "luigi/1", max_detour: 800)
      == [offer_up_the_hill(t, 560, detour: 860, waiting: 440), refusal("detour_too_long")]
    won = claim_order("ann", "luigi/1", max_detour: 860)
    expect brief(won, :times(t)) == ["won luigi/1 1: quay@560 hill"]

    expect news("luigi") == ["assigned luigi/1"]
    for ready_in in [600, 500, 3601] { expect reschedule(t + ready_in) == ["refused taken"] }
    expect send("luigi", reschedule_request("{t + 560}"))
      == ["\{'type':'assigned','order':'luigi/1','courier':'ann'}"]
    expect news("ann") == []
    expect sign_in("again", "ann")
      == [won[0].replace("'won','order':'luigi/1'", "'welcome','name':'ann'")]

    scenarios.move_clock(2h)
    expect reschedule(t + 600) == ["refused taken"]
  })
}

test "a holder gets the new offer even if only its ready time differs" {
  run_broker(town, () => {
    t = open_with_ann()
    _ = publish_ready(t, 50, from: "quay", to: "hill")
    expect exchange("ann", "") == [offer_up_the_hill(t, 50, detour: 420, waiting: 0)]
    expect reschedule(t + 100) == ["open luigi/1"]
    expect exchange("ann", "") == [offer_up_the_hill(t, 100, detour: 420, waiting: 0)]
  })
}

test "a new time goes to whoever is best placed for it, and sending it again changes nothing" {
  run_broker(town, ["--wave-size=1"], () => {
    t = open_for_the_evening()
    start_shift("ann", "square", space: 1)
    start_shift("bo", "hill", space: 1, stops: "\{'place':'quay','load':0,'by':{t + 3600}}")
    wait_until(t)
    _ = publish("luigi", "1", t + 3600, from: "square", to: "quay")
    expect news("ann", :terms) == ["offer luigi/1 120"]
    expect news("bo") == []

    wait_until(t + 4)
    expect reschedule(t + 300) == ["open luigi/1"]
    expect brief(claim_order("ann")) == ["withdrawn luigi/1 rescheduled", "refused not_offered"]
    expect news("bo", :times(t)) == ["offer luigi/1 236 wait 56 by 3240"]

    wait_until(t + 8)
    expect reschedule(t + 300) == ["open luigi/1"]
    wait_until(t + 13)
    for name in rivals { expect news(name) == [] }
    wait_until(t + 15)
    expect news("ann", :times(t)) == ["offer luigi/1 406 wait 286 by 3480"]
    expect news("bo") == []
  })
}

test "a later time holds an order back again, and its audience starts over, even after a crash" {
  run_broker(town, ["--wave-size=1"], () => {
    t = open_for_the_evening()
    for name in rivals { start_shift(name, "square", space: 1) }
    wait_until(t)
    _ = publish_ready(t, 300)
    wait_until(t + 10)
    for name in rivals { expect news(name) == ["offer luigi/1"] }
    expect reschedule(t + 640) == ["open luigi/1"]
    for name in rivals { expect news(name) == ["withdrawn luigi/1 rescheduled"] }

    if each(false, true) {
      wait_until(t + 20)
      lose_power_and_restart()
      for name in rivals { restart_shift(name, "square", space: 1) }
    }

    wait_until(t + 39)
    for name in rivals { expect news(name) == [] }
    wait_until(t + 41)
    expect news("ann", :times(t)) == ["offer luigi/1 720 wait 600 by 3480"]
    wait_until(t + 49)
    expect news("bo") == []
    wait_until(t + 51)
    expect news("bo", :times(t)) == ["offer luigi/1 710 wait 590 by 3480"]
  })
}

test "a reschedule that's refused leaves the offers alone, and one that fits nobody ends them" {
  run_broker(town, () => {
    t = open_with_ann()
    _ = publish_ready(t, 100)
    expect news("ann", :terms) == ["offer luigi/1 220"]
    expect reschedule(t + 3601) == ["refused ready_too_late"]
    open_restaurant("sakura")
    expect reschedule(t + 100, on: "sakura") == ["refused unknown_order"]

    var malformed =
      ["null", "1.5", "'soon'", "-1", "253402300800"].map(time => reschedule_request(time))
    malformed.push("\{'type':'reschedule','id':'1'}")
    for request in malformed {
      expect is_bad_request(send("luigi", request))
      reopen_restaurant("luigi")
    }

    expect news("ann") == []
    expect reschedule(t + 3600) == ["open luigi/1"]
    expect exchange("ann", "") == ["\{'type':'withdrawn','order':'luigi/1','reason':'rescheduled'}"]
  })
}

test "an offer on the new time that stops fitting isn't blamed on the kitchen" {
  run_broker(town, () => {
    _ = reschedule(offer_ann_a_wait() + 560)
    expect brief(report("ann", "square", space: 0))
      == ["offer luigi/1", "ok", "withdrawn luigi/1 no_longer_fits"]
  })
}

test "an earlier time brings a held order forward, and publishing compares against it" {
  run_broker(town, () => {
    t = open_with_ann()
    _ = publish_ready(t, 2000)
    expect news("ann") == []
    expect reschedule(t + 200) == ["open luigi/1"]
    expect news("ann", :times(t)) == ["offer luigi/1 320 wait 200 by 3480"]
    expect publish_ready(t, 200) == ["open luigi/1"]
    expect publish_ready(t, 2000) == ["refused id_in_use"]
  })
}

test "an order can't be rescheduled once its deadline has passed" {
  run_broker(town, () => {
    t = open_for_the_evening()
    wait_until(t)
    _ = publish("luigi", "1", t + 2, from: "square", to: "quay")
    wait_until(t + 5)
    expect reschedule(t + 10) == ["expired luigi/1", "refused expired"]
  })
}

test "a courier who declined isn't asked about the new time, and takes no place in its wave" {
  run_broker(town, ["--wave-size=1"], () => {
    t = open_with_ann()
    start_shift("bo", "hill", space: 1)
    _ = publish_ready(t, 100)
    expect decline("ann") == ["offer luigi/1", "ok", "withdrawn luigi/1 declined"]
    expect reschedule(t + 50) == ["open luigi/1"]
    expect news("bo") == ["offer luigi/1"]
    wait(25s)
    expect claim_order("ann") == [refusal("not_offered")]
  })
}

// ## Sequences

test "requests that a closed connection left behind don't undo a newer time" {
  run_broker(town, () => {
    t = open_with_ann()
    var requests = ""
    for ticket in 1..=50 {
      publish_from_the_square(t, "{ticket}", size: if ticket < 50 { 2 } else { 1 })
      requests.add(reschedule_request("{t + 200}", sequence: "1", ticket: "{ticket}") + "\n")
    }

    set_disk_fault(:slow(20ms))
    _ = write_bytes("luigi", requests.replace("'", "\""), 1ms)
    reopen_restaurant("luigi")
    expect reschedule(t + 200, sequence: 1, ticket: "50") == ["open luigi/50"]
    expect reschedule(t + 500, sequence: 2, ticket: "50") == ["open luigi/50"]
    wait(1s)
    _ = news("ann")
    expect brief(claim_order("ann", "luigi/50"), :times(t)) == ["won luigi/50 1: square@500 quay"]
  })
}

test "an order keeps its highest number, through a crash and a request that has none" {
  run_broker(town, () => {
    t = open_with_ann()
    publish_from_the_square(t, "1")
    expect reschedule(t + 500, sequence: 2) == ["open luigi/1"]
    expect news("ann") == ["offer luigi/1", "offer luigi/1"]

    open_restaurant("luigi", on: "kitchen")
    for (ready_in, sequence) in [(200, 1), (300, 2), (3601, 1)] {
      expect reschedule(t + ready_in, sequence: sequence, on: "kitchen") == ["refused superseded"]
    }

    expect reschedule(t + 500, sequence: 1, on: "kitchen") == ["open luigi/1"]
    expect reschedule(t + 3601, sequence: 9, on: "kitchen") == ["refused ready_too_late"]
    expect news("ann") == []

    lose_power_and_restart()
    reopen_restaurant("luigi")
    expect reschedule(t + 200, sequence: 2) == ["refused superseded"]
    expect reschedule(t + 300) == ["open luigi/1"]
    expect reschedule(t + 200, sequence: 2) == ["refused superseded"]
    expect reschedule(t + 400, sequence: 3) == ["open luigi/1"]
  })
}

test "a number counts even if the time stays, and a win comes before it as a reason" {
  run_broker(town, () => {
    t = open_with_ann()
    publish_from_the_square(t, "1")
    expect news("ann") == ["offer luigi/1"]
    expect reschedule(t + 100, sequence: 2) == ["open luigi/1"]
    expect reschedule(t + 200, sequence: 1) == ["refused superseded"]
    expect brief(claim_order("ann"), :times(t)) == ["won luigi/1 1: square@100 quay"]

    expect news("luigi") == ["assigned luigi/1"]
    expect reschedule(t + 200, sequence: 1) == ["refused taken"]
    for sequence in [1, 3] {
      expect reschedule(t + 100, sequence: sequence) == ["assigned luigi/1"]
    }
  })
}

test "an expiry comes before the number as a reason, and an expired order can still be declined" {
  run_broker(town, () => {
    t = open_with_ann()
    _ = publish("luigi", "1", t + 2, from: "square", to: "quay")
    expect reschedule(t + 1, sequence: 5) == ["open luigi/1"]

    wait_until(t + 4)
    expect exchange("luigi", "") == ["\{'type':'expired','order':'luigi/1','pushed':true}"]
    expect reschedule(t, sequence: 1) == ["refused expired"]
    expect send("luigi", reschedule_request("{t + 1}", sequence: "9"))
      == ["\{'type':'expired','order':'luigi/1'}"]
    expect decline("ann") + news("ann") == ["ok"]
  })
}

test "a sequence is a whole number from 0 to 2^53" {
  run_broker(town, () => {
    t = open_for_the_evening()
    publish_from_the_square(t, "1")
    expect reschedule(t + 200, sequence: 0) == ["open luigi/1"]
    expect reschedule(t + 300, sequence: 0) == ["refused superseded"]
    for sequence in ["null", "-1", "1.5", "2.0", "1e2", "9007199254740993", "'1'", "true"] {
      expect is_bad_request(send("luigi", reschedule_request("{t + 300}", sequence)))
      reopen_restaurant("luigi")
    }

    expect reschedule(t + 300, sequence: 9_007_199_254_740_992) == ["open luigi/1"]
  })
}
