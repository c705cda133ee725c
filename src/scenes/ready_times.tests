// Orders and stops that aren't ready yet.
import json
import server/scenarios { send_sigterm, wait }
import /src/protocol
import ./helpers {
  after, brief, claim_order, decline, file_flags, is_bad_request, lose_power_and_restart, news,
  offer_ann_a_wait, ok, open_for_the_evening, open_restaurant, open_with_ann, publish,
  publish_first_order, publish_ready, refusal, report, restart_shift, restart_with, run_broker,
  sign_in, start_shift, status, street, town, wait_until,
}

with scenarios

// ## Which times are accepted

test "an order has to be ready by its deadline, and publishing can't change its ready time" {
  run_broker(town, () => {
    t = open_for_the_evening()
    expect publish_ready(t, 3601) == ["refused ready_too_late"]
    expect status("luigi", "1") == ["refused unknown_order"]
    for _ in 0..2 { expect publish_ready(t, 3600) == ["open luigi/1"] }
    expect publish_ready(t, 3599) == ["refused id_in_use"]
    expect publish("luigi", "1", t + 3600, from: "square", to: "quay") == [refusal("id_in_use")]

    expect brief(publish("luigi", "2", t + 3600, from: "square", to: "quay")) == ["open luigi/2"]
    expect publish("luigi", "2", t + 3600, from: "square", to: "quay", ready_at: "0")
      == [refusal("id_in_use")]
    expect publish("luigi", "3", after(-1), from: "square", to: "quay", ready_at: "{after(5)}")
      == [refusal("too_late")]
  })
}

test "a ready time has the form and range of a deadline, on a delivery or a stop" {
  run_broker(street, ["--wave-size=2"], () => {
    ready_at = each("1.5", "'soon'", "-1", "253402300800")
    open_restaurant("luigi")
    start_shift("ann", "c")
    for lines in [
      publish("luigi", "1", after(3600), ready_at: ready_at),
      report("ann", "c", stops: "\{'place':'d','load':0,'by':0,'ready_at':{ready_at}}"),
    ] {
      expect is_bad_request(lines)
    }
  })
}

// ## Waits

test "an order that's ready already is offered at once, with a wait of 0" {
  run_broker(town, () => {
    t = open_with_ann()
    expect publish_ready(t, -60) == ["open luigi/1"]
    expect news("ann", :times(t)) == ["offer luigi/1 120 wait 0 by 3480"]
  })
}

test "the wait for the food is part of the detour, and shrinks without a new offer" {
  run_broker(town, () => {
    t = offer_ann_a_wait()
    wait_until(t + 5)
    expect news("ann") == []
    expect claim_order("ann", "luigi/1", max_detour: 794) == [refusal("detour_too_long")]

    label = "'by':{t + 3600},'order':'luigi/1'"
    pickup = "\{'place':'quay','load':1,{label},'ready_at':{t + 500}}"
    route = "\{'at':'square','space':1,'stops':[{pickup},\{'place':'hill','load':-1,{label}}]}"
    expect claim_order("ann", "luigi/1", max_detour: 795)
      == ["\{'type':'won','order':'luigi/1','wins':1,'route':{route}}"]

    lose_power_and_restart()
    expect sign_in("again", "ann") == ["\{'type':'welcome','name':'ann','wins':1,'route':{route}}"]
  })
}

test "a report works from the present time, and brings an offer only if its terms have changed" {
  run_broker(town, () => {
    t = offer_ann_a_wait()
    wait_until(t + 25)
    expect brief(report("ann", "square", space: 1), :times(t))
      == ["ok", "offer luigi/1 775 wait 355 by 3180"]
    wait_until(t + 400)
    expect brief(report("ann", "square", space: 1), :times(t))
      == ["ok", "offer luigi/1 420 wait 0 by 3180"]
    wait_until(t + 405)
    expect report("ann", "square", space: 1) == [ok]
  })
}

test "a clock that's set back lengthens a wait, but not past a claim's limit" {
  run_broker(town, () => {
    t = offer_ann_a_wait()
    wait_until(t + 1)
    scenarios.move_clock(-61s)
    expect claim_order("ann", "luigi/1", max_detour: 800) == [refusal("detour_too_long")]
    expect claim_order("ann", "luigi/1", max_detour: 859) == [refusal("detour_too_long")]
    expect brief(claim_order("ann", "luigi/1", max_detour: 860), :times(t))
      == ["won luigi/1 1: quay@500 hill"]
  })
}

// She has 180 seconds to spare if she goes by way of the quay.
fn send_ann_up_the_hill() -> Int {
  t = open_for_the_evening()
  start_shift("ann", "square", space: 1, stops: "\{'place':'hill','load':0,'by':{t + 600}}")
  wait_until(t)
  t
}

test "an offer has no wait unless its delivery has a ready time" {
  run_broker(town, () => {
    t = send_ann_up_the_hill()
    _ = publish("luigi", "1", t + 3600, from: "square", to: "quay")
    expect news("ann", :times(t)) == ["offer luigi/1 20 by 180"]
  })
}

test "a wait may use all of a courier's spare time, and the offered detour wins up to claim_by" {
  run_broker(town, () => {
    t = send_ann_up_the_hill()
    _ = publish_ready(t, 180)
    expect news("ann", :times(t)) == ["offer luigi/1 200 wait 180 by 180"]
    if each(false, true) { wait_until(t + 180) }
    expect brief(claim_order("ann", "luigi/1", max_detour: 200), :times(t))
      == ["won luigi/1 1: square@180 quay hill"]
  })
}

test "a wait that would break a promise moves the pickup later in the route" {
  run_broker(town, () => {
    t = send_ann_up_the_hill()
    _ = publish_ready(t, 181)
    expect news("ann", :times(t)) == ["offer luigi/1 360 wait 0 by 200"]
    expect brief(claim_order("ann"), :times(t)) == ["won luigi/1 1: hill square@181 quay"]
  })
}

test "a courier who would arrive as the food does goes before one who would stand waiting" {
  run_broker(town, ["--wave-size=1"], () => {
    t = open_for_the_evening()
    start_shift("ann", "square", space: 1)
    start_shift("bo", "hill", space: 1, stops: "\{'place':'square','load':0,'by':{t + 3600}}")
    wait_until(t)
    _ = publish_ready(t, 300)
    expect news("bo", :times(t)) == ["offer luigi/1 180 wait 60 by 3240"]
    wait_until(t + 9)
    expect news("ann") == []
    wait_until(t + 11)
    expect news("ann", :times(t)) == ["offer luigi/1 410 wait 290 by 3480"]
    expect news("bo") == []
  })
}

// Ann wins an order that leaves her no time to spare, and Luigi publishes another like it.
fn publish_a_second_from_the_quay(ready_in: Int) -> Int {
  t = open_for_the_evening()
  start_shift("ann", "square", space: 2)
  wait_until(t)
  _ = publish("luigi", "1", t + 800, from: "quay", to: "hill", ready_at: "{t + 500}")
  expect brief(claim_order("ann")) == ["offer luigi/1", "won luigi/1"]
  expect brief(publish("luigi", "2", t + 900, from: "quay", to: "hill", ready_at: "{t + ready_in}"))
    == ["assigned luigi/1", "open luigi/2"]
  t
}

test "two orders can share one wait" {
  run_broker(town, () => {
    t = publish_a_second_from_the_quay(ready_in: 500)
    expect news("ann", :times(t)) == ["offer luigi/2 0 wait 0 by 380"]
    [reply] = claim_order("ann", "luigi/2") else panic("there should be one reply")
    expect json.decode<protocol.Message>(reply.replace("'", "\"")) is :won(won)
      and won.route.stops.map(stop => "{stop.order else "?"} {stop.load}")
        == ["luigi/1 1", "luigi/2 1", "luigi/2 -1", "luigi/1 -1"]
  })
}

test "an order isn't offered if waiting for it would make an earlier win late" {
  run_broker(town, () => {
    _ = publish_a_second_from_the_quay(ready_in: 501)
    wait(25s)
    expect news("ann") == []
  })
}

// Ann has to wait at the quay until t + 600, and it's 300 seconds from there to the hill.
fn publish_during_anns_wait(t: Int, hill_by: Int) {
  quay = "\{'place':'quay','load':1,'ready_at':{t + 600},'by':{t + 3600}}"
  hill = "\{'place':'hill','load':-1,'ready_at':null,'by':{t + hill_by}}"
  start_shift("ann", "square", space: 2, stops: "{quay},{hill}")
  wait_until(t)
  expect brief(publish("luigi", "1", t + 1000, from: "quay", to: "square")) == ["open luigi/1"]
}

test "an order can fill a courier's wait at another stop, which keeps its ready time" {
  run_broker(town, () => {
    t = open_for_the_evening()
    publish_during_anns_wait(t, hill_by: 900)
    expect news("ann", :times(t)) == ["offer luigi/1 240 by 240"]
    expect brief(claim_order("ann"), :times(t)) == ["won luigi/1 1: quay square quay@600 hill"]
  })
}

test "a courier whose wait will make them late is offered nothing" {
  run_broker(town, () => {
    publish_during_anns_wait(open_for_the_evening(), hill_by: 899)
    wait(25s)
    expect news("ann") == []
  })
}

test "a stop that's ready after its own deadline is believed, and ends the courier's offers" {
  run_broker(street, ["--wave-size=2"], () => {
    start_shift("ann", "c")
    publish_first_order()
    expect news("ann") == ["offer luigi/1"]
    by = after(600)
    expect brief(report("ann", "c", stops: "\{'place':'d','load':0,'by':{by},'ready_at':{by + 1}}"))
      == ["ok", "withdrawn luigi/1 no_longer_fits"]
  })
}

// ## Holding an order back

test "an order is held back until ten minutes before it's ready, even across a restart" {
  run_broker(town, ["--wave-size=1"], () => {
    names: List<Text> = ["ann", "bo", "cy"]
    t = open_for_the_evening()
    for name in names { start_shift(name, "square", space: 1) }
    wait_until(t)
    expect publish_ready(t, 630) == ["open luigi/1"]
    expect claim_order("bo") == [refusal("not_offered")]
    expect decline("ann") == ["ok"]
    expect status("luigi", "1") == ["open luigi/1"]

    if each(false, true) {
      wait_until(t + 10)
      restart_with(["--wave-size=1", "--lead-seconds=3600"])
      for name in names { restart_shift(name, "square", space: 1) }
    }

    wait_until(t + 29)
    for name in names { expect news(name) == [] }
    wait_until(t + 31)
    expect news("bo", :times(t)) == ["offer luigi/1 720 wait 600 by 3480"]
    wait_until(t + 39)
    for name in names { expect news(name) == [] }
    wait_until(t + 41)
    expect news("cy", :times(t)) == ["offer luigi/1 710 wait 590 by 3480"]
    wait(60s)
    for name in names { expect news(name) == [] }
  })
}

test "the operator sets how long before it's ready an order is first offered" {
  lead = each(0, 45, 86_400)
  run_broker(town, ["--lead-seconds={lead}"], () => {
    t = open_with_ann()
    ready_in = min(lead, 3000)
    _ = publish_ready(t, ready_in)
    expect news("ann", :times(t)) == ["offer luigi/1 {ready_in + 120} wait {ready_in} by 3480"]
    if lead == 86_400 { return }

    _ = publish("luigi", "2", t + 3600, from: "square", to: "quay", ready_at: "{t + lead + 2}")
    wait_until(t + 1)
    expect news("ann") == []
    wait_until(t + 3)
    expect news("ann", :times(t)) == ["offer luigi/2 {lead + 120} wait {lead} by 3480"]
  })
}

test "the broker won't start with a lead that's negative or over a day" {
  run_broker(street, ["--wave-size=2"], () => {
    send_sigterm()
    outcome = scenarios.run_command("{file_flags.join(" ")} --lead-seconds={each(-1, 86_401)}")
    expect outcome.exit_code == 2 and outcome.stderr.contains("--lead-seconds")
  })
}
